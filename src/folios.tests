// Books that are counted in leaves, from the description to the checklist.
import ./checklist
import ./description { Description }

// It has 52 leaves.
const collation = "Collation: A-F8 G4."

fn describe(text: Str) -> Description { Description.read("{collation} {text}") }

fn flagged(text: Str) -> List<Text> { describe(text).flags.map(flag => flag.message) }

// Returns the leaf's Front and Back columns.
fn shown(text: Str, name: Str) -> Text {
  described = describe(text)
  leaf = described.book.leaves.find_where(leaf => "{leaf.name}" == name) else panic("no {name}")
  entry = checklist.entry_for(described, leaf)
  "{entry.front}, {entry.back}"
}

test "stated leaves number both sides of each leaf" {
  text = each(
    "ff. [4], 48.",
    "[4], 48 leaves.",
    "Foliation: [4], 48.",
    "Foliation:\nff. (4), 1-48.",
    "Pagination: [4], 48 leaves.",
    "Venice, 1550, [4], 48 ff. 3 plates.",
    "Sm. fol. [4], 48ff.; old calf.",
    "Folio, Fols. [4], 46 [i.e. 48], 30 cm.",
    "With ff. [4], 48 and 3 plates.",
    "[4], 48 leaves in gothic type.",
  )
  expect flagged(text) == []
  expect ["A1", "A5", "G4"].map(name => shown(text, name)) == ["[1]r, [1]v", "1r, 1v", "48r, 48v"]
}

test "a roman number takes a space, and a number that isn't printed takes brackets" {
  expect shown("ff. XII, [1]-40.", "B2") == "x r, x v"
  expect shown("ff. XII, [1]-40.", "B5") == "[1]r, [1]v"
  expect shown("ff. [i-xii], 40.", "B2") == "[x]r, [x]v"
}

test "a wrong total is given in leaves" {
  expect flagged("ff. [4], 50.")
    == ["The statement comes to 54 leaves, which is 2 too many for the formula's 52."]
  expect flagged("60 leaves.")
    == ["The statement comes to 60 leaves, which is 8 too many for the formula's 52."]
  expect flagged("51 leaves. Lacks A1.")[0].ends_with("Count the missing leaves too.")
  expect flagged("ff. 52, 9-3.")[0].starts_with("Leaves run upward")
}

test "a count of leaves is checked wherever it stands by itself" {
  count = each(51, 52, 53)
  statement = each("# leaves", "ff. #", "fols. [#]", "# ff.", "[#] leaves", "ff.#", "ff #")
  setting = each(
    "{collation} @",
    "{collation} Octavo @; old calf.",
    "{collation} Printed at Venice by Aldus, 1550, @, the last blank.",
    "{collation} @ (A1 and G4 blank), with 3 plates.",
    "{collation} @ with 3 plates.",
    "Collation: A-F8 G4, @",
    "Collation: A-F8 G4 (@).",
    "Collation: A-F8 G4 (lacks G4), @",
    "A8 B8 C8 D8 E8 F8, G4, @",
    "@, A-F8 G4.",
  )
  described = Description.read(setting.replace("@", statement.replace("#", "{count}")))
  expect described.book.leaves.size == 52 and described.pages?.page_count() == 2 * count
  expect described.flags.size == if count == 52 { 0 } else { 1 }
}

test "a note that counts leaves isn't a statement" {
  note = each(
    "2 leaves stained.",
    "2 ff. stained.",
    "[4] leaves of plates.",
    "[4] leaves (plates).",
    "2 leaves with small tears.",
    "2 leaves (A1, G4) missing.",
    "2 leaves, B2 and B7, stained.",
    "2 leaves B2 and B7 stained.",
    "Stained: 2 leaves.",
    "Stain on B2.7, 2 leaves.",
    "Tear to 2 leaves.",
    "Lacks: 2 leaves (A1, G4).",
    "Lacks A1 and G4 (2 leaves).",
    "Dedication [2 leaves].",
    "Errata, 1 leaf.",
    "1 leaf, tipped in after G4.",
  )
  expect describe(note).pages is none and flagged(note) == []
}

test "a size, and the pages after one, are read as they were" {
  expect flagged("Folio 30 cm. pp. 104. Stain on pp. 12 ff.") == []
  expect flagged("{each("Folio", "Fol.", "Sm. fol.")} {each("104 pp.", "viii, 96 pp.")}") == []
  expect describe("{each("Folio", "Fol.")} viii, 96 pp.").pages?.page_count() == 104
  expect describe("Pp. 12 ff.").pages is none
}
