// Books that are counted in leaves, from the description to the checklist.
import ./description { Description }
import ./helpers { collation, describe, messages, sides_of }

test "stated leaves number both sides of each leaf" {
  text = each(
    "ff. [4], 48.",
    "[4], 48 leaves.",
    "Foliation: [4], 48.",
    "Foliation:\nff. (4), 1-48.",
    "Pagination: [4], 48 leaves.",
    "Venice, 1550, [4], 48 ff. 3 plates.",
    "Sm. fol. [4], 48ff.; old calf.",
    "Folio, Fols. [4], 46 [i.e. 48], 30 cm.",
    "With ff. [4], 48 and 3 plates.",
    "[4], 48 leaves in gothic type.",
  )
  expect messages(describe(text)) == []
  expect ["A1", "A5", "G4"].map(name => sides_of(text, name))
    == ["[1]r, [1]v", "1r, 1v", "48r, 48v"]
}

test "a roman number takes a space, and a number that isn't printed takes brackets" {
  expect sides_of("ff. XII, [1]-40.", "B2") == "x r, x v"
  expect sides_of("ff. XII, [1]-40.", "B5") == "[1]r, [1]v"
  expect sides_of("ff. [i-xii], 40.", "B2") == "[x]r, [x]v"
}

test "a wrong total is given in leaves" {
  expect messages(describe("ff. [4], 50."))
    == ["The statement comes to 54 leaves, which is 2 too many for the formula's 52."]
  expect messages(describe("60 leaves."))
    == ["The statement comes to 60 leaves, which is 8 too many for the formula's 52."]
  expect messages(describe("51 leaves. Lacks A1."))[0].ends_with("Count the missing leaves too.")
  expect messages(describe("ff. 52, 9-3."))[0].starts_with("Leaves run upward")
}

test "a count of leaves is checked wherever it stands by itself" {
  count = each(51, 52, 53)
  statement = each("# leaves", "ff. #", "fols. [#]", "# ff.", "[#] leaves", "ff.#", "ff #")
  setting = each(
    "{collation} @",
    "{collation} Octavo @; old calf.",
    "{collation} Printed at Venice by Aldus, 1550, @, the last blank.",
    "{collation} @ (A1 and G4 blank), with 3 plates.",
    "{collation} @, G4 (blank).",
    "{collation} @ with 3 plates.",
    "Collation: A-F8 G4, @",
    "Collation: A-F8 G4 (@).",
    "Collation: A-F8 G4 (lacks G4), @",
    "A8 B8 C8 D8 E8 F8, G4, @",
    "@, A-F8 G4.",
  )
  described = Description.read(setting.replace("@", statement.replace("#", "{count}")))
  expect described.book.leaves.size == 52 and described.pages?.page_count() == 2 * count
  expect described.flags.size == if count == 52 { 0 } else { 1 }
}

test "a note that counts leaves isn't a statement" {
  note = each(
    "2 leaves stained.",
    "2 ff. stained.",
    "[4] leaves of plates.",
    "[4] leaves (plates).",
    "2 leaves with small tears.",
    "2 leaves (A1, G4) missing.",
    "2 leaves, B2 and B7, stained.",
    "2 leaves B2 and B7 stained.",
    "2 leaves [B2, B7] stained.",
    "2 leaves & 3 plates foxed.",
    "1 leaf: B2 torn.",
    "Stained: 2 leaves.",
    "Stain on B2.7, 2 leaves.",
    "Tear to 2 leaves.",
    "Lacks: 2 leaves (A1, G4).",
    "Lacks A1 and G4 (2 leaves).",
    "Dedication [2 leaves].",
    "Errata, 1 leaf.",
    "1 leaf, tipped in after G4.",
  )
  expect describe(note).pages is none and messages(describe(note)) == []
}

test "a size, and the pages after one, name no leaf by its number" {
  expect messages(describe("Folio 30 cm. pp. 104. Stain on pp. 12 ff.")) == []
  expect messages(describe("{each("Folio", "Fol.", "Sm. fol.")} {each("104 pp.", "viii, 96 pp.")}"))
    == []
  expect describe("{each("Folio", "Fol.")} viii, 96 pp.").pages?.page_count() == 104
  expect describe("Pp. 12 ff.").pages is none
  expect messages(describe("pp. 104. Stain on {each("pp. 12 ff.", "p. 12 f.")} 3 plates.")) == []
}

test "one statement may mix leaves and pages" {
  (text, leaf, sides) = each(
    ("pp. viii, ff. 48.", "A4", "vii, viii"),
    ("pp. viii, ff. 48.", "A5", "1r, 1v"),
    ("[4] leaves, 96 pp.", "A5", "1, 2"),
    ("pp. 102, [1 leaf].", "G4", "[1]r, [1]v"),
    ("pp. 100, [1 blank leaf], [2].", "G4", "[1], [2]"),
    ("ff. 51, [2 pp.]", "G4", "[1], [2]"),
    ("[8] leaves, ff. 9-52, the last blank.", "G4", "52r, 52v"),
    ("Pagination: viii, ff. 48.", "A4", "vii, viii"),
    ("48 leaves, [4].", "G4", "[4]r, [4]v"),
    ("viii pp. and 48 ff.", "G4", "48r, 48v"),
    ("pp. viii, ff. 48 and 3 plates.", "G4", "48r, 48v"),
    ("[4] leaves, 88 pp., 8 ads.", "G4", "7, 8"),
    ("Foliation: [4], 96 pp.", "A1", "[1]r, [1]v"),
  )
  expect messages(describe(text)) == [] and sides_of(text, leaf) == sides
}

test "a note after the statement isn't a part of it" {
  stated = each("pp. 104", "104 pp.", "ff. 52", "52 leaves", "pp. viii, ff. 48")
  note = each(
    "[4] leaves of plates",
    "[4 leaves of plates]",
    "2 leaves stained",
    "2 leaves with tears",
    "2 leaves (B2.7) torn",
    "2 columns",
    "30 x 20 cm",
    "3 plates",
  )
  described = describe("{stated}, {note}.")
  expect described.flags == [] and described.pages?.page_count() == 104
  expect describe("pp. 104, [4] leaves of plates.").pictures.unplaced == [(:plate, 4)]
}

test "an odd number of pages before some leaves leaves a side over" {
  text = "pp. vii, ff. 48."
  expect messages(describe(text)) == [
    "The stated leaves and pages come to 103 pages, which is 1 too few for 52 leaves (104 pages).",
    "An odd number of pages comes before these leaves, so one side is left over.",
  ]
  expect sides_of(text, "A4") == "vii, ?" and sides_of(text, "A5") == "1r, 1v"
  expect messages(describe("pp. vii, ff. 48, [1] p.")).size == 1
}

test "each run counts what its label says, and a leaf's number is on both of its sides" (
  runs: PlannedRuns,
) {
  var parts = List<Text>(), sides = List<Text>(), total = 0, is_odd = false, has_leaves = false
  for at, run in runs {
    is_leaves = is_run_of_leaves(runs, at) else return
    has_leaves = has_leaves or is_leaves
    parts.push(run.spelled())
    if is_leaves and sides.size % 2 == 1 {
      is_odd = true
      sides.push("?")
    }

    for number in 1..=run.count {
      name = run.name(number)
      if is_leaves { sides.extend(["{name}r", "{name}v"]) } else { sides.push(name) }
      total += if is_leaves { 2 } else { 1 }
    }
  }

  if not has_leaves { return }
  size = sides.size.ceil_div(4) * 2 + each(0, 2)
  described = Description.read("Collation: A{size}. {parts.join(", ")}.")
  expect described.page_labels == sides
  expect described.flags.is_empty() == (total == 2 * size and not is_odd)
}
