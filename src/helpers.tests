// What the tests of whole descriptions share: a few books to add notes to, and ways to look at what
// was made of them.
import ./checklist
import ./description { Description }

// It has 52 leaves.
pub const collation = "Collation: A-F8 G4."

// That book, with no pages unless `rest` states them.
pub fn describe(rest: Str) -> Description { Description.read("{collation} {rest}") }

// That book and its pages, unless the text has a collation of its own. A is pp. [1] to [8] and 1 to
// 8, B is pp. 9 to 24, and G4 is pp. 95 and 96.
pub fn paged(text: Str) -> Description {
  if text.starts_with("Collation") {
    Description.read(text)
  } else {
    describe("pp. [8], 96. {text}")
  }
}

// The same book and pages with no "Collation:", so the formula has to be told from the note.
pub fn octavo(note: Str) -> Description { Description.read("A-F8 G4. Pp. [8], 96. {note}") }

pub fn messages(described: Description) -> List<Text> { described.flags.map(flag => flag.message) }

pub fn flagged_words(described: Description) -> List<Text> {
  described.flags.map(flag => copy described.quote(flag.span))
}

// The leaves that are marked as missing, as in "A1 G4".
pub fn missing(described: Description) -> Text {
  lost = List.filled_by(described.is_missing.size, at => at).filter(at => described.is_missing[at])
  lost.map(at => "{described.book.leaves[at].name}").join(" ")
}

// The leaves that have a note of their own, other than a loss.
pub fn noted(described: Description) -> Text {
  described.mentions
    .filter(mention => not mention.is_missing and not mention.is_beside)
    .map(mention => mention.extent)
    .map(extent => described.book.range_name(extent.first_leaf(), extent.last_leaf()))
    .join(" ")
}

// Lists each picture with its slot, and a minus if it's missing.
pub fn pictured(described: Description) -> Text {
  placed = described.pictures.sites.map(site => {
    "{site.count} {site.kind.name}@{site.slot}{"-".repeat(site.missing)}"
  })

  (placed + described.pictures.unplaced.map(((kind, count)) => kind.counted(count))).join(", ")
}

// What two wordings of one note have to agree on: what the checklist shows of each leaf and each
// picture, and how many flags there are.
pub fn outcome(described: Description) -> Text {
  mentions = described.mentions.map(mention => {
    (mention.extent.first_leaf(), mention.extent.last_leaf(), mention.is_missing, mention.is_beside)
  })

  "{missing(described)}; {mentions}; {pictured(described)}; {described.flags.size}"
}

pub fn pick(choices: [Str], choice: u8) -> Str { choices[choice % choices.size] }

pub type Letters = List<u8> where 1 <= it.size <= 8

// The z keeps it from being a word that has a meaning of its own, such as "but" or "leaves".
pub fn unknown_word(letters: Letters) -> Text {
  letters.map(letter => "{Char('a' + letter % 26)}").join("") + "z"
}

// Returns the leaves of a book that has no flag.
pub fn sound_leaves(text: Str) -> Text {
  expect messages(Description.read(text)) == []
  Description.read(text).book.leaves.map(leaf => "{leaf.name}").join(" ")
}

pub type InGroup = Int where 1 <= it <= 8

pub type Steps = List<InGroup> where 1 <= it.size <= 4

// A # stands for a leaf or a group.
pub const notes_on_a_place = [
  "Tear to #.",
  "# browned.",
  "Lacks #.",
  "Lacks A1, # and G4.",
  "Lacks the title (#).",
  "# was cut out.",
  "Corner of # missing.",
  "Plate facing #.",
  "Lacks the map after #.",
  "Leaf inserted after #.",
  "Woodcut on #.",
  "Lacks A1; # torn.",
]

// Returns the leaf's Front and Back columns.
pub fn sides_of(text: Str, name: Str) -> Text {
  described = describe(text)
  leaf = described.book.leaves.find_where(leaf => "{leaf.name}" == name) else panic("no {name}")
  entry = checklist.entry_for(described, leaf)
  "{entry.front}, {entry.back}"
}

// A1 to A4 are ff. [1] to [4], B8 is f. 12, and G4 is f. 48.
pub const foliated = "ff. [4], 48."

// Returns each row that isn't a leaf's, without its notes, and with the leaf that follows it.
pub fn picture_rows(notes: Str) -> List<Text> {
  var found = List<Text>(), waiting = List<Text>()
  for line in checklist.format(describe(notes)).lines() {
    cells = line.split_text("  ").map(cell => copy cell.trim()).filter(cell => cell != "")
    if cells.get(0) is not some("[ ]" | "MISSING") { continue }
    if cells[1][1].is_digit() and cells[1][0].is_letter() {
      found.append(replace(edit waiting, []).map(row => "{row} before {cells[1]}"))
    } else if line.ends_with("place not given") {
      found.append(replace(edit waiting, []).map(row => "{row} at the end"))
      found.push("{cells[0]} {cells[1]}")
    } else {
      waiting.push("{cells[0]} {cells[1]}")
    }
  }

  found + waiting.map(row => "{row} at the end")
}
