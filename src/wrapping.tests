// A description that's pasted in may have a line break between any two words.
import ./checklist
import ./description { Description }
import ./helpers { messages }

const makeup = "A-F8 G4, pp. [8], 96."

fn summary_of(text: Str) -> Text { checklist.summary(Description.read(text)) }

test "a line break within a sentence drops nothing" {
  text = each(
    "{makeup} Lacks A1 and\nG4.",
    "{makeup} Lacks B2,\n7.",
    "{makeup} B2 cut\nout.",
    "{makeup} Lacks gathering\nC.",
    "{makeup} Plate facing\nB1.",
    "A-F8 G4. Errata leaf inserted\nafter G4.",
    "Alphabet: omits J,\nU, W. A-Z8.",
  )
  expect summary_of(text) == summary_of(text.replace("\n", " "))
}

test "a name that may be broken across two lines is asked about" {
  expect messages(Description.read("{makeup} Lacks the folding\nmap facing B1."))
    == [`Is any map missing? It isn't clear what "Lacks" covers.`]
}

test "a list of losses under a heading is asked about" {
  list = each("Lacks the following:\nA1 title\nG4 blank", "Lacks:\n\nA1\nG4")
  expect Description.read("{makeup} {list}").flags.size == 2
}

const descriptions: List<Text> = [
  "Alphabet: omits J, U and W. Collation: A-Z4, 2A2. Pp. [8], iv, 176.",
  "A-F8 G4, pp. [8], 90, [2].",
  "{makeup} Lacks B2, 7 and pp. 41-42. Tear to gathering E, and stain on p. 90.",
  "{makeup} Lacks the engraved title (A1) and the final blank G4, but has the errata.",
  "{makeup} Lacks gatherings C to E. B2 cut out. B3 not present. B4 is no longer present.",
  "{makeup} Tear to p. 300.",
  "{makeup} Stain on gathering H.",
  "{makeup} With 2 folding plates after G4, and a map between B1 and B2. Woodcut on C2.",
  "{makeup} Lacks the large coloured map facing B1. Plates opposite C1 and D1 are missing.",
  "{makeup} With 12 plates, one missing.",
  "A-F8 G4. Errata leaf inserted after G4. Two leaves tipped in before B1.",
  "A-F8 G4, ff. [4], 48. Lacks ff. 12 and 13. Tear to leaf 3. Plate facing fol. 21 verso.",
  "A-F8 G4. Foliation: 51 (of 52) leaves. Tear to folio 99.",
  "A-F8 G4. 60 leaves. Lacks f. 3.",
]

// What the checklist has to show, apart from the notes' own words.
fn layout_of(described: Description) -> Text {
  leaves = described.book.leaves.map(leaf => "{leaf.name}")
  pictures = described.pictures.sites.map(site => (site.kind, site.slot, site.count, site.missing))
  "{leaves} {described.page_labels} {described.is_missing} {pictures} {described.pictures.unplaced}"
}

test "wherever a line is broken, the description is read the same or else flagged" {
  text = descriptions[each(0..descriptions.size)]
  at = each(0..text.size)
  if text[at] != ' ' { return }
  whole = Description.read(text)
  broken = Description.read(text[..at] + each("\n", "\r\n") + text[at + 1..])
  expect broken.flags != [] or whole.flags == [] and layout_of(broken) == layout_of(whole)
  expect not checklist.format(broken).contains("\u{fffd}")
}

test "notes on lines of their own are read as they are with full stops" {
  notes = [
    "lacks A1",
    "G4 missing",
    "tear to B2",
    "Plate facing C1",
    "gathering E browned",
    "12 maps",
  ]
  (first, second) = (notes[each(0..notes.size)], notes[each(0..notes.size)])
  lines = Description.read("{makeup}\n{first}\n{second}")
  expect lines.flags != []
    or layout_of(lines) == layout_of(Description.read("{makeup} {first}. {second}."))
}
