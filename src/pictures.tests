// Looks at the rows that a description's pictures get on the checklist.
import ./checklist
import ./helpers { describe, messages }

// Returns each row that isn't a leaf's, without its notes, and with the leaf that follows it.
fn picture_rows(notes: Str) -> List<Text> {
  var found = List<Text>(), waiting = List<Text>()
  for line in checklist.format(describe(notes)).lines() {
    cells = line.split_text("  ").map(cell => copy cell.trim()).filter(cell => cell != "")
    if cells.get(0) is not some("[ ]" | "MISSING") { continue }
    if cells[1][1].is_digit() and cells[1][0].is_letter() {
      found.append(replace(edit waiting, []).map(row => "{row} before {cells[1]}"))
    } else if line.ends_with("place not given") {
      found.append(replace(edit waiting, []).map(row => "{row} at the end"))
      found.push("{cells[0]} {cells[1]}")
    } else {
      waiting.push("{cells[0]} {cells[1]}")
    }
  }

  found + waiting.map(row => "{row} at the end")
}

test "the largest count stands, wherever it's written" {
  notes = each(
    "3 plates foxed. With 12 plates.",
    "Tear to 2 plates. With 12 plates.",
    "With 12 plates, including 3 folding plates.",
  )
  expect picture_rows(notes) == ["[ ] 12 plates"] and messages(describe(notes)) == []
}

test "a smaller count is flagged" {
  notes = each("10 plates. 12 plates.", "With 12 plates and 3 folding plates.")
  expect picture_rows(notes) == ["[ ] 12 plates"] and messages(describe(notes)).size == 1
}

test "a count after \"including\" stands if no other holds it" {
  expect picture_rows("Illustrated, including 12 plates.") == ["[ ] 12 plates"]
  expect picture_rows("Illustrated, including 3 maps.") == ["[ ] 3 maps"]
  expect picture_rows("With 12 plates, including 3 maps.") == ["[ ] 12 plates"]
}

// A # stands for a count and its noun. The first few say how many the book has.
const countings = [
  "With #.",
  "#.",
  "With # by Hollar.",
  "Only # present.",
  "With a frontispiece and #.",
  "# foxed.",
  "# are slightly stained.",
  "# (browned).",
  "# with small tears.",
  "# lacking a corner.",
  "Tear to #.",
  "Light foxing affecting B2 and #.",
  "Margins of # frayed.",
  "Including #.",
]

const whole_countings = 5

type Counted { count: Int where 2 <= it <= 12, wording: Int where 0 <= it < 14 }
type Counts = List<Counted> where 1 <= it.size <= 4

test "of any counts, the largest is listed, and just the smaller whole ones are flagged" (
  counts: Counts,
) {
  kind = each("plate", "map")
  notes = counts.map(one => countings[one.wording].replace("#", "{one.count} {kind}s")).join(" ")
  largest = counts.map(one => one.count).max() else panic("there's a count")
  expect picture_rows(notes).filter(row => row.contains(kind)) == ["[ ] {largest} {kind}s"]
  expect messages(describe(notes)).size
    == counts.count(one => one.count < largest and one.wording < whole_countings)
}

test "pictures that are included are never more than the checklist has" (
  outer: Counted,
  inner: Counted,
) {
  (whole, part) = (each("plates", "maps", "woodcuts"), each("plates", "maps"))
  described = describe("With {outer.count} {whole}, including {inner.count} {part}.")
  expect described.pictures.plate_count() >= inner.count
  if whole != "woodcuts" and (whole == "plates" or part == "maps") and inner.count <= outer.count {
    expect described.pictures.plate_count() == outer.count and described.flags == []
  }
}

test "a smaller count beside a blemish isn't always about their condition" {
  smaller = each(
    "Worn calf and 10 plates.",
    "10 plates in a worn binding.",
    "10 plates with wide margins.",
    "With 10 colored plates.",
    "Lacks G4 but has 10 plates.",
  )
  expect messages(describe("With 12 plates. {smaller}"))
    == ["This counts 10 plates, but another note counts 12."]
}

test "a count that's out of the ordinary isn't cut short without a flag" {
  (notes, count) = each(
    ("With twenty-four plates.", 24),
    ("With 12 engraved and colored plates.", 12),
    ("Frontispiece and 11 other plates.", 12),
    ("With 12 plates blank on the back.", 12),
    ("With 12 plates by Hollar and a stain on B2.", 12),
  )
  expect describe(notes).pictures.plate_count() == count or messages(describe(notes)) != []
}

test "however a count is written, that many are listed or there's a flag" {
  (number, count) = each(
    ("12", 12),
    ("twelve", 12),
    ("XII", 12),
    ("a dozen", 12),
    ("thirty", 30),
    ("forty-two", 42),
    ("twenty one", 21),
    ("one hundred and six", 106),
    ("1,200", 1200),
  )
  adjectives = each(
    "",
    "further ",
    "large, folding ",
    "engraved and colored ",
    "very fine large hand-colored copper engraved ",
  )
  rest = each("", " after G4", " blank on the back", " by Hollar and a stain on B2")
  described = describe("With {number} {adjectives}{each("plates", "maps")}{rest}.")
  expect described.pictures.plate_count() == count or described.flags != []
}

test "a number that counts something else isn't asked about" {
  notes = each(
    "2 vols, engraved plates.",
    "Vol. II plates bound at the end.",
    "Part 2 browned, engraved plates bright.",
    "With 12 plates; plate 7 torn, 3 other plates foxed.",
    "With 2 leaves and engraved plates.",
  )
  expect messages(describe(notes)) == []
}

test "a portrait that faces a leaf, and folding tables, get rows of their own" {
  notes = "Portrait facing A1. With 12 plates and 2 folding tables."
  expect picture_rows(notes) == ["[ ] Portrait before A1", "[ ] 12 plates", "[ ] 2 tables"]
  expect checklist.summary(describe(notes)).ends_with(", 15 plates.")
  expect messages(describe(notes)) == []
}

test "a missing table isn't a missing leaf" {
  notes = "Lacks the folding table facing B1."
  expect picture_rows(notes) == ["MISSING Table before B1"] and messages(describe(notes)) == []
  expect not describe(notes).is_missing.has(true)
}

test "a portrait on a leaf has no row, and a portrait frontispiece has one" {
  expect picture_rows("Woodcut portrait on A1v.") == []
  expect picture_rows("Portrait frontispiece facing A1.") == ["[ ] Frontispiece before A1"]
}

// A # stands for the noun.
const notes_on_maps = [
  "# facing B1.",
  "Engraved # of William and Mary, facing B2v.",
  "2 #s, facing B1 and C1.",
  "3 #s facing B1, C1.",
  "# opposite the title (A1).",
  "# to face A2.",
  "12 plates foxed, engraved # facing A1.",
  "# (foxed) facing A1.",
  "With 2 folding and colored #s.",
  "With a # facing the title.",
  "Lacks the # facing B1.",
  "# facing B1 missing.",
  "The # facing B1 was cut out.",
  "Lacks A1 and the # facing B1.",
  "Tear to the # facing H1.",
  "# facing B1. Lacks the plate facing B1.",
  "With a folding #.",
  "With 2 large folding engraved #s.",
  "With 2 #s (folding).",
  "With 2 #s, both folding.",
  "With 2 folding\n#s.",
  "With a folding\n#.",
  "With 2 folding #s\nlacks G4.",
  "Folding # after G4.",
  "Folding # between B1 and B2.",
  "Folding # on B2. Lacks B2.",
  "Lacks the folding #.",
  "No folding #.",
  "No folding #s missing.",
  "With 3 folding #s, one missing.",
  "With 2 (of 3) folding #s.",
  "With 3 folding #s. Folding # facing B1.",
  "Tear to 2 folding #s. 3 folding #s.",
  "2 folding #s. 3 folding #s.",
  "With 12 plates, including 2 folding #s.",
  "With thirty folding #s.",
  "With 12 plates and 2 folding #s. Lacks the # facing B1. Lacks 1 plate.",
  "The 2 folding #s were cut out.",
]

test "whatever is said of a map can be said of a portrait, a table, a plan or a chart" {
  notes = notes_on_maps[each(0..notes_on_maps.size)]
  kind = each("portrait", "table", "plan", "chart")
  (own, of_map) = (notes.replace("#", kind), notes.replace("#", "map"))
  expect picture_rows(own).map(row => row.lower_ascii())
    == picture_rows(of_map).map(row => row.lower_ascii().replace("map", kind))
  expect messages(describe(own))
    == messages(describe(of_map)).map(message => message.replace("map", kind))
  expect describe(own).is_missing == describe(of_map).is_missing
}

test "each of them is counted apart from the others" {
  notes = "2 folding plans, 5 folding charts, 3 maps, 4 folding tables and a folding portrait."
  expect picture_rows(notes)
    == ["[ ] 3 maps", "[ ] 1 portrait", "[ ] 4 tables", "[ ] 2 plans", "[ ] 5 charts"]
  expect messages(describe(notes)) == []
  expect picture_rows("5 maps, including 2 folding plans.") == ["[ ] 5 maps"]
}

test "one that neither folds nor faces a leaf may be printed on one, and has no row" {
  notes = each(
    "With 2 #s.",
    "# on B2.",
    "# after B2.",
    "# at G4.",
    "# on A1v facing A2.",
    "With a # of a man facing left, on A1v.",
    "Tear to the # (A2).",
    "No folding of the #.",
  )
  expect picture_rows(notes.replace("#", each("portrait", "table", "plan", "chart"))) == []
}

test "one that's only a name for another picture adds no row" {
  name = each(
    "Folding portrait frontispiece",
    "Frontispiece portrait of the author",
    "Folding frontispiece-portrait",
    "Frontispiece with a portrait",
    "Portrait of the author as frontispiece",
  )
  expect picture_rows(name + each(".", " facing A1.")) == ["[ ] Frontispiece before A1"]
  expect picture_rows("2 plates of plans facing B1, C1.")
    == ["[ ] Plate before B1", "[ ] Plate before C1"]
}

test "a lost portrait that may be the frontispiece is asked about" {
  notes = each(
    "Portrait frontispiece. Lacks the portrait facing A1.",
    "Frontispiece portrait facing A1. Lacks the portrait facing A1.",
    "Portrait facing A1. Lacks the portrait frontispiece.",
  )
  expect messages(describe(notes)).size == 1
  expect messages(describe(notes))[0].starts_with("Is this the")
  expect messages(describe("Frontispiece. Lacks the portrait facing A1.")) == []
}

test "a loss of plates isn't settled by a lost picture of another kind" {
  notes = "Lacks the map facing B1. Lacks 1 plate."
  expect picture_rows(notes) == ["MISSING Map before B1"]
  expect messages(describe(notes))
    == [`Say where each missing plate belongs, as in "lacks the plate facing B2".`]
}

test "it is if the plates include that kind" {
  kind = each("map", "folding table", "frontispiece")
  notes = "Lacks the {kind} facing B1. Lacks 1 plate."
  expect messages(describe("With 12 plates and a {kind}. {notes}")).size == 1
  expect messages(describe("With 12 plates, including a {kind}. {notes}")) == []
}

test "two notes about one place give one row, with the larger count" {
  notes =
    each("Folding plate after G4. 3 plates after G4.", "3 plates after G4. Folding plate after G4.")
  expect picture_rows(notes) == ["[ ] 3 plates at the end"] and messages(describe(notes)) == []
}

test "a count after its noun, or of frontispieces, is flagged" {
  expect messages(
    describe(each("Plates: 12.", "Maps: three.", "With 2 engraved frontispieces."))
  ).size == 1
  expect messages(describe("With 12 plates. Plates: 3 foxed. Frontispieces offset.")) == []
}

// Returns the leaves whose rows quote a note.
fn rows_with_notes(notes: Str) -> List<Text> {
  described = describe(notes)
  List
    .filled_by(described.book.leaves.size, leaf => checklist.entry_for(described, leaf))
    .filter(entry => not entry.notes.is_empty())
    .map(entry => "{entry.name}")
}

test "a page's number doesn't count plates" {
  (pages, leaves) = each(("p. 12", "A6"), ("pp. 10-12", "A5 A6"))
  notes = "pp. 104. With 3 plates. Stain to {pages} touching plates."
  expect rows_with_notes(notes).join(" ") == leaves
  expect picture_rows(notes) == ["[ ] 3 plates"] and messages(describe(notes)) == []
}

test "nor does a leaf's, but a count after a leaf does" {
  notes = "Tear to B3-5 damaging plates."
  expect rows_with_notes(notes) == ["B3", "B4", "B5"] and picture_rows(notes) == []
  expect messages(describe(notes)) == []
  expect describe("Lacks A1 and 2 engraved plates.").places.size == 1
  expect picture_rows("Tear to A1 and 2 engraved plates.") == ["[ ] 2 plates"]
  expect messages(describe("Lacks A1 and 2 engraved plates. Lacks the plates facing B1 and C1."))
    == []
}

// This gives the book both kinds of numbers.
const mixed = "pp. xxiv, [4], 16, ff. 30."

const numbered_places = [
  "p. 12", "page 12", "p. [3]", "pp. 10-12", "pp. 10 to 12", "pp. 10 and 12", "pp. 3, 12", "p. XII",
  "pp. X-XII", "pp. x-xii", "B3-5", "B3 to 5", "B3 and 5", "B2, 3 and 5", "B2.7", "B[4]",
  "leaf B 4", "Bii-iv", "f. 12", "ff. 10-12", "ff. 10 and 12",
]

test "the pictures are the same however a page or a leaf beside them is named" {
  place = numbered_places[each(0..numbered_places.size)]
  note = each(
    "Tear to # touching @s.",
    "Tear to # damaging @s.",
    "With 3 @s. Stain on # affecting the @s.",
    "Stain on # obscuring engraved @s.",
    "Tear to # reaching the @ facing C1.",
    "Tear to # damaging 2 @s.",
    "Tear to # and 2 engraved @s.",
  ).replace("@", each("plate", "folding table", "woodcut"))
  (named, plain) = ("{mixed} {note.replace("#", place)}", "{mixed} {note.replace("#", "B2")}")
  expect picture_rows(named) == picture_rows(plain) and messages(describe(named)) == []
  expect messages(describe(plain)) == []
}

test "a count that follows a page or a leaf is still listed or flagged" {
  lead =
    each("Tear to B2,", "Blank B2 or", "Stain on p. 3 and", "Stain on f. 3,", "Catalog, 16 pp.")
  adjectives = each("", "engraved ", "foxed ", "large, folding ", "other ")
  notes = "{mixed} {lead} 7 {adjectives}plates."
  expect describe(notes).pictures.plate_count() == 7 or messages(describe(notes)) != []
}

test "plates may be counted in ff." {
  notes = each(
    "pp. 104, [12] ff. of plates.",
    "pp. 104, 12 ff. plates.",
    "ff. [4], 48, [12] ff. of plates.",
  )
  expect picture_rows(notes) == ["[ ] 12 plates"] and messages(describe(notes)) == []
}

test "a roman count of leaves of plates is flagged" {
  expect messages(describe("pp. 104, xii leaves of plates."))
    == [`Write the whole count in digits, just before its noun, as in "24 plates".`]
}

// A # stands for the count, and an @ for the pictures.
const counts_of_leaves = [
  "# @",
  "# leaves of @",
  "# ff. of @",
  "#ff. of @",
  "# ff of @",
  "# ff. @",
  "# ff.\nof @",
  "# fols. of @",
  "# folios of @",
  "# ll. of @",
  "# unnumbered ff. of @",
  "[# ff. of @]",
  "[# pp. of @]",
  "# sheets of @",
  "# leaves (@)",
]

test "however leaves of plates are counted, that many are listed or there's a flag" {
  form = counts_of_leaves[each(0..counts_of_leaves.size)]
  number = each("10", "[10]", "(10)", "ten", "x", "X", "xii", "[xii]", "XII", "thirty")
  counted = form
    .replace("#", if form.starts_with("#f") { "10" } else { number })
    .replace("@", each("plates", "large, folding maps"))
  described = describe(
    each("pp. 104, #.", "ff. [4], 48, #, foxed.", "Calf, including #.").replace("#", counted)
  )
  expect described.pictures.plate_count() >= 10 or described.flags != []
}

test "ff. before pictures is read as leaves is, whatever is said of them" {
  notes = each(
    "pp. 104, # of plates.",
    "52 leaves, pp. [8], 96, # of engraved plates.",
    "[4], 48 ff., # plates.",
    "ff. 52 + # of folding tables.",
    "# of plates. pp. 104.",
    "Tear to B2, # of maps.",
    "Lacks # of plates.",
    "With 20 plates. # of plates foxed.",
    "# of plates after G4.",
  )
  count = each("12", "[12]", "xii", "twelve")
  (short, long) = (notes.replace("#", "{count} ff."), notes.replace("#", "{count} leaves"))
  expect picture_rows(short) == picture_rows(long)
  expect messages(describe(short)) == messages(describe(long))
  expect describe(short).page_labels == describe(long).page_labels
}

test "leaves that are only followed by pictures still state the book" {
  notes = "50 ff. {each("Plates foxed", "with plates", "3 plates", "Engraved maps")}."
  expect describe(notes).pages?.page_count() == 100
}

test "a shortened word or a line break doesn't part a count from its pictures" {
  (notes, row) = each(
    ("With 12 col. plates.", "12 plates"),
    ("With 12 engr. plates.", "12 plates"),
    ("With 12 b/w plates.", "12 plates"),
    ("With 12 fold. maps.", "12 maps"),
    ("With 120 engraved\nplates.", "120 plates"),
  )
  expect picture_rows(notes) == ["[ ] {row}"] and messages(describe(notes)) == []
  expect picture_rows("Text in 2 col. Plates foxed.") == []
    and messages(describe("Text in 2 col. Plates foxed.")) == []
}

// A # stands for an adjective.
const described_plates = [
  "With 12 # plates.",
  "Frontispiece, 120 # maps.",
  "With twelve fine # plates by Hollar.",
  "With 12 # folding plates, one missing.",
  "With 12 large, # plates.",
  "With 12 # and folding plates.",
  "With 11 (of 12) # plates.",
  "With XII # plates.",
  "pp. 104, [12] leaves of # plates.",
  "With 12 plates, including 3 # maps.",
  "Lacks 2 # plates, facing B1 and C1.",
  "Tear to B2 and 3 # plates.",
]

test "any shortened adjective is read as \"colored\" is" {
  notes = described_plates[each(0..described_plates.size)]
  short =
    each("col.", "Col.", "engr.", "fold.", "hand-col.", "chromolith.", "b/w", "b&w", "b. & w.")
  long = if short == "hand-col." { "hand-colored" } else { "colored" }
  (own, plain) = (notes.replace("#", short), notes.replace("#", long))
  expect picture_rows(own) == picture_rows(plain)
  expect messages(describe(own)) == messages(describe(plain))
}

test "so is a common one that has no count, or a capital after it" {
  (short, long) = each(
    ("Lacks the col. plate facing B1.", "Lacks the colored plate facing B1."),
    ("With a fold. map.", "With a folding map."),
    ("With 2 fold. tables.", "With 2 folding tables."),
    ("With 12 Engr. Plates.", "With 12 Engraved Plates."),
  )
  expect picture_rows(short) == picture_rows(long) and messages(describe(short)) == []
}

test "a count's pictures are the same wherever its line is wrapped" {
  notes = described_plates[each(0..described_plates.size)]
    .replace("#", each("engraved", "woodcut", "full-page", "col.", "b/w"))
    .replace("12", each("12", "112"))
  words = notes.split(' ').list()
  noun = words.find_last_where(word => word.starts_with("plates") or word.starts_with("maps"))
  for at in 1..=(noun else panic("it has pictures")) {
    wrapped = words[..at].join(" ") + "\n" + words[at..].join(" ")
    expect picture_rows(wrapped) == picture_rows(notes) or messages(describe(wrapped)) != []
  }
}

test "a number in an earlier note counts no pictures" {
  earlier = each(
    "In 2 vols.",
    "30 cm.",
    "London, 1750.",
    "2 leaves stained.",
    "Tear to p. 3.",
    "Lot 120",
    "London 1750",
    "pp. [4], 100",
    "52 leaves",
  )
  notes =
    "{earlier}{if earlier.ends_with(".") { " " } else { "\n" }}{each("Plates", "plates")} foxed."
  expect picture_rows(notes) == []
}

test "a count in several parts is flagged" {
  count = each("20 engraved and 2 woodcut", "two hundred", "11 (ex 12)")
  expect messages(describe("With {count} plates.")).size == 1
  included = "With 12 plates, including 3 folding and 2 colored plates."
  expect picture_rows(included) == ["[ ] 12 plates"] and messages(describe(included)) == []
}

const sorts = ["engraved", "woodcut", "plain", "mezzotint", "full-page", "large folding", "col."]

type Sort { count: Int where 1 <= it <= 30, adjective: u8, link: u8 }
type Sorts = List<Sort> where 2 <= it.size <= 4

test "pictures that are counted by sorts are all listed, or there's a flag" (parts: Sorts) {
  links = [" and ", ", ", ", and ", " & ", " + ", " plus "]
  var counts = ""
  for at, part in parts {
    if at > 0 { counts.add(links[part.link % links.size]) }
    counts.add("{part.count} {sorts[part.adjective % sorts.size]}")
  }

  // At the start, "1 woodcut" is a picture by itself.
  total = parts.sum(part => part.count) - if counts.starts_with("1 woodcut") { 1 } else { 0 }
  notes = each(
    "With # plates.",
    "# maps, foxed.",
    "pp. 104, # plates.",
    "Illustrated, including # plates.",
    "With 200 woodcuts, including # plates.",
  )
  described = describe(notes.replace("#", counts))
  expect described.pictures.plate_count() >= total or described.flags != []
}

test "whatever comes between a count and its noun, it's all listed or there's a flag" {
  (number, count) = each(
    ("two hundred", 200),
    ("2 hundred", 200),
    ("three dozen", 36),
    ("a thousand", 1000),
    ("two score", 40),
    ("1.200", 1200),
    ("12 + 2", 14),
    ("12 and 2", 14),
    ("12 (+2)", 14),
    ("12 [+2]", 14),
    ("11 (ex 12)", 12),
    ("11 [ex 12]", 12),
    ("[11] (of 12) leaves of", 12),
    ("11 (von 12)", 12),
    ("11 (i.e. 12)", 12),
    ("12 (3 folding)", 12),
    ("12 [3 folding]", 12),
    ("12 (some colored)", 12),
    ("12 copper (or steel)", 12),
    ("12 black & white", 12),
    ("12 mezzotint and aquatint", 12),
    ("12 sepia or tinted", 12),
    ("6 plain plates and 6", 12),
  )
  described = describe("With {number} {each("", "engraved ")}plates{each("", " foxed")}.")
  expect described.pictures.plate_count() == count or described.flags != []
}

test "a count of something else is no part of the pictures'" {
  other = each(
    "2 vols and",
    "2 vols in 1,",
    "2 volume set,",
    "2 vols, one rebacked,",
    "One volume and",
    "London, 1750, and",
    "Part 2 and",
    "30 cm,",
    "2 leaves stained, and",
    "Tear to B2 and 3, and",
    "With 1 engraved title and",
    "With 1 portrait and",
    "With 12 plates, 3 folding, and",
    "With 12 plates (3 folding) and",
    "With 12 plates, 3 folding and 2 colored, and",
    "With 12 plates, of which 3 are folding, and",
    "With 12 plates, 3 foxed and",
    "pp. 104 +",
  )
  notes = "{other} 4 {each("", "engraved ")}maps."
  expect picture_rows(notes).has("[ ] 4 maps") and messages(describe(notes)) == []
}

test "a frontispiece that isn't included is apart from the plates" {
  notes = "With 12 plates, not including the frontispiece."
  expect picture_rows(notes) == ["[ ] Frontispiece before A1", "[ ] 12 plates"]
  expect messages(describe(notes)) == []
}

test "whatever isn't included is listed as it is after \"and\"" {
  other =
    each("the frontispiece", "3 maps", "a folding table", "the map facing B1", "2 folding plates")
  words = each(
    ", not including #",
    " (not incl. #)",
    ", but not including #",
    ", not\nincluding #",
    ", excluding #",
    ", not counting #",
    ", including 2 woodcuts and not including #",
    ", including 2 woodcuts and excluding #",
  )
  (own, plain) = ("With 12 plates{words.replace("#", other)}.", "With 12 plates and {other}.")
  expect describe(own).pictures.plate_count() == describe(plain).pictures.plate_count()
  expect messages(describe(own)) == messages(describe(plain))
}
