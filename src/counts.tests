// A count of pictures is listed in full, or else flagged, however it's written.
import ./checklist
import ./helpers { describe, messages, picture_rows }

test "a count that's out of the ordinary isn't cut short without a flag" {
  (notes, count) = each(
    ("With twenty-four plates.", 24),
    ("With 12 engraved and colored plates.", 12),
    ("Frontispiece and 11 other plates.", 12),
    ("With 12 plates blank on the back.", 12),
    ("With 12 plates by Hollar and a stain on B2.", 12),
  )
  expect describe(notes).pictures.plate_count() == count or messages(describe(notes)) != []
}

test "however a count is written, that many are listed or there's a flag" {
  (number, count) = each(
    ("12", 12),
    ("twelve", 12),
    ("XII", 12),
    ("a dozen", 12),
    ("thirty", 30),
    ("forty-two", 42),
    ("twenty one", 21),
    ("one hundred and six", 106),
    ("1,200", 1200),
  )
  adjectives = each(
    "",
    "further ",
    "large, folding ",
    "engraved and colored ",
    "very fine large hand-colored copper engraved ",
  )
  rest = each("", " after G4", " blank on the back", " by Hollar and a stain on B2")
  described = describe("With {number} {adjectives}{each("plates", "maps")}{rest}.")
  expect described.pictures.plate_count() == count or described.flags != []
}

test "a number that counts something else isn't asked about" {
  notes = each(
    "2 vols, engraved plates.",
    "Vol. II plates bound at the end.",
    "Part 2 browned, engraved plates bright.",
    "With 12 plates; plate 7 torn, 3 other plates foxed.",
    "With 2 leaves and engraved plates.",
  )
  expect messages(describe(notes)) == []
}

test "a count after its noun, or of frontispieces, is flagged" {
  expect messages(
    describe(each("Plates: 12.", "Maps: three.", "With 2 engraved frontispieces."))
  ).size == 1
  expect messages(describe("With 12 plates. Plates: 3 foxed. Frontispieces offset.")) == []
}

// Returns the leaves whose rows quote a note.
fn rows_with_notes(notes: Str) -> List<Text> {
  described = describe(notes)
  List
    .filled_by(described.book.leaves.size, leaf => checklist.entry_for(described, leaf))
    .filter(entry => not entry.notes.is_empty())
    .map(entry => "{entry.name}")
}

test "a page's number doesn't count plates" {
  (pages, leaves) = each(("p. 12", "A6"), ("pp. 10-12", "A5 A6"))
  notes = "pp. 104. With 3 plates. Stain to {pages} touching plates."
  expect rows_with_notes(notes).join(" ") == leaves
  expect picture_rows(notes) == ["[ ] 3 plates"] and messages(describe(notes)) == []
}

test "nor does a leaf's, but a count after a leaf does" {
  notes = "Tear to B3-5 damaging plates."
  expect rows_with_notes(notes) == ["B3", "B4", "B5"] and picture_rows(notes) == []
  expect messages(describe(notes)) == []
  expect describe("Lacks A1 and 2 engraved plates.").places.size == 1
  expect picture_rows("Tear to A1 and 2 engraved plates.") == ["[ ] 2 plates"]
  expect messages(describe("Lacks A1 and 2 engraved plates. Lacks the plates facing B1 and C1."))
    == []
}

// This gives the book both kinds of numbers.
const mixed = "pp. xxiv, [4], 16, ff. 30."

const numbered_places = [
  "p. 12", "page 12", "p. [3]", "pp. 10-12", "pp. 10 to 12", "pp. 10 and 12", "pp. 3, 12", "p. XII",
  "pp. X-XII", "pp. x-xii", "B3-5", "B3 to 5", "B3 and 5", "B2, 3 and 5", "B2.7", "B[4]",
  "leaf B 4", "Bii-iv", "f. 12", "ff. 10-12", "ff. 10 and 12",
]

test "the pictures are the same however a page or a leaf beside them is named" {
  place = numbered_places[each(0..numbered_places.size)]
  note = each(
    "Tear to # touching @s.",
    "Tear to # damaging @s.",
    "With 3 @s. Stain on # affecting the @s.",
    "Stain on # obscuring engraved @s.",
    "Tear to # reaching the @ facing C1.",
    "Tear to # damaging 2 @s.",
    "Tear to # and 2 engraved @s.",
  ).replace("@", each("plate", "folding table", "woodcut"))
  (named, plain) = ("{mixed} {note.replace("#", place)}", "{mixed} {note.replace("#", "B2")}")
  expect picture_rows(named) == picture_rows(plain) and messages(describe(named)) == []
  expect messages(describe(plain)) == []
}

test "a count that follows a page or a leaf is still listed or flagged" {
  lead =
    each("Tear to B2,", "Blank B2 or", "Stain on p. 3 and", "Stain on f. 3,", "Catalog, 16 pp.")
  adjectives = each("", "engraved ", "foxed ", "large, folding ", "other ")
  notes = "{mixed} {lead} 7 {adjectives}plates."
  expect describe(notes).pictures.plate_count() == 7 or messages(describe(notes)) != []
}

test "plates may be counted in ff." {
  notes = each(
    "pp. 104, [12] ff. of plates.",
    "pp. 104, 12 ff. plates.",
    "ff. [4], 48, [12] ff. of plates.",
  )
  expect picture_rows(notes) == ["[ ] 12 plates"] and messages(describe(notes)) == []
}

test "a roman count of leaves of plates is flagged" {
  expect messages(describe("pp. 104, xii leaves of plates."))
    == [`Write the whole count in digits, just before its noun, as in "24 plates".`]
}

// A # stands for the count, and an @ for the pictures.
const counts_of_leaves = [
  "# @",
  "# leaves of @",
  "# ff. of @",
  "#ff. of @",
  "# ff of @",
  "# ff. @",
  "# ff.\nof @",
  "# fols. of @",
  "# folios of @",
  "# ll. of @",
  "# unnumbered ff. of @",
  "[# ff. of @]",
  "[# pp. of @]",
  "# sheets of @",
  "# leaves (@)",
]

test "however leaves of plates are counted, that many are listed or there's a flag" {
  form = counts_of_leaves[each(0..counts_of_leaves.size)]
  number = each("10", "[10]", "(10)", "ten", "x", "X", "xii", "[xii]", "XII", "thirty")
  counted = form
    .replace("#", if form.starts_with("#f") { "10" } else { number })
    .replace("@", each("plates", "large, folding maps"))
  described = describe(
    each("pp. 104, #.", "ff. [4], 48, #, foxed.", "Calf, including #.").replace("#", counted)
  )
  expect described.pictures.plate_count() >= 10 or described.flags != []
}

test "ff. before pictures is read as leaves is, whatever is said of them" {
  notes = each(
    "pp. 104, # of plates.",
    "52 leaves, pp. [8], 96, # of engraved plates.",
    "[4], 48 ff., # plates.",
    "ff. 52 + # of folding tables.",
    "# of plates. pp. 104.",
    "Tear to B2, # of maps.",
    "Lacks # of plates.",
    "With 20 plates. # of plates foxed.",
    "# of plates after G4.",
  )
  count = each("12", "[12]", "xii", "twelve")
  (short, long) = (notes.replace("#", "{count} ff."), notes.replace("#", "{count} leaves"))
  expect picture_rows(short) == picture_rows(long)
  expect messages(describe(short)) == messages(describe(long))
  expect describe(short).page_labels == describe(long).page_labels
}

test "leaves that are only followed by pictures still state the book" {
  notes = "50 ff. {each("Plates foxed", "with plates", "3 plates", "Engraved maps")}."
  expect describe(notes).pages?.page_count() == 100
}

test "a count in several parts is flagged" {
  count = each("20 engraved and 2 woodcut", "two hundred", "11 (ex 12)")
  expect messages(describe("With {count} plates.")).size == 1
  included = "With 12 plates, including 3 folding and 2 colored plates."
  expect picture_rows(included) == ["[ ] 12 plates"] and messages(describe(included)) == []
}

const sorts = ["engraved", "woodcut", "plain", "mezzotint", "full-page", "large folding", "col."]

type Sort { count: Int where 1 <= it <= 30, adjective: u8, link: u8 }
type Sorts = List<Sort> where 2 <= it.size <= 4

test "pictures that are counted by sorts are all listed, or there's a flag" (parts: Sorts) {
  links = [" and ", ", ", ", and ", " & ", " + ", " plus "]
  var counts = ""
  for at, part in parts {
    if at > 0 { counts.add(links[part.link % links.size]) }
    counts.add("{part.count} {sorts[part.adjective % sorts.size]}")
  }

  // At the start, "1 woodcut" is a picture by itself.
  total = parts.sum(part => part.count) - if counts.starts_with("1 woodcut") { 1 } else { 0 }
  notes = each(
    "With # plates.",
    "# maps, foxed.",
    "pp. 104, # plates.",
    "Illustrated, including # plates.",
    "With 200 woodcuts, including # plates.",
  )
  described = describe(notes.replace("#", counts))
  expect described.pictures.plate_count() >= total or described.flags != []
}

test "whatever comes between a count and its noun, it's all listed or there's a flag" {
  (number, count) = each(
    ("two hundred", 200),
    ("2 hundred", 200),
    ("three dozen", 36),
    ("a thousand", 1000),
    ("two score", 40),
    ("1.200", 1200),
    ("12 + 2", 14),
    ("12 and 2", 14),
    ("12 (+2)", 14),
    ("12 [+2]", 14),
    ("11 (ex 12)", 12),
    ("11 [ex 12]", 12),
    ("[11] (of 12) leaves of", 12),
    ("11 (von 12)", 12),
    ("11 (i.e. 12)", 12),
    ("12 (3 folding)", 12),
    ("12 [3 folding]", 12),
    ("12 (some colored)", 12),
    ("12 copper (or steel)", 12),
    ("12 black & white", 12),
    ("12 mezzotint and aquatint", 12),
    ("12 sepia or tinted", 12),
    ("6 plain plates and 6", 12),
  )
  described = describe("With {number} {each("", "engraved ")}plates{each("", " foxed")}.")
  expect described.pictures.plate_count() == count or described.flags != []
}

test "a count of something else is no part of the pictures'" {
  other = each(
    "2 vols and",
    "2 vols in 1,",
    "2 volume set,",
    "2 vols, one rebacked,",
    "One volume and",
    "London, 1750, and",
    "Part 2 and",
    "30 cm,",
    "2 leaves stained, and",
    "Tear to B2 and 3, and",
    "With 1 engraved title and",
    "With 1 portrait and",
    "With 12 plates, 3 folding, and",
    "With 12 plates (3 folding) and",
    "With 12 plates, 3 folding and 2 colored, and",
    "With 12 plates, of which 3 are folding, and",
    "With 12 plates, 3 foxed and",
    "pp. 104 +",
  )
  notes = "{other} 4 {each("", "engraved ")}maps."
  expect picture_rows(notes).has("[ ] 4 maps") and messages(describe(notes)) == []
}
