// Looks at the rows that a description's pictures get on the checklist.
import ./checklist
import ./description { Description }

fn describe(notes: Str) -> Description { Description.read("Collation: A-F8 G4. {notes}") }

fn flagged(notes: Str) -> List<Text> { describe(notes).flags.map(flag => flag.message) }

// Returns each row that isn't a leaf's, without its notes, and with the leaf that follows it.
fn rows(notes: Str) -> List<Text> {
  var found = List<Text>(), waiting = List<Text>()
  for line in checklist.format(describe(notes)).lines() {
    cells = line.split_text("  ").map(cell => copy cell.trim()).filter(cell => cell != "")
    if cells.get(0) is not some("[ ]" | "MISSING") { continue }
    if cells[1][1].is_digit() and cells[1][0].is_letter() {
      found.append(replace(edit waiting, []).map(row => "{row} before {cells[1]}"))
    } else if line.ends_with("place not given") {
      found.append(replace(edit waiting, []).map(row => "{row} at the end"))
      found.push("{cells[0]} {cells[1]}")
    } else {
      waiting.push("{cells[0]} {cells[1]}")
    }
  }

  found + waiting.map(row => "{row} at the end")
}

test "the largest count stands, wherever it's written" {
  notes = each(
    "3 plates foxed. With 12 plates.",
    "Tear to 2 plates. With 12 plates.",
    "With 12 plates, including 3 folding plates.",
  )
  expect rows(notes) == ["[ ] 12 plates"] and flagged(notes) == []
}

test "a smaller count is flagged" {
  notes = each("10 plates. 12 plates.", "With 12 plates and 3 folding plates.")
  expect rows(notes) == ["[ ] 12 plates"] and flagged(notes).size == 1
}

test "a count after \"including\" stands if no other holds it" {
  expect rows("Illustrated, including 12 plates.") == ["[ ] 12 plates"]
  expect rows("Illustrated, including 3 maps.") == ["[ ] 3 maps"]
  expect rows("With 12 plates, including 3 maps.") == ["[ ] 12 plates"]
}

// A # stands for a count and its noun. The first few say how many the book has.
const countings = [
  "With #.",
  "#.",
  "With # by Hollar.",
  "Only # present.",
  "With a frontispiece and #.",
  "# foxed.",
  "# are slightly stained.",
  "# (browned).",
  "# with small tears.",
  "# lacking a corner.",
  "Tear to #.",
  "Light foxing affecting B2 and #.",
  "Margins of # frayed.",
  "Including #.",
]

const whole_countings = 5

type Counted { count: Int where 2 <= it <= 12, wording: Int where 0 <= it < 14 }
type Counts = List<Counted> where 1 <= it.size <= 4

test "of any counts, the largest is listed, and just the smaller whole ones are flagged" (
  counts: Counts,
) {
  kind = each("plate", "map")
  notes = counts.map(one => countings[one.wording].replace("#", "{one.count} {kind}s")).join(" ")
  largest = counts.map(one => one.count).max() else panic("there's a count")
  expect rows(notes).filter(row => row.contains(kind)) == ["[ ] {largest} {kind}s"]
  expect flagged(notes).size
    == counts.count(one => one.count < largest and one.wording < whole_countings)
}

test "pictures that are included are never more than the checklist has" (
  outer: Counted,
  inner: Counted,
) {
  (whole, part) = (each("plates", "maps", "woodcuts"), each("plates", "maps"))
  described = describe("With {outer.count} {whole}, including {inner.count} {part}.")
  expect described.pictures.plate_count() >= inner.count
  if whole != "woodcuts" and (whole == "plates" or part == "maps") and inner.count <= outer.count {
    expect described.pictures.plate_count() == outer.count and described.flags == []
  }
}

test "a smaller count beside a blemish isn't always about their condition" {
  smaller = each(
    "Worn calf and 10 plates.",
    "10 plates in a worn binding.",
    "10 plates with wide margins.",
    "With 10 colored plates.",
    "Lacks G4 but has 10 plates.",
  )
  expect flagged("With 12 plates. {smaller}")
    == ["This counts 10 plates, but another note counts 12."]
}

test "a count that's out of the ordinary isn't cut short without a flag" {
  (notes, count) = each(
    ("With twenty-four plates.", 24),
    ("With 12 engraved and colored plates.", 12),
    ("Frontispiece and 11 other plates.", 12),
    ("With 12 plates blank on the back.", 12),
    ("With 12 plates by Hollar and a stain on B2.", 12),
  )
  expect describe(notes).pictures.plate_count() == count or flagged(notes) != []
}

test "however a count is written, that many are listed or there's a flag" {
  (number, count) = each(
    ("12", 12),
    ("twelve", 12),
    ("XII", 12),
    ("a dozen", 12),
    ("thirty", 30),
    ("forty-two", 42),
    ("twenty one", 21),
    ("one hundred and six", 106),
    ("1,200", 1200),
  )
  adjectives = each(
    "",
    "further ",
    "large, folding ",
    "engraved and colored ",
    "very fine large hand-colored copper engraved ",
  )
  rest = each("", " after G4", " blank on the back", " by Hollar and a stain on B2")
  described = describe("With {number} {adjectives}{each("plates", "maps")}{rest}.")
  expect described.pictures.plate_count() == count or described.flags != []
}

test "a number that counts something else isn't asked about" {
  notes = each(
    "2 vols, engraved plates.",
    "Vol. II plates bound at the end.",
    "Part 2 browned, engraved plates bright.",
    "With 12 plates; plate 7 torn, 3 other plates foxed.",
    "With 2 leaves and engraved plates.",
  )
  expect flagged(notes) == []
}

test "a portrait that faces a leaf, and folding tables, get rows of their own" {
  notes = "Portrait facing A1. With 12 plates and 2 folding tables."
  expect rows(notes) == ["[ ] Portrait before A1", "[ ] 12 plates", "[ ] 2 tables"]
  expect checklist.summary(describe(notes)).ends_with(", 15 plates.") and flagged(notes) == []
}

test "a missing table isn't a missing leaf" {
  notes = "Lacks the folding table facing B1."
  expect rows(notes) == ["MISSING Table before B1"] and flagged(notes) == []
  expect not describe(notes).is_missing.has(true)
}

test "a portrait on a leaf has no row, and a portrait frontispiece has one" {
  expect rows("Woodcut portrait on A1v.") == []
  expect rows("Portrait frontispiece facing A1.") == ["[ ] Frontispiece before A1"]
}
