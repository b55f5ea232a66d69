// The rows that a description's pictures get on the checklist.
import ./checklist
import ./helpers {
  Steps, describe, flagged_words, messages, missing, octavo, picture_rows, pictured, sound_leaves,
}

test "a plate goes on the side that it faces, and takes no pages" {
  note = each(
    "3 plates, facing B1, B2v and p. 96.",
    "With three folding plates: before B1, after B2 and G4.",
    "3 plates. Plate facing p. 9; plate between B2 and B3; engraving at p. 96. Tear to the plate after A8.",
    "[3] leaves of plates (facing B1, B3, G4 verso).",
  )
  expect pictured(octavo(note)) == "1 plate@8, 1 plate@10, 1 plate@52"
  expect flagged_words(octavo(note)) == []
}

test "a frontispiece is counted apart from the plates, unless they include it" {
  note = each(
    "Frontispiece and 2 plates after G4.",
    "3 plates, including the frontispiece. 2 plates after G4.",
  )
  expect pictured(octavo(note)) == "1 frontispiece@0, 2 plate@52"
  expect flagged_words(octavo(note)) == []
  expect pictured(octavo("Frontispiece foxed. Frontispiece facing A2.")) == "1 frontispiece@1"
  expect pictured(octavo("Frontispiece on A1.")) == "1 illustration@0"
}

test "a count of pictures has to agree with their places" {
  expect messages(octavo("3 plates facing B1, C1."))
    == ["This count doesn't agree with the 2 places named."]
  expect messages(octavo("3 plates. Plates facing B1, C1."))
    == ["This counts 3 plates, but the notes place 2."]
  expect messages(octavo("1 woodcut. Woodcuts on B1r, B1v."))
    == ["This counts 1 illustration, but the notes place 2."]
  expect flagged_words(octavo("2 plates, facing B1 and H1.")) == ["H1"]
  expect flagged_words(octavo("Plate facing B1, B2 torn.")) == ["Plate facing B1, B2 torn"]
  expect flagged_words(octavo("9223372036854775807 plates after G4.")) == ["9223372036854775807"]
}

test "pictures needn't be placed" {
  note = "12 plates and 2 maps, 9 woodcut initials. 2 plates foxed."
  expect pictured(octavo(note)) == "12 plates, 2 maps" and flagged_words(octavo(note)) == []
}

test "a map is one map" {
  expect pictured(octavo("With a folding map.")) == "1 map"
  expect flagged_words(octavo("With a folding map.")) == []
}

test "a picture without a number is one, unless another note counts or places its kind" {
  (note, found) = each(
    ("With an engraved plate and a large map of Kent.", "1 plate, 1 map"),
    ("With folding map.", "1 map"),
    ("Folding map.", "1 map"),
    ("A plate is loose. With 12 plates.", "12 plates"),
    ("With 12 plates, including a folding map.", "12 plates"),
    ("With a folding map. Map facing B1.", "1 map@8"),
    ("With a book plate and a woodcut portrait. No map. Tear to plate 7.", ""),
  )
  expect pictured(octavo(note)) == found and flagged_words(octavo(note)) == []
}

test "an illustration can't be on a missing leaf" {
  expect messages(octavo("Woodcut on B2. Lacks B2."))
    == ["This illustration is on B2, which is missing."]
  expect missing(octavo("Lacks the woodcut on B2.")) == ""
}

test "a plate or an inserted leaf is put where its note says" {
  expect pictured(octavo("Plate between pp. 10-11.")) == "1 plate@9"
  expect pictured(octavo("Plate facing the title (A1).")) == "1 plate@0"
  expect sound_leaves("A2. Errata leaf inserted after the title (A1).") == "A1 A1+1 A2"
}

test "it's flagged if the note doesn't say just where" {
  expect flagged_words(octavo("Lacks the plates facing B1-3.")) == ["B1-3"]
  expect flagged_words(octavo("Errata leaf inserted at end.")) == ["Errata leaf inserted at end"]
}

// A # stands for the leaf before a gap, and an @ for the one after it.
const gap_wordings = [
  "after #",
  "following #",
  "before @",
  "facing @",
  "facing #v",
  "to face @",
  "between # and @",
  "between #-@",
  "between #/@",
  "after leaf #",
  "after the title (#)",
  "before the final blank @",
  "facing the first page of text (@)",
  "opposite the dedication (@)",
]

type Gap = Int where 1 <= it <= 7

test "every wording for a gap puts a plate or a leaf in that gap" (gap: Gap) {
  place = gap_wordings[each(0..gap_wordings.size)].replace("#", "A{gap}").replace("@", "A{gap + 1}")
  expect pictured(octavo("Plate {place}.")) == "1 plate@{gap}"
  expect flagged_words(octavo("Plate {place}.")) == []

  lost = "Lacks the map {place}."
  expect pictured(octavo(lost)) == "1 map@{gap}-" and missing(octavo(lost)) == ""
  expect flagged_words(octavo(lost)) == []
  expect sound_leaves("A8. Errata leaf inserted {place}.").contains("A{gap} A{gap}+1 A{gap + 1}")
}

test "each pair in a list after \"between\" is one gap" (steps: Steps) {
  gaps = List.filled_by(steps.size, at => steps[..=at].sum())
  pair = each("#-@", "# and @", "#/@")
  pairs = gaps.map(gap => pair.replace("#", "{2 * gap}").replace("@", "{2 * gap + 1}"))
  note = "Plates between pp. {pairs.join(", ")}."
  expect pictured(octavo(note)) == gaps.map(gap => "1 plate@{gap + 4}").join(", ")
  expect flagged_words(octavo(note)) == []
}

test "two notes about one place give one row, with the larger count" {
  notes =
    each("Folding plate after G4. 3 plates after G4.", "3 plates after G4. Folding plate after G4.")
  expect picture_rows(notes) == ["[ ] 3 plates at the end"] and messages(describe(notes)) == []
}

test "the largest count stands, wherever it's written" {
  notes = each(
    "3 plates foxed. With 12 plates.",
    "Tear to 2 plates. With 12 plates.",
    "With 12 plates, including 3 folding plates.",
  )
  expect picture_rows(notes) == ["[ ] 12 plates"] and messages(describe(notes)) == []
}

test "a smaller count is flagged" {
  notes = each("10 plates. 12 plates.", "With 12 plates and 3 folding plates.")
  expect picture_rows(notes) == ["[ ] 12 plates"] and messages(describe(notes)).size == 1
}

test "a count after \"including\" stands if no other holds it" {
  expect picture_rows("Illustrated, including 12 plates.") == ["[ ] 12 plates"]
  expect picture_rows("Illustrated, including 3 maps.") == ["[ ] 3 maps"]
  expect picture_rows("With 12 plates, including 3 maps.") == ["[ ] 12 plates"]
}

// A # stands for a count and its noun. The first few say how many the book has.
const countings = [
  "With #.",
  "#.",
  "With # by Hollar.",
  "Only # present.",
  "With a frontispiece and #.",
  "# foxed.",
  "# are slightly stained.",
  "# (browned).",
  "# with small tears.",
  "# lacking a corner.",
  "Tear to #.",
  "Light foxing affecting B2 and #.",
  "Margins of # frayed.",
  "Including #.",
]

const whole_countings = 5

type Counted { count: Int where 2 <= it <= 12, wording: Int where 0 <= it < 14 }
type Counts = List<Counted> where 1 <= it.size <= 4

test "of any counts, the largest is listed, and just the smaller whole ones are flagged" (
  counts: Counts,
) {
  kind = each("plate", "map")
  notes = counts.map(one => countings[one.wording].replace("#", "{one.count} {kind}s")).join(" ")
  largest = counts.map(one => one.count).max() else panic("there's a count")
  expect picture_rows(notes).filter(row => row.contains(kind)) == ["[ ] {largest} {kind}s"]
  expect messages(describe(notes)).size
    == counts.count(one => one.count < largest and one.wording < whole_countings)
}

test "pictures that are included are never more than the checklist has" (
  outer: Counted,
  inner: Counted,
) {
  (whole, part) = (each("plates", "maps", "woodcuts"), each("plates", "maps"))
  described = describe("With {outer.count} {whole}, including {inner.count} {part}.")
  expect described.pictures.plate_count() >= inner.count
  if whole != "woodcuts" and (whole == "plates" or part == "maps") and inner.count <= outer.count {
    expect described.pictures.plate_count() == outer.count and described.flags == []
  }
}

test "a smaller count beside a blemish isn't always about their condition" {
  smaller = each(
    "Worn calf and 10 plates.",
    "10 plates in a worn binding.",
    "10 plates with wide margins.",
    "With 10 colored plates.",
    "Lacks G4 but has 10 plates.",
  )
  expect messages(describe("With 12 plates. {smaller}"))
    == ["This counts 10 plates, but another note counts 12."]
}

test "a frontispiece that isn't included is apart from the plates" {
  notes = "With 12 plates, not including the frontispiece."
  expect picture_rows(notes) == ["[ ] Frontispiece before A1", "[ ] 12 plates"]
  expect messages(describe(notes)) == []
}

test "whatever isn't included is listed as it is after \"and\"" {
  other =
    each("the frontispiece", "3 maps", "a folding table", "the map facing B1", "2 folding plates")
  words = each(
    ", not including #",
    " (not incl. #)",
    ", but not including #",
    ", not\nincluding #",
    ", excluding #",
    ", not counting #",
    ", including 2 woodcuts and not including #",
    ", including 2 woodcuts and excluding #",
  )
  (own, plain) = ("With 12 plates{words.replace("#", other)}.", "With 12 plates and {other}.")
  expect describe(own).pictures.plate_count() == describe(plain).pictures.plate_count()
  expect messages(describe(own)) == messages(describe(plain))
}

test "a frontispiece goes before the first leaf, and a map needs no place" {
  notes = "pp. [8], 96. Frontispiece. With a folding map."
  expect picture_rows(notes) == ["[ ] Frontispiece before A1", "[ ] 1 map"]
  expect checklist.summary(describe(notes)).ends_with(" 2 plates.") and describe(notes).flags == []
}
