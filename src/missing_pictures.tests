// Plates, maps and the like that are missing.
import ./checklist
import ./helpers { describe, flagged_words, messages, missing, octavo, picture_rows, pictured }
import ./loss_helpers { listed_leaves }

test "a missing plate isn't a missing leaf" {
  note = each(
    "Lacks G4 and the plate facing B1.",
    "Plate facing B1. G4 missing. Plate facing B1 missing.",
    "Lacks 1 plate. Lacks the plate facing B1, and the blank G4.",
  )
  expect pictured(octavo(note)) == "1 plate@8-" and missing(octavo(note)) == "G4"
  expect flagged_words(octavo(note)) == []
}

test "a missing frontispiece can be listed with leaves" {
  note = each("Lacks frontispiece and G4.", "Lacks G4 and frontispiece.", "Lacks frontispiece, G4.")
  expect pictured(octavo(note)) == "1 frontispiece@0-" and missing(octavo(note)) == "G4"
  expect flagged_words(octavo("Complete. Frontispiece wanting.")) == ["Complete"]
}

test "a missing plate has to be placed" {
  expect flagged_words(octavo("12 plates. Lacks 2 plates.")) == ["Lacks 2 plates"]
}

test "a missing plate is flagged however it's counted" {
  note = each(
    "With 12 plates; lacks plate 7.",
    "With 12 plates, one missing.",
    "With 11 (of 12) plates.",
  )
  expect pictured(octavo(note)) == "12 plates"
  expect messages(octavo(note)) == messages(octavo("With 12 plates, lacks 1 plate."))
}

type Many = Int where 2 <= it <= 40
type FewLost = Int where 1 <= it <= 3

test "every way to count missing plates gives the whole count, and asks where they belong" (
  lost: FewLost,
  more: Many,
) {
  (total, kind) = (lost + more, each("plate", "map"))
  spelled = each("{lost}", ["one", "two", "three"][lost - 1])
  numbers = ["{kind} 2", "{kind}s 1 and 3", "{kind}s I-III"][lost - 1]
  sentence = each(
    "With {total} {kind}s, {spelled} missing.",
    "With {total} engraved {kind}s by Hollar ({spelled} lacking).",
    "With {total} {kind}s, of which {spelled} are wanting.",
    "With {total} {kind}s; lacks {spelled}.",
    "With {total} {kind}s; lacks {numbers}.",
    "With {total} {kind}s, {numbers} missing.",
    "With {more} (of {total}) folding {kind}s.",
    "With {more} of {total} {kind}s.",
    "With {more} {kind}s (of {total}).",
    "Lacks {spelled} of the {total} {kind}s.",
    "{spelled} of {total} {kind}s missing.",
  )
  described = describe(sentence)
  expect described.pictures.plate_count() == total
  expect described.flags.size == 1
  expect described.flags[0].message.starts_with("Say where each missing {kind} belongs")

  placed = describe("{sentence} Lacks the {kind}s facing {listed_leaves[..lost].join(", ")}.")
  expect placed.flags == [] and placed.pictures.plate_count() == total
}

test "a share of the plates isn't always a loss" {
  sentence = each(
    "With 12 (of 12) plates.",
    "2 of the 12 plates slightly foxed.",
    "2 of the 12 plates lacking a corner.",
    "Tear to 2 of the 12 plates.",
    "With 12 plates of 20 figures.",
    "With 12 plates, one lacking a corner; plate 7 foxed.",
  )
  expect describe(sentence).flags == [] and describe(sentence).pictures.plate_count() == 12
}

test "plates that are lost by their numbers each have to be placed" {
  expect describe("Lacks plate 7. Lacks plate 9. Lacks the plate facing B1.").flags.size == 2
  expect describe("Lacks plate 7. Plate 7 missing. Lacks the plate facing B1.").flags == []
}

test "a loss among the plates that can't be counted is asked about" {
  loss = each("lacks the seventh", "lacks pl. 7", "some missing", "plate 7 was cut out")
  expect describe("With 12 plates; {loss}.").flags.size == 1
}

test "a loss of some plates in one place needs a number" {
  unclear = each("Lacks the plates after G4", "Plates after G4 missing")
  expect messages(describe("3 plates after G4. {unclear}."))
    == ["The notes place 3 plates there. Say how many are missing."]

  clear = each("Lacks the 3 plates after G4", "Lacks 2 plates after G4", "Lacks a plate after G4")
  expect describe("3 plates after G4. {clear}.").flags == []
}

test "a picture that may be the missing one under another name is asked about" {
  (there, lost) = each(
    ("Map facing B1", "Lacks the plate facing B1"),
    ("Plate facing B1", "Lacks the map facing B1"),
    ("Frontispiece", "Lacks the plate facing A1"),
    ("Frontispiece (A1)", "Lacks the frontispiece"),
    ("Frontispiece on A1", "Frontispiece wanting"),
  )
  described = describe(each("{there}. {lost}.", "{lost}. {there}."))
  expect flagged_words(described) == [there]
}

test "it isn't once both have been placed, or if both are missing" {
  sentence = each(
    "Map facing B1. Plate facing B1. Lacks the plate facing B1.",
    "Lacks the map facing B1. Lacks the plate facing B1.",
    "Frontispiece. Lacks the map facing A1.",
    "Woodcut on A1. Lacks the frontispiece.",
  )
  expect describe(sentence).flags == []
}

test "a lost portrait that may be the frontispiece is asked about" {
  notes = each(
    "Portrait frontispiece. Lacks the portrait facing A1.",
    "Frontispiece portrait facing A1. Lacks the portrait facing A1.",
    "Portrait facing A1. Lacks the portrait frontispiece.",
  )
  expect messages(describe(notes)).size == 1
  expect messages(describe(notes))[0].starts_with("Is this the")
  expect messages(describe("Frontispiece. Lacks the portrait facing A1.")) == []
}

test "a loss of plates isn't settled by a lost picture of another kind" {
  notes = "Lacks the map facing B1. Lacks 1 plate."
  expect picture_rows(notes) == ["MISSING Map before B1"]
  expect messages(describe(notes))
    == [`Say where each missing plate belongs, as in "lacks the plate facing B2".`]
}

test "it is if the plates include that kind" {
  kind = each("map", "folding table", "frontispiece")
  notes = "Lacks the {kind} facing B1. Lacks 1 plate."
  expect messages(describe("With 12 plates and a {kind}. {notes}")).size == 1
  expect messages(describe("With 12 plates, including a {kind}. {notes}")) == []
}

test "plates that are partly missing share a row, which has a box" {
  notes = "pp. [8], 96. 3 plates after G4. Lacks 2 plates after G4."
  expect picture_rows(notes) == ["[ ] 3 plates, 2 missing at the end"]
  expect checklist.summary(describe(notes)).ends_with(" 3 plates. Missing: 2 plates.")
  expect describe(notes).flags == []
}

test "a number after \"of\" is the plates' total, unless it's large enough for a year" {
  dated = "pp. [8], 96. With 2 plates of {each(1450, 1750, 2200)}."
  expect picture_rows(dated) == ["[ ] 2 plates"] and describe(dated).flags == []

  total = each(12, 1449)
  short = "pp. [8], 96. With 2 plates of {total}."
  expect picture_rows(short) == ["[ ] {total.with_commas()} plates"]
  expect messages(describe(short))
    == [`Say where each missing plate belongs, as in "lacks the plate facing B2".`]
}
