// Losses that give a choice, as in "lacks A1 or A2".
import ./helpers { describe, missing, pick }
import ./loss_helpers { ListItems, leaf_namings, list_of, loss_sentences }

test "a loss of one leaf or another marks neither, and asks" {
  described = describe("Lacks A1 or A2.")
  expect missing(described) == "" and described.flags.size == 1
  expect describe("Tear to A1 or A2.").flags == []
}

test "however a loss gives a choice of leaves, none is marked and there's a flag" (
  items: ListItems,
  last: u8,
  loss: u8,
) {
  other = pick(leaf_namings, last).replace("#", "F2")
  choice =
    list_of(items, [", ", " or "]) + each(" or ", ", or ", " or perhaps ", " and/or ") + other
  described = describe(pick(loss_sentences, loss).replace("#", choice))
  expect missing(described).words().all(leaf => leaf == "B2") and described.flags != []
}

test "a choice that's only likened to a loss is asked about" {
  expect describe("B2 is missing, as is {each("", "the register, ")}A1 or perhaps F2.").flags != []
}

test "a choice of groups, pages or plates is flagged, and isn't marked" {
  choice = each(
    "A1 or 2",
    "either B2.7 or B3.6",
    "A1 (or A2)",
    "gathering C or D",
    "pp. 3-4 or 5-6",
    "the title or A2",
    "A1 or the index",
    "the title or frontispiece",
    "the frontispiece or the title (A1)",
    "the plate facing B1 or C1",
    "the plate facing B1 or the map facing C1",
    "the leaf inserted after B1 or C1",
  )
  described = describe("pp. 104. " + each("Lacks #.", "# missing.").replace("#", choice))
  expect missing(described) == "" and described.pictures.sites.all(site => site.missing == 0)
  expect described.flags != []
}

test "a loss beside a choice still stands, and a copy without one or the other has neither" {
  (sentence, lost, flags) = each(
    ("Lacks A1 or A2, and G4.", "G4", 1),
    ("Lacks G4 and A1 or A2.", "G4", 1),
    ("Lacks G4; tear to A1 or A2.", "G4", 0),
    ("Lacks the half-title or fly-title (A1).", "A1", 0),
    ("Bound without A1, A2 or G4.", "A1 A2 G4", 0),
    ("Without ties, A1 or A2 missing.", "", 1),
  )
  expect missing(describe(sentence)) == lost and describe(sentence).flags.size == flags
}
