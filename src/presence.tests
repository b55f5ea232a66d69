// Notes that say a leaf or a plate is there.
import ./helpers { describe, messages, missing }

test "a missing leaf that's said to be there keeps its mark, and is flagged" {
  described = describe("Lacks G4. {each("G4 is present", "G4 not missing", "G4 isn't missing")}.")
  expect missing(described) == "G4" and described.flags.size == 1
}

// A # stands for what's there.
const presences = [
  "# is present.",
  "# present.",
  "# (present).",
  "# is still present, but torn.",
  "# not missing.",
  "# is not lacking.",
  "# not missing but misbound.",
  "Not lacking #.",
  "#, usually lacking, is present.",
  "# is present in this copy.",
]

test "whatever is said to be there is flagged exactly if it's also lost" {
  (there, lost, other) = each(
    ("G4", "G4", "G3"),
    ("the final blank (G4)", "gathering G", "gathering F"),
    ("G3-4", "G4", "G2"),
    ("the table of contents (A2)", "A2", "A1"),
    ("A1 and G4", "A1", "A2"),
    ("title (A1) and colophon (G4)", "A1", "A2"),
    ("pp. 103-104", "G4", "G3"),
    ("the plate facing B1", "the plate facing B1", "B1"),
    ("the frontispiece", "the frontispiece", "A1"),
  )
  sentence = presences[each(0..presences.size)].replace("#", there)
  presence = sentence[..1].upper_ascii() + sentence[1..]
  order = each("pp. 104. Lacks #. {presence}", "pp. 104. {presence} Lacks #.")
  (both, alone) = (describe(order.replace("#", lost)), describe("pp. 104. Lacks {lost}."))
  expect both.flags.size == 1 and both.is_missing == alone.is_missing
  expect both.pictures.sites.map(site => site.missing)
    == alone.pictures.sites.map(site => site.missing)
  expect describe(order.replace("#", other)).flags == []
}

test "a leaf that's said to be there may follow another note" {
  expect describe("Lacks G4. Tear to B2, G4 is present.").flags.size == 1
  expect describe("Lacks B2. Tear to B2, G4 is present.").flags == []
}

test "a missing leaf may be there in part or in other copies" {
  sentence = each(
    "The stub of G4 is present.",
    "G4 present only as a stub.",
    "G4 is present in most copies.",
    "G4 is present in the Harvard copy.",
    "G4 is rarely present.",
    "G4 is not present.",
    "G4 is no longer present.",
  )
  expect describe("Lacks G4. {sentence}").flags == []
}

test "a missing leaf that's present in facsimile is flagged only for being a facsimile" {
  expect messages(describe("Lacks G4. G4 is present in facsimile."))
    == ["G4 is called both missing and in facsimile. If the facsimile is there, say only that."]
}
