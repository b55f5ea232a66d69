// Denials of presence, as in "neither A1 nor A2 is present".
import ./helpers { describe, flagged_words, missing }
import ./loss_helpers { ListItems, fate_of, list_of, listed_leaves }

test "neither present is a loss of both" {
  described = describe("Neither A1 nor A2 is present.")
  expect missing(described) == "A1 A2" and described.flags == []

  unknown = describe("Neither A1 nor H2 is present.")
  expect missing(unknown) == "A1"
  expect flagged_words(unknown) == ["H2"]
}

test "plates that are neither present are asked about" {
  described = describe("With 2 plates, facing B1 and C1. Neither plate is present.")
  expect flagged_words(described) == ["Neither plate is present"]
}

test "every leaf that neither and nor say isn't present is missing, with no flag" (
  items: ListItems,
) {
  list = list_of(items, [" nor ", " nor\n", ", nor "])
  sentence = each("Neither # nor G3 is present.", "Tear to B2, neither # nor G3 present.")
  described = describe(sentence.replace("#", list))
  expect missing(described).words().count() == items.size + 1 and described.flags == []
  expect (listed_leaves[..items.size] + ["G3"]).all(leaf => fate_of(described, leaf) is :missing)
}

// A # and an @ stand for two things that aren't there.
const absences = [
  "Neither # nor @ is present.",
  "Neither # nor @ are now present in this copy.",
  "Neither #, nor @, is present.",
  "Neither # or @ is present.",
  "Neither the index, #, nor @ is present.",
  "Neither # nor @, as usual, is present.",
  "Neither # nor @ appears to be present.",
  "Neither # nor @\nis present.",
  "Neither #\nnor @ is here.",
  "Neither # nor @ was ever bound in.",
  "Neither # nor the often lacking @ is present.",
  "Neither of # and @ is present.",
  "Old calf (neither # nor @ present).",
  "# and @, neither of which is present.",
  "# and @ are called for; neither is present.",
  "# and @ are neither present nor called for.",
  "None of #, B2 and @ is present.",
  "# and @ aren't present.",
  "# and @ are not now present.",
  "# is not present, nor is @.",
  "# isn't present. Neither is @.",
  "Lacks #, nor is @ present.",
  "B2 is present, but neither # nor @ is.",
  "B2 is present; # and @ are not.",
  "# and @ are called for. They aren't present.",
]

test "nothing that's said not to be present is just given a box" {
  sentence = absences[each(0..absences.size)]
  (first, second) = each(
    ("A1", "G4"),
    ("the title (A1)", "colored G4"),
    ("the plate facing D1", "G4"),
    ("the plates facing D1 and E1", "G4"),
    ("A1", "the plate facing D1"),
  )

  // G4 is a third plate's place in "facing D1 and E1 and G4".
  if first.contains(" and ") and sentence.contains("# and @") { return }
  described = describe(sentence.replace("#", first).replace("@", second))
  for words in ["A1", "G4", "plate"] {
    if (first + second).contains(words) { expect fate_of(described, words) is not :boxed }
  }
}

test "nor are plates that are only called plates" {
  absence = each(
    "Neither is present",
    "Neither of them is present",
    "Neither of the 2 plates present",
    "None of the plates are present",
    "No plates are present",
    "The plates aren't present",
  )
  expect describe("With 2 plates, facing B1 and C1. {absence}.").flags != []
}

test "a denial of something else takes away nothing that's present" {
  denial = each(
    "Neither A1 nor A2 is torn",
    "Neither A1 nor A2 signed",
    "Neither A1 nor A2 missing",
    "Neither plate is blank",
    "Lacks neither A1 nor A2",
    "None of the plates foxed",
    "No plates missing",
    "B2 isn't torn",
  )
  joint = each(", #.", "; #.", " but #.", " and #.", " - #.", " (#).", ". #.", "\n#.")
  sentence = denial + joint.replace("#", each("G4 is @", "G4 @"))
  described = describe(sentence.replace("@", "present"))
  other = describe(sentence.replace("@", "clean"))
  expect described.is_missing == other.is_missing and described.flags.size == other.flags.size
}

test "nor does one that only comes near the word" {
  described = describe(
    each(
      "G4, neither torn nor stained, is present.",
      "Neither A1 nor G4 of the present copy is torn.",
      "Neither A1 nor G4 here is torn.",
      "G4 is not only present but fine.",
      "No foxing is present on G4.",
      "Neither stain nor tear is present on G4.",
      "With 12 plates, no. 7 present.",
      "With the blank G4, not normally present.",
      "Neither A1 nor G4 is bound upside down.",
      "G4 is present, whether called for or not.",
    )
  )
  expect missing(described) == "" and described.flags == []
}

test "a denial of presence agrees with a loss, and loses no leaf beside it" {
  agreed = describe("Lacks A1 and G4. {each("G4 isn't present", "Neither A1 nor G4 is present")}.")
  expect agreed.flags == []
  beside = describe("Title (B2){each(",", " and")} neither A1 nor G4 is present.")
  expect missing(beside) == "A1 G4"
}
