// "Neither A1 nor A2 is missing" says that both are there.
import ./helpers { describe, missing }
import ./loss_helpers { fate_of }

// A # and an @ stand for two things that are there.
const denials = [
  "Neither # nor @ is missing.",
  "Neither # nor @ missing.",
  "Neither #, nor @, is lacking.",
  "Neither # nor @ has been cut out.",
  "Neither the index nor # nor @ are wanting, but B2 is torn.",
  "Lacks neither # nor @.",
]

test "neither and nor lose nothing, and contradict a loss of either" {
  (first, second) = each(
    ("A1", "A2"),
    ("the title (A1)", "G4 (blank)"),
    ("gathering C", "pp. 3-4"),
    ("the frontispiece", "the plate facing B1"),
  )
  sentence = "pp. 104. " + denials[each(0..denials.size)].replace("#", first).replace("@", second)
  described = describe(sentence)
  expect missing(described) == "" and described.pictures.sites.all(site => site.missing == 0)
  expect described.flags == []
  expect describe("{sentence} Lacks {each(first, second)}.").flags.size == 1
}

test "neither torn loses nothing" {
  described = describe("Neither A1 nor A2 is torn.")
  expect missing(described) == "" and described.flags == []
}

test "neither and nor don't hide the loss in another note" {
  start = each(
    "Neither A1 nor A2 is torn",
    "Neither ties nor clasps",
    "Neither A1 nor A2 missing",
    "Lacks neither A1 nor A2",
  )
  note = each("G4 missing", "G4 is missing", "G4 was cut out", "lacks G4")
  joint = each(", #.", "; #.", " but #.", " and #.", " - #.", " (#).", " because #.", "\n#.")
  expect fate_of(describe(start + joint.replace("#", note)), "G4") is not :boxed
}

test "an exception to them is asked about" {
  sentence = each("Lacks neither A1 nor A2 but G4.", "Neither A1 nor A2 missing, only G4.")
  expect fate_of(describe(sentence), "G4") is :flagged
}
