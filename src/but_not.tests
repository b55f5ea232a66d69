// Exceptions to what's there, as in "A1 is present but not G4".
import ./helpers { describe, missing }
import ./loss_helpers { asked, fate_of }

test "a leaf is asked about if another is present but it isn't" {
  described = describe("A1 is present but not G4.")
  expect missing(described) == "" and asked(described) == ["G4"] and described.flags.size == 1
  lacking = describe("Lacks A1, but not G4.")
  expect missing(lacking) == "A1" and lacking.flags == []
}

const exceptions = [
  " but not #", ", but not #", ", not #", ", though not #", " (but not #)", "; not #",
]

test "whatever is excepted from what's there is asked about, and nothing else is" {
  there = each(
    "A1 is present",
    "A1 and A2 present",
    "The blank A1 is present in this copy",
    "With the blank A1",
    "Retains A1",
    "This copy has the title (A1)",
  )
  (thing, noun) = each(
    ("G4", "G4"),
    ("the final blank (G4)", "G4"),
    ("G3 or G4", "G4"),
    ("gathering G", "gathering"),
    ("the colophon", "colophon"),
    ("the frontispiece", "frontispiece"),
    ("the plate facing D1", "plate"),
  )
  described = describe(there + exceptions[each(0..exceptions.size)].replace("#", thing) + ".")
  expect fate_of(described, noun) is :flagged and fate_of(described, "A1") is :boxed
}

test "an exception to some other note isn't asked about" {
  note = each(
    "A1 is torn",
    "With a tear to A1",
    "Foxing is present on A1",
    "A1 is present in facsimile",
    "B2 is present, but A1 is torn",
    "With 12 plates, including a map",
  )
  expect describe(note + exceptions[each(0..exceptions.size)].replace("#", "G4") + ".").flags == []
  expect describe(
    "A1 is present but not {each("blank", "a blank", "signed A1", "lacking G4")}."
  ).flags == []
}
