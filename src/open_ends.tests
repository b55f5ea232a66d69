// Losses that take in more leaves than they name, or fewer.
import ./helpers { flagged_words, messages, missing, octavo, paged }

test "a loss that goes on beyond its leaves, or leaves some out, is flagged" {
  note = each("Lacks G2 to end", "Lacks B2 and its conjugate", "Lacks gathering C except C1")
  expect flagged_words(octavo("{note}.")) == [note]
}

test "however a loss is left open, the last leaf is missing or there's a flag" {
  lead = each("Lacks #.", "Wanting A1 and #; old calf.", "# missing.", "Bound without #, as usual.")
  start = each("G1", "F8-G1", "gathering F", "pp. 89-90", "the index (G1)")
  rest = each(
    " to end",
    " to the end",
    "-end",
    " through the last",
    " on",
    " onward",
    " onwards",
    " ff.",
    " et seq.",
    " and following",
    " and the following",
    " and all after",
    ", and everything thereafter",
    " and the rest",
    " and its conjugate",
    " with conjugate",
  )
  note = lead.replace("#", start + rest)
  expect missing(octavo(note)).ends_with("G4") or flagged_words(octavo(note)) != []
}

test "a leaf that's excepted from a loss isn't called missing without a flag" {
  lost = each("gathering C", "C1-8", "pp. 25-40")
  exception =
    each(" except #", " except for #", ", save #", " (apart from #)", " but for #", " but #")
  note = "Lacks {lost}{exception.replace("#", "C1")}."
  expect not missing(octavo(note)).contains("C1") or flagged_words(octavo(note)) != []
}

test "a loss whose leaves are all named isn't taken for an open one" {
  note = each(
    "Lacks B2 and its conjugate B7.",
    "Lacks B2 and the following leaf (B3).",
    "Lacks G4, except for a stub.",
    "Lacks G4, and the rest is clean.",
    "Lacks G4 - a fine copy.",
  )
  expect flagged_words(octavo(note)) == []
}

test "nor is one that goes on to a facsimile, though that leaf is flagged" {
  expect flagged_words(octavo("Lacks gathering C, but C1 is supplied in facsimile.")) == ["C1"]
}

test "a loss with an exception marks all of its leaves, and asks for just the missing ones" {
  described = paged("Lacks gathering C excepting C1.")
  expect missing(described) == "C1 C2 C3 C4 C5 C6 C7 C8"
  expect messages(described) == [`Name just the leaves that are missing, as in "lacks G2-4".`]
}
