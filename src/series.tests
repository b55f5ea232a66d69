// Lists of lost leaves that have names between them.
import ./helpers { describe, flagged_words, missing, octavo }
import ./loss_helpers { ListItems, fate_of, list_of, listed_leaves }

test "every leaf in a list of losses is missing, whatever it's called" {
  (note, lost) = each(
    ("Lacks title (A1), dedication (A2) and colophon (G4).", "A1 A2 G4"),
    ("Wanting initial blank A1 and terminal blank G4.", "A1 G4"),
  )
  expect missing(octavo(note)) == lost and flagged_words(octavo(note)) == []
}

test "every leaf that's listed after a word such as lacks is missing, with no flag" (
  items: ListItems,
) {
  list = list_of(items, [", ", " and ", ", and "])
  described =
    describe(each("Lacks #.", "Wanting # as usual.", "Bound without #.").replace("#", list))
  expect listed_leaves[..items.size].all(leaf => fate_of(described, leaf) is :missing)
  expect described.is_missing.count(is_lost => is_lost) == items.size and described.flags == []
}

test "so is every leaf that's listed before such a word" (items: ListItems) {
  described = describe("{list_of(items, [", "])} and the errata (G3) are missing.")
  expect listed_leaves[..items.size].all(leaf => fate_of(described, leaf) is :missing)
  expect described.is_missing.count(is_lost => is_lost) == items.size + 1 and described.flags == []
}

test "a leaf that may have a note of its own isn't taken for one of the list" {
  sentence = each(
    "Lacks A1, title (B2) and dedication (B3) stained.",
    "Lacks A1, title (B2) and frontispiece foxed.",
    "Lacks A1, mildew throughout B2.",
    "Lacks A1 and the drawing on the title (B2).",
    "Lacks A1, still showing B2.",
    "Title (B2), G4 missing.",
    "Tear to the title (B2) and colophon (G4) missing.",
  )
  expect fate_of(describe(sentence), "B2") is not :missing
}
