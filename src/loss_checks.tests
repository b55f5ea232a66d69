// Losses that disagree with their own count, with the stated pages or with "complete".
import ./description { Description }
import ./helpers { flagged_words, messages, octavo }

test "a count of missing leaves has to agree with their names" {
  note = each(
    "Lacks 3 leaves (B1-2)",
    "Lacks three leaves. B1, B2 missing",
    "Lacks 3 leaves: B1, B2, B2",
  )
  expect messages(octavo(note)) == ["This counts 3 leaves as missing, but names 2."]
}

test "a missing leaf has to be named" {
  note = each(
    "Lacks the final blank.",
    "Title-page missing.",
    "Lacks 4 pages.",
    "Lacks the title and B2.",
    "Lacks B2 and 1 other leaf.",
  )
  expect messages(octavo(note)) == [`Say which leaf is missing, as in "lacks the blank G4".`]
}

test "a missing leaf keeps both of its pages" {
  expect flagged_words(octavo("Lacks pp. 3-5.")) == ["pp. 3-5"]
  expect messages(Description.read("A-F8 G4, pp. [8], 94. Lacks G4."))[0]
    .ends_with("Count the pages of missing leaves too.")
}

test "a copy that lacks a leaf isn't complete" {
  expect flagged_words(octavo("Complete. Lacks G4.")) == ["Complete"]
  expect flagged_words(octavo("Collated complete.")) == []
}

test "a loss by a page number that the book has twice is flagged" {
  expect messages(Description.read("A-F8 G4, pp. [8], [1-2], 3-96. Lacks pp. [1-2].")).size == 1
  expect messages(Description.read("A-F8 G4, pp. 52, 52. Lacks pp. 3-4 of the second part.")).size
    == 1
}
