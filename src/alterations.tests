// Leaves that are canceled or inserted.
import ./description { Description }
import ./helpers { collation, describe, flagged_words, messages, missing, octavo, sound_leaves }

test "a canceled leaf has no pages, and a replaced one keeps them" {
  expect sound_leaves("A-B4(-B3,4), pp. 12") == "A1 A2 A3 A4 B1 B2"
  expect sound_leaves("A⁴(-A1, -A3) B²(±B1), pp. 8") == "A2 A4 B1 B2"
  expect sound_leaves("A^4(+-A1), pp. 8") == "A1 A2 A3 A4"
  expect messages(Description.read("A-B4(-B5)")) == ["The formula has no leaf B5: B ends at B4."]
  expect messages(Description.read("A-B4(-B4). Lacks B4."))
    == ["The formula has no leaf B4, since it's canceled."]
}

test "a group whose leaves are all canceled isn't in the book" {
  expect messages(Description.read("A-C2(-B1-2). Lacks gathering B."))
    == ["The formula has no group B."]
}

test "an inserted leaf takes two pages" {
  text = each(
    "A-B2(A2+1)",
    "A-B2(A2+χ1). Errata leaf inserted after A2.",
    "A-B2. One leaf, tipped in before B1.",
    "A-B2. Extra leaf between A2 and B1; tear to A2+1.",
    "A-B2. Additional text inserted after A2.",
    "A-B2. Leaf inserted facing A2v. Slip tipped in after B1.",
  )
  expect sound_leaves("{text} Pp. 10.") == "A1 A2 A2+1 B1 B2"
  expect messages(Description.read("{text} Pp. 8.")).size == 1
}

test "one parenthesis can cancel a leaf and insert another" {
  expect sound_leaves(each("A^4(-A1, A2+1)", "A^4(A2+1, -A1)")) == "A2 A2+1 A3 A4"
}

test "several leaves can be inserted" {
  expect sound_leaves("A2. 2 leaves inserted after A2.") == "A1 A2 A2+1 A2+2"
  expect sound_leaves("A2. 2 leaves inserted before A1, after A1.") == "A0+1 A1 A1+1 A2"
}

test "an inserted leaf can be missing" {
  note = each("Lacks the leaf inserted after G4.", "Leaf inserted after G4. G4+1 missing.")
  expect missing(octavo(note)) == "G4+1"
}

test "an insertion that can't be placed is flagged" {
  expect flagged_words(octavo("Leaf inserted after H1.")) == ["H1"]
  expect flagged_words(octavo("Leaf inserted after p. 12.")) == ["p. 12"]
  expect flagged_words(octavo("2 leaves inserted.")) == ["2 leaves inserted"]
  expect messages(Description.read("A4. 3 leaves inserted after A1 and A2."))
    == ["This count doesn't agree with the 2 places named."]
  expect messages(Description.read("A4. 99999 leaves inserted after A1."))
    == ["A book can't have more than 20,000 leaves."]
}

test "a range that ends in an inserted leaf can't place another" {
  expect messages(Description.read("A4(A2+1). Leaf inserted after A1-A2+1."))
    == [`Place it by a folded leaf, as in "inserted after B3".`]
}

test "losing inserted leaves marks only those leaves" {
  described = describe("Lacks the leaves inserted after B1 and C1.")
  expect described.book.leaves.size == 54 and described.flags == []
  expect missing(described) == "B1+1 C1+1"
}

test "a loss of some of the leaves in one gap is asked about, and a loss of all of them isn't" {
  inserted = each("Collation: A-F8 G4(G4+2).", "{collation} 2 leaves inserted after G4.")
  unclear = each("Lacks the leaves inserted after G4", "Lacks the leaf inserted after G4")
  expect messages(Description.read("{inserted} {unclear}."))
    == [`2 leaves are inserted there. Say which are missing, as in "lacks G4+2".`]

  described = Description.read("{inserted} Lacks the 2 leaves inserted after G4.")
  expect described.flags == [] and described.is_missing.last_items(3) == [false, true, true]
}
