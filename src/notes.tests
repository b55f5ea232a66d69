// What a note surely says is missing, and what it doesn't.
import ./helpers { flagged_words, messages, missing, octavo, pictured, sound_leaves }

test "the usual ways to say that two leaves are missing" {
  note = each(
    "Lacks A1 and G4.",
    "Lacking: A1, G4",
    "A1 and G4 are missing.",
    "Wanting the half-title (A1) and G4 (blank).",
    "A1 cut out. G4, a blank, is absent.",
    "Bound without A1 or G4. No plates missing.",
    "A1 not present. Without the often missing G4.",
    "Title (A1) missing. B2 (G4 missing) is torn.",
    "Lacks all of A1. Lacks the leaf of errata, G4.",
    "A1 wanting, G4 (blank) lacking as usual.",
    "Wants the half-title (A1) and the final blank G4.",
    "Without A1 (blank), G4 (blank); B2 torn.",
    "Lacks two leaves (A1, G4).",
    "Lacks 2 leaves. A1 (missing); G4: missing.",
    "Lacks pp. [1-2] and pp. 95-96.",
    "Lacks A1 and G4 (pp. 95-96), otherwise complete. Lacks G4.",
  )
  expect missing(octavo(note)) == "A1 G4" and messages(octavo(note)) == []
}

test "a leaf that lacks something is still there" {
  note = each(
    "B2 lacking a corner.",
    "Lacks the lower corner of B2.",
    "Corner of B2 missing.",
    "Lacking the spine label, B2 torn.",
    "Lacks the endpaper and B2 is torn.",
    "Not lacking G4.",
    "Tear without loss B3.",
    "Label on A1 removed.",
    "No leaves missing.",
    "Signatures B2 and B3 torn.",
    "With the often missing G4.",
    "G4 not missing.",
    "Corner of the title missing.",
  )
  expect missing(octavo(note)) == "" and messages(octavo(note)) == []
}

test "a leaf with a note of its own isn't covered by a loss beside it" {
  note = each("Lacks A1, with a tear to B2; corner of C3 missing.", "Lacks A1; B2 torn")
  expect missing(octavo(note)) == "A1" and flagged_words(octavo(note)) == []
}

test "two notes that run together are flagged" {
  note = each("Lacks G4, B2 torn", "Tear to B2, G4 missing")
  expect missing(octavo(note)) == "G4" and flagged_words(octavo(note)) == [note]
}

test "what's missing after a leaf isn't that leaf" {
  expect missing(octavo("Lacks all after G2.")) == ""
  expect flagged_words(octavo("Lacks all after G2.")).size == 1
}

test "the checklist gains no row and no loss that the copy hasn't" {
  expect pictured(octavo("No frontispiece.")) == ""
  expect sound_leaves("A2. Additional foxing at A1.") == "A1 A2"
  expect missing(octavo("Some copies lack G4.")) == ""
}

test "a note that tells of no leaf, plate or loss in this copy leaves the makeup alone" {
  thing =
    each("foxing", "stain", "tear", "inscription", "stamp", "ticket", "label", "guard", "slip")
  picture = each("frontispiece", "engraved frontispiece", "plate", "plates", "folding map")
  note = each(
    "Additional {thing} at B2.",
    "Extra {thing} after B2.",
    "Old {thing} added at B2.",
    "A {thing} tipped in before B2.",
    "No {picture}.",
    "No {picture} called for.",
    "Some copies lack G4.",
    "Unlike most copies, which lack the {picture}, this is fine.",
    "G4 is missing in most copies.",
    "G4 is wanting from many other copies.",
  )
  described = octavo(note)
  expect described.book.leaves.size == 52 and not described.is_missing.has(true)
  expect described.pictures.sites.all(site => site.missing == 0)
  expect not note.starts_with("No") or described.pictures.plate_count() == 0
}

test "a loss that other copies share is still this copy's" {
  note = each(
    "Lacks G4, as in most copies.",
    "Like all copies, lacks G4.",
    "G4 missing as in most copies.",
  )
  expect missing(octavo(note)) == "G4" and flagged_words(octavo(note)) == []
}

test "a word for a side or for more leaves may be only a part of the prose" {
  (note, lost) = each(
    ("Lacks the facing leaf (B2).", "B2"),
    ("Lacks A1 and the opposite blank (A8).", "A1 A8"),
    ("Lacks as follows B2, B3.", "B2 B3"),
    ("Woodcut of a face B2.", ""),
    ("Lacks A1, with the following defects: tear to B2.", "A1"),
    ("Lacks B2 and the following leaves are stained.", "B2"),
    ("Additional leaf inserted loosely.", ""),
  )
  expect missing(octavo(note)) == lost and pictured(octavo(note)) == ""
  expect flagged_words(octavo(note)) == []
}
