import ./helpers { Steps, flagged_words, messages, missing, octavo, pictured, sound_leaves }

test "a formula unfolds into leaves, in order" {
  leaves = Description.read("I-K2 L1").book.leaves
  expect leaves.map(leaf => "{leaf.name}") == ["I1", "I2", "K1", "K2", "L1"]
}

test "the alphabet decides how long a range is" {
  expect messages(Description.read("A-Z4, pp. 184")) == []
  expect messages(Description.read("A-Z4, pp. 208. Alphabet: omits none.")) == []
  expect messages(Description.read("Alphabet: omits J, U.\nA-Z4, pp. 192")) == []
  expect messages(Description.read("A-Z4, pp. 192")).size == 1
}

test "no group drops out of the formula unflagged" {
  described = Description.read("Collation: π2 A-Z8, 2A-2C8, 2D4. pp. 428.")
  expect described.book.leaves.size == 214 and described.book.groups.size == 28
  expect described.flags == []
  expect messages(Description.read("Collation: A-F8 G4, H2 torn. pp. 104."))
    == ["The formula has no leaf H2, and no group H."]

  (text, group) = each(("Collation: (*)4 A-F8 G4.", "(*)4"), ("Collation: A-F8 (a)4.", "(a)4"))
  expect flagged_words(Description.read(text)) == [group]
}

test "a description with no formula is flagged" {
  expect messages(Description.read("Calf, gilt."))[0].starts_with("There's no formula.")
}

test "a plate goes on the side that it faces, and takes no pages" {
  note = each(
    "3 plates, facing B1, B2v and p. 96.",
    "With three folding plates: before B1, after B2 and G4.",
    "3 plates. Plate facing p. 9; plate between B2 and B3; engraving at p. 96. Tear to the plate after A8.",
    "[3] leaves of plates (facing B1, B3, G4 verso).",
  )
  expect pictured(octavo(note)) == "1 plate@8, 1 plate@10, 1 plate@52"
  expect flagged_words(octavo(note)) == []
}

test "a frontispiece is counted apart from the plates, unless they include it" {
  note = each(
    "Frontispiece and 2 plates after G4.",
    "3 plates, including the frontispiece. 2 plates after G4.",
  )
  expect pictured(octavo(note)) == "1 frontispiece@0, 2 plate@52"
  expect flagged_words(octavo(note)) == []
  expect pictured(octavo("Frontispiece foxed. Frontispiece facing A2.")) == "1 frontispiece@1"
  expect pictured(octavo("Frontispiece on A1.")) == "1 illustration@0"
}

test "a count of pictures has to agree with their places" {
  expect messages(octavo("3 plates facing B1, C1."))
    == ["This count doesn't agree with the 2 places named."]
  expect messages(octavo("3 plates. Plates facing B1, C1."))
    == ["This counts 3 plates, but the notes place 2."]
  expect messages(octavo("1 woodcut. Woodcuts on B1r, B1v."))
    == ["This counts 1 illustration, but the notes place 2."]
  expect flagged_words(octavo("2 plates, facing B1 and H1.")) == ["H1"]
  expect flagged_words(octavo("Plate facing B1, B2 torn.")) == ["Plate facing B1, B2 torn"]
  expect flagged_words(octavo("9223372036854775807 plates after G4.")) == ["9223372036854775807"]
}

test "pictures needn't be placed" {
  note = "12 plates and 2 maps, 9 woodcut initials. 2 plates foxed."
  expect pictured(octavo(note)) == "12 plates, 2 maps" and flagged_words(octavo(note)) == []
}

test "a missing plate isn't a missing leaf" {
  note = each(
    "Lacks G4 and the plate facing B1.",
    "Plate facing B1. G4 missing. Plate facing B1 missing.",
    "Lacks 1 plate. Lacks the plate facing B1, and the blank G4.",
  )
  expect pictured(octavo(note)) == "1 plate@8-" and missing(octavo(note)) == "G4"
  expect flagged_words(octavo(note)) == []
}

test "a missing frontispiece can be listed with leaves" {
  note = each("Lacks frontispiece and G4.", "Lacks G4 and frontispiece.", "Lacks frontispiece, G4.")
  expect pictured(octavo(note)) == "1 frontispiece@0-" and missing(octavo(note)) == "G4"
  expect flagged_words(octavo("Complete. Frontispiece wanting.")) == ["Complete"]
}

test "a missing plate has to be placed" {
  expect flagged_words(octavo("12 plates. Lacks 2 plates.")) == ["Lacks 2 plates"]
}

test "a missing plate is flagged however it's counted" {
  note = each(
    "With 12 plates; lacks plate 7.",
    "With 12 plates, one missing.",
    "With 11 (of 12) plates.",
  )
  expect pictured(octavo(note)) == "12 plates"
  expect messages(octavo(note)) == messages(octavo("With 12 plates, lacks 1 plate."))
}

test "a map is one map" {
  expect pictured(octavo("With a folding map.")) == "1 map"
  expect flagged_words(octavo("With a folding map.")) == []
}

test "a picture without a number is one, unless another note counts or places its kind" {
  (note, found) = each(
    ("With an engraved plate and a large map of Kent.", "1 plate, 1 map"),
    ("With folding map.", "1 map"),
    ("Folding map.", "1 map"),
    ("A plate is loose. With 12 plates.", "12 plates"),
    ("With 12 plates, including a folding map.", "12 plates"),
    ("With a folding map. Map facing B1.", "1 map@8"),
    ("With a book plate and a woodcut portrait. No map. Tear to plate 7.", ""),
  )
  expect pictured(octavo(note)) == found and flagged_words(octavo(note)) == []
}

test "an illustration can't be on a missing leaf" {
  expect messages(octavo("Woodcut on B2. Lacks B2."))
    == ["This illustration is on B2, which is missing."]
  expect missing(octavo("Lacks the woodcut on B2.")) == ""
}

test "a plate or an inserted leaf is put where its note says" {
  expect pictured(octavo("Plate between pp. 10-11.")) == "1 plate@9"
  expect pictured(octavo("Plate facing the title (A1).")) == "1 plate@0"
  expect sound_leaves("A2. Errata leaf inserted after the title (A1).") == "A1 A1+1 A2"
}

test "it's flagged if the note doesn't say just where" {
  expect flagged_words(octavo("Lacks the plates facing B1-3.")) == ["B1-3"]
  expect flagged_words(octavo("Errata leaf inserted at end.")) == ["Errata leaf inserted at end"]
}

// A # stands for the leaf before a gap, and an @ for the one after it.
const gap_wordings = [
  "after #",
  "following #",
  "before @",
  "facing @",
  "facing #v",
  "to face @",
  "between # and @",
  "between #-@",
  "between #/@",
  "after leaf #",
  "after the title (#)",
  "before the final blank @",
  "facing the first page of text (@)",
  "opposite the dedication (@)",
]

type Gap = Int where 1 <= it <= 7

test "every wording for a gap puts a plate or a leaf in that gap" (gap: Gap) {
  place = gap_wordings[each(0..gap_wordings.size)].replace("#", "A{gap}").replace("@", "A{gap + 1}")
  expect pictured(octavo("Plate {place}.")) == "1 plate@{gap}"
  expect flagged_words(octavo("Plate {place}.")) == []

  lost = "Lacks the map {place}."
  expect pictured(octavo(lost)) == "1 map@{gap}-" and missing(octavo(lost)) == ""
  expect flagged_words(octavo(lost)) == []
  expect sound_leaves("A8. Errata leaf inserted {place}.").contains("A{gap} A{gap}+1 A{gap + 1}")
}

test "each pair in a list after \"between\" is one gap" (steps: Steps) {
  gaps = List.filled_by(steps.size, at => steps[..=at].sum())
  pair = each("#-@", "# and @", "#/@")
  pairs = gaps.map(gap => pair.replace("#", "{2 * gap}").replace("@", "{2 * gap + 1}"))
  note = "Plates between pp. {pairs.join(", ")}."
  expect pictured(octavo(note)) == gaps.map(gap => "1 plate@{gap + 4}").join(", ")
  expect flagged_words(octavo(note)) == []
}

const jumbled_phrases = [
  "²A8(", "-A8", "(", ")", "[", "]", "[+4]", "plus", "+", "&", "/", ";", ",", ".", ":", "\n", "-",
  "'", "and", "but not", "of", "ex", "12", "102", "viii", "pp.", "ff.", "leaves", "col.", "b/w",
  "engraved", "plates", "facing", "B2", "aiij", "cii", "*", "gatherings", "P", "p", "lacks",
  "the last", "missing", "is present", "facsimile", "in", "a", "ditto", "viz.", "including",
  "hundred", "é",
]

test "any jumble of counts, shares, series and losses can be read" (choices: List<u8>) {
  phrases = choices.map(choice => copy jumbled_phrases[choice % jumbled_phrases.size])
  text = "Collation: A-F8 G4{each(" ", ". ")}{phrases.join(each(" ", ""))}"
  described = Description.read(text)
  expect described.flags.all(flag => flag.span.start <= flag.span.end <= text.size)
  expect described.places.all(place => place.span.start < place.span.end <= text.size)
}
