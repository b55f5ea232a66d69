// A whole description, from its formula to its flags. Each subject has a file of its own.
import ./helpers { flagged_words, messages }

test "a formula unfolds into leaves, in order" {
  leaves = Description.read("I-K2 L1").book.leaves
  expect leaves.map(leaf => "{leaf.name}") == ["I1", "I2", "K1", "K2", "L1"]
}

test "the alphabet decides how long a range is" {
  expect messages(Description.read("A-Z4, pp. 184")) == []
  expect messages(Description.read("A-Z4, pp. 208. Alphabet: omits none.")) == []
  expect messages(Description.read("Alphabet: omits J, U.\nA-Z4, pp. 192")) == []
  expect messages(Description.read("A-Z4, pp. 192")).size == 1
}

test "no group drops out of the formula unflagged" {
  described = Description.read("Collation: π2 A-Z8, 2A-2C8, 2D4. pp. 428.")
  expect described.book.leaves.size == 214 and described.book.groups.size == 28
  expect described.flags == []
  expect messages(Description.read("Collation: A-F8 G4, H2 torn. pp. 104."))
    == ["The formula has no leaf H2, and no group H."]

  (text, group) = each(("Collation: (*)4 A-F8 G4.", "(*)4"), ("Collation: A-F8 (a)4.", "(a)4"))
  expect flagged_words(Description.read(text)) == [group]
}

test "a description with no formula is flagged" {
  expect messages(Description.read("Calf, gilt."))[0].starts_with("There's no formula.")
}

const jumbled_phrases = [
  "²A8(", "-A8", "(", ")", "[", "]", "[+4]", "plus", "+", "&", "/", ";", ",", ".", ":", "\n", "-",
  "'", "and", "but not", "of", "ex", "12", "102", "viii", "pp.", "ff.", "leaves", "col.", "b/w",
  "engraved", "plates", "facing", "B2", "aiij", "cii", "*", "gatherings", "P", "p", "lacks",
  "the last", "missing", "is present", "facsimile", "in", "a", "ditto", "viz.", "including",
  "hundred", "é",
]

test "any jumble of counts, shares, series and losses can be read" (choices: List<u8>) {
  phrases = choices.map(choice => copy jumbled_phrases[choice % jumbled_phrases.size])
  text = "Collation: A-F8 G4{each(" ", ". ")}{phrases.join(each(" ", ""))}"
  described = Description.read(text)
  expect described.flags.all(flag => flag.span.start <= flag.span.end <= text.size)
  expect described.places.all(place => place.span.start < place.span.end <= text.size)
}
