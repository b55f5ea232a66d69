fn flagged(text: Str) -> List<Text> { Description.read(text).flags.map(flag => flag.message) }

test "a formula unfolds into leaves, in order" {
  leaves = Description.read("I-K2 L1").book.leaves
  expect leaves.map(leaf => "{leaf.name}") == ["I1", "I2", "K1", "K2", "L1"]
}

test "pages that agree with the formula aren't flagged" {
  expect flagged(each("A-F8 G4. Pp. [8], 96.", "[8], 96 pp. A-F8 G4", "A-F8 G4", "")) == []
}

test "each leaf needs two pages" {
  expect flagged("A-F8 G4. Pp. [8], 95.")
    == ["The stated pages come to 103, which is 1 too few for 52 leaves (104 pages)."]
  expect flagged("A-F8 G4. Pp. [8], 96, [2].")
    == ["The stated pages come to 106, which is 2 too many for 52 leaves (104 pages)."]
}

test "the alphabet decides how long a range is" {
  expect flagged("A-Z4, pp. 184") == []
  expect flagged("A-Z4, pp. 208. Alphabet: omits none.") == []
  expect flagged("Alphabet: omits J, U.\nA-Z4, pp. 192") == []
  expect flagged("A-Z4, pp. 192").size == 1
}

test "a description with no formula is flagged" {
  expect flagged("Calf, gilt.")[0].starts_with("There's no formula.")
}
