// A plus or a minus in the formula's parentheses.
import ./description { Description }
import ./helpers { messages }

test "a plus or a minus in the formula isn't passed over" {
  term = each("G4(-4)", "G4(+1)", "G4(-G4 (blank))", "G4(G1+1)(-G4)", "G4(±G1 -G4)")
  expect messages(Description.read("A-F8 {term}.")).size == 1
}

test "every leaf that a sign takes out or puts in is counted, or there's a flag" {
  (sign, change) = each(("-", -1), ("–", -1), ("—", -1), ("+", 1), ("G3+", 1))
  leaf = each("G4", "4", "1", "χ1", "'G4'", "[G4]", "blank", "G4 (blank)")
  aside = each("(#)", " (#)", "(±G1, #)", "(±G1 #)", "(G1 torn; #)", "(±G1)(#)")
  described = Description.read("Collation: A-F8 G4{aside.replace("#", sign + leaf)}.")
  count = if change > 0 and leaf == "4" { 4 } else { 1 }
  expect described.book.leaves.size == 52 + change * count or described.flags != []
}

test "a sign that replaces a leaf, or is only part of a word or a range, isn't flagged" {
  aside = each(
    "±G1",
    "+-G1",
    "+/-G1",
    "-/+G1",
    "-+G1",
    "G1-2 torn",
    "G1 half-title",
    "G4 - blank",
    "G3 + G4 blank",
  )
  expect messages(Description.read("Collation: A-F8 G4({aside}), pp. 104.")) == []
}

test "a leaf with a minus and some words after it is asked about, since it isn't canceled" {
  described = Description.read("Collation: A-F8 G4({each("-G4 blank", "G1 torn, -G4 blank")}).")
  expect messages(described) == [`Is G4 missing? It isn't clear what "-" covers.`]
  expect Description.read("Collation: A-F8 G4({each("-G4, blank", "-G4 missing")}).").flags == []
}
