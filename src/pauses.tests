// Lists that go on past a semicolon or a line break.
import ./helpers { describe, missing }
import ./loss_helpers { asked, is_marked_or_asked }

test "pages that follow a semicolon are asked about" {
  described = describe("pp. [8], 96. Lacks pp. 19-20; 41-42; 93-96.")
  expect missing(described) == "B6" and asked(described) == ["D1", "G3-G4"]
}

test "a loss reaches the bare numbers or letters of its list, whatever parts them" {
  (label, items, leaves) = each(
    ("pp. ", ["3-4", "7-8", "11-12"], ["A6", "A8", "B2"]),
    ("pp. ", ["vii-viii", "iii-iv", "7-8"], ["A4", "A2", "A8"]),
    ("ff. ", ["3", "5", "9"], ["D3", "D5", "E1"]),
    ("B", ["2", "5", "7-8"], ["B2", "B5", "B8"]),
    ("gatherings ", ["B", "D", "F"], ["B1", "D1", "F1"]),
  )
  list = label + items.join(each("; ", ";\n", "\n", "; and ", " plus "))
  sentence = each("Lacks #.", "Wanting # as usual.", "# missing.", "# were cut out.")
  described = describe("pp. viii, 40, ff. 28. {sentence.replace("#", list)}")
  for at, leaf in leaves { expect is_marked_or_asked(described, leaf, items[at]) }
}

test "it reaches each line under a heading, however the lines are marked" {
  (first, second) = each(("", ""), ("- ", "- "), ("1. ", "2. "), ("1) ", "2) "), ("(1) ", "(2) "))
  expect asked(describe("Lacks:\n{first}A1\n{second}G4")) == ["A1", "G4"]
}

test "a number that begins some other note names no leaf" {
  other = each(
    "1750",
    "1750-51",
    "12 plates",
    "2-3 wormholes",
    "20 x 13 cm",
    "20.5 cm",
    "8°",
    "2 vols",
    "2 in 1",
    "2 missing",
    "2nd, revised edition",
    "mild, even toning",
    "3/4 calf",
    "c. 1750",
    "J. Smith's copy",
    "I think it rare",
  )
  loss = each("B2", "pp. 11-12", "f. 3", "gathering B")
  described = describe("pp. viii, 40, ff. 28. Lacks {loss}{each("; ", "\n")}{other}.")
  expect described.places.size == 1
}
