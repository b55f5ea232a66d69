// Leaves that are named by their numbers, as in "f. 12".
import ./description { Description }
import ./helpers { describe, foliated, messages, missing, noted, outcome, picture_rows, sides_of }

test "a leaf is named by its number in losses, condition, plates and illustrations" {
  text = "{foliated} Lacks 3 leaves (ff. 12-13 and G4). Tear to fol. [3]. Plate facing f. 21. Woodcut on f. 30v."
  expect missing(describe(text)) == "B8 C1 G4" and noted(describe(text)) == "A3 E2"
  expect messages(describe(text)) == []
  expect describe(text).pictures.sites.map(site => (site.kind, site.slot))
    == [(:plate, 24), (:illustration, 67)]
  expect sides_of(text, "D1") == "21r, 21v"
}

test "a number that the book doesn't have is flagged" {
  (text, message) = each(
    ("{foliated} Tear to f. 49.", "The stated leaves have no f. 49."),
    ("{foliated} Tear to f. [5].", "The stated leaves have no f. [5]."),
    ("{foliated} Tear to p. 12.", "A page is named, but no pages are stated."),
    (
      "pp. 104. Tear to f. 12.",
      "A leaf is named by its number, but no numbered leaves are stated.",
    ),
    ("Tear to f. 12.", "A leaf is named by its number, but no numbered leaves are stated."),
    ("pp. viii, ff. 48. Tear to f. vii.", "The stated leaves have no f. vii."),
    ("pp. viii, ff. 48. Tear to p. 12.", "The stated pages have no page 12."),
    ("ff. [4], [48]. Tear to f. 12.", "The stated leaves have no f. 12."),
    ("{foliated} Tear to ff. 6-3.", "This range runs backward."),
  )
  expect messages(describe(text)) == [message]
  expect messages(describe("ff. 60. Tear to f. 53."))[1]
    == "Leaf 53 comes after the formula's last leaf."
}

test "a choice of numbers marks neither leaf" {
  text = "{foliated} Lacks f. 12 or f. 13."
  expect missing(describe(text)) == "" and messages(describe(text)).size == 1
}

test "one run of unnumbered leaves is counted from its first" {
  text = "ff. [52]. Lacks f. {each("12", "[12]")}."
  expect missing(describe(text)) == "B4" and sides_of(text, "B4") == "[12]r, [12]v"
  expect messages(describe(text)) == []
}

test "an inserted leaf is placed by its signature, and takes the next number" {
  text = "ff. 53. Leaf inserted after A8."
  expect sides_of(text, "A8+1") == "9r, 9v" and sides_of(text, "B1") == "10r, 10v"
  expect messages(describe(text)) == []
  expect missing(describe("{text} Lacks f. 9.")) == "A8+1"
  expect messages(describe("ff. 52. Leaf inserted after f. 8."))
    == [`Place it by a folded leaf, as in "inserted after B3".`]
}

test "roman numbers are apart from arabic ones, and a repeated number means the first" {
  text = "ff. [2], X, 40. Lacks fol. X. Tear to f. 10."
  expect missing(describe(text)) == "B4" and sides_of(text, "B4") == "x r, x v"
  expect noted(describe(text)) == "C6" and messages(describe(text)) == []

  expect missing(describe("ff. 40, 12. Lacks f. 3.")) == "A3"
  expect messages(describe("ff. 40, 12. Lacks f. 3."))
    == ["The book has this leaf number twice. Name the leaf by its signature instead."]
  expect noted(describe("ff. 40, 12. Tear to f. 3.")) == "A3"
  expect messages(describe("ff. 40, 12. Tear to f. 3.")) == []
}

test "a range or a list of numbers names each of its leaves" {
  (name, leaves) = each(
    ("ff. 3-6", "C3 C4 C5 C6"),
    ("fols. 3, 5 and 9", "C3 C5 D1"),
    ("leaves 12 to 14", "D4 D5 D6"),
    ("f. 12r-f. 13v", "D4 D5"),
    ("f. 12r-v", "D4"),
    ("ff. 23-4", "E7 E8"),
    ("ff. [1-2]", "A1 A2"),
    ("ff. [1]-[2] and [4]", "A1 A2 A4"),
    ("ff. XI-2", "B7 B8 C1 C2"),
    ("ff. i, v and 1", "A5 B1 C1"),
    ("2 leaves 3-4", "C3 C4"),
    ("f. 3, c. 1750", "C3"),
  )
  text = "ff. [4], xii, 36. Lacks {name}."
  expect missing(describe(text)) == leaves and messages(describe(text)) == []
}

test "a side is the front unless it's called the back" {
  (name, page) = each(
    ("f. 12", 62),
    ("f. 12r", 62),
    ("f. 12v", 63),
    ("f. 12 verso", 63),
    ("f. 12ᵛ", 63),
    ("f. x verso", 19),
    ("f. x v", 19),
    ("fol. XIIv", 23),
    ("f. xv", 28),
    ("f. [3]v", 101),
  )
  text = "ff. xx, 28, [4]. Woodcut on {name}."
  expect describe(text).pictures.sites.map(site => site.slot) == [page]
  expect messages(describe(text)) == []
}

// A # stands for a leaf, and an @ for several.
const notes_on_a_leaf = [
  "Tear to #.",
  "# browned.",
  "Lacks #.",
  "Lacks A1, # and G4.",
  "Lacks the title (#) and G4.",
  "Lacks 2 leaves (#, G4).",
  "Lacks 3 leaves (#, G4).",
  "Lacks # or G4.",
  "Lacks # to end.",
  "Lacks A1 - # torn.",
  "Lacks A1; #.",
  "Lacks A1. #.",
  "Lacks gathering C but #.",
  "Lacks #. # is present.",
  "Lacks neither G4 nor #.",
  "Neither # nor G4 is missing.",
  "# was cut out.",
  "# blank, A1 missing.",
  "G4 missing\n# blank",
  "Corner of # missing.",
  "Bookplate of John Adams: # missing.",
  "Plate facing #.",
  "Plate facing # verso.",
  "Lacks the map after #.",
  "Portrait on # facing G4.",
  "Woodcut on #. Lacks #.",
  "Tear to # affecting woodcuts.",
  "Lacks @.",
  "Lacks: @.",
  "Lacks 2 leaves, @.",
  "Lacks A1, @ and 2 plates.",
  "Lacks A1; @.",
  "Lacks the following:\nA1\n@",
  "2 leaves (@) missing.",
  "2 leaves, @, are missing.",
  "@ (missing).",
  "@, now gone.",
  "@ stained.",
  "Stained: @.",
  "Plates facing @.",
  "Plate between @.",
  "Woodcuts on @.",
]

test "a leaf's number is read as its signature is, whatever is said of it" {
  note = notes_on_a_leaf[each(0..notes_on_a_leaf.size)]
  (one, several) = each(
    ("f. ", "ff. "),
    ("fo.", "ff."),
    ("Fol. ", "Fols. "),
    ("folio ", "folios "),
    ("leaf ", "leaves "),
    ("f.\n", "ff.\n"),
  )
  joint = if note.contains("@") { each("-", " and ") } else { "" }
  by_number = note.replace("#", "{one}14").replace("@", "{several}14{joint}15")
  by_signature = note.replace("#", "C2").replace("@", "C2{joint}3")
  expect outcome(describe("{foliated} {by_number}"))
    == outcome(describe("{foliated} {by_signature}"))
}

test "a number that the book doesn't have is flagged, however it's written and whatever is said" {
  note = notes_on_a_leaf[each(0..notes_on_a_leaf.size)]
  label = each("f. ", "fol. ", "leaf ")
  number = each("49", "0", "XII", "[9]", "99v", "99999999999999999999", "47-49")
  described =
    describe("{foliated} {note.replace("#", label + number).replace("@", label + number)}")
  expect described.flags.any(flag => described.quote(flag.span).contains(label + number))
}

test "so is one that no book could have" {
  expect messages(describe("{foliated} Tear to fol. {each("CDX", "12bis")}."))
    == ["The book has no leaf or page with that number."]
}

test "a format, a size, a count, a citation or a signature isn't a leaf's number" {
  prose = each(
    "Folio 30 cm.",
    "Small folio 30.5 x 20 cm.",
    "In folio 12 in.",
    "Fol. 2 vols.",
    "Folio 12 engraved plates.",
    "Folio. 3 wormholes.",
    "Folio 1550, old calf.",
    "Folio c. 1550.",
    "Bookplate of F. X. Kraus.",
    "Goff F. 123.",
    "All the leaves I saw are clean.",
    "Last leaf 2 cm short.",
    "Some foxing to leaves\n12 plates",
  )
  expect describe("{foliated} {prose}").places == []
  expect messages(describe("{foliated} {prose}")) == []

  signed =
    each("f3", "ff3", "sig. f 3", "leaf ff 3", "gathering f. 3 plates", "quires e and f. 2 holes")
  described = Description.read("Collation: a-ff4. ff. 116. Tear to {signed}.")
  expect described.flags == [] and described.places.all(place => place.unit() is none)
  expect not described.places.is_empty()
}

test "a leaf's number and its signature have to agree" {
  sound = each(
    "Lacks B8 (f. 12).",
    "Lacks f. 12 (B8).",
    "Lacks B8 and C1 (ff. 12-13).",
    "Lacks B2.7 (ff. 6, 11).",
    "Tear to f. 12 (gathering B).",
  )
  expect messages(describe("{foliated} {sound}")) == []
  expect messages(
    describe("{foliated} {each("Tear to", "Lacks")} {each("B2 (f. 12)", "f. 12 (B2)")}.")
  ) == ["The number and the signature disagree: by its number, this is B8."]
  expect messages(describe("{foliated} Lacks C1 (ff. 12-13)."))[0].starts_with("Is B8-C1 missing?")
  expect messages(describe("pp. viii, ff. 48. Tear to f. 1 (p. vii)."))
    == ["The page and the leaf disagree: those pages are on A4."]
}

test "a note that comes before the statement isn't taken for it" {
  note = each(
    "ff. 1—4 missing.",
    "ff. 12 & 13 missing.",
    "ff. 12, 13v stained.",
    "ff. 3, 5, 9 stained.",
    "Ff. 3-6 (stained).",
    "Lacks 2 leaves: ff. 1-2.",
  )
  expect messages(describe("{note} {foliated}")) == []
  expect sides_of("{note} {foliated}", "G4") == "48r, 48v"
}

test "a loss that's counted in ff. is asked about" {
  expect messages(describe("{foliated} {each("Lacks 2 ff.", "2 ff. missing.")}")).size == 1
}

test "a range of leaves begins at f. 1 unless all of it is in brackets" {
  expect missing(describe("{foliated} Lacks ff. [1]-4.")) == "A5 A6 A7 A8"
  expect missing(describe("{foliated} Lacks ff. [1-4].")) == "A1 A2 A3 A4"
}

test "a leaf's front may be called a, and its back b" {
  notes = "{foliated} Plate facing f. 12b. Plate facing B2a."
  expect picture_rows(notes) == ["[ ] Plate before B2", "[ ] Plate before C1"]
  expect describe(notes).flags == []
}
