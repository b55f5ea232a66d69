// Leaves that have roman numbers, with a capital or a small letter, as Biij and aiij have.
import ./description { Description }
import ./helpers {
  flagged_words, messages, missing, noted, notes_on_a_place, octavo, outcome, pictured,
}
import ./loss_helpers { is_marked_or_asked }

test "a leaf with a roman number, or a group that's called a signature, is read" {
  expect messages(Description.read("Collation: A-F8 G4. Tear to Hiii. Signature H browned."))
    == ["The formula has no leaf H3, and no group H.", "The formula has no group H."]

  note = "Lacks Biij. Tear to Civ."
  expect missing(octavo(note)) == "B3" and flagged_words(octavo(note)) == []
  expect noted(octavo(note)) == "C4"
}

const signed_numbers = [
  ("ii", 2),
  ("ij", 2),
  ("iii", 3),
  ("iij", 3),
  ("iiii", 4),
  ("iiij", 4),
  ("iv", 4),
  ("vi", 6),
  ("vj", 6),
  ("vii", 7),
  ("viij", 8),
  ("ix", 9),
  ("viiii", 9),
  ("xii", 12),
  ("xl", 40),
]

test "a leaf with a roman number is read as it is with digits, whatever is said of it" {
  (roman, number) = signed_numbers[each(0..signed_numbers.size)]
  note = notes_on_a_place[each(0..notes_on_a_place.size)]
  leaf = each("B@", "D@v", "G@", "H@", "Aa@")
  expect outcome(octavo(note.replace("#", leaf.replace("@", roman))))
    == outcome(octavo(note.replace("#", leaf.replace("@", "{number}"))))
}

test "so is a range or a list of them, and one among the pages" {
  joint = each("-", " to ", ", ", " and ", ".")
  (near, far, in_digits) =
    each(("Bii", "Bvii", "B7"), ("Bii", "v", "5"), ("Bij", "iiij", "4"), ("Bii", "ix", "9"))
  note = each("Lacks #.", "# missing.", "Tear to #.")
  expect outcome(octavo(note.replace("#", near + joint + far)))
    == outcome(octavo(note.replace("#", "B2{joint}{in_digits}")))
  expect messages(Description.read("A-F8 G4. pp. 102, [2, Gvi blank].")).size == 1
}

test "a number of one letter beside them is asked about, and a word isn't taken for a leaf" {
  lost = each("Bi, Bii", "Bi-Biv", "Biv-Bv", "Biv and Bv", "Biv, Bv", "Biv (Bv)", "Bi, B2")
  expect flagged_words(octavo("Lacks {lost}.")) != []

  prose = each("Six plates.", "With Six Plates.", "Six wormholes.", "Ex libris.", "Civil War.")
  expect octavo(prose).mentions == [] and flagged_words(octavo(prose)) == []
  expect pictured(octavo("Six plates.")) == "6 plates"
  expect flagged_words(octavo("Tear to Six.")) == ["Six"]
  expect missing(octavo("Lacks Gii{each(", i.e. the index", ", c. 1750")}.")) == "G2"
}

const small_letters = "Collation: a-z8. pp. xii, 356."

test "a leaf may have a small letter and a roman number" {
  described = Description.read("{small_letters} Lacks aiij. Old fix to spine; six leaves stained.")
  expect missing(described) == "a3" and described.page_labels[4..6] == ["v", "vi"]
  expect described.mentions.size == 1 and described.flags == []
}

test "a lost leaf with any small letter and any roman number is marked or asked about" {
  letter = "abcdefghiklmnopqrstvxyz".char_list()[each(0..23)]
  (roman, number) =
    each(("j", 1), ("ii", 2), ("iij", 3), ("iiii", 4), ("iv", 4), ("v", 5), ("viij", 8), ("ix", 9))
  word = "{letter}{roman}"

  // README.md gives this limit.
  if word == "six" { return }
  described =
    Description.read("Collation: a-z10. Lacks {each("#", "b1 and #").replace("#", word)}.")
  expect is_marked_or_asked(described, "{letter}{number}", word)
  expect missing(described).words().all(leaf => leaf == "b1" or leaf == "{letter}{number}")
}

test "a small letter's leaf is read as a capital's is" {
  note = each(
    "Lacks Biij, Dii and Eiiii",
    "Lacks Bii-v",
    "Lacks Bij and iij",
    "Tear to Biiv",
    "Lacks Aaiij",
    "Lacks ²Aiij",
    "Lacks leaf Dii",
    "Biij in facsimile",
    "Tear to Hii",
  )
  (capital, small) = (
    Description.read("Collation: A-F8 2A4 ²A4. {note}."),
    Description.read("Collation: a-f8 2a4 ²a4. {note.lower_ascii()}."),
  )
  expect small.mentions == capital.mentions and small.is_facsimile == capital.is_facsimile
  expect small.flags.map(flag => flag.span) == capital.flags.map(flag => flag.span)
}

test "so is a sign's" {
  expect missing(Description.read("Collation: *4 A-F8. Lacks *iij.")) == "*3"
}

test "a number or a word is no such leaf" {
  note = each("Vol. #.", "Old # to spine.", "Lacks the label of vol. #.", "Part #, stained.")
  word = each("xii", "viii", "iij", "cii", "liv", "xxiv", "fix", "mix", "six", "exc", "all")
  described = Description.read("{small_letters} {note.replace("#", word)}")
  expect described.places == [] and described.flags == []
}
