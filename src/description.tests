import ./helpers {
  Letters, flagged_words, messages, missing, noted, octavo, outcome, pictured, unknown_word,
}

test "a formula unfolds into leaves, in order" {
  leaves = Description.read("I-K2 L1").book.leaves
  expect leaves.map(leaf => "{leaf.name}") == ["I1", "I2", "K1", "K2", "L1"]
}

test "the alphabet decides how long a range is" {
  expect messages(Description.read("A-Z4, pp. 184")) == []
  expect messages(Description.read("A-Z4, pp. 208. Alphabet: omits none.")) == []
  expect messages(Description.read("Alphabet: omits J, U.\nA-Z4, pp. 192")) == []
  expect messages(Description.read("A-Z4, pp. 192")).size == 1
}

test "no group drops out of the formula unflagged" {
  described = Description.read("Collation: π2 A-Z8, 2A-2C8, 2D4. pp. 428.")
  expect described.book.leaves.size == 214 and described.book.groups.size == 28
  expect described.flags == []
  expect messages(Description.read("Collation: A-F8 G4, H2 torn. pp. 104."))
    == ["The formula has no leaf H2, and no group H."]

  (text, group) = each(("Collation: (*)4 A-F8 G4.", "(*)4"), ("Collation: A-F8 (a)4.", "(a)4"))
  expect flagged_words(Description.read(text)) == [group]
}

test "a description with no formula is flagged" {
  expect messages(Description.read("Calf, gilt."))[0].starts_with("There's no formula.")
}

test "a leaf that the formula doesn't contain is flagged, whatever is said of it" {
  leaf = each(
    "G5",
    "H1",
    "J2",
    "b2",
    "2A1",
    "Aa1",
    "*2",
    "A0",
    "G5v",
    "G.5",
    "B3+1",
    "G3-5",
    "F1-H2",
    "B99999999999999999999",
  )
  note = each(
    "{leaf}",
    "Lacks {leaf}.",
    "tear to {leaf}",
    "({leaf} blank)",
    "A1, {leaf} and B2",
    "'{leaf}'",
    "[{leaf}]",
    "sig. {leaf}",
  )
  expect flagged_words(octavo(note)) == [leaf]
}

test "a flag says why" {
  expect messages(octavo("G5 torn")) == ["The formula has no leaf G5: G ends at G4."]
  expect messages(octavo("H1 torn")) == ["The formula has no leaf H1, and no group H."]
  expect messages(octavo("B4-2 torn")) == ["This range runs backward."]
  expect messages(Description.read("A-F8 (A9 torn) G4"))
    == ["The formula has no leaf A9: A ends at A8."]
}

test "a leaf that's named by its number alone is checked too" {
  expect flagged_words(octavo(each("B2.9 loose", "B2,9 loose", "B2/9", "B2, 9.", "B2 and 9 torn")))
    == ["9"]
}

type SmallSize = Int where 1 <= it <= 6

test "a number after a leaf is a leaf of its group, whatever word follows" (
  number: SmallSize,
  letters: Letters,
) {
  word = unknown_word(letters)
  separator = each(", ", " and ", ", and ", " & ")
  rest = each("", " with woodcuts", " have plates", " affecting the woodcuts", ", 2 maps")
  expect flagged_words(octavo("G1{separator}{number} {word}{rest}.")).is_empty() == (number <= 4)
}

test "a number that counts leaves, pages or pictures isn't a leaf" {
  adjectives = each(
    "",
    "other ",
    "blank ",
    "fine full-page engraved ",
    "engraved and folding ",
    "torn ",
    "of the ",
  )
  noun = each("leaves", "blanks", "pages", "pp.", "plates", "maps", "woodcuts", "portraits")
  described = octavo("Tear to G1{each(",", " and")} 9 {adjectives}{noun}.")
  expect described.places.size == 1
}

test "groups, pages and stray terms are checked" {
  expect flagged_words(octavo("Gatherings C and H browned")) == ["H"]
  expect flagged_words(octavo("Tear to pp. 3-4, 97 and p. ix.")) == ["97", "p. ix"]
  expect flagged_words(octavo("Leaf H 8 torn, c.1750.")) == ["H 8"]
  expect flagged_words(octavo("Also H-K8.")) == ["H-K8"]
  expect flagged_words(octavo("Tear to (a)4.")) == ["(a)4"]
  expect messages(Description.read("A2. Tear to p. 3"))
    == ["A page is named, but no pages are stated."]
  expect messages(Description.read("A2, pp. 8. Tear to p. 5"))[1]
    == "Page 5 comes after the formula's last leaf."
}

test "a leaf and its pages have to agree" {
  expect flagged_words(octavo("B2 (pp. 11-12), p. 96 (G4v) and A2 (p. [3]) torn")) == []
  expect messages(octavo("B2 (pp. 13-14) torn"))
    == ["The page and the leaf disagree: those pages are on B3."]
}

test "ordinary prose isn't flagged" {
  expect flagged_words(
    octavo(
      "8vo, 20x13 cm. Wing B1234; ESTC T5678. 2nd ed., title page 1750, last gathering a little loose. G4, 20 x 13 cm."
    )
  ) == []
}

test "a number after a leaf is checked even if it counts something else" {
  expect flagged_words(octavo("G4, 9 wormholes.")) == ["9"]
  expect flagged_words(octavo("G4 has 9 wormholes.")) == []
}

test "a leaf is flagged exactly if its group is absent or too short" (
  halves: List<SmallSize>,
  letter: alphabet.Letter,
  number: SmallSize,
) {
  sizes = halves.first_items(26).map(half => 2 * half)
  terms = List.filled_by(sizes.size, at => "{alphabet.capital(at)}{sizes[at]}").join(" ")
  text = "Alphabet: omits none. Collation: *2 {terms}. Tear to {alphabet.capital(letter)}{number}."
  expect messages(Description.read(text)).is_empty()
    == (letter < sizes.size and number <= sizes[letter])
}

test "the usual ways to say that two leaves are missing" {
  note = each(
    "Lacks A1 and G4.",
    "Lacking: A1, G4",
    "A1 and G4 are missing.",
    "Wanting the half-title (A1) and G4 (blank).",
    "A1 cut out. G4, a blank, is absent.",
    "Bound without A1 or G4. No plates missing.",
    "A1 not present. Without the often missing G4.",
    "Title (A1) missing. B2 (G4 missing) is torn.",
    "Lacks all of A1. Lacks the leaf of errata, G4.",
    "A1 wanting, G4 (blank) lacking as usual.",
    "Wants the half-title (A1) and the final blank G4.",
    "Without A1 (blank), G4 (blank); B2 torn.",
    "Lacks two leaves (A1, G4).",
    "Lacks 2 leaves. A1 (missing); G4: missing.",
    "Lacks pp. [1-2] and pp. 95-96.",
    "Lacks A1 and G4 (pp. 95-96), otherwise complete. Lacks G4.",
  )
  expect missing(octavo(note)) == "A1 G4" and messages(octavo(note)) == []
}

test "ranges, pairs and whole groups can be missing" {
  expect missing(octavo("Lacks A8-B2, C2.7 and D3-4")) == "A8 B1 B2 C2 C7 D3 D4"
  expect missing(octavo("Lacks gathering G")) == "G1 G2 G3 G4"
}

test "a range may be written with a word, and of whole groups" {
  expect missing(octavo("Lacks A8 {each("to", "through")} B2")) == "A8 B1 B2"
  expect missing(octavo("Lacks gatherings F{each("-", " to ")}G"))
    == "F1 F2 F3 F4 F5 F6 F7 F8 G1 G2 G3 G4"
}

test "a place is flagged if either of its ends can't be in the book" {
  huge = "99999999999999999999"
  place = each("B2-{huge}", "B2+{huge}", "p. 0", "pp. 3-{huge}", "gatherings F-H", "gatherings C-B")
  expect flagged_words(octavo("Lacks {place}.")) == [place]
  expect missing(octavo("Lacks {place}.")) == ""
}

test "a group whose leaves are all canceled isn't in the book" {
  expect messages(Description.read("A-C2(-B1-2). Lacks gathering B."))
    == ["The formula has no group B."]
}

test "the second leaf of a pair may have only its number" {
  note = "Lacks G2 and 3 as usual. B4 and 9 wormed."
  expect missing(octavo(note)) == "G2 G3"
  expect messages(octavo(note)) == ["The formula has no leaf B9: B ends at B8."]
  expect missing(octavo("Lacks A1 and 2 engraved plates.")) == "A1"
  expect missing(octavo("Lacks the blank (G2) and 3.")) == "G2 G3"
}

test "a leaf that lacks something is still there" {
  note = each(
    "B2 lacking a corner.",
    "Lacks the lower corner of B2.",
    "Corner of B2 missing.",
    "Lacking the spine label, B2 torn.",
    "Lacks the endpaper and B2 is torn.",
    "Not lacking G4.",
    "Tear without loss B3.",
    "Label on A1 removed.",
    "No leaves missing.",
    "Signatures B2 and B3 torn.",
    "With the often missing G4.",
    "G4 not missing.",
    "Corner of the title missing.",
  )
  expect missing(octavo(note)) == "" and messages(octavo(note)) == []
}

test "every leaf in a list of losses is missing, whatever it's called" {
  (note, lost) = each(
    ("Lacks title (A1), dedication (A2) and colophon (G4).", "A1 A2 G4"),
    ("Wanting initial blank A1 and terminal blank G4.", "A1 G4"),
  )
  expect missing(octavo(note)) == lost and flagged_words(octavo(note)) == []
}

test "a leaf that a word of loss may cover is flagged" {
  note = each("The final blank G4 was cut out.", "G4 apparently lacking.")
  expect missing(octavo(note)) == "" and flagged_words(octavo(note)) == ["G4"]
}

test "a leaf with a note of its own isn't covered by a loss beside it" {
  note = each("Lacks A1, with a tear to B2; corner of C3 missing.", "Lacks A1; B2 torn")
  expect missing(octavo(note)) == "A1" and flagged_words(octavo(note)) == []
}

test "two notes that run together are flagged" {
  note = each("Lacks G4, B2 torn", "Tear to B2, G4 missing")
  expect missing(octavo(note)) == "G4" and flagged_words(octavo(note)) == [note]
}

test "a count of missing leaves has to agree with their names" {
  note = each(
    "Lacks 3 leaves (B1-2)",
    "Lacks three leaves. B1, B2 missing",
    "Lacks 3 leaves: B1, B2, B2",
  )
  expect messages(octavo(note)) == ["This counts 3 leaves as missing, but names 2."]
}

test "a missing leaf has to be named" {
  note = each(
    "Lacks the final blank.",
    "Title-page missing.",
    "Lacks 4 pages.",
    "Lacks the title and B2.",
    "Lacks B2 and 1 other leaf.",
  )
  expect messages(octavo(note)) == [`Say which leaf is missing, as in "lacks the blank G4".`]
}

test "a missing leaf keeps both of its pages" {
  expect flagged_words(octavo("Lacks pp. 3-5.")) == ["pp. 3-5"]
  expect messages(Description.read("A-F8 G4, pp. [8], 94. Lacks G4."))[0]
    .ends_with("Count the pages of missing leaves too.")
}

test "a copy that lacks a leaf isn't complete" {
  expect flagged_words(octavo("Complete. Lacks G4.")) == ["Complete"]
  expect flagged_words(octavo("Collated complete.")) == []
}

// Returns the leaves of a book that has no flag.
fn sound_leaves(text: Str) -> Text {
  expect messages(Description.read(text)) == []
  Description.read(text).book.leaves.map(leaf => "{leaf.name}").join(" ")
}

test "a canceled leaf has no pages, and a replaced one keeps them" {
  expect sound_leaves("A-B4(-B3,4), pp. 12") == "A1 A2 A3 A4 B1 B2"
  expect sound_leaves("A⁴(-A1, -A3) B²(±B1), pp. 8") == "A2 A4 B1 B2"
  expect sound_leaves("A^4(+-A1), pp. 8") == "A1 A2 A3 A4"
  expect messages(Description.read("A-B4(-B5)")) == ["The formula has no leaf B5: B ends at B4."]
  expect messages(Description.read("A-B4(-B4). Lacks B4."))
    == ["The formula has no leaf B4, since it's canceled."]
}

test "an inserted leaf takes two pages" {
  text = each(
    "A-B2(A2+1)",
    "A-B2(A2+χ1). Errata leaf inserted after A2.",
    "A-B2. One leaf, tipped in before B1.",
    "A-B2. Extra leaf between A2 and B1; tear to A2+1.",
    "A-B2. Additional text inserted after A2.",
    "A-B2. Leaf inserted facing A2v. Slip tipped in after B1.",
  )
  expect sound_leaves("{text} Pp. 10.") == "A1 A2 A2+1 B1 B2"
  expect messages(Description.read("{text} Pp. 8.")).size == 1
}

test "one parenthesis can cancel a leaf and insert another" {
  expect sound_leaves(each("A^4(-A1, A2+1)", "A^4(A2+1, -A1)")) == "A2 A2+1 A3 A4"
}

test "several leaves can be inserted" {
  expect sound_leaves("A2. 2 leaves inserted after A2.") == "A1 A2 A2+1 A2+2"
  expect sound_leaves("A2. 2 leaves inserted before A1, after A1.") == "A0+1 A1 A1+1 A2"
}

test "an inserted leaf can be missing" {
  note = each("Lacks the leaf inserted after G4.", "Leaf inserted after G4. G4+1 missing.")
  expect missing(octavo(note)) == "G4+1"
}

test "an insertion that can't be placed is flagged" {
  expect flagged_words(octavo("Leaf inserted after H1.")) == ["H1"]
  expect flagged_words(octavo("Leaf inserted after p. 12.")) == ["p. 12"]
  expect flagged_words(octavo("2 leaves inserted.")) == ["2 leaves inserted"]
  expect messages(Description.read("A4. 3 leaves inserted after A1 and A2."))
    == ["This count doesn't agree with the 2 places named."]
  expect messages(Description.read("A4. 99999 leaves inserted after A1."))
    == ["A book can't have more than 20,000 leaves."]
}

test "what's missing after a leaf isn't that leaf" {
  expect missing(octavo("Lacks all after G2.")) == ""
  expect flagged_words(octavo("Lacks all after G2.")).size == 1
}

test "a plate goes on the side that it faces, and takes no pages" {
  note = each(
    "3 plates, facing B1, B2v and p. 96.",
    "With three folding plates: before B1, after B2 and G4.",
    "3 plates. Plate facing p. 9; plate between B2 and B3; engraving at p. 96. Tear to the plate after A8.",
    "[3] leaves of plates (facing B1, B3, G4 verso).",
  )
  expect pictured(octavo(note)) == "1 plate@8, 1 plate@10, 1 plate@52"
  expect flagged_words(octavo(note)) == []
}

test "a frontispiece is counted apart from the plates, unless they include it" {
  note = each(
    "Frontispiece and 2 plates after G4.",
    "3 plates, including the frontispiece. 2 plates after G4.",
  )
  expect pictured(octavo(note)) == "1 frontispiece@0, 2 plate@52"
  expect flagged_words(octavo(note)) == []
  expect pictured(octavo("Frontispiece foxed. Frontispiece facing A2.")) == "1 frontispiece@1"
  expect pictured(octavo("Frontispiece on A1.")) == "1 illustration@0"
}

test "a count of pictures has to agree with their places" {
  expect messages(octavo("3 plates facing B1, C1."))
    == ["This count doesn't agree with the 2 places named."]
  expect messages(octavo("3 plates. Plates facing B1, C1."))
    == ["This counts 3 plates, but the notes place 2."]
  expect messages(octavo("1 woodcut. Woodcuts on B1r, B1v."))
    == ["This counts 1 illustration, but the notes place 2."]
  expect flagged_words(octavo("2 plates, facing B1 and H1.")) == ["H1"]
  expect flagged_words(octavo("Plate facing B1, B2 torn.")) == ["Plate facing B1, B2 torn"]
  expect flagged_words(octavo("9223372036854775807 plates after G4.")) == ["9223372036854775807"]
}

test "pictures needn't be placed" {
  note = "12 plates and 2 maps, 9 woodcut initials. 2 plates foxed."
  expect pictured(octavo(note)) == "12 plates, 2 maps" and flagged_words(octavo(note)) == []
}

test "a missing plate isn't a missing leaf" {
  note = each(
    "Lacks G4 and the plate facing B1.",
    "Plate facing B1. G4 missing. Plate facing B1 missing.",
    "Lacks 1 plate. Lacks the plate facing B1, and the blank G4.",
  )
  expect pictured(octavo(note)) == "1 plate@8-" and missing(octavo(note)) == "G4"
  expect flagged_words(octavo(note)) == []
}

test "a missing frontispiece can be listed with leaves" {
  note = each("Lacks frontispiece and G4.", "Lacks G4 and frontispiece.", "Lacks frontispiece, G4.")
  expect pictured(octavo(note)) == "1 frontispiece@0-" and missing(octavo(note)) == "G4"
  expect flagged_words(octavo("Complete. Frontispiece wanting.")) == ["Complete"]
}

test "a missing plate has to be placed" {
  expect flagged_words(octavo("12 plates. Lacks 2 plates.")) == ["Lacks 2 plates"]
}

test "a missing plate is flagged however it's counted" {
  note = each(
    "With 12 plates; lacks plate 7.",
    "With 12 plates, one missing.",
    "With 11 (of 12) plates.",
  )
  expect pictured(octavo(note)) == "12 plates"
  expect messages(octavo(note)) == messages(octavo("With 12 plates, lacks 1 plate."))
}

test "a map is one map" {
  expect pictured(octavo("With a folding map.")) == "1 map"
  expect flagged_words(octavo("With a folding map.")) == []
}

test "a picture without a number is one, unless another note counts or places its kind" {
  (note, found) = each(
    ("With an engraved plate and a large map of Kent.", "1 plate, 1 map"),
    ("With folding map.", "1 map"),
    ("Folding map.", "1 map"),
    ("A plate is loose. With 12 plates.", "12 plates"),
    ("With 12 plates, including a folding map.", "12 plates"),
    ("With a folding map. Map facing B1.", "1 map@8"),
    ("With a book plate and a woodcut portrait. No map. Tear to plate 7.", ""),
  )
  expect pictured(octavo(note)) == found and flagged_words(octavo(note)) == []
}

test "an illustration can't be on a missing leaf" {
  expect messages(octavo("Woodcut on B2. Lacks B2."))
    == ["This illustration is on B2, which is missing."]
  expect missing(octavo("Lacks the woodcut on B2.")) == ""
}

test "a range that ends in an inserted leaf can't place another" {
  expect messages(Description.read("A4(A2+1). Leaf inserted after A1-A2+1."))
    == [`Place it by a folded leaf, as in "inserted after B3".`]
}

test "a range keeps its far end, however it's joined" {
  expect missing(octavo("Lacks B2{each(" to ", " - ", "—")}4.")) == "B2 B3 B4"
  expect missing(octavo("Lacks gatherings F through G.")).ends_with("G4")
  expect missing(octavo("Lacks B2.B7.")) == "B2 B7"
  expect flagged_words(octavo("Tear to B2 to 12.")) == ["B2 to 12"]
}

test "a dash between two notes doesn't make a range" {
  expect missing(octavo("Lacks A1 - B2 torn.")) == "A1"
  expect missing(octavo("Tear to B2 - G4 missing.")) == "G4"
}

type InGroup = Int where 1 <= it <= 8

const range_marks = ["-", "–", "‒", "—", "--", " - ", " — ", " to ", " through ", " thru "]

test "a range loses its ends and all between, or is flagged if the book stops short" (
  first: InGroup,
  more: InGroup,
  mark: u8,
) {
  last = first + more
  joint = range_marks[mark % range_marks.size]
  (near, far) = each(
    ("B{first}", "{last}"),
    ("B{first}", "B{last}"),
    ("[B{first}]", "[B{last}]"),
    ("pp. {2 * first - 1}", "{2 * last}"),
    ("gatherings {alphabet.capital(first + 9)}", "{alphabet.capital(last + 9)}"),
  )
  book = if near.starts_with("gatherings") { "Alphabet: omits none. K-R1" } else { "B8" }
  note = each("Lacks #.", "# missing.").replace("#", near + joint + far)
  described = Description.read("{book}, pp. 16. {note}")
  if last > 8 {
    expect described.flags != []
  } else {
    expect described.flags == []
    expect described.is_missing == List.filled_by(8, leaf => first <= leaf + 1 <= last)
  }
}

test "two notes are read alike whether a dash or a semicolon parts them" {
  first = each("Lacks A1", "Tear to B2", "Lacks gathering C", "Tear to p. 3")
  second = each("E2 torn", "G4 missing", "B7 blank", "3 plates", "a fine copy")
  expect missing(octavo("{first}{each(" - ", "—", " — ", " -- ")}{second}."))
    == missing(octavo("{first}; {second}."))
}

test "the last page of a list is read though a word follows it" {
  expect pictured(octavo("Lacks the plates facing pp. 10 and 20 as usual."))
    == "1 plate@9-, 1 plate@14-"
  expect flagged_words(octavo("Tear to pp. 3 and 700 with loss.")) == ["700"]
}

type Steps = List<InGroup> where 1 <= it.size <= 4

test "every page in a rising list is read, whatever word follows" (steps: Steps, letters: Letters) {
  word = unknown_word(letters)
  pages = List.filled_by(steps.size + 1, at => "{1 + steps[..at].sum()}")
  list = pages.join(each(", ", " and ", ", and ", " & "))
  rest = each("", ", 2 plates", " and 40 maps", ", 40 x 25 cm")
  expect octavo("Tear to pp. {list} {word}.").places.size == pages.size
  expect octavo("Tear to pp. {list}{rest}.").places.size == pages.size
}

test "a loss that goes on beyond its leaves, or leaves some out, is flagged" {
  note = each("Lacks G2 to end", "Lacks B2 and its conjugate", "Lacks gathering C except C1")
  expect flagged_words(octavo("{note}.")) == [note]
}

test "however a loss is left open, the last leaf is missing or there's a flag" {
  lead = each("Lacks #.", "Wanting A1 and #; old calf.", "# missing.", "Bound without #, as usual.")
  start = each("G1", "F8-G1", "gathering F", "pp. 89-90", "the index (G1)")
  rest = each(
    " to end",
    " to the end",
    "-end",
    " through the last",
    " on",
    " onward",
    " onwards",
    " ff.",
    " et seq.",
    " and following",
    " and the following",
    " and all after",
    ", and everything thereafter",
    " and the rest",
    " and its conjugate",
    " with conjugate",
  )
  note = lead.replace("#", start + rest)
  expect missing(octavo(note)).ends_with("G4") or flagged_words(octavo(note)) != []
}

test "a leaf that's excepted from a loss isn't called missing without a flag" {
  lost = each("gathering C", "C1-8", "pp. 25-40")
  exception =
    each(" except #", " except for #", ", save #", " (apart from #)", " but for #", " but #")
  note = "Lacks {lost}{exception.replace("#", "C1")}."
  expect not missing(octavo(note)).contains("C1") or flagged_words(octavo(note)) != []
}

test "a loss whose leaves are all named isn't taken for an open one" {
  note = each(
    "Lacks B2 and its conjugate B7.",
    "Lacks B2 and the following leaf (B3).",
    "Lacks G4, except for a stub.",
    "Lacks G4, and the rest is clean.",
    "Lacks G4 - a fine copy.",
  )
  expect flagged_words(octavo(note)) == []
}

test "nor is one that goes on to a facsimile, though that leaf is flagged" {
  expect flagged_words(octavo("Lacks gathering C, but C1 is supplied in facsimile.")) == ["C1"]
}

test "a leaf is found however it's typeset" {
  expect missing(octavo("Lacks {each("G₄", "G[4]", "G4ʳ")}.")) == "G4"
  expect missing(octavo("Lacks B2r-4v.")) == "B2 B3 B4"
  expect flagged_words(octavo("Tear to {each("H2ᵛ", "P[1]", "H2recto", "gathering [H]")}.")).size
    == 1
  expect messages(Description.read("\u{feff}A8 B8 C4.")) == []
}

const leaf_spellings = ["@#", "[@]#", "[@#]", "@[#]", "@.#", "@_", "\u{200b}@#\u{200b}"]
const side_spellings = ["", "r", "v", "ʳ", "ᵛ", "^r", "^v", "recto", "verso", " verso", "ro", "vo"]

test "every spelling of a leaf and its side is the same place as the plain one" (
  letter: alphabet.Letter,
  number: InGroup,
) {
  group = "{alphabet.capital(letter)}"
  lowered = "{"₁₂₃₄₅₆₇₈".char_list()[number - 1]}"
  spelling = leaf_spellings[each(0..leaf_spellings.size)]
  side = if spelling is "@#" | "@_" { side_spellings[each(0..side_spellings.size)] } else { "" }
  leaf = spelling.replace("@", group).replace("#", "{number}").replace("_", lowered) + side
  plain = "{group}{number}{if side.contains("v") or side == "ᵛ" { "v" } else { "" }}"
  if group == "P" and spelling == "@.#" { return }  // That's a page.

  expect messages(octavo("Tear to {leaf}.")) == messages(octavo("Tear to {plain}."))
  expect missing(octavo("Lacks {leaf}.")) == missing(octavo("Lacks {plain}."))
  expect pictured(octavo("Plate facing {leaf}.")) == pictured(octavo("Plate facing {plain}."))
}

test "so is every spelling of a group, and of a second leaf by its number" {
  group = each("[#]", "'#'", `"#"`, "“#”")
  expect missing(octavo("Lacks gathering {group.replace("#", "G")}.")) == "G1 G2 G3 G4"
  expect flagged_words(octavo("Tear to gathering {group.replace("#", "H")}.")).size == 1
  expect missing(octavo("Lacks G2{each(", ", " and ", " + ", "·", "-")}{each("3", "3r", "3v")}."))
    == "G2 G3"
}

test "a plate or an inserted leaf is put where its note says" {
  expect pictured(octavo("Plate between pp. 10-11.")) == "1 plate@9"
  expect pictured(octavo("Plate facing the title (A1).")) == "1 plate@0"
  expect sound_leaves("A2. Errata leaf inserted after the title (A1).") == "A1 A1+1 A2"
}

test "it's flagged if the note doesn't say just where" {
  expect flagged_words(octavo("Lacks the plates facing B1-3.")) == ["B1-3"]
  expect flagged_words(octavo("Errata leaf inserted at end.")) == ["Errata leaf inserted at end"]
}

// A # stands for the leaf before a gap, and an @ for the one after it.
const gap_wordings = [
  "after #",
  "following #",
  "before @",
  "facing @",
  "facing #v",
  "to face @",
  "between # and @",
  "between #-@",
  "between #/@",
  "after leaf #",
  "after the title (#)",
  "before the final blank @",
  "facing the first page of text (@)",
  "opposite the dedication (@)",
]

type Gap = Int where 1 <= it <= 7

test "every wording for a gap puts a plate or a leaf in that gap" (gap: Gap) {
  place = gap_wordings[each(0..gap_wordings.size)].replace("#", "A{gap}").replace("@", "A{gap + 1}")
  expect pictured(octavo("Plate {place}.")) == "1 plate@{gap}"
  expect flagged_words(octavo("Plate {place}.")) == []

  lost = "Lacks the map {place}."
  expect pictured(octavo(lost)) == "1 map@{gap}-" and missing(octavo(lost)) == ""
  expect flagged_words(octavo(lost)) == []
  expect sound_leaves("A8. Errata leaf inserted {place}.").contains("A{gap} A{gap}+1 A{gap + 1}")
}

test "each pair in a list after \"between\" is one gap" (steps: Steps) {
  gaps = List.filled_by(steps.size, at => steps[..=at].sum())
  pair = each("#-@", "# and @", "#/@")
  pairs = gaps.map(gap => pair.replace("#", "{2 * gap}").replace("@", "{2 * gap + 1}"))
  note = "Plates between pp. {pairs.join(", ")}."
  expect pictured(octavo(note)) == gaps.map(gap => "1 plate@{gap + 4}").join(", ")
  expect flagged_words(octavo(note)) == []
}

test "the checklist gains no row and no loss that the copy hasn't" {
  expect pictured(octavo("No frontispiece.")) == ""
  expect sound_leaves("A2. Additional foxing at A1.") == "A1 A2"
  expect missing(octavo("Some copies lack G4.")) == ""
}

test "a note that tells of no leaf, plate or loss in this copy leaves the makeup alone" {
  thing =
    each("foxing", "stain", "tear", "inscription", "stamp", "ticket", "label", "guard", "slip")
  picture = each("frontispiece", "engraved frontispiece", "plate", "plates", "folding map")
  note = each(
    "Additional {thing} at B2.",
    "Extra {thing} after B2.",
    "Old {thing} added at B2.",
    "A {thing} tipped in before B2.",
    "No {picture}.",
    "No {picture} called for.",
    "Some copies lack G4.",
    "Unlike most copies, which lack the {picture}, this is fine.",
    "G4 is missing in most copies.",
    "G4 is wanting from many other copies.",
  )
  described = octavo(note)
  expect described.book.leaves.size == 52 and not described.is_missing.has(true)
  expect described.pictures.sites.all(site => site.missing == 0)
  expect not note.starts_with("No") or described.pictures.plate_count() == 0
}

test "a loss that other copies share is still this copy's" {
  note = each(
    "Lacks G4, as in most copies.",
    "Like all copies, lacks G4.",
    "G4 missing as in most copies.",
  )
  expect missing(octavo(note)) == "G4" and flagged_words(octavo(note)) == []
}

test "a plus or a minus in the formula isn't passed over" {
  term = each("G4(-4)", "G4(+1)", "G4(-G4 (blank))", "G4(G1+1)(-G4)", "G4(±G1 -G4)")
  expect messages(Description.read("A-F8 {term}.")).size == 1
}

test "every leaf that a sign takes out or puts in is counted, or there's a flag" {
  (sign, change) = each(("-", -1), ("–", -1), ("—", -1), ("+", 1), ("G3+", 1))
  leaf = each("G4", "4", "1", "χ1", "'G4'", "[G4]", "blank", "G4 (blank)")
  aside = each("(#)", " (#)", "(±G1, #)", "(±G1 #)", "(G1 torn; #)", "(±G1)(#)")
  described = Description.read("Collation: A-F8 G4{aside.replace("#", sign + leaf)}.")
  count = if change > 0 and leaf == "4" { 4 } else { 1 }
  expect described.book.leaves.size == 52 + change * count or described.flags != []
}

test "a sign that replaces a leaf, or is only part of a word or a range, isn't flagged" {
  aside = each(
    "±G1",
    "+-G1",
    "+/-G1",
    "-/+G1",
    "-+G1",
    "G1-2 torn",
    "G1 half-title",
    "G4 - blank",
    "G3 + G4 blank",
  )
  expect messages(Description.read("Collation: A-F8 G4({aside}), pp. 104.")) == []
}

test "a loss by a page number that the book has twice is flagged" {
  expect messages(Description.read("A-F8 G4, pp. [8], [1-2], 3-96. Lacks pp. [1-2].")).size == 1
  expect messages(Description.read("A-F8 G4, pp. 52, 52. Lacks pp. 3-4 of the second part.")).size
    == 1
}

test "a word for a side or for more leaves may be only a part of the prose" {
  (note, lost) = each(
    ("Lacks the facing leaf (B2).", "B2"),
    ("Lacks A1 and the opposite blank (A8).", "A1 A8"),
    ("Lacks as follows B2, B3.", "B2 B3"),
    ("Woodcut of a face B2.", ""),
    ("Lacks A1, with the following defects: tear to B2.", "A1"),
    ("Lacks B2 and the following leaves are stained.", "B2"),
    ("Additional leaf inserted loosely.", ""),
  )
  expect missing(octavo(note)) == lost and pictured(octavo(note)) == ""
  expect flagged_words(octavo(note)) == []
}

test "a leaf with a roman number, or a group that's called a signature, is read" {
  expect messages(Description.read("Collation: A-F8 G4. Tear to Hiii. Signature H browned."))
    == ["The formula has no leaf H3, and no group H.", "The formula has no group H."]

  note = "Lacks Biij. Tear to Civ."
  expect missing(octavo(note)) == "B3" and flagged_words(octavo(note)) == []
  expect noted(octavo(note)) == "C4"
}

test "a name and a colon don't hide a leaf" {
  note = "Bookplate of John Adams: G4 missing."
  expect missing(octavo(note)) == "G4" and flagged_words(octavo(note)) == []
  expect flagged_words(octavo("Adams: H123. ESTC: T12345.")) == []
}

// A # stands for a leaf or a group.
const notes_on_a_place = [
  "Tear to #.",
  "# browned.",
  "Lacks #.",
  "Lacks A1, # and G4.",
  "Lacks the title (#).",
  "# was cut out.",
  "Corner of # missing.",
  "Plate facing #.",
  "Lacks the map after #.",
  "Leaf inserted after #.",
  "Woodcut on #.",
  "Lacks A1; # torn.",
]

const signed_numbers = [
  ("ii", 2),
  ("ij", 2),
  ("iii", 3),
  ("iij", 3),
  ("iiii", 4),
  ("iiij", 4),
  ("iv", 4),
  ("vi", 6),
  ("vj", 6),
  ("vii", 7),
  ("viij", 8),
  ("ix", 9),
  ("viiii", 9),
  ("xii", 12),
  ("xl", 40),
]

test "a leaf with a roman number is read as it is with digits, whatever is said of it" {
  (roman, number) = signed_numbers[each(0..signed_numbers.size)]
  note = notes_on_a_place[each(0..notes_on_a_place.size)]
  leaf = each("B@", "D@v", "G@", "H@", "Aa@")
  expect outcome(octavo(note.replace("#", leaf.replace("@", roman))))
    == outcome(octavo(note.replace("#", leaf.replace("@", "{number}"))))
}

test "so is a range or a list of them, and one among the pages" {
  joint = each("-", " to ", ", ", " and ", ".")
  (near, far, in_digits) =
    each(("Bii", "Bvii", "B7"), ("Bii", "v", "5"), ("Bij", "iiij", "4"), ("Bii", "ix", "9"))
  note = each("Lacks #.", "# missing.", "Tear to #.")
  expect outcome(octavo(note.replace("#", near + joint + far)))
    == outcome(octavo(note.replace("#", "B2{joint}{in_digits}")))
  expect messages(Description.read("A-F8 G4. pp. 102, [2, Gvi blank].")).size == 1
}

test "a number of one letter beside them is asked about, and a word isn't taken for a leaf" {
  lost = each("Bi, Bii", "Bi-Biv", "Biv-Bv", "Biv and Bv", "Biv, Bv", "Biv (Bv)", "Bi, B2")
  expect flagged_words(octavo("Lacks {lost}.")) != []

  prose = each("Six plates.", "With Six Plates.", "Six wormholes.", "Ex libris.", "Civil War.")
  expect octavo(prose).mentions == [] and flagged_words(octavo(prose)) == []
  expect pictured(octavo("Six plates.")) == "6 plates"
  expect flagged_words(octavo("Tear to Six.")) == ["Six"]
  expect missing(octavo("Lacks Gii{each(", i.e. the index", ", c. 1750")}.")) == "G2"
}

test "a signature is read as a sig. is, whatever is said of it" {
  note = notes_on_a_place[each(0..notes_on_a_place.size)]
  place = each(" C", " H", " [H]", " H 4", " C 4", " C4", "s C-D", "s C and H")
  short = if place.starts_with("s") { "sigs.{place[1..]}" } else { "sig.{place}" }
  expect outcome(octavo(note.replace("#", "signature{place}")))
    == outcome(octavo(note.replace("#", short)))
}

test "a note after a citation's name and a colon is read as it is by itself" {
  name = each("Bookplate of John Adams", "Wing", "ESTC", "Ref")
  said =
    each(" missing", " torn", " (blank) is missing", ", G4 missing", "-4 missing", ".4 missing")
  note = "{each("G3", "H1", "Giii")}{said}."
  expect outcome(octavo("{name}: {note}")) == outcome(octavo(note))
  expect flagged_words(octavo("{name}: H123{each(".", ";", "\n", "", ", Goff: H9.")}")) == []
  expect flagged_words(
    octavo("First edition ({name}: H123), in calf. {name} H123 calls for a map.")
  ) == []
}

type LeafNumber = Int where 1 <= it <= 60

// Writes the far end with all of its digits, or leaves out some that the near end has too.
fn shortened(first: Int, last: Int, dropped: Int) -> Text {
  (near, far) = ("{first}", "{last}")
  is_shared = near.size == far.size and dropped < far.size and near[..dropped] == far[..dropped]
  if is_shared { far[dropped..] } else { far }
}

test "a range is the same pages however its ends are written" (a: LeafNumber, b: LeafNumber) {
  (first, last) = (2 * min(a, b) - 1, 2 * max(a, b))
  (near, far) = each(("#", "#"), ("[#]", "#"), ("#", "[#]"), ("[#]", "[#]"))
  range = near.replace("#", "{first}") + "-" + far.replace("#", shortened(first, last, each(0..3)))

  stated = Description.read("Collation: A{last - first + 1}. pp. {range}, {range}.")
  labels = List.filled_by(last - first + 1, at => {
    label = if at == 0 { near } else if first + at == last { far } else { "#" }
    label.replace("#", "{first + at}")
  })

  expect stated.page_labels == labels + labels and stated.flags == []

  pages = if range.count("[") == 2 { "[1-120]" } else { "1-120" }
  lost = Description.read("A60. pp. {pages}. Lacks pp. {range}.")
  expect lost.is_missing == List.filled_by(60, leaf => min(a, b) <= leaf + 1 <= max(a, b))
  expect lost.flags == []
}

test "a range that still runs backward is flagged, and a spaced dash may only part two counts" {
  expect messages(octavo("Tear to pp. 95-3.")) == ["This range runs backward."]
  expect messages(
    Description.read("A-F8 G4. pp. {each("96, [8] - 12 plates", "104 - [2] plates")}.")
  ) == []
}

const jumbled_phrases = [
  "²A8(", "-A8", "(", ")", "[", "]", "[+4]", "plus", "+", "&", "/", ";", ",", ".", ":", "\n", "-",
  "'", "and", "but not", "of", "ex", "12", "102", "viii", "pp.", "ff.", "leaves", "col.", "b/w",
  "engraved", "plates", "facing", "B2", "aiij", "cii", "*", "gatherings", "P", "p", "lacks",
  "the last", "missing", "is present", "facsimile", "in", "a", "ditto", "viz.", "including",
  "hundred", "é",
]

test "any jumble of counts, shares, series and losses can be read" (choices: List<u8>) {
  phrases = choices.map(choice => copy jumbled_phrases[choice % jumbled_phrases.size])
  text = "Collation: A-F8 G4{each(" ", ". ")}{phrases.join(each(" ", ""))}"
  described = Description.read(text)
  expect described.flags.all(flag => flag.span.start <= flag.span.end <= text.size)
  expect described.places.all(place => place.span.start < place.span.end <= text.size)
}
