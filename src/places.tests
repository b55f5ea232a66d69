// Finding the leaves, groups and pages that a note names, and flagging those that the book lacks.
import ./alphabet
import ./description { Description }
import ./helpers {
  InGroup, Letters, Steps, describe, flagged_words, messages, missing, notes_on_a_place, octavo,
  outcome, pictured, unknown_word,
}

test "a leaf that the formula doesn't contain is flagged, whatever is said of it" {
  leaf = each(
    "G5",
    "H1",
    "J2",
    "b2",
    "2A1",
    "Aa1",
    "*2",
    "A0",
    "G5v",
    "G.5",
    "B3+1",
    "G3-5",
    "F1-H2",
    "B99999999999999999999",
  )
  note = each(
    "{leaf}",
    "Lacks {leaf}.",
    "tear to {leaf}",
    "({leaf} blank)",
    "A1, {leaf} and B2",
    "'{leaf}'",
    "[{leaf}]",
    "sig. {leaf}",
  )
  expect flagged_words(octavo(note)) == [leaf]
}

test "a flag says why" {
  expect messages(octavo("G5 torn")) == ["The formula has no leaf G5: G ends at G4."]
  expect messages(octavo("H1 torn")) == ["The formula has no leaf H1, and no group H."]
  expect messages(octavo("B4-2 torn")) == ["This range runs backward."]
  expect messages(Description.read("A-F8 (A9 torn) G4"))
    == ["The formula has no leaf A9: A ends at A8."]
}

test "a leaf that's named by its number alone is checked too" {
  expect flagged_words(octavo(each("B2.9 loose", "B2,9 loose", "B2/9", "B2, 9.", "B2 and 9 torn")))
    == ["9"]
}

type SmallSize = Int where 1 <= it <= 6

test "a number after a leaf is a leaf of its group, whatever word follows" (
  number: SmallSize,
  letters: Letters,
) {
  word = unknown_word(letters)
  separator = each(", ", " and ", ", and ", " & ")
  rest = each("", " with woodcuts", " have plates", " affecting the woodcuts", ", 2 maps")
  expect flagged_words(octavo("G1{separator}{number} {word}{rest}.")).is_empty() == (number <= 4)
}

test "a number that counts leaves, pages or pictures isn't a leaf" {
  adjectives = each(
    "",
    "other ",
    "blank ",
    "fine full-page engraved ",
    "engraved and folding ",
    "torn ",
    "of the ",
  )
  noun = each("leaves", "blanks", "pages", "pp.", "plates", "maps", "woodcuts", "portraits")
  described = octavo("Tear to G1{each(",", " and")} 9 {adjectives}{noun}.")
  expect described.places.size == 1
}

test "groups, pages and stray terms are checked" {
  expect flagged_words(octavo("Gatherings C and H browned")) == ["H"]
  expect flagged_words(octavo("Tear to pp. 3-4, 97 and p. ix.")) == ["97", "p. ix"]
  expect flagged_words(octavo("Leaf H 8 torn, c.1750.")) == ["H 8"]
  expect flagged_words(octavo("Also H-K8.")) == ["H-K8"]
  expect flagged_words(octavo("Tear to (a)4.")) == ["(a)4"]
  expect messages(Description.read("A2. Tear to p. 3"))
    == ["A page is named, but no pages are stated."]
  expect messages(Description.read("A2, pp. 8. Tear to p. 5"))[1]
    == "Page 5 comes after the formula's last leaf."
}

test "a leaf and its pages have to agree" {
  expect flagged_words(octavo("B2 (pp. 11-12), p. 96 (G4v) and A2 (p. [3]) torn")) == []
  expect messages(octavo("B2 (pp. 13-14) torn"))
    == ["The page and the leaf disagree: those pages are on B3."]
}

test "ordinary prose isn't flagged" {
  expect flagged_words(
    octavo(
      "8vo, 20x13 cm. Wing B1234; ESTC T5678. 2nd ed., title page 1750, last gathering a little loose. G4, 20 x 13 cm."
    )
  ) == []
}

test "a number after a leaf is checked even if it counts something else" {
  expect flagged_words(octavo("G4, 9 wormholes.")) == ["9"]
  expect flagged_words(octavo("G4 has 9 wormholes.")) == []
}

test "a leaf is flagged exactly if its group is absent or too short" (
  halves: List<SmallSize>,
  letter: alphabet.Letter,
  number: SmallSize,
) {
  sizes = halves.first_items(26).map(half => 2 * half)
  terms = List.filled_by(sizes.size, at => "{alphabet.capital(at)}{sizes[at]}").join(" ")
  text = "Alphabet: omits none. Collation: *2 {terms}. Tear to {alphabet.capital(letter)}{number}."
  expect messages(Description.read(text)).is_empty()
    == (letter < sizes.size and number <= sizes[letter])
}

test "the second leaf of a pair may have only its number" {
  note = "Lacks G2 and 3 as usual. B4 and 9 wormed."
  expect missing(octavo(note)) == "G2 G3"
  expect messages(octavo(note)) == ["The formula has no leaf B9: B ends at B8."]
  expect missing(octavo("Lacks A1 and 2 engraved plates.")) == "A1"
  expect missing(octavo("Lacks the blank (G2) and 3.")) == "G2 G3"
}

test "the last page of a list is read though a word follows it" {
  expect pictured(octavo("Lacks the plates facing pp. 10 and 20 as usual."))
    == "1 plate@9-, 1 plate@14-"
  expect flagged_words(octavo("Tear to pp. 3 and 700 with loss.")) == ["700"]
}

test "every page in a rising list is read, whatever word follows" (steps: Steps, letters: Letters) {
  word = unknown_word(letters)
  pages = List.filled_by(steps.size + 1, at => "{1 + steps[..at].sum()}")
  list = pages.join(each(", ", " and ", ", and ", " & "))
  rest = each("", ", 2 plates", " and 40 maps", ", 40 x 25 cm")
  expect octavo("Tear to pp. {list} {word}.").places.size == pages.size
  expect octavo("Tear to pp. {list}{rest}.").places.size == pages.size
}

test "a list of gatherings goes on past P" {
  described = Description.read("Collation: A-Z8. pp. 368. Lacks gatherings O, P and Q.")
  lost = missing(described).words().list()
  expect lost.size == 24 and lost[0] == "O1" and lost[23] == "Q8" and described.flags == []
  expect messages(describe("pp. [8], 96. Browning to gatherings B and P."))
    == ["The formula has no group P."]
}

test "a list of gatherings loses each of them, whatever their letters" {
  letter = "{"BCDEFGHIKLMNOPQRSTVXY".char_list()[each(0..21)]}"
  (range, first, middle, last) = each(
    ("A-Z2", "A", letter, "Z"),
    ("b-z2 2z2", "z", letter.lower_ascii(), "zz"),
    ("2A-2Z2", "Aa", letter + letter.lower_ascii(), "Zz"),
  )
  list = each("{first}, {middle} and {last}", "{first}, {last} and {middle}")
  described =
    Description.read("Collation: {range}. Lacks gatherings {list}.{each("", " Old calf.")}")
  expect missing(described).words().count() == 6 and described.flags == []
}

test "a leaf is found however it's typeset" {
  expect missing(octavo("Lacks {each("G₄", "G[4]", "G4ʳ")}.")) == "G4"
  expect missing(octavo("Lacks B2r-4v.")) == "B2 B3 B4"
  expect flagged_words(octavo("Tear to {each("H2ᵛ", "P[1]", "H2recto", "gathering [H]")}.")).size
    == 1
  expect messages(Description.read("\u{feff}A8 B8 C4.")) == []
}

const leaf_spellings = ["@#", "[@]#", "[@#]", "@[#]", "@.#", "@_", "\u{200b}@#\u{200b}"]
const side_spellings = ["", "r", "v", "ʳ", "ᵛ", "^r", "^v", "recto", "verso", " verso", "ro", "vo"]

test "every spelling of a leaf and its side is the same place as the plain one" (
  letter: alphabet.Letter,
  number: InGroup,
) {
  group = "{alphabet.capital(letter)}"
  lowered = "{"₁₂₃₄₅₆₇₈".char_list()[number - 1]}"
  spelling = leaf_spellings[each(0..leaf_spellings.size)]
  side = if spelling is "@#" | "@_" { side_spellings[each(0..side_spellings.size)] } else { "" }
  leaf = spelling.replace("@", group).replace("#", "{number}").replace("_", lowered) + side
  plain = "{group}{number}{if side.contains("v") or side == "ᵛ" { "v" } else { "" }}"
  if group == "P" and spelling == "@.#" { return }  // That's a page.

  expect messages(octavo("Tear to {leaf}.")) == messages(octavo("Tear to {plain}."))
  expect missing(octavo("Lacks {leaf}.")) == missing(octavo("Lacks {plain}."))
  expect pictured(octavo("Plate facing {leaf}.")) == pictured(octavo("Plate facing {plain}."))
}

test "so is every spelling of a group, and of a second leaf by its number" {
  group = each("[#]", "'#'", `"#"`, "“#”")
  expect missing(octavo("Lacks gathering {group.replace("#", "G")}.")) == "G1 G2 G3 G4"
  expect flagged_words(octavo("Tear to gathering {group.replace("#", "H")}.")).size == 1
  expect missing(octavo("Lacks G2{each(", ", " and ", " + ", "·", "-")}{each("3", "3r", "3v")}."))
    == "G2 G3"
}

test "a signature is read as a sig. is, whatever is said of it" {
  note = notes_on_a_place[each(0..notes_on_a_place.size)]
  place = each(" C", " H", " [H]", " H 4", " C 4", " C4", "s C-D", "s C and H")
  short = if place.starts_with("s") { "sigs.{place[1..]}" } else { "sig.{place}" }
  expect outcome(octavo(note.replace("#", "signature{place}")))
    == outcome(octavo(note.replace("#", short)))
}

test "a name and a colon don't hide a leaf" {
  note = "Bookplate of John Adams: G4 missing."
  expect missing(octavo(note)) == "G4" and flagged_words(octavo(note)) == []
  expect flagged_words(octavo("Adams: H123. ESTC: T12345.")) == []
}

test "a note after a citation's name and a colon is read as it is by itself" {
  name = each("Bookplate of John Adams", "Wing", "ESTC", "Ref")
  said =
    each(" missing", " torn", " (blank) is missing", ", G4 missing", "-4 missing", ".4 missing")
  note = "{each("G3", "H1", "Giii")}{said}."
  expect outcome(octavo("{name}: {note}")) == outcome(octavo(note))
  expect flagged_words(octavo("{name}: H123{each(".", ";", "\n", "", ", Goff: H9.")}")) == []
  expect flagged_words(
    octavo("First edition ({name}: H123), in calf. {name} H123 calls for a map.")
  ) == []
}
