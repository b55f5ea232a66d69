// What a word of loss may cover is asked about, unless the wording clears it.
import ./helpers {
  Letters, describe, flagged_words, messages, missing, octavo, paged, pick, unknown_word,
}
import ./loss_helpers { ListItems, fate_of, list_of, listed_leaves, loss_sentences }

test "a leaf that a word of loss may cover is flagged" {
  note = each("The final blank G4 was cut out.", "G4 apparently lacking.")
  expect missing(octavo(note)) == "" and flagged_words(octavo(note)) == ["G4"]
}

test "no leaf that a word of loss may cover is just given a box" (items: ListItems, loss: u8) {
  list = list_of(items, [", ", " and ", ", and ", " & ", ",\n"])
  described = describe(pick(loss_sentences, loss).replace("#", list))
  for leaf in listed_leaves[..items.size] { expect fate_of(described, leaf) is not :boxed }
}

test "nor is a plate, or a leaf that has only a name" {
  (words, noun) = each(
    ("the plate facing D1", "plate"),
    ("the folding map after D8", "map"),
    ("the frontispiece", "frontispiece"),
    ("the colophon", "colophon"),
  )
  expect fate_of(describe(loss_sentences[each(0..loss_sentences.size)].replace("#", words)), noun)
    is not :boxed
}

test "nor is a signature, or a leaf with a roman number" {
  (words, leaf) = each(("signature G", "G1"), ("Giv", "G4"), ("Biiij", "B4"))
  described = describe(loss_sentences[each(0..loss_sentences.size)].replace("#", words))
  at = described.book.leaves.find_where(other => "{other.name}" == leaf) else panic("no {leaf}")
  expect described.is_missing[at]
    or described.flags.any(flag => described.quote(flag.span).contains(words))
}

// These are copied from README.md, and not from the program's lists.
const words_of_loss = [
  "lack", "lacks", "lacked", "lacking", "want", "wants", "wanted", "wanting", "missing", "without",
  "minus", "sans", "absent", "excised", "removed", "extracted", "discarded", "omitted", "stolen",
  "lost", "gone", "loss of", "complete except", "no longer present", "cut out", "cut away",
  "torn out", "torn away", "ripped out", "ripped away", "taken out", "taken away", "not present",
  "not here", "not bound", "not included", "never present", "never here", "never bound",
  "never included",
]

test "every word of loss keeps a leaf or a plate beside it from just getting a box" {
  word = words_of_loss[each(0..words_of_loss.size)]
  (thing, noun) = each(("G4", "G4"), ("the plate facing D1", "plate"))
  expect fate_of(describe("This copy {word} {thing}."), noun) is not :boxed
  if word is not "minus" | "sans" | "loss of" | "complete except" {
    expect fate_of(describe("{thing} {word}."), noun) is not :boxed
  }
}

test "a leaf that's clearly there keeps its box, whatever else is lost" {
  loss = each(
    "lacks title (A1)",
    "G4 was cut out",
    "wanting the ties",
    "corner of C3 missing",
    "spine missing",
  )
  note = each(
    "B2 torn",
    "title (B2) torn",
    "with a small tear to B2",
    "B2 lacking a corner",
    "but with the blank B2",
    "old stain on B2",
    "B2 is a cancel",
  )
  sentence = each("{loss}, {note}.", "{loss}; {note}.", "{note}; {loss}.")
  expect fate_of(describe(sentence), "B2") is :boxed
}

test "a doubt reaches past a semicolon, a line break or another note" {
  sentence = each(
    "Lacks A1; G4.",
    "Lacks A1; also the final blank G4.",
    "Lacks A1\nG4.",
    "This copy lacks\nG4 entirely.",
    "Lacks the orig. blank G4.",
    "G4 is blank; it was cut out.",
    "G4 is blank. It is no longer present.",
    "Lacks G1 with its conjugate G4.",
    "Lacks all but G4.",
    "Tear to G4, now missing.",
    "Tears to B2 and G4 was cut out.",
  )
  expect fate_of(describe(sentence), "G4") is :flagged
}

test "a loss that's clear isn't asked about" {
  sentence = each(
    "Corner of B2 was torn away.",
    "A small piece missing from the lower margin of B2.",
    "B2 torn with loss of a few letters.",
    "Tear to B2, with no loss of text.",
    "B2 (corner missing).",
    "Corners of B2 and C3 were torn away.",
    "Lacks the corner of B2, C3 torn.",
    "Lacks the ties, B2 and B3 torn.",
    "Lacks A1, worming to B2, B3 and B4.",
    "Wormed, with the loss of one letter on B2, G4 blank.",
    "G4 not missing but misbound.",
    "No plates missing, but B2 torn.",
    "Lacks the corners of B2 and B3.",
    "Name cut out of the title (A1).",
    "Tear to B2; dust sheet missing.",
    "Lacks A1; B2 with an old drawing.",
    "G4 blank, A1 missing.",
    "Gathering G (G4 missing) is loose.",
    "Lacks A1, with 12 plates and 2 maps.",
    "With frontispiece and 12 plates, A1 and G4 missing.",
    "G4 missing, 12 plates.",
    "G4 missing\n12 plates",
    "G4, usually lacking, is present.",
    "Lacks the errata slip.",
    "Lacks G4. G4 was cut out by the binder.",
  )
  expect describe(sentence).flags == []
}

test "the question names the leaf and the word, and is asked only of a leaf that the book has" {
  expect messages(describe("G4 was cut out."))
    == [`Is G4 missing? It isn't clear what "cut out" covers.`]
  expect messages(describe("G5 was cut out.")) == ["The formula has no leaf G5: G ends at G4."]
}

test "a leaf in parentheses after another that may be lost is asked about too" {
  sentence =
    each("Lacks A1 (G4).", "A1 (G4) missing.", "A1 (G4) was cut out.", "Lacks quire A (G4).")
  expect fate_of(describe(sentence), "G4") is :flagged
}

test "it isn't if it's the same leaves, or is missing too, or nothing is lost" {
  sentence = each(
    "Lacks gathering G (G1-4).",
    "Lacks G4 (gathering G).",
    "Lacks A1 (G4). Lacks G4.",
    "Tear to A1 (G4).",
  )
  expect describe(sentence).flags == []
}

test "an abbreviation doesn't hide a loss" {
  sentence = each("Lacks ff. B2-4.", "Lacks fol. B2.", "Lacks the portrait of St. Paul (B2).")
  expect fate_of(describe(sentence), "B2") is :flagged
  expect fate_of(describe("Lacks frontis. Tear to B2."), "frontis") is :missing
  expect describe("Lacks 4 pp. Tear to B2.").flags.size == 1
}

test "no word with a full stop hides the leaf that it leads to" (letters: Letters) {
  word = unknown_word(letters)
  sentence = each("Lacks #. G4.", "Lacks A1 and the #. G4.", "Lacks the #. Smith leaf (G4).")
  expect fate_of(describe(sentence.replace("#", word)), "G4") is not :boxed
}

test "a dealer's abbreviations hide no leaf or plate, whatever follows them" {
  short =
    each("f.", "ff.", "fol.", "fols.", "ll.", "lvs.", "i.e.", "viz.", "St.", "Dr.", "J.", "(?)")
  (thing, noun) = each(("G4 entirely", "G4"), ("G3-4", "G3"), ("Plate facing D1", "Plate"))
  expect fate_of(describe("Lacks A1 and {short} {thing}."), noun) is not :boxed
}

test "a sentence that ends in an abbreviation is read as it is by itself" {
  first =
    each("Lacks frontis.", "Lacks the frontis.", "Lacks 4 pp.", "Lacks 2 ff.", "With frontis.")
  second = each("Tear to B2.", "B2 torn.", "Old calf.", "Corner of B2 missing.")
  (alone, both) = (describe(first), describe("{first} {second}"))
  expect both.is_missing == alone.is_missing and both.flags == alone.flags
  expect both.pictures == alone.pictures
}

test "a loss of a group or a leaf that can't be placed is asked about" {
  sentence = each(
    "Lacks the last gathering.",
    "Lacks f. 12.",
    "Lacks the portrait.",
    "Lacks all of C.",
    "Lacks Gv.",
  )
  expect describe(sentence).flags.size == 1
}

const things_made_of_leaves = [
  "the last gathering", "the final quire", "two gatherings", "the C gathering", "the last page",
  "f. 12", "fol. 12", "ff. 12-13", "folio 12", "pg. 3-4", "the portrait", "the folding table",
  "the plan", "two charts", "the advertisements", "the ads", "the prelims", "the contents",
  "the appendix", "the imprimatur", "all of C", "Gv", "Bi",
]

test "whatever is made of leaves is asked about, in every way of losing it" {
  thing = things_made_of_leaves[each(0..things_made_of_leaves.size)]
  alone = loss_sentences.filter(loss => not loss.contains("B2"))
  expect describe(alone[each(0..alone.size)].replace("#", thing)).flags != []
  expect describe("Lacks A1 and {thing}.").flags != []
}

test "it isn't if it's only a name for the missing leaf, or is there" {
  name = each("the portrait", "the last page", "the advertisements", "the table of contents")
  sentence = each(
    "Lacks # (G4).",
    "# (G4) missing.",
    "Lacks G4 (#).",
    "Lacks G4, with a tear to #.",
    "Lacks G4, # foxed.",
    "Lacks the corner of #.",
    "Lacks G4. With #.",
  )
  expect describe(sentence.replace("#", name)).flags == []
}

test "a leaf that's often missing may be there, but one that's commonly missing is asked about" {
  often = paged("With the blank A1, often missing.")
  expect missing(often) == "" and often.flags == []

  commonly = paged("With the blank A1, commonly missing.")
  expect missing(commonly) == ""
  expect messages(commonly) == [`Is A1 missing? It isn't clear what "missing" covers.`]
}
