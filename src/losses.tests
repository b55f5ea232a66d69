// What a word of loss may cover is asked about, unless the wording clears it.
import ./helpers { Letters, describe, flagged_words, messages, missing, octavo, pick, unknown_word }
import ./loss_helpers { ListItems, asked, fate_of, list_of, listed_leaves, loss_sentences }

test "a leaf that a word of loss may cover is flagged" {
  note = each("The final blank G4 was cut out.", "G4 apparently lacking.")
  expect missing(octavo(note)) == "" and flagged_words(octavo(note)) == ["G4"]
}

test "no leaf that a word of loss may cover is just given a box" (items: ListItems, loss: u8) {
  list = list_of(items, [", ", " and ", ", and ", " & ", ",\n"])
  described = describe(pick(loss_sentences, loss).replace("#", list))
  for leaf in listed_leaves[..items.size] { expect fate_of(described, leaf) is not :boxed }
}

test "nor is a plate, or a leaf that has only a name" {
  (words, noun) = each(
    ("the plate facing D1", "plate"),
    ("the folding map after D8", "map"),
    ("the frontispiece", "frontispiece"),
    ("the colophon", "colophon"),
  )
  expect fate_of(describe(loss_sentences[each(0..loss_sentences.size)].replace("#", words)), noun)
    is not :boxed
}

test "nor is a signature, or a leaf with a roman number" {
  (words, leaf) = each(("signature G", "G1"), ("Giv", "G4"), ("Biiij", "B4"))
  described = describe(loss_sentences[each(0..loss_sentences.size)].replace("#", words))
  at = described.book.leaves.find_where(other => "{other.name}" == leaf) else panic("no {leaf}")
  expect described.is_missing[at]
    or described.flags.any(flag => described.quote(flag.span).contains(words))
}

// These are copied from README.md, and not from the program's lists.
const words_of_loss = [
  "lack", "lacks", "lacked", "lacking", "want", "wants", "wanted", "wanting", "missing", "without",
  "minus", "sans", "absent", "excised", "removed", "extracted", "discarded", "omitted", "stolen",
  "lost", "gone", "loss of", "complete except", "no longer present", "cut out", "cut away",
  "torn out", "torn away", "ripped out", "ripped away", "taken out", "taken away", "not present",
  "not here", "not bound", "not included", "never present", "never here", "never bound",
  "never included",
]

test "every word of loss keeps a leaf or a plate beside it from just getting a box" {
  word = words_of_loss[each(0..words_of_loss.size)]
  (thing, noun) = each(("G4", "G4"), ("the plate facing D1", "plate"))
  expect fate_of(describe("This copy {word} {thing}."), noun) is not :boxed
  if word is not "minus" | "sans" | "loss of" | "complete except" {
    expect fate_of(describe("{thing} {word}."), noun) is not :boxed
  }
}

test "a leaf that's clearly there keeps its box, whatever else is lost" {
  loss = each(
    "lacks title (A1)",
    "G4 was cut out",
    "wanting the ties",
    "corner of C3 missing",
    "spine missing",
  )
  note = each(
    "B2 torn",
    "title (B2) torn",
    "with a small tear to B2",
    "B2 lacking a corner",
    "but with the blank B2",
    "old stain on B2",
    "B2 is a cancel",
  )
  sentence = each("{loss}, {note}.", "{loss}; {note}.", "{note}; {loss}.")
  expect fate_of(describe(sentence), "B2") is :boxed
}

test "a doubt reaches past a semicolon, a line break or another note" {
  sentence = each(
    "Lacks A1; G4.",
    "Lacks A1; also the final blank G4.",
    "Lacks A1\nG4.",
    "This copy lacks\nG4 entirely.",
    "Lacks the orig. blank G4.",
    "G4 is blank; it was cut out.",
    "G4 is blank. It is no longer present.",
    "Lacks G1 with its conjugate G4.",
    "Lacks all but G4.",
    "Tear to G4, now missing.",
    "Tears to B2 and G4 was cut out.",
  )
  expect fate_of(describe(sentence), "G4") is :flagged
}

test "a loss that's clear isn't asked about" {
  sentence = each(
    "Corner of B2 was torn away.",
    "A small piece missing from the lower margin of B2.",
    "B2 torn with loss of a few letters.",
    "Tear to B2, with no loss of text.",
    "B2 (corner missing).",
    "Corners of B2 and C3 were torn away.",
    "Lacks the corner of B2, C3 torn.",
    "Lacks the ties, B2 and B3 torn.",
    "Lacks A1, worming to B2, B3 and B4.",
    "Wormed, with the loss of one letter on B2, G4 blank.",
    "G4 not missing but misbound.",
    "No plates missing, but B2 torn.",
    "Lacks the corners of B2 and B3.",
    "Name cut out of the title (A1).",
    "Tear to B2; dust sheet missing.",
    "Lacks A1; B2 with an old drawing.",
    "G4 blank, A1 missing.",
    "Gathering G (G4 missing) is loose.",
    "Lacks A1, with 12 plates and 2 maps.",
    "With frontispiece and 12 plates, A1 and G4 missing.",
    "G4 missing, 12 plates.",
    "G4 missing\n12 plates",
    "G4, usually lacking, is present.",
    "Lacks the errata slip.",
    "Lacks G4. G4 was cut out by the binder.",
  )
  expect describe(sentence).flags == []
}

test "the question names the leaf and the word, and is asked only of a leaf that the book has" {
  expect messages(describe("G4 was cut out."))
    == [`Is G4 missing? It isn't clear what "cut out" covers.`]
  expect messages(describe("G5 was cut out.")) == ["The formula has no leaf G5: G ends at G4."]
}

test "a leaf in parentheses after another that may be lost is asked about too" {
  sentence =
    each("Lacks A1 (G4).", "A1 (G4) missing.", "A1 (G4) was cut out.", "Lacks quire A (G4).")
  expect fate_of(describe(sentence), "G4") is :flagged
}

test "it isn't if it's the same leaves, or is missing too, or nothing is lost" {
  sentence = each(
    "Lacks gathering G (G1-4).",
    "Lacks G4 (gathering G).",
    "Lacks A1 (G4). Lacks G4.",
    "Tear to A1 (G4).",
  )
  expect describe(sentence).flags == []
}

test "an abbreviation doesn't hide a loss" {
  sentence = each("Lacks ff. B2-4.", "Lacks fol. B2.", "Lacks the portrait of St. Paul (B2).")
  expect fate_of(describe(sentence), "B2") is :flagged
  expect fate_of(describe("Lacks frontis. Tear to B2."), "frontis") is :missing
  expect describe("Lacks 4 pp. Tear to B2.").flags.size == 1
}

test "no word with a full stop hides the leaf that it leads to" (letters: Letters) {
  word = unknown_word(letters)
  sentence = each("Lacks #. G4.", "Lacks A1 and the #. G4.", "Lacks the #. Smith leaf (G4).")
  expect fate_of(describe(sentence.replace("#", word)), "G4") is not :boxed
}

test "a dealer's abbreviations hide no leaf or plate, whatever follows them" {
  short =
    each("f.", "ff.", "fol.", "fols.", "ll.", "lvs.", "i.e.", "viz.", "St.", "Dr.", "J.", "(?)")
  (thing, noun) = each(("G4 entirely", "G4"), ("G3-4", "G3"), ("Plate facing D1", "Plate"))
  expect fate_of(describe("Lacks A1 and {short} {thing}."), noun) is not :boxed
}

test "a sentence that ends in an abbreviation is read as it is by itself" {
  first =
    each("Lacks frontis.", "Lacks the frontis.", "Lacks 4 pp.", "Lacks 2 ff.", "With frontis.")
  second = each("Tear to B2.", "B2 torn.", "Old calf.", "Corner of B2 missing.")
  (alone, both) = (describe(first), describe("{first} {second}"))
  expect both.is_missing == alone.is_missing and both.flags == alone.flags
  expect both.pictures == alone.pictures
}

test "a loss of a group or a leaf that can't be placed is asked about" {
  sentence = each(
    "Lacks the last gathering.",
    "Lacks f. 12.",
    "Lacks the portrait.",
    "Lacks all of C.",
    "Lacks Gv.",
  )
  expect describe(sentence).flags.size == 1
}

const things_made_of_leaves = [
  "the last gathering", "the final quire", "two gatherings", "the C gathering", "the last page",
  "f. 12", "fol. 12", "ff. 12-13", "folio 12", "pg. 3-4", "the portrait", "the folding table",
  "the plan", "two charts", "the advertisements", "the ads", "the prelims", "the contents",
  "the appendix", "the imprimatur", "all of C", "Gv", "Bi",
]

test "whatever is made of leaves is asked about, in every way of losing it" {
  thing = things_made_of_leaves[each(0..things_made_of_leaves.size)]
  alone = loss_sentences.filter(loss => not loss.contains("B2"))
  expect describe(alone[each(0..alone.size)].replace("#", thing)).flags != []
  expect describe("Lacks A1 and {thing}.").flags != []
}

test "it isn't if it's only a name for the missing leaf, or is there" {
  name = each("the portrait", "the last page", "the advertisements", "the table of contents")
  sentence = each(
    "Lacks # (G4).",
    "# (G4) missing.",
    "Lacks G4 (#).",
    "Lacks G4, with a tear to #.",
    "Lacks G4, # foxed.",
    "Lacks the corner of #.",
    "Lacks G4. With #.",
  )
  expect describe(sentence.replace("#", name)).flags == []
}

type Many = Int where 2 <= it <= 40
type FewLost = Int where 1 <= it <= 3

test "every way to count missing plates gives the whole count, and asks where they belong" (
  lost: FewLost,
  more: Many,
) {
  (total, kind) = (lost + more, each("plate", "map"))
  spelled = each("{lost}", ["one", "two", "three"][lost - 1])
  numbers = ["{kind} 2", "{kind}s 1 and 3", "{kind}s I-III"][lost - 1]
  sentence = each(
    "With {total} {kind}s, {spelled} missing.",
    "With {total} engraved {kind}s by Hollar ({spelled} lacking).",
    "With {total} {kind}s, of which {spelled} are wanting.",
    "With {total} {kind}s; lacks {spelled}.",
    "With {total} {kind}s; lacks {numbers}.",
    "With {total} {kind}s, {numbers} missing.",
    "With {more} (of {total}) folding {kind}s.",
    "With {more} of {total} {kind}s.",
    "With {more} {kind}s (of {total}).",
    "Lacks {spelled} of the {total} {kind}s.",
    "{spelled} of {total} {kind}s missing.",
  )
  described = describe(sentence)
  expect described.pictures.plate_count() == total
  expect described.flags.size == 1
  expect described.flags[0].message.starts_with("Say where each missing {kind} belongs")

  placed = describe("{sentence} Lacks the {kind}s facing {listed_leaves[..lost].join(", ")}.")
  expect placed.flags == [] and placed.pictures.plate_count() == total
}

test "a share of the plates isn't always a loss" {
  sentence = each(
    "With 12 (of 12) plates.",
    "2 of the 12 plates slightly foxed.",
    "2 of the 12 plates lacking a corner.",
    "Tear to 2 of the 12 plates.",
    "With 12 plates of 20 figures.",
    "With 12 plates, one lacking a corner; plate 7 foxed.",
  )
  expect describe(sentence).flags == [] and describe(sentence).pictures.plate_count() == 12
}

test "plates that are lost by their numbers each have to be placed" {
  expect describe("Lacks plate 7. Lacks plate 9. Lacks the plate facing B1.").flags.size == 2
  expect describe("Lacks plate 7. Plate 7 missing. Lacks the plate facing B1.").flags == []
}

test "a loss among the plates that can't be counted is asked about" {
  loss = each("lacks the seventh", "lacks pl. 7", "some missing", "plate 7 was cut out")
  expect describe("With 12 plates; {loss}.").flags.size == 1
}

test "a loss of some plates in one place needs a number" {
  unclear = each("Lacks the plates after G4", "Plates after G4 missing")
  expect messages(describe("3 plates after G4. {unclear}."))
    == ["The notes place 3 plates there. Say how many are missing."]

  clear = each("Lacks the 3 plates after G4", "Lacks 2 plates after G4", "Lacks a plate after G4")
  expect describe("3 plates after G4. {clear}.").flags == []
}

test "a picture that may be the missing one under another name is asked about" {
  (there, lost) = each(
    ("Map facing B1", "Lacks the plate facing B1"),
    ("Plate facing B1", "Lacks the map facing B1"),
    ("Frontispiece", "Lacks the plate facing A1"),
    ("Frontispiece (A1)", "Lacks the frontispiece"),
    ("Frontispiece on A1", "Frontispiece wanting"),
  )
  described = describe(each("{there}. {lost}.", "{lost}. {there}."))
  expect flagged_words(described) == [there]
}

test "it isn't once both have been placed, or if both are missing" {
  sentence = each(
    "Map facing B1. Plate facing B1. Lacks the plate facing B1.",
    "Lacks the map facing B1. Lacks the plate facing B1.",
    "Frontispiece. Lacks the map facing A1.",
    "Woodcut on A1. Lacks the frontispiece.",
  )
  expect describe(sentence).flags == []
}

test "a missing leaf that's said to be there keeps its mark, and is flagged" {
  described = describe("Lacks G4. {each("G4 is present", "G4 not missing", "G4 isn't missing")}.")
  expect missing(described) == "G4" and described.flags.size == 1
}

// A # stands for what's there.
const presences = [
  "# is present.",
  "# present.",
  "# (present).",
  "# is still present, but torn.",
  "# not missing.",
  "# is not lacking.",
  "# not missing but misbound.",
  "Not lacking #.",
  "#, usually lacking, is present.",
  "# is present in this copy.",
]

test "whatever is said to be there is flagged exactly if it's also lost" {
  (there, lost, other) = each(
    ("G4", "G4", "G3"),
    ("the final blank (G4)", "gathering G", "gathering F"),
    ("G3-4", "G4", "G2"),
    ("the table of contents (A2)", "A2", "A1"),
    ("A1 and G4", "A1", "A2"),
    ("title (A1) and colophon (G4)", "A1", "A2"),
    ("pp. 103-104", "G4", "G3"),
    ("the plate facing B1", "the plate facing B1", "B1"),
    ("the frontispiece", "the frontispiece", "A1"),
  )
  sentence = presences[each(0..presences.size)].replace("#", there)
  presence = sentence[..1].upper_ascii() + sentence[1..]
  order = each("pp. 104. Lacks #. {presence}", "pp. 104. {presence} Lacks #.")
  (both, alone) = (describe(order.replace("#", lost)), describe("pp. 104. Lacks {lost}."))
  expect both.flags.size == 1 and both.is_missing == alone.is_missing
  expect both.pictures.sites.map(site => site.missing)
    == alone.pictures.sites.map(site => site.missing)
  expect describe(order.replace("#", other)).flags == []
}

test "a leaf that's said to be there may follow another note" {
  expect describe("Lacks G4. Tear to B2, G4 is present.").flags.size == 1
  expect describe("Lacks B2. Tear to B2, G4 is present.").flags == []
}

test "a missing leaf may be there in part or in other copies" {
  sentence = each(
    "The stub of G4 is present.",
    "G4 present only as a stub.",
    "G4 is present in most copies.",
    "G4 is present in the Harvard copy.",
    "G4 is rarely present.",
    "G4 is not present.",
    "G4 is no longer present.",
  )
  expect describe("Lacks G4. {sentence}").flags == []
}

test "a missing leaf that's present in facsimile is flagged only for being a facsimile" {
  expect messages(describe("Lacks G4. G4 is present in facsimile."))
    == ["G4 is called both missing and in facsimile. If the facsimile is there, say only that."]
}

// A # and an @ stand for two things that are there.
const denials = [
  "Neither # nor @ is missing.",
  "Neither # nor @ missing.",
  "Neither #, nor @, is lacking.",
  "Neither # nor @ has been cut out.",
  "Neither the index nor # nor @ are wanting, but B2 is torn.",
  "Lacks neither # nor @.",
]

test "neither and nor lose nothing, and contradict a loss of either" {
  (first, second) = each(
    ("A1", "A2"),
    ("the title (A1)", "G4 (blank)"),
    ("gathering C", "pp. 3-4"),
    ("the frontispiece", "the plate facing B1"),
  )
  sentence = "pp. 104. " + denials[each(0..denials.size)].replace("#", first).replace("@", second)
  described = describe(sentence)
  expect missing(described) == "" and described.pictures.sites.all(site => site.missing == 0)
  expect described.flags == []
  expect describe("{sentence} Lacks {each(first, second)}.").flags.size == 1
}

test "neither and nor don't hide the loss in another note" {
  start = each(
    "Neither A1 nor A2 is torn",
    "Neither ties nor clasps",
    "Neither A1 nor A2 missing",
    "Lacks neither A1 nor A2",
  )
  note = each("G4 missing", "G4 is missing", "G4 was cut out", "lacks G4")
  joint = each(", #.", "; #.", " but #.", " and #.", " - #.", " (#).", " because #.", "\n#.")
  expect fate_of(describe(start + joint.replace("#", note)), "G4") is not :boxed
}

test "an exception to them is asked about" {
  sentence = each("Lacks neither A1 nor A2 but G4.", "Neither A1 nor A2 missing, only G4.")
  expect fate_of(describe(sentence), "G4") is :flagged
}

test "neither present is a loss of both" {
  described = describe("Neither A1 nor A2 is present.")
  expect missing(described) == "A1 A2" and described.flags == []

  unknown = describe("Neither A1 nor H2 is present.")
  expect missing(unknown) == "A1"
  expect flagged_words(unknown) == ["H2"]
}

test "plates that are neither present are asked about" {
  described = describe("With 2 plates, facing B1 and C1. Neither plate is present.")
  expect flagged_words(described) == ["Neither plate is present"]
}

test "neither torn loses nothing" {
  described = describe("Neither A1 nor A2 is torn.")
  expect missing(described) == "" and described.flags == []
}

test "every leaf that neither and nor say isn't present is missing, with no flag" (
  items: ListItems,
) {
  list = list_of(items, [" nor ", " nor\n", ", nor "])
  sentence = each("Neither # nor G3 is present.", "Tear to B2, neither # nor G3 present.")
  described = describe(sentence.replace("#", list))
  expect missing(described).words().count() == items.size + 1 and described.flags == []
  expect (listed_leaves[..items.size] + ["G3"]).all(leaf => fate_of(described, leaf) is :missing)
}

// A # and an @ stand for two things that aren't there.
const absences = [
  "Neither # nor @ is present.",
  "Neither # nor @ are now present in this copy.",
  "Neither #, nor @, is present.",
  "Neither # or @ is present.",
  "Neither the index, #, nor @ is present.",
  "Neither # nor @, as usual, is present.",
  "Neither # nor @ appears to be present.",
  "Neither # nor @\nis present.",
  "Neither #\nnor @ is here.",
  "Neither # nor @ was ever bound in.",
  "Neither # nor the often lacking @ is present.",
  "Neither of # and @ is present.",
  "Old calf (neither # nor @ present).",
  "# and @, neither of which is present.",
  "# and @ are called for; neither is present.",
  "# and @ are neither present nor called for.",
  "None of #, B2 and @ is present.",
  "# and @ aren't present.",
  "# and @ are not now present.",
  "# is not present, nor is @.",
  "# isn't present. Neither is @.",
  "Lacks #, nor is @ present.",
  "B2 is present, but neither # nor @ is.",
  "B2 is present; # and @ are not.",
  "# and @ are called for. They aren't present.",
]

test "nothing that's said not to be present is just given a box" {
  sentence = absences[each(0..absences.size)]
  (first, second) = each(
    ("A1", "G4"),
    ("the title (A1)", "colored G4"),
    ("the plate facing D1", "G4"),
    ("the plates facing D1 and E1", "G4"),
    ("A1", "the plate facing D1"),
  )

  // G4 is a third plate's place in "facing D1 and E1 and G4".
  if first.contains(" and ") and sentence.contains("# and @") { return }
  described = describe(sentence.replace("#", first).replace("@", second))
  for words in ["A1", "G4", "plate"] {
    if (first + second).contains(words) { expect fate_of(described, words) is not :boxed }
  }
}

test "nor are plates that are only called plates" {
  absence = each(
    "Neither is present",
    "Neither of them is present",
    "Neither of the 2 plates present",
    "None of the plates are present",
    "No plates are present",
    "The plates aren't present",
  )
  expect describe("With 2 plates, facing B1 and C1. {absence}.").flags != []
}

test "a denial of something else takes away nothing that's present" {
  denial = each(
    "Neither A1 nor A2 is torn",
    "Neither A1 nor A2 signed",
    "Neither A1 nor A2 missing",
    "Neither plate is blank",
    "Lacks neither A1 nor A2",
    "None of the plates foxed",
    "No plates missing",
    "B2 isn't torn",
  )
  joint = each(", #.", "; #.", " but #.", " and #.", " - #.", " (#).", ". #.", "\n#.")
  sentence = denial + joint.replace("#", each("G4 is @", "G4 @"))
  described = describe(sentence.replace("@", "present"))
  other = describe(sentence.replace("@", "clean"))
  expect described.is_missing == other.is_missing and described.flags.size == other.flags.size
}

test "nor does one that only comes near the word" {
  described = describe(
    each(
      "G4, neither torn nor stained, is present.",
      "Neither A1 nor G4 of the present copy is torn.",
      "Neither A1 nor G4 here is torn.",
      "G4 is not only present but fine.",
      "No foxing is present on G4.",
      "Neither stain nor tear is present on G4.",
      "With 12 plates, no. 7 present.",
      "With the blank G4, not normally present.",
      "Neither A1 nor G4 is bound upside down.",
      "G4 is present, whether called for or not.",
    )
  )
  expect missing(described) == "" and described.flags == []
}

test "a denial of presence agrees with a loss, and loses no leaf beside it" {
  agreed = describe("Lacks A1 and G4. {each("G4 isn't present", "Neither A1 nor G4 is present")}.")
  expect agreed.flags == []
  beside = describe("Title (B2){each(",", " and")} neither A1 nor G4 is present.")
  expect missing(beside) == "A1 G4"
}

test "a leaf is asked about if another is present but it isn't" {
  described = describe("A1 is present but not G4.")
  expect missing(described) == "" and asked(described) == ["G4"] and described.flags.size == 1
  lacking = describe("Lacks A1, but not G4.")
  expect missing(lacking) == "A1" and lacking.flags == []
}

const exceptions = [
  " but not #", ", but not #", ", not #", ", though not #", " (but not #)", "; not #",
]

test "whatever is excepted from what's there is asked about, and nothing else is" {
  there = each(
    "A1 is present",
    "A1 and A2 present",
    "The blank A1 is present in this copy",
    "With the blank A1",
    "Retains A1",
    "This copy has the title (A1)",
  )
  (thing, noun) = each(
    ("G4", "G4"),
    ("the final blank (G4)", "G4"),
    ("G3 or G4", "G4"),
    ("gathering G", "gathering"),
    ("the colophon", "colophon"),
    ("the frontispiece", "frontispiece"),
    ("the plate facing D1", "plate"),
  )
  described = describe(there + exceptions[each(0..exceptions.size)].replace("#", thing) + ".")
  expect fate_of(described, noun) is :flagged and fate_of(described, "A1") is :boxed
}

test "an exception to some other note isn't asked about" {
  note = each(
    "A1 is torn",
    "With a tear to A1",
    "Foxing is present on A1",
    "A1 is present in facsimile",
    "B2 is present, but A1 is torn",
    "With 12 plates, including a map",
  )
  expect describe(note + exceptions[each(0..exceptions.size)].replace("#", "G4") + ".").flags == []
  expect describe(
    "A1 is present but not {each("blank", "a blank", "signed A1", "lacking G4")}."
  ).flags == []
}
