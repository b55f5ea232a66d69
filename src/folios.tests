// Books that are counted in leaves, from the description to the checklist.
import ./checklist
import ./description { Description }
import ./helpers { collation, describe, messages, missing, noted, outcome }

// Returns the leaf's Front and Back columns.
fn sides_of(text: Str, name: Str) -> Text {
  described = describe(text)
  leaf = described.book.leaves.find_where(leaf => "{leaf.name}" == name) else panic("no {name}")
  entry = checklist.entry_for(described, leaf)
  "{entry.front}, {entry.back}"
}

test "stated leaves number both sides of each leaf" {
  text = each(
    "ff. [4], 48.",
    "[4], 48 leaves.",
    "Foliation: [4], 48.",
    "Foliation:\nff. (4), 1-48.",
    "Pagination: [4], 48 leaves.",
    "Venice, 1550, [4], 48 ff. 3 plates.",
    "Sm. fol. [4], 48ff.; old calf.",
    "Folio, Fols. [4], 46 [i.e. 48], 30 cm.",
    "With ff. [4], 48 and 3 plates.",
    "[4], 48 leaves in gothic type.",
  )
  expect messages(describe(text)) == []
  expect ["A1", "A5", "G4"].map(name => sides_of(text, name))
    == ["[1]r, [1]v", "1r, 1v", "48r, 48v"]
}

test "a roman number takes a space, and a number that isn't printed takes brackets" {
  expect sides_of("ff. XII, [1]-40.", "B2") == "x r, x v"
  expect sides_of("ff. XII, [1]-40.", "B5") == "[1]r, [1]v"
  expect sides_of("ff. [i-xii], 40.", "B2") == "[x]r, [x]v"
}

test "a wrong total is given in leaves" {
  expect messages(describe("ff. [4], 50."))
    == ["The statement comes to 54 leaves, which is 2 too many for the formula's 52."]
  expect messages(describe("60 leaves."))
    == ["The statement comes to 60 leaves, which is 8 too many for the formula's 52."]
  expect messages(describe("51 leaves. Lacks A1."))[0].ends_with("Count the missing leaves too.")
  expect messages(describe("ff. 52, 9-3."))[0].starts_with("Leaves run upward")
}

test "a count of leaves is checked wherever it stands by itself" {
  count = each(51, 52, 53)
  statement = each("# leaves", "ff. #", "fols. [#]", "# ff.", "[#] leaves", "ff.#", "ff #")
  setting = each(
    "{collation} @",
    "{collation} Octavo @; old calf.",
    "{collation} Printed at Venice by Aldus, 1550, @, the last blank.",
    "{collation} @ (A1 and G4 blank), with 3 plates.",
    "{collation} @, G4 (blank).",
    "{collation} @ with 3 plates.",
    "Collation: A-F8 G4, @",
    "Collation: A-F8 G4 (@).",
    "Collation: A-F8 G4 (lacks G4), @",
    "A8 B8 C8 D8 E8 F8, G4, @",
    "@, A-F8 G4.",
  )
  described = Description.read(setting.replace("@", statement.replace("#", "{count}")))
  expect described.book.leaves.size == 52 and described.pages?.page_count() == 2 * count
  expect described.flags.size == if count == 52 { 0 } else { 1 }
}

test "a note that counts leaves isn't a statement" {
  note = each(
    "2 leaves stained.",
    "2 ff. stained.",
    "[4] leaves of plates.",
    "[4] leaves (plates).",
    "2 leaves with small tears.",
    "2 leaves (A1, G4) missing.",
    "2 leaves, B2 and B7, stained.",
    "2 leaves B2 and B7 stained.",
    "2 leaves [B2, B7] stained.",
    "2 leaves & 3 plates foxed.",
    "1 leaf: B2 torn.",
    "Stained: 2 leaves.",
    "Stain on B2.7, 2 leaves.",
    "Tear to 2 leaves.",
    "Lacks: 2 leaves (A1, G4).",
    "Lacks A1 and G4 (2 leaves).",
    "Dedication [2 leaves].",
    "Errata, 1 leaf.",
    "1 leaf, tipped in after G4.",
  )
  expect describe(note).pages is none and messages(describe(note)) == []
}

test "a size, and the pages after one, name no leaf by its number" {
  expect messages(describe("Folio 30 cm. pp. 104. Stain on pp. 12 ff.")) == []
  expect messages(describe("{each("Folio", "Fol.", "Sm. fol.")} {each("104 pp.", "viii, 96 pp.")}"))
    == []
  expect describe("{each("Folio", "Fol.")} viii, 96 pp.").pages?.page_count() == 104
  expect describe("Pp. 12 ff.").pages is none
  expect messages(describe("pp. 104. Stain on {each("pp. 12 ff.", "p. 12 f.")} 3 plates.")) == []
}

test "one statement may mix leaves and pages" {
  (text, leaf, sides) = each(
    ("pp. viii, ff. 48.", "A4", "vii, viii"),
    ("pp. viii, ff. 48.", "A5", "1r, 1v"),
    ("[4] leaves, 96 pp.", "A5", "1, 2"),
    ("pp. 102, [1 leaf].", "G4", "[1]r, [1]v"),
    ("pp. 100, [1 blank leaf], [2].", "G4", "[1], [2]"),
    ("ff. 51, [2 pp.]", "G4", "[1], [2]"),
    ("[8] leaves, ff. 9-52, the last blank.", "G4", "52r, 52v"),
    ("Pagination: viii, ff. 48.", "A4", "vii, viii"),
    ("48 leaves, [4].", "G4", "[4]r, [4]v"),
    ("viii pp. and 48 ff.", "G4", "48r, 48v"),
    ("pp. viii, ff. 48 and 3 plates.", "G4", "48r, 48v"),
    ("[4] leaves, 88 pp., 8 ads.", "G4", "7, 8"),
    ("Foliation: [4], 96 pp.", "A1", "[1]r, [1]v"),
  )
  expect messages(describe(text)) == [] and sides_of(text, leaf) == sides
}

test "a note after the statement isn't a part of it" {
  stated = each("pp. 104", "104 pp.", "ff. 52", "52 leaves", "pp. viii, ff. 48")
  note = each(
    "[4] leaves of plates",
    "[4 leaves of plates]",
    "2 leaves stained",
    "2 leaves with tears",
    "2 leaves (B2.7) torn",
    "2 columns",
    "30 x 20 cm",
    "3 plates",
  )
  described = describe("{stated}, {note}.")
  expect described.flags == [] and described.pages?.page_count() == 104
  expect describe("pp. 104, [4] leaves of plates.").pictures.unplaced == [(:plate, 4)]
}

test "an odd number of pages before some leaves leaves a side over" {
  text = "pp. vii, ff. 48."
  expect messages(describe(text)) == [
    "The stated leaves and pages come to 103 pages, which is 1 too few for 52 leaves (104 pages).",
    "An odd number of pages comes before these leaves, so one side is left over.",
  ]
  expect sides_of(text, "A4") == "vii, ?" and sides_of(text, "A5") == "1r, 1v"
  expect messages(describe("pp. vii, ff. 48, [1] p.")).size == 1
}

// The next test writes a statement, and works out the columns from the rules for labels alone.
type Label = bare | before | after
type Written { count: Int where 1 <= it <= 24, is_leaves: Bool, is_numbered: Bool, label: Label }
type Statement = List<Written> where 1 <= it.size <= 5

fn Written.name(self, number: Int) -> Text {
  if @is_numbered { "{number}" } else { "[{number}]" }
}

fn Written.spelled(self) -> Text {
  match @label {
    :bare => @name(@count)
    :before => "{if @is_leaves { "ff." } else { "pp." }} {@name(@count)}"
    :after => "{@name(@count)} {if @is_leaves { "leaves" } else { "pp." }}"
  }
}

// It's none for a run that no label covers.
fn counts_leaves(runs: [Written], at: Size) -> Bool? {
  if runs[at].label is not :bare { return runs[at].is_leaves }
  earlier = runs[..at].last_where(run => run.label is not :bare)
  if earlier is some(run) and run.label is :before { return run.is_leaves }
  later = try runs[at..].first_where(run => run.label is not :bare)
  if later.label is :after { later.is_leaves } else { none }
}

test "each run counts what its label says, and a leaf's number is on both of its sides" (
  runs: Statement,
) {
  var parts = List<Text>(), sides = List<Text>(), total = 0, is_odd = false, has_leaves = false
  for at, run in runs {
    is_leaves = counts_leaves(runs, at) else return
    has_leaves = has_leaves or is_leaves
    parts.push(run.spelled())
    if is_leaves and sides.size % 2 == 1 {
      is_odd = true
      sides.push("?")
    }

    for number in 1..=run.count {
      name = run.name(number)
      if is_leaves { sides.extend(["{name}r", "{name}v"]) } else { sides.push(name) }
      total += if is_leaves { 2 } else { 1 }
    }
  }

  if not has_leaves { return }
  size = sides.size.ceil_div(4) * 2 + each(0, 2)
  described = Description.read("Collation: A{size}. {parts.join(", ")}.")
  expect described.page_labels == sides
  expect described.flags.is_empty() == (total == 2 * size and not is_odd)
}

// A # stands for a count of leaves, and an @ for twice that. The first two are lone counts.
const statements = [
  "# leaves", "ff. [#]", "ff. 1-#", "ff. iv, $", "[4], $ ff.", "pp. viii, ff. $", "pp. @", "@ pp.",
]

fn stating(form: Size, leaves: Int) -> Text {
  statements[form]
    .replace("#", "{leaves}")
    .replace("@", "{2 * leaves}")
    .replace("$", "{leaves - 4}")
}

test "a second statement is flagged exactly if its total differs" {
  (first, second) = (each(0..statements.size), each(0..statements.size))
  leaves = each(50, 52)
  text = each("# (@).", "#. @.", "#. Octavo, @; old calf.")
    .replace("#", stating(first, 52))
    .replace("@", stating(second, leaves))
  gives_way = first < 2 and second >= 2
  expect describe(text).page_labels
    == describe(if gives_way { stating(second, leaves) } else { stating(first, 52) }).page_labels
  expect messages(describe(text)).size == if leaves == 52 { 0 } else if gives_way { 2 } else { 1 }
}

test "the book's numbers come from a labeled statement, unless it's a lone count of leaves" {
  (text, sides) = each(
    ("52 leaves. pp. [8], 96.", "1, 2"),
    ("pp. 104. Foliation: [4], 48.", "1r, 1v"),
    ("ff. [4], 48. Pagination: [8], 96.", "1, 2"),
    ("Foliation: 52. pp. [8], 96.", "1, 2"),
    ("52 leaves. Foliation: [52].", "[5]r, [5]v"),
  )
  expect messages(describe(text)) == [] and sides_of(text, "A5") == sides
}

test "every later statement is checked" {
  expect messages(describe("pp. 104 (50 leaves)."))
    == ["This comes to 50 leaves, but the book is also stated as 104 pages."]
  expect messages(describe("ff. [4], 48. 52 leaves. Venice, 1550, 100 pp."))
    == ["These pages come to 100, but the book is also stated as 52 leaves."]
  expect messages(describe("{each("ff. 52", "52 leaves")}, (104 pp.).")) == []
  expect messages(describe("pp. 104. pp. vii, ff. 48, [1] p.")).size == 1
}

test "a note on pages isn't a second statement" {
  note = each("Pp. 3-4.", "Pp. 3, 5, stained.", "Stains: pp. 12.", "Publisher's catalog, 16 pp.")
  expect messages(describe("pp. 104. {note}")) == []
}

test "a share of the leaves states the whole, and asks for those that are missing" {
  text = "51 leaves (of 52, lacking the blank A1)."
  expect missing(describe(text)) == "A1" and sides_of(text, "G4") == "52r, 52v"
  expect messages(describe(text)) == []
  expect messages(describe("51 (of 52) leaves.")) == [
    `This counts 1 leaf as missing, but names 0. Say which leaf is missing, as in "lacks the blank G4".`,
  ]
  expect missing(describe("50 (of 52) leaves. Lacks A1.")) == "A1"
  expect messages(describe("50 (of 52) leaves. Lacks A1.")).size == 1
}

test "however a share is written, as many leaves have to be named as it lacks" {
  (lacking, named) = (each(0..3), each(0..3))
  share = each(
    "# (of 52) leaves",
    "# leaves (of 52)",
    "# of 52 leaves",
    "[#] (of [52]) ff.",
    "ff. # [of 52]",
    "ff. [4], @ of 48",
    "Tear to B2, # (of 52) leaves",
    "With only # (out of 52) leaves",
    "pp. viii, @ (of 48) leaves",
    "pp. 104 (# leaves of 52)",
  )
  text = share.replace("#", "{52 - lacking}").replace("@", "{48 - lacking}")
    + ["", "; lacks A1", ", A1 and G4 missing"][named]
  expect describe(text).pages?.page_count() == 104
  expect describe(text).is_missing.count(is_lost => is_lost) == named

  // A statement that counts none as missing says nothing of losses.
  expect messages(describe(text)).size == if lacking == named or lacking == 0 { 0 } else { 1 }
}

test "a share that's more than the whole is flagged, and one in a note states nothing" {
  expect messages(describe("53 (of 52) leaves."))[0].starts_with("Count the leaves that are there")
  note = each("2 of 52 leaves stained.", "Tear to 2 (of 52) leaves.", "2 leaves of 40 lines.")
  expect describe(note).pages is none and messages(describe(note)) == []
}

// A1 to A4 are ff. [1] to [4], B8 is f. 12, and G4 is f. 48.
const foliated = "ff. [4], 48."

test "a leaf is named by its number in losses, condition, plates and illustrations" {
  text = "{foliated} Lacks 3 leaves (ff. 12-13 and G4). Tear to fol. [3]. Plate facing f. 21. Woodcut on f. 30v."
  expect missing(describe(text)) == "B8 C1 G4" and noted(describe(text)) == "A3 E2"
  expect messages(describe(text)) == []
  expect describe(text).pictures.sites.map(site => (site.kind, site.slot))
    == [(:plate, 24), (:illustration, 67)]
  expect sides_of(text, "D1") == "21r, 21v"
}

test "a number that the book doesn't have is flagged" {
  (text, message) = each(
    ("{foliated} Tear to f. 49.", "The stated leaves have no f. 49."),
    ("{foliated} Tear to f. [5].", "The stated leaves have no f. [5]."),
    ("{foliated} Tear to p. 12.", "A page is named, but no pages are stated."),
    (
      "pp. 104. Tear to f. 12.",
      "A leaf is named by its number, but no numbered leaves are stated.",
    ),
    ("Tear to f. 12.", "A leaf is named by its number, but no numbered leaves are stated."),
    ("pp. viii, ff. 48. Tear to f. vii.", "The stated leaves have no f. vii."),
    ("pp. viii, ff. 48. Tear to p. 12.", "The stated pages have no page 12."),
    ("ff. [4], [48]. Tear to f. 12.", "The stated leaves have no f. 12."),
    ("{foliated} Tear to ff. 6-3.", "This range runs backward."),
  )
  expect messages(describe(text)) == [message]
  expect messages(describe("ff. 60. Tear to f. 53."))[1]
    == "Leaf 53 comes after the formula's last leaf."
}

test "a choice of numbers marks neither leaf" {
  text = "{foliated} Lacks f. 12 or f. 13."
  expect missing(describe(text)) == "" and messages(describe(text)).size == 1
}

test "one run of unnumbered leaves is counted from its first" {
  text = "ff. [52]. Lacks f. {each("12", "[12]")}."
  expect missing(describe(text)) == "B4" and sides_of(text, "B4") == "[12]r, [12]v"
  expect messages(describe(text)) == []
}

test "an inserted leaf is placed by its signature, and takes the next number" {
  text = "ff. 53. Leaf inserted after A8."
  expect sides_of(text, "A8+1") == "9r, 9v" and sides_of(text, "B1") == "10r, 10v"
  expect messages(describe(text)) == []
  expect missing(describe("{text} Lacks f. 9.")) == "A8+1"
  expect messages(describe("ff. 52. Leaf inserted after f. 8."))
    == [`Place it by a folded leaf, as in "inserted after B3".`]
}

test "roman numbers are apart from arabic ones, and a repeated number means the first" {
  text = "ff. [2], X, 40. Lacks fol. X. Tear to f. 10."
  expect missing(describe(text)) == "B4" and sides_of(text, "B4") == "x r, x v"
  expect noted(describe(text)) == "C6" and messages(describe(text)) == []

  expect missing(describe("ff. 40, 12. Lacks f. 3.")) == "A3"
  expect messages(describe("ff. 40, 12. Lacks f. 3."))
    == ["The book has this leaf number twice. Name the leaf by its signature instead."]
  expect noted(describe("ff. 40, 12. Tear to f. 3.")) == "A3"
  expect messages(describe("ff. 40, 12. Tear to f. 3.")) == []
}

test "a range or a list of numbers names each of its leaves" {
  (name, leaves) = each(
    ("ff. 3-6", "C3 C4 C5 C6"),
    ("fols. 3, 5 and 9", "C3 C5 D1"),
    ("leaves 12 to 14", "D4 D5 D6"),
    ("f. 12r-f. 13v", "D4 D5"),
    ("f. 12r-v", "D4"),
    ("ff. 23-4", "E7 E8"),
    ("ff. [1-2]", "A1 A2"),
    ("ff. [1]-[2] and [4]", "A1 A2 A4"),
    ("ff. XI-2", "B7 B8 C1 C2"),
    ("ff. i, v and 1", "A5 B1 C1"),
    ("2 leaves 3-4", "C3 C4"),
    ("f. 3, c. 1750", "C3"),
  )
  text = "ff. [4], xii, 36. Lacks {name}."
  expect missing(describe(text)) == leaves and messages(describe(text)) == []
}

test "a side is the front unless it's called the back" {
  (name, page) = each(
    ("f. 12", 62),
    ("f. 12r", 62),
    ("f. 12v", 63),
    ("f. 12 verso", 63),
    ("f. 12ᵛ", 63),
    ("f. x verso", 19),
    ("f. x v", 19),
    ("fol. XIIv", 23),
    ("f. xv", 28),
    ("f. [3]v", 101),
  )
  text = "ff. xx, 28, [4]. Woodcut on {name}."
  expect describe(text).pictures.sites.map(site => site.slot) == [page]
  expect messages(describe(text)) == []
}

// A # stands for a leaf, and an @ for several.
const notes = [
  "Tear to #.",
  "# browned.",
  "Lacks #.",
  "Lacks A1, # and G4.",
  "Lacks the title (#) and G4.",
  "Lacks 2 leaves (#, G4).",
  "Lacks 3 leaves (#, G4).",
  "Lacks # or G4.",
  "Lacks # to end.",
  "Lacks A1 - # torn.",
  "Lacks A1; #.",
  "Lacks A1. #.",
  "Lacks gathering C but #.",
  "Lacks #. # is present.",
  "Lacks neither G4 nor #.",
  "Neither # nor G4 is missing.",
  "# was cut out.",
  "# blank, A1 missing.",
  "G4 missing\n# blank",
  "Corner of # missing.",
  "Bookplate of John Adams: # missing.",
  "Plate facing #.",
  "Plate facing # verso.",
  "Lacks the map after #.",
  "Portrait on # facing G4.",
  "Woodcut on #. Lacks #.",
  "Tear to # affecting woodcuts.",
  "Lacks @.",
  "Lacks: @.",
  "Lacks 2 leaves, @.",
  "Lacks A1, @ and 2 plates.",
  "Lacks A1; @.",
  "Lacks the following:\nA1\n@",
  "2 leaves (@) missing.",
  "2 leaves, @, are missing.",
  "@ (missing).",
  "@, now gone.",
  "@ stained.",
  "Stained: @.",
  "Plates facing @.",
  "Plate between @.",
  "Woodcuts on @.",
]

test "a leaf's number is read as its signature is, whatever is said of it" {
  note = notes[each(0..notes.size)]
  (one, several) = each(
    ("f. ", "ff. "),
    ("fo.", "ff."),
    ("Fol. ", "Fols. "),
    ("folio ", "folios "),
    ("leaf ", "leaves "),
    ("f.\n", "ff.\n"),
  )
  joint = if note.contains("@") { each("-", " and ") } else { "" }
  by_number = note.replace("#", "{one}14").replace("@", "{several}14{joint}15")
  by_signature = note.replace("#", "C2").replace("@", "C2{joint}3")
  expect outcome(describe("{foliated} {by_number}"))
    == outcome(describe("{foliated} {by_signature}"))
}

test "a number that the book doesn't have is flagged, however it's written and whatever is said" {
  note = notes[each(0..notes.size)]
  label = each("f. ", "fol. ", "leaf ")
  number = each("49", "0", "XII", "[9]", "99v", "99999999999999999999", "47-49")
  described =
    describe("{foliated} {note.replace("#", label + number).replace("@", label + number)}")
  expect described.flags.any(flag => described.quote(flag.span).contains(label + number))
}

test "so is one that no book could have" {
  expect messages(describe("{foliated} Tear to fol. {each("CDX", "12bis")}."))
    == ["The book has no leaf or page with that number."]
}

test "a format, a size, a count, a citation or a signature isn't a leaf's number" {
  prose = each(
    "Folio 30 cm.",
    "Small folio 30.5 x 20 cm.",
    "In folio 12 in.",
    "Fol. 2 vols.",
    "Folio 12 engraved plates.",
    "Folio. 3 wormholes.",
    "Folio 1550, old calf.",
    "Folio c. 1550.",
    "Bookplate of F. X. Kraus.",
    "Goff F. 123.",
    "All the leaves I saw are clean.",
    "Last leaf 2 cm short.",
    "Some foxing to leaves\n12 plates",
  )
  expect describe("{foliated} {prose}").places == []
  expect messages(describe("{foliated} {prose}")) == []

  signed =
    each("f3", "ff3", "sig. f 3", "leaf ff 3", "gathering f. 3 plates", "quires e and f. 2 holes")
  described = Description.read("Collation: a-ff4. ff. 116. Tear to {signed}.")
  expect described.flags == [] and described.places.all(place => place.unit() is none)
  expect not described.places.is_empty()
}

test "a leaf's number and its signature have to agree" {
  sound = each(
    "Lacks B8 (f. 12).",
    "Lacks f. 12 (B8).",
    "Lacks B8 and C1 (ff. 12-13).",
    "Lacks B2.7 (ff. 6, 11).",
    "Tear to f. 12 (gathering B).",
  )
  expect messages(describe("{foliated} {sound}")) == []
  expect messages(
    describe("{foliated} {each("Tear to", "Lacks")} {each("B2 (f. 12)", "f. 12 (B2)")}.")
  ) == ["The number and the signature disagree: by its number, this is B8."]
  expect messages(describe("{foliated} Lacks C1 (ff. 12-13)."))[0].starts_with("Is B8-C1 missing?")
  expect messages(describe("pp. viii, ff. 48. Tear to f. 1 (p. vii)."))
    == ["The page and the leaf disagree: those pages are on A4."]
}

test "a note that comes before the statement isn't taken for it" {
  note = each(
    "ff. 1—4 missing.",
    "ff. 12 & 13 missing.",
    "ff. 12, 13v stained.",
    "ff. 3, 5, 9 stained.",
    "Ff. 3-6 (stained).",
    "Lacks 2 leaves: ff. 1-2.",
  )
  expect messages(describe("{note} {foliated}")) == []
  expect sides_of("{note} {foliated}", "G4") == "48r, 48v"
}

test "a loss that's counted in ff. is asked about" {
  expect messages(describe("{foliated} {each("Lacks 2 ff.", "2 ff. missing.")}")).size == 1
}

test "a second statement is checked though a note follows it" {
  second = each("ff. 50", "ff. 1-50", "ff. 40, 10")
  note = each(", lacking A1", ", with 3 plates", ", the last blank", " (G4 torn)")
  expect messages(describe("{foliated} {second}{note}."))
    == ["This comes to 50 leaves, but the book is also stated as 52 leaves."]
}

test "a total of leaves isn't added to the pages that follow it" {
  described = Description.read(
    "8°: A-F8 G4 [$4 signed]; 52 leaves, pp. [8] 1-96. Lacks pp. 11-12. Plate facing p. 40."
  )
  expect described.flags == [] and described.is_missing.count(is_lost => is_lost) == 1
  b2 = checklist.entry_for(described, 9)
  expect ("{b2.name}", b2.front, b2.back, b2.is_missing) == ("B2", "11", "12", true)

  // C8 is the 24th leaf.
  expect described.pictures.sites.map(site => (site.kind, site.slot)) == [(:plate, 24)]
}

test "nor to the numbered leaves, nor to the pages before it" {
  lacking = "{each("52", "51 (of 52)")} leaves, ff. [4], 48. Lacks f. 12."
  expect missing(describe(lacking)) == "B8" and messages(describe(lacking)) == []
  paged = each("52 leaves, 104 pp.", "104 pp., 52 leaves.")
  expect sides_of(paged, "A1") == "1, 2" and messages(describe(paged)) == []
}

test "a total of leaves has to agree with the rest, which numbers the book" {
  expect sides_of(each("50 leaves, pp. [8], 96.", "52 leaves, pp. [8], 94."), "A5") == "1, 2"
  expect messages(describe("50 leaves, pp. [8], 96."))
    == ["This comes to 50 leaves, but the book is also stated as 104 pages."]
  expect messages(describe("52 leaves, pp. [8], 94.")) == [
    "This comes to 52 leaves, but the book is also stated as 102 pages.",
    "The stated pages come to 102, which is 2 too few for 52 leaves (104 pages).",
  ]
}

test "a count of leaves is one of the runs unless it and the rest are each over half the book" {
  (text, leaf) = each(
    ("2 leaves, 100 pp.", "A3"),
    ("26 leaves, 52 pp.", "D3"),
    ("27 leaves, 54 pp. 2 leaves inserted after G4.", "D4"),
  )
  expect sides_of(text, leaf) == "1, 2" and messages(describe(text)) == []
  expect messages(describe("[4], 52 leaves."))
    == ["The statement comes to 56 leaves, which is 4 too many for the formula's 52."]
  expect messages(describe("52 leaves, [2] pp.")) == [
    "The stated leaves and pages come to 106 pages, which is 2 too many for 52 leaves (104 pages).",
  ]
}

// What the statements decide: each page's label, the leaves that are missing and the flags.
fn verdict(text: Str) -> (List<Text>, List<Bool>, List<Text>) {
  described = Description.read(text)
  (described.page_labels, described.is_missing, messages(described))
}

fn has_count_over_half(runs: Statement, leaves: Int) -> Bool {
  runs.size > 1 and [runs[0], runs[runs.size - 1]].any(run => {
    run.is_leaves and run.label is not :bare and 2 * run.count > leaves
  })
}

type LoneCount = Int where 2 <= it <= 60

test "a lone count is parted as by a semicolon just if it and the rest are each over half" (
  runs: Statement,
  count: LoneCount,
) {
  var rest_pages = 0
  for at, run in runs {
    is_leaves = counts_leaves(runs, at) else return
    rest_pages += if is_leaves { 2 * run.count } else { run.count }
  }

  // A part is over half the book if it has more pages than the book has leaves.
  smaller = min(2 * count, rest_pages)
  leaves = max(each(smaller - 1, smaller, count, count + rest_pages / 2), 3)
  formula = "Collation: A{leaves - 2}. 2 leaves inserted after A1."

  lone = each("{count} leaves", "[{count}] leaves", "{count - 1} (of {count}) leaves")
  rest = runs.map(run => run.spelled()).join(", ")
  text = each("{formula} {lone}# @. Lacks A1.", "{formula} @# {lone}. Lacks A1.")
  joined = text.replace("#", ",").replace("@", rest)
  described = Description.read(joined)
  if smaller <= leaves {
    is_whole = described.pages?.page_count() == 2 * count + rest_pages and described.restated == []
    may_part_another = has_count_over_half(runs, leaves) and 2 * count + rest_pages > 2 * leaves
    expect is_whole or may_part_another
  } else if has_count_over_half(runs, leaves) {
    // The rule doesn't say which of two such counts is parted.
    expect described.restated != []
  } else {
    // With no leaves beside them, runs of pages are one statement only if they share a label.
    is_paged = every at in 0..runs.size { counts_leaves(runs, at) == false }
    alone = if is_paged { "pp. " + runs.map(run => run.name(run.count)).join(", ") } else { rest }
    expect verdict(joined) == verdict(text.replace("#", ";").replace("@", alone))
  }
}

test "no way to give the total beside its numbering counts the book twice" {
  total = each("52 leaves", "[52] leaves", "51 (of 52) leaves", "51 leaves (of 52)", "ff. 52")
  numbering = each(
    "pp. [8], 96",
    "104 pp.",
    "ff. [4], 48",
    "ff. [4], 47 (of 48)",
    "ff. [52]",
    "pp. viii, ff. 48",
    "pp. 102, [1 leaf]",
    "ff. 51, [1 leaf]",
  )
  text = each("#@ $", "$@ #", "Pagination: #@ $", "#@ $@ 52 leaves", "pp. 104. Foliation: #@ $")
    .replace("#", total)
    .replace("$", numbering)
  (joined, parted) = (text.replace("@", ","), text.replace("@", ";"))
  expect verdict("{collation} {joined}. Lacks A1.") == verdict("{collation} {parted}. Lacks A1.")
  expect messages(describe("{joined}. Lacks A1.")) == []
}

test "a total's label doesn't turn the ads before it into leaves" {
  text = "88 pp., 16 ads, 52 leaves."
  expect sides_of(text, "G4") == "15, 16" and messages(describe(text)) == []
}

test "a note in the sentence before doesn't hide a total of leaves" {
  expect messages(describe("Title stained. 50 leaves, ff. 1-52."))
    == ["This comes to 50 leaves, but the book is also stated as 52 leaves."]
}

test "a range of leaves begins at f. 1 unless all of it is in brackets" {
  expect missing(describe("{foliated} Lacks ff. [1]-4.")) == "A5 A6 A7 A8"
  expect missing(describe("{foliated} Lacks ff. [1-4].")) == "A1 A2 A3 A4"
}
