// Stated pages: the ways to write them, and whether they come to two for each leaf.
import ./description { Description }
import ./helpers { describe, messages }
import ./normalize

fn stated(text: Str) -> Pagination? {
  var words = normalize.tokens_of(text), flags = List<Flag>()
  found = settle(extract(edit words, edit flags), book_pages: 104).0
  expect flags == []
  found
}

fn total(text: Str) -> Int? { stated(text).map(found => found.page_count()) }

test "the usual ways to state 104 pages" {
  text = each(
    "pp. [8], 96.",
    "Octavo, pp. viii, 96, 3 plates.",
    "London, 1750, [8], 96 p. Calf.",
    "104 pp. 3 plates.",
    "Pagination: [i-ii] iii-viii [1-2] 3-94 [2]",
    "Tear to pp. 3-4. Pp. VIII + 94, [2] (advertisements).",
    "pp. [8], 94 [i.e. 96], [3] leaves of plates",
    "pp. 1–48, 51–106, 20 x 13 cm",
    "With pp. [8], 96 and 3 plates",
  )
  expect total(text) == 104
}

// A # stands for the number of pages.
const spellings = [
  "#",
  "[#]",
  "(#)",
  "[# ads]",
  "[#, blank]",
  "[# pp. publisher's ads.]",
  "(#, errata)",
  "[#, list of plates]",
]

type Written { pages: Int where 1 <= it <= 400, spelling: u8 }
type Parts = List<Written> where 1 <= it.size <= 5

test "a statement comes to the sum of its parts, however each is written" (parts: Parts) {
  list = parts
    .map(part => spellings[part.spelling % spellings.size].replace("#", "{part.pages}"))
    .join(each(", ", " + "))
  text = each("pp. #.", "Pagination: #.", "# pp.", "#pp.", "London, 1750, #pp. Calf.")
  expect total(text.replace("#", list)) == parts.sum(part => part.pages)
}

test "more ways to state 104 pages" {
  text = each(
    "[8], 96p.",
    "pp.[8]96.",
    "pp. (viii) 94 (2).",
    "pp. xii, 90 (2 ads).",
    "pp. xii, 90, [1 blank, 1 errata].",
    "xii, 90pp., [2 ads].",
    "Lacks pp. 3-4 (2). pp. 104.",
    "Pagination: pp. [8], 96.",
    "102 pp., [2] pp.",
    "pp. 104, [4 pp. of plates].",
  )
  expect total(text) == 104
}

test "what's in brackets isn't always pages" {
  aside = each("(1750)", "(52 leaves)", "(17 misnumbered 71)", "[2 folding plates]", "[20 x 13 cm]")
  expect total(each("pp. 104 {aside}.", "pp. 104, {aside}.", "104pp. {aside}.")) == 104
  expect total(each("8vo, (104 pp.)", "1750, [104pp.]", "London (1750), 104 pp.")) == 104
}

test "pages in a note aren't a statement" {
  text = each("tear to pp. 3-4", "B2 (pp. 3-4)", "pp. 3-4 torn", "16 pp. of advertisements", "p. 9")
  expect total(text) is none
}

test "each page has a label, numbered or not" {
  pages = stated("pp. [2], iii-iv, [1-2], 3-4") else panic("not found")
  expect pages.labels(99) == ["[1]", "[2]", "iii", "iv", "[1]", "[2]", "3", "4"]
  expect pages.labels(3) == ["[1]", "[2]", "iii"]
  expect pages.position_of(Number { value: 1, numerals: :arabic }) == 4
  expect pages.position_of(Number { value: 2, numerals: :roman }) is none
}

test "a run that can't be counted is flagged" {
  run = each("96-3", "iv-8", "0", "[0]", "1000000", "99999999999999999999")
  var words = normalize.tokens_of("pp. [8], {run}."), flags = List<Flag>()
  expect extract(edit words, edit flags)[0].whole.runs.size == 1
  expect flags.map(flag => flag.span) == [Span { start: 9, end: 9 + run.size }]
}

test "pages that agree with the formula aren't flagged" {
  expect messages(
    Description.read(each("A-F8 G4. Pp. [8], 96.", "[8], 96 pp. A-F8 G4", "A-F8 G4", ""))
  ) == []
}

test "each leaf needs two pages" {
  expect messages(Description.read("A-F8 G4. Pp. [8], 95."))
    == ["The stated pages come to 103, which is 1 too few for 52 leaves (104 pages)."]
  expect messages(Description.read("A-F8 G4. Pp. [8], 96, [2]."))
    == ["The stated pages come to 106, which is 2 too many for 52 leaves (104 pages)."]
}

test "pages are checked however a dealer writes them" {
  expect messages(Description.read("A-F8 G4. {each("[8], 90pp.", "pp. (8), 90.")}"))
    == ["The stated pages come to 98, which is 6 too few for 52 leaves (104 pages)."]
  expect messages(Description.read("A-F8 G4. pp. xii, 92, [2 ads]."))
    == ["The stated pages come to 106, which is 2 too many for 52 leaves (104 pages)."]
  expect messages(
    Description.read("A-F8 G4. pp. xii, 90, {each("[2 ads]", "[1, errata], [1, blank]")}.")
  ) == []

  described = Description.read("A-F8 G4. pp. (8), 96. Tear to p. 1.")
  expect described.flags == []
  expect "{described.book.leaves[described.mentions[0].extent.first_leaf()].name}" == "A5"
}

test "pages that don't come to two for each leaf aren't passed over" {
  pages = each("8vo 90 pp.", "pp. [8], 96 (i.e. 98).", "Pagination: 104. Pagination: 90.")
  expect messages(Description.read("A-F8 G4. {pages}")).size == 1
}

type NearlyRight = Int where 94 <= it <= 98

test "a statement is flagged exactly if its true count is wrong, wherever it stands" (
  last: NearlyRight,
) {
  printed = each("#", "90 [i.e. #]", "96 [i.e., #]", "96 (i.e. #)", "96 [recte #]", "96 [=#]")
  pages =
    each("pp. [8], @", "viii, @ pp", "pp. viii, @").replace("@", printed.replace("#", "{last}"))
  text =
    each("8vo @.", "Small octavo @.", "Large 12mo @; old calf.", "Folio, @.").replace("@", pages)
  expect messages(Description.read("A-F8 G4. {text}")).is_empty() == (last == 96)
}

test "an end of a range may be in brackets, or be shortened" {
  described = Description.read("Collation: A-F8 G4. pp. [i]-viii, [1]-96. Lacks pp. 93-6.")
  expect described.page_labels[7..10] == ["viii", "[1]", "2"] and described.flags == []
  expect described.is_missing == List.filled_by(52, leaf => leaf >= 50)
  expect messages(
    Description.read("Collation: A-F8 G4. {each("pp. [1]-104.", "pp. 1-[104].", "pp. [1]-\n104.")}")
  ) == []
}

test "a leaf or a loss in the label of some pages is still read" {
  expect messages(Description.read("A-F8 G4. pp. 102, [2, G5 blank]."))
    == ["The formula has no leaf G5: G ends at G4."]
  expect messages(Description.read("A-F8 G4. pp. 102, [2 ads, lacking]."))[0]
    .starts_with("Say which leaf is missing")
}

test "advertisements at the end are pages" {
  expect messages(Description.read("Collation: A-F8 G4. pp. 88, 16 ads.")) == []
  expect messages(Description.read("Collation: A-F8 G4. pp. 104, 16 ads."))
    == ["The stated pages come to 120, which is 16 too many for 52 leaves (104 pages)."]
}

test "advertisements count after \"pp.\" too, but not in the next sentence" {
  expect messages(
    Description.read("Collation: A-F8 G4. {each("88 pp., 16 ads.", "104 pp. 16 ads.")}")
  ) == []
  expect messages(Description.read("Collation: A-F8 G4. 104 pp., 16 {each("ads", "(ads)")}."))
    == ["The stated pages come to 120, which is 16 too many for 52 leaves (104 pages)."]
}

test "advertisements count alike with or without parentheses" (last: NearlyRight) {
  pages = each(
    "pp. #, 8 @.",
    "Pagination: # + viii @",
    "pp. #, 1-8 @; 3 plates.",
    "pp. #, 6 @, [2].",
    "pp. #, 8 @, 3 plates.",
    "# pp., 8 @.",
    "#pp. + viii @; 3 plates.",
    "# pp., 6 @, [2].",
  ).replace("#", "{last}")
  word = each("ads", "adverts", "advertisements")
  bare = Description.read("A-F8 G4. {pages.replace("@", word)}")
  expect bare.page_labels
    == Description.read("A-F8 G4. {pages.replace("@", "({word})")}").page_labels
  expect bare.flags.is_empty() == (last == 96)
}

test "advertisements in a note, or counted by the leaf, aren't stated pages" {
  expect messages(
    Description.read("A-F8 G4. {each("Pp. 103-4 ads. pp. 104.", "pp. 104, 2 ads leaves.")}")
  ) == []
}

fn wrong_total(pages: Int, difference: Str) -> Text {
  "The stated pages come to {pages}, which is {difference} for 52 leaves (104 pages)."
}

test "pages that go on to plates are checked" {
  expect messages(describe("viii, 90 pp. and 3 plates.")) == [wrong_total(98, "6 too few")]
  sound = describe("viii, 96 pp. and 3 plates. Tear to p. 1.")
  expect sound.flags == [] and sound.pictures.plate_count() == 3
  expect "{sound.book.leaves[sound.mentions[0].extent.first_leaf()].name}" == "A5"
}

test "pages that are added to a statement are counted" {
  added = each("[+4]", "plus [4]")
  expect messages(describe("pp. viii, 96 {added}.")) == [wrong_total(108, "4 too many")]
  sound = describe("pp. viii, 92 {added}.")
  expect sound.flags == [] and sound.page_labels[98..100] == ["91", "92"]
  plates = describe("pp. viii, 96 plus 3 plates.")
  expect plates.flags == [] and plates.pictures.plate_count() == 3
}

test "a statement is checked in full, whatever follows it" (preliminaries: Written, body: Written) {
  (roman_pages, pages) = (1 + preliminaries.pages % 40, body.pages)
  runs = each("{roman.format(roman_pages)}, {pages}", "{roman_pages + pages}")
  (rest, plates) = each(
    (" and 3 plates", 3),
    (" & 3 col. plates", 3),
    (" and [3] leaves of plates", 3),
    (" and a frontispiece", 1),
    (" and 2 folding tables, foxed", 2),
    (" and three engraved maps by Hollar", 3),
    (" plus 3 plates", 3),
    (" plus 2 (of 3) plates", 3),
    (" plus [3] engraved plates", 3),
    (" plus [3] leaves of plates", 3),
    (" lacking G4", 0),
  )
  described = describe(each("{runs} pp.{rest}.", "8vo, {runs} pp.{rest}.", "pp. {runs}{rest}."))
  expect described.pages?.page_count() == roman_pages + pages
  expect described.pictures.plate_count() == plates
}

test "pages that go on as a note still aren't a statement" {
  note = each(
    "4 pp. and 2 plates foxed",
    "Lacks the title, 4 pp. and 2 plates",
    "Pp. 3-4 and 2 plates are loose",
    "Pp. iv, 3 and 2 plates torn",
    "4 pp. lacking",
    "4 pp. lacking a corner",
    "Tear to pp. 3 and [1]",
  )
  expect total("{note}.") is none
}

test "every run is counted, however it's added" (parts: Parts) {
  var added = ""
  for part in parts {
    ways = [
      " [+#]", " (+#)", " [+ #]", " [+# ads]", " [plus #]", " plus [#]", ", plus [#]", " and [#]",
      " & [#]",
    ]
    added.add(ways[part.spelling % ways.size].replace("#", "{part.pages}"))
  }

  text = each("pp. viii, 96#.", "Pagination: viii, 96#.", "viii, 96 pp.#.", "viii, 96# pp.")
  expect total(text.replace("#", added)) == 104 + parts.sum(part => part.pages)
}

test "a statement is the same wherever its line is wrapped" {
  words = each("viii, 96 pp. [+4] and 3 plates.", "pp. viii, 96 plus [4].").split(' ').list()
  at = each(1..words.size)
  expect total(words[..at].join(" ") + "\n" + words[at..].join(" ")) == 108
}

test "what's left of a statement is counted or flagged" {
  rest = each(
    " plus 4",
    " plus 4 pp",
    " plus 4 pp. of ads",
    " plus 4 ads",
    " plus [2] leaves",
    ", 4 pp",
    ", [blank], [3]",
    ", [2+2]",
    ", [2, 2]",
    ", [2 of 4]",
    "; [4]",
    " - [4]",
    " (errata), and [4]",
  )
  expect messages(describe(each("pp. viii, 96#.", "viii, 96 pp.#.").replace("#", rest))) != []
}

test "pages that are added by \"plus\" are counted, whatever they're called" {
  expect messages(describe("pp. 104 plus 16 pp. catalog.")) == [wrong_total(120, "16 too many")]
}

// The rest is shared by the tests of this module's parts.

type Label = bare | before | after

// A run for a test to write. What it counts is worked out from the rules for labels alone.
type PlannedRun { count: Int where 1 <= it <= 24, is_leaves: Bool, is_numbered: Bool, label: Label }

type PlannedRuns = List<PlannedRun> where 1 <= it.size <= 5

fn PlannedRun.name(self, number: Int) -> Text {
  if @is_numbered { "{number}" } else { "[{number}]" }
}

fn PlannedRun.spelled(self) -> Text {
  match @label {
    :bare => @name(@count)
    :before => "{if @is_leaves { "ff." } else { "pp." }} {@name(@count)}"
    :after => "{@name(@count)} {if @is_leaves { "leaves" } else { "pp." }}"
  }
}

// It's none for a run that no label covers.
fn is_run_of_leaves(runs: [PlannedRun], at: Size) -> Bool? {
  if runs[at].label is not :bare { return runs[at].is_leaves }
  earlier = runs[..at].last_where(run => run.label is not :bare)
  if earlier is some(run) and run.label is :before { return run.is_leaves }
  later = try runs[at..].first_where(run => run.label is not :bare)
  if later.label is :after { later.is_leaves } else { none }
}
