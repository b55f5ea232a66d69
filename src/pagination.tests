import ./helpers { describe, messages, missing }

fn stated(text: Str) -> Pagination? {
  var words = Tokens.new(text), flags = List<Flag>()
  found = settle(extract(edit words, edit flags), book_pages: 104).0
  expect flags == []
  found
}

fn total(text: Str) -> Int? { stated(text).map(found => found.page_count()) }

test "the usual ways to state 104 pages" {
  text = each(
    "pp. [8], 96.",
    "Octavo, pp. viii, 96, 3 plates.",
    "London, 1750, [8], 96 p. Calf.",
    "104 pp. 3 plates.",
    "Pagination: [i-ii] iii-viii [1-2] 3-94 [2]",
    "Tear to pp. 3-4. Pp. VIII + 94, [2] (advertisements).",
    "pp. [8], 94 [i.e. 96], [3] leaves of plates",
    "pp. 1–48, 51–106, 20 x 13 cm",
    "With pp. [8], 96 and 3 plates",
  )
  expect total(text) == 104
}

// A # stands for the number of pages.
const spellings = [
  "#",
  "[#]",
  "(#)",
  "[# ads]",
  "[#, blank]",
  "[# pp. publisher's ads.]",
  "(#, errata)",
  "[#, list of plates]",
]

type Written { pages: Int where 1 <= it <= 400, spelling: u8 }
type Parts = List<Written> where 1 <= it.size <= 5

test "a statement comes to the sum of its parts, however each is written" (parts: Parts) {
  list = parts
    .map(part => spellings[part.spelling % spellings.size].replace("#", "{part.pages}"))
    .join(each(", ", " + "))
  text = each("pp. #.", "Pagination: #.", "# pp.", "#pp.", "London, 1750, #pp. Calf.")
  expect total(text.replace("#", list)) == parts.sum(part => part.pages)
}

test "more ways to state 104 pages" {
  text = each(
    "[8], 96p.",
    "pp.[8]96.",
    "pp. (viii) 94 (2).",
    "pp. xii, 90 (2 ads).",
    "pp. xii, 90, [1 blank, 1 errata].",
    "xii, 90pp., [2 ads].",
    "Lacks pp. 3-4 (2). pp. 104.",
    "Pagination: pp. [8], 96.",
    "102 pp., [2] pp.",
    "pp. 104, [4 pp. of plates].",
  )
  expect total(text) == 104
}

test "what's in brackets isn't always pages" {
  aside = each("(1750)", "(52 leaves)", "(17 misnumbered 71)", "[2 folding plates]", "[20 x 13 cm]")
  expect total(each("pp. 104 {aside}.", "pp. 104, {aside}.", "104pp. {aside}.")) == 104
  expect total(each("8vo, (104 pp.)", "1750, [104pp.]", "London (1750), 104 pp.")) == 104
}

test "pages in a note aren't a statement" {
  text = each("tear to pp. 3-4", "B2 (pp. 3-4)", "pp. 3-4 torn", "16 pp. of advertisements", "p. 9")
  expect total(text) is none
}

test "each page has a label, numbered or not" {
  pages = stated("pp. [2], iii-iv, [1-2], 3-4") else panic("not found")
  expect pages.labels(99) == ["[1]", "[2]", "iii", "iv", "[1]", "[2]", "3", "4"]
  expect pages.labels(3) == ["[1]", "[2]", "iii"]
  expect pages.position_of(Number { value: 1, numerals: :arabic }) == 4
  expect pages.position_of(Number { value: 2, numerals: :roman }) is none
}

test "a run that can't be counted is flagged" {
  run = each("96-3", "iv-8", "0", "[0]", "1000000", "99999999999999999999")
  var words = Tokens.new("pp. [8], {run}."), flags = List<Flag>()
  expect extract(edit words, edit flags)[0].whole.runs.size == 1
  expect flags.map(flag => flag.span) == [Span { start: 9, end: 9 + run.size }]
}

fn wrong_total(pages: Int, difference: Str) -> Text {
  "The stated pages come to {pages}, which is {difference} for 52 leaves (104 pages)."
}

test "pages that go on to plates are checked" {
  expect messages(describe("viii, 90 pp. and 3 plates.")) == [wrong_total(98, "6 too few")]
  sound = describe("viii, 96 pp. and 3 plates. Tear to p. 1.")
  expect sound.flags == [] and sound.pictures.plate_count() == 3
  expect "{sound.book.leaves[sound.mentions[0].extent.first_leaf()].name}" == "A5"
}

test "pages that are added to a statement are counted" {
  added = each("[+4]", "plus [4]")
  expect messages(describe("pp. viii, 96 {added}.")) == [wrong_total(108, "4 too many")]
  sound = describe("pp. viii, 92 {added}.")
  expect sound.flags == [] and sound.page_labels[98..100] == ["91", "92"]
  plates = describe("pp. viii, 96 plus 3 plates.")
  expect plates.flags == [] and plates.pictures.plate_count() == 3
}

test "a statement is checked in full, whatever follows it" (preliminaries: Written, body: Written) {
  (roman_pages, pages) = (1 + preliminaries.pages % 40, body.pages)
  runs = each("{roman.format(roman_pages)}, {pages}", "{roman_pages + pages}")
  (rest, plates) = each(
    (" and 3 plates", 3),
    (" & 3 col. plates", 3),
    (" and [3] leaves of plates", 3),
    (" and a frontispiece", 1),
    (" and 2 folding tables, foxed", 2),
    (" and three engraved maps by Hollar", 3),
    (" plus 3 plates", 3),
    (" plus 2 (of 3) plates", 3),
    (" plus [3] engraved plates", 3),
    (" plus [3] leaves of plates", 3),
    (" lacking G4", 0),
  )
  described = describe(each("{runs} pp.{rest}.", "8vo, {runs} pp.{rest}.", "pp. {runs}{rest}."))
  expect described.pages?.page_count() == roman_pages + pages
  expect described.pictures.plate_count() == plates
}

test "pages that go on as a note still aren't a statement" {
  note = each(
    "4 pp. and 2 plates foxed",
    "Lacks the title, 4 pp. and 2 plates",
    "Pp. 3-4 and 2 plates are loose",
    "Pp. iv, 3 and 2 plates torn",
    "4 pp. lacking",
    "4 pp. lacking a corner",
    "Tear to pp. 3 and [1]",
  )
  expect total("{note}.") is none
}

test "every run is counted, however it's added" (parts: Parts) {
  var added = ""
  for part in parts {
    ways = [
      " [+#]", " (+#)", " [+ #]", " [+# ads]", " [plus #]", " plus [#]", ", plus [#]", " and [#]",
      " & [#]",
    ]
    added.add(ways[part.spelling % ways.size].replace("#", "{part.pages}"))
  }

  text = each("pp. viii, 96#.", "Pagination: viii, 96#.", "viii, 96 pp.#.", "viii, 96# pp.")
  expect total(text.replace("#", added)) == 104 + parts.sum(part => part.pages)
}

test "a statement is the same wherever its line is wrapped" {
  words = each("viii, 96 pp. [+4] and 3 plates.", "pp. viii, 96 plus [4].").split(' ').list()
  at = each(1..words.size)
  expect total(words[..at].join(" ") + "\n" + words[at..].join(" ")) == 108
}

test "what's left of a statement is counted or flagged" {
  rest = each(
    " plus 4",
    " plus 4 pp",
    " plus 4 pp. of ads",
    " plus 4 ads",
    " plus [2] leaves",
    ", 4 pp",
    ", [blank], [3]",
    ", [2+2]",
    ", [2, 2]",
    ", [2 of 4]",
    "; [4]",
    " - [4]",
    " (errata), and [4]",
  )
  expect messages(describe(each("pp. viii, 96#.", "viii, 96 pp.#.").replace("#", rest))) != []
}

fn unnamed(leaves: Str) -> Text {
  "This counts {leaves} as missing, but names 0. Say which leaf is missing, as in \"lacks the blank G4\"."
}

test "pages out of a larger number state that number, and the rest have to be named" {
  expect messages(describe("102 (of 104) pp.")) == [unnamed("1 leaf")]
  named = describe("{each("102 (of 104) pp.", "pp. 102 (of 104).")} Lacks G4.")
  expect missing(named) == "G4" and named.page_labels[102..] == ["103", "104"]
  expect named.flags == []
  expect messages(describe("pp. 104 (of 112).")).sorted()
    == [wrong_total(112, "8 too many"), unnamed("4 leaves")]
  expect messages(describe("103 (of 104) pp.")).size == 1
}

// A # stands for the pages that are there, and an @ for all of them.
const page_shares = [
  "# (of @) pp.",
  "# pp. (of @).",
  "pp. # (of @).",
  "pp. # (of @ pp.).",
  "# of @ pp.",
  "pp. # of @.",
  "# [of @] pages.",
  "# (out of @) pp.",
  "# (ex @) pp.",
  "pp. 1-# (of @).",
  "Pagination: # (of @).",
  "8vo, # (of @) pp., 3 plates.",
  "With # (of @) pp.",
  "Only # (of @) pp. remain.",
  "# (of @) pp. and 3 plates.",
]

type Few = Int where 0 <= it <= 8

test "a share of pages passes just if the whole fits, and a leaf is named for every two it lacks" (
  short: Few,
  named: Few,
) {
  (whole, lead) = each((104, ""), (106, ""), (96, "viii, "), (96, "[8], "))
  form = page_shares[each(0..page_shares.size)]
  if lead != "" and form.contains("-#") { return }
  statement = form.replace("#", "{lead}{whole - short}").replace("@", "{whole}")
  described = describe(statement + if named > 0 { " Lacks B1-{named}." } else { "" })
  expect described.pages?.page_count() == if whole == 106 { 106 } else { 104 }

  // Stated pages that lack nothing describe the complete book, whatever this copy has lost.
  expect described.flags.is_empty() == (whole != 106 and (short == 2 * named or short == 0))
}

test "a share may be of any run, and may name its leaves" {
  text = each(
    "pp. vi (of viii), 96. Lacks A1.",
    "[6] (of 8), 96 pp. Lacks A1.",
    "viii, 90 (of 92) pp., [4]. Lacks A1.",
    "pp. 102 (of 104, lacking A1).",
    "102 (of 104) pp. lacking A1.",
    "51 (of 52) leaves, 102 (of 104) pp. Lacks A1.",
    "pp. 6 (of 8), ff. 48. Lacks A1.",
  )
  expect messages(describe(text)) == [] and describe(text).pages?.page_count() == 104
}

test "not every \"of\" after pages is a share of them" {
  text = each(
    "pp. 104 (of 32 lines).",
    "pp. 104 (of which 2 are blank).",
    "104 pp. of 32 lines. pp. 104.",
    "pp. 104. 2 of 4 pp. stained.",
    "pp. 104. Tear to pp. 3-4 (of 104).",
    "pp. 104, 3 (of 3) plates.",
    "pp. 104, 3 of 3 plates.",
    "pp. 104, 3 [of 3] plates.",
    "pp. 104, 1 (of 2) volumes.",
    "pp. 104, 1 of 500.",
    "pp. 104. Catalog, 14 (of 16) pp.",
  )
  expect messages(describe(text)) == [] and describe(text).pages?.page_count() == 104
}

test "a share is checked even after the pages are stated, or as a loss" {
  expect messages(describe("pp. 104. {each("With 102", "Only 102", "Lacks 2")} (of 104) pp.")).size
    == 1
}
