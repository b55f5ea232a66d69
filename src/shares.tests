// Statements that fall short, as in "51 (of 52) leaves" and "102 (of 104) pp."
import ./helpers { describe, messages, missing, sides_of }

test "a share of the leaves states the whole, and asks for those that are missing" {
  text = "51 leaves (of 52, lacking the blank A1)."
  expect missing(describe(text)) == "A1" and sides_of(text, "G4") == "52r, 52v"
  expect messages(describe(text)) == []
  expect messages(describe("51 (of 52) leaves.")) == [
    `This counts 1 leaf as missing, but names 0. Say which leaf is missing, as in "lacks the blank G4".`,
  ]
  expect missing(describe("50 (of 52) leaves. Lacks A1.")) == "A1"
  expect messages(describe("50 (of 52) leaves. Lacks A1.")).size == 1
}

test "however a share is written, as many leaves have to be named as it lacks" {
  (lacking, named) = (each(0..3), each(0..3))
  share = each(
    "# (of 52) leaves",
    "# leaves (of 52)",
    "# of 52 leaves",
    "[#] (of [52]) ff.",
    "ff. # [of 52]",
    "ff. [4], @ of 48",
    "Tear to B2, # (of 52) leaves",
    "With only # (out of 52) leaves",
    "pp. viii, @ (of 48) leaves",
    "pp. 104 (# leaves of 52)",
  )
  text = share.replace("#", "{52 - lacking}").replace("@", "{48 - lacking}")
    + ["", "; lacks A1", ", A1 and G4 missing"][named]
  expect describe(text).pages?.page_count() == 104
  expect describe(text).is_missing.count(is_lost => is_lost) == named

  // A statement that counts none as missing says nothing of losses.
  expect messages(describe(text)).size == if lacking == named or lacking == 0 { 0 } else { 1 }
}

test "a share that's more than the whole is flagged, and one in a note states nothing" {
  expect messages(describe("53 (of 52) leaves."))[0].starts_with("Count the leaves that are there")
  note = each("2 of 52 leaves stained.", "Tear to 2 (of 52) leaves.", "2 leaves of 40 lines.")
  expect describe(note).pages is none and messages(describe(note)) == []
}

fn unnamed(leaves: Str) -> Text {
  "This counts {leaves} as missing, but names 0. Say which leaf is missing, as in \"lacks the blank G4\"."
}

test "pages out of a larger number state that number, and the rest have to be named" {
  expect messages(describe("102 (of 104) pp.")) == [unnamed("1 leaf")]
  named = describe("{each("102 (of 104) pp.", "pp. 102 (of 104).")} Lacks G4.")
  expect missing(named) == "G4" and named.page_labels[102..] == ["103", "104"]
  expect named.flags == []
  expect messages(describe("pp. 104 (of 112).")).sorted()
    == [wrong_total(112, "8 too many"), unnamed("4 leaves")]
  expect messages(describe("103 (of 104) pp.")).size == 1
}

// A # stands for the pages that are there, and an @ for all of them.
const page_shares = [
  "# (of @) pp.",
  "# pp. (of @).",
  "pp. # (of @).",
  "pp. # (of @ pp.).",
  "# of @ pp.",
  "pp. # of @.",
  "# [of @] pages.",
  "# (out of @) pp.",
  "# (ex @) pp.",
  "pp. 1-# (of @).",
  "Pagination: # (of @).",
  "8vo, # (of @) pp., 3 plates.",
  "With # (of @) pp.",
  "Only # (of @) pp. remain.",
  "# (of @) pp. and 3 plates.",
]

type Few = Int where 0 <= it <= 8

test "a share of pages passes just if the whole fits, and a leaf is named for every two it lacks" (
  short: Few,
  named: Few,
) {
  (whole, lead) = each((104, ""), (106, ""), (96, "viii, "), (96, "[8], "))
  form = page_shares[each(0..page_shares.size)]
  if lead != "" and form.contains("-#") { return }
  statement = form.replace("#", "{lead}{whole - short}").replace("@", "{whole}")
  described = describe(statement + if named > 0 { " Lacks B1-{named}." } else { "" })
  expect described.pages?.page_count() == if whole == 106 { 106 } else { 104 }

  // Stated pages that lack nothing describe the complete book, whatever this copy has lost.
  expect described.flags.is_empty() == (whole != 106 and (short == 2 * named or short == 0))
}

test "a share may be of any run, and may name its leaves" {
  text = each(
    "pp. vi (of viii), 96. Lacks A1.",
    "[6] (of 8), 96 pp. Lacks A1.",
    "viii, 90 (of 92) pp., [4]. Lacks A1.",
    "pp. 102 (of 104, lacking A1).",
    "102 (of 104) pp. lacking A1.",
    "51 (of 52) leaves, 102 (of 104) pp. Lacks A1.",
    "pp. 6 (of 8), ff. 48. Lacks A1.",
  )
  expect messages(describe(text)) == [] and describe(text).pages?.page_count() == 104
}

test "not every \"of\" after pages is a share of them" {
  text = each(
    "pp. 104 (of 32 lines).",
    "pp. 104 (of which 2 are blank).",
    "104 pp. of 32 lines. pp. 104.",
    "pp. 104. 2 of 4 pp. stained.",
    "pp. 104. Tear to pp. 3-4 (of 104).",
    "pp. 104, 3 (of 3) plates.",
    "pp. 104, 3 of 3 plates.",
    "pp. 104, 3 [of 3] plates.",
    "pp. 104, 1 (of 2) volumes.",
    "pp. 104, 1 of 500.",
    "pp. 104. Catalog, 14 (of 16) pp.",
  )
  expect messages(describe(text)) == [] and describe(text).pages?.page_count() == 104
}

test "a share is checked even after the pages are stated, or as a loss" {
  expect messages(describe("pp. 104. {each("With 102", "Only 102", "Lacks 2")} (of 104) pp.")).size
    == 1
}

test "\"ex\" may stand for \"of\"" {
  text = "51 (ex 52) leaves. Lacks G4."
  expect missing(describe(text)) == "G4" and sides_of(text, "G4") == "52r, 52v"
  expect describe(text).flags == []
}
