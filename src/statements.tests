// Books that are stated twice.
import ./description { Description }
import ./helpers { describe, foliated, messages, sides_of }

test "a second statement of pages is flagged exactly if its count is wrong" (last: NearlyRight) {
  (first, second) = each(
    ("104 pp.", "Calf. [8], # pp."),
    ("pp. [8], 96.", "Calf. viii, # pp."),
    ("Pagination: 104.", "Pagination: [8], #."),
  )
  expect messages(Description.read("A-F8 G4. {first} {second.replace("#", "{last}")}")).is_empty()
    == (last == 96)
}

// A # stands for a count of leaves, and an @ for twice that. The first two are lone counts.
const statement_forms = [
  "# leaves", "ff. [#]", "ff. 1-#", "ff. iv, $", "[4], $ ff.", "pp. viii, ff. $", "pp. @", "@ pp.",
]

fn stating(form: Size, leaves: Int) -> Text {
  statement_forms[form]
    .replace("#", "{leaves}")
    .replace("@", "{2 * leaves}")
    .replace("$", "{leaves - 4}")
}

test "a second statement is flagged exactly if its total differs" {
  (first, second) = (each(0..statement_forms.size), each(0..statement_forms.size))
  leaves = each(50, 52)
  text = each("# (@).", "#. @.", "#. Octavo, @; old calf.")
    .replace("#", stating(first, 52))
    .replace("@", stating(second, leaves))
  gives_way = first < 2 and second >= 2
  expect describe(text).page_labels
    == describe(if gives_way { stating(second, leaves) } else { stating(first, 52) }).page_labels
  expect messages(describe(text)).size == if leaves == 52 { 0 } else if gives_way { 2 } else { 1 }
}

test "the book's numbers come from a labeled statement, unless it's a lone count of leaves" {
  (text, sides) = each(
    ("52 leaves. pp. [8], 96.", "1, 2"),
    ("pp. 104. Foliation: [4], 48.", "1r, 1v"),
    ("ff. [4], 48. Pagination: [8], 96.", "1, 2"),
    ("Foliation: 52. pp. [8], 96.", "1, 2"),
    ("52 leaves. Foliation: [52].", "[5]r, [5]v"),
  )
  expect messages(describe(text)) == [] and sides_of(text, "A5") == sides
}

test "every later statement is checked" {
  expect messages(describe("pp. 104 (50 leaves)."))
    == ["This comes to 50 leaves, but the book is also stated as 104 pages."]
  expect messages(describe("ff. [4], 48. 52 leaves. Venice, 1550, 100 pp."))
    == ["These pages come to 100, but the book is also stated as 52 leaves."]
  expect messages(describe("{each("ff. 52", "52 leaves")}, (104 pp.).")) == []
  expect messages(describe("pp. 104. pp. vii, ff. 48, [1] p.")).size == 1
}

test "a note on pages isn't a second statement" {
  note = each("Pp. 3-4.", "Pp. 3, 5, stained.", "Stains: pp. 12.", "Publisher's catalog, 16 pp.")
  expect messages(describe("pp. 104. {note}")) == []
}

test "a second statement is checked though a note follows it" {
  second = each("ff. 50", "ff. 1-50", "ff. 40, 10")
  note = each(", lacking A1", ", with 3 plates", ", the last blank", " (G4 torn)")
  expect messages(describe("{foliated} {second}{note}."))
    == ["This comes to 50 leaves, but the book is also stated as 52 leaves."]
}
