// Changes that are written in the parentheses of a second series.
import ./description { Description }
import ./helpers { messages }

// Each leaf's row up to its notes, as "MISSING A8 15 16" is.
fn leaf_rows(formula: Str) -> List<Text> {
  described = Description.read("Collation: {formula}")
  expect described.flags == []
  List.filled_by(described.book.leaves.size, at => {
    mark = if described.is_missing[at] { "MISSING " } else { "" }
    pages = "{described.page_label(2 * at)} {described.page_label(2 * at + 1)}"
    "{mark}{described.book.leaves[at].name} {pages}"
  })
}

fn missing_rows(formula: Str) -> List<Text> {
  leaf_rows(formula).filter(row => row.starts_with("MISSING"))
}

test "a change to a second series is made in that series" {
  canceled = leaf_rows("A-F8 G4 ²A8(-A8). pp. 104, 14.")
  expect canceled.size == 59 and canceled[7..9] == ["A8 15 16", "B1 17 18"]
  expect canceled[58] == "²A7 13 14"

  inserted = leaf_rows("A-F8 G4 ²A8(A3+1). pp. 104, 18.")
  expect inserted.filter(row => row.contains("+")) == ["²A3+1 7 8"]
  expect missing_rows("A-F8 G4 ²A8(A8 lacking). pp. 104, 16.") == ["MISSING ²A8 15 16"]
  expect missing_rows("A-F8 G4 ²A8. pp. 104, 16. Lacks A8.") == ["MISSING A8 15 16"]
}

// A # stands for the group's signature, and an @ for a leaf's number.
const changes = [
  "(-#@)",
  " (-#@)",
  "(-#@-8)",
  "(-#@, 8)",
  "(-#@, #8)",
  "(-#@, #8+1)",
  "(±#@)",
  "(#@+2)",
  "(leaf inserted after #@)",
  "(#@ lacking)",
  "(lacks #@.8)",
  "(lacks #iij)",
  "(#@ in facsimile)",
  "(-#8)(#@ lacking)",
  "(#@ was cut out)",
  "(-#9)",
]

type LeafNumber = Int where 1 <= it <= 7

test "whatever is written on a second series leaves the first alone, and reads as it does in full" (
  number: LeafNumber,
) {
  (terms, letter, series) =
    each(("²A8", "A", "²"), ("²A-C8", "B", "²"), ("²A^8", "A", "²"), ("²A8 ³A8", "A", "³"))
  change = changes[each(0..changes.size)].replace("@", "{number}")
  text = "Collation: A-F8 G4{each(" ", ", ")}{terms}{change}."
  plain = Description.read(text.replace("#", letter))
  full = Description.read(text.replace("#", series + letter))
  expect plain.book.leaves == full.book.leaves and plain.is_missing == full.is_missing
  expect plain.is_facsimile == full.is_facsimile
  expect messages(plain) == messages(full)

  first = Description.read("Collation: A-F8 G4.").book.leaves
  expect plain.book.leaves[..52] == first and plain.book.groups.size > 7
  expect plain.mentions.all(mention => mention.extent.first_leaf() >= 52)
}

test "a whole gathering may be lost there too" {
  expect missing_rows("A-F8 G4 ²A-B2(lacks gathering B).") == ["MISSING ²B1 ? ?", "MISSING ²B2 ? ?"]
}

test "a signature that isn't plain, or isn't the term's own, means what it does anywhere" {
  (terms, leaf) = each(
    ("²A8(B2 lacking)", "B2"),
    ("²A8(A8 torn) ²B8(A2 lacking)", "A2"),
    ("²A8(¹A2 lacking)", "A2"),
    ("²A8 ³A8(²A2 lacking)", "²A2"),
    ("2A8(A2 lacking)", "A2"),
    ("(A2 lacking) ²A8", "A2"),
    ("²A8(A8 torn), lacking A2", "A2"),
  )
  expect missing_rows("A-F8 G4 {terms}.") == ["MISSING {leaf} ? ?"]
}

test "the parentheses may be wrapped, or have others within them" {
  change = each("\n(A8 lacking)", "(A7 torn;\nA8 lacking)", "(A1 (blank) torn. Lacks A8)")
  expect missing_rows("A-F8 G4 ²A8{change}. Lacks A2.") == ["MISSING A2 ? ?", "MISSING ²A8 ? ?"]
}

test "2A is another signature than A, so a plain A8 in its parentheses is the first" {
  first = leaf_rows("A-Z8 2A8(-A8). pp. 382.")
  expect first.size == 191 and first[6..8] == ["A7 13 14", "B1 15 16"]
  expect first[190] == "2A8 381 382" and not first.any(row => row.starts_with("A8 "))

  own = leaf_rows("A-Z8 2A8(-2A8). pp. 382.")
  expect own.size == 191 and own[8] == "B1 17 18" and own[190] == "2A7 381 382"
}
