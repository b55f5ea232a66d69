// Changes that are written in the parentheses of a second series.
import ./description { Description }

// Each leaf's row up to its notes, as "MISSING A8 15 16" is.
fn rows(formula: Str) -> List<Text> {
  described = Description.read("Collation: {formula}")
  expect described.flags == []
  List.filled_by(described.book.leaves.size, at => {
    mark = if described.is_missing[at] { "MISSING " } else { "" }
    pages = "{described.page_label(2 * at)} {described.page_label(2 * at + 1)}"
    "{mark}{described.book.leaves[at].name} {pages}"
  })
}

fn missing(formula: Str) -> List<Text> { rows(formula).filter(row => row.starts_with("MISSING")) }

test "a change to a second series is made in that series" {
  canceled = rows("A-F8 G4 ²A8(-A8). pp. 104, 14.")
  expect canceled.size == 59 and canceled[7..9] == ["A8 15 16", "B1 17 18"]
  expect canceled[58] == "²A7 13 14"

  inserted = rows("A-F8 G4 ²A8(A3+1). pp. 104, 18.")
  expect inserted.filter(row => row.contains("+")) == ["²A3+1 7 8"]
  expect missing("A-F8 G4 ²A8(A8 lacking). pp. 104, 16.") == ["MISSING ²A8 15 16"]
  expect missing("A-F8 G4 ²A8. pp. 104, 16. Lacks A8.") == ["MISSING A8 15 16"]
}
