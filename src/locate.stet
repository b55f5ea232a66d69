// Looks up a place in the book.
import ./book { Book, LeafName }
import ./pagination { Number, Pagination, Run, first_position }
import ./places { Place }
import ./signature { Signature }

// Pages by their positions in the book, counted from 0. A leaf's extent is both of its pages.
pub data Extent { first_page: Size, last_page: Size }

pub fn Extent.first_leaf(self) -> Size { book.leaf_of(@first_page) }
pub fn Extent.last_leaf(self) -> Size { book.leaf_of(@last_page) }

pub fn Extent.covers(self, leaf: Size) -> Bool { @first_leaf() <= leaf <= @last_leaf() }

pub fn Extent.includes(self, other: Extent) -> Bool {
  @covers(other.first_leaf()) and @covers(other.last_leaf())
}

// Returns how many leaves come before something that's before, after or facing this place.
pub fn gap_beside(place: Place, extent: Extent) -> Size {
  claim if place.side is some(:before) { result == extent.first_page / 2 }
  claim if place.side is some(:after) { result == extent.last_page / 2 + 1 }

  is_back = if place.unit() == :page { extent.first_page % 2 == 1 } else { place.is_verso }
  match place.side {
    some(:after | :between) => extent.last_leaf() + 1
    some(:facing) if is_back => extent.first_leaf() + 1
    else => extent.first_leaf()
  }
}

pub type NotInBook { pub message: Text }

pub spec fn names_absent_leaf(place: Place, book: Book) -> Bool {
  match place.target {
    :leaves(first, last) => not has_leaf(book, first) or not has_leaf(book, last)
    :impossible => true
    else => false
  }
}

// Whether an end of the place is a number that no run counts up to in that unit, however it's
// written. So a page's number never stands in for a leaf's, nor a leaf's for a page's.
pub spec fn names_absent_number(place: Place, pages: Pagination?) -> Bool {
  place.target is :numbered(first, last, _)
    and not (has_number(pages, first) and has_number(pages, last))
}

spec fn has_number(pages: Pagination?, number: Number) -> Bool {
  pages is some(stated) and any run in stated.runs {
    run.unit == number.unit
      and run.numbering is not :left_over
      and run.first <= number.value <= run.last
  }
}

spec fn has_leaf(book: Book, name: LeafName) -> Bool {
  any leaf in book.leaves { leaf.name == name }
}

// Whether the leaf at this position is one of those that a place names. A name that the book has
// twice means the first. A range names nothing if it runs backward, or an end isn't in the book.
pub spec fn takes_in(place: Place, book: Book, pages: Pagination?, leaf: Int) -> Bool {
  match place.target {
    :leaves(first, last) => book.leaves.find_where(other => other.name == first) is some(from)
      and book.leaves.find_where(other => other.name == last) is some(to)
      and from <= leaf <= to
    :groups(first, last) => first_group(book, first) is some(from)
      and first_group(book, last) is some(to)
      and book.leaves.get(leaf) is some(taken)
      and from <= taken.group <= to
    :numbered(first, last, is_bracketed) => pages is some(stated)
      and first_position(stated.runs, first, is_bracketed) is some(from)
      and last_position(stated.runs, last, is_bracketed) is some(to)
      and from <= to < 2 * book.leaves.size
      and from <= 2 * leaf + 1
      and 2 * leaf <= to
    :impossible | :stray_term => false
  }
}

// A leaf's number takes in its back too.
spec fn last_position(runs: [Run], number: Number, is_bracketed: Bool) -> Int? {
  position = try first_position(runs, number, is_bracketed)
  if number.unit is :leaf { position + 1 } else { position }
}

// It's none if all of the group's leaves are canceled.
spec fn first_group(book: Book, name: Signature) -> Int? {
  at = try book.groups.find_where(group => group.signature == name)
  if book.leaves.any(leaf => leaf.group == at) { at } else { none }
}

pub fn locate(place: Place, book: Book, pages: Pagination?) -> Extent {
  claim if succeeds { result.first_page <= result.last_page < 2 * book.leaves.size }
  claim every leaf in 0..book.leaves.size {
    takes_in(place, book, pages, leaf) == (succeeds and result.covers(leaf))
  }

  claim if succeeds { takes_in(place, book, pages, result.first_page / 2) }
  claim if names_absent_leaf(place, book) or names_absent_number(place, pages) { fails }
  claim if place.target is :leaves(first, last) and first == last and has_leaf(book, first) {
    succeeds and book.leaves[result.first_page / 2].name == first
  }

  // A leaf's number stands for both sides of one leaf.
  claim if succeeds
      and place.target is :numbered(first, last, _)
      and first.unit is :leaf
      and first == last {
    result.first_page % 2 == 0 and result.last_page == result.first_page + 1
  }

  (first_page, last_page) = match place.target {
    :leaves(first, last) => (2 * find_leaf(book, first), 2 * find_leaf(book, last) + 1)
    :groups(first, last) => (2 * find_group(book, first).0, 2 * find_group(book, last).1 - 1)
    :numbered(first, last, is_bracketed) => {
      front = find_page(book, pages, first, is_bracketed)
      end = find_page(book, pages, last, is_bracketed)
      (front, if last.unit is :leaf { end + 1 } else { end })
    }
    :impossible => fail NotInBook { message: "The book has no leaf or page with that number." }
    :stray_term => fail NotInBook {
      message: "This reads as part of a formula, but it's outside the formula.",
    }
  }

  if last_page < first_page { fail NotInBook { message: "This range runs backward." } }
  Extent { first_page, last_page }
}

fn find_leaf(book: Book, name: LeafName) -> Size {
  book.find(name) else fail NotInBook { message: why_absent(book, name) }
}

fn why_absent(book: Book, name: LeafName) -> Text {
  start = "The formula has no leaf {name}"
  if book.canceled.any(leaf => leaf.name == name) { return "{start}, since it's canceled." }
  group = book.groups.first_where(group => group.signature == name.signature)
    else return "{start}, and no group {name.signature}."

  if name.number <= group.size {
    "{start}."
  } else {
    "{start}: {name.signature} ends at {name.signature}{group.size}."
  }
}

// Returns the group's first leaf, and the one after its last.
fn find_group(book: Book, name: Signature) -> (Size, Size) {
  claim succeeds == (first_group(book, name) is not none)
  claim if succeeds and first_group(book, name) is some(group) {
    result.0 < result.1 <= book.leaves.size and every at, leaf in book.leaves {
      (at >= result.0) == (leaf.group >= group) and (at < result.1) == (leaf.group <= group)
    }
  }

  group = book.groups.find_where(group => group.signature == name)
  (start, end) = if group is some(index) { book.leaves_of(index) } else { (0, 0) }
  if start == end {
    fail NotInBook { message: "The formula has no group {name}." }
  }

  (start, end)
}

// For a leaf, that's its front.
fn find_page(book: Book, pages: Pagination?, number: Number, is_bracketed: Bool) -> Size {
  position = pages?.position_of(number, is_bracketed)
    else fail NotInBook { message: why_unstated(pages, number, is_bracketed) }

  if position >= book.page_count() {
    what = if number.unit is :leaf { "Leaf" } else { "Page" }
    fail NotInBook { message: "{what} {number} comes after the formula's last leaf." }
  }

  position
}

fn why_unstated(pages: Pagination?, number: Number, is_bracketed: Bool) -> Text {
  has_unit = pages is some(stated) and stated.runs.any(run => run.unit == number.unit)
  match number.unit {
    :page if pages is none or pages?.has_only_leaves() == true =>
      "A page is named, but no pages are stated."
    :page => "The stated pages have no page {number}."
    :leaf if not has_unit => "A leaf is named by its number, but no numbered leaves are stated."
    :leaf if is_bracketed => "The stated leaves have no f. [{number}]."
    :leaf => "The stated leaves have no f. {number}."
  }
}
