// Checks that each place which is named is in the book, and agrees with any other name for it.
import ./book { Book }
import ./flag { Flag, is_flagged }
import ./locate { locate, names_absent_leaf, names_absent_number, takes_in }
import ./pagination { Pagination }
import ./places { Place, PlaceList }

// A place is flagged if the book lacks a leaf or a number that it names, or has no leaf that it
// takes in.
pub spec fn is_checked(place: Place, book: Book, pages: Pagination?, flags: [Flag]) -> Bool {
  is_in_book = any leaf in 0..book.leaves.size { takes_in(place, book, pages, leaf) }
  is_absent = names_absent_leaf(place, book) or names_absent_number(place, pages)
  is_in_book and not is_absent or is_flagged(place.span, flags)
}

pub fn check_places(named: [Place], book: Book, pages: Pagination?) -> List<Flag> {
  claim every place in named { is_checked(place, book, pages, result) }

  var flags = List<Flag>()
  for place in named {
    _ = locate(place, book, pages) catch e {
      flags.push(Flag { span: place.span, message: e.message })
    }
  }

  flags
}

// In "B2 (pp. 3-4)", those pages have to be on that leaf. So too in "p. 3 (B2)" and "B2 (f. 6)".
pub fn check_explanation(list: PlaceList, book: Book, pages: Pagination?) -> List<Flag> {
  explained = list.explains else return []
  list.places.filter_map(place => {
    if place.unit() == explained.unit() { return none }

    // A place that isn't in the book has a flag of its own.
    outer = locate(explained, book, pages) catch _ { return none }
    inner = locate(place, book, pages) catch _ { return none }
    if outer.includes(inner) { return none }

    // It may be of a whole list, as in "B8 and C1 (ff. 12-13)".
    has_page = place.unit() == :page or explained.unit() == :page
    if not has_page and inner.includes(outer) { return none }

    numbered = if place.unit() == :page or explained.unit() is none { inner } else { outer }
    leaves = book.range_name(numbered.first_leaf(), numbered.last_leaf())
    message = if has_page {
      "The page and the leaf disagree: those pages are on {leaves}."
    } else {
      "The number and the signature disagree: by its number, this is {leaves}."
    }

    Flag { span: place.span, message }
  })
}
