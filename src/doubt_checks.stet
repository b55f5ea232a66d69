// Asks about whatever may be missing or in facsimile, unless some other note says that it is.
import ./book { Book }
import ./flag { Flag, Span, is_flagged }
import ./locate { Extent, locate, takes_in }
import ./losses { Doubt }
import ./pagination { Pagination }
import ./places { PlaceList }
import ./tokens { on_one_line }

// Whether a doubt is flagged, or else names leaves of the book that are all marked.
pub spec fn is_resolved(
  doubt: Doubt,
  book: Book,
  pages: Pagination?,
  is_marked: [Bool],
  flags: [Flag],
) -> Bool {
  is_flagged(doubt.span, flags)
    or doubt.place is some(place)
      and (any leaf in 0..book.leaves.size { takes_in(place, book, pages, leaf) })
      and every leaf in 0..book.leaves.size {
        if takes_in(place, book, pages, leaf) { is_marked.get(leaf) == true }
      }
}

// `state` is what the marks say of a leaf, such as "missing".
pub fn check_doubts(
  doubts: [Doubt],
  text: Str,
  book: Book,
  pages: Pagination?,
  is_marked: [Bool],
  state: Str,
) -> List<Flag> {
  claim every doubt in doubts { is_resolved(doubt, book, pages, is_marked, result) }

  doubts.filter_map(doubt => check_doubt(doubt, text, book, pages, is_marked, state))
}

// Asks about something that may be in that state, unless some other note says that it is.
fn check_doubt(
  doubt: Doubt,
  text: Str,
  book: Book,
  pages: Pagination?,
  is_marked: [Bool],
  state: Str,
) -> Flag? {
  claim if result is some(flag) {
    flag.span == doubt.span
  } else {
    is_resolved(doubt, book, pages, is_marked, [])
  }

  var name = match doubt.topic {
    :picture(:frontispiece) => "the frontispiece"
    :picture(kind) => "any {kind.name}"
    :leaf | :insertion => "any leaf"
  }

  if doubt.place is some(place) {
    extent = locate(place, book, pages) catch e {
      return Flag { span: doubt.span, message: e.message }
    }

    if is_all_marked(extent, is_marked) { return none }
    name = book.range_name(extent.first_leaf(), extent.last_leaf())
  }

  word = on_one_line(text[doubt.word.start..doubt.word.end])
  Flag { span: doubt.span, message: "Is {name} {state}? It isn't clear what \"{word}\" covers." }
}

// Asks about G4 in "lacks A1 (G4)". A place in parentheses has no note, since it's usually another
// name for the one before it. `marked` is the places that are surely in that state.
pub fn check_asides(
  lists: [PlaceList],
  marked: [Span],
  doubts: [Doubt],
  book: Book,
  pages: Pagination?,
  is_marked: [Bool],
  state: Str,
) -> List<Flag> {
  var at_risk = Set.of(doubts.map(doubt => doubt.span)), flags = List<Flag>()
  at_risk.extend(marked)
  for list in lists {
    explained = list.explains else continue
    if not at_risk.has(explained.span) { continue }
    outer = locate(explained, book, pages) catch _ { continue }
    for place in list.places {
      // A page and a leaf that disagree have a flag of their own.
      if (place.unit() == :page) != (explained.unit() == :page) { continue }
      inner = locate(place, book, pages) catch _ { continue }
      is_same = outer.includes(inner) or place.target is :groups(..) and inner.includes(outer)
      if is_same or is_all_marked(inner, is_marked) { continue }

      // So have a number and a signature.
      if place.unit() != explained.unit() and not inner.includes(outer) { continue }

      name = book.range_name(inner.first_leaf(), inner.last_leaf())
      message = "Is {name} {state}? It's in parentheses after a leaf that may be."
      flags.push(Flag { span: place.span, message })
    }
  }

  flags
}

fn is_all_marked(extent: Extent, is_marked: [Bool]) -> Bool {
  is_marked[extent.first_leaf()..=extent.last_leaf()].all(has_mark => has_mark)
}
