// Decides which leaves are shown as facsimiles, and flags any other that may be one.
import ./book { Book, count_leaves }
import ./condition { distinct_leaves, first_missing, mentions_in }
import ./doubt_checks
import ./flag { Flag, is_flagged }
import ./locate { locate, takes_in }
import ./losses { Doubt }
import ./notes { Note }
import ./pagination { Pagination }
import ./place_checks
import ./reading { Reading }

// Whatever may be a facsimile and isn't shown as one is flagged, be it missing, not in the book,
// unnamed or in doubt.
pub spec fn is_all_disclosed(
  facsimiles: [Note],
  doubts: [Doubt],
  book: Book,
  pages: Pagination?,
  is_facsimile: [Bool],
  flags: [Flag],
) -> Bool {
  (every doubt in doubts {
    doubt_checks.is_resolved(doubt, book, pages, is_facsimile, flags)
  })
    and every note in facsimiles {
      is_disclosed(note, book, pages, is_facsimile, flags)
        and (every place in note.places { place_checks.is_checked(place, book, pages, flags) })
        and (not note.places.is_empty()
          or note.count == is_facsimile.count(is_shown => is_shown)
          or is_flagged(note.span, flags))
    }
}

// Returns, for each leaf, whether it's shown as a facsimile.
pub fn check_facsimiles(
  facsimiles: [Note],
  said: Reading,
  text: Str,
  book: Book,
  pages: Pagination?,
  is_missing: [Bool],
) -> (List<Bool>, List<Flag>) {
  require is_missing.size == book.leaves.size
  claim result.0.size == book.leaves.size
  claim every leaf, is_shown in result.0 {
    is_shown == (not is_missing[leaf] and is_named(leaf, facsimiles, book, pages))
  }

  claim is_all_disclosed(facsimiles, said.facsimiles.doubts, book, pages, result.0, result.1)

  (is_facsimile, clashes) = mark_facsimiles(facsimiles, book, pages, is_missing)
  named = facsimiles.flat_map(note => note.places)
  spans = named.map(place => place.span)
  (doubts, state) = (said.facsimiles.doubts, "in facsimile")
  flags = flag.collect([
    clashes,
    place_checks.check_places(named, book, pages),
    check_facsimile_counts(facsimiles, book, pages, is_facsimile),
    doubt_checks.check_doubts(doubts, text, book, pages, is_facsimile, state),
    doubt_checks.check_asides(said.lists, spans, doubts, book, pages, is_facsimile, state),
  ])

  (is_facsimile, flags)
}

// Whether one of these notes names the leaf at this position.
pub spec fn is_named(leaf: Int, all_notes: [Note], book: Book, pages: Pagination?) -> Bool {
  all_notes.any(note => note.places.any(place => takes_in(place, book, pages, leaf)))
}

// Whether each leaf that a note names is shown as a facsimile, or else its place is flagged.
pub spec fn is_disclosed(
  note: Note,
  book: Book,
  pages: Pagination?,
  is_facsimile: [Bool],
  flags: [Flag],
) -> Bool {
  every place in note.places {
    is_flagged(place.span, flags) or every leaf in 0..book.leaves.size {
      if takes_in(place, book, pages, leaf) { is_facsimile.get(leaf) == true }
    }
  }
}

// Returns, for each leaf, whether it's shown as a facsimile. One that's missing isn't, since it may
// have no box to tick, so the note is flagged instead.
fn mark_facsimiles(
  facsimiles: [Note],
  book: Book,
  pages: Pagination?,
  is_missing: [Bool],
) -> (List<Bool>, List<Flag>) {
  require is_missing.size == book.leaves.size
  claim result.0.size == book.leaves.size
  claim every leaf, is_shown in result.0 {
    is_shown == (not is_missing[leaf] and is_named(leaf, facsimiles, book, pages))
  }

  claim every note in facsimiles { is_disclosed(note, book, pages, result.0, result.1) }

  named = facsimiles.flat_map(note => note.places)
  extents = named.filter_map(place => {
    locate(place, book, pages) catch _ { return none }
  })

  is_facsimile = List.filled_by(is_missing.size, leaf => {
    not is_missing[leaf] and extents.any(extent => extent.covers(leaf))
  })

  flags = named.filter_map(place => {
    name = book.leaves[try first_missing(place, book, pages, is_missing)].name
    Flag {
      span: place.span,
      message: "{name} is called both missing and in facsimile. If the facsimile is there, say only that.",
    }
  })

  (is_facsimile, flags)
}

// A note that names no leaf is flagged, unless it counts just those that other notes name.
fn check_facsimile_counts(
  facsimiles: [Note],
  book: Book,
  pages: Pagination?,
  is_facsimile: [Bool],
) -> List<Flag> {
  claim every note in facsimiles {
    if note.places.is_empty() {
      note.count == is_facsimile.count(is_shown => is_shown) or is_flagged(note.span, result)
    }
  }

  total = is_facsimile.count(is_shown => is_shown)
  facsimiles.filter_map(note => {
    if note.places.is_empty() {
      message = `Say which leaf is in facsimile, as in "title (A1) in facsimile".`
      return if note.count == total { none } else { Flag { span: note.span, message } }
    }

    count = try note.count
    mentions = mentions_in(note, book, pages)
    named = distinct_leaves(mentions)
    if count == named or mentions.size < note.places.size { return none }
    Flag {
      span: note.span,
      message: "This counts {count_leaves(count)} in facsimile, but names {named}.",
    }
  })
}
