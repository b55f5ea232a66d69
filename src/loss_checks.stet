// Checks each loss against its own count, the stated pages and whatever is said to be there.
import ./book { Book, count_leaves }
import ./condition { Mention, distinct_leaves, first_missing, mentions_in }
import ./flag { Flag, Span, is_flagged }
import ./locate { Extent, takes_in }
import ./notes { Note }
import ./pagination { Pagination }
import ./places { Place }

pub fn check_losses(all_notes: [Note], book: Book, pages: Pagination?, total: Size) -> List<Flag> {
  claim every note in all_notes {
    if note.is_missing and note.topic is :leaf and note.places.is_empty() {
      note.count == total or is_flagged(note.span, result)
    }
  }

  all_notes
    .filter(note => note.is_about_missing_leaves())
    .filter_map(note => { check_loss(note, mentions_in(note, book, pages), total) })
}

// Checks a note about missing leaves. The whole description names `total` of those.
fn check_loss(note: Note, mentions: [Mention], total: Size) -> Flag? {
  claim if note.places.is_empty() and mentions.is_empty() and note.count != total {
    result?.span == note.span
  }

  if mentions.first_where(mention => splits_a_leaf(mention.extent)) is some(half) {
    return Flag {
      span: half.place,
      message: "This loses one side of a leaf, but a leaf has two pages.",
    }
  }

  if mentions.size < note.places.size { return none }
  if note.places.is_empty() and note.count is none {
    return Flag { span: note.span, message: request_for_leaf }
  }

  count = try note.count
  named = if note.places.is_empty() { total } else { distinct_leaves(mentions) }
  if count == named { return none }
  var message = "This counts {count_leaves(count)} as missing, but names {named}."
  if note.is_shortfall and named < count { message.add(" {request_for_leaf}") }
  Flag { span: note.span, message }
}

fn splits_a_leaf(extent: Extent) -> Bool { extent.first_page % 2 == 1 or extent.last_page % 2 == 0 }

const request_for_leaf: Text = `Say which leaf is missing, as in "lacks the blank G4".`

// Whether each number that a loss names is in only one run of the statement, or is flagged.
pub spec fn has_one_meaning(note: Note, pages: Pagination?, flags: [Flag]) -> Bool {
  stated = pages else return true
  not note.is_missing or every place in note.places {
    if place.target is :numbered(first, last, is_bracketed) {
      is_flagged(place.span, flags) or every later in 0..stated.runs.size {
        every at in 0..later {
          (a, b) = (stated.runs[at], stated.runs[later])
          not (a.has(first, is_bracketed) and b.has(first, is_bracketed))
            and not (a.has(last, is_bracketed) and b.has(last, is_bracketed))
        }
      }
    }
  }
}

pub fn check_repeated_pages(all_notes: [Note], pages: Pagination?) -> List<Flag> {
  claim every note in all_notes { has_one_meaning(note, pages, result) }

  stated = pages else return []
  all_notes.filter(note => note.is_missing).flat_map(note => {
    note.places.filter_map(place => check_repeated_page(place, stated))
  })
}

fn check_repeated_page(place: Place, stated: Pagination) -> Flag? {
  :numbered(first, last, is_bracketed) = place.target else return none
  if not stated.repeats(first, is_bracketed) and not stated.repeats(last, is_bracketed) {
    return none
  }

  message = match first.unit {
    :page => "The book has this page number twice. Name the leaf instead."
    :leaf => "The book has this leaf number twice. Name the leaf by its signature instead."
  }

  Flag { span: place.span, message }
}

// Whether a note that says some leaves are there is flagged, if any of them is marked as missing.
pub spec fn is_uncontradicted(
  note: Note,
  book: Book,
  pages: Pagination?,
  is_missing: [Bool],
  flags: [Flag],
) -> Bool {
  not note.is_present
    or note.topic is not :leaf
    or is_flagged(note.span, flags)
    or every place in note.places {
      every leaf in 0..book.leaves.size {
        if takes_in(place, book, pages, leaf) { is_missing.get(leaf) != true }
      }
    }
}

pub fn check_presence(
  all_notes: [Note],
  book: Book,
  pages: Pagination?,
  is_missing: [Bool],
) -> List<Flag> {
  claim every note in all_notes { is_uncontradicted(note, book, pages, is_missing, result) }

  all_notes.filter_map(note => {
    if not note.is_present or note.topic is not :leaf { return none }
    lost =
      try note.places.filter_map(place => first_missing(place, book, pages, is_missing)).first()
    Flag {
      span: note.span,
      message: "This says that {book.leaves[lost].name} is there, but another note says it's missing.",
    }
  })
}

// Flags "complete" in a description of a copy that isn't.
pub fn check_completeness(called_complete: [Span], all_notes: [Note]) -> List<Flag> {
  if not all_notes.any(note => note.is_missing) { return [] }
  message = "The copy is called complete, but something is missing."
  called_complete.map(span => Flag { span, message })
}
