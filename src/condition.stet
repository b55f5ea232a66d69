// What the notes say about the leaves of this copy.
import ./book { Book, count_leaves }
import ./flag { Flag, Span, is_flagged }
import ./locate { Extent, locate, takes_in }
import ./losses { Doubt }
import ./notes { Note }
import ./pagination { Pagination }
import ./places { Place, PlaceList }
import ./tokens { on_one_line }

// One place in a note, and where it is in the book. `place` and `phrase` are in the description.
// `is_beside` means that the note is about a plate next to the leaf.
pub data Mention { extent: Extent, is_missing: Bool, is_beside: Bool, place: Span, phrase: Span }

// Whether the note says that the leaf at this position is missing.
pub spec fn says_missing(note: Note, book: Book, pages: Pagination?, leaf: Int) -> Bool {
  note.is_missing
    and note.topic is :leaf
    and note.places.any(place => takes_in(place, book, pages, leaf))
}

// A place that isn't in the book is left out here, since it has a flag of its own.
pub fn mentions_in(note: Note, book: Book, pages: Pagination?) -> List<Mention> {
  claim every leaf in 0..book.leaves.size {
    result.any(mention => mention.is_missing and mention.extent.covers(leaf))
      == says_missing(note, book, pages, leaf)
  }

  is_beside = note.topic is :picture(kind) and kind is not :illustration
  note.places.filter_map(place => {
    extent = locate(place, book, pages) catch _ { return none }
    Mention {
      extent,
      is_missing: note.is_about_missing_leaves(),
      is_beside,
      place: place.span,
      phrase: note.span,
    }
  })
}

pub fn all_mentions(all_notes: [Note], book: Book, pages: Pagination?) -> List<Mention> {
  claim every leaf in 0..book.leaves.size {
    result.any(mention => mention.is_missing and mention.extent.covers(leaf))
      == all_notes.any(note => says_missing(note, book, pages, leaf))
  }

  all_notes.flat_map(note => mentions_in(note, book, pages))
}

// Returns, for each leaf, whether it's missing.
pub fn missing_leaves(mentions: [Mention], leaf_count: Size) -> List<Bool> {
  claim result.size == leaf_count
  claim every leaf in 0..leaf_count {
    result[leaf] == mentions.any(mention => mention.is_missing and mention.extent.covers(leaf))
  }

  losses = mentions.filter(mention => mention.is_missing)
  List.filled_by(leaf_count, leaf => losses.any(mention => mention.extent.covers(leaf)))
}

// Checks a note about missing leaves. The whole description names `total` of those.
pub fn check_loss(note: Note, mentions: [Mention], total: Size) -> Flag? {
  claim if note.places.is_empty() and mentions.is_empty() and note.count != total {
    result?.span == note.span
  }

  if mentions.first_where(mention => splits_a_leaf(mention.extent)) is some(half) {
    return Flag {
      span: half.place,
      message: "This loses one side of a leaf, but a leaf has two pages.",
    }
  }

  if mentions.size < note.places.size { return none }
  if note.places.is_empty() and note.count is none {
    return Flag { span: note.span, message: request_for_leaf }
  }

  count = try note.count
  named = if note.places.is_empty() { total } else { distinct_leaves(mentions) }
  if count == named { return none }
  var message = "This counts {count_leaves(count)} as missing, but names {named}."
  if note.is_shortfall and named < count { message.add(" {request_for_leaf}") }
  Flag { span: note.span, message }
}

const request_for_leaf: Text = `Say which leaf is missing, as in "lacks the blank G4".`

// Whether each number that a loss names is in only one run of the statement, or is flagged.
pub spec fn has_one_meaning(note: Note, pages: Pagination?, flags: [Flag]) -> Bool {
  stated = pages else return true
  not note.is_missing or every place in note.places {
    if place.target is :numbered(first, last, is_bracketed) {
      is_flagged(place.span, flags) or every later in 0..stated.runs.size {
        every at in 0..later {
          (a, b) = (stated.runs[at], stated.runs[later])
          not (a.has(first, is_bracketed) and b.has(first, is_bracketed))
            and not (a.has(last, is_bracketed) and b.has(last, is_bracketed))
        }
      }
    }
  }
}

pub fn check_repeated_pages(all_notes: [Note], pages: Pagination?) -> List<Flag> {
  claim every note in all_notes { has_one_meaning(note, pages, result) }

  stated = pages else return []
  all_notes.filter(note => note.is_missing).flat_map(note => {
    note.places.filter_map(place => check_repeated_page(place, stated))
  })
}

fn check_repeated_page(place: Place, stated: Pagination) -> Flag? {
  :numbered(first, last, is_bracketed) = place.target else return none
  if not stated.repeats(first, is_bracketed) and not stated.repeats(last, is_bracketed) {
    return none
  }

  message = match first.unit {
    :page => "The book has this page number twice. Name the leaf instead."
    :leaf => "The book has this leaf number twice. Name the leaf by its signature instead."
  }

  Flag { span: place.span, message }
}

// Whether a note that says some leaves are there is flagged, if any of them is marked as missing.
pub spec fn is_uncontradicted(
  note: Note,
  book: Book,
  pages: Pagination?,
  is_missing: [Bool],
  flags: [Flag],
) -> Bool {
  not note.is_present
    or note.topic is not :leaf
    or is_flagged(note.span, flags)
    or every place in note.places {
      every leaf in 0..book.leaves.size {
        if takes_in(place, book, pages, leaf) { is_missing.get(leaf) != true }
      }
    }
}

pub fn check_presence(
  all_notes: [Note],
  book: Book,
  pages: Pagination?,
  is_missing: [Bool],
) -> List<Flag> {
  claim every note in all_notes { is_uncontradicted(note, book, pages, is_missing, result) }

  all_notes.filter_map(note => {
    if not note.is_present or note.topic is not :leaf { return none }
    lost =
      try note.places.filter_map(place => first_missing(place, book, pages, is_missing)).first()
    Flag {
      span: note.span,
      message: "This says that {book.leaves[lost].name} is there, but another note says it's missing.",
    }
  })
}

// A place that isn't in the book has a flag of its own.
fn first_missing(place: Place, book: Book, pages: Pagination?, is_missing: [Bool]) -> Size? {
  extent = locate(place, book, pages) catch _ { return none }
  extent.first_leaf() + try is_missing[extent.first_leaf()..=extent.last_leaf()].find(true)
}

// Whether one of these notes names the leaf at this position.
pub spec fn is_named(leaf: Int, all_notes: [Note], book: Book, pages: Pagination?) -> Bool {
  all_notes.any(note => note.places.any(place => takes_in(place, book, pages, leaf)))
}

// Whether each leaf that a note names is shown as a facsimile, or else its place is flagged.
pub spec fn is_disclosed(
  note: Note,
  book: Book,
  pages: Pagination?,
  is_facsimile: [Bool],
  flags: [Flag],
) -> Bool {
  every place in note.places {
    is_flagged(place.span, flags) or every leaf in 0..book.leaves.size {
      if takes_in(place, book, pages, leaf) { is_facsimile.get(leaf) == true }
    }
  }
}

// Returns, for each leaf, whether it's shown as a facsimile. One that's missing isn't, since it may
// have no box to tick, so the note is flagged instead.
pub fn mark_facsimiles(
  facsimiles: [Note],
  book: Book,
  pages: Pagination?,
  is_missing: [Bool],
) -> (List<Bool>, List<Flag>) {
  require is_missing.size == book.leaves.size
  claim result.0.size == book.leaves.size
  claim every leaf, is_shown in result.0 {
    is_shown == (not is_missing[leaf] and is_named(leaf, facsimiles, book, pages))
  }

  claim every note in facsimiles { is_disclosed(note, book, pages, result.0, result.1) }

  named = facsimiles.flat_map(note => note.places)
  extents = named.filter_map(place => {
    locate(place, book, pages) catch _ { return none }
  })

  is_facsimile = List.filled_by(is_missing.size, leaf => {
    not is_missing[leaf] and extents.any(extent => extent.covers(leaf))
  })

  flags = named.filter_map(place => {
    name = book.leaves[try first_missing(place, book, pages, is_missing)].name
    Flag {
      span: place.span,
      message: "{name} is called both missing and in facsimile. If the facsimile is there, say only that.",
    }
  })

  (is_facsimile, flags)
}

// A note that names no leaf is flagged, unless it counts just those that other notes name.
pub fn check_facsimile_counts(
  facsimiles: [Note],
  book: Book,
  pages: Pagination?,
  is_facsimile: [Bool],
) -> List<Flag> {
  claim every note in facsimiles {
    if note.places.is_empty() {
      note.count == is_facsimile.count(is_shown => is_shown) or is_flagged(note.span, result)
    }
  }

  total = is_facsimile.count(is_shown => is_shown)
  facsimiles.filter_map(note => {
    if note.places.is_empty() {
      message = `Say which leaf is in facsimile, as in "title (A1) in facsimile".`
      return if note.count == total { none } else { Flag { span: note.span, message } }
    }

    count = try note.count
    mentions = mentions_in(note, book, pages)
    named = distinct_leaves(mentions)
    if count == named or mentions.size < note.places.size { return none }
    Flag {
      span: note.span,
      message: "This counts {count_leaves(count)} in facsimile, but names {named}.",
    }
  })
}

// Whether a doubt is flagged, or else names leaves of the book that are all marked.
pub spec fn is_resolved(
  doubt: Doubt,
  book: Book,
  pages: Pagination?,
  is_marked: [Bool],
  flags: [Flag],
) -> Bool {
  is_flagged(doubt.span, flags)
    or doubt.place is some(place)
      and (any leaf in 0..book.leaves.size { takes_in(place, book, pages, leaf) })
      and every leaf in 0..book.leaves.size {
        if takes_in(place, book, pages, leaf) { is_marked.get(leaf) == true }
      }
}

// `state` is what the marks say of a leaf, such as "missing".
pub fn check_doubts(
  doubts: [Doubt],
  text: Str,
  book: Book,
  pages: Pagination?,
  is_marked: [Bool],
  state: Str,
) -> List<Flag> {
  claim every doubt in doubts { is_resolved(doubt, book, pages, is_marked, result) }

  doubts.filter_map(doubt => check_doubt(doubt, text, book, pages, is_marked, state))
}

// Asks about something that may be in that state, unless some other note says that it is.
fn check_doubt(
  doubt: Doubt,
  text: Str,
  book: Book,
  pages: Pagination?,
  is_marked: [Bool],
  state: Str,
) -> Flag? {
  claim if result is some(flag) {
    flag.span == doubt.span
  } else {
    is_resolved(doubt, book, pages, is_marked, [])
  }

  var name = match doubt.topic {
    :picture(:frontispiece) => "the frontispiece"
    :picture(kind) => "any {kind.name}"
    :leaf | :insertion => "any leaf"
  }

  if doubt.place is some(place) {
    extent = locate(place, book, pages) catch e {
      return Flag { span: doubt.span, message: e.message }
    }

    if is_all_marked(extent, is_marked) { return none }
    name = book.range_name(extent.first_leaf(), extent.last_leaf())
  }

  word = on_one_line(text[doubt.word.start..doubt.word.end])
  Flag { span: doubt.span, message: "Is {name} {state}? It isn't clear what \"{word}\" covers." }
}

// Asks about G4 in "lacks A1 (G4)". A place in parentheses has no note, since it's usually another
// name for the one before it. `marked` is the places that are surely in that state.
pub fn check_asides(
  lists: [PlaceList],
  marked: [Span],
  doubts: [Doubt],
  book: Book,
  pages: Pagination?,
  is_marked: [Bool],
  state: Str,
) -> List<Flag> {
  var at_risk = Set.of(doubts.map(doubt => doubt.span)), flags = List<Flag>()
  at_risk.extend(marked)
  for list in lists {
    explained = list.explains else continue
    if not at_risk.has(explained.span) { continue }
    outer = locate(explained, book, pages) catch _ { continue }
    for place in list.places {
      // A page and a leaf that disagree have a flag of their own.
      if (place.unit() == :page) != (explained.unit() == :page) { continue }
      inner = locate(place, book, pages) catch _ { continue }
      is_same = outer.includes(inner) or place.target is :groups(..) and inner.includes(outer)
      if is_same or is_all_marked(inner, is_marked) { continue }

      // So have a number and a signature.
      if place.unit() != explained.unit() and not inner.includes(outer) { continue }

      name = book.range_name(inner.first_leaf(), inner.last_leaf())
      message = "Is {name} {state}? It's in parentheses after a leaf that may be."
      flags.push(Flag { span: place.span, message })
    }
  }

  flags
}

fn is_all_marked(extent: Extent, is_marked: [Bool]) -> Bool {
  is_marked[extent.first_leaf()..=extent.last_leaf()].all(has_mark => has_mark)
}

fn splits_a_leaf(extent: Extent) -> Bool { extent.first_page % 2 == 1 or extent.last_page % 2 == 0 }

pub fn distinct_leaves(mentions: [Mention]) -> Size {
  var leaves = Set<Size>()
  for mention in mentions {
    for leaf in mention.extent.first_leaf()..=mention.extent.last_leaf() { leaves.add(leaf) }
  }

  leaves.size
}
