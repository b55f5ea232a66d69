// Leaves that were cut out or inserted when the book was made. They change how many pages it has,
// which a leaf that's missing from one copy doesn't.
import ./book { Book, Leaf, LeafName, count_leaves, has_inserted, is_in_gap }
import ./flag { Flag, Span, is_flagged }
import ./formula { max_leaves, too_many_leaves }
import ./locate { NotInBook, gap_beside, locate, takes_in }
import ./notes { Note }
import ./pagination { Pagination }
import ./places { Place, PlaceList }
import ./tokens { Tokens }

// Whether a list in the formula is written as in G4(-G4). (+-B2) is a leaf that was replaced.
pub fn is_cancellation(tokens: Tokens, list: PlaceList) -> Bool {
  has_minus(tokens, list.places[0]) and not tokens.is_word(list.places[list.places.size - 1].end)
}

pub fn has_minus(tokens: Tokens, place: Place) -> Bool {
  tokens.word(place.start - 1) == "-" and tokens.word(place.start - 2) is "(" | ","
}

// A place that isn't in the book has a flag of its own.
pub fn cancel(take book: Book, canceled: [Place]) -> Book {
  claim result.groups == book.groups
  claim every leaf in result.leaves { book.leaves.has(leaf) }
  claim every at, leaf in book.leaves {
    result.leaves.has(leaf) == not canceled.any(place => takes_in(place, book, none, at))
  }

  extents = canceled.filter_map(place => {
    locate(place, book, none) catch _ { return none }
  })

  book.cancel(List.filled_by(book.leaves.size, leaf => extents.any(extent => extent.covers(leaf))))
  book
}

// A place asks for this many leaves in a gap.
type Request { gap: Size, count: Int, span: Span }

// B8(B3+2) asks for two leaves after B3.
spec fn formula_asks_for(leaf: Leaf, place: Place) -> Bool {
  place.target is :leaves(_, name)
    and name.signature == leaf.name.signature
    and name.number == leaf.name.number
    and leaf.name.extra <= name.extra
}

// Which leaf a page is on depends on the insertions, so a page can't say where one goes.
fn gap_for(place: Place, book: Book) -> Size {
  claim if succeeds { result <= book.leaves.size }
  claim if succeeds {
    locate(place, book, none) returns extent and result == gap_beside(place, extent)
  }

  claim if place.target is :leaves(first, last) and first == last and first.extra == 0 {
    succeeds == book.leaves.any(leaf => leaf.name == first)
  }

  is_inserted = place.target is :leaves(first, last) and (first.extra > 0 or last.extra > 0)
  if is_inserted or place.target is :numbered(..) {
    fail NotInBook { message: `Place it by a folded leaf, as in "inserted after B3".` }
  }

  gap_beside(place, locate(place, book, none))
}

spec fn is_site(place: Place, book: Book, gap: Int) -> Bool {
  gap_for(place, book) returns found and found == gap
}

spec fn note_asks_for(leaf: Leaf, note: Note, book: Book) -> Bool {
  note.topic is :insertion
    and leaf.name.extra <= max(note.count else 1, 1)
    and any gap in 0..=book.leaves.size {
      is_in_gap(leaf, book.leaves, gap) and note.places.any(place => is_site(place, book, gap))
    }
}

// Whether each leaf that `after` has beyond those of `before` was asked for, in that gap.
pub spec fn adds_only_what_is_asked(
  before: Book,
  after: Book,
  in_formula: [Place],
  notes: [Note],
) -> Bool {
  every leaf in after.leaves {
    before.leaves.has(leaf)
      or in_formula.any(place => formula_asks_for(leaf, place))
      or notes.any(note => note_asks_for(leaf, note, before))
  }
}

// With one place, a note's count is all for that place.
spec fn least_at_each(note: Note) -> Int {
  if note.places.size == 1 { max(note.count else 1, 1) } else { 1 }
}

// Whether each place in a note about inserted leaves has got them, unless the note is flagged.
pub spec fn is_carried_out(note: Note, before: Book, after: Book, flags: [Flag]) -> Bool {
  note.topic is not :insertion
    or note.places.any(place => is_flagged(place.span, flags))
    or every place in note.places {
      any gap in 0..=before.leaves.size {
        is_site(place, before, gap) and every extra in 1..=least_at_each(note) {
          has_inserted(after.leaves, before.leaves, gap, extra)
        }
      }
    }
}

// Whether a place names only leaves that the note asks for in one of its gaps.
spec fn names_new_leaves(place: Place, note: Note, book: Book) -> Bool {
  :leaves(first, last) = place.target else return false
  first.signature == last.signature
    and first.number == last.number
    and last.extra <= max(note.count else 1, 1)
    and any gap in 0..=book.leaves.size {
      book.leaves.get(max(gap - 1, 0)) is some(beside)
        and is_in_gap(Leaf { name: first, group: beside.group }, book.leaves, gap)
        and note.places.any(other => is_site(other, book, gap))
    }
}

// Whether `now` is the same note, or has become one about the leaves that it inserts.
spec fn is_same_note(now: Note, note: Note, book: Book) -> Bool {
  now == note
    or note.topic is :insertion
      and now.is_missing == note.is_missing
      and every place in now.places { names_new_leaves(place, note, book) }
}

// Whether a note loses this leaf as one that it inserts. A leaf's name can't tell which group it's
// in if a signature is repeated.
pub spec fn is_lost_insertion(leaf: Leaf, notes: [Note], before: Book) -> Bool {
  any note in notes {
    note.is_missing
      and note.topic is :insertion
      and (note_asks_for(leaf, note, before) or not has_distinct_signatures(before))
  }
}

spec fn has_distinct_signatures(book: Book) -> Bool {
  every a, group in book.groups {
    every b, other in book.groups { a == b or group.signature != other.signature }
  }
}

// A range of new leaves takes in no other, since the leaves are in order.
pub proof fn only_new_leaves_are_taken_in(before: Book, after: Book, pages: Pagination?) {
  require before.groups == after.groups
  claim every place: Place {
    every note: Note {
      every at, leaf in after.leaves {
        if note.topic is :insertion
            and has_distinct_signatures(before)
            and names_new_leaves(place, note, before)
            and takes_in(place, after, pages, at) {
          note_asks_for(leaf, note, before)
        }
      }
    }
  }
}

// Inserts the leaves that the formula has, as in B8(B3+1), and those that the notes have. Each of
// those notes becomes a note about its new leaves.
pub fn insert(edit book: Book, in_formula: [Place], edit notes: List<Note>) -> List<Flag> {
  proved require every leaf in book.leaves { leaf.name.extra == 0 }
  claim book.groups == old book.groups and book.canceled == old book.canceled
  claim every leaf in old book.leaves { book.leaves.has(leaf) }
  claim every leaf in book.leaves { (old book.leaves).has(leaf) or leaf.name.extra > 0 }
  claim adds_only_what_is_asked(old book, book, in_formula, old notes)
  claim every note in old notes { is_carried_out(note, old book, book, result) }
  claim notes.size == (old notes).size
  claim every at, note in old notes { is_same_note(notes[at], note, old book) }

  (from_notes, problems) = requests_in_notes(notes, book)
  requests = requests_in_formula(in_formula, book) + from_notes
  (counts, refusals) = grant(requests, max_leaves - book.leaves.size)
  miscounts = check_counts(notes, counts, book)
  notes = notes.map(note => about_new_leaves(note, book))
  book.insert(counts)
  flags = problems + refusals + miscounts
  prove every request in requests {
    is_flagged(request.span, flags) or every extra in 1..=request.count {
      has_inserted(book.leaves, old book.leaves, request.gap, extra)
    }
  }

  flags
}

spec fn is_request_of(request: Request, note: Note, book: Book) -> Bool {
  note.topic is :insertion
    and request.count <= max(note.count else 1, 1)
    and request.gap <= book.leaves.size
    and note.places.any(place => is_site(place, book, request.gap))
}

spec fn is_requested(place: Place, note: Note, book: Book, requests: [Request]) -> Bool {
  any request in requests {
    is_site(place, book, request.gap)
      and request.gap <= book.leaves.size
      and request.count >= least_at_each(note)
      and note.places.any(other => other.span == request.span)
  }
}

fn requests_in_notes(notes: [Note], book: Book) -> (List<Request>, List<Flag>) {
  claim every request in result.0 { notes.any(note => is_request_of(request, note, book)) }
  claim every note in notes {
    every place in note.places {
      note.topic is not :insertion
        or is_flagged(place.span, result.1)
        or is_requested(place, note, book, result.0)
    }
  }

  var requests = List<Request>(), flags = List<Flag>()
  for note in notes {
    if note.topic is not :insertion or note.places.is_empty() { continue }
    (sites, problems) = find_sites(note.places, book)
    count = count_at_each(note, sites.size)
    requests.append(sites.map(((gap, place)) => Request { gap, count, span: place.span }))
    flags.append(problems)
    if note.count_at_each(sites.size) is none { flags.push(note.miscount(sites.size)) }
  }

  (requests, flags)
}

// A count that doesn't suit the gaps is flagged, and taken for one in each.
fn count_at_each(note: Note, gaps: Size) -> Int {
  claim 1 <= result <= max(note.count else 1, 1)
  claim if gaps <= note.places.size { result >= least_at_each(note) }

  note.count_at_each(gaps) else 1
}

fn requests_in_formula(in_formula: [Place], book: Book) -> List<Request> {
  claim every request in result {
    1 <= request.gap <= book.leaves.size and any place in in_formula {
      place.target is :leaves(_, name)
        and name.extra == request.count
        and name.signature == book.leaves[request.gap - 1].name.signature
        and name.number == book.leaves[request.gap - 1].name.number
    }
  }

  in_formula.filter_map(place => {
    :leaves(_, name) = place.target else return none
    if name.extra <= 0 { return none }
    folded = try book.find(LeafName { ..name, extra: 0 })
    Request { gap: folded + 1, count: name.extra, span: place.span }
  })
}

// Returns each different gap that these name.
fn find_sites(named: [Place], book: Book) -> (List<(Size, Place)>, List<Flag>) {
  claim result.0.size <= named.size
  claim every (gap, place) in result.0 {
    gap <= book.leaves.size and named.has(place) and is_site(place, book, gap)
  }

  claim every place in named {
    is_flagged(place.span, result.1) or result.0.any(site => is_site(place, book, site.0))
  }

  var sites = List<(Size, Place)>(), flags = List<Flag>()
  for place in named {
    gap = gap_for(place, book) catch e {
      flags.push(Flag { span: place.span, message: e.message })
      continue
    }

    if not sites.any(site => site.0 == gap) { sites.push((gap, place)) }
  }

  (sites, flags)
}

// Returns how many leaves go in each gap, of the `room` that there is for more. Two requests for
// one gap are about the same leaves, so the larger count stands.
fn grant(requests: [Request], room: Int) -> (Map<Size, Int>, List<Flag>) {
  claim every gap, count in result.0 {
    requests.any(request => request.gap == gap and request.count == count)
  }

  claim every request in requests {
    request.count <= (result.0.get(request.gap) else 0) or is_flagged(request.span, result.1)
  }

  var counts = Map<Size, Int>(), flags = List<Flag>(), left = room
  for request in requests {
    more = request.count - (counts.get(request.gap) else 0)
    if more > left {
      flags.push(Flag { span: request.span, message: too_many_leaves })
    } else if more > 0 {
      counts[request.gap] = request.count
      left -= more
    }
  }

  (counts, flags)
}

// Turns each note that inserts leaves in this book into one about those leaves, and keeps the rest.
pub fn with_new_leaves(notes: [Note], book: Book) -> List<Note> {
  claim result.size == notes.size
  claim every at, note in notes { is_same_note(result[at], note, book) }

  notes.map(note => about_new_leaves(note, book))
}

fn about_new_leaves(note: Note, book: Book) -> Note {
  claim is_same_note(result, note, book)

  if note.topic is not :insertion or note.places.is_empty() { return note }
  (sites, _) = find_sites(note.places, book)
  count = count_at_each(note, sites.size)
  places = sites.map(((gap, place)) => {
    Place { ..place, target: :leaves(book.inserted_name(gap, 1), book.inserted_name(gap, count)) }
  })

  Note { ..note, topic: :leaf, count: none, places }
}

// Compares what the notes count with what's inserted.
fn check_counts(notes: [Note], counts: Map<Size, Int>, book: Book) -> List<Flag> {
  var flags = List<Flag>()
  total = counts.values().sum()
  for note in notes {
    if note.topic is not :insertion { continue }
    if note.places.is_empty() and note.count is some(count) and count != total {
      message = "This counts {count_leaves(count)} as inserted, but the notes place {total}."
      flags.push(Flag { span: note.span, message })
    }

    if note.places.is_empty() and note.count is none and total == 0 {
      message = `Say where it's inserted, as in "inserted after B3".`
      flags.push(Flag { span: note.span, message })
    }

    // A loss of only some of the leaves in a gap doesn't say which.
    if not note.is_missing { continue }
    (sites, _) = find_sites(note.places, book)
    for (gap, _) in sites {
      inserted = counts.get(gap) else 0
      if count_at_each(note, sites.size) < inserted {
        last = book.inserted_name(gap, inserted)
        message =
          "{inserted} leaves are inserted there. Say which are missing, as in \"lacks {last}\"."
        flags.push(Flag { span: note.span, message })
      }
    }
  }

  flags
}
