// Leaves that were cut out or inserted when the book was made. They change how many pages it has,
// which a leaf that's missing from one copy doesn't.
import ./book { Book, LeafName, count_leaves }
import ./flag { Flag, Span }
import ./formula { max_leaves }
import ./locate { gap_beside, locate }
import ./notes { Note }
import ./places { Place, PlaceList }
import ./tokens { Tokens }

// Whether a list in the formula is written as in G4(-G4). (+-B2) is a leaf that was replaced.
pub fn is_cancellation(tokens: Tokens, list: PlaceList) -> Bool {
  start = list.places[0].start
  has_minus = tokens.word(start - 1) == "-" and tokens.word(start - 2) is "(" | ","
  has_minus and not tokens.is_word(list.places[list.places.size - 1].end)
}

// A place that isn't in the book has a flag of its own, here and below.
pub fn cancel(edit book: Book, canceled: [Place]) {
  extents = canceled.filter_map(place => {
    locate(place, book, none) catch _ { return none }
  })

  book.cancel(List.filled_by(book.leaves.size, leaf => extents.any(extent => extent.covers(leaf))))
}

// Inserts the leaves that the formula has, as in B8(B3+1), and those that the notes have. Each of
// those notes becomes a note about its new leaves.
pub fn insert(edit book: Book, in_formula: [Place], edit notes: List<Note>) -> List<Flag> {
  proved require every leaf in book.leaves { leaf.name.extra == 0 }
  claim book.groups == old book.groups

  // Two notes about one gap are about the same leaves, so the larger count stands.
  var counts = Map<Size, Int>(), flags = List<Flag>()
  for place in in_formula {
    if place.target is :leaves(_, name) and name.extra > 0 {
      folded = book.find(LeafName { ..name, extra: 0 }) else continue
      request(edit counts, folded + 1, name.extra, book, place, edit flags)
    }
  }

  var losses = List<Loss>()
  for edit note in notes {
    if note.topic is not :insertion or note.places.is_empty() { continue }
    sites = find_sites(book, note, edit flags)
    each_count = note.count_at_each(sites.size) else {
      flags.push(note.miscount(sites.size))
      1
    }

    for (gap, place) in sites {
      request(edit counts, gap, each_count, book, place, edit flags)
      if note.is_missing {
        losses.push(Loss { gap, count: each_count, span: note.span })
      }
    }

    note.count = none
    note.topic = :leaf
    note.places = sites.map(((gap, place)) => {
      Place {
        ..place,
        target: :leaves(book.inserted_name(gap, 1), book.inserted_name(gap, each_count)),
      }
    })
  }

  flags.append(losses.filter_map(loss => check_loss(loss, counts, book)))
  book.insert(counts)
  total = counts.values().sum()
  for note in notes {
    if note.topic is :insertion and note.count is some(count) and count != total {
      flags.push(Flag {
        span: note.span,
        message: "This counts {count_leaves(count)} as inserted, but the notes place {total}.",
      })
    }
  }

  flags
}

// A note says that this many of the leaves in a gap are missing.
type Loss { gap: Size, count: Int, span: Span }

// Unless that's all of them, it doesn't say which.
fn check_loss(loss: Loss, counts: Map<Size, Int>, book: Book) -> Flag? {
  inserted = try counts.get(loss.gap)
  if inserted <= loss.count { return none }
  last = book.inserted_name(loss.gap, inserted)
  Flag {
    span: loss.span,
    message: "{inserted} leaves are inserted there. Say which are missing, as in \"lacks {last}\".",
  }
}

// Returns each different gap that a note names.
fn find_sites(book: Book, note: Note, edit flags: List<Flag>) -> List<(Size, Place)> {
  var sites = List<(Size, Place)>()
  for place in note.places {
    // Which leaf a page is on depends on the insertions, so a page can't say where one goes.
    if place.target is :pages(..) or place.target is :leaves(name, _) and name.extra > 0 {
      flags.push(Flag {
        span: place.span,
        message: `Place it by a folded leaf, as in "inserted after B3".`,
      })

      continue
    }

    extent = locate(place, book, none) catch _ { continue }
    gap = gap_beside(place, extent)
    if not sites.any(site => site.0 == gap) { sites.push((gap, place)) }
  }

  sites
}

fn request(
  edit counts: Map<Size, Int>,
  gap: Size,
  count: Int,
  book: Book,
  place: Place,
  edit flags: List<Flag>,
) {
  had = counts.get(gap) else 0
  if count - had > max_leaves - book.leaves.size - counts.values().sum() {
    flags.push(Flag { span: place.span, message: formula.too_many_leaves })
  } else {
    counts[gap] = max(had, count)
  }
}
