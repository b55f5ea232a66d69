// Which leaves each note is about, and so which are missing from this copy.
import ./book { Book }
import ./flag { Span }
import ./locate { Extent, locate, takes_in }
import ./losses
import ./notes { Note }
import ./pagination { Pagination }
import ./places { Place }

// One place in a note, and where it is in the book. `place` and `phrase` are in the description.
// `is_beside` means that the note is about a plate next to the leaf.
pub data Mention { extent: Extent, is_missing: Bool, is_beside: Bool, place: Span, phrase: Span }

// Whether the note says that the leaf at this position is missing.
pub spec fn says_missing(note: Note, book: Book, pages: Pagination?, leaf: Int) -> Bool {
  note.is_missing
    and note.topic is :leaf
    and note.places.any(place => takes_in(place, book, pages, leaf))
}

// A place that isn't in the book is left out here, since it has a flag of its own.
pub fn mentions_in(note: Note, book: Book, pages: Pagination?) -> List<Mention> {
  claim every leaf in 0..book.leaves.size {
    result.any(mention => mention.is_missing and mention.extent.covers(leaf))
      == says_missing(note, book, pages, leaf)
  }

  is_beside = note.topic is :picture(kind) and kind is not :illustration
  note.places.filter_map(place => {
    extent = locate(place, book, pages) catch _ { return none }
    Mention {
      extent,
      is_missing: note.is_about_missing_leaves(),
      is_beside,
      place: place.span,
      phrase: note.span,
    }
  })
}

pub fn all_mentions(all_notes: [Note], book: Book, pages: Pagination?) -> List<Mention> {
  claim every leaf in 0..book.leaves.size {
    result.any(mention => mention.is_missing and mention.extent.covers(leaf))
      == all_notes.any(note => says_missing(note, book, pages, leaf))
  }

  all_notes.flat_map(note => mentions_in(note, book, pages))
}

// Returns, for each leaf, whether it's missing.
pub fn missing_leaves(mentions: [Mention], leaf_count: Size) -> List<Bool> {
  claim result.size == leaf_count
  claim every leaf in 0..leaf_count {
    result[leaf] == mentions.any(mention => mention.is_missing and mention.extent.covers(leaf))
  }

  losses = mentions.filter(mention => mention.is_missing)
  List.filled_by(leaf_count, leaf => losses.any(mention => mention.extent.covers(leaf)))
}

// A place that isn't in the book has a flag of its own.
pub fn first_missing(place: Place, book: Book, pages: Pagination?, is_missing: [Bool]) -> Size? {
  extent = locate(place, book, pages) catch _ { return none }
  extent.first_leaf() + try is_missing[extent.first_leaf()..=extent.last_leaf()].find(true)
}

pub fn distinct_leaves(mentions: [Mention]) -> Size {
  var leaves = Set<Size>()
  for mention in mentions {
    for leaf in mention.extent.first_leaf()..=mention.extent.last_leaf() { leaves.add(leaf) }
  }

  leaves.size
}
