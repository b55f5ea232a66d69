// Reads a whole description, and checks its parts against one another.
import ./alphabet { Alphabet }
import ./alterations
import ./book { Book }
import ./condition { Mention }
import ./doubt_checks
import ./facsimile_checks
import ./flag { Flag, Span, is_flagged }
import ./formula
import ./locate { takes_in }
import ./loss_checks
import ./page_checks
import ./pagination { Pagination, are_dealt_out, pages_in }
import ./pictures { Pictures }
import ./place_checks
import ./places { Place }
import ./reading { Reading }
import ./shortfalls

pub data Description {
  text: Text,
  alphabet: Alphabet,
  formula: Span?,
  book: Book,
  pages: Pagination?,
  restated: List<Pagination>,
  page_labels: List<Text>,
  places: List<Place>,
  mentions: List<Mention>,
  // These have one for each leaf.
  is_missing: List<Bool>,
  is_facsimile: List<Bool>,
  pictures: Pictures,
  // In the order of the text.
  flags: List<Flag>,
}

pub fn Description.read(text: Str) -> Description {
  claim result.text == text

  // This passes all of compare's claims on to callers.
  claim result == compare(text, Reading.of(text))

  // The book's groups are those of the formula's terms, by the alphabet that the text names.
  spec said = Reading.of(text)
  claim formula.are_all_written(result.book.groups, said.terms, said.alphabet)
  claim formula.skips_nothing(result.book.groups, said.terms, said.alphabet, result.flags)

  compare(text, Reading.of(text))
}

// These claims hold whatever the text was read as saying.
fn compare(text: Str, said: Reading) -> Description {
  claim result.text == text and result.alphabet == said.alphabet
  claim result.book.groups == said.groups
  claim every flag in said.problems { result.flags.has(flag) }

  // The book has each folded leaf that isn't canceled, and each inserted one that's asked for.
  spec folded = Book.unfold(said.groups)
  spec uninserted = alterations.cancel(folded, said.canceled)
  claim every at, leaf in folded.leaves {
    result.book.leaves.has(leaf)
      == not said.canceled.any(place => takes_in(place, folded, none, at))
  }

  claim alterations.adds_only_what_is_asked(
    uninserted,
    result.book,
    said.named.filter(place => place.is_within(said.formula_span)),
    said.all_notes,
  )
  claim every note in said.all_notes {
    alterations.is_carried_out(note, uninserted, result.book, result.flags)
  }

  // A note about a leaf that the book doesn't contain is always flagged.
  claim every place in result.places {
    place_checks.is_checked(place, result.book, result.pages, result.flags)
  }

  claim result.places == said.named
  claim every place in said.canceled { place_checks.is_checked(place, folded, none, result.flags) }

  // So are stated pages and leaves that don't come to two pages for each leaf.
  claim if result.pages is some(stated) and not page_checks.has_two_per_leaf(stated, result.book) {
    is_flagged(stated.span, result.flags)
  }

  // So is a second statement whose total differs, and a side that's left over in any of them.
  claim if result.pages is some(stated) {
    page_checks.flags_left_over(stated, result.flags)
      and every other in result.restated { page_checks.is_compared(other, stated, result.flags) }
  }

  // Those are the statements that were read. Each is whole, unless its parts are each over half the
  // book, and one that adds up to the book is never split.
  spec book_pages = 2 * result.book.leaves.size
  spec statements = pagination.all_of(result.pages, result.restated)
  claim (result.pages, result.restated) == pagination.settle(said.statements, book_pages)
  claim every statement in said.statements {
    pagination.is_settled(statement, book_pages, statements)
  }

  // The stated pages are dealt out in order, for as long as they and the leaves both last.
  claim result.page_labels.size
    == if result.pages is some(stated) {
      min(2 * result.book.leaves.size, pages_in(stated.runs))
    } else {
      0
    }

  claim if result.pages is some(stated) { are_dealt_out(result.page_labels, stated.runs) }

  // A leaf is missing exactly if it's mentioned as missing.
  claim result.is_missing.size == result.book.leaves.size
  claim every leaf, is_missing in result.is_missing {
    is_missing == result.mentions.any(mention => mention.is_missing and mention.extent.covers(leaf))
  }

  // It is if a note names it, and not otherwise, apart from the leaf that's inserted there in
  // "lacks the leaf inserted after G4".
  claim every leaf, is_missing in result.is_missing {
    is_said =
      said.all_notes.any(note => condition.says_missing(note, result.book, result.pages, leaf))
    is_missing == is_said
      or is_missing
        and alterations.is_lost_insertion(result.book.leaves[leaf], said.all_notes, uninserted)
  }

  // A note that says a missing leaf is there is flagged.
  claim every note in said.all_notes {
    loss_checks.is_uncontradicted(note, result.book, result.pages, result.is_missing, result.flags)
  }

  // A number means its first page or leaf, so a loss is flagged if it could mean another.
  claim every note in said.all_notes {
    loss_checks.has_one_meaning(note, result.pages, result.flags)
  }

  // A loss that names no leaf is flagged, unless it counts just those that other notes name.
  claim every note in said.all_notes {
    if note.is_missing and note.topic is :leaf and note.places.is_empty() {
      note.count == result.is_missing.count(is_gone => is_gone)
        or is_flagged(note.span, result.flags)
    }
  }

  // So is a statement such as "51 (of 52) leaves".
  claim every stated in statements {
    stated.lacking == 0
      or stated.lacking == result.is_missing.count(is_gone => is_gone)
      or is_flagged(stated.span, result.flags)
  }

  // Every plate is in a gap of the book, and is marked as missing if a note says so.
  claim pictures.are_sound(result.pictures.sites, said.all_notes, result.book)
  claim every note in said.all_notes {
    pictures.is_loss_marked(note, result.pictures.sites, result.book, result.pages)
      and pictures.is_unplaced_loss_checked(
        note, said.all_notes, result.pictures.sites, result.book, result.flags,
      )
  }

  // No count of pictures is cut short by another, whether they're placed or not.
  claim every note in said.all_notes {
    pictures.is_placed(note, result.pictures.sites, result.book, result.pages)
      and pictures.is_count_listed(note, said.all_notes, result.pictures)
  }

  // Whatever a word of loss may cover ends as a flag or a missing mark.
  claim every doubt in said.doubts {
    doubt_checks.is_resolved(doubt, result.book, result.pages, result.is_missing, result.flags)
  }

  // A leaf is shown as a facsimile exactly if a note calls it one and it isn't missing.
  spec in_facsimile = alterations.with_new_leaves(said.facsimiles.notes, uninserted)
  claim result.is_facsimile.size == result.book.leaves.size
  claim every leaf, is_shown in result.is_facsimile {
    is_shown
      == (not result.is_missing[leaf]
        and facsimile_checks.is_named(leaf, in_facsimile, result.book, result.pages))
  }

  claim facsimile_checks.is_all_disclosed(
    in_facsimile, said.facsimiles.doubts, result.book, result.pages, result.is_facsimile,
    result.flags,
  )

  named = said.named
  as_folded = Book.unfold(said.groups)
  cancel_flags = place_checks.check_places(said.canceled, as_folded, none)
  var book = alterations.cancel(as_folded, said.canceled), all_notes = said.all_notes
  in_formula = named.filter(place => place.is_within(said.formula_span))
  facsimiles = alterations.with_new_leaves(said.facsimiles.notes, book)
  insert_flags = alterations.insert(edit book, in_formula, edit all_notes)
  (pages, restated) = pagination.settle(said.statements, book.page_count())
  prove every at, note in said.all_notes {
    every position, leaf in book.leaves {
      if condition.says_missing(all_notes[at], book, pages, position) {
        all_notes[at] == note or alterations.is_lost_insertion(leaf, said.all_notes, uninserted)
      }
    }
  } by {
    alterations.only_new_leaves_are_taken_in(uninserted, book, pages)
  }

  mentions = condition.all_mentions(all_notes, book, pages)
  is_missing = condition.missing_leaves(mentions, book.leaves.size)
  missing_count = is_missing.count(is_gone => is_gone)
  (is_facsimile, facsimile_flags) =
    facsimile_checks.check_facsimiles(facsimiles, said, text, book, pages, is_missing)
  lost = mentions.filter(mention => mention.is_missing).map(mention => mention.place)
  all_stated = if pages is some(stated) { restated + [stated] } else { restated }
  lacking = all_stated.filter_map(stated => shortfalls.of_statement(stated))
  shortfall_flags = loss_checks.check_losses(lacking, book, pages, missing_count)
  prove every stated in all_stated {
    stated.lacking == 0
      or stated.lacking == missing_count
      or is_flagged(stated.span, shortfall_flags)
  }

  (pictured, picture_flags) = pictures.find(said.all_notes, book, pages)

  flags = flag.collect([
    said.problems,
    cancel_flags,
    insert_flags,
    picture_flags,
    facsimile_flags,
    pictured.check_leaves(book, is_missing),
    loss_checks.check_losses(all_notes, book, pages, missing_count),
    shortfall_flags,
    loss_checks.check_repeated_pages(said.all_notes, pages),
    loss_checks.check_presence(all_notes, book, pages, is_missing),
    doubt_checks.check_doubts(said.doubts, text, book, pages, is_missing, "missing"),
    loss_checks.check_completeness(said.called_complete, all_notes + lacking),
    said.lists.flat_map(list => place_checks.check_explanation(list, book, pages)),
    doubt_checks.check_asides(said.lists, lost, said.doubts, book, pages, is_missing, "missing"),
    place_checks.check_places(named, book, pages),
    page_checks.check_pages(book, pages, missing_count),
    if pages is some(stated) { page_checks.check_left_over(stated) } else { [] },
    if pages is some(stated) { page_checks.check_restated(restated, stated) } else { [] },
  ])

  Description {
    text,
    alphabet: said.alphabet,
    formula: said.formula_span,
    book,
    pages,
    restated,
    page_labels: if pages is some(stated) { stated.labels(book.page_count()) } else { [] },
    places: named,
    mentions,
    is_missing,
    is_facsimile,
    pictures: pictured,
    flags,
  }
}

pub fn Description.quote(self, span: Span) -> Str { @text[span.start..span.end] }

// A page that the stated pages don't reach has a question mark.
pub fn Description.page_label(self, position: Size) -> Text {
  if position < @page_labels.size { @page_labels[position] } else { "?" }
}
