// Reads a whole description, and checks its parts against one another.
import ./alphabet { Alphabet }
import ./alterations
import ./book { Book, count_leaves }
import ./condition { Mention }
import ./flag { Flag, Span, is_flagged }
import ./formula
import ./locate { locate, names_absent_leaf, names_absent_number, takes_in }
import ./losses { Doubt }
import ./notes { Note }
import ./pagination { Pagination, are_dealt_out, pages_in, stated_pages_in }
import ./pictures { Pictures }
import ./places { Place, PlaceList }
import ./reading { Reading }
import ./shortfalls

pub data Description {
  text: Text,
  alphabet: Alphabet,
  formula: Span?,
  book: Book,
  pages: Pagination?,
  restated: List<Pagination>,
  page_labels: List<Text>,
  places: List<Place>,
  mentions: List<Mention>,
  // These have one for each leaf.
  is_missing: List<Bool>,
  is_facsimile: List<Bool>,
  pictures: Pictures,
  // In the order of the text.
  flags: List<Flag>,
}

pub fn Description.read(text: Str) -> Description {
  claim result.text == text

  // This passes all of compare's claims on to callers.
  claim result == compare(text, Reading.of(text))

  // The book's groups are those of the formula's terms, by the alphabet that the text names.
  spec said = Reading.of(text)
  claim formula.are_all_written(result.book.groups, said.terms, said.alphabet)
  claim formula.skips_nothing(result.book.groups, said.terms, said.alphabet, result.flags)

  compare(text, Reading.of(text))
}

// These claims hold whatever the text was read as saying.
fn compare(text: Str, said: Reading) -> Description {
  claim result.text == text and result.alphabet == said.alphabet
  claim result.book.groups == said.groups
  claim every flag in said.problems { result.flags.has(flag) }

  // The book has each folded leaf that isn't canceled, and each inserted one that's asked for.
  spec folded = Book.unfold(said.groups)
  spec uninserted = alterations.cancel(folded, said.canceled)
  claim every at, leaf in folded.leaves {
    result.book.leaves.has(leaf)
      == not said.canceled.any(place => takes_in(place, folded, none, at))
  }

  claim alterations.adds_only_what_is_asked(
    uninserted,
    result.book,
    said.named.filter(place => place.is_within(said.formula_span)),
    said.all_notes,
  )
  claim every note in said.all_notes {
    alterations.is_carried_out(note, uninserted, result.book, result.flags)
  }

  // A note about a leaf that the book doesn't contain is always flagged.
  claim every place in result.places { is_checked(place, result.book, result.pages, result.flags) }
  claim result.places == said.named
  claim every place in said.canceled { is_checked(place, folded, none, result.flags) }

  // So are stated pages and leaves that don't come to two pages for each leaf.
  claim if result.pages is some(stated) and not has_two_per_leaf(stated, result.book) {
    is_flagged(stated.span, result.flags)
  }

  // So is a second statement whose total differs, and a side that's left over in any of them.
  claim if result.pages is some(stated) {
    flags_left_over(stated, result.flags)
      and every other in result.restated { is_compared(other, stated, result.flags) }
  }

  // Those are the statements that were read. Each is whole, unless its parts are each over half the
  // book, and one that adds up to the book is never split.
  spec book_pages = 2 * result.book.leaves.size
  spec statements = pagination.all_of(result.pages, result.restated)
  claim (result.pages, result.restated) == pagination.settle(said.statements, book_pages)
  claim every statement in said.statements {
    pagination.is_settled(statement, book_pages, statements)
  }

  // The stated pages are dealt out in order, for as long as they and the leaves both last.
  claim result.page_labels.size
    == if result.pages is some(stated) {
      min(2 * result.book.leaves.size, pages_in(stated.runs))
    } else {
      0
    }

  claim if result.pages is some(stated) { are_dealt_out(result.page_labels, stated.runs) }

  // A leaf is missing exactly if it's mentioned as missing.
  claim result.is_missing.size == result.book.leaves.size
  claim every leaf, is_missing in result.is_missing {
    is_missing == result.mentions.any(mention => mention.is_missing and mention.extent.covers(leaf))
  }

  // It is if a note names it, and not otherwise, apart from the leaf that's inserted there in
  // "lacks the leaf inserted after G4".
  claim every leaf, is_missing in result.is_missing {
    is_said =
      said.all_notes.any(note => condition.says_missing(note, result.book, result.pages, leaf))
    is_missing == is_said
      or is_missing
        and alterations.is_lost_insertion(result.book.leaves[leaf], said.all_notes, uninserted)
  }

  // A note that says a missing leaf is there is flagged.
  claim every note in said.all_notes {
    condition.is_uncontradicted(note, result.book, result.pages, result.is_missing, result.flags)
  }

  // A number means its first page or leaf, so a loss is flagged if it could mean another.
  claim every note in said.all_notes { condition.has_one_meaning(note, result.pages, result.flags) }

  // A loss that names no leaf is flagged, unless it counts just those that other notes name.
  claim every note in said.all_notes {
    if note.is_missing and note.topic is :leaf and note.places.is_empty() {
      note.count == result.is_missing.count(is_gone => is_gone)
        or is_flagged(note.span, result.flags)
    }
  }

  // So is a statement such as "51 (of 52) leaves".
  claim every stated in statements {
    stated.lacking == 0
      or stated.lacking == result.is_missing.count(is_gone => is_gone)
      or is_flagged(stated.span, result.flags)
  }

  // Every plate is in a gap of the book, and is marked as missing if a note says so.
  claim pictures.are_sound(result.pictures.sites, said.all_notes, result.book)
  claim every note in said.all_notes {
    pictures.is_loss_marked(note, result.pictures.sites, result.book, result.pages)
      and pictures.is_unplaced_loss_checked(
        note, said.all_notes, result.pictures.sites, result.book, result.flags,
      )
  }

  // No count of pictures is cut short by another, whether they're placed or not.
  claim every note in said.all_notes {
    pictures.is_placed(note, result.pictures.sites, result.book, result.pages)
      and pictures.is_count_listed(note, said.all_notes, result.pictures)
  }

  // Whatever a word of loss may cover ends as a flag or a missing mark.
  claim every doubt in said.doubts {
    condition.is_resolved(doubt, result.book, result.pages, result.is_missing, result.flags)
  }

  // A leaf is shown as a facsimile exactly if a note calls it one and it isn't missing.
  spec in_facsimile = alterations.with_new_leaves(said.facsimiles.notes, uninserted)
  claim result.is_facsimile.size == result.book.leaves.size
  claim every leaf, is_shown in result.is_facsimile {
    is_shown
      == (not result.is_missing[leaf]
        and condition.is_named(leaf, in_facsimile, result.book, result.pages))
  }

  claim is_all_disclosed(
    in_facsimile, said.facsimiles.doubts, result.book, result.pages, result.is_facsimile,
    result.flags,
  )

  named = said.named
  as_folded = Book.unfold(said.groups)
  cancel_flags = check_places(said.canceled, as_folded, none)
  var book = alterations.cancel(as_folded, said.canceled), all_notes = said.all_notes
  in_formula = named.filter(place => place.is_within(said.formula_span))
  facsimiles = alterations.with_new_leaves(said.facsimiles.notes, book)
  insert_flags = alterations.insert(edit book, in_formula, edit all_notes)
  (pages, restated) = pagination.settle(said.statements, book.page_count())
  prove every at, note in said.all_notes {
    every position, leaf in book.leaves {
      if condition.says_missing(all_notes[at], book, pages, position) {
        all_notes[at] == note or alterations.is_lost_insertion(leaf, said.all_notes, uninserted)
      }
    }
  } by {
    alterations.only_new_leaves_are_taken_in(uninserted, book, pages)
  }

  mentions = condition.all_mentions(all_notes, book, pages)
  is_missing = condition.missing_leaves(mentions, book.leaves.size)
  missing_count = is_missing.count(is_gone => is_gone)
  (is_facsimile, facsimile_flags) =
    check_facsimiles(facsimiles, said, text, book, pages, is_missing)
  lost = mentions.filter(mention => mention.is_missing).map(mention => mention.place)
  all_stated = if pages is some(stated) { restated + [stated] } else { restated }
  lacking = all_stated.filter_map(stated => shortfalls.of_statement(stated))
  shortfall_flags = check_losses(lacking, book, pages, missing_count)
  prove every stated in all_stated {
    stated.lacking == 0
      or stated.lacking == missing_count
      or is_flagged(stated.span, shortfall_flags)
  }

  spec facsimile_problems = facsimile_flags
  spec shortfall_problems = shortfall_flags
  (pictured, picture_flags) = pictures.find(said.all_notes, book, pages)

  flags = flag.collect([
    said.problems,
    cancel_flags,
    insert_flags,
    picture_flags,
    facsimile_flags,
    pictured.check_leaves(book, is_missing),
    check_losses(all_notes, book, pages, missing_count),
    shortfall_flags,
    condition.check_repeated_pages(said.all_notes, pages),
    condition.check_presence(all_notes, book, pages, is_missing),
    condition.check_doubts(said.doubts, text, book, pages, is_missing, "missing"),
    check_completeness(said.called_complete, all_notes + lacking),
    said.lists.flat_map(list => check_explanation(list, book, pages)),
    condition.check_asides(said.lists, lost, said.doubts, book, pages, is_missing, "missing"),
    check_places(named, book, pages),
    check_pages(book, pages, missing_count),
    if pages is some(stated) { check_left_over(stated) } else { [] },
    if pages is some(stated) { check_restated(restated, stated) } else { [] },
  ])

  prove every found in facsimile_problems { flags.has(found) }
  prove every found in shortfall_problems { flags.has(found) }
  Description {
    text,
    alphabet: said.alphabet,
    formula: said.formula_span,
    book,
    pages,
    restated,
    page_labels: if pages is some(stated) { stated.labels(book.page_count()) } else { [] },
    places: named,
    mentions,
    is_missing,
    is_facsimile,
    pictures: pictured,
    flags,
  }
}

pub fn Description.quote(self, span: Span) -> Str { @text[span.start..span.end] }

// A page that the stated pages don't reach has a question mark.
pub fn Description.page_label(self, position: Size) -> Text {
  if position < @page_labels.size { @page_labels[position] } else { "?" }
}

spec fn has_two_per_leaf(stated: Pagination, book: Book) -> Bool {
  stated_pages_in(stated.runs) == 2 * book.leaves.size
}

fn check_pages(book: Book, pages: Pagination?, missing_count: Size) -> List<Flag> {
  claim result.is_empty() == not (pages is some(stated) and not has_two_per_leaf(stated, book))
  claim if pages is some(stated) and not result.is_empty() { is_flagged(stated.span, result) }

  stated = pages else return []
  excess = stated.page_count() - book.page_count()
  if excess == 0 { return [] }

  var (message, hint) = if stated.has_only_leaves() {
    total = count_leaves(stated.page_count() / 2)
    made = "the formula's {book.leaves.size}"
    ("The statement comes to {total}, which is {difference(excess / 2)} for {made}.", "the")
  } else {
    made = "{count_leaves(book.leaves.size)} ({book.page_count()} pages)"
    total = if stated.runs.all(run => run.unit is :page) {
      "pages come to {stated.page_count()}"
    } else {
      "leaves and pages come to {stated.page_count()} pages"
    }

    ("The stated {total}, which is {difference(excess)} for {made}.", "the pages of")
  }

  if excess == -2 * missing_count { message.add(" Count {hint} missing leaves too.") }
  [Flag { span: stated.span, message }]
}

spec fn flags_left_over(stated: Pagination, flags: [Flag]) -> Bool {
  every run in stated.runs {
    run.numbering is not :left_over or is_flagged(run.span, flags)
  }
}

fn check_left_over(stated: Pagination) -> List<Flag> {
  claim flags_left_over(stated, result)

  stated.runs.filter(run => run.numbering is :left_over).map(run => Flag {
    span: run.span,
    message: "An odd number of pages comes before these leaves, so one side is left over.",
  })
}

spec fn is_compared(other: Pagination, stated: Pagination, flags: [Flag]) -> Bool {
  flags_left_over(other, flags)
    and (stated_pages_in(other.runs) == stated_pages_in(stated.runs)
      or is_flagged(other.span, flags))
}

fn check_restated(others: [Pagination], stated: Pagination) -> List<Flag> {
  claim every other in others { is_compared(other, stated, result) }

  total = stated.page_count()
  first = if stated.has_only_leaves() { count_leaves(total / 2) } else { "{total} pages" }
  differences = others.filter(other => other.page_count() != total).map(other => {
    count = other.page_count()
    message = if other.has_only_leaves() {
      "This comes to {count_leaves(count / 2)}, but the book is also stated as {first}."
    } else if stated.has_only_leaves() {
      "These pages come to {count}, but the book is also stated as {first}."
    } else {
      "These pages come to {count}, but they're also stated as {total}."
    }

    Flag { span: other.span, message }
  })

  differences + others.flat_map(other => check_left_over(other))
}

fn difference(excess: Int) -> Text {
  if excess > 0 { "{excess} too many" } else { "{-excess} too few" }
}

// A place is flagged if the book lacks a leaf or a number that it names, or has no leaf that it
// takes in.
spec fn is_checked(place: Place, book: Book, pages: Pagination?, flags: [Flag]) -> Bool {
  is_in_book = any leaf in 0..book.leaves.size { takes_in(place, book, pages, leaf) }
  is_absent = names_absent_leaf(place, book) or names_absent_number(place, pages)
  is_in_book and not is_absent or is_flagged(place.span, flags)
}

fn check_places(named: [Place], book: Book, pages: Pagination?) -> List<Flag> {
  claim every place in named { is_checked(place, book, pages, result) }

  var flags = List<Flag>()
  for place in named {
    _ = locate(place, book, pages) catch e {
      flags.push(Flag { span: place.span, message: e.message })
    }
  }

  flags
}

fn check_losses(all_notes: [Note], book: Book, pages: Pagination?, total: Size) -> List<Flag> {
  claim every note in all_notes {
    if note.is_missing and note.topic is :leaf and note.places.is_empty() {
      note.count == total or is_flagged(note.span, result)
    }
  }

  all_notes.filter(note => note.is_about_missing_leaves()).filter_map(note => {
    condition.check_loss(note, condition.mentions_in(note, book, pages), total)
  })
}

// Whatever may be a facsimile and isn't shown as one is flagged, be it missing, not in the book,
// unnamed or in doubt.
spec fn is_all_disclosed(
  facsimiles: [Note],
  doubts: [Doubt],
  book: Book,
  pages: Pagination?,
  is_facsimile: [Bool],
  flags: [Flag],
) -> Bool {
  (every doubt in doubts {
    condition.is_resolved(doubt, book, pages, is_facsimile, flags)
  })
    and every note in facsimiles {
      condition.is_disclosed(note, book, pages, is_facsimile, flags)
        and (every place in note.places { is_checked(place, book, pages, flags) })
        and (not note.places.is_empty()
          or note.count == is_facsimile.count(is_shown => is_shown)
          or is_flagged(note.span, flags))
    }
}

// Returns, for each leaf, whether it's shown as a facsimile.
fn check_facsimiles(
  facsimiles: [Note],
  said: Reading,
  text: Str,
  book: Book,
  pages: Pagination?,
  is_missing: [Bool],
) -> (List<Bool>, List<Flag>) {
  require is_missing.size == book.leaves.size
  claim result.0.size == book.leaves.size
  claim every leaf, is_shown in result.0 {
    is_shown == (not is_missing[leaf] and condition.is_named(leaf, facsimiles, book, pages))
  }

  claim is_all_disclosed(facsimiles, said.facsimiles.doubts, book, pages, result.0, result.1)

  (is_facsimile, clashes) = condition.mark_facsimiles(facsimiles, book, pages, is_missing)
  named = facsimiles.flat_map(note => note.places)
  spans = named.map(place => place.span)
  (doubts, state) = (said.facsimiles.doubts, "in facsimile")
  flags = flag.collect([
    clashes,
    check_places(named, book, pages),
    condition.check_facsimile_counts(facsimiles, book, pages, is_facsimile),
    condition.check_doubts(doubts, text, book, pages, is_facsimile, state),
    condition.check_asides(said.lists, spans, doubts, book, pages, is_facsimile, state),
  ])

  (is_facsimile, flags)
}

// In "B2 (pp. 3-4)", those pages have to be on that leaf. So too in "p. 3 (B2)" and "B2 (f. 6)".
fn check_explanation(list: PlaceList, book: Book, pages: Pagination?) -> List<Flag> {
  explained = list.explains else return []
  list.places.filter_map(place => {
    if place.unit() == explained.unit() { return none }

    // A place that isn't in the book has a flag of its own.
    outer = locate(explained, book, pages) catch _ { return none }
    inner = locate(place, book, pages) catch _ { return none }
    if outer.includes(inner) { return none }

    // It may be of a whole list, as in "B8 and C1 (ff. 12-13)".
    has_page = place.unit() == :page or explained.unit() == :page
    if not has_page and inner.includes(outer) { return none }

    numbered = if place.unit() == :page or explained.unit() is none { inner } else { outer }
    leaves = book.range_name(numbered.first_leaf(), numbered.last_leaf())
    message = if has_page {
      "The page and the leaf disagree: those pages are on {leaves}."
    } else {
      "The number and the signature disagree: by its number, this is {leaves}."
    }

    Flag { span: place.span, message }
  })
}

// Flags "complete" in a description of a copy that isn't.
fn check_completeness(called_complete: [Span], all_notes: [Note]) -> List<Flag> {
  if not all_notes.any(note => note.is_missing) { return [] }
  message = "The copy is called complete, but something is missing."
  called_complete.map(span => Flag { span, message })
}
