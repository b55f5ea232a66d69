// Reads a whole description, and checks its parts against one another.
import ./alphabet { Alphabet }
import ./alphabet_line
import ./alterations
import ./book { Book, count_leaves }
import ./condition { Mention }
import ./flag { Flag, Span }
import ./formula
import ./locate { locate, names_absent_leaf }
import ./losses { Doubt }
import ./notes { Note }
import ./pagination { Pagination, position_in }
import ./pictures { Pictures }
import ./places { Place, PlaceList }
import ./tokens { Tokens }

pub data Description {
  text: Text,
  alphabet: Alphabet,
  formula: Span?,
  book: Book,
  pages: Pagination?,
  page_labels: List<Text>,
  places: List<Place>,
  mentions: List<Mention>,
  // One for each leaf.
  is_missing: List<Bool>,
  pictures: Pictures,
  // In the order of the text.
  flags: List<Flag>,
}

pub fn Description.read(text: Str) -> Description {
  claim result.text == text

  // A note about a leaf that the book doesn't contain is always flagged.
  claim every place in result.places {
    if names_absent_leaf(place, result.book) { result.flags.any(flag => flag.span == place.span) }
  }

  // So are stated pages that don't come to two for each leaf.
  claim if result.pages is some(stated) and not has_two_per_leaf(stated, result.book) {
    result.flags.any(flag => flag.span == stated.span)
  }

  // The stated pages are dealt out in order, for as long as they and the leaves both last.
  claim result.page_labels.size
    == if result.pages is some(stated) {
      min(2 * result.book.leaves.size, stated.runs.sum(run => run.last - run.first + 1))
    } else {
      0
    }

  claim if result.pages is some(stated) {
    every at, run in stated.runs {
      every number in run.first..=run.last {
        position = position_in(stated.runs, at, number)
        if position < 2 * result.book.leaves.size {
          result.page_labels[position] == run.label(number)
        }
      }
    }
  }

  // A leaf is missing exactly if a note says so.
  claim result.is_missing.size == result.book.leaves.size
  claim every leaf, is_missing in result.is_missing {
    is_missing == result.mentions.any(mention => mention.is_missing and mention.extent.covers(leaf))
  }

  Reading { alphabet, formula_span, book, pages, lists, all_notes, doubts, words, problems } =
    read_parts(text)
  named = lists.flat_map(list => list.places)
  mentions = all_notes.flat_map(note => condition.mentions_in(note, book, pages))
  is_missing = condition.missing_leaves(mentions, book.leaves.size)
  missing_count = is_missing.count(is_gone => is_gone)

  var flags = problems
  pictured = pictures.find(all_notes, book, pages, edit flags)
  flags.append(pictured.check_leaves(book, is_missing))
  flags.append(check_losses(all_notes, book, pages, missing_count))
  flags.append(
    doubts.filter_map(doubt => condition.check_doubt(doubt, text, book, pages, is_missing))
  )
  flags.append(check_completeness(words, all_notes.any(note => note.is_missing)))
  flags.append(lists.flat_map(list => check_explanation(list, book, pages)))
  flags.append(condition.check_asides(lists, mentions, doubts, book, pages, is_missing))
  flags.append(check_places(named, book, pages))
  if pages is some(stated) and check_pages(book, stated, missing_count) is some(flag) {
    flags.push(flag)
  }

  flags.sort_by(flag => flag.span.start)
  Description {
    text,
    alphabet,
    formula: formula_span,
    book,
    pages,
    page_labels: if pages is some(stated) { stated.labels(book.page_count()) } else { [] },
    places: named,
    mentions,
    is_missing,
    pictures: pictured,
    flags,
  }
}

// What the text says, before its parts are compared. `problems` came up while reading it.
type Reading {
  alphabet: Alphabet,
  formula_span: Span?,
  book: Book,
  pages: Pagination?,
  lists: List<PlaceList>,
  all_notes: List<Note>,
  doubts: List<Doubt>,
  words: Tokens,
  problems: List<Flag>,
}

// The alphabet, the formula and the pages are each blanked out once they're read. Whatever names a
// leaf after that is a note.
fn read_parts(text: Str) -> Reading {
  var words = Tokens.new(text), problems = List<Flag>()
  alphabet = alphabet_line.extract(edit words, edit problems)
  terms = formula.find(words)
  var book = Book.unfold(formula.expand(words, terms, alphabet, edit problems))
  formula_span = terms.last().map(last => {
    words.span(terms[0].start, words.after_parenthesis(last.end))
  })

  for term in terms { words.blank_out(term.start, term.end) }
  if terms.is_empty() and not text.is_blank() {
    message = `There's no formula. Write one such as "Collation: A-F8 G4."`
    problems.push(Flag { span: Span { start: 0, end: 0 }, message })
  }

  pages = pagination.extract(edit words, edit problems)
  var lists = List<PlaceList>(), canceled = List<Place>()
  for list in places.find(words) {
    if is_within(list.places[0], formula_span) and alterations.is_cancellation(words, list) {
      canceled.extend(list.places)
    } else {
      lists.push(list)
    }
  }

  problems.append(check_places(canceled, book, none))
  alterations.cancel(edit book, canceled)

  var (all_notes, subjects, unclear) = notes.find(words, lists)
  doubts = losses.find_doubts(words, subjects, formula_span)
  in_formula = lists.flat_map(list => list.places).filter(place => is_within(place, formula_span))
  problems.append(unclear)
  problems.append(alterations.insert(edit book, in_formula, edit all_notes))
  Reading { alphabet, formula_span, book, pages, lists, all_notes, doubts, words, problems }
}

pub fn Description.quote(self, span: Span) -> Str { @text[span.start..span.end] }

// A page that the stated pages don't reach has a question mark.
pub fn Description.page_label(self, position: Size) -> Text {
  if position < @page_labels.size { @page_labels[position] } else { "?" }
}

fn is_within(place: Place, outer: Span?) -> Bool {
  outer is some(span) and span.start <= place.span.start < span.end
}

spec fn has_two_per_leaf(stated: Pagination, book: Book) -> Bool {
  stated.runs.sum(run => run.last - run.first + 1) == 2 * book.leaves.size
}

fn check_pages(book: Book, stated: Pagination, missing_count: Size) -> Flag? {
  claim (result is none) == has_two_per_leaf(stated, book)

  excess = stated.page_count() - book.page_count()
  if excess == 0 { return none }

  difference = if excess > 0 { "{excess} too many" } else { "{-excess} too few" }
  made = "{count_leaves(book.leaves.size)} ({book.page_count()} pages)"
  message = "The stated pages come to {stated.page_count()}, which is {difference} for {made}."
  hint = if excess == -2 * missing_count { " Count the pages of missing leaves too." } else { "" }
  Flag { span: stated.span, message: message + hint }
}

fn check_places(named: [Place], book: Book, pages: Pagination?) -> List<Flag> {
  claim every place in named {
    if names_absent_leaf(place, book) { result.any(flag => flag.span == place.span) }
  }

  var flags = List<Flag>()
  for place in named {
    _ = locate(place, book, pages) catch e {
      flags.push(Flag { span: place.span, message: e.message })
    }
  }

  flags
}

fn check_losses(all_notes: [Note], book: Book, pages: Pagination?, total: Size) -> List<Flag> {
  all_notes.filter(note => note.is_about_missing_leaves()).filter_map(note => {
    condition.check_loss(note, condition.mentions_in(note, book, pages), total)
  })
}

// In "B2 (pp. 3-4)", those pages have to be on that leaf. So too in "p. 3 (B2)".
fn check_explanation(list: PlaceList, book: Book, pages: Pagination?) -> List<Flag> {
  explained = list.explains else return []
  list.places.filter_map(place => {
    if (place.target is :pages(..)) == (explained.target is :pages(..)) { return none }

    // A place that isn't in the book has a flag of its own.
    outer = locate(explained, book, pages) catch _ { return none }
    inner = locate(place, book, pages) catch _ { return none }
    if outer.includes(inner) { return none }

    paged = if place.target is :pages(..) { inner } else { outer }
    leaves = book.range_name(paged.first_leaf(), paged.last_leaf())
    Flag {
      span: place.span,
      message: "The page and the leaf disagree: those pages are on {leaves}.",
    }
  })
}

// Flags "complete" in a description of a copy that isn't.
fn check_completeness(words: Tokens, is_anything_missing: Bool) -> List<Flag> {
  var flags = List<Flag>()
  for at, token in words.items {
    is_plain = not words.is_word(at - 1) or words.word(at - 1) is "collated" | "and" | "a" | "is"
    is_of_copy = not words.is_word(at + 1) or words.word(at + 1) is "copy" | "with"
    if is_anything_missing and token.word == "complete" and is_plain and is_of_copy {
      flags.push(Flag {
        span: token.span,
        message: "The copy is called complete, but something is missing.",
      })
    }
  }

  flags
}
