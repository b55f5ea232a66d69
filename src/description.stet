// Reads a whole description, and checks its parts against one another.
import ./alphabet { Alphabet }
import ./alphabet_line
import ./book { Book }
import ./flag { Flag, Span }
import ./formula
import ./pagination { Pagination }
import ./tokens { Tokens }

pub data Description {
  alphabet: Alphabet,
  formula: Span?,
  book: Book,
  pages: Pagination?,
  // In the order of the text.
  flags: List<Flag>,
}

pub fn Description.read(text: Str) -> Description {
  var words = Tokens.new(text), flags = List<Flag>()
  alphabet = alphabet_line.find(words, edit flags)
  terms = formula.find(words)
  book = Book.unfold(formula.expand(words, terms, alphabet, edit flags))
  for term in terms { words.blank_out(term.start, term.end) }
  formula_span = terms.last().map(last => words.span(terms[0].start, last.end))
  if terms.is_empty() and not text.is_blank() {
    message = `There's no formula. Write one such as "Collation: A-F8 G4."`
    flags.push(Flag { span: Span { start: 0, end: 0 }, message })
  }

  pages = pagination.extract(edit words, edit flags)
  if pages is some(stated) and check_pages(book, stated) is some(flag) { flags.push(flag) }
  flags.sort_by(flag => flag.span.start)
  Description { alphabet, formula: formula_span, book, pages, flags }
}

fn check_pages(book: Book, stated: Pagination) -> Flag? {
  claim (result is none)
    == (stated.runs.sum(run => run.last - run.first + 1) == 2 * book.leaves.size)

  excess = stated.page_count() - book.page_count()
  if excess == 0 { return none }

  difference = if excess > 0 { "{excess} too many" } else { "{-excess} too few" }
  made = "{count_leaves(book.leaves.size)} ({book.page_count()} pages)"
  message = "The stated pages come to {stated.page_count()}, which is {difference} for {made}."
  Flag { span: stated.span, message }
}

pub fn count_leaves(count: Int) -> Text { count.with_noun("leaf", "leaves") }
