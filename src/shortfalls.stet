// Losses that only count what a statement or the formula is short of, so that the leaves have to be
// named elsewhere.
import ./counts { Count }
import ./losses { Subject }
import ./notes { Note }
import ./pagination { Pagination }
import ./phrases { Phrases }

// Returns the loss in "51 (of 52) leaves". A count that's too large is flagged as a loss with no
// count.
pub fn of_statement(stated: Pagination) -> Note? {
  if stated.lacking == 0 { return none }
  count = Count.of(stated.lacking)
  Note { topic: :leaf, places: [], is_missing: true, count, is_shortfall: true, span: stated.span }
}

// Reads "52 leaves, one missing" as "51 (of 52) leaves" is read.
pub fn find_unnamed(phrases: Phrases, subjects: [Subject]) -> List<Note> {
  losses.find_unnamed(phrases.tokens, subjects).map(unnamed => {
    count = if unnamed.number is some(at) { counts.number_at(phrases, at) } else { none }
    span = phrases.tokens.span(unnamed.start, unnamed.end)
    Note { topic: :leaf, places: [], is_missing: true, count, is_shortfall: true, span }
  })
}
