// Puts a dealer's shorthand in the forms that the readers know, before any of them looks at it:
// - "12 col. plates" and "12 b/w plates" become "12 colored plates", and "fold." becomes "folding".
// - "12 ff. of plates" becomes "12 leaves of plates".
// - The label of a leaf's number is one token with its full stop, as "f." is in "f. 12".
// - A line break is dropped unless it may end a note.
import ./adjectives
import ./counts
import ./flag { Span }
import ./folios
import ./tokens { Token, Tokens }
import ./wrapping

pub fn tokens_of(text: Str) -> Tokens {
  with_leaves_of_plates(with_whole_labels_and_lines(with_whole_counts(Tokens.split(text))))
}

// A shortened adjective takes in its marks, and a line break within a count is dropped.
fn with_whole_counts(tokens: Tokens) -> Tokens {
  marks = counts.find_marks(tokens)
  var items = List<Token>()
  for at, token in tokens.items {
    if not marks.has(at) {
      items.push(token)
    } else if token.word != "\n" {
      short = items.pop() else panic("such a mark follows an adjective")
      items.push(word_token(spelled_out(short.word), short.span.through(token.span)))
    }
  }

  Tokens(items)
}

// Only folding makes a difference to what's listed. So "colored" stands for every other adjective,
// since it says nothing of a picture's kind or its condition.
fn spelled_out(short: Str) -> Str {
  if adjectives.means_folding(short) { "folding" } else { "colored" }
}

// These are done together, since a line break may come between a label and its number.
fn with_whole_labels_and_lines(tokens: Tokens) -> Tokens {
  var items = List<Token>(), next = 0
  for at, token in tokens.items {
    if at < next { continue }
    if folios.find_number(tokens, at) is some(number) {
      items.push(if folios.is_abbreviation(token.word) { whole_label(tokens, at) } else { token })
      next = number
    } else if token.word != "\n" or not wrapping.runs_on(tokens, at) {
      items.push(token)
    }
  }

  Tokens(items)
}

// It has the full stop even if she left it out, as in "ff 48".
fn whole_label(tokens: Tokens, at: Int) -> Token {
  span = tokens.span(at, if tokens.word(at + 1) == "." { at + 2 } else { at + 1 })
  Token { text: "{tokens.text(at)}.", word: "{tokens.word(at)}.", span, is_word: true }
}

// "Leaves" takes in the label's full stop, so that it ends no sentence.
fn with_leaves_of_plates(tokens: Tokens) -> Tokens {
  var items = List<Token>(), at = 0
  while at < tokens.count() {
    if folios.end_of_label_before_plates(tokens, at) is some(end) {
      items.push(word_token("leaves", tokens.span(at, end)))
      at = end
    } else {
      items.push(tokens.items[at])
      at += 1
    }
  }

  Tokens(items)
}

fn word_token(word: Str, span: Span) -> Token { Token { text: word, word, span, is_word: true } }
