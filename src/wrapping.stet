// Tells a line break that only wraps a sentence from one that ends a note.
import ./folios
import ./in_facsimile
import ./pagination
import ./places
import ./signature
import ./tokens { Tokens }
import ./wording { topic_at }

// No note ends with one of these.
const leading_words = [
  ",", "&", "(", "and", "or", "the", "an", "of", "to", "on", "at", "from", "with", "facing",
  "opposite", "opp", "between", "is", "are", "was", "were", "not", "no", "never", "longer",
  "tipped", "omits", "neither", "nor", "including", "plus", "+",
]

// No note begins with one of these in small letters.
const trailing_words = [
  "and", "or", "of", "to", "on", "after", "before", "facing", "opposite", "between", "out", "away",
  "except", "nor", "plus",
]

// Whether the sentence surely goes on past the line break at `at`.
pub fn runs_on(tokens: Tokens, at: Int) -> Bool {
  (last, next) = (tokens.word(at - 1), tokens.text(at + 1))
  if last is "" | "\n" or next is "" | "\n" { return false }

  is_unfinished = match last {
    "-" => tokens.touches(at - 1) and (tokens.is_word(at - 2) or tokens.word(at - 2) == "]")
    ":" => tokens.word(at - 2) is "alphabet" | "collation"
      or pagination.is_heading(tokens.word(at - 2))
    "after" | "before" => tokens.word(at - 2) != "as"
    "leaf" | "leaves" => next is "inserted" | "tipped"
    "p" | "pp" => is_before_page(tokens, at)
    _ if places.is_group_word(last) => is_before_signature(tokens, at)
    else => leading_words.has(last)
  }

  is_side = next is "recto" | "verso"
    and (pagination.looks_like_page(last) or last == "]")
    and tokens.word(at + 2) != "of"
  is_unfinished
    or is_side
    or trailing_words.has(next)
    or (next, tokens.word(at + 2)) is ("(", "of") | ("[", "+")
    or is_before_label(tokens, at)
    or is_within_count(tokens, at)
    or in_facsimile.is_wrapped_at(tokens, at)
}

// It isn't after "96 pp.", or the letter P.
fn is_before_page(tokens: Tokens, at: Int) -> Bool {
  (before, next) = (tokens.word(at - 2), tokens.word(at + 1))
  is_last = pagination.looks_like_page(before) or before is "]" | ")" or tokens.text(at - 1) == "P"
  not is_last and (pagination.looks_like_page(next) or next is "[" | "(")
}

// It is in "viii, 96" and then "pp.", but not in "1750" and then "pp. 96".
fn is_before_label(tokens: Tokens, at: Int) -> Bool {
  number = if tokens.word(at + 2) is "[" | "(" { at + 3 } else { at + 2 }
  has_own_number = pagination.looks_like_page(tokens.word(number))
  folios.follows_count(tokens, at) and tokens.text(at + 1) == "pp" and not has_own_number
}

// A line may begin with "A fine copy".
fn is_before_signature(tokens: Tokens, at: Int) -> Bool {
  may_be_word = tokens.word(at + 1) is "a" | "i" and tokens.is_word(at + 2)
  signature.parse(tokens.text(at + 1)) is not none and not may_be_word
}

// Whether a count is still waiting for its noun, as in "with 2 large" and then "plates".
fn is_within_count(tokens: Tokens, at: Int) -> Bool {
  if not tokens.is_in_small_letters(at + 1) { return false }
  for earlier in reverse at - 4..at {
    word = tokens.word(earlier)
    if tokens.is_number(earlier) {
      before = tokens.word(earlier - 1)
      label = if before == "." { earlier - 2 } else { earlier - 1 }
      is_named = pagination.is_page_word(before) or folios.find_number(tokens, label) == earlier
      return word.size <= 2 and not is_named and before is not "," | "-"
    }

    if wording.number_words.has(word) { return true }
    is_adjective = tokens.is_word(earlier)
      and word.bytes.all(byte => byte.is_letter())
      and topic_at(tokens, earlier) is none
      and wording.end_of_loss(tokens, earlier) is none
      and not wording.is_less_than_a_leaf(tokens, earlier)
    if not is_adjective { break }
  }

  false
}
