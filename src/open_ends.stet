// A loss may go on to words that take in more leaves than it names, or fewer.
import ./flag { Flag, Span }
import ./phrases { Phrases, is_prose }
import ./places { Place }
import ./qualifiers
import ./tokens { Tokens }
import ./wording

// Flags the note at `span` if it does. Its list of leaves ends at `end`, before any parenthesis.
pub fn check(phrases: Phrases, last: Place, end: Int, span: Span) -> Flag? {
  is_several = last.ends() is not none or last.target is :groups(..)
  is_open = takes_in_more(phrases, phrases.tokens.after_parenthesis(end))
    or is_several and excepts_some(phrases, end)
  message = `Name just the leaves that are missing, as in "lacks G2-4".`
  if is_open { Flag { span, message } } else { none }
}

// It does in "G2 to end", "G2 onwards" and "G2 and the rest".
fn takes_in_more(phrases: Phrases, at: Int) -> Bool {
  tokens = phrases.tokens
  match tokens.word(at) {
    "to" | "through" | "thru" | "onward" | "onwards" | "ff" | "et" => return true
    "-" => return tokens.touches(at) and tokens.touches(at + 1) and tokens.is_word(at + 1)
    "on" => return not tokens.is_word(at + 1)
    else => {}
  }

  var next = if tokens.word(at) == "," { at + 1 } else { at }
  if tokens.word(next) is not "and" | "&" | "with" | "plus" { return false }
  next += 1
  while tokens.word(next) is "the" | "its" | "their" | "all" | "everything" { next += 1 }

  is_named = any later in next..next + 4 { phrases.placed_nouns.has(later) }
  following_leaves.has(tokens.word(next)) and not is_named and not says_more(tokens, next + 1)
}

const following_leaves = [
  "following", "after", "thereafter", "subsequent", "next", "rest", "remainder", "conjugate",
  "conjugates",
]

// Whether a note of its own goes on here, as in "the rest is clean" and "the following defects".
fn says_more(tokens: Tokens, start: Int) -> Bool {
  at = if wording.names_a_leaf(tokens.word(start)) { start + 1 } else { start }
  tokens.word(at) is "is" | "are" or wording.is_state(tokens, at) or wording.is_blemish(tokens, at)
}

// It does in "gathering C except C1", but not in "gathering C, but C1 is in facsimile".
fn excepts_some(phrases: Phrases, end: Int) -> Bool {
  tokens = phrases.tokens
  at = if tokens.word(end) is "," | "(" { end + 1 } else { end }
  if tokens.word(at) != "but" { return qualifiers.excepts_from_loss(tokens.word(at)) }

  var after = at + 2
  while phrases.in_folios.has(after) { after += 1 }
  tokens.word(at + 1) == "for" or phrases.placed_nouns.has(at + 1) and not is_prose(tokens, after)
}
