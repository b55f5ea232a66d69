// The ways to say that something is there, which may contradict a loss.
import ./flag { Span }
import ./phrases { after_aside, is_prose, longest_phrase }
import ./tokens { Tokens }
import ./wording { lack_words }

const words_before_present = [
  "is", "are", "both", "all", "also", "still", "blank", ":", "here", "indeed", "in", "fact",
  "actually", "certainly", "definitely",
]

// Whether that's said of what has its name at `name`, and ends at `end`. `spared` is the tokens of
// what "neither" says is there.
pub fn is_said(tokens: Tokens, name: Int, end: Int, spared: Set<Int>) -> Bool {
  is_led = tokens.word(name - 2) == "not" and lack_words.has(tokens.word(name - 1))
  is_led
    or spared.has(end - 1)
    or is_present_at(tokens, tokens.after_parenthesis(end))
    or tokens.word(end) == "(" and is_present_at(tokens, end + 1)
}

// It is at "is present" and "not missing", but not at "present in facsimile" or "not missing a
// corner".
fn is_present_at(tokens: Tokens, start: Int) -> Bool {
  var at = after_aside(tokens, start)
  while words_before_present.has(tokens.word(at)) { at += 1 }
  if tokens.word(at) == "present" { return not is_of_something_else(tokens, at + 1) }
  is_shortened = tokens.word(at) is "isn" | "aren" and tokens.word(at + 2) == "t"
  if tokens.word(at) != "not" and not is_shortened { return false }
  loss = if is_shortened { at + 3 } else { at + 1 }
  wording.end_of_loss(tokens, loss) is some(end) and not is_prose(tokens, end)
}

// Whether the rest of a phrase makes it about a stand-in, or about some other copy.
fn is_of_something_else(tokens: Tokens, start: Int) -> Bool {
  for at in start..start + longest_phrase {
    if not tokens.is_word(at) { break }
    match tokens.word(at) {
      "facsimile" | "photocopy" | "manuscript" | "stub" | "stubs" => return true
      "copy" | "copies" => return not tokens.has_any(start, at, ["this", "our", "all", "as"])
      else => {}
    }
  }

  false
}

// Returns each "complete" that's said of the copy, as in "collated complete" and "a complete copy".
pub fn find_complete(tokens: Tokens) -> List<Span> {
  var found = List<Span>()
  for at, token in tokens.items {
    if token.word != "complete" { continue }
    is_plain = not tokens.is_word(at - 1) or tokens.word(at - 1) is "collated" | "and" | "a" | "is"
    is_of_copy = not tokens.is_word(at + 1) or tokens.word(at + 1) is "copy" | "with"
    if is_plain and is_of_copy { found.push(token.span) }
  }

  found
}
