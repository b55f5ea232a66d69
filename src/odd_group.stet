// Recognizes what's written as a group, but can't be unfolded, so that it can be flagged.
import ./folios
import ./formula
import ./pagination
import ./signature
import ./tokens { Tokens }

// Returns where such a group ends, if one begins at `start`.
pub fn end_of(tokens: Tokens, start: Int) -> Int? {
  end_of_sized(tokens, start) else end_of_unsized(tokens, start)
}

// Whether nothing but a group is written like this one, with a parenthesis or a raised number.
pub fn is_evident(tokens: Tokens, start: Int) -> Bool {
  end = end_of_sized(tokens, start) else return false
  any at in start..end { tokens.word(at) == ")" or tokens.word(at).contains("^") }
}

// A group such as (*)4, &4, α4, AB4 or [1]⁴ has some marks and then a size.
fn end_of_sized(tokens: Tokens, start: Int) -> Int? {
  end = 1 + try find_size(tokens, start)
  written = tokens.items[start..end].map(token => token.text).join("")
  marks = written[..1 + try written.bytes.find_last_where(byte => not byte.is_digit())]
  if marks.ends_with("^") { return end }

  is_other_thing = marks.chars.any(char => char is '$' | '£' | '€' | '=' | '×') or marks == "VD"
  is_count = tokens.word(end) is "leaves" | "ff"
    or tokens.word(end) == "pp" and tokens.ends_sentence(end + 1)
  if is_other_thing or is_count or written.size - marks.size > 2 { return none }

  // Numbers such as "(8)96", "[8" and "1-96" may be pages.
  has_bracket = marks.contains(")") or marks.contains("]")
  if marks.chars.all(char => char.is_digit() or char is '-' | '[' | ']' | '(' | ')') {
    return if has_bracket and not is_before_pages(tokens, end, marks) { end } else { none }
  }

  // These begin notes, as in "A-F8, STC2 1234" and "A-F8 +2 plates".
  may_begin_note = not has_bracket and (tokens.word(start - 1) == "," or marks == "+")
  if may_begin_note and (is_prose(tokens, end) or tokens.is_number(end)) { none } else { end }
}

// No group is written in more tokens than this.
const longest = 12

// Returns the position of the first token that ends in a digit, of those that touch one another.
fn find_size(tokens: Tokens, start: Int) -> Int? {
  var depth = 0
  for at in start..start + longest {
    (before, word) = (tokens.word(at - 1), tokens.word(at))
    if at > start and not tokens.touches(at) and not may_follow_space(tokens, at) { break }
    if word is "" | "\n" or depth <= 0 and ends_marks(tokens, at, at == start) { break }
    if word == "(" { depth += 1 }
    if word == ")" { depth -= 1 }

    goes_on = tokens.touches(at + 1)
      and (tokens.word(at + 1) is "-" | "]" and tokens.touches(at + 2) and tokens.is_word(at + 2)
        or tokens.word(at + 1) == "(" and tokens.is_number(at) and before != ")")
    if depth <= 0 and word[word.size - 1].is_digit() and not goes_on { return at }
  }

  none
}

// These are the bracket of "[ ]2" and the size of "(a) 4".
fn may_follow_space(tokens: Tokens, at: Int) -> Bool {
  is_empty_bracket = tokens.word(at) is "]" | ")" and tokens.word(at - 1) is "[" | "("
  is_after_signature = tokens.word(at - 3) == "("
    and signature.parse(tokens.text(at - 2)) is not none
    and not pagination.looks_like_page(tokens.word(at - 2))
  is_empty_bracket or is_after_signature and tokens.word(at - 1) == ")" and tokens.is_number(at)
}

// Whether this token shows that what leads up to it isn't a group. It does in "8vo:A8", "(torn)B8"
// and "[B2-4]", but not in A*2 or α-c4.
fn ends_marks(tokens: Tokens, at: Int, is_first: Bool) -> Bool {
  (before, word) = (tokens.word(at - 1), tokens.word(at))
  if word is "," | "." | ";" | "—" | "'" | "‘" | "\"" | "“" { return true }
  if folios.is_short_label(word) { return true }
  if word == ":" { return before != ")" }
  if word.bytes.count(byte => byte.is_letter()) > 3 { return before != "[" }
  if formula.read_term(tokens, at)?.last is not none { return true }

  is_joined = signature.parse(tokens.text(at - 1)) is not none
    or before == "-" and tokens.touches(at - 1) and not tokens.is_number(at - 2)
  signature.parse_numbered(tokens.text(at)) is not none and (is_first or not is_joined)
}

// A group such as G or G-H has no size. It's told from a word by what's on each side of it.
fn end_of_unsized(tokens: Tokens, start: Int) -> Int? {
  word = tokens.word(start)
  if signature.parse(tokens.text(start)) is none or pagination.is_page_word(word) { return none }
  is_range = tokens.word(start + 1) == "-" and signature.parse(tokens.text(start + 2)) is not none
  end = if is_range { start + 3 } else { start + 1 }
  is_within_word = tokens.touches(start) and tokens.word(start - 1) is not "," | ":"
    or tokens.touches(end) and tokens.word(end) is not "," | "." | ";" | "(" | "\n"
  if is_within_word or is_prose(tokens, end) { return none }

  // These are "n.d.", "c. 1750", "ff. [52]", "a 1750 reprint" and the first of "ii, 102 pp.".
  next = if tokens.word(end) == "." { end + 1 } else { end }
  is_abbreviation = next > end and tokens.touches(next) and tokens.is_word(next)
    or tokens.text(start) == word and (tokens.is_number(next) or tokens.word(next) == "[")
  is_page = pagination.looks_like_page(word) and is_before_pages(tokens, end, word)
  if is_abbreviation or is_page { none } else { end }
}

// Whether what follows these marks could be the rest of the stated pages.
fn is_before_pages(tokens: Tokens, end: Int, marks: Str) -> Bool {
  next = if tokens.word(end) is "," | "+" { end + 1 } else { end }
  is_page =
    pagination.looks_like_page(tokens.word(next)) or tokens.word(next) is "[" | "(" | "pp" | "ff"
  is_page and marks.bytes.any(byte => byte.is_digit() or byte.is_letter())
}

// Whether there's a word here that has no place in a formula.
fn is_prose(tokens: Tokens, at: Int) -> Bool {
  tokens.is_word(at)
    and not tokens.is_number(at)
    and formula.read_term(tokens, at) is none
    and signature.parse(tokens.text(at)) is none
    and find_size(tokens, at) is none
}
