// Finds the marks that only come between some pictures and their count, and so end no note. They're
// the full stop of "12 col. plates", the "/w" of "12 b/w plates" and a line break.
import ./folding
import ./folios
import ./pagination
import ./roman
import ./tokens { Tokens }
import ./wording

// Returns their positions.
pub fn find_marks(tokens: Tokens) -> Set<Int> {
  var marks = Set<Int>()
  for at, token in tokens.items {
    if not is_picture(token.word) { continue }
    var (found, number) = marks_before(tokens, at)
    marks.extend(found)

    // The count may have earlier parts, as in "20 col. and 2 plain plates". "In 2 col." is none.
    while number is some(later) and is_link(tokens.word(later - 1)) {
      (found, number) = marks_before(tokens, later)
      if number is some(earlier) and tokens.word(earlier - 1) != "in" { marks.extend(found) }
    }
  }

  marks
}

// What to read a shortened adjective as. Only folding makes a difference to what's listed.
pub fn spelled_out(word: Str) -> Str {
  if for_folding.has(word) or word == "folding" { "folding" } else { "colored" }
}

const for_folding = ["fold", "fldg", "foldg"]

// These are shortened adjectives even where there's no count.
fn is_common(word: Str) -> Bool { for_folding.has(word) or word is "col" | "engr" | "lith" }

fn is_picture(word: Str) -> Bool {
  wording.topic_of(word) is some(:picture(_)) or folding.kind_of(word) is not none
}

pub fn is_link(word: Str) -> Bool { word is "," | "and" | "&" | "or" | "plus" | "+" }

// Returns the position of the count too, if there's one.
fn marks_before(tokens: Tokens, noun: Int) -> (List<Int>, Int?) {
  var marks = List<Int>(), sure = 0, has_capital = false
  for at in reverse noun - 2 * folding.most_adjectives..noun {
    word = tokens.word(at)
    if is_any_number(tokens, at) {
      is_count = if has_capital {
        is_led(tokens, at) and not wording.is_condition(tokens, noun + 1)
      } else {
        may_count(tokens, at)
      }

      if is_count { return (marks, at) }
      break
    }

    if word is "." | "\n" or joins_words(tokens, at) {
      // A capital begins another note, as in "Text in 2 col. Plates foxed."
      next = if tokens.word(at + 1) == "\n" { at + 2 } else { at + 1 }
      is_shortened = word == "." and is_common(tokens.word(at - 1))
      has_capital = has_capital or tokens.text(next) != tokens.word(next)
      if has_capital and not is_shortened or word == "\n" and next > at + 1 { break }

      // The stop of "12 ff. of col. plates" is dealt with later.
      if word == "." and tokens.word(next) == "of" { continue }
      if word != "\n" and not follows_adjective(tokens, at) { break }
      if joins_words(tokens, at) { marks.push(at + 1) }
      marks.push(at)
      if is_shortened and not has_capital { sure = marks.size }
    } else if not is_among_adjectives(tokens, at) {
      break
    }
  }

  (marks[..sure], none)
}

// It does in "b/w", "b & w" and "col'd".
fn joins_words(tokens: Tokens, at: Int) -> Bool {
  match tokens.word(at) {
    "/" => is_adjective(tokens, at + 1)
    "&" | "'" | "’" => tokens.word(at + 1).size == 1 and is_adjective(tokens, at + 1)
    else => false
  }
}

// It may be one that no count is read from, as "thirty" and "XII" are.
fn is_any_number(tokens: Tokens, at: Int) -> Bool {
  wording.is_cardinal(tokens, at)
    or wording.large_number_words.has(tokens.word(at))
    or roman.parse(tokens.word(at)) is not none and tokens.word(at).size > 1
}

// It doesn't in "1750" or "p. 12". At the end of a line it may be anything, as in "Lot 120".
fn may_count(tokens: Tokens, number: Int) -> Bool {
  before = tokens.word(number - 1)
  is_named = pagination.is_page_word(before)
    or before is "vol" | "no" | "part"
    or before == "." and folios.is_abbreviation(tokens.word(number - 2))
  if is_named or pagination.is_year(tokens.word(number)) and before != "with" { return false }

  end = if tokens.word(number + 1) is "]" | ")" { number + 2 } else { number + 1 }
  tokens.word(end) != "\n" or tokens.word(end + 1) is "leaves" | "ff" or is_led(tokens, number)
}

// Whether what comes before a number is what comes before a count, and not a run of pages.
pub fn is_led(tokens: Tokens, number: Int) -> Bool {
  at = if tokens.word(number - 1) is "[" | "(" { number - 2 } else { number - 1 }
  match tokens.word(at) {
    "," => not pagination.looks_like_page(tokens.word(at - 1)) and tokens.word(at - 1) != "]"
    "with" | "and" | "&" | "plus" | "+" | "of" | "by" | "has" | "only" | "the" | "all" | ":" => true
    word => tokens.ends_sentence(at) or wording.lack_words.has(word) or word.ends_with("ing")
  }
}

fn is_among_adjectives(tokens: Tokens, at: Int) -> Bool {
  match tokens.word(at) {
    "-" | "]" | ")" => true
    "and" if tokens.word(at - 1) == "," => true
    word if is_link(word) => follows_adjective(tokens, at)
    "of" => tokens.word(at - 1) is "leaves" | "ff" | "." | "\n"
    "leaves" | "ff" => any next in at + 1..=at + 2 { tokens.word(next) == "of" }
    else => is_adjective(tokens, at)
  }
}

// It may have a full stop, as in "col. and folding".
fn follows_adjective(tokens: Tokens, at: Int) -> Bool {
  is_adjective(tokens, if tokens.word(at - 1) == "." { at - 2 } else { at - 1 })
}

// Any word may be one, unless it's known to be something else.
pub fn is_adjective(tokens: Tokens, at: Int) -> Bool {
  word = tokens.word(at)
  is_other = word.ends_with("s")
    or word is "cm" | "mm" | "f" | "ff" | "ll" | "p" | "pp" | "vol" | "the" | "a" | "an"
    or word.bytes.any(byte => byte.is_digit())
    or wording.names_a_leaf(word) and word is not "woodcut" | "page"
    or wording.is_preposition(word)
    or wording.joining_words.has(word)
    or wording.is_verb_of_harm(word)
    or wording.is_condition(tokens, at)
    or wording.is_part(tokens, at)
  tokens.is_word(at) and not is_other and not is_any_number(tokens, at)
}
