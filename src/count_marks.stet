// Finds the marks that only come between some pictures and their count, and so end no note. They're
// the full stop of "12 col. plates", the "/w" of "12 b/w plates" and a line break.
part of counts

// Returns their positions.
pub fn find_marks(tokens: Tokens) -> Set<Int> {
  var marks = Set<Int>()
  for at, token in tokens.items {
    if not is_picture(token.word) { continue }
    var (found, number) = marks_before(tokens, at)
    marks.extend(found)

    // The count may have earlier parts, as in "20 col. and 2 plain plates". "In 2 col." is none.
    while number is some(later) and adjectives.is_link(tokens.word(later - 1)) {
      (found, number) = marks_before(tokens, later)
      if number is some(earlier) and tokens.word(earlier - 1) != "in" { marks.extend(found) }
    }
  }

  marks
}

fn is_picture(word: Str) -> Bool {
  wording.topic_of(word) is some(:picture(_)) or folding.kind_of(word) is not none
}

// Returns the marks between a noun and its count, and the position of that count. With no count,
// the only marks are the stops of common adjectives.
fn marks_before(tokens: Tokens, noun: Int) -> (List<Int>, Int?) {
  var marks = List<Int>(), sure = 0, has_capital = false
  for at in reverse noun - farthest_marked_count..noun {
    word = tokens.word(at)
    if adjectives.is_any_number(tokens, at) {
      is_count = if has_capital {
        adjectives.is_led(tokens, at) and not wording.is_condition(tokens, noun + 1)
      } else {
        may_count(tokens, at)
      }

      if is_count { return (marks, at) }
      break
    }

    if word is "." | "\n" or joins_words(tokens, at) {
      // A capital begins another note, as in "Text in 2 col. Plates foxed."
      next = if tokens.word(at + 1) == "\n" { at + 2 } else { at + 1 }
      is_shortened = word == "." and adjectives.is_common(tokens.word(at - 1))
      has_capital = has_capital or tokens.text(next) != tokens.word(next)
      if has_capital and not is_shortened or word == "\n" and next > at + 1 { break }

      // The stop of "12 ff. of col. plates" is dealt with later.
      if word == "." and tokens.word(next) == "of" { continue }
      if word != "\n" and not follows_adjective(tokens, at) { break }
      if joins_words(tokens, at) { marks.push(at + 1) }
      marks.push(at)
      if is_shortened and not has_capital { sure = marks.size }
    } else if not may_follow_count(tokens, at) {
      break
    }
  }

  (marks[..sure], none)
}

// It does in "b/w", "b & w" and "col'd".
fn joins_words(tokens: Tokens, at: Int) -> Bool {
  match tokens.word(at) {
    "/" => adjectives.is_adjective(tokens, at + 1)
    "&" | "'" | "’" => tokens.word(at + 1).size == 1 and adjectives.is_adjective(tokens, at + 1)
    else => false
  }
}

// It doesn't in "1750" or "p. 12". At the end of a line it may be anything, as in "Lot 120".
fn may_count(tokens: Tokens, number: Int) -> Bool {
  before = tokens.word(number - 1)
  is_named = pagination.is_page_word(before)
    or before is "vol" | "no" | "part"
    or before == "." and folios.is_abbreviation(tokens.word(number - 2))
  if is_named or pagination.is_year(tokens.word(number)) and before != "with" { return false }

  end = if tokens.word(number + 1) is "]" | ")" { number + 2 } else { number + 1 }
  tokens.word(end) != "\n"
    or tokens.word(end + 1) is "leaves" | "ff"
    or adjectives.is_led(tokens, number)
}

// Whether this may come between a count and its pictures.
fn may_follow_count(tokens: Tokens, at: Int) -> Bool {
  match tokens.word(at) {
    "-" | "]" | ")" => true
    "and" if tokens.word(at - 1) == "," => true
    word if adjectives.is_link(word) => follows_adjective(tokens, at)
    "of" => tokens.word(at - 1) is "leaves" | "ff" | "." | "\n"
    "leaves" | "ff" => any next in at + 1..=at + 2 { tokens.word(next) == "of" }
    else => adjectives.is_adjective(tokens, at)
  }
}

// It may have a full stop, as in "col. and folding".
fn follows_adjective(tokens: Tokens, at: Int) -> Bool {
  adjectives.is_adjective(tokens, if tokens.word(at - 1) == "." { at - 2 } else { at - 1 })
}
