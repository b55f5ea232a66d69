// A signature is the label of one folded group, such as B, 2C or ¶.
import ./alphabet { Alphabet, Letter, capital, letter_of }
import ./roman

// How many times the alphabet has been started: 1 for A, and 2 for Aa, AA or 2A.
pub type Round = Int where 1 <= it <= 999

pub type Mark = upper(Letter) | lower(Letter) | symbol(Char)

// `series` tells apart the groups of a book whose signing starts again, as ²A is from A.
pub data Signature { mark: Mark, round: Round = 1, series: Round = 1 }

const symbols = ['*', '†', '‡', '§', '¶', 'π', 'χ']
const raised_digits = ['⁰', '¹', '²', '³', '⁴', '⁵', '⁶', '⁷', '⁸', '⁹']
const digits = ascii_set("0123456789")

pub fn is_symbol(char: Char) -> Bool { symbols.has(char) }

pub fn is_raised(char: Char) -> Bool { raised_digits.has(char) }

// Writes each raised number with a caret, so that A⁸ becomes A^8.
pub fn with_carets(text: Str) -> Text {
  var plain = "", was_raised = false
  for char in text.chars {
    digit = raised_digits.find(char)
    if digit is not none and not was_raised { plain.add("^") }
    plain.add(if digit is some(value) { "{value}" } else { "{char}" })
    was_raised = digit is not none
  }

  plain
}

pub fn raised(number: Int) -> Text {
  "{number}".char_list()
    .map(digit => {
      if digit.to_digit(10) is some(value) { "{raised_digits[value]}" } else { "{digit}" }
    })
    .join("")
}

Signature is Shown {
  fn text(self) -> Text {
    series = if @series > 1 { raised(@series) } else { "" }
    round = if @round > 1 { "{@round}" } else { "" }
    mark = match @mark {
      :upper(letter) => capital(letter)
      :lower(letter) => capital(letter).lower_ascii()
      :symbol(char) => char
    }

    "{series}{round}{mark}"
  }
}

// Reads a whole signature, whose raised digits have been through `with_carets`.
pub fn parse(text: Str) -> Signature? {
  marked = text.strip_prefix("^") else return parse_in_series(text, 1)
  series = try Round.of(Int(try marked.get(0)) - Int('0'))
  if series > 9 { return none }
  parse_in_series(marked[1..], series)
}

// Splits a word such as 2C8 or A^4 into its signature and the digits that follow.
pub fn parse_numbered(word: Str) -> (Signature, Str)? {
  digits_start = 1 + try word.bytes.find_last_where(byte => not byte.is_digit())
  if digits_start == word.size { return none }
  (try parse(word[..digits_start].trim_suffix("^")), word[digits_start..])
}

// Writes a leaf whose number is roman, such as Biij, aiij or Aaiiv, as B3, a3 or Aa2v. A word
// that's all one number, as xii is, is a leaf only after another such leaf, as in "Bii-iv".
pub fn in_digits(word: Str, may_be_bare: Bool = false) -> Text? {
  if word.bytes.find_last_where(byte => byte is 'A'..='Z') is some(letter) {
    return with_number_in_digits(word, letter)
  }

  bare = if word is "v" | "x" { "{try roman.parse(word)}" } else { number_in_digits(word) }
  if bare is not none {
    return if may_be_bare { bare } else { none }
  }

  // With a small letter, one that ends in ix or has an l or a c may be a word, as "fix" and "exc"
  // are.
  letter = try word.bytes.find_where(byte => byte is 'a'..='z')
  is_large = word.bytes[letter..].any(byte => byte is 'l' | 'c' and byte != word[letter])
  if word.ends_with("ix") or is_large { none } else { with_number_in_digits(word, letter) }
}

// The signature's first letter is at `letter`.
fn with_number_in_digits(word: Str, letter: Size) -> Text? {
  for end in letter + 1..min(letter + 5, word.size) {
    _ = try parse(word[..end])
    if number_in_digits(word[end..]) is some(rest) { return word[..end] + rest }
    if word[end] != word[letter].lower_ascii() { break }
  }

  none
}

// The number has two letters or more, and may have a side after it.
fn number_in_digits(text: Str) -> Text? {
  for side in ["", "r", "v", "^r", "^v", "recto", "verso"] {
    letters = text.strip_suffix(side) else continue
    if letters.size > 1 and roman.parse_signed(letters) is some(number) { return "{number}{side}" }
  }

  none
}

fn parse_in_series(text: Str, series: Round) -> Signature? {
  marks_start = text.skip(0, digits)
  marks = match text[marks_start..] {
    "pi" => "π".char_list()
    "chi" => "χ".char_list()
    else => text[marks_start..].char_list()
  }

  first = try marks.first()
  if marks.any(char => char.lower_ascii() != first.lower_ascii()) { return none }
  if marks_start > 0 and marks.size > 1 { return none }

  round = if marks_start > 0 { try text[..marks_start].to_int() } else { marks.size }
  Signature { mark: try mark_of(first), round: try Round.of(round), series }
}

fn mark_of(char: Char) -> Mark? {
  if is_symbol(char) { return :symbol(char) }
  letter = try letter_of(char)
  if char is 'A'..='Z' { :upper(letter) } else { :lower(letter) }
}

pub fn Signature.letter(self) -> Letter? {
  match @mark {
    :upper(letter) | :lower(letter) => letter
    :symbol(_) => none
  }
}

// A place among the letters as they repeat: A to Z are 26 to 51, 2A is 52, and so on.
type Position = Int where 26 <= it < 1000 * 26

// Returns the positions from `first` to `last` that have a letter of the alphabet.
fn positions_between(first: Position, last: Position, alphabet: Alphabet) -> List<Position> {
  claim every position: Position {
    result.has(position) == (first <= position <= last and not alphabet.omitted.has(position % 26))
  }

  claim every at in 1..result.size { result[at - 1] < result[at] }

  var positions = List<Position>()
  for position in first..last + 1 {
    if alphabet.has(position % 26) { positions.push(position) }
  }

  positions
}

// Returns the signature at that position which has this one's case and series.
fn Signature.moved_to(self, position: Position) -> Signature {
  letter = position % 26
  mark: Mark = if @mark is :upper(_) { :upper(letter) } else { :lower(letter) }
  Signature { mark, round: position / 26, series: @series }
}

pub type RangeError = unlike_ends | backward

// Whether `a` is no later than `b`, going by the round and then by the letter.
pub spec fn is_in_order(a: Signature, b: Signature) -> Bool {
  a.round < b.round or a.round == b.round and (a.letter() else 0) <= (b.letter() else 0)
}

spec fn has_same_case(a: Signature, b: Signature) -> Bool {
  a.mark is :upper(_) and b.mark is :upper(_) or a.mark is :lower(_) and b.mark is :lower(_)
}

// The last end needn't repeat the series, as it doesn't in ²A-D.
pub spec fn is_range(first: Signature, last: Signature) -> Bool {
  is_alike = has_same_case(first, last) or first.mark == last.mark
  is_alike and (last.series == first.series or last.series == 1) and is_in_order(first, last)
}

pub spec fn belongs_in_range(
  other: Signature,
  first: Signature,
  last: Signature,
  alphabet: Alphabet,
) -> Bool {
  is_alike = has_same_case(first, other) or other.mark == first.mark
  is_between = is_in_order(first, other) and is_in_order(other, last)
  is_omitted = other.letter() is some(letter) and alphabet.omitted.has(letter)
  is_alike and other.series == first.series and is_between and not is_omitted
}

// Returns the signatures of a range such as A-2C, in order.
pub fn range(first: Signature, last: Signature, alphabet: Alphabet) -> List<Signature> {
  claim succeeds == is_range(first, last)
  claim if succeeds {
    every later in 0..result.size {
      every at in 0..later { not is_in_order(result[later], result[at]) }
    }
  }

  // A letter between the ends is skipped only if the alphabet omits it, and nothing else gets in.
  claim if succeeds {
    every other: Signature {
      result.has(other) == belongs_in_range(other, first, last, alphabet)
    }
  }

  if first.series != last.series and last.series != 1 { fail RangeError.unlike_ends }
  if last.round < first.round { fail RangeError.backward }

  match (first.mark, last.mark) {
    (:upper(from), :upper(to)) | (:lower(from), :lower(to)) => {
      if first.round == last.round and to < from { fail RangeError.backward }
      positions = positions_between(first.round * 26 + from, last.round * 26 + to, alphabet)
      signatures = positions.map(position => first.moved_to(position))
      prove every other: Signature {
        if belongs_in_range(other, first, last, alphabet) { signatures.has(other) }
      } by {
        spec position = other.round * 26 + (other.letter() else 0)
        prove positions.has(position) and first.moved_to(position) == other
      }

      signatures
    }
    (:symbol(from), :symbol(to)) if from == to => {
      signatures = List.filled_by(last.round - first.round + 1, step => {
        Signature { ..first, round: first.round + step }
      })

      signatures
    }
    else => fail RangeError.unlike_ends
  }
}
