// Tells the label of a leaf's number, as in "f. 12" and "folio 12", from the same word in "48 ff.",
// "gathering f." and "Folio 30 cm".
import ./adjectives
import ./counts
import ./formula
import ./pagination
import ./places
import ./roman
import ./signature
import ./tokens { Tokens, is_digits }
import ./wording

// Where one of these is a label, its token takes in the full stop, so that it's no signature and
// ends no sentence.
pub fn is_abbreviation(word: Str) -> Bool { word is "f" | "ff" | "fo" | "fol" | "fols" }

pub fn is_short_label(word: Str) -> Bool {
  word.strip_suffix(".") is some(stem) and is_abbreviation(stem)
}

// Returns where the number begins, if the word at `label` leads to one.
pub fn find_number(tokens: Tokens, label: Int) -> Int? {
  word = tokens.word(label)
  if not is_abbreviation(word) and word is not "folio" | "folios" | "leaf" | "leaves" {
    return none
  }

  has_stop = is_abbreviation(word) and tokens.word(label + 1) == "." and tokens.touches(label + 1)
  var start = if has_stop { label + 2 } else { label + 1 }
  is_sure = is_surely_label(tokens, label)
  may_wrap = has_stop or is_sure and not counts_something(tokens, start + 1)
  if may_wrap and tokens.word(start) == "\n" { start += 1 }

  // Stated leaves may begin as "ff. (4), 48" does.
  is_opened = tokens.word(start) == "[" or tokens.word(start) == "(" and word is "ff" | "fols"
  number = if is_opened { start + 1 } else { start }
  is_number =
    split_side(tokens.text(number)) is not none or is_sure and is_odd_number(tokens, number)
  is_other = not is_number
    or places.names_signed_leaf(tokens, number) and not is_large_roman(tokens, label, number)
    or tokens.text(label) is not "f" | "ff" | "fols" and is_size(tokens, number)
    or places.is_citation(tokens, label, if is_opened { number + 2 } else { number + 1 })
    or word is "f" | "ff" and is_letter_or_count(tokens, label, number, has_stop)
    or not is_sure and begins_something_else(tokens, label, number)
  if is_other { none } else { start }
}

// It is in "f. dii", though "leaf dii" is d2.
fn is_large_roman(tokens: Tokens, label: Int, number: Int) -> Bool {
  is_abbreviation(tokens.word(label))
    and tokens.is_in_small_letters(number)
    and not tokens.word(number)[0].is_digit()
    and is_odd_number(tokens, number)
}

// The others may be a format or a noun, unless a word such as "to" or "lacks" leads to them.
fn is_surely_label(tokens: Tokens, label: Int) -> Bool {
  before = tokens.word(label - 1)
  tokens.text(label) is "f" | "ff" | "Ff" | "fols" | "Fols"
    or wording.lack_words.has(before)
    or wording.is_preposition(before) and before != "in"
}

// Returns the 12 of 12v or the xii of XIIr, and whether that's the back of the leaf. xv is 15.
pub fn split_side(text: Str) -> (Text, Bool)? {
  if formula.formats.has(text.lower_ascii()) { return none }
  for side in ["", "^r", "^v", "r", "v", "a", "b", "ro", "vo", "recto", "verso"] {
    stem = text.strip_suffix(side) else continue
    is_verso = side is "^v" | "v" | "b" | "vo" | "verso"
    if is_digits(stem) { return (stem, is_verso) }

    // Cv and Cii are leaves of C, and "via" is a word.
    if side is "a" | "b" or stem is "j" | "J" or is_mixed_case(stem) { continue }
    if wording.has_short_roman(text) { break }
    if roman.parse_signed(stem.lower_ascii()) is some(value) {
      return (roman.format(try Size.of(value)), is_verso)
    }
  }

  none
}

fn is_mixed_case(text: Str) -> Bool { text != text.lower_ascii() and text != text.upper_ascii() }

// No book has a number such as 12bis or CDX, so it has to be flagged.
pub fn is_odd_number(tokens: Tokens, at: Int) -> Bool {
  word = tokens.word(at)
  first = word.get(0) else return false
  is_roman = word.size > 1 and word.bytes.all(byte => "ivxlcdmj".has(byte))
  is_roman and not is_mixed_case(tokens.text(at))
    or first.is_digit() and not formula.formats.has(word)
}

// It is in "30 cm", "30.5 x 20" and "12 in.".
fn is_size(tokens: Tokens, number: Int) -> Bool {
  var at = number + 1
  if tokens.joins_leaves(at) { at += 2 }
  if tokens.word(at) == "½" { at += 1 }
  if tokens.is_number(at) and tokens.word(at + 1) == "/" { at += 3 }
  match tokens.word(at) {
    "cm" | "mm" | "inch" | "inches" | "°" => true
    "x" | "×" | "by" => tokens.is_number(at + 1)
    "in" => not tokens.is_word(at + 1)
    else => false
  }
}

// F is a letter in "leaf F.3", "gathering f." and "F. X. Kraus", and "48 ff." is a count.
fn is_letter_or_count(tokens: Tokens, label: Int, number: Int, has_stop: Bool) -> Bool {
  is_small = tokens.is_in_small_letters(label)
  if not has_stop and (tokens.text(label) != "ff" or tokens.word(label - 1) == "leaf") {
    return true
  }

  if not is_small and tokens.joins_leaves(label + 1) { return true }
  if not is_small and tokens.text(number).size == 1 and tokens.word(number + 1) == "." {
    if not tokens.is_number(number) { return true }
  }

  if follows_count(tokens, label)
      and (tokens.word(label) == "ff" or counts_something(tokens, number)) {
    return true
  }

  // "G2 ff." may be that leaf and those after it.
  is_after_leaf = signature.parse_numbered(tokens.text(label - 1)) is not none
  begins_note = tokens.word(number + 1).ends_with("s") or counts_something(tokens, number)
  if is_after_leaf and tokens.word(label) == "ff" and begins_note { return true }
  is_in_list_of_groups(tokens, label, number) or not is_small and counts_something(tokens, number)
}

// It is in "gatherings e-f." and "omits J, F.", but not in "gathering c and f. 12".
fn is_in_list_of_groups(tokens: Tokens, letter: Int, number: Int) -> Bool {
  var at = letter - 1
  while tokens.word(at) is "," | "and" | "&" | "-" | "to"
      and signature.parse(tokens.text(at - 1)) is not none
      and tokens.is_in_small_letters(at - 1) == tokens.is_in_small_letters(letter) {
    at -= 2
  }

  lead = tokens.word(at)
  if not places.is_group_word(lead) and lead != "omits" { return false }
  at == letter - 1
    or tokens.word(letter - 1) is "-" | "to"
    or not tokens.is_in_small_letters(letter)
    or lead.ends_with("s") and tokens.is_word(number + 1)
}

// It does in "48 leaves", "[4] ff." and "51 (of 52) ff.", but not in "1550 ff. 48".
pub fn follows_count(tokens: Tokens, label: Int) -> Bool {
  at = if tokens.word(label - 1) is "]" | ")" { label - 2 } else { label - 1 }
  word = tokens.word(at)
  is_letter = word.size == 1 and not tokens.is_number(at) and not tokens.is_in_small_letters(at)
  pagination.looks_like_page(word) and not is_letter and not pagination.is_year(word)
    or wording.number_words.has(word)
}

// It does in "Folio 12 plates", "Folio 1550", "Folio c. 1550" and "the leaves I saw".
fn begins_something_else(tokens: Tokens, label: Int, number: Int) -> Bool {
  (word, next) = (tokens.word(number), tokens.word(number + 1))
  is_date = pagination.is_year(word) and not tokens.is_word(number + 1)
    or word == "c" and next == "." and pagination.is_year(tokens.word(number + 2))
  if tokens.word(label) is not "leaf" | "leaves" {
    return is_date or counts_something(tokens, number)
  }

  is_pronoun = tokens.text(number) == "I"
    and tokens.word(label) == "leaves"
    and tokens.is_word(number + 1)
    and next is not "and" | "to"
  is_pronoun or follows_count(tokens, label) and (is_date or counts_something(tokens, number))
}

// "Folio 1 blank" and "fol. 12 shows woodcuts" count nothing.
fn counts_something(tokens: Tokens, number: Int) -> Bool {
  last = if tokens.word(number + 1) == "]" { number + 1 } else { number }
  match tokens.word(last + 1) {
    "vol" | "vols" | "volume" | "volumes" | "parts" | "lines" | "columns" => true
    "blank" | "title" | "shows" | "bears" | "contains" | "carries" => false
    else => counts.leads_to_noun(tokens, last)
  }
}

// Returns where the label ends, if it means "leaves" in "12 ff. of plates" or "12 ff. plates". A
// capital begins another sentence, as in "52 ff. Plates foxed."
pub fn end_of_label_before_plates(tokens: Tokens, label: Int) -> Int? {
  is_label = tokens.word(label) is "ff" | "fols" | "folios" | "ll" | "lvs"
    or tokens.word(label) == "f" and follows_count(tokens, label)
  if not is_label or places.is_group_word(tokens.word(label - 1)) { return none }

  end = if tokens.word(label + 1) == "." { label + 2 } else { label + 1 }
  has_of = tokens.word(end) == "of"
  if not has_of and not tokens.is_in_small_letters(end) { return none }

  first = if has_of { end + 1 } else { end }
  for at in first..first + adjectives.most_adjectives {
    word = tokens.word(at)
    if wording.topic_at(tokens, at) is some(:picture(kind)) {
      if has_of or word.ends_with("s") and kind is not :illustration { return end }
    }

    is_link = wording.is_preposition(word) or word is "plus" | "including" | "incl"
    is_adjective = tokens.is_word(at) and not tokens.is_number(at) and not is_link
    if not is_adjective and word is not "-" | "," { break }
  }

  none
}
