// Counts that `find_count` misses or cuts short, so that they can be flagged.
part of counts

// Returns where a count of plates or the like begins, if `find_count` misses some or all of it, as
// it does in "twenty-four plates", "12 large, folding plates", "xii leaves of plates" and "plates:
// 12".
fn unread_count(phrases: Phrases, noun: Int) -> Int? {
  tokens = phrases.tokens
  some(:picture(kind)) = topic_at(tokens, noun) else return none
  if kind is :illustration { return none }
  if find_count(phrases, noun) is some(at)
      and start_of_split_count(phrases, at, noun) is some(start) {
    return start
  }

  if not tokens.word(noun).ends_with("s") { return none }
  if find_count(phrases, noun) is some(at) { return start_of_longer_number(tokens, at) }
  is_of_condition = tells_of_condition(tokens, noun, noun + 1)
  is_after = tokens.word(noun + 1) == ":" and number_at(phrases, noun + 2) is not none
  if is_after and not is_prose(tokens, noun + 3) and not is_of_condition { return noun }

  for at in reverse noun - farthest_unread_count..noun {
    if phrases.in_names.has(at) {
      return if may_be_count(tokens, at, noun) and not is_of_condition { at } else { none }
    }

    (before, word) = (tokens.word(at - 1), tokens.word(at))
    if number_at(phrases, at) is not none
        or large_number_words.has(word)
        or is_roman_count(tokens, at) {
      return at
    }

    // As in "12 (3 folding) plates" and "12 black & white plates".
    opening = phrases.partner(at)
    if opening < at
        and not phrases.placed_nouns.has(opening + 1)
        and count_of_sort(phrases, opening) is some(number) {
      return number
    }

    if word is "and" | "&" | "or" and part_before(phrases, at, noun) is some(number) {
      return number
    }

    goes_on = if word is "and" | "," {
      (wording.is_participle(before) or before is "large" | "small" | "fine" | "plain" | "black")
        and not wording.is_condition(tokens, at - 1)
    } else {
      closes_number = word == ")"
        and tokens.word(at - 2) == "("
        and tokens.is_number(at - 1)
        and not pagination.is_year(before)
      is_in_count =
        word is "-" | "]" or closes_number or units.has(word) or links_to_unit(tokens, at, noun)
      is_in_count or tokens.is_word(at) and not ends_adjectives(word)
    }

    if not goes_on { break }
  }

  none
}

// It is in "with XII plates", but not in "vol. II plates". I and C are too often something else.
fn is_roman_count(tokens: Tokens, at: Int) -> Bool {
  (before, word) = (tokens.word(at - 1), tokens.word(at))
  leads_to_count = not tokens.is_word(at - 1)
    or before is "and" | "plus"
    or prepositions.has(before)
    or including_words.has(before)
    or wording.verbs_of_having.has(before)
  leads_to_count and roman.parse(word) is not none and word is not "i" | "c"
}

// "3 other plates foxed" needs no question, since it only says that there are at least 3.
fn least_count(phrases: Phrases, number: Int, noun: Int) -> Count? {
  tokens = phrases.tokens
  is_whole_number = find_count(phrases, noun) is none
    and start_of_longer_number(tokens, number) is none
    and every at in number + 1..noun { number_at(phrases, at) is none }

  if is_whole_number and tells_of_condition(tokens, noun, noun + 1) {
    number_at(phrases, number)
  } else {
    none
  }
}

// Whether a number that was read as a leaf or a page may have been meant as a count, as it is in
// "B2, 3 large, folding plates".
fn may_be_count(tokens: Tokens, at: Int, noun: Int) -> Bool {
  before = tokens.word(at - 1)
  is_bare = before is "," | "and" | "&" and not tokens.joins_leaves(at - 1)
  is_after_pages = pagination.is_page_word(before) and tokens.is_number(at - 2)
  tokens.is_number(at) and (is_bare or is_after_pages or at == noun - 1)
}

fn ends_adjectives(word: Str) -> Bool {
  wording.is_preposition(word)
    or wording.is_verb_of_harm(word)
    or wording.verbs_of_having.has(word)
    or including_words.has(word)
    or word is "the" | "are" | "were"
    or word.ends_with("s")
}

// Returns the position of what comes before this number in "forty-two" or "1,200".
fn start_of_longer_number(tokens: Tokens, at: Int) -> Int? {
  before = tokens.word(at - 1)
  if tokens.is_number(at) {
    is_grouped = before is "," | "." and tokens.joins_leaves(at - 1) and tokens.word(at).size == 3
    return if is_grouped and tokens.is_number(at - 2) { at - 2 } else { none }
  }

  first = if before is "-" | "and" { at - 2 } else { at - 1 }
  if tokens.word(first) == "twenty" or large_number_words.has(tokens.word(first)) {
    first
  } else {
    none
  }
}
