// Counts of pictures that are written in parts, as in "20 engraved and 2 woodcut plates". Only the
// last part is read, so they're flagged.
part of counts

// Returns where the count of these pictures begins, if that's before the number at `number`.
fn start_of_split_count(phrases: Phrases, number: Int, noun: Int) -> Int? {
  tokens = phrases.tokens
  if any at in number + 1..noun { large_number_words.has(tokens.word(at)) } { return number }

  // As in "12 [3 folding] plates". A correction's number is the whole count.
  opening = if tokens.word(number - 1) == "+" { number - 2 } else { number - 1 }
  if tokens.word(opening) == "[" and is_bare_count(phrases, opening - 1) { return opening - 1 }

  // After just a comma, the last part has an adjective too.
  if tokens.word(number - 1) == "," and number + 1 == noun { return none }

  var first = try part_before(phrases, number - 1, noun)
  while part_before(phrases, first - 1, noun) is some(earlier) { first = earlier }
  if is_remark(phrases, first, number, noun) { none } else { first }
}

// Returns the position of the 20 in "20 engraved and", given that of the word or mark that ends it.
fn part_before(phrases: Phrases, link: Int, noun: Int) -> Int? {
  tokens = phrases.tokens
  if not adjectives.is_link(tokens.word(link)) { return none }
  has_comma = tokens.has_any(link - 1, link + 1, [","])
  end = if tokens.word(link - 1) == "," { link - 1 } else { link }
  if is_bare_count(phrases, end - 1) {
    return if has_comma or tokens.word(link) == "or" { none } else { end - 1 }
  }

  // A smaller count of the same noun is flagged anyway, but not one that's just as large.
  if tokens.word(end - 1) == tokens.word(noun) {
    number = try find_count(phrases, end - 1)
    return if number_at(phrases, number) == number_at(phrases, link + 1) and not has_comma {
      number
    } else {
      none
    }
  }

  if number_at(phrases, end - 1) is none { count_of_sort(phrases, end) } else { none }
}

// Returns the position of the number that leads to the adjectives before `end`. A singular noun is
// told from those only after "one", where it has to be a word such as "engraved" or "plain".
fn count_of_sort(phrases: Phrases, end: Int) -> Int? {
  tokens = phrases.tokens
  var at = end - 1
  while adjectives.is_adjective(tokens, at) or tokens.word(at) is "-" | "]" { at -= 1 }
  count = try number_at(phrases, at)
  before = tokens.word(at - 1)
  is_other = pagination.is_year(tokens.word(at))
    or before is "vol" | "volume" | "part" | "no"
    or topic_at(tokens, at - 1) is not none and not tokens.word(at - 1).ends_with("s")
    or tokens.has_any(at, end, ["volume"])
    or count == 1
      and at < end - 1
      and not is_sort_of_picture(tokens.word(end - 1))
      and not follows_sort(tokens, at)
  if is_other { none } else { at }
}

// The 1 does in "20 engraved, 1 woodcut and 2 plain plates".
fn follows_sort(tokens: Tokens, number: Int) -> Bool {
  last = if tokens.word(number - 2) == "," { number - 3 } else { number - 2 }
  word = tokens.word(last)
  adjectives.is_link(tokens.word(number - 1)) and (is_sort_of_picture(word) or word == "woodcut")
}

fn is_sort_of_picture(word: Str) -> Bool {
  wording.is_participle(word)
    or word is "large" | "small" | "plain" | "page" | "copper" | "steel" | "color" | "colour"
    or word.ends_with("tint")
}

// It is in "with 12", and isn't in "1750", "part 2" or "2 vols in 1".
fn is_bare_count(phrases: Phrases, at: Int) -> Bool {
  tokens = phrases.tokens
  number_at(phrases, at) is not none
    and not pagination.is_year(tokens.word(at))
    and adjectives.is_led(tokens, at)
}

// Whether the parts from `first` up to `last` only tell of some things that have been counted, as
// they do in "12 plates, including 3 folding and 2 colored plates" and "12 plates, 3 folding, and 2
// maps".
fn is_remark(phrases: Phrases, first: Int, last: Int, noun: Int) -> Bool {
  tokens = phrases.tokens
  (outer, at) = find_outer_count(phrases, first) else return false
  if (number_at(phrases, outer) else 0) < (number_at(phrases, first) else 0) { return false }

  if tokens.has_any(at, first, including_words) {
    is_bound_in = topic_at(tokens, at) is some(:picture(kind)) and kind is not :illustration
    return is_bound_in and not tokens.has_any(at, first, ["not"])
  }

  is_closed = tokens.word(last - 2) == "," or last + 1 == noun
  is_closed or topic_at(tokens, at) is none
}

// Returns the nearest count and its noun, if the number at `first` may begin a remark on them.
fn find_outer_count(phrases: Phrases, first: Int) -> (Int, Int)? {
  tokens = phrases.tokens
  lead = tokens.word(first - 1)
  if lead is not "," | "(" | "which" and not including_words.has(lead) { return none }
  for at in reverse first - longest_phrase..first - 1 {
    if tokens.ends_sentence(at) { break }
    if tokens.word(at).ends_with("s") and find_count(phrases, at) is some(count) {
      return (count, at)
    }
  }

  none
}
