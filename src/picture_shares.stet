// Counts that give a total too. Whether the rest are missing is for the note to say.
part of counts

// Some pictures out of a total, as in "11 (of 12) plates", "2 of the 12 maps" or "11 plates (of
// 12)". It's made of the tokens from `start` up to `end`.
pub data PictureShare { taken: Count, total: Count, start: Int, end: Int } where taken <= total

// How far a total may be after its noun, from "plates of 12" to "plates (out of the 12".
const steps_to_total = [2, 3, 4, 5]

pub fn share_at(phrases: Phrases, noun: Int) -> PictureShare? {
  tokens = phrases.tokens
  if topic_at(tokens, noun) is not some(:picture(_)) { return none }
  near = try find_count(phrases, noun)
  (start, total_at, end) = if start_of_share(tokens, near) is some(first)
      and number_at(phrases, first) is not none {
    (first, near, noun + 1)
  } else {
    last =
      noun + try steps_to_total.first_where(step => start_of_share(tokens, noun + step) == noun)
    (near, last, if tokens.word(last + 1) is ")" | "]" { last + 2 } else { last + 1 })
  }

  // "2 plates of 6 figures" and "2 plates of 1750" aren't shares. Nor is "2 plates of 2200", though
  // that's too late for `is_year`.
  (taken, total) = (try number_at(phrases, start), try number_at(phrases, total_at))
  is_other = total_at + 1 == end and (is_prose(tokens, end) or total >= pagination.earliest_year)
  if taken <= total and not is_other { PictureShare { taken, total, start, end } } else { none }
}

// Returns the position of what comes before "of 12" or "only (out of the 12", given that of the 12.
fn start_of_share(tokens: Tokens, total: Int) -> Int? {
  var at = if tokens.word(total - 1) == "the" { total - 2 } else { total - 1 }
  if tokens.word(at) is not "of" | "ex" { return none }
  at -= 1
  while tokens.word(at) is "out" | "(" | "[" | "," | "only" { at -= 1 }
  at
}

// The noun does in "2 (of 104) pp.".
pub fn follows_share(tokens: Tokens, noun: Int) -> Bool {
  tokens.word(noun - 1) == ")" and start_of_share(tokens, noun - 2) is not none
}
