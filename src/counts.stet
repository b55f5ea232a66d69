// Goes between a count and its noun, as in "12 engraved plates". There are five such walks, since
// each answers its own question, at its own stage of the reading:
//
// 1. `marks_before` (count_marks) runs while the text is normalized. It goes back from a picture,
//    to find the full stops and line breaks that don't end its note.
// 2. `find_counted_noun` (counted_nouns) runs while the pages and the places are found. It goes on
//    from a number, to tell a count from a leaf or a page.
// 3. `find_count` runs while the notes are read. It goes back from a noun over plain adjectives,
//    to the count that's listed.
// 4. `unread_count` (unread_counts) goes back farther, and past commas and "and", to find a count
//    that `find_count` missed or cut short. That's flagged, unless it only tells of condition.
// 5. `count_of_sort` (split_counts) helps it. It goes back from the "and" of "20 engraved and 2
//    woodcut plates" to the earlier part's number, over any number of adjectives.
//
// They stop at different words and have different limits, and both decide some answers.
part count_marks, counted_nouns, picture_shares, split_counts, unread_counts

import ./adjectives
import ./flag { Flag }
import ./folding
import ./folios
import ./pagination
import ./phrases { Phrases, is_prose, longest_phrase, tells_of_condition }
import ./roman
import ./tokens { Tokens }
import ./wording {
  including_words, lack_words, large_number_words, number_words, prepositions, topic_at,
}

// Nothing near this is a real count, and the limit lets counts be added up.
pub type Count = Int where 0 <= it < 1_000_000_000

// These are how many tokens each walk goes. In the first, each adjective may have a full stop.
const farthest_marked_count = 2 * adjectives.most_adjectives
const farthest_noun = 8
const farthest_count = 6
const farthest_unread_count = 12

// `find_count` goes on this far only for a number that ends a parenthesis, as in "11 (of 12)".
const farthest_count_in_share = 8

// Returns the 3 of "3 engraved folding plates", and of "3 (of 4) plates".
pub fn count_before(phrases: Phrases, noun: Int, edit flags: List<Flag>) -> Count? {
  tokens = phrases.tokens
  if share_at(phrases, noun) is some(share) { return share.taken }
  if unread_count(phrases, noun) is some(start) {
    if least_count(phrases, start, noun) is some(count) { return count }
    flags.push(Flag {
      span: tokens.span(start, noun + 1),
      message: `Write the whole count in digits, just before its noun, as in "24 plates".`,
    })
  }

  at = try find_count(phrases, noun)
  count = number_at(phrases, at)
  if count is none {
    flags.push(Flag { span: tokens.span(at, at + 1), message: "This count is too large." })
  }

  count
}

// Returns the position of the number.
pub fn find_count(phrases: Phrases, noun: Int) -> Int? {
  tokens = phrases.tokens
  if pagination.is_page_word(tokens.word(noun)) { return none }
  for at in reverse noun - farthest_count_in_share..noun {
    word = tokens.word(at)
    if phrases.in_names.has(at) or wording.is_verb_of_harm(word) { break }
    if at < noun - farthest_count and word != ")" and tokens.word(at + 1) != ")" { break }
    if links_to_unit(tokens, at, noun) and tokens.word(at - 1) is "leaf" | "leaves" { continue }
    if word == ")"
        and start_of_share(tokens, at - 1) is some(first)
        and number_at(phrases, first) is not none {
      continue
    }

    if wording.is_cardinal(tokens, at) { return at }

    is_adjective = tokens.is_word(at)
      and not prepositions.has(word)
      and not including_words.has(word)
      and word is not "and" | "other" | "further" | "more"
    if not is_adjective and word is not "-" | "]" or lack_words.has(word) { break }
  }

  none
}

const units = ["leaf", "leaves", "ff", "p", "pp", "page", "pages", "sheet", "sheets"]

// Whether this joins a noun to what it's counted in, as in "12 leaves of plates", "4 pp. of plates"
// and "4 leaves (plates)".
fn links_to_unit(tokens: Tokens, at: Int, noun: Int) -> Bool {
  is_link = tokens.word(at) == "of" or tokens.word(at) == "(" and tokens.word(noun + 1) == ")"
  is_link and units.has(tokens.word(at - 1))
}

pub fn number_at(phrases: Phrases, at: Int) -> Count? {
  tokens = phrases.tokens
  if phrases.in_names.has(at) { return none }
  if number_words.find(tokens.word(at)) is some(index) { return index + 1 }
  if tokens.is_number(at) { Count.of(try tokens.word(at).to_int()) } else { none }
}
