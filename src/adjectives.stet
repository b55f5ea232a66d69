// The words that come before a noun: its adjectives, and what leads up to its count.
import ./pagination
import ./roman
import ./tokens { Tokens }
import ./wording

// No noun has more adjectives than this.
pub const most_adjectives = 8

const for_folding = ["fold", "fldg", "foldg"]

pub fn means_folding(word: Str) -> Bool { for_folding.has(word) or word == "folding" }

// These are shortened adjectives even where there's no count.
pub fn is_common(word: Str) -> Bool { for_folding.has(word) or word is "col" | "engr" | "lith" }

pub fn is_link(word: Str) -> Bool { word is "," | "and" | "&" | "or" | "plus" | "+" }

// It may be one that no count is read from, as "thirty" and "XII" are.
pub fn is_any_number(tokens: Tokens, at: Int) -> Bool {
  wording.is_cardinal(tokens, at)
    or wording.large_number_words.has(tokens.word(at))
    or roman.parse(tokens.word(at)) is not none and tokens.word(at).size > 1
}

// Whether what comes before a number is what comes before a count, and not a run of pages.
pub fn is_led(tokens: Tokens, number: Int) -> Bool {
  at = if tokens.word(number - 1) is "[" | "(" { number - 2 } else { number - 1 }
  match tokens.word(at) {
    "," => not pagination.looks_like_page(tokens.word(at - 1)) and tokens.word(at - 1) != "]"
    "with" | "and" | "&" | "plus" | "+" | "of" | "by" | "has" | "only" | "the" | "all" | ":" => true
    word => tokens.ends_sentence(at) or wording.lack_words.has(word) or word.ends_with("ing")
  }
}

// Any word may be one, unless it's known to be something else.
pub fn is_adjective(tokens: Tokens, at: Int) -> Bool {
  word = tokens.word(at)
  is_other = word.ends_with("s")
    or word is "cm" | "mm" | "f" | "ff" | "ll" | "p" | "pp" | "vol" | "the" | "a" | "an"
    or word.bytes.any(byte => byte.is_digit())
    or wording.names_a_leaf(word) and word is not "woodcut" | "page"
    or wording.is_preposition(word)
    or wording.joining_words.has(word)
    or wording.is_verb_of_harm(word)
    or wording.is_condition(tokens, at)
    or wording.is_part(tokens, at)
  tokens.is_word(at) and not is_other and not is_any_number(tokens, at)
}
