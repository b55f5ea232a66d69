// Finds the words "in facsimile", whatever they're said of.
import ./places
import ./tokens { Tokens }
import ./wording

// They're the tokens from `start` up to `end`. `between` counts the words between the two, as
// there's one in "in pen facsimile". Words that are joined by hyphens are one.
pub data InFacsimile { start: Int, end: Int, between: Int }

// One word may come between. Up to this many are found, so that they can be asked about.
const most_between = 4

pub fn ending_at(tokens: Tokens, last: Int) -> InFacsimile? {
  if tokens.word(last) is not "facsimile" | "facsimiles" { return none }
  var at = if tokens.word(last - 1) == "-" { last - 2 } else { last - 1 }
  for between in 0..=most_between {
    if tokens.word(at) == "\n" and tokens.is_in_small_letters(at + 1) { at -= 1 }
    if tokens.word(at) == "in" { return InFacsimile { start: at, end: last + 1, between } }
    while tokens.word(at - 1) is "-" | "'" | "’" and tokens.touches(at) { at -= 2 }

    word = tokens.word(at)
    is_adjective = tokens.is_word(at)
      and not word.starts_with("facsimile")
      and not wording.is_preposition(word)
      and not wording.joining_words.has(word)
      and not places.begins_at(tokens, at)
    if not is_adjective and not (word is "and" | "," and between > 0) { break }
    at -= 1
  }

  none
}

// Whether a line break comes within the words, or just before them in the middle of a sentence.
pub fn is_wrapped_at(tokens: Tokens, at: Int) -> Bool {
  any last in at + 1..=at + 2 * most_between {
    ending_at(tokens, last) is some(words)
      and words.start <= at + 1
      and tokens.is_in_small_letters(at + 1)
  }
}

pub fn InFacsimile.is_exact(self, tokens: Tokens) -> Bool {
  @between <= 1
    and tokens.word(@end - 1) == "facsimile"
    and tokens.word(@start + 1) is not "part" | "partial" | "possible" | "probable"
}

const other_facsimiles = [
  "edition", "editions", "reprint", "reprints", "binding", "case", "box", "hand", "handwriting",
  "type",
]

// Whether the facsimile is something else, as in "in facsimile wrappers" and "in the facsimile".
pub fn InFacsimile.is_of_something_else(self, tokens: Tokens) -> Bool {
  if tokens.word(@start + 1) is "the" | "this" | "that" | "any" { return true }
  for at in @end..@end + 3 {
    word = tokens.word(at)
    if wording.is_part(tokens, at) or other_facsimiles.has(word) { return true }
    is_adjective = tokens.is_word(at)
      and not wording.is_preposition(word)
      and not wording.joining_words.has(word)
    if not is_adjective and word != "-" or places.begins_at(tokens, at) { break }
  }

  false
}
