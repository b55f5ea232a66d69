// Finds the words "in facsimile", whatever they're said of.
import ./places
import ./tokens { Tokens }
import ./wording

// They're the tokens from `start` up to `end`. `between` counts the words between the two, as
// there's one in "in pen facsimile". Words that are joined by hyphens are one.
pub data InFacsimile { start: Int, end: Int, between: Int }

// One word may come between. Up to this many are found, so that they can be asked about.
const most_between = 4

pub fn find(tokens: Tokens) -> List<InFacsimile> {
  var all = List<InFacsimile>()
  for at in 0..tokens.count() {
    if ending_at(tokens, at) is some(words) { all.push(words) }
  }

  all
}

fn ending_at(tokens: Tokens, last: Int) -> InFacsimile? {
  if tokens.word(last) is not "facsimile" | "facsimiles" { return none }
  var at = if tokens.word(last - 1) == "-" { last - 2 } else { last - 1 }
  for between in 0..=most_between {
    if tokens.word(at) == "\n" and tokens.is_in_small_letters(at + 1) { at -= 1 }
    if tokens.word(at) == "in" { return InFacsimile { start: at, end: last + 1, between } }
    while tokens.word(at - 1) is "-" | "'" | "’" and tokens.touches(at) { at -= 2 }

    word = tokens.word(at)
    is_adjective = tokens.is_word(at)
      and not word.starts_with("facsimile")
      and not wording.is_preposition(word)
      and not wording.joining_words.has(word)
      and not places.begins_at(tokens, at)
    if not is_adjective and not (word is "and" | "," and between > 0) { break }
    at -= 1
  }

  none
}

// Whether a line break comes within the words, or just before them in the middle of a sentence.
pub fn is_wrapped_at(tokens: Tokens, at: Int) -> Bool {
  any last in at + 1..=at + 2 * most_between {
    ending_at(tokens, last) is some(words)
      and (words.start < at or words.start == at + 1 and tokens.word(words.end) != ":")
      and tokens.is_in_small_letters(at + 1)
  }
}

// Whether they begin here, perhaps after a verb such as "are supplied".
pub fn begin_at(tokens: Tokens, start: Int) -> Bool {
  var at = start
  while tokens.word(at) is "is" | "are" | "both" | "all" | "supplied" | "replaced" { at += 1 }
  any last in at + 1..=at + 2 * most_between { ending_at(tokens, last)?.start == at }
}

// Whether this colon ends a heading such as "In facsimile:" or "Supplied in facsimile:".
pub fn is_heading(tokens: Tokens, colon: Int) -> Bool {
  words = ending_at(tokens, colon - 1) else return false
  is_alone =
    not tokens.is_word(words.start - 1) or tokens.word(words.start - 1) is "supplied" | "leaves"
  tokens.word(colon) == ":" and is_alone
}

pub fn InFacsimile.is_exact(self, tokens: Tokens) -> Bool {
  @between <= 1
    and tokens.word(@end - 1) == "facsimile"
    and tokens.word(@start + 1) is not "part" | "partial" | "possible" | "probable"
}

const other_facsimiles = [
  "edition", "editions", "reprint", "reprints", "binding", "case", "box", "hand", "handwriting",
  "type",
]

// Whether the facsimile is something else, as in "in facsimile wrappers" and "in the facsimile".
pub fn InFacsimile.is_of_something_else(self, tokens: Tokens) -> Bool {
  if tokens.word(@start + 1) is "the" | "this" | "that" | "any" { return true }
  for at in @end..@end + 3 {
    word = tokens.word(at)
    if wording.is_part(tokens, at) and word != "paper" or other_facsimiles.has(word) { return true }
    is_adjective = tokens.is_word(at)
      and not wording.is_preposition(word)
      and not wording.joining_words.has(word)
    if not is_adjective and word != "-" or places.begins_at(tokens, at) { break }
  }

  false
}
