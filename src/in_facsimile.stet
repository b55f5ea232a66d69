// Finds the words "in facsimile", and "facsimile" without "in", whatever they're said of.
import ./adjectives
import ./places
import ./tokens { Tokens }
import ./wording

// They're the tokens from `start` up to `end`. `between` counts the words between the two, as
// there's one in "in pen facsimile". Words that are joined by hyphens are one. With no "in",
// they're the noun and what leads up to it, as in "with a good facsimile".
pub data InFacsimile { start: Int, end: Int, between: Int = 0, has_in: Bool = true }

// One word may come between. Up to this many are found, so that they can be asked about.
const most_between = 4

pub fn find(tokens: Tokens) -> List<InFacsimile> {
  var all = List<InFacsimile>()
  for at in 0..tokens.count() {
    if tokens.word(at) is not "facsimile" | "facsimiles" { continue }
    all.push(ending_at(tokens, at)
      else InFacsimile { start: start_of_noun(tokens, at), end: at + 1, has_in: false })
  }

  all
}

// Takes in its adjectives and its article, and the "with" of "replaced with a facsimile".
fn start_of_noun(tokens: Tokens, noun: Int) -> Int {
  var at = noun
  while at > noun - most_between and may_describe_noun(tokens, at - 1) { at -= 1 }
  if tokens.word(at - 1) is "a" | "an" | "the" { at -= 1 }
  is_replacing =
    tokens.word(at - 1) is "with" | "by" | "as" and tokens.word(at - 2) is "replaced" | "supplied"
  if is_replacing { at - 1 } else { at }
}

fn may_describe_noun(tokens: Tokens, at: Int) -> Bool {
  word = tokens.word(at)
  is_other = word is "neither" | "nor" | "none" | "never" | "t" | "facsimile"
    or wording.is_participle(word)
    or wording.helping_verbs.has(word)
  adjectives.is_adjective(tokens, at)
      and not is_other
      and not places.begins_at(tokens, at - 1)
      and not places.begins_at(tokens, at)
    or word == "-" and tokens.touches(at) and tokens.touches(at + 1)
}

fn ending_at(tokens: Tokens, last: Int) -> InFacsimile? {
  if tokens.word(last) is not "facsimile" | "facsimiles" { return none }
  var at = if tokens.word(last - 1) == "-" { last - 2 } else { last - 1 }
  for between in 0..=most_between {
    if tokens.word(at) == "\n" and tokens.is_in_small_letters(at + 1) { at -= 1 }
    if tokens.word(at) == "in" { return InFacsimile { start: at, end: last + 1, between } }
    while tokens.word(at - 1) is "-" | "'" | "’" and tokens.touches(at) { at -= 2 }

    word = tokens.word(at)
    is_adjective = tokens.is_word(at)
      and not word.starts_with("facsimile")
      and not wording.is_preposition(word)
      and not wording.joining_words.has(word)
      and not places.begins_at(tokens, at)
    if not is_adjective and not (word is "and" | "," and between > 0) { break }
    at -= 1
  }

  none
}

// Whether a line break comes within the words, or just before them in the middle of a sentence.
pub fn is_wrapped_at(tokens: Tokens, at: Int) -> Bool {
  any last in at + 1..=at + 2 * most_between {
    ending_at(tokens, last) is some(words)
      and (words.start < at or words.start == at + 1 and tokens.word(words.end) != ":")
      and tokens.is_in_small_letters(at + 1)
  }
}

// Whether they begin here, perhaps after a verb such as "are supplied".
pub fn begin_at(tokens: Tokens, start: Int) -> Bool {
  var at = start
  while tokens.word(at) is "is" | "are" | "both" | "all" | "supplied" | "replaced" { at += 1 }
  any last in at + 1..=at + 2 * most_between { ending_at(tokens, last)?.start == at }
}

// Whether this colon ends a heading such as "In facsimile:" or "Supplied in facsimile:".
pub fn is_heading(tokens: Tokens, colon: Int) -> Bool {
  words = ending_at(tokens, colon - 1) else return false
  is_alone =
    not tokens.is_word(words.start - 1) or tokens.word(words.start - 1) is "supplied" | "leaves"
  tokens.word(colon) == ":" and is_alone
}

// Whether they're plain enough to mark a leaf.
pub fn InFacsimile.is_exact(self, tokens: Tokens) -> Bool {
  @has_in
    and @between <= 1
    and tokens.word(@end - 1) == "facsimile"
    and tokens.word(@start + 1) is not "part" | "partial" | "possible" | "probable"
    and not @is_of_something_else(tokens)
}

const other_facsimiles = [
  "edition", "editions", "reprint", "reprints", "binding", "case", "box", "hand", "handwriting",
  "type", "letter", "autograph",
]

// Whether the facsimile is something else, as in "in facsimile wrappers" and "in the facsimile".
pub fn InFacsimile.is_of_something_else(self, tokens: Tokens) -> Bool {
  is_one_name = every at in @start..@end { tokens.word(at) is not "and" | "," | "a" }
  if @has_in and is_one_name and tokens.word(@start + 1) is "the" | "this" | "that" | "any" {
    return true
  }

  for at in @end..@end + 3 {
    word = tokens.word(at)
    if wording.is_part(tokens, at) and word != "paper" or other_facsimiles.has(word) { return true }
    is_adjective = tokens.is_word(at)
      and not wording.is_preposition(word)
      and not wording.joining_words.has(word)
    if not is_adjective and word != "-" or places.begins_at(tokens, at) { break }
  }

  false
}
