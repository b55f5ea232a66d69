// Where a note's phrase begins and ends, and which of its words belong to a place. It says nothing
// of what a note means, so the readers of notes, counts and facsimiles all share it.
import ./flag { Span }
import ./places { Place, PlaceList, side_of }
import ./tokens { Tokens }
import ./wording { insert_words, lack_words, lesser_losses, prepositions, topic_at }

pub type Phrases {
  pub readonly tokens: read Tokens,
  partners: Map<Int, Int>,
  // Where each place ends. The words that lead up to a note don't reach back past one.
  pub readonly place_ends: Set<Int>,
  // The nouns that a list of places has accounted for.
  pub readonly placed_nouns: Set<Int>,
  // The tokens of each name such as "ff. 3-6".
  pub readonly in_folios: Set<Int>,
  // The tokens of each name that has a number apart from any signature, as "p. 12" and "B3-5" have.
  // Such a number counts nothing.
  pub readonly in_names: Set<Int>,
}

pub fn Phrases.new(tokens: Tokens, lists: [PlaceList]) -> Phrases {
  named = lists.flat_map(list => list.places)
  in_folios = tokens_in(named.filter(place => place.unit() == :leaf))
  numbered = named.filter(place => place.end > place.start + 1 or tokens.is_number(place.start))
  Phrases {
    tokens,
    partners: tokens.partners(),
    place_ends: Set.of(named.map(place => place.end)),
    placed_nouns: Set.of(named.map(place => place.start)).union(in_folios),
    in_folios,
    in_names: tokens_in(numbered),
  }
}

fn tokens_in(named: [Place]) -> Set<Int> {
  Set.of(named.flat_map(place => List.filled_by(place.end - place.start, at => place.start + at)))
}

// Has a place's note end here, as that of "G4 missing" does after "missing".
pub fn Phrases.end_place_at(edit self, end: Int) { @place_ends.add(end) }

// Keeps a noun from being read again as a note with no place.
pub fn Phrases.place_noun(edit self, noun: Int) { @placed_nouns.add(noun) }

// Returns where the words that lead up to `start` begin. They cross one mark that comes just before
// it, as in "lacks 2 leaves (B2, B7)", and one that comes before "after" or the like.
pub fn Phrases.lead_start(self, start: Int) -> Int {
  var at = start
  while not @tokens.ends_sentence(at - 1) and not @place_ends.has(at) {
    is_joined =
      at == start or side_of(@tokens.word(at)) is not none or insert_words.has(@tokens.word(at))
    if is_break(@tokens.word(at - 1)) and not is_joined { break }
    at -= 1
  }

  at
}

// Widens the tokens from `start` up to `end` to the punctuation on each side. It takes in both of a
// pair of parentheses, or neither.
pub fn Phrases.around(self, start: Int, end: Int) -> Span {
  var first = start, after = end
  for at in start..end { first = min(first, @partner(at)) }
  while not @tokens.ends_sentence(first - 1) and @tokens.word(first - 1) is not "," | "(" {
    first = @partner(first - 1)
  }

  if @tokens.word(first) == "," or @partner(first) >= end { first += 1 }
  for at in first..end { after = max(after, @partner(at) + 1) }
  while not @tokens.ends_sentence(after) and @tokens.word(after) is not "," | ")" {
    after = @partner(after) + 1
  }

  @tokens.span(first, after)
}

// Any token but a paired parenthesis is its own partner.
pub fn Phrases.partner(self, at: Int) -> Int { @partners.get(at) else at }

pub fn is_break(word: Str) -> Bool { word is "," | ":" | "(" | ")" | "—" | "but" }

pub fn is_in_parenthesis(tokens: Tokens, places: [Place]) -> Bool {
  tokens.word(places[0].start - 1) == "(" and tokens.word(places[places.size - 1].end) == ")"
}

pub fn end_of_list(tokens: Tokens, places: [Place]) -> Int {
  last_end = places[places.size - 1].end
  if is_in_parenthesis(tokens, places) { last_end + 1 } else { last_end }
}

// There's none for B2 in "12 plates by Hollar and a stain on B2".
pub fn last_noun(tokens: Tokens, lead: Int, start: Int) -> Int? {
  is_of_blemish = tokens.word(start - 1) == "on" and wording.is_blemish(tokens, start - 2)
  for at in reverse lead..start {
    if tokens.word(at) == "and" and (is_of_blemish or topic_at(tokens, at - 1) is not none) {
      break
    }

    if topic_at(tokens, at) is not none { return at }
  }

  none
}

const ornaments = ["initial", "border", "device", "headpiece", "tailpiece", "ornament", "mark"]

// Whether this noun only describes another, as in "blank leaf", "woodcut initials" or "leaves of
// plates".
pub fn is_adjective_here(tokens: Tokens, at: Int) -> Bool {
  next = tokens.word(at + 1)
  is_of_plates = next == "of" and tokens.word(at + 2) == "plates"
  is_plural_picture = topic_at(tokens, at) is some(:picture(_)) and tokens.word(at).ends_with("s")
  is_before_noun = topic_at(tokens, at + 1) is not none or ornaments.has(next.trim_suffix("s"))
  is_of_plates or is_before_noun and not is_plural_picture
}

// Whether what follows is only where something is, as in "corner of B2" or "tear to the blank G4".
pub fn names_a_part(tokens: Tokens, lead: Int, start: Int) -> Bool {
  for at in reverse lead..start {
    word = tokens.word(at)
    if lack_words.has(word) or word is "with" | "and" { break }
    is_all_of = tokens.word(at - 1) is "all" | "whole" or topic_at(tokens, at - 1) is not none
    if lesser_losses.has(word) or prepositions.has(word) and not is_all_of { return true }
  }

  false
}

// These can follow a note without saying anything new about its last place.
const links = [
  "and", "as", "but", "with", "from", "in", "at", "only", "otherwise", "else", "blank", "blanks",
  "supplied",
]

pub fn is_prose(tokens: Tokens, at: Int) -> Bool {
  tokens.is_word(at) and not links.has(tokens.word(at))
}

// Returns the position of "is" in "G4, a blank, is missing", or else `at`.
pub fn after_aside(tokens: Tokens, at: Int) -> Int {
  if tokens.word(at) != "," { return at }
  var end = at + 1
  while tokens.is_word(end) or tokens.word(end) == "-" { end += 1 }
  if tokens.word(end) == "," and tokens.word(end + 1) is "is" | "are" { end + 1 } else { at }
}

// No more tokens than this part a noun from a word that tells of it, such as one for its condition.
pub const longest_phrase = 12

// Whether the phrase around a noun, which ends at `end`, is like "tear to 2 plates", "2 torn
// plates" or "2 plates are foxed", and not "2 colored plates" or "2 plates in a worn binding".
pub fn tells_of_condition(tokens: Tokens, noun: Int, end: Int) -> Bool {
  var is_linked = true
  for at in reverse noun - longest_phrase..noun {
    word = tokens.word(at)
    if tokens.ends_sentence(at) or word is "," | ":" | "with" | "has" | "but" { break }
    is_linked = wording.is_preposition(word) or is_linked and word != "and"
    if is_linked and wording.is_condition(tokens, at) { return true }
  }

  var at = if tokens.word(end) is "," | "(" { end + 1 } else { end }
  while tokens.word(at).ends_with("ly") { at += 1 }
  if tokens.word(end) is "," | "(" {
    return wording.is_condition(tokens, at) and not is_prose(tokens, at + 1)
  }

  for next in end..end + longest_phrase {
    word = tokens.word(next)
    if not tokens.is_word(next) and word != "-" { break }
    if word == "in" {
      return tokens.has_any(next, next + 4, ["facsimile", "condition"])
    }

    // These aren't harm to the pictures in "with wide margins" and "and a stain on B2".
    is_other = word is "margin" | "margins"
      or wording.is_blemish(tokens, next) and tokens.has_any(end, next, ["and"])
    if wording.is_condition(tokens, next) and not is_other { return true }
  }

  false
}
