// Finds the losses that are told by a denial, and rewords each as the later readers know it:
// - "Neither A1 nor A2 is present" becomes "all A1 and A2 is absent", and "isn't present" becomes
//   "is absent". Where it's less sure which leaves are meant, they're only asked about.
// - "A1 is present but not G4" gets G4 asked about. The part but_not finds those.
// Each time, a `Force` says what's meant.
part but_not

import ./places
import ./qualifiers
import ./tokens { Tokens }
import ./wording { Force, end_of_loss, is_state }

// A denial looks no farther than this many tokens for what it answers, or for a note of its own.
const longest_clause = 32

// The names between a word such as "neither" and its verb. They end before `end`, and `links` is
// where each "nor" is.
type Names { end: Int, links: List<Int>, is_sure: Bool }

pub fn reword(edit tokens: Tokens) {
  var is_after_absence = false
  for at in 0..tokens.count() {
    word = copy tokens.word(at)
    if is_denial_of_names(tokens, at)
        and read_names(tokens, at) is some(names)
        and find_presence(tokens, names.end) is some(presence) {
      reword_names(edit tokens, at, names, presence)
    } else if is_denial(tokens, at) and find_presence(tokens, at + 1) is some(presence) {
      // As in "isn't present" and "not now present".
      if word == "t" {
        for piece in at - 2..=at { tokens.reword(piece, "is") }
      }

      if end_of_loss(tokens, at) is none { reword_presence(edit tokens, presence, word == "t") }
    } else if is_after_absence and is_inverted(tokens, at) {
      // As in "A1 is not present, nor is A2".
      read_as_loss(edit tokens, at, :asks)
    }

    if is_but_not(tokens, at) { read_as_loss(edit tokens, at, :asks_ahead) }

    is_after_absence = word == Force.marks.plain_word
      or word == Force.asks.plain_word
      or word == "present" and is_denial(tokens, at - 1)
      or is_after_absence and not is_linking_verb(word)
  }
}

fn reword_names(edit tokens: Tokens, denial: Int, names: Names, presence: Int) {
  // The list mustn't take in the B2 of "title (B2), neither A1 nor A2 is present".
  is_list = not names.links.is_empty() and has_leaf(tokens, denial + 1, names.end)
  if is_list and tokens.word(denial - 1) is "," | "and" { tokens.reword(denial - 1, ";") }

  tokens.reword(denial, "all")
  for link in names.links { tokens.reword(link, "and") }
  reword_presence(edit tokens, presence, names.is_sure)
}

fn reword_presence(edit tokens: Tokens, at: Int, is_sure: Bool) {
  force: Force = if is_sure and tokens.word(at) == "present" { :marks } else { :asks }
  read_as_loss(edit tokens, at, force)
}

fn read_as_loss(edit tokens: Tokens, at: Int, force: Force) { tokens.reword(at, force.plain_word) }

fn is_denial(tokens: Tokens, at: Int) -> Bool {
  is_shortened = tokens.word(at - 1) is "'" | "’" and tokens.word(at - 2).ends_with("n")
  tokens.word(at) is "not" | "never" or tokens.word(at) == "t" and is_shortened
}

// "No" is one only in a phrase as short as "no engraved plates are present".
fn is_denial_of_names(tokens: Tokens, at: Int) -> Bool {
  match tokens.word(at) {
    "neither" => not wording.lack_words.has(tokens.word(at - 1))
    "none" => true
    "no" => {
      noun = if wording.is_participle(tokens.word(at + 1)) { at + 2 } else { at + 1 }
      has_leaf(tokens, noun, noun + 1) and ends_names(tokens, noun + 1)
    }
    else => is_inverted(tokens, at)
  }
}

fn is_inverted(tokens: Tokens, at: Int) -> Bool {
  tokens.word(at) is "neither" | "nor" and is_linking_verb(tokens.word(at + 1))
}

// It is in "A1 is present" and "A1 seems to be present".
fn is_linking_verb(word: Str) -> Bool {
  wording.helping_verbs.has(word) or word.trim_suffix("s") is "be" | "appear" | "seem" | "remain"
}

// Returns none if another note begins before the verb, or the names aren't of leaves or pictures.
fn read_names(tokens: Tokens, denial: Int) -> Names? {
  has_verb = is_inverted(tokens, denial) and find_presence(tokens, denial + 1) is none
  start = if has_verb { denial + 2 } else { denial + 1 }
  var at = start, links = List<Int>(), is_sure = true, has_side = false
  var comma: Int? = none
  while not ends_names(tokens, at) {
    if begins_another_note(tokens, at) { return none }
    word = tokens.word(at)
    end_of_aside = after_aside(tokens, at)
    if word is "nor" | "or" {
      links.push(at)
      comma = none

      // G4 may be another place in "neither the plates facing B1 nor G4".
      if has_side and places.begins_at(tokens, at + 1) { is_sure = false }
    }

    if word == "," and end_of_aside == at { comma = at }
    if places.gives_side(tokens, at) { has_side = true }
    if word is "and" | "&" | "with" | "as" or is_said_of_leaves(tokens, at) { is_sure = false }
    at = max(end_of_aside, at + 1)
  }

  is_pronoun = every inner in start..at { pronouns.has(tokens.word(inner)) }
  is_of_leaves = has_leaf(tokens, start, at) or is_pronoun or tokens.word(at - 1) == "nor"

  // A comma after the last "nor" may only go on with a list, as in "none of A1, B2 and G4".
  has_ended = comma is some(mark) and tokens.is_in_small_letters(mark - 1)
  if has_ended or not is_of_leaves { return none }
  Names { end: at, links, is_sure: is_sure and comma is none }
}

const pronouns = ["of", "them", "which", "these", "those", "the", "one", "two", "now"]

fn ends_names(tokens: Tokens, at: Int) -> Bool {
  is_linking_verb(tokens.word(at)) or is_present(tokens, at)
}

fn is_present(tokens: Tokens, at: Int) -> Bool {
  tokens.word(at) == "present" and tokens.word(at - 1) is not "the" | "this" | "at"
}

fn has_leaf(tokens: Tokens, start: Int, end: Int) -> Bool {
  any at in start..end {
    places.begins_at(tokens, at)
      or wording.names_a_leaf(tokens.word(at))
      or wording.is_unplaced_leaf(tokens, at)
  }
}

fn is_said_of_leaves(tokens: Tokens, at: Int) -> Bool {
  is_state(tokens, at) or end_of_loss(tokens, at) is not none
}

// One does after "neither A1 nor A2 signed," but not after "neither the engraved,".
fn begins_another_note(tokens: Tokens, at: Int) -> Bool {
  (last, word) = (tokens.word(at - 1), tokens.word(at))
  if tokens.ends_sentence(at) {
    return not (word is "." | "\n" and tokens.is_in_small_letters(at + 1)
      or word == "." and wording.leads_to_a_name(tokens, at - 1) and last.size > 1)
  }

  has_been_said =
    (is_said_of_leaves(tokens, at - 1) or last.ends_with("ed")) and tokens.word(at - 2) != "the"
  word is "neither" | "none" | "but" | "though" | "except" | "not" | ")"
    or word is "," | "and" | "&" | "with" and has_been_said
    or word == "-" and not tokens.touches(at)
    or wording.turning_words.has(word)
}

// Returns the position after "(blank)", or of the verb in ", a blank, is" or ", is", or else `at`.
fn after_aside(tokens: Tokens, at: Int) -> Int {
  if tokens.word(at) != "," { return tokens.after_parenthesis(at) }
  if is_linking_verb(tokens.word(at + 1)) { return at + 1 }
  var end = at + 1
  while not tokens.ends_sentence(end) and tokens.word(end) is not "," | "nor" | "or" { end += 1 }
  if tokens.word(end) == "," and is_linking_verb(tokens.word(end + 1)) { end + 1 } else { at }
}

const fillers = ["to", "now", "still", "ever", "any", "longer", "all", "also", "in", "fact", "\n"]

// Returns the position of the last word in "is present", "is now here" or "seems to be included".
// It's left unsaid in "G4 is present, but A1 is not", so there it's the last word that's written.
fn find_presence(tokens: Tokens, start: Int) -> Int? {
  var at = start
  while is_filler(tokens.word(at)) { at += 1 }
  is_bound_in = tokens.word(at) == "bound"
    and tokens.word(at + 1) == "in"
    and (not tokens.is_word(at + 2) or tokens.word(at + 2) is "this" | "here")
  if is_present(tokens, at) or tokens.word(at) is "here" | "included" or is_bound_in { return at }

  has_verb = tokens.word(at - 1) == "t"
    or is_linking_verb(tokens.word(at - 1))
    or is_linking_verb(tokens.word(at - 2))
  if has_verb and tokens.ends_sentence(at) and follows_present(tokens, start) {
    at - 1
  } else {
    none
  }
}

fn is_filler(word: Str) -> Bool {
  is_linking_verb(word)
    or fillers.has(word)
    or word.ends_with("ly") and not qualifiers.hedges_absence(word)
}

fn follows_present(tokens: Tokens, start: Int) -> Bool {
  for at in reverse start - longest_clause..start {
    if is_present(tokens, at) { return true }
    if tokens.word(at) == "." and tokens.ends_sentence(at) { break }
  }

  false
}
