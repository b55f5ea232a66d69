// Works out what the words around each list of places, or each noun with no place, say about it.
part placed, series, sure_losses, unplaced

import ./choices
import ./counts { Count }
import ./flag { Flag, Span }
import ./gaps
import ./losses { Subject }
import ./neither
import ./open_ends
import ./pagination
import ./phrases {
  Phrases, after_aside, end_of_list, is_adjective_here, is_break, is_in_parenthesis, is_prose,
  last_noun, names_a_part, tells_of_condition,
}
import ./picture_numbers { NumberedLosses, Numbers }
import ./places { Place, PlaceList }
import ./presence
import ./qualifiers { hedges_loss }
import ./shortfalls
import ./tokens { Tokens }
import ./wording { Topic, including_words, insert_words, lack_words, lesser_losses, topic_at }

// A note with no places gives only a number, as "lacks 2 leaves" does.
pub data Note {
  topic: Topic,
  places: List<Place>,
  is_missing: Bool,
  count: Count?,
  // Whether it says outright that they're there, as "G4 is present" does.
  is_present: Bool = false,
  // Whether it follows "including", and so is part of an earlier count.
  is_included: Bool = false,
  // Whether its count is only of those that are foxed, torn or the like.
  tells_of_condition: Bool = false,
  // Whether it tells of one picture without a number, as "with a folding map" does.
  is_single: Bool = false,
  // Whether its noun is "frontispiece". The topic doesn't show that of one that's on a leaf.
  is_frontispiece: Bool = false,
  // Whether it's of a frontispiece that's also called a portrait.
  is_portrait: Bool = false,
  // Whether it's what the stated leaves fall short by, as in "51 (of 52) leaves".
  is_shortfall: Bool = false,
  // The whole phrase, from one punctuation mark to the next.
  span: Span,
}

pub fn Note.is_about_missing_leaves(self) -> Bool { @is_missing and @topic is :leaf }

// "2 leaves after G4" has both in one gap, and "2 leaves after B3 and G4" has one in each. Returns
// none if the count doesn't suit that many gaps.
pub fn Note.count_at_each(self, gap_count: Size) -> Int? {
  count = @count else return 1
  if gap_count <= 1 and count > 0 { count } else if count == gap_count { 1 } else { none }
}

pub fn Note.miscount(self, places: Size) -> Flag {
  Flag {
    span: @span,
    message: "This count doesn't agree with the {places.with_noun("place", "places")} named.",
  }
}

// These may be inserted in a book without being one of its leaves.
const loose_things = ["slip", "letter", "note", "loosely", "cutting", "bookplate"]

type Reader {
  tokens: read Tokens,
  phrases: Phrases,
  notes: List<Note> = [],
  subjects: List<Subject> = [],
  flags: List<Flag> = [],
  // Where each note that began with "lacks" ends, for one that goes on "and the blank G4".
  lack_ends: Set<Int> = Set(),
  // Where each "or" is that gives a choice.
  choosing_ors: Set<Int>,
  // The tokens of what "neither" says is there.
  spared: Set<Int>,
}

// `subjects` is what could be lost, and `flags` is what was unclear.
pub data Found { notes: List<Note>, subjects: List<Subject>, flags: List<Flag>, phrases: Phrases }

pub fn find(tokens: Tokens, lists: [PlaceList]) -> Found {
  var reader = Reader {
    tokens,
    phrases: Phrases.new(tokens, lists),
    choosing_ors: choices.find_ors(tokens),
    spared: neither.find_spared(tokens),
  }

  reader.read_lists(lists)
  only_choices = choices.find(reader.phrases, lists, reader.choosing_ors)
  choices.ask_about(only_choices, edit reader.notes, edit reader.flags)
  reader.read_unplaced_nouns()
  Reader { notes, subjects, flags, phrases, .. } = take reader
  Found { notes: notes + shortfalls.find_unnamed(phrases, subjects), subjects, flags, phrases }
}

// The nearest word decides, as in "including 2 maps and not including the frontispiece".
fn is_included(phrases: Phrases, noun: Int) -> Bool {
  tokens = phrases.tokens
  for at in reverse phrases.lead_start(noun)..noun {
    if including_words.has(tokens.word(at)) { return tokens.word(at - 1) != "not" }
    if tokens.word(at) is "excluding" | "not" { break }
  }

  false
}

fn is_portrait_frontispiece(tokens: Tokens, noun: Int) -> Bool {
  topic_at(tokens, noun) == :picture(:frontispiece)
    and tokens.has_any(noun - 2, noun + 3, ["portrait"])
}
