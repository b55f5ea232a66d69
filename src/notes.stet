// Works out what the words around each list of places say about it.
part series, unplaced

import ./choices
import ./counts { Count }
import ./flag { Flag, Span }
import ./gaps
import ./losses { Subject }
import ./neither
import ./open_ends
import ./pagination
import ./phrases {
  Phrases, after_aside, end_of_list, is_adjective_here, is_break, is_in_parenthesis, is_prose,
  last_noun, names_a_part, tells_of_condition,
}
import ./picture_numbers { NumberedLosses, Numbers }
import ./places { Place, PlaceList }
import ./presence
import ./qualifiers { hedges_loss }
import ./shortfalls
import ./tokens { Tokens }
import ./wording { Topic, including_words, insert_words, lack_words, lesser_losses, topic_at }

// A note with no places gives only a number, as "lacks 2 leaves" does.
pub data Note {
  topic: Topic,
  places: List<Place>,
  is_missing: Bool,
  count: Count?,
  // Whether it says outright that they're there, as "G4 is present" does.
  is_present: Bool = false,
  // Whether it follows "including", and so is part of an earlier count.
  is_included: Bool = false,
  // Whether its count is only of those that are foxed, torn or the like.
  tells_of_condition: Bool = false,
  // Whether it tells of one picture without a number, as "with a folding map" does.
  is_single: Bool = false,
  // Whether its noun is "frontispiece". The topic doesn't show that of one that's on a leaf.
  is_frontispiece: Bool = false,
  // Whether it's of a frontispiece that's also called a portrait.
  is_portrait: Bool = false,
  // Whether it's what the stated leaves fall short by, as in "51 (of 52) leaves".
  is_shortfall: Bool = false,
  // The whole phrase, from one punctuation mark to the next.
  span: Span,
}

pub fn Note.is_about_missing_leaves(self) -> Bool { @is_missing and @topic is :leaf }

// "2 leaves after G4" has both in one gap, and "2 leaves after B3 and G4" has one in each. Returns
// none if the count doesn't suit that many gaps.
pub fn Note.count_at_each(self, gap_count: Size) -> Int? {
  count = @count else return 1
  if gap_count <= 1 and count > 0 { count } else if count == gap_count { 1 } else { none }
}

pub fn Note.miscount(self, places: Size) -> Flag {
  Flag {
    span: @span,
    message: "This count doesn't agree with the {places.with_noun("place", "places")} named.",
  }
}

// These may be inserted in a book without being one of its leaves.
const loose_things = ["slip", "letter", "note", "loosely", "cutting", "bookplate"]

type Reader {
  tokens: read Tokens,
  phrases: Phrases,
  notes: List<Note> = [],
  subjects: List<Subject> = [],
  flags: List<Flag> = [],
  // Where each note that began with "lacks" ends, for one that goes on "and the blank G4".
  lack_ends: Set<Int> = Set(),
  // Where each "or" is that gives a choice.
  choosing_ors: Set<Int>,
  // The tokens of what "neither" says is there.
  spared: Set<Int>,
}

// `subjects` is what could be lost, and `flags` is what was unclear.
pub data Found { notes: List<Note>, subjects: List<Subject>, flags: List<Flag>, phrases: Phrases }

pub fn find(tokens: Tokens, lists: [PlaceList]) -> Found {
  var reader = Reader {
    tokens,
    phrases: Phrases.new(tokens, lists),
    choosing_ors: choices.find_ors(tokens),
    spared: neither.find_spared(tokens),
  }

  reader.read_lists(lists)
  only_choices = choices.find(reader.phrases, lists, reader.choosing_ors)
  choices.ask_about(only_choices, edit reader.notes, edit reader.flags)
  reader.read_unplaced_nouns()
  Reader { notes, subjects, flags, phrases, .. } = take reader
  Found { notes: notes + shortfalls.find_unnamed(phrases, subjects), subjects, flags, phrases }
}

fn Reader.read_list(
  edit self,
  places: [Place],
  is_in_lost_series: Bool,
  is_in_present_series: Bool,
) {
  (start, list_end) = (places[0].start, end_of_list(@tokens, places))
  end = @tokens.after_parenthesis(list_end)
  lead = @phrases.lead_start(start)

  // In "plate facing the title (A1)", the title is only a name for the place.
  name_start = places[0].side_word else start
  for at in name_start..start { @phrases.place_noun(at) }
  noun = last_noun(@tokens, lead, name_start)
  topic = @topic_of_list(lead, noun, places[0])
  is_about_part = not is_in_lost_series
    and names_a_part(@tokens, lead, if topic is :leaf { start } else { noun else lead })
  has_own_words = is_prose(@tokens, end)
  is_lack_before = not is_about_part and @leads_with_lack(lead, name_start, has_own_words)
  lack_after = @lack_word_after(list_end)

  span = @phrases.around(lead, end)
  is_missing = is_in_lost_series or is_lack_before or lack_after is not none and not is_about_part
  if is_lack_before or is_in_lost_series and lack_after is none { @lack_ends.add(end) }
  if lack_after is some(at) { @phrases.end_place_at(at + 1) }
  var note = Note { topic, places, is_missing, count: none, span }
  if noun is some(at) and (topic is not :leaf or is_missing and topic_at(@tokens, at) == :leaf) {
    @phrases.place_noun(at)
    note.count = counts.count_before(@phrases, at, edit @flags)
    note.is_included = @is_included(at)
    note.is_frontispiece = topic_at(@tokens, at) == :picture(:frontispiece)
    note.is_portrait = @is_portrait_frontispiece(at)

    // "Plate facing B1, B2 torn" doesn't make two plates.
    is_singular = not @tokens.word(at).ends_with("s")
    if note.count is none and is_singular and topic is not :leaf { note.count = 1 }
  }

  // "Lacks all after G2" doesn't name what's missing, and G2 itself isn't.
  if topic is :leaf and places[0].side is not none and note.is_missing {
    @notes.push(Note { topic, places: [], is_missing: true, count: none, span })
    note.is_missing = false
  }

  // "Lacks A1, B2 torn" and "tear to A1, B2 missing" are each two notes that look like one list.
  is_first_missing = is_lack_before and has_own_words and lack_after is none
  is_last_missing = lack_after is not none and is_about_part
  is_asked_about = places.size > 1 and (is_first_missing or is_last_missing)
  if is_asked_about {
    @flags.push(Flag {
      span,
      message: "Which of these are missing? Part the notes with a semicolon.",
    })

    surest = places[if is_first_missing { 0 } else { places.size - 1 }]
    @notes.push(Note { topic, places: [surest], is_missing: true, count: none, span })
    note.is_missing = false
  }

  if is_in_present_series and not is_missing { @mark_present(edit note, lead, noun else start) }
  is_in_gaps = topic is not :leaf | :picture(:illustration)
  own = if is_in_gaps and note.is_missing {
    gaps.count_own(@tokens, places, note.count)
  } else {
    places.size
  }

  note.places.truncate(own)
  if is_in_gaps {
    @flags.append(gaps.check_ranges(note))
    note.places = note.places.flat_map(place => place.as_gaps())
  }

  if note.is_about_missing_leaves()
      and open_ends.check(@phrases, places[places.size - 1], list_end, span) is some(flag) {
    @flags.push(flag)
  }

  @notes.push(note)

  // In "frontispiece (A1)", the picture is a name for the leaf.
  is_pictured_leaf = is_in_parenthesis(@tokens, places) and topic == :picture(:illustration)
  if is_pictured_leaf and note.is_missing {
    @notes.push(Note { topic: :leaf, places, is_missing: true, count: none, span })
  }

  @subjects.push(Subject {
    topic: if is_pictured_leaf { :leaf } else { topic },
    places: places[..own],
    is_settled: is_missing or is_asked_about,
    start: if topic is :leaf or is_pictured_leaf { start } else { noun else start },
    end: if own < places.size { places[own - 1].end } else { list_end },
  })

  if own < places.size { @note_unsure_leaves(places[own..], list_end, span) }
}

// They're left for the word of loss to ask about.
fn Reader.note_unsure_leaves(edit self, named: [Place], end: Int, span: Span) {
  places = named.map(place => Place { ..place, side: none })
  @notes.push(Note { topic: :leaf, places, is_missing: false, count: none, span })
  @subjects.push(Subject { topic: :leaf, places, is_settled: false, start: places[0].start, end })
}

// The note's words begin at `lead`, and what it's about is named at `head`.
fn Reader.mark_present(edit self, edit note: Note, lead: Int, head: Int) {
  note.is_present = not names_a_part(@tokens, lead, wording.start_of_name(@tokens, head, lead))
  if note.is_present or note.topic is not :leaf { return }

  // No leaf is in "the stub of G4 is present", but G4 is in "tear to B2, G4 is present".
  last = note.places[note.places.size - 1]
  if note.places.size > 1 and @tokens.word(last.end) == "is" {
    @notes.push(Note { ..note, places: [last], is_present: true })
  }
}

fn Reader.topic_of_list(self, lead: Int, noun: Int?, first: Place) -> Topic {
  if noun is some(at) and topic_at(@tokens, at) is some(:picture(kind)) {
    // An engraving that faces a leaf is a plate, and a map that's on a leaf is an illustration.
    if first.side is not none {
      return :picture(if kind is :illustration { :plate } else { kind })
    }

    before = @tokens.word(first.start - 1)
    if before == "on" or before == "(" and kind is :illustration | :frontispiece {
      return :picture(:illustration)
    }
  }

  is_inserted = @tokens.has_any(lead, first.start, insert_words)
    and not @tokens.has_any(lead, first.start, loose_things)
    and not @tells_of_less_than_a_leaf(lead, first.side_word else first.start)
  if first.side is not none and is_inserted { :insertion } else { :leaf }
}

// It does in "additional foxing". But "text" or a "part" may be whole leaves.
fn Reader.tells_of_less_than_a_leaf(self, start: Int, end: Int) -> Bool {
  has_leaf = any at in start..end {
    wording.names_a_leaf(@tokens.word(at)) or @tokens.word(at) is "text" | "part" | "notes"
  }

  not has_leaf and any at in start..end { wording.is_less_than_a_leaf(@tokens, at) }
}

// The nearest word decides, as in "including 2 maps and not including the frontispiece".
fn Reader.is_included(self, noun: Int) -> Bool {
  for at in reverse @phrases.lead_start(noun)..noun {
    if including_words.has(@tokens.word(at)) { return @tokens.word(at - 1) != "not" }
    if @tokens.word(at) is "excluding" | "not" { break }
  }

  false
}

fn Reader.is_portrait_frontispiece(self, noun: Int) -> Bool {
  topic_at(@tokens, noun) == :picture(:frontispiece)
    and @tokens.has_any(noun - 2, noun + 3, ["portrait"])
}

// Whether the words from `lead` up to `start` say that what follows them is missing. In "lacks the
// title, B2 torn", B2 has words of its own, and so isn't covered. Nor is it in "spine missing, B2".
fn Reader.leads_with_lack(self, lead: Int, start: Int, has_own_words: Bool) -> Bool {
  for at in reverse lead..start {
    word = @tokens.word(at)
    if lack_words.has(word) and not hedges_loss(@tokens.word(at - 1)) {
      return @is_affirmed(at) and @tokens.word(at + 1) != ","
    }

    if lesser_losses.has(word) or word is "with" | "has" or word == "but" { return false }
    if has_own_words
        and (is_break(word) or word == "and")
        and not lack_words.has(@tokens.word(at - 1)) {
      return false
    }
  }

  not has_own_words and @goes_on_from_lack(lead, start)
}

fn Reader.is_affirmed(self, lack: Int) -> Bool {
  @tokens.word(lack - 1) is not "not" | "no"
    and not neither.denies(@tokens, lack)
    and not wording.is_of_other_copies(@tokens, lack, lack + 1)
}

// Whether this is the second half of "lacks A1 and the blank G4" or "lacks A1, the blank G4".
fn Reader.goes_on_from_lack(self, lead: Int, start: Int) -> Bool {
  is_after_comma = @tokens.word(lead - 1) == ","
  if not @lack_ends.has(if is_after_comma { lead - 1 } else { lead }) { return false }
  if @tokens.word(lead) != "and" { return @tokens.word(lead) == "the" }

  if lead + 1 == start { return true }

  wording.is_cardinal(@tokens, lead + 1)
    or @tokens.word(lead + 1) is "the" | "first" | "final" | "last"
    or topic_at(@tokens, lead + 1) is not none
}

// Returns the position of "missing" in "G4 (blank) is missing" or "G4 (missing)". There's none in
// "G4 lacking a corner".
fn Reader.lack_word_after(self, end: Int) -> Int? {
  is_alone_in_parenthesis = @tokens.word(end) == "(" and lack_words.has(@tokens.word(end + 1))
  var at = if is_alone_in_parenthesis {
    end + 1
  } else {
    after_aside(@tokens, @tokens.after_parenthesis(end))
  }

  while @tokens.word(at) is "is" | "are" | "both" | "all" | "also" | "blank" | ":" | "-" | "—"
      | "]" {
    at += 1
  }

  last = match (@tokens.word(at), @tokens.word(at + 1)) {
    ("lacking" | "wanting" | "missing" | "absent" | "excised" | "removed" | "lost", _) => at
    ("cut" | "torn", "out" | "away") | ("not", "present") => at + 1
    else => return none
  }

  if wording.is_of_other_copies(@tokens, at, last + 1) or neither.denies(@tokens, at) {
    return none
  }

  if not is_prose(@tokens, last + 1) and @tokens.word(last + 1) != "blank" { last } else { none }
}
