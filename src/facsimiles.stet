// Works out which leaves are said to be "in facsimile". It marks only those that surely are.
part of notes

// A note with no places is like "title in facsimile". Each leaf that's named has an ordinary note
// too.
pub data Facsimiles { notes: List<Note> = [] }

// The words themselves, which are the tokens from `start` up to `end`.
type InFacsimile { start: Int, end: Int }

fn Reader.read_facsimiles(edit self) {
  var floor = 0
  for at in 0..@tokens.count() {
    start = wording.start_of_in_facsimile(@tokens, at) else continue
    if floor == 0 { @listed = list_places(@subjects) }

    var first = start
    while first > floor and not @tokens.ends_sentence(first - 1) { first -= 1 }
    @read_facsimile(@split_clauses(first, start), InFacsimile { start, end: at + 1 })
    floor = at + 1
  }
}

fn list_places(subjects: [Subject]) -> Map<Int, Listed> {
  var listed = Map<Int, Listed>()
  for index, subject in subjects {
    for place in subject.places { listed[place.start] = Listed { place, subject: index } }
  }

  listed
}

// These say that a whole leaf is in facsimile, as "G4 has been supplied in facsimile" does.
const making_words = [
  "supplied", "replaced", "provided", "present", "added", "inserted", "tipped", "bound", "laid",
  "mounted", "made", "printed", "reprinted", "reproduced", "restored", "renewed", "recreated",
  "remade", "drawn", "redrawn", "written", "copied", "done", "executed", "given", "included",
  "substituted",
]

const helping_words = [
  "being", "be", "to", "both", "all", "each", "also", "now", "here", "since", "later", "well",
  "very", "which", "blank", "in", "up", "-", "[",
]

// These leave it open whether all of this copy's leaf is one.
const hedging_words = [
  "partly", "partially", "largely", "mostly", "mainly", "nearly", "possibly", "probably", "likely",
  "apparently", "seemingly", "presumably", "reportedly", "supposedly", "usually", "commonly",
  "frequently", "normally", "generally", "occasionally", "rarely", "formerly", "previously",
  "perhaps", "maybe", "often", "sometimes", "copies", "if", "whether", "not", "no", "none",
  "except", "save", "than", "unlike",
]

// Whether this word may come between a leaf and "in facsimile", and leave no doubt.
fn is_plain_link(word: Str) -> Bool {
  is_known = making_words.has(word) or helping_words.has(word) or neither.verbs.has(word)
  is_known or word.ends_with("ly") and not hedging_words.has(word)
}

// `clauses` is the sentence up to the words.
fn Reader.read_facsimile(edit self, clauses: [Clause], words: InFacsimile) {
  last = clauses[clauses.size - 1]
  is_plain = every at in last.tail..last.end { is_plain_link(@tokens.word(at)) }
  if last.head is none or not is_plain { return }

  series = clauses[@start_of_series(clauses)..]
  @note_facsimiles(series, @cover_series(series), words)
}

// Makes one note of each list that's covered, and of each noun that has no place.
fn Reader.note_facsimiles(edit self, series: [Clause], covers: [Cover], words: InFacsimile) {
  var latest: Size? = none
  for at, clause in series {
    if covers[at] is not :sure { continue }
    if clause.listed is none or clause.listed?.subject != latest {
      // The count isn't of them all in "G4 and one leaf".
      is_total = at == 0 and (series.size == 1 or series[1].is_after_bare_comma())
      count = if clause.listed is not none or is_total { @count_of_leaves(clause) } else { none }
      span = @tokens.span(min(clause.start, words.start), max(clause.tail, words.end))
      @facsimiles.notes.push(Note { topic: :leaf, places: [], is_missing: false, count, span })
    }

    latest = clause.listed?.subject
    listed = clause.listed else continue
    @facsimiles.notes[@facsimiles.notes.size - 1].places.push(listed.place)
  }
}

fn Reader.count_of_leaves(edit self, clause: Clause) -> Count? {
  noun = try @last_noun(clause.start, (try clause.head) + 1)
  if @tokens.word(noun) is "leaf" | "leaves" | "blanks" { @count_before(noun) } else { none }
}

// Returns the first of the clauses that are listed with the last. One such as "tear to B2" or
// "lacks A1" begins a note, and so a list.
fn Reader.start_of_series(self, clauses: [Clause]) -> Size {
  var at = clauses.size - 1
  while at > 0 and clauses[at].is_listed() and not @begins_note(clauses[at]) {
    earlier = clauses[at - 1]
    if earlier.head is none or earlier.tail < earlier.end { break }
    at -= 1
  }

  at
}

fn Reader.begins_note(self, clause: Clause) -> Bool {
  @about(clause) is :blemish or @has_any(clause.start, clause.tail, lack_words)
}

// Whether the words cover a clause's leaves.
type Cover = sure | unsure | no

// Returns that for each clause of a list.
fn Reader.cover_series(self, series: [Clause]) -> List<Cover> {
  is_choice = series.any(clause => clause.link is "or" | "nor")
  last = series[series.size - 1]

  // What the latest clause with words of its own is about. The names after it may share those.
  var leader: About = :leaves, covers = List<Cover>(), is_hedged = false, has_and = false
  for at, clause in series {
    about = @about(clause)

    // "And" comes before a list's last item, so C3 isn't torn in "tears to A1 and B2, C3".
    if has_and and clause.has_comma { leader = :leaves }
    has_and = at > 0 and clause.link is "and" | "&"
    is_hedged = is_hedged or @is_hedged(clause)

    var cover: Cover = match about {
      :leaves => @cover_after(leader, clause, at == series.size - 1)
      :unclear => :unsure
      else => :no
    }

    // A1 has a note of its own in "with the blank A1, G4 in facsimile".
    is_apart = at < series.size - 1
      and last.has_comma
      and @is_led(series[0])
      and (last.is_after_bare_comma() or @begins_note(series[0]))
    if cover is :sure and (is_choice or is_hedged or is_apart) { cover = :unsure }
    covers.push(cover)

    if about is not :leaves and @topic_of_clause(clause) is not none { leader = about }
    if about is not :leaves { has_and = false }
  }

  covers
}

// For a name that follows one such as "corner of B2", in the same list.
fn Reader.cover_after(self, leader: About, clause: Clause, is_last: Bool) -> Cover {
  if @topic_of_clause(clause) != :leaf { return :unsure }
  match leader {
    :leaves | :picture => :sure
    :blemish if is_last and clause.has_comma => :sure
    else => :unsure
  }
}

// Whether any words but its name lead up to what it's about.
fn Reader.is_led(self, clause: Clause) -> Bool {
  @name_of(clause) > clause.start or clause.link is "with" | ":"
}

// It is in "perhaps G4", "all but G4" and "gathering G (except G4)".
fn Reader.is_hedged(self, clause: Clause) -> Bool {
  has_hedge = any at in clause.start..clause.tail {
    is_in_aside = clause.listed is some(listed) and at >= listed.place.end
    hedging_words.has(@tokens.word(at))
      or is_in_aside and (wording.is_part(@tokens, at) or @tokens.word(at) is "original" | "?")
  }

  has_hedge or clause.link == "but" and @tokens.word(clause.start - 2) is "all" | "none" | "nothing"
}
