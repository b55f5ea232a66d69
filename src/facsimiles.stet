// Works out which leaves are said to be "in facsimile". It marks only those that surely are, and
// asks about any other that the words may cover.
part of notes

// A note with no places is like "title in facsimile". Each leaf that's named has an ordinary note
// too.
pub data Facsimiles { notes: List<Note> = [], doubts: List<Doubt> = [] }

// The words themselves, which are the tokens from `start` up to `end`.
type InFacsimile { start: Int, end: Int }

fn Reader.read_facsimiles(edit self) {
  var floor = 0
  for at in 0..@tokens.count() {
    start = wording.start_of_in_facsimile(@tokens, at) else continue
    if floor == 0 { @listed = list_places(@subjects) }
    @read_facsimile(@split_clauses(floor, start), InFacsimile { start, end: at + 1 })
    floor = at + 1
  }
}

fn list_places(subjects: [Subject]) -> Map<Int, Listed> {
  var listed = Map<Int, Listed>()
  for index, subject in subjects {
    for place in subject.places { listed[place.start] = Listed { place, subject: index } }
  }

  listed
}

// These say that a whole leaf is in facsimile, as "G4 has been supplied in facsimile" does.
const making_words = [
  "supplied", "replaced", "provided", "present", "added", "inserted", "tipped", "bound", "laid",
  "mounted", "made", "printed", "reprinted", "reproduced", "restored", "renewed", "recreated",
  "remade", "drawn", "redrawn", "written", "copied", "done", "executed", "given", "included",
  "substituted",
]

const helping_words = [
  "being", "be", "to", "both", "all", "each", "also", "now", "here", "since", "later", "well",
  "very", "which", "blank", "in", "up", "-", "[",
]

// These leave it open whether all of this copy's leaf is one.
const hedging_words = [
  "partly", "partially", "largely", "mostly", "mainly", "nearly", "possibly", "probably", "likely",
  "apparently", "seemingly", "presumably", "reportedly", "supposedly", "usually", "commonly",
  "frequently", "normally", "generally", "occasionally", "rarely", "formerly", "previously",
  "perhaps", "maybe", "often", "sometimes", "copies", "if", "whether", "not", "no", "none",
  "except", "save", "than", "unlike",
]

// Whether this word may come between a leaf and "in facsimile", and leave no doubt.
fn is_plain_link(word: Str) -> Bool {
  is_known = making_words.has(word) or helping_words.has(word) or neither.verbs.has(word)
  is_known or word.ends_with("ly") and not hedging_words.has(word)
}

// `clauses` is what comes before the words.
fn Reader.read_facsimile(edit self, clauses: [Clause], words: InFacsimile) {
  last = clauses[clauses.size - 1]
  if last.head is none or @denies_facsimile(last) { return }

  first = @start_of_series(clauses)
  series = clauses[first..]
  var covers = @cover_series(series)
  if @tells_of_something_smaller(last) { covers[covers.size - 1] = :no }
  is_sure = @has_only_plain_links(last.tail, last.end)
  @note_facsimiles(series, covers.map(cover => cover.if_sure(is_sure)), words)

  // B2 is only where the corner is in "B2 with a corner in facsimile".
  if series[0].link != "with" or @about(series[0]) is :leaves {
    @doubt_earlier_leaves(clauses[..first + 1], words)
  }
}

fn Reader.has_only_plain_links(self, start: Int, end: Int) -> Bool {
  every at in start..end { is_plain_link(@tokens.word(at)) }
}

// It does in "B2 is not supplied" and "nor is B2", but not in "B2 is not only".
fn Reader.denies_facsimile(self, last: Clause) -> Bool {
  for at in reverse last.tail..last.end {
    word = @tokens.word(at)
    if word is "not" | "never" | "t" | "no" | "neither" | "none" | "nothing" | "than" {
      return @tokens.word(at + 1) != "only"
    }

    if not is_plain_link(word) and not hedging_words.has(word) and word != "longer" { break }
  }

  last.link == "nor"
}

// It does in "B2 has a corner" and "B2 signed", but not in "B2 on old paper".
fn Reader.tells_of_something_smaller(self, clause: Clause) -> Bool {
  has_thing = any at in clause.tail..clause.end {
    wording.is_less_than_a_leaf(@tokens, at)
      or topic_at(@tokens, at) is some(:picture(kind)) and kind is not :frontispiece
  }

  has_thing and not @has_any(clause.tail, clause.end, ["on", "bearing", "containing"])
    or @tokens.word(clause.end - 1) is "signed" | "inscribed"
}

// Asks about leaves of which nothing else is said, as in "A1; G4" and "A1, the register and G4".
// The last clause has been read.
fn Reader.doubt_earlier_leaves(edit self, clauses: [Clause], words: InFacsimile) {
  var end = clauses.size - 1, has_paused = false
  while end > 0 and clauses[end].link is not "(" | ":" | "." | "!" | "?" {
    has_paused = has_paused or clauses[end].link is ";" | "\n"
    first = @start_of_series(clauses[..end])
    last = clauses[end - 1]
    has_own_note = if last.head is none { @tells_of_state(last) } else { last.tail < last.end }
    if not has_own_note and not @is_led(clauses[first]) {
      for clause in clauses[first..end] {
        if @about(clause) is not :leaves { break }
        if clause.listed is not none or not has_paused { @doubt_facsimile(clause, words) }
      }
    }

    end = first
  }
}

fn Reader.tells_of_state(self, clause: Clause) -> Bool {
  any at in clause.tail..clause.end {
    wording.is_state(@tokens, at) or wording.end_of_loss(@tokens, at) is not none
  }
}

fn Reader.doubt_facsimile(edit self, clause: Clause, words: InFacsimile) {
  place = clause.listed?.place
  span = place?.span else @tokens.span(clause.start, clause.tail)
  word = @tokens.span(words.start, words.end)
  @facsimiles.doubts.push(Doubt { topic: :leaf, place, span, word })
}

// Makes one note of each list that's covered, and of each noun that has no place.
fn Reader.note_facsimiles(edit self, series: [Clause], covers: [Cover], words: InFacsimile) {
  var latest: Size? = none
  for at, clause in series {
    if covers[at] is :unsure { @doubt_facsimile(clause, words) }
    if covers[at] is not :sure { continue }
    if clause.listed is none or clause.listed?.subject != latest {
      // The count isn't of them all in "G4 and one leaf".
      is_total = at == 0 and (series.size == 1 or series[1].is_after_bare_comma())
      count = if clause.listed is not none or is_total { @count_of_leaves(clause) } else { none }
      span = @tokens.span(min(clause.start, words.start), max(clause.tail, words.end))
      @facsimiles.notes.push(Note { topic: :leaf, places: [], is_missing: false, count, span })
    }

    latest = clause.listed?.subject
    listed = clause.listed else continue
    @facsimiles.notes[@facsimiles.notes.size - 1].places.push(listed.place)
  }
}

fn Reader.count_of_leaves(edit self, clause: Clause) -> Count? {
  noun = try @last_noun(clause.start, (try clause.head) + 1)
  if @tokens.word(noun) is "leaf" | "leaves" | "blanks" { @count_before(noun) } else { none }
}

// Returns the first of the clauses that are listed with the last. One such as "tear to B2" or
// "lacks A1" begins a note, and so a list.
fn Reader.start_of_series(self, clauses: [Clause]) -> Size {
  var at = clauses.size - 1
  while at > 0 and clauses[at].is_listed() and not @begins_note(clauses[at]) {
    earlier = clauses[at - 1]
    if earlier.head is none or earlier.tail < earlier.end { break }
    at -= 1
  }

  if not @begins_note(clauses[at]) { return at }
  for later in at + 2..clauses.size {
    if follows_whole_list(clauses, later) { return later }
  }

  at
}

// "And" comes before a list's last item, so C3 isn't torn in "tears to A1 and B2, C3".
fn follows_whole_list(clauses: [Clause], at: Size) -> Bool {
  at > 1 and clauses[at].has_comma and clauses[at - 1].link is "and" | "&"
}

fn Reader.begins_note(self, clause: Clause) -> Bool {
  @about(clause) is :blemish or @has_any(clause.start, clause.tail, lack_words)
}

// Whether the words cover a clause's leaves.
type Cover = sure | unsure | no

fn Cover.if_sure(self, is_sure: Bool) -> Cover {
  if self is :sure and not is_sure { :unsure } else { self }
}

// Returns that for each clause of a list.
fn Reader.cover_series(self, series: [Clause]) -> List<Cover> {
  last = series[series.size - 1]
  is_choice = series[1..].any(clause => clause.link == "or")

  // A1 may have a note of its own in "with the blank A1, G4" and "A1, G4 is".
  may_stand_alone = @has_any(last.tail, last.end, ["is", "was", "has"])
    or last.is_after_bare_comma() and @is_led(series[0])
    or last.has_comma and @begins_note(series[0])

  // The leader is the latest clause that's like "corner of B2". The names after it may share that.
  var leader: Clause? = none
  var covers = List<Cover>(), is_hedged = false, is_denied = false
  for at, clause in series {
    (about, is_last) = (@about(clause), at == series.size - 1)
    if follows_whole_list(series, at) and @about(series[at - 1]) is :leaves {
      (leader, is_denied) = (none, false)
    }

    is_denied = @denies_leaves(clause)
      or is_denied and clause.link == "or"
      or is_denied and @tokens.word(series[0].start) == "none"
    is_hedged = about is :leaves and (is_hedged or @is_hedged(clause))

    cover: Cover = match about {
      _ if is_denied => :no
      :leaves => @cover_after(leader, clause, is_last)
      :unclear => :unsure
      else => :no
    }

    covers.push(cover.if_sure(not is_choice and not is_hedged and (is_last or not may_stand_alone)))
    if about is not :leaves and @topic_of_clause(clause) is not none { leader = clause }
  }

  covers
}

// For leaves that have only a name, and may follow a clause such as "corner of B2" in a list.
fn Reader.cover_after(self, leader: Clause?, clause: Clause, is_last: Bool) -> Cover {
  is_leaf = @topic_of_clause(clause) == :leaf
  earlier = leader else return Cover.sure.if_sure(is_leaf)
  match @about(earlier) {
    :picture => if is_leaf { :sure } else { :no }
    :blemish if is_last and clause.has_comma => :sure
    :part if @has_plural_part(earlier) and not (is_last and clause.has_comma) => :no
    else => :unsure
  }
}

fn Reader.has_plural_part(self, clause: Clause) -> Bool {
  any at in clause.start..clause.tail {
    wording.is_part(@tokens, at) and @tokens.word(at).ends_with("s")
  }
}

// It does in "no leaves" and "none of A1", but not in "no leaves except G4".
fn Reader.denies_leaves(self, clause: Clause) -> Bool {
  word = @tokens.word(clause.start)
  (word is "none" | "neither" or word == "no" and clause.listed is none)
    and not @has_any(clause.start, clause.end, ["except", "save", "than", "apart", "besides"])
}

// Whether any words but its name lead up to what it's about.
fn Reader.is_led(self, clause: Clause) -> Bool {
  @name_of(clause) > clause.start or clause.link is "with" | ":"
}

// It is in "perhaps G4", "all but G4" and "gathering G (except G4)".
fn Reader.is_hedged(self, clause: Clause) -> Bool {
  has_hedge = any at in clause.start..clause.tail {
    is_in_aside = clause.listed is some(listed) and at >= listed.place.end
    hedging_words.has(@tokens.word(at))
      or is_in_aside and (wording.is_part(@tokens, at) or @tokens.word(at) is "original" | "?")
  }

  has_hedge or clause.link == "but" and @tokens.word(clause.start - 2) is "all" | "none" | "nothing"
}
