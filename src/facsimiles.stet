// Works out which leaves are said to be "in facsimile". It marks only those that surely are, and
// asks about any other that the words may cover.
part of notes

// A note with no places is like "title in facsimile". Each leaf that's named has an ordinary note
// too.
pub data Facsimiles { notes: List<Note> = [], doubts: List<Doubt> = [] }

fn Reader.read_facsimiles(edit self, all: [InFacsimile]) {
  if all.is_empty() { return }
  @listed = list_places(@subjects)
  for at, words in all {
    ceiling = all.get(at + 1)?.start else @tokens.count()
    var end = words.end
    while end < ceiling and not (@tokens.word(end) == "." and @tokens.ends_sentence(end)) {
      end += 1
    }

    earlier = @split_clauses(all.get(at - 1)?.end else 0, words.start)
    later = @split_clauses(words.end, end)
    @read_facsimile(earlier, words, later)
    @doubt_later_leaves(later, words, end < ceiling or end == @tokens.count())
  }
}

fn list_places(subjects: [Subject]) -> Map<Int, Listed> {
  var listed = Map<Int, Listed>()
  for index, subject in subjects {
    for place in subject.places { listed[place.start] = Listed { place, subject: index } }
  }

  listed
}

// These say that a whole leaf is in facsimile, as "G4 has been supplied in facsimile" does.
const making_words = [
  "supplied", "replaced", "provided", "present", "added", "inserted", "tipped", "bound", "laid",
  "mounted", "made", "printed", "reprinted", "reproduced", "restored", "renewed", "recreated",
  "remade", "drawn", "redrawn", "written", "copied", "done", "executed", "given", "included",
  "substituted",
]

const helping_words = [
  "being", "be", "to", "both", "all", "each", "also", "now", "here", "since", "later", "well",
  "very", "which", "blank", "in", "up", "-", "[",
]

// These leave it open whether all of this copy's leaf is one.
const hedging_words = [
  "partly", "partially", "largely", "mostly", "mainly", "nearly", "possibly", "probably", "likely",
  "apparently", "seemingly", "presumably", "reportedly", "supposedly", "usually", "commonly",
  "frequently", "normally", "generally", "occasionally", "rarely", "formerly", "previously",
  "perhaps", "maybe", "often", "sometimes", "copies", "if", "whether", "not", "no", "none",
  "except", "save", "than", "unlike",
]

// Whether this word may come between a leaf and "in facsimile", and leave no doubt.
fn is_plain_link(word: Str) -> Bool {
  is_known = making_words.has(word) or helping_words.has(word) or neither.verbs.has(word)
  is_known or word.ends_with("ly") and not hedging_words.has(word)
}

// `clauses` is what comes before the words, and `later` is the rest of their sentence.
fn Reader.read_facsimile(edit self, clauses: [Clause], words: InFacsimile, later: [Clause]) {
  last = clauses[clauses.size - 1]
  if @denies_facsimile(last) { return }

  // Another use of the word is asked about only where it reads as if it were said of a leaf.
  is_other = words.is_of_something_else(@tokens)
  is_exact = words.is_exact(@tokens) and not is_other
  is_plain = every at in last.tail..last.end {
    is_plain_link(@tokens.word(at)) or hedging_words.has(@tokens.word(at))
  }

  is_of_leaf = last.head is not none and not @has_any(last.tail, last.end, ["blank"])
    or @has_any(last.tail, last.end, ["supplied", "replaced"])
  if not is_exact and not is_plain or is_other and not is_of_leaf { return }

  list = if is_exact { @list_after(words) } else { List<Clause>() }
  is_heading = last.head is none and @tokens.word(words.end) is ":" | "is" | "are"
  if is_heading and not list.is_empty() and @has_only_plain_links(last.start, last.end) {
    return @note_facsimiles(list, @cover_series(list, []), words)
  }

  at = @find_subject(clauses) else return @ask_for_subject(last, words)
  (subject, said) = (clauses[at], clauses[at + 1..])
  if @is_of_an_edition(subject, said) { return }

  first = @start_of_series(clauses[..=at])
  series = clauses[first..=at]
  var covers = @cover_series(series, said)
  covers[covers.size - 1] = @cover_subject(subject, said, covers[covers.size - 1])
  is_sure = is_exact
    and @is_surely_said(subject, said)
    and not is_heading
    and not @is_qualified(series, later)
  for edit cover in covers { cover = cover.if_sure(is_sure) }

  // The title is only a name in "title, A1, in facsimile".
  is_between_commas = subject.is_after_bare_comma() and said.first()?.has_comma == true
  if series is [name, _]
      and name.listed is none
      and subject.listed is not none
      and is_between_commas {
    covers[0] = :no
  }

  is_named_later = subject.listed is none and list.first()?.listed is not none
  if is_named_later and said.is_empty() and covers.last() == :sure {
    covers[covers.size - 1] = :no
    @note_leaves_named_later(subject, list, words)
  }

  @note_facsimiles(series, covers, words)

  // B2 is only where the corner is in "B2 with a corner in facsimile".
  if series[0].link != "with" or @about(series[0]) is :leaves {
    @doubt_earlier_leaves(clauses[..=first], words)
  }
}

// Returns the clause that the words are said of, as the first is in "G4, a blank, is in facsimile".
// They reach into an earlier sentence only if theirs has no subject, as "It is in facsimile"
// hasn't.
fn Reader.find_subject(self, clauses: [Clause]) -> Size? {
  var is_bare = true
  for at, clause in reverse clauses {
    if clause.head is not none and not @is_aside(clauses, at) { return at }
    is_bare = is_bare and @names_nothing(clause)
    if clause.follows_stop() and (not is_bare or clause.is_empty() and at + 1 < clauses.size) {
      break
    }
  }

  none
}

// It is in "G4, a blank, is" and "G4 with a stain is", but not in "G4 with loss of text, supplied".
fn Reader.is_aside(self, clauses: [Clause], at: Size) -> Bool {
  clause = clauses[at]
  if at == 0
      or clause.listed is not none
      or clauses[at - 1].head is none
      or @tells_of_loss(clause) {
    return false
  }

  next = clauses.get(at + 1) else return clause.link == "with" and @has_verb(clause)
  earlier = clauses[at - 1]
  is_between_commas = clause.is_after_bare_comma() and next.has_comma
  clause.link == "with"
    or is_between_commas and earlier.listed is not none and earlier.tail == earlier.end
}

const pronouns = [
  "it", "this", "they", "these", "the", "former", "latter", "first", "last", "of", "them",
]

fn Reader.names_nothing(self, clause: Clause) -> Bool {
  every at in clause.start..clause.end {
    word = @tokens.word(at)
    is_count = @tokens.is_number(at) or number_words.has(word)
    is_plain_link(word) or pronouns.has(word) or is_count or hedging_words.has(word)
  }
}

// Flags "Supplied in facsimile", but not "Reprinted in facsimile".
fn Reader.ask_for_subject(edit self, last: Clause, words: InFacsimile) {
  is_of_leaves = @has_any(last.start, last.end, ["supplied", "replaced"]) or @names_nothing(last)
  if is_of_leaves and not @tells_of_publishing(last) {
    span = @tokens.span(last.start, words.end)
    @facsimiles.notes.push(Note { topic: :leaf, places: [], is_missing: false, count: none, span })
  }
}

fn Reader.tells_of_publishing(self, clause: Clause) -> Bool {
  words = ["printed", "reprinted", "reproduced", "issued", "reissued", "published", "republished"]
  @has_any(clause.tail, clause.end, words)
}

// It is in "tear to B2, reprinted in facsimile", but perhaps not in "lacks B2, reprinted".
fn Reader.is_of_an_edition(self, subject: Clause, said: [Clause]) -> Bool {
  last = said.last() else return false
  has_own_note = subject.listed is none or subject.tail < subject.end or @is_led(subject)
  is_apart = last.link is "" | "(" | "-" | "—" and has_own_note and not @tells_of_loss(subject)
  @tells_of_publishing(last) and (is_apart or said.any(clause => clause.follows_stop()))
}

// Whether only words that are understood come between the subject and "in facsimile". `said` is the
// clauses after the subject's own.
fn Reader.is_surely_said(self, subject: Clause, said: [Clause]) -> Bool {
  last = said.last() else return @has_only_plain_links(subject.tail, subject.end)

  // Only the tear may be in "B2 torn and restored".
  is_mended = @has_any(last.start, last.end, ["restored"]) or @tells_of_publishing(last)
  is_plural = @has_any(last.start, last.end, ["both", "all", "are"])
  are_understood = said.all(clause => {
    is_name = @about(clause) is :leaves and clause.is_after_bare_comma() and not is_plural
    (clause.head is none or is_name)
      and clause.link is not "or" | "with" | "but"
      and not clause.follows_stop()
      and @tells_only_of_state(clause)
  })

  are_understood
    and not is_mended
    and @tells_only_of_state(subject)
    and @has_only_plain_links(last.tail, last.end)
}

fn Reader.tells_only_of_state(self, clause: Clause) -> Bool {
  every at in clause.tail..clause.end {
    word = @tokens.word(at)
    is_plain_link(word)
      or word is "out" | "away"
      or wording.is_state(@tokens, at)
      or wording.end_of_loss(@tokens, at) is not none
  }
}

// What's said after the subject may turn from the leaf to a part of it, or the other way.
fn Reader.cover_subject(self, subject: Clause, said: [Clause], cover: Cover) -> Cover {
  last = said.last() else subject
  is_relative = @has_any(last.tail, last.end, ["which"])
  is_of_lost_part = @tells_of_loss(subject) and (is_relative or not @has_verb(last))
  if @tells_of_something_smaller(subject) and (said.is_empty() or is_of_lost_part) { return :no }

  // All of B2 may be one in "stain on B2, in facsimile" and "woodcut on B2, which is".
  may_turn = match @about(subject) {
    :part | :blemish => is_relative or not said.is_empty() and subject.tail == subject.end
    :picture => is_relative and @topic_of_clause(subject) == :picture(:illustration)
    else => false
  }

  has_leaf = subject.listed is not none or @topic_of_clause(subject) == :leaf
  if may_turn and has_leaf and not is_of_lost_part { :unsure } else { cover }
}

fn Reader.has_only_plain_links(self, start: Int, end: Int) -> Bool {
  every at in start..end { is_plain_link(@tokens.word(at)) }
}

// It does in "B2 is not supplied" and "nor is B2", but not in "B2 is not only".
fn Reader.denies_facsimile(self, last: Clause) -> Bool {
  for at in reverse last.tail..last.end {
    word = @tokens.word(at)
    if word is "not" | "never" | "t" | "no" | "neither" | "none" | "nothing" | "than" {
      return @tokens.word(at + 1) != "only"
    }

    if not is_plain_link(word) and not hedging_words.has(word) and word != "longer" { break }
  }

  last.link == "nor"
}

// It does in "B2 has a corner" and "B2 signed", but not in "B2 on old paper".
fn Reader.tells_of_something_smaller(self, clause: Clause) -> Bool {
  has_thing = any at in clause.tail..clause.end {
    wording.is_less_than_a_leaf(@tokens, at)
      or topic_at(@tokens, at) is some(:picture(kind)) and kind is not :frontispiece
  }

  has_thing and not @has_any(clause.tail, clause.end, ["on", "bearing", "containing"])
    or @tokens.word(clause.end - 1) is "signed" | "inscribed"
}

// Returns the names in "in facsimile: A1 and G4" or "in facsimile (A1)", unless more is said of
// them.
fn Reader.list_after(self, words: InFacsimile) -> List<Clause> {
  if @tokens.word(words.end) is not ":" | "(" | "is" | "are" { return [] }
  var end = words.end + 1
  while not @tokens.ends_sentence(end)
      and end != @partner(words.end)
      and @tokens.word(end) != "facsimile" {
    end += 1
  }

  list = @split_clauses(words.end + 1, end)
  are_names = list.all(clause => {
    clause.head is not none
      and clause.tail == clause.end
      and clause.is_listed()
      and not @begins_note(clause)
  })

  if are_names and @tokens.word(end) != "facsimile" and not @is_led(list[0]) { list } else { [] }
}

// Reads "2 leaves in facsimile (A1, G4)" as one note.
fn Reader.note_leaves_named_later(edit self, noun: Clause, list: [Clause], words: InFacsimile) {
  first = @facsimiles.notes.size
  @note_facsimiles(list, @cover_series(list, []), words)
  places =
    @facsimiles.notes[first..].filter(note => note.topic is :leaf).flat_map(note => note.places)
  if @count_of_leaves(noun) is some(count) and places.size == list.size {
    span = @tokens.span(noun.start, list[list.size - 1].end)
    @facsimiles.notes.push(Note { topic: :leaf, places, is_missing: false, count, span })
  }
}

const exception_words = ["except", "excepting", "save", "apart", "besides"]

// Whether what follows takes back some of what's said, as "at the corner", "in most copies" and
// "except G4" do.
fn Reader.is_qualified(self, series: [Clause], later: [Clause]) -> Bool {
  next = later[0]
  is_own = not next.has_comma and next.link.is_empty()
  is_own_note = any at in next.start..next.end { wording.is_state(@tokens, at) }
  is_partly = not is_own_note and any at in next.start..next.end {
    wording.is_part(@tokens, at) and @tokens.word(at) != "paper"
  }

  is_of_others = @tokens.word(next.start) == "in"
    and @has_any(next.start, next.end, ["copy", "copies"])
    and not @has_any(next.start, next.end, ["this", "our", "all"])
  is_open = next.link is "?" | "or"
    or @tokens.word(next.start) == "(" and @tokens.word(next.start + 1) == "?"

  has_range = series.any(clause => {
    clause.listed is some(listed)
      and (listed.place.ends() is not none or listed.place.target is :groups(..))
  })

  has_exception = later.first_items(2).any(clause => {
    @has_any(clause.start, clause.end, exception_words)
      or clause.link == "but" and clause.listed is not none and not @tells_of_state(clause)
  })

  is_own and (is_partly or is_of_others) or is_open or has_range and has_exception
}

// Asks about leaves of which nothing else is said, as in "A1; G4" and "A1, the register and G4".
// The last clause has been read.
fn Reader.doubt_earlier_leaves(edit self, clauses: [Clause], words: InFacsimile) {
  var end = clauses.size - 1, has_paused = false
  while end > 0 and clauses[end].link is not "(" | ":" | "." | "!" | "?" {
    has_paused = has_paused or clauses[end].follows_stop()
    first = @start_of_series(clauses[..end])
    @doubt_bare_leaves(clauses[first..end], words, not has_paused)
    end = first
  }
}

// The same goes for those that follow, and for any that are likened to a facsimile. If the sentence
// isn't whole, its last list belongs to the next "in facsimile".
fn Reader.doubt_later_leaves(edit self, later: [Clause], words: InFacsimile, is_whole: Bool) {
  var end = if is_whole { later.size } else { @start_of_series(later) }
  while end > 0 {
    first = @start_of_series(later[..end])
    list = later[first..end]
    if list[0].link != "nor" { @doubt_bare_leaves(list, words, list[0].link == "and") }

    is_together = first > 0 and @tokens.word(later[first - 1].end - 1) is "together" | "along"
    var is_likened = is_together
    for clause in list {
      is_likened = (is_likened or @is_likened(clause)) and not @says_more_of(list[list.size - 1])
      if is_likened and @topic_of_clause(clause) == :leaf { @doubt_facsimile(clause, words) }
    }

    end = first
  }
}

// Those that have only a name, as the title has, are asked about only if `has_names`.
fn Reader.doubt_bare_leaves(edit self, list: [Clause], words: InFacsimile, has_names: Bool) {
  last = list[list.size - 1]
  if @tells_of_state(last) and not @is_led(last) or last.head is not none and last.tail < last.end {
    return
  }

  for clause in list {
    is_not_only = @tokens.word(clause.start) == "not" and @tokens.word(clause.start + 1) == "only"
    if @about(clause) is not :leaves or @is_led(clause) and not is_not_only { break }
    if clause.listed is not none or has_names { @doubt_facsimile(clause, words) }
  }
}

const likening_words = ["also", "too", "likewise", "conjugate", "as", "so", "unlike", "like"]

// It is in "as is G4", "G4 too", "but G4 is" and "except G4".
fn Reader.is_likened(self, clause: Clause) -> Bool {
  (@has_any(clause.start, clause.end, likening_words)
      or @has_any(clause.start, clause.end, exception_words)
      or clause.head is not none and neither.verbs.has(@tokens.word(clause.end - 1)))
    and @about(clause) is :leaves | :unclear
    and not @tells_of_state(clause)
}

fn Reader.says_more_of(self, clause: Clause) -> Bool {
  clause.head is not none and any at in clause.tail..clause.end {
    word = @tokens.word(at)
    not neither.verbs.has(word) and not likening_words.has(word) and word is not "well" | ")"
  }
}

fn Reader.doubt_facsimile(edit self, clause: Clause, words: InFacsimile) {
  place = clause.listed?.place
  span = place?.span else @tokens.span(clause.start, clause.tail)
  word = @tokens.span(words.start, words.end)
  @facsimiles.doubts.push(Doubt { topic: :leaf, place, span, word })
}

// Makes one note of each list that's covered, and of each noun that has no place.
fn Reader.note_facsimiles(edit self, series: [Clause], covers: [Cover], words: InFacsimile) {
  var latest: Size? = none
  for at, clause in series {
    if covers[at] is :unsure { @doubt_facsimile(clause, words) }
    if covers[at] is not :sure { continue }
    if @topic_of_clause(clause) == :insertion {
      @facsimiles.notes.append(@notes.filter(note => note.places.first()?.start == clause.head))
      continue
    }

    if clause.listed is none or clause.listed?.subject != latest {
      // The count isn't of them all in "G4 and one leaf".
      is_total = at == 0 and (series.size == 1 or series[1].is_after_bare_comma())
      count = if clause.listed is not none or is_total { @count_of_leaves(clause) } else { none }
      span = @tokens.span(min(clause.start, words.start), max(clause.tail, words.end))
      @facsimiles.notes.push(Note { topic: :leaf, places: [], is_missing: false, count, span })
    }

    latest = clause.listed?.subject
    listed = clause.listed else continue
    @facsimiles.notes[@facsimiles.notes.size - 1].places.push(listed.place)
  }
}

fn Reader.count_of_leaves(edit self, clause: Clause) -> Count? {
  noun = try @last_noun(clause.start, (try clause.head) + 1)
  if @tokens.word(noun) is "leaf" | "leaves" | "blanks" { @count_before(noun) } else { none }
}

// Returns the first of the clauses that are listed with the last. One such as "tear to B2" or
// "lacks A1" begins a note, and so a list.
fn Reader.start_of_series(self, clauses: [Clause]) -> Size {
  var at = clauses.size - 1
  while at > 0 and clauses[at].is_listed() and not @begins_note(clauses[at]) {
    earlier = clauses[at - 1]
    if earlier.head is none or earlier.tail < earlier.end { break }
    at -= 1
  }

  if not @begins_note(clauses[at]) { return at }
  for later in at + 2..clauses.size {
    if follows_whole_list(clauses, later) { return later }
  }

  at
}

// "And" comes before a list's last item, so C3 isn't torn in "tears to A1 and B2, C3".
fn follows_whole_list(clauses: [Clause], at: Size) -> Bool {
  at > 1 and clauses[at].has_comma and clauses[at - 1].link is "and" | "&"
}

fn Reader.begins_note(self, clause: Clause) -> Bool {
  @about(clause) is :blemish or @has_any(clause.start, clause.tail, lack_words)
}

// Whether the words cover a clause's leaves.
type Cover = sure | unsure | no

fn Cover.if_sure(self, is_sure: Bool) -> Cover {
  if self is :sure and not is_sure { :unsure } else { self }
}

// Returns that for each clause of a list. `said` is any clauses between it and the words.
fn Reader.cover_series(self, series: [Clause], said: [Clause]) -> List<Cover> {
  last = series[series.size - 1]
  is_choice = series[1..].any(clause => clause.link == "or")

  // A1 may have a note of its own in "with the blank A1, G4", "A1, G4 is" and "A1 (torn), G4".
  (start, end) = (last.tail, said.last()?.end else last.end)
  may_stand_alone = @has_any(start, end, ["is", "was", "has"])
    or said.any(clause => clause.link == "(") and not @has_any(start, end, ["both", "all", "each"])
    or last.is_after_bare_comma() and (@is_led(series[0]) or @about(last) is not :leaves)
    or last.has_comma and @begins_note(series[0])

  // B2 is only where the corner is in "B2, lower corner".
  is_only_where = last.is_after_bare_comma() and @topic_of_clause(last) is none

  // The leader is the latest clause that's like "corner of B2". The names after it may share that.
  var leader: Clause? = none
  var covers = List<Cover>(), is_hedged = false, is_denied = false
  for at, clause in series {
    (about, is_last) = (@about(clause), at == series.size - 1)
    if follows_whole_list(series, at) and @about(series[at - 1]) is :leaves {
      (leader, is_denied) = (none, false)
    }

    is_denied = @denies_leaves(clause)
      or is_denied and clause.link == "or"
      or is_denied and @tokens.word(series[0].start) == "none"
    is_hedged = about is :leaves and (is_hedged or @is_hedged(clause))

    var cover: Cover = match about {
      _ if is_denied => :no
      :leaves => @cover_after(leader, clause, is_last and said.is_empty())
      :unclear => :unsure
      else => :no
    }

    is_apart = may_stand_alone or last.is_after_bare_comma() and @tells_of_state(clause)
    if not is_last and is_only_where { cover = :no }
    covers.push(cover.if_sure(not is_choice and not is_hedged and (is_last or not is_apart)))
    if about is not :leaves and @topic_of_clause(clause) is not none { leader = clause }
  }

  covers
}

// For leaves that have only a name, and may follow a clause such as "corner of B2" in a list.
fn Reader.cover_after(self, leader: Clause?, clause: Clause, is_last: Bool) -> Cover {
  is_leaf = @topic_of_clause(clause) is some(:leaf | :insertion)
  earlier = leader else return Cover.sure.if_sure(is_leaf)
  match @about(earlier) {
    :picture => if is_leaf { :sure } else { :no }
    :blemish if is_last and clause.has_comma => :sure
    :part if @has_plural_part(earlier) and not (is_last and clause.has_comma) => :no
    else => :unsure
  }
}

fn Reader.has_plural_part(self, clause: Clause) -> Bool {
  any at in clause.start..clause.tail {
    wording.is_part(@tokens, at) and @tokens.word(at).ends_with("s")
  }
}

// It does in "no leaves" and "none of A1", but not in "no leaves except G4".
fn Reader.denies_leaves(self, clause: Clause) -> Bool {
  word = @tokens.word(clause.start)
  (word is "none" | "neither" or word == "no" and clause.listed is none)
    and not @has_any(clause.start, clause.end, exception_words)
    and not @has_any(clause.start, clause.end, ["than"])
}

// Whether any words but its name lead up to what it's about.
fn Reader.is_led(self, clause: Clause) -> Bool {
  @name_of(clause) > clause.start or clause.link is "with" | ":"
}

// It is in "perhaps G4", "all but G4" and "gathering G (except G4)".
fn Reader.is_hedged(self, clause: Clause) -> Bool {
  has_hedge = any at in clause.start..clause.tail {
    is_in_aside = clause.listed is some(listed) and at >= listed.place.end
    hedging_words.has(@tokens.word(at))
      or is_in_aside and (wording.is_part(@tokens, at) or @tokens.word(at) is "original" | "?")
  }

  has_hedge or clause.link == "but" and @tokens.word(clause.start - 2) is "all" | "none" | "nothing"
}
