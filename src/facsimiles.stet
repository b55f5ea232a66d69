// Works out which leaves are said to be "in facsimile". It marks only those that surely are, and
// asks about any other that the words may cover.
part facsimile_clauses, facsimile_covers, facsimile_doubts, facsimile_nouns

import ./adjectives
import ./counts { Count }
import ./flag { Flag, Span }
import ./in_facsimile { InFacsimile }
import ./losses { Doubt, Subject }
import ./notes { Note }
import ./pagination
import ./phrases { Phrases, is_adjective_here, last_noun, names_a_part }
import ./places { Place, side_of }
import ./qualifiers { hedges_facsimile }
import ./tokens { Tokens }
import ./wording { Topic, lack_words, topic_at }

// A note with no places is like "title in facsimile". Each leaf that's named has an ordinary note
// too.
pub data Facsimiles { notes: List<Note> = [], doubts: List<Doubt> = [] }

type Finder {
  tokens: read Tokens,
  phrases: read Phrases,
  ordinary_notes: [Note],
  subjects: [Subject],
  // The subjects' places, by where they start.
  listed: Map<Int, Listed>,
  found: Facsimiles = Facsimiles {},
  // The spans of its doubts, so that nothing is asked about twice.
  doubted: Set<Span> = Set(),
  flags: List<Flag> = [],
}

// It runs once the ordinary notes have been read, and changes none of them.
pub fn find(ordinary: notes.Found, all: [InFacsimile]) -> (Facsimiles, List<Flag>) {
  if all.is_empty() { return (Facsimiles {}, []) }
  var finder = Finder {
    tokens: ordinary.phrases.tokens,
    phrases: ordinary.phrases,
    ordinary_notes: ordinary.notes,
    subjects: ordinary.subjects,
    listed: list_places(ordinary.subjects),
  }

  finder.read_each_facsimile(all.filter(words => words.has_in))
  finder.read_each_facsimile(all.filter(words => not words.has_in))
  (finder.found, finder.flags)
}

// Each is read with the clauses between it and its neighbors.
fn Finder.read_each_facsimile(edit self, all: [InFacsimile]) {
  for at, words in all {
    ceiling = all.get(at + 1)?.start else @tokens.count()
    end = @end_of_sentence(words.end, ceiling)
    earlier = @split_clauses(all.get(at - 1)?.end else 0, words.start)
    later = @split_clauses(words.end, end)
    if not words.has_in and @is_noun_of_something_else(words, later[0]) { continue }

    may_be_leaves = if words.has_in {
      @read_facsimile(earlier, words, later)
    } else {
      @read_facsimile_noun(earlier, words, later)
    }

    @doubt_later_leaves(later, words, end < ceiling or end == @tokens.count(), may_be_leaves)
    if may_be_leaves and end < ceiling { @doubt_next_sentence(end + 1, ceiling, words) }
  }
}

fn Finder.end_of_sentence(self, start: Int, ceiling: Int) -> Int {
  var end = start
  while end < ceiling and not @is_full_stop(end) { end += 1 }
  end
}

fn list_places(subjects: [Subject]) -> Map<Int, Listed> {
  var listed = Map<Int, Listed>()
  for index, subject in subjects {
    for place in subject.places { listed[place.start] = Listed { place, subject: index } }
  }

  listed
}

// These say that a whole leaf is in facsimile, as "G4 has been supplied in facsimile" does.
const making_words = [
  "supplied", "replaced", "provided", "present", "added", "inserted", "tipped", "bound", "laid",
  "mounted", "made", "printed", "reprinted", "reproduced", "restored", "renewed", "recreated",
  "remade", "drawn", "redrawn", "written", "copied", "done", "executed", "given", "included",
  "substituted",
]

const helping_words = [
  "being", "be", "to", "both", "all", "each", "also", "now", "here", "since", "later", "well",
  "very", "which", "blank", "in", "up", "-", "[",
]

// Whether this word may come between a leaf and "in facsimile", and leave no doubt.
fn is_plain_link(word: Str) -> Bool {
  is_known = making_words.has(word) or helping_words.has(word) or wording.helping_verbs.has(word)
  is_known or word.ends_with("ly") and not hedges_facsimile(word)
}

// `clauses` is what comes before the words, and `later` is the rest of their sentence. Returns
// false if they're clearly not said of leaves.
fn Finder.read_facsimile(
  edit self,
  clauses: [Clause],
  words: InFacsimile,
  later: [Clause],
) -> Bool {
  last = clauses[clauses.size - 1]
  is_other = words.has_in and words.is_of_something_else(@tokens)
  if @denies_facsimile(last) or is_other and not @may_be_of_a_leaf(last) { return false }

  list = @list_after(words)
  if not list.is_empty()
      and @is_plain_heading(last, words)
      and not @may_be_of_other_copies(clauses, later) {
    @note_facsimiles(list, @cover_series(list, []), words)
    return true
  }

  at = @find_subject(clauses) else {
    @ask_for_subject(last, words)
    return not @tells_of_publishing(last)
  }

  if @is_of_an_edition(clauses[at], clauses[at + 1..]) { return false }
  first = @start_of_series(clauses[..=at])
  (earlier, series, said) = (clauses[..=first], clauses[first..=at], clauses[at + 1..])
  @read_subject(Sentence { earlier, series, said, words, later }, list)
}

// Whether the leaves are still to come, as in "in facsimile: A1" and "in facsimile are A1 and G4".
fn Finder.is_heading(self, last: Clause, words: InFacsimile) -> Bool {
  last.head is none and @tokens.word(words.end) is ":" | "is" | "are"
}

// It is in "the following are in facsimile:", but not in "the stubs are in facsimile:".
fn Finder.is_plain_heading(self, last: Clause, words: InFacsimile) -> Bool {
  @is_heading(last, words) and every at in last.start..last.end {
    is_plain_link(@tokens.word(at)) or @tokens.word(at) is "the" | "following" | "these"
  }
}

// The clauses around some words that have a subject. `series` is the list that ends with that
// subject, and `earlier` goes up to the first of that list. `said` is any clauses between the
// subject and the words, and `later` is those after them.
type Sentence {
  earlier: [Clause],
  series: [Clause],
  said: [Clause],
  words: InFacsimile,
  later: [Clause],
}

fn Sentence.subject(self) -> read Clause { @series[@series.size - 1] }

// Notes or doubts the subject and what's listed with it. `list` is any names that follow the words.
// Returns false if none of them may be leaves.
fn Finder.read_subject(edit self, sentence: Sentence, list: [Clause]) -> Bool {
  (subject, words) = (sentence.subject(), sentence.words)
  is_heading = @is_heading(sentence.said.last() else subject, words)
  var covers = @cover_sentence(sentence, not is_heading and @is_sure(sentence))

  is_named_later = subject.listed is none and list.first()?.listed is not none
  if is_named_later and sentence.said.is_empty() and covers.last() == :sure {
    covers[covers.size - 1] = :no
    @note_leaves_named_later(subject, list, words)
  }

  @note_facsimiles(sentence.series, covers, words)
  may_be_leaves = is_named_later or is_heading or covers.any(cover => cover is not :no)

  // B2 is only where the corner is in "B2 with a corner in facsimile".
  first = sentence.series[0]
  if first.link != "with" or @about(first) is :leaves {
    @doubt_earlier_leaves(sentence.earlier, words, may_be_leaves)
  }

  may_be_leaves
}

// Whether nothing in the sentence leaves it open that what it covers is this copy's facsimile.
fn Finder.is_sure(self, sentence: Sentence) -> Bool {
  sentence.words.is_exact(@tokens)
    and @is_surely_said(sentence.subject(), sentence.said)
    and not @is_qualified(sentence.series, sentence.later)
    and not @may_be_of_other_copies(sentence.earlier, sentence.later)
}

// "In facsimile type" and the like are asked about only where they read as if said of a leaf.
fn Finder.may_be_of_a_leaf(self, last: Clause) -> Bool {
  is_plain = every at in last.tail..last.end {
    is_plain_link(@tokens.word(at)) or hedges_facsimile(@tokens.word(at))
  }

  is_of_leaf = last.head is not none and not @tokens.has_any(last.tail, last.end, ["blank"])
    or @tokens.has_any(last.tail, last.end, ["supplied", "replaced"])
  is_plain and is_of_leaf
}

// Returns the clause that the words are said of, as the first is in "G4, a blank, is in facsimile".
// They reach into an earlier sentence only if theirs has no subject, as "It is in facsimile"
// hasn't.
fn Finder.find_subject(self, clauses: [Clause]) -> Size? {
  var is_bare = true
  for at, clause in reverse clauses {
    if clause.head is not none and not @is_aside(clauses, at) { return at }
    is_bare = is_bare and @names_nothing(clause)
    if clause.follows_stop() and (not is_bare or clause.is_empty() and at + 1 < clauses.size) {
      break
    }
  }

  none
}

// It is in "G4, a blank, is" and "G4 with a stain is", but not in "G4 with loss of text, supplied".
fn Finder.is_aside(self, clauses: [Clause], at: Size) -> Bool {
  clause = clauses[at]
  if at == 0
      or clause.listed is not none
      or clauses[at - 1].head is none
      or @tells_of_loss(clause) {
    return false
  }

  next = clauses.get(at + 1) else return clause.link == "with" and @has_verb(clause)
  earlier = clauses[at - 1]
  is_between_commas = clause.is_after_bare_comma() and next.has_comma
  clause.link == "with"
    or is_between_commas and earlier.listed is not none and earlier.tail == earlier.end
}

const pronouns = [
  "it", "this", "they", "these", "the", "former", "latter", "first", "last", "of", "them",
]

fn Finder.names_nothing(self, clause: Clause) -> Bool {
  every at in clause.start..clause.end {
    word = @tokens.word(at)
    is_count = wording.is_cardinal(@tokens, at)
    is_plain_link(word) or pronouns.has(word) or is_count or hedges_facsimile(word)
  }
}

// Flags "Supplied in facsimile" and "the last a facsimile", but not "Reprinted in facsimile".
fn Finder.ask_for_subject(edit self, last: Clause, words: InFacsimile) {
  if not words.has_in and not @tokens.has_any(last.start, last.end, ["first", "last", "are"]) {
    return
  }

  is_of_leaves =
    @tokens.has_any(last.start, last.end, ["supplied", "replaced"]) or @names_nothing(last)
  if is_of_leaves and not @tells_of_publishing(last) {
    span = @tokens.span(last.start, words.end)
    @found.notes.push(Note { topic: :leaf, places: [], is_missing: false, count: none, span })
  }
}

fn Finder.tells_of_publishing(self, clause: Clause) -> Bool {
  words = ["printed", "reprinted", "reproduced", "issued", "reissued", "published", "republished"]
  @tokens.has_any(clause.tail, clause.end, words)
}

// It is in "tear to B2, reprinted in facsimile", but perhaps not in "lacks B2, reprinted".
fn Finder.is_of_an_edition(self, subject: Clause, said: [Clause]) -> Bool {
  last = said.last() else return false
  has_own_note = subject.listed is none or subject.tail < subject.end or @is_led(subject)
  is_apart = last.link is "" | "(" | "-" | "—" and has_own_note and not @tells_of_loss(subject)
  @tells_of_publishing(last) and (is_apart or said.any(clause => clause.follows_stop()))
}

// Whether only words that are understood come between the subject and "in facsimile". `said` is the
// clauses after the subject's own.
fn Finder.is_surely_said(self, subject: Clause, said: [Clause]) -> Bool {
  last = said.last() else return @has_only_plain_links(subject.tail, subject.end)

  // Only the tear may be in "B2 torn and restored".
  is_mended = @tokens.has_any(last.start, last.end, ["restored"]) or @tells_of_publishing(last)
  is_plural = @tokens.has_any(last.start, last.end, ["both", "all", "are"])
  are_understood = said.all(clause => {
    is_name = @about(clause) is :leaves and clause.is_after_bare_comma() and not is_plural
    (clause.head is none or is_name)
      and clause.link is not "or" | "with" | "but"
      and not clause.follows_stop()
      and @tells_only_of_state(clause)
  })

  are_understood
    and not is_mended
    and @tells_only_of_state(subject)
    and @has_only_plain_links(last.tail, last.end)
}

fn Finder.tells_only_of_state(self, clause: Clause) -> Bool {
  every at in clause.tail..clause.end {
    word = @tokens.word(at)
    is_plain_link(word)
      or word is "out" | "away"
      or wording.is_state(@tokens, at)
      or wording.end_of_loss(@tokens, at) is not none
  }
}

fn Finder.has_only_plain_links(self, start: Int, end: Int) -> Bool {
  every at in start..end { is_plain_link(@tokens.word(at)) }
}

// It does in "B2 is not supplied" and "nor is B2", but not in "B2 is not only".
fn Finder.denies_facsimile(self, last: Clause) -> Bool {
  for at in reverse last.tail..last.end {
    word = @tokens.word(at)
    if word is "not" | "never" | "t" | "no" | "neither" | "none" | "nothing" | "than" | "without" {
      return @tokens.word(at + 1) != "only"
    }

    if not is_plain_link(word) and not hedges_facsimile(word) and word != "longer" { break }
  }

  last.link == "nor"
}

// Returns the names in "in facsimile: A1 and G4" or "in facsimile (A1)", unless more is said of
// them.
fn Finder.list_after(self, words: InFacsimile) -> List<Clause> {
  if @tokens.word(words.end) is not ":" | "(" | "is" | "are" or not words.is_exact(@tokens) {
    return []
  }

  var end = words.end + 1
  while not @tokens.ends_sentence(end)
      and end != @phrases.partner(words.end)
      and @tokens.word(end) != "facsimile" {
    end += 1
  }

  list = @split_clauses(words.end + 1, end)
  are_names = list.all(clause => {
    clause.head is not none
      and clause.tail == clause.end
      and clause.is_listed()
      and not @begins_note(clause)
  })

  if are_names and @tokens.word(end) != "facsimile" and not @is_led(list[0]) { list } else { [] }
}

// Reads "2 leaves in facsimile (A1, G4)" as one note.
fn Finder.note_leaves_named_later(edit self, noun: Clause, list: [Clause], words: InFacsimile) {
  first = @found.notes.size
  @note_facsimiles(list, @cover_series(list, []), words)
  places = @found.notes[first..].filter(note => note.topic is :leaf).flat_map(note => note.places)
  if @count_of_leaves(noun) is some(count) and places.size == list.size {
    span = @tokens.span(noun.start, list[list.size - 1].end)
    @found.notes.push(Note { topic: :leaf, places, is_missing: false, count, span })
  }
}

// Whether what follows takes back some of what's said, as "at the corner", "in most copies" and
// "except G4" do.
fn Finder.is_qualified(self, series: [Clause], later: [Clause]) -> Bool {
  next = later[0]
  is_own = not next.has_comma and next.link.is_empty()
  is_own_note = any at in next.start..next.end { wording.is_state(@tokens, at) }
  is_partly = not is_own_note and any at in next.start..next.end {
    wording.is_part(@tokens, at) and @tokens.word(at) != "paper"
  }

  is_of_others = @tokens.word(next.start) == "in"
    and @tokens.has_any(next.start, next.end, ["copy", "copies"])
    and not @tokens.has_any(next.start, next.end, ["this", "our", "all"])
  is_open = next.link is "?" | "or"
    or @tokens.word(next.start) == "(" and @tokens.word(next.start + 1) == "?"

  has_range = series.any(clause => {
    clause.listed is some(listed)
      and (listed.place.ends() is not none or listed.place.target is :groups(..))
  })

  has_exception = later.first_items(2).any(clause => {
    @has_exception(clause)
      or clause.link == "but" and clause.listed is not none and not @tells_of_state(clause)
  })

  is_own and (is_partly or is_of_others) or is_open or has_range and has_exception
}

// It may be after "often found with" or "in most copies,", and before "but here original". The last
// of `earlier` is where the leaves are named.
fn Finder.may_be_of_other_copies(self, earlier: [Clause], later: [Clause]) -> Bool {
  is_led = earlier.last_items(2) is [lead, named]
    and lead.head is none
    and not named.follows_stop()
    and @tokens.word(lead.start) != "as"
    and @speaks_of_other_copies(lead)

  is_led or later.any(clause => {
    is_original = any at in clause.start..clause.end {
      @tokens.word(at) is "original" | "genuine" | "not"
        and (at + 1 == clause.end or @tokens.word(at + 1) is "here" | "in" | "so")
    }

    is_original
      and clause.head is none
      and @tokens.has_any(clause.start, clause.end, ["here", "this", "ours"])
  })
}

fn Finder.speaks_of_other_copies(self, clause: Clause) -> Bool {
  (start, end) = (clause.start, clause.end)
  @tokens.has_any(start, end, ["copies"]) and not @tokens.has_any(start, end, ["of"])
    or any at in start..end { qualifiers.leads_to_other_copies(@tokens.word(at)) }
}

fn Finder.doubt_facsimile(edit self, clause: Clause, words: InFacsimile) {
  place = clause.listed?.place
  span = place?.span else @tokens.span(clause.start, clause.tail)
  word = @tokens.span(words.start, words.end)
  if not @doubted.has(span) {
    @found.doubts.push(Doubt { topic: :leaf, place, span, word })
  }

  @doubted.add(span)
}

// Makes one note of each list that's covered, and of each noun that has no place.
fn Finder.note_facsimiles(edit self, series: [Clause], covers: [Cover], words: InFacsimile) {
  var latest: Size? = none
  for at, clause in series {
    if covers[at] is :unsure { @doubt_facsimile(clause, words) }
    if covers[at] is not :sure { continue }
    if @topic_of_clause(clause) == :insertion {
      @found.notes.append(@ordinary_notes.filter(note => note.places.first()?.start == clause.head))
      continue
    }

    if clause.listed is none or clause.listed?.subject != latest {
      // The count isn't of them all in "G4 and one leaf".
      is_total = at == 0 and (series.size == 1 or series[1].is_after_bare_comma())
      count = if clause.listed is not none or is_total { @count_of_leaves(clause) } else { none }
      span = @tokens.span(min(clause.start, words.start), max(clause.tail, words.end))
      @found.notes.push(Note { topic: :leaf, places: [], is_missing: false, count, span })
    }

    latest = clause.listed?.subject
    listed = clause.listed else continue
    @found.notes[@found.notes.size - 1].places.push(listed.place)
  }
}

fn Finder.count_of_leaves(edit self, clause: Clause) -> Count? {
  noun = try last_noun(@tokens, clause.start, (try clause.head) + 1)
  if @tokens.word(noun) is "leaf" | "leaves" | "blanks" {
    counts.count_before(@phrases, noun, edit @flags)
  } else {
    none
  }
}
