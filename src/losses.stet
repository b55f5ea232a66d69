// Finds what a word of loss may cover, although no note was read as saying that it's missing.
// Whatever such a word can reach is in doubt, unless the wording clears it. So a wording that
// isn't understood is asked about, and not passed over.
part unnamed

import ./alterations { has_minus }
import ./flag { Span }
import ./neither
import ./places { Place }
import ./qualifiers
import ./tokens { Tokens }
import ./wording { Topic, end_of_loss, is_less_than_a_leaf, is_preposition, lack_words, topic_at }

// Something that could be lost: a list of leaves, or a noun such as "title" or "plate" with any
// places that it has. It's made of the tokens from `start` up to `end`. It's settled if it's known
// to be missing, or has been asked about already.
pub data Subject { topic: Topic, places: List<Place>, is_settled: Bool, start: Int, end: Int }

// `place` is the leaves that are in doubt, if they're named, and `word` is the word of loss.
pub data Doubt { topic: Topic, place: Place?, span: Span, word: Span }

// A word of loss, which is made of the tokens from `start` up to `end`.
type Loss { start: Int, end: Int }

type Search {
  tokens: read Tokens,
  formula: Span?,
  // The tokens of what "neither" says is there.
  spared: Set<Int>,
  subjects: List<Subject> = [],
  // For each token that names a subject or one of its places, which subject that is.
  owners: Map<Int, Size> = Map(),
}

// By their spans, so that nothing is asked about twice.
type Doubts = Map<Span, Doubt>

fn Search.new(tokens: Tokens, subjects: [Subject], formula: Span?) -> Search {
  var search = Search { tokens, formula, spared: neither.find_spared(tokens) }
  for subject in subjects {
    if not search.is_only_a_name(subject) { search.add(subject) }
  }

  search
}

pub fn find_doubts(tokens: Tokens, subjects: [Subject], formula: Span?) -> List<Doubt> {
  search = Search.new(tokens, subjects, formula)
  var doubts: Doubts = Map()
  for at in 0..tokens.count() {
    loss = search.loss_at(at) else continue
    search.look_ahead(loss, edit doubts)
    if not search.has_object(loss) and not search.is_denied(loss) {
      search.look_back(loss, edit doubts)
    }
  }

  // With words after it, as in G4(-G4 blank), a leaf isn't canceled, but the minus may be a loss.
  for subject in search.subjects {
    if subject.places.first() is some(first)
        and first.is_within(formula)
        and has_minus(tokens, first) {
      search.doubt(subject, [first], Loss { start: first.start - 1, end: first.start }, edit doubts)
    }
  }

  doubts.values()
}

fn Search.add(edit self, subject: Subject) {
  @owners[subject.start] = @subjects.size
  for place in subject.places { @owners[place.end - 1] = @subjects.size }
  @subjects.push(subject)
}

// No name or aside is longer than this many tokens.
const nearby = 8

// Whether a noun only names the subject beside it, as "blank" does in "the blank G4", "G4 (blank)"
// and "G4, a blank".
fn Search.is_only_a_name(self, noun: Subject) -> Bool {
  if not noun.places.is_empty() or noun.is_settled or noun.topic is not :leaf or @is_echo(noun) {
    return false
  }

  if wording.has_short_roman(@tokens.text(noun.start)) { return false }

  var stands_apart = false, has_comma = false
  for at in noun.end..noun.end + nearby {
    if @owners.get(at) is some(next) {
      if not has_comma or @subjects[next].is_settled { return true }
      break
    }

    has_comma = has_comma or @tokens.word(at) == ","
    begins_list = @is_and(at) and @tokens.word(noun.start) != "blank"
    stands_apart = (begins_list or end_of_loss(@tokens, at) is not none) and not has_comma
    if @parts_subjects(at) { break }
  }

  for at in reverse noun.start - nearby..noun.start {
    is_in_aside = @tokens.word(at) == "(" and not (at < @tokens.after_parenthesis(at) <= noun.start)
    if @owners.has(at) or is_in_aside { return true }
    if @parts_subjects(at) or stands_apart and @tokens.word(at) == "," { break }
  }

  false
}

fn Search.parts_subjects(self, at: Int) -> Bool {
  @tokens.ends_sentence(at) or @is_and(at) or end_of_loss(@tokens, at) is not none
}

fn Search.is_and(self, at: Int) -> Bool { @tokens.word(at) is "and" | "&" | "plus" }
fn Search.is_link(self, at: Int) -> Bool { @is_and(at) or @tokens.word(at) is "as" | "but" }

// Whether a run of plain words, such as "small blank corner", stops here.
fn Search.ends_name(self, at: Int) -> Bool {
  not @is_wordlike(at) or is_preposition(@tokens.word(at)) or @is_link(at)
}

fn Search.is_wordlike(self, at: Int) -> Bool {
  @tokens.is_word(at) or wording.is_within_name(@tokens.word(at))
}

// Returns the word of loss that's here, unless it's denied or is about other copies. A denial with
// an exception, as in "none missing but G4", is a loss of what follows.
fn Search.loss_at(self, at: Int) -> Loss? {
  loss = Loss { start: at, end: try end_of_loss(@tokens, at) }
  next = @tokens.word(if @tokens.word(loss.end) == "," { loss.end + 1 } else { loss.end })
  has_exception = qualifiers.excepts_from_denied_loss(next)
  if @is_denied(loss) and not has_exception or @is_about_other_copies(loss) { none } else { loss }
}

// It is in "not lacking" and "no leaves are missing".
fn Search.is_denied(self, loss: Loss) -> Bool {
  var at = loss.start - 1
  while @tokens.word(at) is "is" | "are" | "any" { at -= 1 }
  if topic_at(@tokens, at) is not none or is_less_than_a_leaf(@tokens, at) { at -= 1 }
  @tokens.word(at) is "not" | "no" | "none" | "nothing" | "never" | "without"
}

// It is in "with the often missing G4" and "G4, usually lacking, is present".
fn Search.is_about_other_copies(self, loss: Loss) -> Bool {
  if not qualifiers.hedges_loss(@tokens.word(loss.start - 1)) { return false }
  for at in reverse loss.start - nearby..loss.start {
    if @tokens.ends_sentence(at) or @tokens.word(at) == "as" { break }
    if @tokens.word(at) == "the" and at == loss.start - 2 { return true }
    if wording.turns_to_what_is_there(@tokens, at) { return true }
  }

  for at in loss.end..loss.end + nearby {
    if @tokens.ends_sentence(at) or @tokens.word(at) == "not" { break }
    if @tokens.word(at) == "present" { return true }
  }

  false
}

// Whether what's lost comes after the word, as in "lacks G4" and "B2 missing a corner".
fn Search.has_object(self, loss: Loss) -> Bool {
  word = @tokens.word(loss.start)
  next = @tokens.word(loss.end)
  if next == ":" or word is "loss" | "complete" or wording.force_of(word) == :asks_ahead {
    return true
  }

  if not lack_words.has(word) or @points_back(loss) { return false }
  if not word.ends_with("ing") { return @is_wordlike(loss.end) }
  next is "the" | "a" | "an" | "its" or @first_thing_after(loss) is not none
}

// Returns the position of "corner" in "missing lower corner", or of G4 in "missing blank G4".
fn Search.first_thing_after(self, loss: Loss) -> Int? {
  for at in loss.end..loss.end + nearby {
    if @owners.has(at) or is_less_than_a_leaf(@tokens, at) { return at }
    if @ends_name(at) { break }
  }

  none
}

const stand_ins = [
  "it", "this", "these", "they", "them", "which", "both", "all", "some", "several", "few", "a",
  "the", "first", "second", "third", "last", "final", "no", "nos", "pl", "number", "of", "and",
  "but", "is", "are", "was", "were", "has", "have", "been", "now", "here", "since", "later", "copy",
  "in", "as", "usual",
]

// Whether the word's phrase names nothing of its own, as in "it was cut out" and "lacks the last".
fn Search.points_back(self, loss: Loss) -> Bool {
  var first = loss.start, end = loss.end
  while @is_stand_in(first - 1) { first -= 1 }
  while @is_stand_in(end) { end += 1 }
  not @is_wordlike(end) and (end > loss.end or not @tokens.is_word(first - 1))
}

fn Search.is_stand_in(self, at: Int) -> Bool {
  word = @tokens.word(at)
  is_number = wording.is_cardinal(@tokens, at) or is_ordinal(word)
  not @owners.has(at) and (stand_ins.has(word) or is_number or word.ends_with("ly"))
}

fn is_ordinal(word: Str) -> Bool {
  if ["st", "nd", "rd"].any(
    end => word.strip_suffix(end) is some(stem) and tokens.is_digits(stem)
  ) {
    return true
  }

  stem = word.strip_suffix("th") else return false
  tokens.is_digits(stem)
    or wording.number_words.has(stem)
    or stem is "fif" | "eigh" | "nin" | "twelf"
}

// A `pause` parts two notes, unless the second only names a leaf, as in "lacks A1; G4".
type Stop = pause | full

fn Search.stop_at(self, at: Int, loss: Loss) -> Stop? {
  if @is_in_formula(at) != @is_in_formula(loss.start) { return :full }
  if not @tokens.ends_sentence(at) { return none }
  match @tokens.word(at) {
    ";" => :pause
    "\n" if @breaks_a_name(at) => none
    "\n" if at == loss.end and @runs_on_to_next_line(loss) => none
    "\n" if @tokens.word(at + 1) != "\n" => :pause
    "?" | "!" if @tokens.word(at + 1) is ")" | "]" => none
    "." if wording.leads_to_a_name(@tokens, at - 1) and not @is_placed(at - 1) => none
    "." if @may_shorten(at, loss) => :pause
    else => :full
  }
}

// The C of "gathering C" is, but not the f of "f. 12".
fn Search.is_placed(self, at: Int) -> Bool {
  @owners.get(at) is some(subject) and not @subjects[subject].places.is_empty()
}

// Whether this full stop may only shorten a word, as in "lacks orig. blank G4" and "lacks ded. A2".
fn Search.may_shorten(self, stop: Int, loss: Loss) -> Bool {
  if @tokens.word(stop + 1) == "(" or @cannot_begin_sentence(stop + 1) { return true }

  word = @tokens.word(stop - 1)
  is_whole_word = @owners.has(stop - 1)
    or wording.names_a_leaf(word)
    or is_less_than_a_leaf(@tokens, stop - 1)
    or wording.is_state(@tokens, stop - 1)
    or @is_stand_in(stop - 1)
    or @tokens.word(stop - 2) == "as"
  if stop <= loss.end or not @tokens.is_word(stop - 1) or is_whole_word { return false }

  for at in stop + 1..stop + nearby {
    if @owners.get(at) is some(next) { return @is_bare_leaf(@subjects[next]) }
    if @tokens.ends_sentence(at) { break }
  }

  false
}

// A word at the end of a line does in "this copy lacks", but not in "G4 missing".
fn Search.runs_on_to_next_line(self, loss: Loss) -> Bool {
  @tokens.word(loss.start) is "lacks" | "wants" | "without"
    or not @tokens.is_word(loss.start - 1)
    or @cannot_begin_sentence(loss.end + 1)
}

// Whether a line may have been wrapped within a name, as in "lacks the folding" and then "map".
fn Search.breaks_a_name(self, at: Int) -> Bool {
  is_finished = @owners.has(at - 1) or is_less_than_a_leaf(@tokens, at - 1)
  @tokens.is_word(at - 1) and not is_finished and @cannot_begin_sentence(at + 1)
}

// "f. 12" can, small as it is.
fn Search.cannot_begin_sentence(self, at: Int) -> Bool {
  is_joined = @tokens.word(at - 1) == "." and @tokens.touches(at)
  @tokens.is_in_small_letters(at) and (is_joined or places.find_folio(@tokens, at) is none)
}

// Whether this ends a heading such as "Lacks the following:", which has a list below it.
fn Search.ends_heading(self, at: Int) -> Bool {
  @tokens.word(at) == ":" and @tokens.word(at + 1) == "\n"
}

// Returns the position of the blank line that ends the list below a heading.
fn Search.end_of_lines(self, heading: Int) -> Int {
  var at = heading + 1
  while @tokens.word(at) == "\n" { at += 1 }
  while at < @tokens.count() and (@tokens.word(at) != "\n" or @tokens.word(at + 1) != "\n") {
    at += 1
  }

  at
}

fn Search.is_in_formula(self, at: Int) -> Bool {
  @formula is some(span) and span.start <= @tokens.items[at].span.start < span.end
}

// How far a word of loss reaches ahead: over a list, to the end of its phrase, only to a leaf of
// which nothing is said, or only to something that's said to be lost too.
type Reach = list | phrase | bare_leaf | echo

fn Search.look_ahead(self, loss: Loss, edit doubts: Doubts) {
  // A list follows in "missing are A1 and G4" and "nothing missing but A1 and G4".
  leads_on = not @ends_name(loss.end) or @tokens.word(loss.end) == "but"
  var reach: Reach = if @has_object(loss) or leads_on { :list } else { :phrase }

  // "With loss of text" doesn't begin a list.
  is_slight = @tokens.word(loss.start) == "loss"
    and @first_thing_after(loss) is some(thing)
    and not @owners.has(thing)
  var depth = 0, is_first = true, lines_end = 0
  for at in loss.end..@tokens.count() {
    word = @tokens.word(at)
    if lines_end == 0 and reach is :list | :phrase and @ends_heading(at) {
      lines_end = @end_of_lines(at)
    }

    if at < lines_end and places.numbers_a_line(@tokens, at) { continue }
    is_between_lines = at < lines_end and (word == "\n" or @tokens.word(at + 1) == "\n")
    stop = if is_between_lines { none } else { @stop_at(at, loss) }
    if word == "(" { depth += 1 }
    if word == ")" { depth -= 1 }
    if depth < 0 or stop == :full { break }
    if depth == 0 {
      if @loss_at(at) is not none { break }
      ends_phrase =
        reach is :phrase and @is_and(at) or (is_slight or reach is :phrase | :echo) and word == ","
      if stop is not none or ends_phrase { reach = :bare_leaf }
      if wording.turns_to_what_is_there(@tokens, at) { reach = :echo }
      if word is "but" | "only" and neither.denies(@tokens, loss.start) { reach = :phrase }
      if word == "," { is_first = false }
    }

    subject = @subjects[@owners.get(at) else continue]
    if at != subject.start { continue }
    is_reached = match reach {
      :list | :phrase => true
      :bare_leaf => @is_bare_leaf(subject) or @is_echo(subject)
      :echo => @is_echo(subject)
    }

    if is_reached { @doubt_unless_noted(subject, loss, edit doubts) }

    if @is_echo(subject) { reach = :list }

    // "Lacks the corner of B2 and G4" may have lost all of G4.
    if reach is :list
        and is_first
        and subject.places.size > 1
        and @holds_one_part(subject)
        and not @has_words_after(subject) {
      @doubt(subject, subject.places[1..], loss, edit doubts)
    }

    is_first = false
  }
}

// The word is about the nearest thing before it, and perhaps about others in a list with that.
fn Search.look_back(self, loss: Loss, edit doubts: Doubts) {
  (nearest, is_small) = @find_nearest(loss, edit doubts) else return
  var depth = 0, is_aside = false, has_and = false, has_comma = false, has_paused = false
  for at in reverse 0..loss.start {
    word = @tokens.word(at)

    // A stop that's already been crossed, as in "A1 and the blank G4. They're gone", ends nothing.
    stop = if at < nearest { @stop_at(at, loss) } else { none }
    if word == ")" { depth += 1 }

    // The word is kept within a parenthesis only if what it's about is there too.
    if word == "(" and depth == 0 { is_aside = true }
    if word == "(" and (depth > 0 or at < nearest) { depth -= 1 }
    if depth < 0 or stop == :full or (depth == 0 or is_aside) and @loss_at(at) is not none { break }
    if at >= nearest { continue }
    has_paused = has_paused or stop is not none
    has_comma = has_comma or word == ","
    has_and = has_and or @is_and(at) and not has_comma

    subject = @subjects[@owners.get(at) else continue]
    if at != subject.start or subject.end > nearest { continue }
    is_reached = if has_paused or not has_and {
      ends_bare =
        not has_paused and subject.places.size > 1 and @small_thing_on(subject) is not none
      not is_small and (@is_bare_leaf(subject) or ends_bare)
    } else {
      not has_comma or not (@has_words_after(subject) or @is_said_to_be_there(subject))
    }

    if is_reached { @doubt_unless_noted(subject, loss, edit doubts) }
  }
}

// Finds what comes last before a word of loss, and doubts it unless it's less than a leaf. Returns
// the position of its last token, and whether it is less.
fn Search.find_nearest(self, loss: Loss, edit doubts: Doubts) -> (Int, Bool)? {
  var depth = 0, has_comma = false, is_aside = false, may_cross_stop = @points_back(loss)
  for at in reverse 0..loss.start {
    word = @tokens.word(at)
    if @stop_at(at, loss) is not none and depth == 0 and not may_cross_stop { return none }
    if not @tokens.is_word(at) { may_cross_stop = false }
    if word == ")" { depth += 1 }
    if word == "(" and depth == 0 or word == "which" { is_aside = true }
    if word == "(" and depth > 0 { depth -= 1 }
    if word == "," { has_comma = true }
    index = @owners.get(at) else {
      if depth == 0 and not has_comma and is_less_than_a_leaf(@tokens, at) { return (at, true) }
      continue
    }

    subject = @subjects[index]
    if depth > 0 and subject.end <= at + 1 { continue }
    thing = if has_comma or is_aside { none } else { @small_thing_on(subject) }
    if thing is none { @doubt(subject, subject.places, loss, edit doubts) }

    // G4 may be lost in "tear to B2, G4 was cut out", but not in "corners of B2 and G4 were cut
    // out".
    if thing is some(noun) and subject.places.size > 1 {
      is_shared = wording.is_part(@tokens, noun) and @tokens.word(noun).ends_with("s")
      if not is_shared or @ends_with_comma(subject) {
        @doubt(subject, subject.places[1..], loss, edit doubts)
      }
    }

    return (at, thing is not none)
  }

  none
}

// A list's note may be of only its far end, as in "lacks the ties and G4, B2 torn" and "tear to B2,
// A1 and the colophon (G4) were cut out".
fn Search.doubt_unless_noted(self, subject: Subject, loss: Loss, edit doubts: Doubts) {
  places = subject.places
  if not @has_own_note(subject) { return @doubt(subject, places, loss, edit doubts) }
  if places.size < 2 { return }

  is_noted_before = @small_thing_on(subject) is not none
  if subject.start > loss.start {
    if not is_noted_before and @ends_with_comma(subject) {
      @doubt(subject, places[..places.size - 1], loss, edit doubts)
    }
  } else if is_noted_before and not @has_words_after(subject) {
    has_comma = any at in subject.start..subject.end { @tokens.word(at) == "," }
    if has_comma { @doubt(subject, places[1..], loss, edit doubts) }
  }
}

// Whether a comma comes before the last of its places.
fn Search.ends_with_comma(self, subject: Subject) -> Bool {
  last = subject.places[subject.places.size - 1].start
  @tokens.word(if @is_and(last - 1) { last - 2 } else { last - 1 }) == ","
}

fn Search.doubt(self, subject: Subject, places: [Place], loss: Loss, edit doubts: Doubts) {
  if subject.is_settled or @spared.has(subject.end - 1) { return }
  word = @tokens.span(loss.start, loss.end)
  if subject.topic is :leaf and not places.is_empty() {
    for place in places {
      doubts[place.span] = Doubt { topic: :leaf, place, span: place.span, word }
    }
  } else {
    span = @tokens.span(subject.start, subject.end)
    doubts[span] = Doubt { topic: subject.topic, place: none, span, word }
  }
}

// Whether the subject clearly has a note of its own, as B2 has in "tear to B2", "B2 torn" and "B2
// lacking a corner".
fn Search.has_own_note(self, subject: Subject) -> Bool {
  if @small_thing_on(subject) is not none { return true }
  if subject.topic == :picture(:illustration) and not subject.places.is_empty() { return true }
  if @is_echo(subject) { return false }

  is_aside = @tokens.word(subject.end) == "(" and wording.is_state(@tokens, subject.end + 1)
  after = @tokens.after_parenthesis(subject.end)
  if is_aside or @tokens.word(after) is "is" | "are" | "has" | "have" { return true }
  for at in after..after + nearby {
    if end_of_loss(@tokens, at) is some(end) { return @has_object(Loss { start: at, end }) }
    if wording.is_state(@tokens, at) or is_less_than_a_leaf(@tokens, at) { return true }
    if @owners.has(at) or @ends_name(at) and @tokens.word(at) != "with" { break }
  }

  false
}

fn Search.small_thing_on(self, subject: Subject) -> Int? {
  small_thing_on(@tokens, subject, @lead_start(subject))
}

// Returns the position of "corner" in "corner of B2", or of "tear" in "tear to the title (A1)".
// Its words begin at `lead`.
pub fn small_thing_on(tokens: Tokens, subject: Subject, lead: Int) -> Int? {
  last = if tokens.word(subject.start - 1) == "(" { subject.start - 2 } else { subject.start - 1 }

  // "Notes to the reader (A2)" is only a name, and "part of gathering C" is some of its leaves.
  before = tokens.word(last)
  is_plainly_named = is_preposition(before) or wording.names_a_leaf(before)
  may_have_part = if subject.places.any(place => place.target is :groups(..)) {
    tokens.word(last - 1) is not "part" | "portion"
  } else {
    is_plainly_named or wording.names_a_leaf(tokens.word(subject.start))
  }

  var is_on_it = false
  for at in reverse lead..=last {
    if end_of_loss(tokens, at) is some(end) and not is_preposition(tokens.word(end)) { break }
    if wording.is_blemish(tokens, at) and (is_on_it or at == last) { return at }
    if wording.is_part(tokens, at) and is_on_it and may_have_part { return at }
    is_on_it = is_on_it or is_preposition(tokens.word(at))
  }

  none
}

fn Search.holds_one_part(self, subject: Subject) -> Bool {
  at = @small_thing_on(subject) else return false
  wording.is_part(@tokens, at)
    and not @tokens.word(at).ends_with("s")
    and @tokens.word(at) is not "text" | "letter" | "word" | "line"
}

// Returns where the words that lead up to a subject begin.
fn Search.lead_start(self, subject: Subject) -> Int {
  var at = if @tokens.word(subject.start - 1) == "(" { subject.start - 1 } else { subject.start }
  while @is_wordlike(at - 1) and not @is_and(at - 1) and not @owners.has(at - 1) { at -= 1 }
  at
}

fn Search.has_words_after(self, subject: Subject) -> Bool {
  @says_more(@tokens.after_parenthesis(subject.end))
}

// Whether the word here begins to say something of what comes before it.
fn Search.says_more(self, at: Int) -> Bool {
  @tokens.is_word(at) and not @is_link(at) and @tokens.word(at) != "or"
}

// Whether its phrase begins as "with a frontispiece and 12 plates" does.
fn Search.is_said_to_be_there(self, subject: Subject) -> Bool {
  for at in reverse subject.start - 2 * nearby..subject.start {
    if wording.turns_to_what_is_there(@tokens, at) { return true }
    if @tokens.ends_sentence(at) or @tokens.word(at) == "," { break }
  }

  false
}

// Whether these are leaves of which nothing is said, apart from their name.
fn Search.is_bare_leaf(self, subject: Subject) -> Bool {
  lead = @lead_start(subject)
  has_words_before = wording.start_of_name(@tokens, subject.start, lead) > lead
  is_leaf = subject.topic is :leaf and not subject.places.is_empty()
  is_leaf and not has_words_before and not @has_words_after(subject)
}

// Whether it's likened to what's lost, as in "so is G4", "G4 too" and "with its conjugate A8".
fn Search.is_echo(self, subject: Subject) -> Bool {
  is_echo_before = any at in @lead_start(subject)..subject.start {
    @tokens.word(at) is "also" | "likewise" | "conjugate" | "together" | "along"
      or @tokens.word(at) is "as" | "so" and @tokens.word(at + 1) is "is" | "are" | "was" | "were"
  }

  var after = @tokens.after_parenthesis(subject.end)
  if @tokens.word(after) is "is" | "are" { after += 1 }
  is_echo_after = @tokens.word(after) is "too" | "also" | "likewise"
  if is_echo_after { after += 1 }
  (is_echo_before or is_echo_after) and not @says_more(after)
}
