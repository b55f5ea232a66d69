// Splits the words around "in facsimile" into clauses, each of which names at most one place.
part of facsimiles

// A place that a note names. `subject` is which of the notes' subjects it belongs to.
type Listed { place: Place, subject: Size }

// The tokens from `start` up to `end`. `link` is the word or the mark before them, other than a
// comma. What it's about is at `head`, and what's said of that begins at `tail`.
type Clause {
  link: Text = "",
  has_comma: Bool = false,
  start: Int,
  end: Int,
  listed: Listed? = none,
  head: Int? = none,
  tail: Int,
}

fn Clause.new(start: Int) -> Clause { Clause { start, end: start, tail: start } }

fn Clause.is_empty(self) -> Bool { @start == @end }

fn Clause.follows_stop(self) -> Bool { @link is "." | ";" | "!" | "?" | "\n" }

// The link before A2 in "offsetting from A1 onto A2".
const unparted = "…"

// Whether it's joined as the items of a list are.
fn Clause.is_listed(self) -> Bool { @link is "" | "and" | "&" | "or" | "/" }

// Whether only a comma parts it from the clause before, so that it may be a note of its own.
fn Clause.is_after_bare_comma(self) -> Bool { @has_comma and @link.is_empty() }

// Returns at least one clause. The last is empty if a link comes last, as in "G4, ".
fn Finder.split_clauses(self, start: Int, end: Int) -> List<Clause> {
  var clauses = List<Clause>(), clause = Clause.new(start), at = start
  while at < end {
    listed = @listed.get(at)
    is_link = listed is none and @links_clauses(at, end)
    if is_link and (not clause.is_empty() or clause.follows_stop()) {
      clauses.push(@with_head(replace(edit clause, Clause.new(at))))
    } else if listed is not none and clause.listed is not none {
      // There's no telling which place any words between the two belong to.
      link = if clause.tail < at { unparted } else { "" }
      clauses.push(Clause { ..clause, end: clause.tail })
      clause = Clause { ..Clause.new(clause.tail), link }
    }

    if is_link {
      if @tokens.word(at) == "," { clause.has_comma = true } else { clause.link = @tokens.word(at) }
      (clause.start, clause.tail) = (at + 1, at + 1)
      at += 1
    } else if listed is some(found) {
      clause.listed = found
      clause.head = at
      at = @end_of_name(found.place.end, end)
      clause.tail = at
    } else {
      at = if clause.is_empty() or @holds_a_place(at) {
        at + 1
      } else {
        max(@phrases.partner(at), at) + 1
      }
    }

    clause.end = at
  }

  clauses + [@with_head(clause)]
}

// A parenthesis does only if it's still open at `end`.
fn Finder.links_clauses(self, at: Int, end: Int) -> Bool {
  match @tokens.word(at) {
    "," | "and" | "&" | "or" | "nor" | "but" | "with" | ":" | "—" => true
    "." => @is_full_stop(at)
    ";" | "!" | "?" | "\n" => true
    "/" => @listed.has(at + 1)
    "-" => not @tokens.touches(at)
    "(" => @phrases.partner(at) == at or @phrases.partner(at) >= end
    else => false
  }
}

// It isn't in "B2.7", "viz. A1", "i.e. A1" or "G4 repl. by a facsimile".
fn Finder.is_full_stop(self, at: Int) -> Bool {
  if @tokens.word(at) != "." or not @tokens.ends_sentence(at) { return false }
  word = @tokens.word(at - 1)
  goes_on = @tokens.is_in_small_letters(at + 1)
    and not @listed.has(at + 1)
    and not pagination.is_page_word(@tokens.word(at + 1))
  is_shortened = adjectives.is_adjective(@tokens, at - 1)
    and word != "facsimile"
    and not @phrases.place_ends.has(at)
    and (word is "viz" | "e" or goes_on)
  not is_shortened or @tokens.is_blanked(at)
}

// Whether a parenthesis opens here that has a place of its own, as in "title (A1)".
fn Finder.holds_a_place(self, at: Int) -> Bool {
  any inner in at..@phrases.partner(at) { @listed.has(inner) }
}

// Steps over what closes a name, as in "(A1)" and "B2.7", and over an aside such as "(blank)".
fn Finder.end_of_name(self, place_end: Int, end: Int) -> Int {
  var at = place_end
  if @tokens.joins_leaves(at) and @tokens.word(at) == "." { return at + 1 }
  while at < end and @tokens.word(at) is ")" | "]" | "'" | "’" | "\"" | "”" { at += 1 }
  if at < @phrases.partner(at) < end and not @holds_a_place(at) {
    @phrases.partner(at) + 1
  } else {
    at
  }
}

// A clause with no place is about its first leaf or picture, or else about something smaller.
fn Finder.with_head(self, take clause: Clause) -> Clause {
  if clause.listed is not none { return clause }
  for at in clause.start..clause.end {
    if @is_noun_of_clause(at) {
      clause.head = at
      break
    }

    if wording.is_less_than_a_leaf(@tokens, at) { clause.head = at }
  }

  head = clause.head else return clause
  var tail = head + 1
  while tail < clause.end and @tokens.word(tail) is "-" | "page" { tail += 1 }
  Clause { ..clause, tail: @end_of_name(tail, clause.end) }
}

fn Finder.is_noun_of_clause(self, at: Int) -> Bool {
  is_noun = topic_at(@tokens, at) is not none
    or wording.is_unplaced_leaf(@tokens, at)
    or @is_lone_capital(at)
  is_noun
    and not is_adjective_here(@tokens, at)
    and not wording.is_less_than_a_leaf(@tokens, at + 1)
}

// It may be a group, as in "G in facsimile".
fn Finder.is_lone_capital(self, at: Int) -> Bool {
  is_capital = @tokens.text(at).size == 1 and @tokens.text(at)[0] is 'A'..='Z'
  is_capital and not @tokens.is_word(at - 1) and @tokens.word(at + 1) is "in" | "is" | "supplied"
}

// What a clause is about. `unclear` is like "half of B2", and `nothing` has no noun that's known.
type About = leaves | picture | part | blemish | unclear | nothing

// It tells what's less than a leaf as a loss does.
fn Finder.about(self, clause: Clause) -> About {
  head = clause.head else return :nothing
  topic = @topic_of_clause(clause) else return @about_small_thing(head)
  if topic is :picture(_) and not @goes_on_with_list(clause) { return :picture }

  places = if clause.listed is some(listed) { [listed.place] } else { List<Place>() }
  subject = Subject { topic, places, is_settled: false, start: head, end: clause.tail }
  if losses.small_thing_on(@tokens, subject, clause.start) is some(thing) {
    // It may only be part of the leaf's name, as in "title with stamp (A1)".
    is_in_name = thing == head - 2 and @tokens.word(head - 1) == "("
    return if is_in_name { :unclear } else { @about_small_thing(thing) }
  }

  // Such a note is about the leaf that it inserts, unless it has several places.
  if topic is :insertion and clause.listed is some(listed) {
    inserted = @subjects[listed.subject]
    is_whole = inserted.places.size == 1 and not names_a_part(@tokens, clause.start, inserted.start)
    return if is_whole { :leaves } else { :unclear }
  }

  name = @name_of(clause)
  is_beside = places.first()?.side is not none or wording.is_preposition(@tokens.word(name - 1))
  is_all_of = @tokens.word(name - 1) == "of" and @tokens.word(name - 2) is "all" | "whole"
  is_within = name > clause.start
    and (is_beside and not is_all_of or names_a_part(@tokens, clause.start, name))
  if is_within or clause.link == unparted { :unclear } else { :leaves }
}

// It's none for something that's less than a leaf.
fn Finder.topic_of_clause(self, clause: Clause) -> Topic? {
  if clause.listed is some(listed) { return @subjects[listed.subject].topic }
  head = try clause.head
  if @is_noun_of_clause(head) { topic_at(@tokens, head) else Topic.leaf } else { none }
}

fn Finder.about_small_thing(self, at: Int) -> About {
  if wording.is_part(@tokens, at) { :part } else { :blemish }
}

// Whether its place was read as part of the note before, as C1 is in "plates facing B1, C1".
fn Finder.goes_on_with_list(self, clause: Clause) -> Bool {
  clause.listed is some(listed) and @subjects[listed.subject].places[0] != listed.place
}

// Returns where the name of what it's about begins.
fn Finder.name_of(self, clause: Clause) -> Int {
  wording.start_of_name(@tokens, clause.head else clause.end, clause.start)
}

fn Finder.tells_of_loss(self, clause: Clause) -> Bool {
  any at in clause.start..clause.end { wording.end_of_loss(@tokens, at) is not none }
}

fn Finder.has_exception(self, clause: Clause) -> Bool {
  any at in clause.start..clause.end { qualifiers.excepts_from_facsimiles(@tokens.word(at)) }
}

fn Finder.has_verb(self, clause: Clause) -> Bool {
  @tokens.has_any(clause.tail, clause.end, wording.helping_verbs)
}

fn Finder.tells_of_state(self, clause: Clause) -> Bool {
  any at in clause.start..clause.end {
    wording.is_state(@tokens, at) or wording.is_condition(@tokens, at)
  }
}
