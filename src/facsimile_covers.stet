// Which of the leaves in a list "in facsimile" covers.
part of facsimiles

// Returns the first of the clauses that are listed with the last. One such as "tear to B2" or
// "lacks A1" begins a note, and so a list.
fn Finder.start_of_series(self, clauses: [Clause]) -> Size {
  var at = clauses.size - 1
  while at > 0 and clauses[at].is_listed() and not @begins_note(clauses[at]) {
    earlier = clauses[at - 1]
    if earlier.head is none or earlier.tail < earlier.end { break }
    at -= 1
  }

  if not @begins_note(clauses[at]) { return at }
  for later in at + 2..clauses.size {
    if follows_whole_list(clauses, later) { return later }
  }

  at
}

// "And" comes before a list's last item, so C3 isn't torn in "tears to A1 and B2, C3".
fn follows_whole_list(clauses: [Clause], at: Size) -> Bool {
  at > 1 and clauses[at].has_comma and clauses[at - 1].link is "and" | "&"
}

fn Finder.begins_note(self, clause: Clause) -> Bool {
  @about(clause) is :blemish or @tokens.has_any(clause.start, clause.tail, lack_words)
}

// Whether the words cover a clause's leaves.
type Cover = sure | unsure | no

fn Cover.if_sure(self, is_sure: Bool) -> Cover {
  if self is :sure and not is_sure { :unsure } else { self }
}

// Returns a cover for each clause of the sentence's series. None is sure unless the sentence is.
fn Finder.cover_sentence(self, sentence: Sentence, is_sure: Bool) -> List<Cover> {
  (subject, said) = (sentence.subject(), sentence.said)
  var covers = @cover_series(sentence.series, said)
  covers[covers.size - 1] = @cover_subject(subject, said, covers[covers.size - 1])
  for edit cover in covers { cover = cover.if_sure(is_sure) }

  // The title is only a name in "title, A1, in facsimile".
  is_between_commas = subject.is_after_bare_comma() and said.first()?.has_comma == true
  if sentence.series is [name, _]
      and name.listed is none
      and subject.listed is not none
      and is_between_commas {
    covers[0] = :no
  }

  covers
}

// Returns a cover for each clause of a list. `said` is any clauses between it and the words.
fn Finder.cover_series(self, series: [Clause], said: [Clause]) -> List<Cover> {
  last = series[series.size - 1]
  is_choice = series[1..].any(clause => clause.link == "or")

  // A1 may have a note of its own in "with the blank A1, G4", "A1, G4 is" and "A1 (torn), G4".
  (start, end) = (last.tail, said.last()?.end else last.end)
  may_stand_alone = @tokens.has_any(start, end, ["is", "was", "has"])
    or said.any(clause => clause.link == "(")
      and not @tokens.has_any(start, end, ["both", "all", "each"])
    or last.is_after_bare_comma() and (@is_led(series[0]) or @about(last) is not :leaves)
    or last.has_comma and @begins_note(series[0])

  // B2 is only where the corner is in "B2, lower corner".
  is_only_where = last.is_after_bare_comma() and @topic_of_clause(last) is none

  // The leader is the latest clause that's like "corner of B2". The names after it may share that.
  var leader: Clause? = none
  var covers = List<Cover>(), is_hedged = false, is_denied = false
  for at, clause in series {
    (about, is_last) = (@about(clause), at == series.size - 1)
    if follows_whole_list(series, at) and @about(series[at - 1]) is :leaves {
      (leader, is_denied) = (none, false)
    }

    is_denied = @denies_leaves(clause)
      or is_denied and clause.link == "or"
      or is_denied and @tokens.word(series[0].start) == "none"
    is_hedged = about is :leaves and (is_hedged or @is_hedged(clause))

    var cover: Cover = match about {
      _ if is_denied => :no
      :leaves => @cover_after(leader, clause, is_last and said.is_empty())
      :unclear => :unsure
      else => :no
    }

    is_apart = may_stand_alone or last.is_after_bare_comma() and @tells_of_state(clause)
    if not is_last and is_only_where { cover = :no }
    covers.push(cover.if_sure(not is_choice and not is_hedged and (is_last or not is_apart)))
    if about is not :leaves and @topic_of_clause(clause) is not none { leader = clause }
  }

  covers
}

// For leaves that have only a name, and may follow a clause such as "corner of B2" in a list.
fn Finder.cover_after(self, leader: Clause?, clause: Clause, is_last: Bool) -> Cover {
  is_leaf = @topic_of_clause(clause) is some(:leaf | :insertion)
  earlier = leader else return Cover.sure.if_sure(is_leaf)
  match @about(earlier) {
    :picture => if is_leaf { :sure } else { :no }
    :blemish if is_last and clause.has_comma => :sure
    :part if @has_plural_part(earlier) and not (is_last and clause.has_comma) => :no
    else => :unsure
  }
}

fn Finder.has_plural_part(self, clause: Clause) -> Bool {
  any at in clause.start..clause.tail {
    wording.is_part(@tokens, at) and @tokens.word(at).ends_with("s")
  }
}

// It does in "no leaves" and "none of A1", but not in "no leaves except G4".
fn Finder.denies_leaves(self, clause: Clause) -> Bool {
  word = @tokens.word(clause.start)
  (word is "none" | "neither" or word == "no" and clause.listed is none)
    and not @has_exception(clause)
    and not @tokens.has_any(clause.start, clause.end, ["than"])
}

// Whether any words but its name lead up to what it's about.
fn Finder.is_led(self, clause: Clause) -> Bool {
  @name_of(clause) > clause.start or clause.link is "with" | ":"
}

// It is in "perhaps G4", "all but G4" and "gathering G (except G4)".
fn Finder.is_hedged(self, clause: Clause) -> Bool {
  has_hedge = any at in clause.start..clause.tail {
    is_in_aside = clause.listed is some(listed) and at >= listed.place.end
    is_another_copy = @tokens.word(at) == "copy"
      and @tokens.word(at + 1) == "has"
      and @tokens.word(at - 1) is not "this" | "our" | "present"
    hedges_facsimile(@tokens.word(at))
      or is_another_copy
      or is_in_aside and (wording.is_part(@tokens, at) or @tokens.word(at) is "original" | "?")
  }

  has_hedge or clause.link == "but" and @tokens.word(clause.start - 2) is "all" | "none" | "nothing"
}

// What's said after the subject may turn from the leaf to a part of it, or the other way.
fn Finder.cover_subject(self, subject: Clause, said: [Clause], cover: Cover) -> Cover {
  last = said.last() else subject
  is_relative = @tokens.has_any(last.tail, last.end, ["which"])
  is_of_lost_part = @tells_of_loss(subject) and (is_relative or not @has_verb(last))
  if @tells_of_something_smaller(subject) and (said.is_empty() or is_of_lost_part) { return :no }

  // All of B2 may be one in "stain on B2, in facsimile" and "woodcut on B2, which is".
  may_turn = match @about(subject) {
    :part | :blemish => is_relative or not said.is_empty() and subject.tail == subject.end
    :picture => is_relative and @topic_of_clause(subject) == :picture(:illustration)
    else => false
  }

  has_leaf = subject.listed is not none or @topic_of_clause(subject) == :leaf
  if may_turn and has_leaf and not is_of_lost_part { :unsure } else { cover }
}

// It does in "B2 has a corner" and "B2 signed", but not in "B2 on old paper" or "B2 of part II".
fn Finder.tells_of_something_smaller(self, clause: Clause) -> Bool {
  var start = clause.tail
  if @tokens.word(start) is "of" | "in" | "from" {
    while start < clause.end
        and not wording.verbs_of_having.has(@tokens.word(start))
        and wording.end_of_loss(@tokens, start) is none {
      start += 1
    }
  }

  has_thing = any at in start..clause.end {
    wording.is_less_than_a_leaf(@tokens, at)
      or topic_at(@tokens, at) is some(:picture(kind)) and kind is not :frontispiece
  }

  has_thing and not @tokens.has_any(clause.tail, clause.end, ["on", "bearing", "containing"])
    or @tokens.word(clause.end - 1) is "signed" | "inscribed"
}
