// Leaves that aren't listed with a facsimile, but that the words may still cover.
part of facsimiles

// Asks about leaves of which nothing else is said, as in "A1; G4" and "A1, the register and G4".
// The last clause has been read. If the words `may_be_leaves`, any leaf in their part of the
// sentence needs a note of its own to be clear of them.
fn Finder.doubt_earlier_leaves(
  edit self,
  clauses: [Clause],
  words: InFacsimile,
  may_be_leaves: Bool,
) {
  var end = clauses.size - 1, has_paused = false
  while end > 0 and clauses[end].link is not "(" | ":" | "." | "!" | "?" {
    has_paused = has_paused or clauses[end].follows_stop()
    first = @start_of_series(clauses[..end])
    @doubt_bare_leaves(clauses[first..end], words, not has_paused)
    if may_be_leaves and not has_paused { @doubt_unless_noted(clauses[first..end], words) }
    end = first
  }
}

// The same goes for those that follow, and for any that are likened to a facsimile. If the sentence
// isn't whole, its last list belongs to the next "in facsimile".
fn Finder.doubt_later_leaves(
  edit self,
  later: [Clause],
  words: InFacsimile,
  is_whole: Bool,
  may_be_leaves: Bool,
) {
  pause = later.find_where(clause => clause.follows_stop()) else later.size
  var end = if is_whole { later.size } else { @start_of_series(later) }
  while end > 0 {
    first = @start_of_series(later[..end])
    list = later[first..end]
    if list[0].link != "nor" { @doubt_bare_leaves(list, words, list[0].link == "and") }
    if may_be_leaves and first < pause { @doubt_unless_noted(list, words) }

    is_together = first > 0 and @tokens.word(later[first - 1].end - 1) is "together" | "along"
    @doubt_likened_leaves(list, words, is_together)
    end = first
  }
}

// Asks about G4 if the sentence at `start` is like "So is G4."
fn Finder.doubt_next_sentence(edit self, start: Int, ceiling: Int, words: InFacsimile) {
  end = @end_of_sentence(start, ceiling)
  clauses = @split_clauses(start, end)
  is_whole = end < ceiling or end == @tokens.count()
  if is_whole and clauses.all(clause => clause.listed is not none) {
    @doubt_likened_leaves(clauses, words, false)
  }
}

// All of the list is likened if any of it is, as in "as are A1 and G4" and "A1 and G4 too".
fn Finder.doubt_likened_leaves(edit self, list: [Clause], words: InFacsimile, is_together: Bool) {
  if @says_more_of(list[list.size - 1]) { return }
  if not is_together and not list.any(clause => @is_likened(clause)) { return }
  for clause in list {
    if @topic_of_clause(clause) == :leaf and @about(clause) is :leaves | :unclear {
      @doubt_facsimile(clause, words)
    }
  }
}

// Those that have only a name, as the title has, are asked about only if `has_names`.
fn Finder.doubt_bare_leaves(edit self, list: [Clause], words: InFacsimile, has_names: Bool) {
  last = list[list.size - 1]
  if @tells_of_state(last) and not @is_led(last) or last.head is not none and last.tail < last.end {
    return
  }

  for clause in list {
    is_not_only = @tokens.word(clause.start) == "not" and @tokens.word(clause.start + 1) == "only"
    if @about(clause) is not :leaves or @is_led(clause) and not is_not_only { break }
    if clause.listed is not none or has_names { @doubt_facsimile(clause, words) }
  }
}

// Asks about each leaf of a list, whatever is said of it, unless that's known to be something else.
fn Finder.doubt_unless_noted(edit self, list: [Clause], words: InFacsimile) {
  if @has_own_note(list[list.size - 1]) { return }
  for clause in list {
    if @is_led_by_note(clause) { break }
    if clause.listed is not none { @doubt_facsimile(clause, words) }
  }
}

// It is in "tear to B2", "device on B2", "with B2" and "not B2", but not in "half of B2".
fn Finder.is_led_by_note(self, clause: Clause) -> Bool {
  is_of_leaves = match @about(clause) {
    :leaves => true
    :unclear => @tokens.word(@name_of(clause) - 1) == "of"
    else => false
  }

  is_headed = clause.link == ":" and wording.is_condition(@tokens, clause.start - 2)
  not is_of_leaves
    or @topic_of_clause(clause) == :insertion
    or is_headed
    or clause.link is "with" | "nor"
    or @tokens.has_any(clause.start, clause.tail, ["not", "no", "neither", "has", "retains"])
    or @tells_of_state(clause)
}

const words_of_own_note = ["blank", "original", "genuine", "copy", "not", "facsimile", "facsimiles"]

// Whether what follows its leaf is like "torn", "is short" or "signed by the author".
fn Finder.has_own_note(self, clause: Clause) -> Bool {
  if clause.head is none { return false }
  has_verb = wording.helping_verbs.has(@tokens.word(clause.tail))
    and @says_more_of(clause)
    and not @tokens.has_any(clause.tail, clause.end, likening_words)
  has_verb or @tells_of_something_smaller(clause) or any at in clause.tail..clause.end {
    word = @tokens.word(at)
    words_of_own_note.has(word)
      or wording.is_state(@tokens, at)
      or wording.is_condition(@tokens, at)
      or wording.is_participle(word)
        and word is not "supplied" | "replaced" | "provided" | "reproduced"
  }
}

const likening_words = [
  "also", "too", "likewise", "conjugate", "as", "so", "unlike", "like", "ditto", "do", "idem",
  "same", "similarly",
]

// It is in "as is G4", "G4 too", "but G4 is" and "except G4".
fn Finder.is_likened(self, clause: Clause) -> Bool {
  (@tokens.has_any(clause.start, clause.end, likening_words)
      or @has_exception(clause)
      or clause.head is not none and wording.helping_verbs.has(@tokens.word(clause.end - 1)))
    and @about(clause) is :leaves | :unclear
    and not @tells_of_state(clause)
}

fn Finder.says_more_of(self, clause: Clause) -> Bool {
  clause.head is not none and any at in clause.tail..clause.end {
    word = @tokens.word(at)
    not wording.helping_verbs.has(word)
      and not likening_words.has(word)
      and word is not "well" | "the" | ")"
  }
}
