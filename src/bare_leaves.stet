// Leaves that aren't listed with a facsimile, but that the words may still cover.
part of notes

// Asks about leaves of which nothing else is said, as in "A1; G4" and "A1, the register and G4".
// The last clause has been read.
fn Reader.doubt_earlier_leaves(edit self, clauses: [Clause], words: InFacsimile) {
  var end = clauses.size - 1, has_paused = false
  while end > 0 and clauses[end].link is not "(" | ":" | "." | "!" | "?" {
    has_paused = has_paused or clauses[end].follows_stop()
    first = @start_of_series(clauses[..end])
    @doubt_bare_leaves(clauses[first..end], words, not has_paused)
    end = first
  }
}

// The same goes for those that follow, and for any that are likened to a facsimile. If the sentence
// isn't whole, its last list belongs to the next "in facsimile".
fn Reader.doubt_later_leaves(edit self, later: [Clause], words: InFacsimile, is_whole: Bool) {
  var end = if is_whole { later.size } else { @start_of_series(later) }
  while end > 0 {
    first = @start_of_series(later[..end])
    list = later[first..end]
    if list[0].link != "nor" { @doubt_bare_leaves(list, words, list[0].link == "and") }

    is_together = first > 0 and @tokens.word(later[first - 1].end - 1) is "together" | "along"
    var is_likened = is_together
    for clause in list {
      is_likened = (is_likened or @is_likened(clause)) and not @says_more_of(list[list.size - 1])
      if is_likened and @topic_of_clause(clause) == :leaf { @doubt_facsimile(clause, words) }
    }

    end = first
  }
}

// Those that have only a name, as the title has, are asked about only if `has_names`.
fn Reader.doubt_bare_leaves(edit self, list: [Clause], words: InFacsimile, has_names: Bool) {
  last = list[list.size - 1]
  if @tells_of_state(last) and not @is_led(last) or last.head is not none and last.tail < last.end {
    return
  }

  for clause in list {
    is_not_only = @tokens.word(clause.start) == "not" and @tokens.word(clause.start + 1) == "only"
    if @about(clause) is not :leaves or @is_led(clause) and not is_not_only { break }
    if clause.listed is not none or has_names { @doubt_facsimile(clause, words) }
  }
}

const likening_words = ["also", "too", "likewise", "conjugate", "as", "so", "unlike", "like"]

// It is in "as is G4", "G4 too", "but G4 is" and "except G4".
fn Reader.is_likened(self, clause: Clause) -> Bool {
  (@has_any(clause.start, clause.end, likening_words)
      or @has_any(clause.start, clause.end, exception_words)
      or clause.head is not none and neither.verbs.has(@tokens.word(clause.end - 1)))
    and @about(clause) is :leaves | :unclear
    and not @tells_of_state(clause)
}

fn Reader.says_more_of(self, clause: Clause) -> Bool {
  clause.head is not none and any at in clause.tail..clause.end {
    word = @tokens.word(at)
    not neither.verbs.has(word) and not likening_words.has(word) and word is not "well" | ")"
  }
}
