// "Facsimile" without "in" never marks a leaf. It gets those that it may cover asked about.
part of facsimiles

// It is in "facsimile signature" and "facsimile of the map", unless that's what a leaf is said to
// be, as in "G4 is a facsimile reprint". `next` is the clause that follows the words.
fn Finder.is_noun_of_something_else(self, words: InFacsimile, next: Clause) -> Bool {
  if @tokens.word(words.start - 1) is "is" | "are" | "was" | "were" | "replaced" { return false }
  if words.is_of_something_else(@tokens) { return true }
  @has_object(words, next) and @about(next) is :picture | :part | :blemish
}

// Whether what follows says what it's a facsimile of, as in "facsimile title" and "facsimile of
// G4".
fn Finder.has_object(self, words: InFacsimile, next: Clause) -> Bool {
  head = next.head else return false
  next.start == words.end
    and (next.listed is not none or every at in next.start..head {
      word = @tokens.word(at)
      word == "of" or not wording.is_preposition(word) and not wording.is_condition(@tokens, at)
    })
}

// Its parameters and its result are those of `read_facsimile`.
fn Finder.read_facsimile_noun(
  edit self,
  clauses: [Clause],
  words: InFacsimile,
  later: [Clause],
) -> Bool {
  last = clauses[clauses.size - 1]
  if @denies_facsimile(last) { return false }

  has_object = @has_object(words, later[0])
  if has_object { @doubt_objects(later, words) }
  if not @begins_own_note(last, words, later[0]) {
    return @read_facsimile(clauses, words, later) or has_object
  }

  @doubt_earlier_leaves(clauses, words, false)
  not @tells_of_publishing(later[0])
}

// It does in "B2 torn, facsimile of G4" and "B2 torn; a facsimile was published", but not in "B2
// torn, facsimile supplied" or "B2 (facsimile of 1890)".
fn Finder.begins_own_note(self, last: Clause, words: InFacsimile, next: Clause) -> Bool {
  if not last.is_empty() or last.link is "(" | ":" | "-" | "—" { return false }
  is_of_another = @tokens.word(words.end) == "of"
    and not @tokens.has_any(next.start, next.end, ["it", "them", "original", "copy"])
  last.link is "." | "!" | "?"
    or is_of_another
    or @has_object(words, next)
    or @tells_of_publishing(next)
}

// Asks about the list in "facsimiles of A1 and G4 tipped in", but not in "facsimile on B2".
fn Finder.doubt_objects(edit self, later: [Clause], words: InFacsimile) {
  lead = @tokens.word(@name_of(later[0]) - 1)
  if lead == "on" or side_of(lead) == :facing { return }
  for at, clause in later {
    is_another_note = clause.has_comma and @has_own_note(clause) or not clause.is_listed()
    if @about(clause) is not :leaves | :unclear or at > 0 and is_another_note { break }
    @doubt_facsimile(clause, words)
    if clause.tail < clause.end { break }
  }
}
