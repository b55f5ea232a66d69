// Losses such as "52 leaves, lacking the last", which stand for some of the leaves that a statement
// or the formula has just counted.
part of losses

// It's made of the tokens from `start` up to `end`. `number` is where its count is, if it has
// nothing but a count.
pub data Unnamed { start: Int, end: Int, number: Int? }

pub fn find_unnamed(tokens: Tokens, subjects: [Subject]) -> List<Unnamed> {
  search = Search.new(tokens, subjects, none)
  var found = List<Unnamed>()
  for at in 0..tokens.count() {
    if search.loss_at(at) is some(loss) and search.unnamed_in(loss) is some(unnamed) {
      found.push(unnamed)
    }
  }

  found
}

fn Search.unnamed_in(self, loss: Loss) -> Unnamed? {
  var start = @before_aside(loss.start), end = loss.end
  while @is_stand_in(start - 1) { start -= 1 }
  while @is_stand_in(end) { end += 1 }
  var choosers = List<Int>()
  for at in start..end {
    if @chooses_leaves(at) { choosers.push(at) }
  }

  after = max(loss.end, 1 + try choosers.last())
  has_own_noun = @is_wordlike(start - 1) and not @is_link(start) or @has_noun_at(after)
  if has_own_noun or @is_named_at(after) or not @follows_statement(start) { return none }

  is_count = choosers.size == 1 and wording.is_cardinal(@tokens, choosers[0])
  Unnamed { start, end: after, number: if is_count { choosers[0] } else { none } }
}

// Steps back over the parenthesis of "the last (blank) is missing".
fn Search.before_aside(self, loss: Int) -> Int {
  end = if @tokens.word(loss - 1) is "is" | "are" { loss - 1 } else { loss }
  for at in reverse end - nearby..end {
    if @tokens.after_parenthesis(at) == end { return at }
    if @owners.has(at) { break }
  }

  loss
}

fn Search.chooses_leaves(self, at: Int) -> Bool {
  word = @tokens.word(at)
  wording.is_cardinal(@tokens, at)
    or is_ordinal(word)
    or word is "first" | "second" | "third" | "last" | "final" | "some" | "several" | "few"
}

// It has in "one clasp", "1 (of 2) clasps", "one of the ties" and "3/4 of the spine".
fn Search.has_noun_at(self, start: Int) -> Bool {
  var at = @tokens.after_parenthesis(start)
  if @tokens.word(at) == "of" and @tokens.word(at + 1) is "them" | "these" | "which" { at += 2 }
  ends_phrase = @tokens.ends_sentence(at)
    or @is_link(at)
    or @tokens.word(at) is "," | ")" | "]" | ":" | "—" | "with" | "in" | "from" | "only" | "here"
    or @tokens.word(at) == "-" and not @tokens.touches(at)
  not ends_phrase
}

// They are in "the last (G4)" and "two missing: A1, G4".
fn Search.is_named_at(self, mark: Int) -> Bool {
  if @tokens.word(mark) is not "(" | "," | ":" | "-" | "—" { return false }
  for at in mark + 1..mark + nearby {
    if @owners.get(at) is some(index) {
      subject = @subjects[index]
      is_named = subject.is_settled or not subject.places.is_empty() and not @has_own_note(subject)
      return subject.topic is :leaf and is_named
    }

    if @ends_name(at) or @loss_at(at) is not none { break }
  }

  false
}

// Whether nothing that could be lost comes between a statement and the phrase that begins here.
// That may begin the next sentence.
fn Search.follows_statement(self, start: Int) -> Bool {
  var has_words = false, has_stop = false
  for at in reverse start - 2 * nearby..start {
    if @tokens.is_blanked(at) { return true }
    is_stop = @tokens.word(at) is "." | "\n" and @tokens.ends_sentence(at)
    has_stop = has_stop or is_stop
    has_words = has_words or @tokens.is_word(at)
    if has_stop and has_words or @owners.has(at) or is_less_than_a_leaf(@tokens, at) { break }
  }

  false
}
