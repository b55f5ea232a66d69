// The wordings that surely say something is missing. The module losses asks about any other.
part of notes

// What the words around a list say of a loss. "Lacks A1, B2 torn" and "tear to A1, B2 missing" are
// each two notes that look like one list, and there `surest` is the place beside the word of loss.
type ListedLoss { is_said: Bool, surest: Place? }

fn Reader.read_loss(
  edit self,
  list: ListPhrase,
  topic: Topic,
  is_in_lost_series: Bool,
) -> ListedLoss {
  head = if topic is :leaf { list.start } else { list.noun else list.lead }
  is_about_part = not is_in_lost_series and names_a_part(@tokens, list.lead, head)
  has_own_words = is_prose(@tokens, list.after)
  is_led = not is_about_part and @leads_with_lack(list.lead, list.name, has_own_words)
  word_after = lack_word_after(@tokens, list.end)

  // The next note may go on from this one, but doesn't share a word of loss that follows it.
  if is_led or is_in_lost_series and word_after is none { @lack_ends.add(list.after) }
  if word_after is some(at) { @phrases.end_place_at(at + 1) }

  surest: Place? = match list.places {
    [first, _, ..] if is_led and has_own_words and word_after is none => first
    [_, .., last] if is_about_part and word_after is not none => last
    else => none
  }

  is_said = is_in_lost_series or is_led or word_after is not none and not is_about_part
  ListedLoss { is_said, surest }
}

// Whether the words from `lead` up to `start` say that what follows them is missing. In "lacks the
// title, B2 torn", B2 has words of its own, and so isn't covered. Nor is it in "spine missing, B2".
fn Reader.leads_with_lack(self, lead: Int, start: Int, has_own_words: Bool) -> Bool {
  for at in reverse lead..start {
    word = @tokens.word(at)
    if lack_words.has(word) and not hedges_loss(@tokens.word(at - 1)) {
      return is_affirmed(@tokens, at) and @tokens.word(at + 1) != ","
    }

    if lesser_losses.has(word) or word is "with" | "has" or word == "but" { return false }
    if has_own_words
        and (is_break(word) or word == "and")
        and not lack_words.has(@tokens.word(at - 1)) {
      return false
    }
  }

  not has_own_words and @goes_on_from_lack(lead, start)
}

// Whether this is the second half of "lacks A1 and the blank G4" or "lacks A1, the blank G4".
fn Reader.goes_on_from_lack(self, lead: Int, start: Int) -> Bool {
  is_after_comma = @tokens.word(lead - 1) == ","
  if not @lack_ends.has(if is_after_comma { lead - 1 } else { lead }) { return false }
  if @tokens.word(lead) != "and" { return @tokens.word(lead) == "the" }

  if lead + 1 == start { return true }

  wording.is_cardinal(@tokens, lead + 1)
    or @tokens.word(lead + 1) is "the" | "first" | "final" | "last"
    or topic_at(@tokens, lead + 1) is not none
}

fn is_affirmed(tokens: Tokens, lack: Int) -> Bool {
  tokens.word(lack - 1) is not "not" | "no"
    and not neither.denies(tokens, lack)
    and not wording.is_of_other_copies(tokens, lack, lack + 1)
}

// Returns the position of "missing" in "G4 (blank) is missing" or "G4 (missing)". There's none in
// "G4 lacking a corner".
fn lack_word_after(tokens: Tokens, end: Int) -> Int? {
  is_alone_in_parenthesis = tokens.word(end) == "(" and lack_words.has(tokens.word(end + 1))
  var at = if is_alone_in_parenthesis {
    end + 1
  } else {
    after_aside(tokens, tokens.after_parenthesis(end))
  }

  while tokens.word(at) is "is" | "are" | "both" | "all" | "also" | "blank" | ":" | "-" | "—"
      | "]" {
    at += 1
  }

  last = match (tokens.word(at), tokens.word(at + 1)) {
    ("lacking" | "wanting" | "missing", _) => at
    (word, _) if wording.force_of(word) == :marks => at
    ("cut" | "torn", "out" | "away") | ("not", "present") => at + 1
    else => return none
  }

  if wording.is_of_other_copies(tokens, at, last + 1) or neither.denies(tokens, at) { return none }

  if not is_prose(tokens, last + 1) and tokens.word(last + 1) != "blank" { last } else { none }
}
