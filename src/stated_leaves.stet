// Which runs count leaves. Notes count and name leaves in the same words, as in "2 leaves stained"
// and "lacks A1, ff. 12-13", so this asks more of a statement than is asked of pages.
part of pagination

fn unit_before(tokens: Tokens, item: Item) -> Unit? {
  match tokens.word(item.start - 1) {
    "ff." | "fols." => :leaf
    ":" if tokens.word(item.start - 2) == "foliation" => :leaf
    word => if is_page_word(word) { :page } else { none }
  }
}

fn unit_after(tokens: Tokens, item: Item) -> Unit? {
  if find_leaf_word(tokens, item) is not none { return :leaf }
  if is_page_word(tokens.word(item.end)) { :page } else { none }
}

fn is_leaf_word(word: Str) -> Bool { word is "leaf" | "leaves" | "ff" }

// Returns the position of the label in "48 leaves". "pp. 12 ff." is page 12 and those after it.
fn find_leaf_word(tokens: Tokens, item: Item) -> Int? {
  is_open_ended = tokens.word(item.end) == "ff" and is_page_word(tokens.word(item.start - 1))
  if is_leaf_word(tokens.word(item.end)) and not is_open_ended { item.end } else { none }
}

// Returns the position after a run, and after any label that follows it.
fn end_with_label(tokens: Tokens, item: Item) -> Int {
  label = find_leaf_word(tokens, item)
    else return if is_page_word(tokens.word(item.end)) { item.end + 1 } else { item.end }
  if tokens.word(label) == "ff" and tokens.word(label + 1) == "." { label + 2 } else { label + 1 }
}

// A label before a run holds until the next label. One after a run covers that run, and earlier
// ones that have none.
fn units_of(tokens: Tokens, items: [Item]) -> List<Unit> {
  var units = List<Unit>(), holding: Unit? = none, unlabeled = 0
  for item in items {
    holding = unit_before(tokens, item) else holding
    after = unit_after(tokens, item)
    if (after else holding) is some(unit) {
      units.grow_by(unlabeled + 1, unit)
      unlabeled = 0
    } else {
      unlabeled += 1
    }

    if after is not none { holding = none }
  }

  units.grow_by(unlabeled, units.last() else :page)
  units
}

fn has_leaves(tokens: Tokens, items: [Item]) -> Bool {
  items.any(item => unit_before(tokens, item) == :leaf or unit_after(tokens, item) == :leaf)
}

fn states_leaves(tokens: Tokens, items: [Item]) -> Bool {
  (first, last) = (items[0], items[items.size - 1])
  start = if unit_before(tokens, first) is none { first.start } else { first.start - 1 }
  lead = if tokens.word(start - 1) is "(" | "[" { start - 2 } else { start - 1 }
  if is_within_note(tokens, lead, items.size == 1) { return false }

  // No note is written as "[4], 48" is.
  is_evident = items.size > 1 and items.any(item => item.is_count())
  may_lead = not tokens.is_word(lead)
    or is_format(tokens.word(lead)) and not wording.is_preposition(tokens.word(lead - 1))
    or is_evident and tokens.word(lead) is "with" | "only"
  may_lead and (ends_leaves(tokens, last) or is_evident and not goes_on_as_note(tokens, last))
}

// No note's words are farther than this many tokens from its leaves.
const nearby = 24

// Whether the sentence up to `lead` is like "lacks the title,", "tear to B2,", "stained:" or
// "errata,". What's in parentheses has been said, as in "A-F8 G4 (lacks G4),".
fn is_within_note(tokens: Tokens, lead: Int, is_one_run: Bool) -> Bool {
  last = if tokens.word(lead) == "\n" and tokens.word(lead - 1) != "." { lead - 1 } else { lead }
  is_heading = tokens.word(last) == ":" and is_said_of_leaves(tokens, last - 1)
  is_named = tokens.word(lead) is "," | ":" and wording.is_unplaced_leaf(tokens, lead - 1)
  if is_heading or is_named and is_one_run { return true }

  var depth = 0
  for at in reverse lead - nearby..=lead {
    word = tokens.word(at)
    if depth == 0 and tokens.ends_sentence(at) { break }
    if word == ")" { depth += 1 }
    if word == "(" and depth > 0 { depth -= 1 }
    is_note = wording.end_of_loss(tokens, at) is not none
      or word is "inserted" | "tipped"
      or places.begins_at(tokens, at) and not is_format(word)
    if depth == 0 and is_note { return true }
  }

  false
}

fn is_said_of_leaves(tokens: Tokens, at: Int) -> Bool {
  wording.is_condition(tokens, at)
    or wording.topic_at(tokens, at) is some(:picture(_))
    or tokens.word(at) is "blank" | "blanks" | "inserted" | "tipped" | "added"
}

// Whether a statement can end with this run. It can't in "2 leaves stained", "2 leaves (A1, G4)",
// "2 leaves with tears" or "1 leaf, tipped in".
fn ends_leaves(tokens: Tokens, item: Item) -> Bool {
  end = end_with_label(tokens, item)
  if tokens.word(end) is "," | ":" | "(" | "-" | "—" and explains_count(tokens, end + 1) {
    return false
  }

  next = tokens.after_parenthesis(end)
  if tokens.word(next) == "with" { return not tells_of_harm(tokens, next + 1) }
  if tokens.word(end - 1) == "." or is_page_word(tokens.word(end - 1)) {
    return may_follow_statement(tokens, next)
      or tokens.is_number(next)
      or folios.is_short_label(tokens.word(next))
  }

  not tokens.is_word(next) or tokens.word(next) is "plus" | "including"
}

// Whether what's here only says which leaves are counted, or that they're plates or are inserted.
fn explains_count(tokens: Tokens, start: Int) -> Bool {
  if tokens.word(start) is "inserted" | "tipped" | "plates" { return true }
  end = places.end_of_signed_list(tokens, start) else return false
  not tokens.is_word(tokens.after_parenthesis(end))
}

fn tells_of_harm(tokens: Tokens, start: Int) -> Bool {
  for at in start..start + nearby {
    if not tokens.is_word(at) and tokens.word(at) != "-" or tokens.is_number(at) { break }
    if wording.is_less_than_a_leaf(tokens, at) or wording.is_condition(tokens, at) { return true }
  }

  false
}

// It does in "[1], 2 leaves of plates" and "ff. [3], [4] torn", but not in "[4], 48 leaves in all".
fn goes_on_as_note(tokens: Tokens, item: Item) -> Bool {
  at = tokens.after_parenthesis(end_with_label(tokens, item))
  if wording.end_of_loss(tokens, at) is some(end) { return not tokens.is_word(end) }
  is_said_of_leaves(tokens, at) or tokens.word(at) is "of" | "is" | "are" | "was" | "were" | "have"
}
