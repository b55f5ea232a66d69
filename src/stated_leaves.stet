// Which runs count leaves. Notes count and name leaves in the same words, as in "2 leaves stained"
// and "lacks A1, ff. 12-13", so this asks more of a statement than is asked of pages.
part of pagination

fn unit_before(tokens: Tokens, item: Item) -> Unit? {
  match tokens.word(item.start - 1) {
    "ff." | "fols." => :leaf
    ":" if tokens.word(item.start - 2) == "foliation" => :leaf
    word => if is_page_word(word) { :page } else { none }
  }
}

fn unit_after(tokens: Tokens, item: Item) -> Unit? {
  if find_leaf_word(tokens, item) is not none { return :leaf }
  if item.label_size > 0 and counts_leaves(tokens, item.start_of_label() - 1) { return :leaf }
  is_page = find_page_word(tokens, item) is not none
    or item.label_size > 0 and is_page_word(tokens.word(item.start_of_label()))
  if is_page { :page } else { none }
}

// It does in [1 leaf] and [2 blank leaves], but not in [2 leaves of plates] or [1 leaf inserted].
fn counts_leaves(tokens: Tokens, number: Int) -> Bool {
  label = if tokens.word(number + 1) == "blank" { number + 2 } else { number + 1 }
  next = if tokens.word(label + 1) is "," | "." { label + 2 } else { label + 1 }
  is_leaf_word(tokens.word(label))
    and (not tokens.is_word(label + 1) or tokens.word(label + 1) == "blank")
    and not is_apart_from_text(tokens.word(next))
}

fn is_apart_from_text(word: Str) -> Bool { word is "inserted" | "tipped" | "plate" | "plates" }

fn is_leaf_word(word: Str) -> Bool { word is "leaf" | "leaves" | "ff" }

// Returns the position of the label in "48 leaves" or "51 (of 52) leaves". "pp. 12 ff." is page 12
// and those after it.
fn find_leaf_word(tokens: Tokens, item: Item) -> Int? {
  is_open_ended = tokens.word(item.end) == "ff" and is_page_word(tokens.word(item.start - 1))
  at = read_share(tokens, item.end, :leaf)?.after else item.end
  if is_leaf_word(tokens.word(at)) and not is_open_ended { at } else { none }
}

// Returns the position after a run, and after any label or share that follows it.
fn end_with_label(tokens: Tokens, item: Item) -> Int {
  if find_leaf_word(tokens, item) is some(label) {
    end = after_leaf_word(tokens, label)
    return read_share(tokens, end, :leaf)?.after else end
  }

  end = find_page_word(tokens, item).map(label => label + 1) else item.end
  (read_share(tokens, end, :page) else read_share(tokens, end, :leaf))?.after else end
}

fn after_leaf_word(tokens: Tokens, label: Int) -> Int {
  if tokens.word(label) == "ff" and tokens.word(label + 1) == "." { label + 2 } else { label + 1 }
}

fn blank_out_after(edit tokens: Tokens, item: Item, unit: Unit) {
  share = find_share(tokens, item, unit)
  if find_leaf_word(tokens, item) is some(label) {
    tokens.blank_out(label, after_leaf_word(tokens, label))
  } else if find_page_word(tokens, item) is some(label) {
    tokens.blank_out(label, label + 1)
  }

  if share is some(found) { tokens.blank_out(found.start, found.end) }
}

// A label before a run holds until the next label. One after a run covers that run, and earlier
// ones that have none. Any that are left, as in "pp. 100, [1 leaf], [2]", go by the last label that
// came before a run, or else by the run before them. The ads of "88 pp., 16 ads" are always pages.
fn units_of(tokens: Tokens, items: [Item]) -> List<Unit> {
  var units = List<Unit>(), holding: Unit? = none, unlabeled = 0
  for item in items {
    if unit_before(tokens, item) is some(unit) {
      units.grow_by(replace(edit unlabeled, 0), units.last() else :page)
      holding = unit
    }

    after = unit_after(tokens, item)
    is_after_pages = unlabeled == 0 and units.last() == :page
    implied: Unit? = if is_after_pages and is_called_ads(tokens, item) { :page } else { none }
    if (after else holding else implied) is some(unit) {
      units.grow_by(unlabeled + 1, unit)
      unlabeled = 0
    } else {
      unlabeled += 1
    }

    if after is not none { holding = none }
  }

  leading = items.filter_map(item => unit_before(tokens, item)).last()
  units.grow_by(unlabeled, leading else units.last() else :page)
  units
}

fn has_leaves(tokens: Tokens, items: [Item]) -> Bool {
  items.any(item => unit_before(tokens, item) == :leaf or unit_after(tokens, item) == :leaf)
}

// Goes on past each label, as in "pp. viii, ff. 48" and "[4] leaves, 96 pp.".
fn with_other_unit(tokens: Tokens, take items: List<Item>) -> List<Item> {
  if not is_labeled(tokens, items) or is_within_note(tokens, items) { return items }
  var all = items, is_of_leaves = has_leaves(tokens, items)
  while read_next_part(tokens, all[all.size - 1]) is some(more) {
    is_of_leaves = is_of_leaves or has_leaves(tokens, more)
    if not is_of_leaves and more[0].start > items[items.size - 1].end + nearby { break }
    all.append(more)
  }

  if is_of_leaves { all } else { items }
}

fn is_labeled(tokens: Tokens, items: [Item]) -> Bool {
  tokens.word(items[0].start - 1) == ":" and is_heading(tokens.word(items[0].start - 2))
    or unit_before(tokens, items[0]) is not none
    or items.any(item => unit_after(tokens, item) is not none)
}

// There's none in "52 leaves, 30 cm" or "pp. 104, ff. 3-4 torn".
fn read_next_part(tokens: Tokens, last: Item) -> List<Item>? {
  mark = tokens.after_parenthesis(end_with_label(tokens, last))
  if tokens.word(mark) is not "," | "+" | "and" | "plus" or is_explained(tokens, last) {
    return none
  }

  label = if tokens.word(mark) == "," and tokens.word(mark + 1) is "and" | "plus" {
    mark + 2
  } else {
    mark + 1
  }

  has_prefix = tokens.word(label) is "pp" | "pages" | "ff." | "fols."
  written = read_items(tokens, if has_prefix { label + 1 } else { label })
  items = without_other_numbers(tokens, written)
  (first, final) = (try items.first(), try items.last())
  if is_pages_in_parentheses(tokens, first) { return none }
  has_label = is_labeled(tokens, items)
  if not has_label and is_called_ads(tokens, final) { return items }

  // The 5 was dropped from "ff. 3, 5 torn", as the 3 is from "ff. 48, 3 plates".
  is_note = items.size < written.size
    and is_said_of_leaves(tokens, written[written.size - 1].end)
    and not counts.leads_to_noun(tokens, written[written.size - 1].end - 1)
  end = end_with_label(tokens, final)
  goes_on = tokens.word(end) == "and"
    and (counts.leads_to_noun(tokens, end + 1) or not looks_like_page(tokens.word(end + 1)))
    and find_leaf_word(tokens, final) is none
  is_run = has_label or first.is_count() and not first.may_be_year()
  if is_run and not is_note and (ends_leaves(tokens, final) or goes_on) { items } else { none }
}

// They're a second statement in "ff. 52, (104 pp.)".
fn is_pages_in_parentheses(tokens: Tokens, item: Item) -> Bool {
  tokens.word(item.start) == "(" and item.label_size > 0 and unit_after(tokens, item) == :page
}

fn states_leaves(tokens: Tokens, items: [Item]) -> Bool {
  (first, last) = (items[0], items[items.size - 1])
  lead = find_lead(tokens, first)
  is_own_share = tokens.word(lead) == "," and find_share(tokens, last, :leaf) is not none
  if is_within_note(tokens, items) and not is_own_share { return false }

  // No note is written as "51 (of 52)", "[4], 48" or "pp. viii, ff. 48" is.
  is_evident = find_share(tokens, last, :leaf) is not none
    or items.size > 1
      and items.any(
        item => item.is_count() or unit_before(tokens, item) is not none and item != first
      )
  may_lead = not tokens.is_word(lead)
    or is_format(tokens.word(lead)) and not wording.is_preposition(tokens.word(lead - 1))
    or is_evident and tokens.word(lead) is "with" | "only"
  may_lead and (ends_leaves(tokens, last) or is_evident and not goes_on_as_note(tokens, last))
}

// Returns the position of what comes before a statement, its label and any parenthesis.
fn find_lead(tokens: Tokens, first: Item) -> Int {
  has_label = unit_before(tokens, first) is not none and tokens.is_word(first.start - 1)
  before = if has_label { first.start - 2 } else { first.start - 1 }
  if tokens.word(before) is "(" | "[" { before - 1 } else { before }
}

// No note's words are farther than this many tokens from its leaves.
const nearby = 24

// Whether the sentence up to these runs is like "lacks the title,", "tear to B2,", "stained:" or
// "errata,". What's in parentheses has been said, as in "A-F8 G4 (lacks G4),".
fn is_within_note(tokens: Tokens, items: [Item]) -> Bool {
  lead = find_lead(tokens, items[0])
  last = if tokens.word(lead) == "\n" and tokens.word(lead - 1) != "." { lead - 1 } else { lead }
  is_headed = tokens.word(last) == ":" and is_said_of_leaves(tokens, last - 1)
  is_named = tokens.word(lead) is "," | ":" and wording.is_unplaced_leaf(tokens, lead - 1)
  if is_headed or is_named and items.size == 1 { return true }

  var depth = 0
  for at in reverse lead - nearby..=lead {
    word = tokens.word(at)
    if depth == 0 and tokens.ends_sentence(at) { break }
    if word == ")" { depth += 1 }
    if word == "(" and depth > 0 { depth -= 1 }
    is_note = wording.end_of_loss(tokens, at) is not none
      or word is "inserted" | "tipped"
      or places.begins_at(tokens, at) and not is_format(word)
    if depth == 0 and is_note { return true }
  }

  false
}

fn is_said_of_leaves(tokens: Tokens, at: Int) -> Bool {
  wording.is_condition(tokens, at)
    or wording.topic_at(tokens, at) is some(:picture(_))
    or tokens.word(at) is "blank" | "blanks" | "inserted" | "tipped" | "added"
}

// Whether a statement can end with this run. It can't in "2 leaves stained", "2 leaves (A1, G4)",
// "2 leaves with tears" or "1 leaf, tipped in".
fn ends_leaves(tokens: Tokens, item: Item) -> Bool {
  if is_explained(tokens, item) { return false }
  if are_ads(tokens, item) { return true }

  end = end_with_label(tokens, item)
  next = tokens.after_parenthesis(end)
  if tokens.word(next) is "&" | "'" | "’" and tokens.is_word(next + 1) { return false }
  if tokens.word(next) == "with" { return not tells_of_harm(tokens, next + 1) }
  if tokens.word(end - 1) == "." or is_page_word(tokens.word(end - 1)) {
    return may_follow_statement(tokens, next)
      or tokens.is_number(next)
      or folios.is_short_label(tokens.word(next))
  }

  not tokens.is_word(next) or tokens.word(next) is "plus" | "including"
}

// Whether what follows a run only says which leaves it counts, or that they're plates or inserted.
fn is_explained(tokens: Tokens, item: Item) -> Bool {
  if find_leaf_word(tokens, item) is none { return false }
  mark = end_with_label(tokens, item)
  if tokens.word(mark) is not "," | ":" | "(" | "[" | "-" | "—" { return false }
  if is_apart_from_text(tokens.word(mark + 1)) { return true }

  named = places.read_list(tokens, mark + 1)
  last = named.last() else return false
  may_be_as_many = item.last.to_int() == named.size
    or named.any(place => place.ends() is not none or place.target is :groups(..))
  if not may_be_as_many or named.any(place => place.unit() == :page) { return false }

  // "[8] leaves, ff. 9-52" is one statement, and "52 leaves (ff. 1-52)" is two.
  if tokens.word(mark + 1) is "ff." | "fols." {
    is_note = if tokens.word(mark) == "," {
      not item.is_bracketed and has_words_of_note(tokens, item.start, last.end)
    } else {
      read_items(tokens, mark + 2).first() is some(run)
        and (run.starts_late() or tokens.word(run.end) == "and")
    }

    if not is_note { return false }
  }

  tokens.word(mark) == ":" or not tokens.is_word(tokens.after_parenthesis(last.end))
}

fn tells_of_harm(tokens: Tokens, start: Int) -> Bool {
  for at in start..start + nearby {
    if not tokens.is_word(at) and tokens.word(at) != "-" or tokens.is_number(at) { break }
    if wording.is_less_than_a_leaf(tokens, at) or wording.is_condition(tokens, at) { return true }
  }

  false
}

// It does in "[1], 2 leaves of plates" and "ff. [3], [4] torn", but not in "[4], 48 leaves in all".
fn goes_on_as_note(tokens: Tokens, item: Item) -> Bool {
  at = tokens.after_parenthesis(end_with_label(tokens, item))
  if wording.end_of_loss(tokens, at) is some(end) { return not tokens.is_word(end) }
  is_said_of_leaves(tokens, at) or tokens.word(at) is "of" | "is" | "are" | "was" | "were" | "have"
}
