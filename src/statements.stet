// Finds the statement among the notes, and decides which of its runs count leaves.
part of pagination

// Reads the statement that's labeled "Pagination:" or "Foliation:", or else the first that stands
// by itself, and blanks out its numbers.
pub fn extract(edit tokens: Tokens, edit flags: List<Flag>) -> Pagination? {
  items = try (find_labeled(tokens) else find_unlabeled(tokens))
  stated = take_statement(edit tokens, items, edit flags)
  check_second_statement(tokens, stated, edit flags)
  stated
}

fn take_statement(edit tokens: Tokens, items: [Item], edit flags: List<Flag>) -> Pagination {
  units = units_of(tokens, items)
  var runs = List<Run>()
  for at, item in items {
    span = tokens.span(item.start, item.end)
    check_label(tokens, item, edit flags)
    blank_out(edit tokens, item)
    if item.to_run(units[at], span) is some(run) {
      runs.append(item.split(run))
    } else {
      what = if units[at] is :leaf { "Leaves" } else { "Pages" }
      message = "{what} run upward in one kind of numeral, from 1 to at most 999,999."
      flags.push(Flag { span, message })
    }
  }

  Pagination.new(runs, span_of(tokens, items))
}

fn span_of(tokens: Tokens, items: [Item]) -> Span {
  tokens.span(items[0].start, items[items.size - 1].end)
}

// The first statement has been blanked out. One that's written as "pp. 3-4" is read as a note.
fn check_second_statement(tokens: Tokens, first: Pagination, edit flags: List<Flag>) {
  labeled = find_labeled(tokens)
  items = labeled else find_unlabeled(tokens) else return
  is_counted = is_page_word(tokens.word(items[items.size - 1].end))
    and (items.size > 1 or tokens.ends_sentence(items[0].start - 1))
  span = span_of(tokens, items)
  count = items.filter_map(item => item.to_run(:page, span)).sum(run => run.page_count())
  if (labeled is not none or is_counted) and count != first.page_count() {
    message = "These pages come to {count}, but they're also stated as {first.page_count()}."
    flags.push(Flag { span, message })
  }
}

pub fn is_heading(word: Str) -> Bool { word is "pagination" | "pages" | "foliation" }

fn find_labeled(tokens: Tokens) -> List<Item>? {
  for at in 0..tokens.count() {
    if is_heading(tokens.word(at)) and tokens.word(at + 1) == ":" {
      has_label = is_page_word(tokens.word(at + 2)) or folios.is_short_label(tokens.word(at + 2))
      items = read_items(tokens, if has_label { at + 3 } else { at + 2 })
      if not items.is_empty() {
        return with_other_unit(tokens, without_other_numbers(tokens, items))
      }
    }
  }

  none
}

fn find_unlabeled(tokens: Tokens) -> List<Item>? {
  var at = 0
  while at < tokens.count() {
    items = read_items(tokens, at)

    // If these aren't the statement, it may be within one of them, as in "1750 [104 pp.]".
    labeled = items.first_where(item => item.label_size > 0)
    at = labeled.map(item => item.start + 1) else (items.last()?.end else (at + 1))
    if not items.is_empty() {
      kept = with_other_unit(tokens, without_other_numbers(tokens, items))
      if is_statement(tokens, kept) { return kept }
    }
  }

  none
}

fn is_statement(tokens: Tokens, items: [Item]) -> Bool {
  if has_leaves(tokens, items) { states_leaves(tokens, items) } else { states_pages(tokens, items) }
}

// "pp. 3-4" isn't a statement in "tear to pp. 3-4", "B2 (pp. 3-4)" or "pp. 3-4 torn".
fn states_pages(tokens: Tokens, items: [Item]) -> Bool {
  (start, end) = (items[0].start, items[items.size - 1].end)
  has_prefix = tokens.word(start - 1) is "pp" | "pages"
  has_suffix = is_page_word(tokens.word(end))
  if not has_prefix and not items.any(item => is_page_word(tokens.word(item.end))) { return false }

  before = if has_prefix { start - 2 } else { start - 1 }
  is_lacked = wording.lack_words.has(tokens.word(before))
  if items.size > 1 and items.any(item => item.is_count()) and not is_lacked { return true }

  lead = if tokens.word(before) == "(" { before - 1 } else { before }
  is_in_note = tokens.is_word(lead) and not is_format(tokens.word(lead))
  ends_with_ads = items.size > 1 and are_ads(tokens, items[items.size - 1])
  not is_in_note
    and (ends_with_ads or may_follow_statement(tokens, if has_suffix { end + 1 } else { end }))
}

fn is_format(word: Str) -> Bool { formula.formats.has(word) or word is "fol." | "fo." }

// The full stop of "96 p." isn't a token, so only a capital shows that a new sentence begins.
fn may_follow_statement(tokens: Tokens, at: Int) -> Bool {
  word = tokens.word(at)
  is_capitalized = tokens.text(at) != word
  is_link = word is "with" | "plus" | "including" or is_page_word(word)
  is_after_stop =
    is_page_word(tokens.word(at - 1)) and (tokens.is_number(at) or folios.is_short_label(word))
  not tokens.is_word(at) or is_capitalized or is_link or is_after_stop
}

// Drops the date from "1750, 96 pp.", and the 3 from "pp. 96, 3 plates".
fn without_other_numbers(tokens: Tokens, take items: List<Item>) -> List<Item> {
  var kept = items
  if kept.size > 1 and kept[0].may_be_year() and unit_before(tokens, kept[0]) is none {
    _ = kept.remove(0)
  }

  while kept.size > 1 and ends_with_something_else(tokens, kept) { _ = kept.pop() }
  kept
}

fn ends_with_something_else(tokens: Tokens, items: [Item]) -> Bool {
  item = items[items.size - 1]
  if find_leaf_word(tokens, item) is not none {
    // "Leaves" is the only label in "[4], 48 leaves in all", but not in "pp. 96, 2 leaves in all".
    return is_labeled(tokens, items[..items.size - 1]) and not ends_leaves(tokens, item)
  }

  next = tokens.word(item.end)
  if item.is_bracketed { return next is "plate" | "plates" | "folding" | "folded" }

  is_pages = next == "and" or are_ads(tokens, item) or may_follow_statement(tokens, item.end)
  item.first is none and not is_pages
}
