// Finds the statements among the notes.
part of pagination

// `ends` is the position after each one's last run.
type Found { statements: List<Statement> = [], ends: List<Int> = [], units: Set<Unit> = Set() }

// Reads each statement, and blanks out its numbers.
pub fn extract(edit tokens: Tokens, edit flags: List<Flag>) -> List<Statement> {
  var found = Found {}
  for at in 0..tokens.count() {
    if read_labeled(tokens, at) is some(items) { found.add(edit tokens, items, edit flags) }
  }

  var from = 0
  while find_unlabeled(tokens, from, found.units) is some(items) {
    found.add(edit tokens, items, edit flags)
    from = items[0].start + 1
  }

  for end in found.ends { check_rest(tokens, end, edit flags) }
  found.statements
}

// Flags a count in brackets that a statement stops short of, as the [3] of "pp. 96, [blank], [3]".
fn check_rest(tokens: Tokens, end: Int, edit flags: List<Flag>) {
  var opening: Int? = none
  for at in end..end + nearby {
    match tokens.word(at) {
      "" | "." | "\n" => break
      "[" | "(" => opening = at
      "]" | ")" => {
        first = opening.take() else break
        is_last = tokens.ends_sentence(at + 1) or tokens.word(at + 1) is "," | "["
        if is_last and is_count_in_brackets(tokens, first, at) {
          message = `This isn't counted. Write each run as in "pp. 96, [1 blank], [3]".`
          return flags.push(Flag { span: tokens.span(first, at + 1), message })
        }
      }
      "and" | "plus" => {}
      else => if tokens.is_word(at) and opening is none { break }
    }
  }
}

// It is in [3], [2+2] and [2 of 4].
fn is_count_in_brackets(tokens: Tokens, opening: Int, closing: Int) -> Bool {
  tokens.word(opening) == "["
    and tokens.is_number(closing - 1)
    and every at in opening + 1..closing {
      tokens.is_number(at) and not is_year(tokens.word(at)) or tokens.word(at) is "+" | "," | "of"
    }
}

fn Found.add(edit self, edit tokens: Tokens, items: [Item], edit flags: List<Flag>) {
  units = units_of(tokens, items)
  @units.extend(units)
  @statements.push(Statement.read(tokens, items, edit flags))
  @ends.push(end_with_label(tokens, items[items.size - 1]))
  for at, item in items { blank_out(edit tokens, item, units[at]) }
}

fn is_lone_count(tokens: Tokens, items: [Item]) -> Bool {
  items.size == 1 and items[0].first is none and has_leaves(tokens, items)
}

fn read_runs(tokens: Tokens, items: [Item], edit flags: List<Flag>) -> Pagination {
  units = units_of(tokens, items)
  var runs = List<Run>(), whole = tokens.span(items[0].start, items[0].end), lacking = 0
  for at, written in items {
    share = find_share(tokens, written, units[at])
    item = if share is some(found) { Item { ..written, last: found.total } } else { written }
    span = tokens.span(item.start, share?.end else item.end)
    whole = whole.through(span)
    check_label(tokens, item, edit flags)
    if item.to_run(units[at], span) is some(run) {
      runs.append(item.split(run))
      if share is not none { lacking += count_lacking(written, run, edit flags) }
    } else {
      what = if units[at] is :leaf { "Leaves" } else { "Pages" }
      message = "{what} run upward in one kind of numeral, from 1 to at most 999,999."
      flags.push(Flag { span, message })
    }
  }

  // In "ff. [52]", f. 12 is the twelfth leaf, as it is in "ff. [1-52]".
  if items.size == 1 and runs is [only] and only.unit is :leaf and only.numbering is :unnumbered {
    runs[0].numbering = :inferred(:arabic)
  }

  Pagination {
    ..Pagination.new(runs, whole, lacking),
    is_lone_count: is_lone_count(tokens, items),
    is_headed: follows_heading(tokens, items[0]),
  }
}

pub fn is_heading(word: Str) -> Bool { word is "pagination" | "pages" | "foliation" }

// Returns where the first run begins, if there's a heading such as "Pagination:" at `at`.
fn after_heading(tokens: Tokens, at: Int) -> Int? {
  if not is_heading(tokens.word(at)) or tokens.word(at + 1) != ":" { return none }
  has_label = is_page_word(tokens.word(at + 2)) or tokens.word(at + 2) is "ff." | "fols."
  if has_label { at + 3 } else { at + 2 }
}

fn follows_heading(tokens: Tokens, item: Item) -> Bool {
  any at in item.start - 3..item.start { after_heading(tokens, at) == item.start }
}

fn read_labeled(tokens: Tokens, at: Int) -> List<Item>? {
  items = read_items(tokens, try after_heading(tokens, at))
  if items.is_empty() {
    none
  } else {
    with_other_unit(tokens, without_other_numbers(tokens, items))
  }
}

// `stated` is what the statements so far have counted.
fn find_unlabeled(tokens: Tokens, from: Int, stated: Set<Unit>) -> List<Item>? {
  var at = from
  while at < tokens.count() {
    items = read_items(tokens, at)

    // If these aren't the statement, it may be within one of them, as in "1750 [104 pp.]".
    labeled = items.first_where(item => item.label_size > 0)
    at = labeled.map(item => item.start + 1) else (items.last()?.end else (at + 1))
    if not items.is_empty() {
      kept = with_other_unit(tokens, without_other_numbers(tokens, items))
      if is_statement(tokens, kept, stated) and not names_facsimiles(tokens, kept, stated) {
        return kept
      }
    }
  }

  none
}

fn is_statement(tokens: Tokens, items: [Item], stated: Set<Unit>) -> Bool {
  if has_leaves(tokens, items) {
    return states_leaves(tokens, items) and not names_places(tokens, items, stated.has(:leaf))
  }

  states_pages(tokens, items) and (not stated.has(:page) or restates_pages(tokens, items))
}

// It does in "ff. 3, 5 in facsimile" and "in facsimile: ff. 3, 5", but not in "ff. 52, 2 in
// facsimile".
fn names_facsimiles(tokens: Tokens, items: [Item], stated: Set<Unit>) -> Bool {
  first = items[0]
  if in_facsimile.is_heading(tokens, find_lead(tokens, first)) { return true }
  if not is_like_names(tokens, items) { return false }

  named = places.read_list(tokens, first.start - 1)
  last = named.last() else return false
  is_apart = tokens.word(last.end) is "," | "("
  in_facsimile.begin_at(tokens, if is_apart { last.end + 1 } else { last.end })
    and (not is_apart or first.starts_late() or last.unit() is some(unit) and stated.has(unit))
    and every at in 1..named.size { goes_on_upward(tokens, named[at - 1], named[at]) }
}

fn goes_on_upward(tokens: Tokens, earlier: places.Place, next: places.Place) -> Bool {
  (:numbered(_, before, _), :numbered(after, _, _)) =
    (earlier.target, next.target) else return false
  looks_like_page(tokens.word(next.start)) and before.value < after.value
}

// Once the pages are stated, "publisher's catalog, 16 pp." is a note.
fn restates_pages(tokens: Tokens, items: [Item]) -> Bool {
  if items.size > 1 and find_page_word(tokens, items[items.size - 1]) is not none { return true }
  lead = find_lead(tokens, items[0])
  begins_sentence = tokens.ends_sentence(lead)
    or leads_to_share(tokens, lead, items[items.size - 1])
    or is_format(tokens.word(if tokens.word(lead) == "," { lead - 1 } else { lead }))
  end = items[items.size - 1].end
  may_end = not is_like_names(tokens, items) or tokens.ends_sentence(end) or tokens.word(end) == ")"
  begins_sentence and may_end and not names_places(tokens, items, true)
}

// "ff. 3-6" and "ff. 3, 5" may be a statement or a note, but "ff. iv, 48" is a statement.
fn is_like_names(tokens: Tokens, items: [Item]) -> Bool {
  first = items[0]
  items.all(item => {
    unit_after(tokens, item) is none
      and (item.start == first.start or unit_before(tokens, item) is none)
      and item.is_count() == first.is_count()
      and is_digits(item.last) == is_digits(first.last)
  })
}

// Such runs are a note if they're only the start of one, or have two of the three signs of one.
fn names_places(tokens: Tokens, items: [Item], is_already_stated: Bool) -> Bool {
  if not is_like_names(tokens, items) { return false }
  (first, last) = (items[0], items[items.size - 1])

  if has_more_names(tokens, first, last) { return true }

  // As in "ff. 3; 5; 9 missing".
  if is_already_stated and places.read_list(tokens, first.start - 1).last() is some(named) {
    if places.goes_on_after_pause(tokens, named) and tokens.word(named.end + 1) != "[" {
      return true
    }
  }

  signs = [first.starts_late(), is_already_stated, has_words_of_note(tokens, first.start, last.end)]
  signs.count(is_seen => is_seen) >= 2
}

// Whether the numbers go on beyond the runs, as in "ff. 1—4", "ff. 12 & 13" and "ff. 3, 5, 9
// stained", but not in "ff. 52, 2 stained".
fn has_more_names(tokens: Tokens, first: Item, last: Item) -> Bool {
  named = places.read_list(tokens, first.start - 1)
  more = named.first_where(place => place.end > last.end) else return false
  if more.start < last.end { return true }
  if more.unit() is none
      or tokens.is_word(more.start) and not tokens.word(more.start)[0].is_digit() {
    return false
  }

  next = tokens.word(more.start).to_int() else return true
  tokens.word(last.end) != ","
    or last.last.to_int() is some(number)
      and next > number
      and wording.is_condition(tokens, more.end)
}

// It looks back as far as a full stop, since a loss reaches past a semicolon. What follows has to
// be said of these leaves, as "now gone" is and "lacking A1" isn't.
fn has_words_of_note(tokens: Tokens, start: Int, end: Int) -> Bool {
  for at in reverse start - nearby..start {
    if tokens.word(at) == "." and tokens.ends_sentence(at) { break }
    if is_said_of_leaves(tokens, at) { return true }
  }

  var at = end
  while tokens.word(at) is "," | ":" | "(" | "-" | "—" | "is" | "are" | "both" | "all" | "now"
      or tokens.word(at).ends_with("ly") {
    at += 1
  }

  if wording.end_of_loss(tokens, at) is some(after) { return not tokens.is_word(after) }
  wording.is_condition(tokens, at) or tokens.word(at) == "blank"
}

// "pp. 3-4" isn't a statement in "tear to pp. 3-4", "B2 (pp. 3-4)" or "pp. 3-4 torn".
fn states_pages(tokens: Tokens, items: [Item]) -> Bool {
  (start, last) = (items[0].start, items[items.size - 1])
  has_prefix = tokens.word(start - 1) is "pp" | "pages"
  has_suffix = find_page_word(tokens, last) is not none
  if not has_prefix and items.all(item => find_page_word(tokens, item) is none) { return false }

  before = if has_prefix { start - 2 } else { start - 1 }
  is_lacked = wording.lack_words.has(tokens.word(before))
  if items.size > 1 and items.any(item => item.is_count()) and not is_lacked { return true }

  lead = if tokens.word(before) == "(" { before - 1 } else { before }
  has_share = find_share(tokens, last, :page) is not none
  is_in_note = tokens.is_word(lead)
    and not is_format(tokens.word(lead))
    and not leads_to_share(tokens, lead, last)
  ends_with_ads = items.size > 1 and are_ads(tokens, last)
  next = end_with_label(tokens, last)
  may_go_on = not items[0].starts_late() and not is_within_note(tokens, items)

  // No note is written as "viii, 96 pp." or "102 (of 104) pp." is.
  is_evident = has_suffix and items.size > 1 or has_share and not goes_on_as_note(tokens, last)
  not is_in_note
    and (ends_with_ads
      or may_follow_statement(tokens, next)
      or may_go_on and (is_evident or adds_pictures(tokens, next) or lacks_leaves(tokens, next)))
}

// It does in "and 3 plates", but not in "and 3 plates foxed", which may be said of the pages too.
fn adds_pictures(tokens: Tokens, link: Int) -> Bool {
  var has_picture = false
  for at in link + 1..link + nearby {
    word = tokens.word(at)
    if tokens.ends_sentence(at) or word == "," and has_picture { break }
    is_harm = wording.is_condition(tokens, at) or word is "inserted" | "tipped" | "added"
    if is_harm { return false }
    has_picture = has_picture or wording.topic_at(tokens, at) is some(:picture(_))
  }

  tokens.word(link) == "and" and has_picture
}

// It does in "lacking G4" and "lacking the last", but not in "lacking a corner".
fn lacks_leaves(tokens: Tokens, at: Int) -> Bool {
  wording.lack_words.has(tokens.word(at))
    and tokens.is_word(at + 1)
    and not wording.is_preposition(tokens.word(at + 1))
    and tokens.word(at + 1) is not "and" | "as" | "but" | "or" | "entirely"
    and not tells_of_harm(tokens, at + 1)
}

fn is_format(word: Str) -> Bool { formula.formats.has(word) or word is "fol." | "fo." }

// The full stop of "96 p." isn't a token, so only a capital shows that a new sentence begins.
fn may_follow_statement(tokens: Tokens, at: Int) -> Bool {
  word = tokens.word(at)
  is_capitalized = tokens.text(at) != word
  is_link = word is "with" | "plus" | "including" or is_page_word(word)
  is_after_stop =
    is_page_word(tokens.word(at - 1)) and (tokens.is_number(at) or folios.is_short_label(word))
  not tokens.is_word(at) or is_capitalized or is_link or is_after_stop
}

// Drops the date from "1750, 96 pp.", and the 3 from "pp. 96, 3 plates".
fn without_other_numbers(tokens: Tokens, take items: List<Item>) -> List<Item> {
  var kept = items
  if kept.size > 1 and kept[0].may_be_year() and unit_before(tokens, kept[0]) is none {
    _ = kept.remove(0)
  }

  while kept.size > 1 and ends_with_something_else(tokens, kept) { _ = kept.pop() }
  kept
}

fn ends_with_something_else(tokens: Tokens, items: [Item]) -> Bool {
  item = items[items.size - 1]
  if find_leaf_word(tokens, item) is not none {
    // "Leaves" is the only label in "[4], 48 leaves in all", but not in "pp. 96, 2 leaves in all".
    return is_labeled(tokens, items[..items.size - 1]) and not ends_leaves(tokens, item)
  }

  if has_leaves(tokens, items.last_items(nearby)) {
    if is_pages_in_parentheses(tokens, item) { return true }
    if find_share(tokens, item, :leaf) is not none { return false }
  }

  next = tokens.word(item.end)
  may_be_count = item.is_bracketed or next == "(" or tokens.word(item.start - 1) == "plus"
  is_link = next is "plus" | "with"
  if may_be_count and not is_link and counts.leads_to_pictures(tokens, item.end - 1) { return true }

  // A share may be of anything, as in "pp. 104, 1 (of 2) volumes".
  if find_share(tokens, item, :page) is some(share) and find_page_word(tokens, item) is none {
    return not may_follow_pages(tokens, share.after)
  }

  if item.is_bracketed { return next is "plate" | "plates" | "folding" | "folded" }

  is_pages = find_page_word(tokens, item) is not none
    or are_ads(tokens, item)
    or may_follow_pages(tokens, item.end)
  item.first is none and not is_pages
}

fn may_follow_pages(tokens: Tokens, at: Int) -> Bool {
  tokens.word(at) == "and" or lacks_leaves(tokens, at) or may_follow_statement(tokens, at)
}
