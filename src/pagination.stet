// The stated pages or leaves, such as "pp. [8], viii, 96" or "ff. [4], 48", and the number that
// they give each page.
part shares, stated_leaves, statements, totals

import ./counts
import ./flag { Flag, Span }
import ./folios
import ./formula
import ./tokens { Tokens, is_digits }
import ./in_facsimile
import ./places
import ./roman
import ./wording

pub type PageNumber = Int where 1 <= it <= 999_999

pub type Numerals = arabic | roman

// What a run counts.
pub type Unit = page | leaf

// A number as it's printed on a page or a leaf.
pub data Number { value: PageNumber, numerals: Numerals, unit: Unit = :page }

Number is Shown {
  fn text(self) -> Text {
    match @numerals {
      :arabic => "{@value}"
      :roman => roman.format(@value)
    }
  }
}

// `inferred` pages have numbers that aren't printed, as in [1-2]. The side that's `left_over` isn't
// stated at all. It completes a leaf, after an odd number of pages and before a run of leaves.
pub type Numbering = unnumbered | printed(Numerals) | inferred(Numerals) | left_over

// Pages or leaves that follow one another. Unnumbered ones are counted from 1.
pub data Run { unit: Unit, numbering: Numbering, first: PageNumber, last: PageNumber, span: Span }
  where first <= last

pub spec fn pages_for(unit: Unit, count: Int) -> Int {
  if unit is :leaf { 2 * count } else { count }
}

spec fn pages_in_run(run: Run) -> Int { pages_for(run.unit, run.last - run.first + 1) }

pub spec fn pages_in(runs: [Run]) -> Int { runs.sum(run => pages_in_run(run)) }

pub fn Run.page_count(self) -> Int {
  count = @last - @first + 1
  if @unit is :leaf { 2 * count } else { count }
}

pub spec fn stated_pages_in(runs: [Run]) -> Int {
  runs.sum(run => if run.numbering is :left_over { 0 } else { pages_in_run(run) })
}

// Whether each run of leaves begins at the front of a leaf.
pub spec fn keeps_leaves_whole(runs: [Run]) -> Bool {
  every at, run in runs {
    if run.unit is :leaf { pages_in(runs[..at]) % 2 == 0 }
  }
}

pub type Pagination {
  pub readonly runs: List<Run>,
  pub span: Span,
  // How many of its leaves it counts as missing, as "51 (of 52) leaves" counts one.
  pub lacking: Size,
  is_lone_count: Bool = false,
  // Whether it follows "Pagination:" or "Foliation:".
  is_headed: Bool = false,
}
  claim keeps_leaves_whole(@runs)

pub fn Pagination.new(written: [Run], span: Span, lacking: Size) -> Pagination {
  // Only sides that are left over are added, and none if no leaf would be split.
  claim result.runs.filter(run => run.numbering is not :left_over)
    == written.filter(run => run.numbering is not :left_over)
  claim if keeps_leaves_whole(written) { result.runs == written }

  var runs = List<Run>(), is_odd = false
  for at, run in written {
    invariant is_odd == (pages_in(runs) % 2 == 1)
    invariant if keeps_leaves_whole(written) { runs == written[..at] }

    if is_odd and run.unit is :leaf {
      runs.push(Run { unit: :page, numbering: :left_over, first: 1, last: 1, span: run.span })
    }

    is_odd = run.unit is :page and is_odd != (run.page_count() % 2 == 1)
    runs.push(run)
  }

  Pagination { runs, span, lacking }
}

pub fn Pagination.has_only_leaves(self) -> Bool {
  not @runs.is_empty() and @runs.all(run => run.unit is :leaf)
}

pub fn Pagination.page_count(self) -> Int {
  claim result == stated_pages_in(@runs)

  @runs.sum(run => if run.numbering is :left_over { 0 } else { run.page_count() })
}

// How many pages come before the page or leaf that has this number in this run. So the runs' pages
// have the positions from 0 up, in order, with none skipped or shared.
pub spec fn position_in(runs: [Run], run: Int, number: Int) -> Int {
  pages_in(runs[..run.clamp(0, runs.size)])
    + pages_for(runs.get(run)?.unit else :page, number - (runs.get(run)?.first else 0))
}

// A page or a leaf that has no number is called by its place in its run, as [3] is. A leaf's sides
// are 12r and 12v, or "x r" and "x v", since xv is 15.
pub fn Run.label(self, number: PageNumber, is_verso: Bool = false) -> Text {
  name = match @numbering {
    :unnumbered => "[{number}]"
    :printed(numerals) => "{Number { value: number, numerals }}"
    :inferred(numerals) => "[{Number { value: number, numerals }}]"
    :left_over => "?"
  }

  if @unit is :page { return name }
  space = if @numbering == :printed(:roman) { " " } else { "" }
  name + space + if is_verso { "v" } else { "r" }
}

// What to call the page that has this many of the run's pages before it.
fn Run.label_at(self, step: Size) -> Text {
  if @unit is :leaf { @label(@first + step / 2, step % 2 == 1) } else { @label(@first + step) }
}

// Whether the labels, as far as they go, are those of the runs' pages in order.
pub spec fn are_dealt_out(labels: [Text], runs: [Run]) -> Bool {
  every at, run in runs {
    every number in run.first..=run.last {
      position = position_in(runs, at, number)
      (if 0 <= position < labels.size { labels[position] == run.label(number) })
        and if run.unit is :leaf and 0 <= position + 1 < labels.size {
          labels[position + 1] == run.label(number, true)
        }
    }
  }
}

// Returns what to call each of the first `count` pages, or as many as are stated.
pub fn Pagination.labels(self, count: Size) -> List<Text> {
  claim result.size == min(count, pages_in(@runs))
  claim are_dealt_out(result, @runs)

  var labels = List<Text>()
  for run in @runs {
    shown = min(run.page_count(), count - labels.size)
    labels.append(List.filled_by(shown, step => run.label_at(step)))
  }

  labels
}

// Whether the run has a page or a leaf with this number. In brackets, it's the label of one on
// which no number is printed.
pub fn Run.has(self, number: Number, is_bracketed: Bool) -> Bool {
  is_alike = match @numbering {
    :unnumbered => is_bracketed and number.numerals is :arabic
    :printed(numerals) => not is_bracketed and number.numerals == numerals
    :inferred(numerals) => number.numerals == numerals
    :left_over => false
  }

  is_alike and @unit == number.unit and @first <= number.value <= @last
}

pub spec fn first_position(runs: [Run], number: Number, is_bracketed: Bool) -> Int? {
  run = try runs.find_where(run => run.has(number, is_bracketed))
  position_in(runs, run, number.value)
}

// Returns how many pages come before the first page or leaf that has this number.
pub fn Pagination.position_of(self, number: Number, is_bracketed: Bool = false) -> Size? {
  claim result == first_position(@runs, number, is_bracketed)
  claim if number.unit is :leaf and result is some(position) { position % 2 == 0 }

  run = try @runs.find_where(run => run.has(number, is_bracketed))
  steps = number.value - @runs[run].first
  @runs[..run].sum(earlier => earlier.page_count())
    + if number.unit is :leaf { 2 * steps } else { steps }
}

pub fn Pagination.repeats(self, number: Number, is_bracketed: Bool) -> Bool {
  @runs.find_where(run => run.has(number, is_bracketed))
    != @runs.find_last_where(run => run.has(number, is_bracketed))
}

pub fn is_page_word(word: Str) -> Bool { word is "p" | "pp" | "page" | "pages" }

pub fn looks_like_page(word: Str) -> Bool { is_digits(word) or roman.parse(word) is not none }

// No printed book is dated earlier than the first of these.
pub const earliest_year = 1450
const latest_year = 2100

pub fn is_year(word: Str) -> Bool {
  word.to_int() is some(number) and earliest_year <= number <= latest_year
}

pub fn parse_number(word: Str) -> Number? {
  if roman.parse(word) is some(value) {
    return Number { value: try PageNumber.of(value), numerals: :roman }
  }

  Number { value: try PageNumber.of(try word.to_int()), numerals: :arabic }
}

// A far end with fewer digits borrows the near end's leading ones, so 93-6 ends at 96.
pub fn parse_far_end(near: Str, far: Str) -> Number? {
  is_short = is_digits(near) and is_digits(far) and far.size < near.size
  parse_number(if is_short { near[..near.size - far.size] + far } else { far })
}

pub fn is_in_brackets(tokens: Tokens, page: Int) -> Bool {
  tokens.word(page - 1) == "[" and tokens.word(page + 1) == "]"
}

// A label that may name a leaf, as in [2, G4 blank], is left to be read as a note.
fn blank_out(edit tokens: Tokens, item: Item, unit: Unit) {
  blank_out_after(edit tokens, item, unit)
  if folios.is_short_label(tokens.word(item.start - 1)) {
    tokens.blank_out(item.start - 1, item.start)
  }

  if may_name_leaf(tokens, item) {
    tokens.blank_out(item.start, item.end - item.label_size - 1)
    tokens.blank_out(item.end - 1, item.end)
  } else {
    tokens.blank_out(item.start, item.end)
  }
}

fn may_name_leaf(tokens: Tokens, item: Item) -> Bool {
  any at in item.end - item.label_size - 1..item.end - 1 {
    tokens.leaf_text(at).bytes.any(byte => byte.is_digit()) or places.is_group_word(tokens.word(at))
  }
}

fn check_label(tokens: Tokens, item: Item, edit flags: List<Flag>) {
  has_loss = any at in item.start..item.end { wording.end_of_loss(tokens, at) is not none }
  if has_loss and not may_name_leaf(tokens, item) {
    message = `Say which leaf is missing, as in "lacks the blank G4".`
    flags.push(Flag { span: tokens.span(item.start, item.end), message })
  }
}

// A run as it's written, in the tokens from `start` up to `end`. Its label is the tokens before its
// last, such as "ads" in [2 ads].
type Item {
  first: Text?,
  last: Text,
  is_bracketed: Bool,
  // Whether one end has brackets of its own, as in [1]-104 or 1-[104].
  hides_first: Bool = false,
  hides_last: Bool = false,
  label_size: Int = 0,
  start: Int,
  end: Int,
}

fn Item.is_count(self) -> Bool { @is_bracketed and @first is none }

// Returns the position of the first token of its label.
fn Item.start_of_label(self) -> Int { @end - @label_size - 1 }

fn Item.starts_late(self) -> Bool { @first is some(number) and number is not "1" | "i" }

fn Item.may_be_year(self) -> Bool { @first is none and is_year(@last) }

// In [1 blank, 2 ads], the first item ends with the comma.
fn Item.leaves_bracket_open(self, tokens: Tokens) -> Bool { tokens.word(@end - 1) is "," | ";" }

fn Item.to_run(self, unit: Unit, span: Span) -> Run? {
  last = try parse_far_end(@first else "", @last)
  first = if @first is some(word) { try parse_number(word) } else { Number { ..last, value: 1 } }
  if first.numerals != last.numerals or first.value > last.value { return none }

  numbering: Numbering = if @is_count() {
    :unnumbered
  } else if @is_bracketed {
    :inferred(last.numerals)
  } else {
    :printed(last.numerals)
  }

  Run { unit, numbering, first: first.value, last: last.value, span }
}

// An end whose number isn't printed is a run by itself.
fn Item.split(self, run: Run) -> List<Run> {
  :printed(numerals) = run.numbering else return [run]
  hidden = Run { ..run, numbering: :inferred(numerals) }
  if run.first == run.last {
    return [if @hides_first or @hides_last { hidden } else { run }]
  }

  first = if @hides_first { run.first + 1 } else { run.first }
  last = if @hides_last { run.last - 1 } else { run.last }
  var runs = List<Run>()
  if @hides_first { runs.push(Run { ..hidden, last: run.first }) }
  if first <= last { runs.push(Run { ..run, first, last }) }
  if @hides_last { runs.push(Run { ..hidden, first: run.last }) }
  runs
}

// "16 ads" is pages, as "16 (ads)" is, but "2 ads leaves" isn't.
fn are_ads(tokens: Tokens, item: Item) -> Bool {
  is_ad_word(tokens.word(item.end)) and tokens.word(item.end + 1) is not "leaf" | "leaves"
}

fn is_ad_word(word: Str) -> Bool { word is "ads" | "adverts" | "advertisements" }

fn read_items(tokens: Tokens, start: Int) -> List<Item> {
  var items = List<Item>(), at = start
  while read_item(tokens, at, items.last()) is some(item) {
    at = if item.leaves_bracket_open(tokens) { item.end } else { start_of_next(tokens, item) }
    items.push(item)
  }

  items
}

// Passes over "ads" or an aside in parentheses, and a comma, and over the "pp." of "92 pp., [2
// ads]" and "88 pp., 16 ads".
fn start_of_next(tokens: Tokens, item: Item) -> Int {
  if find_page_word(tokens, item) is not none {
    end = end_with_label(tokens, item)
    at = after_link(tokens, end, item)
    goes_on = read_item(tokens, at, item) is some(next)
      and not next.may_be_year()
      and if at > end {
        is_bare_count(tokens, next) or is_called_ads(tokens, next) or is_more_pages(tokens, next)
      } else {
        is_bare_count(tokens, next) and not leads_to_leaves(tokens, next.end)
      }

    return if goes_on { at } else { item.end }
  }

  if read_item(tokens, item.end, item) is not none { return item.end }
  is_before_more = are_ads(tokens, item) and not item.is_bracketed
  end = if is_before_more {
    item.end + 1
  } else {
    read_share(tokens, item.end, :page)?.after else tokens.after_parenthesis(item.end)
  }

  after_link(tokens, end, item)
}

// Passes over a comma and a plus. Notes list pages with "and", as in "pp. 3 and [1]", so that only
// adds a count to what can't be such a list.
fn after_link(tokens: Tokens, start: Int, item: Item) -> Int {
  at = after_comma(tokens, start)
  if tokens.word(at) is "plus" | "+" { return at + 1 }
  may_begin_list =
    is_page_word(tokens.word(item.start - 1)) and not folios.follows_count(tokens, item.start - 1)
  is_count = tokens.word(at) is "and" | "&"
    and not may_begin_list
    and read_item(tokens, at + 1, item) is some(next)
    and is_bare_count(tokens, next)
    and not next.may_be_year()
  if is_count { at + 1 } else { at }
}

// It is in "96 pp., 4 pp." and "96 pp. plus 4", but not in "96 pp., 4 pp. torn".
fn is_more_pages(tokens: Tokens, item: Item) -> Bool {
  has_label = is_page_word(tokens.word(item.end))
  next = if has_label { item.end + 1 } else { item.end }
  is_of_ads = tokens.word(next) == "of" and is_ad_word(tokens.word(next + 1))
  if tokens.word(item.start - 1) is "plus" | "+" {
    tokens.ends_sentence(next) or has_label and (is_of_ads or not tokens.is_word(next))
  } else {
    has_label and tokens.ends_sentence(next)
  }
}

fn is_bare_count(tokens: Tokens, item: Item) -> Bool {
  after = if is_page_word(tokens.word(item.end)) { item.end + 1 } else { item.end }
  item.is_count() and (not tokens.is_word(after) or tokens.word(after) is "and" | "plus")
}

// So the full stop ends a sentence in "104 pp. [4], 48 leaves".
fn leads_to_leaves(tokens: Tokens, start: Int) -> Bool {
  var at = start
  while looks_like_page(tokens.word(at)) or tokens.word(at) is "," | "-" | "[" | "]" { at += 1 }
  is_leaf_word(tokens.word(at)) and tokens.word(at + 1) is not "of" | "]"
}

fn is_called_ads(tokens: Tokens, item: Item) -> Bool {
  are_ads(tokens, item) or tokens.word(item.end) == "(" and is_ad_word(tokens.word(item.end + 1))
}

fn after_comma(tokens: Tokens, at: Int) -> Int {
  if tokens.word(at) is "," | "+" { at + 1 } else { at }
}

fn read_item(tokens: Tokens, start: Int, previous: Item?) -> Item? {
  is_within_bracket = previous is some(item) and item.leaves_bracket_open(tokens)
  var head = if tokens.word(start) is "[" | "(" { start + 1 } else { start }
  if head > start and previous is not none and tokens.word(head) is "+" | "plus" { head += 1 }
  if not looks_like_page(tokens.word(head)) { return none }
  if not is_within_bracket and read_hiding_range(tokens, start) is some(range) {
    return corrected(tokens, range)
  }

  is_range = tokens.word(head + 1) == "-" and looks_like_page(tokens.word(head + 2))
  tail = if is_range { head + 2 } else { head }
  first: Text? = if is_range { tokens.word(head) } else { none }
  plain = Item { first, last: tokens.word(tail), is_bracketed: false, start, end: tail + 1 }
  if head == start and not is_within_bracket { return corrected(tokens, plain) }

  is_of_leaves = tokens.word(start) != "(" and counts_leaves(tokens, tail)
  if counts_other_things(tokens, tail) and not is_of_leaves { return none }
  label_size = try size_of_label(tokens, tail)
  item = Item { ..plain, is_bracketed: true, label_size, end: tail + label_size + 2 }
  if is_range and label_size > 0 or is_aside(tokens, item) { none } else { item }
}

// Reads [1]-104, 1-[104] or [1]-[104], but not "[8] - 12 plates".
fn read_hiding_range(tokens: Tokens, start: Int) -> Item? {
  hides_first = is_in_brackets(tokens, start + 1)
  (head, dash) = if hides_first { (start + 1, start + 3) } else { (start, start + 1) }
  hides_last = is_in_brackets(tokens, dash + 2)
  (tail, end) = if hides_last { (dash + 2, dash + 4) } else { (dash + 1, dash + 2) }
  is_range = tokens.word(dash) == "-"
    and looks_like_page(tokens.word(head))
    and looks_like_page(tokens.word(tail))
    and (tokens.touches(dash) or may_follow_statement(tokens, end))
  if not is_range or not hides_first and not hides_last { return none }

  (first, last) = (tokens.word(head), tokens.word(tail))
  Item { first, last, is_bracketed: false, hides_first, hides_last, start, end }
}

fn corrected(tokens: Tokens, take item: Item) -> Item {
  at = find_correction(tokens, item.end) else return item
  Item { ..item, last: tokens.word(at), end: at + 2 }
}

// Returns how many tokens come between a number and its closing bracket, or the comma before the
// next number.
fn size_of_label(tokens: Tokens, number: Int) -> Int? {
  for at in number + 1..number + 16 {
    word = tokens.word(at)
    if word is "]" | ")" or word is "," | ";" and at > number + 1 and tokens.is_number(at + 1) {
      return at - number - 1
    }

    if tokens.is_number(at) or word is "" | "[" | "(" | "\n" { break }
  }

  none
}

// It does in [2 folding plates] and [4 pp. of plates], but not in [2 list of plates].
fn counts_other_things(tokens: Tokens, number: Int) -> Bool {
  var at = number + 1
  if is_page_word(tokens.word(at)) and tokens.word(at + 1) == "of" { at += 2 }
  while tokens.is_word(at) and not wording.is_preposition(tokens.word(at)) {
    if other_things.has(tokens.word(at)) { return true }
    at += 1
  }

  false
}

const other_things = [
  "leaf", "leaves", "ff", "ll", "plate", "plates", "map", "maps", "folding", "folded", "x", "cm",
  "mm", "inches", "lines", "vols", "volumes", "parts",
]

// Whether these parentheses only remark on the pages, as in "104 (1750)" and "104 (2 torn)".
fn is_aside(tokens: Tokens, item: Item) -> Bool {
  if tokens.word(item.start) != "(" { return false }
  label = tokens.word(after_comma(tokens, item.start_of_label()))
  is_listed = not looks_like_page(tokens.word(item.start - 1))
    and tokens.word(item.start - 1) is not "]" | ")"
    and not (is_page_word(tokens.word(item.start - 1)) and tokens.is_number(item.start - 2))
  is_of_pages = is_ad_word(label) or label is "errata" | "blank" | "index"
  item.may_be_year() or item.label_size > 0 and not is_listed and not is_of_pages
}

// Returns the position of a misnumbered last page's true number, as in "96 [i.e. 98]".
fn find_correction(tokens: Tokens, opening: Int) -> Int? {
  if tokens.word(opening) is not "[" | "(" { return none }
  var words = ""
  for at in opening + 1..opening + 7 {
    if tokens.word(at + 1) is "]" | ")" {
      is_correction = words is "ie" | "recte" | "really" | "=" and looks_like_page(tokens.word(at))
      return if is_correction { at } else { none }
    }

    if tokens.word(at) is not "." | "," { words.add(tokens.word(at)) }
  }

  none
}
