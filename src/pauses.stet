// Places that have no label of their own after a semicolon, a line break or "plus", as in "pp.
// 19-20; 41-42". Each begins a new list, since it may begin a new note.
part of places

fn read_after_pause(tokens: Tokens, start: Int, latest: Place?) -> Place? {
  earlier = try latest
  if after_pause(tokens, tokens.after_parenthesis(earlier.end)) != start { return none }
  if is_count_or_size(tokens, start) or pagination.is_year(tokens.word(start)) { return none }

  (target, end) = try match earlier.target {
    :leaves(_, last) if tokens.word(start).size <= 2 or not tokens.is_number(start) =>
      read_leaves(tokens, start, implied_by(tokens, last, earlier.start))
    :numbered(_, last, _) if last.unit is :leaf => {
      _ = try read_bare_folio(tokens, start, last.numerals is :roman)
      read_folios(tokens, start, start)
    }
    :numbered(..) => read_pages(tokens, start)
    :groups(..) => read_groups(tokens, start)
    else => none
  }

  span = tokens.span(start, end)
  place = Place { target, side: none, side_word: none, is_verso: false, span, start, end }
  if is_only_a_place(tokens, place, earlier) { place } else { none }
}

pub fn goes_on_after_pause(tokens: Tokens, last: Place) -> Bool {
  after_pause(tokens, last.end) is some(next) and read_after_pause(tokens, next, last) is not none
}

// Returns where the next item of a list would begin, if there's a pause here.
fn after_pause(tokens: Tokens, at: Int) -> Int? {
  if tokens.word(at) is not ";" | "\n" | "plus" { return none }
  next = if tokens.word(at) == ";" and tokens.word(at + 1) == "\n" { at + 2 } else { at + 1 }
  if tokens.word(next) is "and" | "also" { next + 1 } else { next }
}

const words_after_bare_place = ["as", "also", "too", "entirely", "in", "supplied", "was", "were"]

// It isn't in "2 vols", "3/4 calf" or "2 missing", which may be a count.
fn is_only_a_place(tokens: Tokens, place: Place, earlier: Place) -> Bool {
  if tokens.joins_leaves(place.end) or is_initial(tokens, place, earlier) { return false }
  if numbers_a_line(tokens, place.end) { return false }

  next = tokens.word(place.end)
  if tokens.ends_sentence(place.end) or next is "," | "&" | "and" | "plus" | ")" { return true }

  is_known = words_after_place.has(next)
    or words_after_bare_place.has(next)
    or wording.end_of_loss(tokens, place.end) is not none
  is_higher = place.target is :numbered(first, _, _)
    and earlier.target is :numbered(_, last, _)
    and first.value > last.value
  may_be_count = tokens.is_number(place.start)
    and place.ends() is none
    and (not is_higher or earlier.side is not none)
  (is_known or next == "(") and not may_be_count
}

// It is in "c. 1750" and "J. Smith", unless a letter is due, as it is after "gatherings B;".
fn is_initial(tokens: Tokens, place: Place, earlier: Place) -> Bool {
  label = tokens.word(earlier.start)
  is_due = place.target is :groups(..)
    and (label.ends_with("s") or not is_group_word(label))
    and not tokens.is_number(place.end + 1)
  is_letter = place.end == place.start + 1 and not tokens.is_number(place.start)
  is_letter and tokens.word(place.end) == "." and tokens.is_word(place.end + 1) and not is_due
}

// Whether this is the mark after the number in a line such as "2. G4" or "2) G4".
pub fn numbers_a_line(tokens: Tokens, mark: Int) -> Bool {
  is_first = tokens.word(mark - 2) == "\n" and tokens.is_number(mark - 1)
  is_first and tokens.word(mark) is "." | ")" and tokens.is_word(mark + 1)
}
