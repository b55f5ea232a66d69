// Leaves that are named by their numbers, as in "f. 12v", "ff. 3-6" and "fols. 3, 5 and 9".
part of places

// One number and its side, which end before `end`. It has no `digits` if no book could have it.
type Folio { digits: Text?, is_verso: Bool, is_opened: Bool, is_closed: Bool, end: Int }

// Returns where the number begins, if a leaf's name does at `start`. In "lacks 2 leaves 12-13", the
// name is only the number, since the label is the noun of a count.
pub fn find_folio(tokens: Tokens, start: Int) -> Int? {
  if folios.is_short_label(tokens.word(start)) { return start + 1 }
  if tokens.word(start) is "folio" | "folios" { return folios.find_number(tokens, start) }
  label = if tokens.word(start) is "leaf" | "leaves" { start } else { start - 1 }
  if tokens.word(label) is not "leaf" | "leaves" { return none }
  if folios.follows_count(tokens, label) == (label == start) { return none }
  folios.find_number(tokens, label)
}

fn read_folio(tokens: Tokens, start: Int) -> Folio? {
  is_opened = tokens.word(start) is "[" | "("
  head = if is_opened { start + 1 } else { start }
  written = folios.split_side(tokens.text(head))
  if written is none and not folios.is_odd_number(tokens, head) { return none }

  is_closed = is_opened and tokens.word(head + 1) is "]" | ")"
  side = if is_closed { head + 2 } else { head + 1 }
  has_side = tokens.text(side) is "r" | "v" | "^r" | "^v"
  var end = if has_side { side + 1 } else { side }

  // The v of "f. 12r-v" is no number.
  is_both = tokens.word(end - 1).ends_with("r")
    and tokens.word(end) is "-" | "/"
    and tokens.word(end + 1) == "v"
  if is_both { end += 2 }
  is_verso = written?.1 == true or has_side and tokens.text(side).ends_with("v")
  Folio { digits: written?.0, is_verso, is_opened, is_closed, end }
}

// The name begins at `start`, and its number at `head`. Brackets mean what they do for pages.
fn read_folios(tokens: Tokens, start: Int, head: Int) -> (Target, Int)? {
  near = try read_folio(tokens, head)
  far = read_far_folio(tokens, start, near) else near
  is_enclosed = near.is_opened and not near.is_closed
  end = if is_enclosed and tokens.word(far.end) == "]" { far.end + 1 } else { far.end }

  (some(from), some(to)) = (near.digits, far.digits) else return (:impossible, end)
  first = pagination.parse_number(from) else return (:impossible, end)
  last = pagination.parse_far_end(from, to) else return (:impossible, end)
  is_bracketed = is_enclosed or near.is_closed and far.is_closed
  (:numbered(Number { ..first, unit: :leaf }, Number { ..last, unit: :leaf }, is_bracketed), end)
}

// It may have a label of its own, as in "f. 12 to f. 14".
fn read_far_folio(tokens: Tokens, start: Int, near: Folio) -> Folio? {
  at = try start_of_far_end(tokens, near.end)
  if find_folio(tokens, at) is some(head) {
    far = try read_folio(tokens, head)
    return if parts_two_notes(tokens, start, near.end, far.end) { none } else { far }
  }

  if is_close_hyphen(tokens, near.end) and not names_signed_leaf(tokens, at) {
    return read_folio(tokens, at)
  }

  is_roman = near.digits is some(digits) and not is_digits(digits)
  read_bare_folio(tokens, at, is_roman)
}

// Reads the next in a list, as the 5 is in "ff. 3 and 5".
fn read_next_folios(tokens: Tokens, at: Int, last: Number) -> (Target, Int)? {
  next = try read_bare_folio(tokens, at, last.numerals is :roman)
  is_listed = tokens.word(at - 1) is "," | "and" | "&"
    or tokens.joins_leaves(at - 1)
    or may_end_place(tokens, next.end)
  if is_listed { read_folios(tokens, at, at) } else { none }
}

// A number with no label isn't a leaf if it's a count or a size. Nor is the letter of "i.e.",
// "c. 1750" or "I think".
fn read_bare_folio(tokens: Tokens, at: Int, is_after_roman: Bool) -> Folio? {
  if tokens.word(at) == "(" or names_signed_leaf(tokens, at) { return none }
  folio = try read_folio(tokens, at)
  digits = try folio.digits
  is_shortened = tokens.word(folio.end) == "."
    and (tokens.touches(folio.end + 1) and tokens.is_word(folio.end + 1)
      or digits == "c" and tokens.is_number(folio.end + 1))
  is_letter = digits.size == 1
    and not is_digits(digits)
    and (is_shortened or not is_after_roman and not may_end_place(tokens, folio.end))
  is_count = not tokens.joins_leaves(at - 1) and is_count_or_size(tokens, folio.end - 1)
  if is_letter or is_count { none } else { folio }
}

// Whether the name that begins here is of the back of a leaf, as f. 12v is.
fn is_folio_verso(tokens: Tokens, start: Int) -> Bool {
  read_folio(tokens, find_folio(tokens, start) else start)?.is_verso == true
}
