// "51 (of 52) leaves" and "51 leaves (of 52)" state 52, and count one as missing.
part of pagination

// It's made of the tokens from `start` up to `end`. Its parenthesis may go on to a note, as in "(of
// 52, lacking A1)", and ends before `after`.
type Share { total: Text, start: Int, end: Int, after: Int }

fn find_share(tokens: Tokens, item: Item) -> Share? {
  read_share(tokens, item.end)
    else read_share(tokens, after_leaf_word(tokens, try find_leaf_word(tokens, item)))
}

fn read_share(tokens: Tokens, start: Int) -> Share? {
  is_opened = tokens.word(start) is "(" | "["
  var at = if is_opened { start + 1 } else { start }
  if tokens.word(at) == "out" { at += 1 }
  if tokens.word(at) != "of" { return none }
  (number, next) = if is_in_brackets(tokens, at + 2) { (at + 2, at + 4) } else { (at + 1, at + 2) }
  total = tokens.word(number)
  if not looks_like_page(total) { return none }

  // "2 leaves of 1550" and "2 leaves of 40 lines" aren't shares.
  if not is_opened {
    is_other = is_year(total) or tokens.is_word(next) and not is_leaf_word(tokens.word(next))
    return if is_other { none } else { Share { total, start, end: next, after: next } }
  }

  if tokens.word(next) is ")" | "]" {
    return Share { total, start, end: next + 1, after: next + 1 }
  }

  is_other =
    wording.counts_leaves_or_pictures(tokens, number) and not is_leaf_word(tokens.word(next))
  end = if tokens.word(next) == "," or is_leaf_word(tokens.word(next)) { next + 1 } else { next }
  if is_other {
    none
  } else {
    Share { total, start, end, after: max(tokens.after_parenthesis(start), end) }
  }
}

// Returns how many leaves of the whole run aren't among those that are there.
fn count_lacking(there: Item, whole: Run, edit flags: List<Flag>) -> Size {
  if there.to_run(:leaf, whole.span) is some(run) and run.last <= whole.last {
    return whole.last - run.last
  }

  message = `Count the leaves that are there and then all of them, as in "51 (of 52) leaves".`
  flags.push(Flag { span: whole.span, message })
  0
}
