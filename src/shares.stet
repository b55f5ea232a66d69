// "51 (of 52) leaves" and "51 leaves (of 52)" state 52, and count one as missing. "102 (of 104)
// pp." counts one too.
part of pagination

// It's made of the tokens from `start` up to `end`. Its parenthesis may go on to a note, as in "(of
// 52, lacking A1)", and ends before `after`.
type StatedShare { total: Text, start: Int, end: Int, after: Int }

fn find_share(tokens: Tokens, item: Item, unit: Unit) -> StatedShare? {
  if read_share(tokens, item.end, unit) is some(share) { return share }
  after_label = match unit {
    :leaf => after_leaf_word(tokens, try find_leaf_word(tokens, item))
    :page => 1 + try find_page_word(tokens, item)
  }

  read_share(tokens, after_label, unit)
}

// It does in "with 102 (of 104) pp.", though "with 16 pp." is a note.
fn leads_to_share(tokens: Tokens, lead: Int, last: Item) -> Bool {
  tokens.word(lead) is "with" | "only" and find_share(tokens, last, :page) is not none
}

// Returns the position of the label in "104 pp." or "102 (of 104) pp.".
fn find_page_word(tokens: Tokens, item: Item) -> Int? {
  at = read_share(tokens, item.end, :page)?.after else item.end
  if is_page_word(tokens.word(at)) { at } else { none }
}

fn read_share(tokens: Tokens, start: Int, unit: Unit) -> StatedShare? {
  is_opened = tokens.word(start) is "(" | "["
  var at = if is_opened { start + 1 } else { start }
  if tokens.word(at) == "out" { at += 1 }
  if tokens.word(at) is not "of" | "ex" { return none }
  (number, next) = if is_in_brackets(tokens, at + 2) { (at + 2, at + 4) } else { (at + 1, at + 2) }
  total = tokens.word(number)
  if not looks_like_page(total) { return none }

  // "2 leaves of 1550", "2 leaves of 40 lines" and an edition's "1 of 500" aren't shares.
  has_label = if unit is :leaf {
    is_leaf_word(tokens.word(next))
  } else {
    is_page_word(tokens.word(next))
  }

  if not is_opened {
    is_edition = unit is :page and tokens.word(start - 1) == "1"
    is_other = is_year(total) or (tokens.is_word(next) or is_edition) and not has_label
    return if is_other { none } else { StatedShare { total, start, end: next, after: next } }
  }

  if tokens.word(next) is ")" | "]" {
    return StatedShare { total, start, end: next + 1, after: next + 1 }
  }

  is_other = counts.leads_to_noun(tokens, number) or other_things.has(tokens.word(next))
  end = if tokens.word(next) == "," or has_label { next + 1 } else { next }
  if is_other and not has_label {
    none
  } else {
    StatedShare { total, start, end, after: max(tokens.after_parenthesis(start), end) }
  }
}

// Returns how many leaves of the whole run aren't among those that are there.
fn count_lacking(there: Item, whole: Run, edit flags: List<Flag>) -> Size {
  if there.to_run(whole.unit, whole.span) is some(run) and run.last <= whole.last {
    short = whole.last - run.last
    if whole.unit is :leaf { return short }
    if short % 2 == 1 {
      message = "This lacks {short.with_noun("page", "pages")}, but a leaf has two."
      flags.push(Flag { span: whole.span, message })
    }

    return short / 2
  }

  message = match whole.unit {
    :leaf => `Count the leaves that are there and then all of them, as in "51 (of 52) leaves".`
    :page => `Count the pages that are there and then all of them, as in "102 (of 104) pp."`
  }

  flags.push(Flag { span: whole.span, message })
  0
}
