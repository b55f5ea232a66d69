// Lists with only names between them, as in "title (A1), dedication (A2) and colophon (G4)", are a
// series, and what's said of a series is said of them all.
part of notes

// One list in a series. It ends at `end`, and its name and separator begin at `start`.
type Member { places: List<Place>, start: Int, end: Int, has_separator: Bool, has_and: Bool }

fn Reader.read_lists(edit self, lists: [PlaceList]) {
  var series = List<Member>(), previous_end = 0
  for list in lists {
    if list.explains is not none { continue }
    member = @member_of(list.places, previous_end)
    if series.last() is some(last) and not @goes_on_to(last, member) {
      @read_series(replace(edit series, []))
    }

    previous_end = member.end
    series.push(member)
  }

  if not series.is_empty() { @read_series(series) }
}

// Its start reaches back over one comma, and over names with no leaf, but not past `floor`.
fn Reader.member_of(self, places: [Place], floor: Int) -> Member {
  first = places[0].start
  var start = wording.start_of_name(@tokens, first, floor)
  var has_separator = false, has_and = false, has_comma = false
  while start > floor {
    word = @tokens.word(start - 1)
    if word is "and" | "or" | "&" {
      has_and = true
    } else if word != "," {
      break
    } else if start != first and @tokens.word(start) != "and" {
      if has_comma { break }
      has_comma = true
    }

    has_separator = true
    start = wording.start_of_name(@tokens, start - 1, floor)
  }

  var end = @tokens.after_parenthesis(end_of_list(@tokens, places))
  if @tokens.word(end) == "as" and @tokens.word(end + 1) == "usual" { end += 2 }
  Member { places, start, end, has_separator, has_and }
}

// "And" comes before a series' last member, so one ends at A2 in "A1 and title (A2), B2 torn".
fn Reader.goes_on_to(self, last: Member, next: Member) -> Bool {
  is_closed = last.has_and and @tokens.word(last.end) == "," and not next.has_and
  last.places[0].side is none and next.start == last.end and next.has_separator and not is_closed
}

fn Reader.read_series(edit self, series: [Member]) {
  (first, last) = (series[0], series[series.size - 1])
  is_led = @follows_lack_word(first) or @lack_ends.has(first.start) and first.has_separator
  is_lost = is_led and not @has_words_after(last) or @is_lost_afterward(series)

  name = if first.places[0].side_word is some(side) {
    wording.start_of_name(@tokens, side, @phrases.lead_start(side))
  } else {
    first.start
  }

  is_present = presence.is_said(@tokens, name, end_of_list(@tokens, last.places), @spared)

  // "Title (A1), G4 present" may say nothing of A1.
  is_shared = not is_led and @tokens.has_any(last.start, last.end, ["and", "&"])
  for at, member in series {
    is_there = is_present and (is_shared or at == series.size - 1)
    @read_list(member.places, is_lost, is_there or @spared.has(member.end - 1))
  }
}

fn Reader.follows_lack_word(self, member: Member) -> Bool {
  at = if @tokens.word(member.start - 1) == ":" { member.start - 2 } else { member.start - 1 }
  lack_words.has(@tokens.word(at))
    and is_affirmed(@tokens, at)
    and not hedges_loss(@tokens.word(at - 1))
    and @tokens.word(member.start) is not "," | "and" | "&"
}

// Whether a series may end in a note of its own, as in "lacks A1, title (A2) and frontispiece
// foxed".
fn Reader.has_words_after(self, last: Member) -> Bool {
  next = @tokens.word(last.end)
  if next == "in" {
    return @tokens.word(last.end + 1) is not "this" | "facsimile"
  }

  if next != "and" { return is_prose(@tokens, last.end) or next == "with" }

  var at = last.end + 1
  while @tokens.is_word(at) and not wording.is_state(@tokens, at) { at += 1 }
  @tokens.is_word(at)
}

// Whether it's like "title (A1) and colophon (G4) missing", and not "tear to A1 and title (A2)
// missing" or "title (A1), G4 missing".
fn Reader.is_lost_afterward(self, series: [Member]) -> Bool {
  (first, last) = (series[0], series[series.size - 1])
  before_name = wording.start_of_name(@tokens, first.places[0].start, first.start) - 1
  is_plain = @tokens.ends_sentence(before_name) or @tokens.word(before_name) is "," | ":"
  is_list = series.size == 1 or @tokens.has_any(last.start, last.end, ["and", "&"])
  is_plain and is_list and lack_word_after(@tokens, end_of_list(@tokens, last.places)) is not none
}
