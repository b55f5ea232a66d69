// The ways to count pictures, and to say how many of them are missing.
part of notes

// No more tokens than this part some pictures from their count, or from a word for their condition.
const longest_phrase = 12

// Returns the 3 of "3 engraved folding plates", and of "3 (of 4) plates".
fn Reader.count_before(edit self, noun: Int) -> Count? {
  if @share_at(noun) is some(share) { return share.taken }
  if @unread_count(noun) is some(start) {
    if @least_count(start, noun) is some(count) { return count }
    @flags.push(Flag {
      span: @tokens.span(start, noun + 1),
      message: `Write the whole count in digits, just before its noun, as in "24 plates".`,
    })
  }

  at = try @find_count(noun)
  count = @number_at(at)
  if count is none {
    @flags.push(Flag { span: @tokens.span(at, at + 1), message: "This count is too large." })
  }

  count
}

fn Reader.find_count(self, noun: Int) -> Int? {
  if pagination.is_page_word(@tokens.word(noun)) { return none }
  for at in reverse noun - 8..noun {
    word = @tokens.word(at)
    if @phrases.in_names.has(at) or wording.is_verb_of_harm(word) { break }
    if at < noun - 6 and word != ")" and @tokens.word(at + 1) != ")" { break }
    if @links_to_unit(at, noun) and @tokens.word(at - 1) is "leaf" | "leaves" { continue }
    if word == ")" and @start_of_share(at - 1) is some(first) and @number_at(first) is not none {
      continue
    }

    if wording.is_cardinal(@tokens, at) { return at }

    is_adjective = @tokens.is_word(at)
      and not prepositions.has(word)
      and not including_words.has(word)
      and word is not "and" | "other" | "further" | "more"
    if not is_adjective and word is not "-" | "]" or lack_words.has(word) { break }
  }

  none
}

const units = ["leaf", "leaves", "ff", "p", "pp", "page", "pages", "sheet", "sheets"]

// Whether this joins a noun to what it's counted in, as in "12 leaves of plates", "4 pp. of plates"
// and "4 leaves (plates)".
fn Reader.links_to_unit(self, at: Int, noun: Int) -> Bool {
  is_link = @tokens.word(at) == "of" or @tokens.word(at) == "(" and @tokens.word(noun + 1) == ")"
  is_link and units.has(@tokens.word(at - 1))
}

// Returns where a count of plates or the like begins, if `find_count` misses some or all of it, as
// it does in "twenty-four plates", "12 large, folding plates", "xii leaves of plates" and "plates:
// 12".
fn Reader.unread_count(self, noun: Int) -> Int? {
  some(:picture(kind)) = topic_at(@tokens, noun) else return none
  if kind is :illustration { return none }
  if @find_count(noun) is some(at) and @start_of_split_count(at, noun) is some(start) {
    return start
  }

  if not @tokens.word(noun).ends_with("s") { return none }
  if @find_count(noun) is some(at) { return @start_of_longer_number(at) }
  is_of_condition = @tells_of_condition(noun, noun + 1)
  is_after = @tokens.word(noun + 1) == ":" and @number_at(noun + 2) is not none
  if is_after and not is_prose(@tokens, noun + 3) and not is_of_condition { return noun }

  for at in reverse noun - longest_phrase..noun {
    if @phrases.in_names.has(at) {
      return if @may_be_count(at, noun) and not is_of_condition { at } else { none }
    }

    (before, word) = (@tokens.word(at - 1), @tokens.word(at))
    if @number_at(at) is not none or large_number_words.has(word) or @is_roman_count(at) {
      return at
    }

    // As in "12 (3 folding) plates" and "12 black & white plates".
    opening = @phrases.partner(at)
    if opening < at
        and not @phrases.placed_nouns.has(opening + 1)
        and @count_of_sort(opening) is some(number) {
      return number
    }

    if word is "and" | "&" | "or" and @part_before(at, noun) is some(number) { return number }

    goes_on = if word is "and" | "," {
      (wording.is_participle(before) or before is "large" | "small" | "fine" | "plain" | "black")
        and not wording.is_condition(@tokens, at - 1)
    } else {
      closes_number = word == ")"
        and @tokens.word(at - 2) == "("
        and @tokens.is_number(at - 1)
        and not pagination.is_year(before)
      is_in_count =
        word is "-" | "]" or closes_number or units.has(word) or @links_to_unit(at, noun)
      is_in_count or @tokens.is_word(at) and not ends_adjectives(word)
    }

    if not goes_on { break }
  }

  none
}

// It is in "with XII plates", but not in "vol. II plates". I and C are too often something else.
fn Reader.is_roman_count(self, at: Int) -> Bool {
  (before, word) = (@tokens.word(at - 1), @tokens.word(at))
  leads_to_count = not @tokens.is_word(at - 1)
    or before is "and" | "plus"
    or prepositions.has(before)
    or including_words.has(before)
    or wording.verbs_of_having.has(before)
  leads_to_count and roman.parse(word) is not none and word is not "i" | "c"
}

// "3 other plates foxed" needs no question, since it only says that there are at least 3.
fn Reader.least_count(self, number: Int, noun: Int) -> Count? {
  is_whole_number = @find_count(noun) is none
    and @start_of_longer_number(number) is none
    and every at in number + 1..noun { @number_at(at) is none }

  if is_whole_number and @tells_of_condition(noun, noun + 1) { @number_at(number) } else { none }
}

// Whether a number that was read as a leaf or a page may have been meant as a count, as it is in
// "B2, 3 large, folding plates".
fn Reader.may_be_count(self, at: Int, noun: Int) -> Bool {
  before = @tokens.word(at - 1)
  is_bare = before is "," | "and" | "&" and not @tokens.joins_leaves(at - 1)
  is_after_pages = pagination.is_page_word(before) and @tokens.is_number(at - 2)
  @tokens.is_number(at) and (is_bare or is_after_pages or at == noun - 1)
}

fn ends_adjectives(word: Str) -> Bool {
  wording.is_preposition(word)
    or wording.is_verb_of_harm(word)
    or wording.verbs_of_having.has(word)
    or including_words.has(word)
    or word is "the" | "are" | "were"
    or word.ends_with("s")
}

// Returns the position of what comes before this number in "forty-two" or "1,200".
fn Reader.start_of_longer_number(self, at: Int) -> Int? {
  before = @tokens.word(at - 1)
  if @tokens.is_number(at) {
    is_grouped = before is "," | "." and @tokens.joins_leaves(at - 1) and @tokens.word(at).size == 3
    return if is_grouped and @tokens.is_number(at - 2) { at - 2 } else { none }
  }

  first = if before is "-" | "and" { at - 2 } else { at - 1 }
  if @tokens.word(first) == "twenty" or large_number_words.has(@tokens.word(first)) {
    first
  } else {
    none
  }
}

// A note tells of only one frontispiece.
fn Reader.check_frontispieces(edit self, noun: Int) {
  if @tokens.word(noun) == "frontispieces" and @find_count(noun) is some(count) {
    @flags.push(Flag {
      span: @tokens.span(count, noun + 1),
      message: `Place each by itself, as in "frontispiece facing A1".`,
    })
  }
}

fn Reader.number_at(self, at: Int) -> Count? {
  if @phrases.in_names.has(at) { return none }
  if number_words.find(@tokens.word(at)) is some(index) { return index + 1 }
  if @tokens.is_number(at) { Count.of(try @tokens.word(at).to_int()) } else { none }
}

// Whether a noun, which ends at `end`, tells of one picture. It doesn't in "tear to the map",
// "plate 7", "a book plate" or "a woodcut portrait".
fn Reader.is_single(self, lead: Int, noun: Int, end: Int) -> Bool {
  (before, word) = (@tokens.word(noun - 1), @tokens.word(noun))
  is_bookplate = before == "book" or before == "-" and @tokens.word(noun - 2) == "book"
  is_adjective =
    word == "woodcut" and is_prose(@tokens, end) and not wording.is_preposition(@tokens.word(end))
  if word.ends_with("s") or end != noun + 1 or is_bookplate or is_adjective { return false }

  for at in reverse lead..noun {
    if @tokens.word(at) is "a" | "an" | "with" | "and" { return true }
    if @tokens.word(at) == "no" or wording.is_preposition(@tokens.word(at)) { return false }
  }

  not @tokens.is_word(end)
}

// Whether the phrase around a noun, which ends at `end`, is like "tear to 2 plates", "2 torn
// plates" or "2 plates are foxed", and not "2 colored plates" or "2 plates in a worn binding".
fn Reader.tells_of_condition(self, noun: Int, end: Int) -> Bool {
  var is_linked = true
  for at in reverse noun - longest_phrase..noun {
    word = @tokens.word(at)
    if @tokens.ends_sentence(at) or word is "," | ":" | "with" | "has" | "but" { break }
    is_linked = wording.is_preposition(word) or is_linked and word != "and"
    if is_linked and wording.is_condition(@tokens, at) { return true }
  }

  var at = if @tokens.word(end) is "," | "(" { end + 1 } else { end }
  while @tokens.word(at).ends_with("ly") { at += 1 }
  if @tokens.word(end) is "," | "(" {
    return wording.is_condition(@tokens, at) and not is_prose(@tokens, at + 1)
  }

  for next in end..end + longest_phrase {
    word = @tokens.word(next)
    if not @tokens.is_word(next) and word != "-" { break }
    if word == "in" {
      return @tokens.has_any(next, next + 4, ["facsimile", "condition"])
    }

    // These aren't harm to the pictures in "with wide margins" and "and a stain on B2".
    is_other = word is "margin" | "margins"
      or wording.is_blemish(@tokens, next) and @tokens.has_any(end, next, ["and"])
    if wording.is_condition(@tokens, next) and not is_other { return true }
  }

  false
}

// Some pictures out of a total, as in "11 (of 12) plates", "2 of the 12 maps" or "11 plates (of
// 12)". It's made of the tokens from `start` up to `end`.
type Share { taken: Count, total: Count, start: Int, end: Int } where taken <= total

fn Reader.share_at(self, noun: Int) -> Share? {
  if topic_at(@tokens, noun) is not some(:picture(_)) { return none }
  near = try @find_count(noun)
  (start, total_at, end) = if @start_of_share(near) is some(first)
      and @number_at(first) is not none {
    (first, near, noun + 1)
  } else {
    last = noun + try [2, 3, 4, 5].first_where(step => @start_of_share(noun + step) == noun)
    (near, last, if @tokens.word(last + 1) is ")" | "]" { last + 2 } else { last + 1 })
  }

  // "2 plates of 6 figures" and "2 plates of 1750" aren't shares.
  (taken, total) = (try @number_at(start), try @number_at(total_at))
  is_other = total_at + 1 == end and (is_prose(@tokens, end) or total >= 1450)
  if taken <= total and not is_other { Share { taken, total, start, end } } else { none }
}

// Returns the position of what comes before "of 12" or "only (out of the 12", given that of the 12.
fn Reader.start_of_share(self, total: Int) -> Int? {
  var at = if @tokens.word(total - 1) == "the" { total - 2 } else { total - 1 }
  if @tokens.word(at) is not "of" | "ex" { return none }
  at -= 1
  while @tokens.word(at) is "out" | "(" | "[" | "," | "only" { at -= 1 }
  at
}

// The noun does in "2 (of 104) pp.".
fn Reader.follows_share(self, noun: Int) -> Bool {
  @tokens.word(noun - 1) == ")" and @start_of_share(noun - 2) is not none
}

// Makes a note of the total, and one of how many are missing.
fn Reader.read_share(edit self, topic: Topic, share: Share) {
  lead = @phrases.lead_start(share.start)
  span = @phrases.around(lead, share.end)
  is_about_part = names_a_part(@tokens, lead, share.start)
  is_lost = @leads_with_lack(lead, share.start, false) or @lack_word_after(share.end) is not none

  // "2 of the 12 plates are foxed" and "tear to 2 of 12 plates" don't say how many there are here.
  has_with = @tokens.has_any(lead, share.start, ["with", "only"])
  is_bracketed = @tokens.has_any(share.start, share.end, ["(", "["])
  is_all_there_is = if wording.is_state(@tokens, share.end) {
    has_with and is_bracketed
  } else {
    has_with or is_bracketed or not is_prose(@tokens, share.end)
  }

  lost = if is_about_part {
    0
  } else if is_lost {
    share.taken
  } else if is_all_there_is {
    share.total - share.taken
  } else {
    0
  }

  is_included = @is_included(share.start)
  @notes.push(Note {
    topic,
    places: [],
    is_missing: false,
    count: share.total,
    is_included,
    tells_of_condition: lost == 0 and @tells_of_condition(share.end - 1, share.end),
    span,
  })

  if lost > 0 {
    @notes.push(Note { topic, places: [], is_missing: true, count: lost, span })
  }

  @subjects.push(Subject {
    topic,
    places: [],
    is_settled: lost > 0,
    start: share.start,
    end: share.end,
  })
}

// Returns the loss in "51 (of 52) leaves". A count that's too large is flagged as a loss with no
// count.
pub fn shortfall_of(stated: Pagination) -> Note? {
  if stated.lacking == 0 { return none }
  count = Count.of(stated.lacking)
  Note { topic: :leaf, places: [], is_missing: true, count, is_shortfall: true, span: stated.span }
}

// Reads "52 leaves, one missing" as "51 (of 52) leaves" is read.
fn Reader.read_unnamed_losses(edit self) {
  for unnamed in losses.find_unnamed(@tokens, @subjects) {
    count = if unnamed.number is some(at) { @number_at(at) } else { none }
    span = @tokens.span(unnamed.start, unnamed.end)
    @notes.push(Note {
      topic: :leaf,
      places: [],
      is_missing: true,
      count,
      is_shortfall: true,
      span,
    })
  }
}

// Reads the "one missing" or "lacks 2" that may follow a picture's noun, which ends at `end`.
fn Reader.read_loss_after(edit self, topic: Topic, end: Int) {
  var at = end
  while is_prose(@tokens, at) and @is_plain_word(at) { at += 1 }
  if @tokens.word(at) is "," | "(" | ";" | "." | "—" { at += 1 }
  while @tokens.word(at) is "but" | "of" | "which" { at += 1 }

  is_led = lack_words.has(@tokens.word(at))
  number = if is_led { at + 1 } else { at }
  count = @number_at(number) else return
  is_of_them =
    @tokens.word(number + 1) == "of" and @tokens.word(number + 2) is "them" | "these" | "which"
  after = if is_of_them { number + 3 } else { number + 1 }
  if is_led and not is_prose(@tokens, after) or @lack_word_after(after) is not none {
    @notes.push(Note {
      topic,
      places: [],
      is_missing: true,
      count,
      span: @phrases.around(at, after),
    })

    @subjects.push(Subject { topic, places: [], is_settled: true, start: number, end: number + 1 })
  }
}

fn Reader.is_plain_word(self, at: Int) -> Bool {
  @number_at(at) is none
    and not lack_words.has(@tokens.word(at))
    and topic_at(@tokens, at) is none
    and not @phrases.placed_nouns.has(at)
}

// The first and last numbers of some pictures, as in "plates 3-5".
type Numbers { first: PageNumber, last: PageNumber } where first <= last

// Returns the numbers that follow a noun, as in "plate 7" or "plates III-V and IX", and their end.
fn Reader.numbers_after(self, noun: Int) -> (List<Numbers>, Int) {
  var found = List<Numbers>(), end = noun + 1, at = noun + 1
  if @tokens.word(at) is "no" | "nos" {
    at += if @tokens.word(at + 1) == "." { 2 } else { 1 }
  }

  while pagination.parse_number(@tokens.word(at)) is some(first) {
    if wording.counts_leaves_or_pictures(@tokens, at) or @phrases.placed_nouns.has(at) { break }
    other = if @tokens.word(at + 1) == "-" {
      pagination.parse_number(@tokens.word(at + 2))
    } else {
      none
    }

    last = (other else first).value
    found.push(Numbers { first: min(first.value, last), last: max(first.value, last) })
    end = if other is none { at + 1 } else { at + 3 }
    at = if @tokens.word(end) == "," { end + 1 } else { end }
    if @tokens.word(at) is "and" | "&" { at += 1 }
    if at == end { break }
  }

  (found, end)
}

// "Lacks plate 7. Lacks plate 9." is two plates, so each of those notes counts them all.
fn Reader.count_numbered_losses(edit self) {
  var lost = Map<Topic, Set<Numbers>>()
  for note, numbers in @numbered_losses {
    lost.get_or_insert(@notes[note].topic, Set()).extend(numbers)
  }

  for topic, all in lost {
    count = Count.of(all.keys().sum(numbers => numbers.last - numbers.first + 1))
    for note, _ in @numbered_losses {
      if @notes[note].topic == topic { @notes[note].count = count }
    }
  }
}
