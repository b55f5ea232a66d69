// Notes that have a noun and no places, such as "lacks 2 leaves" and "with 11 (of 12) plates".
part of notes

fn Reader.read_unplaced_nouns(edit self) {
  var numbered: NumberedLosses = Map()
  for at in 0..@tokens.count() { @read_unplaced_noun(at, edit numbered) }
  picture_numbers.count_losses(numbered, edit @notes)
}

// Reads a note that has no places, such as "lacks 2 leaves" or "final blank missing".
fn Reader.read_unplaced_noun(edit self, at: Int, edit numbered: NumberedLosses) {
  is_unplaced = wording.is_unplaced_leaf(@tokens, at) and not @phrases.placed_nouns.has(at)
  if is_unplaced and not is_adjective_here(@tokens, at) {
    @subjects.push(Subject { topic: :leaf, places: [], is_settled: false, start: at, end: at + 1 })
  }

  @check_frontispieces(at)
  topic = topic_at(@tokens, at) else return
  if is_adjective_here(@tokens, at) { return }
  if counts.share_at(@phrases, at) is some(share) { return @note_share(topic, share) }
  if @phrases.placed_nouns.has(at) or @is_denied(at) { return }

  count = counts.count_before(@phrases, at, edit @flags)
  may_have_numbers = count is none and topic is :picture(kind) and kind is not :frontispiece
  (numbers, numbers_end) = if may_have_numbers {
    picture_numbers.after_noun(@phrases, at)
  } else {
    (List<Numbers>(), at)
  }

  end = if not numbers.is_empty() {
    numbers_end
  } else if @tokens.word(at + 1) == "-" and @tokens.is_word(at + 2) {
    at + 3
  } else if @tokens.word(at + 1) == "page" {
    at + 2
  } else {
    at + 1
  }

  lead = @phrases.lead_start(at)
  is_lack_before = @leads_with_lack(lead, at, is_prose(@tokens, end))
    and (count is not none or not is_prose(@tokens, end))
  is_whole = not names_a_part(@tokens, lead, at)
  name = wording.start_of_name(@tokens, at, lead)

  // Any other loss with no place is asked about anyway.
  is_choice = topic == :picture(:frontispiece) and @choosing_ors.has(name - 1)
  is_missing =
    is_whole and not is_choice and (is_lack_before or lack_word_after(@tokens, end) is not none)
  if is_missing or count is not none or @has_a_box(at, topic) {
    @subjects.push(Subject { topic, places: [], is_settled: is_missing, start: at, end })
  }

  if is_missing or topic is :picture(_) {
    if is_missing and not numbers.is_empty() { numbered[@notes.size] = numbers }
    @notes.push(Note {
      topic,
      places: [],
      is_missing,
      count,
      is_present: is_whole and not is_missing and presence.is_said(@tokens, name, end, @spared),
      is_included: is_included(@phrases, at),
      tells_of_condition: count is not none and tells_of_condition(@tokens, at, end),
      is_single: not is_missing and count is none and @is_single(lead, at, end),
      is_portrait: is_portrait_frontispiece(@tokens, at),
      span: @phrases.around(lead, end),
    })

    if not is_missing and topic != :picture(:frontispiece) { @read_loss_after(topic, end) }
  } else if topic is :leaf and @tokens.has_any(lead, end + 1, insert_words) {
    // Without a count, "name added to the title" and "leaf loosely inserted" insert nothing.
    is_bound_in = @tokens.word(at) is "leaf" | "leaves"
      and not names_a_part(@tokens, lead, at)
      and not @tokens.has_any(lead, end + 2, loose_things)
    if count is none and not is_bound_in { return }
    @notes.push(Note {
      topic: :insertion,
      places: [],
      is_missing,
      count,
      span: @phrases.around(lead, end),
    })
  }
}

// It is in "no frontispiece" and "no engraved plates missing".
fn Reader.is_denied(self, noun: Int) -> Bool {
  @tokens.word(noun - 1) == "no"
    or @tokens.word(noun - 2) == "no" and wording.is_participle(@tokens.word(noun - 1))
}

// An illustration hasn't, and nor has the noun of "list of plates" or of the stated pages.
fn Reader.has_a_box(self, noun: Int, topic: Topic) -> Bool {
  match topic {
    :picture(:illustration) => false
    :picture(kind) if kind is not :frontispiece => @tokens.word(noun - 1) != "of"
    else => not pagination.is_page_word(@tokens.word(noun)) or counts.follows_share(@tokens, noun)
  }
}

// Whether a noun, which ends at `end`, tells of one picture. It doesn't in "tear to the map",
// "plate 7", "a book plate" or "a woodcut portrait".
fn Reader.is_single(self, lead: Int, noun: Int, end: Int) -> Bool {
  (before, word) = (@tokens.word(noun - 1), @tokens.word(noun))
  is_bookplate = before == "book" or before == "-" and @tokens.word(noun - 2) == "book"
  is_adjective =
    word == "woodcut" and is_prose(@tokens, end) and not wording.is_preposition(@tokens.word(end))
  if word.ends_with("s") or end != noun + 1 or is_bookplate or is_adjective { return false }

  for at in reverse lead..noun {
    if @tokens.word(at) is "a" | "an" | "with" | "and" { return true }
    if @tokens.word(at) == "no" or wording.is_preposition(@tokens.word(at)) { return false }
  }

  not @tokens.is_word(end)
}

// A note tells of only one frontispiece.
fn Reader.check_frontispieces(edit self, noun: Int) {
  if @tokens.word(noun) == "frontispieces" and counts.find_count(@phrases, noun) is some(count) {
    @flags.push(Flag {
      span: @tokens.span(count, noun + 1),
      message: `Place each by itself, as in "frontispiece facing A1".`,
    })
  }
}

// Makes a note of the total, and one of how many are missing.
fn Reader.note_share(edit self, topic: Topic, share: counts.PictureShare) {
  lead = @phrases.lead_start(share.start)
  span = @phrases.around(lead, share.end)
  is_about_part = names_a_part(@tokens, lead, share.start)
  is_lost =
    @leads_with_lack(lead, share.start, false) or lack_word_after(@tokens, share.end) is not none

  // "2 of the 12 plates are foxed" and "tear to 2 of 12 plates" don't say how many there are here.
  has_with = @tokens.has_any(lead, share.start, ["with", "only"])
  is_bracketed = @tokens.has_any(share.start, share.end, ["(", "["])
  is_all_there_is = if wording.is_state(@tokens, share.end) {
    has_with and is_bracketed
  } else {
    has_with or is_bracketed or not is_prose(@tokens, share.end)
  }

  lost = if is_about_part {
    0
  } else if is_lost {
    share.taken
  } else if is_all_there_is {
    share.total - share.taken
  } else {
    0
  }

  @notes.push(Note {
    topic,
    places: [],
    is_missing: false,
    count: share.total,
    is_included: is_included(@phrases, share.start),
    tells_of_condition: lost == 0 and tells_of_condition(@tokens, share.end - 1, share.end),
    span,
  })

  if lost > 0 {
    @notes.push(Note { topic, places: [], is_missing: true, count: lost, span })
  }

  @subjects.push(Subject {
    topic,
    places: [],
    is_settled: lost > 0,
    start: share.start,
    end: share.end,
  })
}

// Reads the "one missing" or "lacks 2" that may follow a picture's noun, which ends at `end`.
fn Reader.read_loss_after(edit self, topic: Topic, end: Int) {
  var at = end
  while is_prose(@tokens, at) and @is_plain_word(at) { at += 1 }
  if @tokens.word(at) is "," | "(" | ";" | "." | "—" { at += 1 }
  while @tokens.word(at) is "but" | "of" | "which" { at += 1 }

  is_led = lack_words.has(@tokens.word(at))
  number = if is_led { at + 1 } else { at }
  count = counts.number_at(@phrases, number) else return
  is_of_them =
    @tokens.word(number + 1) == "of" and @tokens.word(number + 2) is "them" | "these" | "which"
  after = if is_of_them { number + 3 } else { number + 1 }
  if is_led and not is_prose(@tokens, after) or lack_word_after(@tokens, after) is not none {
    @notes.push(Note {
      topic,
      places: [],
      is_missing: true,
      count,
      span: @phrases.around(at, after),
    })

    @subjects.push(Subject { topic, places: [], is_settled: true, start: number, end: number + 1 })
  }
}

fn Reader.is_plain_word(self, at: Int) -> Bool {
  counts.number_at(@phrases, at) is none
    and not lack_words.has(@tokens.word(at))
    and topic_at(@tokens, at) is none
    and not @phrases.placed_nouns.has(at)
}
