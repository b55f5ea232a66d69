// Notes that have a list of places, such as "lacks A1 and G4" and "2 plates facing B1, C1".
part of notes

// A list of places, and the positions of the words around it.
type ListPhrase {
  places: [Place],
  // Where the words that lead up to it begin, and their last noun.
  lead: Int,
  noun: Int?,
  // In "plate facing the title (A1)", the place's name begins at "facing", and the list at A1.
  name: Int,
  start: Int,
  // Where the list ends, and where any parenthesis that follows it does.
  end: Int,
  after: Int,
}

fn ListPhrase.new(phrases: Phrases, places: [Place]) -> ListPhrase {
  from places

  tokens = phrases.tokens
  (start, end) = (places[0].start, end_of_list(tokens, places))
  (lead, name) = (phrases.lead_start(start), places[0].side_word else start)
  noun = last_noun(tokens, lead, name)
  ListPhrase { places, lead, noun, name, start, end, after: tokens.after_parenthesis(end) }
}

fn Reader.read_list(
  edit self,
  places: [Place],
  is_in_lost_series: Bool,
  is_in_present_series: Bool,
) {
  list = ListPhrase.new(@phrases, places)
  for at in list.name..list.start { @phrases.place_noun(at) }
  topic = topic_of_list(@tokens, list)
  span = @phrases.around(list.lead, list.after)
  loss = @read_loss(list, topic, is_in_lost_series)

  var note = Note { topic, places, is_missing: loss.is_said, count: none, span }
  if list.noun is some(noun) { @read_noun(edit note, noun) }
  @narrow_loss(edit note, loss)
  if is_in_present_series and not loss.is_said { @mark_present(edit note, list) }
  own = @place_in_gaps(edit note)

  @add_note(note, list)
  @add_subject(list, topic, own, is_settled: loss.is_said or loss.surest is not none)
  if own < places.size { @add_unsure_leaves(places[own..], list.end, span) }
}

fn topic_of_list(tokens: Tokens, list: ListPhrase) -> Topic {
  (lead, first) = (list.lead, list.places[0])
  if list.noun is some(at) and topic_at(tokens, at) is some(:picture(kind)) {
    // An engraving that faces a leaf is a plate, and a map that's on a leaf is an illustration.
    if first.side is not none {
      return :picture(if kind is :illustration { :plate } else { kind })
    }

    before = tokens.word(first.start - 1)
    if before == "on" or before == "(" and kind is :illustration | :frontispiece {
      return :picture(:illustration)
    }
  }

  is_inserted = tokens.has_any(lead, first.start, insert_words)
    and not tokens.has_any(lead, first.start, loose_things)
    and not tells_of_less_than_a_leaf(tokens, lead, list.name)
  if first.side is not none and is_inserted { :insertion } else { :leaf }
}

// It does in "additional foxing". But "text" or a "part" may be whole leaves.
fn tells_of_less_than_a_leaf(tokens: Tokens, start: Int, end: Int) -> Bool {
  has_leaf = any at in start..end {
    wording.names_a_leaf(tokens.word(at)) or tokens.word(at) is "text" | "part" | "notes"
  }

  not has_leaf and any at in start..end { wording.is_less_than_a_leaf(tokens, at) }
}

// Takes the count, and what else the noun says. A noun for leaves is read only in a loss.
fn Reader.read_noun(edit self, edit note: Note, noun: Int) {
  named = topic_at(@tokens, noun)
  if note.topic is :leaf and not (note.is_missing and named == :leaf) { return }

  @phrases.place_noun(noun)
  note.count = counts.count_before(@phrases, noun, edit @flags)
  note.is_included = is_included(@phrases, noun)
  note.is_frontispiece = named == :picture(:frontispiece)
  note.is_portrait = is_portrait_frontispiece(@tokens, noun)

  // "Plate facing B1, B2 torn" doesn't make two plates.
  is_singular = not @tokens.word(noun).ends_with("s")
  if note.count is none and is_singular and note.topic is not :leaf { note.count = 1 }
}

// Gives a loss a note of its own, if it isn't surely of all these places.
fn Reader.narrow_loss(edit self, edit note: Note, loss: ListedLoss) {
  (topic, span) = (note.topic, note.span)

  // "Lacks all after G2" doesn't name what's missing, and G2 itself isn't.
  if note.is_about_missing_leaves() and note.places[0].side is not none {
    @notes.push(Note { topic, places: [], is_missing: true, count: none, span })
    note.is_missing = false
  }

  surest = loss.surest else return
  message = "Which of these are missing? Part the notes with a semicolon."
  @flags.push(Flag { span, message })
  @notes.push(Note { topic, places: [surest], is_missing: true, count: none, span })
  note.is_missing = false
}

fn Reader.mark_present(edit self, edit note: Note, list: ListPhrase) {
  name = wording.start_of_name(@tokens, list.noun else list.start, list.lead)
  note.is_present = not names_a_part(@tokens, list.lead, name)
  if note.is_present or note.topic is not :leaf { return }

  // No leaf is in "the stub of G4 is present", but G4 is in "tear to B2, G4 is present".
  last = note.places[note.places.size - 1]
  if note.places.size > 1 and @tokens.word(last.end) == "is" {
    @notes.push(Note { ..note, places: [last], is_present: true })
  }
}

// Turns the places of what's bound between leaves into gaps. Returns how many of them are the
// note's own, since a list of lost plates may go on to lost leaves.
fn Reader.place_in_gaps(edit self, edit note: Note) -> Size {
  if note.topic is :leaf | :picture(:illustration) { return note.places.size }
  if note.is_missing {
    note.places.truncate(gaps.count_own(@tokens, note.places, note.count))
  }

  own = note.places.size
  @flags.append(gaps.check_ranges(note))
  note.places = note.places.flat_map(place => place.as_gaps())
  own
}

fn Reader.add_note(edit self, note: Note, list: ListPhrase) {
  last = list.places[list.places.size - 1]
  if note.is_about_missing_leaves()
      and open_ends.check(@phrases, last, list.end, note.span) is some(flag) {
    @flags.push(flag)
  }

  @notes.push(note)
  if note.is_missing and is_pictured_leaf(@tokens, list, note.topic) {
    span = note.span
    @notes.push(Note { topic: :leaf, places: list.places, is_missing: true, count: none, span })
  }
}

// In "frontispiece (A1)", the picture is a name for the leaf.
fn is_pictured_leaf(tokens: Tokens, list: ListPhrase, topic: Topic) -> Bool {
  topic == :picture(:illustration) and is_in_parenthesis(tokens, list.places)
}

// It's made of the list's first `own` places.
fn Reader.add_subject(edit self, list: ListPhrase, topic: Topic, own: Size, is_settled: Bool) {
  is_leaf = topic is :leaf or is_pictured_leaf(@tokens, list, topic)
  @subjects.push(Subject {
    topic: if is_leaf { :leaf } else { topic },
    places: list.places[..own],
    is_settled,
    start: if is_leaf { list.start } else { list.noun else list.start },
    end: if own < list.places.size { list.places[own - 1].end } else { list.end },
  })
}

// They're left for the word of loss to ask about.
fn Reader.add_unsure_leaves(edit self, named: [Place], end: Int, span: Span) {
  places = named.map(place => Place { ..place, side: none })
  @notes.push(Note { topic: :leaf, places, is_missing: false, count: none, span })
  @subjects.push(Subject { topic: :leaf, places, is_settled: false, start: places[0].start, end })
}
