// A list of lost plates or inserted leaves may go on to lost leaves, as it does in "lacks the
// plates facing B2 and C3, and gathering G".
part of notes

// Returns how many of the places come before any that may be such a leaf.
fn Reader.count_gaps(self, places: [Place], count: Count?) -> Size {
  // Each pair after "between" is one gap, which is before its second place.
  gaps = places.flat_map(place => place.as_gaps()).count(place => place.side != :between)
  if count == gaps { return places.size }

  for at in 1..places.size {
    place = places[at]
    if place.side_word is not none or places[at - 1].side == :between and place.side == :before {
      continue
    }

    turns_to_leaves = is_whole_leaves(place) and not is_whole_leaves(places[at - 1])
    if turns_to_leaves or @is_after_whole_list(places, at) { return at }
  }

  places.size
}

// A group is, and so are pages that begin at the front of a leaf, since they aren't an opening.
fn is_whole_leaves(place: Place) -> Bool {
  match place.target {
    :groups(..) => true
    :numbered(first, last, _) =>
      first.unit is :page and first.value % 2 == 1 and last.value > first.value
    else => false
  }
}

// "And" comes before a list's last item. After "between", it also joins each pair.
fn Reader.is_after_whole_list(self, places: [Place], at: Size) -> Bool {
  (previous, place) = (places[at - 1], places[at])
  begins_pair = place.side == :between and at + 1 < places.size
  @tokens.word(previous.start - 1) is "and" | "&"
    and @tokens.has_any(previous.end, place.start, [","])
    and not begins_pair
}

// They're left for the word of loss to ask about.
fn Reader.note_unsure_leaves(edit self, named: [Place], end: Int, span: Span) {
  places = named.map(place => Place { ..place, side: none })
  @notes.push(Note { topic: :leaf, places, is_missing: false, count: none, span })
  @subjects.push(Subject { topic: :leaf, places, is_settled: false, start: places[0].start, end })
}
