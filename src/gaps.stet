// The places of plates and inserted leaves are gaps between leaves. A list of lost ones may go on
// to lost leaves, as it does in "lacks the plates facing B2 and C3, and gathering G".
import ./counts { Count }
import ./flag { Flag }
import ./notes { Note }
import ./places { Place }
import ./tokens { Tokens }

// Returns how many of the places come before any that may be such a leaf.
pub fn count_own(tokens: Tokens, places: [Place], count: Count?) -> Size {
  // Each pair after "between" is one gap, which is before its second place.
  gaps = places.flat_map(place => place.as_gaps()).count(place => place.side != :between)
  if count == gaps { return places.size }

  for at in 1..places.size {
    place = places[at]
    if place.side_word is not none or places[at - 1].side == :between and place.side == :before {
      continue
    }

    turns_to_leaves = is_whole_leaves(place) and not is_whole_leaves(places[at - 1])
    if turns_to_leaves or is_after_whole_list(tokens, places, at) { return at }
  }

  places.size
}

// A group is, and so are pages that begin at the front of a leaf, since they aren't an opening.
fn is_whole_leaves(place: Place) -> Bool {
  match place.target {
    :groups(..) => true
    :numbered(first, last, _) =>
      first.unit is :page and first.value % 2 == 1 and last.value > first.value
    else => false
  }
}

// "And" comes before a list's last item. After "between", it also joins each pair.
fn is_after_whole_list(tokens: Tokens, places: [Place], at: Size) -> Bool {
  (previous, place) = (places[at - 1], places[at])
  begins_pair = place.side == :between and at + 1 < places.size
  tokens.word(previous.start - 1) is "and" | "&"
    and tokens.has_any(previous.end, place.start, [","])
    and not begins_pair
}

// "Plates facing B1-3" doesn't say how many face each leaf. Two pages are one opening.
pub fn check_ranges(note: Note) -> List<Flag> {
  unclear = note.places.filter(place => {
    is_opening = place.target is :numbered(first, last, _)
      and first.unit is :page
      and last.value == first.value + 1
    place.side == :facing and place.ends() is not none and not is_opening and note.count != 1
  })

  message = `Name each place, as in "facing B1, B2 and B3".`
  unclear.map(place => Flag { span: place.span, message })
}
