// "Lacks A1 or A2" doesn't say which is missing, so neither is marked.
import ./flag { Flag }
import ./notes { Note }
import ./phrases { Phrases, end_of_list }
import ./places { Place, PlaceList }
import ./tokens { Tokens }
import ./wording

// Takes the places that are only choices out of each loss, and asks about them. `choices` is where
// each such place starts.
pub fn ask_about(choices: Set<Int>, edit all_notes: List<Note>, edit flags: List<Flag>) {
  for at in 0..all_notes.size {
    if not all_notes[at].is_missing { continue }
    note = all_notes[at]
    unsure = note.places.filter(place => choices.has(place.start))
    if unsure.is_empty() { continue }

    flags.push(Flag { span: note.span, message: "Which of these is missing? Name just that one." })
    all_notes[at] = Note { ..note, places: unsure, is_missing: false, count: none }
    sure = note.places.filter(place => not choices.has(place.start))
    if not sure.is_empty() { all_notes.push(Note { ..note, places: sure, count: none }) }
  }
}

// Returns the start of each place that's beside an "or", or leads up to one as A1 does in "A1, A2
// or A3".
pub fn find(phrases: Phrases, lists: [PlaceList], ors: Set<Int>) -> Set<Int> {
  tokens = phrases.tokens
  all = lists
    .filter(list => list.explains is none)
    .flat_map(list => list.places)
    .sorted_by(place => place.start)
  var choices = Set<Int>(), leading = List<Int>(), floor = 0, has_or = false
  for place in all {
    var name = wording.start_of_name(tokens, place.side_word else place.start, floor)
    if has_or and name == place.start and tokens.word(name - 1) == "," {
      name = wording.start_of_name(tokens, name - 1, floor)
    }

    is_paired = tokens.joins_leaves(place.start - 1)
    if not is_paired and not is_after_comma(tokens, name, floor) { leading.clear() }
    leading.push(place.start)

    // "The half-title or fly-title (A1)" is two names for one leaf.
    is_another = has_or or name == place.start or tokens.word(name) == "the"
    if is_another and ors.has(name - 1) or is_paired and choices.has(leading[0]) {
      choices.add(place.start)
    }

    floor = tokens.after_parenthesis(end_of_list(tokens, [place]))
    has_or = or_after(phrases, place) is some(at) and ors.has(at)
    if has_or { choices.extend(replace(edit leading, [])) }
  }

  choices
}

// Whether only a comma parts a name from the place that ends at `floor`, as in "A1, the index, G4".
fn is_after_comma(tokens: Tokens, name: Int, floor: Int) -> Bool {
  var at = name
  while at > floor and tokens.word(at - 1) == "," {
    at = wording.start_of_name(tokens, at - 1, floor)
  }

  at == floor and at < name
}

// Returns the position of the "or" in "A1 (blank), or", "A1 and/or" and "A1 (or A2)".
fn or_after(phrases: Phrases, place: Place) -> Int? {
  tokens = phrases.tokens
  end = end_of_list(tokens, [place])
  if tokens.word(end) == "("
      and tokens.word(end + 1) == "or"
      and phrases.placed_nouns.has(end + 2) {
    return end + 1
  }

  var at = tokens.after_parenthesis(end)
  if tokens.word(at) == "," { at += 1 }
  if tokens.word(at) == "and" and tokens.word(at + 1) == "/" { at += 2 }
  if tokens.word(at) == "or" { at } else { none }
}

// Returns where each "or" is that gives a choice. Any does unless it follows "without", since
// "without A1 or G4" has neither.
pub fn find_ors(tokens: Tokens) -> Set<Int> {
  var found = Set<Int>(), denied = List<Int>(), is_without = false
  for at in 0..tokens.count() {
    word = tokens.word(at)
    if word == "or" and is_without { denied.push(at) } else if word == "or" { found.add(at) }
    if wording.end_of_loss(tokens, at) is not none {
      // The loss is this word's in "without ties, A1 or A2 missing".
      found.extend(denied)
      is_without = word == "without"
    }

    if tokens.ends_sentence(at) { is_without = false }
    if not is_without or word == "," { denied.clear() }
  }

  found
}
