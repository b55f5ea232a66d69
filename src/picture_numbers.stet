// Pictures that are named by their own numbers, as in "lacks plate 7".
import ./counts { Count }
import ./notes { Note }
import ./pagination { PageNumber }
import ./phrases { Phrases }
import ./wording { Topic }

// The first and last numbers of some pictures, as in "plates 3-5".
pub type Numbers { first: PageNumber, last: PageNumber } where first <= last

// Returns the numbers that follow a noun, as in "plate 7" or "plates III-V and IX", and their end.
pub fn after_noun(phrases: Phrases, noun: Int) -> (List<Numbers>, Int) {
  tokens = phrases.tokens
  var found = List<Numbers>(), end = noun + 1, at = noun + 1
  if tokens.word(at) is "no" | "nos" {
    at += if tokens.word(at + 1) == "." { 2 } else { 1 }
  }

  while pagination.parse_number(tokens.word(at)) is some(first) {
    if counts.leads_to_noun(tokens, at) or phrases.placed_nouns.has(at) { break }
    other = if tokens.word(at + 1) == "-" {
      pagination.parse_number(tokens.word(at + 2))
    } else {
      none
    }

    last = (other else first).value
    found.push(Numbers { first: min(first.value, last), last: max(first.value, last) })
    end = if other is none { at + 1 } else { at + 3 }
    at = if tokens.word(end) == "," { end + 1 } else { end }
    if tokens.word(at) is "and" | "&" { at += 1 }
    if at == end { break }
  }

  (found, end)
}

// The numbers that each note such as "lacks plate 7" gives, by its position among the notes.
pub type NumberedLosses = Map<Size, List<Numbers>>

// "Lacks plate 7. Lacks plate 9." is two plates, so each of those notes counts them all.
pub fn count_losses(numbered: NumberedLosses, edit all_notes: List<Note>) {
  var lost = Map<Topic, Set<Numbers>>()
  for note, numbers in numbered {
    lost.get_or_insert(all_notes[note].topic, Set()).extend(numbers)
  }

  for topic, all in lost {
    count = Count.of(all.keys().sum(numbers => numbers.last - numbers.first + 1))
    for note, _ in numbered {
      if all_notes[note].topic == topic { all_notes[note].count = count }
    }
  }
}
