// What a text says, before its parts are compared. All of the guessing at prose is behind this
// module, and is only tested. The claims here say that nothing which was found is dropped.
import ./absence
import ./alphabet { Alphabet }
import ./alphabet_line
import ./alterations
import ./facsimiles { Facsimiles }
import ./flag { Flag, Span }
import ./formula { Group, Term }
import ./in_facsimile
import ./losses { Doubt }
import ./normalize
import ./notes { Note }
import ./pagination { Statement }
import ./places { OwnGroups, Place, PlaceList }
import ./presence
import ./signs
import ./tokens { Tokens }

pub data Reading {
  alphabet: Alphabet,
  terms: List<Term>,
  formula_span: Span?,
  groups: List<Group>,
  statements: List<Statement>,
  // The places that the formula cancels, and all the others.
  canceled: List<Place>,
  named: List<Place>,
  // The lists that aren't cancellations.
  lists: List<PlaceList>,
  all_notes: List<Note>,
  facsimiles: Facsimiles,
  doubts: List<Doubt>,
  // Where the copy is called complete.
  called_complete: List<Span>,
  // These came up while reading it.
  problems: List<Flag>,
}

// The alphabet, the formula and the pages are each blanked out once they're read. Whatever names a
// leaf after that is a note.
pub fn Reading.of(text: Str) -> Reading {
  claim alphabet_line.extract returned result.alphabet
  claim formula.find returned result.terms
  claim formula.are_all_written(result.groups, result.terms, result.alphabet)
  claim formula.skips_nothing(result.groups, result.terms, result.alphabet, result.problems)
  claim pagination.extract returned result.statements
  claim losses.find_doubts returned result.doubts
  claim presence.find_complete returned result.called_complete
  claim any notes.find returned found {
    found.notes == result.all_notes and every flag in found.flags { result.problems.has(flag) }
  }

  claim any facsimiles.find returned (found, unclear) {
    found == result.facsimiles and every flag in unclear { result.problems.has(flag) }
  }

  claim any places.find returned found {
    every list in found {
      every place in list.places { result.named.has(place) or result.canceled.has(place) }
    }
  }

  var words = normalize.tokens_of(text), problems = List<Flag>()
  alphabet = alphabet_line.extract(edit words, edit problems)
  terms = formula.find(words)
  groups = formula.expand(words, terms, alphabet, edit problems)
  formula_span = terms.last().map(last => {
    words.span(terms[0].start, words.after_parenthesis(last.end))
  })

  for term in terms { words.blank_out(term.start, term.end) }
  if terms.is_empty() and not text.is_blank() {
    message = `There's no formula. Write one such as "Collation: A-F8 G4."`
    problems.push(Flag { span: Span { start: 0, end: 0 }, message })
  }

  absence.reword(edit words)

  // These are found first, since a statement's "[2 in facsimile]" is blanked out with it.
  facsimile_words = in_facsimile.find(words)
  var page_problems = List<Flag>()
  statements = pagination.extract(edit words, edit page_problems)
  found_places = places.find(words, OwnGroups.new(words, terms, groups))
  (canceled, named, lists) = part_canceled(found_places, words, formula_span)
  noted = notes.find(words, lists)
  (facsimile_notes, unclear) = facsimiles.find(noted, facsimile_words)
  doubts = losses.find_doubts(words, noted.subjects, formula_span)
  in_formula = (canceled + named).filter(place => place.is_within(formula_span))
  problems.append(page_problems + noted.flags + unclear + signs.check(words, terms, in_formula))
  Reading {
    alphabet,
    terms,
    formula_span,
    groups,
    statements,
    canceled,
    named,
    lists,
    all_notes: noted.notes,
    facsimiles: facsimile_notes,
    doubts,
    called_complete: presence.find_complete(words),
    problems,
  }
}

fn part_canceled(
  found: [PlaceList],
  words: Tokens,
  formula_span: Span?,
) -> (List<Place>, List<Place>, List<PlaceList>) {
  claim every list in found {
    every place in list.places { result.0.has(place) or result.1.has(place) }
  }

  var canceled = List<Place>(), named = List<Place>(), lists = List<PlaceList>()
  for list in found {
    if list.places[0].is_within(formula_span) and alterations.is_cancellation(words, list) {
      // In "(-A1, A2+1)", the minus doesn't reach the inserted leaf.
      for at, place in list.places {
        is_inserted = at > 0 and place.target is :leaves(_, last) and last.extra > 0
        if is_inserted { named.push(place) } else { canceled.push(place) }
      }
    } else {
      named.extend(list.places)
      lists.push(list)
    }
  }

  (canceled, named, lists)
}
