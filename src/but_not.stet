// An exception to what's there may be a loss, as G4 is in "A1 is present but not G4".
part of absence

// Whether this is the "not" or the "neither" of such an exception.
fn is_but_not(tokens: Tokens, denial: Int) -> Bool {
  excepts_a_leaf(tokens, denial) and follows_what_is_there(tokens, denial)
}

// It does in "but not the blank G4" and "but neither G3 nor G4", and doesn't in "but not blank" or
// "and neither G3 nor G4 is torn".
fn excepts_a_leaf(tokens: Tokens, denial: Int) -> Bool {
  is_turn = tokens.word(denial - 1) is "but" | "though" | "although" | "yet" | "and" | "," | ";"
    | "(" | "\n"
  if not is_turn or tokens.word(denial) is not "not" | "neither" { return false }

  for at in denial + 1..denial + longest_name {
    word = tokens.word(at)
    if has_leaf(tokens, at, at + 1) and (word != "blank" or at > denial + 1) {
      return tokens.word(denial) == "not" or not has_own_note(tokens, at)
    }

    is_in_name = tokens.is_word(at) or wording.is_within_name(word) or word == "("
    is_other = wording.joining_words.has(word)
      or wording.is_preposition(word) and word != "of"
      or word is "a" | "an" | "just" | "counting" | "incl"
      or wording.is_less_than_a_leaf(tokens, at)
      or (wording.is_participle(word) or is_said_of_leaves(tokens, at))
        and tokens.word(denial + 1) != "the"
    if not is_in_name or is_other { break }
  }

  false
}

const longest_name = 8

fn has_own_note(tokens: Tokens, leaf: Int) -> Bool {
  for at in leaf..leaf + longest_clause {
    word = tokens.word(at)
    if tokens.ends_sentence(at) or word is "," | "but" { break }
    if is_linking_verb(word) or wording.is_participle(word) or is_said_of_leaves(tokens, at) {
      return true
    }
  }

  false
}

// Whether the last thing that's said before `end` is like "is present" or "with the blank A1".
fn follows_what_is_there(tokens: Tokens, end: Int) -> Bool {
  for at in reverse end - longest_clause..end {
    word = tokens.word(at)
    if is_present(tokens, at) { return not is_denial(tokens, at - 1) }

    if word == "with" and tokens.word(at - 1) == "bound" { return true }

    // Only the copy has leaves, so "A1 has a woodcut" says something else.
    if word != "but" and wording.turns_to_what_is_there(tokens, at) {
      return not has_leaf(tokens, at - 1, at) and tokens.word(at - 1) != ")"
    }

    is_of_this_copy = word == "in" and tokens.word(at + 1) is "this" | "our"
    says_something_else = wording.prepositions.has(word) and word != "of" and not is_of_this_copy
      or is_said_of_leaves(tokens, at)
      or wording.is_less_than_a_leaf(tokens, at)
      or is_linking_verb(word)
      or word is "including" | "incl" | "facsimile" | "facsimiles"
    if says_something_else or tokens.ends_sentence(at) and word is not ";" | "\n" { break }
  }

  false
}
