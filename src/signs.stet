// A plus or a minus in the formula's parentheses changes the book, so none may be passed over.
import ./alterations { has_minus }
import ./flag { Flag, Span }
import ./formula { Term }
import ./places { Place }
import ./tokens { Tokens }

// Flags each sign that none of the places in the formula accounts for.
pub fn check(tokens: Tokens, terms: [Term], in_formula: [Place]) -> List<Flag> {
  last = terms.last() else return []

  // The formula ends with its last term's first parenthesis, but she may have written more.
  partners = tokens.partners()
  var end = last.end
  while tokens.word(end) == "(" and partners.get(end) is some(closing) { end = closing + 1 }

  var flags = List<Flag>()
  for at in terms[0].start..end {
    if is_sign(tokens, at) and not in_formula.any(place => accounts_for(tokens, place, at)) {
      message =
        "This sign isn't understood. Write G4(-G4) to cancel a leaf, or G4(G2+1) to add one."
      flags.push(Flag { span: tokens.span(at, at + 1), message })
    }
  }

  flags
}

// It isn't in "G1-2", "half-title" or "G4 - blank", and +- replaces a leaf.
fn is_sign(tokens: Tokens, at: Int) -> Bool {
  if tokens.word(at) is not "+" | "-" | "—" { return false }
  is_hyphen = tokens.word(at) != "+"
    and tokens.touches(at)
    and (tokens.is_word(at - 1) or tokens.word(at - 1) == "]")
  is_leading = tokens.touches(at + 1) or tokens.word(at - 1) == "("
  is_leading and not is_hyphen and not is_paired(tokens, at, -1) and not is_paired(tokens, at, 1)
}

// Whether the opposite sign is on that side of it, perhaps beyond a slash.
fn is_paired(tokens: Tokens, at: Int, step: Int) -> Bool {
  other = if tokens.word(at + step) == "/" { at + 2 * step } else { at + step }
  (tokens.word(at), tokens.word(other)) is ("+", "-") | ("-", "+")
}

// A leaf with a minus is canceled or asked about, and one such as G2+1 is inserted or flagged.
fn accounts_for(tokens: Tokens, place: Place, sign: Int) -> Bool {
  if tokens.word(sign) == "+" { return place.start < sign < place.end }
  place.start == sign + 1 and has_minus(tokens, place)
}
