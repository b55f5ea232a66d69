// In a term's parentheses, a plain signature means that term's own group, so the A8 of ²A8(-A8) is
// ²A8.
part of places

// A term's series, and which of the formula's terms it is.
type Owner { series: Round, term: Size }

pub type OwnGroups {
  // For each token in a term's parentheses, that term.
  owners: Map<Int, Owner>,
  // Each group's term and signature.
  groups: Set<(Size, Signature)>,
}

pub fn OwnGroups.new(tokens: Tokens, terms: [Term], groups: [Group]) -> OwnGroups {
  var owners = Map<Int, Owner>()
  for index, term in terms {
    first = term.first else continue
    for at in term.end..end_of_parentheses(tokens, term.end) {
      owners[at] = Owner { series: first.series, term: index }
    }
  }

  OwnGroups { owners, groups: Set.of(groups.map(group => (group.term, group.signature))) }
}

// There may be several pairs. One that isn't closed on its line ends with its sentence.
fn end_of_parentheses(tokens: Tokens, start: Int) -> Int {
  var at = start, depth = 0
  while depth > 0 or tokens.word(at) == "(" {
    end = tokens.after_parenthesis(at)
    if end == at and tokens.word(at) is "" | "." and tokens.ends_sentence(at) { break }
    if end == at and tokens.word(at) == "(" { depth += 1 }
    if tokens.word(at) == ")" { depth -= 1 }
    at = max(end, at + 1)
  }

  at
}

// A bare number has the group of the leaf before it already, and ¹A8 isn't plain.
fn OwnGroups.resolve(self, tokens: Tokens, take place: Place) -> Place {
  owner = @owners.get(place.start) else return place
  is_first_series = any at in place.start..place.end { tokens.text(at).starts_with("^1") }
  if is_first_series or not is_signed(tokens, place.start) { return place }

  target: Target = match place.target {
    :leaves(first, last) => :leaves(
      LeafName { ..first, signature: @own(first.signature, owner) },
      LeafName { ..last, signature: @own(last.signature, owner) },
    )
    :groups(first, last) => :groups(@own(first, owner), @own(last, owner))
    else => place.target
  }

  Place { ..place, target }
}

fn OwnGroups.own(self, written: Signature, owner: Owner) -> Signature {
  own = Signature { ..written, series: owner.series }
  if written.series == 1 and @groups.has((owner.term, own)) { own } else { written }
}
