// In a term's parentheses, a plain signature means that term's own group, so the A8 of ²A8(-A8) is
// ²A8.
part of places

// A term's series, and which of the formula's terms it is.
type Owner { series: Round, term: Size }

pub type OwnGroups {
  // For each token in a term's parentheses, that term.
  owners: Map<Int, Owner>,
  // Each group's term and signature.
  groups: Set<(Size, Signature)>,
}

pub fn OwnGroups.new(tokens: Tokens, terms: [Term], groups: [Group]) -> OwnGroups {
  partners = tokens.partners()
  var owners = Map<Int, Owner>()
  for index, term in terms {
    first = term.first else continue
    for at in term.end..end_of_parentheses(tokens, term.end, partners) {
      owners[at] = Owner { series: first.series, term: index }
    }
  }

  OwnGroups { owners, groups: Set.of(groups.map(group => (group.term, group.signature))) }
}

// There may be several pairs, and the first may be on the next line. One that isn't closed on its
// line ends with its sentence.
fn end_of_parentheses(tokens: Tokens, start: Int, partners: Map<Int, Int>) -> Int {
  var at = if tokens.word(start) == "\n" { start + 1 } else { start }
  while tokens.word(at) == "(" and partners.get(at) is some(closing) { at = closing + 1 }
  if tokens.word(at) != "(" { return at }
  while tokens.word(at) is not "" | "." | ")" or tokens.joins_leaves(at) { at += 1 }
  at
}

// A bare number has the group of the leaf before it already, and ¹A8 isn't plain.
fn OwnGroups.resolve(self, tokens: Tokens, take place: Place) -> Place {
  owner = @owners.get(place.start) else return place
  is_first_series = any at in place.start..place.end { tokens.text(at).starts_with("^1") }
  if is_first_series or not is_signed(tokens, place.start) { return place }

  target: Target = match place.target {
    :leaves(first, last) => :leaves(
      LeafName { ..first, signature: @own(first.signature, owner) },
      LeafName { ..last, signature: @own(last.signature, owner) },
    )
    :groups(first, last) => :groups(@own(first, owner), @own(last, owner))
    else => place.target
  }

  Place { ..place, target }
}

fn OwnGroups.own(self, written: Signature, owner: Owner) -> Signature {
  own = Signature { ..written, series: owner.series }
  if written.series == 1 and @groups.has((owner.term, own)) { own } else { written }
}
