// Finds the formula in a description, and expands it into groups.
import ./alphabet { Alphabet }
import ./flag { Flag, Span, is_flagged }
import ./odd_group
import ./pagination
import ./signature { Signature, belongs_in_range, is_in_order }
import ./tokens { Tokens }

// The book is unfolded again at each key, so a slip such as A-Z88888888 mustn't be taken at its
// word. This is several times the thickest book.
pub const max_leaves = 20_000

pub type GroupSize = Int where 1 <= it <= max_leaves

// `span` is the part of the formula that stands for the group. In A-F8, that's the hyphen for all
// of B to E. `term` is which of the formula's terms it comes from.
pub data Group { signature: Signature, size: GroupSize, span: Span, term: Size }

// One part of a formula, such as G4, A-F8 or A-Z8/4, whose groups have 8 and 4 leaves by turns.
// It's made of the tokens from `start` up to `end`.
pub data Term {
  // It's none for an odd group, such as (*)4, which can't be unfolded.
  first: Signature?,
  last: Signature?,
  sizes: List<Text>,
  // A range or a raised number can't be the name of a leaf, as G4 can.
  is_unmistakable: Bool,
  span: Span,
  start: Int,
  end: Int,
}

fn Term.is_odd(self) -> Bool { @first is none }

const labels = ["collation", "collates", "collating", "formula"]
pub const formats = ["folio", "quarto", "octavo", "duodecimo", "4to", "8vo", "12mo", "16mo", "18mo"]

// Returns the formula's terms, or no terms if there's no formula.
pub fn find(tokens: Tokens) -> List<Term> {
  var best = List<Term>(), best_rank = 0, at = 0
  while at < tokens.count() {
    terms = read_run(tokens, at)
    at = terms.last()?.end else (at + 1)
    if likelihood(tokens, terms) > best_rank {
      best_rank = likelihood(tokens, terms)
      best = terms
    }
  }

  best
}

// How sure it is that these terms are the formula. At 0 they're names of leaves.
fn likelihood(tokens: Tokens, terms: [Term]) -> Int {
  first = terms.first() else return 0
  end = tokens.after_parenthesis(terms[terms.size - 1].end)
  var before = first.start - 1
  while tokens.word(before) is ":" | "," | "'" | "\"" or formats.has(tokens.word(before)) {
    before -= 1
  }

  // Without a colon, "signatures B2 and B3" begins a note.
  is_signatures = tokens.word(before) == "signatures" and tokens.word(before + 1) == ":"
  is_labeled = labels.has(tokens.word(before)) or is_signatures
  if terms.all(term => term.is_odd()) {
    return if is_labeled { 1 } else { 0 }
  }

  if is_labeled { return 3 }
  if terms.any(term => term.is_unmistakable) { return 2 }
  if tokens.ends_sentence(before) and ends_formula(tokens, end) { 1 } else { 0 }
}

// Whether the sentence ends here, or goes on only to the pages or the leaves.
fn ends_formula(tokens: Tokens, at: Int) -> Bool {
  if tokens.word(at) != "," { return tokens.ends_sentence(at) }
  var next = at + 1
  while pagination.looks_like_page(tokens.word(next)) or tokens.word(next) is "," | "(" | ")" {
    next += 1
  }

  tokens.word(next) is "pp" | "[" | "ff." | "fols."
    or tokens.word(next) is "ff" | "leaves" and next > at + 1
}

// Reads terms for as long as they follow one another, passing over any notes in parentheses.
fn read_run(tokens: Tokens, start: Int) -> List<Term> {
  var terms = List<Term>(), at = start, end = start
  while (read_term(tokens, at) else read_odd_term(tokens, at, terms.is_empty())) is some(term) {
    is_before_odd = odd_group.end_of(tokens, term.end) is not none
    end = if is_before_odd { term.end } else { tokens.after_parenthesis(term.end) }
    terms.push(term)
    at = if joins_terms(tokens, end, terms) { end + 1 } else { end }
  }

  // H2 begins a note in "A-F8, H2 torn", and in "A-F8 G4, H2 (torn)", whose terms have no commas.
  // It's a group in "A-F8 G4, H2." and "A-F8 G4, H2(-H2).".
  final = terms.last() else return terms
  is_spaced = terms.any(term => term.start > start and tokens.word(term.start - 1) != ",")
  is_finished = ends_formula(
    tokens,
    if tokens.word(end) is ")" | "'" | "\"" { end + 1 } else { tokens.after_parenthesis(end) },
  ) and (end == final.end or names_own_leaf(tokens, final, end))
  if is_spaced and not is_finished or tokens.is_word(end) or tokens.word(end) is "&" | "-" {
    while terms.last() is some(last) and terms.size > 1 and may_begin_note(tokens, last) {
      _ = terms.pop()
    }
  }

  terms
}

// Only a comma does, but an odd group beyond some other mark mustn't be passed over. A plain one
// there is flagged as a leaf.
fn joins_terms(tokens: Tokens, at: Int, terms: [Term]) -> Bool {
  if tokens.word(at) is not ";" | "\n" | "+" | "and" { return tokens.word(at) == "," }
  odd_group.is_evident(tokens, at + 1)
    or terms.all(term => term.is_odd() and odd_group.is_evident(tokens, term.start))
}

// Whether the parenthesis between a term and `end` names a leaf of that group.
fn names_own_leaf(tokens: Tokens, term: Term, end: Int) -> Bool {
  any at in term.end..end {
    signature.parse_numbered(tokens.leaf_text(at)) is some((group, _))
      and term.first is some(first)
      and (group == first or group == Signature { ..first, series: 1 })
  }
}

// After an ordinary word, as in "Vol. I, A-F8", only an evident one begins a formula.
fn read_odd_term(tokens: Tokens, start: Int, is_first: Bool) -> Term? {
  end = try odd_group.end_of(tokens, start)
  before = tokens.word(start - 1)
  is_in_prose = tokens.is_word(start - 1) and not labels.has(before) and not formats.has(before)
  if is_first and is_in_prose and not odd_group.is_evident(tokens, start) { return none }
  span = tokens.span(start, end)
  Term { first: none, last: none, sizes: [], is_unmistakable: false, span, start, end }
}

fn may_begin_note(tokens: Tokens, term: Term) -> Bool {
  not term.is_unmistakable and not term.is_odd() and tokens.word(term.start - 1) == ","
}

pub fn read_term(tokens: Tokens, start: Int) -> Term? {
  head = skip(tokens, start, "[")
  hyphen = skip(tokens, head + 1, "]")
  is_range =
    tokens.word(hyphen) == "-" and (tokens.touches(hyphen) or not is_numbered(tokens, head))
  tail = if is_range { skip(tokens, hyphen + 1, "[") } else { head }
  (last, size) = try signature.parse_numbered(tokens.text(tail))

  // A8-F8 is another way to write A-F8, but A1-A4 is a range of leaves.
  first = if is_range { try signature.parse(without_size(tokens.text(head), size)) } else { last }
  var sizes: List<Text> = [size], end = tail + 1
  if is_range and tokens.word(end) == "/" and tokens.touches(end) {
    other = tokens.text(end + 1).trim_prefix("^")
    if tokens.is_word(end + 1) {
      sizes.push(other)
      end += 2
    }
  }

  if tokens.joins_leaves(end) or tokens.word(end) == "+" and tokens.touches(end) { return none }
  if head > start { end = skip(tokens, end, "]") }
  Term {
    first,
    last: if is_range { last } else { none },
    sizes,
    is_unmistakable: is_range and not is_numbered(tokens, head)
      or tokens.text(tail).ends_with("^{size}"),
    span: tokens.span(start, end),
    start,
    end,
  }
}

fn skip(tokens: Tokens, at: Int, word: Str) -> Int {
  if tokens.word(at) == word { at + 1 } else { at }
}

fn is_numbered(tokens: Tokens, at: Int) -> Bool {
  signature.parse_numbered(tokens.text(at)) is not none
}

fn without_size(word: Str, size: Str) -> Str { word.trim_suffix(size).trim_suffix("^") }

spec fn stands_for(term: Term, name: Signature, alphabet: Alphabet) -> Bool {
  first = term.first else return false
  if term.last is some(last) {
    belongs_in_range(name, first, last, alphabet)
  } else {
    name == first
  }
}

spec fn is_size(text: Str) -> Bool {
  text.bytes.all(byte => byte.is_digit()) and parsed_int(text) is some(size) and 1 <= size <= 20_000
}

spec fn can_unfold(term: Term) -> Bool {
  first = term.first else return false
  (term.last is none or term.last is some(last) and signature.is_range(first, last))
    and term.sizes.all(text => is_size(text))
}

spec fn comes_from(group: Group, term: Term, alphabet: Alphabet) -> Bool {
  stands_for(term, group.signature, alphabet)
    and term.sizes.any(text => parsed_int(text) == group.size)
}

// Groups go by their terms, and within a term by the alphabet.
spec fn are_in_order(groups: [Group]) -> Bool {
  every later in 0..groups.size {
    every at in 0..later {
      (a, b) = (groups[at], groups[later])
      a.term < b.term or a.term == b.term and not is_in_order(b.signature, a.signature)
    }
  }
}

// Whether these groups are in the formula's order, and each has a letter and a size that it gives.
pub spec fn are_all_written(groups: [Group], terms: [Term], alphabet: Alphabet) -> Bool {
  are_in_order(groups) and every group in groups {
    terms.get(group.term) is some(term) and comes_from(group, term, alphabet)
  }
}

spec fn is_unfolded(term: Term, at: Int, groups: [Group], alphabet: Alphabet) -> Bool {
  every name: Signature {
    if stands_for(term, name, alphabet) {
      any group in groups { group.term == at and group.signature == name }
    }
  }
}

// Whether each term has all of its groups, or else has none and is flagged. A term that's well
// written is left out only from a book that's flagged as too large.
pub spec fn skips_nothing(
  groups: [Group],
  terms: [Term],
  alphabet: Alphabet,
  flags: [Flag],
) -> Bool {
  is_too_large = any flag in flags { flag.message == too_many_leaves }
  every at, term in terms {
    is_left_out = every group in groups { group.term != at }
    can_unfold(term) and is_unfolded(term, at, groups, alphabet)
      or is_left_out and (is_too_large or not can_unfold(term) and is_flagged(term.span, flags))
  }
}

// Returns the groups that the terms stand for, in order, and flags whatever is wrong with them.
pub fn expand(
  tokens: Tokens,
  terms: [Term],
  alphabet: Alphabet,
  edit flags: List<Flag>,
) -> List<Group> {
  claim are_all_written(result, terms, alphabet)
  claim skips_nothing(result, terms, alphabet, flags)

  var groups = List<Group>(), seen = Set<Signature>(), leaf_count = 0
  for at, term in terms {
    invariant are_all_written(groups, terms, alphabet) and every group in groups { group.term < at }
    invariant skips_nothing(groups, terms[..at], alphabet, flags)

    span = term.span
    added = groups_of(tokens, term, at, alphabet) catch problem {
      flags.push(Flag { span, message: problem.message })
      continue
    }

    leaf_count += added.sum(group => group.size)
    if leaf_count > max_leaves {
      flags.push(Flag { span, message: too_many_leaves })
      break
    }

    for message in doubts_about(term, added, seen, alphabet) { flags.push(Flag { span, message }) }
    seen.extend(added.map(group => group.signature))
    groups.append(added)
  }

  if terms.last() is some(last) and not last.is_odd() and runs_into_prose(tokens, last) {
    message = "Is this a group or a leaf? End the formula with a full stop or a comma."
    flags.push(Flag { span: last.span, message })
  }

  groups
}

// In "A-F8 G4 H2 torn", H2 is taken for a group, but it may be a leaf that the book doesn't have.
fn runs_into_prose(tokens: Tokens, last: Term) -> Bool {
  next = tokens.after_parenthesis(last.end)
  is_prose = tokens.is_word(next) and not tokens.is_number(next)
  is_prose and not last.is_unmistakable and tokens.word(next) is not "pp" | "ff." | "fols." | "with"
}

type Unusable { message: Text }

pub const too_many_leaves: Text = "A book can't have more than {max_leaves.with_commas()} leaves."

fn groups_of(tokens: Tokens, term: Term, index: Size, alphabet: Alphabet) -> List<Group> {
  claim succeeds == can_unfold(term)
  claim if succeeds {
    are_in_order(result) and is_unfolded(term, index, result, alphabet)
  }

  claim if succeeds {
    every group in result { group.term == index and comes_from(group, term, alphabet) }
  }

  first = term.first else {
    written = tokens.items[term.start..term.end].map(token => token.text).join("")
    fail Unusable {
      message: "{written} can't be unfolded. Write a group's letter or sign, and then its leaves, as in a4 or *4.",
    }
  }

  sizes = term.sizes.map(text => group_size(text))
  last =
    term.last else return [Group { signature: first, size: sizes[0], span: term.span, term: index }]
  signatures = signature.range(first, last, alphabet) catch reason {
    fail Unusable {
      message: match reason {
        :backward => "The range {first}-{last} runs backward."
        :unlike_ends => "A range can't run from {first} to {last}, which is of another kind."
      },
    }
  }

  hyphen = term.start
    + (tokens.items[term.start..].find_where(token => token.word == "-")
      else panic("a range has a hyphen"))
  List.filled_by(signatures.size, at => {
    (start, end) = if at == 0 {
      (term.start, hyphen)
    } else if at + 1 < signatures.size {
      (hyphen, hyphen + 1)
    } else {
      (hyphen + 1, term.end)
    }

    Group {
      signature: signatures[at],
      size: sizes[at % sizes.size],
      span: tokens.span(start, end),
      term: index,
    }
  })
}

fn group_size(text: Str) -> GroupSize {
  claim succeeds == is_size(text)
  claim if succeeds { parsed_int(text) == result }

  if not tokens.is_digits(text) or text.to_int() == 0 {
    fail Unusable { message: "A group can't have {text} leaves." }
  }

  size = text.to_int() else fail Unusable { message: too_many_leaves }
  GroupSize.of(size) else fail Unusable { message: too_many_leaves }
}

// What's suspect about a term that can still be unfolded.
fn doubts_about(
  term: Term,
  groups: [Group],
  seen: Set<Signature>,
  alphabet: Alphabet,
) -> List<Text> {
  var doubts = List<Text>()
  for named in [term.first, term.last] {
    if named is some(end) and end.letter() is some(letter) and not alphabet.has(letter) {
      doubts.push_unique("The formula names {end}, but the alphabet omits that letter.")
    }
  }

  if groups.first_where(group => group.size > 1 and group.size % 2 == 1) is some(odd) {
    doubts.push("{odd.signature} has {odd.size} leaves, but folding gives an even number.")
  }

  if groups.first_where(group => seen.has(group.signature)) is some(again) {
    name = again.signature
    doubts.push("The formula has {name} twice. If the signing starts again, write ^2{name}.")
  }

  doubts
}
