// Finds every leaf, group and page that a description names, whatever it says about them.
part folio_places, own_groups, pauses

import ./book { LeafName }
import ./counts
import ./flag { Span }
import ./folios
import ./formula { Group, Term }
import ./odd_group
import ./pagination { Number, Unit }
import ./signature { Round, Signature }
import ./tokens { Tokens, is_digits }
import ./wording

// Each case has the first and the last of a range, which are the same if there's only one.
pub type Target =
  | leaves(LeafName, LeafName)
  | groups(Signature, Signature)
  // These are pages, or leaves that are named by their numbers.
  | numbered(Number, Number, is_bracketed: Bool)
  // Its number is too large for any book, or is page 0.
  | impossible
  // It's written like a part of a formula, as A-F8 and (a)4 are.
  | stray_term

pub type Side = before | after | facing | between

pub table side_of(word: Str) -> Side? {
  "before" or "preceding" or "precedes" => :before
  "after" or "following" or "follows"   => :after
  "facing" or "face" or "faces"         => :facing
  "opposite" or "opp" or "at"           => :facing
  "between"                             => :between
  else                                  => none
}

// It's made of the tokens from `start` up to `end`. `side` comes from the word at `side_word`, or
// from earlier in its list, as in "facing B1, C1".
pub data Place {
  target: Target,
  side: Side?,
  side_word: Int?,
  is_verso: Bool,
  span: Span,
  start: Int,
  end: Int,
}

// Returns its first and its last leaf, group or page, if they differ.
pub fn Place.ends(self) -> (Target, Target)? {
  match @target {
    :leaves(a, b) if a != b => (Target.leaves(a, a), Target.leaves(b, b))
    :groups(a, b) if a != b => (Target.groups(a, a), Target.groups(b, b))
    :numbered(a, b, is_bracketed) if a != b =>
      (Target.numbered(a, a, is_bracketed), Target.numbered(b, b, is_bracketed))
    else => none
  }
}

// It's none unless the place is named by a page's or a leaf's number.
pub fn Place.unit(self) -> Unit? {
  if @target is :numbered(first, _, _) { first.unit } else { none }
}

// For what's bound in a gap, "between B2-3" means "between B2 and B3".
pub fn Place.as_gaps(self) -> List<Place> {
  if @side == :between and @ends() is some((first, last)) {
    return [Place { ..self, target: first }, Place { ..self, target: last, side: :before }]
  }

  [self]
}

pub fn Place.is_within(self, outer: Span?) -> Bool {
  outer is some(span) and span.start <= @span.start < span.end
}

// Places that are listed together, as in "A1 (blank), B2-4 and G4". In "B2 (pp. 3-4)", the list of
// pages explains B2.
pub data PlaceList { places: List<Place>, explains: Place? }

// What follows one of these is a number in a catalog, as in "Wing B1234", and not a leaf.
const citations = ["wing", "estc", "stc", "istc", "goff", "adams", "vd16", "shelfmark", "ref"]

pub fn is_group_word(word: Str) -> Bool {
  word is "gathering" | "gatherings" | "quire" | "quires" | "group" | "groups" | "sig" | "sigs"
    | "signature" | "signatures"
}

// Whether this is a word such as "sig." with a group or a leaf after it.
pub fn labels_a_place(tokens: Tokens, at: Int) -> Bool {
  is_group_word(tokens.word(at))
    and (read_group(tokens, at + 1) is not none or read_leaf(tokens, at + 1, none) is not none)
}

pub fn names_signed_leaf(tokens: Tokens, at: Int) -> Bool {
  read_leaf(tokens, at, none) is not none
}

pub fn begins_at(tokens: Tokens, at: Int) -> Bool { read_target(tokens, at, none) is not none }

// Returns the list such as "A1, B2.7 and f. 12" that begins here, or no places.
pub fn read_list(tokens: Tokens, start: Int) -> List<Place> {
  var list = List<Place>(), at = start
  while read_place(tokens, at, list.last_items(2), at) is some(place) {
    at = after_separator(tokens, place.end)
    list.push(place)
  }

  list
}

// A bare number or letter is a place if one of these follows, as in "pp. 7, 3 torn".
const words_after_place = [
  "and", "is", "are", "both", "blank", "lacking", "missing", "wanting", "torn", "loose", "stained",
  "foxed", "browned", "repaired", "soiled",
]

pub fn find(tokens: Tokens, own_groups: OwnGroups) -> List<PlaceList> {
  var lists = List<PlaceList>(), latest: Place? = none, at = 0

  // For each position where a list could go on, which list that is.
  var open_lists = Map<Int, Size>()
  while at < tokens.count() {
    open = open_lists.get(at)
    earlier = if open is some(index) {
      copy lists[index].places.last_items(2)
    } else {
      List<Place>()
    }

    written = (read_place(tokens, at, earlier, latest?.end else 0)
        else read_after_pause(tokens, at, latest)) else {
      at += 1
      continue
    }

    place = own_groups.resolve(tokens, written)
    index = open else lists.size
    if open is none {
      is_bracketed = tokens.word(at - 1) == "(" and tokens.word(place.end) == ")"
      is_explaining = is_bracketed and latest?.end == at - 1
      lists.push(PlaceList { places: [], explains: if is_explaining { latest } else { none } })
    }

    lists[index].places.push(place)
    next = after_separator(tokens, tokens.after_parenthesis(place.end))
    changes_side = place.side is not none and side_of(tokens.word(next)) is not none
    open_lists[if changes_side { next + 1 } else { next }] = index

    // A leaf's number, but not a year, goes on from "the blank (G2) and 3".
    beyond = after_separator(tokens, place.end + 1)
    is_small_number = tokens.is_number(beyond) and tokens.word(beyond).size <= 2
    if tokens.word(place.end) == ")" and is_small_number and lists[index].explains is none {
      if (place.target is :leaves(..) or place.unit() == :leaf) and beyond > place.end + 1 {
        _ = open_lists.get_or_insert(beyond, index)
      }
    }

    latest = place
    at = place.end
  }

  lists
}

fn after_separator(tokens: Tokens, at: Int) -> Int {
  if tokens.joins_leaves(at) { return at + 1 }
  next = if tokens.word(at) is "," | "/" | "·" | "+" { at + 1 } else { at }
  if tokens.word(next) is "and" | "or" | "&" { next + 1 } else { next }
}

// `earlier` is the end of the list that it would go on, and `floor` is where the last place ended.
fn read_place(tokens: Tokens, start: Int, earlier: [Place], floor: Int) -> Place? {
  (target, end) = try read_target(tokens, start, earlier.last())
  side_word = find_side_word(tokens, start, floor)
  side = if side_word is some(at) { side_of(tokens.word(at)) } else { carried_side(earlier) }
  is_verso = tokens.word(end) == "verso"
    or if target is :numbered(first, _, _) and first.unit is :leaf {
      is_folio_verso(tokens, start)
    } else {
      split_side(tokens.leaf_text(start, true)).1
    }

  full_end = if tokens.word(end) is "recto" | "verso" { end + 1 } else { end }
  span = tokens.span(start, full_end)
  Place { target, side, side_word, is_verso, span, start, end: full_end }
}

// The leaf may have a name, as in "plate facing the title (A1)". But "the facing leaf (B2)" and
// "woodcut at the end (G4)" give no side.
fn find_side_word(tokens: Tokens, start: Int, floor: Int) -> Int? {
  near = if tokens.word(start - 1) is "leaf" | "sig" | "signature" | "[" {
    start - 2
  } else {
    start - 1
  }

  if gives_side(tokens, near) { return near }

  far = wording.start_of_name(tokens, start, floor) - 1
  (before, word) = (tokens.word(far - 1), tokens.word(far))
  if not gives_side(tokens, far) or word == "at" { return none }
  is_after_thing =
    wording.topic_at(tokens, far - 1) is some(:picture(_)) or before is "inserted" | "in" | "to"
  is_preposition = word is "facing" | "opposite" and tokens.word(far + 1) == "the"
  if is_after_thing or is_preposition { far } else { none }
}

pub fn gives_side(tokens: Tokens, at: Int) -> Bool {
  match tokens.word(at) {
    "face" => tokens.word(at - 1) == "to"
    "follows" => tokens.word(at - 1) != "as"
    else => side_of(tokens.word(at)) is not none
  }
}

// After "between", places come in pairs, and a range is a pair by itself.
fn carried_side(earlier: [Place]) -> Side? {
  last = try earlier.last()
  if last.side == :between {
    return if last.ends() is none { :before } else { :between }
  }

  ends_pair =
    last.side_word is none and earlier.size > 1 and earlier[earlier.size - 2].side == :between
  if ends_pair { :between } else { last.side }
}

fn read_target(tokens: Tokens, at: Int, previous: Place?) -> (Target, Int)? {
  if formula.read_term(tokens, at) is some(term) and term.is_unmistakable {
    return (:stray_term, term.end)
  }

  word = tokens.word(at)
  if word == "("
      and signature.parse(tokens.text(at + 1)) is not none
      and tokens.word(at + 2) == ")" {
    if tokens.touches(at + 3) and odd_group.end_of(tokens, at) is some(end) {
      return (:stray_term, end)
    }
  }

  if find_folio(tokens, at) is some(head) { return read_folios(tokens, at, head) }

  is_title_page = tokens.word(at - 1) is "title" | "-" and word == "page"
  is_leaf = tokens.text(at) == "P" and has_bracketed_number(tokens, at)
  if pagination.is_page_word(word) and not is_title_page and not is_leaf {
    // "16 pp. 3 plates" is two counts.
    is_count = folios.follows_count(tokens, at) and counts.leads_to_pictures(tokens, at + 1)
    if not is_count and read_pages(tokens, at + 1) is some(found) { return found }

    // With no number, it's a letter in "gatherings O and P".
    return if previous?.target is some(:groups(..)) { read_groups(tokens, at) } else { none }
  }

  if is_group_word(word) and read_leaves(tokens, at + 1, none) is none {
    return read_groups(tokens, at + 1)
  }

  if read_leaves(tokens, at, none) is some(found) {
    return if is_something_else(tokens, at) { none } else { found }
  }

  earlier = try previous
  is_continued = tokens.joins_leaves(at - 1)
    or may_end_place(tokens, at + 1) and not counts.leads_to_pictures(tokens, at)
  match earlier.target {
    :leaves(_, last) if is_next_in_list(tokens, at, is_continued) =>
      read_leaves(tokens, at, implied_by(tokens, last, earlier.start))
    :numbered(_, last, _) if last.unit is :leaf => read_next_folios(tokens, at, last)
    :numbered(_, last, _) if is_continued or is_next_page(tokens, at, last) =>
      read_pages(tokens, at)
    :groups(..) => read_groups(tokens, at)
    else => none
  }
}

fn may_end_place(tokens: Tokens, next: Int) -> Bool {
  not tokens.is_word(next) or words_after_place.has(tokens.word(next))
}

// A lower number after a comma is a count, as in "facing pp. 10 and 20, 2 colored".
fn is_next_page(tokens: Tokens, at: Int, last: Number) -> Bool {
  number = tokens.word(at).to_int() else return false
  is_lower = tokens.word(at - 1) == "," and last.numerals is :arabic and number <= last.value
  not is_lower and is_next_in_list(tokens, at, false)
}

// After a place and a comma or "and", any number is another place, unless it's a count or a size.
fn is_next_in_list(tokens: Tokens, at: Int, is_continued: Bool) -> Bool {
  if tokens.joins_leaves(at - 1) or tokens.word(at - 1) is not "," | "and" | "&" {
    return is_continued
  }

  not is_count_or_size(tokens, at)
}

fn is_count_or_size(tokens: Tokens, number: Int) -> Bool {
  tokens.word(number + 1) is "x" | "cm" | "mm" | "inches" or counts.leads_to_noun(tokens, number)
}

// Whether a word that looks like a leaf is a citation, a size such as 20x13 cm, or a count.
fn is_something_else(tokens: Tokens, at: Int) -> Bool {
  is_size = tokens.text(at).contains("x") and tokens.word(at + 1) is "cm" | "mm" | "inches"
  is_citation(tokens, at, at + 1) or is_size or is_six(tokens, at)
}

// After a colon, it has to end its note, as G4 doesn't in "bookplate of John Adams: G4 missing".
pub fn is_citation(tokens: Tokens, at: Int, end: Int) -> Bool {
  if tokens.word(at - 1) != ":" { return citations.has(tokens.word(at - 1)) }
  ends_note = tokens.ends_sentence(end)
    or tokens.word(end) is ")" | "]"
    or tokens.word(end) == "," and citations.has(tokens.word(end + 1))
  citations.has(tokens.word(at - 2)) and ends_note
}

// "Six" is S9 only where it can't be a count, as in "tear to Six."
fn is_six(tokens: Tokens, at: Int) -> Bool {
  before = tokens.word(at - 1)
  is_led = wording.lack_words.has(before) or wording.is_preposition(before) and before != "of"
  tokens.text(at) == "Six" and not (is_led and tokens.ends_sentence(at + 1))
}

// A bare number is a leaf of this group. It may be roman only after a leaf whose number is.
type Implied { group: Signature, is_roman: Bool = false }

fn implied_by(tokens: Tokens, leaf: LeafName, at: Int) -> Implied {
  Implied { group: leaf.signature, is_roman: tokens.leaf_text(at, true) != tokens.text(at) }
}

fn read_leaves(tokens: Tokens, at: Int, implied: Implied?) -> (Target, Int)? {
  (first, end) = try read_leaf(tokens, at, implied)
  name = first else return (:impossible, end)
  mark = if tokens.word(end) == "]" { end + 1 } else { end }
  if start_of_far_end(tokens, mark) is some(far) {
    head = if tokens.word(far) == "[" and not tokens.is_number(far + 1) { far + 1 } else { far }
    if read_leaf(tokens, head, implied_by(tokens, name, at)) is some((last, range_end))
        and not (is_signed(tokens, range_end - 1)
          and parts_two_notes(tokens, at, mark, range_end)) {
      return (if last is some(other) { :leaves(name, other) } else { :impossible }, range_end)
    }
  }

  (:leaves(name, name), end)
}

// Returns where a range's far end would begin, if there's a dash or a word such as "to" at `mark`.
fn start_of_far_end(tokens: Tokens, mark: Int) -> Int? {
  if is_close_hyphen(tokens, mark) { return mark + 1 }
  far = match tokens.word(mark) {
    "-" if tokens.word(mark + 1) == "-" => mark + 2
    "-" | "—" | "to" | "through" | "thru" => mark + 1
    else => return none
  }

  if tokens.is_number(far) and is_count_or_size(tokens, far) { none } else { far }
}

fn is_close_hyphen(tokens: Tokens, at: Int) -> Bool {
  tokens.word(at) == "-" and tokens.touches(at) and tokens.word(at + 1) != "-"
}

// A dash does where the leaf on each side has words of its own, as in "lacks A1 - B2 torn".
fn parts_two_notes(tokens: Tokens, start: Int, mark: Int, end: Int) -> Bool {
  is_dash = not tokens.is_word(mark) and not is_close_hyphen(tokens, mark)
  next = tokens.after_parenthesis(end)
  has_words_after = tokens.is_word(next) and tokens.word(next) is not "and" | "as"
  is_dash and tokens.is_word(start - 1) and has_words_after
}

// Whether it's more than a bare number.
fn is_signed(tokens: Tokens, at: Int) -> Bool {
  not is_digits(split_side(tokens.leaf_text(at, true)).0)
}

// Returns the leaf and where it ends. The leaf is none if its number doesn't fit in an Int.
fn read_leaf(tokens: Tokens, at: Int, implied: Implied?) -> (LeafName?, Int)? {
  if is_spelled_apart(tokens, at) and signature.parse(tokens.text(at)) is some(group) {
    number_at = if tokens.word(at + 1) == "." { at + 2 } else { at + 1 }
    if tokens.is_number(number_at) { return read_leaf(tokens, number_at, Implied { group }) }
  }

  // A sign and its roman number are two tokens, as in *iij.
  if signature.parse(tokens.text(at)) is some(group) and group.letter() is none {
    if tokens.touches(at + 1)
        and tokens.is_in_small_letters(at + 1)
        and not is_signed(tokens, at + 1) {
      return read_leaf(tokens, at + 1, Implied { group, is_roman: true })
    }
  }

  if has_bracketed_number(tokens, at) and signature.parse(tokens.text(at)) is some(group) {
    return ((try read_leaf(tokens, at + 2, Implied { group })).0, at + 4)
  }

  text = tokens.leaf_text(at, implied?.is_roman else false)
  word = split_side(text).0
  (group, digits) = if is_digits(word) {
    (try implied?.group, word)
  } else {
    try signature.parse_numbered(word)
  }

  inserted = tokens.word(at + 2).trim_prefix("χ").trim_prefix("chi")
  is_inserted = tokens.word(at + 1) == "+" and tokens.touches(at + 2) and is_digits(inserted)
  end = if is_inserted { at + 3 } else { at + 1 }
  number = digits.to_int() else return (none, end)
  extra = (if is_inserted { inserted } else { "0" }).to_int() else return (none, end)
  (LeafName { signature: group, number, extra }, end)
}

// Whether a signature here could be parted from its number, as in "leaf H 7" or "H.7" but not in
// "c.1750".
fn is_spelled_apart(tokens: Tokens, at: Int) -> Bool {
  is_capital = tokens.text(at) != tokens.word(at)
  is_dotted = tokens.word(at + 1) == "." and tokens.joins_leaves(at + 1)
  is_capital and is_dotted
    or tokens.word(at - 1) is "leaf" | "sig" | "signature" and tokens.is_number(at + 1)
}

// It has in G[4]. With a small letter, it may be pages, as ii[2] and p[3] are.
fn has_bracketed_number(tokens: Tokens, at: Int) -> Bool {
  is_bracketed =
    tokens.word(at + 1) == "[" and tokens.is_number(at + 2) and tokens.word(at + 3) == "]"
  is_bracketed and tokens.touches(at + 1) and not tokens.is_in_small_letters(at)
}

// Returns B2 for B2r, B2verso or the like, and whether that's the back of the leaf. A bare number
// takes only r or v, since 8vo isn't a leaf.
fn split_side(word: Str) -> (Str, Bool) {
  end = 1 + (word.bytes.find_last_where(byte => byte.is_digit()) else return (word, false))
  (name, side) = (word[..end], word[end..].trim_prefix("^"))
  if is_digits(name) and side is not "r" | "v" { return (word, false) }
  match side {
    "r" | "a" | "ro" | "recto" => (name, false)
    "v" | "b" | "vo" | "verso" => (name, true)
    else => (word, false)
  }
}

fn read_groups(tokens: Tokens, at: Int) -> (Target, Int)? {
  (first, end) = try read_group(tokens, at)
  if start_of_far_end(tokens, end) is some(far)
      and read_group(tokens, far) is some((last, range_end)) {
    return (:groups(first, last), range_end)
  }

  (:groups(first, first), end)
}

// Returns the group and where it ends. It may be in brackets or quotes.
fn read_group(tokens: Tokens, at: Int) -> (Signature, Int)? {
  is_enclosed = tokens.word(at) is "[" | "'" | "‘" | "\"" | "“"
    and tokens.word(at + 2) is "]" | "'" | "’" | "\"" | "”"
  if is_enclosed { return (try signature.parse(tokens.text(at + 1)), at + 3) }

  is_article = tokens.text(at) == "a"
    and tokens.is_word(at + 1)
    and not words_after_place.has(tokens.word(at + 1))
  if is_article { none } else { (try signature.parse(tokens.text(at)), at + 1) }
}

// In "pp. [1]-4", the first is page 1 of those numbered pages, and not of some unnumbered ones.
fn read_pages(tokens: Tokens, start: Int) -> (Target, Int)? {
  is_opened = tokens.word(start) == "["
  head = if is_opened { start + 1 } else { start }
  if not pagination.looks_like_page(tokens.word(head)) { return none }
  mark = if is_opened and tokens.word(head + 1) == "]" { head + 2 } else { head + 1 }
  far = if tokens.word(mark) == "/" { mark + 1 } else { start_of_far_end(tokens, mark) else head }
  inner = if pagination.is_in_brackets(tokens, far + 1) { far + 1 } else { far }
  tail = if pagination.looks_like_page(tokens.word(inner)) { inner } else { head }

  is_closed = tokens.word(tail + 1) == "]"
    and (tail > far or is_opened and (tail == head or mark == head + 1))
  end = if is_closed { tail + 2 } else { tail + 1 }
  is_bracketed = is_opened and (is_closed or mark == head + 1)
  first = pagination.parse_number(tokens.word(head)) else return (:impossible, end)
  last =
    pagination.parse_far_end(tokens.word(head), tokens.word(tail)) else return (:impossible, end)
  (:numbered(first, last, is_bracketed), end)
}
