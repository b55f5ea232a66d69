// A portrait, a table, a plan or a chart may be printed on a leaf. It's bound in, as a map is, only
// if it's called folding or is placed by "facing".
import ./adjectives { most_adjectives }
import ./places
import ./signature
import ./tokens { Tokens }
import ./wording { Picture, is_participle, names_a_leaf, topic_of }

pub table kind_of(noun: Str) -> Picture? {
  "portrait" or "portraits" => :portrait
  "table" or "tables"       => :table
  "plan" or "plans"         => :plan
  "chart" or "charts"       => :chart
  else                      => none
}

// Returns the kind of the noun that's here, if it's one of those and is bound in.
pub fn kind_at(tokens: Tokens, at: Int) -> Picture? {
  kind = try kind_of(tokens.word(at))
  is_bound_in = is_called_folding(tokens, at) or is_placed_by_facing(tokens, at)
  if is_bound_in and not is_subject_of_plate(tokens, at) { kind } else { none }
}

// It is in "2 folding engraved tables" and "2 tables, both folding", but not in "table, folding
// map".
fn is_called_folding(tokens: Tokens, noun: Int) -> Bool {
  for at in reverse noun - most_adjectives..noun {
    if tokens.word(at) == "folding" { return true }
    is_wrapped = tokens.word(at) == "\n" and tokens.is_in_small_letters(at + 1)
    if not is_wrapped and not may_describe_picture(tokens, at) { break }
  }

  var at = if tokens.word(noun + 1) is "," | "(" { noun + 2 } else { noun + 1 }
  if tokens.word(at) is "is" | "are" | "both" | "all" { at += 1 }
  has_own_noun = may_describe_picture(tokens, at + 1) or names_a_leaf(tokens.word(at + 1))
  tokens.word(at) == "folding" and not has_own_noun
}

// Whether this may come between "folding" and its noun. Unlike `adjectives.is_adjective`, it
// allows a number or a plural, and "and" between two words such as "folding" and "colored".
fn may_describe_picture(tokens: Tokens, at: Int) -> Bool {
  word = tokens.word(at)
  if word is "and" | "," {
    return is_participle(tokens.word(at - 1)) and is_participle(tokens.word(at + 1))
  }

  is_other = wording.is_preposition(word) or wording.joining_words.has(word) or names_a_leaf(word)
  word is "-" | "woodcut" or tokens.is_word(at) and not is_other
}

// It is in "portrait of the author, facing A1", but not in "portrait on A1v facing A2".
fn is_placed_by_facing(tokens: Tokens, noun: Int) -> Bool {
  if tokens.word(noun + 1) == "and" { return false }
  for at in noun + 1..tokens.count() {
    word = tokens.word(at)
    if places.gives_side(tokens, at) and word != "at" {
      return places.side_of(word) == :facing and tokens.word(at + 1) is not "left" | "right"
    }

    goes_on = if tokens.is_word(at) {
      is_leaf = signature.parse_numbered(tokens.leaf_text(at)) is not none
        or places.find_folio(tokens, at) is not none
      not is_leaf and topic_of(word) is none and kind_of(word) is none
    } else {
      wording.is_within_name(word)
        or word is "(" | ")"
        or word == "," and places.gives_side(tokens, at + 1)
    }

    if not goes_on { break }
  }

  false
}

// It is in "frontispiece portrait" and "2 plates of plans".
fn is_subject_of_plate(tokens: Tokens, noun: Int) -> Bool {
  for at in reverse noun - most_adjectives..noun {
    word = tokens.word(at)
    if topic_of(word) is some(:picture(kind)) and kind is not :illustration { return true }
    is_link = word is "of" | "(" or word == "with" and tokens.word(at - 1) == "frontispiece"
    begins_another = word is "and" | "," or wording.is_cardinal(tokens, at)
    if begins_another or not is_link and not may_describe_picture(tokens, at) { break }
  }

  false
}
