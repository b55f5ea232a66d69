// Tells a number that counts something from one that names a leaf or a page.
part of counts

// Whether the number here counts leaves, pages or pictures, as in "2 engraved and folding
// plates" and "2 of the 12 maps".
pub fn leads_to_noun(tokens: Tokens, number: Int) -> Bool {
  find_counted_noun(tokens, number) is not none
}

// The start of a range such as 7-8 doesn't.
pub fn leads_to_pictures(tokens: Tokens, number: Int) -> Bool {
  noun = find_counted_noun(tokens, number) else return false
  tokens.word(number + 1) != "-" and topic_at(tokens, noun) is some(:picture(_))
}

// These are counted like leaves and pictures, though no note is read as being about them.
const other_counted_nouns = [
  "page", "p", "ff", "ll", "folio", "sheet", "other", "picture", "portrait", "plan", "chart",
  "table", "figure", "view", "frontispiece",
]

fn find_counted_noun(tokens: Tokens, number: Int) -> Int? {
  for at in number + 1..=number + farthest_noun {
    (before, word) = (tokens.word(at - 1), tokens.word(at))
    is_noun = wording.topic_of(word) is not none
      or other_counted_nouns.has(word.trim_suffix("s"))
      or other_counted_nouns.has(word)
    is_plural = word.ends_with("s") or word is "p" | "pp" | "ff" | "ll"

    // "G3 and 4 blank" is two leaves.
    if is_noun and (is_plural or tokens.word(number) == "1") { return at }

    goes_on = match word {
      "of" | "or" => before == "(" or at == number + 1
      "the" => before == "of"
      "(" => tokens.word(at + 1) == "of"
      ")" => tokens.word(at - 2) == "of"
      "and" | "," => wording.is_participle(before)
        and not wording.is_state(tokens, at - 1)
        and topic_at(tokens, at + 1) is none
      "-" | "following" | "preceding" => true
      _ if tokens.is_number(at) => before is "of" | "or" | "the" | "-"
      else => tokens.is_word(at)
        and not wording.is_preposition(word)
        and not wording.joining_words.has(word)
        and not wording.verbs_of_having.has(word)
        and not wording.is_verb_of_harm(word)
        and wording.end_of_loss(tokens, at) is none
    }

    if not goes_on { break }
  }

  none
}
