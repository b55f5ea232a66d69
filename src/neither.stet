// "Neither A1 nor A2 is missing" and "lacks neither A1 nor A2" say that both are there.
import ./tokens { Tokens }
import ./wording { end_of_loss, helping_verbs, is_state }

// No two names take more tokens than this.
const longest_names = 32

// Whether "neither" denies the word of loss that's at `loss`.
pub fn denies(tokens: Tokens, loss: Int) -> Bool {
  tokens.word(loss + 1) == "neither" or find_before(tokens, loss) is not none
}

// Returns the position of each token in the names that it says are there. It says nothing of them
// in "neither A1 nor A2 is missing a corner".
pub fn find_spared(tokens: Tokens) -> Set<Int> {
  var spared = Set<Int>()
  for loss in 0..tokens.count() {
    end = end_of_loss(tokens, loss) else continue
    if tokens.word(end) == "neither" {
      for at in end..end + longest_names {
        is_name = tokens.word(at) == "("
          and every inner in at..tokens.after_parenthesis(at) { end_of_loss(tokens, inner) is none }

        has_turned = tokens.word(at) == "," or is_turn(tokens.word(at)) and not is_name
        if has_turned or ends_names(tokens, at) { break }
        spared.add(at)
      }
    } else if find_before(tokens, loss) is some(first)
        and (not tokens.is_word(end) or tokens.word(end) is "and" | "but" | "from" | "in") {
      for at in first..loss { spared.add(at) }
    }
  }

  spared
}

// Returns the position of "neither", if only names joined by "nor" part it from this word's verb.
fn find_before(tokens: Tokens, loss: Int) -> Int? {
  var at = loss - 1, has_nor = false, is_in_aside = false
  while helping_verbs.has(tokens.word(at)) { at -= 1 }

  // A comma may only close an aside, as in "neither A1 nor G4, a blank, is missing".
  has_aside = tokens.word(at) == "," and at < loss - 1
  for earlier in reverse at - longest_names..=at {
    match tokens.word(earlier) {
      "neither" => return if has_nor { earlier } else { none }
      "nor" => has_nor = true
      ")" => is_in_aside = true
      "(" if is_in_aside => is_in_aside = false
      "," if not has_nor and not has_aside => break
      _ if is_in_aside and not tokens.ends_sentence(earlier) => {}
      _ if ends_names(tokens, earlier) or is_turn(tokens.word(earlier)) => break
      else => {}
    }
  }

  none
}

fn ends_names(tokens: Tokens, at: Int) -> Bool {
  word = tokens.word(at)
  tokens.ends_sentence(at)
    or word == "-" and not tokens.touches(at)
    or wording.joining_words.has(word)
    or helping_verbs.has(word)
    or is_state(tokens, at)
    or end_of_loss(tokens, at) is not none
}

// Whether this begins another note. A denied loss stops sooner than a denied presence does.
fn is_turn(word: Str) -> Bool {
  wording.turning_words.has(word) or word is "&" | "(" | "with"
}
