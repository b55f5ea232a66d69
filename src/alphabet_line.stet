// The description itself names its alphabet, as in "Alphabet: omits J, U, W."
import ./alphabet { Alphabet, capital }
import ./flag { Flag }
import ./tokens { Tokens }

// Returns the alphabet that's named, or the printers' if none is.
pub fn find(tokens: Tokens, edit flags: List<Flag>) -> Alphabet {
  var chosen: Alphabet? = none
  for start in 0..tokens.count() {
    if not is_label(tokens, start) { continue }
    span = tokens.span(start, start + 2)
    if chosen is not none {
      flags.push(Flag { span, message: "The alphabet has already been given." })
    } else if read_line(tokens, start) is some((named, _)) {
      chosen = named
    } else {
      message = `Write "Alphabet: omits J, U, W." or "Alphabet: omits none."`
      flags.push(Flag { span, message })
    }
  }

  chosen else Alphabet.printers()
}

fn is_label(tokens: Tokens, at: Int) -> Bool {
  tokens.word(at) == "alphabet" and tokens.word(at + 1) == ":"
}

// Returns the alphabet whose label is at `start`, and where its sentence ends.
fn read_line(tokens: Tokens, start: Int) -> (Alphabet, Int)? {
  if tokens.word(start + 2) != "omits" { return none }
  var letters = "", end = start + 3
  while not tokens.ends_sentence(end) {
    word = tokens.word(end)
    if word.size == 1 and word[0].is_letter() {
      letters.add(word)
    } else if word is not "," | "and" | "none" {
      return none
    }

    end += 1
  }

  (Alphabet.without(letters), end)
}

fn named(text: Str) -> (Text, Int) {
  var flags = List<Flag>()
  (
    find(Tokens.new(text), edit flags).omitted.map(letter => "{capital(letter)}").join(""),
    flags.size,
  )
}

expect named("A-Z8") == ("JUW", 0)
expect named("A-Z8. Alphabet: omits V, j and W. Calf.") == ("JVW", 0)
expect named("Alphabet: omits none") == ("", 0)
expect named("Alphabet: Greek") == ("JUW", 1)
expect named("Alphabet: omits J\nAlphabet: omits U") == ("J", 1)
