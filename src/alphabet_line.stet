// The description itself names its alphabet, as in "Alphabet: omits J, U, W."
import ./alphabet { Alphabet, capital }
import ./flag { Flag, Span }
import ./normalize
import ./tokens { Tokens }

// Returns the alphabet that's named, or the printers' if none is, and blanks out its letters.
pub fn extract(edit tokens: Tokens, edit flags: List<Flag>) -> Alphabet {
  var chosen: Alphabet? = none
  for start in 0..tokens.count() {
    if not is_label(tokens, start) { continue }
    span = tokens.span(start, start + 2)
    if chosen is not none {
      flags.push(Flag { span, message: "The alphabet has already been given." })
    } else if read_line(tokens, start) is some((named, end)) {
      chosen = named
      tokens.blank_out(start, end)
    } else {
      message = `Write "Alphabet: omits J, U, W." or "Alphabet: omits none."`
      flags.push(Flag { span, message })
    }
  }

  chosen else Alphabet.printers()
}

// Returns what to replace in the text, and with what, to make it name this alphabet.
pub fn rewrite(text: Str, chosen: Alphabet) -> (Span, Text) {
  words = normalize.tokens_of(text)
  for start in 0..words.count() {
    if is_label(words, start) and read_line(words, start) is some((_, end)) {
      return (words.span(start + 2, end), "{chosen}")
    }
  }

  line_break = if text.is_empty() or text.ends_with("\n") { "" } else { "\n" }
  (Span { start: text.size, end: text.size }, "{line_break}Alphabet: {chosen}.\n")
}

fn is_label(tokens: Tokens, at: Int) -> Bool {
  tokens.word(at) == "alphabet" and tokens.word(at + 1) == ":"
}

// Returns the alphabet whose label is at `start`, and where its sentence ends.
fn read_line(tokens: Tokens, start: Int) -> (Alphabet, Int)? {
  if tokens.word(start + 2) != "omits" { return none }
  var letters = "", end = start + 3
  while not tokens.ends_sentence(end) {
    word = tokens.word(end)
    if word.size == 1 and word[0].is_letter() {
      letters.add(word)
    } else if word is not "," | "and" | "none" {
      return none
    }

    end += 1
  }

  if end == start + 3 or goes_on_after(tokens, end) { return none }
  (Alphabet.without(letters), end)
}

// Whether there's another letter beyond the stop, as in "omits J; U; W" but not "omits J. A fine
// copy".
fn goes_on_after(tokens: Tokens, stop: Int) -> Bool {
  (letter, next) = (tokens.word(stop + 1), stop + 2)
  is_alone =
    tokens.ends_sentence(next) or tokens.word(next) is "," | "and" or tokens.is_number(next)
  letter.size == 1 and letter[0].is_letter() and is_alone
}

fn named(text: Str) -> (Text, Int) {
  var words = normalize.tokens_of(text), flags = List<Flag>()
  (extract(edit words, edit flags).omitted.map(letter => "{capital(letter)}").join(""), flags.size)
}

expect named("A-Z8") == ("JUW", 0)
expect named("A-Z8. Alphabet: omits V, j and W. Calf.") == ("JVW", 0)
expect named("Alphabet: omits none") == ("", 0)
expect named("Alphabet: omits P. Calf.") == ("P", 0)
expect named("Alphabet: Greek") == ("JUW", 1)
expect named("Alphabet: omits J\nAlphabet: omits U") == ("J", 1)

test "a chosen alphabet is the one that's read back" (omitted: List<alphabet.Letter>) {
  chosen = Alphabet.without(omitted.map(letter => "{capital(letter)}").join(""))
  text = each(
    "",
    "A-Z8",
    "A-Z8. Alphabet: omits J. Calf.",
    "Alphabet: Greek\n",
    "Alphabet: omits J. 96 pp.",
  )
  (span, words) = rewrite(text, chosen)
  var rewritten = normalize.tokens_of(text[..span.start] + words + text[span.end..])
  var flags = List<Flag>()
  expect extract(edit rewritten, edit flags) == chosen
}

test "no omitted letter is dropped without a flag" {
  expect named(each("Alphabet: omits J; U; W.", "Alphabet: omits J. U. W.", "Alphabet: omits.")).1
    == 1
  expect named("Alphabet: omits J, P. 96 pp.") == ("JP", 0)
}

type Omitted = List<alphabet.Letter> where 1 <= it.size <= 5

test "however the letters are parted, they're all omitted or there's a flag" (omitted: Omitted) {
  letters = omitted.map(letter => "{capital(letter)}")
  list = letters.join(each(", ", " ", " and ", "; ", ". ", "\n", "/", ",\n"))
  (found, flag_count) =
    named("Alphabet: omits {list}.{each("", " A-Z8.", " 96 pp.", " A fine copy.")}")
  expect Alphabet.without(found) == Alphabet.without(letters.join("")) or flag_count > 0
}
