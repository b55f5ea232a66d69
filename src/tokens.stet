// Splits a description into words and punctuation, and remembers where each came from.
import unicode
import ./flag { Span }
import ./places
import ./roman
import ./signature

// `text` has carets for raised numbers and hyphens for dashes, and `word` is that in lower case.
// Neither need be what she typed: normalize and absence put plainer words in place of some of hers,
// and whatever has been read is blanked out. So quote a token by its `span`.
pub data Token { text: Text, word: Text, span: Span, is_word: Bool }

// Its questions take any position, since readers look to either side of where they stand.
pub type Tokens { pub readonly items: List<Token>, blanked: Set<Int> = Set() }

// The full stop after one of these doesn't end a sentence.
const abbreviations = [
  "p", "pp", "sig", "sigs", "incl", "vol", "no", "fig", "opp", "frontis", "ref",
]

pub fn Tokens.new(take items: List<Token>) -> Tokens { Tokens { items } }

// Each line break is a token. The readers are given `normalize.tokens_of` instead.
pub fn Tokens.split(text: Str) -> Tokens {
  var items = List<Token>(), start = 0
  while start < text.size {
    char = first_char(text[start..])
    size = page_count_size(text[start..], items.last()) else word_size(text[start..])
    end = start + max(size, char.utf8_size())
    is_abbreviating = char == '.' and ends_in_abbreviation(items, text[end..])
    if (char == '\n' or not is_blank(char)) and not is_abbreviating {
      plain = if size > 0 { plain_word(text[start..end]) } else { punctuation(char) }
      spelled = signature.with_carets(plain)
      span = Span { start, end }
      items.push(Token { text: spelled, word: spelled.lower_ascii(), span, is_word: size > 0 })
    }

    start = end
  }

  Tokens { items }
}

// Whether the full stop after these tokens only shortens the last.
fn ends_in_abbreviation(items: [Token], after_stop: Str) -> Bool {
  token = items.last() else return false
  next = after_stop.trim_start()

  // A capital P is a page in "P. 3 torn", but a letter in "gathering P." and "omits J, P."
  if token.text == "P" {
    lead = items.last_where(
      earlier => earlier.word.size > 1 and earlier.word != "and" or earlier.word is "." | ";" | "\n"
    )
    is_letter = lead is some(found) and (found.word == "omits" or places.is_group_word(found.word))
    return starts_with_number(next) and not is_letter
  }

  // So is a small one in "gatherings o and p. Old calf."
  is_before_sentence = begins_sentence(next[..word_size(next)])
  if token.text == "p" and is_before_sentence and ends_in_list_of_groups(items) { return false }

  // These often come last, as in "Lacks 4 pp. Old calf."
  if token.word is "pp" | "frontis" { return not is_before_sentence }
  abbreviations.has(token.word)
}

fn ends_in_list_of_groups(items: [Token]) -> Bool {
  lead = items.last_where(token => {
    token.word is not "," | "and" | "&" | "-" | "to" and signature.parse(token.text) is none
  })

  lead is some(found) and places.is_group_word(found.word)
}

fn begins_sentence(word: Str) -> Bool {
  word.get(0) is some('A'..='Z') and roman.parse(word.lower_ascii()) is none
}

// Returns the size of the 90 in "90pp.", "90p." or "90ff.", which is a word by itself. After a word
// or a hyphen, 2p is a signature.
fn page_count_size(text: Str, previous: Token?) -> Size? {
  size = text.skip(0, digits)
  if size == 0 { return none }
  rest = text[size..]
  may_be_signature = previous is some(token) and (token.is_word or token.word == "-")
  is_count = rest[..word_size(rest)].equals_no_case_ascii("pp")
    or rest.starts_with("p.") and not may_be_signature
    or rest.starts_with("ff.") and previous?.word is not some("p" | "pp" | "-")
  if is_count { size } else { none }
}

const digits = ascii_set("0123456789")

fn first_char(text: Str) -> Char {
  for char in text.chars { return char }
  panic("the text is empty")
}

// A byte-order mark and a zero-width space can't be seen in the editor.
fn is_blank(char: Char) -> Bool { char.is_space() or char is '\u{feff}' | '\u{200b}' }

const lowered_digits = ['₀', '₁', '₂', '₃', '₄', '₅', '₆', '₇', '₈', '₉']

// Writes [G]₄ᵛ as G4^v. The caret tells Biᵛ from Biv.
fn plain_word(word: Str) -> Text {
  var plain = ""
  for char in word.chars {
    match char {
      ']' => {}
      'ʳ' => plain.add("^r")
      'ᵛ' => plain.add("^v")
      _ if lowered_digits.find(char) is some(digit) => plain.add_int(digit)
      else => plain.push_char(char)
    }
  }

  plain
}

fn punctuation(char: Char) -> Text {
  if char is '‐' | '‑' | '‒' | '–' | '−' { "-" } else { "{char}" }
}

type CharKind = letter | symbol | digit | raised | other

fn kind_of(char: Char) -> CharKind {
  if signature.is_symbol(char) { return :symbol }
  if char.is_digit() or char == '^' or lowered_digits.has(char) { return :digit }
  if signature.is_raised(char) { return :raised }
  if unicode.is_letter(char) { :letter } else { :other }
}

// Returns the size of the word that begins the text, or 0. A⁸B⁴ is two words, and the stars aren't
// part of *B2*. The bracket in [A]4 doesn't end a word, but the one in [8]96 does.
fn word_size(text: Str) -> Size {
  var has_letter = false, previous = CharKind.other
  for (at, char) in unicode.char_indices(text) {
    kind = kind_of(char)
    continues = match kind {
      :letter => previous is not :symbol and not (previous is :raised and has_letter)
      :symbol => not has_letter
      :digit | :raised => true
      :other =>
        at > 0 and char == ']' and previous is not :digit and starts_with_number(text[at + 1..])
    }

    if not continues { return at }
    has_letter = has_letter or kind is :letter
    previous = kind
  }

  text.size
}

fn starts_with_number(text: Str) -> Bool {
  not text.is_empty() and kind_of(first_char(text)) is :digit | :raised
}

pub fn Tokens.count(self) -> Size { @items.size }

// These two return "" beyond either end of the description.
pub fn Tokens.text(self, at: Int) -> Str {
  if 0 <= at < @count() { @items[at].text } else { "" }
}

pub fn Tokens.word(self, at: Int) -> Str {
  if 0 <= at < @count() { @items[at].word } else { "" }
}

// The text, with digits for the roman number of a leaf.
pub fn Tokens.leaf_text(self, at: Int, may_be_bare: Bool = false) -> Text {
  signature.in_digits(@text(at), may_be_bare) else "{@text(at)}"
}

pub fn Tokens.is_word(self, at: Int) -> Bool { 0 <= at < @count() and @items[at].is_word }

pub fn Tokens.is_number(self, at: Int) -> Bool { @is_word(at) and is_digits(@word(at)) }

pub fn Tokens.is_in_small_letters(self, at: Int) -> Bool {
  @is_word(at) and @text(at) == @word(at) and not @is_number(at)
}

// Whether any of the tokens from `start` up to `end` is one of these words.
pub fn Tokens.has_any(self, start: Int, end: Int, words: [Str]) -> Bool {
  any at in start..end { words.has(@word(at)) }
}

// For quoting words that may be wrapped.
pub fn on_one_line(text: Str) -> Text { text.lines().map(line => copy line.trim()).join(" ") }

pub fn is_digits(text: Str) -> Bool { text.size > 0 and text.bytes.all(byte => byte.is_digit()) }

// The span of the tokens from `first` up to `end`.
pub fn Tokens.span(self, first: Int, end: Int) -> Span {
  @items[first].span.through(@items[end - 1].span)
}

// Whether there's no space between this token and the one before it.
pub fn Tokens.touches(self, at: Int) -> Bool {
  0 < at < @count() and @items[at - 1].span.end == @items[at].span.start
}

// Whether this is the middle of a pair of leaves such as B2.7 or B2.B7.
pub fn Tokens.joins_leaves(self, at: Int) -> Bool {
  if @word(at) is not "." | "," | "/" or not @touches(at) or not @touches(at + 1) { return false }
  if @is_number(at + 1) { return true }
  near = @leaf_text(at - 1)
  far = @leaf_text(at + 1, near != @text(at - 1))
  if is_digits(far) { return true }
  (group, _) = signature.parse_numbered(near) else return false
  @word(at) == "." and signature.parse_numbered(far)?.0 == group
}

pub fn Tokens.ends_sentence(self, at: Int) -> Bool {
  @word(at) is "" | "." | ";" | "!" | "?" | "\n" and not @joins_leaves(at)
}

// Returns the position after the parenthesis that opens at `at`, or `at` if none does.
pub fn Tokens.after_parenthesis(self, at: Int) -> Int {
  if @word(at) != "(" { return at }
  for next in at + 1..@count() {
    if @word(next) == ")" { return next + 1 }
    if @word(next) is "(" | "\n" { break }
  }

  at
}

// For each parenthesis that's closed on its own line, the position of the other of its pair.
pub fn Tokens.partners(self) -> Map<Int, Int> {
  var partners = Map<Int, Int>(), open = List<Int>()
  for at, token in @items {
    if token.word == "(" { open.push(at) }
    if token.word == "\n" { open.clear() }
    if token.word == ")" and open.pop() is some(first) {
      partners[first] = at
      partners[at] = first
    }
  }

  partners
}

// Turns tokens that have been understood into full stops, so that no later reader takes them again.
pub fn Tokens.blank_out(edit self, first: Int, end: Int) {
  for at in first..end {
    @items[at] = Token { text: ".", word: ".", span: @items[at].span, is_word: false }
    @blanked.add(at)
  }
}

pub fn Tokens.is_blanked(self, at: Int) -> Bool { @blanked.has(at) }

// Has later readers take a token for a word that means the same. Its span is still hers.
pub fn Tokens.reword(edit self, at: Int, word: Str) {
  @items[at] = Token { text: word, word, span: @items[at].span, is_word: word != ";" }
}
