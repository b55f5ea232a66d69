// The letters that a printer signed his groups with.

// A letter's place in the modern alphabet: A is 0, and Z is 25.
pub type Letter = Int where 0 <= it < 26

pub data Alphabet { omitted: List<Letter> }

// Most printers of the hand-press period did without J, U and W.
pub fn Alphabet.printers() -> Alphabet { Alphabet.without("JUW") }

// Omits each letter that `letters` has, in either case.
pub fn Alphabet.without(letters: Str) -> Alphabet {
  claim every letter: Letter {
    result.omitted.has(letter) == letters.char_list()
      .any(char => Int(char) == Int('A') + letter or Int(char) == Int('a') + letter)
  }

  var omitted = letters.char_list().filter_map(char => letter_of(char))
  omitted.sort()
  omitted.dedup()
  Alphabet { omitted }
}

pub fn Alphabet.has(self, letter: Letter) -> Bool { not @omitted.has(letter) }

pub fn Alphabet.toggle(edit self, letter: Letter) {
  claim every other: Letter {
    (@omitted.has(other) != (old @omitted).has(other)) == (other == letter)
  }

  if @has(letter) {
    @omitted.push(letter)
    @omitted.sort()
  } else {
    @omitted.retain(other => other != letter)
  }
}

// Such as "omits J, U, W".
Alphabet is Shown {
  fn text(self) -> Text {
    if @omitted.is_empty() { return "omits none" }
    "omits " + @omitted.map(letter => "{capital(letter)}").join(", ")
  }
}

pub fn letter_of(char: Char) -> Letter? { Letter.of(Int(char.lower_ascii()) - Int('a')) }

pub fn capital(letter: Letter) -> Char { Char(u8(Int('A') + letter)) }

expect Alphabet.printers().omitted.map(letter => capital(letter)) == ['J', 'U', 'W']
expect Alphabet.without("w, j and J") == Alphabet.without("ADJNW")
expect letter_of('é') is none and letter_of('[') is none and letter_of('z') == 25
