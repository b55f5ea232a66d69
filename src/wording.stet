// The kinds of words that dealers use in their notes.

// What a note is about. Most are about the leaves that they name.
pub type Topic = leaf | insertion | picture(Picture)

pub table Picture | example: Str {
  frontispiece    | "facing A1"
  plate           | "facing B2"
  map             | "facing B2"
  illustration    | "on B2"
}

pub fn Picture.counted(self, count: Int) -> Text { count.with_noun(@name, "{@name}s") }

pub table topic_of(noun: Str) -> Topic? {
  "leaf" or "leaves" or "blank" or "blanks" or "title" or "pages" or "pp" => :leaf
  "frontispiece" or "frontis" => :picture(:frontispiece)
  "plate" or "plates"         => :picture(:plate)
  "map" or "maps"             => :picture(:map)
  "illustration" or "illustrations" or "woodcut" or "woodcuts" => :picture(:illustration)
  "engraving" or "engravings" or "diagram" or "diagrams" => :picture(:illustration)
  else                        => none
}

pub const number_words = [
  "one", "two", "three", "four", "five", "six", "seven", "eight", "nine", "ten", "eleven", "twelve",
  "thirteen", "fourteen", "fifteen", "sixteen", "seventeen", "eighteen", "nineteen", "twenty",
]

pub const lack_words = ["lacks", "lack", "lacking", "wants", "wanting", "missing", "without"]
pub const prepositions = ["of", "to", "on", "in", "at", "from", "with", "for", "by", "near", "see"]
