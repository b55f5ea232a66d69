// Roman page numbers. They stop at cccxcix, so that words such as "mix" and "cm" aren't numbers.

const tens: List<Text> = ["", "x", "xx", "xxx", "xl", "l", "lx", "lxx", "lxxx", "xc"]
const units: List<Text> = ["", "i", "ii", "iii", "iv", "v", "vi", "vii", "viii", "ix"]

pub fn format(number: Size) -> Text {
  "c".repeat(number / 100) + tens[number / 10 % 10] + units[number % 10]
}

const values = Map.of_pairs(List.filled_by(399, at => (format(at + 1), at + 1)))

pub fn parse(word: Str) -> Int? { values.get(word) }

// A printer may sign a leaf iij or iiii.
pub fn parse_signed(word: Str) -> Int? {
  plain = if word.strip_suffix("j") is some(stem) { "{stem}i" } else { "{word}" }
  if plain.ends_with("iiii") { 1 + try parse(plain[..plain.size - 1]) } else { parse(plain) }
}

expect [4, 19, 48, 94, 399].map(number => format(number))
  == ["iv", "xix", "xlviii", "xciv", "cccxcix"]

expect parse("xiv") == 14 and parse("") is none and parse("ill") is none and parse("mix") is none
