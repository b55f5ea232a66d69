fn parsed(text: Str) -> Signature { parse(with_carets(text)) else panic("not a signature") }

fn expanded(first: Str, last: Str, omitted: Str) -> Text {
  range(parsed(first), parsed(last), Alphabet.without(omitted)).map(each => "{each}").join(" ")
}

test "a doubled letter may be written in three ways" {
  expect "{parsed(each("2B", "Bb", "BB"))}" == "2B"
}

test "symbols, small letters and a second series" {
  expect ["**", "pi", "2chi", "aaa", "²A", "^2Aa"].map(text => "{parsed(text)}")
    == ["2*", "π", "2χ", "3a", "²A", "²2A"]
}

test "other words aren't signatures" {
  expect parse(each("", "Ab", "12", "8vo", "0A", "2AA", "1000A", "é", "^", "^A", "^é")) is none
}

test "a range skips the omitted letters" {
  expect expanded("H", "L", "JUW") == "H I K L"
  expect expanded("T", "2B", "JUW") == "T V X Y Z 2A 2B"
  expect expanded("t", "x", "") == "t u v w x"
  expect expanded("²Y", "2A", "Z") == "²Y ²2A"
  expect expanded("*", "3*", "JUW") == "* 2* 3*"
}

test "a range has to run forward, between like ends" {
  expect expanded("F", "A", "") fails :backward
  expect expanded("2A", "Z", "") fails :backward
  expect expanded("a", "F", "") fails :unlike_ends
  expect expanded("*", "¶", "") fails :unlike_ends
  expect expanded("A", "²F", "") fails :unlike_ends
}

test "two whole alphabets have each remaining letter twice" (omitted: List<Letter>) {
  gaps = omitted.map(letter => "{capital(letter)}").join("")
  letters = "ABCDEFGHIJKLMNOPQRSTUVWXYZ".char_list().filter(char => not gaps.contains("{char}"))
  names = letters.map(char => "{char}") + letters.map(char => "2{char}")
  expect expanded("A", "2Z", gaps) == names.join(" ")
}
