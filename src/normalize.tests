// The tokens that the readers are given.

fn split(text: Str) -> Text { tokens_of(text).items.map(token => token.text).join("|") }

expect split("[A]⁴ B–F8\r\npp. 8,\r\n96.") == "[|A^4|B|-|F8|\n|pp|8|,|96|."
expect split("A⁸B⁴ ²A⁴ *B2* 2*3v χ1") == "A^8|B^4|^2A^4|*|B2|*|2*3v|χ1"
expect split("f. 12, Ff.\n[3], leaf 4, f3, F.3") == "f.|12|,|Ff.|[|3|]|,|leaf|4|,|f3|,|F|.|3"
expect split("48 ff. 3 maps; quire f. 2 plates") == "48|ff|.|3|maps|;|quire|f|.|2|plates"
expect split("Fol. 30 cm, F. X. Kraus") == "Fol|.|30|cm|,|F|.|X|.|Kraus"
expect split("[8]90pp. 2pp4, 96p. a-2p.") == "[|8|]|90|pp|2pp4|,|96|p|a|-|2p|."

test "tokens are in order, and within the text" (text: Text) {
  var end = 0
  for token in tokens_of(text).items {
    expect end <= token.span.start < token.span.end <= text.size
    end = token.span.end
  }
}

test "a word that stands for her shorthand keeps its span" {
  (text, word, typed) = each(
    ("12 b/w plates", "colored", "b/w"),
    ("12 fold. maps", "folding", "fold."),
    ("12 ff. of plates", "leaves", "ff."),
  )
  token = tokens_of(text).items[1]
  expect token.word == word and text[token.span.start..token.span.end] == typed
}
