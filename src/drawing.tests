fn drawn(text: Str, rows: Int = 14) -> List<Text> {
  described = Description.read(text)
  var frame = Frame.new((33, rows))
  draw(edit frame, described, focus.at_caret(described, text.size) else panic("no group"))
  frame.text().lines().map(line => copy line.trim_end())
}

test "leaves nest, with plates and insertions between them" {
  text = "A-C8(-B8) D4, pp. [8], 48. Plate facing B3; leaf inserted after B4; tear to B1. Lacks B2"
  expect drawn(text) == [
    " A  B  C  D",
    "",
    "╭──────── B1      9   10 noted",
    "│ ╭────── B2     11   12 missing",
    "│ │     ┄ Plate",
    "│ │ ╭──── B3     13   14",
    "│ │ │ ╭── B4     15   16",
    "│ │ │ │ ┄ B4+1   17   18 inserted",
    "│ │ │ ╰── B5     19   20",
    "│ │ ╰──── B6     21   22",
    "│ ╰────── B7     23   24",
    "╰         B8    canceled",
    "",
    "B2 is folded with B7.",
  ]
}

test "an odd leaf has no partner, and plates can be outside the group" {
  expect drawn("A-B3. Plates facing B1, after B3. B2 torn", 8)[2..] == [
    "    ┄ Plate",
    "╭──── B1      ?    ?",
    "│ ╶── B2      ?    ? noted",
    "╰──── B3      ?    ?",
    "    ┄ Plate",
    "B2 is a single leaf.",
  ]
}

test "a thick group scrolls to the leaf at the caret" {
  expect drawn("A-B24. B17 torn", 6)[1..] == [
    "↑ 15 more",
    "│││││││├─ B16     ?    ?",
    "│││││││╰─ B17     ?    ? noted",
    "││││││╰── B18     ?    ?",
    "↓ 6 more",
  ]
}
