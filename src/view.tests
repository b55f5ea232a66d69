// A Session runs the view with no terminal.

const down = "\x1b[B"
const f3 = "\x1bOR"

type Desk { app: App, session: ui.Session }

fn Desk.with_text(text: Str, size: (Int, Int) = (80, 24)) -> Desk {
  Desk { app: App.new("bees.txt", text), session: ui.Session.new(size) }
}

fn Desk.frame_after(edit self, keys: Str) -> Frame {
  @session.send_keys(keys)
  @session.render((edit provider) => with ui.View = edit provider { show(edit @app) })
}

// Types the keys, and returns the text on the screen.
fn Desk.press(edit self, keys: Str) -> Text { @frame_after(keys).text() }

test "flags come and go as she types" {
  var desk = Desk.with_text("")
  expect desk.press("A-F8 G4").contains("52 leaves (104 pages) in 7 groups.")
  expect desk.press(", pp. [8], 9").contains("1 disagreement")
  expect desk.press("6.").contains("Formula, pages and notes agree.")
  expect desk.press("\rLacks G5").contains("The formula has no leaf G5")
  expect desk.press("\x7f4").contains("Missing: 1 leaf.")
  expect desk.app.editor.text() == "A-F8 G4, pp. [8], 96.\nLacks G4"
}

test "undo and redo are checked too" {
  var desk = Desk.with_text("A-B8")
  expect desk.press("\x05\x7f").contains("There's no formula")
  expect desk.press("\x1a").contains("16 leaves")
  expect desk.press("\x12").contains("There's no formula")
}

test "F3 goes round the flags, and shows each" {
  var desk = Desk.with_text("A-B8. " + List.filled_by(9, at => "C{at} torn.").join(" "))
  for at in [0, 1, 2, 3, 4, 5, 6, 7, 8, 0] {
    expect desk.press(f3).contains("▸ The formula has no leaf C{at}")
    expect desk.app.editor.after_cursor.starts_with("C{at}")
  }
}

test "a long description scrolls, with the cursor on the caret's line" {
  var desk = Desk.with_text(List.filled_by(60, at => "line {at}.").join("\n"))
  for at in 1..60 {
    frame = desk.frame_after(down)
    (_, row) = frame.cursor else panic("there's no cursor")
    expect frame.text().lines()[row].contains("line {at}.")
    expect frame.text().contains("line {min(at + 3, 59)}.")
  }
}

test "the group at the caret is drawn, and Tab turns to the others" {
  var desk = Desk.with_text("A-F8 G4")
  expect desk.press("").contains("Group A: 8 leaves")
  expect desk.press("\t\t").contains("Group C")
  expect desk.press("\x1b[Z\x1b[Z\x1b[Z").contains("Group G: 4 leaves")
  expect desk.press("\x05. Lacks D2").contains("D2 is folded with D7.")
  expect desk.press("\x7f\x7fH1").contains("There's no group at the caret.")
}

test "the caret on a leaf's number draws its group, with room for both sides and a remark" {
  (text, title, row) = each(
    ("ff. [4], 48. Plate facing f. 21", "Group D", "D1    21r  21v"),
    ("ff. [52]. Lacks f. 12", "Group B", "B4   [12]r [12]v missing"),
    (
      "ff. xx, 33. Leaf inserted after C1. Tear to fol. XVIII",
      "Group C",
      "C1+1 xviii r xviii v inserted",
    ),
  )
  var desk = Desk.with_text("")
  screen = desk.press("A-F8 G4. {text}")
  expect screen.contains(title) and screen.contains(row) and screen.contains("agree.")
}

test "a facsimile stands out in the drawing, with room for the whole word" {
  (text, row) = each(
    ("pp. [8], 96. G4 supplied in facsimile", "G4     95   96 facsimile"),
    ("pp. [8], 96. Title (A1) and B2-3 in pen facsimile. Tear to B3", "B3     13   14 facsimile"),
    ("ff. [52]. Fol. 12 in facsimile", "B4   [12]r [12]v facsimile"),
    ("pp. 106. Leaf inserted after B1. B1+1 in facsimile", "B1+1   19   20 facsimile"),
  )
  var desk = Desk.with_text("")
  screen = desk.press("A-F8 G4. {text}")
  expect screen.contains(row) and screen.contains("agree.") and not screen.contains("noted")
}

test "the makeup line ends with the facsimiles, however long it is" {
  var desk = Desk.with_text("")
  expect desk.press("A-F8 G4. G4 in facsimile.")
    .contains("52 leaves (104 pages) in 7 groups. In facsimile: 1 leaf.")

  screen = desk.press(" 12 plates. Lacks A1 and the plate facing B1. B2 in facsimile.")
  expect screen.words()
    .list()
    .join(" ")
    .contains("1 leaf, 1 plate. In facsimile: 2 leaves. F1 help")
}

test "stated leaves and their numbers are colored as pages are" {
  text = "A4. ff. [1], 3 (4 leaves). Lacks f. 1. Plate facing fol. 2v. Tear to leaf 3."
  colored = colors(Description.read(text))
    .map(range => (copy text[range.start..range.end], range.style.color))
  expect colored == [
    ("A4", :cyan),
    ("[1], 3", :cyan),
    ("4", :cyan),
    ("f. 1", :magenta),
    ("fol. 2v", :yellow),
    ("leaf 3", :green),
  ]
}

test "F4 shows the checklist, whose keys don't reach the text" {
  var desk = Desk.with_text("A-F8 G4. Lacks G4.")
  expect desk.press("\x1bOS").contains("[ ]  A1")
  expect desk.press("x\x7f\x1b[3~\r\x1b[F").contains("MISSING  G4")
  expect desk.press("\x1b").contains("Group A") and not desk.app.is_modified()
  expect desk.press("x").contains("not saved")
}

test "F2 chooses the alphabet, which is written into the description" {
  var desk = Desk.with_text("A-Z4")
  expect desk.press("\x1bOQ").contains("23 letters: omits J, U, W.")
  expect desk.press("w1").contains("24 letters: omits J, U.")
  expect desk.press("\r").contains("96 leaves")
  expect desk.app.editor.text() == "A-Z4\nAlphabet: omits J, U.\n" and desk.app.caret() == 0
  expect desk.press("\x1b[1;5F\x1bOQJU\r").contains("104 leaves")
  expect desk.app.editor.before_cursor == "A-Z4\nAlphabet: omits none.\n"
  expect desk.press("\x1bOQk\x1b").contains("104 leaves")
  expect desk.press("\x1a").contains("96 leaves")
}

test "the help fits on a small screen" {
  var desk = Desk.with_text("")
  screen = desk.press("\x1bOP")
  expect screen.contains("Write your description") and screen.contains("Esc go back")
  expect screen.contains("51 (of 52) leaves") and screen.contains("works as G4 does.")
  expect desk.press("\x1b").contains("Such as: A-F8 G4")
}

const any_keys = [
  "A-C4 ",
  "(-A1)",
  "B24 ",
  "pp. 24. ",
  "ff. xii. ",
  "f. x",
  "lacks ",
  "plate facing ",
  "leaf inserted before ",
  "A1",
  "B2v",
  "é",
  "語",
  ". ",
  "\r",
  "\t",
  "\x7f",
  "\x1a",
  "\x12",
  "\x17",
  "\x01",
  "\x1b",
  "\x1b[A",
  down,
  "\x1b[D",
  "\x1b[5~",
  "\x1b[6~",
  "\x1bOP",
  "\x1bOQ",
  f3,
  "\x1bOS",
]

test "any keys on any screen leave the checks true to the text" (
  choices: List<u8>,
  columns: u8,
  rows: u8,
) {
  var desk = Desk.with_text("", size: (Int(columns) % 100, Int(rows) % 30))
  for choice in choices.first_items(40) {
    _ = desk.press(any_keys[choice % any_keys.size])
    expect desk.app.described.value == Description.read(desk.app.editor.text())
  }
}
