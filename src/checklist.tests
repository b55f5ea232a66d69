fn checklist_of(text: Str) -> Text { format(Description.read(text)) }

test "a whole checklist" {
  text = """
    Sermon on Bees. London, 1750.
    A4(-A4) B2(B1+1), pp. [2], iii-iv, 8. Frontispiece, 2 maps and a plate facing B1.
    Lacks B2; tear to p. 1; A3 and C1 stained.
    """
  expect checklist_of(text) == """
    Checklist  Sermon on Bees. London, 1750.
    Formula    A4(-A4) B2(B1+1)
    Alphabet   omits J, U, W
    Makeup     6 leaves (12 pages) in 2 groups, 4 plates. Missing: 1 leaf.

    Settle these before you rely on this list:
    !  line 3  The formula has no leaf C1, and no group C.

             Leaf          Front  Back  Notes
        [ ]  Frontispiece               Frontispiece
        [ ]  A1              [1]   [2]
        [ ]  A2              iii    iv
        [ ]  A3                1     2  tear to p. 1; A3 and C1 stained

        [ ]  Plate                      2 maps and a plate facing B1
        [ ]  B1                3     4
        [ ]  B1+1              5     6  inserted
    MISSING  B2                7     8  Lacks B2

        [ ]  2 maps                     place not given

    Inspected by ____________   Packed by ____________   Date __________

    """
}

type Step { group: Int where 0 <= it < 4, leaf: Int where 1 <= it <= 4, is_missing: Bool }

test "each leaf is listed once with its two pages, and has a box unless it's missing" (
  steps: List<Step>,
) {
  names = ["H", "I", "K", "L"]
  notes = steps.map(step => {
    leaf = "{names[step.group]}{step.leaf}"
    if step.is_missing { "Lacks {leaf}." } else { "Plate facing {leaf}; tear to {leaf}." }
  })

  var expected = List<Text>()
  for group, name in names {
    for leaf in 1..=4 {
      front = 8 * group + 2 * leaf - 1
      start = if steps.has(Step { group, leaf, is_missing: true }) { "MISSING" } else { "[ ]" }
      expected.push("{start} {name}{leaf} {front} {front + 1}")
    }
  }

  printed = checklist_of("H-L4, pp. 32. {notes.join(" ")}")
    .lines()
    .map(line => line.words().list().join(" "))
  rows = printed.filter(
    line => (line.starts_with("[ ]") or line.starts_with("MISSING"))
      and not line.contains("] Plate")
  )
  expect rows.size == expected.size
  for at, row in rows { expect "{row} ".starts_with("{expected[at]} ") }
}

fn notes_on(text: Str, name: Str) -> List<Text> {
  found = entries(Description.read(text)).filter(entry => "{entry.name}" == name)
  found[0].notes
}

test "a note is quoted with whole parentheses" {
  listed = "Collation: A-F8 G4. Lacks title (A1), dedication (A2) and colophon (G4)."
  expect notes_on(listed, "G4") == ["dedication (A2) and colophon (G4)"]
  expect notes_on("Collation: A-F8 G4 (G4 blank).", "G4") == ["G4 blank"]
  expect notes_on("A4. Lacks A1 (A2 torn; A3 stained).", "A2") == ["Lacks A1 (A2 torn; A3 stained)"]
  expect notes_on("A4. Tear to A2 (small.", "A2") == ["Tear to A2 small"]
}

test "control characters in the description don't reach the printer" {
  expect not checklist_of("\x1b[2J title\nA4 (\x1b) B4. Tear \x1b to A1.").contains("\x1b")
}

const vocabulary = [
  "A-C4", "D2", "A1", "B2v", "B4+1", "C1-3", "H9", "A⁸", "(", ")", "(-A1)", "(-B1-4)", "(A2+2)",
  "-", ",", ".", ":", "[", "]", "\n", "and", "the", "of", "on", "to", "lacks", "missing", "pp.",
  "p.", "0", "2", "24", "iv", "[2]", "leaf", "leaves", "inserted", "after", "before", "facing",
  "between", "plate", "plates", "frontispiece", "woodcut", "including", "gathering", "B", "title",
  "complete", "Collation:", "Alphabet: omits", "99999999999999999999", "é", "/", "+", "(a)4", "α4",
  "*", "&", "90pp.", "(8)", "[2 ads]", "(of 12)", "one", "a", "map", "7", ";", "was cut out",
  "loss of", "corner", "with", "torn", "colophon", "f.", "ff.", "fol.", "Folio", "12v", "XII",
  "Foliation:", "[1 leaf]", "52ff.", "verso", "neither", "nor", "ads", "is", "present", "isn't",
  "none", "no", "not",
]

test "any jumble of a dealer's words can be read and printed" (choices: List<u8>, is_spaced: Bool) {
  words = choices.map(choice => vocabulary[choice % vocabulary.size])
  text = each("", "A-C4, pp. 24. ") + words.join(if is_spaced { " " } else { "" })
  described = Description.read(text)
  expect described.flags.all(flag => flag.span.start <= flag.span.end <= text.size)
  expect format(described).ends_with(ending)
}

fn has_whole_parentheses(note: Str) -> Bool {
  var depth = 0
  for char in note.chars {
    if char == '(' { depth += 1 }
    if char == ')' { depth -= 1 }
    if depth < 0 { return false }
  }

  depth == 0
}

const note_parts = [
  "(", ")", "(A1)", "B2", "(B3 torn)", ",", ";", ".", "\n", "and", "lacks", "title", "blank",
  "plate facing C1", "frontispiece",
]

test "no note has half of a pair of parentheses, whatever was typed" (choices: List<u8>) {
  typed = choices.map(choice => note_parts[choice % note_parts.size]).join(" ")
  described = Description.read("Collation: A-C4{each("", ".")} {typed}")
  expect entries(described).all(entry => entry.notes.all(note => has_whole_parentheses(note)))
  expect described.pictures.plates()
    .all(site => has_whole_parentheses(cells_of(described, :plates(site))[4]))
}

test "a description can be read at every stage of being typed" {
  text = """
    Alphabet: omits J, U. Collation: [A]4 B-D8/4 E4(-E4, E2+1). Pp. [8], iv, 1-42 [i.e. 44].
    Title-page (A1) cut out; lacks 2 leaves (B2.7), pp. [1-2] and gathering C. Leaf inserted before
    A1. 3 plates, including a map between B1 and B2v. Woodcut on p. 3 (A7). One plate-
    """
  for size in 0..=text.size { expect checklist_of(text[..size]).ends_with(ending) }

  foliated = """
    Collation: A-F8 G4. Foliation: pp. vii, ff. [1]-47 (of 48, lacks f. 3), [1 leaf] (51 of 52 ff.).
    Lacks 2 leaves (ff. [1-2]); neither fol. XIIv nor leaves 3 to 5 is missing. Plate facing f. x v.
    """
  for size in 0..=foliated.size { expect checklist_of(foliated[..size]).ends_with(ending) }
}

// The next test writes a whole description, and works out its table from the README alone.
type Fate = kept | canceled | lacked | torn
type Insertion = nothing | in_formula | noted | noted_and_lacked
type Plate = absent | facing | lacked
type Planned { fate: Fate, insertion: Insertion, plate: Plate }
type Plans = List<Planned> where 1 <= it.size <= 12
type Few = Int where 0 <= it <= 5

fn table_rows(text: Str) -> List<Text> {
  lines = checklist_of(text).lines().map(line => line.words().list().join(" "))
  lines.filter(line => line.starts_with("[ ]") or line.starts_with("MISSING"))
}

// The statement is "[unnumbered], iv, " and then the rest from 1.
fn page_called(position: Int, unnumbered: Int) -> Text {
  if position < unnumbered { return "[{position + 1}]" }
  if position >= unnumbered + 4 { return "{position - unnumbered - 3}" }
  ["i", "ii", "iii", "iv"][position - unnumbered]
}

test "the printed table is the one that the description calls for" (
  plans: Plans,
  omitted: List<Few>,
  blanks: Few,
) {
  gaps = omitted.map(at => copy "WXYZAB"[at..at + 1])
  between = ["W", "X", "Y", "Z", "2A", "2B"].filter(name => not gaps.has(name.trim_prefix("2")))
  var asides = List<Text>(), notes = List<Text>(), rows = List<(Bool, Text)>(), at = 0
  for group in ["V"] + between + ["2C"] {
    for number in 1..=4 {
      (name, plan) = ("{group}{number}", plans[at % plans.size])
      at += 1
      if plan.fate is :canceled and number < 4 {
        asides.push("-{name}")
        continue
      }

      if plan.plate is :facing { notes.push("Plate facing {name}.") }
      if plan.plate is :lacked { notes.push("Lacks the plate facing {name}.") }
      if plan.plate is not :absent { rows.push((plan.plate is :lacked, "Plate")) }

      if plan.fate is :lacked { notes.push("Lacks {name}.") }
      if plan.fate is :torn { notes.push("Tear to {name}.") }
      rows.push((plan.fate is :lacked, name))

      match plan.insertion {
        :nothing => continue
        :in_formula => asides.push("{name}+1")
        :noted => notes.push("Leaf inserted after {name}.")
        :noted_and_lacked => notes.push("Lacks the leaf inserted after {name}.")
      }

      rows.push((plan.insertion is :noted_and_lacked, "{name}+1"))
    }
  }

  var expected = List<Text>(), pages = 0
  for (is_missing, name) in rows {
    start = "{if is_missing { "MISSING" } else { "[ ]" }} {name}"
    if name == "Plate" {
      expected.push(start)
    } else {
      expected.push("{start} {page_called(pages, blanks + 1)} {page_called(pages + 1, blanks + 1)}")
      pages += 2
    }
  }

  // A last group makes sure that there are more pages than the statement's first two parts.
  for number in 1..=6 {
    expected.push(
      "[ ] χ{number} {page_called(pages, blanks + 1)} {page_called(pages + 1, blanks + 1)}"
    )
    pages += 2
  }

  aside = if asides.is_empty() { "" } else { "({asides.join(", ")})" }
  text = """
    Alphabet: omits {if gaps.is_empty() { "none" } else { gaps.join(", ") }}.
    Collation: V-2C4{aside} χ6. Pp. [{blanks + 1}], iv, {pages - blanks - 5}.
    {each(notes, notes.reversed()).join(" ")}
    """
  expect Description.read(text).flags == []
  printed = table_rows(text)
  expect printed.size == expected.size
  for index, row in printed { expect "{row} ".starts_with("{expected[index]} ") }
}
