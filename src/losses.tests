// Builds sentences about losses out of a dealer's words, and looks at what becomes of each leaf.
import ./description { Description }

type Fate = boxed | flagged | missing

// The fate of the leaf or the plate that these words name.
fn fate_of(described: Description, words: Str) -> Fate {
  at = described.text.find_bytes(words) else panic("the text doesn't have {words}")
  leaf = described.book.leaves.find_where(leaf => "{leaf.name}" == words)
  is_lost = if leaf is some(index) {
    described.is_missing[index]
  } else {
    described.pictures.sites.any(site => site.missing > 0)
  }

  if is_lost { return :missing }
  if described.flags.any(flag => flag.span.start <= at < flag.span.end) { :flagged } else { :boxed }
}

fn describe(sentence: Str) -> Description { Description.read("Collation: A-F8 G4. {sentence}") }

fn pick(choices: [Str], choice: u8) -> Str { choices[choice % choices.size] }

const listed_leaves = ["A1", "C3", "E5", "G4"]

// A # stands for the leaf.
const names = [
  "#",
  "title (#)",
  "initial blank #",
  "the author's imprimatur (#)",
  "privilege #",
  "# (blank)",
  "table of contents (#)",
  "dedication to the King (#)",
  "the last leaf of text (#)",
  "fly-title #",
  "frontispiece (#)",
  "the register, #",
]

type Item { name: u8, separator: u8 }
type Items = List<Item> where 1 <= it.size <= 4

fn list_of(items: Items, separators: [Str]) -> Text {
  var text = ""
  for at, item in items {
    if at > 0 { text.add(pick(separators, item.separator)) }
    text.add(pick(names, item.name).replace("#", listed_leaves[at]))
  }

  text
}

test "every leaf that's listed after a word such as lacks is missing, with no flag" (items: Items) {
  list = list_of(items, [", ", " and ", ", and "])
  described =
    describe(each("Lacks #.", "Wanting # as usual.", "Bound without #.").replace("#", list))
  expect listed_leaves[..items.size].all(leaf => fate_of(described, leaf) is :missing)
  expect described.is_missing.count(is_lost => is_lost) == items.size and described.flags == []
}

// A # stands for what's lost.
const losses = [
  "Lacks #.",
  "Lacks # entirely.",
  "Lacking the ties and #.",
  "Lacks the corner of B2, and #.",
  "Missing are #.",
  "An early owner cut out #.",
  "With the loss of #.",
  "Complete except for #.",
  "Lacks B2, together with #.",
  "B2 is missing, as is #.",
  "Nothing missing but #.",
  "# missing.",
  "# apparently lacking.",
  "# was cut out.",
  "# had been removed long ago.",
  "#, now gone.",
  "# torn and since discarded.",
  "#, which this copy lacks.",
  "# (probably excised).",
  "# not bound in.",
  "# and the clasps missing.",
  "# usually lacking, as here.",
]

test "no leaf that a word of loss may cover is just given a box" (items: Items, loss: u8) {
  list = list_of(items, [", ", " and ", ", and ", " & ", ",\n"])
  described = describe(pick(losses, loss).replace("#", list))
  for leaf in listed_leaves[..items.size] { expect fate_of(described, leaf) is not :boxed }
}

test "nor is a plate, or a leaf that has only a name" {
  (words, noun) = each(
    ("the plate facing D1", "plate"),
    ("the folding map after D8", "map"),
    ("the frontispiece", "frontispiece"),
    ("the colophon", "colophon"),
  )
  expect fate_of(describe(losses[each(0..losses.size)].replace("#", words)), noun) is not :boxed
}

test "a leaf that's clearly there keeps its box, whatever else is lost" {
  loss = each("lacks title (A1)", "G4 was cut out", "wanting the ties", "corner of C3 missing")
  note = each(
    "title (B2) torn",
    "with a small tear to B2",
    "B2 lacking a corner",
    "but with the blank B2",
    "old stain on B2",
    "B2 is a cancel",
  )
  sentence = each("{loss}, {note}.", "{loss}; {note}.", "{note}; {loss}.")
  expect fate_of(describe(sentence), "B2") is :boxed
}
