// Builds sentences about losses out of a dealer's words, and looks at what becomes of each leaf.
import ./description { Description }
import ./helpers { collation, missing, pick }

pub type Fate = boxed | flagged | missing

// The fate of the leaf or the plate that these words name.
pub fn fate_of(described: Description, words: Str) -> Fate {
  offset = described.text[collation.size..].find_bytes(words) else panic("there's no {words}")
  at = collation.size + offset
  leaf = described.book.leaves.find_where(leaf => "{leaf.name}" == words)
  is_lost = if leaf is some(index) {
    described.is_missing[index]
  } else {
    described.pictures.sites.any(site => site.missing > 0)
  }

  if is_lost { return :missing }
  if described.flags.any(flag => flag.span.start <= at < flag.span.end) { :flagged } else { :boxed }
}

pub const listed_leaves = ["A1", "C3", "E5", "G4"]

// A # stands for the leaf.
pub const leaf_namings = [
  "#",
  "title (#)",
  "initial blank #",
  "the author's imprimatur (#)",
  "privilege #",
  "# (blank)",
  "table of contents (#)",
  "dedication to the King (#)",
  "the last leaf of text (#)",
  "fly-title #",
  "frontispiece (#)",
  "the register, #",
  "rear flyleaf (#)",
  `"To the Reader" (#)`,
]

pub type ListItem { name: u8, separator: u8 }

pub type ListItems = List<ListItem> where 1 <= it.size <= 4

pub fn list_of(items: ListItems, separators: [Str]) -> Text {
  var text = ""
  for at, item in items {
    if at > 0 { text.add(pick(separators, item.separator)) }
    text.add(pick(leaf_namings, item.name).replace("#", listed_leaves[at]))
  }

  text
}

// A # stands for what's lost.
pub const loss_sentences = [
  "Lacks #.",
  "Lacks # entirely.",
  "Lacking the ties and #.",
  "Lacks the corner of B2, and #.",
  "Missing are #.",
  "An early owner cut out #.",
  "With the loss of #.",
  "Complete except for #.",
  "Lacks B2, together with #.",
  "B2 is missing, as is #.",
  "Nothing missing but #.",
  "# missing.",
  "# apparently lacking.",
  "# was cut out.",
  "# had been removed long ago.",
  "#, now gone.",
  "# torn and since discarded.",
  "#, which this copy lacks.",
  "# (probably excised).",
  "# not bound in.",
  "# and the clasps missing.",
  "Tear to B2, # apparently lacking.",
  "Lacks the ties and #, B2 torn.",
  "Tear to B2, # and the index (G3) were cut out.",
  "# usually lacking, as here.",
]

// The leaves and the ranges that are asked about.
pub fn asked(described: Description) -> List<Text> {
  described.flags
    .filter(flag => flag.message.starts_with("Is "))
    .map(flag => copy flag.message.trim_prefix("Is ").cut_text(" missing?").0)
}

// Whether the leaf is marked as missing, or a flag quotes the words that name it.
pub fn is_marked_or_asked(described: Description, leaf: Str, words: Str) -> Bool {
  missing(described).words().has(leaf)
    or described.flags.any(flag => described.quote(flag.span).contains(words))
}
