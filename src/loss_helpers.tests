// Builds sentences about losses out of a dealer's words, and looks at what becomes of each leaf.
import ./description { Description }
import ./helpers { missing }

// The leaves and the ranges that are asked about.
pub fn asked(described: Description) -> List<Text> {
  described.flags
    .filter(flag => flag.message.starts_with("Is "))
    .map(flag => copy flag.message.trim_prefix("Is ").cut_text(" missing?").0)
}

// Whether the leaf is marked as missing, or a flag quotes the words that name it.
pub fn is_marked_or_asked(described: Description, leaf: Str, words: Str) -> Bool {
  missing(described).words().has(leaf)
    or described.flags.any(flag => described.quote(flag.span).contains(words))
}
