// The kinds of words that dealers use in their notes.
import ./folding
import ./folios
import ./places { side_of }
import ./roman
import ./tokens { Tokens }

// What a note is about. Most are about the leaves that they name.
pub type Topic = leaf | insertion | picture(Picture)

pub table Picture | example: Str {
  frontispiece    | "facing A1"
  plate           | "facing B2"
  map             | "facing B2"
  portrait        | "facing B2"
  table           | "facing B2"
  plan            | "facing B2"
  chart           | "facing B2"
  illustration    | "on B2"
}

pub fn Picture.counted(self, count: Int) -> Text { count.with_noun(@name, "{@name}s") }

pub table topic_of(noun: Str) -> Topic? {
  "leaf" or "leaves" or "blank" or "blanks" or "title" or "pages" or "pp" => :leaf
  "frontispiece" or "frontis" => :picture(:frontispiece)
  "plate" or "plates"         => :picture(:plate)
  "map" or "maps"             => :picture(:map)
  "illustration" or "illustrations" or "woodcut" or "woodcuts" => :picture(:illustration)
  "engraving" or "engravings" or "diagram" or "diagrams" => :picture(:illustration)
  else                        => none
}

// What a note would be about, if this were its noun.
pub fn topic_at(tokens: Tokens, at: Int) -> Topic? {
  if folding.kind_at(tokens, at) is some(kind) { :picture(kind) } else { topic_of(tokens.word(at)) }
}

pub const number_words = [
  "one", "two", "three", "four", "five", "six", "seven", "eight", "nine", "ten", "eleven", "twelve",
  "thirteen", "fourteen", "fifteen", "sixteen", "seventeen", "eighteen", "nineteen", "twenty",
]

// Whether this is a number in digits, or one of `number_words`.
pub fn is_cardinal(tokens: Tokens, at: Int) -> Bool {
  tokens.is_number(at) or number_words.has(tokens.word(at))
}

pub const large_number_words = [
  "thirty", "forty", "fifty", "sixty", "seventy", "eighty", "ninety", "hundred", "thousand",
  "dozen", "score",
]

pub const lack_words = ["lacks", "lack", "lacking", "wants", "wanting", "missing", "without"]
pub const prepositions = ["of", "to", "on", "in", "at", "from", "with", "for", "by", "near", "see"]

pub const insert_words = ["inserted", "tipped", "added", "extra", "additional"]

pub const including_words = ["including", "incl", "includes"]

pub fn is_preposition(word: Str) -> Bool {
  prepositions.has(word)
    or side_of(word) is not none
    or word is "affecting" | "touching" | "through" | "throughout" | "across"
}

// These name leaves too, but don't decide what a note is about, as the nouns of `topic_of` do.
const leaf_names = [
  "dedication", "colophon", "preface", "errata", "index", "others", "advertisement",
  "advertisements", "ads", "prelims", "preliminaries", "contents", "appendix", "imprimatur",
  "portrait", "portraits", "table", "tables", "plan", "plans", "chart", "charts", "gathering",
  "gatherings", "quire", "quires",
]

// Whether this word stands for leaves without saying which, as far as the program can tell.
pub fn is_unplaced_leaf(tokens: Tokens, at: Int) -> Bool {
  (before, word) = (tokens.word(at - 1), tokens.word(at))
  number = if tokens.word(at + 1) == "." { at + 2 } else { at + 1 }
  is_foliated = word is "f" | "ff" | "fol" | "fols" | "folio" | "folios" | "pg" | "pgs"
    and tokens.is_number(number)
  is_counted = word == "ff"
    and tokens.is_number(at - 1)
    and (lack_words.has(tokens.word(at - 2)) or tokens.ends_sentence(at - 2))
  is_page = word == "page" and before is not "title" | "-"
  leaf_names.has(word) and topic_at(tokens, at) is none
    or is_foliated
    or is_counted
    or folios.is_short_label(word)
    or is_page
    or is_loosely_signed(tokens, at)
}

// Gi and Gv are too much like words to be read as leaves, as Giv is.
pub fn has_short_roman(text: Str) -> Bool {
  text.get(0) is some('A'..='Z') and text[1..] is "i" | "v"
}

// Whether a word such as cii, bv or dix stands by itself, as a leaf's name would. It doesn't in
// "vol. cii", "xii plates" or "plates iii and iv".
fn may_be_small_leaf(tokens: Tokens, at: Int) -> Bool {
  (before, text, next) = (tokens.word(at - 1), tokens.text(at), tokens.word(at + 1))
  if text.get(0) is not some('a'..='z') or number_words.has(text) { return false }
  if roman.parse_signed(text[1..]) is not some(1..=20) or places.begins_at(tokens, at) {
    return false
  }

  is_led = if before is "," | "and" | "&" {
    roman.parse(tokens.word(at - 2)) is none
  } else {
    tokens.ends_sentence(at - 1)
      or end_of_loss(tokens, at - 1) is not none
      or places.is_group_word(before)
  }

  is_alone = not tokens.is_word(at + 1)
    or next is "and" | "as" | "is" | "was" | "in" | "supplied"
    or end_of_loss(tokens, at + 1) is not none
  is_led and is_alone
}

// It is in "lacks C", "all of C", "Gv" and "lacks cii".
fn is_loosely_signed(tokens: Tokens, at: Int) -> Bool {
  text = tokens.text(at)
  if has_short_roman(text) or may_be_small_leaf(tokens, at) { return true }
  if text.get(0) is not some('A'..='Z') { return false }

  is_led = lack_words.has(tokens.word(at - 1))
    or tokens.word(at - 1) == "of" and tokens.word(at - 2) == "all"
  is_led and text.size == 1
}

pub fn names_a_leaf(word: Str) -> Bool {
  topic_of(word) is not none or leaf_names.has(word) or word == "page"
}

const abbreviations_before_names = [
  "ff", "fol", "fols", "ll", "lvs", "pg", "pgs", "viz", "cf", "st", "dr", "mr", "mrs", "rev",
]

// Whether this is an abbreviation that something has to follow, as "fol.", "i.e." and "J." are.
pub fn leads_to_a_name(tokens: Tokens, at: Int) -> Bool {
  word = tokens.word(at)
  word.size == 1 and word[0].is_letter() or abbreviations_before_names.has(word)
}

// What a word of loss does, if it's one word and isn't among `lack_words`. A reader that finds a
// loss in some other wording says which of these it means, and has it read as the `plain_word`.
pub table Force | plain_word: Str {
  // "G4 absent" marks G4 as missing.
  marks         | "absent"
  // "G4 gone" marks nothing, and asks about what's on either side.
  asks          | "gone"
  // "A1 minus G4" marks nothing, and asks only about what follows.
  asks_ahead    | "minus"
}

// README.md lists the words of loss, so keep it in step with these and with `end_of_loss`.
pub table force_of(word: Str) -> Force? {
  "absent" or "excised" or "removed" or "lost" => :marks
  "gone" or "lacked" or "want" or "wanted"     => :asks
  "omitted" or "discarded" or "extracted" or "stolen" => :asks
  "minus" or "sans"                            => :asks_ahead
  else                                         => none
}

claim every force: Force { force_of(force.plain_word) == force }

// Returns the position after the word of loss that's at `at`, if there's one there.
pub fn end_of_loss(tokens: Tokens, at: Int) -> Int? {
  match (tokens.word(at), tokens.word(at + 1)) {
    ("without", "loss" | "affecting" | "touching") => none
    ("cut" | "torn" | "ripped" | "taken", "out" | "away") => at + 2
    ("not" | "never", "present" | "here" | "bound" | "included") => at + 2
    ("no", "longer") if tokens.word(at + 2) == "present" => at + 3
    ("loss", "of") | ("complete", "except") => at + 2
    (word, _) => if lack_words.has(word) or force_of(word) is not none { at + 1 } else { none }
  }
}

// Whether the word of loss from `start` up to `end` may be about other copies alone, as in "copies
// which lack G4" and "missing in most copies".
pub fn is_of_other_copies(tokens: Tokens, start: Int, end: Int) -> Bool {
  var subject = start - 1
  if tokens.word(subject) is "which" | "that" {
    subject -= if tokens.word(subject - 1) == "," { 2 } else { 1 }
  }

  is_said_after = tokens.word(end) is "in" | "from"
    and any at in end + 1..=end + 3 { tokens.word(at) == "copies" and tokens.word(at - 1) != "all" }

  tokens.word(subject) == "copies" and tokens.word(subject - 1) != "all" or is_said_after
}

// These are found on a leaf, so "tear to B2" and "tear B2" don't say that it's lost.
const blemishes = [
  "tear", "stain", "staining", "dampstain", "dampstaining", "waterstain", "damp", "foxing",
  "browning", "soiling", "spot", "spotting", "toning", "offsetting", "worming", "wormhole",
  "wormtrack", "hole", "chip", "crease", "repair", "damage", "wear", "flaw", "defect", "burn",
  "smudge", "blot", "loss", "inscription", "annotation", "marginalia", "underlining", "stamp",
  "corner", "margin",
]

// These are parts of a leaf or a binding. Some can name a leaf, as in "the last part (G1-4)".
const parts = [
  "corner", "margin", "edge", "head", "foot", "tip", "piece", "portion", "part", "strip",
  "fragment", "paper", "text", "letters", "word", "line", "catchword", "headline", "numeral",
  "imprint", "border", "vignette", "headpiece", "tailpiece", "mark", "name", "signature", "notes",
  "label", "bookplate", "ticket", "seal", "slip", "tape", "guard", "tissue", "tie", "clasp",
  "catches", "spine", "backstrip", "headband", "board", "cover", "wrapper", "jacket", "slipcase",
  "ribbon", "endpaper", "endleaf", "endleaves", "flyleaf", "flyleaves", "pastedown",
]

// One of these keeps a note from marking the leaf after it as missing, as in "lacks the ties, B2".
// The list is shorter than `parts`, has its own plurals, and adds the "loss" of "without loss".
pub const lesser_losses = [
  "corner", "corners", "margin", "margins", "piece", "portion", "part", "label", "ties", "clasps",
  "loss", "text",
]

// A leaf that's said to be one of these is there.
const states = [
  "torn", "stained", "dampstained", "waterstained", "foxed", "browned", "soiled", "spotted",
  "toned", "offset", "wormed", "holed", "chipped", "creased", "frayed", "repaired", "restored",
  "mended", "damaged", "defective", "worn", "dusty", "thumbed", "marked", "smudged", "faded",
  "trimmed", "shaved", "cropped", "loose", "detached", "sprung", "mounted", "laid", "remargined",
  "misbound", "missigned", "misnumbered", "unopened", "uncut", "inscribed", "annotated", "stamped",
  "colored", "coloured", "cancel", "present", "retained", "intact", "clean", "fresh", "bright",
]

pub fn is_blemish(tokens: Tokens, at: Int) -> Bool { is_among(tokens, at, blemishes) }

// "The letter" may be a leaf, but "a letter" is lost from a word. "Signature B" is no owner's.
pub fn is_part(tokens: Tokens, at: Int) -> Bool {
  if places.labels_a_place(tokens, at) { return false }
  is_among(tokens, at, parts) or tokens.word(at) == "letter" and tokens.word(at - 1) is "a" | "one"
}

pub fn is_less_than_a_leaf(tokens: Tokens, at: Int) -> Bool {
  is_blemish(tokens, at) or is_part(tokens, at)
}

// The noun may be plural. It doesn't count in "text leaf" or "leaf of text".
fn is_among(tokens: Tokens, at: Int, nouns: [Str]) -> Bool {
  word = tokens.word(at)
  is_listed = nouns.has(word) or word.ends_with("s") and nouns.has(word.trim_suffix("s"))
  is_listed
    and topic_at(tokens, at + 1) is none
    and not (tokens.word(at - 1) == "of" and names_a_leaf(tokens.word(at - 2)))
}

pub fn is_state(tokens: Tokens, at: Int) -> Bool {
  states.has(tokens.word(at)) and end_of_loss(tokens, at) is none
}

// Whether this word tells how some pictures have fared, and not how many there are or of what sort.
pub fn is_condition(tokens: Tokens, at: Int) -> Bool {
  is_blemish(tokens, at)
    or end_of_loss(tokens, at) is not none
    or is_state(tokens, at)
      and tokens.word(at) is not "present" | "retained" | "colored" | "coloured"
}

// Whether this word goes on to what the copy does have, as in "lacks A1, with 12 plates" but not
// in "lacks A1 with its conjugate" or "lacks all but A1".
pub fn turns_to_what_is_there(tokens: Tokens, at: Int) -> Bool {
  before = tokens.word(at - 1)
  match tokens.word(at) {
    "with" =>
      not tokens.is_word(at - 1) and before != ")" or before is "but" | "and" | "complete" | "copy"
    "but" => before is not "all" | "nothing" | "none" and end_of_loss(tokens, at - 1) is none
    "otherwise" | "has" | "retains" | "retaining" | "keeps" | "preserves" | "preserving" => true
    else => false
  }
}

// Returns where the name of the leaf at `leaf` begins, as in "the table of contents (A2)". A name
// can be any words that don't say something of the leaf, as "tear to" and "retaining" do. It
// doesn't reach back past `floor`.
pub fn start_of_name(tokens: Tokens, leaf: Int, floor: Int) -> Int {
  var at = if tokens.word(leaf - 1) == "(" { leaf - 1 } else { leaf }

  // "Of" is part of a name if it leads to something other than the leaf.
  var has_words = false, has_leaf = false
  while at > floor {
    word = tokens.word(at - 1)
    is_in_name = if is_preposition(word) {
      word is "of" | "to" | "for" | "by" and has_words and not has_leaf
    } else if tokens.is_word(at - 1) {
      may_be_in_name(tokens, at - 1) and (has_words or not is_participle(word))
    } else {
      is_within_name(word)
    }

    if not is_in_name { break }
    has_words = has_words or word is not "the" | "["
    has_leaf = has_leaf or topic_of(word) == :leaf or word is "dedication" | "colophon"
    at -= 1
  }

  at
}

pub fn is_within_name(mark: Str) -> Bool { mark is "-" | "[" | "'" | "‘" | "’" | "\"" | "“" | "”" }

pub const helping_verbs = ["is", "are", "was", "were", "has", "have", "been"]

// Whether it ends in -ed or -ing. "King" and "red" are too short to be taken for one.
pub fn is_participle(word: Str) -> Bool {
  word.size > 4 and (word.ends_with("ing") or word.ends_with("ed"))
}

pub const joining_words = [
  "and", "or", "but", "as", "is", "are", "was", "were", "not", "no", "except", "only", "though",
  "including",
]

// These begin another note, which a "neither" or a "none" before them doesn't reach.
pub const turning_words = [
  ":", "—", "although", "while", "whereas", "because", "since", "yet", "so",
]

const leaflike_parts = [
  "flyleaf", "flyleaves", "endleaf", "endleaves", "endpaper", "pastedown", "wrapper", "notes",
  "imprint",
]

fn may_be_in_name(tokens: Tokens, at: Int) -> Bool {
  not joining_words.has(tokens.word(at))
    and end_of_loss(tokens, at) is none
    and not is_state(tokens, at)
    and (not is_less_than_a_leaf(tokens, at) or is_among(tokens, at, leaflike_parts))
    and not turns_to_what_is_there(tokens, at)
}

// These end the adjectives of a count, as "have" does in "B4 and 5 have woodcuts".
pub const verbs_of_having = ["has", "have", "bear", "contain", "carry", "show", "form"]

// So do these, as in "tear to B4 and 5 damaging plates".
pub fn is_verb_of_harm(word: Str) -> Bool {
  word is "affecting" | "touching" | "damaging" | "obscuring" | "staining" | "soiling" | "marking"
    | "spoiling" | "reaching" | "entering" | "crossing" | "grazing" | "involving"
}
