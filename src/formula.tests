import ./normalize

// Returns each group with its size, and then any flags.
fn unfolded(text: Str) -> Text {
  words = normalize.tokens_of(text)
  var flags = List<Flag>()
  groups = expand(words, find(words), Alphabet.printers(), edit flags)
  sizes = groups.map(group => "{group.signature}{group.size}")
  (sizes + flags.map(flag => "! {flag.message}")).join(" ")
}

test "the formula is found within a description" {
  text = each(
    "A-C8 D4",
    "Octavo, A-C8 D4, pp. 56.",
    "Dealers write 'A-C8 D4.' Lacks B2.",
    "Lacks B2. Collation: 8vo, A8, B8, C8, D4; D4 blank.",
    "8vo: A8 B8 C8 D4",
    "[A]⁸ B–C⁸D⁴",
    "[A]-C^8 (B2 torn) [D4]",
    "Collates A8-C8 D4 with 3 plates",
    "A - C8 D4",
  )
  expect unfolded(text) == "A8 B8 C8 D4"
}

test "names of leaves aren't a formula" {
  expect unfolded(each("", "Lacks G4.", "A1-A4 torn", "Lacks: A1, B2.", "B2.7 loose")) == ""
}

test "a note that follows the formula isn't swallowed by it" {
  note = each(", H2 torn", ", H2, H3 and H4 torn", ", H2 (lacking)", ", H2-4 torn", "\nH2")
  expect unfolded("A-B8 C4{note}") == "A8 B8 C4"
  expect unfolded("A-B8, H2 torn") == "A8 B8"
  expect unfolded("A-B8 H2 torn").contains("! Is this a group or a leaf?")
}

test "ranges, symbols, sizes by turns and a second series" {
  expect unfolded("pi1 *-2*4 a2 Y-Bb8") == "π1 *4 2*4 a2 Y8 Z8 2A8 2B8"
  expect unfolded("H-L8/4") == "H8 I4 K8 L4"
  expect unfolded("A-B8 ²A-B⁴") == "A8 B8 ²A4 ²B4"
}

test "a doubtful term is flagged, and still unfolded" {
  expect unfolded("H-J8") == "H8 I8 ! The formula names J, but the alphabet omits that letter."
  expect unfolded("W4") == "W4 ! The formula names W, but the alphabet omits that letter."
  expect unfolded("A7") == "A7 ! A has 7 leaves, but folding gives an even number."
  expect unfolded("A-B8 B4").starts_with("A8 B8 B4 ! The formula has B twice.")
}

test "a term that can't be unfolded is flagged" {
  expect unfolded("F-A8 G4") == "G4 ! The range F-A runs backward."
  expect unfolded("a-F8").starts_with("! A range can't run from a to F")
  expect unfolded("A-B0") == "! A group can't have 0 leaves."
  expect unfolded("A-B8/x") == "! A group can't have x leaves."
}

test "an odd group is flagged whatever joins it to the formula" {
  text = each("A2(a)4", "A2; (a)4", "(a)4; A2", "A2 and (a)4", "A2 (a) 4")
  expect unfolded("Collation: {text}.").starts_with("A2 ! (a)4 can't be unfolded.")
}

test "what stands beside a formula isn't taken for an odd group" {
  text = each(
    "Collation:A-B8",
    "8vo:A-B8",
    "“A-B8”",
    "Vol. I, A-B8",
    "Item #12, A-B8",
    "A⁸(±A1)B⁸",
    "A-B8 [$4 signed]",
    "A-B8 =16 leaves",
    "A-B8 (8)24 pp.",
    "A-B8, ii, viii, 22 pp.",
    "A-B8, i-ii, 1-30 pp.",
    "A-B8, ff. [16]",
    "A-B8, c. 1750",
    "A-B8, a fine copy",
    "A-B8, STC2 1234",
    "A-B8 +2 plates",
    "A-B8, [B2-4] torn",
  )
  expect unfolded(text) == "A8 B8"
}

// A # stands for a letter.
const plain_groups = ["#4", "#⁴", "[#]4", "#4(-#4)"]

const odd_groups = [
  "(*)4", "(#)4", "(#)⁴", "(#-Z)4", "(#)-(Z)4", "):(4", "&4", "[ ]2", "α4", "#b#4", "#*2", "[1]⁴",
  "#-Z", "#",
]

type Written { is_odd: Bool, spelling: u8, has_comma: Bool }
type Formula = List<Written> where 1 <= it.size <= 6

test "each group that's written is unfolded, or else flagged where it stands" (parts: Formula) {
  var text = "Collation:", unfolded_at = List<Int>(), odd_spans = List<Span>()
  for at, part in parts {
    spellings = if part.is_odd { odd_groups[..] } else { plain_groups[..] }
    text.add(if part.has_comma and at > 0 { ", " } else { " " })
    start = text.size
    text.add(spellings[part.spelling % spellings.size].replace("#", "KMNOQR"[at..at + 1]))
    if part.is_odd {
      odd_spans.push(Span { start, end: text.size })
    } else {
      unfolded_at.push(start)
    }
  }

  words = normalize.tokens_of(text + each(".", ". Lacks K1.", ", pp. 96.", ""))
  var flags = List<Flag>()
  groups = expand(words, find(words), Alphabet.printers(), edit flags)
  expect groups.map(group => group.span.start) == unfolded_at
  expect flags.map(flag => flag.span) == odd_spans
}

test "a formula has up to 20,000 leaves" {
  expect unfolded("A-B10000") == "A10000 B10000"
  too_many = each("A-B10002", "A20001", "A99999999999999999999", "A-999Z8")
  expect unfolded(too_many) == "! A book can't have more than 20,000 leaves."
}
