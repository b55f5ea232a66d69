// Reads notes about facsimiles, and looks at the checklist that's printed.
import ./checklist
import ./helpers { Letters, flagged_words, messages, paged, pick, unknown_word }

// Returns the words of each row that begins with `mark`, after that mark.
fn marked_rows(note: Str, mark: Str = "FAC [ ]") -> List<Text> {
  checklist.format(paged(note))
    .lines()
    .filter_map(line => { (try line.strip_prefix(mark)).words().list().join(" ") })
}

fn shown(note: Str, mark: Str = "FAC [ ]") -> Text {
  marked_rows(note, mark).map(row => copy row.cut(' ').0).join(" ")
}

// The leaves that are shown as facsimiles, and then the words of each flag after a question mark.
fn disclosed(note: Str) -> Text {
  flagged = flagged_words(paged(note)).map(words => " ?{words}")
  copy (shown(note) + flagged.join("")).trim()
}

fn makeup(note: Str) -> Text { checklist.summary(paged(note)) }

test "a leaf in facsimile has FAC before its box, and is counted" {
  note = "G4 supplied in facsimile."
  expect marked_rows(note) == ["G4 95 96 G4 supplied in facsimile"] and disclosed(note) == "G4"
  expect makeup(note) == "52 leaves (104 pages) in 7 groups. In facsimile: 1 leaf."
}

test "the columns line up" {
  expect checklist.format(paged("Collation: A4. pp. 8. Lacks A1. A3 in facsimile.")) == """
    Checklist  Collation: A4. pp. 8. Lacks A1. A3 in facsimile.
    Formula    A4
    Alphabet   omits J, U, W
    Makeup     4 leaves (8 pages) in 1 group. Missing: 1 leaf. In facsimile: 1 leaf.

             Leaf  Front  Back  Notes
    MISSING  A1        1     2  Lacks A1
        [ ]  A2        3     4
    FAC [ ]  A3        5     6  A3 in facsimile
        [ ]  A4        7     8

    Inspected by ____________   Packed by ____________   Date __________

    """
}

test "a facsimile keeps its other notes" {
  note = "Title (A1) and B2-3 in pen facsimile. Tear to B3."
  expect disclosed(note) == "A1 B2 B3" and makeup(note).ends_with(" In facsimile: 3 leaves.")
  expect marked_rows(note)[2] == "B3 13 14 Title (A1) and B2-3 in pen facsimile; Tear to B3"
}

test "a leaf counts once, however often it's named" {
  note = "Gathering G in facsimile. Pp. 93-6 in facsimile."
  expect disclosed(note) == "G1 G2 G3 G4" and makeup(note).ends_with(" In facsimile: 4 leaves.")
}

test "a facsimile may be named by its number" {
  note = "Collation: A-F8 G4. ff. [4], 48. Fol. 12 in facsimile."
  expect disclosed(note) == "B8" and marked_rows(note)[0].starts_with("B8 12r 12v")
}

test "the words cover only the leaves that they're said of" {
  note = "Lacks A1. B2 torn, C3 in facsimile."
  expect disclosed(note) == "C3" and shown(note, "MISSING") == "A1"
  expect marked_rows(note, "    [ ]").has("B2 11 12 B2 torn")
  expect makeup(note).ends_with(" Missing: 1 leaf. In facsimile: 1 leaf.")

  other = each(
    "B2 torn and #",
    "B2 is loose, but #",
    "Tear to B2, #",
    "Tears to B1 and B2, #",
    "B2 torn; #",
    "Lacks B2; #",
    "Lacks B2, but with #",
    "#, B2 torn",
    "# and B1-2 stained",
    "#, tear to B2",
    "#, but not B2",
    "Gathering C (#)",
    "B2 not in facsimile, #",
    "Frontispiece and #",
    "Corner of B2 in facsimile, #",
    "Plate facing B2 foxed, #",
    "B2 torn\n#",
  )
  expect disclosed("{other.replace("#", "C3 in facsimile")}.") == "C3"
}

test "the leaves may be named in any way" {
  (name, leaves) = each(
    ("A1, B2 and G4", "A1 B2 G4"),
    ("A1 & G4", "A1 G4"),
    ("B2.7", "B2 B7"),
    ("B2/7", "B2 B7"),
    ("G2 and 3", "G2 G3"),
    ("F8 to G1", "F8 G1"),
    ("Biij", "B3"),
    ("sig. G", "G1 G2 G3 G4"),
    ("All of gathering G", "G1 G2 G3 G4"),
    ("P. 95", "G4"),
    ("Pp. 1, 4", "A5 A6"),
    ("[A1]", "A1"),
    ("The final blank G4", "G4"),
    ("G4 (blank)", "G4"),
    ("G4 (pp. 95-6)", "G4"),
    ("Frontispiece (A1)", "A1"),
    ("Two leaves (A1, G4)", "A1 G4"),
    ("Only G4 has been", "G4"),
    ("A1 and G4 are both", "A1 G4"),
    ("Title-page (A1), dedication to the King (A2) and the last leaf of text (G3)", "A1 A2 G3"),
    ("G4 and the frontispiece", "G4"),
    ("G4 and the corner of B2", "G4"),
  )
  verb = each("", "supplied ", "expertly replaced ")
  words = each("in facsimile", "in Pen Facsimile", "in photo-facsimile", "in pen-and-ink facsimile")
  expect disclosed("{name} {verb}{words}.") == leaves
}

test "denials, parts of leaves, plates and other uses of the word are ordinary notes" {
  note = each(
    "B2 is not in facsimile.",
    "Corner of B2 in facsimile.",
    "Plate facing B2 in facsimile.",
    "Facsimile signature on B2.",
    "Reprinted in facsimile in 1970.",
    "B2 isn't in facsimile.",
    "Neither A1 nor A2 is in facsimile.",
    "No leaves in facsimile.",
    "Corners of B2 and G4 in facsimile.",
    "A few letters on B2 supplied in pen facsimile.",
    "B2 with the lower corner in facsimile.",
    "Title vignette in facsimile.",
    "Woodcut on B2 in facsimile.",
    "Maps facing B2, C1 and D1 in facsimile.",
    "Folding table between B2 and B3 in facsimile.",
    "Frontispiece portrait in facsimile.",
    "2 leaves of plates in facsimile.",
    "B2 laid in with facsimile signature.",
    "None of A1, B2 and G4 is in facsimile.",
    "B2 is no longer in facsimile.",
    "B2 has a woodcut in facsimile.",
    "Title signed in facsimile.",
    "Tear to B2 (reprinted in facsimile in 1970).",
    "B2, lower corner in facsimile.",
    "B2 torn, in facsimile dust jacket.",
    "Bound in facsimile wrappers.",
    "G4 is blank in the facsimile.",
    "B2 annotated in pencil and facsimile letter inserted.",
    "B2 is original, not in facsimile.",
    "Plate facing B2 (in facsimile).",
    "Lacks the frontispiece; supplied in facsimile.",
    "Corner of B2 torn away and supplied in facsimile.",
    "B2 lacking a corner, supplied in facsimile.",
    "B2 torn with loss of a few letters, supplied in pen facsimile.",
    "Tear to B2. Reprinted in facsimile in 1970.",
    "B2 torn, reprinted in facsimile in 1970.",
    "Lacks B2. The work is known only in facsimile.",
  )

  // The same note with another word of that length is printed in just the same way.
  plain = checklist.format(paged(note.replace("acsimile", "oolscaps")))
  expect checklist.format(paged(note)).replace("acsimile", "oolscaps").lines()[1..]
    == plain.lines()[1..]
  expect disclosed(note) == ""
}

test "a facsimile that the formula doesn't contain is flagged, and not counted" {
  expect disclosed("H2 in facsimile.") == "?H2"
    and not makeup("H2 in facsimile.").contains("facsimile")
}

test "a leaf that's also said to be missing gets no box, and is flagged" {
  note = each("Lacks G4. G4 in facsimile.", "G4 in facsimile. Lacks pp. 95-6.")
  expect disclosed(note) == "?G4" and shown(note, "MISSING") == "G4"
  expect makeup(note).ends_with(" Missing: 1 leaf.")
  expect disclosed("Lacks G4. Gathering G in facsimile.") == "G1 G2 G3 ?Gathering G"
}

const which_facsimile: Text = `Say which leaf is in facsimile, as in "title (A1) in facsimile".`

test "a leaf that has only a name is asked for" {
  name = each(
    "Title",
    "The title-page is",
    "Half-title supplied",
    "Final blank",
    "Two leaves",
    "Colophon",
    "The last gathering",
    "Woodcut title",
    "Portrait",
    "Some pages",
    "G",
    "B2 torn, title",
    "Frontispiece and title",
  )
  note = "{name} in facsimile."
  expect messages(paged(note)) == [which_facsimile] and shown(note) == ""
  expect not makeup(note).contains("facsimile")
}

test "so it is beside one that's named" {
  expect disclosed("Title and G4 in facsimile.") == "G4 ?Title and G4 in facsimile"
  expect disclosed("G4 in facsimile. Title in facsimile.") == "G4 ?Title in facsimile"
  expect disclosed("G4 and one leaf in facsimile.") == "G4 ?one leaf in facsimile"
}

test "a count of facsimiles has to agree with the leaves that are named" {
  expect disclosed("2 leaves in facsimile. A1 and G4 in facsimile.") == "A1 G4"
  expect messages(paged("3 leaves in facsimile. A1 and G4 in facsimile.")) == [which_facsimile]
  expect messages(paged("3 leaves (A1, G4) in facsimile."))
    == ["This counts 3 leaves in facsimile, but names 2."]
  expect disclosed("2 leaves (A1, H4) in facsimile.") == "A1 ?H4"
}

test "a leaf that the words may or may not cover is asked about" {
  expect messages(paged("Half of B2 in pen facsimile."))
    == [`Is B2 in facsimile? It isn't clear what "in pen facsimile" covers.`]

  (note, expected) = each(
    ("B2 partly", "?B2"),
    ("B2 may be", "?B2"),
    ("Perhaps B2", "?B2"),
    ("B2 repaired", "?B2"),
    ("B2 on old paper", "?B2"),
    ("G2 to end", "?G2"),
    ("All after G2", "?G2"),
    ("All but G4", "?G4"),
    ("No leaves except G4", "?G4"),
    ("Some copies have G4", "?G4"),
    ("A1 or A2", "?A1 ?A2"),
    ("Gathering G except G4", "?Gathering G ?G4"),
    ("Corner of B2 and G4", "?G4"),
    ("Corners of B2, G4", "?G4"),
    ("Tear to A1, B2, C3", "C3 ?B2"),
    ("With the blank A1, G4", "G4 ?A1"),
    ("A1, G4 is", "G4 ?A1"),
    ("B2, woodcut", "?B2"),
    ("Not only B2 but also C3", "C3 ?B2"),
    ("Title with stamp (A1)", "?A1"),
    ("A1; G4", "G4 ?A1"),
    ("A1 (G4)", "A1 ?G4"),
    ("A1, the register, and G4", "G4 ?A1"),
    ("A1 with its conjugate A8", "A8 ?A1"),
    ("Offsetting from A1 onto A2, C3", "?A2 ?C3"),
    ("Plates facing B1 and B2, G4", "?G4"),
    ("Half of the title", "?Half of the title"),
  )
  expect disclosed("{note} in facsimile.") == expected
}

test "it isn't if another note says that it is one" {
  expect disclosed("A1 or A2 in facsimile. A1-2 in facsimile.") == "A1 A2"
}

test "a part of a leaf is told as it is for a loss" {
  part = each("Corner of", "Margins of", "Imprint on", "Tear to", "Half of", "Most of", "Part of")
  name = each("B2", "gathering B", "p. 11", "the title (A1)")
  lost = paged("{part} {name} missing.")
  described = paged("{part} {name} in facsimile.")
  expect described.is_facsimile == lost.is_missing
  expect described.flags.is_empty() == lost.flags.is_empty()
}

test "the words may stand apart from their leaf" {
  note = each(
    "G4 (in facsimile).",
    "G4, in facsimile.",
    "G4: in facsimile.",
    "G4 - supplied in facsimile.",
    "G4 [in facsimile].",
    "G4, a blank, is in facsimile.",
    "G4, which is in facsimile.",
    "G4, in facsimile using old paper.",
    "The colophon, G4, in Harris's facsimile.",
    "G4 is loose and in facsimile.",
    "B2 torn, G4 (supplied in pen facsimile), C3 loose.",
    "Collation: A-F8 G4 (G4 in facsimile).",
  )
  expect disclosed(note) == "G4"
  expect disclosed("A1 and G4{each(", both in facsimile", " (both in facsimile)")}.") == "A1 G4"
}

test "it's asked about if they may then be said of something else" {
  (note, expected) = each(
    ("G4 is blank; it is in facsimile.", "?G4"),
    ("G4 is loose. Supplied in facsimile.", "?G4"),
    ("Stain on G4, which is in facsimile.", "?G4"),
    ("Tear to G4 (in facsimile).", "?G4"),
    ("G4 with the printer's mark is in facsimile.", "?G4"),
    ("G4 torn and restored in facsimile.", "?G4"),
    ("G4 has a stain and is in facsimile.", "?G4"),
    ("G4, with a woodcut, in facsimile.", "?G4"),
    ("G4 torn, the register in facsimile.", "?G4"),
    ("A1 and G4 (in facsimile).", "G4 ?A1"),
    ("A1 and G4, the latter in facsimile.", "?A1 ?G4"),
    ("Supplied in facsimile.", "?Supplied in facsimile"),
    ("Collation: A-F8 G4. 52 leaves (2 in facsimile).", "?2 in facsimile"),
  )
  expect disclosed(note) == expected
}

test "a leaf that's lost and supplied in facsimile is flagged in any wording" {
  note = each(
    "Lacks G4, supplied in facsimile.",
    "Lacks G4 (supplied in facsimile).",
    "G4 missing and replaced in facsimile.",
    "Lacks G4; supplied in facsimile.",
    "Lacks G4, but it is supplied in facsimile.",
    "Wanting G4, reproduced in facsimile.",
  )
  expect disclosed(note) == "?G4" and shown(note, "MISSING") == "G4"
}

test "the leaves may follow the words" {
  note = each(
    "In facsimile: A1 and G4.",
    "Tear to B2; supplied in pen facsimile are title (A1) and G4.",
    "Leaves in facsimile: A1, G4.",
    "The following are in facsimile: A1, G4.",
    "Two leaves in facsimile (A1, G4), B2 torn.",
    "B2 torn, in facsimile: A1, G4.",
    "A1 and the colophon in facsimile (G4).",
  )
  expect disclosed(note) == "A1 G4"
  expect messages(paged("3 leaves in facsimile (A1, G4)."))
    == ["This counts 3 leaves in facsimile, but names 2."]
  expect messages(paged("Title in facsimile (G4 torn).")) == [which_facsimile]
  expect disclosed("In facsimile: the frontispiece.") == ""
}

test "a later leaf is asked about if it's bare, or is likened to a facsimile" {
  later = each(
    ", and C3",
    "; C3",
    ", as is C3",
    " and C3 too",
    ", also C3",
    ", together with C3",
    " with its conjugate C3",
  )
  expect disclosed("B2 in facsimile{later}.") == "B2 ?C3"
  expect disclosed(each("B2 is not in facsimile, but C3 is.", "No leaves in facsimile except C3."))
    == "?C3"
  expect disclosed("B2 in facsimile, as is the title.") == "B2 ?as is the title"
  expect disclosed("In facsimile:\nA1\nG4") == "?In facsimile ?A1 ?G4"
}

test "what follows the words may take some of them back" {
  (note, expected) = each(
    ("G4 in facsimile at the corner.", "?G4"),
    ("G4 in facsimile (in part).", "?G4"),
    ("G4 in facsimile in most copies.", "?G4"),
    ("G4 in facsimile?", "?G4"),
    ("Gathering G in facsimile except G4.", "?Gathering G ?G4"),
    ("G1-4 in facsimile, but G3 is original.", "?G1-4"),
    ("G4 in facsimile on old paper.", "G4"),
    ("G4 in facsimile, as in most copies.", "G4"),
    ("G4 in facsimile (corner torn).", "G4"),
    ("G3-4 in facsimile, but B2 torn.", "G3 G4"),
    ("B2 (torn), G4 in facsimile.", "G4 ?B2"),
  )
  expect disclosed(note) == expected
}

test "a gathering and the leaf that's excepted from it are both asked about" {
  note = "Gathering G in facsimile besides G4."
  expect shown(note) == ""
  expect messages(paged(note)) == [
    `Is G1-G4 in facsimile? It isn't clear what "in facsimile" covers.`,
    `Is G4 in facsimile? It isn't clear what "in facsimile" covers.`,
  ]
}

test "a leaf is asked about if more than one word comes between" {
  words = each(
    "in very good facsimile",
    "in pen and ink facsimile",
    "in fine, modern facsimile",
    "in partial facsimile",
    "in the facsimile",
    "in facsimiles",
  )
  expect disclosed("G4 {words}.") == "?G4"
}

test "the line may be wrapped within the words, or just before them" {
  note = each(
    "G4 supplied\nin facsimile",
    "G4 in\nfacsimile",
    "G4 in pen\nfacsimile",
    "G4 in\npen facsimile",
  )
  expect disclosed(note) == "G4" and marked_rows(note) == ["G4 95 96 {note.replace("\n", " ")}"]
  expect disclosed("Collation: A-F8 G4\nin facsimile: G3") == "G3"
  expect disclosed("G4 tipped in\nFacsimile signature on B2") == ""
}

test "numbers that are in facsimile aren't taken for a statement" {
  (statement, note, leaves) = each(
    ("ff. [4], 48.", "ff. 3, 5 in facsimile.", "A7 B1"),
    ("ff. [4], 48.", "Fols. 3, 5, 9 are supplied in facsimile.", "A7 B1 B5"),
    ("ff. [4], 48.", "In facsimile: ff. 3, 5.", "A7 B1"),
    ("ff. [4], 48.", "ff. 3-4 (in facsimile).", "A7 A8"),
    ("pp. [8], 96.", "Pp. 95, 96 in facsimile.", "G4"),
    ("pp. [8], 96.", "Pp. 93-6, in pen facsimile.", "G3 G4"),
  )
  text = "Collation: A-F8 G4. {each("{statement} {note}", "{note} {statement}")}"
  expect disclosed(text) == leaves
  expect paged(text).page_labels == paged("Collation: A-F8 G4. {statement}").page_labels
}

test "a statement is still one beside a facsimile" {
  (text, expected) = each(
    ("pp. 104, G4 in facsimile", "G4"),
    ("pp. 104, pp. 3-4 in facsimile", "A2"),
    ("ff. 52, 2 in facsimile", "?2 in facsimile"),
    ("pp. 104, reprinted in facsimile in 1970", ""),
    ("pp. 102, [2 in facsimile]", "?in facsimile"),
  )
  note = "Collation: A-F8 G4. {text}."
  expect disclosed(note) == expected and paged(note).page_labels.size == 104
}

test "an inserted leaf may be a facsimile, and the one before it then isn't" {
  (note, expected) = each(
    ("Leaf inserted after B3. B3+1 in facsimile.", "B3+1"),
    ("Errata leaf inserted after G4, in facsimile.", "G4+1"),
    ("A1 and the 2 leaves inserted after G4 in facsimile.", "A1 G4+1 G4+2"),
    ("Corner of the leaf inserted after G4 in facsimile.", ""),
    ("Leaves inserted after B3 and G4 in facsimile.", "?B3 ?G4"),
    ("Lacks the leaf inserted after G4, supplied in facsimile.", "?G4"),
  )
  expect disclosed("Collation: A-F8 G4. {note}") == expected
}

type Fate = facsimile | denied | corner | plate | torn | lacked
type Planned { leaf: Int where 1 <= it <= 8, fate: Fate, way: u8, separator: u8 }
type Plans = List<Planned> where it.size <= 8

// Group B is pp. 9 to 24.
fn note_for(plan: Planned) -> Text {
  (leaf, page) = ("B{plan.leaf}", 7 + 2 * plan.leaf)
  name = [leaf, "the blank ({leaf})", "p. {page}", "pp. {page}-{page + 1}"][plan.way % 4]
  match plan.fate {
    :facsimile => "{name} {pick(["in", "supplied in", "is in pen"], plan.way)} facsimile"
    :denied => "{name} is not in facsimile"
    :corner => "corner of {name} in facsimile"
    :plate => "plate facing {leaf} in facsimile"
    :torn => "{name} torn"
    :lacked => "{leaf} is missing"
  }
}

test "any run of notes shows just the leaves that it calls facsimiles, and moves none" (
  plans: Plans,
) {
  note =
    plans.map(plan => note_for(plan) + pick([". ", "; ", ", ", ".\n"], plan.separator)).join("")
  described = paged(note)
  var expected = List<Text>()
  for leaf in 1..=8 {
    fates = plans.filter(plan => plan.leaf == leaf).map(plan => plan.fate)
    if fates.has(:facsimile) and not fates.has(:lacked) { expected.push("B{leaf}") }
  }

  clashes = plans.count(plan => plan.fate is :facsimile and not expected.has("B{plan.leaf}"))
  expect shown(note) == expected.join(" ")
  expect messages(paged(note)).count(message => message.contains("facsimile")) == clashes
  expect makeup(note).contains("In facsimile: {expected.size} lea") == not expected.is_empty()
  expect described.book.leaves == paged("").book.leaves
  expect described.page_labels == paged("").page_labels
}

const jumbled_words = [
  "in facsimile",
  "in pen facsimile",
  "in",
  "facsimile",
  "B2",
  "(A1)",
  "G1-4",
  "gathering C",
  "pp. 3,",
  "5",
  "ff. 2",
  "title",
  "2 leaves",
  "leaf inserted after",
  "plate facing",
  "between",
  "corner of",
  "tear to",
  "lacks",
  "not",
  "is",
  "supplied",
  "and",
  "or",
  "but",
  "with",
  "except",
  "too",
  ",",
  ":",
  ";",
  ".",
  "(",
  ")",
  "[",
  "]",
  "-",
  "/",
  "\n",
  "'",
]

test "any jumble of such words can be read, and no missing leaf is a facsimile" (
  choices: List<u8>,
) {
  note = choices.map(choice => copy pick(jumbled_words, choice)).join(each(" ", ""))
  described = paged(note)
  expect described.flags.all(flag => flag.span.start <= flag.span.end <= described.text.size)
  expect marked_rows(note).size == described.is_facsimile.count(is_shown => is_shown)
}

// Whether the leaf is shown as a facsimile, or a question names it.
fn is_disclosed(note: Str, leaf: Str) -> Bool {
  shown(note).split(' ').has(leaf)
    or messages(paged(note)).any(message => message.starts_with("Is {leaf} in facsimile?"))
}

test "a leaf that's called a facsimile in other words is shown or asked about" {
  (note, leaves) = each(
    ("The following are in facsimile: A1, G4.", "A1 G4"),
    ("B2 of part II is in facsimile.", "B2"),
    ("G4 is a facsimile.", "G4"),
    ("G4 replaced with a facsimile.", "G4"),
    ("A1 in facsimile, G4 ditto.", "A1 G4"),
  )
  expect leaves.split(' ').all(leaf => is_disclosed(note, leaf))
}

test "a leaf that's a facsimile in other copies isn't shown as one" {
  note = "Often found with G4 in facsimile, but here original."
  expect disclosed(note) == "?G4" and not makeup(note).contains("facsimile")
}

// A # stands for the leaves, and an @ for a word that the program doesn't know.
const unclear_notes = [
  "# @ facsimile.",
  "# is a @ facsimile.",
  "# are facsimiles.",
  "# (@ facsimile).",
  "#, a facsimile on @ paper.",
  "#: facsimile of @.",
  "# replaced by a facsimile of the @ copy.",
  "# torn and @ with a facsimile.",
  "# is a facsimile reprint.",
  "# @ in @ @ @ @ @ facsimile.",
  "# of the @ text in facsimile.",
  "# in part II is in facsimile.",
  "# @ in very good facsimile.",
  "# supplied in\nFacsimile.",
  "# @. by a facsimile.",
  "#. It is a facsimile.",
  "Facsimile of #.",
  "With @ facsimiles of # tipped in.",
  "A facsimile @ #.",
  "A facsimile stands in for #.",
  "Facsimiles: #.",
  "Several facsimiles, including #.",
  "The @ are in facsimile: #.",
  "With the following in facsimile: #.",
  "The @ in facsimile are as follows: #.",
  "The @ in facsimile, viz. #.",
  "The following are in facsimile:\n#",
  "C3 in facsimile, # @.",
  "C3 in facsimile and @ #.",
  "C3 in facsimile, and half of #.",
  "C3 is a facsimile, # the same.",
  "C3 in facsimile; # ditto.",
  "C3 in facsimile, # is @ one too.",
  "C3 in facsimile. So is #.",
  "C3 in facsimile. # likewise.",
  "# in @ and C3 in type facsimile.",
  "C3 is not a facsimile, but # is.",
  "No facsimiles except #.",
]

test "no leaf that the word may cover is just given a box" (letters: Letters) {
  word = unknown_word(letters)
  (names, leaves) =
    each(("G4", "G4"), ("A1 and G4", "A1 G4"), ("the blank (G4)", "G4"), ("pp. 95-96", "G4"))
  form = unclear_notes[each(0..unclear_notes.size)]
  note = form.replace("#", names).replace("@", word)
  expect leaves.split(' ').all(leaf => is_disclosed(note, leaf))
}

test "nor is a leaf that has only a name" {
  note = each(
    "The title is a facsimile.",
    "Facsimile title.",
    "With a facsimile of the colophon.",
    "The following is in facsimile: title.",
    "52 leaves, the last a facsimile.",
  )
  expect messages(paged(note)).size == 1 and shown(note) == ""
}

test "the word without \"in\" is clear in a denial, or of a plate or less than a leaf" {
  note = each(
    "B2 is not a facsimile.",
    "B2 is original, not a facsimile.",
    "B2 has not been replaced with a facsimile.",
    "Neither A1 nor B2 is a facsimile.",
    "B2 torn, no facsimiles.",
    "B2 torn, without facsimiles.",
    "No facsimile of B2.",
    "Corner of B2 is a facsimile.",
    "Corner of B2 replaced with a facsimile.",
    "Facsimile of the corner of B2.",
    "Facsimile signatures on B2 and C3.",
    "B2 has a facsimile signature.",
    "Title (A1) with a facsimile of the author's signature.",
    "A facsimile of Milton's will on B2.",
    "The plate facing B2 is a facsimile.",
    "Facsimile plate facing B2.",
    "Facsimile of a map facing B2.",
    "B2 torn, facsimile frontispiece.",
    "Facsimile edition, B2 torn.",
    "Tear to B2. A facsimile.",
    "Tear to B2; a facsimile was published in 1970.",
    "With 2 facsimiles. B2 is short.",
  )
  plain = checklist.format(paged(note.replace("acsimile", "oolscaps")))
  expect checklist.format(paged(note)).replace("acsimile", "oolscaps").lines()[1..]
    == plain.lines()[1..]
}

test "a leaf that has a note of its own isn't asked about" {
  other = each(
    "B2 torn",
    "B2 blank",
    "B2 original",
    "B2 is short",
    "B2 signed by the author",
    "B2 supplied from another copy",
    "B2 lacking a corner",
    "B2 not a facsimile",
    "B1 and B2 stained",
    "tears to B1 and B2",
    "printer's device on B2",
    "woodcuts on B1, B2",
    "verso of B2 blank",
  )
  (facsimile, expected) = each(("C3 in facsimile", "C3"), ("C3 is a facsimile", "?C3"))
  expect disclosed(each("{facsimile}, {other}.", "{other}; {facsimile}.")) == expected
}

test "however it's said to be one only in other copies, it's asked about and not shown" {
  note = each(
    "Usually met with G4 in facsimile.",
    "In most copies, G4 is in facsimile.",
    "Most copies come with G4 in facsimile.",
    "The Bodleian copy has G4 in facsimile.",
    "Known with G4 in facsimile, but genuine here.",
    "Described with G4 in facsimile; in this copy it is original.",
    "Sold with G4 in facsimile, but not in this copy.",
  )
  expect disclosed(note) == "?G4"
}

test "what's said of this copy is still shown" {
  note = each(
    "As often, G4 in facsimile.",
    "This copy has G4 in facsimile.",
    "One of 50 copies, with G4 in facsimile.",
    "G4 in facsimile, the rest original.",
    "G4 in facsimile, here in original calf.",
  )
  expect disclosed(note) == "G4"
}
