// Ranges of leaves, groups and pages, however they're joined.
import ./alphabet
import ./description { Description }
import ./helpers { InGroup, flagged_words, messages, missing, octavo }

test "ranges, pairs and whole groups can be missing" {
  expect missing(octavo("Lacks A8-B2, C2.7 and D3-4")) == "A8 B1 B2 C2 C7 D3 D4"
  expect missing(octavo("Lacks gathering G")) == "G1 G2 G3 G4"
}

test "a range may be written with a word, and of whole groups" {
  expect missing(octavo("Lacks A8 {each("to", "through")} B2")) == "A8 B1 B2"
  expect missing(octavo("Lacks gatherings F{each("-", " to ")}G"))
    == "F1 F2 F3 F4 F5 F6 F7 F8 G1 G2 G3 G4"
}

test "a place is flagged if either of its ends can't be in the book" {
  huge = "99999999999999999999"
  place = each("B2-{huge}", "B2+{huge}", "p. 0", "pp. 3-{huge}", "gatherings F-H", "gatherings C-B")
  expect flagged_words(octavo("Lacks {place}.")) == [place]
  expect missing(octavo("Lacks {place}.")) == ""
}

test "a range keeps its far end, however it's joined" {
  expect missing(octavo("Lacks B2{each(" to ", " - ", "—")}4.")) == "B2 B3 B4"
  expect missing(octavo("Lacks gatherings F through G.")).ends_with("G4")
  expect missing(octavo("Lacks B2.B7.")) == "B2 B7"
  expect flagged_words(octavo("Tear to B2 to 12.")) == ["B2 to 12"]
}

test "a dash between two notes doesn't make a range" {
  expect missing(octavo("Lacks A1 - B2 torn.")) == "A1"
  expect missing(octavo("Tear to B2 - G4 missing.")) == "G4"
}

const range_marks = ["-", "–", "‒", "—", "--", " - ", " — ", " to ", " through ", " thru "]

test "a range loses its ends and all between, or is flagged if the book stops short" (
  first: InGroup,
  more: InGroup,
  mark: u8,
) {
  last = first + more
  joint = range_marks[mark % range_marks.size]
  (near, far) = each(
    ("B{first}", "{last}"),
    ("B{first}", "B{last}"),
    ("[B{first}]", "[B{last}]"),
    ("pp. {2 * first - 1}", "{2 * last}"),
    ("gatherings {alphabet.capital(first + 9)}", "{alphabet.capital(last + 9)}"),
  )
  book = if near.starts_with("gatherings") { "Alphabet: omits none. K-R1" } else { "B8" }
  note = each("Lacks #.", "# missing.").replace("#", near + joint + far)
  described = Description.read("{book}, pp. 16. {note}")
  if last > 8 {
    expect described.flags != []
  } else {
    expect described.flags == []
    expect described.is_missing == List.filled_by(8, leaf => first <= leaf + 1 <= last)
  }
}

test "two notes are read alike whether a dash or a semicolon parts them" {
  first = each("Lacks A1", "Tear to B2", "Lacks gathering C", "Tear to p. 3")
  second = each("E2 torn", "G4 missing", "B7 blank", "3 plates", "a fine copy")
  expect missing(octavo("{first}{each(" - ", "—", " — ", " -- ")}{second}."))
    == missing(octavo("{first}; {second}."))
}

type LeafNumber = Int where 1 <= it <= 60

// Writes the far end with all of its digits, or leaves out some that the near end has too.
fn shortened(first: Int, last: Int, dropped: Int) -> Text {
  (near, far) = ("{first}", "{last}")
  is_shared = near.size == far.size and dropped < far.size and near[..dropped] == far[..dropped]
  if is_shared { far[dropped..] } else { far }
}

test "a range is the same pages however its ends are written" (a: LeafNumber, b: LeafNumber) {
  (first, last) = (2 * min(a, b) - 1, 2 * max(a, b))
  (near, far) = each(("#", "#"), ("[#]", "#"), ("#", "[#]"), ("[#]", "[#]"))
  range = near.replace("#", "{first}") + "-" + far.replace("#", shortened(first, last, each(0..3)))

  stated = Description.read("Collation: A{last - first + 1}. pp. {range}, {range}.")
  labels = List.filled_by(last - first + 1, at => {
    label = if at == 0 { near } else if first + at == last { far } else { "#" }
    label.replace("#", "{first + at}")
  })

  expect stated.page_labels == labels + labels and stated.flags == []

  pages = if range.count("[") == 2 { "[1-120]" } else { "1-120" }
  lost = Description.read("A60. pp. {pages}. Lacks pp. {range}.")
  expect lost.is_missing == List.filled_by(60, leaf => min(a, b) <= leaf + 1 <= max(a, b))
  expect lost.flags == []
}

test "a range that still runs backward is flagged, and a spaced dash may only part two counts" {
  expect messages(octavo("Tear to pp. 95-3.")) == ["This range runs backward."]
  expect messages(
    Description.read("A-F8 G4. pp. {each("96, [8] - 12 plates", "104 - [2] plates")}.")
  ) == []
}
