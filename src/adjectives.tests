// Shortened adjectives and line breaks between a count and its pictures.
import ./helpers { describe, messages, picture_rows }

test "a shortened word or a line break doesn't part a count from its pictures" {
  (notes, row) = each(
    ("With 12 col. plates.", "12 plates"),
    ("With 12 engr. plates.", "12 plates"),
    ("With 12 b/w plates.", "12 plates"),
    ("With 12 fold. maps.", "12 maps"),
    ("With 120 engraved\nplates.", "120 plates"),
  )
  expect picture_rows(notes) == ["[ ] {row}"] and messages(describe(notes)) == []
  expect picture_rows("Text in 2 col. Plates foxed.") == []
    and messages(describe("Text in 2 col. Plates foxed.")) == []
}

// A # stands for an adjective.
const described_plates = [
  "With 12 # plates.",
  "Frontispiece, 120 # maps.",
  "With twelve fine # plates by Hollar.",
  "With 12 # folding plates, one missing.",
  "With 12 large, # plates.",
  "With 12 # and folding plates.",
  "With 11 (of 12) # plates.",
  "With XII # plates.",
  "pp. 104, [12] leaves of # plates.",
  "With 12 plates, including 3 # maps.",
  "Lacks 2 # plates, facing B1 and C1.",
  "Tear to B2 and 3 # plates.",
]

test "any shortened adjective is read as \"colored\" is" {
  notes = described_plates[each(0..described_plates.size)]
  short =
    each("col.", "Col.", "engr.", "fold.", "hand-col.", "chromolith.", "b/w", "b&w", "b. & w.")
  long = if short == "hand-col." { "hand-colored" } else { "colored" }
  (own, plain) = (notes.replace("#", short), notes.replace("#", long))
  expect picture_rows(own) == picture_rows(plain)
  expect messages(describe(own)) == messages(describe(plain))
}

test "so is a common one that has no count, or a capital after it" {
  (short, long) = each(
    ("Lacks the col. plate facing B1.", "Lacks the colored plate facing B1."),
    ("With a fold. map.", "With a folding map."),
    ("With 2 fold. tables.", "With 2 folding tables."),
    ("With 12 Engr. Plates.", "With 12 Engraved Plates."),
  )
  expect picture_rows(short) == picture_rows(long) and messages(describe(short)) == []
}

test "a count's pictures are the same wherever its line is wrapped" {
  notes = described_plates[each(0..described_plates.size)]
    .replace("#", each("engraved", "woodcut", "full-page", "col.", "b/w"))
    .replace("12", each("12", "112"))
  words = notes.split(' ').list()
  noun = words.find_last_where(word => word.starts_with("plates") or word.starts_with("maps"))
  for at in 1..=(noun else panic("it has pictures")) {
    wrapped = words[..at].join(" ") + "\n" + words[at..].join(" ")
    expect picture_rows(wrapped) == picture_rows(notes) or messages(describe(wrapped)) != []
  }
}

test "a number in an earlier note counts no pictures" {
  earlier = each(
    "In 2 vols.",
    "30 cm.",
    "London, 1750.",
    "2 leaves stained.",
    "Tear to p. 3.",
    "Lot 120",
    "London 1750",
    "pp. [4], 100",
    "52 leaves",
  )
  notes =
    "{earlier}{if earlier.ends_with(".") { " " } else { "\n" }}{each("Plates", "plates")} foxed."
  expect picture_rows(notes) == []
}
