// A description that's pasted in may have a line break between any two words.
import ./checklist
import ./description { Description }

const octavo = "A-F8 G4, pp. [8], 96."

fn summary_of(text: Str) -> Text { checklist.summary(Description.read(text)) }

test "a line break within a sentence drops nothing" {
  text = each(
    "{octavo} Lacks B2,\n7.",
    "{octavo} B2 cut\nout.",
    "{octavo} Lacks gathering\nC.",
    "{octavo} Plate facing\nB1.",
    "{octavo} Lacks the folding\nmap facing B1.",
    "A-F8 G4. Errata leaf inserted\nafter G4.",
    "Alphabet: omits J,\nU, W. A-Z8.",
  )
  expect summary_of(text) == summary_of(text.replace("\n", " "))
}

test "a list of losses under a heading is asked about" {
  list = each("Lacks the following:\nA1 title\nG4 blank", "Lacks:\n\nA1\nG4")
  expect Description.read("{octavo} {list}").flags.size == 2
}
