// Looks at the rows that a description's pictures get on the checklist.
import ./checklist
import ./description { Description }

fn describe(notes: Str) -> Description { Description.read("Collation: A-F8 G4. {notes}") }

fn flagged(notes: Str) -> List<Text> { describe(notes).flags.map(flag => flag.message) }

// Returns each row that isn't a leaf's, without its notes, and with the leaf that follows it.
fn rows(notes: Str) -> List<Text> {
  var found = List<Text>(), waiting = List<Text>()
  for line in checklist.format(describe(notes)).lines() {
    cells = line.split_text("  ").map(cell => copy cell.trim()).filter(cell => cell != "")
    if cells.get(0) is not some("[ ]" | "MISSING") { continue }
    if cells[1][1].is_digit() and cells[1][0].is_letter() {
      found.append(replace(edit waiting, []).map(row => "{row} before {cells[1]}"))
    } else if line.ends_with("place not given") {
      found.append(replace(edit waiting, []).map(row => "{row} at the end"))
      found.push("{cells[0]} {cells[1]}")
    } else {
      waiting.push("{cells[0]} {cells[1]}")
    }
  }

  found + waiting.map(row => "{row} at the end")
}

test "the largest count stands, wherever it's written" {
  notes = each(
    "3 plates foxed. With 12 plates.",
    "Tear to 2 plates. With 12 plates.",
    "With 12 plates, including 3 folding plates.",
  )
  expect rows(notes) == ["[ ] 12 plates"] and flagged(notes) == []
}

test "a smaller count is flagged" {
  notes = each("10 plates. 12 plates.", "With 12 plates and 3 folding plates.")
  expect rows(notes) == ["[ ] 12 plates"] and flagged(notes).size == 1
}

test "a count after \"including\" stands if no other holds it" {
  expect rows("Illustrated, including 12 plates.") == ["[ ] 12 plates"]
  expect rows("Illustrated, including 3 maps.") == ["[ ] 3 maps"]
  expect rows("With 12 plates, including 3 maps.") == ["[ ] 12 plates"]
}
