// The ways to say that something is there, which may contradict a loss.
part of notes

// The note's words begin at `lead`, and what it's about is named at `head`.
fn Reader.mark_present(edit self, edit note: Note, lead: Int, head: Int) {
  note.is_present = not names_a_part(@tokens, lead, wording.start_of_name(@tokens, head, lead))
  if note.is_present or note.topic is not :leaf { return }

  // No leaf is in "the stub of G4 is present", but G4 is in "tear to B2, G4 is present".
  last = note.places[note.places.size - 1]
  if note.places.size > 1 and @tokens.word(last.end) == "is" {
    @notes.push(Note { ..note, places: [last], is_present: true })
  }
}

const words_before_present = [
  "is", "are", "both", "all", "also", "still", "blank", ":", "here", "indeed", "in", "fact",
  "actually", "certainly", "definitely",
]

// Whether that's said of what has its name at `name`, and ends at `end`.
fn Reader.says_present(self, name: Int, end: Int) -> Bool {
  is_led = @tokens.word(name - 2) == "not" and lack_words.has(@tokens.word(name - 1))
  is_led
    or @spared.has(end - 1)
    or @is_present_at(@tokens.after_parenthesis(end))
    or @tokens.word(end) == "(" and @is_present_at(end + 1)
}

// It is at "is present" and "not missing", but not at "present in facsimile" or "not missing a
// corner".
fn Reader.is_present_at(self, start: Int) -> Bool {
  var at = @after_aside(start)
  while words_before_present.has(@tokens.word(at)) { at += 1 }
  if @tokens.word(at) == "present" { return not @is_of_something_else(at + 1) }
  is_shortened = @tokens.word(at) is "isn" | "aren" and @tokens.word(at + 2) == "t"
  if @tokens.word(at) != "not" and not is_shortened { return false }
  loss = if is_shortened { at + 3 } else { at + 1 }
  wording.end_of_loss(@tokens, loss) is some(end) and not is_prose(@tokens, end)
}

// Whether the rest of a phrase makes it about a stand-in, or about some other copy.
fn Reader.is_of_something_else(self, start: Int) -> Bool {
  for at in start..start + longest_phrase {
    if not @tokens.is_word(at) { break }
    match @tokens.word(at) {
      "facsimile" | "photocopy" | "manuscript" | "stub" | "stubs" => return true
      "copy" | "copies" => return not @tokens.has_any(start, at, ["this", "our", "all", "as"])
      else => {}
    }
  }

  false
}
