// The state of the editor, and what the user can do to it. There are no ports here.
import extra/tui { Editor }
import ./alphabet { Alphabet }
import ./alphabet_line
import ./checklist
import ./description { Description }
import ./focus { Focus }

// What has the keys. All but `editing` are drawn over the description.
pub type Mode =
  | editing
  | unsaved
  | overwrite
  | help
  | alphabet(draft: Alphabet)
  | checklist(lines: Frozen<List<Text>>)

// Work with files, which the storage module does after each key.
pub type Request = save(is_forced: Bool) | print

pub data Notice { text: Text, is_failure: Bool }

pub type App {
  pub readonly name: Text,
  pub readonly editor: Editor,
  // What the editor's text says. It's frozen because the state is copied at each key.
  pub readonly described: Frozen<Description>,
  // The group that's drawn. It follows the caret, but Tab can move it on from there.
  pub readonly focus: Focus?,
  pub readonly mode: Mode = :editing,
  pub readonly notice: Notice? = none,
  pub readonly is_done: Bool = false,
  pub readonly is_discarded: Bool = false,
  // What the file held when it was last read or written.
  saved: Frozen<Text>,
  // After a save that didn't go through, the file may hold that, the newer text or someone else's.
  is_file_in_doubt: Bool = false,
  request: Request? = none,
  quits_after_saving: Bool = false,
}
  // What's checked, saved and rescued is always the text in the editor.
  claim @described.text == @editor.text()
  claim @described.value == Description.read(@described.text)
  // The session ends only when the text is saved, or when she has chosen to discard it.
  claim every pub method except [discard_and_quit] {
    @is_discarded == old @is_discarded and (old @is_done or not (@is_done and @is_modified()))
  }
  // Nothing but a save makes a text count as saved.
  claim every pub method except [mark_saved] {
    @saved.value == old @saved.value and (@is_file_in_doubt or not old @is_file_in_doubt)
  }
  // The text changes only by an editing key or a new alphabet.
  claim every pub method except [change, edit_text, choose_alphabet] {
    @editor.text() == (old self).editor.text()
  }

pub fn App.new(name: Str, text: Str) -> App {
  claim result.editor.text() == text and result.saved.value == text
  claim not result.is_done and not result.is_discarded

  var editor = Editor.with_text(text, [])
  editor.set_cursor(0)
  described = Description.read(text)
  App {
    name,
    editor,
    focus: focus.at_caret(described, 0),
    described: Frozen.of(described),
    saved: Frozen.of(copy text),
  }
}

pub fn App.caret(self) -> Size { @editor.before_cursor.size }

// Every change to the text or the caret goes through here, so that what's shown is never stale.
pub fn App.change(edit self, action: fn(edit Editor)) {
  old_caret = @caret()
  action(edit @editor)
  @notice = none
  text = @editor.text()
  is_edited = text != @described.text
  if is_edited { @described = Frozen.of(Description.read(text)) }
  if is_edited or @caret() != old_caret { @focus = focus.at_caret(@described.value, @caret()) }
}

// Draws a later or an earlier group, going round at the ends.
pub fn App.turn_groups(edit self, step: Int) {
  count = @described.book.groups.size
  if count == 0 { return }
  group = if @focus is some(current) { (current.group + step).floor_mod(count) } else { 0 }
  @focus = Focus { group, extent: none }
}

// Applies an editing key or a paste, for text that wraps at `columns`. Returns false for any other
// event.
pub fn App.edit_text(edit self, event: tui.Event, columns: Size, rows: Size) -> Bool {
  var is_handled = true
  @change((edit editor) => match event {
    :key(:enter, :plain) => _ = editor.handle_event(:paste("\n"))
    :key(:up, :plain) => move_rows(edit editor, false, 1, columns)
    :key(:down, :plain) => move_rows(edit editor, true, 1, columns)
    :key(:page_up, :plain) => move_rows(edit editor, false, rows, columns)
    :key(:page_down, :plain) => move_rows(edit editor, true, rows, columns)
    :key(:home, :ctrl) => editor.set_cursor(0)
    :key(:end, :ctrl) => editor.set_cursor(editor.text().size)
    :key(:char('z'), :ctrl) => _ = editor.undo()
    :key(:char('r'), :ctrl) => _ = editor.redo()
    // This prints, though a line editor would take it for its history.
    :key(:char('p'), :ctrl) => is_handled = false
    else => is_handled = editor.handle_event(event)
  })

  is_handled
}

fn move_rows(edit editor: Editor, is_down: Bool, count: Size, columns: Size) {
  for _ in 0..count { _ = editor.move_by_row(is_down, columns) }
}

// Moves the caret to the next flag, or round to the first.
pub fn App.go_to_next_flag(edit self) {
  starts = @described.flags.map(flag => flag.span.start)
  next = starts.first_where(start => start > @caret()) else starts.first() else return
  @change((edit editor) => editor.set_cursor(next))
}

// Returns the position of the first flag that the caret is in or before, or else of the last.
pub fn App.current_flag(self) -> Size? {
  flags = @described.flags
  flags.find_where(flag => flag.span.start == @caret())
    else flags.find_where(flag => flag.span.end >= @caret())
    else Size.of(flags.size - 1)
}

pub fn App.open(edit self, mode: Mode) { @mode = mode }

pub fn App.close_dialog(edit self) { (@mode, @quits_after_saving) = (:editing, false) }

pub fn App.is_modified(self) -> Bool {
  claim result == (@is_file_in_doubt or @editor.text() != @saved.value)

  @is_file_in_doubt or @described.text != @saved.value
}

// Whether saving over a file with these bytes would lose nobody's work.
pub fn App.expects_on_disk(self, bytes: [u8]) -> Bool {
  claim result == (bytes == @saved.value.bytes or bytes == @editor.text().bytes)

  bytes == @saved.value.bytes or bytes == @described.text.bytes
}

pub fn App.ask_to_quit(edit self) {
  claim @is_done == (old @is_done or not @is_modified())

  if @is_modified() { @mode = :unsaved } else { @is_done = true }
}

pub fn App.discard_and_quit(edit self) { (@is_done, @is_discarded) = (true, true) }

pub fn App.save(edit self, is_forced: Bool = false) { @request = :save(is_forced) }

pub fn App.save_and_quit(edit self) {
  @quits_after_saving = true
  @save()
}

// Writes the alphabet into the description, so that it's saved with it and can be undone.
pub fn App.choose_alphabet(edit self, chosen: Alphabet) {
  (span, words) = alphabet_line.rewrite(@described.text, chosen)
  caret = @caret()
  @change((edit editor) => {
    editor.end_undo_step()
    _ = editor.replace(span.start, span.end, words)
    editor.set_cursor(
      if caret <= span.start {
        caret
      } else {
        max(caret, span.end) - span.end + span.start + words.size
      }
    )
  })

  @close_dialog()
}

pub fn App.open_checklist(edit self) {
  lines = checklist.format(@described.value).lines().map(line => copy line)
  @mode = :checklist(Frozen.of(lines))
}

pub fn App.print(edit self) { @request = :print }

pub fn App.take_request(edit self) -> Request? { @request.take() }

pub fn App.mark_saved(edit self) {
  claim @saved.value == @editor.text() and not @is_modified()

  @saved = Frozen.of(@described.text)
  @is_file_in_doubt = false
  @is_done = @quits_after_saving
  @report("Saved {@name}.")
}

pub fn App.mark_not_saved(edit self) { @is_file_in_doubt = true }

pub fn App.report(edit self, text: Str) {
  @close_dialog()
  @notice = Notice { text, is_failure: false }
}

pub fn App.report_failure(edit self, text: Str) {
  @close_dialog()
  @notice = Notice { text, is_failure: true }
}
