import system { FakeDisk, FakeLog }
import extra/tui

with Fs, Disk, FileInfo, FileControl = FakeDisk.new(), Log = FakeLog.new()

fn App.type_key(edit self, key: tui.Key) { _ = @edit_text(:key(key, :plain), 80, 24) }

fn App.press_save(edit self) {
  @save()
  serve("bees.txt", edit self)
}

test "whatever fails in a save, she quits unasked only if the file has what's on the screen" {
  io.save("bees.txt", "8")
  var app = App.new("bees.txt", "8")
  app.type_key(:char('A'))
  simulate(() => app.press_save())
  if each(false, true) { app.type_key(:backspace) }
  app.ask_to_quit()
  if app.is_done { expect Fs.files["bees.txt"] == app.editor.text() }
}

test "she's asked before quitting once a save has found someone else's text in the file" {
  var app = App.new("bees.txt", "")
  app.type_key(:char('A'))
  app.press_save()
  io.save("bees.txt", "theirs")
  app.press_save()
  expect app.mode is :overwrite
  app.close_dialog()
  app.ask_to_quit()
  expect app.mode is :unsaved and not app.is_done
}

test "a save that fails after it has replaced the file leaves the old text unsaved" {
  io.save("bees.txt", "8")
  var app = App.new("bees.txt", "8")
  app.type_key(:char('A'))
  faults = "lost_request(Disk.sync_yielding, 2), error(Disk.sync, 1, failed(other))"
  simulate(replay: faults, () => app.press_save())
  app.type_key(:backspace)
  expect Fs.files["bees.txt"] == "A8" and app.is_modified()
}
