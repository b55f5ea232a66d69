// Reads and writes the description's file, and the files that are made from it.
import io
import ./app { App }
import ./checklist

// Returns none if there's no such file yet.
pub fn load(path: Path) -> Text? {
  io.read_text(path) catch io.Error { reason: :missing, .. } { return none }
}

// Does whatever the user has just asked for.
pub fn serve(path: Path, edit app: App) {
  match app.take_request() else return {
    :save(is_forced) => save(path, edit app, is_forced)
    :print => print(path, edit app)
  }
}

type ChangedElsewhere {}

fn save(path: Path, edit app: App, is_forced: Bool) {
  // The text counts as saved only once it has been written.
  claim before App.mark_saved(saved) {
    saved.editor.text() == (old app).editor.text()
      and any io.update(path: written) returned _ { written == path }
  }

  // A write that failed may have got partway.
  claim io.update returned _ or app.is_modified()

  io.update(path, wait: 5s, f: on_disk => {
    // What's written is the whole text, and it replaces someone else's only if she has said so.
    claim if succeeds { result == app.editor.text().bytes }
    claim fails == (on_disk is some(bytes) and not is_forced and not app.expects_on_disk(bytes))

    if on_disk is some(bytes) and not is_forced and not app.expects_on_disk(bytes) {
      fail ChangedElsewhere {}
    }

    copy app.described.text.bytes
  }) catch e {
    app.mark_not_saved()
    return match e {
      ChangedElsewhere(_) => app.open(:overwrite)
      io.Error(failure) => app.report_failure("Not saved: {failure}")
    }
  }

  app.mark_saved()
}

fn print(path: Path, edit app: App) {
  claim before io.save(_, bytes, _) { bytes == checklist.format((old app).described.value).bytes }

  printed: Path = "./{stem(path)}.checklist.txt"
  io.save(printed, checklist.format(app.described.value)) catch e {
    return app.report_failure("The checklist wasn't written: {e}")
  }

  app.report("The checklist is in {printed.display()}, ready to print.")
}

// Keeps text that she had no chance to save in a new file in the working folder, which it returns.
pub fn rescue(path: Path, text: Str) -> Path {
  claim if succeeds {
    any io.save_new(spare, bytes, _) returned _ { spare == result and bytes == text.bytes }
  }

  var attempt = 1
  loop {
    spare: Path = "./{stem(path)}.unsaved-{attempt}.txt"
    attempt += 1
    io.save_new(spare, text) catch io.Error { reason: :exists, .. } { continue }
    return spare
  }
}

fn stem(path: Path) -> Text {
  shown = path.display()
  (whole, last_part) = shown.cut_last('/')
  (last_part else whole).trim_suffix(".txt")
}
