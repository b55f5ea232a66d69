// makeup FILE
//
// Edits the catalog description in FILE, and checks it against the book's formula.
import cli
import io
import screen_io { ScreenIo }
import terminal
import extra/term_ui as ui
import ./app { App }
import ./checklist
import ./description { Description }
import ./storage
import ./view
import ./dialogs

// Only her answer to the question discards the text, and only a save marks it as saved. Nothing
// else writes a file, except to print or to rescue.
claim never uses App.discard_and_quit except [dialogs.unsaved]
claim never uses App.mark_saved except [storage.save]
claim never uses files except [files.read, storage.save, storage.print, storage.rescue]

// Edits a rare book's description, and checks it against the book's formula.
data Options {
  file: cli.File,
  checklist: Bool,  // print the checklist, and exit with 1 if anything is flagged
}

Options is cli.Cli { file as "FILE" }

// How long the program has to finish after a signal such as SIGTERM.
const time_to_stop = 5s

fn print_checklist(path: Path) -> u8 {
  claim if succeeds {
    any io.read_text(from, _) returned text {
      from == path
        and io.printed() == checklist.format(Description.read(text)).bytes
        and (result == 0) == Description.read(text).flags.is_empty()
    }
  }

  described = Description.read(io.read_text(path))
  io.write_stdout(checklist.format(described))
  if described.flags.is_empty() { 0 } else { 1 }
}

// Takes over the terminal, runs the view until it ends, and then puts the terminal back.
fn run_on_screen(path: Path, edit app: App) -> ui.Ending {
  claim never uses App.new

  // Without the mouse, the terminal lets her select text to copy.
  options = ui.Options { uses_mouse: false }
  (ending, received) = terminal.full_screen(time_to_stop, screen => with ScreenIo = screen.io() {
    ui.run(edit app, options, (edit draft, edit provider) => with ui.View = edit provider {
      view.show(edit draft)
      storage.serve(path, edit draft)
    })
  })

  // If a signal stopped the program, it exits by that signal once main has returned.
  if received is some(signal) { Signals.exit_with_signal(signal) }
  ending
}

fn run_editor(path: Path) -> u8 {
  // However the session ends, the text that it ended with is offered for rescue.
  claim after run_on_screen(_, ended) returned _ { is_rescued(ended) }
  claim after run_on_screen(_, ended) failed _ { is_rescued(ended) }

  var app = App.new(path.display(), storage.load(path) else "")
  ending = run_on_screen(path, edit app) catch e {
    rescue_changes(path, app)
    return io.report(2, "makeup: can't use the terminal: {e}")
  }

  rescue_changes(path, app)
  match ending {
    :quit => 0
    :interrupted => 130  // as a shell reports Ctrl-C
  }
}

spec fn is_rescued(ended: App) -> Bool {
  any rescue_changes(_, app) returned _ { identical(app, ended) }
}

// She wasn't asked about her changes if a signal or a lost terminal ended the session.
fn rescue_changes(path: Path, app: App) {
  claim app.is_discarded
    or not app.is_modified()
    or any storage.rescue(_, text) returned _ { text == app.described.text }
    or any io.print_error(text) returned _ { text == app.described.text }

  if app.is_discarded or not app.is_modified() { return }
  spare = storage.rescue(path, app.described.text) catch e {
    io.print_error("makeup: your changes couldn't be kept ({e}), so here they are:")
    return io.print_error(app.described.text)
  }

  io.print_error("makeup: your unsaved changes are in {spare.display()}")
}

fn main() -> u8 {
  options = cli.read<Options>("makeup") catch e { return cli.report(e) }
  path = options.file.path()
  (if options.checklist { print_checklist(path) } else { run_editor(path) }) catch e {
    io.report(2, "makeup: {e}")
  }
}
