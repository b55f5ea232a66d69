// makeup FILE
//
// Edits the catalog description in FILE, and checks it against the book's formula.
import cli
import io
import screen_io { ScreenIo }
import terminal
import extra/term_ui as ui
import ./app { App }
import ./checklist
import ./description { Description }
import ./view

// Edits a rare book's description, and checks it against the book's formula.
data Options {
  file: cli.File,
  checklist: Bool,  // print the checklist, and exit with 1 if anything is flagged
}

Options is cli.Cli { file as "FILE" }

// How long the program has to finish after a signal such as SIGTERM.
const time_to_stop = 5s

fn print_checklist(path: Path) -> u8 {
  described = Description.read(io.read_text(path))
  io.write_stdout(checklist.format(described))
  if described.flags.is_empty() { 0 } else { 1 }
}

fn run_editor(path: Path) -> u8 {
  text = io.read_text(path) catch io.Error { reason: :missing, .. } { "" }
  var app = App.new(path.display(), text)

  // Without the mouse, the terminal lets her select text to copy.
  options = ui.Options { uses_mouse: false }
  (ending, received) = terminal.full_screen(time_to_stop, screen => with ScreenIo = screen.io() {
    ui.run(edit app, options, (edit draft, edit provider) => with ui.View = edit provider {
      view.show(edit draft)
    })
  }) catch e {
    return io.report(2, "makeup: can't use the terminal: {e}")
  }

  // If a signal stopped the program, it exits by that signal once main has returned.
  if received is some(signal) { Signals.exit_with_signal(signal) }
  match ending {
    :quit => 0
    :interrupted => 130  // as a shell reports Ctrl-C
  }
}

fn main() -> u8 {
  options = cli.read<Options>("makeup") catch e { return cli.report(e) }
  path = options.file.path()
  (if options.checklist { print_checklist(path) } else { run_editor(path) }) catch e {
    io.report(2, "makeup: {e}")
  }
}
