// These tests run the real main on a fake terminal. Time is simulated, so waiting takes no time.
import sockets { FakeSignals }
import system { FakeDisk, FakeEnv, FakeLog, FakeStdin, FakeStdout }
import tasks
import unix { FakeTerminal }

with Env = FakeEnv { vars: Map(), arguments: ["bees.txt"] },
  Fs, Disk, FileInfo, FileControl = FakeDisk.new(),
  Log = FakeLog.new(),
  Signals = FakeSignals.new(),
  Stdin = FakeStdin { input: [], stays_open: true },
  Stdout, Console = FakeStdout.new(),
  Terminal = FakeTerminal.new()

const quit = "\x11"

fn write(name: Str, text: Str) { Fs.files[name] = copy text.bytes }

test "the file is shown, Ctrl-Q quits, and the terminal is put back" {
  run_as_written()  // If the key were lost, the program would rightly keep running.
  write("bees.txt", "A-F8 G4")
  Stdin.after(1s, quit)
  expect main() == 0 and Terminal.mode is :normal
  expect Stdout.out.contains("104")
}

test "the terminal is put back after SIGTERM" {
  run_as_written()  // If the signal were lost, the program would rightly keep running.
  Signals.after(1s, :term)
  _ = main()
  expect Terminal.mode is :normal and Signals.exit_signal == :term
}

test "it says so if there's no terminal" {
  Terminal.attached = false
  expect main() == 2 and Log.lines.any(line => line.contains("can't use the terminal"))
}

test "a file that isn't text is left alone" {
  run_as_written()
  Fs.files["bees.txt"] = [0xff]
  expect main() == 2 and Fs.files["bees.txt"] == [0xff]
}

test "--checklist needs no terminal, and its exit code says whether anything is flagged" {
  Terminal.attached = false
  Env.arguments = ["bees.txt", "--checklist"]
  expect main() == 2
  write("bees.txt", "A-F8 G4. Lacks G4.")
  expect main() == 0 and Stdout.out.contains("MISSING  G4")
  write("bees.txt", "A-F8 G4. Lacks G5.")
  expect main() == 1 and Stdout.out.contains("no leaf G5")
  write("bees.txt", "Collation: (*)4 A-F8 G4.")
  expect main() == 1
}

const save = "\x13"

// Types each of these a second after the last, and returns the exit code.
fn run_typing(keys: [Str]) -> u8 {
  run_as_written()
  for at, typed in keys { Stdin.after(1s * (at + 1), typed) }
  main()
}

test "Ctrl-S saves, and then quitting asks nothing" {
  expect run_typing(["A-F8\rG4", save, quit]) == 0
  expect Fs.files["bees.txt"] == "A-F8\nG4"
}

test "quitting asks about changes" {
  write("bees.txt", "8")
  (answer, expected) = each(("y", "A8"), ("n", "8"))
  expect run_typing(["A", each(quit, "\x03"), "\x1b", quit, answer]) == 0
  expect Fs.files["bees.txt"] == expected and not Fs.files.has("bees.unsaved-1.txt")
}

test "a save that fails says so, and doesn't quit" {
  Fs.free_bytes = 0
  Signals.after(5s, :term)
  expect run_typing(["A8", quit, "y"]) == 130
  expect Stdout.out.contains("Not saved:")
  expect Stderr.write.calls.any(call => call.args.bytes.contains("A8"))
}

test "a signal leaves the file alone, and keeps the changes beside any earlier ones" {
  write("bees.txt", "8")
  write("bees.unsaved-1.txt", "earlier")
  Signals.after(2s, each(:term, :hup))
  _ = run_typing(["A"])
  expect Fs.files["bees.txt"] == "8" and Fs.files["bees.unsaved-1.txt"] == "earlier"
  expect Fs.files["bees.unsaved-2.txt"] == "A8"
}

test "someone else's change isn't overwritten without asking" {
  (keys, expected) = each(("\x1b", "theirs"), ("o", "mine"))
  Signals.after(5s, :term)
  _ = tasks.all(
    () => run_typing(["mine", save, keys]),
    () => {
      _ = tasks.sleep(1500ms)
      io.save("bees.txt", "theirs")
    },
  )

  expect Fs.files["bees.txt"] == expected and Stdout.out.contains("overwrite")
}

test "Ctrl-P prints what's on the screen, even if it isn't saved" {
  write("bees.txt", "A-F8 G4")
  expect run_typing(["\x05. Lacks B2", "\x10", quit, "n"]) == 0
  expect Fs.files["bees.checklist.txt"].contains("MISSING  B2")
}

test "what's saved survives a power cut" {
  write("bees.txt", "8")
  expect run_typing(["A", save, quit]) == 0
  Disk.restart(each(0..9))
  expect Fs.files["bees.txt"] == "A8"
}

test "Ctrl-C in a dialog doesn't end the editor" {
  write("bees.txt", "8")
  dialog = each("\x1bOP", "\x1bOQ", "\x1bOS", quit)
  expect run_typing(["A", dialog, "\x03", "\x1b", quit, "y"]) == 0
  expect Fs.files["bees.txt"] == "A8"
}

test "if the input ends, the changes are kept" {
  write("bees.txt", "8")
  (Stdin.input, Stdin.stays_open) = (copy "A".bytes, false)
  expect run_typing([]) == 130
  expect Fs.files["bees.txt"] == "8" and Fs.files["bees.unsaved-1.txt"] == "A8"
}
