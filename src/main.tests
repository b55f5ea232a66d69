// These tests run the real main on a fake terminal. Time is simulated, so waiting takes no time.
import sockets { FakeSignals }
import system { FakeDisk, FakeEnv, FakeLog, FakeStdin, FakeStdout }
import unix { FakeTerminal }

with Env = FakeEnv { vars: Map(), arguments: ["bees.txt"] },
  Fs, Disk, FileInfo, FileControl = FakeDisk.new(),
  Log = FakeLog.new(),
  Signals = FakeSignals.new(),
  Stdin = FakeStdin { input: [], stays_open: true },
  Stdout, Console = FakeStdout.new(),
  Terminal = FakeTerminal.new()

const quit = "\x11"

fn write(name: Str, text: Str) { Fs.files[name] = copy text.bytes }

test "the file is shown, Ctrl-Q quits, and the terminal is put back" {
  run_as_written()  // If the key were lost, the program would rightly keep running.
  write("bees.txt", "A-F8 G4")
  Stdin.after(1s, quit)
  expect main() == 0 and Terminal.mode is :normal
  expect Stdout.out.contains("104")
}

test "the terminal is put back after SIGTERM" {
  run_as_written()  // If the signal were lost, the program would rightly keep running.
  Signals.after(1s, :term)
  _ = main()
  expect Terminal.mode is :normal and Signals.exit_signal == :term
}

test "it says so if there's no terminal" {
  Terminal.attached = false
  expect main() == 2 and Log.lines.any(line => line.contains("can't use the terminal"))
}

test "a file that isn't text is left alone" {
  run_as_written()
  Fs.files["bees.txt"] = [0xff]
  expect main() == 2 and Fs.files["bees.txt"] == [0xff]
}

test "--checklist needs no terminal, and its exit code says whether anything is flagged" {
  Terminal.attached = false
  Env.arguments = ["bees.txt", "--checklist"]
  expect main() == 2
  write("bees.txt", "A-F8 G4. Lacks G4.")
  expect main() == 0 and Stdout.out.contains("MISSING  G4")
  write("bees.txt", "A-F8 G4. Lacks G5.")
  expect main() == 1 and Stdout.out.contains("no leaf G5")
}
