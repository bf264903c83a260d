// These tests run the real main on a fake terminal. Time is simulated, so waiting takes no time.
import sockets { FakeSignals }
import system { FakeDisk, FakeEnv, FakeLog, FakeStdin, FakeStdout }
import unix { FakeTerminal }

with Env = FakeEnv { vars: Map(), arguments: ["hall.json"] },
  Fs, Disk, FileInfo, FileControl = FakeDisk.new(),
  Log = FakeLog.new(),
  Signals = FakeSignals.new(),
  Stdin = FakeStdin { input: [], stays_open: true },
  Stdout, Console = FakeStdout.new(),
  Terminal = FakeTerminal.new()

fn saved_openings() -> Size? { storage.open("hall.json")?.design.layout.openings.size }

test "q quits, and the terminal is put back" {
  // If the q were lost, the program would rightly keep running.
  run_as_written()
  Stdin.after(1s, "\rs")
  Stdin.after(2s, "q")
  expect main() == 0 and Terminal.mode is :normal
  expect Stdout.out.contains("Opening")
}

test "Ctrl-C isn't a success" {
  run_as_written()
  Stdin.after(1s, "\x03")
  expect main() == 130
}

test "after SIGTERM, the last change is saved and the terminal is put back" {
  run_as_written()  // If the signal were lost, the program would rightly keep running.
  Stdin.after(990ms, "\rs")
  Signals.after(1s, :term)
  _ = main()
  expect Terminal.mode is :normal and Signals.exit_signal == :term
  expect saved_openings() == 2
}

test "the program says so if there's no terminal" {
  Terminal.attached = false
  expect main() == 1 and Log.lines.any(line => line.contains("can't use the terminal"))
}

test "a design that can't be saved is printed at the end" {
  run_as_written()
  Fs.free_bytes = 0
  Stdin.after(1s, "777\r")
  Stdin.after(2s, "q")
  expect main() == 1
  expect Stdout.out.contains("Not saved") and Stdout.out.contains(`"outside":{"x":777.0`)
}

test "a file that isn't a design is left alone" {
  run_as_written()
  Fs.files["hall.json"] = copy "shopping list".bytes
  expect main() == 1 and Fs.files["hall.json"] == "shopping list"
}
