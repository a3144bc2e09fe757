// These tests run the real main on a fake terminal. Time is simulated, so waiting takes no time.
import sockets { FakeSignals }
import system { FakeDisk, FakeEnv, FakeLog, FakeStdin, FakeStdout }
import unix { FakeTerminal }
import ./helpers { ctrl_c }

with Env = FakeEnv.new(),
  Fs, Disk, FileInfo, FileControl = FakeDisk.new(),
  Log = FakeLog.new(),
  Signals = FakeSignals.new(),
  Stdin = FakeStdin { input: [], stays_open: true },
  Stdout, Console = FakeStdout.new(),
  Terminal = FakeTerminal.new()

fn first_fabric(file: [u8]) -> Int { saved.decode(file).block.patches[0].fabric }

test "q quits, and the terminal is put back" {
  // If the q were lost, the program would rightly keep running.
  run_as_written()
  Stdin.after(2s, "q")
  expect main() == 0 and Terminal.mode is :normal
  expect Stdout.out.contains("patches")
}

test "Ctrl-C isn't a success, but the work is saved" {
  run_as_written()
  Stdin.after(1s, "5" + ctrl_c)
  expect main() == 130 and first_fabric(Fs.files["quilt.json"]) == 4
}

test "the terminal is put back and the work is saved after SIGTERM" {
  run_as_written()  // If the signal were lost, the program would rightly keep running.
  Stdin.after(900ms, "5")
  Signals.after(1s, :term)
  _ = main()
  expect Terminal.mode is :normal and Signals.exit_signal == :term
  expect first_fabric(Fs.files["quilt.json"]) == 4
}

test "it says so if there's no terminal" {
  Terminal.attached = false
  expect main() == 1 and Log.lines.any(line => line.contains("can't use the terminal"))
}

test "a file that isn't a design is left alone" {
  run_as_written()
  Fs.files["quilt.json"] = copy "shopping list".bytes
  expect main() == 1 and Fs.files["quilt.json"] == "shopping list"
  expect Log.lines.any(line => line.contains("isn't a quilt design"))
}

test "a design that can't be saved is reported at once, and printed at the end" {
  run_as_written()
  Fs.free_bytes = 0
  Stdin.after(1s, "5")
  Stdin.after(3s, "q")
  expect main() == 1 and Stdout.out.contains("Not saved")
  expect Stdout.out.contains(`"patches":[{"fabric":4,`)
}

test "the work is saved even if the terminal can't be put back" {
  run_as_written()
  Terminal.set_input_mode.answer_next(:done(:normal))
  Terminal.set_input_mode.answer_next(:failed(:other))
  Stdin.after(1s, "5q")
  expect main() == 0 and first_fabric(Fs.files["quilt.json"]) == 4
}

test "a fabric's name can't send codes to the terminal when the design is printed at the end" {
  run_as_written()
  Fs.files["quilt.json"] = saved.encode(Design.starter()).replace("Cream", `\u009b2J`).into_bytes()
  Fs.free_bytes = 0
  Stdin.after(1s, "5q")
  expect main() == 1 and not Stdout.out.contains("\u{9b}")
}
