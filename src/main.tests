// These tests run the real main on a fake terminal. Time is simulated, so waiting takes no time.
import sockets { FakeSignals }
import system { FakeDisk, FakeEnv, FakeLog, FakeStdin, FakeStdout }
import unix { FakeTerminal }

with Env = FakeEnv.new(),
  Fs, Disk = FakeDisk.new(),
  Log = FakeLog.new(),
  Signals = FakeSignals.new(),
  Stdin = FakeStdin { input: [], stays_open: true },
  Stdout, Console = FakeStdout.new(),
  Terminal = FakeTerminal.new()

test "q quits, and the terminal is put back" {
  // If the q were lost, the program would rightly keep running.
  run_as_written()
  Stdin.after(2s, "q")
  expect main() == 0 and Terminal.mode is :normal
  expect Stdout.out.contains("Empty kiln")
}

test "quitting prints the plan" {
  run_as_written()
  Stdin.after(1s, "fb\rSq")
  expect main() == 0 and Stdout.out.ends_with("  #1 Bowl, Clear, 70/180/80: 100 left, 135 back\n")
}

test "Ctrl-C isn't a success" {
  run_as_written()
  Stdin.after(1s, "\x03")
  expect main() == 130 and not Stdout.out.contains("Loading plan")
}

test "Ctrl-C ends the program while A works, with the plan as it was" {
  run_as_written()
  Stdin.after(1s, "b\rA\x03")
  expect main() == 130 and Terminal.mode is :normal
  expect Store.open("kiln.json").load.plan.waiting() == [0]
}

test "after SIGTERM, the terminal is put back and the work is saved" {
  run_as_written()  // If the signal were lost, the program would rightly keep running.
  Stdin.after(1010ms, "f")
  Signals.after(1020ms, :term)
  _ = main()
  expect Terminal.mode is :normal and Signals.exit_signal == :term
  expect Store.open("kiln.json").load.plan.shelves.size == 1
}

test "it says so if there's no terminal" {
  Terminal.attached = false
  expect main() == 1 and Log.lines.any(line => line.contains("can't use the terminal"))
}

test "a file that isn't a plan is left alone" {
  Fs.files["kiln.json"] = copy "shopping list".bytes
  Stdin.after(1s, "fq")
  expect main() == 1 and Fs.files["kiln.json"] == "shopping list"
}

test "work that can't be saved is printed at the end" {
  run_as_written()
  Fs.free_bytes = 0
  Stdin.after(1s, "b\r")
  Stdin.after(2s, "q")
  expect main() == 1 and Stdout.out.contains("Not saved") and Stdout.out.contains(`"name": "Bowl"`)
}

// The save's last step is to sync the folder, so it can fail with the new file already in place.
test "a change that's undone after its save failed isn't left in the file" {
  run_as_written()
  Stdin.after(1s, "b\rq")
  expect main() == 0

  Fs.failing_changes = [each(0..8)]
  Stdin.after(1s, "d")
  Stdin.after(2s, "u")
  Stdin.after(3s, "q")
  expect main() == 0 and Store.open("kiln.json").load.plan.pots.size == 1
}

test "after a save that failed, the program doesn't take its own work for someone else's" {
  run_as_written()
  Fs.failing_changes = [each(0..8)]
  Stdin.after(1s, "b\r")
  Stdin.after(2s, "j\r")
  Stdin.after(3s, "q")
  expect main() == 0 and Store.open("kiln.json").load.plan.pots.size == 2
}
