// These tests run the real main on a fake terminal. Time is simulated, so waiting takes no time.
import sockets { FakeSignals }
import system { FakeDisk, FakeEnv, FakeLog, FakeStdin, FakeStdout }
import tasks
import unix { FakeTerminal }

with Env = FakeEnv.new(),
  Fs, Disk, FileInfo, FileControl = FakeDisk.new(),
  Log = FakeLog.new(),
  Signals = FakeSignals.new(),
  Stdin = FakeStdin { input: [], stays_open: true },
  Stdout, Console = FakeStdout.new(),
  Terminal = FakeTerminal.new()

test "q quits, and the terminal is put back" {
  // If the q were lost, the program would rightly keep running.
  run_as_written()
  Stdin.after(2s, "q")
  expect main() == 0 and Terminal.mode is :normal
  expect Stdout.out.contains("Crossings")
}

test "Ctrl-C isn't a success, and prints what wasn't saved" {
  run_as_written()
  Stdin.after(1s, "1 4 2\x03")
  expect main() == 130 and Stdout.out.contains("1 4 2 _, under 1st+3rd\n")
}

test "Ctrl-C prints each row with its underpass, and the label that was being typed" {
  run_as_written()
  Stdin.after(1s, "1 4 2 5 u3 6 41\x03")
  expect main() == 130
  expect Stdout.out.ends_with(
    "These crossings weren't saved:\n1 4 2 5, under 2nd+4th\n3 6 41 _, under 1st+3rd\n"
  )
}

test "Ctrl-C prints a saved diagram only if the notebook has since lost it" {
  run_as_written()
  is_lost = each(false, true)
  Stdin.after(1s, "1 1 2 2 sa\r")
  Stdin.after(3s, "\x03")
  _ = tasks.all(
    () => main(),
    () => {
      _ = tasks.sleep(2s)
      if is_lost { io.remove("notebook.json") }
    },
  )

  expect Stdout.out.contains("1 1 2 2, under 1st+3rd\n") == is_lost
}

test "the terminal is put back after SIGTERM" {
  run_as_written()  // If the signal were lost, the program would rightly keep running.
  Signals.after(1s, :term)
  _ = main()
  expect Terminal.mode is :normal and Signals.exit_signal == :term
}

test "it says so if there's no terminal" {
  Terminal.attached = false
  expect main() == 1 and Log.lines.any(line => line.contains("can't use the terminal"))
}

test "a file that isn't a notebook is refused and left alone" {
  run_as_written()
  Fs.files["notebook.json"] = copy "shopping list".bytes
  expect main() == 1 and Log.lines.any(line => line.contains("isn't a notebook"))
  expect Fs.files["notebook.json"] == "shopping list"
}

test "each c sends the code to the terminal's clipboard once, if there is a code" {
  run_as_written()
  Stdin.after(1s, "5 7 c7 5 c\x1b[B\x1b")
  Stdin.after(2s, "c\x1b")
  Stdin.after(3s, "qy")
  expect main() == 0
  output = Stdout.out.utf8_lossy()
  expect output.count(tui.copy_to_clipboard("PD[X[1,2,2,1]]")) == 2
    and output.count("\x1b]52;") == 2
}
