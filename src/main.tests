// These tests run the real main on a fake terminal. Time is simulated, so waiting takes no time.
import sockets { FakeSignals }
import system { FakeEnv, FakeLog, FakeStdin, FakeStdout }
import unix { FakeTerminal }
import extra/tui

with Env = FakeEnv.new(),
  Log = FakeLog.new(),
  Signals = FakeSignals.new(),
  Stdin = FakeStdin { input: [], stays_open: true },
  Stdout, Console = FakeStdout.new(),
  Terminal = FakeTerminal.new()

test "q and y quit, and the terminal is put back" {
  // If the q were lost, the program would rightly keep running.
  run_as_written()
  Stdin.after(1s, "\r")
  Stdin.after(2s, "qy")
  expect main() == 0 and Terminal.mode is :normal
  expect Stdout.out.contains("Fuel")
}

test "a seed deals a known taxi, which can be diagnosed" {
  run_as_written()
  Env.arguments = ["--seed", "9"]
  for (time, keys) in [(1s, "\r"), (2s, "h"), (9s, "n1tu\r"), (10s, "qy")] {
    Stdin.after(time, keys)
  }

  expect main() == 0 and Stdout.out.contains("Both right!")
}

test "Ctrl-C isn't a success" {
  run_as_written()
  Stdin.after(1s, each("", "\r", "\r?q") + "\x03")
  expect main() == 130
}

test "q alone quits from the help page that opens the program" {
  run_as_written()
  Stdin.after(1s, "q")
  expect main() == 0 and not Stdout.out.contains("End the shift?")
}

test "the terminal is put back after SIGTERM" {
  run_as_written()  // If the signal were lost, the program would rightly keep running.
  for key in each("", "\r", "\rq").chars { Stdin.after(500ms, "{key}") }
  Signals.after(1s, :term)
  _ = main()
  expect Terminal.mode is :normal and Signals.exit_signal == :term
}

test "it says so if there's no terminal" {
  Terminal.attached = false
  expect main() == 1 and Log.lines.any(line => line.contains("can't use the terminal"))
}

test "without a seed, runs deal different taxis" {
  run_as_written()
  var outputs = Set<Text>()
  for _ in 0..5 {
    Stdout.out.clear()
    Stdin.after(1s, "\rn1tu\r")
    Stdin.after(2s, "qy")
    expect main() == 0 and Stdout.out.contains("That gauge was borrowed")
    outputs.add(Stdout.out.utf8_lossy())
  }

  expect outputs.size > 1
}

// Plays the taxi of seed 9, with a second between the presses, and returns the last screen.
pub fn screen_after(presses: [Str]) -> Text {
  Env.arguments = ["--seed", "9"]
  Stdout.out.clear()
  for at, keys in presses { Stdin.after(1s * (at + 1), keys) }
  Stdin.after(1s * (presses.size + 1) + 100ms, "\x03")  // A q would put its question there.
  expect main() == 130

  (drawn, _) = Stdout.out.cut_bytes("\x1b[?1049l")  // This puts the shell's screen back.
  var emulator = tui.Pane.new(80, 24, 0)
  _ = emulator.push(drawn)
  emulator.frame(0).text()
}
