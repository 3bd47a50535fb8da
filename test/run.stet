// Plays a shift of the built program, PROGRAM, and most of a master's, on a terminal of its own.
import exec
import net
import settings
import tasks
import extra/tui

// Plays the program's output on `screen`, which is a terminal emulator, until that shows `text`.
fn wait_for(terminal: net.Conn, edit screen: tui.Pane, text: Str) {
  while not screen.frame(0).text().contains(text) {
    output = tasks.limit_waits(10s, () => terminal.next()) catch _ { none }
    _ = screen.push(output else panic("it didn't show {text}, but {screen.frame(0).text()}"))
  }
}

fn main() {
  program = settings.program("PROGRAM") else panic("PROGRAM isn't set")
  options = exec.Start {
    input: :terminal,
    output: :terminal,
    rows: 24,
    columns: 80,
    input_permit: exec.any_input(),
  }

  :started(child) = exec.start(program, options) else panic("it didn't start")
  terminal = Exec.stream(child, :input) else panic("it has no terminal")
  var screen = tui.Pane.new(80, 24, 0)
  wait_for(terminal, edit screen, "OLD TAXI")
  terminal.add("\r".bytes)
  wait_for(terminal, edit screen, "Heater on $3")

  // The faults are random, so this guess gets a verdict, but seldom a good one.
  terminal.add("h".bytes)
  wait_for(terminal, edit screen, "In Havana!")
  wait_for(terminal, edit screen, "Dotted: a healthy taxi")
  terminal.add("n".bytes)
  wait_for(terminal, edit screen, "Which part fails?")
  terminal.add("1tu\r".bytes)
  wait_for(terminal, edit screen, "That gauge was borrowed")
  terminal.add("n".bytes)
  wait_for(terminal, edit screen, "this fare is over. Press n for the verdict.")
  terminal.add("n\x1b[A".bytes)
  wait_for(terminal, edit screen, "Looking back: ")

  terminal.add("fn1tu\r".repeat(4).bytes)
  wait_for(terminal, edit screen, "m master's shift")
  terminal.add("m".bytes)
  wait_for(terminal, edit screen, "Master 1/5")

  // A master's taxi always has a new fault, so this guess always loses.
  terminal.add("n1tu\n".bytes)  // A line feed counts as Enter.
  wait_for(terminal, edit screen, "The garage's bill is $4. The next fare starts with $20.")
  terminal.add("fn1tu\r".repeat(2).bytes)
  wait_for(terminal, edit screen, "The garage's bill is $3. The next fare starts with $12.")
  terminal.add("fn1tu\r".bytes)
  wait_for(terminal, edit screen, "The garage lets you off. The next fare starts with $12.")
  terminal.add("fp".bytes)
  wait_for(terminal, edit screen, "Master 5/5")
  wait_for(terminal, edit screen, "Fuel $12 ")
  terminal.add("n\tg".bytes)
  wait_for(terminal, edit screen, "▸g lags")
  terminal.add("q".bytes)
  wait_for(terminal, edit screen, "End the shift?")
  terminal.add("y".bytes)

  // Read to the end, since it can't end while the terminal's buffer is full.
  while tasks.limit_waits(10s, () => terminal.next()) is not none {}
  if not exec.wait_for_end(child) is :exited(0) { panic("it didn't end cleanly") }
}
