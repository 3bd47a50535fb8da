// Keys that a terminal sends in more than one way: Enter, Esc, and those that come pasted or with
// Alt. `screen_after` runs the real main, on this fake terminal.
import sockets { FakeSignals }
import system { FakeEnv, FakeLog, FakeStdin, FakeStdout }
import unix { FakeTerminal }
import ./game { Game }
import ./main { screen_after }
import ./player { Player, left }

with Env = FakeEnv.new(),
  Log = FakeLog.new(),
  Signals = FakeSignals.new(),
  Stdin = FakeStdin { input: [], stays_open: true },
  Stdout, Console = FakeStdout.new(),
  Terminal = FakeTerminal.new()

test "Alt-h on the help page doesn't buy the heater" {
  run_as_written()
  expect screen_after(["\x1bh", "\r"]).contains("Fuel $30")
}

test "on every page, a key that's pasted or pressed with Alt does nothing" {
  run_as_written()
  to_page = each("", "\r", "\rn5ou", "\rn5ou\r", "\rq", "mn5ou")
  expected = screen_after([to_page, ""])
  for key in "lhiernpfmqy?1234567890tocudsbwg\t\r\n".chars {
    (with_alt, pasted) = ("\x1b{key}", "\x1b[200~{key}\x1b[201~")
    expect screen_after([to_page, with_alt]) == expected
    expect screen_after([to_page, pasted]) == expected
  }
}

test "an arrow that's pasted or pressed with Alt doesn't look back" {
  var player = Player.after("\rr")
  player.wait(6)
  player.press("p")
  present = player.styled_screen()
  player.press(each("\x1b[1;3D", "\x1b{left}", "\x1b[200~{left}\x1b[201~"))
  expect player.styled_screen() == present and not player.screen.contains("Looking back")
}

test "Esc by itself leaves the help page and the notebook" {
  run_as_written()
  expect screen_after([each("", "\rn"), "\x1b"]).contains("Fuel $30")
}

test "a line feed, which is the keypad's Enter under tmux, rides and gives a diagnosis" {
  run_as_written()
  var presses: List<Str> = []
  for (keys, words) in [
    ("\n", "Fare 1/5"),
    ("?", "OLD TAXI TEST DRIVE"),
    ("\n", "Fare 1/5"),
    ("q\n", "End the shift?"),
    ("nn1tu", "say so"),
    ("\x1b[200~\n\x1b[201~", "say so"),
    ("\n", "Both right!"),
  ] {
    presses.push(keys)
    expect screen_after(presses).contains(words)
  }
}

fn expect_line_feed_to_be_enter(state: Game) {
  var by_enter = Player.of(state), by_line_feed = Player.of(state)
  by_enter.press("\r")
  by_line_feed.press("\n")
  expect game.are_same(by_line_feed.state, by_enter.state)
  expect by_line_feed.styled_screen() == by_enter.styled_screen()
  expect by_line_feed.session.has_quit() == by_enter.session.has_quit()
}

test "a line feed does just what Enter does, on every page and wherever a key leads from one" {
  start = each("", "\r", "m")
  to_page = each("", "p", "h", "?", "q", "n", "n1t", "n1tu", "n\t2cg", "n1tu\r", "n1tu\rn")
  var player = Player.after(start + "n1tu\rf".repeat(each(0, 4)) + to_page)
  expect_line_feed_to_be_enter(player.state)
  for event in player.session.active_events() {
    var further = Player.of(player.state)
    further.session.send_event(event)
    further.press("")
    expect_line_feed_to_be_enter(further.state)
  }
}
