// q asks before it throws a shift away, and going back changes nothing.
import ./game
import ./layout { keys_row }
import ./player { Player }

// With seed 9, this gives all five verdicts.
const whole_shift = "\rn1tu\r" + "fn1tu\r".repeat(4)

// The keys that lead to each page of a shift, in each of its states.
const places_in_shift: [Str; 15] = [
  "\r",
  "\x1b",
  "\rp",
  "\rh",
  "\rhp",
  "\r?",
  "\rpn1t",
  "\rn1tu",
  "\rn1tu\r",
  "\rn2tu\rn",
  "\rn1tu\r?",
  "\rn1tu\rf",
  "m",
  "mn\t9w",
  "mn1tu\r",
]

fn Player.is_asked(self) -> Bool {
  @screen.contains("End the shift?") and not @session.has_quit()
}

// Every ASCII key but Ctrl-C, by itself, with Alt and pasted, and some keys that aren't ASCII.
fn all_keys() -> List<Text> {
  var keys: List<Text> = ["ý", "\x1b[A", "\x1b[Z", "\x1b[3~", "\x1b[6~", "\x1bOP"]
  for code in 0..128 {
    key = "{Char(u8(code))}"
    if key != "\x03" { keys.append([key, "\x1b{key}", "\x1b[200~{key}\x1b[201~"]) }
  }

  keys
}

test "a slip onto q in the notebook loses nothing" {
  var player = Player.after("\rn1tq")
  for key in ["", "2", "d", "\r", "q"] {
    player.press(key)
    expect player.is_asked()
  }

  player.press("n")
  expect player.screen.count("▸") == 2
  expect player.screen.contains("▸1 Clogged radiator") and player.screen.contains("▸t Temperature")
  player.press("u\r")
  expect player.screen.contains("Both right!") and player.screen.contains("Solved 1  Tips $30")
}

test "a check waits for the answer, and a pause outlasts it" {
  var player = Player.after("\rh")
  player.wait(2)
  player.press("q")
  player.wait(60)
  player.press("\x1b")
  for _ in 0..3 * 4 {
    expect player.screen.contains("The heater!") and player.fuel() == 27
    player.tick()
  }

  expect player.state.ride.check is none
  player.press("pqrn")
  expect player.screen.contains("Paused") and player.fuel() == 27
  player.press("qy")
  expect player.session.has_quit()
}

test "q asks on every page, and offers just y and n" {
  var player = Player.after(each(places_in_shift))
  player.press("q")
  expect player.is_asked() and player.line(keys_row) == "y end it  n go back"
  player.press("y")
  expect player.session.has_quit()
}

test "during a shift, no key but Ctrl-C ends the program, even if it's held down" {
  set_time_limit(120s)
  start = Player.after(each(places_in_shift)).state
  for key in all_keys() {
    var player = Player.of(start)
    player.press(key.repeat(2))
    expect not player.session.has_quit()
  }
}

test "going back changes nothing, whatever else was pressed and however long it took" {
  set_time_limit(120s)
  var player = Player.after(each(places_in_shift))
  player.wait(2)
  (state, screen) = (copy player.state, player.styled_screen())
  player.press("q")
  answers = ["y", "n", "\x1b", "\x1b\x1b"]  // Alt with Esc arrives as two presses of Esc.
  for key in all_keys().filter(key => not answers.has(key)) {
    player.session.advance(1m)
    player.press(key)
    expect player.is_asked()
  }

  player.press(each("n", "\x1b"))
  expect game.are_same(player.state, state) and player.styled_screen() == screen
  expect not player.session.has_quit()
}

test "q asks until the fifth verdict, and again in the next shift" {
  var player = Player.after("\r")
  for _ in 0..4 {
    for keys in ["n1tu\rq", "nfq"] {
      player.press(keys)
      expect player.is_asked()
    }

    player.press("n")
  }

  player.press("n1tu\r")
  expect player.screen.contains("Shift over: 1 of 5, and $30 in tips")
  player.press("fq")
  expect player.is_asked()
}

test "with nothing to lose, q ends the program at once, in a small window too" {
  var player = Player.after(each("", "nh?", whole_shift, whole_shift + "n", whole_shift + "?"))
  player.session.resize(each((80, 24), (79, 24)))
  player.press("q")
  expect player.session.has_quit()
}

test "running out of fuel in the fifth fare leaves nothing to lose" {
  var player = Player.after("\r" + "n1tu\rf".repeat(4))
  player.skip(13 * 5)
  expect player.screen.contains("Out of fuel") and player.screen.contains("Shift over")
  player.press("q")
  expect player.session.has_quit()
}

test "a window that shrinks shows as much of the question as fits" {
  (size, top_rows) = each(
    ((79, 24), "End the shift?\n"),
    ((19, 2), "End the shift?\ny end it  n go back"),
    ((14, 1), "End the shift?"),
    ((10, 2), "End the\nshift?"),
    ((8, 1), "End the…"),
  )
  var player = Player.after("\r?q")
  player.session.resize(size)
  player.press("")
  expect player.screen.starts_with(top_rows)
}

test "the same keys ask and answer in a window of any size" {
  var player = Player.after("\rn1t")
  state = copy player.state
  player.session.resize((each(0, 1, 13, 14, 79, 80, 200), each(0, 1, 2, 23, 24, 60)))
  for back in ["n", "\x1b"] {
    player.press("qq2\r" + back)
    expect game.are_same(player.state, state) and not player.session.has_quit()
  }

  player.press("qy")
  expect player.session.has_quit()
}
