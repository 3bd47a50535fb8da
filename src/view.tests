// The clock that drives the taxi, and windows of every size.
import ./player { Player }
import ./taxis { hot_taxi }

test "the taxi drives itself" {
  var player = Player.riding(hot_taxi)
  player.wait(5)
  expect player.fuel() == 29 and player.screen.contains("107 °C (+27)")
}

test "the taxi waits during a pause and on the help page" {
  (stop, sign, go) = each(("p", "Paused", "p"), ("?", "You get one try", "\r"))
  var player = Player.riding(hot_taxi)
  player.press(stop)
  player.wait(20)
  expect player.screen.contains(sign) and player.state.ride.samples().is_empty()
  player.press(go)
  player.wait(5)
  expect player.fuel() == 29
}

test "in a window that's too small, no fuel is burned or spent" {
  var player = Player.riding(hot_taxi)
  player.session.resize(each((79, 24), (80, 23)))
  player.press("")
  player.press("r")
  player.wait(20)
  expect player.screen.contains("80 by 24") and player.state.ride.fuel == 30
  player.press("qy")
  expect player.session.has_quit()
}

test "every page can be drawn in a window of any size" (columns: u8, rows: u8) {
  var player = Player.riding(hot_taxi)
  player.wait(1)
  player.session.resize((Int(columns), Int(rows)))
  for keys in ["", "?", "\r", "n1tu", "\r"] { player.press(keys) }
  expect (player.state.ride.outcome == :solved) == (columns >= 80 and rows >= 24)
}

test "a tick takes a quarter of a second, however often keys are pressed" {
  var player = Player.riding(hot_taxi)
  for step in 1..=100 {
    player.session.advance(50ms)
    player.press("x")
    expect player.state.ride.samples().size == step / 5
  }
}

test "a check waits too, in the notebook, on the help page and in a pause" {
  (stop, go) = each(("n", "n"), ("n", "\x1b"), ("?", "\r"), ("?", "\x1b"), ("p", "p"))
  var player = Player.riding(hot_taxi)
  player.press("i" + stop)
  player.wait(20)
  expect player.state.ride.samples().is_empty()
  player.press(go)
  player.wait(5)
  expect player.state.ride.finding(:check(:idle)) is not none
}
