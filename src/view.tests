import ./faults
import ./ride { Ride }

// A game on a screen of 80 by 24, with no terminal.
type Player { state: Game, session: ui.Session, screen: Text = "" }

fn Player.new(take ride: Ride) -> Player {
  var player = Player { state: Game.new(1), session: ui.Session.new((80, 24)) }
  player.state.ride = ride
  player.press("\r")
  player
}

fn Player.press(edit self, keys: Str) {
  @session.send_keys(keys)
  @screen =
    @session.render((edit provider) => with ui.View = edit provider { show(edit @state) }).text()
}

fn Player.wait(edit self, seconds: Int) {
  for _ in 0..seconds * 4 {
    @session.advance(250ms)
    @press("")
  }
}

// The first number after `label` on the screen.
fn Player.number_after(self, label: Str) -> Int {
  (_, some(rest)) = @screen.cut_text(label) else panic("no {label} in {@screen}")
  rest[..rest.skip(0, ascii_set("0123456789"))].to_int() else panic("no number after {label}")
}

fn hot_taxi(fuel: Size) -> Ride { Ride.new(faults.all_pairs()[0], fuel, :malecon) }

test "the taxi drives itself" {
  var player = Player.new(hot_taxi(30))
  player.wait(5)
  expect player.screen.contains("Fuel $29") and player.screen.contains("107 °C (+27)")
}

test "each check takes the price on the screen from the fuel money on the screen" {
  (key, title) = each(
    ("l", "Lights on"),
    ("h", "Heater on"),
    ("i", "Idle"),
    ("e", "Engine off"),
    ("r", "Rev it"),
  )
  var player = Player.new(hot_taxi(30))
  player.wait(2)
  price = player.number_after("{key} {title} $")
  player.press(key.repeat(3))
  expect player.state.ride.check?.title == title
  player.wait(5)
  expect player.state.ride.check is none and player.number_after("Fuel $") == 30 - price
}

test "a check that the money won't cover is refused" {
  var player = Player.new(hot_taxi(5))
  player.press("r")
  expect player.state.ride.check is none and player.number_after("Fuel $") == 5
}

test "the notebook lists what has been seen, and the taxi waits while it's open" {
  var player = Player.new(hot_taxi(30))
  player.wait(5)
  player.press("h")
  player.wait(5)
  player.press("n")
  player.wait(60)
  expect player.screen.contains("Temperature │107 +27│       │       │       │ 89 +15│       │")
  expect player.screen.contains("Oil         │ 38  -8│       │       │       │ 50   0│       │")
  expect not player.screen.contains("…")
  player.press("n")
  expect player.number_after("Fuel $") == 26
}

test "naming both faults wins" {
  var player = Player.new(hot_taxi(30))
  player.press("n1tu")
  expect player.screen.contains("Clogged radiator, and the temperature gauge reads high?")
  player.press("\r")
  expect player.state.ride.outcome == :solved and player.screen.contains("Both right")
  expect player.screen.contains("Dotted: what the engine really did")
}

test "a wrong diagnosis says which half was wrong, and what the faults were" {
  (keys, verdict) = each(
    ("n2tu\r", "Right gauge, wrong part"),
    ("n1td\r", "Right part, but not what's wrong with the gauges"),
    ("n1ou\r", "Right part, but not what's wrong with the gauges"),
    ("n8cb\r", "Both wrong"),
  )
  var player = Player.new(hot_taxi(30))
  player.press(keys)
  expect player.screen.contains(verdict)
  expect player.screen.contains("Clogged radiator, and the temperature gauge reads high.")
}

test "half a diagnosis isn't taken, and the marks can be changed later" {
  var player = Player.new(hot_taxi(30))
  player.press("n5t\rn")
  expect player.state.ride.outcome is none
  player.press("n1u\r")
  expect player.state.ride.outcome == :solved
}

test "the fare is lost when the money runs out" {
  var player = Player.new(hot_taxi(1))
  player.wait(10)
  player.press("n1tu\rn")
  expect player.screen.contains("Out of fuel")
}

test "f takes the next fare, but only once this one is over" {
  var player = Player.new(hot_taxi(30))
  player.press("f")
  expect player.screen.contains("Fare 1/5")
  player.press("ln1tu\rf")
  expect player.screen.contains("Fare 2/5") and player.screen.contains("Solved 1  Tips $27")
  expect player.number_after("Fuel $") == 24
}

test "the fifth verdict sums up the shift" {
  var player = Player.new(hot_taxi(30))
  player.press("n1tu\r" + "fn1tu\r".repeat(4))
  expect player.screen.contains("Shift over: 1 of 5, and $30 in tips. You may hold the spanner.")
  player.press("f")
  expect player.screen.contains("Fare 1/5") and player.screen.contains("Solved 0  Tips $0")
}

test "the taxi waits during a pause and on the help page" {
  (stop, sign, go) = each(("p", "Paused", "p"), ("?", "You get one try", "\r"))
  var player = Player.new(hot_taxi(30))
  player.press(stop)
  player.wait(20)
  expect player.screen.contains(sign) and player.state.ride.samples().is_empty()
  player.press(go)
  player.wait(5)
  expect player.number_after("Fuel $") == 29
}

test "asking for a check ends a pause" {
  var player = Player.new(hot_taxi(30))
  player.press("pi")
  player.wait(5)
  expect player.state.ride.finding(:check(:idle)) is not none
}

test "in a window that's too small, no fuel is burned or spent" {
  var player = Player.new(hot_taxi(30))
  player.session.resize(each((79, 24), (80, 23)))
  player.press("")
  player.press("r")
  player.wait(20)
  expect player.screen.contains("80 by 24") and player.state.ride.fuel == 30
  player.press("q")
  expect player.session.has_quit()
}
