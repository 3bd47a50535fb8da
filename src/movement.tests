// The faults that show only in movement, as the dials and the notebook show them.
import ./engine { Part }
import ./faults { Faults }
import ./findings { read_column }
import ./gauges { BadGauge, Gauge, Lie, Readings }
import ./player { Player, left }
import ./ride { Ride }
import ./scenes { Check, Scene, Street }
import ./taxis { pair_of }

// Glances at what the notebook has for a check.
fn Player.noted(edit self, check: Check) -> List<Text> {
  @press("n")
  cells = read_column(@screen, :check(check))
  @press("n")
  cells
}

test "a regulator kicks the charge at idle, and a wire does with the engine off too" {
  (part, when_off) = each((Part.regulator, "-4 A (0)"), (Part.wire, "-16 A (-12)"))
  var player = Player.riding(pair_of(part, :temperature, :high))
  idle = player.watch("i", :charge)
  expect idle["3.00"] == "0 A (0)" and idle["3.75"] == "0 A (0)"
  expect idle["3.25"] == "-12 A (-12)" and idle["3.50"] == "-12 A (-12)"
  expect player.noted(:idle) == ["109 +15", "20 0", "0 0"]

  off = player.watch("e", :charge)
  expect off["3.00"] == "-4 A (0)" and off["3.75"] == "-4 A (0)"
  expect off["3.25"] == when_off and off["3.50"] == when_off
}

test "a lie acts on the kick too" {
  (lie, shown) = each((Lie.backwards, "12 A (+12)"), (Lie.stiff, "-6 A (-6)"))
  var player = Player.riding(pair_of(:wire, :charge, lie))
  expect player.watch("i", :charge)["3.25"] == shown
}

test "a twitch adds to a real kick, and the verdict says how much of it was the lie" {
  (part, during, afterward) =
    each((Part.wire, "-28 A (-24)", "-28 A (-12)"), (Part.regulator, "-16 A (-12)", "-16 A (-12)"))
  var player = Player.riding(pair_of(part, :charge, :twitches))
  expect player.watch("e", :charge)["3.25"] == during
  player.press("n1tu\r" + left.repeat(7))
  expect player.screen.contains("Looking back: off, 3.25 s") and player.dial(:charge) == afterward
}

test "a lagging gauge is a second late across the start of a check, and rests on the truth" {
  var player = Player.riding(pair_of(:dynamo, :oil, :lags))
  for _ in 0..2 { player.tick() }
  off = player.watch("e", :oil)
  expect off["1.00"] == "46 psi (+44)" and off["1.25"] == "23 psi (+22)"
  expect player.noted(:engine_off) == ["92 0", "0 0", "-4 0"]
  player.press("n7og\r")
  expect player.screen.contains("Both right!")
  expect player.screen.contains("Worn dynamo, and the oil gauge lags.")
}

test "a lagging gauge shows a kick a second late" {
  var player = Player.riding(pair_of(:regulator, :charge, :lags))
  idle = player.watch("i", :charge)
  expect ["3.25", "3.50", "4.00", "4.75"].all(moment => idle[moment] == "0 A (0)")
  expect ["4.25", "4.50"].all(moment => idle[moment] == "-12 A (-12)")
}

// A slow model of kicks, twitches and lags, as README.md and NOTES.md describe them. It keeps the
// whole truth of a fare, from its first reading on.
type Model { hidden: Faults, smooth: Readings, truths: List<Readings> }

fn Model.new(hidden: Faults, street: Street) -> Model {
  first = engine.settled(hidden.part, :road(street.road))
  Model { hidden, smooth: first, truths: [first] }
}

// Moves on to `ms` into a scene. Returns the truth then, and what the bad gauge shows.
fn Model.step(edit self, scene: Scene, ms: Int) -> (Readings, Int) {
  Faults { part, bad_gauge: BadGauge { gauge, lie } } = @hidden
  is_kick = ms == 3250 or ms == 3500
  @smooth = engine.advance(@smooth, engine.settled(part, scene), scene, ms / 250 - 1)
  var truth = @smooth
  if is_kick and (part == :wire or (part == :regulator and scene != :check(:engine_off))) {
    truth.charge -= 12
  }

  @truths.push(truth)
  value = truth.on(gauge)
  twitch = Readings { temperature: 20, oil: 16, charge: 12 }.on(gauge)
  needle = match lie {
    :high => value + gauge.error
    :low => value - gauge.error
    :stiff => gauge.middle() + (value - gauge.middle()) / 2
    :backwards => gauge.low + gauge.high - value
    :twitches => if is_kick { value - twitch } else { value }
    :lags => @truths.last_items(5)[0].on(gauge)
  }

  (truth, needle.clamp(gauge.low, gauge.high))
}

// Each step asks for a check, and then lets some ticks pass.
pub type Route = List<(Check, u8)> where it.size <= 6

test "the needles follow the model on any route" (
  hidden: Faults,
  street: Street,
  wait: u8,
  route: Route,
) {
  var taxi = Ride.new(hidden, 999, street), model = Model.new(hidden, street)
  for _ in 0..wait % 32 { taxi.tick() }
  for (check, ticks) in route {
    taxi.request(check) catch :check_is_running {}
    for _ in 0..ticks { taxi.tick() }
  }

  taxi.diagnose(hidden)
  for sample in taxi.samples() {
    (truth, needle) = model.step(sample.scene, 250 * (sample.tick + 1))
    expect sample.reference == truth
    for gauge in Gauge.all {
      expected = if gauge == hidden.bad_gauge.gauge { needle } else { truth.on(gauge) }
      expect sample.needles.on(gauge) == expected
    }
  }
}

test "a lagging gauge holds its first reading for a second, even if a check starts at once" {
  var player = Player.riding(pair_of(:dynamo, :oil, :lags))
  expect player.dial(:oil) == "46 psi (0)"
  off = player.watch("e", :oil)
  expect off["0.25"] == "46 psi (+23)" and off["1.00"] == "46 psi (+44)"
  expect off["1.25"] == "23 psi (+22)"
}

test "a lagging gauge doesn't catch up in a pause" {
  var player = Player.after("me")
  for _ in 0..2 { player.tick() }
  player.press("p")
  expect player.dial(:charge) == "14 A (+14)"
  player.wait(10)
  expect player.dial(:charge) == "14 A (+14)"

  player.press("p")
  player.tick()
  for (ticks, reading) in [(4, "14 A (+17)"), (5, "5 A (+9)"), (6, "0 A (+4)")] {
    player.tick()
    expect player.state.ride.ticks == ticks and player.dial(:charge) == reading
  }
}

test "a twitching needle stops at the end of its dial" {
  var player = Player.riding(pair_of(:dynamo, :oil, :twitches))
  expect player.watch("e", :oil)["3.25"] == "0 psi (0)"
}
