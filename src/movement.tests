// The faults that show only in movement, as the dials and the notebook show them.
import ./engine { Part }
import ./faults { Faults }
import ./findings { read_column }
import ./gauges { BadGauge, Gauge, Lie, Readings }
import ./player { Player, left }
import ./ride { Ride, Sample }
import ./scenes { Check, Scene, Street }
import ./taxis { pair_of }

// Asks for a check, and returns what one dial read at each of its moments, such as "3.25".
fn Player.watch(edit self, check_key: Str, gauge: Gauge) -> Map<Text, Text> {
  @press(check_key)
  var seen = Map<Text, Text>()
  for quarters in 1..=20 {
    @tick()
    seen[(F64(quarters) / 4.0).to_fixed(2)] = @dial(gauge)
  }

  seen
}

// Glances at what the notebook has for a check.
fn Player.noted(edit self, check: Check) -> List<Text> {
  @press("n")
  cells = read_column(@screen, :check(check))
  @press("n")
  cells
}

test "a regulator kicks the charge at idle, and a wire does with the engine off too" {
  (part, when_off) = each((Part.regulator, "-4 A (0)"), (Part.wire, "-16 A (-12)"))
  var player = Player.riding(pair_of(part, :temperature, :high))
  idle = player.watch("i", :charge)
  expect idle["3.00"] == "0 A (0)" and idle["3.75"] == "0 A (0)"
  expect idle["3.25"] == "-12 A (-12)" and idle["3.50"] == "-12 A (-12)"
  expect player.noted(:idle) == ["109 +15", "20 0", "0 0"]

  off = player.watch("e", :charge)
  expect off["3.00"] == "-4 A (0)" and off["3.75"] == "-4 A (0)"
  expect off["3.25"] == when_off and off["3.50"] == when_off
}

test "a lie acts on the kick too" {
  (lie, shown) = each((Lie.backwards, "12 A (+12)"), (Lie.stiff, "-6 A (-6)"))
  var player = Player.riding(pair_of(:wire, :charge, lie))
  expect player.watch("i", :charge)["3.25"] == shown
}

test "a twitch adds to a real kick, and the verdict says how much of it was the lie" {
  (part, during, afterward) =
    each((Part.wire, "-28 A (-24)", "-28 A (-12)"), (Part.regulator, "-16 A (-12)", "-16 A (-12)"))
  var player = Player.riding(pair_of(part, :charge, :twitches))
  expect player.watch("e", :charge)["3.25"] == during
  player.press("n1tu\r" + left.repeat(7))
  expect player.screen.contains("Looking back: off, 3.25 s") and player.dial(:charge) == afterward
}

test "a lagging gauge is a second late across the start of a check, and rests on the truth" {
  var player = Player.riding(pair_of(:dynamo, :oil, :lags))
  for _ in 0..2 { player.tick() }
  off = player.watch("e", :oil)
  expect off["1.00"] == "46 psi (+44)" and off["1.25"] == "23 psi (+22)"
  expect player.noted(:engine_off) == ["92 0", "0 0", "-4 0"]
  player.press("n7og\r")
  expect player.screen.contains("Both right!")
  expect player.screen.contains("Worn dynamo, and the oil gauge lags.")
}

test "a lagging gauge shows a kick a second late" {
  var player = Player.riding(pair_of(:regulator, :charge, :lags))
  idle = player.watch("i", :charge)
  expect ["3.25", "3.50", "4.00", "4.75"].all(moment => idle[moment] == "0 A (0)")
  expect ["4.25", "4.50"].all(moment => idle[moment] == "-12 A (-12)")
}

// A slow model of kicks, twitches and lags, from the ticket's words. It keeps the whole truth of a
// fare, from its first reading on.
type Model { hidden: Faults, smooth: Readings, truths: List<Readings> }

fn Model.new(hidden: Faults, street: Street) -> Model {
  first = engine.settled(hidden.part, :road(street.road))
  Model { hidden, smooth: first, truths: [first] }
}

// Moves on to `ms` into a scene. Returns the truth then, and what the bad gauge shows.
fn Model.step(edit self, scene: Scene, ms: Int) -> (Readings, Int) {
  Faults { part, bad_gauge: BadGauge { gauge, lie } } = @hidden
  is_kick = ms == 3250 or ms == 3500
  @smooth = engine.advance(@smooth, engine.settled(part, scene), scene, ms / 250 - 1)
  var truth = @smooth
  if is_kick and (part == :wire or (part == :regulator and scene != :check(:engine_off))) {
    truth.charge -= 12
  }

  @truths.push(truth)
  value = truth.on(gauge)
  twitch = Readings { temperature: 20, oil: 16, charge: 12 }.on(gauge)
  needle = match lie {
    :high => value + gauge.error
    :low => value - gauge.error
    :stiff => gauge.middle() + (value - gauge.middle()) / 2
    :backwards => gauge.low + gauge.high - value
    :twitches => if is_kick { value - twitch } else { value }
    :lags => @truths.last_items(5)[0].on(gauge)
  }

  (truth, needle.clamp(gauge.low, gauge.high))
}

// Each step asks for a check, and then lets some ticks pass.
type Route = List<(Check, u8)> where it.size <= 6

test "the needles follow the model on any route" (
  hidden: Faults,
  street: Street,
  wait: u8,
  route: Route,
) {
  var taxi = Ride.new(hidden, 999, street), model = Model.new(hidden, street)
  for _ in 0..wait % 32 { taxi.tick() }
  for (check, ticks) in route {
    taxi.request(check) catch :check_is_running {}
    for _ in 0..ticks { taxi.tick() }
  }

  taxi.diagnose(hidden)
  for sample in taxi.samples() {
    (truth, needle) = model.step(sample.scene, 250 * (sample.tick + 1))
    expect sample.reference == truth
    for gauge in Gauge.all {
      expected = if gauge == hidden.bad_gauge.gauge { needle } else { truth.on(gauge) }
      expect sample.needles.on(gauge) == expected
    }
  }
}

test "a lagging gauge holds its first reading for a second, even if a check starts at once" {
  var player = Player.riding(pair_of(:dynamo, :oil, :lags))
  expect player.dial(:oil) == "46 psi (0)"
  off = player.watch("e", :oil)
  expect off["0.25"] == "46 psi (+23)" and off["1.00"] == "46 psi (+44)"
  expect off["1.25"] == "23 psi (+22)"
}

test "a lagging gauge doesn't catch up in a pause" {
  var player = Player.after("me")
  for _ in 0..2 { player.tick() }
  player.press("p")
  expect player.dial(:charge) == "14 A (+14)"
  player.wait(10)
  expect player.dial(:charge) == "14 A (+14)"

  player.press("p")
  player.tick()
  for (ticks, reading) in [(4, "14 A (+17)"), (5, "5 A (+9)"), (6, "0 A (+4)")] {
    player.tick()
    expect player.state.ride.ticks == ticks and player.dial(:charge) == reading
  }
}

test "a twitching needle stops at the end of its dial" {
  var player = Player.riding(pair_of(:dynamo, :oil, :twitches))
  expect player.watch("e", :oil)["3.25"] == "0 psi (0)"
}

test "four taxis that agree on every street are parted by idle and engine off, for the last $9" {
  (part, gauge, lie, idle_oil, kick_when_off) = each(
    (Part.bearings, Gauge.charge, Lie.twitches, "4 psi (-16)", "-16 A (-12)"),
    (Part.oil_pump, Gauge.charge, Lie.twitches, "20 psi (0)", "-16 A (-12)"),
    (Part.regulator, Gauge.oil, Lie.low, "10 psi (-10)", "-4 A (0)"),
    (Part.wire, Gauge.oil, Lie.low, "10 psi (-10)", "-16 A (-12)"),
  )
  var player = Player.riding(pair_of(part, gauge, lie))
  var other = Player.riding(pair_of(:bearings, :charge, :twitches))
  for _ in Street.all {
    player.skip(5)
    other.skip(5)
    expect player.styled_screen() == other.styled_screen()
  }

  player = Player.riding(pair_of(part, gauge, lie), fuel: 12)
  player.skip(15)
  expect player.fuel() == 9
  expect player.watch("i", :oil)["5.00"] == idle_oil
  expect player.fuel() == 5
  expect player.watch("e", :charge)["3.25"] == kick_when_off
  expect player.fuel() == 0
  player.diagnose(pair_of(part, gauge, lie))
  expect player.screen.contains("Both right!") and player.screen.contains("Solved 1  Tips $0")
}

// The traces, with the dotted ones left out, since the truth takes their place if the fuel runs
// out.
fn needles_on_eight_pesos(hidden: Faults, street: Street, wait: u8, route: Route) -> List<Sample> {
  var taxi = Ride.new(hidden, 8, street)
  for _ in 0..wait % 64 { taxi.tick() }
  for (check, ticks) in route {
    taxi.request(check) catch _ {}
    for _ in 0..ticks % 64 { taxi.tick() }
  }

  taxi.samples().map(sample => Sample { ..sample, reference: sample.needles })
}

// So whichever of the dear checks a player buys, two taxis that could have led there are left.
test "$8 can't part those four taxis" (street: Street, wait: u8, route: Route) {
  twitching = BadGauge { gauge: :charge, lie: :twitches }
  low = BadGauge { gauge: :oil, lie: :low }
  taxis: List<(Part, BadGauge)> = [
    (:bearings, twitching),
    (:oil_pump, twitching),
    (:regulator, low),
    (:wire, low),
  ]
  [bearings, oil_pump, regulator, wire] = taxis.map(((part, bad_gauge)) => {
    needles_on_eight_pesos(Faults { part, bad_gauge }, street, wait, route)
  }) else panic("there are four")

  first_dear = wire.find_where(sample => sample.scene is :check(:idle | :engine_off | :rev))
  until = first_dear else wire.size
  expect [bearings, oil_pump, regulator].all(other => other[..until] == wire[..until])
  if wire.any(sample => sample.scene == :check(:engine_off)) {
    expect bearings == oil_pump
  } else {
    expect regulator == wire
  }
}

// The needles in a check that's asked for `wait` ticks after the end of `street`.
fn needles_in_check(hidden: Faults, street: Street, wait: Int, check: Check) -> List<Readings> {
  var taxi = Ride.new(hidden, 30, street)
  for _ in 0..20 + wait { taxi.tick() }
  taxi.request(check)
  for _ in 0..20 { taxi.tick() }
  taxi.samples().last_items(20).map(sample => sample.needles)
}

fn are_visibly_apart(one: [Readings], other: [Readings]) -> Bool {
  least = Readings { temperature: 8, oil: 8, charge: 6 }
  for at, needles in one {
    for gauge in Gauge.all {
      if (needles.on(gauge) - other[at].on(gauge)).abs() >= least.on(gauge) { return true }
    }
  }

  false
}

test "after any street, and at any tick of the next, some check sets any two of 180 pairs apart" {
  street = each(Street.all)
  for wait in 0..20 {
    var earlier = List<List<List<Readings>>>()
    for pair in faults.all_pairs() {
      by_check = Check.all.map(check => needles_in_check(pair, street, wait, check))
      expect earlier.all(other => {
        Check.all.any(check => are_visibly_apart(by_check[Int(check)], other[Int(check)]))
      })

      earlier.push(by_check)
    }
  }
}
