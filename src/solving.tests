// Every fare has enough money to watch three streets and then find both faults without guessing,
// for a player who has nothing but the screen.
import ./engine { Part }
import ./faults { Faults }
import ./findings { Finding, read_column, read_findings }
import ./game { Game }
import ./gauges { BadGauge, Gauge, Lie, Readings }
import ./movement { Route }
import ./player { Player, left }
import ./reader { Reader }
import ./ride { Ride, Sample }
import ./scenes { Check, Road, Scene, Street }
import ./shifts { Fare, Shift }
import ./taxis { pair_of }

// The gaps that the engine could really have, if this is the gauge that lies.
fn possible_gaps(signs: Reader, finding: Finding, bad_gauge: BadGauge) -> List<Readings> {
  gauge = bad_gauge.gauge
  needle = finding.needles.on(gauge)
  healthy = needle - finding.gaps.on(gauge)
  var gaps = List<Readings>()

  // Nothing in the notebook says that the truth is within the dial.
  for truth in gauge.low - 20..=gauge.high + 20 {
    if not signs.may_show(bad_gauge, truth, needle) { continue }
    gaps.push(match gauge {
      :temperature => Readings { ..finding.gaps, temperature: truth - healthy }
      :oil => Readings { ..finding.gaps, oil: truth - healthy }
      :charge => Readings { ..finding.gaps, charge: truth - healthy }
    })
  }

  gaps
}

fn may_rest(signs: Reader, pair: Faults, finding: Finding) -> Bool {
  possible_gaps(signs, finding, pair.bad_gauge)
    .any(gap => signs.may_cause(pair.part, finding.scene, gap))
}

// The pairs that the notebook's signs leave open, after its findings.
fn narrow(signs: Reader, screen: Str, pairs: [Faults]) -> List<Faults> {
  findings = read_findings(screen)
  pairs.filter(pair => findings.all(finding => may_rest(signs, pair, finding)))
}

fn Player.price_of(self, check: Check) -> Int { @number_after("{check.title} $") }

// Asks for a new check that the money covers, and waits for it. It takes the cheapest that all the
// suspects' signs mention, or else that any of them does, or else the cheapest of the rest.
fn try_a_check(edit player: Player, signs: Reader, suspects: [Faults]) {
  done = read_findings(player.screen).map(finding => finding.scene)
  player.press("n")
  on_offer = Check.all.filter(check => {
    not done.has(:check(check)) and player.price_of(check) <= player.fuel()
  })

  check = on_offer.min_by(check => {
    mentions = suspects.count(pair => signs.mentions(pair.part, check))
    (mentions < suspects.size, mentions == 0, player.price_of(check))
  }) else panic("there's no check left for {suspects}")

  player.press(player.key_beside(check.title))
  expect player.state.ride.check == check
  player.skip(5)
  player.press("n")
}

// The least money that this fare or a later one starts with, whichever are won and lost.
fn least_fuel_from(state: Game) -> Size {
  var least = state.ride.fuel
  for is_won in [true, false] {
    var next = copy state
    if is_won { game.win(edit next) }
    while next.ride.outcome is none { next.ride.tick() }
    if next.is_shift_over() { continue }

    next.take_next_fare()
    least = min(least, least_fuel_from(next))
  }

  least
}

// The least that a shift's fares start with, with no bill and with any.
fn poorest_fares(shift: Shift) -> List<Size> {
  var state = Game.new(1)
  if shift is :master { state.start_master_shift() }
  least_usual = Fare.all.map(fare => fare.fuel).min() else panic("there are fares")
  Set.of([least_usual, least_fuel_from(state)]).keys()
}

test "the example in README.md runs as it's shown" {
  var player = Player.after("\r")
  expect player.fuel() == 30
  player.wait(15)
  expect player.fuel() == 27
  player.press("n")
  expect read_column(player.screen, :road(:open)) == ["107 +27", "38 -8", "14 0"]
  expect read_column(player.screen, :road(:hill)) == ["134 +36", "40 -14", "18 0"]
  expect read_column(player.screen, :road(:traffic)) == ["120 +30", "20 -10", "6 0"]

  player.press("n")
  player.buy("h")
  player.press("n")
  expect read_column(player.screen, :check(:heater)) == ["89 +15", "50 0", "10 0"]
  player.press("1tu\r")
  expect player.screen.contains("Both right!") and player.number_after("Tips $") == 24
  expect player.screen.contains("Clogged radiator, and the temperature gauge reads high.")
}

test "the notebook's words lead to both faults in the poorest fare, for every pair and street" {
  set_time_limit(120s)
  street = each(Street.all)
  fuel = each(poorest_fares(:ordinary))
  for hidden in Shift.ordinary.pairs() {
    var player = Player.riding(hidden, fuel, street)
    player.skip(3 * 5)
    player.press("n")
    signs = Reader.new(player.screen)
    var suspects = narrow(signs, player.screen, Shift.ordinary.pairs())
    while suspects.size > 1 {
      try_a_check(edit player, signs, suspects)
      suspects = narrow(signs, player.screen, suspects)
    }

    expect suspects == [hidden]
    player.mark(suspects[0])
    player.press("\r")
    expect player.screen.contains("Both right!")
  }
}

test "whichever checks are bought, the notebook's words never rule out the true pair" {
  part = each(Shift.ordinary.parts())
  for hidden in Shift.ordinary.pairs().filter(pair => pair.part == part) {
    // A finding can only rule pairs out, so it's enough to try all of them together.
    var player = Player.riding(hidden)
    player.skip(15)
    for check in Check.all {
      player.press(player.key_beside(check.title))
      player.skip(5)
    }

    player.press("n")
    expect read_findings(player.screen).size == scenes.all_scenes().size
    expect narrow(Reader.new(player.screen), player.screen, Shift.ordinary.pairs()) == [hidden]
  }
}

test "stopping the engine doesn't make worn bearings and a low charge gauge pass for a dynamo" {
  hidden = pair_of(:bearings, :charge, :low)
  var player = Player.riding(hidden)
  player.skip(15)
  player.press("e")
  player.skip(5)
  player.press("n")
  suspects = narrow(Reader.new(player.screen), player.screen, Shift.ordinary.pairs())
  expect suspects.map(pair => pair.part) == [Part.bearings, :oil_pump]
}

// The next test's player knows every pair's pattern, but can't see a gap of less than 5 °C, 5 psi
// or 4 A.
fn look_alike(a: Readings, b: Readings) -> Bool {
  (a.temperature - b.temperature).abs() < 5
    and (a.oil - b.oil).abs() < 5
    and (a.charge - b.charge).abs() < 4
}

fn lookalikes(ride: Ride) -> List<Faults> {
  Shift.ordinary.pairs().filter(pair => scenes.all_scenes().all(scene => {
    if ride.finding(scene) is some(seen) { look_alike(seen, pair.pattern(scene)) } else { true }
  }))
}

fn separates(scene: Scene, pairs: [Faults]) -> Bool {
  pairs.all(a => pairs.all(b => a == b or not look_alike(a.pattern(scene), b.pattern(scene))))
}

test "on the least usual money, three streets leave a doubt, and one well-chosen check settles it" {
  street = each(Street.all[..Road.all.size])
  least_usual = Fare.all.map(fare => fare.fuel).min() else panic("there are fares")
  for hidden in Shift.ordinary.pairs() {
    var ride = Ride.new(hidden, least_usual, street)
    for _ in 0..3 * scenes.ticks_per_scene { ride.tick() }
    shortlist = lookalikes(ride)
    expect shortlist.size > 1

    check = Check.all.first_where(check => separates(:check(check), shortlist))
    ride.request(check else panic("no check separates {shortlist}"))
    for _ in 0..scenes.ticks_per_scene { ride.tick() }
    expect lookalikes(ride) == [hidden] and ride.outcome is none and ride.fuel >= 3
  }
}

// The needles at 1.00 s, 3.50 s, 3.75 s and 4.50 s of a scene, and where they came to rest.
data Trace {
  early: Readings,
  kick: Readings,
  after_kick: Readings,
  late_kick: Readings,
  rest: Finding,
}

fn three_readings(words: [Str]) -> Readings {
  [temperature, oil, charge] =
    words.filter_map(word => word.to_int()) else panic("can't read {words}")
  Readings { temperature, oil, charge }
}

fn needles_after(edit player: Player, keys: Str) -> Readings {
  player.press(keys)
  dials = player.dials()
  three_readings(dials.map(dial => dial.cut(' ').0))
}

// Pauses on the gauges, and looks back at a scene that has just ended.
fn read_trace(edit player: Player) -> Trace {
  needles = needles_after(edit player, "p")
  dials = player.dials()
  gaps = three_readings(dials.filter_map(dial => dial.cut('(').1?.strip_suffix(")")))
  late_kick = needles_after(edit player, left.repeat(2))
  after_kick = needles_after(edit player, left.repeat(3))
  kick = needles_after(edit player, left)
  early = needles_after(edit player, left.repeat(10))
  all_scenes = scenes.all_scenes()
  scene = all_scenes.first_where(scene => player.screen.contains("back: {scene.label()}, 1.00 s"))
  player.press("p")
  rest = Finding { scene: scene else panic("no scene has just ended"), needles, gaps }
  Trace { early, kick, after_kick, late_kick, rest }
}

const visible = Readings { temperature: 8, oil: 8, charge: 6 }

// Whether the signs let a pair's needles kick as they did. The notebook doesn't say how soon a
// needle settles, so this allows for one that's still 2 away.
fn may_kick(signs: Reader, pair: Faults, trace: Trace) -> Bool {
  Gauge.all.all(gauge => {
    kick = if gauge is :charge { signs.kick(pair.part, trace.rest.scene) } else { 0 }
    rest = trace.rest.needles.on(gauge)
    if gauge != pair.bad_gauge.gauge { return (trace.kick.on(gauge) - rest - kick).abs() <= 2 }

    // A needle that springs back as the kick ends isn't late.
    is_late = signs.is_late(pair.bad_gauge)
    rebound = trace.after_kick.on(gauge) - trace.kick.on(gauge)
    if is_late and rebound >= visible.on(gauge) { return false }

    seen = if is_late { trace.late_kick } else { trace.kick }
    for truth in gauge.low..=gauge.high {
      if not signs.may_show(pair.bad_gauge, truth, rest) { continue }
      for needle in seen.on(gauge) - 2..=seen.on(gauge) + 2 {
        if signs.may_show(pair.bad_gauge, truth + kick, needle, is_kick: true) { return true }
      }
    }

    false
  })
}

// A needle that had a visible way to go is late just if it hadn't set off after a second.
fn may_set_off(signs: Reader, pair: Faults, start: Readings, trace: Trace) -> Bool {
  Gauge.all.all(gauge => {
    is_late = gauge == pair.bad_gauge.gauge and signs.is_late(pair.bad_gauge)
    (trace.rest.needles.on(gauge) - start.on(gauge)).abs() < visible.on(gauge)
      or (trace.early.on(gauge) == start.on(gauge)) == is_late
  })
}

fn watch_three_streets(edit player: Player) -> List<Trace> {
  var traces = List<Trace>()
  for _ in 0..3 {
    player.skip(5)
    traces.push(read_trace(edit player))
  }

  traces
}

// The pairs that the signs leave open, after scenes that came one after another.
fn narrow_by_traces(signs: Reader, traces: [Trace], pairs: [Faults]) -> List<Faults> {
  var open = copy pairs
  for at, seen in traces {
    open.retain(pair => may_rest(signs, pair, seen.rest) and may_kick(signs, pair, seen))
    if at > 0 {
      open.retain(pair => may_set_off(signs, pair, traces[at - 1].rest.needles, seen))
    }
  }

  open
}

test "the notebook and the traces lead to both faults in the poorest master's fare" {
  set_time_limit(120s)
  street = each(Street.all)
  fuel = each(poorest_fares(:master))
  for hidden in Shift.master.pairs() {
    var player = Player.riding(hidden, fuel, street)
    var traces = watch_three_streets(edit player)
    player.press("n")
    signs = Reader.new(player.both_pages())
    var suspects = narrow(signs, player.screen, Shift.master.pairs())
    suspects = narrow_by_traces(signs, traces, suspects)
    while suspects.size > 1 {
      try_a_check(edit player, signs, suspects)
      player.press("n")
      traces.push(read_trace(edit player))
      player.press("n")
      suspects = narrow_by_traces(signs, traces, narrow(signs, player.screen, suspects))
    }

    expect suspects == [hidden]
    player.mark(suspects[0])
    player.press("\r")
    expect player.screen.contains("Both right!")
  }
}

test "four taxis that agree on every street are parted by idle and engine off, for the last $9" {
  (part, gauge, lie, idle_oil, kick_when_off) = each(
    (Part.bearings, Gauge.charge, Lie.twitches, "4 psi (-16)", "-16 A (-12)"),
    (Part.oil_pump, Gauge.charge, Lie.twitches, "20 psi (0)", "-16 A (-12)"),
    (Part.regulator, Gauge.oil, Lie.low, "10 psi (-10)", "-4 A (0)"),
    (Part.wire, Gauge.oil, Lie.low, "10 psi (-10)", "-16 A (-12)"),
  )
  var player = Player.riding(pair_of(part, gauge, lie))
  var other = Player.riding(pair_of(:bearings, :charge, :twitches))
  for _ in Street.all {
    player.skip(5)
    other.skip(5)
    expect player.styled_screen() == other.styled_screen()
  }

  player = Player.riding(pair_of(part, gauge, lie), fuel: 12)
  player.skip(15)
  expect player.fuel() == 9
  expect player.watch("i", :oil)["5.00"] == idle_oil
  expect player.fuel() == 5
  expect player.watch("e", :charge)["3.25"] == kick_when_off
  expect player.fuel() == 0
  player.diagnose(pair_of(part, gauge, lie))
  expect player.screen.contains("Both right!") and player.screen.contains("Solved 1  Tips $0")
}

// The traces, with the dotted ones left out, since the truth takes their place if the fuel runs
// out.
fn needles_on_eight_pesos(hidden: Faults, street: Street, wait: u8, route: Route) -> List<Sample> {
  var taxi = Ride.new(hidden, 8, street)
  for _ in 0..wait % 64 { taxi.tick() }
  for (check, ticks) in route {
    taxi.request(check) catch _ {}
    for _ in 0..ticks % 64 { taxi.tick() }
  }

  taxi.samples().map(sample => Sample { ..sample, reference: sample.needles })
}

// Three streets would leave $8 of $11, so this is why no bill takes a master below $12. Whichever
// of the dear checks a player buys, two taxis that could have led there are left.
test "a master needs that $9, since $8 can't part the four taxis" (
  street: Street,
  wait: u8,
  route: Route,
) {
  twitching = BadGauge { gauge: :charge, lie: :twitches }
  low = BadGauge { gauge: :oil, lie: :low }
  taxis: List<(Part, BadGauge)> = [
    (:bearings, twitching),
    (:oil_pump, twitching),
    (:regulator, low),
    (:wire, low),
  ]
  [bearings, oil_pump, regulator, wire] = taxis.map(((part, bad_gauge)) => {
    needles_on_eight_pesos(Faults { part, bad_gauge }, street, wait, route)
  }) else panic("there are four")

  first_dear = wire.find_where(sample => sample.scene is :check(:idle | :engine_off | :rev))
  until = first_dear else wire.size
  expect [bearings, oil_pump, regulator].all(other => other[..until] == wire[..until])
  if wire.any(sample => sample.scene == :check(:engine_off)) {
    expect bearings == oil_pump
  } else {
    expect regulator == wire
  }
}
