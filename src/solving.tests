// Every fare has enough money to find both faults without guessing, for a player who has nothing
// but the screen.
import ./engine { Part }
import ./faults { Faults }
import ./game { Fare }
import ./gauges { BadGauge, Gauge, Readings }
import ./player { Player, left }
import ./reader { Reader }
import ./ride { Ride }
import ./scenes { Check, Scene, Street }
import ./shifts { Shift }

// A column of the notebook's table: where the needles rested, and their gaps from a healthy taxi's.
data Finding { scene: Scene, needles: Readings, gaps: Readings }

fn table_cells(screen: Str, row: Int) -> List<Text> {
  screen.lines()[row].split_text("│").map(cell => "{cell.trim()}")
}

// The needle and the gap in one cell of the table, unless it's blank.
fn read_cell(screen: Str, scene: Scene, gauge: Gauge) -> (Int, Int)? {
  column = table_cells(screen, 1).find(scene.label()) else panic("no column for {scene}")
  row = [2, 3, 4].first_where(at => table_cells(screen, at)[0] == gauge.title)
  cell = table_cells(screen, row else panic("no row for {gauge}"))[column]
  if cell.is_empty() { return none }

  [needle, gap] = cell.words().filter_map(word => word.to_int()) else panic("can't read {cell}")
  (needle, gap)
}

fn read_findings(screen: Str) -> List<Finding> {
  scenes.all_scenes().filter_map(scene => {
    temperature = try read_cell(screen, scene, :temperature)
    oil = try read_cell(screen, scene, :oil)
    charge = try read_cell(screen, scene, :charge)
    Finding {
      scene,
      needles: Readings { temperature: temperature.0, oil: oil.0, charge: charge.0 },
      gaps: Readings { temperature: temperature.1, oil: oil.1, charge: charge.1 },
    }
  })
}

// The gaps that the engine could really have, if this is the gauge that lies.
fn possible_gaps(signs: Reader, finding: Finding, bad_gauge: BadGauge) -> List<Readings> {
  gauge = bad_gauge.gauge
  needle = finding.needles.on(gauge)
  healthy = needle - finding.gaps.on(gauge)
  var gaps = List<Readings>()

  // Nothing in the notebook says that the truth is within the dial.
  for truth in gauge.low - 20..=gauge.high + 20 {
    if not signs.may_show(bad_gauge, truth, needle) { continue }
    gaps.push(match gauge {
      :temperature => Readings { ..finding.gaps, temperature: truth - healthy }
      :oil => Readings { ..finding.gaps, oil: truth - healthy }
      :charge => Readings { ..finding.gaps, charge: truth - healthy }
    })
  }

  gaps
}

// The pairs that the notebook's signs leave open, after its findings.
fn narrow(signs: Reader, screen: Str, pairs: [Faults]) -> List<Faults> {
  findings = read_findings(screen)
  pairs.filter(pair => findings.all(finding => {
    possible_gaps(signs, finding, pair.bad_gauge)
      .any(gap => { signs.may_cause(pair.part, finding.scene, gap) })
  }))
}

// Asks for the cheapest new check that the suspects' signs mention, and waits for it.
fn try_a_check(edit player: Player, signs: Reader, suspects: [Faults]) {
  done = read_findings(player.screen).map(finding => finding.scene)
  useful = Check.all.filter(check => {
    not done.has(:check(check)) and suspects.any(pair => signs.mentions(pair.part, check))
  })

  player.press("n")
  check = useful.min_by(check => player.number_after("{check.title} $"))
    else panic("the notebook has no check for {suspects}")
  player.press(player.key_beside(check.title))
  expect player.state.ride.check == check
  player.skip(5)
  player.press("n")
}

test "the notebook's words lead to both faults in the poorest fare, for every pair and street" {
  set_time_limit(120s)
  street = each(Street.all)
  poorest = Fare.all.map(fare => fare.fuel).min() else panic("there are fares")
  for hidden in faults.ordinary_pairs() {
    var player = Player.new(Ride.new(hidden, poorest, street))
    player.skip(15)
    player.press("n")
    signs = Reader.new(player.screen)
    var suspects = narrow(signs, player.screen, faults.ordinary_pairs())
    while suspects.size > 1 {
      try_a_check(edit player, signs, suspects)
      suspects = narrow(signs, player.screen, suspects)
    }

    expect suspects == [hidden]
    player.mark(suspects[0])
    player.press("\r")
    expect player.screen.contains("Both right!")
  }
}

test "whichever checks are bought, the notebook's words never rule out the true pair" {
  part = each(Shift.ordinary.parts())
  for hidden in faults.ordinary_pairs().filter(pair => pair.part == part) {
    // A finding can only rule pairs out, so it's enough to try all of them together.
    var player = Player.new(Ride.new(hidden, 30, :malecon))
    player.skip(15)
    for check in Check.all {
      player.press(player.key_beside(check.title))
      player.skip(5)
    }

    player.press("n")
    expect read_findings(player.screen).size == scenes.all_scenes().size
    expect narrow(Reader.new(player.screen), player.screen, faults.ordinary_pairs()) == [hidden]
  }
}

test "stopping the engine doesn't make worn bearings and a low charge gauge pass for a dynamo" {
  hidden = Faults { part: :bearings, bad_gauge: BadGauge { gauge: :charge, lie: :low } }
  var player = Player.new(Ride.new(hidden, 30, :malecon))
  player.skip(15)
  player.press("e")
  player.skip(5)
  player.press("n")
  suspects = narrow(Reader.new(player.screen), player.screen, faults.ordinary_pairs())
  expect suspects.map(pair => pair.part) == [Part.bearings, :oil_pump]
}

test "each column of the notebook has what the dials showed as its scene ended, or else nothing" {
  set_time_limit(120s)
  part = each(Shift.ordinary.parts())
  for hidden in faults.ordinary_pairs().filter(pair => pair.part == part) {
    var player = Player.new(Ride.new(hidden, 30, :malecon)), seen = List<Finding>()
    for scene in scenes.all_scenes() {
      if scene is :check(check) { player.press(player.key_beside(check.title)) }
      player.skip(4)
      player.press("n")
      expect read_findings(player.screen) == seen

      player.press("n")
      player.skip(1)
      dials = player.screen
      player.press("n")
      findings = read_findings(player.screen)
      expect findings.size == seen.size + 1 and findings.starts_with(seen)
      finding = findings[seen.size]
      expect finding.scene == scene
      for gauge in Gauge.all {
        gap = finding.gaps.on(gauge)
        plus = if gap > 0 { "+" } else { "" }
        expect dials.contains(" {finding.needles.on(gauge)} {gauge.unit} ({plus}{gap})")
      }

      seen.push(finding)
      player.press("n")
    }
  }
}

// The needles at 1.00 s, 3.50 s, 4.50 s and 5.00 s of a scene.
data Trace { scene: Scene, early: Readings, kick: Readings, late_kick: Readings, rest: Readings }

fn needles_after(edit player: Player, keys: Str) -> Readings {
  player.press(keys)
  [temperature, oil, charge] = player.dials().filter_map(dial => dial.cut(' ').0.to_int())
    else panic("can't read the dials in {player.screen}")
  Readings { temperature, oil, charge }
}

// Pauses on the gauges, and looks back at the scene that has just ended.
fn read_trace(edit player: Player) -> Trace {
  rest = needles_after(edit player, "p")
  late_kick = needles_after(edit player, left.repeat(2))
  kick = needles_after(edit player, left.repeat(4))
  early = needles_after(edit player, left.repeat(10))
  all_scenes = scenes.all_scenes()
  scene = all_scenes.first_where(scene => player.screen.contains("back: {scene.label()}, 1.00 s"))
  player.press("p")
  Trace { scene: scene else panic("no scene has just ended"), early, kick, late_kick, rest }
}

// Whether the signs let a pair's needles kick as they did. The notebook doesn't say how soon a
// needle settles, so this allows for one that's still 2 away.
fn may_kick(signs: Reader, pair: Faults, trace: Trace) -> Bool {
  Gauge.all.all(gauge => {
    kick = if gauge is :charge { signs.kick(pair.part, trace.scene) } else { 0 }
    rest = trace.rest.on(gauge)
    if gauge != pair.bad_gauge.gauge { return (trace.kick.on(gauge) - rest - kick).abs() <= 2 }

    seen = if signs.is_late(pair.bad_gauge) { trace.late_kick } else { trace.kick }
    for truth in gauge.low..=gauge.high {
      if not signs.may_show(pair.bad_gauge, truth, rest) { continue }
      for needle in seen.on(gauge) - 2..=seen.on(gauge) + 2 {
        if signs.may_show(pair.bad_gauge, truth + kick, needle, is_kick: true) { return true }
      }
    }

    false
  })
}

// A needle that had a visible way to go is late just if it hadn't set off after a second.
fn may_set_off(signs: Reader, pair: Faults, start: Readings, trace: Trace) -> Bool {
  Gauge.all.all(gauge => {
    is_late = gauge == pair.bad_gauge.gauge and signs.is_late(pair.bad_gauge)
    (trace.rest.on(gauge) - start.on(gauge)).abs() < 8
      or (trace.early.on(gauge) == start.on(gauge)) == is_late
  })
}

// Watches three streets, opens the notebook, and returns it with the pairs that it leaves open.
fn watch_three_streets(edit player: Player) -> (Reader, List<Faults>) {
  var traces = List<Trace>()
  for _ in 0..3 {
    player.skip(5)
    traces.push(read_trace(edit player))
  }

  player.press("n")
  signs = Reader.new(player.both_pages())
  suspects = narrow(signs, player.screen, faults.master_pairs()).filter(pair => {
    traces.all(seen => may_kick(signs, pair, seen))
      and [1, 2].all(at => may_set_off(signs, pair, traces[at - 1].rest, traces[at]))
  })

  (signs, suspects)
}

test "the notebook and the traces lead to both faults in the poorest master's fare" {
  set_time_limit(120s)
  street = each(Street.all)
  poorest = Fare.all.map(fare => fare.fuel).min() else panic("there are fares")
  for hidden in faults.master_pairs() {
    var player = Player.new(Ride.new(hidden, poorest, street), :master)
    (signs, after_streets) = watch_three_streets(edit player)
    var suspects = after_streets
    while suspects.size > 1 {
      try_a_check(edit player, signs, suspects)
      player.press("n")
      seen = read_trace(edit player)
      player.press("n")
      suspects = narrow(signs, player.screen, suspects).filter(pair => may_kick(signs, pair, seen))
    }

    expect suspects == [hidden]
    player.mark(suspects[0])
    player.press("\r")
    expect player.screen.contains("Both right!")
  }
}
