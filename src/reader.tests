// A reader of the notebook, who knows only what's printed in it and what the words mean.
//
// It mustn't use the engine's tables or the gauges' formulas, since it's what checks them. It
// panics at words that it doesn't know, so whoever rewords a sign has to say here what it means.
import ./engine { Part }
import ./gauges { BadGauge, Gauge, Lie, Readings }
import ./scenes { Check, Scene }

// How a check changes what a part does on the road.
type Effect =
  | cures
  | changes_nothing
  | worsens
  | heats
  | does_not_heat
  | stays_cold
  | kicks
  | does_not_kick

fn meaning(sentence: Str) -> List<(Check, Effect)> {
  match sentence {
    "The heater cures it" => [(:heater, :cures)]
    "Revving cures it" => [(:rev, :cures)]
    "Idling brings it back to normal" | "Fine at idle" => [(:idle, :cures)]
    "The heater doesn't" => [(:heater, :changes_nothing)]
    "Revving doesn't" => [(:rev, :changes_nothing)]
    "It stays cold, even at idle" => [(:idle, :stays_cold)]
    "Worse at idle" => [(:idle, :worsens)]
    "Worse when revved" => [(:rev, :worsens)]
    "Worse with lights" => [(:headlights, :worsens)]
    "Worse with lights, but never runs hot" => [
      (:headlights, :worsens),
      (:headlights, :does_not_heat),
      (:rev, :does_not_heat),
    ]
    "Hot with lights or revs" => [(:headlights, :heats), (:rev, :heats)]
    "Kicks too, except with the engine off" => [(:engine_off, :does_not_kick)]
    "Kicks too, even with the engine off" => [(:engine_off, :kicks)]
    else => panic("the reader doesn't know what \"{sentence}\" means")
  }
}

// What the notebook says of a part. `heat` and `oil_by_heat` are directions: 1, 0 or -1.
data PartSign {
  heat: Int = 0,
  oil_by_heat: Int = 0,
  oil: Int = 0,
  charge: Int = 0,
  charge_in_kicks: Int = 0,
  effects: List<(Check, Effect)> = [],
}

fn number(word: Str) -> Int { word.trim().to_int() else panic("\"{word}\" isn't a number") }

fn numbers_in(text: Str) -> List<Int> { text.words().filter_map(word => word.to_int()) }

fn read_part_sign(on_road: Str, in_check: Str) -> PartSign {
  var sign = PartSign {}
  for phrase in on_road.trim().split_text(", ") {
    match phrase.words().list() {
      ["hot"] => sign.heat = 1
      ["cold"] => sign.heat = -1
      ["oil", "low"] => sign.oil_by_heat = -1
      ["oil", "high"] => sign.oil_by_heat = 1
      ["oil", amount] => sign.oil = number(amount)
      ["charge", amount] => sign.charge = number(amount)
      [amount, "A", "in", "kicks"] => sign.charge_in_kicks = number(amount)
      else => panic("the reader doesn't know what \"{phrase}\" means")
    }
  }

  for sentence in in_check.trim().trim_suffix(".").split_text(". ") {
    sign.effects.append(meaning(sentence))
  }

  sign
}

// What the notebook says of one gauge that lies in one way.
type LieSign =
  | off_by(Int)
  | half_as_far_from(Int)
  | mirrored_about(Int)
  | off_in_kicks_by(Int)
  | late

fn read_lie_sign(screen: Str, bad_gauge: BadGauge) -> LieSign {
  BadGauge { gauge, lie } = bad_gauge
  (_, some(lists)) = screen.cut_text("Mid-dial") else panic("no mid-dial in {screen}")
  [amount, unit, ..] = rest_of_line(lists, gauge.title).words().list() else panic("no mid-dial")
  expect unit == gauge.unit

  words = rest_of_line(lists, lie.title).trim()
  match (lie.title, words) {
    ("reads high", _) => :off_by(error_in(words, "always by ", unit))
    ("reads low", _) => :off_by(-error_in(words, "always by ", unit))
    ("is stiff", "half as far from mid-dial") => :half_as_far_from(number(amount))
    ("is backwards", "mirrored about mid-dial") => :mirrored_about(number(amount))
    ("twitches", _) => :off_in_kicks_by(-error_in(words, "low in every kick, by ", unit))
    ("lags", "shows the truth of 1 s earlier") => :late
    else => panic("the reader doesn't know a gauge that {lie.title} and is {words}")
  }
}

fn error_in(words: Str, opening: Str, unit: Str) -> Int {
  errors = words.strip_prefix(opening) else panic("\"{words}\" gives no errors")
  number(errors.split_text(", ").filter_map(item => item.strip_suffix(" {unit}"))[0])
}

fn rest_of_line(text: Str, start: Str) -> Str {
  (_, some(rest)) = text.cut_text(start) else panic("no {start} in {text}")
  rest.cut('\n').0
}

fn line_with(text: Str, words: Str) -> Text {
  text.lines().first_where(line => line.contains(words)) else panic("no {words} in {text}")
}

pub type Reader {
  parts: Map<Part, PartSign>,
  lies: Map<BadGauge, LieSign>,
  // The least and the most degrees that "hot" and "cold" can mean.
  hot: (Int, Int),
  cold: (Int, Int),
  // Real heat thins the oil by this many psi, for this many degrees.
  thinning: (Int, Int),
  knows_that_needles_stop: Bool,
  knows_a_stopped_engine: Bool,
}

// `screen` has all of the notebook's pages. The reader knows just the faults that they list.
pub fn Reader.new(screen: Str) -> Reader {
  heading = line_with(screen, "Which part fails?")
  road_column = heading.find_bytes("On the road") else panic("no road in {heading}")
  check_column = heading.find_bytes("In a check") else panic("no check in {heading}")
  parts = Map.of(Part.all.filter(part => screen.contains(part.title)), part => {
    row = line_with(screen, part.title)
    (part, read_part_sign(row[road_column..check_column], row[check_column..]))
  })

  var lies = Map<BadGauge, LieSign>()
  for gauge in Gauge.all {
    for lie in Lie.all.filter(lie => screen.contains(lie.title)) {
      lies[BadGauge { gauge, lie }] = read_lie_sign(screen, BadGauge { gauge, lie })
    }
  }

  amounts = rest_of_line(screen, "Hot is")
  [warm, hottest, cool, coldest] = numbers_in(amounts) else panic("no amounts in {amounts}")
  expect amounts == " +{warm} to +{hottest} °C, and cold is {cool} to {coldest} °C."

  hint = rest_of_line(screen, "Real heat thins the oil, by")
  [psi, degrees] = numbers_in(hint) else panic("no rate in {hint}")
  expect hint == " {psi} psi for {degrees} °C. A lie moves just one needle."
  knows_that_needles_stop = screen.contains("A needle stops at the end of its dial.")
  knows_a_stopped_engine = screen.contains(
    "With the engine off, it stays hot or cold, but no part moves oil or charge."
  )
    or screen.contains(
      "With the engine off, it stays hot or cold, but oil and charge rest as usual."
    )
  Reader {
    parts,
    lies,
    hot: (warm, hottest),
    cold: (coldest, cool),
    thinning: (psi, degrees),
    knows_that_needles_stop,
    knows_a_stopped_engine,
  }
}

// Whether the notebook lets this gauge show `needle` when the truth is `truth`. If the gauge is
// late, `needle` is what it shows a second afterward.
pub fn Reader.may_show(
  self,
  bad_gauge: BadGauge,
  truth: Int,
  needle: Int,
  is_kick: Bool = false,
) -> Bool {
  // In halves, since a needle that's half as far can be rounded either way.
  var halves = match @lies[bad_gauge] {
    :off_by(error) => 2 * (truth + error)
    :half_as_far_from(middle) => middle + truth
    :mirrored_about(middle) => 2 * (2 * middle - truth)
    :off_in_kicks_by(error) if is_kick => 2 * (truth + error)
    :off_in_kicks_by(_) | :late => 2 * truth
  }

  if @knows_that_needles_stop {
    halves = halves.clamp(2 * bad_gauge.gauge.low, 2 * bad_gauge.gauge.high)
  }

  (2 * needle - halves).abs() <= 1
}

// Whether the notebook lets this part put the engine `gap` away from a healthy one. A check that
// its sign doesn't mention is like the road.
pub fn Reader.may_cause(self, part: Part, scene: Scene, gap: Readings) -> Bool {
  sign = @parts[part]
  effects = sign.effects.filter(((check, _)) => scene == :check(check)).map(((_, effect)) => effect)
  if effects.has(:cures) { return gap == Readings { temperature: 0, oil: 0, charge: 0 } }
  if effects.has(:stays_cold) and gap.temperature >= 0 { return false }
  if effects.has(:does_not_heat) and gap.temperature > 0 { return false }
  if gap.temperature.sign() != if effects.has(:heats) { 1 } else { sign.heat } { return false }

  (least, most) = if gap.temperature > 0 { @hot } else { @cold }
  if gap.temperature != 0 and not (least <= gap.temperature <= most) { return false }

  if @knows_a_stopped_engine and scene == :check(:engine_off) {
    return gap.oil == 0 and gap.charge == 0
  }

  thinned = -gap.temperature * @thinning.0 / @thinning.1
  if not effects.has(:heats) and thinned.sign() != sign.oil_by_heat { return false }

  changes = [(gap.oil - thinned, sign.oil), (gap.charge, sign.charge)]
  if effects.has(:worsens) {
    changes.any(((_, on_road)) => on_road < 0)
      and changes.all(((now, on_road)) => if on_road == 0 { now == 0 } else { now < on_road })
  } else {
    changes.all(((now, on_road)) => now == on_road)
  }
}

// How many amps the notebook says that this part adds in a scene's kick.
pub fn Reader.kick(self, part: Part, scene: Scene) -> Int {
  sign = @parts[part]
  if scene is :check(check) and sign.effects.has((check, :does_not_kick)) { return 0 }
  sign.charge_in_kicks
}

pub fn Reader.is_late(self, bad_gauge: BadGauge) -> Bool { @lies[bad_gauge] is :late }

pub fn Reader.mentions(self, part: Part, check: Check) -> Bool {
  @parts[part].effects.any(((mentioned, _)) => mentioned == check)
}
