// What the engine really does. Nothing here knows that a gauge can lie. The notebook's words for
// these tables are in signs.stet, so change them together.
import ./gauges { Readings }
import ./scenes { Scene, Tick, ticks_per_scene }

// The parts come in twos that behave alike on every road, so the player needs a check to choose
// between them. A subtle one shows only in movement, and rests where a healthy taxi does.
pub table Part | title: Str           | is_subtle: Bool {
  radiator     | "Clogged radiator"   | false
  water_pump   | "Worn water pump"    | false
  thermostat   | "Open thermostat"    | false
  fan_clutch   | "Seized fan clutch"  | false
  bearings     | "Worn bearings"      | false
  oil_pump     | "Tired oil pump"     | false
  dynamo       | "Worn dynamo"        | false
  fan_belt     | "Slack fan belt"     | false
  regulator    | "Sticking regulator" | true
  wire         | "Chafed wire"        | true
}

// Where the engine settles when nothing is wrong with it.
pub table healthy(scene: Scene) -> Readings {
  :road(:open)        => Readings { temperature: 80, oil: 46, charge: 14 }
  :road(:hill)        => Readings { temperature: 98, oil: 54, charge: 18 }
  :road(:traffic)     => Readings { temperature: 90, oil: 30, charge: 6 }
  :check(:headlights) => Readings { temperature: 80, oil: 46, charge: 2 }
  :check(:heater)     => Readings { temperature: 74, oil: 50, charge: 10 }
  :check(:idle)       => Readings { temperature: 94, oil: 20, charge: 0 }
  :check(:engine_off) => Readings { temperature: 92, oil: 0, charge: -4 }
  :check(:rev)        => Readings { temperature: 100, oil: 62, charge: 20 }
}

// The degrees that a failing part adds to the engine.
table extra_heat(part: Part, scene: Scene) -> Int {
  :radiator                  | :check(:heater)                     => 0
  :water_pump                | :check(:rev)                        => 0
  :radiator or :water_pump   | :road(:hill)                        => 21
  :radiator or :water_pump   | :road(:open) or :check(:headlights) => 12
  :radiator or :water_pump   | _                                   => 15
  :thermostat                | :check(:idle)                       => 0
  :thermostat or :fan_clutch | :road(:hill)                        => -9
  :thermostat or :fan_clutch | :road(:open) or :check(:headlights) => -18
  :thermostat or :fan_clutch | _                                   => -15
  :fan_belt                  | :check(:headlights) or :check(:rev) => 15
  _                          | _                                   => 0
}

// The psi that a failing part takes from a running engine, apart from any that its heat takes.
table lost_oil(part: Part, scene: Scene) -> Int {
  :bearings              | :check(:idle) => 16
  :bearings              | :check(:rev)  => 0
  :oil_pump              | :check(:idle) => 0
  :oil_pump              | :check(:rev)  => 24
  :bearings or :oil_pump | _             => 10
  _                      | _             => 0
}

// The amps that a failing part takes from a running engine.
table lost_charge(part: Part, scene: Scene) -> Int {
  :dynamo or :fan_belt | :check(:headlights) => 16
  :dynamo or :fan_belt | _                   => 8
  _                    | _                   => 0
}

// Where the engine settles when `part` is failing.
pub fn settled(part: Part, scene: Scene) -> Readings {
  usual = healthy(scene)
  heat = extra_heat(part, scene)
  temperature = usual.temperature + heat

  // A stopped engine keeps its heat, but it neither pumps nor charges, whatever is wrong with it.
  if scene is :check(:engine_off) { return Readings { ..usual, temperature } }

  // Hot oil is thin, which is how the player can tell real heat from a lying thermometer.
  thinning = heat * 2 / 3
  Readings {
    temperature,
    oil: usual.oil - thinning - lost_oil(part, scene),
    charge: usual.charge - lost_charge(part, scene),
  }
}

// The revs rise and fall in traffic, and dip at a change of gear. They're steady by the end of a
// stretch, so that the needles can be read.
table surge(scene: Scene, tick: Tick) -> Int {
  :road(:traffic) | 4..=5 or 10..=11 => 1
  :road(:traffic) | 7..=8            => -1
  :road(:hill)    | 7..=8            => -1
  :road(:open)    | 8..=10           => 1
  _               | _                => 0
}

// Closes one part in `slowness` of the gap. It rounds up, so that it doesn't stall just short.
fn approach(value: Int, target: Int, slowness: Int) -> Int {
  gap = target - value
  value + gap.sign() * gap.abs().ceil_div(slowness)
}

// The furthest that the temperature (slow), or the oil or the charge (quick), can be from rest
// after each number of a scene's ticks. Only the claims use these, and any lists will do in which:
// - The first entry covers the way from either end of a dial to any `settled` value, since a scene
//   can begin anywhere. Today that's 81 °C, and 80 psi.
// - Each later entry covers what `advance` can leave of the one before it. The slow gap loses a
//   fifth, rounded up, and 93 is the most that this closes in time. The quick gap loses a half, but
//   not during a `surge`, which pulls the oil 7 psi from rest. The run of 9s allows for those.
// - The last four entries are 0, since a lagging needle is four ticks late.
// If `stet prove` refuses a claim about them after a change to a dial, a table above or `advance`,
// work them out again in that order. If they can't reach 0 in time, the engine has to move faster.
const slow_gaps: [Int; 20] = [93, 74, 59, 47, 37, 29, 23, 18, 14, 11, 8, 6, 4, 3, 2, 1, 0, 0, 0, 0]
const quick_gaps: [Int; 20] = [80, 40, 20, 10, 9, 9, 9, 9, 9, 9, 9, 9, 9, 4, 2, 1, 0, 0, 0, 0]

// The engine is at rest with a second to spare, so even a lagging needle gets there in time.
pub spec fn is_settling(now: Readings, resting: Readings, ticks: Tick) -> Bool {
  (now.temperature - resting.temperature).abs() <= slow_gaps[ticks]
    and (now.oil - resting.oil).abs() <= quick_gaps[ticks]
    and (now.charge - resting.charge).abs() <= quick_gaps[ticks]
}

// The engine one tick later, on its way to `resting`. Heat moves more slowly than oil or current.
pub fn advance(now: Readings, resting: Readings, scene: Scene, tick: Tick) -> Readings {
  // However a scene began, it ends the same way.
  claim if tick == ticks_per_scene - 1 { result == resting }

  ticks_left = ticks_per_scene - tick
  revs = surge(scene, tick)
  Readings {
    temperature: approach(now.temperature, resting.temperature, min(ticks_left, 5)),
    oil: approach(now.oil, resting.oil + 7 * revs, min(ticks_left, 2)),
    charge: approach(now.charge, resting.charge + 5 * revs, min(ticks_left, 2)),
  }
}

// The amps that a failing part takes in a scene's kick.
table kicked_charge(part: Part, scene: Scene) -> Int {
  :regulator          | :check(:engine_off) => 0
  :regulator or :wire | _                   => 12
  _                   | _                   => 0
}

// What the engine really does at a tick, when `advance` has brought it to `smooth`.
pub fn with_kick(smooth: Readings, part: Part, scene: Scene, tick: Tick) -> Readings {
  if not scenes.is_kick(tick) { return smooth }
  Readings { ..smooth, charge: smooth.charge - kicked_charge(part, scene) }
}
