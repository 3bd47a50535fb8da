// One fare's ride: the taxi, its fuel money and what its needles have done. The faults are private
// to this module, so the screen can't give them away before the ride is over.

part ride_lemmas

import ./engine
import ./faults { Faults }
import ./gauges { BadGauge, Gauge, Readings, Truth }
import ./scenes { Check, Scene, Street, Tick, ticks_per_scene, ticks_per_second }

// `mistaken` holds what the player named.
pub type Outcome = solved | mistaken(Faults) | stranded
pub type Refusal = ride_is_over | check_is_running | too_little_fuel

// What the engine did in one tick, beside what a healthy one would have done.
data EngineSample { scene: Scene, tick: Tick, actual: Truth, healthy: Readings }

spec fn EngineSample.is_within_dials(self) -> Bool {
  @actual.is_within_dials() and @healthy.is_within_dials()
}

// The same tick, as the player sees it. The needles are compared with `reference`, which is a
// healthy taxi during the ride, and what this engine really did once the ride is over.
pub data Sample { scene: Scene, tick: Tick, needles: Readings, reference: Readings }

// These two are for the claims below. The first is the most amps that any part takes in a kick. The
// second is the tick that ends at 4.00 s, which a lagging needle shows as the scene ends.
const largest_kick = 12
const first_settled_tick = 15

pub type Ride {
  faults: Faults,
  // The engine as it would be without kicks. It moves on from here, so a kick leaves nothing
  // behind.
  smooth: Readings,
  latest: EngineSample,
  history: List<EngineSample> = [],
  finished_scenes: List<Scene> = [],
  // The fuel money that's left, in pesos.
  pub readonly fuel: Size,
  pub readonly street: Street,
  pub readonly check: Check? = none,
  pub readonly ticks: Tick = 0,
  pub readonly outcome: Outcome? = none,
}
  // Nobody is stranded with money in hand.
  claim if @outcome == :stranded { @fuel == 0 }

  // Nothing ever goes off the dials.
  claim @latest.is_within_dials() and every sample in @history { sample.is_within_dials() }

  // There's room on the dial for a kick.
  claim @smooth.is_within_dials() and @smooth.charge - largest_kick >= Gauge.charge.low

  // The engine is on its way to rest, and from 4.00 s of a scene on, it has been there.
  claim engine.is_settling(@smooth, @resting(), @ticks) and @ticks <= @history.size
  claim every at in @history.size - @ticks + first_settled_tick..@history.size {
    @history[at].actual.now == @resting()
  }

  // The notebook only has findings that the needles have shown.
  claim every scene in @finished_scenes {
    any sample in @history { sample.scene == scene and sample.tick == ticks_per_scene - 1 }
  }

  claim every sample in @history {
    if sample.tick == ticks_per_scene - 1 {
      sample.actual == Truth.at_rest(engine.settled(@faults.part, sample.scene))
    }
  }

// Lets other modules' claims speak of the faults. Their code can't call it.
pub spec fn Ride.true_faults(self) -> Faults { @faults }

spec fn Ride.resting(self) -> Readings { engine.settled(@faults.part, @scene()) }

// The taxi arrives warm, and with enough in its tank for the first street.
pub fn Ride.new(hidden: Faults, fuel: Size, street: Street) -> Ride {
  claim result.faults == hidden and result.fuel == fuel and result.street == street
  claim result.outcome is none and result.check is none and result.ticks == 0
  claim never panics

  scene = Scene.road(street.road)
  smooth = engine.settled(hidden.part, scene)
  actual = Truth.at_rest(smooth)
  latest = EngineSample { scene, tick: 0, actual, healthy: engine.healthy(scene) }
  Ride { faults: hidden, smooth, latest, fuel, street }
}

pub fn Ride.scene(self) -> Scene {
  if @check is some(running) { :check(running) } else { :road(@street.road) }
}

fn Ride.as_seen(self, sample: EngineSample) -> Sample {
  // The gauge tells the same lie at every tick, and the truth is kept back until the ride is over.
  claim result.needles == @faults.bad_gauge.show(sample.actual)
  claim result.reference == if @outcome is none { sample.healthy } else { sample.actual.now }

  needles = @faults.bad_gauge.show(sample.actual)
  reference = if @outcome is none { sample.healthy } else { sample.actual.now }
  Sample { scene: sample.scene, tick: sample.tick, needles, reference }
}

pub fn Ride.now(self) -> Sample {
  // The dials tell the same lie as the charts, in the middle of a scene too.
  claim result.needles == @faults.bad_gauge.show(@latest.actual)
  claim result.needles.is_within_dials() and result.reference.is_within_dials()
  claim never panics

  @as_seen(@latest)
}

// Every tick so far, oldest first.
pub fn Ride.samples(self) -> List<Sample> {
  claim result.size == @history.size
  claim every at in 0..result.size { result[at] == @as_seen(@history[at]) }
  claim never panics

  @history.map(sample => @as_seen(sample))
}

// Where the needles came to rest in a scene, if this ride has seen one through.
pub fn Ride.finding(self, scene: Scene) -> Readings? {
  claim never panics

  if @finished_scenes.has(scene) { @faults.pattern(scene) } else { none }
}

pub fn Ride.refusal(self, check: Check) -> Refusal? {
  // The menu offers a check by this answer, so it offers just those that `request` accepts.
  claim (result is none) == (@outcome is none and @check is none and check.cost <= @fuel)

  if @outcome is not none { return :ride_is_over }
  if @check is not none { return :check_is_running }
  if check.cost > @fuel { return :too_little_fuel }
  none
}

// Starts a check at once. The street that it interrupts is driven again afterward, at no charge.
pub fn Ride.request(edit self, check: Check) {
  claim succeeds == (old @outcome is none and old @check is none and check.cost <= old @fuel)
  claim if succeeds {
    @fuel == old @fuel - check.cost and @check == check and @ticks == 0
  }

  // Nothing else changes.
  claim identical(self, Ride { ..old self, fuel: @fuel, check: @check, ticks: @ticks })
  claim if fails { identical(self, old self) }
  claim never panics

  if @refusal(check) is some(reason) { fail reason }
  @fuel -= check.cost
  @check = check
  @ticks = 0
}

pub fn Ride.tick(edit self) {
  spec ends_scene = old @outcome is none and old @ticks == ticks_per_scene - 1
  spec ends_street = ends_scene and old @check is none

  // Each later street costs a peso, and without one the ride is over. Driving takes nothing else.
  claim if ends_street and old @fuel > 0 {
    @fuel == old @fuel - 1 and @street == (old @street).next()
  } else {
    @fuel == old @fuel and @street == old @street
  }

  claim if ends_street and old @fuel == 0 {
    @outcome == :stranded
  } else {
    @outcome == old @outcome
  }

  // A street or a check runs for its whole length and no longer, and then its finding is noted.
  claim if ends_scene {
    @ticks == 0 and @check is none and @finding((old self).scene()) == @now().needles
  } else if old @outcome is none {
    @ticks == old @ticks + 1 and @check == old @check
  } else {
    identical(self, old self)
  }

  // A check is paid for once: while it runs, no more fuel goes and the ride can't end.
  claim if old @check is not none { @fuel == old @fuel and @outcome == old @outcome }

  // The needles end every scene on the faults' pattern, whatever came before it.
  claim if ends_scene { @now().needles == @faults.pattern((old self).scene()) }
  claim if ends_scene { @latest.healthy == engine.healthy((old self).scene()) }

  // That scene is the street that's named, or the check that was paid for, whatever `scene` says.
  claim if ends_street { @now().needles == @faults.pattern(:road((old @street).road)) }
  claim if ends_scene and old @check is some(paid_for) {
    @now().needles == @faults.pattern(:check(paid_for))
  }

  // Driving ends a ride only when the money is gone, and never wins it.
  claim @outcome == old @outcome
    or (old @outcome is none and old @fuel == 0 and @outcome == :stranded)
  claim @faults == old @faults
  claim never panics

  if @outcome is not none { return }

  scene = @scene()
  a_second_ago = @a_second_before_next_tick()
  @smooth = engine.advance(@smooth, engine.settled(@faults.part, scene), scene, @ticks)
  @latest = EngineSample {
    scene,
    tick: @ticks,
    actual: Truth {
      now: engine.with_kick(@smooth, @faults.part, scene, @ticks),
      a_second_ago,
      is_kick: scenes.is_kick(@ticks),
    },
    healthy: engine.advance(@latest.healthy, engine.healthy(scene), scene, @ticks),
  }

  @history.push(@latest)

  if @ticks < ticks_per_scene - 1 { @ticks += 1 } else { @finish_scene() }
}

// In its first second, a ride holds the readings that it began with.
fn Ride.a_second_before_next_tick(self) -> Readings {
  at = @history.size - ticks_per_second
  if at < 0 { @latest.actual.a_second_ago } else { @history[at].actual.now }
}

// Each street is paid for as the taxi turns into it.
fn Ride.finish_scene(edit self) {
  proved require @history.last() is some(last)
    and last.scene == @scene()
    and last.tick == ticks_per_scene - 1

  @finished_scenes.push_unique(@scene())
  @ticks = 0
  if @check is not none {
    @check = none
  } else if @fuel == 0 {
    @outcome = :stranded
  } else {
    @fuel -= 1
    @street = @street.next()
  }
}

// There's one guess, and it ends the ride.
pub fn Ride.diagnose(edit self, named: Faults) {
  claim if old @outcome is none {
    @outcome == if named == old @faults { Outcome.solved } else { :mistaken(named) }
  } else {
    identical(self, old self)
  }

  claim @fuel == old @fuel and @faults == old @faults
  claim never panics

  if @outcome is not none { return }
  @outcome = if named == @faults { :solved } else { :mistaken(named) }
}

pub fn Ride.answer(self) -> Faults? {
  claim result == if @outcome is none { none } else { some(@faults) }

  if @outcome is none { none } else { @faults }
}
