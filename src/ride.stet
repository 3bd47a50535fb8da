// One fare's ride: the taxi, its fuel money and what its needles have done. The faults are private
// to this module, so the screen can't give them away.
import ./engine
import ./faults { Faults }
import ./gauges { Readings }
import ./scenes { Scene, Street, Tick, ticks_per_scene }

pub type Outcome = stranded

// What the engine did in one tick, beside what a healthy one would have done.
data EngineSample { scene: Scene, tick: Tick, actual: Readings, healthy: Readings }

// The same tick, as the player sees it.
pub data Sample { scene: Scene, tick: Tick, needles: Readings, healthy: Readings }

pub type Ride {
  faults: Faults,
  latest: EngineSample,
  history: List<EngineSample> = [],
  // The fuel money that's left, in pesos.
  pub readonly fuel: Size,
  pub readonly street: Street,
  pub readonly ticks: Tick = 0,
  pub readonly outcome: Outcome? = none,
}

// The taxi arrives warm, and with enough in its tank for the first street.
pub fn Ride.new(hidden: Faults, fuel: Size, street: Street) -> Ride {
  scene = Scene.road(street.road)
  actual = engine.settled(hidden.part, scene)
  latest = EngineSample { scene, tick: 0, actual, healthy: engine.healthy(scene) }
  Ride { faults: hidden, latest, fuel, street }
}

pub fn Ride.scene(self) -> Scene { :road(@street.road) }

fn Ride.as_seen(self, sample: EngineSample) -> Sample {
  needles = @faults.bad_gauge.show(sample.actual)
  Sample { scene: sample.scene, tick: sample.tick, needles, healthy: sample.healthy }
}

pub fn Ride.now(self) -> Sample { @as_seen(@latest) }

// Every tick so far, oldest first.
pub fn Ride.samples(self) -> List<Sample> { @history.map(sample => @as_seen(sample)) }

pub fn Ride.tick(edit self) {
  if @outcome is not none { return }

  scene = @scene()
  @latest = EngineSample {
    scene,
    tick: @ticks,
    actual: engine.advance(@latest.actual, engine.settled(@faults.part, scene), scene, @ticks),
    healthy: engine.advance(@latest.healthy, engine.healthy(scene), scene, @ticks),
  }

  @history.push(@latest)

  if @ticks < ticks_per_scene - 1 { @ticks += 1 } else { @finish_scene() }
}

// Each street is paid for as the taxi turns into it.
fn Ride.finish_scene(edit self) {
  @ticks = 0
  if @fuel == 0 {
    @outcome = :stranded
  } else {
    @fuel -= 1
    @street = @street.next()
  }
}
