// The rules that compare two rides: a bad gauge never changes the engine, a ride gives nothing
// away but its needles, and its past stays as it was.
part of ride

fn Ride.with_gauge(self, bad_gauge: BadGauge) -> Ride {
  Ride { ..self, faults: Faults { ..@faults, bad_gauge } }
}

// The ride after a check is requested, or with none, after a tick.
fn Ride.after(take self, check: Check?) -> Ride {
  if check is some(wanted) {
    @request(wanted) catch _ {}
  } else {
    @tick()
  }

  self
}

fn Ride.after_naming(take self, named: Faults) -> Ride {
  @diagnose(named)
  self
}

// Whether another bad gauge is fitted before a step or after it, the engine, its history and the
// fuel are the same. So they're the same over a whole ride, which starts the same too.
pub proof fn a_gauge_never_changes_the_engine(ride: Ride, other: BadGauge, check: Check?) {
  claim identical(ride.with_gauge(other).after(check), ride.after(check).with_gauge(other))
  claim identical(
    Ride.new(ride.with_gauge(other).faults, ride.fuel, ride.street),
    Ride.new(ride.faults, ride.fuel, ride.street).with_gauge(other),
  )
}

// Two samples agree in all but what the engine really did.
spec fn same_moment(a: EngineSample, b: EngineSample) -> Bool {
  a.scene == b.scene and a.tick == b.tick and a.healthy == b.healthy
}

// Two rides agree in all but their faults, and what their engines really did.
spec fn are_in_step(a: Ride, b: Ride) -> Bool {
  a.fuel == b.fuel
    and a.street == b.street
    and a.check == b.check
    and a.ticks == b.ticks
    and a.outcome == b.outcome
    and a.finished_scenes == b.finished_scenes
    and same_moment(a.latest, b.latest)
    and a.history.size == b.history.size
    and every at in 0..a.history.size { same_moment(a.history[at], b.history[at]) }
}

// Whatever their faults, two taxis that start alike and are asked for the same checks stay in step.
pub proof fn faults_never_change_the_route(a: Ride, b: Ride, check: Check?) {
  claim are_in_step(Ride.new(a.faults, a.fuel, a.street), Ride.new(b.faults, a.fuel, a.street))
  claim if are_in_step(a, b) { are_in_step(a.after(check), b.after(check)) }
}

// If their needles have agreed too, then until the end so does all that the screen can ask a ride.
// A new pub function needs a line here, and then a place in package.stet, which refuses any other.
pub proof fn only_the_needles_tell(a: Ride, b: Ride, scene: Scene, check: Check) {
  require are_in_step(a, b) and a.outcome is none
  require a.now().needles == b.now().needles
  require a.samples().map(sample => sample.needles) == b.samples().map(sample => sample.needles)

  claim a.now() == b.now()
  claim a.samples() == b.samples()
  claim a.finding(scene) == b.finding(scene)
  claim a.scene() == b.scene() and a.refusal(check) == b.refusal(check) and a.answer() == b.answer()
}

// `later` has every moment that `earlier` has, under the same name and with the same needles.
spec fn keeps_the_past(earlier: [Sample], later: [Sample]) -> Bool {
  earlier.size <= later.size and every at in 0..earlier.size {
    later[at] == Sample { ..earlier[at], reference: later[at].reference }
  }
}

// Each tick adds what the dials then show to the traces, and nothing that follows changes it.
pub proof fn the_traces_are_what_the_dials_showed(ride: Ride, check: Check?, named: Faults) {
  spec ticked = ride.after(none)
  claim if ride.outcome is none {
    ticked.samples().size == ride.samples().size + 1 and ticked.samples().last() == ticked.now()
  }

  claim keeps_the_past(ride.samples(), ride.after(check).samples())
  claim keeps_the_past(ride.samples(), ride.after_naming(named).samples())
}
