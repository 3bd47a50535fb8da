// The whole state of the game, and what the player can do within a fare: pause, look back and give
// a diagnosis.

part game_fares

import random
import ./bills { Bill }
import ./deal
import ./engine { Part }
import ./faults { Faults }
import ./gauges { BadGauge, Gauge, Lie }
import ./ride { Ride, Sample }
import ./scenes { Check }
import ./shifts { Fare, Score, Shift }

// `welcome` is the help page as it opens the program, before the first shift has begun.
pub type Page = welcome | help | dashboard | notebook

// What the player has marked in the notebook so far.
pub data Hunch { part: Part? = none, gauge: Gauge? = none, lie: Lie? = none }

pub fn Hunch.as_faults(self) -> Faults? {
  Faults { part: try @part, bad_gauge: BadGauge { gauge: try @gauge, lie: try @lie } }
}

pub type Game {
  rng: random.Rng,
  earlier_score: Score = Score {},
  pub readonly shift: Shift = :ordinary,
  pub readonly fare: Fare = :tourists,
  pub ride: Ride,
  pub hunch: Hunch = Hunch {},
  pub page: Page = :welcome,
  // Whether the master's notebook is at its second page.
  pub is_notebook_turned: Bool = false,
  pub readonly is_paused: Bool = false,
  // Which of the ride's samples the player is looking back at. It's none in the present.
  pub readonly marker: Size? = none,
  pub is_asking_to_quit: Bool = false,
}

// The taxi only moves while the player can see its gauges.
pub fn Game.is_driving(self) -> Bool {
  @page is :dashboard and not @is_paused and @ride.outcome is none
}

pub fn Game.pause(edit self) { @is_paused = true }

pub fn Game.drive_on(edit self) {
  @is_paused = false
  @marker = none
}

fn Game.can_look_back(self) -> Bool { @is_paused or @ride.outcome is not none }

// Moves the marker forward, or back if `ticks` is negative. It stops at either end of the traces.
pub fn Game.move_marker(edit self, ticks: Int) {
  // Looking back changes nothing in the fare, and the marker is never past the end of the traces.
  claim identical(self, Game { ..old self, marker: @marker })
  claim if @is_paused or @ride.outcome is not none {
    if @marker is some(at) { at < @ride.samples().size - 1 }
  } else {
    @marker == old @marker
  }

  if not @can_look_back() { return }

  latest = @ride.samples().size - 1
  wanted = max((@marker else latest) + ticks, 0)
  @marker = if wanted < latest { wanted } else { none }
}

// The moment that the dials show.
pub fn Game.moment(self) -> Sample {
  if @marker is some(at) { @ride.samples()[at] } else { @ride.now() }
}

// Tells the driver what's marked in the notebook, if that's a whole diagnosis.
pub fn Game.diagnose(edit self) {
  spec truth = (old @ride).true_faults()
  spec marks = old @hunch
  spec is_whole = marks.part is not none and marks.gauge is not none and marks.lie is not none
  spec is_right = marks.part == truth.part
    and marks.gauge == truth.bad_gauge.gauge
    and marks.lie == truth.bad_gauge.lie

  // Three marks end the ride, and win it exactly when all three are right.
  claim if old @ride.outcome is none and is_whole {
    @ride.outcome is not none and (@ride.outcome == :solved) == is_right
  } else {
    identical(@ride, old @ride)
  }

  // A wrong diagnosis is judged as it was marked.
  claim if old @ride.outcome is none and @ride.outcome is some(:mistaken(named)) {
    marks == Hunch { part: named.part, gauge: named.bad_gauge.gauge, lie: named.bad_gauge.lie }
  }

  claim @ride.fuel == old @ride.fuel and @ride.true_faults() == truth
  claim @marker == if is_whole { none } else { old @marker }
  claim identical(self, Game { ..old self, ride: @ride, page: @page, marker: @marker })

  named = @hunch.as_faults() else return
  @ride.diagnose(named)
  @marker = none
  @page = :dashboard
}

pub spec fn Game.differs_only_in_asking(self, other: Game) -> Bool {
  identical(self, Game { ..other, is_asking_to_quit: @is_asking_to_quit })
}
