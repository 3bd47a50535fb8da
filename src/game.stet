// The whole state of the game, and what the player can do to it.
import ./engine { Part }
import ./faults { Faults }
import ./gauges { BadGauge, Gauge, Lie }
import ./ride { Ride }

pub type Page = dashboard | notebook

// What the player has marked in the notebook so far.
pub data Hunch { part: Part? = none, gauge: Gauge? = none, lie: Lie? = none }

pub fn Hunch.as_faults(self) -> Faults? {
  Faults { part: try @part, bad_gauge: BadGauge { gauge: try @gauge, lie: try @lie } }
}

pub type Game { pub ride: Ride, pub hunch: Hunch = Hunch {}, pub page: Page = :dashboard }

pub fn Game.new(take first: Ride) -> Game { Game { ride: first } }

// The taxi only moves while the player can see its gauges.
pub fn Game.is_driving(self) -> Bool { @page is :dashboard and @ride.outcome is none }

// Tells the driver what's marked in the notebook, if that's a whole diagnosis.
pub fn Game.diagnose(edit self) {
  named = @hunch.as_faults() else return
  @ride.diagnose(named)
  @page = :dashboard
}
