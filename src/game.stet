// The whole state of the game, and what the player can do to it.
import ./ride { Ride }

pub type Page = dashboard | notebook

pub type Game { pub ride: Ride, pub page: Page = :dashboard }

pub fn Game.new(take first: Ride) -> Game { Game { ride: first } }

// The taxi only moves while the player can see its gauges.
pub fn Game.is_driving(self) -> Bool { @page is :dashboard and @ride.outcome is none }
