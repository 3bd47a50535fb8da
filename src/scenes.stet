// What the taxi can be doing: driving one kind of road, or running a check for the mechanic.

pub table Road | label: Str {
  open         | "open"
  hill         | "hill"
  traffic      | "traffic"
}

// `cost` is in pesos of fuel money.
pub table Check | title: Str   | label: Str | cost: Size {
  headlights    | "Lights on"  | "lights"   | 3
  heater        | "Heater on"  | "heater"   | 3
  idle          | "Idle"       | "idle"     | 4
  engine_off    | "Engine off" | "off"      | 5
  rev           | "Rev it"     | "rev"      | 6
}

pub type Scene = road(Road) | check(Check)

pub fn all_scenes() -> List<Scene> {
  Road.all.map(road => Scene.road(road)) + Check.all.map(check => Scene.check(check))
}

pub fn Scene.label(self) -> Str {
  match self {
    :road(road) => road.label
    :check(check) => check.label
  }
}

pub const ticks_per_second = 4

// A stretch of road and a check each last this many ticks of the game's clock.
pub const ticks_per_scene = 20

// How many ticks of a scene have passed.
pub type Tick = Int where 0 <= it < ticks_per_scene

// Every street and check has a kick, in the ticks that end at 3.25 s and 3.50 s.
pub fn is_kick(tick: Tick) -> Bool { tick is 12..=13 }

// The taxi drives this circuit in order, so any three streets in a row have every kind of road.
pub table Street  | title: Str        | road: Road {
  malecon         | "El Malecón"      | :open
  la_rampa        | "La Rampa"        | :hill
  neptuno         | "Calle Neptuno"   | :traffic
  via_blanca      | "Vía Blanca"      | :open
  loma_de_chaple  | "Loma de Chaple"  | :hill
  diez_de_octubre | "Diez de Octubre" | :traffic
  quinta_avenida  | "Quinta Avenida"  | :open
  loma_del_angel  | "Loma del Ángel"  | :hill
  galiano         | "Galiano"         | :traffic
}

pub fn Street.next(self) -> Street { Street.all[(Int(self) + 1) % Street.all.size] }
