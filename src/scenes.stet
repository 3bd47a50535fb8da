// What the taxi can be doing: driving one kind of road, or running a check for the mechanic.

pub table Road | label: Str {
  open         | "open"
  hill         | "hill"
  traffic      | "traffic"
}

pub table Check | label: Str {
  headlights    | "lights"
  heater        | "heater"
  idle          | "idle"
  engine_off    | "off"
  rev           | "rev"
}

pub type Scene = road(Road) | check(Check)

pub fn all_scenes() -> List<Scene> {
  Road.all.map(road => Scene.road(road)) + Check.all.map(check => Scene.check(check))
}

pub fn Scene.label(self) -> Str {
  match self {
    :road(road) => road.label
    :check(check) => check.label
  }
}
