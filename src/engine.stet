// What the engine really does. Nothing here knows that a gauge can lie.
import ./gauges { Readings }
import ./scenes { Scene }

// Where the engine settles when nothing is wrong with it.
pub table healthy(scene: Scene) -> Readings {
  :road(:open)        => Readings { temperature: 80, oil: 46, charge: 14 }
  :road(:hill)        => Readings { temperature: 98, oil: 54, charge: 18 }
  :road(:traffic)     => Readings { temperature: 90, oil: 30, charge: 6 }
  :check(:headlights) => Readings { temperature: 80, oil: 46, charge: 2 }
  :check(:heater)     => Readings { temperature: 74, oil: 50, charge: 10 }
  :check(:idle)       => Readings { temperature: 94, oil: 20, charge: 0 }
  :check(:engine_off) => Readings { temperature: 92, oil: 0, charge: -4 }
  :check(:rev)        => Readings { temperature: 100, oil: 62, charge: 20 }
}
