// The three instruments on the dashboard.

// Each dial has a pin at `low` and at `high`, which its needle can't pass.
pub table Gauge | title: Str    | unit: Str | low: Int | high: Int {
  temperature   | "Temperature" | "°C"      | 40       | 140
  oil           | "Oil"         | "psi"     | 0        | 80
  charge        | "Charge"      | "A"       | -30      | 30
}

// One value for each gauge, in that gauge's unit.
pub data Readings { temperature: Int, oil: Int, charge: Int }

pub fn Readings.on(self, gauge: Gauge) -> Int {
  match gauge {
    :temperature => @temperature
    :oil => @oil
    :charge => @charge
  }
}
