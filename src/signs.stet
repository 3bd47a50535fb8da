// The notebook's words for how each fault gives itself away. They put the tables in engine.stet and
// gauges.stet into words. reader.tests says what each phrase means, and signs.tests holds the
// engine and the gauges to it.
import ./engine { Part }
import ./gauges { Gauge, Lie }
import ./shifts { Shift }

pub table on_road(part: Part) -> Str {
  :radiator or :water_pump   => "hot, oil low"
  :thermostat or :fan_clutch => "cold, oil high"
  :bearings or :oil_pump     => "oil -10"
  :dynamo or :fan_belt       => "charge -8"
  :regulator or :wire        => "-12 A in kicks"
}

pub table in_check(part: Part) -> Str {
  :radiator   => "The heater cures it. Revving doesn't."
  :water_pump => "Revving cures it. The heater doesn't."
  :thermostat => "Idling brings it back to normal."
  :fan_clutch => "It stays cold, even at idle."
  :bearings   => "Worse at idle. Revving cures it."
  :oil_pump   => "Fine at idle. Worse when revved."
  :dynamo     => "Worse with lights, but never runs hot."
  :fan_belt   => "Worse with lights. Hot with lights or revs."
  :regulator  => "Kicks too, except with the engine off."
  :wire       => "Kicks too, even with the engine off."
}

// Without the amounts, a cold engine and a low thermometer would pass, in every check, for a colder
// engine and a low oil gauge.
pub const heat_hints: [Str; 2] = [
  "Hot is +12 to +21 °C, and cold is -9 to -18 °C.",
  "Real heat thins the oil, by 2 psi for 3 °C. A lie moves just one needle.",
]

// Without this, a stopped engine would seem to break the signs. A chafed wire does move its charge.
pub table stopped_engine_hint(shift: Shift) -> Str {
  :ordinary => "With the engine off, it stays hot or cold, but no part moves oil or charge."
  :master   => "With the engine off, it stays hot or cold, but oil and charge rest as usual."
}

// Without this, worn bearings behind a low oil gauge would seem no worse at idle.
pub const pin_hint = "A needle stops at the end of its dial."

pub const kick_hint = "A street or check kicks at 3.25 s and 3.50 s. Parts 9 and 0 show only then."
pub const lag_hint = "A lag crosses streets and checks. It holds a fare's first reading for 1 s."
pub const new_fault_hint = "Every taxi has a new fault: part 9 or 0, lie w or g, or one of each."

pub fn of_lie(lie: Lie) -> Text {
  errors = Gauge.all.map(gauge => "{gauge.error} {gauge.unit}").join(", ")
  twitches = Gauge.all.map(gauge => "{gauge.twitch} {gauge.unit}").join(", ")
  match lie {
    :high | :low => "always by {errors}"
    :stiff => "half as far from mid-dial"
    :backwards => "mirrored about mid-dial"
    :twitches => "low in every kick, by {twitches}"
    :lags => "shows the truth of 1 s earlier"
  }
}
