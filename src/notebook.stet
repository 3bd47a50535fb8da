// The mechanic's notebook: what the needles have shown, and how each fault gives itself away.
import extra/term_ui as ui
import extra/tui { Run }
import ./engine { Part }
import ./game { Game }
import ./gauges { Gauge, Lie }
import ./instruments
import ./ride { Ride }
import ./scenes
import ./style

// These put the tables in engine.stet into words, so change the two together.
table road_sign(part: Part) -> Str {
  :radiator or :water_pump   => "hot, oil low"
  :thermostat or :fan_clutch => "cold, oil high"
  :bearings or :oil_pump     => "oil -10"
  :dynamo or :fan_belt       => "charge -8"
}

table check_sign(part: Part) -> Str {
  :radiator   => "The heater cures it. Revving doesn't."
  :water_pump => "Revving cures it. The heater doesn't."
  :thermostat => "Idling brings it back to normal."
  :fan_clutch => "It stays cold, even at idle."
  :bearings   => "Worse at idle. Revving cures it."
  :oil_pump   => "Fine at idle. Worse when revved."
  :dynamo     => "Worse with lights, but never runs hot."
  :fan_belt   => "Worse with lights. Hot with lights or revs."
}

fn lie_sign(lie: Lie) -> Text {
  errors = Gauge.all.map(gauge => "{gauge.error} {gauge.unit}").join(", ")
  match lie {
    :high | :low => "always by {errors}"
    :stiff => "half as far from mid-dial"
    :backwards => "mirrored about mid-dial"
  }
}

pub fn show(state: Game) {
  ui.label(
    " Notebook: each needle's resting place, and its gap from a healthy taxi's",
    style: style.strong,
  )
  findings(state.ride)
  ui.label("")
  part_list()
  ui.label("")
  gauge_list()
  ui.spacer()
}

fn findings(ride: Ride) {
  var heading: List<Run> = [Run { text: "".pad_end(13) }]
  for scene in scenes.all_scenes() {
    heading.push(Run { text: "│", style: style.faint })
    heading.push(Run { text: scene.label().pad_start(7), style: style.of_scene(scene) })
  }

  ui.styled_text(heading, wraps: false)
  for gauge in Gauge.all { ui.styled_text(findings_row(ride, gauge), wraps: false) }
}

fn findings_row(ride: Ride, gauge: Gauge) -> List<Run> {
  var runs: List<Run> = [Run { text: " {gauge.title}".pad_end(13), style: style.of_gauge(gauge) }]
  for scene in scenes.all_scenes() {
    runs.push(Run { text: "│", style: style.faint })
    if ride.finding(scene) is some(needles) {
      gap = needles.on(gauge) - engine.healthy(scene).on(gauge)
      gap_style = if gap == 0 { style.faint } else { style.of_gauge(gauge) }
      runs.push(Run { text: "{needles.on(gauge)}".pad_start(3) })
      runs.push(Run { text: instruments.signed(gap).pad_start(4), style: gap_style })
    } else {
      runs.push(Run { text: "".pad_end(7) })
    }
  }

  runs
}

fn part_list() {
  ui.label(" Which part fails?   On the road     In a check", style: style.strong)
  for part in Part.all {
    ui.label("   {part.title.pad_end(18)}{road_sign(part).pad_end(16)}{check_sign(part)}")
  }

  ui.label(
    "   Real heat thins the oil, by 2 psi for 3 °C. A lie moves just one needle.",
    style: style.faint,
  )
}

fn gauge_list() {
  ui.row(() => {
    ui.column(width: :fixed(35), () => {
      ui.label(" Which gauge lies?   Mid-dial", style: style.strong)
      for gauge in Gauge.all {
        ui.label("   {gauge.title.pad_end(18)}{gauge.middle()} {gauge.unit}")
      }
    })

    ui.column(width: :fill, () => {
      ui.label(" How?", style: style.strong)
      for lie in Lie.all { ui.label("   {lie.title.pad_end(13)}{lie_sign(lie)}") }
    })
  })
}
