// The notebook's table of where each needle came to rest, on each road and in each check.
import extra/term_ui as ui
import extra/tui { Run }
import ./engine
import ./gauges { Gauge }
import ./instruments
import ./ride { Ride }
import ./scenes
import ./style

pub fn show(ride: Ride) {
  var heading: List<Run> = [Run { text: "".pad_end(13) }]
  for scene in scenes.all_scenes() {
    heading.push(Run { text: "│", style: style.faint })
    heading.push(Run { text: scene.label().pad_start(7), style: style.of_scene(scene) })
  }

  ui.styled_text(heading, wraps: false)
  for gauge in Gauge.all { ui.styled_text(gauge_row(ride, gauge), wraps: false) }
}

fn gauge_row(ride: Ride, gauge: Gauge) -> List<Run> {
  var runs: List<Run> = [Run { text: " {gauge.title}".pad_end(13), style: style.of_gauge(gauge) }]
  for scene in scenes.all_scenes() {
    runs.push(Run { text: "│", style: style.faint })
    if ride.finding(scene) is some(needles) {
      gap = needles.on(gauge) - engine.healthy(scene).on(gauge)
      gap_style = if gap == 0 { style.faint } else { style.of_gauge(gauge) }
      runs.push(Run { text: "{needles.on(gauge)}".pad_start(3) })
      runs.push(Run { text: instruments.signed(gap).pad_start(4), style: gap_style })
    } else {
      runs.push(Run { text: "".pad_end(7) })
    }
  }

  runs
}
