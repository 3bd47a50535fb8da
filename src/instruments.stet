// The three dials, each beside the trace of its needle's history.
import math { pi }
import extra/term_ui as ui
import extra/tui { Frame }
import ./dots { Dots }
import ./gauges { Gauge }
import ./ride { Sample }
import ./style

const dial_columns = 14
const axis_columns = 5

// A dial's arc is half a circle, three rows high. These are in dots.
const dial_radius = 11
const needle_length = 9

// A difference with its sign, so that it can't be taken for a reading.
pub fn signed(difference: Int) -> Text {
  if difference > 0 { "+{difference}" } else { "{difference}" }
}

// The dials show `moment`. `marker` is its place among the samples, unless it's the present.
pub fn show(samples: [Sample], moment: Sample, marker: Size?) {
  ui.row(height: :fixed(1), () => {
    ui.label("", width: :fixed(dial_columns + axis_columns))
    ui.canvas((edit frame) => draw_scene_labels(edit frame, samples, marker))
  })

  for gauge in Gauge.all {
    ui.row(height: :fill, () => {
      ui.canvas(width: :fixed(dial_columns), (edit frame) => draw_dial(edit frame, gauge, moment))
      ui.canvas(width: :fixed(axis_columns), (edit frame) => draw_axis(edit frame, gauge))
      ui.canvas((edit frame) => draw_trace(edit frame, gauge, samples, marker))
    })
  }
}

// How many cells have scrolled off the left of a chart. It shows the latest samples, unless that
// would put the marker left of its middle. It scrolls by whole cells, or the traces would shimmer
// and slip against their labels.
fn hidden_columns(samples: [Sample], marker: Size?, columns: Size) -> Int {
  var hidden = samples.size.ceil_div(dots.per_column) - columns
  if marker is some(at) { hidden = min(hidden, at / dots.per_column - columns / 2) }
  max(hidden, 0)
}

// The samples that are in view, at one for each dot.
fn visible(samples: [Sample], marker: Size?, columns: Size) -> [Sample] {
  first = min(hidden_columns(samples, marker, columns) * dots.per_column, samples.size)
  samples[first..].first_items(columns * dots.per_column)
}

fn draw_scene_labels(edit frame: Frame, samples: [Sample], marker: Size?) {
  for x, sample in visible(samples, marker, frame.columns) {
    if sample.tick != 0 { continue }

    // The padding covers the end of the last label, if that scene was cut short.
    label = "╷{sample.scene.label()}".pad_end(10)
    frame.put(x / dots.per_column, 0, label, style.of_scene(sample.scene))
  }
}

fn draw_axis(edit frame: Frame, gauge: Gauge) {
  for row in 1..frame.rows - 1 { frame.put(0, row, "   │", style.faint) }
  frame.put(0, 0, "{gauge.high}┐".pad_start(4), style.faint)
  frame.put(0, frame.rows - 1, "{gauge.low}┘".pad_start(4), style.faint)
}

// How far along its dial a value is, from 0 to 1.
fn fraction(gauge: Gauge, value: Int) -> F64 {
  F64(value - gauge.low) / F64(gauge.high - gauge.low)
}

fn nearest_dot(position: F64) -> Int { position.round().to_int() else panic("a dot is finite") }

// The marker fills the half of a cell that its sample's dots are in.
fn draw_marker(edit frame: Frame, samples: [Sample], marker: Size) {
  column = marker / dots.per_column - hidden_columns(samples, marker, frame.columns)
  half = if marker % dots.per_column == 0 { "▌" } else { "▐" }
  for row in 0..frame.rows { frame.put(column, row, half, style.faint) }
}

fn draw_trace(edit frame: Frame, gauge: Gauge, samples: [Sample], marker: Size?) {
  // The marker goes under the traces, or it would hide the moment that it points to.
  if marker is some(at) { draw_marker(edit frame, samples, at) }

  bottom = F64(frame.rows * dots.per_row - 1)
  var needle = Dots.new(), reference = Dots.new(), previous_y: Int? = none
  for x, sample in visible(samples, marker, frame.columns) {
    y = nearest_dot(bottom * (1.0 - fraction(gauge, sample.needles.on(gauge))))
    needle.join(x, previous_y else y, y)
    previous_y = y

    if x % 2 == 0 {
      reference.add(x, nearest_dot(bottom * (1.0 - fraction(gauge, sample.reference.on(gauge)))))
    }
  }

  reference.draw(edit frame, style.faint)
  needle.draw(edit frame, style.of_gauge(gauge), behind: reference)
}

// Adds the dot that's `radius` from the needle's pivot, and `turn` of the way round the dial.
fn add_on_dial(edit shape: Dots, pivot_y: Int, turn: F64, radius: Int) {
  x = F64(dial_columns - 1) - F64(radius) * (pi * turn).cos()
  y = F64(pivot_y) - F64(radius) * (pi * turn).sin()
  shape.add(nearest_dot(x), nearest_dot(y))
}

// A dial takes five rows: its title, three for the arc, and its reading.
fn draw_dial(edit frame: Frame, gauge: Gauge, now: Sample) {
  top = (frame.rows - 5) / 2
  pivot_y = (top + 1) * dots.per_row + dial_radius
  reading = now.needles.on(gauge)

  var arc = Dots.new(), needle = Dots.new()
  for mark in 0..=16 {
    add_on_dial(edit arc, pivot_y, F64(mark) / 16.0, dial_radius)
  }

  for radius in 0..=needle_length {
    add_on_dial(edit needle, pivot_y, fraction(gauge, reading), radius)
  }

  arc.draw(edit frame, style.faint)
  needle.draw(edit frame, style.of_gauge(gauge), behind: arc)

  frame.put((dial_columns - gauge.title.size) / 2, top, gauge.title, style.of_gauge(gauge))
  frame.put(1, top + 4, "{reading} {gauge.unit}".pad_start(6), style.strong)
  frame.append(" ({signed(reading - now.reference.on(gauge))})", style.plain)
}
