// The mechanic's notebook: what the needles have shown, how each fault gives itself away, and the
// diagnosis that the player marks.
import extra/term_ui as ui
import extra/tui { Run }
import ./engine { Part }
import ./game { Game, Hunch }
import ./gauges { Gauge, Lie }
import ./instruments
import ./keys
import ./ride { Outcome, Ride }
import ./scenes
import ./shifts { Shift }
import ./style

fn part_key(part: Part) -> Char { "1234567890".char_list()[Int(part)] }

table gauge_key(gauge: Gauge) -> Char {
  :temperature => 't'
  :oil         => 'o'
  :charge      => 'c'
}

// None of these asks for a check on the dashboard, so one pressed on the wrong page costs nothing.
table lie_key(lie: Lie) -> Char {
  :high      => 'u'
  :low       => 'd'
  :stiff     => 's'
  :backwards => 'b'
  :twitches  => 'w'
  :lags      => 'g'
}

// These put the tables in engine.stet into words. reader.tests says what each phrase means, and the
// tests hold the engine to it.
table road_sign(part: Part) -> Str {
  :radiator or :water_pump   => "hot, oil low"
  :thermostat or :fan_clutch => "cold, oil high"
  :bearings or :oil_pump     => "oil -10"
  :dynamo or :fan_belt       => "charge -8"
  :regulator or :wire        => "-12 A in kicks"
}

table check_sign(part: Part) -> Str {
  :radiator   => "The heater cures it. Revving doesn't."
  :water_pump => "Revving cures it. The heater doesn't."
  :thermostat => "Idling brings it back to normal."
  :fan_clutch => "It stays cold, even at idle."
  :bearings   => "Worse at idle. Revving cures it."
  :oil_pump   => "Fine at idle. Worse when revved."
  :dynamo     => "Worse with lights, but never runs hot."
  :fan_belt   => "Worse with lights. Hot with lights or revs."
  :regulator  => "Kicks too, except with the engine off."
  :wire       => "Kicks too, even with the engine off."
}

// Without the amounts, a cold engine and a low thermometer would pass, in every check, for a colder
// engine and a low oil gauge.
const heat_hints: [Str; 2] = [
  "Hot is +12 to +21 °C, and cold is -9 to -18 °C.",
  "Real heat thins the oil, by 2 psi for 3 °C. A lie moves just one needle.",
]

// Without this, a stopped engine would seem to break the signs. A chafed wire does move its charge.
table stopped_engine_hint(shift: Shift) -> Str {
  :ordinary => "With the engine off, it stays hot or cold, but no part moves oil or charge."
  :master   => "With the engine off, it stays hot or cold, but oil and charge rest as usual."
}

const kick_hint = "A street or check kicks at 3.25 s and 3.50 s. Parts 9 and 0 show only then."
const lag_hint = "A lag crosses streets and checks. It holds a fare's first reading for 1 s."
const new_fault_hint = "Every taxi has a new fault: part 9 or 0, lie w or g, or one of each."

fn lie_sign(lie: Lie) -> Text {
  errors = Gauge.all.map(gauge => "{gauge.error} {gauge.unit}").join(", ")
  twitches = Gauge.all.map(gauge => "{gauge.twitch} {gauge.unit}").join(", ")
  match lie {
    :high | :low => "always by {errors}"
    :stiff => "half as far from mid-dial"
    :backwards => "mirrored about mid-dial"
    :twitches => "low in every kick, by {twitches}"
    :lags => "shows the truth of 1 s earlier"
  }
}

table ending(outcome: Outcome) -> Str {
  :stranded    => "Out of fuel"
  :solved      => "Solved"
  :mistaken(_) => "Wrong diagnosis"
}

pub fn show(edit state: Game) {
  ui.label(
    " Notebook: each needle's resting place, and its gap from a healthy taxi's",
    style: style.strong,
  )
  findings(state.ride)
  match state.shift {
    :ordinary => ordinary_signs(state.hunch)
    :master => master_signs(edit state)
  }

  if state.ride.outcome is some(outcome) {
    ui.label(" {ending(outcome)}: this fare is over. Press n for the verdict.", style: style.key)
  } else {
    take_diagnosis(edit state)
  }
}

fn ordinary_signs(marks: Hunch) {
  part_list(:ordinary, marks.part)
  ui.row(() => {
    ui.column(width: :fixed(33), () => gauge_list(marks.gauge))
    ui.column(width: :fill, () => lie_list(:ordinary, marks.lie))
  })

  ui.spacer()
}

// These take two pages. Either takes every mark, so both list the marks so far.
fn master_signs(edit state: Game) {
  marks = state.hunch
  if state.is_notebook_turned {
    gauge_list(marks.gauge)
    lie_list(:master, marks.lie)
    hint(lag_hint)
  } else {
    part_list(:master, marks.part)
  }

  hint(kick_hint)
  hint(new_fault_hint)
  ui.spacer()
  titles = [marks.part?.title, marks.gauge?.title, marks.lie?.title]
  ui.label(" Marked: {titles.map(title => "{title else "?"}").join(" / ")}")

  other_page = if state.is_notebook_turned { "the parts" } else { "the lies" }
  if ui.is_pressed(:tab, help: other_page) {
    state.is_notebook_turned = not state.is_notebook_turned
  }
}

fn hint(text: Str) { ui.label("   {text}", style: style.faint) }

fn findings(ride: Ride) {
  var heading: List<Run> = [Run { text: "".pad_end(13) }]
  for scene in scenes.all_scenes() {
    heading.push(Run { text: "│", style: style.faint })
    heading.push(Run { text: scene.label().pad_start(7), style: style.of_scene(scene) })
  }

  ui.styled_text(heading, wraps: false)
  for gauge in Gauge.all { ui.styled_text(findings_row(ride, gauge), wraps: false) }
}

fn findings_row(ride: Ride, gauge: Gauge) -> List<Run> {
  var runs: List<Run> = [Run { text: " {gauge.title}".pad_end(13), style: style.of_gauge(gauge) }]
  for scene in scenes.all_scenes() {
    runs.push(Run { text: "│", style: style.faint })
    if ride.finding(scene) is some(needles) {
      gap = needles.on(gauge) - engine.healthy(scene).on(gauge)
      gap_style = if gap == 0 { style.faint } else { style.of_gauge(gauge) }
      runs.push(Run { text: "{needles.on(gauge)}".pad_start(3) })
      runs.push(Run { text: instruments.signed(gap).pad_start(4), style: gap_style })
    } else {
      runs.push(Run { text: "".pad_end(7) })
    }
  }

  runs
}

// One line that the player can mark by its key.
fn choice(key: Char, text: Str, is_marked: Bool) {
  runs: List<Run> = [
    Run { text: if is_marked { "▸{key} " } else { " {key} " }, style: style.key },
    Run { text, style: if is_marked { style.chosen } else { style.plain } },
  ]

  ui.styled_text(runs, wraps: false)
}

fn part_list(shift: Shift, marked: Part?) {
  // The longest row fills the screen, so "Sticking regulator" takes its space from the next column.
  title_width = if shift is :master { 19 } else { 18 }
  road_width = 34 - title_width
  heading = " Which part fails?".pad_end(3 + title_width) + "On the road".pad_end(road_width)
  ui.label(heading + "In a check", style: style.strong)
  for part in shift.parts() {
    text = part.title.pad_end(title_width) + road_sign(part).pad_end(road_width) + check_sign(part)
    choice(part_key(part), text, marked == part)
  }

  for text in heat_hints { hint(text) }
  hint(stopped_engine_hint(shift))
}

fn gauge_list(marked: Gauge?) {
  ui.label(" Which gauge lies?   Mid-dial", style: style.strong)
  for gauge in Gauge.all {
    text = "{gauge.title.pad_end(18)}{gauge.middle()} {gauge.unit}"
    choice(gauge_key(gauge), text, marked == gauge)
  }
}

fn lie_list(shift: Shift, marked: Lie?) {
  // Without the hint, worn bearings behind a low oil gauge would seem no worse at idle.
  heading: List<Run> = [
    Run { text: " How?   ", style: style.strong },
    Run { text: "A needle stops at the end of its dial.", style: style.faint },
  ]

  ui.styled_text(heading, wraps: false)
  for lie in shift.lies() {
    choice(lie_key(lie), lie.title.pad_end(14) + lie_sign(lie), marked == lie)
  }
}

fn take_diagnosis(edit state: Game) {
  for part in state.shift.parts() {
    if ui.is_pressed(:char(part_key(part))) { state.hunch.part = part }
  }

  for gauge in Gauge.all {
    if ui.is_pressed(:char(gauge_key(gauge))) { state.hunch.gauge = gauge }
  }

  for lie in state.shift.lies() {
    if ui.is_pressed(:char(lie_key(lie))) { state.hunch.lie = lie }
  }

  if state.hunch.as_faults() is some(named) {
    ui.label(" {named.part.title}, and {named.bad_gauge.description()}?", style: style.key)
    if keys.is_enter_pressed(help: "say so (you get one try)") { state.diagnose() }
  } else {
    ui.label(" Mark a part, a gauge and its lie by their keys.", style: style.faint)
  }
}
