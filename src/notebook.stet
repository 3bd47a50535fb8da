// The mechanic's notebook: lays out its pages, and takes the player's marks. The table at the top
// is drawn by findings.stet, and each fault's words are in signs.stet.
import extra/term_ui as ui
import extra/tui { Run }
import ./engine { Part }
import ./findings
import ./game { Game, Hunch }
import ./gauges { Gauge, Lie }
import ./keys
import ./ride { Outcome }
import ./shifts { Shift }
import ./signs
import ./style

fn part_key(part: Part) -> Char { "1234567890".char_list()[Int(part)] }

table gauge_key(gauge: Gauge) -> Char {
  :temperature => 't'
  :oil         => 'o'
  :charge      => 'c'
}

// None of these asks for a check on the dashboard, so one pressed on the wrong page costs nothing.
table lie_key(lie: Lie) -> Char {
  :high      => 'u'
  :low       => 'd'
  :stiff     => 's'
  :backwards => 'b'
  :twitches  => 'w'
  :lags      => 'g'
}

table ending(outcome: Outcome) -> Str {
  :stranded    => "Out of fuel"
  :solved      => "Solved"
  :mistaken(_) => "Wrong diagnosis"
}

pub fn show(edit state: Game) {
  ui.label(
    " Notebook: each needle's resting place, and its gap from a healthy taxi's",
    style: style.strong,
  )
  findings.show(state.ride)
  match state.shift {
    :ordinary => ordinary_page(state.hunch)
    :master => {
      master_page(state.hunch, state.is_notebook_turned)
      offer_other_page(edit state)
    }
  }

  if state.ride.outcome is some(outcome) {
    ui.label(" {ending(outcome)}: this fare is over. Press n for the verdict.", style: style.key)
  } else {
    take_diagnosis(edit state)
  }
}

fn ordinary_page(marks: Hunch) {
  part_list(:ordinary, marks.part)
  ui.row(() => {
    ui.column(width: :fixed(33), () => gauge_list(marks.gauge))
    ui.column(width: :fill, () => lie_list(:ordinary, marks.lie))
  })

  ui.spacer()
}

// The master's faults take two pages. Either takes every mark, so both list the marks so far.
fn master_page(marks: Hunch, is_turned: Bool) {
  if is_turned {
    gauge_list(marks.gauge)
    lie_list(:master, marks.lie)
    hint(signs.lag_hint)
  } else {
    part_list(:master, marks.part)
  }

  hint(signs.kick_hint)
  hint(signs.new_fault_hint)
  ui.spacer()
  titles = [marks.part?.title, marks.gauge?.title, marks.lie?.title]
  ui.label(" Marked: {titles.map(title => "{title else "?"}").join(" / ")}")
}

fn offer_other_page(edit state: Game) {
  other_page = if state.is_notebook_turned { "the parts" } else { "the lies" }
  if ui.is_pressed(:tab, help: other_page) {
    state.is_notebook_turned = not state.is_notebook_turned
  }
}

fn hint(text: Str) { ui.label("   {text}", style: style.faint) }

// The columns that a choice's pointer and key take, before its text.
const key_width = 3

// One line that the player can mark by its key.
fn choice(key: Char, text: Str, is_marked: Bool) {
  runs: List<Run> = [
    Run { text: if is_marked { "▸{key} " } else { " {key} " }, style: style.key },
    Run { text, style: if is_marked { style.chosen } else { style.plain } },
  ]

  ui.styled_text(runs, wraps: false)
}

// The widths of the parts' first two columns. The last column needs all of the rest of the screen,
// so the master's "Sticking regulator" gets its room from the road's.
data PartColumns { title: Size, road: Size }

table part_columns(shift: Shift) -> PartColumns {
  :ordinary => PartColumns { title: 18, road: 16 }
  :master   => PartColumns { title: 19, road: 15 }
}

fn part_list(shift: Shift, marked: Part?) {
  columns = part_columns(shift)

  // The question starts above the keys, and runs on over the titles.
  question = " Which part fails?".pad_end(key_width + columns.title)
  ui.label(question + "On the road".pad_end(columns.road) + "In a check", style: style.strong)
  for part in shift.parts() {
    title = part.title.pad_end(columns.title)
    on_road = signs.on_road(part).pad_end(columns.road)
    choice(part_key(part), title + on_road + signs.in_check(part), marked == part)
  }

  for text in signs.heat_hints { hint(text) }
  hint(signs.stopped_engine_hint(shift))
}

fn gauge_list(marked: Gauge?) {
  ui.label(" Which gauge lies?   Mid-dial", style: style.strong)
  for gauge in Gauge.all {
    text = "{gauge.title.pad_end(18)}{gauge.middle()} {gauge.unit}"
    choice(gauge_key(gauge), text, marked == gauge)
  }
}

fn lie_list(shift: Shift, marked: Lie?) {
  heading: List<Run> = [
    Run { text: " How?   ", style: style.strong },
    Run { text: signs.pin_hint, style: style.faint },
  ]

  ui.styled_text(heading, wraps: false)
  for lie in shift.lies() {
    choice(lie_key(lie), lie.title.pad_end(14) + signs.of_lie(lie), marked == lie)
  }
}

fn take_diagnosis(edit state: Game) {
  for part in state.shift.parts() {
    if ui.is_pressed(:char(part_key(part))) { state.hunch.part = part }
  }

  for gauge in Gauge.all {
    if ui.is_pressed(:char(gauge_key(gauge))) { state.hunch.gauge = gauge }
  }

  for lie in state.shift.lies() {
    if ui.is_pressed(:char(lie_key(lie))) { state.hunch.lie = lie }
  }

  if state.hunch.as_faults() is some(named) {
    ui.label(" {named.part.title}, and {named.bad_gauge.description()}?", style: style.key)
    if keys.is_enter_pressed(help: "say so (you get one try)") { state.diagnose() }
  } else {
    ui.label(" Mark a part, a gauge and its lie by their keys.", style: style.faint)
  }
}
