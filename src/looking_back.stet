// The keys that move a marker along the traces, and the line that says where it is.
import extra/term_ui as ui
import extra/tui { Run }
import ./game { Game }
import ./scenes { ticks_per_second }
import ./style

const long_step = 5 * ticks_per_second

// Names the marker's moment, if there's a marker. A tick is named by the time at which it ends.
pub fn caption(state: Game) -> Text? {
  if state.marker is none { return none }

  moment = state.moment()
  seconds = F64(moment.tick + 1) / F64(ticks_per_second)
  "Looking back: {moment.scene.label()}, {seconds.to_fixed(2)} s"
}

// One row, with `words` and then the arrows, for which the list of keys has no room.
pub fn offer(edit state: Game, words: Str) {
  keys = if state.marker is none {
    key_hint("←→↑↓", "look back")
  } else {
    key_hint("←→", "0.25 s") + key_hint("↑↓", "5 s")
  }

  ui.row(() => {
    ui.label(" {words}", style: style.key, width: :fill)
    ui.styled_text(keys, wraps: false)
  })

  if ui.is_pressed(:left) { state.move_marker(-1) }
  if ui.is_pressed(:right) { state.move_marker(1) }
  if ui.is_pressed(:up) { state.move_marker(-long_step) }
  if ui.is_pressed(:down) { state.move_marker(long_step) }
}

fn key_hint(keys: Str, meaning: Str) -> List<Run> {
  [Run { text: " {keys} ", style: style.key }, Run { text: "{meaning} ", style: style.faint }]
}
