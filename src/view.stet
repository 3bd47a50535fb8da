// What the screen shows, and what each key does.
import extra/term_ui as ui
import ./dashboard
import ./ride { Ride }

const tick_time = 250ms

pub fn show(edit state: Ride) {
  if ui.every("tick", tick_time) { state.tick() }

  dashboard.show(edit state)
  if ui.is_pressed(:char('q'), help: "quit") { ui.quit() }
  ui.key_help()
}
