// What the screen shows, and what each key does.
import extra/term_ui as ui
import ./instruments
import ./ride { Ride }

const tick_time = 250ms

pub fn show(edit state: Ride) {
  if ui.every("tick", tick_time) { state.tick() }

  ui.label("{state.street.title}, with {state.fuel} pesos of fuel money")
  instruments.show(state)
  if ui.is_pressed(:char('q'), help: "quit") { ui.quit() }
  ui.key_help()
}
