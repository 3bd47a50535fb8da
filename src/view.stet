// Which page is on the screen, and the keys that move between pages.
import extra/term_ui as ui
import ./dashboard
import ./game { Game }
import ./notebook

const tick_time = 250ms

pub fn show(edit state: Game) {
  if state.is_driving() and ui.every("tick", tick_time) { state.ride.tick() }

  match state.page {
    :dashboard => {
      dashboard.show(edit state)
      if ui.is_pressed(:char('n'), help: "notebook and diagnosis") { state.page = :notebook }
    }
    :notebook => {
      notebook.show(edit state)
      if ui.is_pressed(:char('n'), help: "back to the gauges") or ui.is_pressed(:escape) {
        state.page = :dashboard
      }
    }
  }

  if ui.is_pressed(:char('q'), help: "quit") { ui.quit() }
  ui.key_help()
}
