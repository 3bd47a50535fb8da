// Which page is on the screen, and the keys that move between pages.
import extra/term_ui as ui
import ./dashboard
import ./game { Game }
import ./help
import ./notebook

const tick_time = 250ms
const min_columns = 80
const min_rows = 24

pub fn show(edit state: Game) {
  ui.with_size((columns, rows) => {
    // The game waits, since a price or a gauge could be cut off.
    if columns < min_columns or rows < min_rows {
      ui.text("The taxi is waiting for a window of {min_columns} by {min_rows}.")
    } else {
      show_page(edit state)
    }

    if ui.is_pressed(:char('q'), help: "quit") { ui.quit() }
    ui.key_help()
  })
}

fn show_page(edit state: Game) {
  if state.is_driving() and ui.every("tick", tick_time) { state.ride.tick() }

  match state.page {
    :help => {
      help.show()
      if ui.is_pressed(:enter, help: "ride") or ui.is_pressed(:escape) { state.page = :dashboard }
    }
    :dashboard => {
      dashboard.show(edit state)
      if ui.is_pressed(:char('n'), help: "notebook and diagnosis") { state.page = :notebook }
      if ui.is_pressed(:char('?'), help: "help") { state.page = :help }
    }
    :notebook => {
      notebook.show(edit state)
      if ui.is_pressed(:char('n'), help: "back to the gauges") or ui.is_pressed(:escape) {
        state.page = :dashboard
      }
    }
  }
}
