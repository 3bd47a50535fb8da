// The whole screen: which page is on it, the keys that move between pages, and the clock that
// drives the taxi. In place of a page, it can ask for a larger window, or ask before quitting.
import extra/term_ui as ui
import ./dashboard
import ./game { Game }
import ./help
import ./keys
import ./notebook
import ./ride { Ride }
import ./style

const tick_time = 250ms
const min_columns = 80
const min_rows = 24
const quit_question = "End the shift?"

pub fn show(edit state: Game) {
  // While it asks, no key and no tick changes anything but whether it's still asking.
  claim if old state.is_asking_to_quit { state.differs_only_in_asking(old state) }

  // No page can try the marks on a copy of the game: once they've been judged, the fare is over.
  claim if Ride.diagnose called { state.ride.outcome is not none }

  // Nor can it run a copy ahead, tick after tick, to see the verdict.
  claim Ride.tick.calls.size <= 1

  if state.is_asking_to_quit { ask_to_quit(edit state) } else { play(edit state) }
}

// This takes the page's place, so the taxi waits and no other key is heard.
fn ask_to_quit(edit state: Game) {
  if ui.is_pressed(:char('y'), help: "end it") { ui.quit() }
  if ui.is_pressed(:char('n'), help: "go back") or ui.is_pressed(:escape) {
    state.is_asking_to_quit = false
  }

  _ = ui.is_pressed(:char('z'), mods: :ctrl)  // If nothing took this key, it would suspend.

  ui.with_size((columns, rows) => {
    ui.text(quit_question, style: style.key)

    // In a tiny window, the list of keys would crowd the question out.
    if columns >= quit_question.size and rows > 1 {
      ui.spacer()
      ui.key_help()
    }
  })
}

fn play(edit state: Game) {
  ui.with_size((columns, rows) => {
    // The game waits, since a price or a gauge could be cut off.
    if columns < min_columns or rows < min_rows {
      ui.text("The taxi is waiting for a window of {min_columns} by {min_rows}.")
    } else {
      show_page(edit state)
    }

    if ui.is_pressed(:char('q'), help: "quit") {
      if state.is_in_shift() { state.is_asking_to_quit = true } else { ui.quit() }
    }

    ui.key_help()
  })
}

fn show_page(edit state: Game) {
  if state.is_driving() and ui.every("tick", tick_time) { state.ride.tick() }

  match state.page {
    :welcome | :help => {
      help.show()
      if keys.is_enter_pressed(help: "ride") or ui.is_pressed(:escape) { state.page = :dashboard }
      if state.page is :welcome { offer_master_shift(edit state) }
    }
    :dashboard => {
      dashboard.show(edit state)
      if state.is_shift_over() { offer_master_shift(edit state) }
      if ui.is_pressed(:char('n'), help: "notebook and diagnosis") { state.page = :notebook }
      if ui.is_pressed(:char('?'), help: "help") { state.page = :help }
    }
    :notebook => {
      notebook.show(edit state)
      if ui.is_pressed(:char('n'), help: "back to the gauges") or ui.is_pressed(:escape) {
        state.page = :dashboard
      }
    }
  }
}

fn offer_master_shift(edit state: Game) {
  if ui.is_pressed(:char('m'), help: "master's shift") { state.start_master_shift() }
}
