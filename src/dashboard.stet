// The screen for the ride itself: the fuel money, the instruments and the checks on offer.
import extra/term_ui as ui
import extra/tui { Run }
import ./game { Game }
import ./instruments
import ./looking_back
import ./ride { Ride }
import ./scenery
import ./scenes { Check }
import ./shifts { Fare }
import ./style
import ./verdict

// With this many pesos or fewer, the player is warned.
const low_fuel = 2

table key_for(check: Check) -> Char {
  :headlights => 'l'
  :heater     => 'h'
  :idle       => 'i'
  :engine_off => 'e'
  :rev        => 'r'
}

table driver_says(check: Check) -> Str {
  :headlights => "“Headlights, in this sun? You're the mechanic.”"
  :heater     => "“The heater! In Havana! Wind down a window, at least.”"
  :idle       => "“I'll pull over for a minute and let her tick.”"
  :engine_off => "“Engine off, key on. Pray that she starts again.”"
  :rev        => "“Handbrake on, foot down. Cover your ears.”"
}

pub fn show(edit state: Game) {
  header(state)
  if state.ride.outcome is some(outcome) {
    verdict.show(state, outcome)
  } else {
    scenery.show(state.ride)
  }

  instruments.show(state.ride.samples(), state.moment(), state.marker)
  if state.ride.outcome is none {
    controls_during_ride(edit state)
  } else {
    controls_after_ride(edit state)
  }
}

fn header(state: Game) {
  // The bar has a cell for every two pesos.
  fuel = state.ride.fuel
  bar = "█".repeat(fuel / 2) + "▌".repeat(fuel % 2)
  fuel_style = if fuel <= low_fuel { style.bad } else { style.good }
  ui.row(() => {
    ui.label(
      " {state.shift.heading} {Int(state.fare) + 1}/{Fare.all.size}: {state.fare.passenger}",
      style: style.strong,
      width: :fill,
    )
    ui.label("Fuel ${fuel} {bar}", style: fuel_style, width: :fixed(26))
    ui.label(
      "Solved {state.score().solved}  Tips ${state.score().tips} ",
      align: :right,
      width: :fixed(20),
    )
  })
}

// The two rows under the instruments, and their keys.
fn controls_during_ride(edit state: Game) {
  if state.is_paused {
    words = looking_back.caption(state) else "“Take your time. It isn't burning anything.”"
    looking_back.offer(edit state, "Paused. {words}")
  } else {
    remark(state.ride)
  }

  offer_checks(edit state)
  offer_pause(edit state)
}

fn controls_after_ride(edit state: Game) {
  ui.label(" Dotted: what the engine really did. In brackets: the lie.", style: style.faint)
  looking_back.offer(edit state, looking_back.caption(state) else "")
  offer_next_fare(edit state)
}

fn offer_checks(edit state: Game) {
  check_menu(state.ride)
  for check in Check.all {
    if ui.is_pressed(:char(key_for(check))) {
      // The menu already shows a check as unavailable if it would be refused.
      state.ride.request(check) catch _ { continue }
      state.drive_on()
    }
  }
}

fn offer_pause(edit state: Game) {
  if ui.is_pressed(:char('p'), help: if state.is_paused { "drive on" } else { "pause" }) {
    if state.is_paused { state.drive_on() } else { state.pause() }
  }
}

fn offer_next_fare(edit state: Game) {
  help = if state.is_shift_over() { "new shift" } else { "next fare" }
  if ui.is_pressed(:char('f'), help: help) { state.take_next_fare() }
}

fn remark(ride: Ride) {
  if ride.check is some(running) {
    ui.label(" {driver_says(running)}")
  } else if ride.fuel <= low_fuel {
    ui.label(" “We're running on fumes. Tell me what's wrong with her, now!”", style: style.bad)
  } else {
    ui.label(
      " Dotted: a healthy taxi. In brackets: how far each needle is from it.",
      style: style.faint,
    )
  }
}

fn check_menu(ride: Ride) {
  var runs = List<Run>()
  for check in Check.all {
    is_offered = ride.refusal(check) is none
    runs.push(Run {
      text: " {key_for(check)} ",
      style: if is_offered { style.key } else { style.faint },
    })

    runs.push(Run {
      text: "{check.title} ${check.cost} ",
      style: if ride.check == check {
        style.chosen
      } else if is_offered {
        style.plain
      } else {
        style.faint
      },
    })
  }

  ui.styled_text(runs, wraps: false)
}
