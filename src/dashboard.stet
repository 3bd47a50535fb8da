// The screen for the ride itself: the fuel money, the instruments and the checks on offer.
import extra/term_ui as ui
import extra/tui { Run }
import ./instruments
import ./ride { Ride }
import ./scenes { Check }
import ./style
import ./verdict

table key_for(check: Check) -> Char {
  :headlights => 'l'
  :heater     => 'h'
  :idle       => 'i'
  :engine_off => 'e'
  :rev        => 'r'
}

table driver_says(check: Check) -> Str {
  :headlights => "“Headlights, in this sun? You're the mechanic.”"
  :heater     => "“The heater! In Havana! Wind down a window, at least.”"
  :idle       => "“I'll pull over for a minute and let her tick.”"
  :engine_off => "“Engine off, key on. Pray that she starts again.”"
  :rev        => "“Handbrake on, foot down. Cover your ears.”"
}

pub fn show(edit state: Ride) {
  ui.label("{state.street.title}, with {state.fuel} pesos of fuel money")
  verdict.show(state)
  instruments.show(state)
  if state.outcome is not none {
    return ui.label(
      " Dotted: what the engine really did. In brackets: the lie.",
      style: style.faint,
    )
  }

  remark(state)
  check_menu(state)

  for check in Check.all {
    // The menu already shows a check as unavailable if it would be refused.
    if ui.is_pressed(:char(key_for(check))) {
      state.request(check) catch _ {}
    }
  }
}

fn remark(state: Ride) {
  if state.check is some(running) {
    ui.label(" {driver_says(running)}")
  } else if state.fuel <= 2 {
    ui.label(" “We're running on fumes. Tell me what's wrong with her, now!”", style: style.bad)
  } else {
    ui.label(
      " Dotted: a healthy taxi. In brackets: how far each needle is from it.",
      style: style.faint,
    )
  }
}

fn check_menu(state: Ride) {
  var runs = List<Run>()
  for check in Check.all {
    is_offered = state.refusal(check) is none
    runs.push(Run {
      text: " {key_for(check)} ",
      style: if is_offered { style.key } else { style.faint },
    })

    runs.push(Run {
      text: "{check.title} ${check.cost} ",
      style: if state.check == check {
        style.chosen
      } else if is_offered {
        style.plain
      } else {
        style.faint
      },
    })
  }

  ui.styled_text(runs, wraps: false)
}
