// What the player is told when a ride is over.
import extra/term_ui as ui
import ./faults { Faults }
import ./gauges { Gauge }
import ./ride { Outcome, Ride }
import ./style

table donor(gauge: Gauge) -> Str {
  :temperature => "a Soviet tractor"
  :oil         => "a Polish Fiat"
  :charge      => "a 1948 Buick"
}

fn headline(outcome: Outcome, answer: Faults) -> Str {
  match outcome {
    :solved => "Both right! “¡Qué bárbaro! Keep what's left of the fuel money.”"
    :stranded => "Out of fuel. The passenger walks, and you push."
    :mistaken(named) if named.part == answer.part =>
      "Right part, but not what's wrong with the gauges."
    :mistaken(named) if named.bad_gauge == answer.bad_gauge => "Right gauge, wrong part."
    :mistaken(_) => "Both wrong. “Ay, mi madre. And you call yourself a mechanic?”"
  }
}

// Shows nothing while the ride goes on.
pub fn show(state: Ride) {
  outcome = state.outcome else return
  answer = state.answer() else panic("a ride that's over gives its answer")
  ui.label(
    " {headline(outcome, answer)}",
    style: if outcome is :solved { style.good } else { style.bad },
  )
  ui.label(" {answer.part.title}, and {answer.bad_gauge.description()}.", style: style.strong)
  ui.label(" That gauge was borrowed from {donor(answer.bad_gauge.gauge)}.", style: style.faint)
}
