// What the player is told when a ride is over.
import extra/term_ui as ui
import ./bills { Bill }
import ./faults { Faults }
import ./game { Game }
import ./gauges { Gauge }
import ./ride { Outcome }
import ./shifts { Fare }
import ./style

table donor(gauge: Gauge) -> Str {
  :temperature => "a Soviet tractor"
  :oil         => "a Polish Fiat"
  :charge      => "a 1948 Buick"
}

fn headline(outcome: Outcome, answer: Faults) -> Str {
  match outcome {
    :solved => "Both right! “¡Qué bárbaro! Keep what's left of the fuel money.”"
    :stranded => "Out of fuel. The passenger walks, and you push."
    :mistaken(named) if named.part == answer.part =>
      "Right part, but not what's wrong with the gauges."
    :mistaken(named) if named.bad_gauge == answer.bad_gauge => "Right gauge, wrong part."
    :mistaken(named) if named.bad_gauge.gauge == answer.bad_gauge.gauge =>
      "Right gauge, but wrong lie and wrong part."
    :mistaken(_) => "Both wrong. “Ay, mi madre. And you call yourself a mechanic?”"
  }
}

fn garage_line(bill: Bill) -> Text? {
  match bill {
    :no_bill => none
    :let_off(next_fuel) => "The garage lets you off. The next fare starts with ${next_fuel}."
    :due(amount, next_fuel) =>
      "The garage's bill is ${amount}. The next fare starts with ${next_fuel}."
  }
}

table reputation(solved: Int) -> Str {
  0     => "Have you thought of bicycles?"
  1..=2 => "You may hold the spanner."
  3..=4 => "The drivers know your name."
  else  => "The best ear in Havana."
}

// This takes four rows, as the scenery did, so that the traces stay where they were.
pub fn show(state: Game, outcome: Outcome) {
  answer = state.ride.answer() else panic("a ride that's over gives its answer")
  ui.label(
    " {headline(outcome, answer)}",
    style: if outcome is :solved { style.good } else { style.bad },
  )
  ui.label(" {answer.part.title}, and {answer.bad_gauge.description()}.", style: style.strong)
  ui.label(" That gauge was borrowed from {donor(answer.bad_gauge.gauge)}.", style: style.faint)
  if state.is_shift_over() {
    score = state.score()
    summary = "{score.solved} of {Fare.all.size}, and ${score.tips} in tips"
    ui.label(" Shift over: {summary}. {reputation(score.solved)}", style: style.key)
  } else if garage_line(state.bill()) is some(line) {
    ui.label(" {line}", style: style.key)
  } else {
    ui.label("")
  }
}
