// The page that opens the game, and says how to play.
import extra/term_ui as ui
import ./style

const story =
  "You're a mechanic in Havana, riding along in a taxi made from parts of several cars. "
    + "One part is failing. One borrowed gauge lies, always in the same way. "
    + "Name both faults before the fare's fuel money runs out."

const steps: [(Str, Str); 4] = [
  (
    "Watch",
    "The taxi drives itself, for $1 a street. Each needle's trace runs beside a dotted one from a healthy taxi.",
  ),
  (
    "Compare",
    "Real heat moves two needles together, since hot oil is thin. A lie moves just one, and can fake a fault or hide one.",
  ),
  (
    "Check",
    "Two parts can look alike on the road. Ask the driver for a check that tells them apart. It costs just the price that's shown.",
  ),
  (
    "Name",
    "Your notebook has the readings and the signs of every fault. The taxi waits while you read it. You get one try, and keep the change.",
  ),
]

pub fn show() {
  ui.column(height: :fill, gap: 1, padding: (4, 1), () => {
    ui.label("OLD TAXI TEST DRIVE", style: style.key)
    ui.text(story)
    for (title, advice) in steps {
      ui.row(() => {
        ui.label(title, style: style.key, width: :fixed(10))
        ui.text(advice, width: :fill)
      })
    }
  })
}
