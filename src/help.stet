// The page that opens the game, and says how to play.
import extra/term_ui as ui
import ./style

const story =
  "You're a mechanic in Havana, riding along in a taxi made from parts of several cars. "
    + "One part is failing. One borrowed gauge lies, always in the same way. "
    + "Name both faults before the fare's fuel money runs out."

const steps: [(Str, Str); 7] = [
  (
    "Watch",
    "The taxi drives itself, for $1 a street. Each needle's trace runs beside a dotted one from a healthy taxi.",
  ),
  (
    "Compare",
    "Real heat moves two needles together, since hot oil is thin. A lie moves just one, and can fake a fault or hide one.",
  ),
  (
    "Check",
    "Two parts can look alike on the road. Ask the driver for a check that tells them apart. It costs just the price that's shown.",
  ),
  (
    "Name",
    "Your notebook has the readings and the signs of every fault. The taxi waits while you read it. You get one try, and keep the change.",
  ),
  ("Lose", "A garage bill of up to $4 comes out of the next fare's fuel money."),
  (
    "Look back",
    "In a pause or after a verdict, ← and → move a marker along the traces by 0.25 s, and ↑ and ↓ by 5 s. The dials show that moment.",
  ),
  (
    "Master",
    "In a master's shift, every taxi has a fault that shows only in movement: a needle kicks at 3.25 s and 3.50 s, or runs a second late. Start one with m, as the game opens or at the fifth verdict.",
  ),
]

pub fn show() {
  ui.column(height: :fill, gap: 1, padding: (2, 1), () => {
    ui.label("OLD TAXI TEST DRIVE", style: style.key)
    ui.text(story)
    ui.column(() => {
      for (title, advice) in steps {
        ui.row(() => {
          ui.label(title, style: style.key, width: :fixed(10))
          ui.text(advice, width: :fill)
        })
      }
    })
  })
}
