// The taxi in its street. It's only a picture, and shows no sign of either fault.
import extra/term_ui as ui
import extra/tui { Frame, Style }
import ./ride { Ride }
import ./scenes { Road, Scene }
import ./style

const taxi_column = 20
const taxi_style = Style { color: :numbered(211), bold: true }

// Each row starts at its own column, so that the backdrop shows around the roof.
const taxi: [(Int, Str); 3] = [(4, "__TAXI__"), (1, `__/__|__|__\____`), (0, "<_(o)________(o)_)")]

// The rows of a backdrop are equally long, and repeat across the screen.
table backdrop(road: Road) -> [Str; 3] {
  :open    => [
    `  _\/_                v      _\/_       `,
    `  /||\      ~~~    v         /||\   ~~  `,
    `   ||   ~~      ~~~~    ~~    ||      ~~`,
  ]
  :hill    => [
    `                 _/\_   __..--''|       `,
    `     _/\_     __.|__|-''        |  _\/_ `,
    `__..-|__|--'''                  |___||__`,
  ]
  :traffic => [
    `                        .-----.         `,
    `   ___          __o     |_|_|_|\__      `,
    ` /o___o\      (_)(_)    |_o_____o_)     `,
  ]
}

table backdrop_style(road: Road) -> Style {
  :open    => Style { color: :numbered(37) }
  :hill    => Style { color: :numbered(107) }
  :traffic => Style { color: :numbered(138) }
}

// Columns for each tick.
table speed(scene: Scene) -> Int {
  :road(:open)                                         => 3
  :road(:hill) or :check(:headlights) or :check(:heater) => 2
  :road(:traffic)                                      => 1
  :check(:idle) or :check(:engine_off) or :check(:rev) => 0
}

// The exhaust flickers between two shapes.
table exhaust(scene: Scene) -> [Str; 2] {
  :check(:engine_off) => ["", ""]
  :check(:rev)        => ["@ O@o@Oo", "O@ @OoO@"]
  :check(:idle)       => [" .", ". "]
  else                => ["o . ", " o ."]
}

pub fn show(ride: Ride) {
  ui.canvas(height: :fixed(4), (edit frame) => draw(edit frame, ride))
}

fn draw_repeating(edit frame: Frame, row: Int, pattern: Str, distance: Int, look: Style) {
  frame.put(-(distance % pattern.size), row, pattern.repeat(frame.columns / pattern.size + 2), look)
}

fn draw(edit frame: Frame, ride: Ride) {
  road = ride.street.road
  distance = ride.samples().sum(sample => speed(sample.scene))
  for row, pattern in backdrop(road) {
    draw_repeating(edit frame, row, pattern, distance, backdrop_style(road))
  }

  draw_repeating(edit frame, 3, "======  ", distance, style.faint)
  frame.put(0, 3, " {ride.street.title} ", style.strong)

  for row, (indent, line) in taxi {
    frame.put(taxi_column + indent - 1, row, " {line} ", taxi_style)
  }

  smoke = exhaust(ride.scene())[ride.ticks % 2]
  frame.put(taxi_column - smoke.size - 1, 2, " {smoke}", style.plain)
  if ride.check == :headlights { frame.put(taxi_column + 18, 2, "<≡≡≡≡≡≡≡≡", style.key) }
  if ride.check == :heater { frame.put(taxi_column + 14, 0, " ¡Qué calor! ", style.bad) }
}
