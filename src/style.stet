// The colors that the screens share.
import extra/tui { Color, Style }
import ./gauges { Gauge }
import ./scenes { Scene }

pub const plain = Style {}
pub const faint = Style { dim: true }
pub const strong = Style { bold: true }
pub const key = Style { color: :yellow, bold: true }
pub const chosen = Style { reverse: true }
pub const good = Style { color: :green, bold: true }
pub const bad = Style { color: :red, bold: true }

table gauge_color(gauge: Gauge) -> Color {
  :temperature => :numbered(209)
  :oil         => :numbered(220)
  :charge      => :numbered(80)
}

pub fn of_gauge(gauge: Gauge) -> Style { Style { color: gauge_color(gauge), bold: true } }

pub fn of_scene(scene: Scene) -> Style {
  if scene is :check(_) { key } else { plain }
}
