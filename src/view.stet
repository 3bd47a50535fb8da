// What the screen shows, and what each key does.
import extra/term_ui as ui
import ./engine
import ./gauges { Gauge }
import ./scenes

pub fn show() {
  ui.panel("A healthy taxi", height: :fill, () => {
    for scene in scenes.all_scenes() {
      readings = engine.healthy(scene)
      values = Gauge.all.map(gauge => "{readings.on(gauge)} {gauge.unit}")
      ui.label("{scene.label()}: {values.join(", ")}")
    }
  })

  if ui.is_pressed(:char('q'), help: "quit") { ui.quit() }
  ui.key_help()
}
