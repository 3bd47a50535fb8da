test "the screen lists a healthy taxi's readings" {
  var session = ui.Session.new((80, 24))
  frame = session.render((edit provider) => with ui.View = edit provider { show() })
  expect frame.text().contains("hill: 98 °C, 54 psi, 18 A")
}
