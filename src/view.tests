import ./faults

test "the taxi drives itself" {
  var session = ui.Session.new((80, 24)), state = Ride.new(faults.all_pairs()[0], 30, :malecon)
  var screen = ""
  for _ in 0..=20 {
    screen =
      session.render((edit provider) => with ui.View = edit provider { show(edit state) }).text()
    session.advance(tick_time)
  }

  expect screen.contains("La Rampa, with 29 pesos") and screen.contains("107 °C (+27)")
}
