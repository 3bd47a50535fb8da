import ./taxis { hot_taxi }

fn picture(state: Ride) -> Text {
  var frame = Frame.new((80, 4))
  draw(edit frame, state)
  frame.text()
}

// The part of the picture that's well ahead of the taxi.
fn view_ahead(state: Ride) -> List<Text> {
  picture(state).lines().map(line => "{line.pad_end(80)[50..]}")
}

test "the street goes by while the taxi drives, and stands still while it idles" {
  var state = Ride.new(hot_taxi, 30, :neptuno)
  start = view_ahead(state)
  state.tick()
  moved = view_ahead(state)
  state.request(:idle)
  state.tick()
  expect moved != start and view_ahead(state) == moved
  expect picture(state).contains("TAXI") and picture(state).contains("Calle Neptuno")
}

test "a backdrop's rows stay in step" {
  rows = backdrop(each(Road.all))
  expect rows.all(row => row.is_ascii() and row.size == rows[0].size)
}
