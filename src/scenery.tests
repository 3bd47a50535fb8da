import ./taxis { hot_taxi }

fn picture(ride: Ride) -> Text {
  var frame = Frame.new((80, 4))
  draw(edit frame, ride)
  frame.text()
}

// The part of the picture that's well ahead of the taxi.
fn view_ahead(ride: Ride) -> List<Text> {
  picture(ride).lines().map(line => "{line.pad_end(80)[50..]}")
}

test "the street goes by while the taxi drives, and stands still while it idles" {
  var ride = Ride.new(hot_taxi, 30, :neptuno)
  start = view_ahead(ride)
  ride.tick()
  moved = view_ahead(ride)
  ride.request(:idle)
  ride.tick()
  expect moved != start and view_ahead(ride) == moved
  expect picture(ride).contains("TAXI") and picture(ride).contains("Calle Neptuno")
}

test "a backdrop's rows stay in step" {
  rows = backdrop(each(Road.all))
  expect rows.all(row => row.is_ascii() and row.size == rows[0].size)
}
