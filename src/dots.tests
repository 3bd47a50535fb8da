fn drawn(dots: Dots, behind: Dots = Dots.new()) -> Text {
  var frame = Frame.new((2, 1))
  dots.draw(edit frame, Style {}, behind)
  frame.text().trim()
}

test "dots land in the right corners of the right cells" {
  var dots = Dots.new()
  dots.add(0, 0)
  dots.add(3, 3)
  expect drawn(dots) == "⠁⢀"
}

test "a jump is filled in" {
  var dots = Dots.new()
  dots.join(0, 0, 0)
  dots.join(1, 0, 3)
  expect drawn(dots) == "⢱"
}

test "dots that are behind show through" {
  var front = Dots.new(), back = Dots.new()
  front.add(0, 0)
  back.add(0, 3)
  expect drawn(front, back) == "⡁"
}
