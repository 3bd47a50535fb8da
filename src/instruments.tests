import ./gauges { Readings }

fn sample(oil: Int, reference_oil: Int) -> Sample {
  needles = Readings { temperature: 90, oil, charge: 0 }
  Sample {
    scene: :road(:hill),
    tick: 0,
    needles,
    reference: Readings { ..needles, oil: reference_oil },
  }
}

fn oil_trace(samples: [Sample]) -> List<Text> {
  var frame = Frame.new((2, 2))
  draw_trace(edit frame, :oil, samples, none)
  frame.text().lines().map(line => "{line.trim_end()}")
}

test "a high needle is traced at the top, and a healthy taxi's line is dotted" {
  expect oil_trace(List.filled(4, sample(80, 0))) == ["⠉⠉", "⡀⡀"]
}

test "a trace that outgrows its chart keeps the latest samples" {
  samples = List.filled(50, sample(80, 0)) + List.filled(4, sample(0, 80))
  expect oil_trace(samples) == ["⠁⠁", "⣀⣀"]
}

test "a dial's needle leans with its reading, which is compared with a healthy taxi's" {
  var low = Frame.new((14, 5)), high = Frame.new((14, 5))
  draw_dial(edit low, :oil, sample(0, 10))
  draw_dial(edit high, :oil, sample(80, 70))
  expect low.text().contains("0 psi (-10)") and high.text().contains("80 psi (+10)")
  expect low.text().lines()[3].char_list()[3] == '⣀'
    and high.text().lines()[3].char_list()[9] == '⣀'
}
