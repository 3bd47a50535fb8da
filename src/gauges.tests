fn needle(gauge: Gauge, lie: Lie, truth: Int) -> Int {
  readings = Readings { temperature: truth, oil: truth, charge: truth }
  BadGauge { gauge, lie }.show(Truth.at_rest(readings)).on(gauge)
}

test needle {
  :temperature, :high, 80       => 95
  :temperature, :low, 80        => 65
  :temperature, :stiff, 110     => 100
  :temperature, :backwards, 110 => 70
  :oil, :high, 0                => 10
  :oil, :low, 46                => 36
  :oil, :stiff, 0               => 20
  :oil, :backwards, 0           => 80
  :charge, :high, -4            => 4
  :charge, :low, -4             => -12
  :charge, :stiff, -14          => -7
  :charge, :backwards, -14      => 14
}

test "a needle stops at its pins" {
  expect needle(:oil, :low, 4) == 0 and needle(:oil, :high, 72) == 80
}
