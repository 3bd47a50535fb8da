// The faults that show only in movement, as the dials and the notebook show them.
import ./engine { Part }
import ./faults { Faults }
import ./gauges { BadGauge, Gauge, Lie }
import ./player { Player }
import ./ride { Ride }

// A player at the start of an open street.
fn riding(part: Part, gauge: Gauge, lie: Lie, fuel: Size = 30) -> Player {
  Player.new(Ride.new(Faults { part, bad_gauge: BadGauge { gauge, lie } }, fuel, :malecon))
}

// Asks for a check, and returns what one dial read at each of its moments, such as "3.25".
fn Player.watch(edit self, check_key: Str, gauge: Gauge) -> Map<Text, Text> {
  @press(check_key)
  var seen = Map<Text, Text>()
  for quarters in 1..=20 {
    @tick()
    seen[(F64(quarters) / 4.0).to_fixed(2)] = @dials()[Int(gauge)]
  }

  seen
}

// The three cells of a column in the notebook.
fn Player.noted(edit self, label: Str) -> List<Text> {
  @press("n")
  rows = @screen.lines()[1..5].map(line => {
    line.split_text("│").map(cell => cell.words().list().join(" "))
  })

  @press("n")
  column = rows[0].find(label) else panic("no column for {label}")
  rows[1..].map(row => row[column])
}

test "a regulator kicks the charge at idle, and a wire does with the engine off too" {
  (part, when_off) = each((Part.regulator, "-4 A (0)"), (Part.wire, "-16 A (-12)"))
  var player = riding(part, :temperature, :high)
  idle = player.watch("i", :charge)
  expect idle["3.00"] == "0 A (0)" and idle["3.75"] == "0 A (0)"
  expect idle["3.25"] == "-12 A (-12)" and idle["3.50"] == "-12 A (-12)"
  expect player.noted("idle") == ["109 +15", "20 0", "0 0"]

  off = player.watch("e", :charge)
  expect off["3.00"] == "-4 A (0)" and off["3.75"] == "-4 A (0)"
  expect off["3.25"] == when_off and off["3.50"] == when_off
}

test "a lie acts on the kick too" {
  (lie, shown) = each((Lie.backwards, "12 A (+12)"), (Lie.stiff, "-6 A (-6)"))
  var player = riding(:wire, :charge, lie)
  expect player.watch("i", :charge)["3.25"] == shown
}
