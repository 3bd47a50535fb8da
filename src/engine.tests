import ./gauges { Gauge }
import ./scenes { Road }

// How far a failing part moves the temperature, the oil and the charge.
fn symptom(part: Part, scene: Scene) -> (Int, Int, Int) {
  actual = settled(part, scene)
  usual = healthy(scene)
  (actual.temperature - usual.temperature, actual.oil - usual.oil, actual.charge - usual.charge)
}

test symptom {
  :radiator, :road(:hill)        => (21, -14, 0)
  :radiator, :check(:heater)     => (0, 0, 0)
  :radiator, :check(:rev)        => (15, -10, 0)
  :water_pump, :check(:heater)   => (15, -10, 0)
  :water_pump, :check(:rev)      => (0, 0, 0)
  :thermostat, :road(:open)      => (-18, 12, 0)
  :thermostat, :check(:idle)     => (0, 0, 0)
  :fan_clutch, :check(:idle)     => (-15, 10, 0)
  :bearings, :road(:traffic)     => (0, -10, 0)
  :bearings, :check(:idle)       => (0, -16, 0)
  :bearings, :check(:rev)        => (0, 0, 0)
  :oil_pump, :check(:idle)       => (0, 0, 0)
  :oil_pump, :check(:rev)        => (0, -24, 0)
  :dynamo, :road(:open)          => (0, 0, -8)
  :dynamo, :check(:headlights)   => (0, 0, -16)
  :dynamo, :check(:rev)          => (0, 0, -8)
  :fan_belt, :check(:headlights) => (15, -10, -16)
  :fan_belt, :check(:rev)        => (15, -10, -8)
}

test "a subtle part rests where a healthy taxi does" {
  expect symptom(each(Part.regulator, :wire), each(scenes.all_scenes())) == (0, 0, 0)
}

test "every other part shows on every road, just as one other part does" {
  part = each(Part.all.filter(part => not part.is_subtle))
  expect Road.all.all(road => settled(part, :road(road)) != healthy(:road(road)))
  alike = Part.all.count(other => {
    Road.all.all(road => settled(other, :road(road)) == settled(part, :road(road)))
  })

  expect alike == 2
}

test "a stopped engine has no oil pressure, and draws the same current, whatever is failing" {
  stopped = settled(each(Part.all), :check(:engine_off))
  expect stopped.oil == 0 and stopped.charge == -4
}

test "the engine always settles within the dials" {
  gauge = each(Gauge.all)
  expect gauge.low <= settled(each(Part.all), each(scenes.all_scenes())).on(gauge) <= gauge.high
}
