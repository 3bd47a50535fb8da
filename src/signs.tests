import ./gauges { BadGauge, Readings, Truth }
import ./player { Player }
import ./reader { Reader }
import ./scenes { Scene }
import ./taxis { hot_taxi, twitching_taxi }

fn read_notebook(shift: Shift) -> Reader {
  var player = Player.riding(if shift is :master { twitching_taxi } else { hot_taxi })
  player.press("n")
  Reader.new(if shift is :master { player.both_pages() } else { player.screen })
}

fn true_kick(part: Part, scene: Scene) -> Int {
  resting = engine.settled(part, scene)
  engine.with_kick(resting, part, scene, 12).charge - resting.charge
}

fn true_gap(part: Part, scene: Scene) -> Readings {
  (actual, usual) = (engine.settled(part, scene), engine.healthy(scene))
  Readings {
    temperature: actual.temperature - usual.temperature,
    oil: actual.oil - usual.oil,
    charge: actual.charge - usual.charge,
  }
}

test "each part's sign is true of that part, on every road and in every check" {
  shift = each(Shift.all)
  signs = read_notebook(shift)
  part = each(shift.parts())
  scene = each(scenes.all_scenes())
  expect signs.may_cause(part, scene, true_gap(part, scene))
  expect signs.kick(part, scene) == true_kick(part, scene)
}

test "no part's sign is true of another part" {
  shift = each(Shift.all)
  signs = read_notebook(shift)
  part = each(shift.parts())
  described = shift.parts().filter(other => {
    scenes.all_scenes().all(scene => {
      signs.may_cause(part, scene, true_gap(other, scene))
        and signs.kick(part, scene) == true_kick(other, scene)
    })
  })

  expect described == [part]
}

test "each lie's sign is true of each gauge, from one end of its dial to the other" {
  shift = each(Shift.all)
  signs = read_notebook(shift)
  bad_gauge = BadGauge { gauge: each(Gauge.all), lie: each(shift.lies()) }
  gauge = bad_gauge.gauge
  for truth in gauge.low..=gauge.high {
    readings = Readings { temperature: truth, oil: truth, charge: truth }
    needle = bad_gauge.show(Truth.at_rest(readings)).on(gauge)
    expect signs.may_show(bad_gauge, truth, needle)
    kicked = bad_gauge.show(Truth { ..Truth.at_rest(readings), is_kick: true }).on(gauge)
    expect signs.may_show(bad_gauge, truth, kicked, is_kick: true)
  }

  // Mid-dial is where the dial's needle stands upright.
  expect gauge.middle() - gauge.low == gauge.high - gauge.middle()
}
