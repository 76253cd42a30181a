import ./model { carried, is_close }
import ./samples { Trial, steep_wave }

test "one wave takes a point around a circle, forward at the crest" {
  sea = sea_of([Wave { ..steep_wave(10.0, 0.0), amplitude: 0.5 }])
  rest = vec2(0.0, 0.0)
  for (time, x, y) in [(0.0, 0.0, 0.5), (1.0, 0.5, 0.0), (2.0, 0.0, -0.5), (3.0, -0.5, 0.0)] {
    expect is_close(sea.at(time).follow(rest).position, vec3(x, y, 0.0), 1e-12)
  }
}

test "a point is where the plain formula puts it" (trial: Trial) {
  sea = trial.sea_each_way()
  position = sea.at(trial.time()).follow(trial.place()).position
  expect is_close(position, carried(sea.waves, trial.place(), trial.time()), 1e-9)
  expect position.y.abs() <= sea.max_height()
  expect (position.xz() - trial.place()).length() <= sea.max_sway()
}

test "a point's velocity is how fast it moves" (trial: Trial) {
  sea = trial.sea_each_way()
  before = carried(sea.waves, trial.place(), trial.time() - 1e-4)
  after = carried(sea.waves, trial.place(), trial.time() + 1e-4)
  expect is_close(
    sea.at(trial.time()).follow(trial.place()).velocity,
    (after - before) / 2e-4,
    1e-6,
  )
}

test "a normal is at right angles to the surface" (trial: Trial) {
  sea = trial.sea_each_way()
  normal = sea.at(trial.time()).follow(trial.place()).normal
  expect normal.length().is_near(1.0, 1e-12) and normal.y > 0.0
  for step in [vec2(1e-4, 0.0), vec2(0.0, 1e-4)] {
    ahead = carried(sea.waves, trial.place() + step, trial.time())
    behind = carried(sea.waves, trial.place() - step, trial.time())
    expect (normal.dot(ahead - behind) / 2e-4).is_near(0.0, 1e-6)
  }
}
