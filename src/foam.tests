import ./model { Trial, carried, steep_wave }

// The share of some scattered places that have any foam.
fn foam_cover(speed: Speed, options: Options = Options {}) -> F64 {
  surface = Sea.new([Wind { speed }], 1, options).at(0.0)
  places = List.filled_by(2500, i => vec2(F64(i % 50), F64(i / 50)) * 17.3)
  F64(places.count(place => surface.follow(place).foam > 0.0)) / 2500.0
}

test "a stronger wind makes more foam, but most of the sea stays clear" {
  expect foam_cover(0.0) == 0.0 and foam_cover(1.5) == 0.0
  expect 0.0 < foam_cover(5.0) < 0.01
  expect 0.02 < foam_cover(10.0) < 0.07
  expect 0.1 < foam_cover(25.0) < 0.22  // Real seas have about 22% at this speed.
}

test "a lower threshold makes more foam" {
  expect foam_cover(10.0, Options { foam_threshold: 0.1 }) > 2.0 * foam_cover(10.0)
}

test "less steepness doesn't mean less foam" {
  expect foam_cover(20.0, Options { steepness: 0.0 }) == foam_cover(20.0)
}

test "a steep wave foams at its crest, and a gentle one doesn't" {
  steep = Sea.of_waves([steep_wave(10.0, 0.0)], Options {}).at(0.0)
  gentle = Sea.of_waves([Wave { ..steep_wave(10.0, 0.0), amplitude: 0.2 }], Options {}).at(0.0)
  expect steep.above(vec2(0.0, 0.0)).foam == 1.0 and steep.above(vec2(5.0, 0.0)).foam == 0.0
  expect gentle.above(vec2(0.0, 0.0)).foam == 0.0
}

test "there's foam just where raised water falls fast" (trial: Trial) {
  sea = trial.sea()
  threshold = 0.26 / sea.significant_height().pow(0.25)
  for step in 0..20 {
    time = trial.time() + F64(step)
    heights = [-1e-3, 0.0, 1e-3].map(delay => carried(sea.waves, trial.place(), time + delay).y)
    fall = (2.0 * heights[1] - heights[0] - heights[2]) / 1e-6 / 9.81
    foam = sea.at(time).follow(trial.place()).foam
    expect 0.0 <= foam <= 1.0
    if heights[1] < -1e-9 or fall < threshold - 0.001 { expect foam == 0.0 }
    if heights[1] > 1e-9 and fall > threshold + 0.001 { expect foam > 0.0 }
  }
}
