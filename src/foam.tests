import ./model { carried }
import ./samples { Trial, steep_wave, steepest_sea }

// The share of some scattered places that have any foam.
fn foam_cover(speed: Speed, options: Options = Options {}) -> F64 {
  surface = Sea.new([Wind { speed }], 1, options).at(0.0)
  places = List.filled_by(2500, i => vec2(F64(i % 50), F64(i / 50)) * 17.3)
  F64(places.count(place => surface.follow(place).foam > 0.0)) / 2500.0
}

test "a stronger wind makes more foam, but most of the sea stays clear" {
  expect foam_cover(0.0) == 0.0 and foam_cover(1.5) == 0.0
  expect 0.0 < foam_cover(5.0) < 0.01
  expect 0.02 < foam_cover(10.0) < 0.07
  expect 0.1 < foam_cover(25.0) < 0.22  // Real seas have about 22% at this speed.
}

test "a lower threshold makes more foam" {
  expect foam_cover(10.0, Options { foam_threshold: 0.1 }) > 2.0 * foam_cover(10.0)
}

test "less steepness doesn't mean less foam" {
  expect foam_cover(20.0, Options { steepness: 0.0 }) == foam_cover(20.0)
}

test "a steep wave foams at its crest, and a gentle one doesn't" {
  steep = steepest_sea([steep_wave(10.0, 0.0)]).at(0.0)
  gentle = sea_of([Wave { ..steep_wave(10.0, 0.0), amplitude: 0.2 }]).at(0.0)
  expect steep.above(vec2(0.0, 0.0)).foam == 1.0 and steep.above(vec2(5.0, 0.0)).foam == 0.0
  expect gentle.above(vec2(0.0, 0.0)).foam == 0.0
}

test "there's foam just where raised water falls fast" (trial: Trial) {
  sea = trial.sea()
  threshold = 0.26 / sea.significant_height().pow(0.25)
  for step in 0..20 {
    time = trial.time() + F64(step)
    heights = [-1e-3, 0.0, 1e-3].map(delay => carried(sea.waves, trial.place(), time + delay).y)
    fall = (2.0 * heights[1] - heights[0] - heights[2]) / 1e-6 / 9.81
    foam = sea.at(time).follow(trial.place()).foam
    expect 0.0 <= foam <= 1.0
    if heights[1] < -1e-9 or fall < threshold - 0.001 { expect foam == 0.0 }
    if heights[1] > 1e-9 and fall > threshold + 0.001 { expect foam > 0.0 }
  }
}

// The rule in NOTES.md, worked out from the waves alone.
fn plain_foam(waves: [Wave], threshold: F64, rest: Vec2<F64>, time: F64) -> F64 {
  sea_height = (8.0 * waves.sum(wave => wave.amplitude.powi(2))).sqrt()
  height = carried(waves, rest, time).y
  fall = waves.sum(wave => carried([wave], rest, time).y * tau / wave.wavelength)
  breaking = (fall * sea_height.pow(0.25) - threshold) / 0.12
  breaking.clamp(0.0, 1.0) * (4.0 * height / sea_height).clamp(0.0, 1.0)
}

test "foam is as thick as the plain formula says" (trial: Trial, percent: u8) {
  foam_threshold = F64(percent % 40) / 100.0
  sea = trial.sea_each_way(Options { foam_threshold })
  surface = sea.at(trial.time())
  for step in 0..30 {
    rest = trial.place() + vec2(7.1, 3.3) * F64(step)
    expected = plain_foam(sea.waves, foam_threshold, rest, trial.time())
    expect surface.follow(rest).foam.is_near(expected, 1e-7)
  }
}

test "foam thickens as a crest falls faster, and thins toward still water" {
  // This sea is 1 m high, and water that's h above still level falls at h times gravity.
  wave = Wave { ..steep_wave(tau, 0.0), amplitude: F64(0.125).sqrt() }
  (foam_threshold, height, foam) = each(
    (0.27, 0.26, 0.0),
    (0.27, 0.3, 0.25),
    (0.27, 0.33, 0.5),
    (0.2, 0.33, 1.0),
    (0.0, 0.2, 0.8),
    (0.0, 0.125, 0.5),
    (0.0, 0.06, 0.5 * 0.24),
  )

  surface = sea_of([wave], Options { foam_threshold }).at(0.0)
  expect surface.follow(vec2((height / wave.amplitude).acos(), 0.0)).foam.is_near(foam, 1e-9)
}
