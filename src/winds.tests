fn raised_by(wind: Wind, count: WaveCount = 48, seed: Int = 1) -> List<Wave> {
  var rng = random.new(seed)
  wind.waves(count, 0.5, edit rng)
}

// The textbook figure for a fully grown sea is 0.21 * speed^2 / g.
test "the sea is as high as measured ones, with any seed and any number of waves" (seed: Int) {
  speed = each(5.0, 10.0, 20.0, 1000.0)
  waves = raised_by(Wind { speed }, each(1, 7, 200), seed)
  height = 4.0 * waves.sum(wave => wave.amplitude * wave.amplitude / 2.0).sqrt()
  expect (height / (0.21 * speed * speed / 9.81)).is_near(1.0, 0.01)
}

test "half the energy of a 10 m/s wind is in waves with a period over 6.3 s" {
  waves = raised_by(Wind { speed: 10.0 }, 2000)
  slow = waves.filter(wave => wave.period > 6.3).sum(wave => wave.amplitude.powi(2))
  expect (slow / waves.sum(wave => wave.amplitude.powi(2))).is_near(0.5, 0.02)
}

test "waves head downwind, within the spread" (wind: Wind, seed: Int) {
  downwind = vec2(wind.direction.cos_full_range(), wind.direction.sin_full_range())
  for wave in raised_by(wind, 8, seed) {
    expect wave.direction.length().is_near(1.0, 1e-12)
    expect wave.direction.dot(downwind) >= wind.spread.cos() - 1e-12
    expect wave.wavelength >= 0.5 - 1e-12
  }
}

test "waves fan out evenly to both sides of the wind" {
  waves = raised_by(Wind { speed: 10.0, spread: 1.0 }, 2000)
  expect 200 < waves.count(wave => wave.direction.y > F64(0.5).sin()) < 300
  expect 200 < waves.count(wave => wave.direction.y < -F64(0.5).sin()) < 300
}

test "a wave that would be too steep is lengthened to seven times its height" {
  sea = Sea.new([Wind { speed: 10.0 }], 83403, Options { waves_per_wind: 1 })
  [wave] = sea.waves else panic("it has 1 wave")
  expect wave.wavelength.is_near(10.521865, 5e-7) and wave.period.is_near(2.595983, 5e-7)
  expect wave.amplitude.is_near(0.751562, 5e-7) and wave.sway == wave.amplitude
  expect sea.significant_height().is_near(2.125738, 5e-7)
}

test "lengthening one wave leaves the other's length, and lets both sway further" {
  sea = Sea.new([Wind { speed: 20.0 }], 9, Options { waves_per_wind: 2 })
  [long, short] = sea.waves else panic("it has 2 waves")
  expect long.wavelength.is_near(467.241152, 5e-7)
  expect short.wavelength.is_near(2.584103, 5e-7) and short.period.is_near(1.286502, 5e-7)
  expect long.amplitude.is_near(3.000640, 5e-7) and short.amplitude.is_near(0.184579, 5e-7)
  expect long.sway == long.amplitude and short.sway == short.amplitude
}

test "a calm raises no waves" {
  expect raised_by(Wind { speed: each(0.0, 1e-200, 0.5) }).is_empty()
}

test "the lightest wind that raises waves is about 0.55 m/s" {
  expect Sea.new([Wind { speed: 0.54 }], 1).waves.is_empty()
  expect Sea.new([Wind { speed: 0.56 }], 1).waves.size == 48
}

expect natural_period(100.0).is_near(8.0, 0.01)
