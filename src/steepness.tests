fn total_squeeze(sea: Sea) -> F64 { sea.waves.sum(wave => tau * wave.sway / wave.wavelength) }

test "a gentle sea moves its points in circles" {
  sea = Sea.new([Wind { speed: 3.0 }], 1, Options { waves_per_wind: 16 })
  expect sea.waves.size == 16 and sea.waves.all(wave => wave.sway == wave.amplitude)
}

test "a sea gets the steepness that was asked for, when that's safe" {
  sea = Sea.new([Wind { speed: 10.0 }], 1, Options { steepness: 0.25 })
  expect sea.waves.all(wave => wave.sway == 0.25 * wave.amplitude)
}

test "a storm loses just enough steepness, and none of its height" (seed: Int) {
  winds = [Wind { speed: 30.0 }, Wind { speed: 25.0, direction: 2.0 }]
  sea = Sea.new(winds, seed)
  upright = Sea.new(winds, seed, Options { steepness: 0.0 })
  expect total_squeeze(sea).is_near(0.9, 1e-12)
  expect sea.waves.map(wave => wave.amplitude) == upright.waves.map(wave => wave.amplitude)
}

test "no winds can fold the surface" (winds: List<Wind>, seed: Int, shortest: Length) {
  options = Options { waves_per_wind: each(1, 40), shortest_wavelength: shortest }
  expect total_squeeze(Sea.new(winds, seed, options)) <= 0.9 + 1e-12
}
