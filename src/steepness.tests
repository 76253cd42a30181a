import ./samples { steep_wave }

fn squeeze_of(sea: Sea) -> F64 { sea.waves.sum(wave => tau * wave.sway / wave.wavelength) }

test "a gentle sea moves its points in circles" {
  sea = Sea.new([Wind { speed: 3.0 }], 1, Options { waves_per_wind: 16 })
  expect sea.waves.size == 16 and sea.waves.all(wave => wave.sway == wave.amplitude)
}

test "a sea gets the steepness that was asked for, when that's safe" {
  sea = Sea.new([Wind { speed: 10.0 }], 1, Options { steepness: 0.25 })
  expect sea.waves.all(wave => wave.sway == 0.25 * wave.amplitude)
}

test "a storm loses just enough steepness, and none of its height" (seed: Int) {
  winds = [Wind { speed: 30.0 }, Wind { speed: 25.0, direction: 2.0 }]
  sea = Sea.new(winds, seed)
  upright = Sea.new(winds, seed, Options { steepness: 0.0 })
  expect squeeze_of(sea).is_near(0.9, 1e-12)
  expect sea.waves.map(wave => wave.amplitude) == upright.waves.map(wave => wave.amplitude)
}

test "no winds can fold the surface" (winds: List<Wind>, seed: Int, shortest: Length) {
  options = Options { waves_per_wind: each(1, 40), shortest_wavelength: shortest }
  expect squeeze_of(Sea.new(winds, seed, options)) <= 0.9 + 1e-12
}

test "the check for folds refuses waves that are too steep together" {
  wave = Wave { ..steep_wave(tau, 0.0), sway: 0.45 }
  expect cannot_fold([]) and cannot_fold([wave, wave])
  expect not cannot_fold([wave, Wave { ..wave, sway: each(0.46, -0.46, 0.0 / 0.0) }])
}
