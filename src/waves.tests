import ./model { steep_wave }

// The proofs that making a sea never panics leave out just this check.
test "waves are in range at the ends of every range" (seed: Int) {
  shortest_wavelength = each(1e-3, 0.5, 1e6, 1e9)

  // At this speed, the bands are so thin that rounding decides where they end.
  lightest = (shortest_wavelength / (2.0 * Spectrum.of(1.0).peak_wavelength)).sqrt()
  speeds = [1000.0, 10.0, lightest, lightest * (1.0 + 1e-15), lightest * (1.0 + 1e-13)]
  winds = speeds.map(speed => Wind { speed: min(speed, 1000.0), direction: 1e308, spread: 3.14 })
  options = Options { waves_per_wind: each(1, 60), shortest_wavelength }
  expect Sea.new(winds, seed, options).waves.all(wave => wave.is_in_range())
  for size in [1e-3, 1.0, 1e9] {
    looped = Sea.looping(winds, seed, Loop { size, period: 1e9 }, options) catch _ { continue }
    expect looped.waves.all(wave => wave.is_in_range())
  }
}

test "waves are in range when thousands of the strongest winds are merged" {
  winds = List.filled(5000, Wind { speed: 1000.0, spread: 0.0 })
  sea = Sea.looping(winds, 1, Loop { size: 1e6, period: 1e9 }, Options { waves_per_wind: 1 })
  expect sea.waves[0].amplitude > 1e5 and sea.waves.all(wave => wave.is_in_range())
}

test "a wave with a NaN in it is out of range" {
  wave = steep_wave(10.0, 1.0)
  nan = 0.0 / 0.0
  expect wave.is_in_range()
  expect not Wave { ..wave, amplitude: nan }.is_in_range()
  expect not Wave { ..wave, wavelength: nan }.is_in_range()
  expect not Wave { ..wave, direction: each(vec2(nan, 0.0), vec2(0.0, nan)) }.is_in_range()
}
