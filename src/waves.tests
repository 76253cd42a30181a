import ./samples { steep_wave }

// The proofs that making a sea never panics leave out just this check.
test "waves are in range at the ends of every range" (seed: Int) {
  shortest_wavelength = each(1e-3, 0.5, 1e6, 1e9)

  // At this speed, the bands are so thin that rounding decides where they end.
  lightest = (shortest_wavelength / (2.0 * Spectrum.of(1.0).peak_wavelength)).sqrt()
  speeds = [1000.0, 10.0, lightest, lightest * (1.0 + 1e-15), lightest * (1.0 + 1e-13)]
  winds = speeds.map(speed => Wind { speed: min(speed, 1000.0), direction: 1e308, spread: 3.14 })
  options = Options { waves_per_wind: each(1, 60), shortest_wavelength }
  expect Sea.new(winds, seed, options).waves.all(wave => wave.is_in_range())
  for size in [1e-3, 1.0, 1e9] {
    looped = Sea.looping(winds, seed, Loop { size, period: 1e9 }, options) catch _ { continue }
    expect looped.waves.all(wave => wave.is_in_range())
  }
}

test "waves are in range when thousands of the strongest winds are merged" {
  winds = List.filled(5000, Wind { speed: 1000.0, spread: 0.0 })
  sea = Sea.looping(winds, 1, Loop { size: 1e6, period: 1e9 }, Options { waves_per_wind: 1 })
  expect sea.waves[0].amplitude == 1e6 / 14.0 and sea.waves.all(wave => wave.is_in_range())
}

test "no wave is higher than a seventh of its length" (speeds: [u8; 3], seed: Int, size: u8) {
  // Waves that head the same way are the likeliest to be merged by a loop.
  spread = each(0.0, 1.3)
  winds = speeds.map(speed => Wind { speed: 5.0 + F64(speed) / 4.0, spread })
  repeat = Loop { size: 5.0 + F64(size), period: 60.0 }
  for waves_per_wind in 1..=5 {
    options = Options { waves_per_wind }
    open = Sea.new(winds, seed, options)
    looped = Sea.looping(winds, seed, repeat, options) catch _ { open }
    for wave in open.waves + looped.waves {
      expect 2.0 * wave.amplitude / wave.wavelength <= 1.0 / 7.0 + 1e-15
    }
  }
}

test "a wave with a NaN in it is out of range" {
  wave = steep_wave(10.0, 1.0)
  nan = 0.0 / 0.0
  expect wave.is_in_range()
  expect not Wave { ..wave, amplitude: nan }.is_in_range()
  expect not Wave { ..wave, wavelength: nan }.is_in_range()
  expect not Wave { ..wave, direction: each(vec2(nan, 0.0), vec2(0.0, nan)) }.is_in_range()
}
