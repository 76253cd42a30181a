import ./samples { steep_wave }

fn between(before: Sea, after: Sea, passed: Fraction) -> Sea {
  Blend.new(before, after).sea(Shares.at(passed))
}

// These are low enough to move in circles.
fn low_wave(wavelength: F64, amplitude: F64, phase: F64 = 0.0) -> Wave {
  Wave { ..steep_wave(wavelength, 0.0, phase), amplitude, sway: amplitude }
}

test "the new sea's share eases from none to all" (step: u8) {
  u = F64(step) / 255.0
  shares = Shares.at(u)
  expect shares.after.is_near(6.0 * u.powi(5) - 15.0 * u.powi(4) + 10.0 * u.powi(3), 1e-14)
  expect shares.before.is_near(1.0 - shares.after, 1e-15)
}

test "a wave that one sea lacks has half its energy and half its sway halfway" {
  (long, short) = (low_wave(200.0, 2.0, 0.25), low_wave(100.0, 1.0, 0.75))
  (before, after) = each((long, short), (short, long))
  expect between(sea_of([before]), sea_of([after]), 0.5).waves == [
    Wave { ..long, amplitude: F64(2.0).sqrt(), sway: 1.0 },
    Wave { ..short, amplitude: F64(0.5).sqrt(), sway: 0.5 },
  ]
}

test "a wave dies as smoothly as it grows" {
  (calm, sea) = (sea_of([]), sea_of([low_wave(100.0, 1.0)]))
  passed = F64(0.5).powi(each(2, 20, 50))
  expect between(sea, calm, 1.0 - passed).waves == between(calm, sea, passed).waves
}

test "a shared wave's phase turns the shorter way round, and upward on a tie" {
  (from, to, halfway) = each(
    (0.25, 0.5, 0.375),
    (0.5, 0.25, 0.375),
    (0.875, 0.25, 0.0625),
    (0.125, 0.75, 0.9375),
    (0.125, 0.625, 0.375),
    (0.625, 0.125, 0.875),
  )

  sea = between(sea_of([low_wave(200.0, 1.0, from)]), sea_of([low_wave(200.0, 7.0, to)]), 0.5)
  expect sea.waves == [Wave { ..low_wave(200.0, 5.0, halfway), sway: 4.0 }]
}

// The wave with its heading, length or period changed by this much.
fn nudged_each_way(wave: Wave, by: F64) -> Wave {
  step = each(by, -by)
  each(
    Wave { ..wave, direction: wave.direction.rotate(vec2(step.cos(), step.sin())) },
    Wave { ..wave, wavelength: wave.wavelength * (1.0 + step) },
    Wave { ..wave, period: wave.period * (1.0 + step) },
  )
}

fn drawn_wave(heading: u8, length: u16) -> Wave {
  wavelength = 0.01 * F64(1 + Int(length))
  Wave { ..steep_wave(wavelength, F64(heading) / 40.0), amplitude: wavelength / 14.0 }
}

test "waves that agree to one part in 1e13 are one wave, and no spike" (heading: u8, length: u16) {
  wave = drawn_wave(heading, length)
  other = nudged_each_way(wave, each(2e-16, 0.99e-13))
  steepest = Wave { ..other, amplitude: other.wavelength / 14.0 }
  waves = between(sea_of([wave]), sea_of([steepest]), each(0.01, 0.99)).waves
  expect waves.size == 1 and 14.0 * waves[0].amplitude <= waves[0].wavelength * (1.0 + 1e-15)
}

test "waves that differ by more in heading, length or period stay apart" (
  heading: u8,
  length: u16,
) {
  wave = Wave { ..drawn_wave(heading, length), amplitude: 1e-4 }
  other = if each(false, true) {
    nudged_each_way(wave, 1.01e-13)
  } else {
    Wave { ..wave, direction: -wave.direction }
  }

  waves = between(sea_of([wave]), sea_of([other]), 0.5).waves
  expect waves.size == 2
  expect [wave, other].all(given => {
    waves.any(kept => Wave { ..kept, amplitude: given.amplitude, sway: given.sway } == given)
  })
}

test "a heading of negative zero is the same as one of zero" {
  wave = low_wave(100.0, 1.0)
  mirrored = Wave { ..wave, direction: vec2(1.0, -0.0) }
  expect between(sea_of([wave]), sea_of([mirrored]), 0.5).waves == [wave]
}

test "waves that are alike within a sea stay apart, and pair in listed order" {
  two = sea_of([low_wave(400.0, 1.0), low_wave(400.0, 2.0)])
  three = sea_of([low_wave(400.0, 3.0), low_wave(400.0, 6.0), low_wave(400.0, 1.0)])
  (before, after) = each((two, three), (three, two))
  expect between(before, after, 0.5).waves.map(wave => wave.sway) == [2.0, 4.0, 0.5]
}

test "with no swell, they pair in listed order even if a later one is just the same" {
  (first, second) = (low_wave(400.0, 1.0, 0.25), low_wave(400.0, 1.0, 0.5))
  waves = between(sea_of([first, second]), sea_of([second]), 0.5).waves
  expect waves.map(wave => (wave.phase, wave.sway)) == [(0.375, 1.0), (0.5, 0.5)]
}

test "a sea that changes to itself keeps every bit" (seed: Int, passed: Fraction) {
  sea = Sea.new([Wind { speed: 10.0 }], seed)
  expect between(sea, sea, passed) == sea
}

test "foam goes by the average threshold, and by the whole height of a thinned sea" {
  low = Sea.new([Wind { speed: 5.0 }], 1, Options { foam_threshold: 0.1 })
  high = Sea.new([Wind { speed: 15.0 }], 2, Options { foam_threshold: 0.5 })
  rule = between(low.for_spacing(2.0), high.for_spacing(50.0), 0.5).foam_rule
  height = low.significant_height().hypot(high.significant_height()) / F64(2.0).sqrt()
  expect rule.threshold.is_near(0.3, 1e-15) and rule.crest_height.is_near(height / 4.0, 1e-14)
  expect rule.roughness.is_near(height.pow(0.25), 1e-14)
}
