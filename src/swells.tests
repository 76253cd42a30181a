import ./checks { has_velocity }
import ./samples { origin, place, roller, windless }

test "a lone swell is one wave, whatever the seed" {
  sea = Sea.new([], 1, swells: [roller])
  [wave] = sea.waves else panic("it has 1 wave")
  expect wave.wavelength.is_near(156.130999, 5e-7) and wave.amplitude == 1.0 and wave.sway == 1.0
  expect sea.significant_height().is_near(2.828427, 5e-7)
  for (time, height) in [(0.0, 1.0), (5.0, -1.0), (10.0, 1.0)] {
    expect sea.at(time).height(origin).is_near(height, 1e-12)
  }

  expect sea.at(3.0).height(place).is_near(0.439053, 5e-7)
  expect has_velocity(sea.at(3.0), vec3(0.2759, -0.5645, 0.0))
  expect Sea.new([], 2, swells: [roller]) == sea
}

test "a swell has the steepness that was asked for" {
  surface = windless([roller], Options { steepness: 0.0 }).at(3.0)
  expect surface.height(place).is_near(0.471245, 5e-7)
}

test "a swell has a direction and a phase" {
  surface = windless([Swell { ..roller, direction: 1.2, phase: 0.25 }]).at(3.0)
  expect surface.height(place).is_near(0.985259, 5e-7)
  expect has_velocity(surface, vec3(0.2243, 0.1075, 0.5770))
}

test "a swell under a wind shares its steepness, and adds to its height and foam" {
  winds = [Wind { speed: 10.0 }]
  alone = Sea.new(winds, 7)
  expect alone.waves.size == 48 and alone.at(3.0).height(place).is_near(-0.364402, 5e-7)
  expect alone.at(3.0).above(vec2(36.0, 5.0)).foam == 0.0

  sea = Sea.new(winds, 7, swells: [Swell { ..roller, direction: 1.2 }])
  expect sea.waves.size == 49 and sea.waves[0].period == 10.0
  for i, wave in alone.waves { expect Wave { ..sea.waves[i + 1], sway: wave.sway } == wave }
  expect sea.waves.all(wave => (wave.sway / wave.amplitude).is_near(0.666886, 5e-7))
  expect sea.significant_height().is_near(3.538186, 5e-7)
  expect sea.at(3.0).height(place).is_near(-0.171095, 5e-7)
  expect sea.at(3.0).above(vec2(36.0, 5.0)).foam.is_near(0.1429, 5e-5)
}

test "swells are listed by length, and one with no height adds no wave" {
  sea = windless([
    Swell { height: 1.5, period: 8.0 },
    Swell { height: each(0.0, -0.0), period: 9.0 },
    Swell { height: 1.0, period: 14.0, direction: 2.0 },
  ])

  [long, short] = sea.waves else panic("it has 2 waves")
  expect long.wavelength.is_near(306.016758, 5e-7) and short.wavelength.is_near(99.923839, 5e-7)
  expect sea.significant_height().is_near(2.549510, 5e-7)
  expect sea.at(3.0).height(place).is_near(0.392175, 5e-7)
}

test "a swell may be shorter than a wind's shortest wave, and shows in meshes that are fine enough" {
  sea = windless([Swell { height: 0.1, period: 1.0 }], Options { shortest_wavelength: 3.0 })
  [wave] = sea.waves else panic("it has 1 wave")
  expect wave.wavelength.is_near(1.561310, 5e-7)
  expect sea.at(3.0).height(place).is_near(0.008824, 5e-7)

  grid = Grid { corner: place, spacing: 0.25, columns: 8, rows: 2 }
  expect sea.at(3.0).mesh(grid).vertices.any(vertex => vertex.position.y > 0.04)
  expect sea.at(3.0).mesh(Grid { ..grid, spacing: 0.5 }).vertices.all(v => v.position.y == 0.0)
}

test "on a tie, a wind's wave is listed first, and then the swells as they were given" {
  (winds, options) = ([Wind { speed: 10.0 }], Options { waves_per_wind: 1 })

  // With this seed, rounding leaves a swell of the wave's period exactly as long as it is.
  seed = 3
  [raised] = Sea.new(winds, seed, options).waves else panic("it has 1 wave")
  swells = [0.5, 0.75, 0.25].map(phase => Swell { height: phase, period: raised.period, phase })
  waves = Sea.new(winds, seed, options, swells).waves
  expect waves.all(wave => wave.wavelength == raised.wavelength)
  expect waves.map(wave => wave.phase) == [raised.phase, 0.5, 0.75, 0.25]
}

// README.md gives this as a limit.
test "swells of one period and heading count as unrelated waves" {
  opposed = [roller, Swell { ..roller, phase: 0.5 }]
  open = windless(opposed)
  expect open.waves.size == 2 and open.significant_height() == 4.0

  looped = Sea.looping([], 1, Loop { size: 156.131, period: 60.0 }, swells: opposed)
  [wave] = looped.waves else panic("it has 1 wave")
  expect wave.amplitude.is_near(1.414214, 5e-7) and wave.phase == 0.0
  for (time, height) in [(0.0, 1.414214), (3.0, -0.507808)] {
    expect open.at(time).height(origin).is_near(0.0, 1e-12)
    expect looped.at(time).height(origin).is_near(height, 5e-7)
  }
}

test "a swell that's too steep is lowered to a seventh of its length, and keeps its time" {
  (height, kept) = each((5.57, 5.57), (5.58, 5.576107), (100.0, 5.576107))
  sea = windless([Swell { height, period: 5.0 }])
  [wave] = sea.waves else panic("it has 1 wave")
  expect wave.period == 5.0 and wave.wavelength.is_near(39.032750, 5e-7)
  expect (2.0 * wave.amplitude).is_near(kept, 5e-7) and wave.sway == wave.amplitude
  expect sea.at(15.0).height(origin).is_near(wave.amplitude, 1e-12)
}

test "any swells make a sea with no spike or fold, and an answer everywhere" (
  swells: List<Swell>,
  wind: Wind,
  over: Place,
  time: Finite,
) {
  sea = Sea.new([wind][..each(0, 1)], 1, Options { waves_per_wind: 3 }, swells)
  expect sea.waves.all(wave => 2.0 * wave.amplitude / wave.wavelength <= 1.0 / 7.0 + 1e-15)
  expect sea.waves.sum(wave => tau * wave.sway / wave.wavelength) <= 0.9 + 1e-12
  point = sea.at(time).above(over)
  expect point.position.y.abs() <= sea.max_height()
  expect point.slope().is_finite() and point.velocity.is_finite()
}

test "there's a height at the ends of a swell's ranges" {
  swell = Swell {
    height: each(5e-324, 1e-310, 1e-155, 100.0),
    period: each(1.0, 100.0),
    direction: -1.7e308,
    phase: 1.0,
  }

  sea = windless(List.filled(each(1, 20), swell))
  for step in 0..20 {
    expect sea.at(F64(step)).height(vec2(1e12 - F64(step), -1e12)).abs() <= sea.max_height()
  }
}

test "a swell's figures have just the ranges that were asked for" {
  nan = 0.0 / 0.0
  expect [-1e-9, 100.000001, nan].all(height => SwellHeight.of(height) is none)
  expect [0.999999, 100.000001, nan].all(period => SwellPeriod.of(period) is none)
}
