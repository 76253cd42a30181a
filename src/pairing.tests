import ./checks { expect_water, has_velocity, height_at }
import ./model { carried, is_close }
import ./samples { calm, open_roller, origin, place, roller, to_gale, windless }

test "a swell that's in both seas rolls on through a change" {
  first = Sea.new([Wind { speed: 5.0 }], 1, swells: [roller])
  gale = Sea.new([Wind { speed: 15.0, direction: 1.2 }], 2, swells: [roller])
  weather = Weather.new(first, [Change { ..to_gale(), sea: gale }])
  sea = weather.sea_at(130.0)
  [wave] = sea.waves.filter(wave => wave.period == 10.0) else panic("it has one such wave")
  expect sea.waves.size == 97 and wave.amplitude == 1.0 and wave.sway.is_near(0.711648, 5e-7)
  expect sea.significant_height().is_near(4.424889, 5e-7)
  expect height_at(weather, 130.0).is_near(1.588138, 5e-7)
  expect has_velocity(weather.at(130.0), vec3(0.4745, 0.5827, 0.1327))
}

// These all have the roller's period and heading, and are lower than it.
fn lookalikes(shapes: [(u8, u8)]) -> List<Swell> {
  shapes.first_items(3).map(((height, phase)) => {
    Swell { ..roller, height: F64(height % 4) / 2.0, phase: F64(phase % 5) / 4.0 }
  })
}

test "a swell rolls on beside others like it, however changes cut each other short" (
  others: [(List<(u8, u8)>, u8); 4],
) {
  swell = Swell { ..roller, phase: each(0.25, 1.0) }
  seas = others.map(((shapes, position)) => {
    var swells = lookalikes(shapes)
    swells.insert(Int(position) % (swells.size + 1), swell)
    windless(swells)
  })

  changes = [1, 2, 3].map(i => Change { sea: seas[i], start: F64(i), duration: 2.0 })
  weather = Weather.new(seas[0], changes)
  for time in [1.5, 2.5, 3.5, 4.5] {
    expect weather.sea_at(time).waves.any(wave => {
      wave.amplitude == 1.0 and wave.phase == swell.phase.floor_mod(1.0)
    })
  }
}

test "a swell that's still growing when its change is cut short keeps its crests" {
  both = windless([Swell { ..roller, phase: 0.25 }, roller])
  weather = Weather.new(calm(), [
    Change { sea: both, start: 0.0, duration: 2.0 },
    Change { sea: windless([roller]), start: 1.0, duration: 2.0 },
  ])

  [dying, growing] = weather.sea_at(2.0).waves else panic("it has 2 waves")
  expect dying.phase == 0.25 and dying.amplitude.is_near(0.5, 1e-15)
  expect growing.phase == 0.0 and growing.amplitude.powi(2).is_near(0.75, 1e-15)
}

test "a swell rolls on between looping seas whose winds merge with it" (seeds: (Int, Int)) {
  [first, sea] = [(12.0, seeds.0), (20.0, seeds.1)].map(((speed, seed)) => {
    repeat = Loop { size: 200.0, period: 30.0 }
    Sea.looping([Wind { speed, spread: 0.0 }], seed, repeat, swells: [roller])
  }) else panic("it has 2 seas")

  waves = Weather.new(first, [Change { ..to_gale(), sea }]).sea_at(130.0).waves
  [wave] = waves.filter(wave => wave.wavelength == 200.0) else panic("it has one such wave")
  expect wave.phase == 0.0 and wave.period == 10.0 and wave.amplitude >= 1.0
}

// The waves that are 200 m long and head toward +x, lowest first.
fn tile_long_waves(sea: Sea) -> List<Wave> {
  sea.waves
    .filter(wave => wave.wavelength == 200.0 and wave.direction == vec2(1.0, 0.0))
    .sorted_by(wave => wave.amplitude)
}

test "a swell keeps its crests as it rolls into or out of a looping sea" {
  (winds, repeat) = ([Wind { speed: 10.0 }], Loop { size: 200.0, period: 30.0 })
  plain = Sea.looping(winds, 4, repeat)
  rolling = Sea.looping(winds, 4, repeat, swells: [roller])
  (first, sea) = each((plain, rolling), (rolling, plain))
  weather = Weather.new(first, [Change { ..to_gale(), sea }])
  expect_water(weather, 130.0, 47, 0.793375, origin)

  [wind, swell] = tile_long_waves(weather.sea_at(130.0)) else panic("it has two such waves")
  expect wind.amplitude.is_near(0.105510, 5e-7) and wind.phase.is_near(0.425989, 5e-7)
  expect swell.amplitude.is_near(0.714935, 5e-7) and swell.phase == 0.0
}

test "a swell's wave and a wind's stay apart in the thinned sea of a moment" {
  (winds, repeat) = ([Wind { speed: 10.0 }], Loop { size: 200.0, period: 30.0 })
  rolling = Change { ..to_gale(), sea: Sea.looping(winds, 4, repeat, swells: [roller]) }
  first = Weather.new(Sea.looping(winds, 4, repeat), [rolling]).sea_at(130.0).for_spacing(20.0)
  sea = Sea.looping([], 4, repeat, swells: [Swell { ..roller, phase: 0.25 }])
  weather = Weather.new(first, [Change { sea, start: 200.0, duration: 60.0 }])
  expect_water(weather, 230.0, 6, 0.492457, origin)

  [wind, swell] = tile_long_waves(weather.sea_at(230.0)) else panic("it has two such waves")
  expect wind.amplitude.is_near(0.074607, 5e-7) and wind.phase.is_near(0.425989, 5e-7)
  expect swell.amplitude.is_near(0.869233, 5e-7) and swell.phase == 0.125
}

test "winds' waves pair by phase just if a swell went into both seas, even one that's gone" {
  (had_ripple, has_ripple, is_thinned, first_phase, height) = each(
    (false, false, false, 0.676529, -0.978784),
    (true, false, false, 0.676529, -0.989754),
    (false, true, false, 0.676529, -1.002089),
    (true, true, false, 0.477092, -0.472692),
    (true, true, true, 0.477092, -0.431398),
  )

  // With this seed, both winds' waves are lengthened to the same length.
  [first, sea] = [(10.0, had_ripple), (0.0, has_ripple)].map(((speed, is_rippled)) => {
    winds = [Wind { speed, spread: 0.0 }, Wind { speed: 10.0, spread: 0.0 }]
    ripples = [Swell { height: 0.1, period: 1.0 }]
    whole = Sea.new(winds, 2319, Options { waves_per_wind: 1 }, ripples[..Int(is_rippled)])
    if is_thinned { whole.for_spacing(1.0) } else { whole }
  }) else panic("it has 2 seas")

  weather = Weather.new(first, [Change { ..to_gale(), sea }])
  expect_water(weather, 130.0, 2 + Int((had_ripple or has_ripple) and not is_thinned), height)
  waves = weather.sea_at(130.0).waves[..2]
  expect waves.all(wave => wave.wavelength.is_near(10.521865, 5e-7))
  expect waves[0].phase.is_near(first_phase, 5e-7) and waves[1].phase.is_near(0.875966, 5e-7)
}

// With seed 0 none of this wind's waves merges with the roller, and with seed 1 some do.
test "a loop's swell finds itself among others like it, whether or not a wind has raised it" {
  repeat = Loop { size: open_roller(0.0).waves[0].wavelength, period: 30.0 }
  first = Sea.looping([Wind { speed: 8.5 }], each(0, 1), repeat, swells: [roller])
  three = [Swell { ..roller, height: 1.0 }, Swell { ..roller, phase: 0.25 }, roller]
  two = [Swell { ..roller, phase: 0.5 }, Swell { ..roller, phase: 0.75 }]
  weather = Weather.new(first, [
    Change { sea: windless(three), start: 0.0, duration: 2.0 },
    Change { sea: windless(two), start: 1.0, duration: 2.0 },
  ])

  waves = weather.sea_at(2.0).waves.filter(wave => wave.period == 10.0 and wave.direction.x == 1.0)
  expect waves.map(wave => wave.phase) == [0.25, 0.875, 0.25]
}

// A sea with any of these swells. Its loop fits all but one of them exactly, and a wind's waves are
// likely to match them there.
data Rolling { has_swell: [Bool; 5], is_open: Bool, is_thinned: Bool }

// A loop has fewer, since a swell's amplitude is no longer its own once others merge with it.
fn Rolling.drawn(edit rng: random.Rng) -> Rolling {
  is_open = rng.below(3) > 0
  var has_swell = [false; 5]
  for edit has in has_swell { has = (rng.below(4) > 0) == is_open }
  Rolling { has_swell, is_open, is_thinned: rng.below(3) == 0 }
}

const some_swells: List<Swell> = [
  Swell { ..roller, height: 1.0 },
  Swell { ..roller, height: 1.5, phase: 0.25 },
  Swell { ..roller, period: 7.0 },
  roller,
  Swell { ..roller, height: 0.5, phase: 0.625 },
]

fn Rolling.sea(self, winds: [Wind], seed: Int) -> Sea {
  var swells = List<Swell>()
  for i, swell in some_swells {
    if @has_swell[i] { swells.push(swell) }
  }

  options = Options { waves_per_wind: 10 }
  sea = if @is_open {
    Sea.new(winds, seed, options, swells)
  } else {
    repeat = Loop { size: open_roller(0.0).waves[0].wavelength, period: 30.0 }
    Sea.looping(winds, seed, repeat, options, swells)
  }

  if @is_thinned { sea.for_spacing(20.0) } else { sea }
}

// It begins with the sea of another weather's moment, and its second change cuts the first short.
fn rolling_weather(picks: [Rolling], winds: [Wind], seed: Int) -> Weather {
  changes = List.filled_by(4, i => {
    Change { sea: picks[i].sea(winds, seed +% i), start: F64(i), duration: 2.0 }
  })

  Weather.new(Weather.new(changes[0].sea, changes[1..2]).sea_at(2.0), changes[2..])
}

test "the swells' crests are those that they'd have with no wind" (picks: [Rolling; 4], seed: Int) {
  expect_windless_crests(picks, seed)
}

// Few weathers have a pairing that a swell's amplitude decides, so this tries many.
test "no wind moves a swell's crests in a thousand weathers" {
  var rng = random.new(1)
  for seed in 0..1000 {
    expect_windless_crests(List.filled_by(4, _ => Rolling.drawn(edit rng)), seed)
  }
}

fn expect_windless_crests(picks: [Rolling], seed: Int) {
  windless = rolling_weather(picks, [], 0)
  weather = rolling_weather(picks, [Wind { speed: 12.0, spread: 0.0 }], seed)
  for time in [2.0, 2.5, 3.5, 4.5, 5.0] {
    for swell in windless.sea_at(time).waves {
      expect weather.sea_at(time).waves.any(wave => {
        Wave { ..wave, amplitude: swell.amplitude, sway: swell.sway } == swell
      })
    }
  }
}

fn looping_roller(direction: F64, size: Length) -> Sea {
  Sea.looping([], 1, Loop { size, period: 60.0 }, swells: [Swell { ..roller, direction }])
}

test "a swell is one wave, though its two seas round it differently" {
  across = open_roller(tau / 4.0)
  (first, sea) = each(
    (across, looping_roller(tau / 4.0, 2.0 * across.waves[0].wavelength)),
    (looping_roller(tau / 8.0, 200.0), looping_roller(tau / 8.0, 600.0)),
    (open_roller(tau / 2.0), open_roller(-tau / 2.0)),
    (open_roller(0.0), open_roller(tau)),
  )

  expect_water(Weather.new(first, [Change { ..to_gale(), sea }]), 130.0, 1, 1.0, origin)
}

test "a swell keeps its height, in whichever way each sea comes by it" (
  across: (i8, i8),
  tenths: u8,
  ways: [u8; 3],
) {
  (x, z) = (F64(1 + across.0.abs() % 5), F64(across.1 % 5))
  swell = Swell {
    height: each(1.0, 100.0),
    period: 4.0 + F64(tenths) / 10.0,
    direction: z.atan2(x),
  }

  [free] = windless([swell]).waves else panic("it has 1 wave")

  // Each sea adds whole turns to its direction, and is open or has a loop that it fits exactly.
  seas = ways.map(way => {
    turned = Swell { ..swell, direction: swell.direction + tau * F64(Int(way) % 5 - 2) }
    tiles = F64(way / 5 % 8)
    if tiles == 0.0 { return windless([turned]) }
    repeat = Loop { size: tiles * x.hypot(z) * free.wavelength, period: tiles * swell.period }
    Sea.looping([], 1, repeat, swells: [turned])
  })

  changes = [1, 2].map(i => Change { sea: seas[i], start: F64(i), duration: 2.0 })
  weather = Weather.new(seas[0], changes)
  for time in [1.5, 2.5, 3.5] {
    waves = weather.sea_at(time).waves
    expect waves.size == 1
    expect is_close(carried(waves, place, time), carried([free], place, time), 1e-9)
  }
}

test "a swell that's turned by a billionth of a radian is another wave" {
  weather = Weather.new(open_roller(0.0), [Change { ..to_gale(), sea: open_roller(1e-9) }])
  expect_water(weather, 130.0, 2, 1.414214, origin)
}
