import ./checks { has_velocity, height_at, rounds_to }
import ./model { is_close }
import ./samples { breeze, calm, place, rising, roller, tiled, to_gale, windless }

test "the rising weather is the breeze until its start, and the gale from its end" {
  time = each(-1e300, 0.0, 100.0, 160.0, 161.0, 1e300)
  sea = if time <= 100.0 { breeze() } else { to_gale().sea }
  expect rising().sea_at(time) == sea and rising().at(time) == sea.at(time)
  expect sea.waves.size == 48
}

test "the rising weather has the waves of both seas in between" {
  (time, significant, height) =
    each((115.0, 1.618996, 0.653124), (130.0, 3.402888, 0.953848), (145.0, 4.531903, -2.329598))

  sea = rising().sea_at(time)
  expect sea.waves.size == 96 and sea.significant_height().is_near(significant, 5e-7)
  expect height_at(rising(), time).is_near(height, 5e-7)
}

test "a weather's velocity includes the waves' growth, and its sea's doesn't" {
  expect has_velocity(rising().at(130.0), vec3(0.2088, 0.0188, 0.1289))
  held = rising().sea_at(130.0).at(130.0)
  expect held.height(place) == height_at(rising(), 130.0)
  expect has_velocity(held, vec3(0.2327, -0.0148, 0.1276))
}

test "a gale rises from a calm in two seconds" {
  surface = Weather.new(calm(), [Change { ..to_gale(), start: 0.0, duration: 2.0 }]).at(0.5)
  expect surface.height(place).is_near(0.677080, 5e-7)
  expect has_velocity(surface, vec3(0.0389, 1.5161, 0.2259))
}

test "a boat floats on the rising weather's rings" {
  (surface, rings) = (rising().at(130.0), Rings { center: place, spacing: 0.125 })
  for (x, z, drawn) in [(20.0, 5.0, 0.954294), (23.8, 5.0, 0.661608), (5.0, -80.0, -0.591232)] {
    expect surface.height_on_rings(rings, vec2(x, z)) is some(height)
      and height.is_near(drawn, 5e-7)
  }

  expect surface.height_on_rings(rings, vec2(200.0, 5.0)) is none
}

test "the rising weather's foam goes by both seas' thresholds" {
  (options, foam) = each((Options {}, 0.1979), (Options { foam_threshold: 0.1 }, 0.8646))
  surface = Weather.new(breeze(), [to_gale(options)]).at(130.0)
  expect surface.above(vec2(5.0, 5.0)).foam.is_near(foam, 5e-5)
}

test "whitecaps have the weather's velocities" {
  surface = rising().at(130.0)
  found = surface.whitecaps(Grid { corner: place, spacing: 9.0, columns: 19, rows: 19 })
  expect found.size > 0
  for point in found {
    expect is_close(point.velocity, surface.above(point.position.xz()).velocity, 1e-6)
  }
}

test "the rising weather's whitecaps are where its crests foam" {
  found = rising().at(130.0).whitecaps(Grid { corner: place, spacing: 9.0, columns: 19, rows: 19 })
  expect found.size == 26 and found[0].foam.is_near(0.64, 5e-5)
  expect rounds_to(found[0].position, vec3(101.217574, 0.544433, 14.199656), 5e-7)
  expect rounds_to(found[0].velocity, vec3(0.4632, -0.7713, 0.4665), 5e-5)
}

test "the waves' growth fades with them at a ring's edge" {
  levels = rising().at(130.0).rings(Rings { center: place, spacing: 0.5, cells: 32, levels: 2 })
  vertex = levels[0].vertices[16 * 33 + 2]
  expect rounds_to(vertex.position, vec3(12.645297, 1.230161, 4.982710), 5e-7)
  expect rounds_to(vertex.velocity, vec3(0.2309, 0.6755, 0.0159), 5e-5)
}

test "a swell that only gains steepness stays one wave, and its velocity includes the gain" {
  upright = windless([roller], Options { steepness: 0.0 })
  weather = Weather.new(upright, [Change { ..to_gale(), sea: windless([roller]) }])
  (time, sway, height, velocity) = each(
    (115.0, 0.103516, -0.695366, vec3(-0.0326, -0.4515, 0.0)),
    (130.0, 0.5, 0.682538, vec3(0.1916, 0.4592, 0.0)),
  )

  [wave] = weather.sea_at(time).waves else panic("it has 1 wave")
  expect wave.amplitude == 1.0 and wave.sway.is_near(sway, 5e-7)
  expect height_at(weather, time).is_near(height, 5e-7) and has_velocity(weather.at(time), velocity)
}

test "a sea that gains a wind keeps the first wind's waves" {
  first = Sea.new([Wind { speed: 10.0 }], 7)
  both = Sea.new([Wind { speed: 10.0 }, Wind { speed: 5.0, direction: 1.2 }], 7)
  weather = Weather.new(first, [Change { ..to_gale(), sea: both }])
  sea = weather.sea_at(130.0)
  expect sea.waves.size == 96 and sea.significant_height().is_near(2.158675, 5e-7)
  expect first.waves.all(wave => sea.waves.any(kept => Wave { ..kept, sway: wave.sway } == wave))
  expect height_at(weather, 130.0).is_near(-0.742866, 5e-7)
}

test "a sea that changes to itself is as it would be with no change" {
  sea = Sea.new([Wind { speed: 10.0 }], 7)
  weather = each(Weather.new(sea), Weather.new(sea, [Change { ..to_gale(), sea }]))
  expect weather.sea_at(130.0).waves.size == 48
  expect height_at(weather, 130.0).is_near(-0.797782, 5e-7)
}

fn rising_tiles() -> Weather {
  Weather.new(tiled(15.0), [Change { ..to_gale(), sea: tiled(20.0) }])
}

test "looping seas share the waves that they both have" {
  (time, count, amplitude, phase) = each(
    (100.0, 42, 1.004130, 0.934764),
    (130.0, 76, 1.672360, 0.162411),
    (160.0, 38, 2.141331, 0.390057),
  )

  waves = rising_tiles().sea_at(time).waves
  [wave] = waves.filter(wave => wave.wavelength == 200.0 and wave.direction == vec2(1.0, 0.0))
    else panic("it has one such wave")
  expect waves.size == count
  expect wave.amplitude.is_near(amplitude, 5e-7) and wave.phase.is_near(phase, 5e-7)
  if time == 130.0 { expect wave.sway.is_near(1.049679, 5e-7) }
}

test "a change between looping seas has no seam" {
  (surface, over) = (rising_tiles().at(130.0), each(place, vec2(220.0, -195.0)))
  expect surface.height(over).is_near(0.630929, 5e-7)
  expect has_velocity(surface, vec3(0.0658, 1.4352, 0.5566), over)
}

test "no wave has a subnormal size, in a thousand changes or a hair into one" {
  [first, a, b] = [1, 2, 3].map(seed => {
    Sea.new([Wind { speed: 9.0 }], seed, Options { waves_per_wind: 2 })
  }) else panic("it has 3 seas")

  changes = List.filled_by(1100, i => {
    Change { sea: if i % 2 == 0 { a } else { b }, start: F64(i), duration: 2.0 }
  })

  weather = Weather.new(first, changes)
  for i in 0..changes.size {
    // Every third change cuts the one before it short.
    waves = weather.sea_at(F64(i + 1)).waves
    expect waves.size == if i == 1 { 6 } else if i == 0 or i % 3 == 1 { 4 } else { 2 }
    for size in waves.flat_map(wave => [wave.amplitude, wave.sway]) {
      expect size == 0.0 or size * size >= F64.smallest_normal()
    }
  }

  expect weather.sea_at(1e-103).waves.count(wave => wave.amplitude + wave.sway == 0.0) == 2
}

// README.md gives this as a limit.
test "similar seas of one seed are 41% higher near the origin halfway, and those of two aren't" {
  first = Sea.new([Wind { speed: 10.0 }], 7)
  (seed, expected, tolerance) = each((7, 1.41, 0.02), (8, 1.0, 0.15))
  sea = Sea.new([Wind { speed: 10.001 }], seed)
  halfway = Weather.new(first, [Change { sea, start: 0.0, duration: 2.0 }]).sea_at(1.0)
  places = List.filled_by(400, i => vec2(F64(i % 20), F64(i / 20)) * 17.3)
  [before, during] = [first, halfway].map(water => {
    surface = water.at(1.0)
    places.sum(rest => surface.follow(rest).position.y.powi(2)).sqrt()
  }) else panic("it has 2 seas")

  expect (during / before).is_near(expected, tolerance)
}

// Players share only seeds and changes, so a change to these numbers is a change to their water.
test "a weather doesn't drift between machines or versions" {
  var weather = rising_tiles()
  weather.add(Change { ..to_gale(), start: 125.0 })
  point = weather.at(140.0).above(place)
  expect (point.position.y, point.velocity.y) == (1.0055353969332699, -0.16438771762899212)
}
