import ./checks { has_velocity, height_at }
import ./model { carried, facing_areas, is_close, open_sides }
import ./samples {
  Conditions, Shape, breeze, calm, numbered_sea, place, rising, shaped_sea, tiled, to_gale,
}

test "the rising weather is the breeze until its start, and the gale from its end" {
  time = each(-1e300, 0.0, 100.0, 160.0, 161.0, 1e300)
  sea = if time <= 100.0 { breeze() } else { to_gale().sea }
  expect rising().sea_at(time) == sea and rising().at(time) == sea.at(time)
  expect sea.waves.size == 48
}

test "the rising weather has the waves of both seas in between" {
  (time, significant, height) =
    each((115.0, 1.618996, 0.653124), (130.0, 3.402888, 0.953848), (145.0, 4.531903, -2.329598))

  sea = rising().sea_at(time)
  expect sea.waves.size == 96 and sea.significant_height().is_near(significant, 5e-7)
  expect height_at(rising(), time).is_near(height, 5e-7)
}

test "a weather's velocity includes the waves' growth, and its sea's doesn't" {
  expect has_velocity(rising().at(130.0), vec3(0.2088, 0.0188, 0.1289))
  held = rising().sea_at(130.0).at(130.0)
  expect held.height(place) == height_at(rising(), 130.0)
  expect has_velocity(held, vec3(0.2327, -0.0148, 0.1276))
}

test "a gale rises from a calm in two seconds" {
  surface = Weather.new(calm(), [Change { ..to_gale(), start: 0.0, duration: 2.0 }]).at(0.5)
  expect surface.height(place).is_near(0.677080, 5e-7)
  expect has_velocity(surface, vec3(0.0389, 1.5161, 0.2259))
}

test "a boat floats on the rising weather's rings" {
  (surface, rings) = (rising().at(130.0), Rings { center: place, spacing: 0.125 })
  for (x, z, drawn) in [(20.0, 5.0, 0.954294), (23.8, 5.0, 0.661608), (5.0, -80.0, -0.591232)] {
    expect surface.height_on_rings(rings, vec2(x, z)) is some(height)
      and height.is_near(drawn, 5e-7)
  }

  expect surface.height_on_rings(rings, vec2(200.0, 5.0)) is none
}

test "the rising weather's foam goes by both seas' thresholds" {
  (options, foam) = each((Options {}, 0.1979), (Options { foam_threshold: 0.1 }, 0.8646))
  surface = Weather.new(breeze(), [to_gale(options)]).at(130.0)
  expect surface.above(vec2(5.0, 5.0)).foam.is_near(foam, 5e-5)
}

test "a sea that gains a wind keeps the first wind's waves" {
  first = Sea.new([Wind { speed: 10.0 }], 7)
  both = Sea.new([Wind { speed: 10.0 }, Wind { speed: 5.0, direction: 1.2 }], 7)
  weather = Weather.new(first, [Change { ..to_gale(), sea: both }])
  sea = weather.sea_at(130.0)
  expect sea.waves.size == 96 and sea.significant_height().is_near(2.158675, 5e-7)
  expect first.waves.all(wave => sea.waves.any(kept => Wave { ..kept, sway: wave.sway } == wave))
  expect height_at(weather, 130.0).is_near(-0.742866, 5e-7)
}

test "a sea that changes to itself is as it would be with no change" {
  sea = Sea.new([Wind { speed: 10.0 }], 7)
  weather = each(Weather.new(sea), Weather.new(sea, [Change { ..to_gale(), sea }]))
  expect weather.sea_at(130.0).waves.size == 48
  expect height_at(weather, 130.0).is_near(-0.797782, 5e-7)
}

fn rising_tiles() -> Weather {
  Weather.new(tiled(15.0), [Change { ..to_gale(), sea: tiled(20.0) }])
}

test "looping seas share the waves that they both have" {
  (time, count, amplitude, phase) = each(
    (100.0, 42, 1.004130, 0.934764),
    (130.0, 76, 1.672360, 0.162411),
    (160.0, 38, 2.141331, 0.390057),
  )

  waves = rising_tiles().sea_at(time).waves
  [wave] = waves.filter(wave => wave.wavelength == 200.0 and wave.direction == vec2(1.0, 0.0))
    else panic("it has one such wave")
  expect waves.size == count
  expect wave.amplitude.is_near(amplitude, 5e-7) and wave.phase.is_near(phase, 5e-7)
  if time == 130.0 { expect wave.sway.is_near(1.049679, 5e-7) }
}

test "a change between looping seas has no seam" {
  (surface, over) = (rising_tiles().at(130.0), each(place, vec2(220.0, -195.0)))
  expect surface.height(over).is_near(0.630929, 5e-7)
  expect has_velocity(surface, vec3(0.0658, 1.4352, 0.5566), over)
}

test "no wave has a subnormal size, in a thousand changes or a hair into one" {
  [first, a, b] = [1, 2, 3].map(seed => {
    Sea.new([Wind { speed: 9.0 }], seed, Options { waves_per_wind: 2 })
  }) else panic("it has 3 seas")

  changes = List.filled_by(1100, i => {
    Change { sea: if i % 2 == 0 { a } else { b }, start: F64(i), duration: 2.0 }
  })

  weather = Weather.new(first, changes)
  for i in 0..changes.size {
    // Every third change cuts the one before it short.
    waves = weather.sea_at(F64(i + 1)).waves
    expect waves.size == if i == 1 { 6 } else if i == 0 or i % 3 == 1 { 4 } else { 2 }
    for size in waves.flat_map(wave => [wave.amplitude, wave.sway]) {
      expect size == 0.0 or size * size >= F64.smallest_normal()
    }
  }

  expect weather.sea_at(1e-103).waves.count(wave => wave.amplitude + wave.sway == 0.0) == 2
}

// README.md gives this as a limit.
test "similar seas of one seed are 41% higher near the origin halfway, and those of two aren't" {
  first = Sea.new([Wind { speed: 10.0 }], 7)
  (seed, expected, tolerance) = each((7, 1.41, 0.02), (8, 1.0, 0.15))
  sea = Sea.new([Wind { speed: 10.001 }], seed)
  halfway = Weather.new(first, [Change { sea, start: 0.0, duration: 2.0 }]).sea_at(1.0)
  places = List.filled_by(400, i => vec2(F64(i % 20), F64(i / 20)) * 17.3)
  [before, during] = [first, halfway].map(water => {
    surface = water.at(1.0)
    places.sum(rest => surface.follow(rest).position.y.powi(2)).sqrt()
  }) else panic("it has 2 seas")

  expect (during / before).is_near(expected, tolerance)
}

// A generated sea. There are few of them, so that two often share some waves or all.
data Pick { conditions: Conditions, is_reseeded: Bool, form: Form }

type Form = open | looping | wide_looping | thinned | upright | doubled | calm

fn Pick.sea(self) -> Sea {
  (winds, swells, seed) = (@conditions.winds(), @conditions.swells(), Int(@is_reseeded))
  options = Options { waves_per_wind: 5 }
  sea = Sea.new(winds, seed, options, swells)
  match @form {
    :open => sea
    :looping => Sea.looping(winds, seed, Loop { size: 120.0, period: 17.0 }, options, swells)
    :wide_looping => Sea.looping(winds, seed, Loop { size: 360.0, period: 17.0 }, options, swells)
    :thinned => sea.for_spacing(2.0)
    :upright =>
      Sea.new(winds, seed, Options { ..options, steepness: 0.1, foam_threshold: 0.05 }, swells)
    :doubled => sea_of(sea.waves + sea.waves.map(wave => Wave { ..wave, phase: 0.3 }), options)
    :calm => calm()
  }
}

// Its times are whole seconds, so that changes often start together, or just as another ends.
data Step { pick: Pick, start: u8, duration: u8 }

data Plan { first: Pick, steps: List<Step> } where steps.size <= 6

fn Step.change(self) -> Change {
  Change { sea: @pick.sea(), start: F64(@start % 12), duration: F64(1 + @duration % 8) }
}

fn Plan.changes(self) -> List<Change> { @steps.map(step => step.change()) }
fn Plan.weather(self) -> Weather { Weather.new(@first.sea(), @changes()) }

// The rules in NOTES.md, worked out from the first sea each time.
data PlainSea { waves: List<PlainWave>, threshold: F64, height: F64, has_swell: Bool }
data PlainWave { wave: Wave, is_swell: Bool }

// The generated seas' swells are known by their phases, which no wind's wave has. No loop fits one
// exactly, so what a wind adds to its amplitude never decides which of several it pairs with.
fn PlainSea.of(sea: Sea) -> PlainSea {
  PlainSea {
    waves: sea.waves.map(wave => {
      PlainWave { wave, is_swell: sea.has_swell and [0.0, 0.4].has(wave.phase) }
    }),
    threshold: sea.foam_rule.threshold,
    height: sea.foam_rule.roughness.powi(4),
    has_swell: sea.has_swell,
  }
}

fn Change.end(self) -> F64 { @start + @duration }

// The changes that happen, in order, with the starts that they really have.
fn plain_schedule(changes: [Change]) -> List<Change> {
  var left = changes.sorted_by(change => change.start), happening = List<Change>()
  while not left.is_empty() {
    var start = left[0].start
    if happening.last_items(2) is [cut, cutting] and cutting.start < cut.end() {
      start = max(start, cutting.end())
    }

    due = left.count(change => change.start <= start)
    happening.push(Change { ..left[due - 1], start })
    left.remove_range(0, due)
  }

  happening
}

fn plain_weather(first: Sea, changes: [Change], time: F64) -> PlainSea {
  var sea = PlainSea.of(first)
  begun = plain_schedule(changes).filter(change => change.start <= time)
  for index, change in begun {
    until = if index + 1 < begun.size { begun[index + 1].start } else { time }
    sea = plain_change(sea, PlainSea.of(change.sea), (until - change.start) / change.duration)
  }

  sea
}

fn plain_change(from: PlainSea, to: PlainSea, u: F64) -> PlainSea {
  if u <= 0.0 { return from }
  if u >= 1.0 { return to }
  share = 6.0 * u.powi(5) - 15.0 * u.powi(4) + 10.0 * u.powi(3)
  var partners: List<PlainWave?> = List.filled(from.waves.size, none), unpaired = copy to.waves
  for (by_phase, by_amplitude) in [(true, true), (true, false), (false, false)] {
    if by_phase and not (from.has_swell and to.has_swell) { continue }
    for i, plain in from.waves {
      if partners[i] is not none { continue }
      found = unpaired.find_where(candidate => {
        (wave, other) = (plain.wave, candidate.wave)
        candidate.is_swell == plain.is_swell
          and are_alike(wave, other)
          and (not by_phase or (other.phase - wave.phase).floor_mod(1.0) == 0.0)
          and (not by_amplitude or other.amplitude == wave.amplitude)
      })

      if found is some(index) { partners[i] = unpaired.remove(index) }
    }
  }

  var waves = List<PlainWave>()
  for i, wave in from.waves {
    waves.push(plain_wave(wave, partners[i] else absent(wave), share))
  }

  for wave in unpaired { waves.push(plain_wave(absent(wave), wave, share)) }

  PlainSea {
    waves: waves.sorted_by(plain => -plain.wave.wavelength),
    threshold: (1.0 - share) * from.threshold + share * to.threshold,
    height: ((1.0 - share) * from.height.powi(2) + share * to.height.powi(2)).sqrt(),
    has_swell: from.has_swell or to.has_swell,
  }
}

fn are_alike(a: Wave, b: Wave) -> Bool {
  a.direction.cross(b.direction).atan2(a.direction.dot(b.direction)).abs() <= 1e-13
    and (a.wavelength / b.wavelength).is_near(1.0, 1e-13)
    and (a.period / b.period).is_near(1.0, 1e-13)
}

fn absent(plain: PlainWave) -> PlainWave {
  PlainWave { ..plain, wave: Wave { ..plain.wave, amplitude: 0.0, sway: 0.0 } }
}

fn plain_wave(before: PlainWave, after: PlainWave, share: F64) -> PlainWave {
  (from, to) = (before.wave, after.wave)
  var turn = to.phase - from.phase
  while turn > 0.5 { turn -= 1.0 }
  while turn <= -0.5 { turn += 1.0 }

  longer = if to.wavelength > from.wavelength { to } else { from }
  wave = Wave {
    ..longer,
    phase: from.phase + share * turn,
    amplitude: ((1.0 - share) * from.amplitude.powi(2) + share * to.amplitude.powi(2)).sqrt(),
    sway: (1.0 - share) * from.sway + share * to.sway,
  }

  PlainWave { ..before, wave }
}

// Every start and end that a plan can have, and times between them.
const plan_times: List<F64> = List.filled_by(57, step => F64(step) / 2.0 - 0.5)

fn expect_plain_sea(weather: Weather, first: Sea, changes: [Change], time: F64) {
  (found, plain) = (PlainSea.of(weather.sea_at(time)), plain_weather(first, changes, time))
  expect found.threshold.is_near(plain.threshold, 1e-12)
  expect found.height.is_near(plain.height, 1e-10)
  expect found.waves.size == plain.waves.size
  for index, expected in plain.waves {
    moved = carried([found.waves[index].wave], place, time)
    expect is_close(moved, carried([expected.wave], place, time), 1e-9)
  }
}

test "a weather's seas are those of the plain rules" (plan: Plan) {
  (weather, first, changes) = (plan.weather(), plan.first.sea(), plan.changes())
  for time in plan_times { expect_plain_sea(weather, first, changes, time) }
}

// Up to 40 changes in 40 s, in no order, each to a sea of its own.
fn crowded_changes(seed: Int) -> List<Change> {
  var rng = random.new(seed)
  List.filled_by(1 + rng.below(40), i => {
    Change { sea: numbered_sea(i + 1), start: F64(rng.below(40)), duration: F64(1 + rng.below(12)) }
  })
}

const crowded_times: List<F64> = List.filled_by(130, step => F64(step) / 2.0)

test "crowded changes follow the plain rules, in whatever order they're added" (seed: Int) {
  (first, changes) = (numbered_sea(0), crowded_changes(seed))
  var weather = Weather.new(first)
  for index, change in changes {
    weather.add(change)
    expect weather == Weather.new(first, changes[..=index])
  }

  for time in crowded_times { expect_plain_sea(weather, first, changes, time) }
}

test "the water never has more than three seas' waves, or is more than 73% too high" (seed: Int) {
  weather = Weather.new(numbered_sea(0), crowded_changes(seed))
  for time in crowded_times {
    sea = weather.sea_at(time)
    expect sea.waves.size <= 3 and sea.max_height() <= 1.7321
  }
}

test "a sea is late by at most one change, and by one more if it's asked for again" (
  seed: Int,
  pause: u8,
) {
  (asks, latest) = each((1, 64), (60, 76))
  wanted = List.filled_by(asks, i => {
    Change { sea: numbered_sea(-1), start: F64(40 + i * (1 + Int(pause) % 15)), duration: 12.0 }
  })

  // From 40 s it may wait for 12 s, and be cut short at its last moment by one that takes as long.
  weather = Weather.new(numbered_sea(0), crowded_changes(seed) + wanted)
  for second in latest..100 { expect weather.sea_at(F64(second)) == numbered_sea(-1) }
}

test "adding a change is like giving it last, and leaves the water before it alone" (plan: Plan) {
  var weather = Weather.new(plan.first.sea())
  for change in plan.changes() {
    before = copy weather
    weather.add(change)
    for time in plan_times.filter(time => time <= change.start) {
      expect weather.sea_at(time) == before.sea_at(time)
      if time < change.start { expect weather.at(time) == before.at(time) }
    }
  }

  expect weather == plan.weather()
}

test "a weather's surface is that of its sea, apart from velocities" (plan: Plan) {
  weather = plan.weather()
  for time in plan_times {
    (surface, held) = (weather.at(time), weather.sea_at(time).at(time))
    for (point, other) in [
      (surface.above(place), held.above(place)),
      (surface.follow(place), held.follow(place)),
    ] {
      expect Point { ..point, velocity: other.velocity } == other
    }
  }
}

// This looks only ahead, since where a change is cut short, the velocity is the later one's.
const tick = 1e-5

fn speed_between(now: Vec3<F64>, next: Vec3<F64>, last: Vec3<F64>) -> Vec3<F64> {
  (next * 4.0 - now * 3.0 - last) / (2.0 * tick)
}

test "a point's velocity is how fast it moves, however changes interrupt each other" (plan: Plan) {
  (weather, schedule) = (plan.weather(), plain_schedule(plan.changes()))
  for time in plan_times {
    [now, next, last] = [time, time + tick, time + 2.0 * tick].map(moment => {
      carried(weather.sea_at(moment).waves, place, moment)
    }) else panic("it has 3 moments")

    // A new wave grows as the time to the power of 1.5, which ticks can only roughly follow.
    is_start = schedule.any(change => change.start == time)
    velocity = weather.at(time).follow(place).velocity
    expect is_close(velocity, speed_between(now, next, last), if is_start { 0.1 } else { 1e-5 })
    if is_start {
      expect velocity == weather.sea_at(time).at(time).follow(place).velocity
    }

    expect is_close(weather.at(time).above(now.xz()).velocity, velocity, 1e-6)
  }
}

test "every vertex moves at its velocity, in coarse meshes and faded edges too" {
  // These seas share some waves, which turn, and have more than one batch of them.
  [low, high] = [5.0, 8.0].map(speed => {
    Sea.looping(
      [Wind { speed }],
      7,
      Loop { size: 30.0, period: 30.0 },
      Options { waves_per_wind: 20 },
    )
  }) else panic("it has 2 seas")

  weather = Weather.new(low, [Change { sea: high, start: 0.0, duration: 2.0 }])
  time = each(0.5, 1.7)
  [now, next, last] = [time, time + tick, time + 2.0 * tick].map(moment => {
    surface = weather.at(moment)
    rings = surface.rings(Rings { center: place, spacing: 0.2, cells: 32, levels: 3 })
    coarse = surface.mesh(Grid { corner: place, spacing: 1.0, columns: 6, rows: 3 })
    rings.flat_map(mesh => mesh.vertices) + coarse.vertices
  }) else panic("it has 3 moments")

  for i, vertex in now {
    speed = speed_between(vertex.position, next[i].position, last[i].position)
    expect is_close(vertex.velocity, speed, 1e-6)
  }
}

test "whitecaps have the weather's velocities" {
  surface = rising().at(130.0)
  found = surface.whitecaps(Grid { corner: place, spacing: 9.0, columns: 19, rows: 19 })
  expect found.size > 0
  for point in found {
    expect is_close(point.velocity, surface.above(point.position.xz()).velocity, 1e-6)
  }
}

test "the water never jumps, on a mesh or off it" (plan: Plan) {
  (weather, schedule) = (plan.weather(), plain_schedule(plan.changes()))
  grid = Grid { corner: place, spacing: 2.0, columns: 3, rows: 1 }
  for time in plan_times {
    [earlier, now, later] = [time - 1e-9, time, time + 1e-9].map(moment => {
      surface = weather.at(moment)
      surface.mesh(grid).vertices + [surface.above(place)]
    }) else panic("it has 3 moments")

    is_cut = schedule.find_where(change => change.start == time) is some(index)
      and index > 0
      and time < schedule[index - 1].end()
    for i, point in now {
      for other in [earlier[i], later[i]] {
        expect is_close(point.position, other.position, 1e-6)
        expect is_close(point.normal, other.normal, 1e-6) and point.foam.is_near(other.foam, 1e-6)
      }

      expect is_close(point.velocity, later[i].velocity, 0.01)
      if not is_cut { expect is_close(point.velocity, earlier[i].velocity, 0.01) }
    }
  }
}

test "no wave becomes a spike, and together they never fold" (plan: Plan) {
  weather = plan.weather()
  for time in plan_times {
    waves = weather.sea_at(time).waves
    expect waves.all(wave => 2.0 * wave.amplitude / wave.wavelength <= 1.0 / 7.0 + 1e-15)
    expect waves.sum(wave => tau * wave.sway / wave.wavelength) <= 0.9 + 1e-12
  }
}

test "boats float on whole rings as the steepest seas cut each other short" (
  shapes: [Shape; 3],
  moment: u8,
) {
  set_time_limit(120s)
  [a, b, c] = shapes.map(shape => shaped_sea([shape])) else panic("it has 3 seas")
  changes = [
    Change { sea: b, start: 0.0, duration: 200.0 },
    Change { sea: c, start: 100.0, duration: 160.0 },
  ]

  surface = Weather.new(a, changes).at(F64(moment))
  rings = Rings { center: place, spacing: 1.0, cells: 32, levels: 2 }
  meshes = surface.rings(rings)
  expect open_sides(meshes) == 4 * 32
  for mesh in meshes {
    expect facing_areas(mesh).all(area => area > 0.0)
    for index in 0..mesh.triangles.size by 97 {
      corners = mesh.triangles[index].map(corner => mesh.vertices[corner].position)
      middle = (corners[0] + corners[1] + corners[2]) / 3.0
      expect surface.height_on_rings(rings, middle.xz()) is some(height)
        and height.is_near(middle.y, 1e-9)
    }
  }
}

fn expect_an_answer(weather: Weather, time: F64) {
  point = weather.at(time).above(place)
  expect point.position.y.abs() <= weather.sea_at(time).max_height()
  expect point.slope().is_finite() and point.velocity.is_finite()
}

test "any changes have an answer at any time" (
  steps: [(Wind, Finite, Period); 3],
  time: Finite,
  passed: Fraction,
) {
  changes = steps.map(((wind, start, duration)) => {
    Change { sea: Sea.new([wind], 1, Options { waves_per_wind: 4 }), start, duration }
  })

  weather = Weather.new(calm(), changes)
  expect_an_answer(weather, time)
  for change in changes {
    expect_an_answer(weather, change.start + passed * change.duration)
  }
}

// Shares and amplitudes can round to nothing here, and a late change can be shorter than a float's
// step.
test "there's an answer a hair from either end of a change" {
  (before, after) = each((calm(), breeze()), (breeze(), calm()))
  duration = each(1e-3, 1e9)
  start = each(0.0, -duration, 1.7e9, 1e300, -F64.max_value())
  end = start + duration
  weather = Weather.new(before, [Change { sea: after, start, duration }])
  expect weather.sea_at(start) == before
  for time in [start.nextafter(F64.infinity()), end.nextafter(start), end] {
    expect_an_answer(weather, time)
  }

  for digits in 0..330 by 3 {
    hair = duration * F64(0.1).powi(digits)
    for time in [start + hair, end - hair] { expect_an_answer(weather, time) }
  }
}

// Players share only seeds and changes, so a change to these numbers is a change to their water.
test "a weather doesn't drift between machines or versions" {
  var weather = rising_tiles()
  weather.add(Change { ..to_gale(), start: 125.0 })
  point = weather.at(140.0).above(place)
  expect (point.position.y, point.velocity.y) == (1.0055353969332699, -0.16438771762899212)
}
