import ./src/samples { steep_wave, steepest_sea }

// A sea of just these waves, none of which is a swell's.
pub fn sea_of(waves: [Wave], options: Options = Options {}) -> Sea {
  Sea.of_waves(waves.map(MarkedWave.of_wind), options, was_given_swell: false)
}

// The threshold and the significant height that a sea's foam goes by.
pub fn foam_figures(sea: Sea) -> (F64, F64) {
  (sea.foam_rule.threshold, sea.foam_rule.roughness.powi(4))
}

const fresh_wind = Wind { speed: 8.0, direction: 0.5 }

test "the seed decides the sea" (seed: i32) {
  expect Sea.new([fresh_wind], seed).waves == Sea.new([fresh_wind], seed).waves
  expect Sea.new([fresh_wind], seed).waves != Sea.new([fresh_wind], Int(seed) + 1).waves
}

test "a second wind adds its own waves, and leaves the first one's" {
  alone = Sea.new([fresh_wind], 1)
  both = Sea.new([fresh_wind, fresh_wind], 1)
  expect Set.of(both.waves.map(wave => wave.phase.bits())).size == 96
  expect alone.waves.all(wave => both.waves.any(other => Wave { ..other, sway: wave.sway } == wave))
  expect (both.significant_height() / alone.significant_height()).powi(2).is_near(2.0, 1e-9)
}

test "waves are listed longest first" {
  waves = Sea.new([fresh_wind, Wind { speed: 15.0 }], 1).waves
  for i in 1..waves.size { expect waves[i - 1].wavelength >= waves[i].wavelength }
}

test "with no wind, the sea is flat" {
  sea = Sea.new([], 1)
  expect sea.significant_height() == 0.0 and sea.max_height() == 0.0 and sea.max_sway() == 0.0
}

// The loop is large enough to keep every wave, at very nearly its own length.
fn made_each_way(options: Options) -> Sea {
  if each(false, true) {
    Sea.looping([fresh_wind], 1, Loop { size: 1e7, period: 1e5 }, options)
  } else {
    Sea.new([fresh_wind], 1, options)
  }
}

test "a sea has as many waves as were asked for" {
  count = each(1, 5, 100)
  expect made_each_way(Options { waves_per_wind: count }).waves.size == count
}

test "a sea's waves reach down to the shortest that was asked for, and no further" {
  shortest = each(0.01, 0.5, 6.0)
  sea = made_each_way(Options { waves_per_wind: 200, shortest_wavelength: shortest })
  expect 0.9999 * shortest <= sea.waves[199].wavelength <= 1.05 * shortest
}

test "a sea has the steepness that was asked for, looping or not" {
  steepness = each(0.0, 0.3)
  waves = made_each_way(Options { steepness }).waves
  expect waves.size == 48 and waves.all(wave => wave.sway == steepness * wave.amplitude)
}

test "a sea foams as readily as was asked for, looping or not" {
  foam_threshold = each(0.0, 1.0)
  surface = made_each_way(Options { foam_threshold }).at(0.0)
  found = surface.whitecaps(Grid { corner: vec2(0.0, 0.0), spacing: 7.3, columns: 19, rows: 19 })

  // With no threshold, it's most of the half that's above still water.
  expect if foam_threshold == 0.0 { 120 < found.size < 200 } else { found.is_empty() }
}

test "the bounds for culling are reached where all the waves line up" {
  waves = [steep_wave(3.0, 0.0), steep_wave(10.0, 0.0), steep_wave(70.0, 0.0)]
  whole = steepest_sea(waves)
  sea = whole.for_spacing(each(0.5, 1.0))

  // They all start at a crest here, and have the same period of 4 s.
  rest = vec2(0.0, 0.0)
  expect sea.at(0.0).follow(rest).position.y.is_near(sea.max_height(), 1e-12)
  expect sea.at(1.0).follow(rest).position.x.is_near(sea.max_sway(), 1e-12)
}

// Players and saved games share only a seed, so a change to these numbers is a change to their
// seas.
test "a seed's sea doesn't drift between machines or versions" {
  point = Sea.new([fresh_wind], 7).at(12.5).above(vec2(30.0, -4.0))
  expect point.position.y == 0.3637787593269938
}

// Changes with any bit of any number, and with their order.
fn fingerprint(numbers: [F64]) -> Text {
  var hash = u64(0)
  for number in numbers {
    mixed = (hash ^ number.bits()) *% 0x9e37_79b9_7f4a_7c15
    hash = mixed ^ (mixed >> 29)
  }

  hash.hex(16)
}

fn wave_numbers(wave: Wave) -> List<F64> {
  Wave { direction, wavelength, period, phase, amplitude, sway } = wave
  [direction.x, direction.y, wavelength, period, phase, amplitude, sway]
}

fn point_numbers(point: Point) -> List<F64> {
  [point.position, point.normal, point.velocity].flat_map(v => [v.x, v.y, v.z]) + [point.foam]
}

// The calm raises no waves, but still takes up its position in the list.
const mixed_winds: List<Wind> = [
  Wind { speed: 14.0, direction: -2.0, spread: 0.4 },
  Wind { speed: 0.0 },
  Wind { speed: 6.0, direction: 7.0 },
  fresh_wind,
]

const unusual = Options {
  waves_per_wind: 21,
  shortest_wavelength: 1.5,
  steepness: 0.2,
  foam_threshold: 0.1,
}

// This one drops some waves, merges others, and leaves some with equal lengths to be put in order.
const small_loop = Loop { size: 60.0, period: 17.0 }

fn wave_print(sea: Sea) -> Text { fingerprint(sea.waves.flat_map(wave_numbers)) }

test "the waves of several winds don't drift" {
  expect wave_print(Sea.new(mixed_winds, 7)) == "b9e055a909ae874a"
  expect wave_print(Sea.new(mixed_winds, Int.min_value(), unusual)) == "320aeec83a48ea10"
}

test "the waves of a looping sea don't drift" {
  expect wave_print(Sea.looping(mixed_winds, 7, small_loop)) == "ae484aa29223f9ee"
  expect wave_print(Sea.looping(mixed_winds, Int.min_value(), small_loop, unusual))
    == "0b3460f9d1a4699f"
}

test "the points and meshes of a sea don't drift" {
  surface = Sea.new(mixed_winds, 7).at(-4321.5)
  places = List.filled_by(200, i => vec2(F64(i) * 13.7, F64(i) * -5.1))
  grid = Grid { corner: vec2(-80.0, 31.0), spacing: 0.7, columns: 21, rows: 14 }
  levels = surface.rings(Rings { center: vec2(9.0, -200.0), spacing: 0.4, cells: 32, levels: 2 })
  expect fingerprint(places.flat_map(place => point_numbers(surface.above(place))))
    == "d9781835a942aaa3"
  expect fingerprint(places.flat_map(rest => point_numbers(surface.follow(rest))))
    == "17cf9f82fafdbcf8"
  expect fingerprint(surface.mesh(grid).vertices.flat_map(point_numbers)) == "0a3677f4866d0594"
  expect fingerprint(levels.flat_map(mesh => mesh.vertices.flat_map(point_numbers)))
    == "2698a758fe472642"
}

test "a seed's high bits count too" {
  expect Sea.new([fresh_wind], 7).waves
    != Sea.new([fresh_wind], 7 + (1 << each(31, 32, 53, 62))).waves
}
