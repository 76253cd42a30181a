// A plain version of a weather's rules in NOTES.md, worked out from the first sea each time.
import ../seas { Change, Sea, Swell, Wave, Weather, foam_figures }
import ./model { carried, is_close }
import ./plans { Plan, crowded_changes, crowded_times, plan_times }
import ./samples { numbered_sea, place, roller }

data PlainSea { waves: List<PlainWave>, threshold: F64, height: F64, has_swell: Bool }
data PlainWave { wave: Wave, is_swell: Bool }
pub data PlainChange { sea: PlainSea, start: F64, duration: F64 }

// A swell's wave is known by the phase that it was given, which no wind's wave has. No generated
// loop fits a swell exactly, so what a wind adds to it never decides which of several it pairs
// with.
fn PlainSea.of(sea: Sea, swells: [Swell]) -> PlainSea {
  (threshold, height) = foam_figures(sea)
  waves = sea.waves.map(wave => {
    PlainWave { wave, is_swell: swells.any(swell => swell.phase == wave.phase) }
  })

  PlainSea { waves, threshold, height, has_swell: swells.any(swell => swell.height > 0.0) }
}

fn PlainChange.of(change: Change, swells: [Swell]) -> PlainChange {
  PlainChange {
    sea: PlainSea.of(change.sea, swells),
    start: change.start,
    duration: change.duration,
  }
}

pub fn PlainChange.end(self) -> F64 { @start + @duration }

pub fn plain_changes(plan: Plan) -> List<PlainChange> {
  plan.steps.map(step => PlainChange.of(step.change(), step.pick.swells()))
}

// The changes that happen, in order, with the starts that they really have.
pub fn plain_schedule(changes: [PlainChange]) -> List<PlainChange> {
  var left = changes.sorted_by(change => change.start), happening = List<PlainChange>()
  while not left.is_empty() {
    var start = left[0].start
    if happening.last_items(2) is [cut, cutting] and cutting.start < cut.end() {
      start = max(start, cutting.end())
    }

    due = left.count(change => change.start <= start)
    happening.push(PlainChange { ..left[due - 1], start })
    left.remove_range(0, due)
  }

  happening
}

fn plain_weather(first: PlainSea, changes: [PlainChange], time: F64) -> PlainSea {
  var sea = copy first
  begun = plain_schedule(changes).filter(change => change.start <= time)
  for index, change in begun {
    until = if index + 1 < begun.size { begun[index + 1].start } else { time }
    sea = plain_change(sea, change.sea, (until - change.start) / change.duration)
  }

  sea
}

fn plain_change(from: PlainSea, to: PlainSea, u: F64) -> PlainSea {
  if u <= 0.0 { return from }
  if u >= 1.0 { return to }
  share = 6.0 * u.powi(5) - 15.0 * u.powi(4) + 10.0 * u.powi(3)
  var partners: List<PlainWave?> = List.filled(from.waves.size, none), unpaired = copy to.waves
  for (by_phase, by_amplitude) in [(true, true), (true, false), (false, false)] {
    if by_phase and not (from.has_swell and to.has_swell) { continue }
    for i, plain in from.waves {
      if partners[i] is not none { continue }
      found = unpaired.find_where(candidate => {
        (wave, other) = (plain.wave, candidate.wave)
        candidate.is_swell == plain.is_swell
          and are_alike(wave, other)
          and (not by_phase or (other.phase - wave.phase).floor_mod(1.0) == 0.0)
          and (not by_amplitude or other.amplitude == wave.amplitude)
      })

      if found is some(index) { partners[i] = unpaired.remove(index) }
    }
  }

  var waves = List<PlainWave>()
  for i, wave in from.waves {
    waves.push(plain_wave(wave, partners[i] else absent(wave), share))
  }

  for wave in unpaired { waves.push(plain_wave(absent(wave), wave, share)) }

  PlainSea {
    waves: waves.sorted_by(plain => -plain.wave.wavelength),
    threshold: (1.0 - share) * from.threshold + share * to.threshold,
    height: ((1.0 - share) * from.height.powi(2) + share * to.height.powi(2)).sqrt(),
    has_swell: from.has_swell or to.has_swell,
  }
}

fn are_alike(a: Wave, b: Wave) -> Bool {
  a.direction.cross(b.direction).atan2(a.direction.dot(b.direction)).abs() <= 1e-13
    and (a.wavelength / b.wavelength).is_near(1.0, 1e-13)
    and (a.period / b.period).is_near(1.0, 1e-13)
}

fn absent(plain: PlainWave) -> PlainWave {
  PlainWave { ..plain, wave: Wave { ..plain.wave, amplitude: 0.0, sway: 0.0 } }
}

fn plain_wave(before: PlainWave, after: PlainWave, share: F64) -> PlainWave {
  (from, to) = (before.wave, after.wave)
  var turn = to.phase - from.phase
  while turn > 0.5 { turn -= 1.0 }
  while turn <= -0.5 { turn += 1.0 }

  longer = if to.wavelength > from.wavelength { to } else { from }
  wave = Wave {
    ..longer,
    phase: from.phase + share * turn,
    amplitude: ((1.0 - share) * from.amplitude.powi(2) + share * to.amplitude.powi(2)).sqrt(),
    sway: (1.0 - share) * from.sway + share * to.sway,
  }

  PlainWave { ..before, wave }
}

fn expect_plain_sea(weather: Weather, first: PlainSea, changes: [PlainChange], time: F64) {
  (found, plain) = (weather.sea_at(time), plain_weather(first, changes, time))
  (threshold, height) = foam_figures(found)
  expect threshold.is_near(plain.threshold, 1e-12)
  expect height.is_near(plain.height, 1e-10)
  expect found.waves.size == plain.waves.size
  for index, expected in plain.waves {
    moved = carried([found.waves[index]], place, time)
    expect is_close(moved, carried([expected.wave], place, time), 1e-9)
  }
}

test "a weather's seas are those of the plain rules" (plan: Plan) {
  (weather, changes) = (plan.weather(), plain_changes(plan))
  first = PlainSea.of(plan.first.sea(), plan.first.swells())
  for time in plan_times { expect_plain_sea(weather, first, changes, time) }
}

test "crowded changes follow the plain rules, in whatever order they're added" (seed: Int) {
  (first, changes) = (numbered_sea(0), crowded_changes(seed))
  var weather = Weather.new(first)
  for index, change in changes {
    weather.add(change)
    expect weather == Weather.new(first, changes[..=index])
  }

  plain = changes.map(change => PlainChange.of(change, [roller]))
  for time in crowded_times {
    expect_plain_sea(weather, PlainSea.of(first, [roller]), plain, time)
  }
}
