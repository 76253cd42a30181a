// Makes a sea repeat in space and in time.
part of seas

// A looping sea repeats every `size` meters along both x and z, and every `period` seconds.
pub data Loop { size: Length, period: Period }

// The winds or swells gave waves, but all of them were too long or too slow for the loop.
pub data LoopTooSmall {}

pub LoopTooSmall is Shown {
  fn text(self) -> Text {
    "no wave fits in the loop, so it needs a larger size or a longer period"
  }
}

// Like Sea.new, but each wave's cycles are rounded to whole ones, first along x and z and then in
// time. A wave with none in space, or none in time, is left out, so a small loop has a lower sea.
// All that goes for swells too.
pub fn Sea.looping(
  winds: [Wind],
  seed: Int,
  repeat: Loop,
  options: Options = Options {},
  swells: [Swell] = [],
) -> Sea fails LoopTooSmall {
  claim if succeeds {
    every wave in result.waves { repeat.is_repeated_by(wave) }
  }

  // No wave that fits is lost, and the loop is refused only if there were waves and none fits.
  spec raised = choose_waves(winds, seed, options) + swell_waves(swells)
  claim if succeeds { repeat.keeps_all_that_fit(raised, result.waves) }
  claim fails == (raised.size > 0 and every wave in raised { not repeat.has_room_for(wave) })

  // Neither a wind's wave nor a lower swell can take over a swell's phase.
  claim if succeeds { repeat.keeps_phases(swell_waves(swells), result.waves) }
  claim never panics except [check_ranges]

  chosen = choose_waves(winds, seed, options)
  rolling = swell_waves(swells)
  fitted = repeat.fit_all(chosen, rolling)
  if fitted.is_empty() and chosen.size + rolling.size > 0 { fail LoopTooSmall {} }
  Sea.of_waves(fitted, options, was_given_swell: rolling.size > 0)
}

// A wave that's too steep once it's fitted and merged is lowered, since it wouldn't repeat at
// another length.
fn Loop.fit_all(self, blown: [Wave], swells: [Wave]) -> List<MarkedWave> {
  claim every one in result { @is_repeated_by(one.wave) and not one.wave.is_spike() }
  claim @keeps_all_that_fit(blown + swells, unmarked(result))
  claim @keeps_phases(swells, unmarked(result))
  claim (result.size == 0) == every wave in blown + swells { not @has_room_for(wave) }
  claim never panics except [check_ranges]

  tile = @merge(blown, swells)
  fitted = tile.listed().map(one => one.lowered_to_stand())
  proof listing_keeps_all(self, blown, swells, tile, fitted)
  fitted
}

// A loop's waves, by their cycles. Those that end up alike would stay in step forever, and might
// cancel out. So they become one wave that has the energy of them all.
data Tile { winds: Map<Cycles, MarkedWave>, swells: Map<Cycles, MergedSwells> }

// `leader` is the index of the swell that gives this wave its phase and its place in the list.
data MergedSwells { marked: MarkedWave, leader: Size }

fn Tile.listed(self) -> List<MarkedWave> {
  @winds.values() + @swells.values().sorted_by(one => one.leader).map(one => one.marked)
}

// A wind's wave that ends up like a swell only raises it, so that the seed can't move its crests.
fn Loop.merge(self, blown: [Wave], swells: [Wave]) -> Tile {
  claim @has_swells(result.swells, swells, swells.size) and @has_winds(result, blown)
  claim never panics except [check_ranges]

  check_ranges(blown)
  var tile = Tile { winds: Map(), swells: @merge_swells(swells) }
  for done, wave in blown {
    invariant @has_swells(tile.swells, swells, swells.size) and @has_winds(tile, blown[..done])

    cycles = @cycles_across(wave)
    fitted = @fit(wave, cycles) else continue
    if edit tile.swells.get(cycles) is some(same) {
      same.marked.wave.add_energy(wave)
    } else if edit tile.winds.get(cycles) is some(same) {
      same.wave.add_energy(wave)
    } else {
      tile.winds[cycles] = MarkedWave.of_wind(fitted)
    }
  }

  tile
}

// Each wave's leader is its highest swell, or the first of them on a tie.
fn Loop.merge_swells(self, swells: [Wave]) -> Map<Cycles, MergedSwells> {
  claim @has_swells(result, swells, swells.size)
  claim never panics except [check_ranges]

  check_ranges(swells)
  var merged = Map<Cycles, MergedSwells>()
  for index, swell in swells {
    invariant @has_swells(merged, swells, index)

    cycles = @cycles_across(swell)
    fitted = @fit(swell, cycles) else continue
    if edit merged.get(cycles) is some(same) {
      same.marked.wave.add_energy(swell)
      same.marked.swell_amplitude = same.marked.wave.amplitude
      if swell.amplitude > swells[same.leader].amplitude {
        (same.leader, same.marked.wave.phase) = (index, swell.phase)
      }
    } else {
      merged[cycles] = MergedSwells { marked: MarkedWave.of_swell(fitted), leader: index }
    }
  }

  merged
}

fn Wave.add_energy(edit self, other: Wave) { @amplitude = @amplitude.hypot(other.amplitude) }

// With no wind, a swell's wave would be lowered too.
fn MarkedWave.lowered_to_stand(self) -> MarkedWave {
  MarkedWave {
    wave: @wave.lowered_to_stand(),
    swell_amplitude: @swell_amplitude.map(amplitude => {
      Wave { ..@wave, amplitude }.lowered_to_stand().amplitude
    }),
  }
}

// How many cycles a wave completes across the tile, along x and z.
type Cycles = (Whole, Whole)

fn Loop.cycles_across(self, wave: Wave) -> Cycles {
  proved require wave.is_in_range()

  claim result == @nearest_cycles(wave)
  claim @can_hold(result)
  claim never panics

  cycles = wave.direction * (@size / wave.wavelength)
  prove cycles.x.abs() <= 3e4 * @size and cycles.y.abs() <= 3e4 * @size
  (nearest_whole(cycles.x), nearest_whole(cycles.y))
}

// Returns none if the wave would complete no cycles in space, or none in time.
fn Loop.fit(self, wave: Wave, cycles: Cycles) -> Wave? {
  proved require @can_hold(cycles)

  claim if result is some(fitted) { @completes(fitted, cycles) }
  claim if result is some(fitted) {
    spec repeats = nearest_whole(@period / natural_period(fitted.wavelength))
    repeats >= 1 and is_nearly(@period / fitted.period, repeats)
  }

  claim (result is not none) == @has_time_for(cycles)
  claim never panics

  if cycles == (0, 0) { return none }
  across = vec2(F64(cycles.0), F64(cycles.1))
  count = across.length()
  prove 0.9 <= count <= 2e16
  prove count <= 1e5 * @size
  wavelength = @size / count
  prove 1e-6 <= wavelength <= 2e9
  prove 1e-4 <= natural_period(wavelength) <= 1e5
  repeats = nearest_whole(@period / natural_period(wavelength))
  if repeats < 1 { return none }
  proof divides_evenly(@size, cycles.0, count)
  proof divides_evenly(@size, cycles.1, count)
  prove is_nearly(@period / (@period / F64(repeats)), repeats)
  Wave { ..wave, direction: across / count, wavelength, period: @period / F64(repeats) }
}
