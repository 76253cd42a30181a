// Makes a sea repeat in space and in time.
part of seas

pub type Period = F64 where 1e-3 <= it <= 1e9

// A looping sea repeats every `size` meters along both x and z, and every `period` seconds.
pub data Loop { size: Length, period: Period }

// The winds or swells gave waves, but all of them were too long or too slow for the loop.
pub data LoopTooSmall {}

pub LoopTooSmall is Shown {
  fn text(self) -> Text {
    "no wave fits in the loop, so it needs a larger size or a longer period"
  }
}

// Like Sea.new, but each wave's cycles are rounded to whole ones, first along x and z and then in
// time. A wave with none in space, or none in time, is left out, so a small loop has a lower sea.
// All that goes for swells too.
pub fn Sea.looping(
  winds: [Wind],
  seed: Int,
  repeat: Loop,
  options: Options = Options {},
  swells: [Swell] = [],
) -> Sea fails LoopTooSmall {
  claim if succeeds {
    every wave in result.waves { repeat.is_repeated_by(wave) }
  }

  // No wave that fits is lost, and the loop is refused only if there were waves and none fits.
  spec raised = choose_waves(winds, seed, options) + swell_waves(swells)
  claim if succeeds { repeat.keeps_all_that_fit(raised, result.waves) }
  claim fails == (raised.size > 0 and every wave in raised { not repeat.has_room_for(wave) })

  // Neither a wind's wave nor a lower swell can take over a swell's phase.
  claim if succeeds { repeat.keeps_phases(swell_waves(swells), result.waves) }
  claim never panics except [check_ranges]

  chosen = choose_waves(winds, seed, options)
  rolling = swell_waves(swells)
  Fitted { waves: fitted, swell_amplitudes } = repeat.fit_all(chosen, rolling)
  if fitted.is_empty() and chosen.size + rolling.size > 0 { fail LoopTooSmall {} }
  Sea.of_waves(fitted, options, swell_amplitudes, has_swell: rolling.size > 0)
}

// The waves that have any swell in them come last, and each has one of `swell_amplitudes`.
data Fitted { waves: List<Wave>, swell_amplitudes: List<F64> }

// A wave that's too steep once it's fitted and merged is lowered, since it wouldn't repeat at
// another length.
fn Loop.fit_all(self, waves: [Wave], swells: [Wave] = []) -> Fitted {
  claim every wave in result.waves { @is_repeated_by(wave) }
  claim every wave in result.waves { not wave.is_spike() }
  claim @keeps_all_that_fit(waves + swells, result.waves)
  claim @keeps_phases(swells, result.waves)
  claim (result.waves.size == 0) == every wave in waves + swells { not @has_room_for(wave) }
  claim never panics except [check_ranges]

  // The swells go in first, so that the seed can't move their crests.
  given = swells + waves
  var merged = @merge(given, swells.size)
  spec unsorted = merged

  // The waves are listed as their leaders were given, but with the swells last.
  merged.sort_by(one => one.leader + if one.leader < swells.size { given.size } else { 0 })
  fitted = merged.map(one => one.wave.lowered_to_stand())
  prove every one in unsorted {
    any wave in fitted {
      identical(wave, Wave { ..one.wave, amplitude: wave.amplitude })
    }
  }

  prove identical(given[..swells.size], swells)
  prove @keeps_all_that_fit(given, fitted)
  Fitted { waves: fitted, swell_amplitudes: merged.filter_map(one => one.swell_amplitude()) }
}

// A fitted wave. `leader` is the index of the one that gave it its phase and its place in the list,
// and `from_swells` is the amplitude of its swells alone, if it has any.
data Merged { wave: Wave, leader: Size, from_swells: F64? }

// The amplitude that it would end up with if there were no wind.
fn Merged.swell_amplitude(self) -> F64? {
  Wave { ..@wave, amplitude: try @from_swells }.lowered_to_stand().amplitude
}

// Waves that end up alike would stay in step forever, and might cancel out. So they become one wave
// that has the energy of them all. Its leader is the highest swell, or the first wave if there's a
// tie or no swell. The first `swell_count` waves are the swells.
fn Loop.merge(self, waves: [Wave], swell_count: Size) -> List<Merged> {
  proved require swell_count <= waves.size

  claim every one in result { @is_repeated_by(one.wave) }
  claim (result.size == 0) == every wave in waves { not @has_room_for(wave) }
  claim every wave in waves {
    if @has_room_for(wave) {
      any one in result { @completes(one.wave, @nearest_cycles(wave)) }
    }
  }

  claim every i in 0..swell_count {
    if @is_highest(waves[..swell_count], i) {
      any one in result {
        @completes(one.wave, @nearest_cycles(waves[i]))
          and identical(one.wave.phase, waves[i].phase)
      }
    }
  }

  claim never panics except [check_ranges]

  check_ranges(waves)
  var by_cycles = Map<Cycles, Merged>()
  for done, wave in waves {
    invariant every cycles, one in by_cycles {
      one.leader < done
        and @has_room_for(waves[one.leader])
        and @nearest_cycles(waves[one.leader]) == cycles
        and identical(one.wave.phase, waves[one.leader].phase)
    }

    invariant every cycles, one in by_cycles { @completes(one.wave, cycles) }
    invariant every earlier in waves[..done] {
      if @has_room_for(earlier) { by_cycles.has(@nearest_cycles(earlier)) }
    }

    invariant every cycles, one in by_cycles {
      every i in 0..min(done, swell_count) {
        if @nearest_cycles(waves[i]) == cycles {
          one.leader < swell_count and outranks(waves, one.leader, i)
        }
      }
    }

    cycles = @cycles_across(wave)
    fitted = @fit(wave, cycles) else continue
    if edit by_cycles.get(cycles) is some(same) {
      same.wave.amplitude = same.wave.amplitude.hypot(fitted.amplitude)
      if done >= swell_count { continue }
      same.from_swells = same.wave.amplitude
      if wave.amplitude > waves[same.leader].amplitude {
        (same.leader, same.wave.phase) = (done, wave.phase)
      }
    } else {
      from_swells = if done < swell_count { some(wave.amplitude) } else { none }
      by_cycles[cycles] = Merged { wave: fitted, leader: done, from_swells }
    }
  }

  by_cycles.values()
}

// How many cycles a wave completes across the tile, along x and z.
type Cycles = (Whole, Whole)

fn Loop.cycles_across(self, wave: Wave) -> Cycles {
  proved require wave.is_in_range()

  claim result == @nearest_cycles(wave)
  claim @can_hold(result)
  claim never panics

  cycles = wave.direction * (@size / wave.wavelength)
  prove cycles.x.abs() <= 3e4 * @size and cycles.y.abs() <= 3e4 * @size
  (nearest_whole(cycles.x), nearest_whole(cycles.y))
}

// Returns none if the wave would complete no cycles in space, or none in time.
fn Loop.fit(self, wave: Wave, cycles: Cycles) -> Wave? {
  proved require @can_hold(cycles)

  claim if result is some(fitted) { @completes(fitted, cycles) }
  claim if result is some(fitted) {
    spec repeats = nearest_whole(@period / natural_period(fitted.wavelength))
    repeats >= 1 and is_nearly(@period / fitted.period, repeats)
  }

  claim (result is not none) == @has_time_for(cycles)
  claim never panics

  if cycles == (0, 0) { return none }
  across = vec2(F64(cycles.0), F64(cycles.1))
  count = across.length()
  prove 0.9 <= count <= 2e16
  prove count <= 1e5 * @size
  wavelength = @size / count
  prove 1e-6 <= wavelength <= 2e9
  prove 1e-4 <= natural_period(wavelength) <= 1e5
  repeats = nearest_whole(@period / natural_period(wavelength))
  if repeats < 1 { return none }
  proof divides_evenly(@size, cycles.0, count)
  proof divides_evenly(@size, cycles.1, count)
  prove is_nearly(@period / (@period / F64(repeats)), repeats)
  Wave { ..wave, direction: across / count, wavelength, period: @period / F64(repeats) }
}
