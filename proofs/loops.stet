// The terms that the claims about loops use, and why fitting loses no wave or phase.
part of seas

// Whether the wave completes whole numbers of cycles along x, along z and in time.
spec fn Loop.is_repeated_by(self, wave: Wave) -> Bool {
  any cycles: Cycles { @completes(wave, cycles) }
}

spec fn Loop.completes(self, wave: Wave, cycles: Cycles) -> Bool {
  is_nearly(wave.direction.x * @size / wave.wavelength, cycles.0)
    and is_nearly(wave.direction.y * @size / wave.wavelength, cycles.1)
    and any repeats: Whole { repeats >= 1 and is_nearly(@period / wave.period, repeats) }
}

// Whether a number of cycles is this whole number, apart from rounding.
spec fn is_nearly(cycles: F64, whole: Whole) -> Bool {
  (cycles - F64(whole)).abs() <= 1e-14 * (1.0 + F64(whole).abs())
}

// Whether each wave that fits has a kept one with its nearest whole cycles.
spec fn Loop.keeps_all_that_fit(self, raised: [Wave], kept: [Wave]) -> Bool {
  every wave in raised {
    if @has_room_for(wave) {
      any fitted in kept { @completes(fitted, @nearest_cycles(wave)) }
    }
  }
}

// Whether the highest of each set that's merged has a kept wave with its cycles and its very phase.
spec fn Loop.keeps_phases(self, given: [Wave], kept: [Wave]) -> Bool {
  every i, wave in given {
    if @is_highest(given, i) {
      any fitted in kept {
        @completes(fitted, @nearest_cycles(wave)) and identical(fitted.phase, wave.phase)
      }
    }
  }
}

// Whether this wave fits, and is the highest of those that it would be merged with, or the first of
// the highest.
spec fn Loop.is_highest(self, waves: [Wave], index: Int) -> Bool {
  require 0 <= index < waves.size

  @has_room_for(waves[index]) and every i, other in waves {
    @nearest_cycles(other) != @nearest_cycles(waves[index]) or outranks(waves, index, i)
  }
}

spec fn outranks(waves: [Wave], index: Int, other: Int) -> Bool {
  require 0 <= index < waves.size, 0 <= other < waves.size

  waves[index].amplitude > waves[other].amplitude
    or (waves[index].amplitude == waves[other].amplitude and index <= other)
}

// Whether the wave completes at least half a cycle along x or z, and then at its new length, at
// least half of one in the period.
spec fn Loop.has_room_for(self, wave: Wave) -> Bool {
  opaque
  @has_time_for(@nearest_cycles(wave))
}

spec fn Loop.has_time_for(self, cycles: Cycles) -> Bool {
  opaque
  wavelength = @size / vec2(F64(cycles.0), F64(cycles.1)).length()
  cycles != (0, 0) and rounded(@period / natural_period(wavelength)) >= 1
}

spec fn Loop.nearest_cycles(self, wave: Wave) -> Cycles {
  opaque
  lengths = @size / wave.wavelength
  (rounded(wave.direction.x * lengths), rounded(wave.direction.y * lengths))
}

spec fn rounded(ratio: F64) -> Whole { ratio.round().to_int(-max_ratio, max_ratio) else 0 }

// Whether these are the first `count` swells, fitted and merged, each with its leader's phase.
spec fn Loop.has_swells(
  self,
  merged: Map<Cycles, MergedSwells>,
  swells: [Wave],
  count: Int,
) -> Bool {
  require 0 <= count <= swells.size

  (every i in 0..count {
    if @has_room_for(swells[i]) { merged.has(@nearest_cycles(swells[i])) }
  })
    and every cycles, one in merged {
      one.leader < count
        and @has_room_for(swells[one.leader])
        and @nearest_cycles(swells[one.leader]) == cycles
        and @completes(one.marked.wave, cycles)
        and identical(one.marked.wave.phase, swells[one.leader].phase)
        and every i in 0..count {
          if @nearest_cycles(swells[i]) == cycles { outranks(swells, one.leader, i) }
        }
    }
}

// Whether each of these waves that fits is in the tile, which has no other wind's wave.
spec fn Loop.has_winds(self, tile: Tile, blown: [Wave]) -> Bool {
  (every cycles, one in tile.winds { @completes(one.wave, cycles) })
    and (tile.winds.size == 0 or any wave in blown { @has_room_for(wave) })
    and every wave in blown {
      cycles = @nearest_cycles(wave)
      if @has_room_for(wave) { tile.winds.has(cycles) or tile.swells.has(cycles) }
    }
}

// No wave that's in range completes more cycles than this.
spec fn Loop.can_hold(self, cycles: Cycles) -> Bool {
  F64(cycles.0).abs() <= 4e4 * @size and F64(cycles.1).abs() <= 4e4 * @size
}

// A wave's direction and length are both divided by `count`, which cancels apart from rounding.
proof fn divides_evenly(size: Length, cycles: Whole, count: F64) {
  require 0.9 <= count <= 2e16
  claim is_nearly(F64(cycles) / count * size / (size / count), cycles)
}

proof fn listing_keeps_all(
  repeat: Loop,
  blown: [Wave],
  swells: [Wave],
  tile: Tile,
  fitted: [MarkedWave],
) {
  require repeat.has_swells(tile.swells, swells, swells.size), repeat.has_winds(tile, blown)
  require tile.is_listed_in(fitted)
  claim every one in fitted { repeat.is_repeated_by(one.wave) }
  claim repeat.keeps_all_that_fit(blown + swells, unmarked(fitted))
  claim repeat.keeps_phases(swells, unmarked(fitted))
  claim (fitted.size == 0) == every wave in blown + swells { not repeat.has_room_for(wave) }
}

// Whether these are just the tile's waves, apart from their amplitudes.
spec fn Tile.is_listed_in(self, listed: [MarkedWave]) -> Bool {
  listed.size == @winds.size + @swells.size
    and (every _, wind in @winds {
      any one in listed { is_scaled_from(one.wave, wind.wave) }
    })
    and (every _, swell in @swells {
      any one in listed { is_scaled_from(one.wave, swell.marked.wave) }
    })
    and every one in listed {
      (any _, wind in @winds { is_scaled_from(one.wave, wind.wave) })
        or any _, swell in @swells { is_scaled_from(one.wave, swell.marked.wave) }
    }
}

spec fn is_scaled_from(wave: Wave, original: Wave) -> Bool {
  identical(wave, Wave { ..original, amplitude: wave.amplitude })
}
