// The terms that the claims about loops use.
part of seas

// Whether the wave completes whole numbers of cycles along x, along z and in time.
spec fn Loop.is_repeated_by(self, wave: Wave) -> Bool {
  any cycles: Cycles { @completes(wave, cycles) }
}

spec fn Loop.completes(self, wave: Wave, cycles: Cycles) -> Bool {
  is_nearly(wave.direction.x * @size / wave.wavelength, cycles.0)
    and is_nearly(wave.direction.y * @size / wave.wavelength, cycles.1)
    and any repeats: Whole { repeats >= 1 and is_nearly(@period / wave.period, repeats) }
}

// Whether a number of cycles is this whole number, apart from rounding.
spec fn is_nearly(cycles: F64, whole: Whole) -> Bool {
  (cycles - F64(whole)).abs() <= 1e-14 * (1.0 + F64(whole).abs())
}

// Whether each wave that fits has a kept one with its nearest whole cycles.
spec fn Loop.keeps_all_that_fit(self, raised: [Wave], kept: [Wave]) -> Bool {
  every wave in raised {
    if @has_room_for(wave) {
      any fitted in kept { @completes(fitted, @nearest_cycles(wave)) }
    }
  }
}

// Whether the highest of each set that's merged has a kept wave with its cycles and its very phase.
spec fn Loop.keeps_phases(self, given: [Wave], kept: [Wave]) -> Bool {
  every i, wave in given {
    if @is_highest(given, i) {
      any fitted in kept {
        @completes(fitted, @nearest_cycles(wave)) and identical(fitted.phase, wave.phase)
      }
    }
  }
}

// Whether this wave fits, and is the highest of those that it would be merged with, or the first of
// the highest.
spec fn Loop.is_highest(self, waves: [Wave], index: Int) -> Bool {
  require 0 <= index < waves.size

  @has_room_for(waves[index]) and every i, other in waves {
    @nearest_cycles(other) != @nearest_cycles(waves[index]) or outranks(waves, index, i)
  }
}

spec fn outranks(waves: [Wave], index: Int, other: Int) -> Bool {
  require 0 <= index < waves.size, 0 <= other < waves.size

  waves[index].amplitude > waves[other].amplitude
    or (waves[index].amplitude == waves[other].amplitude and index <= other)
}

// Whether the wave completes at least half a cycle along x or z, and then at its new length, at
// least half of one in the period.
spec fn Loop.has_room_for(self, wave: Wave) -> Bool {
  opaque
  @has_time_for(@nearest_cycles(wave))
}

spec fn Loop.has_time_for(self, cycles: Cycles) -> Bool {
  opaque
  wavelength = @size / vec2(F64(cycles.0), F64(cycles.1)).length()
  cycles != (0, 0) and rounded(@period / natural_period(wavelength)) >= 1
}

spec fn Loop.nearest_cycles(self, wave: Wave) -> Cycles {
  opaque
  lengths = @size / wave.wavelength
  (rounded(wave.direction.x * lengths), rounded(wave.direction.y * lengths))
}

spec fn rounded(ratio: F64) -> Whole { ratio.round().to_int(-max_ratio, max_ratio) else 0 }

// No wave that's in range completes more cycles than this.
spec fn Loop.can_hold(self, cycles: Cycles) -> Bool {
  F64(cycles.0).abs() <= 4e4 * @size and F64(cycles.1).abs() <= 4e4 * @size
}

// A wave's direction and length are both divided by `count`, which cancels apart from rounding.
proof fn divides_evenly(size: Length, cycles: Whole, count: F64) {
  require 0.9 <= count <= 2e16
  claim is_nearly(F64(cycles) / count * size / (size / count), cycles)
}
