// Makes a sea repeat in space and in time.
part of seas

pub type Period = F64 where 1e-3 <= it <= 1e9

// A looping sea repeats every `size` meters along both x and z, and every `period` seconds.
pub data Loop { size: Length, period: Period }

// The winds raised waves, but all of them were too long or too slow for the loop.
pub data LoopTooSmall {}

pub LoopTooSmall is Shown {
  fn text(self) -> Text {
    "no wave fits in the loop, so it needs a larger size or a longer period"
  }
}

// Like Sea.new, but each wave is changed to the nearest one that fits the loop. A wave that would
// complete less than half a cycle is left out, so a small loop has a lower sea.
pub fn Sea.looping(winds: [Wind], seed: Int, repeat: Loop, options: Options = Options {}) -> Sea
    fails LoopTooSmall {
  chosen = choose_waves(winds, seed, options)
  fitted = repeat.fit_all(chosen)
  if fitted.is_empty() and not chosen.is_empty() { fail LoopTooSmall {} }
  Sea.of_waves(fitted, options)
}

// Waves that end up alike would stay in step forever, and might cancel out. So they become one wave
// that has the energy of them all.
fn Loop.fit_all(self, waves: [Wave]) -> List<Wave> {
  var by_cycles = Map<(Int, Int), Wave>()
  for wave in waves {
    cycles = @cycles_across(wave)
    fitted = @fit(wave, cycles) else continue
    if edit by_cycles.get(cycles) is some(same) {
      same.amplitude = same.amplitude.hypot(fitted.amplitude)
    } else {
      by_cycles[cycles] = fitted
    }
  }

  by_cycles.values()
}

// The nearest whole numbers to the cycles that a wave completes across the tile, along x and z.
fn Loop.cycles_across(self, wave: Wave) -> (Int, Int) {
  cycles = wave.direction * (@size / wave.wavelength)
  (nearest_whole(cycles.x), nearest_whole(cycles.y))
}

// Returns none if the wave would complete no cycles in space, or none in time.
fn Loop.fit(self, wave: Wave, cycles: (Int, Int)) -> Wave? {
  if cycles == (0, 0) { return none }
  across = vec2(F64(cycles.0), F64(cycles.1))
  wavelength = @size / across.length()
  repeats = (@period / natural_period(wavelength)).round()
  if repeats < 1.0 { return none }
  Wave { ..wave, direction: across / across.length(), wavelength, period: @period / repeats }
}
