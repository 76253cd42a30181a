// Makes a sea repeat in space and in time.
part of seas

pub type Period = F64 where 1e-3 <= it <= 1e9

// A looping sea repeats every `size` meters along both x and z, and every `period` seconds.
pub data Loop { size: Length, period: Period }

// The winds raised waves, but all of them were too long or too slow for the loop.
pub data LoopTooSmall {}

pub LoopTooSmall is Shown {
  fn text(self) -> Text {
    "no wave fits in the loop, so it needs a larger size or a longer period"
  }
}

// Like Sea.new, but each wave is changed to the nearest one that fits the loop. A wave that would
// complete less than half a cycle is left out, so a small loop has a lower sea.
pub fn Sea.looping(winds: [Wind], seed: Int, repeat: Loop, options: Options = Options {}) -> Sea
    fails LoopTooSmall {
  chosen = choose_waves(winds, seed, options)
  fitted = repeat.fit_all(chosen)
  if fitted.is_empty() and not chosen.is_empty() { fail LoopTooSmall {} }
  Sea.of_waves(fitted, options)
}

// Waves that end up alike would stay in step forever, and might cancel out. So they become one wave
// that has the energy of them all.
fn Loop.fit_all(self, waves: [Wave]) -> List<Wave> {
  var by_cycles = Map<(Whole, Whole), Wave>()
  for wave in waves {
    cycles = @cycles_across(wave)
    fitted = @fit(wave, cycles) else continue
    if edit by_cycles.get(cycles) is some(same) {
      same.amplitude = same.amplitude.hypot(fitted.amplitude)
    } else {
      by_cycles[cycles] = fitted
    }
  }

  by_cycles.values()
}

// The nearest whole numbers to the cycles that a wave completes across the tile, along x and z.
fn Loop.cycles_across(self, wave: Wave) -> (Whole, Whole) {
  cycles = wave.direction * (@size / wave.wavelength)
  (nearest_whole(cycles.x), nearest_whole(cycles.y))
}

// Returns none if the wave would complete no cycles in space, or none in time.
fn Loop.fit(self, wave: Wave, cycles: (Whole, Whole)) -> Wave? {
  claim if result is some(fitted) {
    is_nearly(fitted.direction.x * @size / fitted.wavelength, cycles.0)
      and is_nearly(fitted.direction.y * @size / fitted.wavelength, cycles.1)
  }

  claim if result is some(fitted) {
    spec repeats = nearest_whole(@period / natural_period(fitted.wavelength))
    repeats >= 1 and is_nearly(@period / fitted.period, repeats)
  }

  if cycles == (0, 0) { return none }
  across = vec2(F64(cycles.0), F64(cycles.1))
  count = across.length()
  prove 0.9 <= count <= 2e16
  wavelength = @size / count
  repeats = nearest_whole(@period / natural_period(wavelength))
  if repeats < 1 { return none }
  Wave { ..wave, direction: across / count, wavelength, period: @period / F64(repeats) }
}

// Whether a number of cycles is this whole number, apart from rounding.
spec fn is_nearly(cycles: F64, whole: Whole) -> Bool {
  (cycles - F64(whole)).abs() <= 1e-14 * (1.0 + F64(whole).abs())
}
