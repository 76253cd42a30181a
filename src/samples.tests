// The places, waves and seas that the tests share.
import vectors { Vec2, vec2 }
import ../seas { Change, Loop, Options, Sea, Speed, Swell, Wave, Weather, Wind, sea_of }

pub const origin = vec2(0.0, 0.0)

// Heights and velocities are taken here, unless a test says otherwise.
pub const place = vec2(20.0, 5.0)

pub const roller = Swell { height: 2.0, period: 10.0 }

pub fn windless(swells: [Swell], options: Options = Options {}) -> Sea {
  Sea.new([], 1, options, swells)
}

pub fn open_roller(direction: F64) -> Sea { windless([Swell { ..roller, direction }]) }

// Each of these is a roller with a heading of its own.
pub fn numbered_sea(number: Int) -> Sea { open_roller(0.01 * F64(number)) }

pub fn calm() -> Sea { Sea.new([], 1) }
pub fn breeze() -> Sea { Sea.new([Wind { speed: 5.0 }], 1) }

pub fn tiled(speed: Speed) -> Sea {
  Sea.looping([Wind { speed }], 7, Loop { size: 200.0, period: 30.0 })
}

pub fn to_gale(options: Options = Options {}) -> Change {
  sea = Sea.new([Wind { speed: 15.0, direction: 1.2 }], 2, options)
  Change { sea, start: 100.0, duration: 60.0 }
}

pub fn rising() -> Weather { Weather.new(breeze(), [to_gale()]) }

pub type Conditions = ripples | fresh | crossing | storm | rollers | surf

pub fn Conditions.winds(self) -> List<Wind> {
  match self {
    :ripples => [Wind { speed: 2.0 }]
    :fresh => [Wind { speed: 8.0, direction: 0.5 }]
    :crossing => [Wind { speed: 12.0, spread: 0.2 }, Wind { speed: 7.0, direction: 2.0 }]
    :storm => [Wind { speed: 30.0, direction: -0.8, spread: 0.0 }]
    :rollers => []
    :surf => [Wind { speed: 6.0, direction: 1.0 }]
  }
}

// Three of these have the same period and heading, and one is too steep.
pub fn Conditions.swells(self) -> List<Swell> {
  swell = Swell { height: 1.0, period: 7.0, direction: 0.7 }
  (higher, later) = (Swell { ..swell, height: 2.0 }, Swell { ..swell, phase: 0.4 })
  match self {
    :rollers => [later, higher, swell, Swell { height: 9.0, period: 3.0, direction: -2.0 }]
    :surf => [Swell { ..swell, height: 0.5 }, swell]
    else => []
  }
}

// Generated floats are mostly tiny or huge, so a place and a time are made from these.
pub data Trial { conditions: Conditions, seed: Int, x: i16, z: i16, ticks: i16 }

pub fn Trial.sea(self, options: Options = Options {}) -> Sea {
  Sea.new(@conditions.winds(), @seed, options, @conditions.swells())
}

pub fn Trial.looping(self, repeat: Loop, options: Options = Options {}) -> Sea {
  Sea.looping(@conditions.winds(), @seed, repeat, options, @conditions.swells())
}

pub fn Trial.place(self) -> Vec2<F64> { vec2(F64(@x), F64(@z)) * 0.037 }
pub fn Trial.time(self) -> F64 { F64(@ticks) / 60.0 }

// The loop changes the waves' speeds, and leaves out a storm's longest waves.
pub fn Trial.sea_each_way(self, options: Options = Options {}) -> Sea {
  if each(false, true) {
    @looping(Loop { size: 60.0, period: 17.0 }, options)
  } else {
    @sea(options)
  }
}

// A wave that's too steep for circles, so that a sea of it is as near to folding as any can be.
// It's also steeper than any one wave of a sea may be, so `steepest_sea` takes it in thirds.
pub fn steep_wave(wavelength: F64, heading: F64, phase: F64 = 0.0) -> Wave {
  amplitude = wavelength / 5.0
  direction = vec2(heading.cos(), heading.sin())
  Wave { direction, wavelength, period: 4.0, phase, amplitude, sway: amplitude }
}

// Splits each steep wave into three that stay in step, and so add up to the same water.
pub fn steepest_sea(waves: [Wave]) -> Sea {
  sea_of(waves.flat_map(wave => {
    List.filled(3, Wave { ..wave, amplitude: wave.amplitude / 3.0, sway: wave.sway / 3.0 })
  }))
}

// The bytes that a steep wave's length, heading and phase are drawn from.
pub type Shape = (u8, u8, u8)

// The steepest sea of these waves. They're four spacings long, plus a step for each unit of their
// first byte. By default that's up to 15 spacings, so in rings some of them fade.
pub fn shaped_sea(shapes: [Shape], spacing: F64 = 1.0, steps_per_spacing: F64 = 24.0) -> Sea {
  steepest_sea(shapes.map(((length, heading, phase)) => {
    spacings = 4.0 + F64(length) / steps_per_spacing
    steep_wave(spacing * spacings, F64(heading) / 40.0, F64(phase) / 256.0)
  }))
}
