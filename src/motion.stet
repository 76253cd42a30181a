// Adds up what the waves do to one point of the surface.
part of seas

// The quantities that follow the cosine of a wave's angle, and so are greatest at its crest.
data CosineTerms {
  height: F64 = 0.0,
  flow: Vec2<F64> = vec2(0.0, 0.0),  // The velocity along the water.
  // How much neighboring points are pushed together, as a symmetric matrix.
  squeeze_xx: F64 = 0.0,
  squeeze_xz: F64 = 0.0,
  squeeze_zz: F64 = 0.0,
  fall: F64 = 0.0,  // The downward acceleration in deep water, as a share of gravity.
}

// Those that follow its sine, and so are greatest halfway between a crest and a trough.
data SineTerms {
  shift: Vec2<F64> = vec2(0.0, 0.0),  // How far the point is from where it rests.
  tilt: Vec2<F64> = vec2(0.0, 0.0),   // The slope, if points weren't shifted.
  climb: F64 = 0.0,                   // The upward velocity.
}

CosineTerms is vector
SineTerms is vector

// A wave at one moment, with all that doesn't depend on the place worked out.
data Train {
  wavelength: F64,
  cycles_per_meter: Vec2<F64>,
  phase: F64,
  cosine: CosineTerms,
  sine: SineTerms,
}

// `turning` is how many cycles a second a change of weather is adding to the wave's phase.
fn Wave.at(self, time: Finite, turning: F64 = 0.0) -> Train {
  wavenumber = tau / @wavelength
  frequency = tau / @period - tau * turning
  Train {
    wavelength: @wavelength,
    cycles_per_meter: @direction / @wavelength,
    phase: @phase - time.floor_mod(@period) / @period,
    cosine: CosineTerms {
      height: @amplitude,
      flow: @direction * (@sway * frequency),
      squeeze_xx: @squeeze() * @direction.x * @direction.x,
      squeeze_xz: @squeeze() * @direction.x * @direction.y,
      squeeze_zz: @squeeze() * @direction.y * @direction.y,
      fall: @amplitude * wavenumber,
    },
    sine: SineTerms {
      shift: @direction * -@sway,
      tilt: @direction * (-@amplitude * wavenumber),
      climb: @amplitude * frequency,
    },
  }
}

// How fast a change of weather is adding to a train's height and to its shift. These are kept apart
// from its other terms, so that a steady sea doesn't pay for them.
data Growth { height: F64, shift: Vec2<F64> }

// What that adds to the velocity of a point.
inline fn Growth.velocity(self, cosine: F64, sine: F64) -> Vec3<F64> {
  vec3(@shift.x * sine, @height * cosine, @shift.y * sine)
}

// Drops the whole cycles, so that what's added to the angle later isn't lost in rounding.
fn angle_of(cycles: F64) -> F64 { tau * (cycles - cycles.round_half_even()) }

// The place and the offset are kept apart so that a small offset is still exact far from the
// origin.
inline fn Train.angle_at(self, place: Vec2<F64>, offset: Vec2<F64>) -> F64 {
  angle_of(@cycles_per_meter.dot(place) + @phase) + tau * @cycles_per_meter.dot(offset)
}

data Motion { cosine: CosineTerms = CosineTerms {}, sine: SineTerms = SineTerms {} }

inline fn Motion.add(edit self, train: Train, cosine: F64, sine: F64) {
  @cosine += train.cosine * cosine
  @sine += train.sine * sine
}

// This is how a change's extra velocity gets into every point, whether it's alone or in a grid.
inline fn Motion.add_growth(edit self, velocity: Vec3<F64>) {
  @cosine.flow += velocity.xz()
  @sine.climb += velocity.y
}

fn Motion.velocity(self) -> Vec3<F64> { vec3(@cosine.flow.x, @sine.climb, @cosine.flow.y) }

// Sines and cosines are taken for this many waves at once, so that they can use vectors.
const batch_size = 16

// The motion of the point that rests at `place + offset`, apart from any growth.
simd fn motion_at(trains: [Train], place: Vec2<F64>, offset: Vec2<F64>) -> Motion {
  var motion = Motion {}
  for batch in trains.chunks(batch_size) {
    var angles = [0.0; batch_size], cosines = [0.0; batch_size], sines = [0.0; batch_size]
    for k, train in batch { angles[k] = train.angle_at(place, offset) }
    for k in 0..batch_size { (cosines[k], sines[k]) = (angles[k].cos(), angles[k].sin()) }
    for k, train in batch { motion.add(train, cosines[k], sines[k]) }
  }

  motion
}

// The same, with the waves' growth. It's a copy for speed: sharing the loop with motion_at, or just
// its sines and cosines, by an inline helper makes every height at least a tenth slower.
simd fn growing_motion_at(
  trains: [Train],
  growths: [Growth],
  place: Vec2<F64>,
  offset: Vec2<F64>,
) -> Motion {
  var motion = Motion {}, growth = vec3(0.0, 0.0, 0.0)
  for number, batch in trains.chunks(batch_size) {
    var angles = [0.0; batch_size], cosines = [0.0; batch_size], sines = [0.0; batch_size]
    for k, train in batch { angles[k] = train.angle_at(place, offset) }
    for k in 0..batch_size { (cosines[k], sines[k]) = (angles[k].cos(), angles[k].sin()) }
    for k, train in batch {
      motion.add(train, cosines[k], sines[k])
      growth += growths[number * batch_size + k].velocity(cosines[k], sines[k])
    }
  }

  motion.add_growth(growth)
  motion
}

// Turns a short step on the moving surface into the step between the same two points at rest. The
// determinant is positive because the surface can't fold.
fn Motion.unsqueeze(self, step: Vec2<F64>) -> Vec2<F64> {
  xx = 1.0 - @cosine.squeeze_xx
  zz = 1.0 - @cosine.squeeze_zz
  xz = @cosine.squeeze_xz
  vec2(zz * step.x + xz * step.y, xz * step.x + xx * step.y) / (xx * zz - xz * xz)
}
