// A plain version of where a grid's vertices go, one vertex at a time. It does the same arithmetic
// as the lanes in grids.stet, so the two agree to the last bit.
part of seas

// The cosine and sine of the part of a wave's angle that depends on x.
spec fn Train.along_x(self, x: F64) -> Vec2<F64> {
  opaque
  angle = angle_of(@cycles_per_meter.x * x)
  vec2(angle.cos(), angle.sin())
}

spec fn Train.along_z(self, z: F64) -> Vec2<F64> {
  opaque
  angle = angle_of(@cycles_per_meter.y * z + @phase)
  vec2(angle.cos(), angle.sin())
}

spec fn angle_sum(a: Vec2<F64>, b: Vec2<F64>) -> Vec2<F64> {
  vec2(a.x * b.x - a.y * b.y, a.y * b.x + a.x * b.y)
}

// Adds the wave's motion to a sum, given its angle's cosine and sine.
spec fn Train.added_to(self, sum: Vec3<F64>, angle: Vec2<F64>) -> Vec3<F64> {
  vec3(
    sum.x + @sine.shift.x * angle.y,
    sum.y + @cosine.height * angle.x,
    sum.z + @sine.shift.y * angle.y,
  )
}

// How far the waves carry the point that rests at (x, z), if all but the first `steady` are faded.
spec fn carry(trains: [Train], x: F64, z: F64, steady: Int, strength: F64) -> Vec3<F64> {
  decreases trains.size

  if trains.size == 0 { return vec3(0.0, 0.0, 0.0) }
  n = trains.size - 1
  before = carry(trains[..n], x, z, steady, strength)
  angle = angle_sum(trains[n].along_x(x), trains[n].along_z(z))
  trains[n].added_to(before, if n < steady { angle } else { angle * strength })
}

spec fn placed(trains: [Train], x: F64, z: F64, steady: Int, strength: F64) -> Vec3<F64> {
  moved = carry(trains, x, z, steady, strength)
  vec3(x + moved.x, moved.y, z + moved.z)
}

// Where the waves put that point if none of them fades.
spec fn placed_by_all(trains: [Train], x: F64, z: F64) -> Vec3<F64> { placed(trains, x, z, 0, 1.0) }

proof fn nothing_fades(trains: [Train], x: F64, z: F64, steady: Int, strength: F64) {
  require steady >= trains.size or identical(strength, 1.0)
  decreases trains.size
  claim identical(carry(trains, x, z, steady, strength), carry(trains, x, z, 0, 1.0))

  if trains.size > 0 {
    n = trains.size - 1
    nothing_fades(trains[..n], x, z, steady, strength)
    angle = angle_sum(trains[n].along_x(x), trains[n].along_z(z))

    // A fading wave at full strength is multiplied by 1, which changes no bit of either number.
    times_one(angle.x)
    times_one(angle.y)
  }
}

proof fn times_one(value: F64) { claim identical(value * 1.0, value) }

spec fn Fade.strength_at(self, column: Size, row: Size, columns: Size, rows: Size) -> F64 {
  min(@strength(row, rows), @strength(column, columns))
}

// Whether these are a grid's first vertices, row by row.
spec fn are_placed(points: [Point], trains: [Train], xs: [F64], zs: [F64], fade: Fade) -> Bool {
  every index, point in points { is_placed(point.position, index, trains, xs, zs, fade) }
}

spec fn is_placed(
  position: Vec3<F64>,
  index: Int,
  trains: [Train],
  xs: [F64],
  zs: [F64],
  fade: Fade,
) -> Bool {
  opaque
  if not (0 < xs.size <= 1 << 48 and zs.size <= 1 << 48 and index >= 0) { return false }
  (column, row) = (index % xs.size, index / xs.size)
  if row >= zs.size { return false }
  strength = fade.strength_at(column, row, xs.size, zs.size)
  identical(position, placed(trains, xs[column], zs[row], fade.steady, strength))
}

proof fn unfaded_grid(points: [Point], trains: [Train], xs: [F64], zs: [F64], fade: Fade) {
  require are_placed(points, trains, xs, zs, fade), fade.steady == trains.size, xs.size > 0
  claim every index, point in points {
    index / xs.size < zs.size
      and identical(point.position, placed_by_all(trains, xs[index % xs.size], zs[index / xs.size]))
  } by {
    (column, row) = (index % xs.size, index / xs.size)
    nothing_fades(
      trains,
      xs[column],
      zs[row],
      fade.steady,
      fade.strength_at(column, row, xs.size, zs.size),
    )
  }
}

spec fn StripAngles.lane(self, k: Int) -> Vec2<F64> {
  require 0 <= k < lanes

  vec2(@cosine[k], @sine[k])
}

spec fn Motion.carry(self) -> Vec3<F64> { vec3(@sine.shift.x, @cosine.height, @sine.shift.y) }

// Adds a wave to every term, given its angle's cosine and sine.
spec fn Motion.plus(self, train: Train, angle: Vec2<F64>) -> Motion {
  Motion { cosine: @cosine + train.cosine * angle.x, sine: @sine + train.sine * angle.y }
}

// What one lane holds after the first `count` waves.
spec fn lane_sum(
  trains: [Train],
  strip_angles: [StripAngles],
  row_angles: [Vec2<F64>],
  k: Int,
  steady: Int,
  strength: F64,
  count: Int,
) -> Vec3<F64> {
  require 0 <= k < lanes, count <= trains.size, count <= strip_angles.size, count <= row_angles.size
  decreases count

  if count <= 0 { return vec3(0.0, 0.0, 0.0) }
  n = count - 1
  before = lane_sum(trains, strip_angles, row_angles, k, steady, strength, n)
  angle = angle_sum(strip_angles[n].lane(k), row_angles[n])
  trains[n].added_to(before, if n < steady { angle } else { angle * strength })
}

// Whether these are each wave's angles in the columns that start at `first`.
spec fn is_strip(angles: [StripAngles], trains: [Train], xs: [F64], first: Int) -> Bool {
  angles.size == trains.size and every i, train in trains {
    every k in 0..lanes {
      if 0 <= first + k < xs.size { identical(angles[i].lane(k), train.along_x(xs[first + k])) }
    }
  }
}

proof fn lane_is_plain(
  trains: [Train],
  strip_angles: [StripAngles],
  row_angles: [Vec2<F64>],
  k: Int,
  x: F64,
  z: F64,
  fade: Fade,
  strength: F64,
) {
  require 0 <= k < lanes, strip_angles.size == trains.size, row_angles.size == trains.size
  require every i in 0..trains.size { identical(strip_angles[i].lane(k), trains[i].along_x(x)) }
  require every i in 0..trains.size { identical(row_angles[i], trains[i].along_z(z)) }
  claim identical(
    lane_sum(trains, strip_angles, row_angles, k, fade.steady, strength, trains.size),
    carry(trains, x, z, fade.steady, strength),
  )

  prove every n in 0..=trains.size {
    identical(
      lane_sum(trains, strip_angles, row_angles, k, fade.steady, strength, n),
      carry(trains[..n], x, z, fade.steady, strength),
    )
  }
}
