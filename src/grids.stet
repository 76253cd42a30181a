// Adds up the waves at every point of a grid, which is where a frame's time goes.
//
// A wave's angle is a part that depends on x plus a part that depends on z. So sines and cosines
// are only taken once for each column and each row, and the angle sum formulas give the rest.
part of seas

// This many columns are worked on side by side.
const lanes = 4

type Lanes = [F64; lanes]

const zeros: Lanes = [0.0; lanes]

// One wave's angle, or just its x part, in each of a strip's columns.
data StripAngles { cosine: Lanes, sine: Lanes }

// All but the first `steady` waves shrink to nothing over this many cells at a grid's edges.
data Fade { steady: Size, cells: Size }

// How much is left of a fading wave on one of a grid's columns or rows.
fn Fade.strength(self, line: Int, line_count: Size) -> F64 {
  ramp(F64(min(line, line_count - 1 - line)), F64(@cells))
}

// The same in each lane of the strip that starts at column `first`, on a row with this strength.
inline fn Fade.strip_strengths(self, first: Size, columns: Size, row_strength: F64) -> Lanes {
  var strengths = zeros
  for k in 0..lanes {
    strengths[k] = min(row_strength, @strength(first + k, columns))
  }

  strengths
}

// Follows the point that rests at each x on each z, row by row. A point's result depends only on
// its own x, z and waves, to the last bit, which is what lets two meshes share an edge. The
// trains have to be the surface's first ones.
simd fn Surface.follow_grid(
  self,
  trains: [Train],
  xs: [F64],
  zs: [F64],
  fade: Fade,
) -> List<Point> {
  proved require trains.size <= @trains.size

  claim result.size == xs.size * zs.size
  claim are_placed(result, trains, xs, zs, fade)
  claim every point in result { point.has_valid_foam() }

  strips = strips_of(trains, xs)
  var points = List<Point>(), row_angles = List<Vec2<F64>>()
  points.reserve(xs.size * zs.size)
  for row, z in zs {
    row_angles.clear()
    for done, train in trains {
      invariant row_angles.size == done
      invariant every i in 0..done { identical(row_angles[i], trains[i].along_z(z)) }

      angle = angle_of(train.cycles_per_meter.y * z + train.phase)
      row_angles.push(vec2(angle.cos(), angle.sin()))
    }

    row_strength = fade.strength(row, zs.size)
    for strip, strip_angles in strips {
      invariant points.size == row * xs.size + min(strip * lanes, xs.size)

      first = strip * lanes
      strengths = fade.strip_strengths(first, xs.size, row_strength)
      motions = @strip_motions(trains, strip_angles, row_angles, fade.steady, strengths)
      for k in 0..min(lanes, xs.size - first) {
        invariant are_placed(points, trains, xs, zs, fade)

        column = first + k
        proof lane_is_plain(trains, strip_angles, row_angles, k, xs[column], z, fade, strengths[k])
        points.push(@point(vec2(xs[column], z) + motions[k].sine.shift, motions[k]))
      }
    }
  }

  points
}

// The position that follow_grid gives one point, to the last bit, without the rest of its grid.
simd fn grid_position(trains: [Train], x: F64, z: F64, steady: Size, strength: F64) -> Vec3<F64> {
  claim identical(result, placed(trains, x, z, steady, strength))

  var moved = vec3(0.0, 0.0, 0.0)
  var done: Size = 0
  while done < trains.size {
    invariant done <= trains.size
      and identical(moved, carry(trains[..done], x, z, steady, strength))

    batch = trains[done..].first_items(batch_size)
    (cosines, sines) = batch_angles(batch, x, z)
    for k, train in batch {
      invariant identical(moved, carry(trains[..done + k], x, z, steady, strength))

      whole = vec2(cosines[k], sines[k])
      angle = if done + k < steady { whole } else { whole * strength }
      moved.x += train.sine.shift.x * angle.y
      moved.y += train.cosine.height * angle.x
      moved.z += train.sine.shift.y * angle.y
    }

    done += batch.size
  }

  vec3(x + moved.x, moved.y, z + moved.z)
}

type Batch = [F64; batch_size]

// The cosines and the sines of a few waves' angles at one point.
inline fn batch_angles(batch: [Train], x: F64, z: F64) -> (Batch, Batch) {
  require batch.size <= batch_size

  claim every k, train in batch {
    identical(vec2(result.0[k], result.1[k]), angle_sum(train.along_x(x), train.along_z(z)))
  }

  var x_parts = [0.0; batch_size], z_parts = [0.0; batch_size]
  for k, train in batch {
    x_parts[k] = angle_of(train.cycles_per_meter.x * x)
    z_parts[k] = angle_of(train.cycles_per_meter.y * z + train.phase)
  }

  var cosines = [0.0; batch_size], sines = [0.0; batch_size]
  for k in 0..batch_size {
    (a, b) = (x_parts[k], z_parts[k])
    cosines[k] = a.cos() * b.cos() - a.sin() * b.sin()
    sines[k] = a.sin() * b.cos() + a.cos() * b.sin()
  }

  (cosines, sines)
}

inline fn strips_of(trains: [Train], xs: [F64]) -> List<List<StripAngles>> {
  claim result.size == xs.size.ceil_div(lanes)
  claim every strip, angles in result { is_strip(angles, trains, xs, strip * lanes) }

  List.filled_by(xs.size.ceil_div(lanes), strip => {
    trains.map(train => train.strip_angles(xs.chunk_up_to(strip, lanes)))
  })
}

// The last strip may have spare lanes, whose results are never used.
fn Train.strip_angles(self, xs: [F64]) -> StripAngles {
  require xs.size <= lanes

  claim every k, x in xs { identical(result.lane(k), @along_x(x)) }

  var angles = StripAngles { cosine: zeros, sine: zeros }
  for k, x in xs {
    invariant every j in 0..k { identical(angles.lane(j), @along_x(xs[j])) }

    angle = angle_of(@cycles_per_meter.x * x)
    angles.cosine[k] = angle.cos()
    angles.sine[k] = angle.sin()
  }

  angles
}

// Each of `row_angles` is a cosine and a sine. The trains have to be the surface's first ones.
inline fn Surface.strip_motions(
  self,
  trains: [Train],
  strip_angles: [StripAngles],
  row_angles: [Vec2<F64>],
  steady: Size,
  strengths: Lanes,
) -> [Motion; lanes] {
  require strip_angles.size == trains.size, row_angles.size == trains.size

  claim every k in 0..lanes {
    identical(
      result[k].carry(),
      lane_sum(trains, strip_angles, row_angles, k, steady, strengths[k], trains.size),
    )
  }

  var sums = StripSums {}
  for index, train in trains {
    invariant every k in 0..lanes {
      identical(
        sums.motion(k).carry(),
        lane_sum(trains, strip_angles, row_angles, k, steady, strengths[k], index),
      )
    }

    sums.add(train, strip_angles[index].turned(row_angles[index], index >= steady, strengths))
  }

  var motions = [Motion {}; lanes]
  for k in 0..lanes { motions[k] = sums.motion(k) }

  // Growth has a pass of its own, so that a steady sea doesn't pay for it.
  if not @growths.is_empty() {
    growths = strip_growths(@growths[..trains.size], strip_angles, row_angles, steady, strengths)
    for k in 0..lanes { motions[k].add_growth(growths[k]) }
  }

  motions
}

// The velocity that the waves' growth adds in each lane.
inline fn strip_growths(
  growths: [Growth],
  strip_angles: [StripAngles],
  row_angles: [Vec2<F64>],
  steady: Size,
  strengths: Lanes,
) -> [Vec3<F64>; lanes] {
  require strip_angles.size == growths.size, row_angles.size == growths.size

  var x = zeros, y = zeros, z = zeros
  for index, growth in growths {
    angles = strip_angles[index].turned(row_angles[index], index >= steady, strengths)
    add_product(edit x, growth.shift.x, angles.sine)
    add_product(edit y, growth.height, angles.cosine)
    add_product(edit z, growth.shift.y, angles.sine)
  }

  var velocities = [vec3(0.0, 0.0, 0.0); lanes]
  for k in 0..lanes { velocities[k] = vec3(x[k], y[k], z[k]) }

  velocities
}

// Adds the z part to each angle, and scales a fading wave's cosines and sines by their strengths.
inline fn StripAngles.turned(
  self,
  along_z: Vec2<F64>,
  is_fading: Bool,
  strengths: Lanes,
) -> StripAngles {
  claim every k in 0..lanes {
    whole = angle_sum(@lane(k), along_z)
    identical(result.lane(k), if is_fading { whole * strengths[k] } else { whole })
  }

  var cosine = zeros, sine = zeros
  for k in 0..lanes {
    cosine[k] = @cosine[k] * along_z.x - @sine[k] * along_z.y
    sine[k] = @sine[k] * along_z.x + @cosine[k] * along_z.y
  }

  if is_fading {
    for k in 0..lanes {
      cosine[k] *= strengths[k]
      sine[k] *= strengths[k]
    }
  }

  StripAngles { cosine, sine }
}

// The terms of a Motion, each with a sum for every lane, so that a wave is added to them as
// vectors.
data StripSums {
  height: Lanes = zeros,
  flow_x: Lanes = zeros,
  flow_z: Lanes = zeros,
  squeeze_xx: Lanes = zeros,
  squeeze_xz: Lanes = zeros,
  squeeze_zz: Lanes = zeros,
  fall: Lanes = zeros,
  shift_x: Lanes = zeros,
  shift_z: Lanes = zeros,
  tilt_x: Lanes = zeros,
  tilt_z: Lanes = zeros,
  climb: Lanes = zeros,
}

inline fn StripSums.add(edit self, train: Train, angles: StripAngles) {
  claim every k in 0..lanes {
    identical(@motion(k), (old self).motion(k).plus(train, angles.lane(k)))
  }

  add_product(edit @height, train.cosine.height, angles.cosine)
  add_product(edit @flow_x, train.cosine.flow.x, angles.cosine)
  add_product(edit @flow_z, train.cosine.flow.y, angles.cosine)
  add_product(edit @squeeze_xx, train.cosine.squeeze_xx, angles.cosine)
  add_product(edit @squeeze_xz, train.cosine.squeeze_xz, angles.cosine)
  add_product(edit @squeeze_zz, train.cosine.squeeze_zz, angles.cosine)
  add_product(edit @fall, train.cosine.fall, angles.cosine)
  add_product(edit @shift_x, train.sine.shift.x, angles.sine)
  add_product(edit @shift_z, train.sine.shift.y, angles.sine)
  add_product(edit @tilt_x, train.sine.tilt.x, angles.sine)
  add_product(edit @tilt_z, train.sine.tilt.y, angles.sine)
  add_product(edit @climb, train.sine.climb, angles.sine)
}

inline fn StripSums.motion(self, k: Int) -> Motion {
  require 0 <= k < lanes

  Motion {
    cosine: CosineTerms {
      height: @height[k],
      flow: vec2(@flow_x[k], @flow_z[k]),
      squeeze_xx: @squeeze_xx[k],
      squeeze_xz: @squeeze_xz[k],
      squeeze_zz: @squeeze_zz[k],
      fall: @fall[k],
    },
    sine: SineTerms {
      shift: vec2(@shift_x[k], @shift_z[k]),
      tilt: vec2(@tilt_x[k], @tilt_z[k]),
      climb: @climb[k],
    },
  }
}

inline fn add_product(edit sums: Lanes, term: F64, factors: Lanes) {
  claim every k in 0..lanes { identical(sums[k], (old sums)[k] + term * factors[k]) }

  for k in 0..lanes { sums[k] += term * factors[k] }
}
