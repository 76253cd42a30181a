// Adds up the waves at every point of a grid, which is where a frame's time goes.
//
// A wave's angle is a part that depends on x plus a part that depends on z. So sines and cosines
// are only taken once for each column and each row, and the angle sum formulas give the rest.
part of seas

// This many columns are worked on side by side.
const lanes = 4

type Lanes = [F64; lanes]

// The x part of one wave's angle, in each of a strip's columns.
data StripAngles { cosine: Lanes, sine: Lanes }

// All but the first `steady` waves shrink to nothing over this many cells at a grid's edges.
data Fade { steady: Size, cells: Size }

// How much is left of a fading wave on one of a grid's columns or rows.
fn Fade.strength(self, line: Int, line_count: Size) -> F64 {
  ramp(F64(min(line, line_count - 1 - line)), F64(@cells))
}

// Follows the point that rests at each x on each z, row by row. A point's result depends only on
// its own x, z and waves, to the last bit, which is what lets two meshes share an edge.
simd fn Surface.follow_grid(
  self,
  trains: [Train],
  xs: [F64],
  zs: [F64],
  fade: Fade,
) -> List<Point> {
  claim result.size == xs.size * zs.size

  strips = xs.chunks(lanes).map(strip => trains.map(train => train.strip_angles(strip)))
  var points = List<Point>(), row_angles = List<Vec2<F64>>()
  points.reserve(xs.size * zs.size)
  for row, z in zs {
    row_angles.clear()
    for train in trains {
      angle = angle_of(train.cycles_per_meter.y * z + train.phase)
      row_angles.push(vec2(angle.cos(), angle.sin()))
    }

    row_strength = fade.strength(row, zs.size)
    for strip, strip_angles in strips {
      invariant points.size == row * xs.size + min(strip * lanes, xs.size)

      first = strip * lanes
      var strengths = [0.0; lanes]
      for k in 0..lanes {
        strengths[k] = min(row_strength, fade.strength(first + k, xs.size))
      }

      motions = strip_motions(trains, strip_angles, row_angles, fade.steady, strengths)
      for k in 0..min(lanes, xs.size - first) {
        points.push(@point(vec2(xs[first + k], z) + motions[k].sine.shift, motions[k]))
      }
    }
  }

  points
}

// The last strip may have spare lanes, whose results are never used.
fn Train.strip_angles(self, xs: [F64]) -> StripAngles {
  require xs.size <= lanes

  var angles = StripAngles { cosine: [0.0; lanes], sine: [0.0; lanes] }
  for k, x in xs {
    angle = angle_of(@cycles_per_meter.x * x)
    angles.cosine[k] = angle.cos()
    angles.sine[k] = angle.sin()
  }

  angles
}

// Each of `row_angles` is a cosine and a sine.
inline fn strip_motions(
  trains: [Train],
  strip_angles: [StripAngles],
  row_angles: [Vec2<F64>],
  steady: Size,
  strengths: Lanes,
) -> [Motion; lanes] {
  require strip_angles.size == trains.size, row_angles.size == trains.size

  var sums = [[0.0; lanes]; 12]
  for index, train in trains {
    along_x = strip_angles[index]
    along_z = row_angles[index]
    var cosine = [0.0; lanes], sine = [0.0; lanes]
    for k in 0..lanes {
      cosine[k] = along_x.cosine[k] * along_z.x - along_x.sine[k] * along_z.y
      sine[k] = along_x.sine[k] * along_z.x + along_x.cosine[k] * along_z.y
    }

    if index >= steady {
      for k in 0..lanes {
        cosine[k] *= strengths[k]
        sine[k] *= strengths[k]
      }
    }

    terms = train.terms()
    for term in 0..7 {
      for k in 0..lanes { sums[term][k] += terms[term] * cosine[k] }
    }

    for term in 7..12 {
      for k in 0..lanes { sums[term][k] += terms[term] * sine[k] }
    }
  }

  var motions = [Motion {}; lanes]
  for k in 0..lanes {
    var terms = [0.0; 12]
    for term in 0..12 { terms[term] = sums[term][k] }
    motions[k] = Motion.of_terms(terms)
  }

  motions
}

// The seven cosine terms, and then the five sine terms.
inline fn Train.terms(self) -> [F64; 12] {
  CosineTerms { height, flow, squeeze_xx, squeeze_xz, squeeze_zz, fall } = @cosine
  SineTerms { shift, tilt, climb } = @sine
  [
    height,
    flow.x,
    flow.y,
    squeeze_xx,
    squeeze_xz,
    squeeze_zz,
    fall,
    shift.x,
    shift.y,
    tilt.x,
    tilt.y,
    climb,
  ]
}

inline fn Motion.of_terms(terms: [F64; 12]) -> Motion {
  Motion {
    cosine: CosineTerms {
      height: terms[0],
      flow: vec2(terms[1], terms[2]),
      squeeze_xx: terms[3],
      squeeze_xz: terms[4],
      squeeze_zz: terms[5],
      fall: terms[6],
    },
    sine: SineTerms {
      shift: vec2(terms[7], terms[8]),
      tilt: vec2(terms[9], terms[10]),
      climb: terms[11],
    },
  }
}
