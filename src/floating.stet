// Finds the height of the water that rings draw over a place, without making their meshes.
//
// It's the search of search.stet, on flat triangles. All the levels make one sheet that can't fold,
// so just one spot of it can be carried over a place. To let a guess stray beyond the outermost
// edge, a spot there is taken to sway as the nearest one on the edge does.
part of seas

// A fade adds a little to the waves' squeeze, which can make it 93%, and far from the origin so
// does rounding. A step multiplies the miss by this at worst.
const max_drawn_squeeze = 0.98

// Even at that rate, this many steps are enough. It usually takes one or two.
const max_drawn_steps = 3300

// A place may be this far outside a triangle, as a share of its width, and still count as under it.
// Otherwise rounding could keep the search from reaching a place that's on a side.
const side_tolerance = 1e-10

// Further than this many spacings from the origin, rounding can turn a triangle over.
const max_exact_spacings = 1e14

// The height of the flat triangle of `rings(rings)` that's over this place, or none if no triangle
// is. It may be inexact beyond 1e14 spacings from the origin.
pub fn Surface.height_on_rings(self, rings: Rings, place: Place) -> F64? {
  claim if result is some(height) and place.max_abs_component() <= 1e14 * rings.spacing {
    @is_drawn_at(rings, place, height)
  }

  var guess = @guess_on_rings(rings, place, rings.spot_under(place))
  for _ in 0..max_drawn_steps {
    if guess.height is some(height) { return height }
    if guess.is_beyond_edge() { return none }
    newton = @guess_on_rings(rings, place, guess.spot.plus(-guess.newton_step()))
    guess = if newton.miss.length() <= max_squeeze * guess.miss.length() {
      newton
    } else {
      @guess_on_rings(rings, place, guess.spot.plus(-guess.miss))
    }
  }

  // Among turned triangles the search may never settle, but it does come within a few cells.
  if place.max_abs_component() > max_exact_spacings * rings.spacing { return guess.spot_height }
  panic("rings that can't fold either have a triangle over a place, or end before it")
}

// A guess at the spot that the waves have carried over a place. Its distances along the water are
// in the finest cells, as a spot's are.
data RingGuess {
  spot: Spot,
  spot_height: F64,  // How high it's carried.
  past_edge: Vec2<F64>,  // How far the spot is beyond the outermost edge.
  miss: Vec2<F64>,  // How far from the place it's really carried.
  per_x: Vec2<F64>,  // How much further it would be carried for each cell along x,
  per_z: Vec2<F64>,  // and along z.
  height: F64?,  // This is the answer, if any part of the spot's triangle is over the place.
}

fn Surface.guess_on_rings(self, rings: Rings, place: Place, spot: Spot) -> RingGuess {
  claim if result.height is some(height) { @is_drawn_at(rings, place, height) }

  covered = rings.nearest_covered(spot)
  triangle = rings.triangle_at(covered)
  at_rest = rings.corners_from(triangle, covered)
  moved = @moved_corners(rings, triangle)
  misses = map_corners(moved, corner => (corner.xz() - place) / rings.spacing)
  weights = weights_of(at_rest, Vec2.zero())
  miss = weighted_sum(misses, weights)
  cell = F64(1 << triangle.level)
  per_x = (weighted_sum(misses, weights_of(at_rest, vec2(cell, 0.0))) - miss) / cell
  per_z = (weighted_sum(misses, weights_of(at_rest, vec2(0.0, cell))) - miss) / cell
  past_edge = spot.cells_from(covered)
  RingGuess {
    spot,
    spot_height: heights_of(moved).dot(weights),
    past_edge,
    miss: miss + past_edge,
    per_x: if past_edge.x == 0.0 { per_x } else { vec2(1.0, 0.0) },
    per_z: if past_edge.y == 0.0 { per_z } else { vec2(0.0, 1.0) },
    height: flat_height(moved, place),
  }
}

fn Surface.moved_corners(self, rings: Rings, triangle: RingTriangle) -> [Vec3<F64>; 3] {
  proved require triangle.level < rings.levels

  claim every i in 0..3 {
    identical(result[i], @indexed_position(rings, triangle.level, triangle.corners[i]))
  }

  map_corners(triangle.corners, index => {
    @ring_position(rings, triangle.level, rings.column_of(index), rings.row_of(index))
  })
}

// The waves can only squeeze so much of the way to the right spot into the miss. So this tells when
// that spot has to be beyond the edge too.
fn RingGuess.is_beyond_edge(self) -> Bool {
  @miss.length() < (1.0 - max_drawn_squeeze) * @past_edge.length()
}

// The step back that would leave no miss, if this triangle went on forever.
fn RingGuess.newton_step(self) -> Vec2<F64> {
  step = vec2(@miss.cross(@per_z), @per_x.cross(@miss)) / @per_x.cross(@per_z)

  // Far enough from the origin, rounding can leave a triangle with no area.
  if step.length() <= max_cells_apart { step } else { @miss }
}

// The height of a flat triangle over a place, or none if it isn't over it.
fn flat_height(corners: [Vec3<F64>; 3], place: Place) -> F64? {
  claim if result is some(height) {
    is_flat_at(corners[0], corners[1], corners[2], place, height)
  }

  weights = weights_of(map_corners(corners, corner => corner.xz()), place)
  if depth_inside(weights) >= -side_tolerance { heights_of(corners).dot(weights) } else { none }
}

fn heights_of(corners: [Vec3<F64>; 3]) -> Vec3<F64> {
  vec3(corners[0].y, corners[1].y, corners[2].y)
}
