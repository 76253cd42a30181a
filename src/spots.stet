// Finds which of the rings' triangles covers a spot, before any wave has moved them.
part of seas

// A place at rest, as one of the finest level's cells, counted from the origin, and how far across
// that cell it is. So the smallest step isn't lost in rounding, however far out the spot is.
data Spot { column: Int, row: Int, across: Vec2<F64> = vec2(0.0, 0.0) }

fn Spot.plus(self, cells: Vec2<F64>) -> Spot {
  total = @across + cells
  whole = total.map(part => part.floor())
  Spot { column: @column + count_of(whole.x), row: @row + count_of(whole.y), across: total - whole }
}

fn count_of(cells: F64) -> Whole {
  cells.to_int(-max_ratio, max_ratio) else panic("no step is longer than max_cells_apart")
}

// No place is more than this many of the finest cells from any vertex of any rings.
const max_cells_apart = 3e15

fn Spot.cells_from(self, other: Spot) -> Vec2<F64> {
  vec2(F64(@column - other.column), F64(@row - other.row)) + (@across - other.across)
}

// One of a level's triangles, with the indexes that it has in that level's mesh.
data RingTriangle { level: Level, corners: [u32; 3] }

fn Rings.spot_under(self, place: Place) -> Spot {
  Spot { column: 0, row: 0 }.plus(place / @spacing)
}

// The spot of one of a level's vertices.
fn Rings.spot_of(self, level: Level, column: Int, row: Int) -> Spot {
  (first_column, first_row) = @first_lines(level)
  Spot { column: (first_column + column) * (1 << level), row: (first_row + row) * (1 << level) }
}

// The nearest spot that the rings cover, which is the same one unless it's beyond their edge.
fn Rings.nearest_covered(self, spot: Spot) -> Spot {
  (least, most) = (@spot_of(@levels - 1, 0, 0), @spot_of(@levels - 1, @cells, @cells))
  Spot {
    column: spot.column.clamp(least.column, most.column),
    row: spot.row.clamp(least.row, most.row),
    across: vec2(
      if least.column <= spot.column < most.column { spot.across.x } else { 0.0 },
      if least.row <= spot.row < most.row { spot.across.y } else { 0.0 },
    ),
  }
}

// Where a triangle's corners rest, in the finest cells from a spot.
fn Rings.corners_from(self, triangle: RingTriangle, spot: Spot) -> [Vec2<F64>; 3] {
  map_corners(triangle.corners, index => {
    @spot_of(triangle.level, @column_of(index), @row_of(index)).cells_from(spot)
  })
}

// The spot has to be one that the rings cover.
fn Rings.triangle_at(self, spot: Spot) -> RingTriangle {
  claim @draws(result)

  (level, column, row) = @cell_at(spot)

  // On a level's edge, a triangle that's merged across two cells is listed under the second.
  second_column = if row == 0 or row == @cells - 1 { column | 1 } else { column }
  second_row = if column == 0 or column == @cells - 1 { row | 1 } else { row }
  proof seconds_are_drawn(self, level, column, row)
  var best: RingTriangle? = none, best_depth = -F64.infinity()
  for (x, z) in [(column, row), (second_column, row), (column, second_row)] {
    invariant if best is some(found) { @draws(found) }

    prove @draws_cell(level, x, z)
    prove @plain_halves(level, x, z) == @halves(level, x, z)
    for corners in @halves(level, x, z) {
      if not has_area(corners) { continue }
      triangle = RingTriangle { level, corners }
      depth = depth_inside(weights_of(@corners_from(triangle, spot), Vec2.zero()))
      if depth > best_depth { (best, best_depth) = (triangle, depth) }
    }
  }

  best else panic("a level's triangles cover all of its cells")
}

// The finest level that reaches the spot, and the column and row of its cell there.
fn Rings.cell_at(self, spot: Spot) -> (Level, Size, Size) {
  claim @draws_cell(result.0, result.1, result.2)

  last = @levels - 1
  for level in 0..last {
    invariant level == 0 or not @reaches(level - 1, spot)

    (column, row) = @cell_in(level, spot)
    if 0 <= column < @cells and 0 <= row < @cells { return (level, column, row) }
  }

  // A spot on the very last line has no cell after it, so it gets the one before.
  (column, row) = @cell_in(last, spot)
  (last, min(column, @cells - 1), min(row, @cells - 1))
}

fn Rings.cell_in(self, level: Level, spot: Spot) -> (Int, Int) {
  (first_column, first_row) = @first_lines(level)
  ((spot.column >> level) - first_column, (spot.row >> level) - first_row)
}

fn Rings.column_of(self, index: u32) -> Size { Int(index) % (@cells + 1) }
fn Rings.row_of(self, index: u32) -> Size { Int(index) / (@cells + 1) }

// Unlike `map`, this doesn't allocate a List.
inline fn map_corners<From, To: Plain>(corners: [From; 3], change: fn(From) -> To) -> [To; 3] {
  [change(corners[0]), change(corners[1]), change(corners[2])]
}

// The shares of a triangle's corners that add up to a point, which are its barycentric coordinates.
fn weights_of(corners: [Vec2<F64>; 3], point: Vec2<F64>) -> Vec3<F64> {
  // These are measured from a corner, since from a far point, rounding would lose the triangle.
  (b, c, target) = (corners[1] - corners[0], corners[2] - corners[0], point - corners[0])
  shares = vec2(target.cross(c), b.cross(target)) / b.cross(c)
  vec3(1.0 - shares.x - shares.y, shares.x, shares.y)
}

// The point that has these shares of the corners, which undoes weights_of.
fn weighted_sum(corners: [Vec2<F64>; 3], weights: Vec3<F64>) -> Vec2<F64> {
  corners[0] * weights.x + corners[1] * weights.y + corners[2] * weights.z
}

// How far a point is inside a triangle, as a share of its width. It's negative outside.
fn depth_inside(weights: Vec3<F64>) -> F64 { min(weights.x, min(weights.y, weights.z)) }
