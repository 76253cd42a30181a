// Finds which of the rings' triangles covers a spot, before any wave has moved them.
part of seas

// A spot is measured in the finest level's cells, from that level's first column and row. Unlike a
// place, it's as exact far from the origin as near it.
type Spot = Vec2<F64>

// One of a level's triangles, with the indexes that it has in that level's mesh.
data RingTriangle { level: Level, corners: [u32; 3] }

// The spot of a level's vertex, which is always in whole cells.
fn Rings.spot_of(self, level: Level, column: Int, row: Int) -> Spot {
  (origin, first) = (@first_lines(0), @first_lines(level))
  vec2(
    F64((first.0 + column) * (1 << level) - origin.0),
    F64((first.1 + row) * (1 << level) - origin.1),
  )
}

// The nearest spot that the rings cover, which is the same one unless it's beyond their edge.
fn Rings.nearest_covered(self, spot: Spot) -> Spot {
  spot.max(@spot_of(@levels - 1, 0, 0)).min(@spot_of(@levels - 1, @cells, @cells))
}

// The spot has to be one that the rings cover.
fn Rings.triangle_at(self, spot: Spot) -> RingTriangle {
  (level, column, row) = @cell_at(spot)
  in_cells = (spot - @spot_of(level, 0, 0)) / F64(1 << level)

  // On a level's edge, a triangle that's merged across two cells is listed under the second.
  second_column = if row == 0 or row == @cells - 1 { column | 1 } else { column }
  second_row = if column == 0 or column == @cells - 1 { row | 1 } else { row }
  for (x, z) in [(column, row), (second_column, row), (column, second_row)] {
    for corners in @halves(level, x, z) {
      at_rest = arrays.map(corners, index => vec2(F64(@column_of(index)), F64(@row_of(index))))
      if has_area(corners) and is_inside(weights_of(at_rest, in_cells)) {
        return RingTriangle { level, corners }
      }
    }
  }

  panic("a level's triangles cover all of its cells")
}

// The finest level that reaches the spot, and the column and row of its cell there.
fn Rings.cell_at(self, spot: Spot) -> (Level, Size, Size) {
  last = @levels - 1
  for level in 0..last {
    (column, row) = @cell_in(level, spot)
    if 0 <= column < @cells and 0 <= row < @cells { return (level, column, row) }
  }

  // A spot on the very last line has no cell after it, so it gets the one before.
  (column, row) = @cell_in(last, spot)
  (last, min(column, @cells - 1), min(row, @cells - 1))
}

// This rounds just once, to a finest cell, so that all the levels agree on which side of a seam a
// spot is.
fn Rings.cell_in(self, level: Level, spot: Spot) -> (Int, Int) {
  (origin, first) = (@first_lines(0), @first_lines(level))
  (x, z) = (origin.0 + whole_cells(spot.x), origin.1 + whole_cells(spot.y))
  ((x >> level) - first.0, (z >> level) - first.1)
}

fn whole_cells(cells: F64) -> Whole {
  cells.floor().to_int(-max_ratio, max_ratio)
    else panic("no rings are 1e15 of their finest cells wide")
}

fn Rings.column_of(self, index: u32) -> Size { Int(index) % (@cells + 1) }
fn Rings.row_of(self, index: u32) -> Size { Int(index) / (@cells + 1) }

// The shares of a triangle's corners that add up to a point, which are its barycentric coordinates.
fn weights_of(corners: [Vec2<F64>; 3], point: Vec2<F64>) -> Vec3<F64> {
  (a, b, c) = (corners[0] - point, corners[1] - point, corners[2] - point)
  areas = vec3(b.cross(c), c.cross(a), a.cross(b))
  areas / (areas.x + areas.y + areas.z)
}

// Rounding may leave a point that's on a triangle's side this far outside it, as a share of its
// width.
const side_tolerance = 1e-9

fn is_inside(weights: Vec3<F64>) -> Bool {
  min(weights.x, min(weights.y, weights.z)) >= -side_tolerance
}
