// Why two levels' triangles share whole sides, so that no vertex sits partway along one.
part of seas

// Whether the first `rows` rows have all their triangles.
spec fn Rings.is_covered(self, level: Level, triangles: [[u32; 3]], rows: Int) -> Bool {
  every row in 0..min(rows, @cells) {
    every column in 0..@cells { @is_cell_covered(level, triangles, column, row) }
  }
}

spec fn Rings.is_cell_covered(
  self,
  level: Level,
  triangles: [[u32; 3]],
  column: Size,
  row: Size,
) -> Bool {
  [first, second] = @plain_halves(level, column, row)
  @is_in_hole(level, column, row) or (is_listed(first, triangles) and is_listed(second, triangles))
}

spec fn is_listed(triangle: [u32; 3], triangles: [[u32; 3]]) -> Bool {
  not has_area(triangle) or triangles.has(triangle)
}

spec fn Rings.is_in_hole(self, level: Level, column: Int, row: Int) -> Bool {
  opaque
  @hole(level) is some((x, z)) and x <= column < x + @cells / 2 and z <= row < z + @cells / 2
}

spec fn Rings.plain_halves(self, level: Level, column: Size, row: Size) -> [[u32; 3]; 2] {
  opaque
  if column < @cells and row < @cells { @halves(level, column, row) } else { [[0; 3]; 2] }
}

proof fn sides_meet(rings: Rings, level: Level, fine: [[u32; 3]], coarse: [[u32; 3]]) {
  require level + 1 < rings.levels
  require rings.is_covered(level, fine, rings.cells),
    rings.is_covered(level + 1, coarse, rings.cells)
  claim rings.shares_sides(level, fine, coarse)

  if rings.hole(level + 1) is some((x, z)) {
    prove every edge: Edge {
      every step in 0..rings.cells / 2 {
        (from, to) = edge.step(step, rings.cells / 2)
        has_side(fine, rings.index(2 * from.0, 2 * from.1), rings.index(2 * to.0, 2 * to.1))
          and has_side(coarse, rings.index(x + to.0, z + to.1), rings.index(x + from.0, z + from.1))
      }
    } by {
      rim_has_side(rings, level, fine, edge, step)
      hole_has_side(rings, level + 1, coarse, x, z, edge, step)
    }
  }
}

// Of the two cells beside a step, it's the second that keeps a side, and stretches it over both.
proof fn rim_has_side(rings: Rings, level: Level, triangles: [[u32; 3]], edge: Edge, step: Size) {
  require level + 1 < rings.levels, step < rings.cells / 2
  require rings.is_covered(level, triangles, rings.cells)

  from = edge.step(step, rings.cells / 2).0
  to = edge.step(step, rings.cells / 2).1
  claim has_side(triangles, rings.index(2 * from.0, 2 * from.1), rings.index(2 * to.0, 2 * to.1))

  (column, row) = match edge {
    :least_x => (0, 2 * step + 1)
    :most_z => (2 * step + 1, rings.cells - 1)
    :most_x => (rings.cells - 1, 2 * step + 1)
    :least_z => (2 * step + 1, 0)
  }

  (a, b) = (rings.index(2 * from.0, 2 * from.1), rings.index(2 * to.0, 2 * to.1))
  prove cell_has_side(rings.halves(level, column, row), a, b)
}

proof fn hole_has_side(
  rings: Rings,
  level: Level,
  triangles: [[u32; 3]],
  x: Size,
  z: Size,
  edge: Edge,
  step: Size,
) {
  require rings.hole(level) == (x, z), step < rings.cells / 2
  require rings.is_covered(level, triangles, rings.cells)

  from = edge.step(step, rings.cells / 2).0
  to = edge.step(step, rings.cells / 2).1
  claim has_side(triangles, rings.index(x + to.0, z + to.1), rings.index(x + from.0, z + from.1))

  (column, row) = match edge {
    :least_x => (x - 1, z + step)
    :most_z => (x + step, z + rings.cells / 2)
    :most_x => (x + rings.cells / 2, z + step)
    :least_z => (x + step, z - 1)
  }

  (a, b) = (rings.index(x + to.0, z + to.1), rings.index(x + from.0, z + from.1))
  prove cell_has_side(rings.halves(level, column, row), a, b)
}

spec fn cell_has_side(halves: [[u32; 3]; 2], from: Int, to: Int) -> Bool {
  [first, second] = halves
  (has_area(first) and runs_along(first, from, to))
    or (has_area(second) and runs_along(second, from, to))
}
