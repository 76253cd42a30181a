// Meshes at several levels of detail, which fit together around a viewer.
part of seas

// Each level's edges have to lie on the next level's grid, with room for its short waves to fade.
pub type RingCells = CellCount where it >= 32 and it % 4 == 0

// With this many, even a spacing of a millimeter reaches around the Earth.
pub type LevelCount = Int where 1 <= it <= 32

type Level = Int where 0 <= it < 32

// The first level is a square around `center`, with this spacing and `cells` cells on a side. Each
// one after it has twice the spacing and twice the width, and a hole for the one before.
pub data Rings { center: Place, spacing: Length, cells: RingCells = 64, levels: LevelCount = 6 }

// Returns a mesh for each level, finest first. Where two meet, their vertices are exactly the same.
// The levels follow the center in whole cells, so the water doesn't swim as the viewer moves.
pub fn Surface.rings(self, rings: Rings) -> List<Mesh> {
  claim result.size == rings.levels
  claim every mesh in result {
    every triangle in mesh.triangles { is_within(triangle, mesh.vertices.size) }
  }

  claim every mesh in result {
    every vertex in mesh.vertices { vertex.has_valid_foam() }
  }

  claim every level in 0..rings.levels - 1 {
    rings.shares_edge(level, result[level].vertices, result[level + 1].vertices)
  }

  claim every level in 0..rings.levels - 1 {
    rings.shares_sides(level, result[level].triangles, result[level + 1].triangles)
  }

  claim every level, mesh in result {
    @is_level(rings, level, mesh.vertices) and rings.is_covered(level, mesh.triangles, rings.cells)
  }

  meshes = List.filled_by(rings.levels, level => @ring(rings, level))
  prove every level in 0..rings.levels - 1 {
    rings.shares_edge(level, meshes[level].vertices, meshes[level + 1].vertices)
  } by {
    levels_meet(self, rings, level, meshes[level].vertices, meshes[level + 1].vertices)
  }

  prove every level in 0..rings.levels - 1 {
    rings.shares_sides(level, meshes[level].triangles, meshes[level + 1].triangles)
  } by {
    sides_meet(rings, level, meshes[level].triangles, meshes[level + 1].triangles)
  }

  meshes
}

fn Surface.ring(self, rings: Rings, level: Level) -> Mesh {
  proved require level < rings.levels

  claim every triangle in result.triangles { is_within(triangle, result.vertices.size) }
  claim @is_level(rings, level, result.vertices)
  claim rings.is_covered(level, result.triangles, rings.cells)

  spacing = rings.spacing_at(level)
  (first_column, first_row) = rings.first_lines(level)
  xs = rings.lines_from(level, first_column)
  zs = rings.lines_from(level, first_row)
  vertices = @follow_grid(@trains_for(spacing), xs, zs, @fade(rings, level))
  Mesh { spacing, vertices, triangles: rings.triangles(level) }
}

// The position of just one of a level's vertices.
fn Surface.ring_position(self, rings: Rings, level: Level, column: Size, row: Size) -> Vec3<F64> {
  proved require level < rings.levels

  claim identical(result, @level_position(rings, level, column, row))

  (first_column, first_row) = rings.first_lines(level)
  fade = @fade(rings, level)
  grid_position(
    @trains_for(rings.spacing_at(level)),
    rings.line(level, first_column + column),
    rings.line(level, first_row + row),
    fade.steady,
    min(fade.strength(row, rings.cells + 1), fade.strength(column, rings.cells + 1)),
  )
}

// The waves that the next level lacks fade out toward the edge, well away from the hole.
fn Surface.fade(self, rings: Rings, level: Level) -> Fade {
  proved require level < rings.levels

  next = if rings.is_last(level) { level } else { level + 1 }
  Fade { steady: @trains_for(rings.spacing_at(next)).size, cells: rings.cells / 8 }
}

// Lines are counted in the finest cells, so one that two levels share has the same coordinate in
// both.
fn Rings.line(self, level: Level, number: Int) -> F64 {
  claim identical(result, @coordinate(number * (1 << level)))

  F64(number * (1 << level)) * @spacing
}

fn Rings.lines_from(self, level: Level, first: Int) -> List<F64> {
  claim result.size == @cells + 1
  claim every i, line in result { identical(line, @coordinate((first + i) * (1 << level))) }

  List.filled_by(@cells + 1, i => @line(level, first + i))
}

fn Rings.is_last(self, level: Level) -> Bool { level == @levels - 1 }

fn Rings.spacing_at(self, level: Level) -> F64 {
  claim 1e-3 * 0.99 <= result <= 1e19

  @spacing * F64(1 << level)
}

// A level's first column and first row, counted in its own cells from the origin. Both are even.
fn Rings.first_lines(self, level: Level) -> (Int, Int) {
  middle = @center / (2.0 * @spacing_at(level))
  (2 * nearest_whole(middle.x) - @cells / 2, 2 * nearest_whole(middle.y) - @cells / 2)
}

// The first column and row of the cells that the level before this one covers.
fn Rings.hole(self, level: Level) -> (Int, Int)? {
  claim (result is none) == (level == 0)

  // The hole is just where the level before is, and clear of this level's fade.
  claim if result is some((column, row)) {
    spec (x, z) = @first_lines(level)
    @first_lines(level - 1) == (2 * (x + column), 2 * (z + row))
      and @cells / 8 <= column <= @cells / 2 - @cells / 8
      and @cells / 8 <= row <= @cells / 2 - @cells / 8
  }

  if level == 0 { return none }
  inner = @first_lines(level - 1)
  outer = @first_lines(level)
  proof middles_are_near(@center.x, @spacing_at(level - 1), @spacing_at(level))
  proof middles_are_near(@center.y, @spacing_at(level - 1), @spacing_at(level))
  (inner.0 / 2 - outer.0, inner.1 / 2 - outer.1)
}

fn Rings.triangles(self, level: Level) -> List<[u32; 3]> {
  claim every triangle in result { is_within(triangle, (@cells + 1) * (@cells + 1)) }
  claim @is_covered(level, result, @cells)

  hole = @hole(level)
  var triangles = List<[u32; 3]>()
  for row in 0..@cells {
    for column in 0..@cells {
      invariant every done in 0..column { @is_cell_covered(level, triangles, done, row) }

      if hole is some((x, z)) and x <= column < x + @cells / 2 and z <= row < z + @cells / 2 {
        continue
      }

      [first, second] = @halves(level, column, row)
      if has_area(first) { triangles.push(first) }
      if has_area(second) { triangles.push(second) }
    }
  }

  triangles
}

fn Rings.halves(self, level: Level, column: Size, row: Size) -> [[u32; 3]; 2] {
  corners = [
    @vertex(level, column, row),
    @vertex(level, column, row + 1),
    @vertex(level, column + 1, row + 1),
    @vertex(level, column + 1, row),
  ]

  split_cell(corners, column, row)
}

fn has_area(triangle: [u32; 3]) -> Bool {
  [a, b, c] = triangle
  a != b and b != c and c != a
}

// The next level has only every second vertex of this one's edge. So each of the others is replaced
// by its neighbor, which merges two triangles into one that spans a whole side of the larger cell.
fn Rings.vertex(self, level: Level, column: Size, row: Size) -> u32 {
  is_on_edge = column == 0 or column == @cells or row == 0 or row == @cells
  if is_on_edge and not @is_last(level) {
    vertex_index(@cells, column - column % 2, row - row % 2)
  } else {
    vertex_index(@cells, column, row)
  }
}

// Whether every second vertex on a level's edge is exactly where the next level has its own. The
// prover can't show that a sine is a number, so this leaves out a position that has a NaN.
spec fn Rings.shares_edge(self, level: Level, fine: [Point], coarse: [Point]) -> Bool {
  require level < 31

  (x, z) = @hole(level + 1) else return false
  every column in 0..=@cells / 2 {
    every row in 0..=@cells / 2 {
      if is_on_rim(column, row, @cells / 2) {
        outer = fine.get(2 * row * (@cells + 1) + 2 * column)
        inner = coarse.get((z + row) * (@cells + 1) + x + column)
        outer is some(a) and inner is some(b) and is_same_or_nan(a.position, b.position)
      }
    }
  }
}

spec fn is_on_rim(column: Int, row: Int, cells: Int) -> Bool {
  column == 0 or column == cells or row == 0 or row == cells
}

spec fn is_same_or_nan(a: Vec3<F64>, b: Vec3<F64>) -> Bool {
  (a.x.is_nan() or a.x == b.x) and (a.y.is_nan() or a.y == b.y) and (a.z.is_nan() or a.z == b.z)
}

// Whether each step around a level's edge, from one of those vertices to the next, is the side of a
// triangle in both levels. The two run along it in opposite directions, as neighbors do.
spec fn Rings.shares_sides(self, level: Level, fine: [[u32; 3]], coarse: [[u32; 3]]) -> Bool {
  require level < 31

  (x, z) = @hole(level + 1) else return false
  every edge: Edge {
    every step in 0..@cells / 2 {
      (from, to) = edge.step(step, @cells / 2)
      has_side(fine, @index(2 * from.0, 2 * from.1), @index(2 * to.0, 2 * to.1))
        and has_side(coarse, @index(x + to.0, z + to.1), @index(x + from.0, z + from.1))
    }
  }
}

spec type Edge = least_x | most_z | most_x | least_z

// The columns and rows of a step's ends, counterclockwise around a square with this many cells.
spec fn Edge.step(self, step: Int, cells: Int) -> ((Int, Int), (Int, Int)) {
  match self {
    :least_x => ((0, step), (0, step + 1))
    :most_z => ((step, cells), (step + 1, cells))
    :most_x => ((cells, step + 1), (cells, step))
    :least_z => ((step + 1, 0), (step, 0))
  }
}

spec fn Rings.index(self, column: Int, row: Int) -> Int { row * (@cells + 1) + column }

spec fn has_side(triangles: [[u32; 3]], from: Int, to: Int) -> Bool {
  any triangle in triangles { runs_along(triangle, from, to) }
}

spec fn runs_along(triangle: [u32; 3], from: Int, to: Int) -> Bool {
  [a, b, c] = triangle
  (a == from and b == to) or (b == from and c == to) or (c == from and a == to)
}
