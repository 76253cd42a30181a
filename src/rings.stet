// Meshes at several levels of detail, which fit together around a viewer.
part of seas

// Each level's edges have to lie on the next level's grid, with room for its short waves to fade.
pub type RingCells = CellCount where it >= 32 and it % 4 == 0

// With this many, even a spacing of a millimeter reaches around the Earth.
pub type LevelCount = Int where 1 <= it <= 32

type Level = Int where 0 <= it < 32

// The first level is a square around `center`, with this spacing and `cells` cells on a side. Each
// one after it has twice the spacing and twice the width, and a hole for the one before.
pub data Rings { center: Place, spacing: Length, cells: RingCells = 64, levels: LevelCount = 6 }

// Returns a mesh for each level, finest first. Where two meet, their vertices are exactly the same.
// The levels follow the center in whole cells, so the water doesn't swim as the viewer moves.
pub fn Surface.rings(self, rings: Rings) -> List<Mesh> {
  claim result.size == rings.levels
  claim every mesh in result {
    every triangle in mesh.triangles { is_within(triangle, mesh.vertices.size) }
  }

  List.filled_by(rings.levels, level => @ring(rings, level))
}

fn Surface.ring(self, rings: Rings, level: Level) -> Mesh {
  claim every triangle in result.triangles { is_within(triangle, result.vertices.size) }

  spacing = rings.spacing_at(level)
  (first_column, first_row) = rings.first_lines(level)

  // Doubling a float is exact, so a line that two levels share gets the same coordinate in both.
  xs = List.filled_by(rings.cells + 1, column => F64(first_column + column) * spacing)
  zs = List.filled_by(rings.cells + 1, row => F64(first_row + row) * spacing)

  // The waves that the next level lacks fade out toward the edge, well away from the hole.
  trains = @trains_for(spacing)
  steady = if rings.is_last(level) { trains.size } else { @trains_for(2.0 * spacing).size }
  fade = Fade { steady, cells: rings.cells / 8 }
  Mesh { spacing, vertices: @follow_grid(trains, xs, zs, fade), triangles: rings.triangles(level) }
}

fn Rings.is_last(self, level: Level) -> Bool { level == @levels - 1 }

fn Rings.spacing_at(self, level: Level) -> F64 {
  claim 1e-3 * 0.99 <= result <= 1e19

  @spacing * F64(1 << level)
}

// A level's first column and first row, counted in its own cells from the origin. Both are even.
fn Rings.first_lines(self, level: Level) -> (Int, Int) {
  middle = @center / (2.0 * @spacing_at(level))
  (2 * nearest_whole(middle.x) - @cells / 2, 2 * nearest_whole(middle.y) - @cells / 2)
}

// The first column and row of the cells that the level before this one covers.
fn Rings.hole(self, level: Level) -> (Int, Int)? {
  if level == 0 { return none }
  inner = @first_lines(level - 1)
  outer = @first_lines(level)
  (inner.0 / 2 - outer.0, inner.1 / 2 - outer.1)
}

fn Rings.triangles(self, level: Level) -> List<[u32; 3]> {
  claim every triangle in result { is_within(triangle, (@cells + 1) * (@cells + 1)) }

  hole = @hole(level)
  var triangles = List<[u32; 3]>()
  for row in 0..@cells {
    for column in 0..@cells {
      if hole is some((x, z)) and x <= column < x + @cells / 2 and z <= row < z + @cells / 2 {
        continue
      }

      corners = [
        @vertex(level, column, row),
        @vertex(level, column, row + 1),
        @vertex(level, column + 1, row + 1),
        @vertex(level, column + 1, row),
      ]

      for triangle in split_cell(corners, column, row) {
        [a, b, c] = triangle
        if a != b and b != c and c != a { triangles.push(triangle) }
      }
    }
  }

  triangles
}

// The next level has only every second vertex of this one's edge. So each of the others is replaced
// by its neighbor, which merges two triangles into one that spans a whole side of the larger cell.
fn Rings.vertex(self, level: Level, column: Size, row: Size) -> u32 {
  is_on_edge = column == 0 or column == @cells or row == 0 or row == @cells
  if is_on_edge and not @is_last(level) {
    vertex_index(@cells, column - column % 2, row - row % 2)
  } else {
    vertex_index(@cells, column, row)
  }
}
