// Triangle meshes of the surface.
part of seas

// A mesh's vertices have to be numbered by u32s.
pub type CellCount = Int where 1 <= it <= 65_535

// Square cells, in `columns` along x and `rows` along z. `corner` has the least x and z.
pub data Grid { corner: Place, spacing: Length, columns: CellCount, rows: CellCount }

pub data Mesh {
  spacing: F64,
  // The corners of the cells, row by row, each where the waves have carried it.
  vertices: List<Point>,
  // Each has three indexes into `vertices`, which run counterclockwise as seen from above.
  triangles: List<[u32; 3]>,
}

spec fn is_within(triangle: [u32; 3], vertex_count: Int) -> Bool {
  triangle[0] < vertex_count and triangle[1] < vertex_count and triangle[2] < vertex_count
}

// A wave with fewer vertices than this would flicker as it crossed them. With under two, it would
// look like a longer wave that isn't there.
const min_spacings_per_wave = 4.0

fn fits_spacing(wavelength: F64, spacing: F64) -> Bool {
  wavelength >= min_spacings_per_wave * spacing
}

// The sea that a mesh with this spacing shows. It has the same waves, apart from those that are too
// short. Float a boat on it to match a coarse mesh, or to spare a large ship the ripples.
pub fn Sea.for_spacing(self, spacing: Length) -> Sea {
  claim identical(result.waves, @waves.filter(wave => wave.wavelength >= 4.0 * spacing))
  claim never panics

  proof fewer_waves_squeeze_less(@waves, 4.0 * spacing)

  // The longest come first, so those that are kept have the same indexes.
  count = @waves.partition_point(wave => fits_spacing(wave.wavelength, spacing))
  mark_count = @swell_marks.partition_point(mark => mark.index < count)

  // allow(slow-guard): It's one more pass over the waves.
  Sea { ..self, waves: copy @waves[..count], swell_marks: copy @swell_marks[..mark_count] }
}

fn Surface.trains_for(self, spacing: F64) -> [Train] {
  claim identical(result, @trains.filter(train => train.wavelength >= 4.0 * spacing))

  // The longest come first, so those that fit needn't be copied.
  count = @trains.partition_point(train => fits_spacing(train.wavelength, spacing))
  @trains[..count]
}

// Makes a mesh of the waves that are long enough for the grid's spacing.
pub fn Surface.mesh(self, grid: Grid) -> Mesh {
  claim result.vertices.size == (grid.columns + 1) * (grid.rows + 1)
  claim result.triangles.size == 2 * grid.columns * grid.rows
  claim every triangle in result.triangles { is_within(triangle, result.vertices.size) }
  claim every vertex in result.vertices { vertex.has_valid_foam() }

  // Each vertex is moved by every wave of four spacings or more, and by no other.
  claim grid.is_moved_by(
    @trains.filter(train => train.wavelength >= 4.0 * grid.spacing),
    result.vertices,
  )

  Mesh {
    spacing: grid.spacing,
    vertices: @grid_points(@trains_for(grid.spacing), grid),
    triangles: grid_triangles(grid.columns, grid.rows),
  }
}

// Lists the grid's vertices that have foam, as places for spray. Unlike a mesh, it uses every wave.
pub fn Surface.whitecaps(self, grid: Grid) -> List<Point> {
  claim every point in result { 0.0 < point.foam <= 1.0 and point.position.y > 0.0 }

  @grid_points(@trains, grid).filter(point => point.foam > 0.0)
}

fn Surface.grid_points(self, trains: [Train], grid: Grid) -> List<Point> {
  proved require trains.size <= @trains.size

  claim grid.is_moved_by(trains, result)

  xs = List.filled_by(grid.columns + 1, column => grid.corner.x + F64(column) * grid.spacing)
  zs = List.filled_by(grid.rows + 1, row => grid.corner.y + F64(row) * grid.spacing)
  fade = Fade { steady: trains.size, cells: 1 }
  points = @follow_grid(trains, xs, zs, fade)
  proof unfaded_grid(points, trains, xs, zs, fade)
  points
}

// Whether these are the grid's corners, row by row, each moved by all of these waves.
spec fn Grid.is_moved_by(self, trains: [Train], points: [Point]) -> Bool {
  points.size == (@columns + 1) * (@rows + 1) and every index, point in points {
    x = @corner.x + F64(index % (@columns + 1)) * @spacing
    z = @corner.y + F64(index / (@columns + 1)) * @spacing
    identical(point.position, placed_by_all(trains, x, z))
  }
}

fn vertex_index(columns: CellCount, column: Size, row: Size) -> u32 {
  u32(row * (columns + 1) + column)
}

fn grid_triangles(columns: CellCount, rows: CellCount) -> List<[u32; 3]> {
  claim result.size == 2 * columns * rows
  claim every triangle in result { is_within(triangle, (columns + 1) * (rows + 1)) }

  var triangles = List<[u32; 3]>()
  for row in 0..rows {
    for column in 0..columns {
      near = vertex_index(columns, column, row)
      far = vertex_index(columns, column, row + 1)
      corners = [near, far, far + 1, near + 1]
      triangles.extend(split_cell(corners, column, row))
    }
  }

  triangles
}

// Cuts a cell in two. Its corners run counterclockwise, from the one with the least x and z. The
// diagonals alternate, so that the mesh has no grain for crests to line up with.
fn split_cell(corners: [u32; 4], column: Size, row: Size) -> [[u32; 3]; 2] {
  [a, b, c, d] = corners
  if (column + row) % 2 == 0 { [[a, b, c], [a, c, d]] } else { [[a, b, d], [b, c, d]] }
}
