import ./model { carried, facing_areas, is_close }
import ./samples { Shape, Trial, shaped_sea, steep_wave, steepest_sea }

test "a mesh has just the waves of four spacings or more" (trial: Trial, size: u8) {
  sea = trial.sea()
  spacing = 0.05 * F64(1.04).powi(size)
  kept = sea.waves.filter(wave => wave.wavelength / spacing >= 4.0)
  mesh = sea.at(trial.time()).mesh(Grid { corner: trial.place(), spacing, columns: 8, rows: 2 })
  expect mesh.vertices.size == 27 and mesh.spacing == spacing
  for index, vertex in mesh.vertices {
    rest = trial.place() + vec2(F64(index % 9), F64(index / 9)) * spacing
    expect is_close(vertex.position, carried(kept, rest, trial.time()), 1e-9)
  }
}

test "a wave of exactly four spacings is kept, and a shorter one isn't" {
  sea = steepest_sea([steep_wave(3.999, 0.0), steep_wave(4.0, 0.0)])
  expect sea.for_spacing(1.0).waves == sea.waves[..3]
  mesh = sea.at(0.0).mesh(Grid { corner: vec2(0.0, 0.0), spacing: 1.0, columns: 1, rows: 1 })
  expect mesh.vertices[0].position.y == 0.8
}

test "a boat floats on the mesh that the player sees" (trial: Trial) {
  sea = trial.sea()
  spacing = each(0.125, 2.0)
  mesh = sea.at(trial.time()).mesh(Grid { corner: trial.place(), spacing, columns: 4, rows: 3 })

  // The finer of the two meshes has every wave.
  afloat = (if spacing == 0.125 { sea } else { sea.for_spacing(spacing) }).at(trial.time())
  for vertex in mesh.vertices {
    point = afloat.above(vertex.position.xz())
    expect is_close(point.position, vertex.position, 1e-8) and point.foam.is_near(vertex.foam, 1e-6)
    expect is_close(point.normal, vertex.normal, 1e-6)
    expect is_close(point.velocity, vertex.velocity, 1e-6)
  }
}

// A game may have a whole planet's coordinates, or take its time from the calendar.
test "boats and meshes follow the formula at far places and late times" (trial: Trial) {
  sea = trial.sea()
  far = each(1e6, -1e9, 9e11)
  rest = trial.place() + vec2(far, -0.7 * far)
  time = trial.time() + far / 100.0
  surface = sea.at(time)
  mesh = surface.mesh(Grid { corner: rest, spacing: 0.125, columns: 1, rows: 1 })
  expected = carried(sea.waves, rest, time)

  // A float's steps grow with its size, and so does the rounding in each wave's angle.
  tolerance = 1e-14 * far.abs()
  expect is_close(mesh.vertices[0].position, expected, tolerance)
  expect is_close(surface.follow(rest).position, expected, tolerance)
  expect surface.height(expected.xz()).is_near(expected.y, tolerance)
}

test "the sea for a spacing has its mesh's foam, whatever the threshold" {
  sea = Sea.new([Wind { speed: 15.0 }], 1, Options { foam_threshold: 0.05 })
  grid = Grid { corner: vec2(0.0, 0.0), spacing: each(2.0, 20.0), columns: 20, rows: 20 }
  mesh = sea.at(1.0).mesh(grid)
  expect mesh.vertices.any(vertex => 0.0 < vertex.foam < 1.0)
  expect sea.for_spacing(grid.spacing).at(1.0).mesh(grid) == mesh
}

test "the diagonals of neighboring cells alternate" {
  expect grid_triangles(2, 2).all(triangle => triangle.has(4))
}

test "the triangles cover each cell once, and face up" {
  (columns, rows) = (each(1, 2, 3, 4, 67), each(1, 2, 3, 4, 45))
  grid = Grid { corner: vec2(0.0, 0.0), spacing: 2.0, columns, rows }
  mesh = Sea.new([], 1).at(0.0).mesh(grid)
  expect facing_areas(mesh) == List.filled(2 * grid.columns * grid.rows, 2.0)

  // Two triangles that overlapped in a cell would run along one of its sides in the same direction.
  sides = mesh.triangles.flat_map(t => [(t[0], t[1]), (t[1], t[2]), (t[2], t[0])])
  expect Set.of(sides).size == sides.size
}

test "no triangle turns over on the steepest waves" (shapes: [Shape; 2], is_alone: Bool) {
  surface = shaped_sea(shapes[..2 - Int(is_alone)], steps_per_spacing: 16.0).at(0.0)
  mesh = surface.mesh(Grid { corner: vec2(0.0, 0.0), spacing: 1.0, columns: 24, rows: 24 })
  expect facing_areas(mesh).all(area => area > 0.0)
}

// Past this, rounding is as wide as a squeezed cell. Rule 2 in NOTES.md names that limit.
test "no triangle turns over as far as 1e14 spacings from the origin" (length: u8, heading: u8) {
  (far, spacing) = each((1e11, 1e-3), (1e12, 1e-2))
  surface = shaped_sea([(length, heading, 0)], spacing, steps_per_spacing: 4.0).at(0.0)
  mesh = surface.mesh(Grid { corner: vec2(far, -far), spacing, columns: 16, rows: 16 })
  expect facing_areas(mesh).all(area => area > 0.0)
}

test "a mesh of a looping sea's tile meets itself at the edges" {
  sea = Sea.looping([Wind { speed: 7.0 }], 1, Loop { size: 48.0, period: 20.0 })
  mesh = sea.at(3.0).mesh(Grid { corner: vec2(5.0, 7.0), spacing: 3.0, columns: 16, rows: 16 })
  positions = mesh.vertices.map(vertex => vertex.position)
  for i in 0..=16 {
    expect is_close(positions[17 * i] + vec3(48.0, 0.0, 0.0), positions[17 * i + 16], 1e-12)
    expect is_close(positions[i] + vec3(0.0, 0.0, 48.0), positions[17 * 16 + i], 1e-12)
  }
}

test "whitecaps are the grid's foaming points, however coarse it is" {
  surface = Sea.new([Wind { speed: 15.0 }], 1).at(2.0)
  found = surface.whitecaps(Grid { corner: vec2(0.0, 0.0), spacing: 9.0, columns: 29, rows: 19 })
  points = List.filled_by(600, i => surface.follow(vec2(F64(i % 30), F64(i / 30)) * 9.0))
  foaming = points.filter(point => point.foam > 0.0)
  expect found.size == foaming.size and found.size > 0
  for i, point in found { expect is_close(point.position, foaming[i].position, 1e-9) }
}
