import ./samples { Shape, Trial, shaped_sea, steep_wave, steepest_sea }

fn readme_surface() -> Surface {
  Sea.new([Wind { speed: 10.0 }, Wind { speed: 5.0, direction: 1.2 }], 7).at(12.5)
}

const readme_rings = Rings { center: vec2(20.0, 5.0), spacing: 0.125 }

test "a boat floats on the README's rings" {
  (x, z, drawn) = each(
    (5.0, -80.0, 0.242598),
    (-70.0, 50.0, -0.434431),
    (20.0, 5.0, 0.631208),
    (23.8, 5.0, 0.871406),    // This is in the finest level's faded edge.
    (140.0, 5.0, -0.223590),  // This is near the outermost edge.
  )

  height = readme_surface().height_on_rings(readme_rings, vec2(x, z)) else panic("it has water")
  expect height.is_near(drawn, 5e-7)
}

test "there's no height beyond the README's rings" {
  expect readme_surface().height_on_rings(readme_rings, vec2(200.0, 5.0)) is none
}

test "the plain height still answers for the whole sea" {
  expect readme_surface().height(vec2(20.0, 5.0)).is_near(0.632347, 5e-7)
}

type Corners = [Vec3<F64>; 3]

fn corners_of(mesh: Mesh, index: Int) -> Corners {
  [a, b, c] = mesh.triangles[index]
  [mesh.vertices[a].position, mesh.vertices[b].position, mesh.vertices[c].position]
}

// The height of a flat triangle, or none if it isn't over the place.
fn plain_height(corners: Corners, place: Vec2<F64>) -> F64? {
  [a, b, c] = corners
  for (from, to) in [(a, b), (b, c), (c, a)] {
    if (to - from).xz().cross(place - from.xz()) > 0.0 { return none }
  }

  normal = (b - a).cross(c - a)
  a.y - normal.xz().dot(place - a.xz()) / normal.y
}

// Tries a place inside, one on a side and one at a corner, in one of every `stride` triangles.
fn expect_drawn_heights(surface: Surface, rings: Rings, first: Int, stride: Int) {
  for mesh in surface.rings(rings) {
    for index in first.floor_mod(stride)..mesh.triangles.size by stride {
      [a, b, c] = corners_of(mesh, index)
      for point in [a + (b - a) * 0.2 + (c - a) * 0.7, b + (c - b) * 0.5, a] {
        place = Place.of(point.xz()) else continue

        // Rounding can put the place in the next triangle.
        drawn = plain_height([a, b, c], place) else continue
        expect surface.height_on_rings(rings, place) is some(height)
          and height.is_near(drawn, 1e-12 * (1.0 + drawn.abs()))
      }
    }
  }
}

// Tries a place to either side of the outermost edge, at the middle of each of its cells' sides.
fn expect_drawn_edge(surface: Surface, rings: Rings) {
  vertices = surface.rings(rings)[rings.levels - 1].vertices
  (lines, last) = (rings.cells + 1, vertices.size - 1)
  for (start, step) in [(0, 1), (rings.cells, lines), (last, -1), (last - rings.cells, -lines)] {
    for i in 0..rings.cells {
      from = vertices[start + i * step].position.xz()
      side = vertices[start + (i + 1) * step].position.xz() - from
      (middle, outward) = (from + side * 0.5, vec2(side.y, -side.x) * 1e-6)
      expect surface.height_on_rings(rings, middle - outward) is not none
      expect surface.height_on_rings(rings, middle + outward) is none
    }
  }
}

fn few_waves(trial: Trial) -> Surface { trial.sea(Options { waves_per_wind: 6 }).at(trial.time()) }

test "a boat floats on every triangle of every level, faded edge and seam" {
  // The centers put the holes at odd and even columns and rows.
  (center, cells) = each((vec2(0.0, 0.0), 32), (vec2(-0.6, 1.2), 36))
  surface = Sea.new([Wind { speed: 3.0 }], 1, Options { waves_per_wind: 8 }).at(2.0)
  expect_drawn_heights(surface, Rings { center, spacing: 0.3, cells, levels: 3 }, 0, 1)
}

test "a boat floats on the rings in any weather" (trial: Trial, size: u8, shape: u8) {
  // A storm carries the finest of these many times their own width.
  rings = Rings {
    center: trial.place(),
    spacing: 0.002 * F64(1.03).powi(size),
    cells: 32 + 4 * (Int(shape) % 2),
    levels: 1 + Int(shape) % 3,
  }

  expect_drawn_heights(few_waves(trial), rings, trial.seed, 53)
}

test "a boat floats on the rings of the steepest waves" (shapes: [Shape; 2], pick: u8) {
  rings = Rings { center: vec2(0.0, 0.0), spacing: 1.0, cells: 32, levels: 2 }
  expect_drawn_heights(shaped_sea(shapes[..1 + pick % 2]).at(0.0), rings, pick, 37)
}

test "a boat floats on rings as far as 1e14 spacings from the origin" (shape: Shape) {
  rings = Rings { center: vec2(1.0, -1.0) * (1e11 - 1.0), spacing: 1e-3, cells: 32, levels: 2 }
  expect_drawn_heights(shaped_sea([shape], 1e-3).at(0.0), rings, shape.2, 37)
}

test "the water ends just at the outermost edge" (shapes: [Shape; 2], is_alone: Bool) {
  rings = Rings { center: vec2(3.0, -1.0), spacing: 0.5, cells: 32, levels: 2 }
  expect_drawn_edge(shaped_sea(shapes[..2 - Int(is_alone)]).at(0.0), rings)
}

test "there's a height just where some triangle is over the place" (trial: Trial, size: u8) {
  spacing = 0.002 * F64(1.03).powi(size)
  rings = Rings { center: trial.place(), spacing, cells: 32, levels: 1 }
  surface = few_waves(trial)
  mesh = surface.rings(rings)[0]
  triangles = List.filled_by(mesh.triangles.size, index => corners_of(mesh, index))
  for turn in 0..8 {
    away = vec2(F64(turn).cos(), F64(turn).sin()) * (4.1 * F64(turn) * spacing)
    place = rings.center + away
    drawn = triangles.any(corners => plain_height(corners, place) is not none)
    expect (surface.height_on_rings(rings, place) is not none) == drawn
  }
}

test "any rings have an answer for any sea, place and time" (
  winds: List<Wind>,
  options: Options,
  rings: Rings,
  place: Place,
  time: Finite,
) {
  sea = Sea.new(winds, 1, Options { ..options, waves_per_wind: 1 + options.waves_per_wind % 16 })
  if sea.at(time).height_on_rings(rings, each(place, rings.center)) is some(height) {
    expect height.abs() <= sea.max_height() * (1.0 + 1e-8)
  }
}

test "there's still a height where rounding turns triangles over" (shape: Shape) {
  surface = shaped_sea([shape], 1e-3).at(0.0)
  rings = Rings { center: vec2(1e12, -1e12), spacing: 1e-3, cells: 32, levels: 2 }
  for step in 0..20 {
    place = rings.center + vec2(-1.1e-3, 0.7e-3) * F64(step)
    expect surface.height_on_rings(rings, place) is some(height) and height.abs() <= 3e-3
  }
}

test "there's no height at the other end of the world from the finest rings" (shape: Shape) {
  surface = shaped_sea([each(shape, (0, 218, 223))], 1e-3).at(0.0)
  rings = Rings { center: vec2(0.0, 0.0), spacing: 1e-3, cells: 32, levels: 1 }
  for turn in 0..100 {
    expect surface.height_on_rings(rings, vec2(F64(turn).cos(), F64(turn).sin()) * 1e12) is none
  }
}

// Real searches end long before the limit, so this and the next test are what show that it's
// enough.
test "no triangle is squeezed more than the search allows for" (shape: Shape) {
  // Just past a power of two, a float's steps are at their widest for its size.
  (far, limit) = each((0.0, 0.93), (1.375e11, max_drawn_squeeze))
  rings = Rings { center: vec2(far, -far), spacing: 1.375e-3, cells: 32, levels: 2 }
  surface = shaped_sea([shape], rings.spacing).at(0.0)
  for index in 0..200 {
    across = if index < 100 { vec2(0.1, 0.5) } else { vec2(0.9, 0.5) }
    spot = rings.spot_of(0, index % 10, index / 10 % 10).plus(across)
    guess = surface.guess_on_rings(rings, rings.center, spot)

    // This is the most that a matrix with these columns can lengthen any step by.
    (x, z) = (guess.per_x - vec2(1.0, 0.0), guess.per_z - vec2(0.0, 1.0))
    expect ((x.x + z.y).hypot(x.y - z.x) + (x.x - z.y).hypot(x.y + z.x)) / 2.0 <= limit
  }
}

test "the search may take enough steps to arrive, even at the slowest" {
  last_miss = max_cells_apart * F64(max_drawn_squeeze).powi(max_drawn_steps - 1)
  expect last_miss / (1.0 - max_drawn_squeeze) <= side_tolerance / 4.0
}

// Here the search has to tell apart triangles that are all within its tolerance of the place.
test "the search ends a hair from a vertex of the outermost edge" {
  wave = steep_wave(6.090394730982389, -3.0 * tau / 8.0, each(0.0, 0.3, 0.5382558247579724))
  surface = steepest_sea([wave]).at(0.0)
  rings = Rings { center: vec2(17.9, -17.3), spacing: 0.7057214514526696, cells: 36, levels: 1 }
  for vertex in surface.rings(rings)[0].vertices[..37] {
    for turn in 0..100 {
      away = vec2(F64(turn).cos(), F64(turn).sin()) * (2e-11 * F64(turn))
      if surface.height_on_rings(rings, vertex.position.xz() + away) is some(height) {
        expect height.is_near(vertex.position.y, 1e-7)
      }
    }
  }
}

// Their meshes wouldn't fit in any memory, so this goes by single vertices.
test "a boat floats on the largest rings, at their seams and edge" (shape: Shape, at: u16) {
  (levels, level) = each((1, 0), (32, 0), (32, 30), (32, 31))
  rings = Rings { center: vec2(7.0, -3.0), spacing: 1e-3, cells: 65_532, levels }
  spacing = rings.spacing_at(level)
  surface = shaped_sea([each(shape, (157, 63, 55))], spacing).at(0.0)
  vertex = surface.ring_position(rings, level, 65_532, 65_532 - 2 * (Int(at) % 32_767))
  expect surface.height_on_rings(rings, vertex.xz()) == vertex.y
  for turn in 1..40 {
    place = vertex.xz() + vec2(F64(turn).cos(), F64(turn).sin()) * (5e-11 * F64(turn) * spacing)
    if surface.height_on_rings(rings, place) is some(height) {
      expect height.is_near(vertex.y, 1e-7 * spacing)
    } else {
      expect rings.is_last(level)
    }
  }
}
