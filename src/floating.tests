import ./model { Trial, in_thirds, steep_wave }

// The height that the README tells a game to float its boats at.
fn Surface.height_on_rings(self, _rings: Rings, place: Place) -> F64? { @height(place) }

fn readme_surface() -> Surface {
  Sea.new([Wind { speed: 10.0 }, Wind { speed: 5.0, direction: 1.2 }], 7).at(12.5)
}

const readme_rings = Rings { center: vec2(20.0, 5.0), spacing: 0.125 }

test "a boat floats on the README's rings" {
  (x, z, drawn) = each(
    (5.0, -80.0, 0.242598),
    (-70.0, 50.0, -0.434431),
    (20.0, 5.0, 0.631208),
    (23.8, 5.0, 0.871406),    // This is in the finest level's faded edge.
    (140.0, 5.0, -0.223590),  // This is near the outermost edge.
  )

  height = readme_surface().height_on_rings(readme_rings, vec2(x, z)) else panic("it has water")
  expect height.is_near(drawn, 5e-7)
}

test "there's no height beyond the README's rings" {
  expect readme_surface().height_on_rings(readme_rings, vec2(200.0, 5.0)) is none
}

test "the plain height still answers for the whole sea" {
  expect readme_surface().height(vec2(20.0, 5.0)).is_near(0.632347, 5e-7)
}

type Corners = [Vec3<F64>; 3]

fn corners_of(mesh: Mesh, index: Int) -> Corners {
  [a, b, c] = mesh.triangles[index]
  [mesh.vertices[a].position, mesh.vertices[b].position, mesh.vertices[c].position]
}

// The height of a flat triangle, or none if it isn't over the place.
fn plain_height(corners: Corners, place: Vec2<F64>) -> F64? {
  [a, b, c] = corners
  for (from, to) in [(a, b), (b, c), (c, a)] {
    if (to - from).xz().cross(place - from.xz()) > 0.0 { return none }
  }

  normal = (b - a).cross(c - a)
  a.y - normal.xz().dot(place - a.xz()) / normal.y
}

// Tries a place inside, one on a side and one at a corner, in one of every `stride` triangles.
fn expect_drawn_heights(surface: Surface, rings: Rings, first: Int, stride: Int) {
  for mesh in surface.rings(rings) {
    for index in first.floor_mod(stride)..mesh.triangles.size by stride {
      [a, b, c] = corners_of(mesh, index)
      for point in [a + (b - a) * 0.2 + (c - a) * 0.7, b + (c - b) * 0.5, a] {
        place = Place.of(point.xz()) else continue

        // Rounding can put the place in the next triangle.
        drawn = plain_height([a, b, c], place) else continue
        expect surface.height_on_rings(rings, place) is some(height)
          and height.is_near(drawn, 1e-12 * (1.0 + drawn.abs()))
      }
    }
  }
}

// Tries a place to either side of the outermost edge, at the middle of each of its cells' sides.
fn expect_drawn_edge(surface: Surface, rings: Rings) {
  vertices = surface.rings(rings)[rings.levels - 1].vertices
  (lines, last) = (rings.cells + 1, vertices.size - 1)
  for (start, step) in [(0, 1), (rings.cells, lines), (last, -1), (last - rings.cells, -lines)] {
    for i in 0..rings.cells {
      from = vertices[start + i * step].position.xz()
      side = vertices[start + (i + 1) * step].position.xz() - from
      (middle, outward) = (from + side * 0.5, vec2(side.y, -side.x) * 1e-6)
      expect surface.height_on_rings(rings, middle - outward) is not none
      expect surface.height_on_rings(rings, middle + outward) is none
    }
  }
}

fn few_waves(trial: Trial) -> Surface {
  Sea.new(trial.weather.winds(), trial.seed, Options { waves_per_wind: 6 }).at(trial.time())
}

// These are as near to folding as waves can be, and are 4 to 15 spacings long, so some of them
// fade.
fn steepest(shapes: [(u8, u8, u8)], spacing: F64) -> Surface {
  waves = shapes.map(((length, heading, phase)) => {
    steep_wave(spacing * (4.0 + F64(length) / 24.0), F64(heading) / 40.0, F64(phase) / 256.0)
  })

  Sea.of_waves(in_thirds(waves), Options {}).at(0.0)
}

test "a boat floats on every triangle of every level, faded edge and seam" {
  // The centers put the holes at odd and even columns and rows.
  (center, cells) = each((vec2(0.0, 0.0), 32), (vec2(-0.6, 1.2), 36))
  surface = Sea.new([Wind { speed: 3.0 }], 1, Options { waves_per_wind: 8 }).at(2.0)
  expect_drawn_heights(surface, Rings { center, spacing: 0.3, cells, levels: 3 }, 0, 1)
}

test "a boat floats on the rings in any weather" (trial: Trial, size: u8, shape: u8) {
  // A storm carries the finest of these many times their own width.
  rings = Rings {
    center: trial.place(),
    spacing: 0.002 * F64(1.03).powi(size),
    cells: 32 + 4 * (Int(shape) % 2),
    levels: 1 + Int(shape) % 3,
  }

  expect_drawn_heights(few_waves(trial), rings, trial.seed, 53)
}

test "a boat floats on the rings of the steepest waves" (shapes: [(u8, u8, u8); 2], pick: u8) {
  rings = Rings { center: vec2(0.0, 0.0), spacing: 1.0, cells: 32, levels: 2 }
  expect_drawn_heights(steepest(shapes[..1 + pick % 2], 1.0), rings, pick, 37)
}

test "a boat floats on rings as far as 1e14 spacings from the origin" (shape: (u8, u8, u8)) {
  rings = Rings { center: vec2(1.0, -1.0) * (1e11 - 1.0), spacing: 1e-3, cells: 32, levels: 2 }
  expect_drawn_heights(steepest([shape], 1e-3), rings, shape.2, 37)
}

test "the water ends just at the outermost edge" (shapes: [(u8, u8, u8); 2], is_alone: Bool) {
  rings = Rings { center: vec2(3.0, -1.0), spacing: 0.5, cells: 32, levels: 2 }
  expect_drawn_edge(steepest(shapes[..2 - Int(is_alone)], 1.0), rings)
}

test "there's a height just where some triangle is over the place" (trial: Trial, size: u8) {
  spacing = 0.002 * F64(1.03).powi(size)
  rings = Rings { center: trial.place(), spacing, cells: 32, levels: 1 }
  surface = few_waves(trial)
  mesh = surface.rings(rings)[0]
  triangles = List.filled_by(mesh.triangles.size, index => corners_of(mesh, index))
  for turn in 0..8 {
    away = vec2(F64(turn).cos(), F64(turn).sin()) * (4.1 * F64(turn) * spacing)
    place = rings.center + away
    drawn = triangles.any(corners => plain_height(corners, place) is not none)
    expect (surface.height_on_rings(rings, place) is not none) == drawn
  }
}
