import ./model { carried, exact, facing_areas, is_close, open_sides }
import ./samples { Shape, Trial, shaped_sea }

fn small_sea(trial: Trial) -> Sea { trial.sea(Options { waves_per_wind: 9 }) }

test "the levels have no crack between them" (trial: Trial, is_wider: Bool) {
  set_time_limit(120s)
  cells = if is_wider { 36 } else { 32 }
  rings = Rings { center: trial.place(), spacing: 0.3, cells, levels: 3 }

  // Only the rim of the last level is open.
  expect open_sides(small_sea(trial).at(trial.time()).rings(rings)) == 4 * cells
}

test "the levels fit together at the ends of every range" {
  sea = Sea.new([Wind { speed: 12.0 }], 1, Options { waves_per_wind: 6, shortest_wavelength: 1e-3 })
  rings = Rings { center: vec2(1e12, -1e12), spacing: each(1e-3, 1e9), cells: 32, levels: 32 }
  meshes = sea.at(1e300).rings(rings)
  expect open_sides(meshes) == 4 * 32
  expect meshes.all(mesh => mesh.vertices.all(vertex => vertex.normal.is_finite()))
}

test "the levels cover their square once, around the center" (x: i8, z: i8) {
  center = vec2(F64(x), F64(z)) / 8.0
  meshes = Sea.new([], 1).at(0.0).rings(Rings { center, spacing: 0.5, cells: 32, levels: 3 })
  areas = meshes.flat_map(mesh => facing_areas(mesh))
  expect areas.all(area => area > 0.0) and areas.sum() == 64.0 * 64.0
  expect meshes.map(mesh => mesh.spacing) == [0.5, 1.0, 2.0]
  for mesh in meshes {
    middle = mesh.vertices[mesh.vertices.size / 2].position.xz()
    expect (middle - center).max_abs_component() <= mesh.spacing
  }
}

test "levels of any width are around the center" (x: i8, z: i8) {
  rings = Rings { center: vec2(F64(x), F64(z)) / 8.0, spacing: 0.5, cells: each(36, 48), levels: 2 }
  for mesh in Sea.new([], 1).at(0.0).rings(rings) {
    middle = mesh.vertices[mesh.vertices.size / 2].position.xz()
    expect (middle - rings.center).max_abs_component() <= mesh.spacing
  }
}

test "by default there are six levels of 64 cells" {
  meshes = Sea.new([], 1).at(0.0).rings(Rings { center: vec2(0.0, 0.0), spacing: 1.0 })
  expect meshes.map(mesh => mesh.vertices.size) == List.filled(6, 65 * 65)
}

test "a level has the waves for its spacing, apart from its faded edge" (trial: Trial) {
  sea = small_sea(trial)
  rings = Rings { center: trial.place(), spacing: 0.3, cells: 32, levels: 3 }
  at_rest = Sea.new([], 1).at(0.0).rings(rings)
  for level, mesh in sea.at(trial.time()).rings(rings) {
    kept = sea.waves.filter(wave => wave.wavelength >= 4.0 * mesh.spacing)
    inside = if level == 2 { 0 } else { 4 }
    for i in inside..=32 - inside {
      for index in [33 * i + i, 33 * i + 32 - i] {
        rest = at_rest[level].vertices[index].position.xz()
        expect is_close(mesh.vertices[index].position, carried(kept, rest, trial.time()), 1e-9)
      }
    }
  }
}

test "short waves fade evenly over the outer eighth of a level" (trial: Trial, extra: u8) {
  sea = small_sea(trial)
  cells = each(32 + 4 * (Int(extra) % 8), 64)
  rings = Rings { center: trial.place(), spacing: 0.3, cells, levels: 2 }
  mesh = sea.at(trial.time()).rings(rings)[0]
  at_rest = Sea.new([], 1).at(0.0).rings(rings)[0]
  steady = sea.waves.filter(wave => wave.wavelength >= 8.0 * 0.3)
  fading = sea.waves.filter(wave => 4.0 * 0.3 <= wave.wavelength < 8.0 * 0.3)

  // These lines cross all four sides and all four corners.
  for i in 0..=cells {
    for (column, row) in [(i, i), (i, cells - i), (i, cells / 2), (cells / 2, i), (i, 2)] {
      index = row * (cells + 1) + column
      rest = at_rest.vertices[index].position
      from_edge = min(min(column, cells - column), min(row, cells - row))
      strength = min(F64(from_edge) / F64(cells / 8), 1.0)
      ripple = carried(fading, rest.xz(), trial.time()) - rest
      expected = carried(steady, rest.xz(), trial.time()) + ripple * strength
      expect is_close(mesh.vertices[index].position, expected, 1e-9)
    }
  }
}

test "a vertex that's worked out alone is just where its mesh has it" {
  surface = Sea.new([Wind { speed: 9.0 }], 1, Options { waves_per_wind: 30 }).at(4.0)
  rings = Rings { center: vec2(each(0.7, 1e11), -3.0), spacing: 0.3, cells: 32, levels: 3 }
  for level, mesh in surface.rings(rings) {
    for index, vertex in mesh.vertices {
      expect surface.ring_position(rings, level, index % 33, index / 33) == vertex.position
    }
  }
}

// A step in the shading would show the seam as plainly as a crack.
test "where levels meet, they agree on normals, velocities and foam too" (trial: Trial) {
  rings = Rings { center: trial.place(), spacing: 0.3, cells: 32, levels: 2 }
  [fine, coarse] = small_sea(trial).at(trial.time()).rings(rings) else panic("it has 2 levels")
  by_position = Map.of(coarse.vertices, vertex => (exact(vertex.position), vertex))
  for i in 0..=32 by 2 {
    for index in [i, 33 * i, 33 * i + 32, 33 * 32 + i] {
      expect by_position.get(exact(fine.vertices[index].position)) == fine.vertices[index]
    }
  }
}

// Waves of 4 to 8 spacings fade, and the longer ones bend the merged triangles at the edge.
test "no triangle turns over where levels meet" (shape: Shape) {
  surface = shaped_sea([shape]).at(0.0)
  for mesh in surface.rings(Rings { center: vec2(0.0, 0.0), spacing: 1.0, cells: 32, levels: 2 }) {
    expect facing_areas(mesh).all(area => area > 0.0)
  }
}

test "no triangle turns over where fading waves cross others" (shapes: [Shape; 3]) {
  surface = shaped_sea(shapes).at(0.0)
  meshes = surface.rings(Rings { center: vec2(0.0, 0.0), spacing: 1.0, cells: 32, levels: 2 })
  expect facing_areas(meshes[0]).all(area => area > 0.0)
}
