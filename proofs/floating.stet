// Why a height on the rings is that of a triangle in their meshes.
part of seas

pub proof fn floats_on_a_mesh(surface: Surface, rings: Rings, place: Place) {
  require place.max_abs_component() <= 1e14 * rings.spacing
  claim if surface.height_on_rings(rings, place) is some(height) {
    any mesh in surface.rings(rings) { mesh.has_height(place, height) }
  }

  if surface.height_on_rings(rings, place) is some(height) {
    meshes = surface.rings(rings)
    prove every triangle: RingTriangle {
      if surface.is_over(rings, triangle, place, height) {
        meshes[triangle.level].has_height(place, height)
      }
    } by {
      mesh_has_triangle(surface, rings, triangle, meshes[triangle.level], place, height)
    }
  }
}

// Whether one of the mesh's triangles is over the place, at this height.
spec fn Mesh.has_height(self, place: Place, height: F64) -> Bool {
  any triangle in @triangles {
    [a, b, c] = triangle
    is_within(triangle, @vertices.size)
      and is_flat_at(
        @vertices[a].position,
        @vertices[b].position,
        @vertices[c].position,
        place,
        height,
      )
  }
}

spec fn is_flat_at(a: Vec3<F64>, b: Vec3<F64>, c: Vec3<F64>, place: Place, height: F64) -> Bool {
  opaque
  weights = weights_of([a.xz(), b.xz(), c.xz()], place)
  weights.x >= -1e-10
    and weights.y >= -1e-10
    and weights.z >= -1e-10
    and identical(height, vec3(a.y, b.y, c.y).dot(weights))
}

// The same for any of the rings' levels, without their meshes.
spec fn Surface.is_drawn_at(self, rings: Rings, place: Place, height: F64) -> Bool {
  any triangle: RingTriangle { @is_over(rings, triangle, place, height) }
}

spec fn Surface.is_over(
  self,
  rings: Rings,
  triangle: RingTriangle,
  place: Place,
  height: F64,
) -> Bool {
  opaque
  [a, b, c] = triangle.corners
  rings.draws(triangle)
    and is_flat_at(
      @indexed_position(rings, triangle.level, a),
      @indexed_position(rings, triangle.level, b),
      @indexed_position(rings, triangle.level, c),
      place,
      height,
    )
}

spec fn Surface.indexed_position(self, rings: Rings, level: Level, index: u32) -> Vec3<F64> {
  @level_position(rings, level, rings.column_of(index), rings.row_of(index))
}

spec fn Rings.draws(self, triangle: RingTriangle) -> Bool {
  triangle.level < @levels and has_area(triangle.corners) and any row in 0..@cells {
    any column in 0..@cells {
      [first, second] = @plain_halves(triangle.level, column, row)
      @draws_cell(triangle.level, column, row)
        and (triangle.corners == first or triangle.corners == second)
    }
  }
}

spec fn Rings.draws_cell(self, level: Level, column: Size, row: Size) -> Bool {
  level < @levels and column < @cells and row < @cells and not @is_in_hole(level, column, row)
}

spec fn Rings.reaches(self, level: Level, spot: Spot) -> Bool {
  (x, z) = @first_lines(level)
  x <= (spot.column >> level) < x + @cells and z <= (spot.row >> level) < z + @cells
}

proof fn mesh_has_triangle(
  surface: Surface,
  rings: Rings,
  triangle: RingTriangle,
  mesh: Mesh,
  place: Place,
  height: F64,
) {
  require surface.is_over(rings, triangle, place, height)
  require surface.is_level(rings, triangle.level, mesh.vertices)
  require rings.is_covered(triangle.level, mesh.triangles, rings.cells)
  require every listed in mesh.triangles { is_within(listed, mesh.vertices.size) }
  claim mesh.has_height(place, height)

  prove mesh.triangles.has(triangle.corners)
}

// A level has an even number of cells, and its hole is clear of its edge.
proof fn seconds_are_drawn(rings: Rings, level: Level, column: Size, row: Size) {
  require rings.draws_cell(level, column, row)
  claim if row == 0 or row == rings.cells - 1 { rings.draws_cell(level, column | 1, row) }
  claim if column == 0 or column == rings.cells - 1 { rings.draws_cell(level, column, row | 1) }
}
