test "every triangle is found at the spots inside it" {
  (center, cells) = each((vec2(0.0, 0.0), 32), (vec2(-2.0, 4.0), 36), (vec2(1e12, -77.0), 32))
  rings = Rings { center, spacing: 1.0, cells, levels: each(1, 3) }
  meshes = Sea.new([], 1).at(0.0).rings(rings)
  for level, mesh in meshes {
    for corners in mesh.triangles {
      [a, b, c] = map_corners(corners, index => mesh.vertices[index].position.xz() - center)
      for near in [a, b, c] {
        spot = rings.spot_under(center).plus(near * 0.97 + (a + b + c) * 0.01)
        expect rings.triangle_at(spot) == RingTriangle { level, corners }
      }
    }
  }
}

test "a spot beyond the rings is nearest to their edge, which has a triangle" {
  rings = Rings { center: vec2(0.0, 0.0), spacing: 1.0, cells: 32, levels: 2 }
  (place, nearest, vertex) = each(
    (vec2(-99.5, -32.5), vec2(-32.0, -32.0), 0),
    (vec2(99.5, -30.5), vec2(32.0, -30.5), 33 + 32),
    (vec2(32.5, 99.5), vec2(32.0, 32.0), 33 * 33 - 1),
  )

  expect rings.nearest_covered(rings.spot_under(place)) == rings.spot_under(nearest)
  triangle = rings.triangle_at(rings.spot_under(nearest))
  expect triangle.level == 1 and triangle.corners.has(u32(vertex))
}
