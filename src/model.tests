// A plain version of the surface, from the textbook's formula, and plain measures of meshes.
import math { tau }
import vectors { Vec2, Vec3, vec2, vec3 }
import ../seas { Mesh, Wave }

// Where the waves have carried the point that rests at `rest`.
pub fn carried(waves: [Wave], rest: Vec2<F64>, time: F64) -> Vec3<F64> {
  var position = vec3(rest.x, 0.0, rest.y)
  for wave in waves {
    angle = tau * (wave.direction.dot(rest) / wave.wavelength - time / wave.period + wave.phase)
    position.x -= wave.sway * wave.direction.x * angle.sin()
    position.y += wave.amplitude * angle.cos()
    position.z -= wave.sway * wave.direction.y * angle.sin()
  }

  position
}

pub fn is_close(a: Vec3<F64>, b: Vec3<F64>, tolerance: F64) -> Bool {
  (a - b).length() <= tolerance
}

// The area that each triangle covers as seen from above. It's negative if it has turned over.
pub fn facing_areas(mesh: Mesh) -> List<F64> {
  mesh.triangles.map(triangle => {
    [a, b, c] = triangle.map(index => mesh.vertices[index].position) else panic("it has 3 corners")
    (b - a).cross(c - a).y / 2.0
  })
}

pub type Corner = (u64, u64, u64)

pub fn exact(position: Vec3<F64>) -> Corner {
  (position.x.bits(), position.y.bits(), position.z.bits())
}

// Counts the sides that no other triangle runs back along, between exactly the same two positions.
pub fn open_sides(meshes: [Mesh]) -> Int {
  var sides = Set<(Corner, Corner)>()
  for mesh in meshes {
    for triangle in mesh.triangles {
      corners = triangle.map(index => exact(mesh.vertices[index].position))
      for i in 0..3 { sides.add((corners[i], corners[(i + 1) % 3])) }
    }
  }

  sides.count(((from, to)) => not sides.has((to, from)))
}
