// A plain version of the surface, from the textbook's formula, and seas to try it on.
import math { tau }
import vectors { Vec2, Vec3, vec2, vec3 }
import ../seas { Loop, Mesh, Options, Sea, Swell, Wave, Wind }

// Where the waves have carried the point that rests at `rest`.
pub fn carried(waves: [Wave], rest: Vec2<F64>, time: F64) -> Vec3<F64> {
  var position = vec3(rest.x, 0.0, rest.y)
  for wave in waves {
    angle = tau * (wave.direction.dot(rest) / wave.wavelength - time / wave.period + wave.phase)
    position.x -= wave.sway * wave.direction.x * angle.sin()
    position.y += wave.amplitude * angle.cos()
    position.z -= wave.sway * wave.direction.y * angle.sin()
  }

  position
}

pub fn is_close(a: Vec3<F64>, b: Vec3<F64>, tolerance: F64) -> Bool {
  (a - b).length() <= tolerance
}

pub type Conditions = ripples | breeze | crossing | storm | rollers | surf

pub fn Conditions.winds(self) -> List<Wind> {
  match self {
    :ripples => [Wind { speed: 2.0 }]
    :breeze => [Wind { speed: 8.0, direction: 0.5 }]
    :crossing => [Wind { speed: 12.0, spread: 0.2 }, Wind { speed: 7.0, direction: 2.0 }]
    :storm => [Wind { speed: 30.0, direction: -0.8, spread: 0.0 }]
    :rollers => []
    :surf => [Wind { speed: 6.0, direction: 1.0 }]
  }
}

// Three of these have the same period and heading, and one is too steep.
pub fn Conditions.swells(self) -> List<Swell> {
  swell = Swell { height: 1.0, period: 7.0, direction: 0.7 }
  (higher, later) = (Swell { ..swell, height: 2.0 }, Swell { ..swell, phase: 0.4 })
  match self {
    :rollers => [later, higher, swell, Swell { height: 9.0, period: 3.0, direction: -2.0 }]
    :surf => [Swell { ..swell, height: 0.5 }, swell]
    else => []
  }
}

// Generated floats are mostly tiny or huge, so a place and a time are made from these.
pub data Trial { conditions: Conditions, seed: Int, x: i16, z: i16, ticks: i16 }

pub fn Trial.sea(self, options: Options = Options {}) -> Sea {
  Sea.new(@conditions.winds(), @seed, options, @conditions.swells())
}

pub fn Trial.looping(self, repeat: Loop, options: Options = Options {}) -> Sea {
  Sea.looping(@conditions.winds(), @seed, repeat, options, @conditions.swells())
}

pub fn Trial.place(self) -> Vec2<F64> { vec2(F64(@x), F64(@z)) * 0.037 }
pub fn Trial.time(self) -> F64 { F64(@ticks) / 60.0 }

// The loop changes the waves' speeds, and leaves out a storm's longest waves.
pub fn Trial.sea_each_way(self, options: Options = Options {}) -> Sea {
  if each(false, true) {
    @looping(Loop { size: 60.0, period: 17.0 }, options)
  } else {
    @sea(options)
  }
}

// A wave that's too steep for circles, so that a sea of it is as near to folding as any can be.
// It's also steeper than any one wave of a sea may be, so a sea takes it in thirds.
pub fn steep_wave(wavelength: F64, heading: F64, phase: F64 = 0.0) -> Wave {
  amplitude = wavelength / 5.0
  direction = vec2(heading.cos(), heading.sin())
  Wave { direction, wavelength, period: 4.0, phase, amplitude, sway: amplitude }
}

// Splits each wave into three that stay in step, and so add up to the same water.
pub fn in_thirds(waves: [Wave]) -> List<Wave> {
  waves.flat_map(wave => {
    List.filled(3, Wave { ..wave, amplitude: wave.amplitude / 3.0, sway: wave.sway / 3.0 })
  })
}

// The area that each triangle covers as seen from above. It's negative if it has turned over.
pub fn facing_areas(mesh: Mesh) -> List<F64> {
  mesh.triangles.map(triangle => {
    [a, b, c] = triangle.map(index => mesh.vertices[index].position) else panic("it has 3 corners")
    (b - a).cross(c - a).y / 2.0
  })
}

pub type Corner = (u64, u64, u64)

pub fn exact(position: Vec3<F64>) -> Corner {
  (position.x.bits(), position.y.bits(), position.z.bits())
}

// Counts the sides that no other triangle runs back along, between exactly the same two positions.
pub fn open_sides(meshes: [Mesh]) -> Int {
  var sides = Set<(Corner, Corner)>()
  for mesh in meshes {
    for triangle in mesh.triangles {
      corners = triangle.map(index => exact(mesh.vertices[index].position))
      for i in 0..3 { sides.add((corners[i], corners[(i + 1) % 3])) }
    }
  }

  sides.count(((from, to)) => not sides.has((to, from)))
}
