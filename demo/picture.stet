// Draws a sea from its meshes, and writes the picture to standard output as a PPM file.
// Its one argument is the wind's speed, which is 12 m/s if it's left out.
import io
import seas { Point, Rings, Sea, Speed, Wind }
import vectors { Vec2, Vec3, vec2, vec3 }

type Color = Vec3<F64>

const width = 1280
const height = 720
const focal_length = 1000.0  // This is in pixels.
const horizon = 200.0        // The camera looks along z, and this is the row that's level with it.

const sun = vec3(0.3, 0.35, 0.887)
const haze = vec3(0.62, 0.72, 0.8)
const zenith = vec3(0.1, 0.28, 0.62)
const deep_water = vec3(0.004, 0.04, 0.075)
const foam_white = vec3(0.85, 0.88, 0.9)

fn sky(direction: Vec3<F64>) -> Color {
  glow = max(direction.dot(sun), 0.0).powi(300)
  haze.mix(zenith, min(direction.y.abs() * 2.5, 1.0).sqrt()) + vec3(6.0, 5.0, 3.5) * glow
}

// Water mirrors more of the sky the lower the angle that it's seen from.
fn water_color(sight: Vec3<F64>, normal: Vec3<F64>, foam: F64) -> Color {
  view = sight.normalize_or_zero()
  facing = max(-view.dot(normal), 0.0)
  mirrored = 0.02 + 0.7 * (1.0 - facing).powi(5)
  water = deep_water.mix(sky(view + normal * (2.0 * facing)), mirrored)
  water.mix(foam_white, foam).mix(haze, 1.0 - (-sight.length() / 4000.0).exp())
}

type Picture { eye: Vec3<F64>, colors: List<Color>, depths: List<F64> }

fn Picture.of_sky(eye: Vec3<F64>) -> Picture {
  colors = List.filled_by(width * height, pixel => {
    ray = vec3(F64(pixel % width - width / 2), horizon - F64(pixel / width), focal_length)
    sky(ray.normalize_or_zero())
  })

  Picture { eye, colors, depths: List.filled(width * height, F64.infinity()) }
}

fn on_screen(sight: Vec3<F64>) -> Vec2<F64> {
  vec2(F64(width / 2), horizon) + vec2(sight.x, -sight.y) * (focal_length / sight.z)
}

fn Picture.draw(edit self, a: Point, b: Point, c: Point) {
  (to_a, to_b, to_c) = (a.position - @eye, b.position - @eye, c.position - @eye)
  if min(to_a.z, min(to_b.z, to_c.z)) < 0.1 { return }
  (p, q, r) = (on_screen(to_a), on_screen(to_b), on_screen(to_c))
  (low, high) = (p.min(q).min(r), p.max(q).max(r) + 1.0)
  area = (q - p).cross(r - p)
  for y in low.y.to_int_clamped(0, height)..high.y.to_int_clamped(0, height) {
    for x in low.x.to_int_clamped(0, width)..high.x.to_int_clamped(0, width) {
      at = vec2(F64(x), F64(y))
      shares = vec3((q - at).cross(r - at), (r - at).cross(p - at), (p - at).cross(q - at)) / area
      if not (shares.x >= 0.0 and shares.y >= 0.0 and shares.z >= 0.0) { continue }

      // Dividing by the depths corrects for perspective.
      nearness = shares.over(vec3(to_a.z, to_b.z, to_c.z))
      depth = 1.0 / (nearness.x + nearness.y + nearness.z)
      if depth >= @depths[y * width + x] { continue }
      mix = nearness * depth
      @depths[y * width + x] = depth
      @colors[y * width + x] = water_color(
        to_a * mix.x + to_b * mix.y + to_c * mix.z,
        (a.normal * mix.x + b.normal * mix.y + c.normal * mix.z).normalize_or_zero(),
        vec3(a.foam, b.foam, c.foam).dot(mix),
      )
    }
  }
}

fn Picture.ppm(self) -> List<u8> {
  var bytes = concat(["P6\n{width} {height}\n255\n"])
  for color in @colors {
    for light in [color.x, color.y, color.z] {
      bytes.push(u8((255.0 * light.pow(1.0 / 2.2)).to_int_clamped(0, 255)))
    }
  }

  bytes
}

fn chosen_speed() -> Speed? {
  match Env.args() {
    [] => 12.0
    [speed] => Speed.of(try speed.to_float())
    else => none
  }
}

fn main() -> u8 {
  speed = chosen_speed() else {
    Log.line("usage: picture [WIND_SPEED], in m/s from 0 to 1000")
    return 2
  }

  sea = Sea.new([Wind { speed, direction: -2.0 }], 7)
  surface = sea.at(0.0)
  var picture = Picture.of_sky(vec3(0.0, 5.0 + sea.significant_height(), 0.0))
  for mesh in surface.rings(Rings {
    center: picture.eye.xz(),
    spacing: 0.125,
    cells: 512,
    levels: 9,
  }) {
    for triangle in mesh.triangles {
      [a, b, c] = triangle
      picture.draw(mesh.vertices[a], mesh.vertices[b], mesh.vertices[c])
    }
  }

  io.with_stdout(write => write(picture.ppm()))
  0
}
