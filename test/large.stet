// Tries sizes that are too slow for the ordinary tests, through the calls that a user has.
import seas { Change, Grid, Loop, Mesh, Options, Rings, Sea, Surface, Swell, Weather, Wind }
import vectors { Vec2, vec2 }

data Broken { rule: Text }

fn check(holds: Bool, rule: Str) {
  if not holds { fail Broken { rule } }
}

fn faces_up(mesh: Mesh) -> Bool {
  mesh.triangles.all(triangle => {
    [a, b, c] = triangle
    corner = mesh.vertices[a].position
    (mesh.vertices[b].position - corner).cross(mesh.vertices[c].position - corner).y > 0.0
  })
}

// Tries about 200 vertices, from all over the mesh.
fn matches_heights(mesh: Mesh, surface: Surface) -> Bool {
  for index in 0..mesh.vertices.size by mesh.vertices.size / 200 + 1 {
    position = mesh.vertices[index].position
    if not surface.height(position.xz()).is_near(position.y, 1e-7) { return false }
  }

  true
}

// Tries the middle of every triangle.
fn floats_on(mesh: Mesh, surface: Surface, rings: Rings) -> Bool {
  mesh.triangles.all(triangle => {
    [a, b, c] = triangle
    middle =
      (mesh.vertices[a].position + mesh.vertices[b].position + mesh.vertices[c].position) / 3.0
    surface.height_on_rings(rings, middle.xz()) is some(height) and height.is_near(middle.y, 1e-9)
  })
}

// Each of these has its own waves. A change starts every 10 s.
fn numbered_change(number: Int, duration: F64) -> Change {
  sea = Sea.new([Wind { speed: F64(3 + number % 20) }], number)
  Change { sea, start: 10.0 * F64(number), duration }
}

fn try_weathers(first: Sea, corner: Vec2<F64>) {
  changes = List.filled_by(5000, number => numbered_change(number, 8.0))
  var weather = Weather.new(first)
  for change in reverse changes { weather.add(change) }

  check(weather == Weather.new(first, changes), "changes can be added in any order")
  for change in changes {
    check(weather.sea_at(change.start + 9.0) == change.sea, "each of thousands of changes ends")
  }

  // Each of these would cut the last one short, and adding an earlier one moves all the others.
  crowding = List.filled_by(5000, number => numbered_change(number, 60.0))
  var crowded = Weather.new(first, crowding[100..])
  for change in reverse crowding[..100] { crowded.add(change) }

  check(crowded == Weather.new(first, crowding), "waiting changes can be added in any order")
  for change in crowding[7..] {
    check(crowded.sea_at(change.start + 5.0).waves.size <= 3 * 48, "waves don't pile up")
  }

  check(crowded.sea_at(15.0).waves.size == first.waves.size + 2 * 48, "a cut mixes three seas")
  surface = crowded.at(15.0)
  mesh = surface.mesh(Grid { corner, spacing: 0.1, columns: 16, rows: 16 })
  check(faces_up(mesh) and matches_heights(mesh, surface), "three seas' waves match their mesh")
  check(crowded.sea_at(50_110.0) == crowding[4999].sea, "the last change arrives")
}

// A hundred swells share each period and heading, and most of the short ones are too steep.
fn try_swells(winds: [Wind], corner: Vec2<F64>) {
  swells = List.filled_by(50_000, i => Swell {
    height: F64(1 + i % 97),
    period: F64(1 + i % 100),
    direction: F64(i / 10_000),
    phase: F64(i % 89) / 88.0,
  })

  first = Sea.new(winds, 1, swells: swells)
  check(first.waves.size == 48 * winds.size + swells.size, "each swell adds a wave")
  looped = Sea.looping(winds, 1, Loop { size: 4096.0, period: 600.0 }, swells: swells)
  grid = Grid { corner, spacing: 0.1, columns: 8, rows: 8 }
  check(matches_heights(looped.at(0.0).mesh(grid), looped.at(600.0)), "many swells loop together")

  sea = Sea.new(winds, 2, swells: swells.reversed())
  weather = Weather.new(first, [Change { sea, start: 0.0, duration: 2.0 }])
  [before, during] = [first, weather.sea_at(1.0)].map(water => {
    rolling = water.waves.filter(wave => wave.period == wave.period.round())
    rolling.map(wave => (wave.period, wave.amplitude, wave.phase.floor_mod(1.0)))
  }) else panic("it has 2 seas")

  check(before.size == swells.size and during == before, "every swell rolls on through a change")
  mesh = weather.at(1.0).mesh(grid)
  check(faces_up(mesh) and matches_heights(mesh, weather.at(1.0)), "many swells match their mesh")
}

fn main() {
  winds = [Wind { speed: 35.0, spread: 0.1 }, Wind { speed: 12.0, direction: 0.8 }]
  corner = vec2(-5e4, 3e4)
  time = 365.0 * 86_400.0

  surface = Sea.new(winds, 1).at(time)
  for (columns, rows) in [(512, 512), (65_535, 1), (1, 65_535)] {
    mesh = surface.mesh(Grid { corner, spacing: 0.125, columns, rows })
    check(faces_up(mesh), "a large mesh doesn't fold")
    check(matches_heights(mesh, surface), "a large mesh matches the heights")
  }

  rings = Rings { center: corner, spacing: 0.125, cells: 128, levels: 32 }
  levels = surface.rings(rings)
  check(levels.all(faces_up), "no level of detail folds")
  check(levels.all(level => floats_on(level, surface, rings)), "a boat floats on every level")

  options = Options { waves_per_wind: 10_000 }
  crowded = Sea.looping(winds, 1, Loop { size: 4096.0, period: 600.0 }, options)
  mesh = crowded.at(time).mesh(Grid { corner, spacing: 0.1, columns: 16, rows: 16 })
  check(matches_heights(mesh, crowded.at(time + 600.0)), "thousands of waves loop together")

  try_weathers(crowded, corner)
  try_swells(winds, corner)

  // The ordinary tests pin a seed's sea too, but they don't run the code as it's built for a game.
  heights = mesh.vertices.map(vertex => vertex.position.y)
  check(heights.sum() == -1194.5421204910836, "a built mesh doesn't drift")
  check(surface.height(corner) == -6.512594890778745, "a built height doesn't drift")
}
