// What has to hold of every weather, mostly tried on generated ones.
import math { tau }
import vectors { Vec3 }
import ../seas {
  Change, Finite, Fraction, Grid, Loop, Options, Period, Point, Rings, Sea, Weather, Wind,
}
import ./model { carried, facing_areas, is_close, open_sides }
import ./plans { Plan, crowded_changes, crowded_times, plan_times }
import ./samples { Shape, breeze, calm, numbered_sea, place, shaped_sea }
import ./weather_model { plain_changes, plain_schedule }

test "the water never has more than three seas' waves, or is more than 73% too high" (seed: Int) {
  weather = Weather.new(numbered_sea(0), crowded_changes(seed))
  for time in crowded_times {
    sea = weather.sea_at(time)
    expect sea.waves.size <= 3 and sea.max_height() <= 1.7321
  }
}

test "a sea is late by at most one change, and by one more if it's asked for again" (
  seed: Int,
  pause: u8,
) {
  (asks, latest) = each((1, 64), (60, 76))
  wanted = List.filled_by(asks, i => {
    Change { sea: numbered_sea(-1), start: F64(40 + i * (1 + Int(pause) % 15)), duration: 12.0 }
  })

  // From 40 s it may wait for 12 s, and be cut short at its last moment by one that takes as long.
  weather = Weather.new(numbered_sea(0), crowded_changes(seed) + wanted)
  for second in latest..100 { expect weather.sea_at(F64(second)) == numbered_sea(-1) }
}

test "adding a change is like giving it last, and leaves the water before it alone" (plan: Plan) {
  var weather = Weather.new(plan.first.sea())
  for change in plan.changes() {
    before = copy weather
    weather.add(change)
    for time in plan_times.filter(time => time <= change.start) {
      expect weather.sea_at(time) == before.sea_at(time)
      if time < change.start { expect weather.at(time) == before.at(time) }
    }
  }

  expect weather == plan.weather()
}

test "a weather's surface is that of its sea, apart from velocities" (plan: Plan) {
  weather = plan.weather()
  for time in plan_times {
    (surface, held) = (weather.at(time), weather.sea_at(time).at(time))
    for (point, other) in [
      (surface.above(place), held.above(place)),
      (surface.follow(place), held.follow(place)),
    ] {
      expect Point { ..point, velocity: other.velocity } == other
    }
  }
}

// This looks only ahead, since where a change is cut short, the velocity is the later one's.
const tick = 1e-5

fn speed_between(now: Vec3<F64>, next: Vec3<F64>, last: Vec3<F64>) -> Vec3<F64> {
  (next * 4.0 - now * 3.0 - last) / (2.0 * tick)
}

test "a point's velocity is how fast it moves, however changes interrupt each other" (plan: Plan) {
  (weather, schedule) = (plan.weather(), plain_schedule(plain_changes(plan)))
  for time in plan_times {
    [now, next, last] = [time, time + tick, time + 2.0 * tick].map(moment => {
      carried(weather.sea_at(moment).waves, place, moment)
    }) else panic("it has 3 moments")

    // A new wave grows as the time to the power of 1.5, which ticks can only roughly follow.
    is_start = schedule.any(change => change.start == time)
    velocity = weather.at(time).follow(place).velocity
    expect is_close(velocity, speed_between(now, next, last), if is_start { 0.1 } else { 1e-5 })
    if is_start {
      expect velocity == weather.sea_at(time).at(time).follow(place).velocity
    }

    expect is_close(weather.at(time).above(now.xz()).velocity, velocity, 1e-6)
  }
}

test "every vertex moves at its velocity, in coarse meshes and faded edges too" {
  // These seas share some waves, which turn, and have more than one batch of them.
  [low, high] = [5.0, 8.0].map(speed => {
    Sea.looping(
      [Wind { speed }],
      7,
      Loop { size: 30.0, period: 30.0 },
      Options { waves_per_wind: 20 },
    )
  }) else panic("it has 2 seas")

  weather = Weather.new(low, [Change { sea: high, start: 0.0, duration: 2.0 }])
  time = each(0.5, 1.7)
  [now, next, last] = [time, time + tick, time + 2.0 * tick].map(moment => {
    surface = weather.at(moment)
    rings = surface.rings(Rings { center: place, spacing: 0.2, cells: 32, levels: 3 })
    coarse = surface.mesh(Grid { corner: place, spacing: 1.0, columns: 6, rows: 3 })
    rings.flat_map(mesh => mesh.vertices) + coarse.vertices
  }) else panic("it has 3 moments")

  for i, vertex in now {
    speed = speed_between(vertex.position, next[i].position, last[i].position)
    expect is_close(vertex.velocity, speed, 1e-6)
  }
}

test "the water never jumps, on a mesh or off it" (plan: Plan) {
  (weather, schedule) = (plan.weather(), plain_schedule(plain_changes(plan)))
  grid = Grid { corner: place, spacing: 2.0, columns: 3, rows: 1 }
  for time in plan_times {
    [earlier, now, later] = [time - 1e-9, time, time + 1e-9].map(moment => {
      surface = weather.at(moment)
      surface.mesh(grid).vertices + [surface.above(place)]
    }) else panic("it has 3 moments")

    is_cut = schedule.find_where(change => change.start == time) is some(index)
      and index > 0
      and time < schedule[index - 1].end()
    for i, point in now {
      for other in [earlier[i], later[i]] {
        expect is_close(point.position, other.position, 1e-6)
        expect is_close(point.normal, other.normal, 1e-6) and point.foam.is_near(other.foam, 1e-6)
      }

      expect is_close(point.velocity, later[i].velocity, 0.01)
      if not is_cut { expect is_close(point.velocity, earlier[i].velocity, 0.01) }
    }
  }
}

test "no wave becomes a spike, and together they never fold" (plan: Plan) {
  weather = plan.weather()
  for time in plan_times {
    waves = weather.sea_at(time).waves
    expect waves.all(wave => 2.0 * wave.amplitude / wave.wavelength <= 1.0 / 7.0 + 1e-15)
    expect waves.sum(wave => tau * wave.sway / wave.wavelength) <= 0.9 + 1e-12
  }
}

test "boats float on whole rings as the steepest seas cut each other short" (
  shapes: [Shape; 3],
  moment: u8,
) {
  set_time_limit(120s)
  [a, b, c] = shapes.map(shape => shaped_sea([shape])) else panic("it has 3 seas")
  changes = [
    Change { sea: b, start: 0.0, duration: 200.0 },
    Change { sea: c, start: 100.0, duration: 160.0 },
  ]

  surface = Weather.new(a, changes).at(F64(moment))
  rings = Rings { center: place, spacing: 1.0, cells: 32, levels: 2 }
  meshes = surface.rings(rings)
  expect open_sides(meshes) == 4 * 32
  for mesh in meshes {
    expect facing_areas(mesh).all(area => area > 0.0)
    for index in 0..mesh.triangles.size by 97 {
      corners = mesh.triangles[index].map(corner => mesh.vertices[corner].position)
      middle = (corners[0] + corners[1] + corners[2]) / 3.0
      expect surface.height_on_rings(rings, middle.xz()) is some(height)
        and height.is_near(middle.y, 1e-9)
    }
  }
}

fn expect_an_answer(weather: Weather, time: F64) {
  point = weather.at(time).above(place)
  expect point.position.y.abs() <= weather.sea_at(time).max_height()
  expect point.slope().is_finite() and point.velocity.is_finite()
}

test "any changes have an answer at any time" (
  steps: [(Wind, Finite, Period); 3],
  time: Finite,
  passed: Fraction,
) {
  changes = steps.map(((wind, start, duration)) => {
    Change { sea: Sea.new([wind], 1, Options { waves_per_wind: 4 }), start, duration }
  })

  weather = Weather.new(calm(), changes)
  expect_an_answer(weather, time)
  for change in changes {
    expect_an_answer(weather, change.start + passed * change.duration)
  }
}

// Shares and amplitudes can round to nothing here, and a late change can be shorter than a float's
// step.
test "there's an answer a hair from either end of a change" {
  (before, after) = each((calm(), breeze()), (breeze(), calm()))
  duration = each(1e-3, 1e9)
  start = each(0.0, -duration, 1.7e9, 1e300, -F64.max_value())
  end = start + duration
  weather = Weather.new(before, [Change { sea: after, start, duration }])
  expect weather.sea_at(start) == before
  for time in [start.nextafter(F64.infinity()), end.nextafter(start), end] {
    expect_an_answer(weather, time)
  }

  for digits in 0..330 by 3 {
    hair = duration * F64(0.1).powi(digits)
    for time in [start + hair, end - hair] { expect_an_answer(weather, time) }
  }
}
