import ./model { carried, is_close }
import ./samples { Trial, shaped_sea, steep_wave, steepest_sea }

test "the point above a place is the one that the waves carried there" (trial: Trial) {
  sea = trial.sea()
  surface = sea.at(trial.time())
  position = carried(sea.waves, trial.place(), trial.time())
  found = surface.above(position.xz())
  followed = surface.follow(trial.place())
  expect is_close(found.position, position, 1e-8)
  expect is_close(found.normal, followed.normal, 1e-6)
  expect is_close(found.velocity, followed.velocity, 1e-6)
}

test "the slope is how fast the height changes" (trial: Trial) {
  surface = trial.sea().at(trial.time())
  place = trial.place()
  slope = surface.above(place).slope()
  for step in [vec2(1e-4, 0.0), vec2(0.0, 1e-4)] {
    rise = surface.height(place + step) - surface.height(place - step)
    expect (rise / 2e-4).is_near(slope.dot(step) / 1e-4, 1e-4)
  }
}

test "heights are right all along the steepest wave" {
  sea = steepest_sea([steep_wave(10.0, each(0.0, 0.8))])
  surface = sea.at(0.0)
  for step in -1000..1000 {
    position = carried(sea.waves, vec2(F64(step) / 100.0, 0.0), 0.0)
    expect surface.height(position.xz()).is_near(position.y, 1e-9)
  }
}

test "crests are narrow and troughs are wide" {
  surface = steepest_sea([steep_wave(10.0, 0.0)]).at(0.0)
  heights = List.filled_by(1000, step => surface.height(vec2(F64(step) / 100.0, 0.0)))

  // A sine wave would be above its middle for half its length. This is for 1/2 - 0.9/pi of it.
  expect heights.count(height => height > 0.0) == 213
}

test "any sea has an answer at any place and time" (
  winds: List<Wind>,
  options: Options,
  place: Place,
  time: Finite,
) {
  sea = Sea.new(winds, 1, Options { ..options, waves_per_wind: 1 + options.waves_per_wind % 16 })
  point = sea.at(time).above(place)
  expect point.position.y.abs() <= sea.max_height()
  expect point.slope().is_finite() and point.velocity.is_finite()
}

test "the search ends at the ends of every range" {
  wind = Wind { speed: each(0.03, 10.0, 1000.0), spread: each(0.0, 3.0) }
  sea = Sea.new([wind], 1, Options { waves_per_wind: each(1, 100), shortest_wavelength: 1e-3 })
  surface = sea.at(each(0.0, -1.7e308))
  for step in 0..20 {
    expect surface.height(vec2(1e12 - F64(step), -1e12)).abs() <= sea.max_height()
  }
}

// Real searches end long before the limit, so this and the next test are what show that it's
// enough.
test "each step of the search gets a tenth closer, from any guess" (shapes: [(u8, u8); 2]) {
  // These are from 5 to 260 m long.
  in_step = shapes.map(((length, heading)) => (length, heading, u8(0)))
  sea = shaped_sea(in_step[..each(1, 2)], spacing: 1.25, steps_per_spacing: 1.25)
  first = shaped_sea(in_step[..1]).waves[0]
  trains = sea.at(0.0).trains

  // All the crests meet at the origin, where Newton's method overshoots the most.
  for step in -20..=20 {
    place = first.direction * (sea.max_sway() * F64(step) / 10.0)
    for offset in [vec2(0.0, 0.0), -place, vec2(0.6, -0.3) * sea.max_sway() - place] {
      guess = Guess.of(trains, place, offset)
      expect guess.improved(trains, place).miss.length() <= 0.901 * guess.miss.length() + 1e-12
    }
  }
}

test "the search may take enough such steps to arrive" {
  expect F64(0.901).powi(max_search_steps - 1) <= search_tolerance
}
