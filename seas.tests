const breeze = Wind { speed: 8.0, direction: 0.5 }

test "the seed decides the sea" (seed: i32) {
  expect Sea.new([breeze], seed).waves == Sea.new([breeze], seed).waves
  expect Sea.new([breeze], seed).waves != Sea.new([breeze], Int(seed) + 1).waves
}

test "a second wind adds its own waves, and leaves the first one's" {
  alone = Sea.new([breeze], 1)
  both = Sea.new([breeze, breeze], 1)
  expect Set.of(both.waves.map(wave => wave.phase.bits())).size == 96
  expect alone.waves.all(wave => both.waves.any(other => Wave { ..other, sway: wave.sway } == wave))
  expect (both.significant_height() / alone.significant_height()).powi(2).is_near(2.0, 1e-9)
}

test "waves are listed longest first" {
  waves = Sea.new([breeze, Wind { speed: 15.0 }], 1).waves
  for i in 1..waves.size { expect waves[i - 1].wavelength >= waves[i].wavelength }
}

test "with no wind, the sea is flat" {
  sea = Sea.new([], 1)
  expect sea.significant_height() == 0.0 and sea.max_height() == 0.0 and sea.max_sway() == 0.0
}

// Players and saved games share only a seed, so a change to these numbers is a change to their
// seas.
test "a seed's sea doesn't drift between machines or versions" {
  point = Sea.new([breeze], 7).at(12.5).above(vec2(30.0, -4.0))
  expect point.position.y == 0.3637787593269938
}
