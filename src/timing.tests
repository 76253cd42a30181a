import ./checks { expect_water, has_velocity, height_at }
import ./samples { breeze, calm, numbered_sea, open_roller, origin, rising, tiled, to_gale }

// The rising weather, cut short by a calm, with its changes given and added in each order.
fn calmed_each_way() -> Weather {
  to_calm = Change { sea: calm(), start: 130.0, duration: 20.0 }
  changes = each([to_gale(), to_calm], [to_calm, to_gale()])
  given = each(0, 1, 2)
  var weather = Weather.new(breeze(), changes[..given])
  for change in changes[given..] { weather.add(change) }

  weather
}

test "a change that starts during another cuts it short for good" {
  weather = calmed_each_way()
  for time in [115.0, 130.0] {
    expect weather.sea_at(time) == rising().sea_at(time)
    expect height_at(weather, time) == height_at(rising(), time)
  }

  expect has_velocity(weather.at(130.0), vec3(0.2327, -0.0148, 0.1276))
  expect weather.sea_at(140.0).significant_height().is_near(2.406205, 5e-7)
  expect height_at(weather, 140.0).is_near(0.958089, 5e-7)
  for time in [150.0, 155.0, 170.0] { expect weather.sea_at(time).waves.is_empty() }
}

// A game turns its sea by 0.01 every 2 s, with changes of 10 s.
fn turning(sea_toward: fn(F64) -> Sea) -> Weather {
  changes = List.filled_by(30, i => {
    Change { sea: sea_toward(0.01 * F64(i + 1)), start: 2.0 * F64(i), duration: 10.0 }
  })

  Weather.new(sea_toward(0.0), changes)
}

test "a swell that's turned a little at a time doesn't build up" {
  weather = turning(open_roller)
  expect_water(weather, 60.0, 1, 1.0, origin)
  expect_water(weather, 5.0, 3, -1.511945, origin)
  expect_water(weather, 12.0, 1, 0.271964, origin)
  expect_water(weather, 55.0, 3, -1.563607, origin)
  expect_water(weather, 65.0, 2, -1.414214, origin)
  expect_water(weather, 70.0, 1, 1.0, origin)

  // A change brings in its wave just after it starts.
  starts = List.filled_by(80, i => i).filter(second => {
    weather.sea_at(F64(second) + 0.5).waves.size > weather.sea_at(F64(second)).waves.size
  })

  expect starts == [0, 2, 12, 14, 24, 26, 36, 38, 48, 50, 60]
}

test "a wind that's turned a little at a time doesn't build up" {
  weather = turning(direction => Sea.new([Wind { speed: 10.0, direction }], 7))
  expect_water(weather, 40.65, 144, 1.736832, origin)
  expect_water(weather, 44.4, 144, -1.944674, origin)
}

test "a gale that's asked for every second arrives in about a minute" {
  gale = to_gale()
  weather = Weather.new(breeze(), List.filled_by(120, i => Change { ..gale, start: F64(i) }))
  expect weather.sea_at(61.0).significant_height().is_near(4.782997, 5e-7)
  expect weather.sea_at(61.0) == gale.sea and weather.at(61.0) == gale.sea.at(61.0)
  expect weather.sea_at(31.0).significant_height().is_near(3.402963, 5e-7)
  expect_water(weather, 31.0, 96, 1.842064)
}

test "of the changes that wait for one end, the last happens, and may then be cut short" {
  var unused: List<Change> = [
    to_gale(),
    Change { sea: calm(), start: 130.0, duration: 20.0 },
    Change { sea: breeze(), start: 135.0, duration: 10.0 },
    Change { sea: Sea.new([Wind { speed: 10.0 }], 7), start: 140.0, duration: 30.0 },
  ]

  is_cut = each(false, true)
  if is_cut {
    unused.push(Change { ..to_gale(), start: 165.0, duration: 10.0 })
  }

  // They come in every order, and some or all of them are added later.
  var changes = List<Change>()
  while not unused.is_empty() { changes.push(unused.remove(each(0..unused.size))) }
  given = each(0, 2, changes.size)
  var weather = Weather.new(breeze(), changes[..given])
  for change in changes[given..] { weather.add(change) }

  expect_water(weather, 140.0, 96, 0.958089)
  expect_water(weather, 150.0, 0, 0.0)
  expect_water(weather, 165.0, 48, -0.272128)
  if is_cut {
    expect_water(weather, 170.0, 96, -0.872357)
    expect weather.sea_at(175.0) == to_gale().sea
  } else {
    expect_water(weather, 180.0, 48, -0.113546)
  }
}

test "a change that wasn't going to happen does, once an earlier one frees it" {
  var weather = Weather.new(
    numbered_sea(0),
    [0, 1, 2, 3].map(i => {
      Change { sea: numbered_sea(i + 1), start: 2.0 * F64(i), duration: 10.0 }
    }),
  )

  expect weather.sea_at(12.0) == numbered_sea(2) and weather.sea_at(22.0) == numbered_sea(4)

  // This replaces the first change, and has ended when the second starts.
  weather.add(Change { sea: numbered_sea(1), start: 0.0, duration: 2.0 })
  expect weather.sea_at(14.0) == numbered_sea(3) and weather.sea_at(24.0) == numbered_sea(4)
}

// The third waits for 150 s, which is just the fourth's start.
fn four_changes() -> Weather {
  Weather.new(breeze(), [
    to_gale(),
    Change { sea: calm(), start: 130.0, duration: 20.0 },
    Change { sea: breeze(), start: 135.0, duration: 10.0 },
    Change { sea: Sea.new([Wind { speed: 10.0 }], 7), start: 150.0, duration: 30.0 },
  ])
}

test "a change that waits for just another's start never happens" {
  expect_water(four_changes(), 145.0, 96, -0.521095)
  expect_water(four_changes(), 165.0, 48, -0.272128)
}

test "that change happens on time, once a shorter one replaces the one that it waited for" {
  var weather = four_changes()
  weather.add(Change { sea: calm(), start: 130.0, duration: 5.0 })
  expect_water(weather, 135.0, 0, 0.0)
  expect_water(weather, 140.0, 48, 0.149525)
  expect_water(weather, 145.0, 48, -0.047881)
  expect_water(weather, 165.0, 96, -0.419995)
}

test "of two changes with one start, the first leaves no trace" {
  first = Change { sea: each(calm(), tiled(15.0)), start: 100.0, duration: 20.0 }
  weather = Weather.new(breeze(), [first, to_gale()])
  for time in [100.0, 115.0, 130.0, 160.0] {
    expect weather.sea_at(time) == rising().sea_at(time) and weather.at(time) == rising().at(time)
  }

  expect weather.sea_at(130.0).waves.size == 96
}

test "starts of zero and negative zero are a tie" {
  (first, second) = each((0.0, -0.0), (-0.0, 0.0))
  changes = [
    Change { ..to_gale(), start: first },
    Change { sea: calm(), start: second, duration: 1.0 },
  ]
  expect Weather.new(breeze(), changes).sea_at(60.0) == calm()
}

test "a change that starts as another ends doesn't cut it short" (tenths: u16, thousandths: u16) {
  first = Change {
    ..to_gale(),
    start: F64(tenths) / 10.0,
    duration: F64(1 + Int(thousandths)) / 1e3,
  }

  end = first.start + first.duration
  weather = Weather.new(breeze(), [first, Change { sea: calm(), start: end, duration: 2.0 }])
  expect weather.sea_at(end) == first.sea and weather.sea_at(end + 1.0).waves.size == 48
}
