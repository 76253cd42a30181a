import ./model { is_close }
import ./samples { Trial, roller, steep_wave }

fn is_whole(cycles: F64) -> Bool { cycles.is_near(cycles.round(), 1e-14 * (1.0 + cycles.abs())) }

test "every wave completes whole cycles in any loop" (
  winds: List<Wind>,
  swells: List<Swell>,
  seed: Int,
  repeat: Loop,
) {
  given = swells[..each(0, swells.size)]
  sea = Sea.looping(winds, seed, repeat, Options { waves_per_wind: 12 }, given) catch _ { return }
  for wave in sea.waves {
    across = wave.direction * (repeat.size / wave.wavelength)
    expect is_whole(across.x) and is_whole(across.y) and across.length() > 0.99
    expect is_whole(repeat.period / wave.period) and wave.period <= repeat.period
  }
}

test "a looping sea has no seam and no jump" (trial: Trial, east: i8, south: i8, laps: i8) {
  sea = trial.looping(Loop { size: 91.7, period: 23.3 })
  shift = vec2(F64(east), F64(south)) * 91.7
  here = sea.at(trial.time()).above(trial.place())
  there = sea.at(trial.time() + F64(laps) * 23.3).above(trial.place() + shift)
  expect there.position.y.is_near(here.position.y, 1e-8) and there.foam.is_near(here.foam, 1e-6)
  expect is_close(there.normal, here.normal, 1e-6) and is_close(there.velocity, here.velocity, 1e-6)
}

test "a large loop hardly changes the waves" (trial: Trial) {
  // The trial's swells are left out, since those that are alike merge in a loop of any size.
  free = Sea.new(trial.conditions.winds(), trial.seed)
  looped = Sea.looping(trial.conditions.winds(), trial.seed, Loop { size: 1e7, period: 1e5 })
  expect looped.significant_height().is_near(free.significant_height(), 1e-9)
  for wave in looped.waves {
    original = free.waves.first_where(other => other.phase == wave.phase) else panic("it's new")
    expect (wave.direction - original.direction).length() < 1e-3
    expect (wave.wavelength / original.wavelength).is_near(1.0, 1e-3)
    expect (wave.period / original.period).is_near(1.0, 1e-3)
  }
}

test "waves that end up alike are merged, and keep their energy" {
  winds = [Wind { speed: 8.0, spread: 0.0 }]
  looped = Sea.looping(winds, 1, Loop { size: 110.0, period: 30.0 })
  expect looped.waves.size < 48
  expect looped.significant_height().is_near(Sea.new(winds, 1).significant_height(), 1e-9)
}

test "waves that are too long or too slow are left out" {
  winds = [Wind { speed: 20.0 }]
  repeat = each(Loop { size: 20.0, period: 60.0 }, Loop { size: 900.0, period: 2.0 })
  height = Sea.looping(winds, 1, repeat).significant_height()
  expect 0.0 < height < Sea.new(winds, 1).significant_height() / 4.0
}

test "a loop that no wave fits is refused, unless there's no wave to fit" {
  repeat = each(Loop { size: 0.1, period: 60.0 }, Loop { size: 100.0, period: 0.1 })
  expect Sea.looping([Wind { speed: 10.0 }], 1, repeat) fails LoopTooSmall {}
  expect Sea.looping([Wind { speed: 0.0 }], 1, repeat).waves.is_empty()
}

test "a refusal says how to change the loop" {
  expect LoopTooSmall {}.text().contains("a larger size or a longer period")
}

fn fitted_to(repeat: Loop, waves: [Wave]) -> List<Wave> { unmarked(repeat.fit_all(waves, [])) }

test "half a cycle is enough to be kept, in space or in time" {
  fits =
    fitted_to(Loop { size: 50.0, period: 60.0 }, [steep_wave(100.0, 0.0), steep_wave(100.1, 3.0)])
  expect fits.size == 1 and fits[0].wavelength == 50.0 and fits[0].direction == vec2(1.0, 0.0)

  // A wave of 100 m takes 8.003 s to pass.
  wave = steep_wave(100.0, 0.0)
  expect fitted_to(Loop { size: 100.0, period: 4.01 }, [wave]).map(kept => kept.period) == [4.01]
  expect fitted_to(Loop { size: 100.0, period: 4.0 }, [wave]).is_empty()
}

test "the half cycle in space has to be along x or along z" {
  // This wave completes 0.7 cycles in 70 m, but just under half of one along either side.
  wave = steep_wave(100.0, tau / 8.0)
  expect fitted_to(Loop { size: 70.0, period: 60.0 }, [wave]).is_empty()
  expect fitted_to(Loop { size: 71.0, period: 60.0 }, [wave]).size == 1
}

test "the half cycle in time is counted once the wave has its new length" {
  // This wave takes 8 s to pass, but 5.7 s at a length of 50 m, and 9.5 s at 140 m.
  wave = steep_wave(100.0, 0.0)
  expect fitted_to(Loop { size: 50.0, period: 3.0 }, [wave]).size == 1
  expect fitted_to(Loop { size: 140.0, period: 4.5 }, [wave]).is_empty()
}

test "waves that are too steep only once they're merged are lowered too" {
  wave = Wave { ..steep_wave(14.0, 0.0), amplitude: 0.8 }
  repeat = Loop { size: 28.0, period: 60.0 }
  expect fitted_to(repeat, [wave]).map(kept => kept.amplitude) == [0.8]
  expect fitted_to(repeat, [wave, wave]).map(kept => kept.amplitude) == [1.0]
}

// On the open sea, this one wave is 10.5 m long, and as steep as a wave can be.
fn steepest_in(repeat: Loop) -> Sea {
  Sea.looping([Wind { speed: 10.0 }], 83403, repeat, Options { waves_per_wind: 1 })
}

test "a wave that a loop makes too steep is lowered to a seventh of its length" {
  [wave] = steepest_in(Loop { size: 20.0, period: 10.0 }).waves else panic("it has 1 wave")
  expect (wave.direction * (20.0 / wave.wavelength) - vec2(2.0, -1.0)).length() < 1e-14
  expect wave.period == 10.0 / 4.0
  expect wave.wavelength.is_near(8.944272, 5e-7) and wave.amplitude.is_near(0.638877, 5e-7)
  expect wave.sway == wave.amplitude
}

test "a loop starts from the lengthened waves" {
  [wave] = steepest_in(Loop { size: 16.0, period: 8.0 }).waves else panic("it has 1 wave")
  expect wave.wavelength.is_near(11.313708, 5e-7) and wave.amplitude.is_near(0.751562, 5e-7)
  expect steepest_in(Loop { size: 4.0, period: 8.0 }) fails LoopTooSmall {}
}

const late_roller = Swell { ..roller, phase: 0.25 }

test "a swell that already repeats is the same in a loop" {
  [free] = Sea.new([], 1, swells: [late_roller]).waves else panic("it has 1 wave")
  repeat = Loop { size: 2.0 * free.wavelength, period: 30.0 }
  expect Sea.looping([], 1, repeat, swells: [late_roller]).waves == [free]
}

test "any other swell is fitted like a wind's wave" {
  sea = Sea.looping([], 1, Loop { size: 200.0, period: 60.0 }, swells: [late_roller])
  [wave] = sea.waves else panic("it has 1 wave")
  expect wave.wavelength == 200.0 and wave.period == 12.0
  expect wave.amplitude == 1.0 and wave.phase == 0.25
}

test "a swell that doesn't fit is left out, and the loop is refused if nothing else does" {
  repeat = each(Loop { size: 70.0, period: 60.0 }, Loop { size: 156.0, period: 4.0 })
  winds = [Wind { speed: 5.0 }]
  expect Sea.looping(winds, 1, repeat, swells: [late_roller]).waves
    == Sea.looping(winds, 1, repeat).waves
  expect Sea.looping([], 1, repeat, swells: [late_roller]) fails LoopTooSmall {}
  expect Sea.looping([], 1, repeat, swells: [Swell { ..late_roller, height: 0.0 }]).waves.is_empty()
}

test "a loop isn't refused if only a swell fits" {
  (winds, options) = ([Wind { speed: 30.0 }], Options { shortest_wavelength: 500.0 })
  repeat = Loop { size: 156.0, period: 30.0 }
  expect Sea.looping(winds, 1, repeat, options) fails LoopTooSmall {}
  expect Sea.looping(winds, 1, repeat, options, [late_roller]).waves.size == 1
}

test "a swell keeps its crests whatever the seed, when a wind's waves merge with it" (seed: Int) {
  (winds, repeat) = ([Wind { speed: 12.0, spread: 0.0 }], Loop { size: 200.0, period: 30.0 })
  alone = Sea.looping(winds, seed, repeat).waves
  waves = Sea.looping(winds, seed, repeat, swells: [late_roller]).waves
  expect waves.size == alone.size
    and waves[0].amplitude.is_near(alone[0].amplitude.hypot(1.0), 1e-12)
  expect waves[0].direction == vec2(1.0, 0.0) and waves[0].wavelength == 200.0
  expect waves[0].period == 10.0 and waves[0].phase == 0.25
}

test "swells that end up alike are merged, with the phase of the highest" {
  swells = [Swell { ..late_roller, height: 6.0 }, Swell { height: 8.0, period: 11.0, phase: 0.75 }]
  sea = Sea.looping([], 1, Loop { size: 200.0, period: 30.0 }, swells: swells)
  expect sea.waves.map(wave => (wave.amplitude, wave.phase)) == [(5.0, 0.75)]
}

test "a slight swell doesn't take over a large one's crests, but an equal one that's first does" {
  slight = Swell { height: 0.1, period: 12.0, phase: 0.5 }
  (swells, amplitude, phase) = each(
    ([slight, roller], 1.001249, 0.0),
    ([roller, slight], 1.001249, 0.0),
    ([Swell { ..slight, height: 2.0, phase: 0.25 }, roller], 1.414214, 0.25),
  )

  sea = Sea.looping([], 1, Loop { size: 156.131, period: 60.0 }, swells: swells)
  [wave] = sea.waves else panic("it has 1 wave")
  expect wave.period == 10.0 and wave.amplitude.is_near(amplitude, 5e-7) and wave.phase == phase
}

test "merged swells have their total energy, and the phase and place of the highest" (
  shapes: List<(u8, u8, u8)>,
) {
  // Those with one heading all merge, at a length of 60 m. The highest are lowered first, and the
  // shorter ones further.
  swells = List.filled_by(shapes.size, i => {
    (height, period, heading) = shapes[i]
    Swell {
      height: [0.5, 0.6, 1.0, 8.0, 100.0][height % 5],
      period: [5.5, 6.0, 7.0][period % 3],
      direction: F64(heading % 4) * tau / 4.0,
      phase: F64(i) / F64(shapes.size),
    }
  })

  heights = swells.map(swell => min(swell.height, 9.81 * swell.period.powi(2) / tau / 7.0))
  var expected = List<(F64, F64)>()
  for i, swell in swells {
    merged = List.filled_by(swells.size, j => j).filter(j => swells[j].direction == swell.direction)
    if merged.all(j => heights[j] < heights[i] or (heights[j] == heights[i] and j >= i)) {
      expected.push((swell.phase, min(merged.sum(j => heights[j].powi(2)).sqrt(), 60.0 / 7.0)))
    }
  }

  waves = Sea.looping([], 1, Loop { size: 60.0, period: 60.0 }, swells: swells).waves
  expect waves.size == expected.size
  for i, (phase, height) in expected {
    expect waves[i].phase == phase and (2.0 * waves[i].amplitude).is_near(height, 1e-12)
  }
}

test "a loop lists swells after the winds' waves of their length, as they were given" {
  // The first wind's longest wave merges with the second swell, and so is listed as that swell.
  winds = [0.0, tau / 2.0].map(direction => Wind { speed: 12.0, direction, spread: 0.0 })
  swells = [tau / 4.0, 0.0, -tau / 4.0].map(direction => Swell { ..late_roller, direction })
  waves = Sea.looping(winds, 1, Loop { size: 200.0, period: 30.0 }, swells: swells).waves
  expect waves.filter(wave => wave.wavelength == 200.0).map(wave => wave.direction)
    == [vec2(-1.0, 0.0), vec2(0.0, 1.0), vec2(1.0, 0.0), vec2(0.0, -1.0)]
}

test "a loop starts from a lowered swell, and lowers it again if it's shortened" {
  // On the open sea, this one is 39 m long and 5.576107 m high.
  swells = [Swell { height: 100.0, period: 5.0 }]
  (size, height) = each((50.0, 5.576107), (28.0, 4.0))
  sea = Sea.looping([], 1, Loop { size, period: 30.0 }, swells: swells)
  expect (2.0 * sea.max_height()).is_near(height, 5e-7)
}
