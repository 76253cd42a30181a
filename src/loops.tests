import ./model { Trial, is_close, steep_wave }

fn is_whole(cycles: F64) -> Bool { cycles.is_near(cycles.round(), 1e-14 * (1.0 + cycles.abs())) }

test "every wave completes whole cycles in any loop" (winds: List<Wind>, seed: Int, repeat: Loop) {
  sea = Sea.looping(winds, seed, repeat, Options { waves_per_wind: 12 }) catch _ { return }
  for wave in sea.waves {
    across = wave.direction * (repeat.size / wave.wavelength)
    expect is_whole(across.x) and is_whole(across.y) and across.length() > 0.99
    expect is_whole(repeat.period / wave.period) and wave.period <= repeat.period
  }
}

test "a looping sea has no seam and no jump" (trial: Trial, east: i8, south: i8, laps: i8) {
  sea = Sea.looping(trial.conditions.winds(), trial.seed, Loop { size: 91.7, period: 23.3 })
  shift = vec2(F64(east), F64(south)) * 91.7
  here = sea.at(trial.time()).above(trial.place())
  there = sea.at(trial.time() + F64(laps) * 23.3).above(trial.place() + shift)
  expect there.position.y.is_near(here.position.y, 1e-8) and there.foam.is_near(here.foam, 1e-6)
  expect is_close(there.normal, here.normal, 1e-6) and is_close(there.velocity, here.velocity, 1e-6)
}

test "a large loop hardly changes the waves" (trial: Trial) {
  free = trial.sea()
  looped = Sea.looping(trial.conditions.winds(), trial.seed, Loop { size: 1e7, period: 1e5 })
  expect looped.significant_height().is_near(free.significant_height(), 1e-9)
  for wave in looped.waves {
    original = free.waves.first_where(other => other.phase == wave.phase) else panic("it's new")
    expect (wave.direction - original.direction).length() < 1e-3
    expect (wave.wavelength / original.wavelength).is_near(1.0, 1e-3)
    expect (wave.period / original.period).is_near(1.0, 1e-3)
  }
}

test "waves that end up alike are merged, and keep their energy" {
  winds = [Wind { speed: 8.0, spread: 0.0 }]
  looped = Sea.looping(winds, 1, Loop { size: 110.0, period: 30.0 })
  expect looped.waves.size < 48
  expect looped.significant_height().is_near(Sea.new(winds, 1).significant_height(), 1e-9)
}

test "waves that are too long or too slow are left out" {
  winds = [Wind { speed: 20.0 }]
  repeat = each(Loop { size: 20.0, period: 60.0 }, Loop { size: 900.0, period: 2.0 })
  height = Sea.looping(winds, 1, repeat).significant_height()
  expect 0.0 < height < Sea.new(winds, 1).significant_height() / 4.0
}

test "a loop that no wave fits is refused, unless there's no wave to fit" {
  repeat = each(Loop { size: 0.1, period: 60.0 }, Loop { size: 100.0, period: 0.1 })
  expect Sea.looping([Wind { speed: 10.0 }], 1, repeat) fails LoopTooSmall {}
  expect Sea.looping([Wind { speed: 0.0 }], 1, repeat).waves.is_empty()
}

test "a refusal says how to change the loop" {
  expect LoopTooSmall {}.text().contains("a larger size or a longer period")
}

test "half a cycle is enough to be kept, in space or in time" {
  fits = Loop { size: 50.0, period: 60.0 }.fit_all([steep_wave(100.0, 0.0), steep_wave(100.1, 3.0)])
  expect fits.size == 1 and fits[0].wavelength == 50.0 and fits[0].direction == vec2(1.0, 0.0)

  // A wave of 100 m takes 8.003 s to pass.
  wave = steep_wave(100.0, 0.0)
  expect Loop { size: 100.0, period: 4.01 }.fit_all([wave]).map(kept => kept.period) == [4.01]
  expect Loop { size: 100.0, period: 4.0 }.fit_all([wave]).is_empty()
}

test "the half cycle in space has to be along x or along z" {
  // This wave completes 0.7 cycles in 70 m, but just under half of one along either side.
  wave = steep_wave(100.0, tau / 8.0)
  expect Loop { size: 70.0, period: 60.0 }.fit_all([wave]).is_empty()
  expect Loop { size: 71.0, period: 60.0 }.fit_all([wave]).size == 1
}

test "the half cycle in time is counted once the wave has its new length" {
  // This wave takes 8 s to pass, but 5.7 s at a length of 50 m, and 9.5 s at 140 m.
  wave = steep_wave(100.0, 0.0)
  expect Loop { size: 50.0, period: 3.0 }.fit_all([wave]).size == 1
  expect Loop { size: 140.0, period: 4.5 }.fit_all([wave]).is_empty()
}

test "waves that are too steep only once they're merged are lowered too" {
  wave = Wave { ..steep_wave(14.0, 0.0), amplitude: 0.8 }
  repeat = Loop { size: 28.0, period: 60.0 }
  expect repeat.fit_all([wave]).map(kept => kept.amplitude) == [0.8]
  expect repeat.fit_all([wave, wave]).map(kept => kept.amplitude) == [1.0]
}

// On the open sea, this one wave is 10.5 m long, and as steep as a wave can be.
fn steepest_in(repeat: Loop) -> Sea {
  Sea.looping([Wind { speed: 10.0 }], 83403, repeat, Options { waves_per_wind: 1 })
}

test "a wave that a loop makes too steep is lowered to a seventh of its length" {
  [wave] = steepest_in(Loop { size: 20.0, period: 10.0 }).waves else panic("it has 1 wave")
  expect (wave.direction * (20.0 / wave.wavelength) - vec2(2.0, -1.0)).length() < 1e-14
  expect wave.period == 10.0 / 4.0
  expect wave.wavelength.is_near(8.944272, 5e-7) and wave.amplitude.is_near(0.638877, 5e-7)
  expect wave.sway == wave.amplitude
}

test "a loop starts from the lengthened waves" {
  [wave] = steepest_in(Loop { size: 16.0, period: 8.0 }).waves else panic("it has 1 wave")
  expect wave.wavelength.is_near(11.313708, 5e-7) and wave.amplitude.is_near(0.751562, 5e-7)
  expect steepest_in(Loop { size: 4.0, period: 8.0 }) fails LoopTooSmall {}
}
