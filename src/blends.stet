// The seas that lie between an old sea and a new one.
part of seas

// How much of the water is each sea's. The lesser share is worked out directly, and not as what the
// other leaves, so that a wave dies as smoothly as it grows.
data Shares { before: F64, after: F64 }

// The shares once this much of a change has passed.
fn Shares.at(passed: Fraction) -> Shares {
  lesser = eased(min(passed, 1.0 - passed))
  if passed <= 0.5 {
    Shares { before: 1.0 - lesser, after: lesser }
  } else {
    Shares { before: lesser, after: 1.0 - lesser }
  }
}

fn eased(u: F64) -> F64 { u * u * u * (10.0 + u * (6.0 * u - 15.0)) }

// How fast that rises as u does.
fn eased_slope(u: F64) -> F64 { 30.0 * (u * (1.0 - u)).powi(2) }

// This starts from the nearer number, so that two equal ones give just that number.
fn Shares.average(self, before: F64, after: F64) -> F64 {
  if @after <= @before {
    before + (after - before) * @after
  } else {
    after + (before - after) * @before
  }
}

// Unrelated waves add up by their squares, so a plain average would leave the sea slack halfway.
// It's never above the greater number, so rounding can't build up as changes cut each other short.
fn Shares.average_by_squares(self, before: F64, after: F64) -> F64 {
  min(@average(before * before, after * after).sqrt(), max(before, after))
}

// One wave as it is in the old sea, and what becomes of it in the new one.
type WavePair {
  before: MarkedWave,
  amplitude_after: F64,
  sway_after: F64,
  swell_amplitude_after: F64,  // This is 0 for a wind's wave.
  turn: F64,                   // How many cycles its phase gains.
}
  claim @before.wave.is_sound() and Wave { ..@before.wave, amplitude: @amplitude_after }.is_sound()

spec fn Wave.is_sound(self) -> Bool { @is_in_range() and @can_stand() }

// A wave's amplitude and sway count as 0 in a sea that lacks it.
fn WavePair.dying(before: MarkedWave) -> WavePair {
  proved require before.wave.is_sound()

  WavePair { before, amplitude_after: 0.0, sway_after: 0.0, swell_amplitude_after: 0.0, turn: 0.0 }
}

fn WavePair.growing(after: MarkedWave) -> WavePair {
  proved require after.wave.is_sound()

  WavePair {
    before: MarkedWave {
      wave: Wave { ..after.wave, amplitude: 0.0, sway: 0.0 },
      swell_amplitude: after.swell_amplitude.map(_ => 0.0),
    },
    amplitude_after: after.wave.amplitude,
    sway_after: after.wave.sway,
    swell_amplitude_after: after.swell_amplitude else 0.0,
    turn: 0.0,
  }
}

fn WavePair.shared(before: MarkedWave, after: MarkedWave) -> WavePair {
  proved require before.wave.is_sound() and after.wave.is_sound()

  // If rounding has made them differ, it's the longer that can carry the height of either.
  (from, to) = (before.wave, after.wave)
  Wave { direction, wavelength, period, .. } = if to.wavelength > from.wavelength {
    to
  } else {
    from
  }

  upward = (to.phase - from.phase).floor_mod(1.0)
  WavePair {
    before: MarkedWave { ..before, wave: Wave { ..from, direction, wavelength, period } },
    amplitude_after: to.amplitude,
    sway_after: to.sway,
    swell_amplitude_after: after.swell_amplitude else 0.0,
    turn: if upward <= 0.5 { upward } else { upward - 1.0 },
  }
}

fn WavePair.wave(self, shares: Shares) -> Wave {
  claim result.is_sound()
  claim identical(result, Wave {
    ..@before.wave,
    phase: result.phase,
    amplitude: result.amplitude,
    sway: result.sway,
  })

  Wave {
    ..@before.wave,
    phase: within_cycle(@before.wave.phase + @turn * shares.after),
    amplitude: shares.amplitude(@before.wave.amplitude, @amplitude_after),
    sway: unless_negligible(shares.average(@before.wave.sway, @sway_after)),
  }
}

fn within_cycle(phase: F64) -> F64 { phase - phase.floor() }

fn Shares.amplitude(self, before: F64, after: F64) -> F64 {
  unless_negligible(@average_by_squares(before, after))
}

// A wave that's cut short a hair into its growth could be left among the subnormal floats, and
// arithmetic on those makes a frame up to ten times slower.
fn unless_negligible(meters: F64) -> F64 {
  if meters >= 1e-100 { meters } else { 0.0 }
}

// `wave` is this one as it is now, and `rate` is how much the new sea's share gains in a second.
fn WavePair.growth(self, wave: Wave, rate: F64) -> Growth {
  squares = @amplitude_after * @amplitude_after - @before.wave.amplitude * @before.wave.amplitude
  Growth {
    // The easing brings a wave in and out at no speed.
    height: if wave.amplitude == 0.0 { 0.0 } else { squares * rate / (2.0 * wave.amplitude) },
    shift: wave.direction * ((@before.wave.sway - @sway_after) * rate),
  }
}

// Two seas with their waves paired up, so that any sea between them takes one pass to make.
type Blend {
  pairs: List<WavePair>,
  swell_marks: List<SwellMark>,  // These are as the change begins, and index the pairs.
  was_given_swell: Bool,
  foam_before: FoamRule,
  foam_after: FoamRule,
}
  claim are_longest_first(@pairs) and are_marks_for(@swell_marks, @pairs.size)

fn Blend.new(before: Sea, after: Sea) -> Blend {
  pairs = pair_waves(before, after)
  swell_marks = marks_of(pairs, pair => pair.before.swell_amplitude)
  Blend {
    pairs,
    swell_marks,
    was_given_swell: before.was_given_swell or after.was_given_swell,
    foam_before: before.foam_rule,
    foam_after: after.foam_rule,
  }
}

// Its total squeeze is the average of the two seas', so it can't fold either.
fn Blend.sea(self, shares: Shares) -> Sea {
  // allow(slow-guard): It's one more pass over the waves.
  Sea {
    waves: @pairs.map(pair => pair.wave(shares)),
    foam_rule: FoamRule.new(
      shares.average(@foam_before.threshold, @foam_after.threshold),
      shares.average_by_squares(@foam_before.sea_height(), @foam_after.sea_height()),
    ),
    swell_marks: @swell_marks.map(mark => {
      amplitude = shares.amplitude(mark.amplitude, @pairs[mark.index].swell_amplitude_after)
      SwellMark { ..mark, amplitude }
    }),
    was_given_swell: @was_given_swell,
  }
}

// The surface of that sea, while the new sea's share gains `rate` in a second.
fn Blend.surface(self, shares: Shares, rate: F64, time: Finite) -> Surface {
  sea = @sea(shares)
  Surface {
    trains: List.filled_by(@pairs.size, i => sea.waves[i].at(time, @pairs[i].turn * rate)),
    growths: List.filled_by(@pairs.size, i => @pairs[i].growth(sea.waves[i], rate)),
    max_sway: sea.max_sway(),
    foam_rule: sea.foam_rule,
  }
}
