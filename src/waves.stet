// One wave train, in deep water.
part of seas

const gravity = 9.81

// With angle = tau * (direction · rest / wavelength - time / period + phase), a wave lifts the
// point that rests at `rest` by amplitude * cos(angle), and moves it along its direction by
// -sway * sin(angle). That's a circle when the sway equals the amplitude.
pub data Wave {
  direction: Vec2<F64>,  // This has a length of 1.
  wavelength: F64,
  period: F64,
  phase: F64,  // This is in cycles.
  amplitude: F64,
  sway: F64,
}

// A real wave breaks before it's higher, from trough to crest, than a seventh of its length.
const min_length_per_amplitude = 14.0

fn Wave.is_too_steep(self) -> Bool { @wavelength < min_length_per_amplitude * @amplitude }

// Makes a wave that's too steep just long enough for its height.
fn Wave.lengthened_to_stand(self) -> Wave {
  claim not result.is_spike()
  claim if 14.0 * @amplitude <= @wavelength { identical(result, self) }
  claim identical(result, Wave { ..self, wavelength: result.wavelength, period: result.period })

  if not @is_too_steep() { return self }
  wavelength = min_length_per_amplitude * @amplitude
  Wave { ..self, wavelength, period: natural_period(wavelength) }
}

// Makes a wave that's too steep just low enough for its length.
fn Wave.lowered_to_stand(self) -> Wave {
  claim not result.is_spike()
  claim if 14.0 * @amplitude <= @wavelength { identical(result, self) }
  claim identical(result, Wave { ..self, amplitude: result.amplitude })

  if not @is_too_steep() { return self }
  Wave { ..self, amplitude: @wavelength / min_length_per_amplitude }
}

// Whether the wave is no higher than a seventh of its length, apart from rounding.
spec fn Wave.can_stand(self) -> Bool { 2.0 * @amplitude <= @wavelength / 7.0 * (1.0 + 1e-14) }

// A wave that's out of range doesn't count, since check_ranges keeps it out of any sea.
spec fn Wave.is_spike(self) -> Bool {
  opaque
  @is_in_range() and not @can_stand()
}

// The prover can't follow the powers and logarithms that waves come from, so its proofs start from
// this check. The ranges are far wider than any winds reach, and the count than any memory holds.
fn check_ranges(waves: [Wave]) {
  claim are_in_range(waves)

  if waves.size > max_wave_count or not waves.all(wave => wave.is_in_range()) {
    panic("the ranges of the winds, swells and options keep the waves in theirs")
  }
}

const max_wave_count = 100_000_000_000

fn Wave.is_in_range(self) -> Bool {
  1e-4 <= @wavelength <= 1e10
    and 0.0 <= @amplitude <= 1e12
    and @direction.x.abs() <= 2.0
    and @direction.y.abs() <= 2.0
}

spec fn are_in_range(waves: [Wave]) -> Bool {
  waves.size <= max_wave_count and every wave in waves { wave.is_in_range() }
}

// How long a wave takes to pass. In deep water, that depends only on its length.
fn natural_period(wavelength: F64) -> F64 { (tau * wavelength / gravity).sqrt() }

// The mean square of the wave's height, over all places and times.
fn Wave.variance(self) -> F64 { @amplitude * @amplitude / 2.0 }

fn significant_height_of(variance: F64) -> F64 { 4.0 * variance.sqrt() }
