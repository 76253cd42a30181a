// A moving water surface for games, summed from wind-driven waves and swells.
//
// Lengths are in meters, times in seconds and angles in radians. The y axis points up, and still
// water is at y = 0. A Vec2 lies flat on the water, so it holds x and z, as `position.xz()` does.

pub module

part src/numbers
part src/waves
part src/winds
part src/swells
part src/marks
part src/steepness
part src/motion
part src/surface
part src/search
part src/foam
part src/loops
part src/meshes
part src/grids
part src/rings
part src/spots
part src/floating
part src/blends
part src/pairing
part src/weather
part src/timing
part proofs/steepness
part proofs/loops
part proofs/grids
part proofs/rings
part proofs/seams
part proofs/floating
part proofs/weather

import math { tau }
import random
import vectors { Vec2, Vec3, vec2, vec3 }

pub data Options {
  // More waves look less regular, and take longer in proportion. They also share the steepness that
  // a sea can have, so their crests are rounder.
  waves_per_wind: WaveCount = 48,
  // A wind raises no ripples that are shorter than this.
  shortest_wavelength: Length = 0.5,
  // At 1, points move in circles, and at 0 only up and down. A sea gets less than this if it could
  // otherwise fold over itself.
  steepness: Fraction = 1.0,
  // In a sea that's 1 m high, a crest foams when its water accelerates downward by more than this
  // share of gravity. A higher sea needs less. Lower it for more foam. A loop changes the waves'
  // speeds, but foam still goes by their natural ones.
  foam_threshold: Fraction = 0.26,
}

// A set of waves. It never changes, so one Sea serves for all times.
pub type Sea {
  // These are in order, longest first. A shader can draw the same water from them.
  pub readonly waves: List<Wave>,
  foam_rule: FoamRule,
  swell_marks: List<SwellMark>,
  // A swell went into it, though a loop or thinning may have dropped that since. See pair_waves.
  was_given_swell: Bool,
} where cannot_fold(waves)
  claim are_marks_for(@swell_marks, @waves.size)
  // Wherever the crests meet, neighboring points keep nearly a tenth of the distance between them.
  claim total_squeeze(@waves) <= 0.901
  claim every wave in @waves { wave.can_stand() }
  claim every wave in @waves { wave.is_in_range() }
  claim every i in 0..@waves.size {
    every j in 0..i { @waves[j].wavelength >= @waves[i].wavelength }
  }

// Makes the sea that these winds raise together, with a wave for each swell. The seed picks one of
// the many seas that the winds could raise.
pub fn Sea.new(
  winds: [Wind],
  seed: Int,
  options: Options = Options {},
  swells: [Swell] = [],
) -> Sea {
  // Each swell with any height has its wave, whatever the winds, the seed and the options.
  claim every swell in swells {
    if swell.height > 0.0 {
      any wave in result.waves { swell.is_given_by(wave) }
    }
  }

  claim result.waves.size
    == choose_waves(winds, seed, options).size + swells.count(swell => swell.height > 0.0)
  claim never panics except [check_ranges]

  rolling = swell_waves(swells)
  blown = choose_waves(winds, seed, options)
  waves = blown.map(MarkedWave.of_wind) + rolling.map(MarkedWave.of_swell)
  Sea.of_waves(waves, options, was_given_swell: rolling.size > 0)
}

// Each wind draws its own random numbers, so changing one doesn't reshuffle the others' waves.
fn choose_waves(winds: [Wind], seed: Int, options: Options) -> List<Wave> {
  claim every wave in result { not wave.is_spike() }

  var waves = List<Wave>()
  for index, wind in winds {
    var rng = random.stream(seed, index)
    waves.append(wind.waves(options.waves_per_wind, options.shortest_wavelength, edit rng))
  }

  waves
}

// Waves of equal length stay in the order given.
fn Sea.of_waves(take marked: List<MarkedWave>, options: Options, was_given_swell: Bool) -> Sea {
  proved require every one in marked { not one.wave.is_spike() }

  claim result.waves.size == (old marked).size
  claim every one in old marked {
    any kept in result.waves { is_swayed(kept, one.wave) }
  }

  claim every kept in result.waves {
    any one in old marked { is_swayed(kept, one.wave) }
  }

  height = significant_height_of(marked.sum(one => one.wave.variance()))
  marked.sort_by(one => -one.wave.wavelength)
  waves = unmarked(marked)
  check_ranges(waves)

  // allow(slow-guard): It's one pass over the waves, when a sea is made.
  Sea {
    waves: with_safe_sway(waves, options.steepness),
    foam_rule: FoamRule.new(options.foam_threshold, height),
    swell_marks: marks_of(marked, one => one.swell_amplitude),
    was_given_swell,
  }
}

// The height that a forecast would give: from trough to crest, for the highest third of the waves.
pub fn Sea.significant_height(self) -> F64 {
  significant_height_of(@waves.sum(wave => wave.variance()))
}

// The water is never further than this above or below its still level.
pub fn Sea.max_height(self) -> F64 { @waves.sum(wave => wave.amplitude) }

// No point is ever further than this to the side of where it rests.
pub fn Sea.max_sway(self) -> F64 { @waves.sum(wave => wave.sway) }
