// Keeps the surface from folding over itself.
//
// At its crest, a wave pushes neighboring points together by a share of the distance between them,
// which is called its squeeze here. If the squeezes add up to less than 1, then no two points can
// meet, even where all the crests do. Waves that cross could be a little steeper than that without
// a fold, but then a mesh's triangles could turn over.
part of seas

// The margin below 1 keeps crests from becoming cusps, and heights quick to find.
const max_squeeze = 0.9

// Allows for rounding in the sum.
const max_rounded_squeeze = 0.901

fn Wave.squeeze(self) -> F64 { tau * @sway / @wavelength }

// Claims use this. It doesn't call Wave.squeeze, so that one slip can't change both.
spec fn total_squeeze(waves: [Wave]) -> F64 {
  waves.sum(wave => (tau * wave.sway / wave.wavelength).abs())
}

// The total squeeze that the waves would have at a steepness of 1.
spec fn circle_squeeze(waves: [Wave]) -> F64 {
  waves.sum(wave => tau * wave.amplitude / wave.wavelength)
}

fn cannot_fold(waves: [Wave]) -> Bool {
  claim result == (total_squeeze(waves) <= 0.901)

  waves.sum(wave => wave.squeeze().abs()) <= max_rounded_squeeze
}

// Gives each wave the wanted share of its amplitude as its sway, or less if that could fold.
fn with_safe_sway(waves: [Wave], wanted: Fraction) -> List<Wave> {
  proved require are_in_range(waves)

  claim total_squeeze(result) <= 0.901

  // Nothing but the sway changes, and that's what was wanted whenever it's safe.
  claim result.size == waves.size
  claim every i, wave in result { is_swayed(wave, waves[i]) }
  claim if wanted * circle_squeeze(waves) <= 0.9 {
    every wave in result { wave.sway == wanted * wave.amplitude }
  }

  // Otherwise it's reduced by one factor for every wave, and no further than it has to be.
  spec share = safe_steepness(wanted, circle_squeeze(waves))
  claim every wave in result { identical(wave.sway, share * wave.amplitude) }
  claim share == wanted or share * circle_squeeze(waves) >= 0.9 - 1e-12

  circles = waves.sum(wave => tau * wave.amplitude / wave.wavelength)
  steepness = safe_steepness(wanted, circles)
  swaying = waves.map(wave => Wave { ..wave, sway: steepness * wave.amplitude })
  proof circles_are_finite(waves)
  prove identical(circles, circle_squeeze(waves))
  prove 0.0 <= circles <= 1e30
  proof squeeze_scales(waves, swaying, steepness)
  swaying
}

// Whether the waves are the same, apart from their sway.
spec fn is_swayed(wave: Wave, original: Wave) -> Bool {
  identical(wave, Wave { ..original, sway: wave.sway })
}

// `circles` is the total squeeze that the waves would have at a steepness of 1.
fn safe_steepness(wanted: Fraction, circles: F64) -> F64 {
  claim if 0.0 <= circles <= 1e30 {
    0.0 <= result <= wanted + 1e-12 and result * circles <= 0.9 + 1e-12
  }

  // It's only reduced when it has to be, and then no further than it has to be.
  claim if wanted * circles <= 0.9 { result == wanted }
  claim if 0.0 <= circles <= 1e30 and result != wanted { result * circles >= 0.9 - 1e-12 }

  if wanted * circles <= max_squeeze { wanted } else { max_squeeze / circles }
}
