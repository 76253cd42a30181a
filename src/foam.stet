// Decides where crests foam.
//
// A real crest breaks when its water accelerates downward by a large enough share of gravity. That
// doesn't depend on the sway, so a storm whose steepness had to be reduced keeps all its foam.
part of seas

// How far past the threshold the foam is at its thickest.
const foam_ramp = 0.12

// Foam thins out below crest_height, or else ripples would whiten the troughs of the large waves.
data FoamRule { threshold: F64, roughness: F64, crest_height: F64 }

// A gale's waves are much larger than a breeze's, but hardly steeper. The roughness stands in for
// the wind that tears at their crests, and its fourth root was chosen by eye.
fn FoamRule.new(threshold: Fraction, significant_height: F64) -> FoamRule {
  roughness = significant_height.sqrt().sqrt()
  FoamRule { threshold, roughness, crest_height: significant_height / 4.0 }
}

// The significant height that the rule goes by. A thinned sea's own is lower.
fn FoamRule.sea_height(self) -> F64 { 4.0 * @crest_height }

fn FoamRule.foam(self, height: F64, fall: F64) -> F64 {
  claim 0.0 <= result <= 1.0
  claim if height <= 0.0 { result == 0.0 }

  ramp(fall * @roughness - @threshold, foam_ramp) * ramp(height, @crest_height)
}

// Foam is from 0 to 1, and there's none at or below still water.
spec fn Point.has_valid_foam(self) -> Bool {
  0.0 <= @foam <= 1.0 and (@position.y > 0.0 or @foam == 0.0)
}
