// The water at one moment, and what it's doing at any place.
part of seas

// Beyond this, an F64 can't tell apart two places that are a tenth of a millimeter apart.
pub type Place = Vec2<F64> where it.x.abs() <= 1e12 and it.y.abs() <= 1e12

// Make one for each frame, and use it for both the boats and the meshes.
pub type Surface {
  trains: List<Train>,
  growths: List<Growth> = [],  // There's one for each train during a change, and otherwise none.
  max_sway: F64,
  foam_rule: FoamRule,
}
  // A ring relies on this to fade out its shortest waves.
  claim is_longest_first(@trains)
  claim @growths.size == 0 or @growths.size == @trains.size

spec fn is_longest_first(trains: [Train]) -> Bool {
  every i in 0..trains.size {
    every j in 0..i { trains[j].wavelength >= trains[i].wavelength }
  }
}

// A point on the surface.
pub data Point {
  position: Vec3<F64>,
  normal: Vec3<F64>,    // This points out of the water, and has a length of 1.
  velocity: Vec3<F64>,  // This is the water's own, which is much less than the speed of a crest.
  foam: F64,            // This is from 0, for clear water, to 1.
}

// How much the surface rises for each meter along x, and along z.
pub fn Point.slope(self) -> Vec2<F64> { -@normal.xz() / @normal.y }

// Any time will do, in any order, and it may be negative.
pub fn Sea.at(self, time: Finite) -> Surface {
  claim result.trains.size == @waves.size
  claim every i, wave in @waves { identical(result.trains[i].wavelength, wave.wavelength) }
  claim identical(result.max_sway, @waves.sum(wave => wave.sway))

  Surface {
    trains: @waves.map(wave => wave.at(time)),
    max_sway: @max_sway(),
    foam_rule: @foam_rule,
  }
}

// Finds the point of the surface that's straight above or below this place.
pub fn Surface.above(self, place: Place) -> Point {
  claim identical(result.position.xz(), place)
  claim @is_carried_over(place, result.position.y)
  claim result.has_valid_foam()

  found = find_above(@trains, place, @max_sway)
  point = @point(place, found.motion)
  if @growths.is_empty() { return point }

  // The search leaves out growth, which only affects the velocity.
  Point { ..point, velocity: @motion(place, found.offset).velocity() }
}

// How far the water at this place is above its still level.
pub fn Surface.height(self, place: Place) -> F64 {
  claim @is_carried_over(place, result)

  find_above(@trains, place, @max_sway).motion.cosine.height
}

// Whether the waves have carried some point to this height, over this place.
spec fn Surface.is_carried_over(self, place: Place, height: F64) -> Bool {
  any offset: Vec2<F64> {
    motion = motion_at(@trains, place, offset)
    arrives(offset, motion, @max_sway) and identical(height, motion.cosine.height)
  }
}

// Finds where the waves have carried the water that rests at this place. Use it for something that
// rides with the water, such as a leaf.
pub fn Surface.follow(self, rest: Place) -> Point {
  claim result.has_valid_foam()

  motion = @motion(rest, Vec2.zero())
  @point(rest + motion.sine.shift, motion)
}

inline fn Surface.motion(self, place: Vec2<F64>, offset: Vec2<F64>) -> Motion {
  if @growths.is_empty() {
    motion_at(@trains, place, offset)
  } else {
    growing_motion_at(@trains, @growths, place, offset)
  }
}

fn Surface.point(self, place: Vec2<F64>, motion: Motion) -> Point {
  claim result.has_valid_foam()

  slope = motion.unsqueeze(motion.sine.tilt)
  Point {
    position: vec3(place.x, motion.cosine.height, place.y),
    normal: vec3(-slope.x, 1.0, -slope.y) / (1.0 + slope.length_squared()).sqrt(),
    velocity: motion.velocity(),
    foam: @foam_rule.foam(motion.cosine.height, motion.cosine.fall),
  }
}
