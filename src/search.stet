// Undoes the waves' sideways motion, to find which point they've carried over a fixed place.
part of seas

// How near the point has to come, as a share of the furthest that any point can move. Rounding
// errors grow in the same proportion, and are thousands of times smaller.
const search_tolerance = 1e-11

// Each step multiplies the miss by max_rounded_squeeze at worst, so 243 steps are always enough.
// It usually takes four or five.
const max_search_steps = 300

// A guess that the point rests at `offset` from the place. It's really carried to `miss` from it.
data Guess { offset: Vec2<F64>, motion: Motion, miss: Vec2<F64> }

fn Guess.of(trains: [Train], place: Vec2<F64>, offset: Vec2<F64>) -> Guess {
  motion = motion_at(trains, place, offset)
  Guess { offset, motion, miss: offset + motion.sine.shift }
}

fn find_above(trains: [Train], place: Vec2<F64>, max_sway: F64) -> Guess {
  claim identical(result.motion, motion_at(trains, place, result.offset))
  claim arrives(result.offset, result.motion, max_sway)

  var guess = Guess.of(trains, place, Vec2.zero())
  for _ in 0..max_search_steps {
    if guess.miss.length() <= search_tolerance * max_sway { return guess }
    guess = guess.improved(trains, place)
  }

  panic("a surface that can't fold has a point above every place")
}

// Newton's method is fast, but can overshoot near a sharp crest. Just stepping back by the miss is
// slow, but it's sure to get closer on a surface that can't fold.
inline fn Guess.improved(self, trains: [Train], place: Vec2<F64>) -> Guess {
  newton = Guess.of(trains, place, @offset - @motion.unsqueeze(@miss))
  if newton.miss.length() <= max_squeeze * @miss.length() {
    newton
  } else {
    Guess.of(trains, place, @offset - @miss)
  }
}

// Whether this motion carries the point that rests at `offset` from a place over that place.
spec fn arrives(offset: Vec2<F64>, motion: Motion, max_sway: F64) -> Bool {
  (offset + motion.sine.shift).length() <= 1e-11 * max_sway
}
