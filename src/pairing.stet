// Decides which waves of an old sea and a new one are the same wave.
part of seas

// Two seas can round one wave differently. This is in radians, or a share of a length or a period.
const like_within = 1e-13

fn Wave.is_like(self, other: Wave) -> Bool {
  @direction.cross(other.direction).abs() <= like_within
    and @direction.dot(other.direction) > 0.0
    and @wavelength.is_near(other.wavelength, like_within * max(@wavelength, other.wavelength))
    and @period.is_near(other.period, like_within * max(@period, other.period))
}

// What two waves that are alike must also share, to pair up in one round.
type Likeness = phase_and_amplitude | phase | nothing_more

// A swell goes by its own amplitude, since the seed decides what a loop's winds add to that.
fn Likeness.holds(self, wave: Wave, swell: F64?, other: Wave, other_swell: F64?) -> Bool {
  match self {
    :phase_and_amplitude =>
      wave.is_in_step(other) and (swell else wave.amplitude) == (other_swell else other.amplitude)
    :phase => wave.is_in_step(other)
    :nothing_more => true
  }
}

// A swell's phase may be 1, which a change turns into 0.
fn Wave.is_in_step(self, other: Wave) -> Bool {
  @phase.floor_mod(1.0) == other.phase.floor_mod(1.0)
}

// Lists the waves of both seas, longest first, with those that they share just once.
fn pair_waves(before: Sea, after: Sea) -> List<WavePair> {
  claim are_longest_first(result)

  // A weather keeps these, so they're given no more room than they could need.
  var pairs = List<WavePair>()
  pairs.reserve(before.waves.size + after.waves.size)
  for index, wave in before.waves {
    dying = SwellPair.of(before.swell_amplitude(index), none)
    pairs.push(WavePair.of(wave, wave.flattened(), dying))
  }

  // A swell that's in both seas has to find itself, before another of its period and heading does.
  rounds: [Likeness] = if before.has_swell and after.has_swell {
    Likeness.all
  } else {
    [:nothing_more]
  }

  var is_paired = List.filled(before.waves.size, false)
  var is_placed = List.filled(after.waves.size, false)
  for likeness in rounds {
    for number, wave in after.waves {
      if is_placed[number] { continue }
      swell = after.swell_amplitude(number)
      if before.find_unpaired(wave, swell, likeness, is_paired) is some(index) {
        (is_paired[index], is_placed[number]) = (true, true)
        shared = SwellPair.of(before.swell_amplitude(index), swell)
        pairs[index] = WavePair.of(before.waves[index], wave, shared)
      } else if likeness is :nothing_more {
        pairs.push(WavePair.of(wave.flattened(), wave, SwellPair.of(none, swell)))
      }
    }
  }

  pairs.sorted_by(pair => -pair.before.wavelength)
}

spec fn are_longest_first(pairs: [WavePair]) -> Bool {
  every i in 0..pairs.size {
    every j in 0..i { pairs[j].before.wavelength >= pairs[i].before.wavelength }
  }
}

// The index of the first wave that's like this one, and has no partner yet. A swell's wave never
// pairs with a wind's, or the seed would have a say in its phase.
fn Sea.find_unpaired(
  self,
  wave: Wave,
  swell: F64?,
  likeness: Likeness,
  is_paired: [Bool],
) -> Size? {
  claim if result is some(index) {
    index < @waves.size
      and @waves[index].is_like(wave)
      and (@swell_amplitude(index) is none) == (swell is none)
  }

  margin = 2.0 * like_within * wave.wavelength
  first = @waves.partition_point(other => other.wavelength > wave.wavelength + margin)
  for index in first..@waves.size {
    other = @waves[index]
    if other.wavelength < wave.wavelength - margin { break }
    if is_paired[index] or not other.is_like(wave) { continue }
    other_swell = @swell_amplitude(index)
    if (other_swell is none) != (swell is none) { continue }
    if likeness.holds(wave, swell, other, other_swell) { return index }
  }

  none
}
