// Decides which waves of an old sea and a new one are the same wave.
part of seas

// Two seas can round one wave differently. This is in radians, or a share of a length or a period.
const like_within = 1e-13

fn Wave.is_like(self, other: Wave) -> Bool {
  @direction.cross(other.direction).abs() <= like_within
    and @direction.dot(other.direction) > 0.0
    and @wavelength.is_near(other.wavelength, like_within * max(@wavelength, other.wavelength))
    and @period.is_near(other.period, like_within * max(@period, other.period))
}

// What two waves that are alike must also share, to pair up in one round.
type Likeness = phase_and_amplitude | phase | nothing_more

fn Likeness.holds(self, one: MarkedWave, other: MarkedWave) -> Bool {
  match self {
    :phase_and_amplitude =>
      one.wave.is_in_step(other.wave) and one.own_amplitude() == other.own_amplitude()
    :phase => one.wave.is_in_step(other.wave)
    :nothing_more => true
  }
}

// This leaves out what a loop's winds have added to a swell, since the seed decides that.
fn MarkedWave.own_amplitude(self) -> F64 { @swell_amplitude else @wave.amplitude }

// A swell's phase may be 1, which a change turns into 0.
fn Wave.is_in_step(self, other: Wave) -> Bool { within_cycle(@phase) == within_cycle(other.phase) }

// Lists the waves of both seas, longest first, with those that they share just once.
fn pair_waves(before: Sea, after: Sea) -> List<WavePair> {
  claim are_longest_first(result)

  // A weather keeps these, so they're given no more room than they could need.
  var pairs = List<WavePair>()
  pairs.reserve(before.waves.size + after.waves.size)
  (olds, news) = (before.marked_waves(), after.marked_waves())
  for wave in olds { pairs.push(WavePair.dying(wave)) }

  // A swell that's in both seas has to find itself, before another of its period and heading does.
  // Winds' waves go through the same rounds, even if the swells have since been dropped.
  rounds: [Likeness] = if before.was_given_swell and after.was_given_swell {
    Likeness.all
  } else {
    [:nothing_more]
  }

  var is_paired = List.filled(olds.size, false), is_placed = List.filled(news.size, false)
  for likeness in rounds {
    for number, wave in news {
      if is_placed[number] { continue }
      if find_partner(wave, likeness, olds, is_paired) is some(index) {
        (is_paired[index], is_placed[number]) = (true, true)
        pairs[index] = WavePair.shared(olds[index], wave)
      } else if likeness is :nothing_more {
        pairs.push(WavePair.growing(wave))
      }
    }
  }

  pairs.sorted_by(pair => -pair.before.wave.wavelength)
}

spec fn are_longest_first(pairs: [WavePair]) -> Bool {
  every i in 0..pairs.size {
    every j in 0..i {
      pairs[j].before.wave.wavelength >= pairs[i].before.wave.wavelength
    }
  }
}

// The index of the first of the others that's like this one, and has no partner yet. They have to
// be longest first. A swell's wave never pairs with a wind's, or the seed would have a say in its
// phase.
fn find_partner(
  one: MarkedWave,
  likeness: Likeness,
  others: [MarkedWave],
  is_paired: [Bool],
) -> Size? {
  claim if result is some(index) {
    index < others.size
      and others[index].wave.is_like(one.wave)
      and others[index].is_swell() == one.is_swell()
  }

  length = one.wave.wavelength
  margin = 2.0 * like_within * length
  first = others.partition_point(other => other.wave.wavelength > length + margin)
  for index in first..others.size {
    other = others[index]
    if other.wave.wavelength < length - margin { break }
    if is_paired[index] or not other.wave.is_like(one.wave) { continue }
    if other.is_swell() == one.is_swell() and likeness.holds(one, other) { return index }
  }

  none
}
