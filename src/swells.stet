// Waves that a game asks for by height and period, and that owe nothing to a wind or a seed.
part of seas

pub type SwellHeight = F64 where 0.0 <= it <= 100.0
pub type SwellPeriod = F64 where 1.0 <= it <= 100.0

pub data Swell {
  // From trough to crest. It's lowered if it's more than a seventh of the swell's length.
  height: SwellHeight,
  period: SwellPeriod,
  // Where the swell rolls to. 0 is toward +x, and a quarter turn is toward +z.
  direction: Finite = 0.0,
  // This is in cycles. At 0, a crest is at the origin at time 0.
  phase: Fraction = 0.0,
}

fn swell_waves(swells: [Swell]) -> List<Wave> {
  claim every wave in result { not wave.is_spike() }
  claim result.size == swells.count(swell => swell.height > 0.0)
  claim every swell in swells {
    if swell.height > 0.0 {
      any wave in result { swell.is_given_by(wave) }
    }
  }

  swells.filter(swell => swell.height > 0.0).map(swell => swell.wave())
}

// A swell that's too steep is lowered and not lengthened, since games time things by its period.
fn Swell.wave(self) -> Wave {
  claim @is_given_by(result) and not result.is_spike()

  amplitude = @height / 2.0
  wave = Wave {
    direction: vec2(@direction.cos_full_range(), @direction.sin_full_range()),
    wavelength: gravity * (@period * @period) / tau,
    period: @period,
    phase: @phase,
    amplitude,
    sway: amplitude,
  }

  wave.lowered_to_stand()
}

// Whether the wave has this swell's crests, and as much of its height as can stand.
spec fn Swell.is_given_by(self, wave: Wave) -> Bool {
  length = 9.81 * (@period * @period) / tau
  identical(wave.direction, vec2(@direction.cos_full_range(), @direction.sin_full_range()))
    and wave.wavelength == length
    and wave.period == @period
    and wave.phase == @phase
    and wave.amplitude
      == if 14.0 * (@height / 2.0) <= length { @height / 2.0 } else { length / 14.0 }
}
