// Chooses the waves that a wind raises, by the Pierson-Moskowitz spectrum. That describes the open
// ocean after a wind has blown for long enough that its waves have stopped growing.
part of seas

// In meters a second. The limit is several times the fastest wind on record.
pub type Speed = F64 where 0.0 <= it <= 1000.0
pub type Spread = F64 where 0.0 <= it <= tau / 2.0
pub type WaveCount = Int where it >= 1

pub data Wind {
  speed: Speed,
  // Where the wind blows to. 0 is toward +x, and a quarter turn is toward +z.
  direction: Finite = 0.0,
  // How far to either side of the wind a wave may head. Most stay much nearer than this.
  spread: Spread = 1.3,
}

// The spectrum's two measured constants.
const spectrum_alpha = 0.0081
const spectrum_beta = 0.74

// Waves that are longer than this many times the peak hold under 1% of the energy.
const longest_over_peak = 2.0

// `variance` is the mean square of the height, which is in proportion to the waves' energy.
data Spectrum { peak_wavelength: F64, variance: F64 }

fn Spectrum.of(speed: Speed) -> Spectrum {
  scale = speed * speed / gravity
  Spectrum {
    peak_wavelength: tau * scale / (0.8 * spectrum_beta).sqrt(),
    variance: spectrum_alpha * scale * scale / (4.0 * spectrum_beta),
  }
}

// The share of the energy that's in waves shorter than this.
fn Spectrum.share_below(self, wavelength: F64) -> F64 {
  -(-1.25 * (wavelength / @peak_wavelength).powi(2)).expm1()
}

// The inverse of share_below.
fn Spectrum.wavelength_at(self, share: F64) -> F64 {
  @peak_wavelength * (-(-share).log1p() / 1.25).sqrt()
}

// Cuts the spectrum into bands of equal ratio, and gives each band's energy to one wave. So chance
// decides a wave's length within its band, its heading and its phase, but not how high the sea is.
// A wide band can have more energy than its shortest lengths can carry, so those are lengthened.
fn Wind.waves(self, count: WaveCount, shortest: Length, edit rng: random.Rng) -> List<Wave> {
  claim every wave in result { not wave.is_spike() }

  spectrum = Spectrum.of(@speed)
  longest = longest_over_peak * spectrum.peak_wavelength
  if longest <= shortest { return [] }

  downwind = vec2(@direction.cos_full_range(), @direction.sin_full_range())
  band_ratio = (longest / shortest).pow(1.0 / F64(count))
  var waves = List<Wave>()
  for band in 0..count {
    low = spectrum.share_below(shortest * band_ratio.powi(band))
    high = spectrum.share_below(shortest * band_ratio.powi(band + 1))
    wavelength = spectrum.wavelength_at(low + (high - low) * rng.float())
    turn = @spread * (rng.float() - rng.float())
    energy = max(high - low, 0.0)  // Rounding can put the ends of a very thin band out of order.
    amplitude = (2.0 * spectrum.variance * energy).sqrt()
    wave = Wave {
      direction: downwind.rotate(vec2(turn.cos(), turn.sin())),
      wavelength,
      period: natural_period(wavelength),
      phase: rng.float(),
      amplitude,
      sway: amplitude,
    }

    waves.push(wave.lengthened_to_stand())
  }

  waves
}
