// Why rounding in the sums can't take a sea's squeeze past its limit.
part of seas

proof fn circles_are_finite(waves: [Wave]) {
  require are_in_range(waves)
  decreases waves.size
  claim 0.0 <= circle_squeeze(waves) <= F64(waves.size) * 1e18

  if waves.size > 0 {
    n = waves.size - 1
    circles_are_finite(waves[..n])
    term = tau * waves[n].amplitude / waves[n].wavelength
    prove 0.0 <= term <= 1e17
    prove identical(circle_squeeze(waves), circle_squeeze(waves[..n]) + term)
    bound_grows(n, circle_squeeze(waves[..n]), term)
  }
}

proof fn bound_grows(n: Int, sum: F64, term: F64) {
  require 0 <= n <= max_wave_count, 0.0 <= sum <= F64(n) * 1e18, 0.0 <= term <= 1e17
  claim 0.0 <= sum + term <= F64(n + 1) * 1e18
}

// Whether a sum of `count` squeezes is at most `steepness` times the circles', apart from rounding.
spec fn is_scaled(squeeze: F64, circles: F64, steepness: F64, count: Int) -> Bool {
  0.0 <= squeeze <= steepness * circles + F64(count) * 5e-15
}

proof fn squeeze_scales(waves: [Wave], swaying: [Wave], steepness: F64) {
  require are_in_range(waves), swaying.size == waves.size, 0.0 <= steepness <= 1.1
  require steepness * circle_squeeze(waves) <= 1.0
  require every i in 0..waves.size {
    swaying[i].wavelength == waves[i].wavelength
      and swaying[i].sway == steepness * waves[i].amplitude
  }

  decreases waves.size
  claim is_scaled(total_squeeze(swaying), circle_squeeze(waves), steepness, waves.size)

  if waves.size > 0 {
    n = waves.size - 1
    circles_are_finite(waves[..n])
    circle = tau * waves[n].amplitude / waves[n].wavelength
    squeeze = (tau * swaying[n].sway / swaying[n].wavelength).abs()
    prove 0.0 <= circle <= 1e17
    prove 0.0 <= circle_squeeze(waves[..n]) <= 1e30
    prove identical(circle_squeeze(waves), circle_squeeze(waves[..n]) + circle)
    prove identical(total_squeeze(swaying), total_squeeze(swaying[..n]) + squeeze)
    parts_are_smaller(circle_squeeze(waves[..n]), circle, steepness)
    squeeze_scales(waves[..n], swaying[..n], steepness)
    one_wave_scales(waves[n].amplitude, waves[n].wavelength, steepness)
    sums_stay_scaled(
      n,
      total_squeeze(swaying[..n]),
      circle_squeeze(waves[..n]),
      squeeze,
      circle,
      steepness,
    )
  }
}

proof fn parts_are_smaller(circles: F64, circle: F64, steepness: F64) {
  require 0.0 <= circles <= 1e30, 0.0 <= circle <= 1e17, 0.0 <= steepness <= 1.1
  require steepness * (circles + circle) <= 1.0
  claim steepness * circles <= 1.0 and steepness * circle <= 1.0
}

proof fn one_wave_scales(amplitude: F64, wavelength: F64, steepness: F64) {
  require 0.0 <= amplitude <= 1e12, 1e-4 <= wavelength <= 1e10, 0.0 <= steepness <= 1.1
  require steepness * (tau * amplitude / wavelength) <= 1.0
  claim 0.0
    <= (tau * (steepness * amplitude) / wavelength).abs()
    <= steepness * (tau * amplitude / wavelength) + 2e-15
}

proof fn sums_stay_scaled(
  n: Int,
  total: F64,
  circles: F64,
  squeeze: F64,
  circle: F64,
  steepness: F64,
) {
  require 0 <= n <= max_wave_count, 0.0 <= steepness <= 1.1
  require 0.0 <= circles <= 1e30, 0.0 <= circle <= 1e17, steepness * (circles + circle) <= 1.0
  require is_scaled(total, circles, steepness, n), 0.0 <= squeeze <= steepness * circle + 2e-15
  claim is_scaled(total + squeeze, circles + circle, steepness, n + 1)
}

proof fn fewer_waves_squeeze_less(waves: [Wave], least: F64) {
  require total_squeeze(waves) <= 1.0
  decreases waves.size
  claim 0.0 <= total_squeeze(waves.filter(wave => wave.wavelength >= least)) <= total_squeeze(waves)

  if waves.size > 0 {
    n = waves.size - 1
    squeeze = (tau * waves[n].sway / waves[n].wavelength).abs()
    kept = waves[..n].filter(wave => wave.wavelength >= least)
    prove identical(total_squeeze(waves), total_squeeze(waves[..n]) + squeeze)
    prove total_squeeze(waves[..n]) <= 1.0
    fewer_waves_squeeze_less(waves[..n], least)
    prove 0.0 <= squeeze <= 1.0
    prove identical(total_squeeze(kept + [waves[n]]), total_squeeze(kept) + squeeze)
    prove total_squeeze(kept) + squeeze <= total_squeeze(waves)
    prove total_squeeze(kept) <= total_squeeze(waves)
  }
}
