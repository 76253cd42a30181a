// Compares the water with a case's figures, which are rounded to the digits that they show.
import vectors { Vec3 }
import ../seas { Place, Surface, Weather }
import ./samples { place }

pub fn height_at(weather: Weather, time: F64) -> F64 { weather.at(time).height(place) }

pub fn rounds_to(found: Vec3<F64>, expected: Vec3<F64>, tolerance: F64) -> Bool {
  error = found - expected
  [error.x, error.y, error.z].all(part => part.abs() <= tolerance)
}

pub fn has_velocity(surface: Surface, expected: Vec3<F64>, over: Place = place) -> Bool {
  rounds_to(surface.above(over).velocity, expected, 5e-5)
}

pub fn expect_water(
  weather: Weather,
  time: F64,
  wave_count: Size,
  height: F64,
  over: Place = place,
) {
  expect weather.at(time).height(over).is_near(height, 5e-7)
  expect weather.sea_at(time).waves.size == wave_count
}
