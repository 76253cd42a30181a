// The kinds of number that the whole package uses.
part of seas

// The ranges are far wider than any world needs. They keep every product and quotient finite.
pub type Length = F64 where 1e-3 <= it <= 1e9
pub type Period = F64 where 1e-3 <= it <= 1e9
pub type Finite = F64 where it.is_finite()
pub type Fraction = F64 where 0.0 <= it <= 1.0

const max_ratio = 10_000_000_000_000_000

type Whole = Int where -max_ratio <= it <= max_ratio

fn nearest_whole(ratio: F64) -> Whole {
  proved require ratio.abs() <= 1e15

  claim (F64(result) - ratio).abs() <= 0.5 + 1e-15 * (1.0 + ratio.abs())
  claim never panics

  ratio.round().to_int(-max_ratio, max_ratio)
    else panic("the ranges keep a ratio of lengths or of periods under 1e15")
}

// Rises from 0 to 1 as the value goes from 0 to `width`.
fn ramp(value: F64, width: F64) -> F64 {
  claim 0.0 <= result <= 1.0

  if value > 0.0 {
    if value < width { value / width } else { 1.0 }
  } else {
    0.0
  }
}
