// Curves that several modules' tests use.
import ./curve { Curve }
import ./millionths { TrueValue }

// Samples f from 0 to 1, for a channel with one decimal.
pub fn curve_of(counts: Int, f: fn(F64) -> F64) -> Curve {
  truths = List.filled_by(counts, i => {
    TrueValue((f(F64(i) / F64(counts - 1)) * 1e6).round().to_int() else panic("f is finite"))
  })

  Curve { first: 1, truths, step: 100_000 }
}

pub type Shape = straight | bowl | dome | thermistor

pub fn Shape.curve(self, counts: Int) -> Curve {
  curve_of(counts, x => match self {
    :straight => 30.0 * x
    :bowl => 50.0 * x * x
    :dome => 40.0 * (x + 0.01).sqrt()
    :thermistor => degrees_under_pull_up(0.05 + 0.85 * x)
  })
}

// This falls, and bends first one way and then the other.
fn degrees_under_pull_up(share_of_supply: F64) -> F64 {
  1.0 / (1.0 / 323.15 + (share_of_supply / (1.0 - share_of_supply)).ln() / 3500.0) - 273.15
}
