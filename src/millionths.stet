// Values and errors are whole millionths of a sensor's unit, so that comparing them is exact. This
// is the one place where floating point is rounded to them.
import ./logger { max_value }

const per_unit = 1_000_000
const max_true_value = max_value * per_unit
const max_bench_value = 1_000_000_000 * per_unit

// An amount as people read and write it. Its `units` are millionths.
pub type Amount = Decimal(6)

// A curve's value at a count. It's at most what a logger can hold with no decimals.
pub type TrueValue = Int where -max_true_value <= it <= max_true_value

// A value that was measured. It may be far beyond what a logger can hold.
pub type BenchValue = Int where -max_bench_value <= it <= max_bench_value

// How far apart two values are, as a table's error or a bench's scatter.
pub type Difference = Int where it >= 0

// The error that a table is allowed. It's small enough to add to any value without overflow.
pub type Tolerance = Difference where it <= 1 << 56

// The places that the logger keeps. Two of an Amount's are left over, to show errors within a step.
pub type Decimals = Int where 0 <= it <= 4

// The millionths in one step of a logger's value.
pub type Step = Int where 1 <= it <= per_unit

pub table step_of(decimals: Decimals) -> Step {
  0 => 1_000_000
  1 => 100_000
  2 => 10_000
  3 => 1_000
  4 => 100
}

claim every decimals: Decimals { step_of(decimals) * 10.power(decimals) == 1_000_000 }

// Returns none if the amount isn't finite, or its millionths are outside these bounds.
pub fn nearest(amount: F64, low: Int = Int.min_value(), high: Int = Int.max_value()) -> Int? {
  require low <= high

  (amount * F64(per_unit)).round().to_int(low, high)
}
