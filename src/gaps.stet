// Finds where a bench's values are so far apart that nobody can know the curve between them.
import ./millionths { BenchValue }

pub data Gap { low: BenchValue, high: BenchValue }

// A wide gap is more than this much of the range. That's over half, so a bench has at most one.
const wide_percent = 55

// The values may be in any order, and may repeat.
pub fn find_wide(values: [BenchValue]) -> Gap? {
  claim every gap: Gap { (result == gap) == is_wide(gap, values) }

  sorted = values.sorted()
  (lowest, highest) = (try sorted.first(), try sorted.last())

  // A bench of just two values says that its sensor is straight.
  if not sorted.any(value => lowest < value < highest) { return none }

  for i in 1..sorted.size {
    invariant every gap: Gap {
      if is_wide(gap, values) { gap.low >= sorted[i - 1] }
    }

    (low, high) = (sorted[i - 1], sorted[i])
    if 100 * (high - low) > wide_percent * (highest - lowest) { return Gap { low, high } }
  }

  none
}

// Its ends are neighbors among three or more different values, and over 55% of their range apart.
pub spec fn is_wide(gap: Gap, values: [BenchValue]) -> Bool {
  values.has(gap.low)
    and values.has(gap.high)
    and (every value in values { value <= gap.low or value >= gap.high })
    and (any value in values { value != gap.low and value != gap.high })
    and every a in values {
      every b in values { 100 * (gap.high - gap.low) > 55 * (a - b) }
    }
}
