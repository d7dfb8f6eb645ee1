// Allows for rounding at a bench's ends. A count that's exactly on an end has to give a reading,
// but floating point may put it just beyond, on either leg of its way from the pin to the law:
//
// 1. From the pin's volts to the sensor's signal. A circuit can magnify this rounding without
//    limit, or be left with no signal at all, so it's allowed for in volts. If a count has no
//    value, curve.stet tries it again at `slack_at_pin` to each side.
// 2. From the signal to the law's axis, where the end was rounded too, by ln R or by averaging its
//    repeats. So each of those tries, and each row of the bench, counts if `Span.covers` it.
//
// The two allowances add up, and neither makes up for the other.

// In volts, for a pin at `volts`, of which an amplifier added `offset_volts`.
pub fn slack_at_pin(volts: F64, offset_volts: F64, volts_per_count: F64) -> F64 {
  // This is more than the dozen or so roundings in a circuit's formula can lose.
  most_lost = 16.0 * F64.epsilon() * (volts + offset_volts.abs())

  // However much a huge offset loses, no count is tried anywhere near its neighbor.
  min(most_lost, volts_per_count / 1000.0)
}

// The part of a law's axis that it's drawn over. Each end has a neighbor, which is the other end of
// the piece of the law that it's on.
pub data Span { low: F64, low_neighbor: F64, high: F64, high_neighbor: F64 }

// The prover can only bound the rounding of numbers under 1e60, so two claims below stop here. That
// leaves out no bench, since a row of 1e9 or more is refused.
const largest_end = 1e50

// Whether x is between the ends, give or take rounding.
pub fn Span.covers(self, x: F64) -> Bool {
  claim if @low.is_finite() and @high.is_finite() and @low <= x <= @high { result }

  // The allowance is never more than a couple of parts in 1e12.
  claim if result and @low.abs() <= largest_end { x >= @low - 2e-12 * max(@low.abs(), 1.0) }
  claim if result and @high.abs() <= largest_end { x <= @high + 2e-12 * max(@high.abs(), 1.0) }

  @low - slack_on_axis(@low, @low_neighbor) <= x <= @high + slack_on_axis(@high, @high_neighbor)
}

// A small part of the end's piece, and of the end itself, since a far-off neighbor can make that
// piece huge.
fn slack_on_axis(end: F64, neighbor: F64) -> F64 {
  (width, size) = ((end - neighbor).abs(), max(end.abs(), 1.0))
  1e-12 * if width < size { width } else { size }
}
