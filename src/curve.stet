// One channel's curve: the true value at each raw count, from its sensor, circuit and converter.
import ./bench { Bench }
import ./bench_ends
import ./circuit { Circuit, Positive }
import ./logger { Count, Value, max_value }
import ./millionths { Decimals, Step, TrueValue, step_of }

pub type Bits = Int where 2 <= it <= 16

// A logger's analog-to-digital converter.
pub data Converter { bits: Bits, reference_volts: Positive }

pub fn Converter.top_count(self) -> Count { Count((1 << @bits) - 1) }

fn Converter.volts_at(self, count: Int) -> F64 { F64(count) * @reference_volts / F64(1 << @bits) }

// truths[i] is the true value at count first + i. Those counts are the calibrated range, or the
// run of it that a channel's working range needs.
pub data Curve {
  first: Count,
  truths: List<TrueValue>,
  step: Step,
  // The range was cut where the bench's reaches the converter's lowest or highest count.
  is_clipped_below: Bool = false,
  is_clipped_above: Bool = false,
} where truths.size >= 2 and Int(first) + truths.size <= 65_536

pub fn Curve.last(self) -> Count { Count(Int(@first) + @truths.size - 1) }

pub fn Curve.is_clipped(self) -> Bool { @is_clipped_below or @is_clipped_above }

// A level curve counts as rising.
pub fn Curve.rises(self) -> Bool { @truths[0] <= @truths[@truths.size - 1] }

// The true values at the curve's two ends, lowest first.
pub fn Curve.extent(self) -> (TrueValue, TrueValue) {
  (first, last) = (@truths[0], @truths[@truths.size - 1])
  (min(first, last), max(first, last))
}

// Whether the true value never changes direction.
pub spec fn Curve.goes_one_way(self) -> Bool {
  (every i in 1..@truths.size { @truths[i - 1] <= @truths[i] })
    or every i in 1..@truths.size { @truths[i - 1] >= @truths[i] }
}

// Whether each count has some value that the logger could show, within `tolerance` millionths.
pub spec fn Curve.can_be_shown_within(self, tolerance: Int) -> Bool {
  every truth in @truths {
    any value: Value { (value * @step - truth).abs() <= tolerance }
  }
}

pub table Problem | message: Str {
  wrong_circuit   | "its circuit can't take the kind of signal that its sensor gives"
  too_few_counts  | "its bench range covers fewer than two of the logger's counts"
  value_too_large | "its values don't fit in 16 bits, so it needs fewer decimals or a larger unit"
  turns_back      | "its measurements are so far apart in size that rounding spoils its curve"
  fit_turns_back  | "its fitted curve changes direction, so it needs another fit or more rows"
}

pub fn combine(sensor: Bench, wiring: Circuit, converter: Converter, decimals: Decimals) -> Curve {
  claim if succeeds {
    is_curve_of(result, sensor, wiring, converter) and result.goes_one_way()
  }

  // The converter's end counts are never in range, since a broken or shorted wire gives them too.
  claim if succeeds { 0 < result.first and result.last() < converter.top_count() }
  claim if succeeds { result.step == step_of(decimals) }

  // A channel is only refused for the reason that's given.
  claim (fails Problem.wrong_circuit) == (wiring.input() != sensor.signal.quantity)
  claim if fails Problem.too_few_counts {
    every a: Count, b: Count {
      if is_calibrated(sensor, wiring, converter, a) and a != b {
        not is_calibrated(sensor, wiring, converter, b)
      }
    }
  }

  claim if fails Problem.value_too_large {
    any count: Count {
      is_calibrated(sensor, wiring, converter, count)
        and not fits(millionths_at(sensor, wiring, converter, count), step_of(decimals))
    }
  }

  claim if fails Problem.turns_back or fails Problem.fit_turns_back {
    every curve: Curve {
      if is_curve_of(curve, sensor, wiring, converter) { not curve.goes_one_way() }
    }
  }

  if wiring.input() != sensor.signal.quantity { fail Problem.wrong_circuit }

  (top, step) = (Int(converter.top_count()), step_of(decimals))
  var first = 1, truths = List<TrueValue>()
  for count in 1..top {
    invariant 1 <= first and first + truths.size <= count
    invariant every c: Count {
      if c < count {
        is_calibrated(sensor, wiring, converter, c) == (first <= c < first + truths.size)
      }
    }

    invariant every i, truth in truths {
      millionths_at(sensor, wiring, converter, Count(first + i)) == Int(truth)
    }

    value = value_at(sensor, wiring, converter, count) else continue
    if truths.is_empty() { first = count }
    if count != first + truths.size { panic("a circuit goes one way, so the range has no gaps") }
    truths.push(true_value(value, step) else fail Problem.value_too_large)
  }

  if truths.size < 2 { fail Problem.too_few_counts }

  // A fit may turn. The spline goes one way, but floating point may not, where it's nearly level
  // beside a huge row.
  if not (truths.is_sorted() or truths.reversed().is_sorted()) {
    fail if sensor.fit is none { Problem.turns_back } else { Problem.fit_turns_back }
  }

  is_clipped_below = value_at(sensor, wiring, converter, 0) is not none
  is_clipped_above = value_at(sensor, wiring, converter, top) is not none
  Curve { first: Count(first), truths, step, is_clipped_below, is_clipped_above }
}

// Whether the curve has just the calibrated counts, with the sensor's value at each, and
// knows where it was cut.
pub spec fn is_curve_of(
  curve: Curve,
  sensor: Bench,
  wiring: Circuit,
  converter: Converter,
) -> Bool {
  (every count: Count {
    (curve.first <= count <= curve.last()) == is_calibrated(sensor, wiring, converter, count)
  })
    and curve.is_clipped_below == is_covered(sensor, wiring, converter, 0)
    and curve.is_clipped_above == is_covered(sensor, wiring, converter, converter.top_count())
    and every i, truth in curve.truths {
      millionths_at(sensor, wiring, converter, Count(Int(curve.first) + i)) == Int(truth)
    }
}

// Whether a count stands for a signal that the bench covers, and isn't an end of the converter's.
pub spec fn is_calibrated(
  sensor: Bench,
  wiring: Circuit,
  converter: Converter,
  count: Count,
) -> Bool {
  0 < count < (1 << converter.bits) - 1 and is_covered(sensor, wiring, converter, count)
}

spec fn is_covered(sensor: Bench, wiring: Circuit, converter: Converter, count: Count) -> Bool {
  signal_for(sensor, wiring, converter, count) is not none
}

// A count's signal, if the bench covers it, give or take rounding.
spec fn signal_for(sensor: Bench, wiring: Circuit, converter: Converter, count: Count) -> F64? {
  volts = F64(count) * converter.reference_volts / F64(1 << converter.bits)
  slack = bench_ends.slack_at_pin(volts, wiring.offset_volts(), converter.volts_at(1))
  covered_signal(sensor, wiring, volts)
    else covered_signal(sensor, wiring, volts - slack)
    else covered_signal(sensor, wiring, volts + slack)
}

spec fn covered_signal(sensor: Bench, wiring: Circuit, volts: F64) -> F64? {
  signal = try wiring.signal_at(volts)
  if sensor.law.covers(signal) { signal } else { none }
}

// The sensor's value at a count, to the nearest millionth.
pub spec fn millionths_at(
  sensor: Bench,
  wiring: Circuit,
  converter: Converter,
  count: Count,
) -> Int? {
  value = try sensor.law.value_at(try signal_for(sensor, wiring, converter, count))
  (value * 1e6).round().to_int()
}

spec fn fits(rounded: Int?, step: Step) -> Bool {
  rounded is some(amount) and amount.abs() <= max_value * step
}

// A count that has no value is tried again a hair to each side, for the reason in bench_ends.stet.
fn value_at(sensor: Bench, wiring: Circuit, converter: Converter, count: Int) -> F64? {
  volts = converter.volts_at(count)
  slack = bench_ends.slack_at_pin(volts, wiring.offset_volts(), converter.volts_at(1))
  value_for(sensor, wiring, volts)
    else value_for(sensor, wiring, volts - slack)
    else value_for(sensor, wiring, volts + slack)
}

fn value_for(sensor: Bench, wiring: Circuit, volts: F64) -> F64? {
  sensor.law.value_at(try wiring.signal_at(volts))
}

// Returns none if the logger couldn't hold the value.
fn true_value(value: F64, step: Step) -> TrueValue? {
  TrueValue(try millionths.nearest(value, -max_value * step, max_value * step))
}
