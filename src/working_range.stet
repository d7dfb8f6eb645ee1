// Narrows a channel's curve to the values that its car will see.
import json { RawJson }
import ./curve { Curve }
import ./logger { Count }
import ./millionths { Amount, BenchValue }

// In the sensor's unit.
pub data Range { low: Amount, high: Amount } where low < high

// A car gives it as [low, high]. Each is read as it was written, since JSON's own reader would take
// an Amount in quotes too.
pub Range is StandIn {
  rejection = "must be two numbers of at most six decimal places, with the first below the second"

  fn stand_in(self) -> List<RawJson> { [json.encode_raw(@low), json.encode_raw(@high)] }

  fn from_stand_in(take ends: List<RawJson>) -> Range? {
    [some(low), some(high)] = ends.map(end => Amount.read(end.text())) else return none
    if low < high { Range { low, high } } else { none }
  }
}

// `lowest` and `highest` are the values that the curve's counts do reach.
pub type Problem = not_reached(lowest: Amount, highest: Amount) | too_narrow

pub fn Problem.message(self) -> Text {
  match self {
    :not_reached(lowest, highest) =>
      "its range goes beyond what its bench and its logger cover, which is "
        + "{lowest.text().without_trailing_zeros()} to {highest.text().without_trailing_zeros()}"
    :too_narrow => "its range leaves fewer than two of the counts that its bench covers"
  }
}

// Returns the part of the curve that the range needs. The whole curve is made first, so a range
// can't change it, or hide what would have it refused.
pub fn part_used(whole: Curve, range: Range, measured: [BenchValue]) -> Curve {
  proved require whole.goes_one_way()

  if not is_allowed(range, whole, measured) {
    (lowest, highest) = whole.extent()
    fail Problem.not_reached(Amount.units(lowest), Amount.units(highest))
  }

  narrow(whole, range) else fail Problem.too_narrow
}

// Each end has to be reached by some count, or else be within the bench's values, on a side where
// the converter cut nothing from the bench.
pub fn is_allowed(range: Range, whole: Curve, measured: [BenchValue]) -> Bool {
  (low, high) = (range.low.units, range.high.units)
  (low_is_clipped, high_is_clipped) = if whole.rises() {
    (whole.is_clipped_below, whole.is_clipped_above)
  } else {
    (whole.is_clipped_above, whole.is_clipped_below)
  }

  (whole.truths.any(truth => truth <= low) or (is_within(low, measured) and not low_is_clipped))
    and (whole.truths.any(truth => truth >= high)
      or (is_within(high, measured) and not high_is_clipped))
}

fn is_within(end: Int, measured: [BenchValue]) -> Bool {
  measured.any(value => value <= end) and measured.any(value => value >= end)
}

// Returns the shortest run of counts that reaches both ends of the range, or the curve's own end
// where no count does. It's none if that's only one count.
fn narrow(whole: Curve, range: Range) -> Curve? {
  proved require whole.goes_one_way()
  claim (result is none) == leaves_one_count(whole, range)
  claim if result is some(run) { is_run_for(run, whole, range) and run.goes_one_way() }

  (low, high, truths) = (range.low.units, range.high.units, whole.truths)
  (before, after) = if whole.rises() {
    (truths.find_last_where(truth => truth <= low), truths.find_where(truth => truth >= high))
  } else {
    (truths.find_last_where(truth => truth >= high), truths.find_where(truth => truth <= low))
  }

  (start, end) = (before else 0, after else truths.size - 1)
  if start == end { return none }

  // The converter's ends have cut nothing from a range that's allowed.
  Curve {
    first: Count(Int(whole.first) + start),
    truths: copy truths[start..end + 1],
    step: whole.step,
  }
}

// Whether the curve's count i is at the range's low end or below, or is as low as the curve goes.
spec fn stands_for_low(i: Int, curve: Curve, range: Range) -> Bool {
  0 <= i < curve.truths.size
    and (curve.truths[i] <= range.low.units
      or i == if curve.rises() { 0 } else { curve.truths.size - 1 })
}

spec fn stands_for_high(i: Int, curve: Curve, range: Range) -> Bool {
  0 <= i < curve.truths.size
    and (curve.truths[i] >= range.high.units
      or i == if curve.rises() { curve.truths.size - 1 } else { 0 })
}

pub spec fn leaves_one_count(whole: Curve, range: Range) -> Bool {
  any i in 0..whole.truths.size {
    stands_for_low(i, whole, range) and stands_for_high(i, whole, range)
  }
}

// Whether `run` is a part of the whole curve whose ends stand for the range's, and no shorter
// part's do.
pub spec fn is_run_for(run: Curve, whole: Curve, range: Range) -> Bool {
  (start, end) = (Int(run.first) - whole.first, Int(run.last()) - whole.first)
  (low, high) = if whole.rises() { (start, end) } else { (end, start) }
  is_part_of(run, whole)
    and stands_for_low(low, whole, range)
    and stands_for_high(high, whole, range)
    and every i in 0..whole.truths.size {
      every j in 0..whole.truths.size {
        if stands_for_low(i, whole, range) and stands_for_high(j, whole, range) {
          (i - j).abs() + 1 >= run.truths.size
        }
      }
    }
}

// Whether the whole curve has each of the part's counts, with the same value.
spec fn is_part_of(part: Curve, whole: Curve) -> Bool {
  whole.first <= part.first
    and part.last() <= whole.last()
    and part.step == whole.step
    and every i, truth in part.truths { truth == whole.truths[Int(part.first) - whole.first + i] }
}

// A run has every count whose value is inside the range. Between its two ends it has no others, and
// one that's inside is only at an end if the whole curve stops there.
pub proof fn run_has_just_the_inside(run: Curve, whole: Curve, range: Range, count: Count) {
  require whole.goes_one_way() and is_run_for(run, whole, range)
  require whole.first <= count <= whole.last()

  spec is_inside = range.low.units < whole.truths[Int(count) - whole.first] < range.high.units
  claim if is_inside { run.first <= count <= run.last() }
  claim (run.first < count < run.last()) == (is_inside and whole.first < count < whole.last())
}
