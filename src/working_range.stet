// Narrows a channel's curve to the values that its car will see.
import json { RawJson }
import ./curve { Amount, Curve }
import ./logger { Count }

// In the sensor's unit.
pub data Range { low: Amount, high: Amount } where low < high

// A car gives it as [low, high]. Each is read as it was written, since JSON's own reader would take
// an Amount in quotes too.
pub Range is StandIn {
  rejection = "must be two numbers of at most six decimal places, with the first below the second"

  fn stand_in(self) -> List<RawJson> { [json.encode_raw(@low), json.encode_raw(@high)] }

  fn from_stand_in(take ends: List<RawJson>) -> Range? {
    [some(low), some(high)] = ends.map(end => Amount.read(end.text())) else return none
    if low < high { Range { low, high } } else { none }
  }
}

// Returns the shortest run of counts that reaches both ends of the range, or none if no run does.
pub fn narrow(whole: Curve, range: Range) -> Curve? {
  proved require whole.goes_one_way()
  claim (result is not none) == reaches(whole, range)
  claim if result is some(run) { is_run_for(run, whole, range) and run.goes_one_way() }

  (low, high, truths) = (range.low.units, range.high.units, whole.truths)
  (start, end) = if truths[0] <= truths[truths.size - 1] {
    (
      try truths.find_last_where(truth => truth <= low),
      try truths.find_where(truth => truth >= high),
    )
  } else {
    (
      try truths.find_last_where(truth => truth >= high),
      try truths.find_where(truth => truth <= low),
    )
  }

  // The run has all of the range, so the converter's ends have cut nothing from it.
  Curve {
    first: Count(Int(whole.first) + start),
    truths: copy truths[start..end + 1],
    step: whole.step,
    is_clipped: false,
  }
}

// Whether the curve's values go from the low end or below to the high end or above.
pub spec fn reaches(curve: Curve, range: Range) -> Bool {
  (any truth in curve.truths { truth <= range.low.units })
    and any truth in curve.truths { truth >= range.high.units }
}

// Whether `run` is a part of the whole curve that reaches both ends, and no shorter part does.
pub spec fn is_run_for(run: Curve, whole: Curve, range: Range) -> Bool {
  is_part_of(run, whole) and reaches(run, range) and every i, below in whole.truths {
    every j, above in whole.truths {
      if below <= range.low.units and above >= range.high.units {
        (i - j).abs() + 1 >= run.truths.size
      }
    }
  }
}

// Whether the whole curve has each of the part's counts, with the same value.
spec fn is_part_of(part: Curve, whole: Curve) -> Bool {
  whole.first <= part.first
    and part.last() <= whole.last()
    and part.step == whole.step
    and every i, truth in part.truths { truth == whole.truths[Int(part.first) - whole.first + i] }
}

// The counts between a run's two ends are just those whose values are inside the range.
pub proof fn run_has_just_the_inside(run: Curve, whole: Curve, range: Range, count: Count) {
  require whole.goes_one_way() and is_run_for(run, whole, range)
  require whole.first <= count <= whole.last()
  claim (run.first < count < run.last())
    == (range.low.units < whole.truths[Int(count) - whole.first] < range.high.units)
}
