// Why the search finds a table whenever every count has a reading that is close enough.
part of placing

// No band is empty, and their tops never fall, so any knot has a line to the next band.
spec fn can_be_crossed(bands: [Band]) -> Bool {
  bands.size >= 2
    and (every band in bands { -max_value <= band.low <= band.high <= max_value })
    and every i in 1..bands.size { bands[i - 1].high <= bands[i].high }
}

// Whether a knot has got as far as bands[least_at], and isn't above its own band.
spec fn has_reached(knot: Knot, bands: [Band], least_at: Int) -> Bool {
  0 <= least_at <= knot.at < bands.size and -max_value <= knot.value <= bands[knot.at].high
}

spec fn all_have_reached(knots: [Knot?], bands: [Band], least_at: Int) -> Bool {
  every each in knots {
    if each is some(knot) { has_reached(knot, bands, least_at) }
  }
}

proof fn bands_can_be_crossed(bands: [Band], curve: Curve, sign: Int, tolerance: Tolerance) {
  require sign == if curve.truths[0] <= curve.truths[curve.truths.size - 1] { 1 } else { -1 }
  require bands.size == curve.truths.size
  require every i, band in bands {
    band == band_around(sign * curve.truths[i], tolerance, curve.step)
  }

  claim if curve.goes_one_way() and curve.can_be_shown_within(tolerance) { can_be_crossed(bands) }

  if curve.goes_one_way() and curve.can_be_shown_within(tolerance) {
    prove every i, band in bands { -max_value <= band.low <= band.high <= max_value } by {
      band_has_room(curve.truths[i], sign, tolerance, curve.step)
    }

    prove every i in 1..bands.size { bands[i - 1].high <= bands[i].high } by {
      ends_give_the_direction(curve, i)
      tops_are_in_order(sign * curve.truths[i - 1], sign * curve.truths[i], tolerance, curve.step)
    }
  }
}

proof fn band_has_room(truth: TrueValue, sign: Int, tolerance: Tolerance, step: Step) {
  require sign == 1 or sign == -1

  spec band = band_around(sign * truth, tolerance, step)
  claim every value: Value {
    if (value * step - truth).abs() <= tolerance { band.low <= sign * value <= band.high }
  } by {
    if sign == -1 { is_in_band(-value, -truth, tolerance, step) }
  }
}

proof fn is_in_band(value: Value, truth: TrueValue, tolerance: Tolerance, step: Step) {
  spec band = band_around(truth, tolerance, step)
  claim if (value * step - truth).abs() <= tolerance { band.low <= value <= band.high }
}

proof fn tops_are_in_order(lower: TrueValue, upper: TrueValue, tolerance: Tolerance, step: Step) {
  require lower <= upper
  claim band_around(lower, tolerance, step).high <= band_around(upper, tolerance, step).high
}

proof fn ends_give_the_direction(curve: Curve, i: Int) {
  require curve.goes_one_way() and 1 <= i < curve.truths.size

  spec truths = curve.truths
  claim if truths[0] <= truths[truths.size - 1] {
    truths[i - 1] <= truths[i]
  } else {
    truths[i - 1] >= truths[i]
  }
}
