import ./logger { Entry, Value }
import ./millionths { TrueValue }

// A curve from count 10, whose steps are 100 millionths, and one line from 0 to `end`.
fn measured(truths: [TrueValue], end: Value) -> Worst {
  curve = Curve { first: 10, truths: copy truths, step: 100 }
  table = Table.of([Entry { count: 10, value: 0 }, Entry { count: curve.last(), value: end }])
    else panic("it's a valid table")
  Calibration(curve, table).worst
}

test "an exact table has no error" {
  expect measured([0, 100, 200], 2) == Worst { error: 0, count: 10 }
}

test "the logger's rounding counts, even on a perfectly straight sensor" {
  expect measured([0, 75, 150, 225, 300], 3) == Worst { error: 75, count: 11 }
  expect measured([0, -75, -150, -225, -300], -3) == Worst { error: 75, count: 11 }
}

test "an error at a single count is found, wherever it is" {
  at = each(0..6)
  var truths = List.filled(6, TrueValue(0))
  truths[at] = each(7, -7)
  expect measured(truths, 0) == Worst { error: 7, count: Count(10 + at) }
}
