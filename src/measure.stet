// Measures a table against its curve. Every error that's reported comes from here, and not from the
// search that proposed the table.
import ./curve { Curve }
import ./logger { Count, Table, Value }
import ./millionths { Difference }

// The largest error, and the first count that has it.
pub data Worst { error: Difference, count: Count }

// A table that gives a reading at just the counts in its curve's range, with its worst error.
pub type Calibration {
  pub readonly curve: Curve,
  pub readonly table: Table,
  pub readonly worst: Worst,
}
  claim spans(@table, @curve)
  claim is_worst(@worst, @table, @curve)

pub fn spans(table: Table, curve: Curve) -> Bool {
  table.fault_below() == curve.first and table.fault_above() == curve.last()
}

spec fn is_worst(worst: Worst, table: Table, curve: Curve) -> Bool {
  curve.first <= worst.count <= curve.last()
    and error_at(table, curve, worst.count) == worst.error
    and every count: Count {
      if curve.first <= count <= curve.last() { error_at(table, curve, count) <= worst.error }
    }
}

spec fn error_at(table: Table, curve: Curve, count: Count) -> Int {
  shown = table.reading(count) else return 0
  truth = curve.truths.get(Int(count) - curve.first) else return 0
  (shown * curve.step - truth).abs()
}

pub fn Calibration.new(take curve: Curve, take table: Table) -> Calibration {
  require spans(table, curve)
  claim result.curve == old curve and result.table == old table

  worst = worst_error(table, curve)
  Calibration { curve, table, worst }
}

fn worst_error(table: Table, curve: Curve) -> Worst {
  proved require spans(table, curve)
  claim is_worst(result, table, curve)

  var worst = Worst { error: 0, count: curve.first }
  for offset, truth in curve.truths {
    // The worst so far is at a count that has that error, and no earlier count has more.
    invariant curve.first <= worst.count <= curve.last()
    invariant offset == 0 or error_at(table, curve, worst.count) == worst.error
    invariant if offset == 0 { worst == Worst { error: 0, count: curve.first } }
    invariant every each: Count {
      if curve.first <= each < curve.first + offset { error_at(table, curve, each) <= worst.error }
    }

    count = Count(Int(curve.first) + offset)
    shown = table.reading(count) else panic("the table spans the curve")
    error = (shown * curve.step - truth).abs()
    if error > worst.error { worst = Worst { error, count } }
  }

  worst
}

// No table beats what the logger's steps allow.
pub proof fn error_is_within_reach(calibration: Calibration, tolerance: Int) {
  claim if calibration.worst.error <= tolerance { calibration.curve.can_be_shown_within(tolerance) }

  spec curve = calibration.curve
  if calibration.worst.error <= tolerance {
    prove every i, truth in curve.truths {
      any value: Value { (value * curve.step - truth).abs() <= tolerance }
    }
  }
}
