// Measures how far a bench's rows are from the law that was drawn from them.
import ./law { Law }
import ./millionths { Difference }
import ./row { Row }

// The largest difference, and the earliest line that has it. A scatter of zero has no line.
pub data Scatter { difference: Difference, line: Int? }

// The law is so far from this row that the difference isn't a number, or doesn't fit in one.
pub data TooFar { line: Int }

// Every row counts, whether or not any converter can reach it.
pub fn measure(rows: [Row], law: Law) -> Scatter {
  claim if succeeds { is_scatter(result, rows, law) }
  claim fails == any row in rows { difference_at(row, law) is none }

  var scatter = Scatter { difference: 0, line: none }
  for row in rows {
    on_curve = law.value_for_row(row.signal) else panic("the law was drawn from these rows")
    difference = millionths.nearest((row.value - on_curve).abs(), low: 0)
      else fail TooFar { line: row.line }
    is_earlier = scatter.line is some(line) and row.line < line
    if difference > scatter.difference or (difference == scatter.difference and is_earlier) {
      scatter = Scatter { difference: Difference(difference), line: row.line }
    }
  }

  scatter
}

// For one law, the scatter doesn't depend on which line each row is on.
pub proof fn order_is_ignored(law: Law, these: [Row], those: [Row]) {
  require has_all(these, those) and has_all(those, these)
  claim if measure(these, law) returns ours and measure(those, law) returns theirs {
    ours.difference == theirs.difference
  }
}

spec fn has_all(rows: [Row], others: [Row]) -> Bool {
  every other in others {
    any row in rows {
      identical(row.value, other.value) and identical(row.signal, other.signal)
    }
  }
}

// No row is farther off, and the row that's named is the earliest that's as far.
pub spec fn is_scatter(scatter: Scatter, rows: [Row], law: Law) -> Bool {
  (every row in rows {
    difference_at(row, law) is some(difference)
      and difference <= scatter.difference
      and if difference == scatter.difference and scatter.line is some(line) { line <= row.line }
  })
    and (scatter.line is none) == (scatter.difference == 0)
    and if scatter.line is some(line) {
      any row in rows {
        row.line == line and difference_at(row, law) == Int(scatter.difference)
      }
    }
}

// To the nearest millionth.
spec fn difference_at(row: Row, law: Law) -> Int? {
  ((row.value - try law.value_for_row(row.signal)).abs() * 1e6).round().to_int(low: 0)
}
