// Draws a law from a bench's rows: a spline through them, or the fit that a channel asks for.
import ./fitting { Fit, Polynomial }
import ./law { Axes, Law }
import ./row { Row }
import ./spline { Point, Spline }

pub type Problem = out_of_order(line: Int, other_line: Int) | too_few_signals(Fit)

pub fn Problem.message(self, channel: Str) -> Text {
  match self {
    :out_of_order(line, other_line) =>
      "lines {line} and {other_line}: the signal must keep rising, or keep falling, with the value"
        + ". If that's noise, give channel {channel} a \"fit\" of \"line\", \"quadratic\" or \"cubic\""
    :too_few_signals(fit) =>
      "channel {channel}: a {fit.name} fit needs {fit.least_points} rows whose signals all differ "
        + "by more than 5% of their range"
  }
}

// The rows are in order of x, and have two or more different values.
pub fn law_of(by_x: [Row], axes: Axes, fit: Fit?) -> Law {
  proved require every row in by_x { identical(F64(row.x), axes.x_of(row.signal)) }
  claim if succeeds { is_drawn_for(result, by_x, fit) }

  chosen = fit else return Law { axes, shape: :spline(Spline.through(points_of(by_x, axes))) }

  // A fit takes every row as it is, even where the signal stalls or turns back.
  points = by_x.map(row => Point { x: row.x, y: axes.y_of(row.value) })
  polynomial = Polynomial.fitted(points, chosen) else fail Problem.too_few_signals(chosen)
  prove every point in points { point.x.is_finite() }
  Law { axes, shape: :polynomial(polynomial) }
}

// Returns a point for each value that was measured, in order of x. Repeats are averaged.
fn points_of(by_x: [Row], axes: Axes) -> List<Point> {
  check_order(by_x)

  by_x
    .chunks_by(row => row.value)
    .map(repeats => { Point { x: mean_x(repeats), y: axes.y_of(repeats[0].value) } })
}

// A signal has to stand for just one value. This comes before repeats are averaged, so that an
// average can't hide a slip of the pen.
fn check_order(by_x: [Row]) {
  rises = by_x[0].value < by_x[by_x.size - 1].value
  for i in 1..by_x.size {
    (before, after) = (by_x[i - 1], by_x[i])
    if before.value == after.value { continue }
    if before.x == after.x or (before.value < after.value) != rises {
      fail Problem.out_of_order(min(before.line, after.line), max(before.line, after.line))
    }
  }
}

fn mean_x(by_x: [Row]) -> F64 {
  mean = by_x.sum(row => row.x / F64(by_x.size))

  // Rounding mustn't carry the mean out of its group, and onto the next one's.
  mean.clamp(by_x[0].x, by_x[by_x.size - 1].x)
}

// Without a fit, the law is a spline.
pub spec fn is_drawn_for(law: Law, rows: [Row], fit: Fit?) -> Bool {
  if fit is none { law.shape is :spline(_) } else { is_fitted_across(law, rows) }
}

// A fit runs from the lowest signal in any row to the highest.
spec fn is_fitted_across(law: Law, rows: [Row]) -> Bool {
  law.shape is :polynomial(polynomial)
    and (every row in rows { law.covers(row.signal) })
    and (any row in rows { law.axes.x_of(row.signal) == polynomial.low })
    and any row in rows { law.axes.x_of(row.signal) == polynomial.high }
}
