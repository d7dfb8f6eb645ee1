import random

fn points_on(xs: [F64], f: fn(F64) -> F64) -> List<Point> { xs.map(x => Point { x, y: f(x) }) }

fn fitted(points: [Point], fit: Fit) -> Polynomial {
  Polynomial.fitted(points, fit) else panic("enough of the points are well apart")
}

fn Polynomial.y_at(self, x: F64) -> F64 { @at(x) else panic("x is in range") }

fn can_fit(xs: [F64], fit: Fit) -> Bool {
  Polynomial.fitted(points_on(xs, x => x), fit) is not none
}

test "each fit gives the values that were worked out by hand" {
  points = [(0.0, 0.0), (1.0, 1.0), (2.0, 0.0), (3.0, 9.0)][..].map(((x, y)) => Point { x, y })
  (fit, by_hand) = each(
    (Fit.line, [-1.4, 1.2, 3.8, 6.4]),
    (Fit.quadratic, [0.6, -0.8, 1.8, 8.4]),
    (Fit.cubic, [0.0, 1.0, 0.0, 9.0]),
  )
  for x, y in by_hand { expect (fitted(points, fit).y_at(F64(x)) - y).abs() < 1e-12 }
}

test "every point counts equally, so a repeat pulls harder" {
  // With the repeats averaged first, the line would be level at 2.
  points = points_on([0.0, 1.0, 1.0, 1.0, 1.0, 2.0], x => if x == 1.0 { 6.0 } else { 0.0 })
  expect (fitted(points, :line).y_at(each(0.0, 2.0)) - 4.0).abs() < 1e-12
}

test "a cubic is recovered far from zero, and with nearly all of its points in one place" {
  offset = each(0.0, 1000.0, 9e8)
  xs = List.filled(each(1, 20_000), 0.0) + [1.75, 3.5, 32.0][..]
  points = xs.map(x => Point { x: offset + x, y: x * x * x - 0.1 })
  expect (fitted(points, :cubic).y_at(offset + 20.0) - 7999.9).abs() < 1e-8
}

test "a fit needs enough points that are all well apart, whatever lies between them" {
  expect not can_fit([], :line) and not can_fit([2.0, 2.0], :line) and can_fit([2.0, 2.001], :line)
  expect not can_fit([0.0, 4.0, 96.0, 100.0], :quadratic)
  expect can_fit([100.0, 6.0, 3.0, 0.0], :quadratic)
  expect not can_fit([100.0, 6.0, 3.0, 0.0, 9.0], :cubic)
  expect can_fit([100.0, 6.0, 3.0, 0.0, 9.0, 12.0], :cubic)
}

test "exactly 5% is too close, and a millionth more isn't, whatever floating point makes of them" (
  start: i32,
  twentieth: u16,
  is_near_the_top: Bool,
) {
  // These are in thousandths.
  (low, gap) = (Int(start), 1 + Int(twentieth))
  high = low + 20 * gap
  (edge, inward) = if is_near_the_top { (high - gap, -1e-6) } else { (low + gap, 1e-6) }
  (first, last) = (F64(low) / 1e3, F64(high) / 1e3)
  expect not can_fit([first, F64(edge) / 1e3, last], :quadratic)
  expect can_fit([first, F64(edge) / 1e3 + inward, last], :quadratic)
}

test "there's nothing beyond the lowest point and the highest" {
  polynomial = fitted(points_on([2.0, 3.0, 1.0, 2.5], x => x), each(Fit.all))
  expect polynomial.at(each(1.0, 3.0)) is not none
  expect polynomial.at(each(0.999_999, 3.000_001, F64.infinity(), F64.nan())) is none
}

// Points anywhere in a square, after four that are well apart.
fn cloud(others: [(u8, i8)]) -> List<Point> {
  points_on([0.0, 0.06, 0.12, 1.0], x => x)
    + others.map(((x, y)) => Point { x: F64(x) / 255.0, y: F64(y) / 128.0 })
}

// This is what makes the sum of squares least, and only one polynomial of the degree does it.
test "the residuals are orthogonal to every power of x that the fit has" (
  others: List<(u8, i8)>,
  fit: Fit,
) {
  points = cloud(others)
  polynomial = fitted(points, fit)
  for power in 0..fit.least_points {
    expect points.sum(point => (point.y - polynomial.y_at(point.x)) * point.x.powi(power)).abs()
      < 1e-10
  }

  // It has no higher power, since this many differences of evenly spaced values leave nothing.
  var ys = List.filled_by(5, i => polynomial.y_at(F64(i) / 4.0))
  for _ in 0..fit.least_points { ys = List.filled_by(ys.size - 1, i => ys[i + 1] - ys[i]) }
  expect ys.all(y => y.abs() < 1e-10)
}

test "the order of the points doesn't change a single bit" (
  others: List<(u8, i8)>,
  fit: Fit,
  seed: u32,
) {
  var points = cloud(others), rng = random.new(seed)
  before = fitted(points, fit)
  rng.shuffle(edit points)
  expect fitted(points, fit) == before
}
