fn spline_of(xs: [F64], f: fn(F64) -> F64) -> Spline {
  Spline.through(xs.map(x => Point { x, y: f(x) }))
}

fn Spline.is_near(self, x: F64, y: F64, tolerance: F64) -> Bool {
  @at(x) is some(found) and (found - y).abs() <= tolerance
}

test "points on a line give that line" {
  xs = [0.0, 1.0, 7.0, 10.0]
  spline = spline_of(if each(true, false) { xs[..] } else { [0.0, 10.0][..] }, x => 3.0 - 2.0 * x)
  x = each(0.0, 0.5, 4.0, 9.9, 10.0)
  expect spline.is_near(x, 3.0 - 2.0 * x, 1e-12)
}

test "a bend is followed far more closely than by chords" {
  spline = spline_of([1.0, 2.0, 3.0, 4.0, 5.0], x => x * x)
  x = each(1.25, 1.5, 2.5, 3.5, 4.5, 4.75)
  expect spline.is_near(x, x * x, 0.04)  // Chords are off by up to 0.25.
}

test "unevenly spaced points give the slopes and values that were worked out by hand" {
  // The chords are 1, 3 and 2 wide, and their slopes are 4, 1 and 1/2.
  points = [(0.0, 0.0), (1.0, 4.0), (4.0, 7.0), (6.0, 8.0)]
  spline = Spline.through(points[..].map(((x, y)) => Point { x, y }))
  by_hand = [19.0 / 4.0, 16.0 / 9.0, 15.0 / 23.0, 3.0 / 10.0]
  for i in 0..3 {
    expect (spline.slopes[i].left - by_hand[i]).abs() < 1e-12
    expect (spline.slopes[i].right - by_hand[i + 1]).abs() < 1e-12
  }

  // Halfway along, a cubic is above its chord by an eighth of its width times its loss of slope.
  expect spline.is_near(0.5, 2.0 + 107.0 / 288.0, 1e-12)
  expect spline.is_near(2.5, 5.5 + 233.0 / 552.0, 1e-12)
  expect spline.is_near(5.0, 7.5 + 81.0 / 920.0, 1e-12)
}

test "each end has a parabola's own slope, even between unevenly spaced points" {
  spline = spline_of([1.0, each(1.5, 3.0), each(3.5, 9.0), 10.0], x => x * x)
  expect (spline.slopes[0].left - 2.0).abs() < 1e-12
  expect (spline.slopes[2].right - 20.0).abs() < 1e-12
}

test "a bend is still followed when every point has a near twin" {
  spline = spline_of([1.0, 1.001, 2.0, 2.001, 3.0, 3.001, 4.0, 4.001], x => x * x)
  x = each(1.25, 1.5, 2.5, 3.5, 3.75)
  expect spline.is_near(x, x * x, 0.04)  // Chords are off by up to 0.25.
}

test "there's nothing beyond the ends" {
  spline = spline_of([1.0, 2.0, 3.0], x => x)
  expect spline.at(each(0.999_999, 3.000_001, F64.infinity(), F64.nan())) is none

  tiny = spline_of([1e-13, 2e-13], x => x)
  expect tiny.at(each(0.9e-13, 2.1e-13)) is none
}

test "a point that's far away doesn't stretch the other end" {
  far = each(1e9, 1e13, 9.9e37)
  expect spline_of([1.0, far], x => x).at(0.999) is none
  expect spline_of([-far, 1.0], x => x).at(1.001) is none
}

// Points that go one way, unevenly. Each step is a run and a rise.
fn points_after(steps: [(u8, u8)], sign: F64) -> List<Point> {
  var points: List<Point> = [Point { x: 0.0, y: 0.0 }, Point { x: 1.0, y: sign }]
  for (run, rise) in steps {
    last = points[points.size - 1]
    points.push(Point { x: last.x + 1.0 + F64(run), y: last.y + sign * F64(rise) })
  }

  points
}

test "the curve meets every point, and never turns back" (steps: List<(u8, u8)>, falls: Bool) {
  sign = if falls { -1.0 } else { 1.0 }
  points = points_after(steps, sign)
  spline = Spline.through(points)
  var highest = 0.0
  for i in 1..points.size {
    expect spline.is_near(points[i].x, points[i].y, 1e-9)
    for tenth in 0..=10 {
      x = points[i - 1].x + (points[i].x - points[i - 1].x) * F64(tenth) / 10.0
      y = spline.at(x) else panic("x is between two points")
      expect sign * y >= highest - 1e-9
      highest = sign * y
    }
  }
}

// A model of the spline, in the form that textbooks give. It shares no code with the real one.
fn model_slope(points: [Point], i: Int) -> F64 {
  last = points.size - 1
  if last == 1 { return secant(points[0], points[1]) }
  if i == 0 { return model_end_slope(points[0], points[1], points[2]) }
  if i == last {
    return model_end_slope(points[last], points[last - 1], points[last - 2])
  }

  // This is Brodlie's formula.
  (a, b, c) = (points[i - 1], points[i], points[i + 1])
  if a.y == b.y or b.y == c.y { return 0.0 }
  alpha = (1.0 + (c.x - b.x) / (c.x - a.x)) / 3.0
  secant(a, b) * secant(b, c) / (alpha * secant(b, c) + (1.0 - alpha) * secant(a, b))
}

// The slope at a of the parabola through a, b and c, or 0 if that goes the wrong way.
fn model_end_slope(a: Point, b: Point, c: Point) -> F64 {
  slope = secant(a, b) + secant(a, c) - secant(b, c)
  if slope * secant(a, b) > 0.0 { slope } else { 0.0 }
}

fn secant(a: Point, b: Point) -> F64 { (b.y - a.y) / (b.x - a.x) }

// The value at a fraction t of the way from point i to the next, in Hermite's basis.
fn model_value(points: [Point], i: Int, t: F64) -> F64 {
  width = points[i + 1].x - points[i].x
  (2.0 * t * t * t - 3.0 * t * t + 1.0) * points[i].y
    + (t * t * t - 2.0 * t * t + t) * width * model_slope(points, i)
    + (3.0 * t * t - 2.0 * t * t * t) * points[i + 1].y
    + (t * t * t - t * t) * width * model_slope(points, i + 1)
}

test "each interval is the textbook's, without the points that crowd its ends" (
  steps: List<(u8, u8)>,
  falls: Bool,
) {
  points = points_after(steps, if falls { -1.0 } else { 1.0 })
  spline = Spline.through(points)
  for i in 0..points.size - 1 {
    (start, end) = (points[i].x, points[i + 1].x)
    kept = points.filter(point => {
      gap = max(start - point.x, point.x - end)
      gap == 0.0 or 16.0 * gap >= end - start
    })

    for t in [0.125, 0.5, 0.75] {
      y = model_value(kept, kept.count(point => point.x < start), t)
      expect spline.is_near(start + t * (end - start), y, 1e-9)
    }
  }
}

// Each step is the next gap's size, from 1 down to about a millionth, and that point's noise.
type NoisySteps = List<(u8, i8)> where it.size <= 12

test "points that are near a line give a curve that's near it, however they're spaced" (
  steps: NoisySteps,
  falls: Bool,
) {
  (sign, most_noise) = (if falls { -1.0 } else { 1.0 }, 0.001)
  var points: List<Point> = [Point { x: 0.0, y: 0.0 }, Point { x: 1.0, y: sign }]
  for (gap, noise) in steps {
    last = points[points.size - 1]
    x = last.x + (0.5).powi(Int(gap) % 21)
    y = sign * x + most_noise * F64(noise) / 128.0
    if sign * y > sign * last.y { points.push(Point { x, y }) }  // A bench refuses any other.
  }

  spline = Spline.through(points)
  for i in 1..points.size {
    for tenth in 0..=10 {
      x = points[i - 1].x + (points[i].x - points[i - 1].x) * F64(tenth) / 10.0
      expect spline.is_near(x, sign * x, 10.0 * most_noise)
    }
  }
}
