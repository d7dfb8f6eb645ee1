fn spline_of(xs: [F64], f: fn(F64) -> F64) -> Spline {
  Spline.through(xs.map(x => Point { x, y: f(x) }))
}

fn Spline.is_near(self, x: F64, y: F64, tolerance: F64) -> Bool {
  @at(x) is some(found) and (found - y).abs() <= tolerance
}

test "points on a line give that line" {
  xs = [0.0, 1.0, 7.0, 10.0]
  spline = spline_of(if each(true, false) { xs[..] } else { [0.0, 10.0][..] }, x => 3.0 - 2.0 * x)
  x = each(0.0, 0.5, 4.0, 9.9, 10.0)
  expect spline.is_near(x, 3.0 - 2.0 * x, 1e-12)
}

test "a bend is followed far more closely than by chords" {
  spline = spline_of([1.0, 2.0, 3.0, 4.0, 5.0], x => x * x)
  x = each(1.25, 1.5, 2.5, 3.5, 4.5, 4.75)
  expect spline.is_near(x, x * x, 0.04)  // Chords are off by up to 0.25.
}

test "there's nothing beyond the ends" {
  spline = spline_of([1.0, 2.0, 3.0], x => x)
  expect spline.at(each(0.999_999, 3.000_001, F64.infinity(), F64.nan())) is none
}

test "the curve meets every point, and never turns back" (steps: List<(u8, u8)>, falls: Bool) {
  sign = if falls { -1.0 } else { 1.0 }
  var points: List<Point> = [Point { x: 0.0, y: 0.0 }, Point { x: 1.0, y: sign }]
  for (run, rise) in steps {
    last = points[points.size - 1]
    points.push(Point { x: last.x + 1.0 + F64(run), y: last.y + sign * F64(rise) })
  }

  spline = Spline.through(points)
  var highest = 0.0
  for i in 1..points.size {
    expect spline.is_near(points[i].x, points[i].y, 1e-9)
    for tenth in 0..=10 {
      x = points[i - 1].x + (points[i].x - points[i - 1].x) * F64(tenth) / 10.0
      y = spline.at(x) else panic("x is between two points")
      expect sign * y >= highest - 1e-9
      highest = sign * y
    }
  }
}
