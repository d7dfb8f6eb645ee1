// A smooth curve through measured points. It's a monotone cubic (Fritsch and Butland's), because an
// ordinary spline can swing past a measurement and invent readings that the bench never saw.
import ./bench_ends { Span }

pub data Point { x: F64, y: F64 }

// The curve's slope at each end of the interval between two neighboring points.
data Slopes { left: F64, right: F64 }

// slopes[i] is for the interval that starts at points[i].
pub type Spline { points: List<Point>, slopes: List<Slopes> }
  claim @points.size >= 2 and @slopes.size == @points.size - 1

// The points have to be in order of x, and their y may rise or fall, but not do both.
pub fn Spline.through(take points: List<Point>) -> Spline {
  require points.size >= 2
  require every i in 1..points.size { points[i - 1].x < points[i].x }

  slopes = List.filled_by(points.size - 1, i => slopes_after(points, i))
  Spline { points, slopes }
}

// A spline runs from its first point to its last.
pub fn Spline.span(self) -> Span {
  claim identical(result.low, @points[0].x) and identical(result.high, @points[@points.size - 1].x)

  last = @points.size - 1
  Span {
    low: @points[0].x,
    low_neighbor: @points[1].x,
    high: @points[last].x,
    high_neighbor: @points[last - 1].x,
  }
}

pub fn Spline.at(self, x: F64) -> F64? {
  claim (result is not none) == @span().covers(x)

  if not @span().covers(x) { return none }
  after = @points.partition_point(point => point.x < x).clamp(1, @points.size - 1)
  (left, right) = (@points[after - 1], @points[after])
  width = right.x - left.x
  t = (x - left.x) / width

  (rise, slopes) = (right.y - left.y, @slopes[after - 1])
  bend = (1.0 - t) * (slopes.left * width - rise) - t * (slopes.right * width - rise)
  left.y + t * rise + t * (1.0 - t) * bend
}

// The straight line between two points.
data Chord { width: F64, slope: F64 }

fn Chord.new(left: Point, right: Point) -> Chord {
  width = right.x - left.x
  Chord { width, slope: (right.y - left.y) / width }
}

// An interval's bend comes from the nearest point on each side that's at least this share of its
// width away. The slope to a closer one is mostly the bench's noise, which the bend would magnify.
// A larger share would magnify it less, but would ignore points that were spaced out on purpose.
const least_gap_share = 1.0 / 16.0

fn slopes_after(points: [Point], i: Int) -> Slopes {
  (left, right) = (points[i], points[i + 1])
  own = Chord(left, right)
  least_gap = own.width * least_gap_share
  earlier = points[..i].last_where(point => left.x - point.x >= least_gap)
  later = points[i + 2..].first_where(point => point.x - right.x >= least_gap)

  before = earlier.map(point => Chord(point, left))
  after = later.map(point => Chord(right, point))
  Slopes { left: slope_at(own, before, after), right: slope_at(own, after, before) }
}

// The slope at one end of `own`, given the chords that go on from that end and from the other.
fn slope_at(own: Chord, this_side: Chord?, other_side: Chord?) -> F64 {
  if this_side is some(next) { return inner_slope(own, next) }
  if other_side is some(next) { return end_slope(own, next) }
  own.slope
}

// A weighted harmonic mean, which is never steep enough to overshoot on either side.
fn inner_slope(before: Chord, after: Chord) -> F64 {
  if before.slope * after.slope <= 0.0 { return 0.0 }
  weight_before = before.width + 2.0 * after.width
  weight_after = 2.0 * before.width + after.width
  (weight_before + weight_after) / (weight_before / before.slope + weight_after / after.slope)
}

// The slope of a parabola through the three points at one end, unless that would turn back.
fn end_slope(outer: Chord, inner: Chord) -> F64 {
  slope = outer.slope + (outer.slope - inner.slope) * outer.width / (outer.width + inner.width)
  if slope * outer.slope > 0.0 { slope } else { 0.0 }
}
