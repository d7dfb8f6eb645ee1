// The least-squares polynomial through noisy points.
import json { Json }
import math
import ./bench_ends { Span }
import ./spline { Point }

// A case's name is how a car's file asks for it.
pub table Fit | least_points: Int {
  line        | 2
  quadratic   | 3
  cubic       | 4
}

pub Fit is Json

// A weighted sum of basis polynomials, one of each degree, that are orthogonal over the points
// (Forsythe's method). Solving for plain powers of x would lose far more digits to rounding.
pub type Polynomial { pub readonly low: F64, pub readonly high: F64, terms: List<Term> }

// One basis polynomial's weight, and how the next is made from it and the one before.
data Term { weight: F64, center: F64, carry: F64 }

fn Term.next_basis(self, t: F64, basis: F64, before: F64) -> F64 {
  (t - @center) * basis - @carry * before
}

// Returns none unless enough of the points are well apart. Every sum is exact, so the order of the
// points doesn't change even the last bit.
pub fn Polynomial.fitted(points: [Point], fit: Fit) -> Polynomial? {
  claim if result is some(polynomial) and every point in points { point.x.is_finite() } {
    (every point in points { polynomial.low <= point.x <= polynomial.high })
      and (any point in points { point.x == polynomial.low })
      and any point in points { point.x == polynomial.high }
  }

  xs = points.map(point => point.x).sorted()
  (low, high) = (try xs.first(), try xs.last())
  if count_well_apart(xs) < fit.least_points { return none }

  ts = points.map(point => position(point.x, low, high))
  var terms = List<Term>(), residuals = points.map(point => point.y)
  var basis = List.filled(ts.size, 1.0), before = List.filled(ts.size, 0.0), norm_before = 1.0
  for _ in 0..fit.least_points {
    norm = math.exact_dot(basis, basis)
    term = Term {
      weight: math.exact_dot(residuals, basis) / norm,
      center: math.exact_dot(ts, basis.map(each => each * each)) / norm,
      carry: norm / norm_before,
    }

    for i, t in ts {
      residuals[i] -= term.weight * basis[i]
      (basis[i], before[i]) = (term.next_basis(t, basis[i], before[i]), basis[i])
    }

    terms.push(term)
    norm_before = norm
  }

  Polynomial { low, high, terms }
}

// From 0 at the lowest x to 1 at the highest.
fn position(x: F64, low: F64, high: F64) -> F64 { (x - low) / (high - low) }

// Points are well apart if they differ by more than this share of the range.
const least_gap_share = 0.05

// The most of these that are all well apart. It's always best to take the next one that can be.
fn count_well_apart(sorted: [F64]) -> Int {
  (low, high) = (sorted[0], sorted[sorted.size - 1])

  // Rounding mustn't make exactly 5% look like more, as it would for 1 and 1.1 in a range up to 3.
  slack = 4.0 * F64.epsilon() * max(low.abs(), high.abs())
  least_gap = least_gap_share * (high - low) + slack

  var count = 1, taken = low
  for x in sorted {
    if x - taken > least_gap { (count, taken) = (count + 1, x) }
  }

  count
}

// A polynomial is one piece, from its lowest point to its highest.
pub fn Polynomial.span(self) -> Span {
  claim identical(result.low, @low) and identical(result.high, @high)

  Span { low: @low, low_neighbor: @high, high: @high, high_neighbor: @low }
}

pub fn Polynomial.at(self, x: F64) -> F64? {
  claim (result is not none) == @span().covers(x)

  if not @span().covers(x) { return none }
  t = position(x, @low, @high)
  var y = 0.0, basis = 1.0, before = 0.0
  for term in @terms {
    y += term.weight * basis
    (basis, before) = (term.next_basis(t, basis, before), basis)
  }

  y
}
