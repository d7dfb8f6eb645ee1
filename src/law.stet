// A sensor's law: the smooth curve from its signal to a temperature or a pressure.
import ./bench_ends { Span }
import ./fitting { Polynomial }
import ./spline { Spline }

// The axes that the law is drawn on. A thermistor is nearly straight as 1/T against ln R, so a
// few rows pin it down there, where on plain axes they'd leave it degrees off.
pub type Axes = plain | thermistor(absolute_zero: F64)

pub fn Axes.x_of(self, signal: F64) -> F64 {
  match self {
    :plain => signal
    :thermistor(_) => signal.ln()
  }
}

pub fn Axes.y_of(self, value: F64) -> F64 {
  match self {
    :plain => value
    :thermistor(zero) => 1.0 / (value - zero)
  }
}

fn Axes.value_of(self, y: F64) -> F64 {
  match self {
    :plain => y
    :thermistor(zero) => 1.0 / y + zero
  }
}

pub type Shape = spline(Spline) | polynomial(Polynomial)

pub data Law { axes: Axes, shape: Shape }

fn Law.span(self) -> Span {
  match @shape {
    :spline(spline) => spline.span()
    :polynomial(polynomial) => polynomial.span()
  }
}

// Whether this signal is between the law's ends, give or take rounding. A fit ends at the lowest
// and the highest signal in any row, but a spline ends at the average of each end value's repeats.
pub spec fn Law.covers(self, signal: F64) -> Bool { @span().covers(@axes.x_of(signal)) }

// Returns the temperature or pressure that gives this signal, or none if it's beyond the ends.
pub fn Law.value_at(self, signal: F64) -> F64? {
  claim never panics
  claim (result is not none) == @covers(signal)

  @value_at_x(@axes.x_of(signal))
}

// The value that a bench's row is compared with. A spline ends at the average of its end value's
// repeats, so some may lie beyond it. Those are read as far inside it, but not past its other end.
pub fn Law.value_for_row(self, signal: F64) -> F64? {
  claim if @covers(signal) { identical(result, @value_at(signal)) }

  if @value_at(signal) is some(value) { return value }
  :spline(spline) = @shape else return none
  Span { low, high, .. } = spline.span()
  x = @axes.x_of(signal)
  @value_at_x(if x < low { min(low + (low - x), high) } else { max(high - (x - high), low) })
}

fn Law.value_at_x(self, x: F64) -> F64? {
  y = match @shape {
    :spline(spline) => spline.at(x)
    :polynomial(polynomial) => polynomial.at(x)
  }

  @axes.value_of(try y)
}
