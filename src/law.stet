// A sensor's law: the smooth curve from its signal to a temperature or a pressure.
import ./fitting { Polynomial }
import ./spline { Spline }

// The axes that the law is drawn on. A thermistor is nearly straight as 1/T against ln R, so a
// few measurements pin it down there, where on plain axes they'd leave it degrees off.
pub type Axes = plain | thermistor(absolute_zero: F64)

pub fn Axes.x_of(self, signal: F64) -> F64 {
  match self {
    :plain => signal
    :thermistor(_) => signal.ln()
  }
}

pub fn Axes.y_of(self, value: F64) -> F64 {
  match self {
    :plain => value
    :thermistor(zero) => 1.0 / (value - zero)
  }
}

fn Axes.value_of(self, y: F64) -> F64 {
  match self {
    :plain => y
    :thermistor(zero) => 1.0 / y + zero
  }
}

pub type Shape = spline(Spline) | polynomial(Polynomial)

pub data Law { axes: Axes, shape: Shape }

// Whether this signal is between the lowest and the highest that were measured.
pub spec fn Law.covers(self, signal: F64) -> Bool {
  match @shape {
    :spline(spline) => spline.covers(@axes.x_of(signal))
    :polynomial(polynomial) => polynomial.covers(@axes.x_of(signal))
  }
}

// Returns the temperature or pressure that gives this signal, or none if it's beyond the bench's.
pub fn Law.value_at(self, signal: F64) -> F64? {
  claim never panics
  claim (result is not none) == @covers(signal)

  @value_at_x(@axes.x_of(signal))
}

// The value that a bench's row is compared with. A spline ends at the average of its end value's
// repeats, so some may lie beyond it. Those are read as far inside it, but not past its other end.
pub fn Law.value_for_row(self, signal: F64) -> F64? {
  claim if @covers(signal) { identical(result, @value_at(signal)) }

  if @value_at(signal) is some(value) { return value }
  :spline(spline) = @shape else return none
  (x, (low, high)) = (@axes.x_of(signal), spline.ends())
  @value_at_x(if x < low { min(low + (low - x), high) } else { max(high - (x - high), low) })
}

fn Law.value_at_x(self, x: F64) -> F64? {
  y = match @shape {
    :spline(spline) => spline.at(x)
    :polynomial(polynomial) => polynomial.at(x)
  }

  @axes.value_of(try y)
}
