// A sensor's law: the smooth curve from its signal to a temperature or a pressure.
import ./fitting { Polynomial }
import ./spline { Spline }

// The axes that the law is drawn on. A thermistor is nearly straight as 1/T against ln R, so a
// few measurements pin it down there, where on plain axes they'd leave it degrees off.
pub type Axes = plain | thermistor(absolute_zero: F64)

pub fn Axes.x_of(self, signal: F64) -> F64 {
  match self {
    :plain => signal
    :thermistor(_) => signal.ln()
  }
}

pub fn Axes.y_of(self, value: F64) -> F64 {
  match self {
    :plain => value
    :thermistor(zero) => 1.0 / (value - zero)
  }
}

fn Axes.value_of(self, y: F64) -> F64 {
  match self {
    :plain => y
    :thermistor(zero) => 1.0 / y + zero
  }
}

pub type Shape = spline(Spline) | polynomial(Polynomial)

pub data Law { axes: Axes, shape: Shape }

// Whether this signal is between the lowest and the highest that were measured.
pub spec fn Law.covers(self, signal: F64) -> Bool {
  match @shape {
    :spline(spline) => spline.covers(@axes.x_of(signal))
    :polynomial(polynomial) => polynomial.covers(@axes.x_of(signal))
  }
}

// Returns the temperature or pressure that gives this signal, or none if it's beyond the bench's.
pub fn Law.value_at(self, signal: F64) -> F64? {
  claim never panics
  claim (result is not none) == @covers(signal)

  x = @axes.x_of(signal)
  y = match @shape {
    :spline(spline) => spline.at(x)
    :polynomial(polynomial) => polynomial.at(x)
  }

  @axes.value_of(try y)
}
