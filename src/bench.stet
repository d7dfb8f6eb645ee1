// Reads a sensor's bench file, and keeps the law that's drawn from its rows, with their scatter.
import csv
import ./drawing
import ./fitting { Fit }
import ./label { Label }
import ./law { Axes, Law }
import ./millionths { BenchValue }
import ./row { Measured, Row }
import ./scatter { Scatter }

pub type Quantity = resistance | voltage | current

// What the bench measured of the sensor. A case's name is the heading of the file's second column.
pub table Signal | quantity: Quantity {
  ohms           | :resistance
  ntc_ohms       | :resistance
  volts          | :voltage
  milliamps      | :current
}

pub type Bench {
  pub readonly unit: Label,
  pub readonly signal: Signal,
  pub readonly values: List<BenchValue>,  // One for each row.
  pub readonly fit: Fit?,
  pub readonly law: Law,
  pub readonly scatter: Scatter,
  pub readonly rows: ProofOnly<List<Row>>,
}
  claim scatter.is_scatter(@scatter, @rows, @law)
  claim drawing.is_drawn_for(@law, @rows, @fit)
  claim not is_thermistor_headed_ohms(@unit, @signal, @rows)

// Every row at the highest temperature has fewer ohms than every row at the lowest.
spec fn is_thermistor_headed_ohms(unit: Str, signal: Signal, rows: [Row]) -> Bool {
  signal is :ohms and (unit == "degC" or unit == "degF" or unit == "K") and every hot in rows {
    every cold in rows {
      if every row in rows { cold.value <= row.value <= hot.value } { hot.signal < cold.signal }
    }
  }
}

pub type Problem =
  | bad_header
  | bad_thermistor_unit
  | bad_row(line: Int)
  | huge_row(line: Int)
  | impossible_row(line: Int)
  | too_few_values
  | thermistor_headed_ohms
  | no_law(drawing.Problem)
  | far_from_curve(line: Int)

// Some problems depend on the fit, so they name the channel that the bench was read for.
pub fn Problem.message(self, channel: Str) -> Text {
  match self {
    :bad_header => "the first row must name a unit, and then ohms, ntc_ohms, volts or milliamps"
    :bad_thermistor_unit => "with ntc_ohms, the unit must be degC, degF or K"
    :bad_row(line) => "line {line}: expected two numbers"
    :huge_row(line) => "line {line}: 1e9 or more is too large to use. Is it a meter's overload?"
    :impossible_row(line) => "line {line}: that resistance or temperature is impossible"
    :too_few_values => "measurements at two or more different values are needed"
    :thermistor_headed_ohms =>
      "its resistance falls as it warms, like a thermistor's, so head it ntc_ohms, not ohms"
    :no_law(problem) => problem.message(channel)
    :far_from_curve(line) =>
      "line {line}: channel {channel}'s curve is too far from this row to measure"
  }
}

// Returns none if the unit isn't one of the temperatures that we know.
fn absolute_zero(unit: Str) -> F64? {
  match unit {
    "degC" => -273.15
    "degF" => -459.67
    "K" => 0.0
    else => none
  }
}

fn axes_for(signal: Signal, unit: Str) -> Axes {
  if signal is not :ntc_ohms { return :plain }
  :thermistor(absolute_zero(unit) else fail Problem.bad_thermistor_unit)
}

pub fn parse(text: Str, fit: Fit? = none) -> Bench {
  claim if succeeds { result.fit == fit }

  var reader = csv.reader(text, ',')
  if not reader.next() { fail Problem.bad_header }
  [first, second] = reader.row else fail Problem.bad_header
  unit = Label.of(first.trim()) else fail Problem.bad_header
  signal = Signal.from_name(second.trim()) else fail Problem.bad_header
  axes = axes_for(signal, unit)

  var rows = List<Row>()
  while reader.next() {
    invariant every row in rows { identical(F64(row.x), axes.x_of(row.signal)) }

    rows.push(parse_row(reader.row, reader.line, signal, axes))
  }

  if rows.all(row => row.value == rows[0].value) { fail Problem.too_few_values }
  values = rows.map(row => bench_value(row.value))
  rows.sort_by(row => row.x)
  check_heading(unit, signal, rows)
  law = drawing.law_of(rows, axes, fit) catch problem { fail Problem.no_law(problem) }
  found = scatter.measure(rows, law) catch e { fail Problem.far_from_curve(e.line) }
  Bench { unit, signal, values, fit, law, scatter: found, rows: proof_only(rows) }
}

fn parse_row(cells: [Text], line: Int, signal: Signal, axes: Axes) -> Row {
  [first, second] = cells else fail Problem.bad_row(line)
  value = parse_number(first, line)
  measured = parse_number(second, line)

  if signal.quantity is :resistance and measured < 0.0 { fail Problem.impossible_row(line) }
  if axes is :thermistor(zero) and (measured == 0.0 or value <= zero) {
    fail Problem.impossible_row(line)
  }

  Row { line, value, signal: measured, x: Measured(axes.x_of(measured)) }
}

fn parse_number(cell: Str, line: Int) -> Measured {
  number = cell.trim().to_float() else fail Problem.bad_row(line)
  if not number.is_finite() { fail Problem.bad_row(line) }
  Measured.of(number) else fail Problem.huge_row(line)
}

fn bench_value(value: Measured) -> BenchValue {
  BenchValue(millionths.nearest(value) else panic("a row's value is under 1e9"))
}

// On plain axes a thermistor's curve meets every row, so nothing shows how far off it is between.
fn check_heading(unit: Str, signal: Signal, rows: [Row]) {
  claim fails == is_thermistor_headed_ohms(unit, signal, rows)

  if signal is not :ohms or absolute_zero(unit) is none { return }

  // Of the repeats at each end, these two are the closest to showing a rise.
  cold = rows.min_by(row => (row.value, row.signal)) else panic("a bench has rows")
  hot = rows.max_by(row => (row.value, row.signal)) else panic("a bench has rows")
  if hot.signal < cold.signal { fail Problem.thermistor_headed_ohms }
}
