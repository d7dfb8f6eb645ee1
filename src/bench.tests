pub fn gives(sensor: Bench, signal: F64, value: F64) -> Bool {
  sensor.law.value_at(signal) is some(found) and (found - value).abs() < 1e-6
}

test "rows may come in any order, with spaces, blank lines and CR LF" {
  bench = parse("\u{feff}bar, volts\r\n10, 4.5\r\n\r\n0, 0.5\r\n5, 2.5\r\n")
  expect bench.unit == "bar" and bench.signal == :volts
  expect gives(bench, 0.5, 0.0) and gives(bench, 1.5, 2.5) and gives(bench, 4.5, 10.0)
  expect bench.law.value_at(each(0.499, 4.501)) is none
}

test "a bad header is refused" {
  expect parse(
    each("", "bar", "0,0.5\n1,1", "bar,amps", ",volts", "bar,volts,note")
  ) fails Problem.bad_header
  expect parse("bar,ntc_ohms") fails Problem.bad_thermistor_unit
}

test "a bad row is named by its line" {
  row = each("1", "1,2,3", "1,x", "nan,1", "1,inf", "1,1e999")
  expect parse("bar,volts\n0,0\n\n{row}\n") fails Problem.bad_row(4)
}

test "a number of 1e9 or more is refused, with either sign and in either column" {
  huge = each("", "-") + each("1e9", "1e13", "9.9e37", "1.7e308")
  expect parse("bar,volts\n0,0\n{each("{huge},1", "1,{huge}")}") fails Problem.huge_row(3)
}

test "measurements that can't be real are refused" {
  expect parse("bar,ohms\n0,-1") fails Problem.impossible_row(2)
  expect parse("degC,ntc_ohms\n{each("20,0", "-273.15,5", "-300,5")}") fails Problem.impossible_row(
    2
  )
  expect parse("bar,volts\n{each("", "1,1", "1,1\n1,2")}") fails Problem.too_few_values
}

test "a temperature whose ohms fall from end to end is refused, however noisy it is between" {
  (unit, fit) = (each("degC", "degF", "K"), each<Fit?>(none, :line))
  rows = each("10,900\n90,100", "90,100\n50,950\n10,900\n90,899.9\n10,990")
  expect parse("{unit},ohms\n{rows}", fit) fails Problem.thermistor_headed_ohms
}

test "a bench isn't taken for a thermistor if its ends overlap, or it has another heading" {
  expect parse(
    "degC,ohms\n{each("10,100\n90,900", "10,900\n10,500\n90,500\n90,100")}",
    :line,
  ) succeeds
  header = each("degC,ntc_ohms", "degC,volts", "bar,ohms", "C,ohms", "degc,ohms")
  expect parse("{header}\n10,900\n90,100") succeeds
}

// A number from 10 to about 1e42.
fn far_number(digits: u8, power: u8) -> F64 {
  (1.0 + F64(digits) / 28.4) * (10.0).powi(1 + Int(power) % 41)
}

test "however far off its rows are, a bench is either refused or right to a millionth" (
  below: (u8, u8),
  above: (u8, u8),
  has_near_rows: Bool,
) {
  // The sensor gives 0.7 bar a volt.
  (low, high) = (-far_number(below.0, below.1), far_number(above.0, above.1))
  var text = "bar,volts\n"
  for volts in if has_near_rows { [low, 4.0, 5.0, high][..] } else { [low, high][..] } {
    text += "{0.7 * volts},{volts}\n"
  }

  bench = parse(text) catch _ {
    expect max(-low, high) > 1e8  // A cold thermistor can have tens of megohms.
    return
  }

  for volts in [0.1, 1.3, 4.7, 9.9] { expect gives(bench, volts, 0.7 * volts) }
}

test "with a fit, a bench's other refusals stay" {
  fit = each(Fit.all)
  expect parse("bar,volts\n1,1\n1,2\n1,3\n1,4", fit) fails Problem.too_few_values
  expect parse("bar,volts\n0,1\n1,1e9", fit) fails Problem.huge_row(3)
  expect parse("bar,ohms\n0,-1", fit) fails Problem.impossible_row(2)
  expect parse("bar,volts\n0,1\n1,1\n2,1\n3,1", fit) fails Problem.no_law(:too_few_signals(fit))
}
