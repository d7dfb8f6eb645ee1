fn Bench.gives(self, signal: F64, value: F64) -> Bool {
  @law.value_at(signal) is some(found) and (found - value).abs() < 1e-6
}

test "rows may come in any order, with spaces, blank lines and CR LF" {
  bench = parse("\u{feff}bar, volts\r\n10, 4.5\r\n\r\n0, 0.5\r\n5, 2.5\r\n")
  expect bench.unit == "bar" and bench.signal == :volts
  expect bench.gives(0.5, 0.0) and bench.gives(1.5, 2.5) and bench.gives(4.5, 10.0)
  expect bench.law.value_at(each(0.499, 4.501)) is none
}

test "repeats of a value are averaged" {
  bench = parse("bar,ohms\n0,9\n10,180\n0,11\n")
  expect bench.gives(10.0, 0.0) and bench.gives(95.0, 5.0)
  expect bench.law.value_at(9.5) is none
}

test "every repeat counts equally, wherever its row is" {
  bench = parse("bar,ohms\n0,9\n10,184\n0,12\n10,178\n0,9\n10,178\n")
  expect bench.gives(10.0, 0.0) and bench.gives(180.0, 10.0)
  expect bench.law.value_at(each(9.99, 180.01)) is none
}

test "a sweep back down that just misses the same values leaves a straight sensor straight" {
  // The sensor gives 2.5 bar a volt, and no row is as much as 0.01 bar off.
  up = "0,0.5\n2.5,1.5\n5,2.5\n7.5,3.5\n10,4.5\n"
  down = "7.501,3.504\n5.001,2.504\n2.501,1.504\n"
  bench = parse("bar,volts\n{up}{down}")
  volts = 0.5 + F64(each(0..=16)) / 4.0
  expect bench.law.value_at(volts) is some(bar) and (bar - 2.5 * (volts - 0.5)).abs() < 0.01
}

test "rounding doesn't carry an average onto the next value's signal" {
  signal = each(0.1, 0.7, 1.3, 4.9)
  repeats = "0,{signal}\n".repeat(each(2..16))
  expect parse("bar,volts\n{repeats}1,{F64.from_bits(signal.bits() + 1)}\n").gives(signal, 0.0)
}

test "two measurements pin down an ideal thermistor, in any unit" {
  (unit, scale, zero) = each(("K", 1.0, 0.0), ("degC", 1.0, -273.15), ("degF", 1.8, -459.67))
  var text = "{unit},ntc_ohms\n"
  for kelvin in [250.0, 420.0] {
    text += "{kelvin * scale + zero},{thermistor_ohms(kelvin)}\n"
  }

  bench = parse(text)
  for kelvin in [250.0, 300.0, 363.0, 420.0] {
    expect bench.gives(thermistor_ohms(kelvin), kelvin * scale + zero)
  }

  expect bench.law.value_at(each(0.0, -1.0)) is none
}

fn thermistor_ohms(kelvin: F64) -> F64 { 2500.0 * (3500.0 * (1.0 / kelvin - 1.0 / 293.15)).exp() }

test "a bad header is refused" {
  expect parse(
    each("", "bar", "0,0.5\n1,1", "bar,amps", ",volts", "bar,volts,note")
  ) fails Problem.bad_header
  expect parse("bar,ntc_ohms") fails Problem.bad_thermistor_unit
}

test "a bad row is named by its line" {
  row = each("1", "1,2,3", "1,x", "nan,1", "1,inf", "1,1e999")
  expect parse("bar,volts\n0,0\n\n{row}\n") fails Problem.bad_row(4)
}

test "a number of 1e9 or more is refused, with either sign and in either column" {
  huge = each("", "-") + each("1e9", "1e13", "9.9e37", "1.7e308")
  expect parse("bar,volts\n0,0\n{each("{huge},1", "1,{huge}")}") fails Problem.huge_row(3)
}

test "measurements that can't be real are refused" {
  expect parse("bar,ohms\n0,-1") fails Problem.impossible_row(2)
  expect parse("degC,ntc_ohms\n{each("20,0", "-273.15,5", "-300,5")}") fails Problem.impossible_row(
    2
  )
  expect parse("bar,volts\n{each("", "1,1", "1,1\n1,2")}") fails Problem.too_few_values
}

test "a temperature whose ohms fall from end to end is refused, however noisy it is between" {
  (unit, fit) = (each("degC", "degF", "K"), each<Fit?>(none, :line))
  rows = each("10,900\n90,100", "90,100\n50,950\n10,900\n90,899.9\n10,990")
  expect parse("{unit},ohms\n{rows}", fit) fails Problem.thermistor_headed_ohms
}

test "a bench isn't taken for a thermistor if its ends overlap, or it has another heading" {
  expect parse(
    "degC,ohms\n{each("10,100\n90,900", "10,900\n10,500\n90,500\n90,100")}",
    :line,
  ) succeeds
  header = each("degC,ntc_ohms", "degC,volts", "bar,ohms", "C,ohms", "degc,ohms")
  expect parse("{header}\n10,900\n90,100") succeeds
}

test "a signal that stalls or turns back is refused" {
  expect parse("bar,volts\n0,1\n1,2\n2,2\n") fails Problem.out_of_order(3, 4)
  expect parse("bar,volts\n0,1\n1,3\n2,2\n3,4\n") fails Problem.out_of_order(3, 4)

  // The average of these repeats would be in order.
  expect parse("bar,volts\n0,1\n1,1.1\n1,3.1\n2,3\n3,4\n") fails Problem.out_of_order(4, 5)
}

// A number from 10 to about 1e42.
fn far_number(digits: u8, power: u8) -> F64 {
  (1.0 + F64(digits) / 28.4) * (10.0).powi(1 + Int(power) % 41)
}

test "however far off its rows are, a bench is either refused or right to a millionth" (
  below: (u8, u8),
  above: (u8, u8),
  has_near_rows: Bool,
) {
  // The sensor gives 0.7 bar a volt.
  (low, high) = (-far_number(below.0, below.1), far_number(above.0, above.1))
  var text = "bar,volts\n"
  for volts in if has_near_rows { [low, 4.0, 5.0, high][..] } else { [low, high][..] } {
    text += "{0.7 * volts},{volts}\n"
  }

  bench = parse(text) catch _ {
    expect max(-low, high) > 1e8  // A cold thermistor can have tens of megohms.
    return
  }

  for volts in [0.1, 1.3, 4.7, 9.9] { expect bench.gives(volts, 0.7 * volts) }
}

test "with a fit, the signal may stall or turn back, and the range takes in every row" {
  bench = parse("bar,volts\n0,1.1\n0,0.9\n1,3\n3,3\n2,3\n4,4.9\n4,5.1", :line)
  expect bench.gives(3.0, 2.0) and bench.gives(5.1, 2.0 + 2.1 * 16.0 / 16.04)
  expect bench.law.value_at(0.9) is not none and bench.law.value_at(each(0.899, 5.101)) is none
}

test "with a fit, a bench's other refusals stay" {
  fit = each(Fit.all)
  expect parse("bar,volts\n1,1\n1,2\n1,3\n1,4", fit) fails Problem.too_few_values
  expect parse("bar,volts\n0,1\n1,1e9", fit) fails Problem.huge_row(3)
  expect parse("bar,ohms\n0,-1", fit) fails Problem.impossible_row(2)
  expect parse("bar,volts\n0,1\n1,1\n2,1\n3,1", fit) fails Problem.too_few_signals(fit)
}

test "a thermistor's signals are spaced in ln R for a fit" {
  expect parse("degC,ntc_ohms\n100,100\n50,400\n0,10000", :quadratic) succeeds
  expect parse("degC,ntc_ohms\n100,100\n5,9000\n0,10000", :quadratic) fails Problem.too_few_signals(
    _
  )

  // This is exactly 5%.
  ohms = each(1..50)
  text = "K,ntc_ohms\n500,{ohms}\n450,{ohms * 2}\n200,{ohms << 20}"
  expect parse(text, :quadratic) fails Problem.too_few_signals(_)
}
