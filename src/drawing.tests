import ./bench { gives, parse }

fn thermistor_ohms(kelvin: F64) -> F64 { 2500.0 * (3500.0 * (1.0 / kelvin - 1.0 / 293.15)).exp() }

test "repeats of a value are averaged" {
  sensor = parse("bar,ohms\n0,9\n10,180\n0,11\n")
  expect gives(sensor, 10.0, 0.0) and gives(sensor, 95.0, 5.0)
  expect sensor.law.value_at(9.5) is none
}

test "every repeat counts equally, wherever its row is" {
  sensor = parse("bar,ohms\n0,9\n10,184\n0,12\n10,178\n0,9\n10,178\n")
  expect gives(sensor, 10.0, 0.0) and gives(sensor, 180.0, 10.0)
  expect sensor.law.value_at(each(9.99, 180.01)) is none
}

test "a sweep back down that just misses the same values leaves a straight sensor straight" {
  // The sensor gives 2.5 bar a volt, and no row is as much as 0.01 bar off.
  up = "0,0.5\n2.5,1.5\n5,2.5\n7.5,3.5\n10,4.5\n"
  down = "7.501,3.504\n5.001,2.504\n2.501,1.504\n"
  sensor = parse("bar,volts\n{up}{down}")
  volts = 0.5 + F64(each(0..=16)) / 4.0
  expect sensor.law.value_at(volts) is some(bar) and (bar - 2.5 * (volts - 0.5)).abs() < 0.01
}

test "rounding doesn't carry an average onto the next value's signal" {
  signal = each(0.1, 0.7, 1.3, 4.9)
  repeats = "0,{signal}\n".repeat(each(2..16))
  sensor = parse("bar,volts\n{repeats}1,{F64.from_bits(signal.bits() + 1)}\n")
  expect gives(sensor, signal, 0.0)
}

test "two measurements pin down an ideal thermistor, in any unit" {
  (unit, scale, zero) = each(("K", 1.0, 0.0), ("degC", 1.0, -273.15), ("degF", 1.8, -459.67))
  var text = "{unit},ntc_ohms\n"
  for kelvin in [250.0, 420.0] {
    text += "{kelvin * scale + zero},{thermistor_ohms(kelvin)}\n"
  }

  sensor = parse(text)
  for kelvin in [250.0, 300.0, 363.0, 420.0] {
    expect gives(sensor, thermistor_ohms(kelvin), kelvin * scale + zero)
  }

  expect sensor.law.value_at(each(0.0, -1.0)) is none
}

test "a signal that stalls or turns back is refused" {
  expect parse("bar,volts\n0,1\n1,2\n2,2\n") fails bench.Problem.no_law(:out_of_order(3, 4))
  expect parse("bar,volts\n0,1\n1,3\n2,2\n3,4\n") fails bench.Problem.no_law(:out_of_order(3, 4))

  // The average of these repeats would be in order.
  slipped = "bar,volts\n0,1\n1,1.1\n1,3.1\n2,3\n3,4\n"
  expect parse(slipped) fails bench.Problem.no_law(:out_of_order(4, 5))
}

test "with a fit, the signal may stall or turn back, and the range takes in every row" {
  sensor = parse("bar,volts\n0,1.1\n0,0.9\n1,3\n3,3\n2,3\n4,4.9\n4,5.1", :line)
  expect gives(sensor, 3.0, 2.0) and gives(sensor, 5.1, 2.0 + 2.1 * 16.0 / 16.04)
  expect sensor.law.value_at(0.9) is not none and sensor.law.value_at(each(0.899, 5.101)) is none
}

test "a thermistor's signals are spaced in ln R for a fit" {
  expect parse("degC,ntc_ohms\n100,100\n50,400\n0,10000", :quadratic) succeeds
  crowded = "degC,ntc_ohms\n100,100\n5,9000\n0,10000"
  expect parse(crowded, :quadratic) fails bench.Problem.no_law(:too_few_signals(_))

  // This is exactly 5%.
  ohms = each(1..50)
  text = "K,ntc_ohms\n500,{ohms}\n450,{ohms * 2}\n200,{ohms << 20}"
  expect parse(text, :quadratic) fails bench.Problem.no_law(:too_few_signals(_))
}
