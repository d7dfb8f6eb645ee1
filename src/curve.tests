import random
import ./bench
import ./circuit { Amplifier, Bias, Divider, Shunt }

// One count is a millivolt.
const millivolts = Converter { bits: 12, reference_volts: 4.096 }

fn direct(measurements: Str, decimals: Decimals = 2) -> Curve {
  combine(bench.parse("bar,volts\n{measurements}"), :direct, millivolts, decimals)
}

test "the range is just the counts that the bench covers" {
  curve = direct("0,0.5005\n10,3.5005")
  expect (curve.first, curve.last(), curve.is_clipped()) == (501, 3500, false)
  expect curve.truths[0] == 1_667 and curve.truths[2999] == 9_998_333
}

test "a count that's exactly on an end of the bench range is in range" {
  low = each(1..40)
  curve = direct("0,0.{low.zero_pad(3)}\n10,0.{low + 700}")
  expect (Int(curve.first), Int(curve.last())) == (low, low + 700)
}

test "an end that's exactly on a count is in range through any circuit, even where it's 0" {
  (measurements, wiring, first, last) = each(
    ("volts\n0,0\n1,0.1", Circuit.amplifier(Amplifier { gain: 7.0, offset_volts: 0.7 }), 700, 1400),
    (
      "volts\n0,0\n1,0.1",
      Circuit.amplifier(Amplifier { gain: -3.0, offset_volts: 2.3 }),
      2000,
      2300,
    ),
    (
      "volts\n0,0.3\n1,9.9",
      Circuit.divider(Divider { top_ohms: 2.0, bottom_ohms: 1.0 }),
      100,
      3300,
    ),
    ("milliamps\n0,4\n1,20", Circuit.shunt(Shunt { ohms: 150.0 }), 600, 3000),
    (
      "ohms\n0,0\n1,98",
      Circuit.pull_up(Bias { ohms: 98.0, supply_volts: 4.95, lead_ohms: 2.0 }),
      99,
      2500,
    ),
    ("ohms\n0,1e5\n1,4.9e6", Circuit.pull_down(Bias { ohms: 1e5, supply_volts: 3.3 }), 66, 1650),
  )
  curve = combine(bench.parse("bar,{measurements}"), wiring, millivolts, 2)
  expect (Int(curve.first), Int(curve.last())) == (first, last)
}

// The number that's read from a file where it's written exactly.
fn written(digits: Int, places: Int) -> F64 {
  "{digits}e-{places}".to_float() else panic("it's a number")
}

type Wiring = direct | divider | amplifier | shunt | pull_up | pull_down | thermistor

// Returns a heading, a circuit, and the signal that it puts exactly on a count of `microvolts`
// each.
fn Wiring.on_count(self, count: Int, microvolts: Int, edit rng: random.Rng) -> (Str, Circuit, F64) {
  (pin, size) = (count * microvolts, 1 + rng.below(999))
  match self {
    :direct => ("volts", :direct, written(pin, 6))
    :divider => {
      ratio = 1 + rng.below(99)
      divider = Divider { top_ohms: written(ratio * size, 2), bottom_ohms: written(size, 1) }
      ("volts", :divider(divider), written(pin * (10 + ratio), 7))
    }
    :amplifier => {
      (gain, millivolts_in) = (size * (2 * rng.below(2) - 1), rng.below(3) * rng.below(9999))
      offset_volts = written(pin - 10 * gain * millivolts_in, 6)
      (
        "volts",
        :amplifier(Amplifier { gain: written(gain, 2), offset_volts }),
        written(millivolts_in, 3),
      )
    }
    :shunt => ("milliamps", :shunt(Shunt { ohms: written(microvolts, 1) }), written(count, 2))
    :pull_up | :pull_down | :thermistor => {
      // The supply is this many counts above, which is often few, or none under a pull-down.
      above = rng.below(2) * rng.below(count)
        + if self is :pull_down { 0 } else { 3 + rng.below(3) }
      (resistor, leg) = if self is :pull_down { (count, above) } else { (above, count) }
      lead = if self is :thermistor { 0 } else { leg * rng.below(3) / 2 }
      bias = Bias {
        ohms: written(resistor * size, 1),
        supply_volts: written((count + above) * microvolts, 6),
        lead_ohms: written(lead * size, 1),
      }

      heading = if self is :thermistor { "ntc_ohms" } else { "ohms" }
      circuit: Circuit = if self is :pull_down { :pull_down(bias) } else { :pull_up(bias) }
      (heading, circuit, written((leg - lead) * size, 1))
    }
  }
}

test "a count on a bench's end is in range, and one that's a millionth of a count beyond isn't" (
  wiring: Wiring,
  has_twin: Bool,
  has_fit: Bool,
  seed: u32,
) {
  var rng = random.new(seed)
  (bits, microvolts) = (Bits(4 + rng.below(13)), 1 + rng.below(5000))
  converter = Converter { bits, reference_volts: written(microvolts << bits, 6) }
  count = 3 + rng.below((1 << bits) - 6)
  (heading, circuit, end) = wiring.on_count(count, microvolts, edit rng)

  for inward in [-1, 1] {
    // The signals at these distances from the count, which not every circuit has on both sides.
    [some(hair), some(twin), some(far)] = [1e-6, 1e-3, 2.5][..].map(counts => {
      signal = try circuit.signal_at((F64(count) + F64(inward) * counts) * F64(microvolts) / 1e6)
      if signal >= 0.0 or heading == "volts" { signal } else { none }
    }) else continue

    for (signal, outermost) in [(end, count), (hair, count + inward)] {
      // A row that's close to the end mustn't matter.
      rows = "300,{signal}\n325,{far}\n" + if has_twin { "300.01,{twin}" } else { "" }
      unit = if heading == "ntc_ohms" { "K" } else { "bar" }
      sensor = bench.parse("{unit},{heading}\n{rows}", if has_fit { :line } else { none })
      curve = combine(sensor, circuit, converter, 1)
      expect Int(if inward > 0 { curve.first } else { curve.last() }) == outermost
    }
  }
}

test "a bench that ends exactly on the converter's highest count is cut there" {
  wiring = Circuit.pull_down(Bias { ohms: 1000.0, supply_volts: 3.85 })
  converter = Converter { bits: 3, reference_volts: 4.4 }
  curve = combine(bench.parse("L,ohms\n0,500\n30,0"), wiring, converter, 0)
  expect (curve.first, curve.last(), curve.is_clipped_above) == (5, 6, true)
}

test "an offset that swamps the counts doesn't bring in any that the bench leaves out" {
  wiring = Circuit.amplifier(Amplifier { gain: 1e7, offset_volts: -1e15 })
  converter = Converter { bits: 3, reference_volts: 8.0 }
  sensor = bench.parse("bar,volts\n0,100000000.00000025\n1,100000000.00000045")
  curve = combine(sensor, wiring, converter, 0)
  expect (curve.first, curve.last(), curve.is_clipped()) == (3, 4, false)
}

test "a measurement that's far away doesn't stretch the other end of the range" {
  expect direct("0,1\n10,999999999").first == 1000
  expect direct("0,-999999999\n10,1").last() == 1000
}

test "the converter's end counts are left out" {
  low = direct("0,0\n10,1")
  expect (low.first, low.last(), low.is_clipped()) == (1, 1000, true)

  high = direct("0,1\n10,5")
  expect (high.first, high.last(), high.is_clipped()) == (1000, 4094, true)
}

test "a range that stops one count short of the converter's ends isn't cut" {
  curve = direct("0,0.001\n10,4.094")
  expect (curve.first, curve.last(), curve.is_clipped()) == (1, 4094, false)
}

test "a thermistor under a pull-up reads its bench value where it equals the resistor" {
  sensor = bench.parse("degC,ntc_ohms\n0,9000\n50,1000\n100,200")
  wiring = Circuit.pull_up(Bias { ohms: 1000.0, supply_volts: 4.096 })
  curve = combine(sensor, wiring, millivolts, 1)
  expect (curve.first, curve.last()) == (683, 3686)  // 4096 / 6 and 4096 * 0.9, rounded inward
  expect curve.truths[2048 - 683] == 50_000_000
  expect curve.truths.reversed().is_sorted()
}

test "the largest value that fits is taken, and the next is refused" {
  sign = each("", "-")
  expect direct("0,1\n{sign}327.67,2") succeeds
  expect direct("0,1\n{sign}327.68,2") fails Problem.value_too_large
  expect direct("0,1\n{sign}327.68,2", decimals: 1) succeeds
  expect direct("-999999999,1\n999999999,2") fails Problem.value_too_large
}

test "a channel that can't be read is refused" {
  expect direct(each("0,5\n1,6", "0,1.0005\n1,1.0015")) fails Problem.too_few_counts
  expect combine(
    bench.parse("bar,ohms\n0,1\n1,2"),
    :direct,
    millivolts,
    0,
  ) fails Problem.wrong_circuit
}

test "a curve that rounding has made ragged is refused" {
  converter = Converter { bits: 8, reference_volts: 5.0 }

  // The curve is nearly level, and just where rounding decides between two millionths.
  sensor = bench.parse("bar,volts\n-9e8,-9e8\n4.0000005,6\n5,9e8")
  expect combine(sensor, :direct, converter, 2) fails Problem.turns_back
}

test "a fit is refused if it turns within the channel's counts, and not if it turns beyond them" {
  inside = bench.parse("bar,volts\n1,1\n0,2\n1,3\n4,4", :quadratic)
  expect combine(inside, :direct, millivolts, 2) fails Problem.fit_turns_back

  beyond = bench.parse("bar,volts\n16,1\n4,3\n0,5\n1,6", :quadratic)
  curve = combine(beyond, :direct, millivolts, 2)
  expect (curve.first, curve.last(), curve.is_clipped()) == (1000, 4094, true)
}

test "a fit's range includes the counts that are exactly on its lowest and highest rows" {
  low = each(1..40)
  sensor = bench.parse("bar,volts\n0,0.05\n0,0.{low.zero_pad(3)}\n9,0.{low + 700}\n9,0.7", :line)
  curve = combine(sensor, :direct, millivolts, 2)
  expect (Int(curve.first), Int(curve.last())) == (low, low + 700)
}

type Steps = List<(u8, u8)> where it.size <= 6

test "rounding never makes a curve of ordinary measurements ragged" (steps: Steps, falls: Bool) {
  // Some steps are tiny beside their neighbors, which makes the curve nearly level there.
  var text = "bar,volts\n0,0\n", value = 0.0, volts = 0.0
  for (rise, run) in [(u8(1), u8(99))][..] + steps {
    value += F64(1 + Int(rise)).powi(3) / if falls { -1e4 } else { 1e4 }
    volts += F64(1 + Int(run)) / 400.0
    text += "{value},{volts}\n"
  }

  expect combine(bench.parse(text), :direct, millivolts, 0) succeeds
}
