import ./car { fuel, oil, sample, with_range }
import ./car_files { CarFile, ChannelFile }
import ./fitting { Fit }
import ./millionths { Amount }
import ./sharing { Accuracy }

// A count is a millivolt.
const one_channel = CarFile {
  adc_bits: 10,
  reference_volts: 1.024,
  table_entries: 6,
  channels: [ChannelFile { name: "oil", decimals: 2, accuracy: 1.0 }],
}

fn plan_of(file: CarFile) -> Plan {
  sensor = bench.parse("bar,volts\n0,0.5\n10,4.5")
  Plan(car.parse(file.json()), [sensor, sensor])
}

test "a plan has each channel in order, and names the one that misses" {
  plan = plan_of(sample)
  expect plan.channels.map(each => "{each.channel.name} {each.unit}") == ["oil bar", "fuel bar"]
  expect plan.misses().map(each => "{each.channel.name}") == ["fuel"]
  expect plan.entries_used <= 6
}

test "a range can't be beyond what the bench and the logger cover" {
  // The bench is from 0 to 10 bar, and its outermost counts fall a little inside that.
  within = each("[0.019531, 9.980469]", "[0.01953, 5]", "[5, 9.98047]", "[0, 10]")
  expect plan_of(with_range(within)) succeeds
  beyond = each("[-0.000001, 5]", "[5, 10.000001]", "[20, 30]")
  expect plan_of(with_range(beyond)) fails Problem.bad_range(
    "oil",
    :not_reached(0.019531, 9.980469),
  )
}

test "with a fit, an end may be as far out as the rows' values, or the counts', but no farther" {
  // The line runs from 1 bar to 11, though the rows' values run from 0 to 10.
  sensor = bench.parse("bar,volts\n0,1.25\n8,2.5\n10,3.75", :line)
  (range, is_taken) = each(("[0, 11]", true), ("[-0.000001, 5]", false), ("[5, 11.000001]", false))
  var described = car.parse(with_range(range).json())
  for edit channel in described.channels { channel.fit = :line }
  if is_taken {
    table = Plan(described, [sensor, sensor]).channels[0].share.calibration.table
    expect (table.fault_below(), table.fault_above()) == (64, 192)
  } else {
    expect Plan(described, [sensor, sensor]) fails Problem.bad_range("oil", :not_reached(1, 11))
  }
}

test "a channel that's refused without a range is refused with one" {
  (rows, fit, problem) = each<(Text, Fit?, curve.Problem)>(
    ("volts\n0,1\n1,2\n2,3\n4000,4", none, :value_too_large),
    ("volts\n1,1\n0,2\n1,3\n4,4", :quadratic, :fit_turns_back),
    ("ohms\n0,1\n9,2", none, :wrong_circuit),
  )
  var described = car.parse(each(sample, with_range("[1.2, 1.5]")).json())
  described.channels[0].fit = fit
  sensors = [bench.parse("bar,{rows}", fit), bench.parse("bar,volts\n0,1\n9,2")]
  expect Plan(described, sensors) fails Problem.bad_curve("oil", found) and found == problem
}

test "a car that can't be planned is refused" {
  expect plan_of(CarFile { ..sample, table_entries: 3 }) fails Problem.too_few_entries(4)
  expect plan_of(CarFile { ..sample, table_entries: 4 }) succeeds
  too_fine = CarFile { ..sample, channels: [oil, ChannelFile { ..fuel, decimals: 4 }] }
  expect plan_of(too_fine) fails Problem.bad_curve("fuel", :value_too_large)
}

// Each is a whole number of bar, and how far its signal strays.
type Strays = List<(u8, i8)> where it.size <= 12

test "a channel that's ok reads every row in its range to within its accuracy" (
  strays: Strays,
  fit: Fit?,
  leeway: u8,
) {
  rows = ([(u8(0), i8(0)), (u8(2), i8(0)), (u8(5), i8(0)), (u8(8), i8(0))][..] + strays).map(
    each => {
      bar = Int(each.0) % 9
      (bar, 100 + 60 * bar + 5 * bar * bar + Int(each.1) / 16)
    }
  )

  text = rows.map(((bar, count)) => "{bar},0.{count.zero_pad(3)}\n").join("")
  var described = car.parse(one_channel.json())
  described.channels[0].fit = fit
  described.channels[0].accuracy = Accuracy(Amount.units(2_000 * (1 + Int(leeway))))
  plan = Plan(described, [bench.parse("bar,volts\n{text}", fit)])
  if not plan.misses().is_empty() { return }

  for (bar, count) in rows {
    shown = plan.channels[0].share.calibration.table.reading(Count(count)) else {
      expect fit is none and (bar == 0 or bar == 8)
      continue
    }

    expect (shown * 10_000 - bar * 1_000_000).abs() <= described.channels[0].accuracy.units
  }
}

test "a range gives the counts that it needs, so long as the bench and the logger cover it" (
  ends: (u8, u8),
  wish: (u8, u8),
  falls: Bool,
  has_fit: Bool,
) {
  // The bench is in quarters of a count, and may pass either end of a converter with counts 0 to 7.
  // Each quarter is a bar.
  start = Int(ends.0) % 16 - 4
  end = start + 12 + Int(ends.1) % 16
  (sign, fit) = (if falls { -1 } else { 1 }, if has_fit { Fit.line } else { none })
  rows = [start, end][..].map(quarters => "{sign * quarters},{F64(quarters) / 4.0}\n")
  sensor = bench.parse("bar,volts\n{rows.join("")}", fit)

  var described = car.parse(one_channel.json())
  described.logger = Logger { adc_bits: 3, reference_volts: 8.0, table_entries: 6 }
  described.channels[0].fit = fit
  whole = Plan(described, [sensor]).channels[0].share.calibration.curve

  from = start - 1 + Int(wish.0) % (end - start + 2)
  to = from + 1 + Int(wish.1) % (end + 1 - from)
  (low, high) = (min(sign * from, sign * to), max(sign * from, sign * to))
  described.channels[0].range = Range {
    low: Amount.units(low * 1_000_000),
    high: Amount.units(high * 1_000_000),
  }

  is_cut = (start <= 0 and from < 4) or (end >= 28 and to > 24)
  first = max(from.floor_div(4), Int(whole.first))
  last = min(to.ceil_div(4), Int(whole.last()))
  if from < start or to > end or is_cut or last <= first {
    expect Plan(described, [sensor]) fails _
  } else {
    table = Plan(described, [sensor]).channels[0].share.calibration.table
    expect (Int(table.fault_below()), Int(table.fault_above())) == (first, last)
  }
}
