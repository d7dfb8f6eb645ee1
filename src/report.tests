import random
import ./bench
import ./car
import ./car_files { CarFile, ChannelFile }
import ./fitting { Fit }

// A count is a volt, so the curves can be worked out by hand.
const blue = CarFile {
  adc_bits: 4,
  reference_volts: 16.0,
  table_entries: 6,
  channels: [
    ChannelFile { name: "oil, main", sensor: "straight", decimals: 1, accuracy: 0.05 },
    ChannelFile { name: "air", sensor: "bent", decimals: 0, accuracy: 0.5 },
    ChannelFile { name: "fuel", sensor: "thirds", decimals: 0, accuracy: 0.1 },
  ],
}

fn sample_plan() -> Plan {
  Plan(car.parse(blue.json()), [
    bench.parse("bar,volts\n-1.5,0\n1.5,3"),
    bench.parse("degC,volts\n20,4\n4,5\n0,6"),
    bench.parse("bar,volts\n0,2\n1,5"),
  ])
}

test "the tables" {
  expect tables(sample_plan()) == """
    channel,unit,decimals,count,value
    "oil, main",bar,1,1,-5
    "oil, main",bar,1,3,15
    air,degC,0,4,17
    air,degC,0,6,-3
    fuel,bar,0,2,0
    fuel,bar,0,5,1

    """
}

test "the fault thresholds" {
  expect faults(sample_plan()) == """
    channel,fault_below,fault_above
    "oil, main",1,3
    air,4,6
    fuel,2,5

    """
}

test "the error sheet names each miss with its cause, and each range that was cut" {
  expect error_sheet("blue", sample_plan()) == """
    blue: 1 of 3 channels within accuracy, 6 of 6 entries used
      MISS air: off by up to 3.000000 degC, where 0.5 is allowed; needs 3 entries, and has 2
      MISS fuel: off by up to 0.666667 bar, where 0.1 is allowed; no table can meet that with decimals set to 0
      GAP air: nothing measured from 4 to 20 degC

    channel    sensor    fit   range        unit  counts  entries  accuracy  worst error  at count   scatter  at line  result
    oil, main  straight  none  -0.5 to 1.5  bar   1 to 3        2      0.05     0.000000         1  0.000000        -  ok
    air        bent      none  0 to 20      degC  4 to 6        2       0.5     3.000000         4  0.000000        -  MISS
    fuel       thirds    none  0 to 1       bar   2 to 5        2       0.1     0.666667         4  0.000000        -  MISS

    Note: oil, main was measured to an end of the logger's input or beyond, so its range is cut to -0.5 to 1.5 bar.

    """
}

test "every range that was cut has a note, with its ends rounded to the channel's decimals" {
  sensor = bench.parse("bar,volts\n-2.66,0\n13.34,16")
  sheet = error_sheet("blue", Plan(car.parse(blue.json()), [sensor, sensor, sensor]))
  cut = "was measured to an end of the logger's input or beyond, so its range is cut to"
  expect sheet.lines().last_items(3) == [
    "Note: oil, main {cut} -1.7 to 11.3 bar.",
    "Note: air {cut} -2 to 11 bar.",
    "Note: fuel {cut} -2 to 11 bar.",
  ]
}

test "a channel with a range has no note, since none of its range was cut" {
  sensor = bench.parse("bar,volts\n0,0\n16,16")
  var file = blue
  file.channels[1].range = each("[3, 9]", "[1, 14]")
  described = car.parse(file.json())
  sheet = error_sheet("blue", Plan(described, [sensor, sensor, sensor]))
  expect sheet.contains("Note: fuel ") and not sheet.contains("Note: air ")
}

test "a gap's ends are rounded as ranges are, and may be beyond what the logger holds" {
  sensor = bench.parse("bar,volts\n-1.25,1\n-0.25,2\n900000.75,900003")
  text = summary("blue", Plan(car.parse(blue.json()), [sensor, sensor, sensor]))
  expect text.lines().last_items(3) == [
    "  GAP oil, main: nothing measured from -0.2 to 900000.8 bar",
    "  GAP air: nothing measured from 0 to 900001 bar",
    "  GAP fuel: nothing measured from 0 to 900001 bar",
  ]
}

test "a miss with scatter names its line, and says whether any table could help" {
  // The curve is 2 bar a volt from 0.25, and the repeats are 0.1 bar from it.
  sensor = bench.parse("bar,volts\n0.25,1\n4.25,2.95\n4.25,3.05\n8.25,5")
  text = summary("blue", Plan(car.parse(blue.json()), [sensor, sensor, sensor]))
  scatter = "bar, plus scatter of 0.100000 at line 3"
  expect text.lines() == [
    "blue: 1 of 3 channels within accuracy, 6 of 6 entries used",
    "  MISS oil, main: off by up to 0.050000 {scatter}, where 0.05 is allowed; the scatter alone is more than that",
    "  MISS fuel: off by up to 0.250000 {scatter}, where 0.1 is allowed; no table can meet that with decimals set to 0",
  ]
}

// Each is a level, and how far its signal strays. A level's rows never reach the next one's.
type Strays = List<(u8, i8)> where it.size <= 20

test "the order of a bench's rows changes no table, threshold or scatter" (
  strays: Strays,
  fit: Fit?,
  seed: u32,
) {
  var rows: List<Text> = ["0,1.1", "3,4.1", "7,8.1", "12,13.1"], rng = random.new(seed)
  for (level, stray) in strays {
    rows.push("{level % 13},{F64(level % 13) + 1.1 + F64(stray) / 1000.0}")
  }

  var described = car.parse(blue.json())
  for edit channel in described.channels { channel.fit = fit }

  [before, after] = List.filled_by(2, _ => {
    rng.shuffle(edit rows)
    sensor = bench.parse("bar,volts\n{rows.join("\n")}", fit)
    Plan(described, [sensor, sensor, sensor])
  }) else panic("there are two plans")

  expect tables(after) == tables(before) and faults(after) == faults(before)
  expect after.channels[0].scatter.difference == before.channels[0].scatter.difference
}
