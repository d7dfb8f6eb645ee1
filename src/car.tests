const sample = `
  {
    "logger": {"adc_bits": 8, "reference_volts": 5, "table_entries": 6},
    "channels": [
      {"name": "oil", "sensor": "p", "circuit": {"type": "direct"},
        "decimals": 1, "accuracy": 0.2},
      {"name": "fuel", "sensor": "p", "circuit": {"type": "direct"},
        "decimals": 2, "accuracy": 0.001}
    ]
  }
  `

fn plan_of(text: Str) -> Plan {
  sensor = bench.parse("bar,volts\n0,0.5\n10,4.5")
  parse(text).plan([sensor, sensor])
}

test "a plan has each channel in order, and names the one that misses" {
  plan = plan_of(sample)
  expect plan.channels.map(each => "{each.channel.name} {each.unit}") == ["oil bar", "fuel bar"]
  expect plan.misses().map(each => "{each.channel.name}") == ["fuel"]
  expect plan.entries_used() <= 6
}

test "a field that's wrong is named" {
  (good, bad, path) = each(
    (`"adc_bits": 8`, `"adc_bits": 17`, "logger.adc_bits"),
    (`"reference_volts": 5`, `"reference_volts": 1e999`, "logger.reference_volts"),
    (`"decimals": 1`, `"decimals": 5`, "channels[0].decimals"),
    (`"accuracy": 0.2`, `"accuracy": 0`, "channels[0].accuracy"),
    (`"accuracy": 0.2`, `"accuracy": 0.0000015`, "channels[0].accuracy"),
    (`"name": "fuel"`, `"name": "fu\nel"`, "channels[1].name"),
    (`"name": "fuel"`, `"name": " "`, "channels[1].name"),
    (`"decimals": 1`, `"decimals": 1, "fit": "quartic"`, "channels[0].fit"),
    (`"decimals": 1`, `"decimals": 1, "fit": "Line"`, "channels[0].fit"),
    (`"decimals": 1`, `"decimals": 1, "fit": "none"`, "channels[0].fit"),
    (`"decimals": 1`, `"decimals": 1, "fit": null`, "channels[0].fit"),
    (`"decimals": 1`, `"decimals": 1, "fit": 1`, "channels[0].fit"),
    (`"decimals": 1`, `"decimals": 1, "fit": {"line": []}`, "channels[0].fit"),
  )
  _ = parse(sample.replace(good, bad)) catch json.Error(e) {
    expect e.path == path
    return
  }

  panic("{bad} was accepted")
}

test "a misspelled field is refused, even where the right one has a default" {
  wired = sample.replace(`"direct"`, `"amplifier", "gain": 1, "offset_volts": 0.1`)
  expect parse(wired) succeeds
  expect parse(wired.replace("offset_volts", "offset")) fails json.Error { .. }
}

test "a name may not be repeated, however far apart its channels are" {
  third =
    `{"name": "oil", "sensor": "p", "circuit": {"type": "direct"}, "decimals": 0, "accuracy": 1}`
  expect parse(sample.replace("0.001}", "0.001}, {third}")) fails Problem.repeated_name("oil")
}

test "a car that can't be planned is refused" {
  expect plan_of(sample.replace("fuel", "oil")) fails Problem.repeated_name("oil")
  expect plan_of(sample.replace(": 6}", ": 3}")) fails Problem.too_few_entries(4)
  expect plan_of(sample.replace(": 6}", ": 4}")) succeeds
  expect plan_of(sample.replace(`"decimals": 2`, `"decimals": 4`)) fails Problem.in_channel(
    "fuel",
    :value_too_large,
  )
  expect parse(
    `{"logger": {"adc_bits": 8, "reference_volts": 5, "table_entries": 6}, "channels": []}`
  ) fails Problem.no_channels
}

// A count is a millivolt.
const one_channel = `
  {
    "logger": {"adc_bits": 10, "reference_volts": 1.024, "table_entries": 6},
    "channels": [
      {"name": "oil", "sensor": "p", "circuit": {"type": "direct"}, "decimals": 2, "accuracy": 1}
    ]
  }
  `

// Each is a whole number of bar, and how far its signal strays.
type Strays = List<(u8, i8)> where it.size <= 12

test "a channel that's ok reads every row in its range to within its accuracy" (
  strays: Strays,
  fit: Fit?,
  leeway: u8,
) {
  rows = ([(u8(0), i8(0)), (u8(2), i8(0)), (u8(5), i8(0)), (u8(8), i8(0))][..] + strays).map(
    each => {
      bar = Int(each.0) % 9
      (bar, 100 + 60 * bar + 5 * bar * bar + Int(each.1) / 16)
    }
  )

  text = rows.map(((bar, count)) => "{bar},0.{count.zero_pad(3)}\n").join("")
  var car = parse(one_channel)
  car.channels[0].fit = fit
  car.channels[0].accuracy = Accuracy(curve.Amount.units(2_000 * (1 + Int(leeway))))
  plan = car.plan([bench.parse("bar,volts\n{text}", fit)])
  if not plan.misses().is_empty() { return }

  for (bar, count) in rows {
    shown = plan.channels[0].share.calibration.table.reading(Count(count)) else {
      expect fit is none and (bar == 0 or bar == 8)
      continue
    }

    expect (shown * 10_000 - bar * 1_000_000).abs() <= car.channels[0].accuracy.units
  }
}
