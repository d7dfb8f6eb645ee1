const sample = `
  {
    "logger": {"adc_bits": 8, "reference_volts": 5, "table_entries": 6},
    "channels": [
      {"name": "oil", "sensor": "p", "circuit": {"type": "direct"},
        "decimals": 1, "accuracy": 0.2},
      {"name": "fuel", "sensor": "p", "circuit": {"type": "direct"},
        "decimals": 2, "accuracy": 0.001}
    ]
  }
  `

fn plan_of(text: Str) -> Plan {
  sensor = bench.parse("bar,volts\n0,0.5\n10,4.5")
  parse(text).plan([sensor, sensor])
}

test "a plan has each channel in order, and names the one that misses" {
  plan = plan_of(sample)
  expect plan.channels.map(each => "{each.channel.name} {each.unit}") == ["oil bar", "fuel bar"]
  expect plan.misses().map(each => "{each.channel.name}") == ["fuel"]
  expect plan.entries_used() <= 6
}

test "a field that's wrong is named" {
  (good, bad, path) = each(
    (`"adc_bits": 8`, `"adc_bits": 17`, "logger.adc_bits"),
    (`"reference_volts": 5`, `"reference_volts": 1e999`, "logger.reference_volts"),
    (`"decimals": 1`, `"decimals": 5`, "channels[0].decimals"),
    (`"accuracy": 0.2`, `"accuracy": 0`, "channels[0].accuracy"),
    (`"accuracy": 0.2`, `"accuracy": 0.0000015`, "channels[0].accuracy"),
    (`"name": "fuel"`, `"name": "fu\nel"`, "channels[1].name"),
    (`"name": "fuel"`, `"name": " "`, "channels[1].name"),
    (`"decimals": 1`, `"decimals": 1, "fit": "quartic"`, "channels[0].fit"),
    (`"decimals": 1`, `"decimals": 1, "fit": "Line"`, "channels[0].fit"),
    (`"decimals": 1`, `"decimals": 1, "fit": "none"`, "channels[0].fit"),
    (`"decimals": 1`, `"decimals": 1, "fit": null`, "channels[0].fit"),
    (`"decimals": 1`, `"decimals": 1, "fit": 1`, "channels[0].fit"),
    (`"decimals": 1`, `"decimals": 1, "fit": {"line": []}`, "channels[0].fit"),
  )
  _ = parse(sample.replace(good, bad)) catch json.Error(e) {
    expect e.path == path
    return
  }

  panic("{bad} was accepted")
}

test "a misspelled field is refused, even where the right one has a default" {
  wired = sample.replace(`"direct"`, `"amplifier", "gain": 1, "offset_volts": 0.1`)
  expect parse(wired) succeeds
  expect parse(wired.replace("offset_volts", "offset")) fails json.Error { .. }
}

test "a name may not be repeated, however far apart its channels are" {
  third =
    `{"name": "oil", "sensor": "p", "circuit": {"type": "direct"}, "decimals": 0, "accuracy": 1}`
  expect parse(sample.replace("0.001}", "0.001}, {third}")) fails Problem.repeated_name("oil")
}

test "a car that can't be planned is refused" {
  expect plan_of(sample.replace("fuel", "oil")) fails Problem.repeated_name("oil")
  expect plan_of(sample.replace(": 6}", ": 3}")) fails Problem.too_few_entries(4)
  expect plan_of(sample.replace(": 6}", ": 4}")) succeeds
  expect plan_of(sample.replace(`"decimals": 2`, `"decimals": 4`)) fails Problem.in_channel(
    "fuel",
    :value_too_large,
  )
  expect parse(
    `{"logger": {"adc_bits": 8, "reference_volts": 5, "table_entries": 6}, "channels": []}`
  ) fails Problem.no_channels
}
