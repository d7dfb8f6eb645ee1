// These tests run the real main on a simulated machine.
import sim
import server/scenarios {
  CommandResult, check_concurrent, read_file, remove_file, run_command, write_file,
}
import ./car_files { CarFile, ChannelFile, twelve_bit_car }

// A count is a volt.
const blue_oil = ChannelFile { name: "oil", decimals: 0, accuracy: 0.5 }
const blue = CarFile { adc_bits: 4, reference_volts: 16.0, table_entries: 3, channels: [blue_oil] }

// Two teams that have the same car, with different measurements.
fn with_teams(scene: fn()) {
  files = [
    ("team/cars/blue.json", blue.json()),
    ("team/sensors/p.csv", "bar,volts\n0,4\n4,5\n20,6\n"),
    ("other/cars/blue.json", blue.json()),
    ("other/sensors/p.csv", "bar,volts\n0,1\n8,9\n"),
  ]
  scenarios.run(main, autostart: false, files: files.map(x => (x.0, x.1.bytes)), scene)
}

fn blue_files(out: Str) -> List<Text?> {
  ["tables.csv", "faults.csv", "errors.txt"][..].map(kind => read_file("{out}/blue.{kind}"))
}

fn write_sensor(name: Str, text: Str) { write_file("team/sensors/{name}.csv", text) }
fn write_car(name: Str, file: CarFile) { write_file("team/cars/{name}.json", file.json()) }

fn expect_refusal(arguments: Str, message: Str) {
  expect run_command(arguments) == CommandResult { exit_code: 2, stderr: "caltables: {message}\n" }
  expect blue_files("out") == [none, none, none]
}

const pull_up = `{"type": "pull_up", "ohms": 1000, "supply_volts": 5}`

const oil_gap = "  GAP oil: nothing measured from 4 to 20 bar\n"
const blue_summary = "blue: 1 of 1 channels within accuracy, 3 of 3 entries used\n{oil_gap}"

test "a car gets its three files, and other files in cars are passed over" with scenarios {
  with_teams(() => {
    write_file("team/cars/._blue.json", "junk")
    write_file("team/cars/.red.JSON", "junk")
    write_file("team/cars/red.JSON.bak", "junk")
    write_file("team/cars/notes.txt", "junk")
    expect run_command("team out") == CommandResult { stdout: blue_summary }

    [tables, faults, sheet] = blue_files("out") else panic("there are three files")
    expect tables
      == "channel,unit,decimals,count,value\noil,bar,0,4,0\noil,bar,0,5,4\noil,bar,0,6,20\n"
    expect faults == "channel,fault_below,fault_above\noil,4,6\n"
    expect sheet is some(text) and text.starts_with(blue_summary)
  })
}

test "a miss in any car is named, exits with 1, and still gets its files" with scenarios {
  with_teams(() => {
    write_car("amber", CarFile { ..blue, table_entries: 2 })
    stdout = "amber: 0 of 1 channels within accuracy, 2 of 2 entries used\n"
      + "  MISS oil: off by up to 3.000000 bar, where 0.5 is allowed; needs 3 entries, and has 2\n"
      + oil_gap
      + blue_summary
    expect run_command("team out") == CommandResult { exit_code: 1, stdout }
    expect read_file("out/amber.tables.csv") is not none
  })
}

test "a car whose name has a dot doesn't overwrite another's files" with scenarios {
  with_teams(() => {
    expect run_command("team alone").exit_code == 0
    write_car("blue.wet", CarFile { ..blue, channels: [ChannelFile { ..blue_oil, name: "fuel" }] })
    expect run_command("team out").exit_code == 0
    expect blue_files("out") == blue_files("alone")
    expect read_file("out/blue.wet.faults.csv") == "channel,fault_below,fault_above\nfuel,4,6\n"
  })
}

test "a wide gap is named on the terminal and on the sheet, and isn't a miss" with scenarios {
  exhaust = ChannelFile {
    name: "exhaust",
    sensor: "pt",
    circuit: pull_up,
    decimals: 0,
    accuracy: 5.0,
  }

  with_teams(() => {
    write_sensor("pt", "degC,ohms\n0,200.0\n25,219.1\n1000,848.7\n")
    write_car("blue", twelve_bit_car(table_entries: 16, [exhaust]))
    stdout = "blue: 1 of 1 channels within accuracy, 16 of 16 entries used\n"
      + "  GAP exhaust: nothing measured from 25 to 1000 degC\n"
    expect run_command("team out") == CommandResult { stdout }
    expect read_file("out/blue.errors.txt") is some(sheet) and sheet.starts_with("{stdout}\n")
  })
}

test "a bench of two values, or with a gap of exactly 55%, isn't named" with scenarios {
  with_teams(() => {
    write_sensor("ends", "bar,volts\n0,1\n10,6\n0,1\n")
    write_sensor("edge", "bar,volts\n0,1\n5.5,3.75\n10,6\n")
    write_sensor("over", "bar,volts\n0,1\n5.6,3.8\n10,6\n")
    write_car("blue", CarFile {
      table_entries: 6,
      channels: [
        ChannelFile { name: "fuel", sensor: "ends", decimals: 1, accuracy: 0.1 },
        ChannelFile { name: "oil", sensor: "edge", decimals: 1, accuracy: 0.1 },
        ChannelFile { name: "water", sensor: "over", decimals: 1, accuracy: 0.1 },
      ],
    })

    stdout = "blue: 3 of 3 channels within accuracy, 6 of 6 entries used\n"
      + "  GAP water: nothing measured from 0.0 to 5.6 bar\n"
    expect run_command("team out") == CommandResult { stdout }
  })
}

test "a car's gaps follow its misses, in the order of its channels" with scenarios {
  with_teams(() => {
    write_sensor("falls", "bar,volts\n8,1\n6,2\n-2,6\n")
    write_sensor("t", "degC,volts\n0.4,1\n2.4,2\n4.4,3\n6.4,4\n8.4,5\n10.4,6\n")
    write_car("red", CarFile {
      table_entries: 2,
      channels: [ChannelFile { name: "air", sensor: "t", decimals: 1, accuracy: 0.1 }],
    })

    write_car("blue", CarFile {
      table_entries: 6,
      channels: [
        ChannelFile { name: "oil", sensor: "falls", decimals: 2, accuracy: 0.1 },
        ChannelFile { name: "air", sensor: "t", decimals: 0, accuracy: 0.1 },
        ChannelFile { name: "fuel", sensor: "falls", decimals: 0, accuracy: 1.0 },
      ],
    })

    stdout = """
      blue: 2 of 3 channels within accuracy, 6 of 6 entries used
        MISS air: off by up to 0.400000 degC, where 0.1 is allowed; no table can meet that with decimals set to 0
        GAP oil: nothing measured from -2.00 to 6.00 bar
        GAP fuel: nothing measured from -2 to 6 bar
      red: 1 of 1 channels within accuracy, 2 of 2 entries used

      """
    expect run_command("team out") == CommandResult { exit_code: 1, stdout }
  })
}

// No table can show air's 0.4 degC any closer than 0, and oil needs an entry at each of six counts.
fn write_rivals(table_entries: Int, air_accuracy: F64) {
  write_sensor("p", "bar,volts\n0,1\n1,2\n3,3\n6,4\n10,5\n15,6\n")
  write_sensor("t", "degC,volts\n0.4,1\n2,2\n5,3\n9,4\n14,5\n20,6\n")
  write_car("blue", CarFile {
    table_entries,
    channels: [
      ChannelFile { name: "air", sensor: "t", decimals: 0, accuracy: air_accuracy },
      ChannelFile { name: "oil", decimals: 2, accuracy: 0.01 },
    ],
  })
}

test "an impossible accuracy doesn't starve another channel, and is shown as asked" with scenarios {
  asked = each(0.001, 0.3)
  with_teams(() => {
    write_rivals(table_entries: 6, air_accuracy: asked)
    stdout = """
      blue: 0 of 2 channels within accuracy, 6 of 6 entries used
        MISS air: off by up to 2.000000 degC, where {asked} is allowed; no table can meet that with decimals set to 0
        MISS oil: off by up to 0.250000 bar, where 0.01 is allowed; needs 6 entries, and has 4

      """
    expect run_command("team out") == CommandResult { exit_code: 1, stdout }
  })
}

test "changing one impossible accuracy to another leaves the car's tables alone" with scenarios {
  table_entries = each(4..=12)
  with_teams(() => {
    for (out, air_accuracy) in [("before", 0.000_001), ("after", 0.399_999)] {
      write_rivals(table_entries, air_accuracy)
      expect run_command("team {out}").exit_code == 1
    }

    expect read_file("after/blue.tables.csv") == read_file("before/blue.tables.csv")
  })
}

test "an impossible accuracy is still a miss when its error is under half a step" with scenarios {
  with_teams(() => {
    write_rivals(table_entries: 10, air_accuracy: 0.001)
    stdout = """
      blue: 1 of 2 channels within accuracy, 10 of 10 entries used
        MISS air: off by up to 0.400000 degC, where 0.001 is allowed; no table can meet that with decimals set to 0

      """
    expect run_command("team out") == CommandResult { exit_code: 1, stdout }
  })
}

test "scatter counts beyond the converter's reach, and beyond the curve's end" with scenarios {
  with_teams(() => {
    write_sensor("p", "bar,volts\n0,1\n4,2.9\n4,3.1\n8,5\n10,5.6\n10,5.6\n10,6.8\n")
    write_sensor("q", "bar,volts\n0,1\n4,3\n8,5\n16,8.75\n16,9.25\n20,11\n")
    write_car("blue", CarFile {
      table_entries: 4,
      channels: [
        ChannelFile { name: "oil", decimals: 1, accuracy: 0.5 },
        ChannelFile { name: "fuel", sensor: "q", decimals: 1, accuracy: 0.4 },
      ],
    })

    stdout = """
      blue: 0 of 2 channels within accuracy, 4 of 4 entries used
        MISS oil: off by up to 0.000000 bar, plus scatter of 1.600000 at line 8, where 0.5 is allowed; the scatter alone is more than that
        MISS fuel: off by up to 0.000000 bar, plus scatter of 0.500000 at line 5, where 0.4 is allowed; the scatter alone is more than that

      """
    expect run_command("team out") == CommandResult { exit_code: 1, stdout }
  })
}

test "a stray repeat at a bench's end is a miss, on whichever side it strays" with scenarios {
  stray = each(0.3, 0.7)
  with_teams(() => {
    rows = "0,0.5\n".repeat(4) + "0,{stray}\n2.5,1.5\n5,2.5\n7.5,3.5\n10,4.5\n"
    write_sensor("p", "bar,volts\n{rows}")
    write_car("blue", twelve_bit_car(table_entries: 16, [
      ChannelFile { name: "oil", decimals: 2, accuracy: 0.11 },
    ]))
    run = run_command("team out")
    scatter = if stray == 0.3 { "0.378012" } else { "0.423509" }
    expect run.exit_code == 1 and run.stdout.contains("plus scatter of {scatter} at line 6,")
  })
}

test "a repeat beyond an end counts as far inside it, or at the other end" with scenarios {
  with_teams(() => {
    write_sensor("p", "bar,volts\n10,1.125\n10,1.125\n10,1.125\n10,0.625\n30,3\n40,4\n60,6\n")
    write_sensor("q", "bar,volts\n10,2\n20,2.25\n20,5.25\n20,2.25\n20,2.25\n")
    write_sensor("r", "bar,volts\n10,0.75\n10,1.25\n30,3\n40,4\n60,6\n")
    write_car("blue", CarFile {
      table_entries: 6,
      channels: [
        ChannelFile { name: "oil", decimals: 0, accuracy: 2.0 },
        ChannelFile { name: "fuel", sensor: "q", decimals: 0, accuracy: 8.0 },
        ChannelFile { name: "water", sensor: "r", decimals: 0, accuracy: 2.0 },
      ],
    })

    stdout = """
      blue: 0 of 3 channels within accuracy, 6 of 6 entries used
        MISS oil: off by up to 0.000000 bar, plus scatter of 3.750000 at line 5, where 2 is allowed; the scatter alone is more than that
        MISS fuel: off by up to 0.000000 bar, plus scatter of 10.000000 at line 4, where 8 is allowed; the scatter alone is more than that
        MISS water: off by up to 0.000000 bar, plus scatter of 2.500000 at line 2, where 2 is allowed; the scatter alone is more than that

      """
    expect run_command("team out") == CommandResult { exit_code: 1, stdout }
  })
}

const noisy_sweep = """
  bar,volts
  0.003,0.4982
  2.497,1.5011
  5.004,2.4978
  7.502,3.5016
  9.996,4.5021
  10.003,4.4987
  7.495,3.5023
  4.998,2.5024
  2.505,1.4984
  -0.004,0.5013
  """

test "a noisy sweep is taken with a fit, and the sheet shows the fit and the scatter"
    with scenarios {
  with_teams(() => {
    write_sensor("p", noisy_sweep)
    fitted = ChannelFile { name: "oil", decimals: 3, accuracy: 0.02, fit: "line" }
    write_car("blue", twelve_bit_car(table_entries: 2, [fitted]))
    stdout = "blue: 1 of 1 channels within accuracy, 2 of 2 entries used\n"
    expect run_command("team out") == CommandResult { stdout }
    expect read_file("out/blue.errors.txt") == stdout + """

      channel  sensor  fit   range             unit  counts       entries  accuracy  worst error  at count   scatter  at line  result
      oil      p       line  -0.001 to 10.002  bar   409 to 3688        2      0.02     0.000643       409  0.010572        4  ok

      """
  })
}

test "a fit counts each repeat, and a scatter that equals the accuracy meets it" with scenarios {
  with_teams(() => {
    write_sensor("p", "bar,volts\n0,1\n4.3,3\n3.9,3\n3.9,3\n3.9,3\n8,5\n6.3,4\n5.7,4\n10,6\n")
    write_car("blue", CarFile {
      table_entries: 4,
      channels: [
        ChannelFile { name: "oil", decimals: 1, accuracy: 0.3, fit: "line" },
        ChannelFile { name: "fuel", decimals: 1, accuracy: 0.299_999, fit: "line" },
      ],
    })

    stdout = """
      blue: 1 of 2 channels within accuracy, 4 of 4 entries used
        MISS fuel: off by up to 0.000000 bar, plus scatter of 0.300000 at line 3, where 0.299999 is allowed; the scatter alone is more than that

      """
    expect run_command("team out") == CommandResult { exit_code: 1, stdout }
  })
}

test "the entries that a channel needs go by what the scatter leaves" with scenarios {
  with_teams(() => {
    write_sensor("p", "bar,volts\n0,1\n1,2\n3.1,3\n2.9,3\n6,4\n10,5\n15,6\n")
    for (name, table_entries, accuracy) in [("blue", 4, 0.3), ("green", 4, 0.35), ("red", 6, 0.1)] {
      write_car(name, CarFile {
        table_entries,
        channels: [ChannelFile { name: "oil", decimals: 2, accuracy, fit: "quadratic" }],
      })
    }

    stdout = """
      blue: 0 of 1 channels within accuracy, 4 of 4 entries used
        MISS oil: off by up to 0.250000 bar, plus scatter of 0.100000 at line 4, where 0.3 is allowed; needs 6 entries, and has 4
      green: 1 of 1 channels within accuracy, 4 of 4 entries used
      red: 1 of 1 channels within accuracy, 6 of 6 entries used

      """
    expect run_command("team out") == CommandResult { exit_code: 1, stdout }
  })
}

test "a thermistor is fitted on its axes, and each channel has its own fit" with scenarios {
  water = ChannelFile {
    name: "coolant",
    sensor: "n",
    circuit: pull_up,
    decimals: 1,
    accuracy: 0.5,
    fit: "line",
  }

  air = ChannelFile { ..water, name: "air", decimals: 0, accuracy: 0.3, fit: "quadratic" }
  amplifier = `{"type": "amplifier", "gain": 1, "offset_volts": -1000}`
  brake = ChannelFile {
    name: "brake",
    circuit: amplifier,
    decimals: 0,
    accuracy: 0.2,
    fit: "cubic",
  }

  with_teams(() => {
    write_sensor("n", "degC,ntc_ohms\n0,5896\n20,2500\n40,1175\n60,596\n80,323\n100,187\n")
    write_sensor(
      "p",
      "bar,volts\n1,1001\n8,1002\n27.25,1003\n26.75,1003\n64,1004\n125,1005\n216,1006\n",
    )
    write_car("blue", CarFile {
      adc_bits: 2,
      reference_volts: 5.0,
      table_entries: 4,
      channels: [water, air],
    })

    write_car("red", CarFile {
      adc_bits: 2,
      reference_volts: 4.0,
      table_entries: 2,
      channels: [brake],
    })

    stdout = """
      blue: 0 of 2 channels within accuracy, 4 of 4 entries used
        MISS coolant: off by up to 0.029527 degC, plus scatter of 0.590360 at line 7, where 0.5 is allowed; the scatter alone is more than that
        MISS air: off by up to 0.493884 degC, plus scatter of 0.093424 at line 6, where 0.3 is allowed; no table can meet that with decimals set to 0
      red: 0 of 1 channels within accuracy, 2 of 2 entries used
        MISS brake: off by up to 0.000000 bar, plus scatter of 0.250000 at line 4, where 0.2 is allowed; the scatter alone is more than that

      """
    expect run_command("team out") == CommandResult { exit_code: 1, stdout }
  })
}

const rising = "bar,volts\n0,1\n10,2\n30,3\n60,4\n100,5\n150,6\n"
const falling = "bar,volts\n100,1\n50,2\n10,3\n-20,4\n-40,5\n-50,6\n"

const oil = ChannelFile { name: "oil", decimals: 0, accuracy: 0.4 }

test "a table and its thresholds cover the range, rounded outward" with scenarios {
  (rows, range, first, last) = each(
    (rising, "[10, 60]", 2, 4),
    (rising, "[9, 61]", 1, 5),
    (rising, "[9.999999, 60.000001]", 1, 5),
    (rising, "[35, 40]", 3, 4),
    (falling, "[-30, 10]", 3, 5),
  )
  with_teams(() => {
    write_sensor("p", rows)
    write_car("blue", CarFile { table_entries: 10, channels: [ChannelFile { ..oil, range }] })
    stdout = "blue: 1 of 1 channels within accuracy, {last - first + 1} of 10 entries used\n"
    expect run_command("team out") == CommandResult { stdout }

    // Each count in the run needs an entry, with the value that was measured there.
    var tables = "channel,unit,decimals,count,value\n"
    for count in first..=last {
      tables += "oil,bar,0,{count},{rows.lines()[count].cut(',').0}\n"
    }

    expect read_file("out/blue.tables.csv") == tables
    expect read_file("out/blue.faults.csv")
      == "channel,fault_below,fault_above\noil,{first},{last}\n"
  })
}

test "the entries that a range saves go to a channel that needs them" with scenarios {
  with_teams(() => {
    write_sensor("p", rising)
    fuel = ChannelFile { name: "fuel", decimals: 0, accuracy: 0.4 }
    write_car("blue", CarFile {
      table_entries: 9,
      channels: [ChannelFile { ..oil, range: "[10, 60]" }, fuel],
    })

    stdout = "blue: 2 of 2 channels within accuracy, 9 of 9 entries used\n"
    expect run_command("team out") == CommandResult { stdout }
    expect read_file("out/blue.faults.csv")
      == "channel,fault_below,fault_above\noil,2,4\nfuel,1,6\n"
  })
}

test "a miss and the sheet go by the range's run of counts" with scenarios {
  range = each("[10, 60]", "[15, 55]")
  with_teams(() => {
    write_sensor("p", rising)
    write_car("blue", CarFile { table_entries: 2, channels: [ChannelFile { ..oil, range }] })
    stdout = """
      blue: 0 of 1 channels within accuracy, 2 of 2 entries used
        MISS oil: off by up to 3.000000 bar, where 0.4 is allowed; needs 3 entries, and has 2

      """
    expect run_command("team out") == CommandResult { exit_code: 1, stdout }
    expect read_file("out/blue.errors.txt") == stdout + """

      channel  sensor  fit   range     unit  counts  entries  accuracy  worst error  at count   scatter  at line  result
      oil      p       none  10 to 60  bar   2 to 4        2       0.4     3.000000         2  0.000000        -  MISS

      """
  })
}

test "scatter and a gap still count where they're outside the range" with scenarios {
  with_teams(() => {
    write_sensor("p", "bar,volts\n10,1\n20,2\n30,3\n40,4\n50,5\n59,6\n61,6\n")
    write_sensor("q", "bar,volts\n0,1\n10,2\n20,3\n30,4\n40,5\n200,6\n")
    write_car("blue", CarFile {
      table_entries: 4,
      channels: [
        ChannelFile { ..oil, fit: "line", range: "[20, 40]" },
        ChannelFile { ..oil, name: "fuel", sensor: "q", range: "[10, 30]" },
      ],
    })

    stdout = """
      blue: 1 of 2 channels within accuracy, 4 of 4 entries used
        MISS oil: off by up to 0.000000 bar, plus scatter of 1.000000 at line 7, where 0.4 is allowed; the scatter alone is more than that
        GAP fuel: nothing measured from 40 to 200 bar

      """
    expect run_command("team out") == CommandResult { exit_code: 1, stdout }
  })
}

// At 12 bits and 5 V, its counts only reach from 0.001221 to 9.998779 bar.
const gauge = "bar,volts\n0,0.5\n10,4.5\n"

const gauge_oil = ChannelFile { name: "oil", decimals: 2, accuracy: 0.05 }

test "a range may end where the bench does, though no count falls there" with scenarios {
  with_teams(() => {
    write_sensor("p", gauge)
    write_sensor("q", "bar,volts\n120,1.5\n100,2\n60,3\n30,4\n10,5\n0,5.5\n")
    write_car("blue", twelve_bit_car(table_entries: 4, [
      ChannelFile { ..gauge_oil, range: "[0, 8]" },
      ChannelFile { ..gauge_oil, name: "fuel", fit: "line", range: "[0, 10]" },
    ]))
    write_car("red", CarFile {
      table_entries: 10,
      channels: [ChannelFile { ..oil, sensor: "q", range: "[0, 120]" }],
    })

    stdout = """
      blue: 2 of 2 channels within accuracy, 4 of 4 entries used
      red: 1 of 1 channels within accuracy, 4 of 10 entries used

      """
    expect run_command("team out") == CommandResult { stdout }
    expect read_file("out/blue.faults.csv")
      == "channel,fault_below,fault_above\noil,410,3032\nfuel,410,3686\n"
    expect read_file("out/red.faults.csv") == "channel,fault_below,fault_above\noil,2,5\n"
  })
}

test "a count that's exactly on the bench's end gives a reading, even at 0 ohms" with scenarios {
  (rows, adc_bits, reference_volts, decimals, thresholds) = each(
    ("bar,ohms\n-0.5,180\n0.5,0\n", 12, 4.096, 2, "2797,3300"),
    ("L,ohms\n0,300\n30,0\n", 3, 4.4, 0, "5,6"),
  )
  pull_down = `{"type": "pull_down", "ohms": 1000, "supply_volts": 3.3}`
  fuel = ChannelFile { name: "fuel", circuit: pull_down, decimals, accuracy: 0.4 }
  with_teams(() => {
    write_sensor("p", rows)
    write_car("blue", CarFile { adc_bits, reference_volts, table_entries: 2, channels: [fuel] })
    stdout = "blue: 1 of 1 channels within accuracy, 2 of 2 entries used\n"
    expect run_command("team out") == CommandResult { stdout }
    expect read_file("out/blue.faults.csv")
      == "channel,fault_below,fault_above\nfuel,{thresholds}\n"
  })
}

test "a mistake in one car is named, and nothing is written for any" with scenarios {
  (channel, table_entries, message) = each(
    (ChannelFile { ..blue_oil, sensor: "q" }, 3, "team/sensors/q.csv: no such file or folder"),
    (
      ChannelFile { ..blue_oil, sensor: "../../other/sensors/p" },
      3,
      "team/sensors/../../other/sensors/p.csv: the path or the operation is invalid",
    ),
    (
      ChannelFile { ..blue_oil, decimals: 9 },
      3,
      `team/cars/red.json: "channels[0].decimals": must be 0 to 4`,
    ),
    (
      blue_oil,
      1,
      "team/cars/red.json: table_entries must be at least 2, which is two for each channel",
    ),
  )
  with_teams(() => {
    write_car("red", CarFile { ..blue, table_entries, channels: [channel] })
    expect_refusal("team out", message)
  })
}

test "a mistake in a sensor's file is named" with scenarios {
  with_teams(() => {
    write_sensor("p", "bar,volts\n0,4\n4,five\n")
    expect_refusal("team out", "team/sensors/p.csv: line 3: expected two numbers")
  })
}

const thermistor_rows =
  "-20,15462\n0,5896\n20,2500\n40,1175\n60,596\n80,323\n100,187\n120,113\n140,71\n"

const coolant = ChannelFile {
  name: "coolant",
  sensor: "ntc",
  circuit: pull_up,
  decimals: 1,
  accuracy: 0.5,
}

test "a thermistor that's headed ohms is refused, and ntc_ohms is suggested" with scenarios {
  fit = each<Text?>(none, "cubic")
  with_teams(() => {
    write_sensor("ntc", "degC,ohms\n{thermistor_rows}")
    write_car("blue", twelve_bit_car(table_entries: 32, [ChannelFile { ..coolant, fit }]))
    reason = "its resistance falls as it warms, like a thermistor's, so head it ntc_ohms, not ohms"
    expect_refusal("team out", "team/sensors/ntc.csv: {reason}")
  })
}

test "the entry that one channel turns out not to need cures another's miss" with scenarios {
  shunt = `{"type": "shunt", "ohms": 250}`
  pressure = ChannelFile { name: "oil", sensor: "oil", circuit: shunt, decimals: 1, accuracy: 0.1 }
  with_teams(() => {
    write_sensor("ntc", "degC,ntc_ohms\n{thermistor_rows}")
    write_sensor("oil", "bar,milliamps\n0,3.983\n7.5,8.005\n15,11.933\n22.5,16.007\n30,20.047\n")
    write_car("blue", CarFile {
      adc_bits: 10,
      reference_volts: 5.0,
      table_entries: 12,
      channels: [coolant, pressure],
    })

    stdout = "blue: 2 of 2 channels within accuracy, 12 of 12 entries used\n"
    expect run_command("team out") == CommandResult { stdout }
  })
}

test "a noisy sweep is refused for a channel with no fit, and one is suggested" with scenarios {
  with_teams(() => {
    write_sensor("p", noisy_sweep)
    write_car("blue", twelve_bit_car(table_entries: 4, [
      ChannelFile { name: "oil", decimals: 3, accuracy: 0.02, fit: "line" },
      ChannelFile { name: "fuel", decimals: 3, accuracy: 0.02 },
    ]))
    reason = "lines 2 and 11: the signal must keep rising, or keep falling, with the value. "
      + `If that's noise, give channel fuel a "fit" of "line", "quadratic" or "cubic"`
    expect_refusal("team out", "team/sensors/p.csv: {reason}")
  })
}

test "a fit that turns, or has too few rows apart, is refused with its channel" with scenarios {
  (fit, rows, message) = each(
    (
      "quadratic",
      "1,1\n0,2\n1,3\n4,4\n9,5\n16,6",
      "team/cars/blue.json: channel oil: its fitted curve changes direction, so it needs another fit or more rows",
    ),
    (
      "cubic",
      "0,1\n0.2,1.1\n5,3.5\n5.2,3.6\n9.8,5.9\n10,6",
      "team/sensors/p.csv: channel oil: a cubic fit needs 4 rows whose signals all differ by more than 5% of their range",
    ),
  )
  with_teams(() => {
    write_sensor("p", "bar,volts\n{rows}\n")
    write_car("blue", CarFile {
      table_entries: 6,
      channels: [ChannelFile { name: "oil", decimals: 1, accuracy: 1.0, fit }],
    })

    expect_refusal("team out", message)
  })
}

test "a range that's malformed, or beyond the curve, is refused" with scenarios {
  (range, message) = each(
    (
      "[60, 60]",
      `"channels[0].range": must be two numbers of at most six decimal places, with the first below the second`,
    ),
    (
      "[10, 150.000001]",
      "channel oil: its range goes beyond what its bench and its logger cover, which is 0 to 150",
    ),
  )
  with_teams(() => {
    write_sensor("p", rising)
    write_car("blue", CarFile { table_entries: 10, channels: [ChannelFile { ..oil, range }] })
    expect_refusal("team out", "team/cars/blue.json: {message}")
  })
}

test "a range beyond the bench or the logger, or of just one count, is refused" with scenarios {
  beyond = "goes beyond what its bench and its logger cover, which is"
  (range, reference_volts, reason) = each(
    ("[-1e-06, 8]", 5.0, "{beyond} 0.001221 to 9.998779"),
    ("[0, 8]", 3.3, "{beyond} 0.000793 to 6.995972"),
    ("[0, 0.001]", 5.0, "leaves fewer than two of the counts that its bench covers"),
  )
  with_teams(() => {
    write_sensor("p", gauge)
    channels: List<ChannelFile> = [ChannelFile { ..gauge_oil, range }]
    write_car("blue", CarFile { adc_bits: 12, reference_volts, table_entries: 4, channels })
    expect_refusal("team out", "team/cars/blue.json: channel oil: its range {reason}")
  })
}

test "a meter's overload code, or any row too large to compute with, is refused" with scenarios {
  rows = each("0,4\n4,5\n20,9.9e37", "0,4\n4,5\n20,1E+9", "4,4\n4.5,5\n-3e14,-1e14")
  with_teams(() => {
    write_sensor("p", "bar,volts\n{rows}\n")
    reason = "line 4: 1e9 or more is too large to use. Is it a meter's overload?"
    expect_refusal("team out", "team/sensors/p.csv: {reason}")
  })
}

test "a car whose file ends in .JSON is refused, with how to rename it" with scenarios {
  is_alone = each(false, true)
  with_teams(() => {
    write_file("team/cars/RED.JSON", blue.json())
    if is_alone { remove_file("team/cars/blue.json") }
    expect_refusal(
      "team out",
      "team/cars/RED.JSON: rename it to end in lowercase .json, as in RED.json",
    )
  })
}

// Bit i of `capitals` says whether letter i is a capital.
fn with_capitals(word: Str, capitals: Int) -> Text {
  var spelled = ""
  for i in 0..word.size {
    letter = word[i..i + 1]
    spelled += if (capitals >> i) & 1 == 1 { letter.upper_ascii() } else { letter }
  }

  spelled
}

test "a file that looks like a car either gets its tables or stops the run" with scenarios {
  name = each("amber", "RED", "blue", "red.wet", "red.json", "Zoë 2")
  file = "{name}.{with_capitals("json", each(0..16))}"
  with_teams(() => {
    write_file("team/cars/{file}", blue.json())
    run = run_command("team out")
    if file.ends_with(".json") {
      expect run.exit_code == 0 and read_file("out/{name}.tables.csv") is not none
    } else {
      expect run.exit_code == 2 and run.stdout == "" and run.stderr.contains("cars/{file}: ")
      expect blue_files("out") == [none, none, none]
    }
  })
}

test "a team with no cars is refused" with scenarios {
  with_teams(() => {
    expect_refusal("team/sensors/ out", "team/sensors/cars: no such file or folder")
    write_file("team/cars/notes.txt", "junk")
    remove_file("team/cars/blue.json")
    expect_refusal("team out", "team/cars: it has no .json files")
  })
}

test "output that can't be written exits with 3" with scenarios {
  with_teams(() => {
    write_file("out/blue.tables.csv/in-the-way", "")
    expect run_command("team out")
      == CommandResult { exit_code: 3, stderr: "caltables: out/blue.tables.csv: it's a folder\n" }
  })
}

test "two runs at once act as if one ran after the other" with scenarios {
  with_teams(() => check_concurrent("team out", "other out"))
}

test "whatever fails, a car's files are never a mix of two runs" with scenarios {
  with_teams(() => {
    for arguments in ["team out", "team before", "other after"] {
      expect run_command(arguments).exit_code == 0
    }

    (before, after) = (blue_files("before"), blue_files("after"))
    var exit_code = 0
    simulate(() => { exit_code = run_command("other out").exit_code })

    left = blue_files("out")
    if exit_code == 0 { expect left == after }
    expect is_start_of(left, before) or is_start_of(left, after)
  })
}

// Whether `left` has some of a run's files, from the first on, and nothing else.
fn is_start_of(left: [Text?], whole: [Text?]) -> Bool {
  kept = left.count(file => file is not none)
  kept > 0 and left[..kept] == whole[..kept]
}
