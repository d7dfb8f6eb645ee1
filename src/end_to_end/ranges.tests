// Which counts give readings, with a range and without one.
import server/scenarios { CommandResult, read_file, run_command }
import ../car_files { CarFile, ChannelFile, twelve_bit_car }
import ../main { expect_refusal, with_teams, write_car, write_sensor }

const rising = "bar,volts\n0,1\n10,2\n30,3\n60,4\n100,5\n150,6\n"
const falling = "bar,volts\n100,1\n50,2\n10,3\n-20,4\n-40,5\n-50,6\n"

const oil = ChannelFile { name: "oil", decimals: 0, accuracy: 0.4 }

// At 12 bits and 5 V, its counts only reach from 0.001221 to 9.998779 bar.
const gauge = "bar,volts\n0,0.5\n10,4.5\n"

const gauge_oil = ChannelFile { name: "oil", decimals: 2, accuracy: 0.05 }

test "a table and its thresholds cover the range, rounded outward" with scenarios {
  (rows, range, first, last) = each(
    (rising, "[10, 60]", 2, 4),
    (rising, "[9, 61]", 1, 5),
    (rising, "[9.999999, 60.000001]", 1, 5),
    (rising, "[35, 40]", 3, 4),
    (falling, "[-30, 10]", 3, 5),
  )
  with_teams(() => {
    write_sensor("p", rows)
    write_car("blue", CarFile { table_entries: 10, channels: [ChannelFile { ..oil, range }] })
    stdout = "blue: 1 of 1 channels within accuracy, {last - first + 1} of 10 entries used\n"
    expect run_command("team out") == CommandResult { stdout }

    // Each count in the run needs an entry, with the value that was measured there.
    var tables = "channel,unit,decimals,count,value\n"
    for count in first..=last {
      tables += "oil,bar,0,{count},{rows.lines()[count].cut(',').0}\n"
    }

    expect read_file("out/blue.tables.csv") == tables
    expect read_file("out/blue.faults.csv")
      == "channel,fault_below,fault_above\noil,{first},{last}\n"
  })
}

test "the entries that a range saves go to a channel that needs them" with scenarios {
  with_teams(() => {
    write_sensor("p", rising)
    fuel = ChannelFile { name: "fuel", decimals: 0, accuracy: 0.4 }
    write_car("blue", CarFile {
      table_entries: 9,
      channels: [ChannelFile { ..oil, range: "[10, 60]" }, fuel],
    })

    stdout = "blue: 2 of 2 channels within accuracy, 9 of 9 entries used\n"
    expect run_command("team out") == CommandResult { stdout }
    expect read_file("out/blue.faults.csv")
      == "channel,fault_below,fault_above\noil,2,4\nfuel,1,6\n"
  })
}

test "a miss and the sheet go by the range's run of counts" with scenarios {
  range = each("[10, 60]", "[15, 55]")
  with_teams(() => {
    write_sensor("p", rising)
    write_car("blue", CarFile { table_entries: 2, channels: [ChannelFile { ..oil, range }] })
    stdout = """
      blue: 0 of 1 channels within accuracy, 2 of 2 entries used
        MISS oil: off by up to 3.000000 bar, where 0.4 is allowed; needs 3 entries, and has 2

      """
    expect run_command("team out") == CommandResult { exit_code: 1, stdout }
    expect read_file("out/blue.errors.txt") == stdout + """

      channel  sensor  fit   range     unit  counts  entries  accuracy  worst error  at count   scatter  at line  result
      oil      p       none  10 to 60  bar   2 to 4        2       0.4     3.000000         2  0.000000        -  MISS

      """
  })
}

test "scatter and a gap still count where they're outside the range" with scenarios {
  with_teams(() => {
    write_sensor("p", "bar,volts\n10,1\n20,2\n30,3\n40,4\n50,5\n59,6\n61,6\n")
    write_sensor("q", "bar,volts\n0,1\n10,2\n20,3\n30,4\n40,5\n200,6\n")
    write_car("blue", CarFile {
      table_entries: 4,
      channels: [
        ChannelFile { ..oil, fit: "line", range: "[20, 40]" },
        ChannelFile { ..oil, name: "fuel", sensor: "q", range: "[10, 30]" },
      ],
    })

    stdout = """
      blue: 1 of 2 channels within accuracy, 4 of 4 entries used
        MISS oil: off by up to 0.000000 bar, plus scatter of 1.000000 at line 7, where 0.4 is allowed; the scatter alone is more than that
        GAP fuel: nothing measured from 40 to 200 bar

      """
    expect run_command("team out") == CommandResult { exit_code: 1, stdout }
  })
}

test "a range may end where the bench does, though no count falls there" with scenarios {
  with_teams(() => {
    write_sensor("p", gauge)
    write_sensor("q", "bar,volts\n120,1.5\n100,2\n60,3\n30,4\n10,5\n0,5.5\n")
    write_car("blue", twelve_bit_car(table_entries: 4, [
      ChannelFile { ..gauge_oil, range: "[0, 8]" },
      ChannelFile { ..gauge_oil, name: "fuel", fit: "line", range: "[0, 10]" },
    ]))
    write_car("red", CarFile {
      table_entries: 10,
      channels: [ChannelFile { ..oil, sensor: "q", range: "[0, 120]" }],
    })

    stdout = """
      blue: 2 of 2 channels within accuracy, 4 of 4 entries used
      red: 1 of 1 channels within accuracy, 4 of 10 entries used

      """
    expect run_command("team out") == CommandResult { stdout }
    expect read_file("out/blue.faults.csv")
      == "channel,fault_below,fault_above\noil,410,3032\nfuel,410,3686\n"
    expect read_file("out/red.faults.csv") == "channel,fault_below,fault_above\noil,2,5\n"
  })
}

test "a count that's exactly on the bench's end gives a reading, even at 0 ohms" with scenarios {
  (rows, adc_bits, reference_volts, decimals, thresholds) = each(
    ("bar,ohms\n-0.5,180\n0.5,0\n", 12, 4.096, 2, "2797,3300"),
    ("L,ohms\n0,300\n30,0\n", 3, 4.4, 0, "5,6"),
  )
  pull_down = `{"type": "pull_down", "ohms": 1000, "supply_volts": 3.3}`
  fuel = ChannelFile { name: "fuel", circuit: pull_down, decimals, accuracy: 0.4 }
  with_teams(() => {
    write_sensor("p", rows)
    write_car("blue", CarFile { adc_bits, reference_volts, table_entries: 2, channels: [fuel] })
    stdout = "blue: 1 of 1 channels within accuracy, 2 of 2 entries used\n"
    expect run_command("team out") == CommandResult { stdout }
    expect read_file("out/blue.faults.csv")
      == "channel,fault_below,fault_above\nfuel,{thresholds}\n"
  })
}

test "a range that's malformed, or beyond the curve, is refused" with scenarios {
  (range, message) = each(
    (
      "[60, 60]",
      `"channels[0].range": must be two numbers of at most six decimal places, with the first below the second`,
    ),
    (
      "[10, 150.000001]",
      "channel oil: its range goes beyond what its bench and its logger cover, which is 0 to 150",
    ),
  )
  with_teams(() => {
    write_sensor("p", rising)
    write_car("blue", CarFile { table_entries: 10, channels: [ChannelFile { ..oil, range }] })
    expect_refusal("team out", "team/cars/blue.json: {message}")
  })
}

test "a range beyond the bench or the logger, or of just one count, is refused" with scenarios {
  beyond = "goes beyond what its bench and its logger cover, which is"
  (range, reference_volts, reason) = each(
    ("[-1e-06, 8]", 5.0, "{beyond} 0.001221 to 9.998779"),
    ("[0, 8]", 3.3, "{beyond} 0.000793 to 6.995972"),
    ("[0, 0.001]", 5.0, "leaves fewer than two of the counts that its bench covers"),
  )
  with_teams(() => {
    write_sensor("p", gauge)
    channels: List<ChannelFile> = [ChannelFile { ..gauge_oil, range }]
    write_car("blue", CarFile { adc_bits: 12, reference_volts, table_entries: 4, channels })
    expect_refusal("team out", "team/cars/blue.json: channel oil: its range {reason}")
  })
}

test "thresholds follow the bench through a divider, an amplifier or a loom" with scenarios {
  divider = `{"type": "divider", "top_ohms": 3000, "bottom_ohms": 1000}`
  amplifier = `{"type": "amplifier", "gain": -2, "offset_volts": 7}`
  long_lead = `{"type": "pull_up", "ohms": 600, "supply_volts": 8, "lead_ohms": 10}`
  exact = ChannelFile { ..oil, accuracy: 0.001 }
  with_teams(() => {
    write_sensor("p", "bar,volts\n0,4\n10,8\n30,12\n60,16\n")
    write_sensor("q", "kPa,volts\n0,1.5\n10,2\n30,2.5\n60,3\n")
    write_sensor("r", "L,ohms\n0,190\n10,350\n30,590\n60,990\n100,1790\n")
    write_car("blue", CarFile {
      table_entries: 20,
      channels: [
        ChannelFile { ..exact, circuit: divider },
        ChannelFile { ..exact, name: "boost", sensor: "q", circuit: amplifier },
        ChannelFile { ..exact, name: "fuel", sensor: "r", circuit: long_lead },
      ],
    })

    stdout = "blue: 3 of 3 channels within accuracy, 13 of 20 entries used\n"
    expect run_command("team out") == CommandResult { stdout }
    expect read_file("out/blue.faults.csv")
      == "channel,fault_below,fault_above\noil,1,4\nboost,1,4\nfuel,2,6\n"
  })
}

test "a bench that reaches the converter's ends is cut there, and the sheet notes it"
    with scenarios {
  with_teams(() => {
    write_sensor("p", "bar,volts\n0,0\n10,1\n30,2\n60,3\n100,4\n150,5\n210,6\n280,7\n")
    write_car("blue", CarFile { table_entries: 10, channels: [oil] })
    stdout = "blue: 1 of 1 channels within accuracy, 6 of 10 entries used\n"
    expect run_command("team out") == CommandResult { stdout }
    expect read_file("out/blue.faults.csv") == "channel,fault_below,fault_above\noil,1,6\n"
    expect read_file("out/blue.errors.txt") is some(sheet)
      and sheet.ends_with("so its range is cut to 10 to 210 bar.\n")
  })
}
