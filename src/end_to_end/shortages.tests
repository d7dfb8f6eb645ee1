// What a car's channels get when entries are short, or an accuracy can't be met.
import server/scenarios { CommandResult, read_file, run_command }
import ../car_files { CarFile, ChannelFile }
import ../main { coolant, thermistor_rows, with_teams, write_car, write_sensor }

// No table can show air's 0.4 degC any closer than 0, and oil needs an entry at each of six counts.
fn write_rivals(table_entries: Int, air_accuracy: F64) {
  write_sensor("p", "bar,volts\n0,1\n1,2\n3,3\n6,4\n10,5\n15,6\n")
  write_sensor("t", "degC,volts\n0.4,1\n2,2\n5,3\n9,4\n14,5\n20,6\n")
  write_car("blue", CarFile {
    table_entries,
    channels: [
      ChannelFile { name: "air", sensor: "t", decimals: 0, accuracy: air_accuracy },
      ChannelFile { name: "oil", decimals: 2, accuracy: 0.01 },
    ],
  })
}

test "an impossible accuracy doesn't starve another channel, and is shown as asked" with scenarios {
  asked = each(0.001, 0.3)
  with_teams(() => {
    write_rivals(table_entries: 6, air_accuracy: asked)
    stdout = """
      blue: 0 of 2 channels within accuracy, 6 of 6 entries used
        MISS air: off by up to 2.000000 degC, where {asked} is allowed; no table can meet that with decimals set to 0
        MISS oil: off by up to 0.250000 bar, where 0.01 is allowed; needs 6 entries, and has 4

      """
    expect run_command("team out") == CommandResult { exit_code: 1, stdout }
  })
}

test "changing one impossible accuracy to another leaves the car's tables alone" with scenarios {
  table_entries = each(4..=12)
  with_teams(() => {
    for (out, air_accuracy) in [("before", 0.000_001), ("after", 0.399_999)] {
      write_rivals(table_entries, air_accuracy)
      expect run_command("team {out}").exit_code == 1
    }

    expect read_file("after/blue.tables.csv") == read_file("before/blue.tables.csv")
  })
}

test "an impossible accuracy is still a miss when its error is under half a step" with scenarios {
  with_teams(() => {
    write_rivals(table_entries: 10, air_accuracy: 0.001)
    stdout = """
      blue: 1 of 2 channels within accuracy, 10 of 10 entries used
        MISS air: off by up to 0.400000 degC, where 0.001 is allowed; no table can meet that with decimals set to 0

      """
    expect run_command("team out") == CommandResult { exit_code: 1, stdout }
  })
}

test "the entry that one channel turns out not to need cures another's miss" with scenarios {
  shunt = `{"type": "shunt", "ohms": 250}`
  pressure = ChannelFile { name: "oil", sensor: "oil", circuit: shunt, decimals: 1, accuracy: 0.1 }
  with_teams(() => {
    write_sensor("ntc", "degC,ntc_ohms\n{thermistor_rows}")
    write_sensor("oil", "bar,milliamps\n0,3.983\n7.5,8.005\n15,11.933\n22.5,16.007\n30,20.047\n")
    write_car("blue", CarFile {
      adc_bits: 10,
      reference_volts: 5.0,
      table_entries: 12,
      channels: [coolant, pressure],
    })

    stdout = "blue: 2 of 2 channels within accuracy, 12 of 12 entries used\n"
    expect run_command("team out") == CommandResult { stdout }
  })
}

test "the channel that needs the most goes short, and between equals, the later" with scenarios {
  oil = ChannelFile { name: "oil", decimals: 0, accuracy: 0.4 }
  fuel = ChannelFile { ..oil, name: "fuel" }
  with_teams(() => {
    write_sensor("p", "bar,volts\n0,1\n48,2\n100,3\n")
    write_sensor("q", "bar,volts\n0,1\n10,2\n30,3\n60,4\n")
    write_car("blue", CarFile { table_entries: 5, channels: [oil, fuel] })
    write_car("red", CarFile {
      table_entries: 5,
      channels: [ChannelFile { ..oil, sensor: "q" }, fuel],
    })

    stdout = """
      blue: 1 of 2 channels within accuracy, 5 of 5 entries used
        MISS fuel: off by up to 1.000000 bar, where 0.4 is allowed; needs 3 entries, and has 2
      red: 1 of 2 channels within accuracy, 5 of 5 entries used
        MISS oil: off by up to 5.000000 bar, where 0.4 is allowed; needs 4 entries, and has 2

      """
    expect run_command("team out") == CommandResult { exit_code: 1, stdout }
  })
}

test "a thermistor that's on whole steps in K can be out of reach in degF" with scenarios {
  circuit = `{"type": "pull_up", "ohms": 1000, "supply_volts": 3}`
  with_teams(() => {
    write_sensor("k", "K,ntc_ohms\n600,250\n200,4000\n")
    write_sensor("f", "degF,ntc_ohms\n620.33,250\n-99.67,4000\n")
    write_car("blue", CarFile {
      adc_bits: 2,
      reference_volts: 4.0,
      table_entries: 4,
      channels: [
        ChannelFile { name: "coolant", sensor: "k", circuit, decimals: 0, accuracy: 0.001 },
        ChannelFile { name: "air", sensor: "f", circuit, decimals: 0, accuracy: 0.1 },
      ],
    })

    stdout = """
      blue: 1 of 2 channels within accuracy, 4 of 4 entries used
        MISS air: off by up to 0.330000 degF, where 0.1 is allowed; no table can meet that with decimals set to 0

      """
    expect run_command("team out") == CommandResult { exit_code: 1, stdout }
  })
}
