// How a wide gap in a bench is reported.
import server/scenarios { CommandResult, read_file, run_command }
import ../car_files { CarFile, ChannelFile, twelve_bit_car }
import ../main { pull_up, with_teams, write_car, write_sensor }

test "a wide gap is named on the terminal and on the sheet, and isn't a miss" with scenarios {
  exhaust = ChannelFile {
    name: "exhaust",
    sensor: "pt",
    circuit: pull_up,
    decimals: 0,
    accuracy: 5.0,
  }

  with_teams(() => {
    write_sensor("pt", "degC,ohms\n0,200.0\n25,219.1\n1000,848.7\n")
    write_car("blue", twelve_bit_car(table_entries: 16, [exhaust]))
    stdout = "blue: 1 of 1 channels within accuracy, 16 of 16 entries used\n"
      + "  GAP exhaust: nothing measured from 25 to 1000 degC\n"
    expect run_command("team out") == CommandResult { stdout }
    expect read_file("out/blue.errors.txt") is some(sheet) and sheet.starts_with("{stdout}\n")
  })
}

test "a bench of two values, or with a gap of exactly 55%, isn't named" with scenarios {
  with_teams(() => {
    write_sensor("ends", "bar,volts\n0,1\n10,6\n0,1\n")
    write_sensor("edge", "bar,volts\n0,1\n5.5,3.75\n10,6\n")
    write_sensor("over", "bar,volts\n0,1\n5.6,3.8\n10,6\n")
    write_car("blue", CarFile {
      table_entries: 6,
      channels: [
        ChannelFile { name: "fuel", sensor: "ends", decimals: 1, accuracy: 0.1 },
        ChannelFile { name: "oil", sensor: "edge", decimals: 1, accuracy: 0.1 },
        ChannelFile { name: "water", sensor: "over", decimals: 1, accuracy: 0.1 },
      ],
    })

    stdout = "blue: 3 of 3 channels within accuracy, 6 of 6 entries used\n"
      + "  GAP water: nothing measured from 0.0 to 5.6 bar\n"
    expect run_command("team out") == CommandResult { stdout }
  })
}

test "a car's gaps follow its misses, in the order of its channels" with scenarios {
  with_teams(() => {
    write_sensor("falls", "bar,volts\n8,1\n6,2\n-2,6\n")
    write_sensor("t", "degC,volts\n0.4,1\n2.4,2\n4.4,3\n6.4,4\n8.4,5\n10.4,6\n")
    write_car("red", CarFile {
      table_entries: 2,
      channels: [ChannelFile { name: "air", sensor: "t", decimals: 1, accuracy: 0.1 }],
    })

    write_car("blue", CarFile {
      table_entries: 6,
      channels: [
        ChannelFile { name: "oil", sensor: "falls", decimals: 2, accuracy: 0.1 },
        ChannelFile { name: "air", sensor: "t", decimals: 0, accuracy: 0.1 },
        ChannelFile { name: "fuel", sensor: "falls", decimals: 0, accuracy: 1.0 },
      ],
    })

    stdout = """
      blue: 2 of 3 channels within accuracy, 6 of 6 entries used
        MISS air: off by up to 0.400000 degC, where 0.1 is allowed; no table can meet that with decimals set to 0
        GAP oil: nothing measured from -2.00 to 6.00 bar
        GAP fuel: nothing measured from -2 to 6 bar
      red: 1 of 1 channels within accuracy, 2 of 2 entries used

      """
    expect run_command("team out") == CommandResult { exit_code: 1, stdout }
  })
}
