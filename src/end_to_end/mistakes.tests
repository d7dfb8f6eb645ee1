// Mistakes in a team's folder, which stop the run before anything is written.
import server/scenarios { read_file, remove_file, run_command, write_file }
import ../car_files { CarFile, ChannelFile, twelve_bit_car }
import ../main {
  blue, blue_files, blue_oil, coolant, expect_refusal, thermistor_rows, with_teams, write_car,
  write_sensor,
}

const oil = ChannelFile { name: "oil", decimals: 0, accuracy: 0.4 }
const fuel = ChannelFile { ..oil, name: "fuel" }

// Bit i of `capitals` says whether letter i is a capital.
fn with_capitals(word: Str, capitals: Int) -> Text {
  var spelled = ""
  for i in 0..word.size {
    letter = word[i..i + 1]
    spelled += if (capitals >> i) & 1 == 1 { letter.upper_ascii() } else { letter }
  }

  spelled
}

test "a mistake in one car is named, and nothing is written for any" with scenarios {
  (channel, table_entries, message) = each(
    (ChannelFile { ..blue_oil, sensor: "q" }, 3, "team/sensors/q.csv: no such file or folder"),
    (
      ChannelFile { ..blue_oil, sensor: "../../other/sensors/p" },
      3,
      "team/sensors/../../other/sensors/p.csv: the path or the operation is invalid",
    ),
    (
      ChannelFile { ..blue_oil, decimals: 9 },
      3,
      `team/cars/red.json: "channels[0].decimals": must be 0 to 4`,
    ),
    (
      blue_oil,
      1,
      "team/cars/red.json: table_entries must be at least 2, which is two for each channel",
    ),
  )
  with_teams(() => {
    write_car("red", CarFile { ..blue, table_entries, channels: [channel] })
    expect_refusal("team out", message)
  })
}

test "a logger needs two entries for each channel, and no fewer" with scenarios {
  with_teams(() => {
    write_sensor("p", "bar,volts\n0,1\n50,6\n")
    write_car("blue", CarFile { table_entries: 2, channels: [oil] })
    write_car("red", CarFile { table_entries: 3, channels: [oil, fuel] })
    reason = "table_entries must be at least 4, which is two for each channel"
    expect_refusal("team out", "team/cars/red.json: {reason}")
  })
}

test "a name that two channels share is refused" with scenarios {
  with_teams(() => {
    write_sensor("p", "bar,volts\n0,1\n50,6\n")
    write_car("blue", CarFile { table_entries: 6, channels: [oil, fuel, oil] })
    expect_refusal("team out", "team/cars/blue.json: two channels are named oil")
  })
}

test "a channel whose values go one step past 16 bits is refused, by name" with scenarios {
  fine = ChannelFile { ..oil, decimals: 2 }
  with_teams(() => {
    write_sensor("p", "bar,volts\n0,1\n327.67,6\n")
    write_sensor("q", "bar,volts\n0,1\n327.68,6\n")
    write_car("blue", CarFile {
      table_entries: 4,
      channels: [fine, ChannelFile { ..fine, name: "brake", sensor: "q" }],
    })

    reason = "its values don't fit in 16 bits, so it needs fewer decimals or a larger unit"
    expect_refusal("team out", "team/cars/blue.json: channel brake: {reason}")
  })
}

test "a mistake in a sensor's file is named" with scenarios {
  with_teams(() => {
    write_sensor("p", "bar,volts\n0,4\n4,five\n")
    expect_refusal("team out", "team/sensors/p.csv: line 3: expected two numbers")
  })
}

test "a thermistor that's headed ohms is refused, and ntc_ohms is suggested" with scenarios {
  fit = each<Text?>(none, "cubic")
  with_teams(() => {
    write_sensor("ntc", "degC,ohms\n{thermistor_rows}")
    write_car("blue", twelve_bit_car(table_entries: 32, [ChannelFile { ..coolant, fit }]))
    reason = "its resistance falls as it warms, like a thermistor's, so head it ntc_ohms, not ohms"
    expect_refusal("team out", "team/sensors/ntc.csv: {reason}")
  })
}

test "a meter's overload code, or any row too large to compute with, is refused" with scenarios {
  rows = each(
    "0,1\n50,6\n60,9.9e37",
    "0,4\n4,5\n20,9.9e37",
    "0,4\n4,5\n20,1E+9",
    "4,4\n4.5,5\n-3e14,-1e14",
  )
  with_teams(() => {
    write_sensor("p", "bar,volts\n{rows}\n")
    reason = "line 4: 1e9 or more is too large to use. Is it a meter's overload?"
    expect_refusal("team out", "team/sensors/p.csv: {reason}")
  })
}

test "a car whose file ends in .JSON is refused, with how to rename it" with scenarios {
  is_alone = each(false, true)
  with_teams(() => {
    write_file("team/cars/RED.JSON", blue.json())
    if is_alone { remove_file("team/cars/blue.json") }
    expect_refusal(
      "team out",
      "team/cars/RED.JSON: rename it to end in lowercase .json, as in RED.json",
    )
  })
}

test "a file that looks like a car either gets its tables or stops the run" with scenarios {
  name = each("amber", "RED", "blue", "red.wet", "red.json", "Zoë 2")
  file = "{name}.{with_capitals("json", each(0..16))}"
  with_teams(() => {
    write_file("team/cars/{file}", blue.json())
    run = run_command("team out")
    if file.ends_with(".json") {
      expect run.exit_code == 0 and read_file("out/{name}.tables.csv") is not none
    } else {
      expect run.exit_code == 2 and run.stdout == "" and run.stderr.contains("cars/{file}: ")
      expect blue_files("out") == [none, none, none]
    }
  })
}

test "a team with no cars is refused" with scenarios {
  with_teams(() => {
    expect_refusal("team/sensors/ out", "team/sensors/cars: no such file or folder")
    write_file("team/cars/notes.txt", "junk")
    remove_file("team/cars/blue.json")
    expect_refusal("team out", "team/cars: it has no .json files")
  })
}
