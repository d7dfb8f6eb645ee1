// These tests run the real main on a simulated machine, and check what it saves and how it exits.
// Those in end_to_end/ take one subject each, and use the helpers that are pub here.
import sim
import server/scenarios { CommandResult, check_concurrent, read_file, run_command, write_file }
import ./car_files { CarFile, ChannelFile }

// A count is a volt.
pub const blue_oil = ChannelFile { name: "oil", decimals: 0, accuracy: 0.5 }

pub const blue = CarFile {
  adc_bits: 4,
  reference_volts: 16.0,
  table_entries: 3,
  channels: [blue_oil],
}

// Two teams that have the same car, with different measurements.
pub fn with_teams(scene: fn()) {
  files = [
    ("team/cars/blue.json", blue.json()),
    ("team/sensors/p.csv", "bar,volts\n0,4\n4,5\n20,6\n"),
    ("other/cars/blue.json", blue.json()),
    ("other/sensors/p.csv", "bar,volts\n0,1\n8,9\n"),
  ]
  scenarios.run(main, autostart: false, files: files.map(x => (x.0, x.1.bytes)), scene)
}

pub fn blue_files(out: Str) -> List<Text?> {
  ["tables.csv", "faults.csv", "errors.txt"][..].map(kind => read_file("{out}/blue.{kind}"))
}

pub fn write_sensor(name: Str, text: Str) { write_file("team/sensors/{name}.csv", text) }
pub fn write_car(name: Str, file: CarFile) { write_file("team/cars/{name}.json", file.json()) }

pub fn expect_refusal(arguments: Str, message: Str) {
  expect run_command(arguments) == CommandResult { exit_code: 2, stderr: "caltables: {message}\n" }
  expect blue_files("out") == [none, none, none]
}

pub const pull_up = `{"type": "pull_up", "ohms": 1000, "supply_volts": 5}`

pub const thermistor_rows =
  "-20,15462\n0,5896\n20,2500\n40,1175\n60,596\n80,323\n100,187\n120,113\n140,71\n"

pub const coolant = ChannelFile {
  name: "coolant",
  sensor: "ntc",
  circuit: pull_up,
  decimals: 1,
  accuracy: 0.5,
}

const oil_gap = "  GAP oil: nothing measured from 4 to 20 bar\n"
const blue_summary = "blue: 1 of 1 channels within accuracy, 3 of 3 entries used\n{oil_gap}"

// Whether `left` has some of a run's files, from the first on, and nothing else.
fn is_start_of(left: [Text?], whole: [Text?]) -> Bool {
  kept = left.count(file => file is not none)
  kept > 0 and left[..kept] == whole[..kept]
}

test "a car gets its three files, and other files in cars are passed over" with scenarios {
  with_teams(() => {
    write_file("team/cars/._blue.json", "junk")
    write_file("team/cars/.red.JSON", "junk")
    write_file("team/cars/red.JSON.bak", "junk")
    write_file("team/cars/notes.txt", "junk")
    expect run_command("team out") == CommandResult { stdout: blue_summary }

    [tables, faults, sheet] = blue_files("out") else panic("there are three files")
    expect tables
      == "channel,unit,decimals,count,value\noil,bar,0,4,0\noil,bar,0,5,4\noil,bar,0,6,20\n"
    expect faults == "channel,fault_below,fault_above\noil,4,6\n"
    expect sheet is some(text) and text.starts_with(blue_summary)
  })
}

test "a miss in any car is named, exits with 1, and still gets its files" with scenarios {
  with_teams(() => {
    write_car("amber", CarFile { ..blue, table_entries: 2 })
    stdout = "amber: 0 of 1 channels within accuracy, 2 of 2 entries used\n"
      + "  MISS oil: off by up to 3.000000 bar, where 0.5 is allowed; needs 3 entries, and has 2\n"
      + oil_gap
      + blue_summary
    expect run_command("team out") == CommandResult { exit_code: 1, stdout }
    expect read_file("out/amber.tables.csv") is not none
  })
}

test "a car whose name has a dot doesn't overwrite another's files" with scenarios {
  with_teams(() => {
    expect run_command("team alone").exit_code == 0
    write_car("blue.wet", CarFile { ..blue, channels: [ChannelFile { ..blue_oil, name: "fuel" }] })
    expect run_command("team out").exit_code == 0
    expect blue_files("out") == blue_files("alone")
    expect read_file("out/blue.wet.faults.csv") == "channel,fault_below,fault_above\nfuel,4,6\n"
  })
}

test "output that can't be written exits with 3" with scenarios {
  with_teams(() => {
    write_file("out/blue.tables.csv/in-the-way", "")
    expect run_command("team out")
      == CommandResult { exit_code: 3, stderr: "caltables: out/blue.tables.csv: it's a folder\n" }
  })
}

test "two runs at once act as if one ran after the other" with scenarios {
  with_teams(() => check_concurrent("team out", "other out"))
}

test "whatever fails, a car's files are never a mix of two runs" with scenarios {
  with_teams(() => {
    for arguments in ["team out", "team before", "other after"] {
      expect run_command(arguments).exit_code == 0
    }

    (before, after) = (blue_files("before"), blue_files("after"))
    var exit_code = 0
    simulate(() => { exit_code = run_command("other out").exit_code })

    left = blue_files("out")
    if exit_code == 0 { expect left == after }
    expect is_start_of(left, before) or is_start_of(left, after)
  })
}
