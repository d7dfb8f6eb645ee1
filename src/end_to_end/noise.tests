// Noisy benches: their scatter, and the fits that smooth them.
import server/scenarios { CommandResult, read_file, run_command }
import ../car_files { CarFile, ChannelFile, twelve_bit_car }
import ../main { expect_refusal, pull_up, with_teams, write_car, write_sensor }

const noisy_sweep = """
  bar,volts
  0.003,0.4982
  2.497,1.5011
  5.004,2.4978
  7.502,3.5016
  9.996,4.5021
  10.003,4.4987
  7.495,3.5023
  4.998,2.5024
  2.505,1.4984
  -0.004,0.5013
  """

test "scatter counts beyond the converter's reach, and beyond the curve's end" with scenarios {
  with_teams(() => {
    write_sensor("p", "bar,volts\n0,1\n4,2.9\n4,3.1\n8,5\n10,5.6\n10,5.6\n10,6.8\n")
    write_sensor("q", "bar,volts\n0,1\n4,3\n8,5\n16,8.75\n16,9.25\n20,11\n")
    write_car("blue", CarFile {
      table_entries: 4,
      channels: [
        ChannelFile { name: "oil", decimals: 1, accuracy: 0.5 },
        ChannelFile { name: "fuel", sensor: "q", decimals: 1, accuracy: 0.4 },
      ],
    })

    stdout = """
      blue: 0 of 2 channels within accuracy, 4 of 4 entries used
        MISS oil: off by up to 0.000000 bar, plus scatter of 1.600000 at line 8, where 0.5 is allowed; the scatter alone is more than that
        MISS fuel: off by up to 0.000000 bar, plus scatter of 0.500000 at line 5, where 0.4 is allowed; the scatter alone is more than that

      """
    expect run_command("team out") == CommandResult { exit_code: 1, stdout }
  })
}

test "a stray repeat at a bench's end is a miss, on whichever side it strays" with scenarios {
  stray = each(0.3, 0.7)
  with_teams(() => {
    rows = "0,0.5\n".repeat(4) + "0,{stray}\n2.5,1.5\n5,2.5\n7.5,3.5\n10,4.5\n"
    write_sensor("p", "bar,volts\n{rows}")
    write_car("blue", twelve_bit_car(table_entries: 16, [
      ChannelFile { name: "oil", decimals: 2, accuracy: 0.11 },
    ]))
    run = run_command("team out")
    scatter = if stray == 0.3 { "0.378012" } else { "0.423509" }
    expect run.exit_code == 1 and run.stdout.contains("plus scatter of {scatter} at line 6,")
  })
}

test "a repeat beyond an end counts as far inside it, or at the other end" with scenarios {
  with_teams(() => {
    write_sensor("p", "bar,volts\n10,1.125\n10,1.125\n10,1.125\n10,0.625\n30,3\n40,4\n60,6\n")
    write_sensor("q", "bar,volts\n10,2\n20,2.25\n20,5.25\n20,2.25\n20,2.25\n")
    write_sensor("r", "bar,volts\n10,0.75\n10,1.25\n30,3\n40,4\n60,6\n")
    write_car("blue", CarFile {
      table_entries: 6,
      channels: [
        ChannelFile { name: "oil", decimals: 0, accuracy: 2.0 },
        ChannelFile { name: "fuel", sensor: "q", decimals: 0, accuracy: 8.0 },
        ChannelFile { name: "water", sensor: "r", decimals: 0, accuracy: 2.0 },
      ],
    })

    stdout = """
      blue: 0 of 3 channels within accuracy, 6 of 6 entries used
        MISS oil: off by up to 0.000000 bar, plus scatter of 3.750000 at line 5, where 2 is allowed; the scatter alone is more than that
        MISS fuel: off by up to 0.000000 bar, plus scatter of 10.000000 at line 4, where 8 is allowed; the scatter alone is more than that
        MISS water: off by up to 0.000000 bar, plus scatter of 2.500000 at line 2, where 2 is allowed; the scatter alone is more than that

      """
    expect run_command("team out") == CommandResult { exit_code: 1, stdout }
  })
}

test "a noisy sweep is taken with a fit, and the sheet shows the fit and the scatter"
    with scenarios {
  with_teams(() => {
    write_sensor("p", noisy_sweep)
    fitted = ChannelFile { name: "oil", decimals: 3, accuracy: 0.02, fit: "line" }
    write_car("blue", twelve_bit_car(table_entries: 2, [fitted]))
    stdout = "blue: 1 of 1 channels within accuracy, 2 of 2 entries used\n"
    expect run_command("team out") == CommandResult { stdout }
    expect read_file("out/blue.errors.txt") == stdout + """

      channel  sensor  fit   range             unit  counts       entries  accuracy  worst error  at count   scatter  at line  result
      oil      p       line  -0.001 to 10.002  bar   409 to 3688        2      0.02     0.000643       409  0.010572        4  ok

      """
  })
}

test "a noisy sweep is refused for a channel with no fit, and one is suggested" with scenarios {
  with_teams(() => {
    write_sensor("p", noisy_sweep)
    write_car("blue", twelve_bit_car(table_entries: 4, [
      ChannelFile { name: "oil", decimals: 3, accuracy: 0.02, fit: "line" },
      ChannelFile { name: "fuel", decimals: 3, accuracy: 0.02 },
    ]))
    reason = "lines 2 and 11: the signal must keep rising, or keep falling, with the value. "
      + `If that's noise, give channel fuel a "fit" of "line", "quadratic" or "cubic"`
    expect_refusal("team out", "team/sensors/p.csv: {reason}")
  })
}

test "a fit counts each repeat, and a scatter that equals the accuracy meets it" with scenarios {
  with_teams(() => {
    write_sensor("p", "bar,volts\n0,1\n4.3,3\n3.9,3\n3.9,3\n3.9,3\n8,5\n6.3,4\n5.7,4\n10,6\n")
    write_car("blue", CarFile {
      table_entries: 4,
      channels: [
        ChannelFile { name: "oil", decimals: 1, accuracy: 0.3, fit: "line" },
        ChannelFile { name: "fuel", decimals: 1, accuracy: 0.299_999, fit: "line" },
      ],
    })

    stdout = """
      blue: 1 of 2 channels within accuracy, 4 of 4 entries used
        MISS fuel: off by up to 0.000000 bar, plus scatter of 0.300000 at line 3, where 0.299999 is allowed; the scatter alone is more than that

      """
    expect run_command("team out") == CommandResult { exit_code: 1, stdout }
  })
}

test "the entries that a channel needs go by what the scatter leaves" with scenarios {
  with_teams(() => {
    write_sensor("p", "bar,volts\n0,1\n1,2\n3.1,3\n2.9,3\n6,4\n10,5\n15,6\n")
    for (name, table_entries, accuracy) in [("blue", 4, 0.3), ("green", 4, 0.35), ("red", 6, 0.1)] {
      write_car(name, CarFile {
        table_entries,
        channels: [ChannelFile { name: "oil", decimals: 2, accuracy, fit: "quadratic" }],
      })
    }

    stdout = """
      blue: 0 of 1 channels within accuracy, 4 of 4 entries used
        MISS oil: off by up to 0.250000 bar, plus scatter of 0.100000 at line 4, where 0.3 is allowed; needs 6 entries, and has 4
      green: 1 of 1 channels within accuracy, 4 of 4 entries used
      red: 1 of 1 channels within accuracy, 6 of 6 entries used

      """
    expect run_command("team out") == CommandResult { exit_code: 1, stdout }
  })
}

test "a thermistor is fitted on its axes, and each channel has its own fit" with scenarios {
  water = ChannelFile {
    name: "coolant",
    sensor: "n",
    circuit: pull_up,
    decimals: 1,
    accuracy: 0.5,
    fit: "line",
  }

  air = ChannelFile { ..water, name: "air", decimals: 0, accuracy: 0.3, fit: "quadratic" }
  amplifier = `{"type": "amplifier", "gain": 1, "offset_volts": -1000}`
  brake = ChannelFile {
    name: "brake",
    circuit: amplifier,
    decimals: 0,
    accuracy: 0.2,
    fit: "cubic",
  }

  with_teams(() => {
    write_sensor("n", "degC,ntc_ohms\n0,5896\n20,2500\n40,1175\n60,596\n80,323\n100,187\n")
    write_sensor(
      "p",
      "bar,volts\n1,1001\n8,1002\n27.25,1003\n26.75,1003\n64,1004\n125,1005\n216,1006\n",
    )
    write_car("blue", CarFile {
      adc_bits: 2,
      reference_volts: 5.0,
      table_entries: 4,
      channels: [water, air],
    })

    write_car("red", CarFile {
      adc_bits: 2,
      reference_volts: 4.0,
      table_entries: 2,
      channels: [brake],
    })

    stdout = """
      blue: 0 of 2 channels within accuracy, 4 of 4 entries used
        MISS coolant: off by up to 0.029527 degC, plus scatter of 0.590360 at line 7, where 0.5 is allowed; the scatter alone is more than that
        MISS air: off by up to 0.493884 degC, plus scatter of 0.093424 at line 6, where 0.3 is allowed; no table can meet that with decimals set to 0
      red: 0 of 1 channels within accuracy, 2 of 2 entries used
        MISS brake: off by up to 0.000000 bar, plus scatter of 0.250000 at line 4, where 0.2 is allowed; the scatter alone is more than that

      """
    expect run_command("team out") == CommandResult { exit_code: 1, stdout }
  })
}

test "a fit that turns, or has too few rows apart, is refused with its channel" with scenarios {
  (fit, rows, message) = each(
    (
      "quadratic",
      "1,1\n0,2\n1,3\n4,4\n9,5\n16,6",
      "team/cars/blue.json: channel oil: its fitted curve changes direction, so it needs another fit or more rows",
    ),
    (
      "cubic",
      "0,1\n0.2,1.1\n5,3.5\n5.2,3.6\n9.8,5.9\n10,6",
      "team/sensors/p.csv: channel oil: a cubic fit needs 4 rows whose signals all differ by more than 5% of their range",
    ),
  )
  with_teams(() => {
    write_sensor("p", "bar,volts\n{rows}\n")
    write_car("blue", CarFile {
      table_entries: 6,
      channels: [ChannelFile { name: "oil", decimals: 1, accuracy: 1.0, fit }],
    })

    expect_refusal("team out", message)
  })
}
