fn signal(circuit: Str, volts: F64) -> F64? {
  json.decode_strict<Circuit>(circuit).signal_at(volts)
}

test "a pull-up or a pull-down divides the supply with the sensor and its leads" {
  up = `{"type": "pull_up", "ohms": 1000, "supply_volts": 5, "lead_ohms": 2}`
  expect signal(up, 1.0) == 248.0
  expect signal(up, 0.0) == -2.0
  expect signal(up, each(5.0, 6.0)) is none

  down = `{"type": "pull_down", "ohms": 1000, "supply_volts": 5}`
  expect signal(down, 1.0) == 4000.0
  expect signal(down, each(0.0, 6.0)) is none
}

test "the linear circuits" {
  expect signal(`{"type": "direct"}`, 1.5) == 1.5
  expect signal(`{"type": "divider", "top_ohms": 3000, "bottom_ohms": 1000}`, 2.0) == 8.0
  expect signal(`{"type": "amplifier", "gain": -8, "offset_volts": 2.5}`, 0.5) == 0.25
  expect signal(`{"type": "shunt", "ohms": 250}`, 5.0) == 20.0
}

test "a circuit that can't work, or has a misspelled field, is refused" {
  circuit = each(
    `{"type": "shunt", "ohms": 0}`,
    `{"type": "amplifier", "gain": 0}`,
    `{"type": "pull_up", "ohms": 1, "supply_volts": 5, "lead_ohms": -1}`,
    `{"type": "pull_up", "ohms": 1, "supply_volts": 5, "lead_ohm": 1}`,
    `{"type": "direct", "gain": 2}`,
  )
  expect signal(circuit, 1.0) fails json.Error { .. }
}
