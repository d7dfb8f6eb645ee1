{
  "logger": {"adc_bits": 12, "reference_volts": 5, "table_entries": 64},
  "channels": [
    {
      "name": "coolant", "sensor": "ntc-2k5", "decimals": 1, "accuracy": 0.5,
      "circuit": {"type": "pull_up", "ohms": 1000, "supply_volts": 5, "lead_ohms": 0.4}
    },
    {
      "name": "intake_air", "sensor": "ntc-2k5", "decimals": 1, "accuracy": 2,
      "circuit": {"type": "pull_up", "ohms": 3000, "supply_volts": 5}
    },
    {
      "name": "exhaust", "sensor": "exhaust-pt200", "decimals": 0, "accuracy": 5,
      "circuit": {"type": "pull_up", "ohms": 1000, "supply_volts": 5, "lead_ohms": 1.2}
    },
    {
      "name": "oil_pressure", "sensor": "pressure-10bar", "decimals": 3, "accuracy": 0.02,
      "circuit": {"type": "direct"}
    },
    {
      "name": "front_brake", "sensor": "brake-200bar", "decimals": 2, "accuracy": 0.5,
      "circuit": {"type": "shunt", "ohms": 220}
    }
  ]
}
