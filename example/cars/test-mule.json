{
  "logger": {"adc_bits": 10, "reference_volts": 3.3, "table_entries": 24},
  "channels": [
    {
      "name": "coolant", "sensor": "ntc-2k5", "decimals": 1, "accuracy": 1,
      "circuit": {"type": "pull_up", "ohms": 1000, "supply_volts": 3.3}
    },
    {
      "name": "oil_temp", "sensor": "ntc-2k5", "decimals": 1, "accuracy": 0.5,
      "circuit": {"type": "pull_down", "ohms": 470, "supply_volts": 3.3}
    },
    {
      "name": "oil_pressure", "sensor": "pressure-10bar", "decimals": 2, "accuracy": 0.1,
      "circuit": {"type": "divider", "top_ohms": 10000, "bottom_ohms": 20000}
    }
  ]
}
