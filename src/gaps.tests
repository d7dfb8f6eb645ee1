import ./bench

fn gap_in(file: Str) -> Gap? { find_wide(bench.parse(file).values) }

test "a wide gap is found at either end or in the middle, in any order and with repeats" {
  expect find_wide([0, 56, 100]) == Gap { low: 0, high: 56 }
  expect find_wide([100, 44, 0, 44, 100]) == Gap { low: 44, high: 100 }
  expect find_wide([28, -50, 50, -28]) == Gap { low: -28, high: 28 }
}

test "fewer than three different values have no gap" {
  values: List<BenchValue> = [0, 10, 0, 10]
  expect find_wide(values[..each(0..=4)]) is none
}

test "exactly 55% isn't wide, and a millionth more is, whatever floating point makes of them" {
  (low, edge, high) = each(
    ("0", "5.50000", "10"),
    ("0.1", "0.21000", "0.3"),
    ("-1.1", "0.11000", "1.1"),
    ("-999999999.9", "99999999.99000", "999999999.9"),
  )
  expect gap_in("bar,volts\n{low},1\n{edge}{each("0", "04")},2\n{high},3") is none
  expect gap_in("bar,volts\n{low},1\n{edge}{each("06", "1")},2\n{high},3") is not none
}

test "values that are the same to the nearest millionth count as one" {
  expect gap_in("bar,volts\n0,1\n0.0000004,2\n10,3") is none
  expect gap_in("bar,volts\n0,1\n0.0000006,2\n10,3") == Gap { low: 1, high: 10_000_000 }
}

test "the largest values that a bench can have round to 1e9" {
  expect gap_in("bar,volts\n-999999999.9999999,1\n-2e8,2\n999999999.9999999,3")
    == Gap { low: -200_000_000_000_000, high: 1_000_000_000_000_000 }
}

test "a gap is in the values, and not in the signal or on a thermistor's axes" {
  expect gap_in("degC,ntc_ohms\n-20,15462\n60,596\n140,71") is none
  expect gap_in("degC,ntc_ohms\n-20,15462\n50,830\n140,71")
    == Gap { low: 50_000_000, high: 140_000_000 }
}
