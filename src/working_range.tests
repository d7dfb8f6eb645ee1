import ./millionths { TrueValue }

// The values are whole units, from count 1 on.
fn curve_with(values: [Int]) -> Curve {
  Curve { first: 1, truths: values.map(value => TrueValue(value * 1_000_000)), step: 1_000_000 }
}

// The bench goes just as far as the curve does.
fn counts_for(values: [Int], low: Amount, high: Amount) -> (Count, Count)? {
  (whole, range) = (curve_with(values), Range { low, high })
  if not is_allowed(range, whole, whole.truths.map(truth => BenchValue(truth))) { return none }
  run = try narrow(whole, range)
  (run.first, run.last())
}

const rising: List<Int> = [0, 10, 30, 60, 100, 150]

test "a range is rounded outward to whole counts" {
  expect counts_for(rising, 10, 60) == (2, 4)
  expect counts_for(rising, 9, 61) == (1, 5)
  expect counts_for(rising, 9.999999, 60.000001) == (1, 5)
  expect counts_for(rising, 10.000001, 59.999999) == (2, 4)
  expect counts_for(rising, 35, 40) == (3, 4)
  expect counts_for(rising, 0, 150) == (1, 6)
}

test "a falling curve works alike" {
  falling: List<Int> = [100, 50, 10, -20, -40, -50]
  expect counts_for(falling, -30, 10) == (3, 5)
  expect counts_for(falling, -20, 10.000001) == (2, 4)
  expect counts_for(falling, -50, 100) == (1, 6)
}

test "where the curve is level at an end of the range, only the innermost count is kept" {
  expect counts_for([0, 0, 0, 5, 9, 9], 0, 9) == (3, 5)
  expect counts_for([9, 9, 5, 0, 0, 0], 0, 9) == (2, 4)
}

test "a range that's beyond both the curve and its bench has no run" {
  values = each(rising, rising.reversed())
  expect counts_for(values, -0.000001, 60) is none
  expect counts_for(values, 10, 150.000001) is none
  expect counts_for(values, 150, 200) is none
  expect counts_for(values, -9_000_000_000_000, 9_000_000_000_000) is none
  expect counts_for([7, 7, 7], 7, 8) is none
}

test "where no count reaches an end, the run stops at the curve's, even if it's level there" {
  values: List<Int> = [1, 1, 5, 9, 9]
  run = narrow(curve_with(each(values, values.reversed())), Range { low: 0, high: 10 })
  expect run is some(found) and (found.first, found.last()) == (1, 5)
}

type Rises = List<u8> where 2 <= it.size <= 10

test "the run is the one that trying every run finds" (rises: Rises, falls: Bool, a: u8, b: u8) {
  var values = List<Int>()
  for rise in rises { values.push((values.last() else -4) + Int(rise) % 4) }
  if falls { values.reverse() }
  low = Int(a) % 12 - 4
  high = low + 1 + Int(b) % 6

  var shortest: (Count, Count)? = none
  for size in reverse 1..values.size + 1 {
    for start in 0..=values.size - size {
      run = values[start..start + size]
      if run.any(value => value <= low) and run.any(value => value >= high) {
        shortest = (Count(start + 1), Count(start + size))
      }
    }
  }

  (low_end, high_end) = (Amount.units(low * 1_000_000), Amount.units(high * 1_000_000))
  expect counts_for(values, low_end, high_end) == shortest
}
