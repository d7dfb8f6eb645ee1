import ./bench

fn scatter_in(rows: Str) -> Scatter { bench.parse("bar,volts\n{rows}").scatter }

test "a curve that meets every row has no scatter, and names no line" {
  expect scatter_in(each("0,1\n10,6", "0,0.1\n0,0.1\n0,0.1\n1,0.7\n9e8,4.9"))
    == Scatter { difference: 0, line: none }
}

test "repeats are measured from the curve through their average" {
  // The curve is 2 bar a volt, and the repeats are 0.1 V to one side and 0.2 V to the other.
  expect scatter_in("0,1\n4,2.9\n\n4,3.2\n4,2.9\n8,5") == Scatter { difference: 400_000, line: 5 }
}

test "between rows that are equally far to the nearest millionth, the earliest is named" {
  (first, second) = each(("2.9", "3.1"), ("3.1", "2.9"))
  expect scatter_in("0,1\n4,{first}\n4,{second}\n8,5") == Scatter { difference: 200_000, line: 3 }
  expect scatter_in("0,1\n4,{first}\n4,{second}\n8,4.8999999\n8,5.1000001\n12,7")
    == Scatter { difference: 200_000, line: 3 }
}

test "a difference is rounded to the nearest millionth" {
  expect scatter_in("0,0\n1,0.9999996\n1,1.0000004\n2,2") == Scatter { difference: 0, line: none }
  expect scatter_in("0,0\n1,0.9999994\n1,1.0000006\n2,2") == Scatter { difference: 1, line: 3 }
}

test "a repeat beyond an end of the curve counts as though it lay as far inside" {
  expect scatter_in("0,1\n10,6.8\n10,5.6\n10,5.6") == Scatter { difference: 1_600_000, line: 3 }
  expect scatter_in("0,0.2\n0,1.4\n0,1.4\n10,6") == Scatter { difference: 1_600_000, line: 2 }
}

test "a repeat that's farther out than the curve is long counts at the other end" {
  rows = each("0,-2\n0,2\n0,2\n0,2\n10,2.5", "10,5\n10,1\n10,1\n10,1\n0,0.5")
  expect scatter_in(rows) == Scatter { difference: 10_000_000, line: 2 }
}

test "a thermistor's repeat lies as far inside in ln R" {
  // The curve starts at 4 ohms, so 1 counts as 16. Each doubling of R adds 1/1200 to 1/T.
  rows = "600,1\n600,8\n600,8\n200,64"
  expect bench.parse("K,ntc_ohms\n{rows}").scatter == Scatter { difference: 300_000_000, line: 2 }
}

test "a thermistor's scatter is in degrees, and not on its axes" {
  // 1/T gains 1/1200 with each doubling of R, so the repeats read 240 K and 400 K.
  rows = "600,1\n300,2\n300,8\n200,16"
  expect bench.parse("K,ntc_ohms\n{rows}").scatter == Scatter { difference: 100_000_000, line: 3 }
}

test "a row where the curve has no value is refused, and not passed over" {
  expect scatter_in("0,0\n1,1e-320\n2,1") fails bench.Problem.far_from_curve(2)
}

test "with a fit, the rows at the very ends count too" {
  // The line is 2 bar a volt.
  rows = each("0.3,1\n-0.1,1\n-0.1,1\n-0.1,1\n10,6", "10.3,6\n9.9,6\n9.9,6\n9.9,6\n0,1")
  expect bench.parse("bar,volts\n{rows}", :line).scatter == Scatter { difference: 300_000, line: 2 }
}

test "a thermistor's fit that reaches a 1/T of zero at a row is refused" {
  // At even steps, a line through a, b and c starts at (5a + 2b - c) / 6.
  rows = "700,1\n700,2\n100,4"
  expect bench.parse("K,ntc_ohms\n{rows}", :line) fails bench.Problem.far_from_curve(2)
}

// Each is one of three levels, and how many millivolts a pair of its repeats stray to one side.
type Strays = List<(u8, i8)> where it.size <= 8

test "on a straight sensor, the scatter is the farthest row's, wherever that row is" (
  strays: Strays,
  falls: Bool,
) {
  // The sensor gives 2 bar a volt. A third repeat balances each pair, so the averages are on its
  // line.
  var rows: List<(Int, Int)> = [(0, 0), (1, 0), (2, 0)]
  for (level, stray) in strays {
    for off in [Int(stray), Int(stray), -2 * Int(stray)] { rows.push((Int(level) % 3, off)) }
  }

  sign = if falls { -1 } else { 1 }
  text = rows.map(((level, off)) => "{sign * 2 * level},{1000 + 1000 * level + off}e-3\n").join("")
  at = rows.find_max_by(row => row.1.abs()) else panic("there are rows")
  farthest = rows[at].1.abs()
  expect scatter_in(text) == Scatter {
    difference: Difference(2000 * farthest),
    line: if farthest > 0 { at + 2 } else { none },
  }
}
