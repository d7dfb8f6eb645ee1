import ./measure { Calibration }
import ./samples { Shape, curve_of }

const plenty = 100_000

fn placed(curve: Curve, tolerance: Tolerance) -> Table {
  table = place(curve, tolerance, plenty) else panic("the tolerance is at least half a step")
  expect Calibration(curve, table).worst.error <= tolerance
  table
}

test "a straight sensor takes two entries" {
  expect placed(Shape.straight.curve(1000), 100_000).size() == 2
}

test "entries crowd where the curve bends" {
  table = placed(Shape.dome.curve(2000), 150_000)
  expect table.entries.count(entry => entry.count < 500) > table.size() / 2
}

test "an entry leaves the curve when that helps" {
  // The chord of this bowl is off by 12.5, and the best line by half of that.
  expect placed(Shape.bowl.curve(1000), 6_400_000).size() == 2
}

test "there's no table if the entries are too few, or the tolerance is finer than a step allows" {
  curve = Shape.thermistor.curve(500)
  size = placed(curve, 300_000).size()
  expect place(curve, 300_000, size) is not none
  expect place(curve, 300_000, size - 1) is none
  expect place(curve, 40_000, plenty) is none
}

test "a straight line is split if the logger's product would overflow" {
  sign = each(1.0, -1.0)
  curve = curve_of(65_534, x => sign * 3276.7 * (2.0 * x - 1.0))
  expect placed(curve, 200_000).size() == 3
}

test "any curve that goes one way gets a table within any tolerance of half a step or more" (
  start: i16,
  rises: List<u8>,
  falls: Bool,
  slack: u8,
) {
  sign = if falls { -1 } else { 1 }
  var truths: List<TrueValue> = [TrueValue(start), TrueValue(start)]
  for rise in rises {
    truths.push(TrueValue(truths[truths.size - 1] + sign * rise))
  }

  table = placed(Curve { first: 7, truths, step: 100 }, 50 + Int(slack))
  expect table.entries.map(entry => sign * entry.value).is_sorted()
}

// The true least number of entries, from trying every line between every two possible entries.
fn fewest_entries(curve: Curve, tolerance: Int) -> Int {
  // fewest[at] has each value that's close enough there, and the fewest entries that reach it.
  var fewest = List<List<(Int, Int)>>()
  for at, truth in curve.truths {
    var here = List<(Int, Int)>()
    for value in (truth - tolerance) / curve.step - 1..=(truth + tolerance) / curve.step + 1 {
      if (value * curve.step - truth).abs() > tolerance { continue }
      var best = if at == 0 { 1 } else { plenty }
      for before in 0..at {
        for (start, entries) in fewest[before] {
          if entries + 1 < best and is_close(curve.truths[before..=at], start, value, tolerance) {
            best = entries + 1
          }
        }
      }

      here.push((value, best))
    }

    fewest.push(here)
  }

  fewest[fewest.size - 1].map(((_, entries)) => entries).min() else panic("some value is close")
}

fn is_close(truths: [TrueValue], start: Int, end: Int, tolerance: Int) -> Bool {
  for along, truth in truths {
    shown = start + (end - start) * along / (truths.size - 1)
    if (shown * 100_000 - truth).abs() > tolerance { return false }
  }

  true
}

test "on small curves, the search is as good as trying everything" {
  curve = each(Shape.all).curve(120)
  tolerance = each(60_000, 80_000, 100_000, 150_000, 250_000, 500_000)
  expect placed(curve, tolerance).size() == fewest_entries(curve, tolerance)
}
