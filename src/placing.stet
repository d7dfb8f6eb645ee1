// Places a table's entries where its curve needs them.
//
// A tolerance gives each count a band of readings that are close enough. The search crosses the
// bands in as few straight lines as it can, adding one line in each round. Entries may sit anywhere
// in their band, which about halves the error of entries that sit on the curve. The search follows
// the logger's rounding exactly, but it keeps only a few paths, so it may miss a shorter table.
part proofs/placing

import ./curve { Curve }
import ./logger { Count, Entry, Table, Value, max_product, max_value }
import ./millionths { Step, Tolerance, TrueValue }

// The readings that are close enough at one count.
data Band { low: Int, high: Int }

// An entry of some path. `at` indexes the bands, and `from` is the entry before it in that path, as
// an index in the round before.
data Knot { at: Int, value: Int, from: Int }

// Each round keeps the knot that got farthest in each of this many strips of the band. The farthest
// of all isn't enough, since the next line may do better from the band's other side, as it does
// where the curve changes the way that it bends.
const strips = 8

// Looks for a table of at most max_entries that's never off by more than `tolerance`.
pub fn place(curve: Curve, tolerance: Tolerance, max_entries: Int) -> Table? {
  // With room for an entry at every count, the search never overlooks a tolerance that can be met.
  claim if curve.goes_one_way()
      and curve.can_be_shown_within(tolerance)
      and max_entries >= curve.truths.size {
    result is not none
  }

  // The logger rounds toward zero, so a falling curve behaves just as its mirror image does.
  sign = if curve.rises() { 1 } else { -1 }
  bands = curve.truths.map(truth => band_around(sign * truth, tolerance, curve.step))
  proof bands_can_be_crossed(bands, curve, sign, tolerance)
  if bands.any(band => band.low > band.high) { return none }

  entries = (try cross(bands, max_entries)).map(knot => {
    Entry { count: Count(Int(curve.first) + knot.at), value: Value(sign * knot.value) }
  })

  Table.of(entries) else panic("the search only draws lines that the logger can, and all one way")
}

fn band_around(truth: Int, tolerance: Tolerance, step: Int) -> Band {
  Band {
    low: max((truth - tolerance).ceil_div(step), -max_value),
    high: min((truth + tolerance).floor_div(step), max_value),
  }
}

// Returns the knots of a path that never falls, from the first band to the last.
fn cross(bands: [Band], max_knots: Int) -> List<Knot>? {
  claim if can_be_crossed(bands) and max_knots >= bands.size { result is not none }

  var rounds: List<List<Knot>> = [starts_in(bands[0])]
  while rounds.size < max_knots {
    // Every round gets at least one count farther.
    invariant rounds.size >= 1
    invariant if can_be_crossed(bands) {
      rounds[rounds.size - 1].size > 0 and every knot in rounds[rounds.size - 1] {
        has_reached(knot, bands, rounds.size - 1) and knot.at < bands.size - 1
      }
    }

    var farthest: [Knot?; strips] = [none; strips]
    for from, knot in rounds[rounds.size - 1] {
      invariant if can_be_crossed(bands) {
        all_have_reached(farthest, bands, rounds.size)
          and (from == 0 or any each in farthest { each is not none })
      }

      draw_lines(bands, knot, from, edit farthest)
    }

    knots = farthest.filter_map(knot => knot)
    if knots.is_empty() { return none }
    if knots.first_where(knot => knot.at == bands.size - 1) is some(end) {
      return path_to(end, rounds)
    }

    rounds.push(knots)
  }

  none
}

// A first knot for each strip: the band's lowest value, and an even spread of the others.
fn starts_in(band: Band) -> List<Knot> {
  claim result.size > 0
  claim if band.low <= band.high {
    every knot in result { knot.at == 0 and band.low <= knot.value <= band.high }
  }

  second = min(band.low + 1, band.high)
  var values = List.filled_by(strips - 1, i => second + (band.high - second) * i / (strips - 2))
  values.insert(0, band.low)
  values.dedup()
  values.map(value => Knot { at: 0, value, from: 0 })
}

fn path_to(end: Knot, rounds: [List<Knot>]) -> List<Knot> {
  var path: List<Knot> = [end]
  for _, knots in reverse rounds { path.push(knots[path[path.size - 1].from]) }
  path.reversed()
}

data Slope { rise: Int, run: Int }

fn Slope.is_below(self, other: Slope) -> Bool { @rise * other.run < other.rise * @run }

// The least whole rise over `run` counts that's at least as steep as this slope.
fn Slope.rise_over(self, run: Int) -> Int { (@rise * run).ceil_div(@run) }

// Follows the lines from `start` for as long as any stays in the bands, and offers their ends.
fn draw_lines(bands: [Band], start: Knot, from: Int, edit farthest: [Knot?]) {
  spec can_go_on =
    can_be_crossed(bands) and has_reached(start, bands, 0) and start.at < bands.size - 1
  claim if can_go_on {
    any each in farthest { each is not none }
  }

  claim every i, each in farthest {
    each == (old farthest)[i]
      or (each is some(knot) and if can_go_on { has_reached(knot, bands, start.at + 1) })
  }

  // A line has stayed in the bands so far if least <= its slope < too_steep. The logger rounds a
  // rising line down, so the line itself may pass up to a step above a band.
  var least = Slope { rise: 0, run: 1 }, too_steep = Slope { rise: 2 * max_value + 1, run: 1 }
  for at in start.at + 1..bands.size {
    invariant least.run > 0 and too_steep.run > 0 and least.rise >= 0
    invariant if at == start.at + 1 {
      least == Slope { rise: 0, run: 1 } and too_steep == Slope { rise: 2 * max_value + 1, run: 1 }
    }

    invariant if can_go_on and at > start.at + 1 {
      any each in farthest { each is not none }
    }

    (band, run) = (bands[at], at - start.at)
    floor = Slope { rise: band.low - start.value, run }
    ceiling = Slope { rise: band.high + 1 - start.value, run }
    if least.is_below(floor) { least = floor }
    if ceiling.is_below(too_steep) { too_steep = ceiling }
    if not least.is_below(too_steep) { return }

    lowest = least.rise_over(run)
    highest = min(too_steep.rise_over(run) - 1, max_product / run)
    prove highest <= band.high - start.value
    if lowest > highest { continue }
    offer(Knot { at, value: start.value + lowest, from }, band, edit farthest)
    offer(Knot { at, value: start.value + highest, from }, band, edit farthest)
  }
}

fn offer(knot: Knot, band: Band, edit farthest: [Knot?]) {
  claim any each in farthest { each is not none }
  claim every i, each in farthest { each == (old farthest)[i] or each == knot }

  strip = strip_of(knot, band)
  if farthest[strip] is some(best) and best.at >= knot.at { return }
  farthest[strip] = knot
}

fn strip_of(knot: Knot, band: Band) -> Int {
  (height, width) = (knot.value - band.low, band.high - band.low + 1)

  // A narrow band has strips to spare, so it keeps the last few counts for each value. There it's
  // the rounding that decides which of them makes the best start for the next line.
  if width <= strips { return height + width * (knot.at % (strips / width)) }

  // The lowest value has a strip to itself. Rounding down often makes it a dead end, and it mustn't
  // crowd out the value above it.
  if height == 0 { return 0 }
  1 + (height - 1) * (strips - 1) / (width - 1)
}
