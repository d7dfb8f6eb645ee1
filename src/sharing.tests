import ./bench
import ./circuit { Shunt }
import ./curve { Converter }
import ./millionths { TrueValue }
import ./samples { Shape, curve_of }

fn demand(shape: Shape, accuracy: Accuracy) -> Demand {
  Demand { curve: shape.curve(200), accuracy }
}

fn needs_of(demand: Demand) -> Int { least_share(demand).needs else panic("it's within reach") }

test "a tighter accuracy gets more entries, and a straight sensor gets two" {
  demands = [demand(:bowl, 2.0), demand(:straight, 1.0), demand(:bowl, 0.5)]
  [loose, straight, tight] = share_out(demands, 18) else panic("there are three channels")
  expect straight.entries() == 2
  expect loose.entries() + tight.entries() == 16

  // Error falls with the square of the lines, so a quarter of it takes twice as many.
  expect (tight.entries() - 1 - 2 * (loose.entries() - 1)).abs() <= 2
}

test "exactly enough entries meet every accuracy, and one fewer costs just the largest table" {
  demands = [demand(:bowl, 0.5), demand(:thermistor, 0.5), demand(:dome, 0.5)]
  enough = demands.sum(each => needs_of(each))
  expect share_out(demands, enough).map(share => share.misses()) == [false, false, false]

  short = share_out(demands, enough - 1)
  expect short.map(share => share.misses()) == [false, true, false]
  expect short[1].needs == short[1].entries() + 1
}

test "between equal channels, the later one goes short" {
  twin = demand(:bowl, 0.5)
  shares = share_out([twin, twin], 2 * needs_of(twin) - 1)
  expect shares.map(share => share.misses()) == [false, true]
}

test "an accuracy that's out of reach takes nothing that the others need" {
  shares = share_out([demand(:thermistor, 0.001), demand(:bowl, 0.5)], 20)
  expect shares[0].needs is none and shares[0].misses() and not shares[1].misses()
  expect entries_used(shares) == 20
}

test "an impossible accuracy gets the spare entries that half a step would" {
  (rival, budget) = (demand(:thermistor, 0.06), each(8, 13, 20))
  impossible = share_out([rival, demand(:thermistor, 0.001)], budget)
  half_step = share_out([rival, demand(:thermistor, 0.05)], budget)
  expect impossible[1].needs is none and half_step[1].needs is not none
  expect impossible.map(share => share.calibration) == half_step.map(share => share.calibration)
}

test "a channel with only two entries still gets close to the best line" {
  share = share_out([demand(:bowl, 0.1)], 2)[0]
  expect share.calibration.worst.error < 7_000_000  // The best is 6.25, and the chord 12.5.
}

test "a channel is improved until it couldn't lose a 500th of its error" {
  share = share_out([demand(each(Shape.all), 0.1)], each(2, 3, 5))[0]
  (curve, error) = (share.calibration.curve, share.calibration.worst.error)
  expect placing.place(curve, Tolerance(error - error.ceil_div(500)), share.entries()) is none
}

test "an error that equals the accuracy meets it" {
  curve = curve_of(3, _ => 0.04)
  expect not share_out([Demand { curve, accuracy: 0.04 }], 2)[0].misses()
  expect share_out([Demand { curve, accuracy: 0.039_999 }], 2)[0].misses()
}

test "the scatter comes off the accuracy, and may leave exactly zero" {
  off_step = Demand { curve: curve_of(3, _ => 0.04), accuracy: 0.34, scatter: 300_000 }
  expect not share_out([off_step], 2)[0].misses()
  expect share_out([Demand { ..off_step, scatter: 300_001 }], 2)[0].misses()

  perfect = Demand { curve: curve_of(11, x => x), accuracy: 0.3, scatter: 300_000 }
  expect not share_out([perfect], 2)[0].misses()
  expect share_out([Demand { ..perfect, scatter: 300_001 }], 99)[0].needs is none
}

test "a channel whose scatter leaves zero is first for spare entries in a shortage" {
  // It's on a step at every count, so an entry at each would be perfect.
  exact = Demand { curve: curve_of(11, x => 100.0 * x * x), accuracy: 0.3, scatter: 300_000 }
  shares = share_out([demand(:bowl, 0.001), exact], 8)
  expect shares.map(share => share.entries()) == [2, 6]
  expect shares[1].needs == 11
}

test "an impossible accuracy counts as half a step or the scatter, whichever is larger" {
  (scatter, counts_as) = each((20_000, Accuracy(0.05)), (400_000, Accuracy(0.4)))
  (rival, budget) = (demand(:thermistor, 0.3), each(30, 40, 50))
  noisy = Demand { ..demand(:thermistor, each(0.001, 0.021)), scatter: Difference(scatter) }
  impossible = share_out([rival, noisy], budget)
  possible = share_out([rival, demand(:thermistor, counts_as)], budget)
  expect impossible[1].needs is none and impossible[1].target == counts_as.units
  expect possible[1].needs is not none
  expect impossible.map(share => share.entries()) == possible.map(share => share.entries())
}

test "a huge budget or accuracy, a perfect table and no channels are all fine" {
  loose = demand(:dome, Accuracy(Amount.units(Int.max_value())))
  perfect = Demand { curve: curve_of(11, x => x), accuracy: 0.000_001 }
  shares = share_out([loose, perfect], Int.max_value())
  expect shares[0].calibration.worst.error <= 50_100
  expect shares[1].entries() == 2 and shares[1].calibration.worst.error == 0
  expect share_out([], 0).is_empty()
}

type Wish = (Shape, Hundredths)
type Hundredths = Int where 1 <= it <= 300
type Wishes = List<Wish> where it.size <= 5

fn demands_for(wishes: Wishes) -> List<Demand> {
  wishes.map(((shape, hundredths)) => {
    Demand { curve: shape.curve(40), accuracy: Accuracy(Amount.units(hundredths * 10_000)) }
  })
}

test "no other choice of channels would meet more accuracies" (wishes: Wishes, spare: u8) {
  demands = demands_for(wishes)
  budget = 2 * demands.size + Int(spare) % 32
  shares = share_out(demands, budget)
  expect entries_used(shares) <= budget

  for choice in 0..1 << shares.size {
    var cost = 0, met = 0
    for i, share in shares {
      needs = if (choice >> i) & 1 == 1 { share.needs } else { none }
      cost += needs else 2
      if needs is not none { met += 1 }
    }

    if cost <= budget { expect shares.count(share => not share.misses()) >= met }
  }
}

test "adding scatter to an accuracy that can be met changes no share" (
  wishes: Wishes,
  scatter: u32,
  spare: u8,
) {
  quiet = demands_for(wishes).filter(demand => demand.accuracy >= 0.05)
  noisy = quiet.map(demand => {
    accuracy = Accuracy(Amount.units(demand.accuracy.units + scatter))
    Demand { curve: demand.curve, accuracy, scatter }
  })

  budget = 2 * quiet.size + Int(spare) % 32
  expect share_out(noisy, budget) == share_out(quiet, budget)
}

// A curve from its rise at each count, whose steps are 100 millionths.
fn curve_rising_by(rises: [u8], sign: Int) -> Curve {
  var truths: List<TrueValue> = [0, TrueValue(sign * 7)]
  for rise in rises {
    truths.push(TrueValue(truths[truths.size - 1] + sign * rise))
  }

  Curve { first: 1, truths, step: 100 }
}

test "an accuracy is out of reach just when it's finer than the nearest step at some count" (
  rises: List<u8>,
  falls: Bool,
) {
  curve = curve_rising_by(rises, if falls { -1 } else { 1 })
  finest = curve.truths.map(truth => min(truth.abs() % 100, 100 - truth.abs() % 100)).max()
    else panic("a curve has counts")
  demands = [finest, finest - 1][..].map(units => {
    Demand { curve, accuracy: Accuracy(Amount.units(units)) }
  })

  [reached, beyond] = share_out(demands, 2 * curve.truths.size) else panic("there are two channels")
  expect reached.needs is not none and not reached.misses()
  expect beyond.needs is none and beyond.misses()
}

type Rises = List<u8> where it.size <= 60
type Channels = List<(Rises, Hundredths)> where it.size <= 4

test "a channel that goes short has fewer entries than it's said to need, and that many cure it" (
  channels: Channels,
  spare: u8,
) {
  demands = channels.map(((rises, units)) => {
    Demand { curve: curve_rising_by(rises, 1), accuracy: Accuracy(Amount.units(40 + units / 4)) }
  })

  shares = share_out(demands, 2 * demands.size + Int(spare) % 16)
  for share in shares {
    if share.misses() and share.needs is some(needs) { expect share.entries() < needs }
  }

  for i, share in share_out(demands, shares.sum(each => each.needs else 2)) {
    expect share.misses() == (shares[i].needs is none)
  }
}

test "freed entries go to the miss that lacks the fewest, and between equals, the earlier" {
  short = share_out([demand(:bowl, 0.1)], 2)[0]
  each_needs: List<Size?> = [none, 5, 4, 4]
  shares = each_needs.map(needs => Share { ..short, needs })
  expect easiest_to_cure(shares, unused: 1) is none
  expect easiest_to_cure(shares, unused: each(2, 3)) == 2
}

// The search finds four entries for this, and later a closer table of three. That's too rare to
// draw.
fn shrinking_demand() -> Demand {
  sensor = bench.parse("bar,milliamps\n0,3.983\n7.5,8.005\n15,11.933\n22.5,16.007\n30,20.047")
  converter = Converter { bits: 10, reference_volts: 5.0 }
  Demand {
    curve: curve.combine(sensor, :shunt(Shunt { ohms: 250.0 }), converter, 1),
    accuracy: 0.1,
  }
}

test "entries are only left unused if they would help no channel, even one that's ok" (
  wishes: Wishes,
  place: u8,
  spare: u8,
) {
  var demands = demands_for(wishes)
  demands.insert(Int(place) % (demands.size + 1), shrinking_demand())
  enough = demands.sum(each => least_share(each).entries())
  budget = max(enough - 2 + Int(spare) % 6, 2 * demands.size)
  shares = share_out(demands, budget)
  for share in shares {
    (curve, error) = (share.calibration.curve, share.calibration.worst.error)
    room = share.entries() + budget - entries_used(shares)
    if share.misses() and share.needs is some(needs) { expect needs > room }
    if error > 0 {
      expect placing.place(curve, Tolerance(error - error.ceil_div(1024)), room) is none
    }
  }
}

test "no table depends on which impossible accuracy is asked for" (
  wishes: Wishes,
  impossible: Wish,
  place: u8,
  spare: u8,
) {
  var demands = demands_for(wishes)
  at = Int(place) % (demands.size + 1)
  demands.insert(at, Demand { curve: impossible.0.curve(40), accuracy: 0.04 })
  budget = 2 * demands.size + Int(spare) % 32
  before = share_out(demands, budget)
  expect before[at].needs is none

  demands[at].accuracy = Accuracy(Amount.units(impossible.1 * 100))
  for i, share in share_out(demands, budget) {
    expect share.calibration.table == before[i].calibration.table
  }
}
