// Shares a logger's entries among a car's channels.
import ./curve { Curve }
import ./logger { Entry, Table }
import ./measure { Calibration }
import ./millionths { Amount, Difference, Tolerance }
import ./placing

// The most that a channel's worst error and its scatter may add up to.
pub type Accuracy = Amount where it > 0, "must be more than 0"

pub data Demand { curve: Curve, accuracy: Accuracy, scatter: Difference = 0 }

// The millionths that the scatter leaves for the table's error. It may be zero, or less.
fn Demand.allowance(self) -> Int { @accuracy.units - @scatter }

// What one channel was given.
pub data Share {
  target: Difference,  // The error that its table aims for. See has_target_for.
  calibration: Calibration,
  needs: Size?,  // The fewest entries found that meet the accuracy, or none if no table does.
}

pub fn Share.entries(self) -> Size { @calibration.table.size() }
pub fn Share.misses(self) -> Bool { @needs is none or @calibration.worst.error > @target }

fn entries_used(shares: [Share]) -> Int { shares.sum(share => share.entries()) }

// The same for claims, where it can't overflow.
pub spec fn total_entries(shares: [Share]) -> Int {
  shares.sum(share => share.calibration.table.entries.size)
}

// Returns a share for each demand, in the same order.
pub fn share_out(demands: [Demand], budget: Int) -> List<Share> {
  require budget >= 2 * demands.size
  proved require every demand in demands { demand.curve.goes_one_way() }
  claim total_entries(result) <= budget
  claim result.size == demands.size
  claim every i, share in result { answers(share, demands[i]) }
  claim every i, share in result {
    are_true_needs(share.needs, share.calibration.curve, demands[i].accuracy, demands[i].scatter)
  }

  claim if total_needs(result) <= budget { all_met_that_can_be(result) }
  claim no_miss_has_room(result, budget)

  least = least_shares(demands)
  proof sum_same(least, share => share.calibration.table.entries.size, share => share.needs else 2)

  var shares = copy least
  cut_back(edit shares, budget)
  spend_the_rest(edit shares, least, budget)
  shares
}

// Asking for more of what no table can give takes nothing from another channel.
pub proof fn impossible_accuracies_are_alike(these: [Demand], those: [Demand], budget: Int) {
  require these.size == those.size and budget >= 2 * these.size
  require every i, demand in these { demand.curve.goes_one_way() and asks_alike(demand, those[i]) }

  // It's about runs that finish.
  require every demand in these { least_share(demand) returns _ }
  require every demand in those { least_share(demand) returns _ }
  claim if share_out(these, budget) returns ours and share_out(those, budget) returns theirs {
    ours == theirs
  }

  prove every i in 0..these.size { identical(least_share(these[i]), least_share(those[i])) } by {
    measure.error_is_within_reach(least_share(these[i]).calibration, these[i].allowance())
    measure.error_is_within_reach(least_share(those[i]).calibration, those[i].allowance())
  }
}

// Whether these are the same demand, or differ only in accuracies that no table can meet.
spec fn asks_alike(one: Demand, other: Demand) -> Bool {
  one.curve == other.curve
    and one.scatter == other.scatter
    and (one.accuracy == other.accuracy or (is_impossible(one) and is_impossible(other)))
}

spec fn is_impossible(demand: Demand) -> Bool {
  not demand.curve.can_be_shown_within(demand.accuracy.units - demand.scatter)
}

spec fn answers(share: Share, demand: Demand) -> Bool {
  share.calibration.curve == demand.curve and has_target_for(share, demand.accuracy, demand.scatter)
}

// A table aims for what the scatter leaves of the accuracy. If no table can meet that, it aims for
// half a step or the scatter, whichever is larger.
pub spec fn has_target_for(share: Share, accuracy: Accuracy, scatter: Difference) -> Bool {
  if share.needs is none {
    share.target == max(share.calibration.curve.step.ceil_div(2), scatter)
  } else {
    share.target + scatter == accuracy.units
  }
}

// Some table of that size meets the accuracy. If it's none, then at some count no value that the
// logger can show is close enough, so no table of any size does.
pub spec fn are_true_needs(
  needs: Size?,
  curve: Curve,
  accuracy: Accuracy,
  scatter: Difference,
) -> Bool {
  match needs {
    some(entries) => any met: Calibration {
      met.curve == curve
        and met.table.size() == entries
        and met.worst.error + scatter <= accuracy.units
    }
    none => not curve.can_be_shown_within(accuracy.units - scatter)
  }
}

// A channel whose accuracy is out of reach still takes the two entries that any table has.
pub spec fn total_needs(shares: [Share]) -> Int { shares.sum(share => share.needs else 2) }

spec fn all_met_that_can_be(shares: [Share]) -> Bool {
  every share in shares { share.needs is none or not share.misses() }
}

// No channel misses while enough entries to meet its needs are unused.
pub spec fn no_miss_has_room(shares: [Share], budget: Int) -> Bool {
  every share in shares { not can_be_cured(share, budget - total_entries(shares)) }
}

spec fn can_be_cured(share: Share, unused: Int) -> Bool {
  share.misses() and share.needs is some(needs) and needs <= share.entries() + unused
}

// Whether these are the same channels, whatever has become of their tables.
spec fn same_channels(after: [Share], before: [Share]) -> Bool {
  after.size == before.size and every i in 0..after.size {
    after[i].calibration.curve == before[i].calibration.curve
      and after[i].target == before[i].target
      and after[i].needs == before[i].needs
  }
}

// This is the only step of sharing that sees the accuracies that were asked for.
fn least_shares(demands: [Demand]) -> List<Share> {
  proved require every demand in demands { demand.curve.goes_one_way() }
  claim result.size == demands.size
  claim every i, share in result { identical(share, least_share(demands[i])) }
  claim every share in result { share.entries() == (share.needs else 2) }
  claim all_met_that_can_be(result)
  claim every i, share in result {
    answers(share, demands[i])
      and are_true_needs(share.needs, demands[i].curve, demands[i].accuracy, demands[i].scatter)
  }

  demands.map(demand => least_share(demand))
}

// The smallest table found that meets the demand, whatever the budget.
fn least_share(demand: Demand) -> Share {
  proved require demand.curve.goes_one_way()
  claim answers(result, demand)
  claim are_true_needs(result.needs, demand.curve, demand.accuracy, demand.scatter)
  claim result.entries() == (result.needs else 2)
  claim result.needs is none or not result.misses()

  allowance = demand.allowance()
  fallback = blank(demand.curve)

  // Capping the tolerance can't put it out of reach, since the fallback reaches its own error.
  proof measure.error_is_within_reach(fallback, fallback.worst.error)
  if Tolerance.of(min(allowance, fallback.worst.error)) is some(tolerance)
      and attempt(demand.curve, tolerance, max_entries: demand.curve.truths.size) is some(found) {
    return Share { target: Difference(allowance), needs: found.table.size(), calibration: found }
  }

  half_step = demand.curve.step.ceil_div(2)
  Share { target: Difference(max(half_step, demand.scatter)), needs: none, calibration: fallback }
}

// Takes back the largest tables until the rest fit, which leaves as many as possible that meet
// their accuracy. Between equals, the channel that's listed later gives way.
fn cut_back(edit shares: List<Share>, budget: Int) {
  claim total_entries(shares) <= budget
  claim same_channels(shares, old shares)
  claim if total_entries(old shares) <= budget { shares == old shares }

  while entries_used(shares) > budget {
    largest = shares.map(share => share.entries()).max() else 0
    at = shares.find_last_where(share => share.entries() == largest and largest > 2)
      else panic("the budget has two entries for each channel")
    shares[at].calibration = blank(shares[at].calibration.curve)
  }
}

// A channel is first asked to lose a 16th of its error. Each time that it can't, it's asked for
// half as much, until a 1,024th is too much.
const first_divisor = 16
const last_divisor = 1024

// What to ask of a channel next, and the most entries that it could take when it was last asked.
data Ask { divisor: Int, room: Int }

// A closer table can also be a smaller one. That gives the other channels more room than they were
// last asked with, so they start afresh.
fn Ask.divisor_with(self, room: Int) -> Int {
  if room > @room { first_divisor } else { @divisor }
}

// Keeps improving whichever channel is worst for its target, until none can be improved with the
// entries that are left. But a channel that was cut back gets its least table as soon as that fits.
fn spend_the_rest(edit shares: List<Share>, least: [Share], budget: Int) {
  require entries_used(shares) <= budget
  proved require same_channels(shares, least)
  proved require every share in least { share.entries() == (share.needs else 2) }
  proved require all_met_that_can_be(least)
  claim total_entries(shares) <= budget
  claim same_channels(shares, old shares)
  claim every i, share in shares {
    share.calibration.worst.error <= (old shares)[i].calibration.worst.error
  }

  claim no_miss_has_room(shares, budget)

  var asks = List.filled(shares.size, Ask { divisor: first_divisor, room: 0 })
  loop {
    invariant total_entries(shares) <= budget and same_channels(shares, least)

    unused = budget - entries_used(shares)
    if easiest_to_cure(shares, unused) is some(cured) {
      shares[cured].calibration = least[cured].calibration
      continue
    }

    at = neediest(shares, asks, unused) else return
    (error, room) = (shares[at].calibration.worst.error, shares[at].entries() + unused)
    asks[at] = Ask { divisor: asks[at].divisor_with(room), room }
    tolerance = Tolerance(error - error.ceil_div(asks[at].divisor))
    match attempt(shares[at].calibration.curve, tolerance, room) {
      some(better) => shares[at].calibration = better
      none => asks[at].divisor *= 2
    }
  }
}

// Of the misses whose needs the unused entries would meet, returns the first that lacks the fewest.
fn easiest_to_cure(shares: [Share], unused: Int) -> Int? {
  claim match result {
    some(at) => 0 <= at < shares.size and can_be_cured(shares[at], unused)
    none => every share in shares { not can_be_cured(share, unused) }
  }

  var found: Int? = none, most = unused
  for at, share in shares {
    invariant most <= unused and match found {
      some(i) => 0 <= i < shares.size and can_be_cured(shares[i], unused)
      none => most == unused and every i in 0..at { not can_be_cured(shares[i], unused) }
    }

    if share.misses() and share.needs is some(needs) and needs - share.entries() <= most {
      (found, most) = (at, needs - share.entries() - 1)
    }
  }

  found
}

// Of the channels that may still improve, returns the one with the most error for its target.
fn neediest(shares: [Share], asks: [Ask], unused: Int) -> Int? {
  var found: Int? = none, highest = 0.0
  for at, share in shares {
    if share.calibration.worst.error == 0 { continue }

    // Where the scatter leaves a target of zero, this is infinite, and the channel comes first.
    ratio = F64(share.calibration.worst.error) / F64(share.target)
    divisor = asks[at].divisor_with(share.entries() + unused)
    if divisor <= last_divisor and ratio > highest { (found, highest) = (at, ratio) }
  }

  found
}

// Asks the search for a table, and measures it rather than trusting it.
fn attempt(curve: Curve, tolerance: Tolerance, max_entries: Int) -> Calibration? {
  claim if result is some(found) {
    found.curve == curve and found.worst.error <= tolerance and found.table.size() <= max_entries
  }

  claim if curve.goes_one_way()
      and curve.can_be_shown_within(tolerance)
      and max_entries >= curve.truths.size {
    result is not none
  }

  calibration = Calibration(curve, try placing.place(curve, tolerance, max_entries))
  if calibration.worst.error > tolerance or calibration.table.size() > max_entries {
    panic("the search keeps to its tolerance and its entries")
  }

  calibration
}

// Two entries that read 0 everywhere, as a start for spend_the_rest to improve on.
fn blank(curve: Curve) -> Calibration {
  claim result.curve == curve and result.table.size() == 2

  ends = [Entry { count: curve.first, value: 0 }, Entry { count: curve.last(), value: 0 }]
  Calibration(curve, Table.of(ends[..]) else panic("a flat line can't overflow"))
}
