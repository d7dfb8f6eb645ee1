// Shares a logger's entries among a car's channels. Each starts with the least table that meets its
// accuracy, the largest of those are cut back until the rest fit, and what's left is then spent.
import ./curve { Curve }
import ./logger { Entry, Table }
import ./measure { Calibration }
import ./millionths { Amount, Difference, Tolerance }
import ./placing

// The most that a channel's worst error and its scatter may add up to.
pub type Accuracy = Amount where it > 0, "must be more than 0"

pub data Demand { curve: Curve, accuracy: Accuracy, scatter: Difference = 0 }

// The millionths that the scatter leaves for the table's error. It may be zero, or less.
fn Demand.allowance(self) -> Int { @accuracy.units - @scatter }

// What one channel was given.
pub data Share {
  target: Difference,  // The error that its table aims for. See has_target_for.
  calibration: Calibration,
  needs: Size?,  // The fewest entries found that meet the accuracy, or none if no table does.
}

pub fn Share.entries(self) -> Size { @calibration.table.size() }
pub fn Share.misses(self) -> Bool { @needs is none or @calibration.worst.error > @target }

// The entries that a miss lacks to meet its needs. It's none if it's ok, or no table would cure it.
fn Share.lacks(self) -> Int? {
  if @misses() and @needs is some(needs) { needs - @entries() } else { none }
}

pub fn entries_used(shares: [Share]) -> Int { shares.sum(share => share.entries()) }

// The same for claims, where it can't overflow.
pub spec fn total_entries(shares: [Share]) -> Int {
  shares.sum(share => share.calibration.table.entries.size)
}

// Returns a share for each demand, in the same order.
pub fn share_out(demands: [Demand], budget: Int) -> List<Share> {
  require budget >= 2 * demands.size
  proved require every demand in demands { demand.curve.goes_one_way() }
  claim total_entries(result) <= budget
  claim result.size == demands.size
  claim every i, share in result { answers(share, demands[i]) }
  claim every i, share in result {
    are_true_needs(share.needs, share.calibration.curve, demands[i].accuracy, demands[i].scatter)
  }

  claim if total_needs(result) <= budget { all_met_that_can_be(result) }
  claim no_miss_has_room(result, budget)

  least = least_shares(demands)
  proof sum_same(least, share => share.calibration.table.entries.size, share => share.needs else 2)

  var shares = copy least
  cut_back(edit shares, budget)
  spend_the_rest(edit shares, least, budget)
  shares
}

// Asking for more of what no table can give takes nothing from another channel.
pub proof fn impossible_accuracies_are_alike(these: [Demand], those: [Demand], budget: Int) {
  require these.size == those.size and budget >= 2 * these.size
  require every i, demand in these { demand.curve.goes_one_way() and asks_alike(demand, those[i]) }

  // It's about runs that finish.
  require every demand in these { least_share(demand) returns _ }
  require every demand in those { least_share(demand) returns _ }
  claim if share_out(these, budget) returns ours and share_out(those, budget) returns theirs {
    ours == theirs
  }

  prove every i in 0..these.size { identical(least_share(these[i]), least_share(those[i])) } by {
    measure.error_is_within_reach(least_share(these[i]).calibration, these[i].allowance())
    measure.error_is_within_reach(least_share(those[i]).calibration, those[i].allowance())
  }
}

// Whether these are the same demand, or differ only in accuracies that no table can meet.
spec fn asks_alike(one: Demand, other: Demand) -> Bool {
  one.curve == other.curve
    and one.scatter == other.scatter
    and (one.accuracy == other.accuracy or (is_impossible(one) and is_impossible(other)))
}

spec fn is_impossible(demand: Demand) -> Bool {
  not demand.curve.can_be_shown_within(demand.accuracy.units - demand.scatter)
}

spec fn answers(share: Share, demand: Demand) -> Bool {
  share.calibration.curve == demand.curve and has_target_for(share, demand.accuracy, demand.scatter)
}

// A table aims for what the scatter leaves of the accuracy. If no table can meet that, it aims for
// half a step or the scatter, whichever is larger.
pub spec fn has_target_for(share: Share, accuracy: Accuracy, scatter: Difference) -> Bool {
  if share.needs is none {
    share.target == max(share.calibration.curve.step.ceil_div(2), scatter)
  } else {
    share.target + scatter == accuracy.units
  }
}

// Some table of that size meets the accuracy. If it's none, then at some count no value that the
// logger can show is close enough, so no table of any size does.
pub spec fn are_true_needs(
  needs: Size?,
  curve: Curve,
  accuracy: Accuracy,
  scatter: Difference,
) -> Bool {
  match needs {
    some(entries) => any met: Calibration {
      met.curve == curve
        and met.table.size() == entries
        and met.worst.error + scatter <= accuracy.units
    }
    none => not curve.can_be_shown_within(accuracy.units - scatter)
  }
}

// A channel whose accuracy is out of reach still takes the two entries that any table has.
pub spec fn total_needs(shares: [Share]) -> Int { shares.sum(share => share.needs else 2) }

spec fn all_met_that_can_be(shares: [Share]) -> Bool {
  every share in shares { share.needs is none or not share.misses() }
}

// No channel misses while enough entries to meet its needs are unused.
pub spec fn no_miss_has_room(shares: [Share], budget: Int) -> Bool {
  every share in shares { not can_be_cured(share, budget - total_entries(shares)) }
}

spec fn can_be_cured(share: Share, unused: Int) -> Bool {
  share.misses() and share.needs is some(needs) and needs <= share.entries() + unused
}

// Whether these are the same channels, whatever has become of their tables.
spec fn same_channels(after: [Share], before: [Share]) -> Bool {
  after.size == before.size and every i in 0..after.size {
    after[i].calibration.curve == before[i].calibration.curve
      and after[i].target == before[i].target
      and after[i].needs == before[i].needs
  }
}

spec fn none_is_worse(after: [Share], before: [Share]) -> Bool {
  after.size == before.size and every i in 0..after.size {
    after[i].calibration.worst.error <= before[i].calibration.worst.error
  }
}

// This is the only step of sharing that sees the accuracies that were asked for.
fn least_shares(demands: [Demand]) -> List<Share> {
  proved require every demand in demands { demand.curve.goes_one_way() }
  claim result.size == demands.size
  claim every i, share in result { identical(share, least_share(demands[i])) }
  claim every share in result { share.entries() == (share.needs else 2) }
  claim all_met_that_can_be(result)
  claim every i, share in result {
    answers(share, demands[i])
      and are_true_needs(share.needs, demands[i].curve, demands[i].accuracy, demands[i].scatter)
  }

  demands.map(demand => least_share(demand))
}

// The smallest table found that meets the demand, whatever the budget.
fn least_share(demand: Demand) -> Share {
  proved require demand.curve.goes_one_way()
  claim answers(result, demand)
  claim are_true_needs(result.needs, demand.curve, demand.accuracy, demand.scatter)
  claim result.entries() == (result.needs else 2)
  claim result.needs is none or not result.misses()

  allowance = demand.allowance()
  fallback = blank(demand.curve)

  // An accuracy may be so large that the search would overflow, so it's never allowed more error
  // than the fallback has. That can't put an accuracy out of reach, since the fallback reaches it.
  capped = min(allowance, fallback.worst.error)
  proof measure.error_is_within_reach(fallback, fallback.worst.error)

  // There's no tolerance if the scatter alone is more than the accuracy.
  if Tolerance.of(capped) is some(tolerance)
      and attempt(demand.curve, tolerance, max_entries: demand.curve.truths.size) is some(found) {
    return Share { target: Difference(allowance), needs: found.table.size(), calibration: found }
  }

  half_step = demand.curve.step.ceil_div(2)
  Share { target: Difference(max(half_step, demand.scatter)), needs: none, calibration: fallback }
}

// Takes back the largest tables until the rest fit, which leaves as many as possible that meet
// their accuracy. Between equals, the channel that's listed later gives way.
fn cut_back(edit shares: List<Share>, budget: Int) {
  claim total_entries(shares) <= budget
  claim same_channels(shares, old shares)
  claim if total_entries(old shares) <= budget { shares == old shares }

  while entries_used(shares) > budget {
    largest = shares.map(share => share.entries()).max() else 0
    at = shares.find_last_where(share => share.entries() == largest and largest > 2)
      else panic("the budget has two entries for each channel")
    shares[at].calibration = blank(shares[at].calibration.curve)
  }
}

// Spends the unused entries on misses that they would cure, and otherwise on whichever channel is
// worst for its target, until they would help none. A closer table can also be a smaller one, so
// misses get another chance after each.
fn spend_the_rest(edit shares: List<Share>, least: [Share], budget: Int) {
  require entries_used(shares) <= budget
  proved require same_channels(shares, least)
  proved require every share in least { share.entries() == (share.needs else 2) }
  proved require all_met_that_can_be(least)
  claim total_entries(shares) <= budget
  claim same_channels(shares, old shares)
  claim none_is_worse(shares, old shares)
  claim no_miss_has_room(shares, budget)

  var asks = List.filled(shares.size, Ask { error_divisor: first_divisor, room: 0 })
  loop {
    cure_misses(edit shares, least, budget)
    (at, ask) = neediest(shares, asks, budget - entries_used(shares)) else return
    asks[at] = ask
    match improved(shares[at].calibration, ask) {
      some(better) => shares[at].calibration = better
      none => asks[at].error_divisor *= 2
    }
  }
}

// Gives channels that were cut back their least tables again, for as long as one fits.
fn cure_misses(edit shares: List<Share>, least: [Share], budget: Int) {
  proved require total_entries(shares) <= budget and same_channels(shares, least)
  proved require every share in least { share.entries() == (share.needs else 2) }
  proved require all_met_that_can_be(least)
  claim total_entries(shares) <= budget and same_channels(shares, least)
  claim none_is_worse(shares, old shares)
  claim no_miss_has_room(shares, budget)

  while easiest_to_cure(shares, budget - entries_used(shares)) is some(at) {
    shares[at].calibration = least[at].calibration
  }
}

// Of the misses whose needs the unused entries would meet, returns the one that lacks the fewest.
// Between equals, it's the one that's listed earlier.
fn easiest_to_cure(shares: [Share], unused: Int) -> Int? {
  claim match result {
    some(at) => 0 <= at < shares.size and can_be_cured(shares[at], unused)
    none => every share in shares { not can_be_cured(share, unused) }
  }

  var found: Int? = none, fewest = 0
  for at, share in shares {
    lacks = share.lacks() else continue
    if lacks <= unused and (found is none or lacks < fewest) { (found, fewest) = (at, lacks) }
  }

  found
}

// Asks a channel to lose its error divided by `error_divisor`, in at most `room` entries.
data Ask { error_divisor: Int, room: Int }

// A channel is first asked to lose a 16th of its error. Each time that it can't, it's asked for
// half as much, until a 1,024th is too much.
const first_divisor = 16
const last_divisor = 1024

// A channel that has more room than it was last asked with starts afresh.
fn Ask.with_room(self, room: Int) -> Ask {
  Ask { error_divisor: if room > @room { first_divisor } else { @error_divisor }, room }
}

// Of the channels that may still improve, returns the one with the most error for its target, and
// what to ask of it. Between equals, it's the one that's listed earlier.
fn neediest(shares: [Share], asks: [Ask], unused: Int) -> (Int, Ask)? {
  claim if result is some((at, ask)) {
    0 <= at < shares.size and ask.room == shares[at].entries() + unused
  }

  var found: (Int, Ask)? = none, highest = 0.0
  for at, share in shares {
    ask = asks[at].with_room(share.entries() + unused)
    if share.calibration.worst.error == 0 or ask.error_divisor > last_divisor { continue }

    // Where the scatter leaves a target of zero, this is infinite, and the channel comes first.
    ratio = F64(share.calibration.worst.error) / F64(share.target)
    if ratio > highest { (found, highest) = ((at, ask), ratio) }
  }

  found
}

// Returns a closer table that does what's asked, if the search finds one.
fn improved(current: Calibration, ask: Ask) -> Calibration? {
  error = current.worst.error
  attempt(current.curve, Tolerance(error - error.ceil_div(ask.error_divisor)), ask.room)
}

// Asks the search for a table, and measures it rather than trusting it.
fn attempt(curve: Curve, tolerance: Tolerance, max_entries: Int) -> Calibration? {
  claim if result is some(found) {
    found.curve == curve and found.worst.error <= tolerance and found.table.size() <= max_entries
  }

  claim if curve.goes_one_way()
      and curve.can_be_shown_within(tolerance)
      and max_entries >= curve.truths.size {
    result is not none
  }

  calibration = Calibration(curve, try placing.place(curve, tolerance, max_entries))
  if calibration.worst.error > tolerance or calibration.table.size() > max_entries {
    panic("the search keeps to its tolerance and its entries")
  }

  calibration
}

// Two entries that read 0 everywhere, as a start for spend_the_rest to improve on.
fn blank(curve: Curve) -> Calibration {
  claim result.curve == curve and result.table.size() == 2

  ends = [Entry { count: curve.first, value: 0 }, Entry { count: curve.last(), value: 0 }]
  Calibration(curve, Table.of(ends[..]) else panic("a flat line can't overflow"))
}
