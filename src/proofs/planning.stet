// What the claims on Plan mean for a car's faults and misses.
part of planning

spec fn PlannedChannel.gives_reading(self, count: Count) -> Bool {
  @share.calibration.table.reading(count) is not none
}

// A plan's tables only give a reading at counts that their sensors were measured over, and without
// a range, they give one at all of those.
pub proof fn readings_stay_within_the_bench(plan: Plan, count: Count) {
  claim every each in plan.channels {
    if each.channel.range is none or each.gives_reading(count) {
      each.gives_reading(count)
        == curve.is_calibrated(each.sensor, each.channel.circuit, converter_of(plan.logger), count)
    }
  }
}

// A value inside the range never raises a fault. One that isn't inside it always does, except at
// the two thresholds themselves, which are how the range's ends can be read.
pub proof fn faults_follow_the_range(plan: Plan, at: Size, range: Range, count: Count) {
  require at < plan.channels.size and plan.channels[at].channel.range == range

  spec each = plan.channels[at]
  spec table = each.share.calibration.table
  spec converter = converter_of(plan.logger)
  spec is_inside = curve.is_calibrated(each.sensor, each.channel.circuit, converter, count)
    and curve.millionths_at(each.sensor, each.channel.circuit, converter, count) is some(value)
    and range.low.units < value < range.high.units
  claim if is_inside { each.gives_reading(count) }

  // Such a value is only at a threshold if the next count is beyond the calibrated range.
  claim (table.fault_below() < count < table.fault_above())
    == (is_inside
      and curve.is_calibrated(each.sensor, each.channel.circuit, converter, count - 1)
      and curve.is_calibrated(each.sensor, each.channel.circuit, converter, count + 1))
  claim each.gives_reading(count) == (table.fault_below() <= count <= table.fault_above())

  spec run = each.share.calibration.curve
  prove every whole: Curve {
    if whole.goes_one_way()
        and working_range.is_run_for(run, whole, range)
        and whole.first <= count <= whole.last() {
      if range.low.units < whole.truths[Int(count) - whole.first] < range.high.units {
        run.first <= count <= run.last()
          and (run.first < count < run.last()) == (whole.first < count < whole.last())
      } else {
        not (run.first < count < run.last())
      }
    }
  } by {
    working_range.run_has_just_the_inside(run, whole, range, count)
  }
}

// With enough entries, a channel only misses its accuracy if every table for its curve would.
pub proof fn with_enough_entries_no_miss_is_avoidable(plan: Plan, other: Calibration) {
  require sharing.total_needs(plan.channels.map(each => each.share)) <= plan.logger.table_entries
  claim every each in plan.channels {
    if each.share.misses() and other.curve == each.share.calibration.curve {
      other.worst.error + each.scatter.difference > each.channel.accuracy.units
    }
  } by {
    measure.error_is_within_reach(other, each.channel.accuracy.units - each.scatter.difference)
  }
}
