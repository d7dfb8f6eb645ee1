// A car's description, and the plan of tables that's made from it.
import json { Json }
import ./bench { Bench, Label }
import ./circuit { Circuit, Positive }
import ./curve { Bits, Converter, Curve }
import ./fitting { Fit }
import ./gaps { Gap }
import ./logger { Count }
import ./measure { Calibration }
import ./millionths { Decimals }
import ./scatter { Scatter }
import ./sharing { Accuracy, Demand, Share }
import ./working_range { Range }

pub data Logger { adc_bits: Bits, reference_volts: Positive, table_entries: Int }

pub data Channel {
  name: Label,
  sensor: Label,
  fit: Fit?,
  circuit: Circuit,
  decimals: Decimals,
  accuracy: Accuracy,
  range: Range?,
}

pub data Car { logger: Logger, channels: List<Channel> }

Car is Json
Channel is Json { null_is_none = false }

pub type Problem =
  | no_channels
  | repeated_name(Label)
  | too_few_entries(least: Int)
  | bad_curve(name: Label, problem: curve.Problem)
  | bad_range(name: Label, problem: working_range.Problem)

pub fn Problem.message(self) -> Text {
  match self {
    :no_channels => "it has no channels"
    :repeated_name(name) => "two channels are named {name}"
    :too_few_entries(least) =>
      "table_entries must be at least {least}, which is two for each channel"
    :bad_curve(name, problem) => "channel {name}: {problem.message}"
    :bad_range(name, problem) => "channel {name}: {problem.message()}"
  }
}

// A misspelled field is refused, since its default would quietly give the wrong curve.
pub fn parse(text: Str) -> Car {
  car = json.decode_strict<Car>(text, accepts_non_finite: false)
  if car.channels.is_empty() { fail Problem.no_channels }

  var names = Set<Text>()
  for channel in car.channels {
    if names.has(channel.name) { fail Problem.repeated_name(channel.name) }
    names.add(channel.name)
  }

  car
}

// The measurements are only kept for claims, which say how they bear on the rest.
pub data PlannedChannel {
  channel: Channel,
  sensor: ProofOnly<Bench>,
  unit: Label,
  wide_gap: Gap?,
  scatter: Scatter,
  share: Share,
}

fn PlannedChannel.new(take channel: Channel, sensor: Bench, take share: Share) -> PlannedChannel {
  wide_gap = gaps.find_wide(sensor.values)
  (unit, scatter) = (sensor.unit, sensor.scatter)
  PlannedChannel { channel, sensor: proof_only(sensor), unit, wide_gap, scatter, share }
}

pub spec fn PlannedChannel.error_plus_scatter(self) -> Int {
  @share.calibration.worst.error + @scatter.difference
}

spec fn PlannedChannel.gives_reading(self, count: Count) -> Bool {
  @share.calibration.table.reading(count) is not none
}

pub type Plan {
  pub readonly logger: Logger,
  pub readonly channels: List<PlannedChannel>,
  pub readonly entries_used: Int,
}
  claim @entries_used == sharing.total_entries(@channels.map(each => each.share))
  claim sharing.total_entries(@channels.map(each => each.share)) <= @logger.table_entries
  claim every each in @channels {
    sharing.has_target_for(each.share, each.channel.accuracy, each.scatter.difference)
      and each.share.calibration.curve.step == millionths.step_of(each.channel.decimals)
  }
  claim every each in @channels { has_its_own_curve(each, @logger) }

  // A channel's scatter is measured from the same law that its curve was made from.
  claim every each in @channels {
    scatter.is_scatter(each.scatter, each.sensor.rows, each.sensor.law)
  }

  claim every each in @channels {
    sharing.are_true_needs(
      each.share.needs, each.share.calibration.curve, each.channel.accuracy,
      each.scatter.difference,
    )
  }

  // No channel goes short if the logger has enough for what they all need.
  claim if sharing.total_needs(@channels.map(each => each.share)) <= @logger.table_entries {
    every each in @channels {
      each.share.needs is none or each.error_plus_scatter() <= each.channel.accuracy.units
    }
  }

  // Nor does one miss while the entries that it needs are unused.
  claim sharing.no_miss_has_room(@channels.map(each => each.share), @logger.table_entries)

  // A channel is marked with a gap just when that's a wide one in its own sensor's bench.
  claim every each in @channels {
    every gap: Gap {
      (each.wide_gap == gap) == gaps.is_wide(gap, each.sensor.values)
    }
  }

// Whether a channel's curve and unit come from its sensor, fit, circuit, range and car's converter.
spec fn has_its_own_curve(planned: PlannedChannel, logger: Logger) -> Bool {
  PlannedChannel { channel, sensor, unit, share, .. } = planned
  unit == sensor.unit
    and sensor.fit == channel.fit
    and is_curve_for(share.calibration.curve, channel, sensor, logger)
}

// A range only chooses which counts of the sensor's whole curve are used.
spec fn is_curve_for(used: Curve, channel: Channel, sensor: Bench, logger: Logger) -> Bool {
  any whole: Curve {
    curve.is_curve_of(whole, sensor, channel.circuit, converter_of(logger))
      and whole.goes_one_way()
      and match channel.range {
        some(range) => working_range.is_allowed(range, whole, sensor.values)
          and working_range.is_run_for(used, whole, range)
        none => used == whole
      }
  }
}

spec fn converter_of(logger: Logger) -> Converter {
  Converter { bits: logger.adc_bits, reference_volts: logger.reference_volts }
}

// A plan's tables only give a reading at counts that their sensors were measured over, and without
// a range, they give one at all of those.
pub proof fn faults_are_just_what_the_bench_left_out(plan: Plan, count: Count) {
  claim every each in plan.channels {
    if each.channel.range is none or each.gives_reading(count) {
      each.gives_reading(count)
        == curve.is_calibrated(each.sensor, each.channel.circuit, converter_of(plan.logger), count)
    }
  }
}

// A value inside the range never raises a fault. One that isn't inside it always does, except at
// the two thresholds themselves, which are how the range's ends can be read.
pub proof fn faults_follow_the_range(plan: Plan, at: Size, range: Range, count: Count) {
  require at < plan.channels.size and plan.channels[at].channel.range == range

  spec each = plan.channels[at]
  spec table = each.share.calibration.table
  spec converter = converter_of(plan.logger)
  spec is_inside = curve.is_calibrated(each.sensor, each.channel.circuit, converter, count)
    and curve.millionths_at(each.sensor, each.channel.circuit, converter, count) is some(value)
    and range.low.units < value < range.high.units
  claim if is_inside { each.gives_reading(count) }

  // Such a value is only at a threshold if the next count is beyond the calibrated range.
  claim (table.fault_below() < count < table.fault_above())
    == (is_inside
      and curve.is_calibrated(each.sensor, each.channel.circuit, converter, count - 1)
      and curve.is_calibrated(each.sensor, each.channel.circuit, converter, count + 1))
  claim each.gives_reading(count) == (table.fault_below() <= count <= table.fault_above())

  spec run = each.share.calibration.curve
  prove every whole: Curve {
    if whole.goes_one_way()
        and working_range.is_run_for(run, whole, range)
        and whole.first <= count <= whole.last() {
      if range.low.units < whole.truths[Int(count) - whole.first] < range.high.units {
        run.first <= count <= run.last()
          and (run.first < count < run.last()) == (whole.first < count < whole.last())
      } else {
        not (run.first < count < run.last())
      }
    }
  } by {
    working_range.run_has_just_the_inside(run, whole, range, count)
  }
}

// With enough entries, a channel only misses its accuracy if every table for its curve would.
pub proof fn with_enough_entries_no_miss_is_avoidable(plan: Plan, other: Calibration) {
  require sharing.total_needs(plan.channels.map(each => each.share)) <= plan.logger.table_entries
  claim every each in plan.channels {
    if each.share.misses() and other.curve == each.share.calibration.curve {
      other.worst.error + each.scatter.difference > each.channel.accuracy.units
    }
  } by {
    measure.error_is_within_reach(other, each.channel.accuracy.units - each.scatter.difference)
  }
}

// sensors[i] has the measurements for the car's channel i, read with its fit.
pub fn Car.plan(self, sensors: [Bench]) -> Plan {
  require sensors.size == @channels.size
  require every i, channel in @channels { sensors[i].fit == channel.fit }
  claim if succeeds {
    identical(result.logger, @logger)
      and result.channels.size == @channels.size
      and every i, each in result.channels {
        identical(each.channel, @channels[i]) and identical(each.sensor, sensors[i])
      }
  }

  // A car is only refused if its logger is too small, or a channel's curve or range is refused.
  spec converter = converter_of(@logger)
  claim (fails Problem.too_few_entries(_)) == (@logger.table_entries < 2 * @channels.size)
  claim if fails and @logger.table_entries >= 2 * @channels.size {
    any i, channel in @channels {
      curve.combine(sensors[i], channel.circuit, converter, channel.decimals) fails _
        or (curve.combine(sensors[i], channel.circuit, converter, channel.decimals) returns whole
          and channel.range is some(range)
          and (not working_range.is_allowed(range, whole, sensors[i].values)
            or working_range.leaves_one_count(whole, range)))
    }
  }

  // A channel that's refused without a range is refused with one too.
  claim if succeeds {
    every i, channel in @channels {
      curve.combine(sensors[i], channel.circuit, converter, channel.decimals) returns _
    }
  }

  least = 2 * @channels.size
  if @logger.table_entries < least { fail Problem.too_few_entries(least) }

  var demands = List<Demand>()
  for i, channel in @channels { demands.push(channel.demand(sensors[i], @logger)) }

  shares = sharing.share_out(demands, @logger.table_entries)
  channels = List.filled_by(shares.size, i => PlannedChannel(@channels[i], sensors[i], shares[i]))
  Plan { logger: @logger, channels, entries_used: sharing.entries_used(shares) }
}

fn Channel.demand(self, sensor: Bench, logger: Logger) -> Demand {
  claim if succeeds {
    result.accuracy == @accuracy
      and result.scatter == sensor.scatter.difference
      and result.curve.step == millionths.step_of(@decimals)
  }

  converter = Converter { bits: logger.adc_bits, reference_volts: logger.reference_volts }
  whole = curve.combine(sensor, @circuit, converter, @decimals) catch problem {
    fail Problem.bad_curve(@name, problem)
  }

  used = match @range {
    some(range) => working_range.part_used(whole, range, sensor.values) catch problem {
      fail Problem.bad_range(@name, problem)
    }
    none => whole
  }

  Demand { curve: used, accuracy: @accuracy, scatter: sensor.scatter.difference }
}

// The channels that miss their accuracy.
pub fn Plan.misses(self) -> List<PlannedChannel> {
  claim identical(
    result,
    @channels.filter(each => each.error_plus_scatter() > each.channel.accuracy.units),
  )

  prove every each in @channels {
    each.share.misses() == (each.error_plus_scatter() > each.channel.accuracy.units)
  } by {
    measure.error_is_within_reach(each.share.calibration, each.share.calibration.worst.error)
  }

  @channels.filter(each => each.share.misses())
}
