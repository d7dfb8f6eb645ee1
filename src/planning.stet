// Plans a car's tables, from its description and its sensors' benches.
part proofs/planning

import ./bench { Bench }
import ./car { Car, Channel, Logger }
import ./curve { Converter, Curve }
import ./gaps { Gap }
import ./label { Label }
import ./logger { Count }
import ./measure { Calibration }
import ./millionths
import ./scatter { Scatter }
import ./sharing { Demand, Share }
import ./working_range { Range }

pub type Problem =
  | too_few_entries(least: Int)
  | bad_curve(name: Label, problem: curve.Problem)
  | bad_range(name: Label, problem: working_range.Problem)

pub fn Problem.message(self) -> Text {
  match self {
    :too_few_entries(least) =>
      "table_entries must be at least {least}, which is two for each channel"
    :bad_curve(name, problem) => "channel {name}: {problem.message}"
    :bad_range(name, problem) => "channel {name}: {problem.message()}"
  }
}

// The bench is only kept for claims, which say how it bears on the rest.
pub data PlannedChannel {
  channel: Channel,
  sensor: ProofOnly<Bench>,
  unit: Label,
  wide_gap: Gap?,
  scatter: Scatter,
  share: Share,
}

fn PlannedChannel.new(take channel: Channel, sensor: Bench, take share: Share) -> PlannedChannel {
  wide_gap = gaps.find_wide(sensor.values)
  (unit, scatter) = (sensor.unit, sensor.scatter)
  PlannedChannel { channel, sensor: proof_only(sensor), unit, wide_gap, scatter, share }
}

pub spec fn PlannedChannel.error_plus_scatter(self) -> Int {
  @share.calibration.worst.error + @scatter.difference
}

pub type Plan {
  pub readonly logger: Logger,
  pub readonly channels: List<PlannedChannel>,
  pub readonly entries_used: Int,
}
  claim @entries_used == sharing.total_entries(@channels.map(each => each.share))
  claim sharing.total_entries(@channels.map(each => each.share)) <= @logger.table_entries
  claim every each in @channels {
    sharing.has_target_for(each.share, each.channel.accuracy, each.scatter.difference)
      and each.share.calibration.curve.step == millionths.step_of(each.channel.decimals)
  }
  claim every each in @channels { has_its_own_curve(each, @logger) }

  // A channel's scatter is measured from the same law that its curve was made from.
  claim every each in @channels {
    scatter.is_scatter(each.scatter, each.sensor.rows, each.sensor.law)
  }

  claim every each in @channels {
    sharing.are_true_needs(
      each.share.needs, each.share.calibration.curve, each.channel.accuracy,
      each.scatter.difference,
    )
  }

  // No channel goes short if the logger has enough for what they all need.
  claim if sharing.total_needs(@channels.map(each => each.share)) <= @logger.table_entries {
    every each in @channels {
      each.share.needs is none or each.error_plus_scatter() <= each.channel.accuracy.units
    }
  }

  // Nor does one miss while the entries that it needs are unused.
  claim sharing.no_miss_has_room(@channels.map(each => each.share), @logger.table_entries)

  // A channel is marked with a gap just when that's a wide one in its own sensor's bench.
  claim every each in @channels {
    every gap: Gap {
      (each.wide_gap == gap) == gaps.is_wide(gap, each.sensor.values)
    }
  }

// sensors[i] is the bench for the car's channel i, read with its fit.
pub fn Plan.new(car: Car, sensors: [Bench]) -> Plan {
  require sensors.size == car.channels.size
  require every i, channel in car.channels { sensors[i].fit == channel.fit }
  claim if succeeds {
    identical(result.logger, car.logger)
      and result.channels.size == car.channels.size
      and every i, each in result.channels {
        identical(each.channel, car.channels[i]) and identical(each.sensor, sensors[i])
      }
  }

  // A car is only refused if its logger is too small, or a channel's curve or range is refused.
  spec converter = converter_of(car.logger)
  claim (fails Problem.too_few_entries(_)) == (car.logger.table_entries < 2 * car.channels.size)
  claim if fails and car.logger.table_entries >= 2 * car.channels.size {
    any i, channel in car.channels {
      curve.combine(sensors[i], channel.circuit, converter, channel.decimals) fails _
        or (curve.combine(sensors[i], channel.circuit, converter, channel.decimals) returns whole
          and channel.range is some(range)
          and (not working_range.is_allowed(range, whole, sensors[i].values)
            or working_range.leaves_one_count(whole, range)))
    }
  }

  // A channel that's refused without a range is refused with one too.
  claim if succeeds {
    every i, channel in car.channels {
      curve.combine(sensors[i], channel.circuit, converter, channel.decimals) returns _
    }
  }

  least = 2 * car.channels.size
  if car.logger.table_entries < least { fail Problem.too_few_entries(least) }

  var demands = List<Demand>()
  for i, channel in car.channels { demands.push(demand_of(channel, sensors[i], car.logger)) }

  shares = sharing.share_out(demands, car.logger.table_entries)
  channels =
    List.filled_by(shares.size, i => PlannedChannel(car.channels[i], sensors[i], shares[i]))
  Plan { logger: car.logger, channels, entries_used: sharing.entries_used(shares) }
}

fn demand_of(channel: Channel, sensor: Bench, logger: Logger) -> Demand {
  claim if succeeds {
    result.accuracy == channel.accuracy
      and result.scatter == sensor.scatter.difference
      and result.curve.step == millionths.step_of(channel.decimals)
  }

  converter = Converter { bits: logger.adc_bits, reference_volts: logger.reference_volts }
  whole = curve.combine(sensor, channel.circuit, converter, channel.decimals) catch problem {
    fail Problem.bad_curve(channel.name, problem)
  }

  used = match channel.range {
    some(range) => working_range.part_used(whole, range, sensor.values) catch problem {
      fail Problem.bad_range(channel.name, problem)
    }
    none => whole
  }

  Demand { curve: used, accuracy: channel.accuracy, scatter: sensor.scatter.difference }
}

// The channels that miss their accuracy.
pub fn Plan.misses(self) -> List<PlannedChannel> {
  claim identical(
    result,
    @channels.filter(each => each.error_plus_scatter() > each.channel.accuracy.units),
  )

  prove every each in @channels {
    each.share.misses() == (each.error_plus_scatter() > each.channel.accuracy.units)
  } by {
    measure.error_is_within_reach(each.share.calibration, each.share.calibration.worst.error)
  }

  @channels.filter(each => each.share.misses())
}

// Whether a channel's curve and unit come from its sensor, fit, circuit, range and car's converter.
spec fn has_its_own_curve(planned: PlannedChannel, logger: Logger) -> Bool {
  PlannedChannel { channel, sensor, unit, share, .. } = planned
  unit == sensor.unit
    and sensor.fit == channel.fit
    and is_curve_for(share.calibration.curve, channel, sensor, logger)
}

// A range only chooses which counts of the sensor's whole curve are used.
spec fn is_curve_for(used: Curve, channel: Channel, sensor: Bench, logger: Logger) -> Bool {
  any whole: Curve {
    curve.is_curve_of(whole, sensor, channel.circuit, converter_of(logger))
      and whole.goes_one_way()
      and match channel.range {
        some(range) => working_range.is_allowed(range, whole, sensor.values)
          and working_range.is_run_for(used, whole, range)
        none => used == whole
      }
  }
}

spec fn converter_of(logger: Logger) -> Converter {
  Converter { bits: logger.adc_bits, reference_volts: logger.reference_volts }
}
