// What's written for a car: its tables and fault thresholds for the logger, and a sheet for people.
import csv
import decimal
import unicode
import ./gaps { Gap }
import ./millionths { Amount }
import ./planning { Plan, PlannedChannel }

pub fn tables(plan: Plan) -> Text {
  var out = csv.Writer.for_programs(',', line_ending: :lf)
  out.write_row(["channel", "unit", "decimals", "count", "value"])
  for PlannedChannel { channel, unit, share, .. } in plan.channels {
    for entry in share.calibration.table.entries {
      out.write_row([channel.name, unit, "{channel.decimals}", "{entry.count}", "{entry.value}"])
    }
  }

  out.take_text()
}

pub fn faults(plan: Plan) -> Text {
  var out = csv.Writer.for_programs(',', line_ending: :lf)
  out.write_row(["channel", "fault_below", "fault_above"])
  for each in plan.channels {
    table = each.share.calibration.table
    out.write_row([each.channel.name, "{table.fault_below()}", "{table.fault_above()}"])
  }

  out.take_text()
}

pub fn error_sheet(car_name: Str, plan: Plan) -> Text {
  var sheet = "{summary(car_name, plan)}\n{error_table(plan)}"
  clipped = plan.channels.filter(each => each.share.calibration.curve.is_clipped())
  if not clipped.is_empty() { sheet += "\n" }
  for each in clipped {
    sheet += "Note: {each.channel.name} was measured to an end of the logger's input or beyond, "
    sheet += "so its range is cut to {range_text(each)} {each.unit}.\n"
  }

  sheet
}

// A line for the car, one for each channel that misses its accuracy, and one for each with a gap.
pub fn summary(car_name: Str, plan: Plan) -> Text {
  misses = plan.misses()
  var text = "{car_name}: {plan.channels.size - misses.size} of {plan.channels.size} channels "
  text += "within accuracy, {plan.entries_used} of {plan.logger.table_entries} entries used\n"
  for each in misses { text += "  MISS {miss_text(each)}\n" }
  for each in plan.channels {
    if each.wide_gap is some(gap) { text += "  GAP {gap_text(gap, each)}\n" }
  }

  text
}

fn miss_text(planned: PlannedChannel) -> Text {
  PlannedChannel { channel, unit, scatter, share, .. } = planned
  remedy = match share.needs {
    some(needs) => "needs {needs} entries, and has {share.entries()}"
    none if scatter.difference > channel.accuracy.units => "the scatter alone is more than that"
    none => "no table can meet that with decimals set to {channel.decimals}"
  }

  var error = "off by up to {worst_text(planned)} {unit}"
  if scatter.line is some(line) {
    error += ", plus scatter of {scatter_text(planned)} at line {line}"
  }

  "{channel.name}: {error}, where {accuracy_text(planned)} is allowed; {remedy}"
}

fn gap_text(gap: Gap, planned: PlannedChannel) -> Text {
  (low, high) = (value_text(gap.low, planned), value_text(gap.high, planned))
  "{planned.channel.name}: nothing measured from {low} to {high} {planned.unit}"
}

table Column | heading: Text | align: unicode.Align {
  channel    | "channel"     | :left
  sensor     | "sensor"      | :left
  fit        | "fit"         | :left
  range      | "range"       | :left
  unit       | "unit"        | :left
  counts     | "counts"      | :left
  entries    | "entries"     | :right
  accuracy   | "accuracy"    | :right
  worst      | "worst error" | :right
  worst_at   | "at count"    | :right
  scatter    | "scatter"     | :right
  scatter_at | "at line"     | :right
  verdict    | "result"      | :left
}

fn Column.cell(self, planned: PlannedChannel) -> Text {
  calibration = planned.share.calibration
  match self {
    :channel => planned.channel.name
    :sensor => planned.channel.sensor
    :fit => if planned.channel.fit is some(fit) { fit.name } else { "none" }
    :range => range_text(planned)
    :unit => planned.unit
    :counts => "{calibration.table.fault_below()} to {calibration.table.fault_above()}"
    :entries => "{planned.share.entries()}"
    :accuracy => accuracy_text(planned)
    :worst => worst_text(planned)
    :worst_at => "{calibration.worst.count}"
    :scatter => scatter_text(planned)
    :scatter_at => if planned.scatter.line is some(line) { "{line}" } else { "-" }
    :verdict => if planned.share.misses() { "MISS" } else { "ok" }
  }
}

fn error_table(plan: Plan) -> Text {
  var rows: List<List<Text>> = [Column.all.map(column => column.heading)]
  for each in plan.channels { rows.push(Column.all.map(column => column.cell(each))) }
  unicode.format_table(rows, Column.all.map(column => column.align))
}

// All six places are shown, so that rounding can't make a miss look like a pass.
fn worst_text(planned: PlannedChannel) -> Text {
  Amount.units(planned.share.calibration.worst.error).text()
}

fn scatter_text(planned: PlannedChannel) -> Text { Amount.units(planned.scatter.difference).text() }

fn accuracy_text(planned: PlannedChannel) -> Text {
  planned.channel.accuracy.text().without_trailing_zeros()
}

fn range_text(planned: PlannedChannel) -> Text {
  (lowest, highest) = planned.share.calibration.curve.extent()
  "{value_text(lowest, planned)} to {value_text(highest, planned)}"
}

fn value_text(value: Int, planned: PlannedChannel) -> Text {
  steps = value.mul_div(1, planned.share.calibration.curve.step, :half_even)
    else panic("a quotient is no larger than the value")
  decimal.text(steps, planned.channel.decimals)
}
