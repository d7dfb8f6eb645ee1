// Reads a car's file, which describes its logger and its channels.
import json { Json }
import ./circuit { Circuit, Positive }
import ./curve { Bits }
import ./fitting { Fit }
import ./label { Label }
import ./millionths { Decimals }
import ./sharing { Accuracy }
import ./working_range { Range }

pub data Logger { adc_bits: Bits, reference_volts: Positive, table_entries: Int }

pub data Channel {
  name: Label,
  sensor: Label,
  fit: Fit?,
  circuit: Circuit,
  decimals: Decimals,
  accuracy: Accuracy,
  range: Range?,
}

pub data Car { logger: Logger, channels: List<Channel> }

Car is Json
Channel is Json { null_is_none = false }

pub type Problem = no_channels | repeated_name(Label)

pub fn Problem.message(self) -> Text {
  match self {
    :no_channels => "it has no channels"
    :repeated_name(name) => "two channels are named {name}"
  }
}

// A misspelled field is refused, since its default would quietly give the wrong curve.
pub fn parse(text: Str) -> Car {
  car = json.decode_strict<Car>(text, accepts_non_finite: false)
  if car.channels.is_empty() { fail Problem.no_channels }

  var names = Set<Text>()
  for channel in car.channels {
    if names.has(channel.name) { fail Problem.repeated_name(channel.name) }
    names.add(channel.name)
  }

  car
}
