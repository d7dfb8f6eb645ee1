// Writes the cars' files that tests use. It shares nothing with the code that reads them, and
// checks nothing, so a test can describe a car that's wrong.
import json

// Unless a test says otherwise, a count is a volt.
pub data CarFile {
  adc_bits: Int = 3,
  reference_volts: F64 = 8.0,
  table_entries: Int,
  channels: List<ChannelFile>,
}

pub data ChannelFile {
  name: Text,
  sensor: Text = "p",
  circuit: Text = `{"type": "direct"}`,  // As it's written in the file.
  decimals: Int,
  accuracy: F64,
  fit: Text? = none,
  range: Text? = none,  // As it's written in the file, such as [10, 60].
}

// A logger like a real one, with 12 bits and 5 V.
pub fn twelve_bit_car(table_entries: Int, take channels: List<ChannelFile>) -> CarFile {
  CarFile { adc_bits: 12, reference_volts: 5.0, table_entries, channels }
}

pub fn CarFile.json(self) -> Text {
  logger = object([
    ("adc_bits", "{@adc_bits}"),
    ("reference_volts", "{@reference_volts}"),
    ("table_entries", "{@table_entries}"),
  ])
  channels = @channels.map(channel => channel.json()).join(", ")
  object([("logger", logger), ("channels", "[{channels}]")])
}

fn ChannelFile.json(self) -> Text {
  var fields: List<(Text, Text)> = [
    ("name", json.quote(@name)),
    ("sensor", json.quote(@sensor)),
    ("circuit", @circuit),
    ("decimals", "{@decimals}"),
    ("accuracy", "{@accuracy}"),
  ]
  if @fit is some(fit) { fields.push(("fit", json.quote(fit))) }
  if @range is some(range) { fields.push(("range", range)) }
  object(fields)
}

// Each field is a name, and its value as JSON.
fn object(fields: [(Text, Text)]) -> Text {
  "\{{fields.map(((name, value)) => "{json.quote(name)}: {value}").join(", ")}}"
}
