import ./car_files { CarFile, ChannelFile }

// planning.tests uses these too.
pub const oil = ChannelFile { name: "oil", decimals: 1, accuracy: 0.2 }
pub const fuel = ChannelFile { name: "fuel", decimals: 2, accuracy: 0.001 }

pub const sample = CarFile {
  adc_bits: 8,
  reference_volts: 5.0,
  table_entries: 6,
  channels: [oil, fuel],
}

pub fn with_range(range: Str) -> CarFile {
  CarFile { ..sample, channels: [ChannelFile { ..oil, range }, fuel] }
}

// The sample's JSON with any value at all in one field, whose path is like channels[0].fit.
fn with_field(path: Str, written: Str) -> Text {
  var tree = json.decode<json.Tree>(sample.json())
  steps = path.split_in(ascii_set("[].")).filter(step => not step.is_empty())
  expect tree.put_at(steps, json.decode<json.Tree>(written))
  tree.json()
}

test "a field that's wrong is named" {
  (path, written) = each(
    ("logger.adc_bits", "17"),
    ("logger.reference_volts", "1e999"),
    ("channels[0].decimals", "5"),
    ("channels[0].accuracy", "0"),
    ("channels[0].accuracy", "0.0000015"),
    ("channels[1].name", `"fu\nel"`),
    ("channels[1].name", `" "`),
    ("channels[0].fit", `"quartic"`),
    ("channels[0].fit", `"Line"`),
    ("channels[0].fit", `"none"`),
    ("channels[0].fit", "null"),
    ("channels[0].fit", "1"),
    ("channels[0].fit", `{"line": []}`),
  )
  expect parse(with_field(path, written)) fails json.Error(e) and e.path == path
}

test "a range is read exactly, however its numbers are written" {
  written = each("[-20, 0.000001]", "[ -20.000000 ,\n0.000001 ]", "[-2E+1,1e-6]")
  expect parse(with_range(written).json()).channels[0].range == Range { low: -20, high: 0.000001 }
}

test "a range must be two numbers of at most six places, with the first below the second" {
  wrong_shape = ["null", "70", `"0 to 70"`, `{"low": 0, "high": 70}`, "[]", "[0]", "[0, 35, 70]"]
  wrong_ends = [`["0", 70]`, `[0, "70"]`, "[0, null]", "[0.0000001, 70]", "[0, 1e999]"]
  bad = each(wrong_shape[..] + wrong_ends + ["[70, 70]", "[70, 0]"])
  expect parse(with_range(bad).json()) fails json.Error { path: "channels[0].range", .. }
}

test "a misspelled field is refused, even where the right one has a default" {
  right = `{"type": "amplifier", "gain": 1, "offset_volts": 0.1}`
  misspelled = `{"type": "amplifier", "gain": 1, "offset": 0.1}`
  expect parse(with_field("channels[0].circuit", right)) succeeds
  expect parse(with_field("channels[0].circuit", misspelled)) fails json.Error { .. }
}

test "a name may not be repeated, however far apart its channels are" {
  third = ChannelFile { name: "oil", decimals: 0, accuracy: 1.0 }
  file = CarFile { ..sample, channels: [oil, fuel, third] }
  expect parse(file.json()) fails Problem.repeated_name("oil")
}

test "a car needs a channel, and two channels need different names" {
  expect parse(CarFile { ..sample, channels: [] }.json()) fails Problem.no_channels
  twins = CarFile { ..sample, channels: [oil, ChannelFile { ..fuel, name: "oil" }] }
  expect parse(twins.json()) fails Problem.repeated_name("oil")
}
