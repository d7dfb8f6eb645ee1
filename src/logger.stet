// The data logger: what a table may hold, and how the logger reads a count from one.

// What the logger's converter gives for a voltage.
pub type Count = u16

// The logger keeps values in 16 bits, and multiplies in 32.
pub const max_value = 32_767
pub const max_product = 2_147_483_647

// A temperature or a pressure, in steps of its channel's last decimal place.
pub type Value = Int where -max_value <= it <= max_value

pub data Entry { count: Count, value: Value }

pub type Table { pub readonly entries: List<Entry> }
  claim @entries.size >= 2
  claim every i in 1..@entries.size { @entries[i - 1].count < @entries[i].count }
  claim every i in 1..@entries.size { can_join(@entries[i - 1], @entries[i]) }
  claim never_falls(@entries) or never_rises(@entries)

fn never_falls(entries: [Entry]) -> Bool {
  every i in 1..entries.size { entries[i - 1].value <= entries[i].value }
}

fn never_rises(entries: [Entry]) -> Bool {
  every i in 1..entries.size { entries[i - 1].value >= entries[i].value }
}

// Whether the logger can draw a line between two entries without overflowing.
fn can_join(left: Entry, right: Entry) -> Bool {
  run = Int(right.count) - left.count
  run > 0 and (right.value - left.value).abs() * run <= max_product
}

// Returns none if the logger couldn't use these entries, or if their values change direction.
pub fn Table.of(take entries: List<Entry>) -> Table? {
  claim if result is some(table) { table.entries == old entries }

  if entries.size < 2 or not (never_falls(entries) or never_rises(entries)) { return none }
  for i in 1..entries.size {
    if not can_join(entries[i - 1], entries[i]) { return none }
  }

  Table { entries }
}

pub fn Table.size(self) -> Size { @entries.size }

// The fault thresholds are the table's own ends, so the two can't disagree.
pub fn Table.fault_below(self) -> Count { @entries[0].count }
pub fn Table.fault_above(self) -> Count { @entries[@entries.size - 1].count }

// Returns what the logger shows for a count, or none for a fault.
pub fn Table.reading(self, count: Count) -> Value? {
  claim never panics
  claim (result is none) == (count < @fault_below() or count > @fault_above())
  claim every i in 1..@entries.size {
    if @entries[i - 1].count <= count <= @entries[i].count {
      result is some(value) and value == on_line(@entries[i - 1], @entries[i], count)
    }
  }

  if count < @fault_below() or count > @fault_above() { return none }
  after = max(@entries.partition_point(entry => entry.count < count), 1)
  interpolate(@entries[after - 1], @entries[after], count)
}

// The logger's formula, in arithmetic that can't overflow.
spec fn on_line(left: Entry, right: Entry, count: Int) -> Int {
  run = Int(right.count) - left.count
  if run <= 0 { return left.value }
  left.value + (right.value - left.value) * (count - left.count) / run
}

// The logger's own arithmetic, at its own width.
fn interpolate(left: Entry, right: Entry, count: Count) -> Value {
  proved require can_join(left, right) and left.count <= count <= right.count
  claim never panics
  claim result == on_line(left, right, count)
  claim min(left.value, right.value) <= result <= max(left.value, right.value)
  claim if count == left.count { result == left.value }
  claim if count == right.count { result == right.value }

  rise = i32(right.value) - i32(left.value)
  run = i32(right.count) - i32(left.count)
  along = i32(count) - i32(left.count)
  Int(i32(left.value) + rise * along / run)
}

// What the logger shows never turns back as the count goes up, even with its rounding.
pub proof fn readings_keep_their_direction(table: Table, a: Count, b: Count, c: Count) {
  require a <= b <= c
  claim if table.reading(a) is some(first) and table.reading(c) is some(last) {
    table.reading(b) is some(between) and min(first, last) <= between <= max(first, last)
  }

  if table.fault_below() <= a and c <= table.fault_above() {
    readings_in_order(table, a, b)
    readings_in_order(table, b, c)
  }
}

proof fn readings_in_order(table: Table, a: Count, b: Count) {
  require table.fault_below() <= a <= b <= table.fault_above()
  claim table.reading(a) is some(before)
    and table.reading(b) is some(after)
    and if never_falls(table.entries) { before <= after } else { before >= after }
  decreases b

  // A count and the one before it are always on one line.
  if a < b {
    readings_in_order(table, a, b - 1)
    end = table.entries.partition_point(entry => entry.count < b)
    line_keeps_its_direction(table.entries[end - 1], table.entries[end], b)
  }
}

proof fn line_keeps_its_direction(left: Entry, right: Entry, count: Int) {
  require left.count < count <= right.count
  claim if left.value <= right.value {
    on_line(left, right, count - 1) <= on_line(left, right, count)
  }

  claim if left.value >= right.value {
    on_line(left, right, count - 1) >= on_line(left, right, count)
  }
}
