fn table_of(pairs: [(Count, Value)]) -> Table? {
  Table.of(pairs.map(((count, value)) => Entry { count, value }))
}

test "the division rounds toward zero, on a rising line and on a falling one" {
  rising = table_of([(10, 0), (13, 10)]) else panic("it's a valid table")
  for (count, value) in [(10, 0), (11, 3), (12, 6), (13, 10)] {
    expect rising.reading(Count(count)) == Value(value)
  }

  falling = table_of([(10, 10), (13, 10), (16, 0)]) else panic("it's a valid table")
  for (count, value) in [(13, 10), (14, 7), (15, 4), (16, 0)] {
    expect falling.reading(Count(count)) == Value(value)
  }
}

test "counts beyond either end are faults" {
  table = table_of([(10, -5), (20, 5)]) else panic("it's a valid table")
  expect (table.fault_below(), table.fault_above()) == (10, 20)
  expect table.reading(each(0, 9, 21, 65_535)) is none
}

test "a table needs two entries, and counts that strictly increase" {
  expect table_of([]) is none
  expect table_of([(1, 0)]) is none
  expect table_of([(1, 0), (1, 5)]) is none
  expect table_of([(1, 0), (3, 5), (2, 9)]) is none
}

test "a table may stay level, but may not change direction" {
  sign = each(1, -1)
  expect table_of([(1, 0), (2, 0), (3, sign), (4, sign), (5, 2 * sign)]) is not none
  expect table_of([(1, 0), (2, sign), (3, 0)]) is none
  expect table_of([(1, 0), (2, 2 * sign), (3, 2 * sign), (4, sign), (5, 3 * sign)]) is none
}

test "a line is refused just when its product wouldn't fit in 32 bits" {
  sign = each(1, -1)
  (start, end) = (-sign * max_value, sign * max_value)
  expect table_of([(0, start), (32_770, end)]) is none

  table = table_of([(0, start), (32_769, end)]) else panic("65,534 * 32,769 fits")
  expect table.reading(32_769) == end
}
