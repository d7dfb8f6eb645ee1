test "an amount is rounded to the nearest millionth, with either sign" {
  sign = each(1, -1)
  expect nearest(F64(sign) * 2.000_000_4) == sign * 2_000_000
  expect nearest(F64(sign) * 2.000_000_6) == sign * 2_000_001
}

test "an amount has no millionths if they pass the bounds, or no Int can hold them" {
  expect nearest(0.000_005_4, high: 5) == 5 and nearest(0.000_005_6, high: 5) is none
  expect nearest(9e12) == 9_000_000_000_000_000_000
  expect nearest(each(1e13, -1e13, F64.infinity(), F64.nan())) is none
}
