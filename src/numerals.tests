import ./machine { Millimeters }

test "a fixed number has all of its places, and a digit before the point" {
  expect fixed(Integer.from_int(1_500_000), 6) == "1.500000"
  expect fixed(Integer.from_int(-42), 6) == "0.000042"
  expect fixed(Integer.from_int(0), 2) == "0.00"
  expect fixed(Integer.from_int(120), 0) == "120"
}

test "the shortest number is a Decimal's text without its trailing zeros" (digits: u32, zeros: u8) {
  units = Int(digits) * Int(10).pow(zeros % 9)
  expect shortest(units, 6) == Millimeters.units(units).text().without_trailing_zeros()
}
