import big { Integer }

fn fraction(top: Int, bottom: Int) -> Fraction {
  Fraction { numerator: Integer.from_int(top), denominator: Integer.from_int(bottom) }
}

test "only no error at all is shown as 0" {
  expect error_text(fraction(0, 7)) == "0"
  expect error_text(fraction(1, 1_000_000_000_000)) == "+0.000001"
  expect error_text(fraction(-1, 1_000_000_000_000)) == "-0.000001"
  expect error_text(fraction(-1, 2)) == "-0.500000"
  expect error_text(fraction(100, 3)) == "+33.333334"
}

test "a distance is shown exactly" {
  expect distance_text(200_000_000) == "100"
  expect distance_text(125_000_000) == "62.5"
  expect distance_text(1) == "0.0000005"
}
