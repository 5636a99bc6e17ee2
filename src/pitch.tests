fn millimeters(text: Str) -> (Int, Int)? {
  pitch = try parse(text)
  (pitch.numerator, pitch.denominator)
}

test "a pitch is read as an exact fraction of a millimeter" {
  expect millimeters("3 mm") == (3, 1)
  expect millimeters("1.25 mm") == (125, 100)
  expect millimeters("1/3 mm") == (1, 3)
  expect millimeters("3/16 in") == (381, 80)
  expect millimeters(".05 in") == (635, 500)
  expect millimeters("13 tpi") == (127, 65)
  expect millimeters("11.5 tpi") == (1270, 575)
  expect millimeters("3.141592653589793238 mm") == (3141592653589793238, 1000000000000000000)
}

type Count = Int where 1 <= it <= 100_000

test "one pitch is the same fraction in every unit" (turns: Count, hundredths: Count) {
  // The thread has this many turns in so many hundredths of an inch, each of which is 0.254 mm.
  text = each(
    "{254 * hundredths}/{1000 * turns} mm",
    "{hundredths}/{100 * turns} in",
    "{100 * turns}/{hundredths} tpi",
  )

  (top, bottom) = millimeters(text) else panic("it's a pitch")
  expect top * 1000 * turns == bottom * 254 * hundredths
}

test "a decimal keeps its places" (whole: u16, places: Count) {
  (top, bottom) = millimeters("{whole}.{places.zero_pad(7)} mm") else panic("it's a pitch")
  expect top * 10_000_000 == bottom * (Int(whole) * 10_000_000 + places)
}

test "a pitch needs a unit, and a number above zero" {
  number =
    each("0", "0.0", "-1", "+1", "1.-5", "1/0", "0/1", "1/", "1/2/3", "1.5/2", ".", "1e3", "")
  expect parse("{number} {each("mm", "in", "tpi")}") is none
  expect parse(each("1", "1mm", "1 cm", "1 1/2 in", "")) is none
}

test "a number with too many digits is refused and not rounded" {
  expect parse("1.0000000000000000001 mm") is none
  expect parse("9223372036854775808 mm") is none
  expect parse("9223372036854775807 {each("in", "tpi")}") is none
}

test "a pitch prints as it was written" (top: u16, bottom: u16) {
  pitch = parse(" {top}/{bottom}  tpi") else return
  expect "{pitch}" == "{top}/{bottom} tpi" and parse("{pitch}") == pitch
}
