// What a written number stands for, and how to write one so that it stands for the right thing.
import big { Integer }

pub spec data Ratio { top: Int, bottom: Int }

spec fn is_digits(text: [u8]) -> Bool {
  every c in text { '0' <= c <= '9' }
}

// The number that a word such as 3, 1.25 or 3/16 stands for.
pub spec fn number_in(word: [u8]) -> Ratio? {
  if word.cut('/') is (top, some(bottom)) {
    if top.size == 0 or bottom.size == 0 or not (is_digits(top) and is_digits(bottom)) {
      return none
    }

    return Ratio { top: value_of_digits(top, 10), bottom: value_of_digits(bottom, 10) }
  }

  (whole, after_point) = word.cut('.')
  places = after_point else []
  if whole.size + places.size == 0 or not (is_digits(whole) and is_digits(places)) { return none }
  scale = Int(10).power(places.size)
  Ratio { top: value_of_digits(whole, 10) * scale + value_of_digits(places, 10), bottom: scale }
}

// Whether the word stands for exactly top / bottom.
pub spec fn spells(word: [u8], top: Int, bottom: Int) -> Bool {
  number_in(word) is some(number)
    and number.bottom > 0
    and number.top * bottom == top * number.bottom
}

// Writes units / 10^places with that many places, and without its sign.
pub fn fixed(units: Integer, places: Size) -> Text {
  claim number_in(result) is some(number)
    and number.top == units.value().abs()
    and number.bottom == Int(10).power(places)

  digits = units.abs().decimal().pad_start(places + 1, '0')
  spec plain = decimal(units.value().abs())
  spec zeros = places + 1 - plain.size
  proof one_byte_each(plain)
  prove value_of_digits(digits, 10) == units.value().abs() by {
    zeros_are_nothing(zeros)
    digits_join(repeated_byte('0', zeros), plain)
  }

  if places == 0 { return digits }
  point = digits.size - places
  proof point_between(digits[..point], digits[point..])
  "{digits[..point]}.{digits[point..]}"
}

// Writes units / 10^places exactly, with no more places than it needs.
pub fn shortest(units: i128, places: Size) -> Text {
  require units >= 0

  claim spells(result, units, Int(10).power(places))

  var kept = units, kept_places = places
  while kept_places > 0 and kept % 10 == 0 {
    // Dropping a zero along with its place doesn't change the number.
    invariant kept * Int(10).power(places) == units * Int(10).power(kept_places)

    kept /= 10
    kept_places -= 1
  }

  fixed(Integer.from_i128(kept), kept_places)
}

pub proof fn digits_join(high: [u8], low: [u8]) {
  claim value_of_digits(high + low, 10)
    == value_of_digits(high, 10) * Int(10).power(low.size) + value_of_digits(low, 10)
}

proof fn zeros_are_nothing(count: Int) { claim value_of_digits(repeated_byte('0', count), 10) == 0 }

proof fn one_byte_each(digits: [u8]) {
  require is_digits(digits)
  claim digits.char_count() == digits.size
}

proof fn point_between(whole: [u8], places: [u8]) {
  require is_digits(whole), is_digits(places), whole.size > 0
  claim number_in(whole + "." + places) is some(number)
    and number.top == value_of_digits(whole + places, 10)
    and number.bottom == Int(10).power(places.size)

  digits_join(whole, places)
}
