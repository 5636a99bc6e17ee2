// How far a thread or a lead screw advances in one turn. It's kept as a fraction, since a pitch
// such as 1/3 mm or 13 threads per inch has no exact decimal.
import ./numerals { Ratio, number_in }

pub type Positive = Int where it >= 1

// A pitch in millimeters, with the words that the engineer wrote for it.
pub data Pitch { numerator: Positive, denominator: Positive, written: Text }

// An inch is 25.4 mm, and a pitch in tpi is an inch divided by the number.
spec fn millimeters_in(number: [u8], unit: [u8]) -> Ratio? {
  amount = try number_in(number)
  if unit == "mm" { return amount }
  if unit == "in" {
    return Ratio { top: 254 * amount.top, bottom: 10 * amount.bottom }
  }

  if unit == "tpi" {
    return Ratio { top: 254 * amount.bottom, bottom: 10 * amount.top }
  }

  none
}

// Whether the number and the unit stand for exactly numerator / denominator millimeters.
spec fn measures(number: [u8], unit: [u8], numerator: Int, denominator: Int) -> Bool {
  millimeters_in(number, unit) is some(exact)
    and exact.bottom > 0
    and numerator * exact.bottom == exact.top * denominator
}

pub Pitch is Shown {
  fn text(self) -> Text { @written }
}

pub Pitch is FromText {
  misfit = "must be a pitch above 0, such as 1.25 mm, 3/16 in or 13 tpi"

  fn read(text: Str) -> Pitch? {
    claim result == parse(text)

    parse(text)
  }
}

// An inch is exactly 25.4 mm.
const inch_numerator = 127
const inch_denominator = 5

// Returns none unless the text is a number and a unit, and the fraction's two parts fit in Ints.
pub fn parse(text: Str) -> Pitch? {
  claim if result is some(pitch) {
    text.word_list() is [number, unit]
      and pitch.written == number + " " + unit
      and measures(number, unit, pitch.numerator, pitch.denominator)
  }

  // A pitch above 0 is accepted, unless it has too many digits.
  claim if text.word_list() is [number, unit] and millimeters_in(number, unit) is some(exact) {
    if 1 <= exact.top <= Int.max_value() and 1 <= exact.bottom <= Int.max_value() {
      result is not none
    }
  }

  [number, unit] = text.words().list() else return none
  (top, bottom) = try parse_fraction(number)
  (numerator, denominator) = match unit {
    "mm" => (top, bottom)
    "in" => (try top.checked_mul(inch_numerator), try bottom.checked_mul(inch_denominator))
    "tpi" => (try bottom.checked_mul(inch_numerator), try top.checked_mul(inch_denominator))
    else => return none
  }

  Pitch {
    numerator: try Positive.of(numerator),
    denominator: try Positive.of(denominator),
    written: "{number} {unit}",
  }
}

// Reads "3", "1.25" or "3/16" as a numerator and a denominator.
fn parse_fraction(text: Str) -> (Int, Int)? {
  claim if result is some((top, bottom)) {
    number_in(text) is some(amount) and top == amount.top and bottom == amount.bottom
  }

  claim if number_in(text) is some(amount) and max(amount.top, amount.bottom) <= Int.max_value() {
    result is not none
  }

  if text.cut('/') is (top, some(bottom)) { return (try parse_whole(top), try parse_whole(bottom)) }

  (whole, some(places)) = text.cut('.') else return (try parse_whole(text), 1)
  proof numerals.digits_join(whole, places)
  (try parse_whole("{whole}{places}"), try Int(10).checked_pow(places.size))
}

fn parse_whole(digits: Str) -> Int? { Int.of(try digits.to_u64()) }
