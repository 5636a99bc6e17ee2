// How far a thread or a lead screw advances in one turn. It's kept as a fraction, since a pitch
// such as 1/3 mm or 13 threads per inch has no exact decimal.

pub type Positive = Int where it >= 1

// A pitch in millimeters, with the words that the engineer wrote for it.
pub data Pitch { numerator: Positive, denominator: Positive, written: Text }

pub Pitch is Shown {
  fn text(self) -> Text { @written }
}

pub Pitch is FromText {
  misfit = "must be a pitch above 0, such as 1.25 mm, 3/16 in or 13 tpi"

  fn read(text: Str) -> Pitch? { parse(text) }
}

// An inch is exactly 25.4 mm.
const inch_numerator = 127
const inch_denominator = 5

// Returns none unless the text is a number and a unit, and the fraction's two parts fit in Ints.
pub fn parse(text: Str) -> Pitch? {
  [number, unit] = text.words().list() else return none
  (top, bottom) = try parse_fraction(number)
  (numerator, denominator) = match unit {
    "mm" => (top, bottom)
    "in" => (try top.checked_mul(inch_numerator), try bottom.checked_mul(inch_denominator))
    "tpi" => (try bottom.checked_mul(inch_numerator), try top.checked_mul(inch_denominator))
    else => return none
  }

  Pitch {
    numerator: try Positive.of(numerator),
    denominator: try Positive.of(denominator),
    written: "{number} {unit}",
  }
}

// Reads "3", "1.25" or "3/16" as a numerator and a denominator.
fn parse_fraction(text: Str) -> (Int, Int)? {
  if text.cut('/') is (top, some(bottom)) { return (try parse_whole(top), try parse_whole(bottom)) }

  (whole, some(places)) = text.cut('.') else return (try parse_whole(text), 1)
  (try parse_whole("{whole}{places}"), try Int(10).checked_pow(places.size))
}

fn parse_whole(digits: Str) -> Int? { Int.of(try digits.to_u64()) }
