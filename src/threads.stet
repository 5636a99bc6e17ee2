// The threads that customers want, and how accurately a train cuts one. Nothing here is rounded.
import big { Integer }
import json { Json }
import ./gears { Train }
import ./hands { Hand }
import ./machine { Length, Millimeters }
import ./pitch { Pitch }

pub type Tolerance = Millimeters where it >= 0, "can't be negative"

pub data Thread {
  name: Text,
  pitch: Pitch,
  length_mm: Length,
  tolerance_mm: Tolerance = 0,  // the most error that's allowed over the whole length
  hand: Hand? = none,           // as the job gave it
}

Thread is Json { null_is_none = false }

pub fn Thread.wanted_hand(self) -> Hand {
  claim (result is :left) == (@hand == :left)

  @hand else :right
}

// A number of millimeters.
pub data Fraction { numerator: Integer, denominator: Integer }

pub type Accuracy = exact | approximate

pub data Cut {
  accuracy: Accuracy,
  pitch: Fraction,
  error: Fraction,  // how far the last turn is from where it should be, positive if it's too far
  error_in_100: Fraction,  // the same over 100 mm, whatever the thread's length
}

spec fn drivers(train: Train) -> Int {
  match train {
    :two(pair) | :three(pair, _) => pair.driver
    :four(first, second) => first.driver * second.driver
  }
}

spec fn driven(train: Train) -> Int {
  match train {
    :two(pair) | :three(pair, _) => pair.driven
    :four(first, second) => first.driven * second.driven
  }
}

// The train's ratio is drivers / driven, and the ratio that's needed is pitch / lead. These two are
// their numerators, once they have the same denominator.
spec fn given(lead: Pitch, thread: Thread, train: Train) -> Int {
  drivers(train) * lead.numerator * thread.pitch.denominator
}

spec fn needed(lead: Pitch, thread: Thread, train: Train) -> Int {
  driven(train) * lead.denominator * thread.pitch.numerator
}

pub spec fn has_equal_ratios(lead: Pitch, thread: Thread, train: Train) -> Bool {
  given(lead, thread, train) == needed(lead, thread, train)
}

// Whether the pitch is lead * drivers / driven.
pub spec fn is_pitch_of(pitch: Fraction, lead: Pitch, train: Train) -> Bool {
  pitch.numerator.value() == lead.numerator * drivers(train)
    and pitch.denominator.value() == lead.denominator * driven(train)
}

// Whether the error is length * (given - needed) / needed.
pub spec fn is_error_of(error: Fraction, lead: Pitch, thread: Thread, train: Train) -> Bool {
  difference = given(lead, thread, train) - needed(lead, thread, train)
  error.numerator.value() == difference * thread.length_mm.units
    and error.denominator.value() == needed(lead, thread, train) * 1_000_000
}

// Whether the error is 100 * (given - needed) / needed.
pub spec fn is_error_in_100(error: Fraction, lead: Pitch, thread: Thread, train: Train) -> Bool {
  error.numerator.value() == 100 * (given(lead, thread, train) - needed(lead, thread, train))
    and error.denominator.value() == needed(lead, thread, train)
}

pub spec fn is_within_tolerance(lead: Pitch, thread: Thread, train: Train) -> Bool {
  difference = given(lead, thread, train) - needed(lead, thread, train)
  allowed = needed(lead, thread, train) * thread.tolerance_mm.units
  -allowed <= difference * thread.length_mm.units <= allowed
}

// Returns what the train cuts, or none if that's outside the thread's tolerance.
pub fn Thread.cut_with(self, lead: Pitch, train: Train) -> Cut? {
  claim (result is not none) == is_within_tolerance(lead, self, train)
  claim if result is some(cut) {
    (cut.accuracy is :exact) == has_equal_ratios(lead, self, train)
  }

  claim if result is some(cut) { is_pitch_of(cut.pitch, lead, train) }
  claim if result is some(cut) { is_error_of(cut.error, lead, self, train) }
  claim if result is some(cut) { is_error_in_100(cut.error_in_100, lead, self, train) }

  // The harm: a thread that's called exact is cut with the very pitch that was asked for.
  claim if result is some(cut) and cut.accuracy is :exact {
    cut.pitch.numerator.value() * @pitch.denominator
      == @pitch.numerator * cut.pitch.denominator.value()
  }

  // The harm: a customer who allows no error is never given any.
  claim if result is some(cut) and @tolerance_mm == 0 { cut.accuracy is :exact }

  // The harm: an operator who scales the plate's error to the work gets the work's own error.
  claim if result is some(cut) {
    cut.error_in_100.numerator.value() * @length_mm.units * cut.error.denominator.value()
      == cut.error.numerator.value() * Millimeters(100).units * cut.error_in_100.denominator.value()
  }

  (top, bottom) = ratio(train)
  cut_pitch = Fraction {
    numerator: Integer.from_int(top).mul_int(lead.numerator),
    denominator: Integer.from_int(bottom).mul_int(lead.denominator),
  }

  wanted = cut_pitch.denominator.mul_int(@pitch.numerator)
  difference = cut_pitch.numerator.mul_int(@pitch.denominator).sub(wanted)
  prove difference.value() == given(lead, self, train) - needed(lead, self, train)

  drift = difference.mul_int(@length_mm.units)
  if drift.abs().compare(wanted.mul_int(@tolerance_mm.units)) > 0 { return none }

  Cut {
    accuracy: if difference.is_zero() { :exact } else { :approximate },
    pitch: cut_pitch,
    error: Fraction { numerator: drift, denominator: wanted.mul_int(Millimeters(1).units) },
    error_in_100: Fraction { numerator: difference.mul_int(100), denominator: wanted },
  }
}

// How many turns the lead screw makes, for how many of the drive shaft.
fn ratio(train: Train) -> (Int, Int) {
  match train {
    :two(pair) | :three(pair, _) => (pair.driver, pair.driven)
    :four(first, second) => (first.driver * second.driver, first.driven * second.driven)
  }
}
