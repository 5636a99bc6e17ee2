import ./samples { four, pitch_of, thread, three, two }

fn accuracy(wanted: Thread, train: Train) -> Accuracy? {
  wanted.cut_with(pitch_of("3 mm"), train)?.accuracy
}

fn Fraction.equals(self, top: Int, bottom: Int) -> Bool {
  @numerator.mul_int(bottom) == @denominator.mul_int(top)
}

test "equal ratios are exact, however they're written" {
  expect accuracy(thread("1.5 mm"), two(40, 80)) == :exact
  expect accuracy(thread("1/3 mm"), four(20, 60, 30, 90)) == :exact
  expect accuracy(thread(each("20 tpi", "1/20 in", "1.27 mm")), four(127, 100, 20, 60)) == :exact
}

test "an idler doesn't change the ratio" {
  expect accuracy(thread("1.5 mm"), three(40, each(20, 127), 80)) == :exact
}

test "a ratio that no float could tell from the right one isn't exact" {
  almost = "0.333333333333333333 mm"
  expect accuracy(thread(almost), four(20, 60, 30, 90)) is none
  expect accuracy(thread(almost, tolerance_mm: 0.000001), four(20, 60, 30, 90)) == :approximate
}

test "the error adds up over the workpiece" {
  // There are 50 turns, and each is 0.01 mm short.
  cut = thread("1 mm", 50, 1).cut_with(pitch_of("3 mm"), two(33, 100))
    else panic("it's within 1 mm")
  expect cut.pitch.equals(99, 100) and cut.error.equals(-1, 2)
}

test "an error may reach the tolerance on either side, but not pass it" {
  train = two(each(99, 101), 300)
  expect accuracy(thread("1 mm", 50, 0.5), train) == :approximate
  expect accuracy(thread("1 mm", 50, 0.499999), train) is none
  expect accuracy(thread("1 mm", 50.000001, 0.5), train) is none
}

test "the largest numbers don't overflow" {
  huge = "9223372036854775807/9223372036854775806 mm"
  most = gears.max_teeth
  cut = thread(huge, 9_000_000_000_000).cut_with(pitch_of(huge), four(most, most, most, most))
  expect cut?.accuracy == :exact
}
