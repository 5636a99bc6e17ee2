import big { Integer }
import ./jobs { Job, TeethRange }
import ./model { VariedJob }
import ./samples { any_size }

fn fraction(top: Int, bottom: Int) -> Fraction {
  Fraction { numerator: Integer.from_int(top), denominator: Integer.from_int(bottom) }
}

test "only no error at all is shown as 0" {
  expect error_text(fraction(0, 7)) == "0"
  expect error_text(fraction(1, 1_000_000_000_000)) == "+0.000001"
  expect error_text(fraction(-1, 1_000_000_000_000)) == "-0.000001"
  expect error_text(fraction(-1, 2)) == "-0.500000"
  expect error_text(fraction(100, 3)) == "+33.333334"
}

test "a distance is shown exactly" {
  expect distance_text(200_000_000) == "100"
  expect distance_text(125_000_000) == "62.5"
  expect distance_text(1) == "0.0000005"
}

test "if the chart says that no gear would help, none would" (
  varied: VariedJob,
  least: u8,
  more: u8,
) {
  extra_gear = each(TeethRange { min: 1 + least, max: 1 + least + more }, any_size)
  job = Job { ..varied.job(gear_count: 4), extra_gear }
  plan = Plan(job)
  text = render(plan, advice.recommend(plan))
  (_, some(rest)) = text.cut_text("No single extra gear") else return

  expect rest.starts_with(" of {extra_gear.min} to {extra_gear.max} teeth would help.\n")
  most = min(extra_gear.max, model.too_many_teeth(job.machine))
  expect model.best_purchase(job, extra_gear.min, most) is none
}
