import big { Integer }
import ./jobs { Job, TeethRange }
import ./model { VariedJob }
import ./samples { any_size, with_idler }

fn fraction(top: Int, bottom: Int) -> Fraction {
  Fraction { numerator: Integer.from_int(top), denominator: Integer.from_int(bottom) }
}

test "only no error at all is shown as 0" {
  expect error_text(fraction(0, 7)) == "0"
  expect error_text(fraction(1, 1_000_000_000_000)) == "+0.000001"
  expect error_text(fraction(-1, 1_000_000_000_000)) == "-0.000001"
  expect error_text(fraction(-1, 2)) == "-0.500000"
  expect error_text(fraction(100, 3)) == "+33.333334"
}

test "a distance is shown exactly" {
  expect distance_text(200_000_000) == "100"
  expect distance_text(125_000_000) == "62.5"
  expect distance_text(1) == "0.0000005"
}

test "if the chart says that no gear would help, none would" (
  varied: VariedJob,
  least: u8,
  more: u8,
) {
  extra_gear = each(TeethRange { min: 1 + least, max: 1 + least + more }, any_size)
  job = Job { ..varied.job(gear_count: 4), extra_gear }
  plan = Plan(job)
  text = render(plan, advice.recommend(plan))
  (_, some(rest)) = text.cut_text("No single extra gear") else return

  expect rest.starts_with(" of {extra_gear.min} to {extra_gear.max} teeth would help.\n")
  most = min(extra_gear.max, model.too_many_teeth(job.machine))
  expect model.best_purchase(job, extra_gear.min, most) is none
}

test "gears on the stud fit wherever the plate lets an operator set the shafts" (
  varied: VariedJob,
) {
  drawn = varied.job(gear_count: 9)
  job = each(drawn, with_idler(drawn))
  plan = Plan(job)
  says_farthest = render_plate(plan).contains("set A and D as far apart as")
  for setup in plan.setups {
    train = setup?.train.gears() else continue
    if train.size == 2 { continue }

    spans = model.meshing_spans(job.machine, train)
    for span in spans[..if says_farthest { 1 } else { spans.size }] {
      expect model.is_clear_at(job.machine, train, span)
    }
  }
}
