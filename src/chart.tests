import ./jobs { Job, TeethRange }
import ./model { VariedJob }
import ./samples { any_size }

test "if the chart says that no gear would help, none would" (
  varied: VariedJob,
  least: u8,
  more: u8,
) {
  extra_gear = each(TeethRange { min: 1 + least, max: 1 + least + more }, any_size)
  job = Job { ..varied.job(gear_count: 4), extra_gear }
  plan = Plan(job)
  text = render(plan, advice.recommend(plan))
  (_, some(rest)) = text.cut_text("No single extra gear") else return

  expect rest.starts_with(" of {extra_gear.min} to {extra_gear.max} teeth would help.\n")
  most = min(extra_gear.max, model.too_many_teeth(job.machine))
  expect model.best_purchase(job, extra_gear.min, most) is none
}
