import ./model { VariedJob }
import ./samples { with_idler }

test "gears on the stud fit wherever the plate lets an operator set the shafts" (
  varied: VariedJob,
) {
  drawn = varied.job(gear_count: 9)
  job = each(drawn, with_idler(drawn))
  plan = Plan(job)
  says_farthest = render(plan).contains("set A and D as far apart as")
  for setup in plan.setups {
    train = setup?.train.gears() else continue
    if train.size == 2 { continue }

    spans = model.meshing_spans(job.machine, train)
    for span in spans[..if says_farthest { 1 } else { spans.size }] {
      expect model.is_clear_at(job.machine, train, span)
    }
  }
}
