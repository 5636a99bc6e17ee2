// Which one gear to add, so that the most missing threads become possible.
import ./gears { Teeth, Train }
import ./jobs { Job }
import ./machine
import ./matcher { Extras, Matcher, Search }
import ./plans { Plan, threads_cut, threads_cut_exactly }
import ./setups

// The plan is for just the threads that were missing, with the extra gear in its inventory.
pub type Advice { pub readonly extra: Teeth, pub readonly plan: Plan }
  // The harm: nobody is told to buy a new size that would lose its teeth when it's bored.
  claim @plan.job.gears.count(gear => gear == @extra) > 1
    or machine.has_rim(@plan.job.machine, @extra)

// A gear that's owned is taken as it is, so another copy of it may have any roots.
spec fn may_recommend(extra: Teeth, job: Job) -> Bool {
  job.extra_gear.min <= extra <= job.extra_gear.max
    and (job.gears.has(extra) or machine.has_rim(job.machine, extra))
}

spec fn adds_one_gear(advice: Advice, job: Job) -> Bool {
  advice.plan.job.machine == job.machine
    and advice.plan.job.gears == job.gears + [advice.extra]
    and may_recommend(advice.extra, job)
}

spec fn unfinished(plan: Plan) -> Job {
  Job { ..plan.job, threads: plans.threads_without_setup(plan) }
}

spec fn is_usable(extra: Teeth, trains: [Train?], job: Job) -> Bool {
  may_recommend(extra, job) and plans.are_usable(trains, job, job.gears + [extra])
}

spec fn gain(recommended: Advice?) -> Int {
  if recommended is some(advice) { threads_cut(advice.plan) } else { 0 }
}

// Returns none if no thread is missing, or if no one gear would help.
pub fn recommend(plan: Plan) -> Advice? {
  claim if succeeds and result is some(advice) {
    adds_one_gear(advice, plan.job)
      and advice.plan.job.threads == plans.threads_without_setup(plan)
      and threads_cut(advice.plan) > 0
  }

  claim before Matcher.best_trains_by_extra(search, extras) {
    search == Search(unfinished(plan)) and extras == Extras(unfinished(plan))
  }

  // Python is asked if any thread is missing, and no gear that it proposes gives more threads.
  claim if succeeds and plans.threads_without_setup(plan).size > 0 {
    any Matcher.best_trains_by_extra(_, _) returned proposals {
      every _, trains in proposals { trains.count(train => train is not none) <= gain(result) }
    }
  }

  // The harm: good advice never costs the engineer the chart.
  claim if fails {
    any Matcher.best_trains_by_extra(_, _) returned proposals {
      any extra, trains in proposals { not is_usable(extra, trains, unfinished(plan)) }
    }
  }

  job = Job { ..plan.job, threads: plan.missing_threads() }
  if job.threads.is_empty() { return none }

  proposals = Matcher.best_trains_by_extra(Search(job), Extras(job))
  var options = List<Advice>()
  for extra, trains in proposals {
    invariant every option in options { adds_one_gear(option, plan.job) }

    // Each proposal so far has become an option that gives as many threads.
    invariant every gear, proposed in proposals {
      _rest.has(gear) or any option in options {
        threads_cut(option.plan) == proposed.count(train => train is not none)
      }
    }

    if not (job.extra_gear.min <= extra <= job.extra_gear.max) { fail setups.WrongAnswer {} }
    if not (job.machine.can_mount(extra) or job.gears.has(extra)) { fail setups.WrongAnswer {} }
    enlarged = Job { ..copy job, gears: copy job.gears + [extra] }
    options.push(Advice { extra, plan: Plan.checked(enlarged, trains) })
  }

  most_helpful(options)
}

// A tie goes to the gear that cuts more threads exactly, and then to the smaller one.
spec fn is_as_helpful(chosen: Advice, other: Advice) -> Bool {
  more = threads_cut(chosen.plan) - threads_cut(other.plan)
  more_exact = threads_cut_exactly(chosen.plan) - threads_cut_exactly(other.plan)
  more > 0 or (more == 0 and (more_exact > 0 or (more_exact == 0 and chosen.extra <= other.extra)))
}

fn most_helpful(options: [Advice]) -> Advice? {
  claim (result is none) == options.all(option => threads_cut(option.plan) == 0)
  claim if result is some(chosen) {
    options.has(chosen) and options.all(option => is_as_helpful(chosen, option))
  }

  best = try options.max_by(option => {
    (option.plan.possible_count(), option.plan.exact_count(), -option.extra)
  })

  if best.plan.possible_count() > 0 { best } else { none }
}
