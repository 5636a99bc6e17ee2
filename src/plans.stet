// A job, with the best setup for each of its threads.
import ./gears { Teeth, Train }
import ./jobs { Job }
import ./matcher { Matcher, Search }
import ./setups { Setup, WrongAnswer }
import ./threads { Thread }

// `setups` has an item for each of the job's threads, which is none if the thread is missing.
pub type Plan { pub readonly job: Job, pub readonly setups: List<Setup?> }
  claim are_sound(@setups, @job)

spec fn are_sound(found: [Setup?], job: Job) -> Bool {
  found.size == job.threads.size and every index in 0..found.size {
    if found[index] is some(setup) {
      setups.is_sound(setup, job.machine, job.gears, job.threads[index])
    }
  }
}

// Whether there's an answer for each thread, and each train among them can cut its thread.
pub spec fn are_usable(trains: [Train?], job: Job, inventory: [Teeth]) -> Bool {
  trains.size == job.threads.size and every index in 0..trains.size {
    if trains[index] is some(train) {
      setups.can_cut(train, job.machine, inventory, job.threads[index])
    }
  }
}

// Whether each thread has just the train that was proposed for it, and is missing only if none was.
spec fn follows(plan: Plan, trains: [Train?]) -> Bool {
  plan.setups.map(setup => setup?.train) == trains
}

pub fn Plan.new(job: Job) -> Plan {
  claim if succeeds { result.job == job }
  claim any Matcher.best_trains(asked) returned trains {
    asked == Search(job)
      and if succeeds { follows(result, trains) } else { not are_usable(trains, job, job.gears) }
  }

  Plan.checked(job, Matcher.best_trains(Search(job)))
}

pub fn Plan.checked(job: Job, trains: [Train?]) -> Plan {
  claim succeeds == are_usable(trains, job, job.gears)
  claim if succeeds { result.job == job and follows(result, trains) }
  claim if succeeds {
    threads_cut(result) == trains.count(train => train is not none)
  }

  if trains.size != job.threads.size { fail WrongAnswer {} }
  var found = List<Setup?>()
  for index, proposed in trains {
    if proposed is some(train) {
      found.push(setups.checked(train, job.machine, job.gears, job.threads[index]))
    } else {
      found.push(none)
    }
  }

  Plan { job, setups: found }
}

// The job's threads that have no setup, in the job's order.
pub spec fn threads_without_setup(plan: Plan) -> [Thread] {
  range_list(0, plan.setups.size)
    .filter(index => plan.setups[index] is none)
    .map(index => plan.job.threads[index])
}

// How many of the job's threads can be cut, and how many of those exactly.
pub spec fn threads_cut(plan: Plan) -> Int {
  plan.setups.size - plan.setups.count(setup => setup is none)
}

pub spec fn threads_cut_exactly(plan: Plan) -> Int {
  range_list(0, plan.setups.size).count(index => {
    plan.setups[index] is some(setup)
      and threads.has_equal_ratios(plan.job.machine.lead, plan.job.threads[index], setup.train)
  })
}

pub fn Plan.missing_threads(self) -> List<Thread> {
  claim result == threads_without_setup(self)

  // The harm: no thread is forgotten, or counted as both missing and possible.
  claim result.size + threads_cut(self) == @job.threads.size

  var missing = List<Thread>()
  for index, thread in @job.threads {
    if @setups[index] is none { missing.push(thread) }
  }

  missing
}

pub fn Plan.possible_count(self) -> Int {
  claim result == threads_cut(self)

  @setups.count(setup => setup is not none)
}

pub fn Plan.exact_count(self) -> Int {
  claim result == threads_cut_exactly(self)

  @setups.count(setup => setup?.cut.accuracy == :exact)
}
