// A job, with the best setup for each of its threads.
import ./gears { Train }
import ./jobs { Job }
import ./matcher { Matcher, Search }
import ./setups { Setup, WrongAnswer }
import ./threads { Thread }

// `setups` has an item for each of the job's threads, which is none if the thread is missing.
pub type Plan { pub readonly job: Job, pub readonly setups: List<Setup?> }
  claim are_sound(@setups, @job)

spec fn are_sound(found: [Setup?], job: Job) -> Bool {
  found.size == job.threads.size and every index in 0..found.size {
    if found[index] is some(setup) {
      setups.is_sound(setup, job.machine, job.gears, job.threads[index])
    }
  }
}

pub fn Plan.new(job: Job) -> Plan {
  claim if succeeds { result.job == job }

  trains = Matcher.best_trains(Search(job), train => job.machine.span_for(train) is not none)
  Plan.checked(job, trains)
}

pub fn Plan.checked(job: Job, trains: [Train?]) -> Plan {
  claim if succeeds { result.job == job }

  if trains.size != job.threads.size { fail WrongAnswer {} }
  var found = List<Setup?>()
  for index, proposed in trains {
    if proposed is some(train) {
      found.push(setups.checked(train, job.machine, job.gears, job.threads[index]))
    } else {
      found.push(none)
    }
  }

  Plan { job, setups: found }
}

pub fn Plan.missing_threads(self) -> List<Thread> {
  var missing = List<Thread>()
  for index, thread in @job.threads {
    if @setups[index] is none { missing.push(thread) }
  }

  missing
}

pub fn Plan.possible_count(self) -> Int { @setups.count(setup => setup is not none) }

pub fn Plan.exact_count(self) -> Int { @setups.count(setup => setup?.cut.accuracy == :exact) }
