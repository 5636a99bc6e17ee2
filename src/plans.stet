// A job, with the best setup for each of its threads.
import ./gears { Pair, Teeth, Train }
import ./jobs { Job }
import ./machine { Machine }
import ./matcher { Matcher, Meshes, Search }
import ./setups { Setup, WrongAnswer }

// `setups` has an item for each of the job's threads, which is none if the thread is missing.
pub type Plan { pub readonly job: Job, pub readonly setups: List<Setup?> }
  claim are_sound(@setups, @job)

spec fn are_sound(found: [Setup?], job: Job) -> Bool {
  found.size == job.threads.size and every index in 0..found.size {
    if found[index] is some(setup) {
      setups.is_sound(setup, job.machine, job.gears, job.threads[index])
    }
  }
}

pub fn Plan.new(job: Job) -> Plan {
  claim if succeeds { result.job == job }

  sizes = Set.of(job.gears).keys()
  search = Search {
    lead: job.machine.lead,
    threads: job.threads,
    inventory: job.gears,
    meshes: meshes_among(all_pairs(sizes, sizes), job.machine),
  }

  trains = Matcher.best_trains(search, train => job.machine.span_for(train) is not none)
  Plan { job, setups: checked_setups(trains, job) }
}

fn checked_setups(trains: [Train?], job: Job) -> List<Setup?> {
  claim if succeeds { are_sound(result, job) }

  if trains.size != job.threads.size { fail WrongAnswer {} }
  var found = List<Setup?>()
  for index, proposed in trains {
    if proposed is some(train) {
      found.push(setups.checked(train, job.machine, job.gears, job.threads[index]))
    } else {
      found.push(none)
    }
  }

  found
}

fn all_pairs(drivers: [Teeth], followers: [Teeth]) -> List<Pair> {
  drivers.flat_map(driver => followers.map(driven => Pair { driver, driven }))
}

fn meshes_among(pairs: [Pair], lathe: Machine) -> Meshes {
  spacing = lathe.spacing_mm
  Meshes {
    direct: pairs.filter(pair => lathe.can_mesh(pair, spacing.drive_to_screw)),
    first: pairs.filter(pair => lathe.can_mesh(pair, spacing.drive_to_stud)),
    second: pairs.filter(pair => lathe.can_mesh(pair, spacing.stud_to_screw)),
  }
}
