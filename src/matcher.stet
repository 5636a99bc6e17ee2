// Asks Python's fractions module which trains match a thread. matcher.py answers the port. It knows
// no geometry, so it's given the pairs that can mesh, and asks `fits` about a whole train.
import ./gears { Pair, Teeth, Train }
import ./jobs { Job, TeethRange }
import ./machine { Machine, runs_within }
import ./pitch { Pitch }
import ./threads { Thread }

// The pairs that can mesh in each place: as a train of two, and as each half of a train of four.
pub data Meshes { direct: List<Pair> = [], first: List<Pair> = [], second: List<Pair> = [] }

// Whether the pair is listed in each place where it can mesh.
spec fn lists(meshes: Meshes, pair: Pair, lathe: Machine) -> Bool {
  spacing = lathe.spacing_mm
  (meshes.direct.has(pair) or not runs_within(lathe, pair, spacing.drive_to_screw))
    and (meshes.first.has(pair) or not runs_within(lathe, pair, spacing.drive_to_stud))
    and (meshes.second.has(pair) or not runs_within(lathe, pair, spacing.stud_to_screw))
}

fn Meshes.add(edit self, pair: Pair, lathe: Machine) {
  claim lists(self, pair, lathe)
  claim every other: Pair {
    if lists(old self, other, lathe) { lists(self, other, lathe) }
  }

  if lathe.can_mesh(pair, lathe.spacing_mm.drive_to_screw) { @direct.push(pair) }
  if lathe.can_mesh(pair, lathe.spacing_mm.drive_to_stud) { @first.push(pair) }
  if lathe.can_mesh(pair, lathe.spacing_mm.stud_to_screw) { @second.push(pair) }
}

pub data Search { lead: Pitch, threads: List<Thread>, inventory: List<Teeth>, meshes: Meshes }

pub fn Search.new(job: Job) -> Search {
  claim result.lead == job.machine.lead
    and result.threads == job.threads
    and result.inventory == job.gears
  claim every pair: Pair {
    if job.gears.has(pair.driver) and job.gears.has(pair.driven) {
      lists(result.meshes, pair, job.machine)
    }
  }

  sizes = Set.of(job.gears)
  var meshes = Meshes {}
  for driver in sizes {
    invariant every pair: Pair {
      if sizes.has(pair.driver) and sizes.has(pair.driven) and not _rest.has(pair.driver) {
        lists(meshes, pair, job.machine)
      }
    }

    spec before = meshes
    for driven in sizes {
      invariant every pair: Pair {
        if lists(before, pair, job.machine)
            or (pair.driver == driver and sizes.has(pair.driven) and not _rest.has(pair.driven)) {
          lists(meshes, pair, job.machine)
        }
      }

      meshes.add(Pair { driver, driven }, job.machine)
    }
  }

  Search { lead: job.machine.lead, threads: job.threads, inventory: job.gears, meshes }
}

// The gears that could be added, and the pairs that those of a new size make with the inventory's.
pub data Extras { sizes: TeethRange, meshes: Meshes }

// Whether one of the pair is owned, and the other is a new size that's allowed and is below `end`.
spec fn joins_new_size(pair: Pair, job: Job, end: Int) -> Bool {
  new = if job.gears.has(pair.driver) { pair.driven } else { pair.driver }
  job.gears.has(pair.driver) != job.gears.has(pair.driven) and job.extra_gear.min <= new < end
}

pub fn Extras.new(job: Job) -> Extras {
  claim result.sizes == job.extra_gear
  claim every pair: Pair {
    if joins_new_size(pair, job, job.extra_gear.max + 1) { lists(result.meshes, pair, job.machine) }
  }

  owned = Set.of(job.gears)
  var meshes = Meshes {}
  for extra in job.extra_gear.min..job.extra_gear.max + 1 {
    invariant every pair: Pair {
      if joins_new_size(pair, job, extra) { lists(meshes, pair, job.machine) }
    }

    if owned.has(extra) { continue }
    spec before = meshes
    for partner in owned {
      invariant every pair: Pair {
        if lists(before, pair, job.machine) { lists(meshes, pair, job.machine) }
      }

      invariant every done in owned {
        _rest.has(done)
          or (lists(meshes, Pair { driver: extra, driven: done }, job.machine)
            and lists(meshes, Pair { driver: done, driven: extra }, job.machine))
      }

      meshes.add(Pair { driver: extra, driven: partner }, job.machine)
      meshes.add(Pair { driver: partner, driven: extra }, job.machine)
    }
  }

  Extras { sizes: job.extra_gear, meshes }
}

pub port Matcher {
  // Returns each thread's best train, or none if no train is within its tolerance.
  best_trains(search: Search, fits: nonblocking fn(Train) -> Bool) readonly -> List<Train?>

  // For each extra gear that helps, returns each thread's best train of those that need that gear.
  best_trains_by_extra(search: Search, extras: Extras, fits: nonblocking fn(Train) -> Bool) readonly
    -> Map<Teeth, List<Train?>>
}

// A claim can't name the result of an operation that takes a function, so it names these two.
pub fn propose_trains(job: Job) -> List<Train?> {
  claim before Matcher.best_trains(search) { search == Search(job) }

  Matcher.best_trains(Search(job), train => job.machine.span_for(train) is not none)
}

pub fn propose_extras(job: Job) -> Map<Teeth, List<Train?>> {
  claim before Matcher.best_trains_by_extra(search, extras) {
    search == Search(job) and extras == Extras(job)
  }

  Matcher.best_trains_by_extra(Search(job), Extras(job), train => {
    job.machine.span_for(train) is not none
  })
}
