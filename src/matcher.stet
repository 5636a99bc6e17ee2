// Asks Python's fractions module which trains match a thread. matcher.py answers the port. It knows
// no geometry, so it's given the pairs that can mesh, and asks `fits` about a whole train.
import ./gears { Pair, Teeth, Train }
import ./jobs { Job, TeethRange }
import ./machine { Machine }
import ./pitch { Pitch }
import ./threads { Thread }

// The pairs that can mesh in each place: as a train of two, and as each half of a train of four.
pub data Meshes { direct: List<Pair> = [], first: List<Pair> = [], second: List<Pair> = [] }

fn Meshes.add(edit self, pair: Pair, lathe: Machine) {
  if lathe.can_mesh(pair, lathe.spacing_mm.drive_to_screw) { @direct.push(pair) }
  if lathe.can_mesh(pair, lathe.spacing_mm.drive_to_stud) { @first.push(pair) }
  if lathe.can_mesh(pair, lathe.spacing_mm.stud_to_screw) { @second.push(pair) }
}

pub data Search { lead: Pitch, threads: List<Thread>, inventory: List<Teeth>, meshes: Meshes }

pub fn Search.new(job: Job) -> Search {
  sizes = Set.of(job.gears)
  var meshes = Meshes {}
  for driver in sizes {
    for driven in sizes { meshes.add(Pair { driver, driven }, job.machine) }
  }

  Search { lead: job.machine.lead, threads: job.threads, inventory: job.gears, meshes }
}

// The gears that could be added, and the pairs that those of a new size make with the inventory's.
pub data Extras { sizes: TeethRange, meshes: Meshes }

pub fn Extras.new(job: Job) -> Extras {
  owned = Set.of(job.gears)
  var meshes = Meshes {}
  for extra in job.extra_gear.min..=job.extra_gear.max {
    if owned.has(extra) { continue }
    for partner in owned {
      meshes.add(Pair { driver: extra, driven: partner }, job.machine)
      meshes.add(Pair { driver: partner, driven: extra }, job.machine)
    }
  }

  Extras { sizes: job.extra_gear, meshes }
}

pub port Matcher {
  // Returns each thread's best train, or none if no train is within its tolerance.
  best_trains(search: Search, fits: nonblocking fn(Train) -> Bool) readonly -> List<Train?>

  // For each extra gear that helps, returns each thread's best train of those that need that gear.
  best_trains_by_extra(search: Search, extras: Extras, fits: nonblocking fn(Train) -> Bool) readonly
    -> Map<Teeth, List<Train?>>
}

// A claim can't name the result of an operation that takes a function, so it names these two.
pub fn propose_trains(job: Job) -> List<Train?> {
  Matcher.best_trains(Search(job), train => job.machine.span_for(train) is not none)
}

pub fn propose_extras(job: Job) -> Map<Teeth, List<Train?>> {
  Matcher.best_trains_by_extra(Search(job), Extras(job), train => {
    job.machine.span_for(train) is not none
  })
}
