// Asks Python's fractions module which trains match a thread. matcher.py answers the port. It knows
// no geometry, so it's given the pairs that can mesh, and what each asks of the rest of a train.
import ./gears { Pair, Teeth, Train }
import ./hands { Routes }
import ./jobs { Job, TeethRange }
import ./machine { Half, Idlers, Machine, runs_first, runs_second }
import ./pitch { Pitch }
import ./threads { Thread }

// The pairs that can mesh in each place: as a train of two, and as each half of a train of four.
pub data Meshes {
  direct: List<Pair> = [],
  first: List<Pair> = [],
  second: List<Pair> = [],
  ends: Map<Pair, Idlers> = Map(),  // of a train of three, with the idlers that fit between them
}

// Whether the pair is listed in each place where it can mesh.
spec fn lists(meshes: Meshes, pair: Pair, lathe: Machine) -> Bool {
  (meshes.direct.has(pair) or lathe.span_for(:two(pair)) is none)
    and (meshes.first.has(pair) or not runs_first(lathe, pair))
    and (meshes.second.has(pair) or not runs_second(lathe, pair))
    and if lathe.idlers_for(pair) is some(idlers) { meshes.ends.get(pair) == idlers }
}

fn Meshes.add(edit self, pair: Pair, lathe: Machine) {
  claim lists(self, pair, lathe)
  claim every other: Pair {
    if lists(old self, other, lathe) { lists(self, other, lathe) }
  }

  if lathe.span_for(:two(pair)) is not none { @direct.push(pair) }
  if lathe.can_be_first(pair) { @first.push(pair) }
  if lathe.can_be_second(pair) { @second.push(pair) }
  if lathe.idlers_for(pair) is some(idlers) { @ends[pair] = idlers }
}

pub data Search {
  lead: Pitch,
  threads: List<Thread>,
  routes: List<Routes>,  // for each thread, the trains that cut its hand
  inventory: List<Teeth>,
  meshes: Meshes,
  first_halves: List<Half>,
  second_halves: List<Half>,
}

pub fn Search.new(job: Job) -> Search {
  claim result.lead == job.machine.lead
    and result.threads == job.threads
    and result.inventory == job.gears
  claim every pair: Pair {
    if job.gears.has(pair.driver) and job.gears.has(pair.driven) {
      lists(result.meshes, pair, job.machine)
    }
  }

  claim result.routes.size == job.threads.size and every index, thread in job.threads {
    every train: Train {
      result.routes[index].allow(train)
        == hands.can_cut(job.machine.direction, thread.wanted_hand(), train)
    }
  }

  claim result.first_halves.map(half => half.pair) == result.meshes.first
  claim result.second_halves.map(half => half.pair) == result.meshes.second
  claim every half in result.first_halves { machine.is_first_half(job.machine, half) }
  claim every half in result.second_halves { machine.is_second_half(job.machine, half) }

  sizes = Set.of(job.gears)
  var meshes = Meshes {}
  for driver in sizes {
    invariant every pair: Pair {
      if sizes.has(pair.driver) and sizes.has(pair.driven) and not _rest.has(pair.driver) {
        lists(meshes, pair, job.machine)
      }
    }

    spec before = meshes
    for driven in sizes {
      invariant every pair: Pair {
        if lists(before, pair, job.machine)
            or (pair.driver == driver and sizes.has(pair.driven) and not _rest.has(pair.driven)) {
          lists(meshes, pair, job.machine)
        }
      }

      meshes.add(Pair { driver, driven }, job.machine)
    }
  }

  Search {
    lead: job.machine.lead,
    threads: job.threads,
    routes: job.threads.map(
      thread => hands.routes_for(job.machine.direction, thread.wanted_hand())
    ),
    inventory: job.gears,
    first_halves: meshes.first.map(pair => job.machine.first_half(pair)),
    second_halves: meshes.second.map(pair => job.machine.second_half(pair)),
    meshes,
  }
}

// The gears that could be added, and the pairs that those of a new size make with the inventory's.
// A new size that can't be mounted isn't listed and has no pairs, so Python finds no train for it.
pub data Extras { sizes: TeethRange, new_sizes: List<Teeth>, meshes: Meshes }

// Whether it's a new size that's allowed and is below `end`.
spec fn is_new_size(teeth: Teeth, job: Job, end: Int) -> Bool {
  not job.gears.has(teeth)
    and job.extra_gear.min <= teeth < end
    and machine.has_rim(job.machine, teeth)
}

// Whether one of the pair is owned, and the other is such a size.
spec fn joins_new_size(pair: Pair, job: Job, end: Int) -> Bool {
  new = if job.gears.has(pair.driver) { pair.driven } else { pair.driver }
  job.gears.has(pair.driver) != job.gears.has(pair.driven) and is_new_size(new, job, end)
}

pub fn Extras.new(job: Job) -> Extras {
  claim result.sizes == job.extra_gear
  claim every teeth: Teeth {
    result.new_sizes.has(teeth) == is_new_size(teeth, job, job.extra_gear.max + 1)
  }

  claim every pair: Pair {
    if joins_new_size(pair, job, job.extra_gear.max + 1) { lists(result.meshes, pair, job.machine) }
  }

  owned = Set.of(job.gears)
  var new_sizes = List<Teeth>(), meshes = Meshes {}
  for extra in job.extra_gear.min..job.extra_gear.max + 1 {
    invariant every pair: Pair {
      if joins_new_size(pair, job, extra) { lists(meshes, pair, job.machine) }
    }

    if owned.has(extra) or not job.machine.can_mount(extra) { continue }
    new_sizes.push(extra)
    spec before = meshes
    for partner in owned {
      invariant every pair: Pair {
        if lists(before, pair, job.machine) { lists(meshes, pair, job.machine) }
      }

      invariant every done in owned {
        _rest.has(done)
          or (lists(meshes, Pair { driver: extra, driven: done }, job.machine)
            and lists(meshes, Pair { driver: done, driven: extra }, job.machine))
      }

      meshes.add(Pair { driver: extra, driven: partner }, job.machine)
      meshes.add(Pair { driver: partner, driven: extra }, job.machine)
    }
  }

  Extras { sizes: job.extra_gear, new_sizes, meshes }
}

pub port Matcher {
  // Returns each thread's best train, or none if no train is within its tolerance.
  best_trains(search: Search) readonly -> List<Train?>

  // For each extra gear that helps, returns each thread's best train of those that need that gear.
  best_trains_by_extra(search: Search, extras: Extras) readonly -> Map<Teeth, List<Train?>>
}
