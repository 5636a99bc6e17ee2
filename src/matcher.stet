// Asks Python's fractions module which trains match a thread. matcher.py answers the port. It knows
// no geometry, so it's told where each pair of gears can go, and what it asks of the other gears.
import ./gears { Pair, Teeth, Train }
import ./hands { Routes }
import ./jobs { Job, TeethRange }
import ./machine { Half, Idlers, Machine, runs_first, runs_second }
import ./pitch { Pitch }
import ./threads { Thread }

// Pairs of gears, listed in each place where they can go in a train.
pub data Places {
  twos: List<Pair> = [],            // as A and D of a whole train of two, which fits
  ends: Map<Pair, Idlers> = Map(),  // as A and D of a train of three, with the idlers that fit
  first: List<Pair> = [],           // as A and B of a train of four, if C and D suit them
  second: List<Pair> = [],          // as C and D of a train of four, if A and B suit them
}

// Whether the pair is listed in each place where it can go.
spec fn lists(places: Places, pair: Pair, lathe: Machine) -> Bool {
  (places.twos.has(pair) or lathe.span_for(:two(pair)) is none)
    and (places.first.has(pair) or not runs_first(lathe, pair))
    and (places.second.has(pair) or not runs_second(lathe, pair))
    and if lathe.idlers_for(pair) is some(idlers) { places.ends.get(pair) == idlers }
}

fn Places.add(edit self, pair: Pair, lathe: Machine) {
  claim lists(self, pair, lathe)
  claim every other: Pair {
    if lists(old self, other, lathe) { lists(self, other, lathe) }
  }

  if lathe.span_for(:two(pair)) is not none { @twos.push(pair) }
  if lathe.idlers_for(pair) is some(idlers) { @ends[pair] = idlers }
  if lathe.can_be_first(pair) { @first.push(pair) }
  if lathe.can_be_second(pair) { @second.push(pair) }
}

// The threads, and the places of the pairs that are owned. A pair for a train of four comes as a
// Half, which also says what it asks of the other pair.
pub data Search {
  lead: Pitch,
  threads: List<Thread>,
  routes: List<Routes>,  // for each thread, the trains that cut its hand
  inventory: List<Teeth>,
  twos: List<Pair>,
  ends: Map<Pair, Idlers>,
  first_halves: List<Half>,
  second_halves: List<Half>,
}

spec fn places_in(search: Search) -> Places {
  Places {
    twos: search.twos,
    ends: search.ends,
    first: search.first_halves.map(half => half.pair),
    second: search.second_halves.map(half => half.pair),
  }
}

pub fn Search.new(job: Job) -> Search {
  claim result.lead == job.machine.lead
    and result.threads == job.threads
    and result.inventory == job.gears
  claim every pair: Pair {
    if job.gears.has(pair.driver) and job.gears.has(pair.driven) {
      lists(places_in(result), pair, job.machine)
    }
  }

  claim result.routes.size == job.threads.size and every index, thread in job.threads {
    every train: Train {
      result.routes[index].allow(train)
        == hands.can_cut(job.machine.direction, thread.wanted_hand(), train)
    }
  }

  claim every half in result.first_halves { machine.is_first_half(job.machine, half) }
  claim every half in result.second_halves { machine.is_second_half(job.machine, half) }

  sizes = Set.of(job.gears)
  var places = Places {}
  for driver in sizes {
    invariant every pair: Pair {
      if sizes.has(pair.driver) and sizes.has(pair.driven) and not _rest.has(pair.driver) {
        lists(places, pair, job.machine)
      }
    }

    spec before = places
    for driven in sizes {
      invariant every pair: Pair {
        if lists(before, pair, job.machine)
            or (pair.driver == driver and sizes.has(pair.driven) and not _rest.has(pair.driven)) {
          lists(places, pair, job.machine)
        }
      }

      places.add(Pair { driver, driven }, job.machine)
    }
  }

  Search {
    lead: job.machine.lead,
    threads: job.threads,
    routes: job.threads.map(
      thread => hands.routes_for(job.machine.direction, thread.wanted_hand())
    ),
    inventory: job.gears,
    twos: places.twos,
    ends: places.ends,
    first_halves: places.first.map(pair => job.machine.first_half(pair)),
    second_halves: places.second.map(pair => job.machine.second_half(pair)),
  }
}

// The gears that could be added, and the pairs that those of a new size make with the inventory's.
// A new size that can't be mounted isn't listed and has no pairs, so Python finds no train for it.
// These pairs can number millions, so they aren't made into halves. An owned half looks them up.
pub data Extras { sizes: TeethRange, new_sizes: List<Teeth>, places: Places }

// Whether it's a new size that's allowed and is below `end`.
spec fn is_new_size(teeth: Teeth, job: Job, end: Int) -> Bool {
  not job.gears.has(teeth)
    and job.extra_gear.min <= teeth < end
    and machine.has_rim(job.machine, teeth)
}

// Whether one of the pair is owned, and the other is such a size.
spec fn joins_new_size(pair: Pair, job: Job, end: Int) -> Bool {
  new = if job.gears.has(pair.driver) { pair.driven } else { pair.driver }
  job.gears.has(pair.driver) != job.gears.has(pair.driven) and is_new_size(new, job, end)
}

pub fn Extras.new(job: Job) -> Extras {
  claim result.sizes == job.extra_gear
  claim every teeth: Teeth {
    result.new_sizes.has(teeth) == is_new_size(teeth, job, job.extra_gear.max + 1)
  }

  claim every pair: Pair {
    if joins_new_size(pair, job, job.extra_gear.max + 1) { lists(result.places, pair, job.machine) }
  }

  owned = Set.of(job.gears)
  var new_sizes = List<Teeth>(), places = Places {}
  for extra in job.extra_gear.min..job.extra_gear.max + 1 {
    invariant every pair: Pair {
      if joins_new_size(pair, job, extra) { lists(places, pair, job.machine) }
    }

    if owned.has(extra) or not job.machine.can_mount(extra) { continue }
    new_sizes.push(extra)
    spec before = places
    for partner in owned {
      invariant every pair: Pair {
        if lists(before, pair, job.machine) { lists(places, pair, job.machine) }
      }

      invariant every done in owned {
        _rest.has(done)
          or (lists(places, Pair { driver: extra, driven: done }, job.machine)
            and lists(places, Pair { driver: done, driven: extra }, job.machine))
      }

      places.add(Pair { driver: extra, driven: partner }, job.machine)
      places.add(Pair { driver: partner, driven: extra }, job.machine)
    }
  }

  Extras { sizes: job.extra_gear, new_sizes, places }
}

pub port Matcher {
  // Returns each thread's best train, or none if no train is within its tolerance.
  best_trains(search: Search) readonly -> List<Train?>

  // For each extra gear that helps, returns each thread's best train of those that need that gear.
  best_trains_by_extra(search: Search, extras: Extras) readonly -> Map<Teeth, List<Train?>>
}
