// Asks Python's fractions module which trains match a thread. matcher.py answers the port. It knows
// no geometry, so it's given the pairs that can mesh, and asks `fits` about a whole train.
import ./gears { Pair, Teeth, Train }
import ./pitch { Pitch }
import ./threads { Thread }

// The pairs that can mesh in each place: as a train of two, and as each half of a train of four.
pub data Meshes { direct: List<Pair>, first: List<Pair>, second: List<Pair> }

pub data Search { lead: Pitch, threads: List<Thread>, inventory: List<Teeth>, meshes: Meshes }

pub port Matcher {
  // Returns each thread's best train, or none if no train is within its tolerance.
  best_trains(search: Search, fits: nonblocking fn(Train) -> Bool) readonly -> List<Train?>
}
