// All that the engineer enters, and the JSON file that it comes in.
import json { Json }
import ./gears { Teeth }
import ./machine { Machine }
import ./threads { Thread }

pub data TeethRange { min: Teeth, max: Teeth } where min <= max, "has a min that's above its max"

// Smaller gears have undercut teeth.
const usual_sizes = TeethRange { min: 18, max: 200 }

pub data Job {
  machine: Machine,
  gears: List<Teeth>,  // an item for each copy
  threads: List<Thread>,
  extra_gear: TeethRange = usual_sizes,  // what may be recommended
}

Job is Json

// A name that isn't known is refused, so that a misspelled limit can't go unnoticed.
pub fn parse(source: [u8]) -> Job { json.decode_strict<Job>(source) }
