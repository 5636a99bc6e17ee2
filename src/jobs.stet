// All that the engineer enters, and the JSON file that it comes in.
import json { Json }
import ./gears { Teeth }
import ./machine { Machine }
import ./threads { Thread }

pub data TeethRange { min: Teeth, max: Teeth } where min <= max, "has a min that's above its max"

pub const any_size = TeethRange { min: 1, max: gears.max_teeth }

pub data Job {
  machine: Machine,
  gears: List<Teeth>,  // an item for each copy
  threads: List<Thread>,
  extra_gear: TeethRange = any_size,  // what may be recommended
}

Job is Json

// A name that isn't known is refused, so that a misspelled limit can't go unnoticed.
pub fn parse(source: [u8]) -> Job { json.decode_strict<Job>(source) }
