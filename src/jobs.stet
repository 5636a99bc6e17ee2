// All that the engineer enters, and the JSON file that it comes in.
import json { Json }
import ./gears { Teeth }
import ./machine { Machine }
import ./threads { Thread }

pub data TeethRange { min: Teeth, max: Teeth } where min <= max, "has a min that's above its max"

// Smaller gears have undercut teeth.
const usual_sizes = TeethRange { min: 18, max: 200 }

pub data Job {
  machine: Machine,
  gears: List<Teeth>,  // an item for each copy
  threads: List<Thread>,
  extra_gear: TeethRange = usual_sizes,  // what may be recommended
}

Job is Json

pub data HandWithoutDirection { index: Int }

pub HandWithoutDirection is Shown {
  fn text(self) -> LogLine {
    "\"threads[{@index}].hand\": needs the machine to have a direction"
  }
}

// A name that isn't known is refused, so that a misspelled limit can't go unnoticed.
pub fn parse(source: [u8]) -> Job {
  // The harm: a hand that's asked for is never ignored.
  claim if succeeds and result.machine.direction is none {
    every thread in result.threads { thread.hand is none }
  }

  job = json.decode_strict<Job>(source)
  if job.machine.direction is none
      and job.threads.find_where(thread => thread.hand is not none) is some(index) {
    fail HandWithoutDirection { index }
  }

  job
}
