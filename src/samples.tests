// Values that several modules' tests share.
import ./gears { Pair, Teeth, Train }
import ./hands { Direction, Hand }
import ./jobs { Job, TeethRange }
import ./machine { Length, Limits, Machine, Spacing }
import ./pitch { Pitch }
import ./threads { Thread, Tolerance }

pub const any_size = TeethRange { min: 1, max: gears.max_teeth }

pub fn two(driver: Teeth, driven: Teeth) -> Train { :two(Pair { driver, driven }) }

pub fn three(a: Teeth, idler: Teeth, d: Teeth) -> Train {
  :three(Pair { driver: a, driven: d }, idler)
}

pub fn four(a: Teeth, b: Teeth, c: Teeth, d: Teeth) -> Train {
  :four(Pair { driver: a, driven: b }, Pair { driver: c, driven: d })
}

pub fn pitch_of(text: Str) -> Pitch { pitch.parse(text) else panic("a test's pitch is valid") }

// With module 1, a gear of n teeth needs n / 2 + 8 mm between its center and another shaft's.
pub fn lathe() -> Machine {
  Machine {
    lead: pitch_of("3 mm"),
    module_mm: 1,
    shaft_diameter_mm: 12,
    clearance_mm: 1,
    spacing_mm: Spacing {
      drive_to_screw: Limits { min: 50, max: 70 },
      drive_to_stud: Limits { min: 25, max: 90 },
      stud_to_screw: Limits { min: 20, max: 100 },
    },
  }
}

pub fn idler_lathe() -> Machine { Machine { ..lathe(), idler: true } }

pub fn with_idler(job: Job) -> Job {
  Job { ..job, machine: Machine { ..job.machine, idler: true } }
}

// `wanted` has an item for each of the job's threads.
pub fn with_hands(job: Job, direction: Direction, wanted: [Hand?]) -> Job {
  threads =
    List.filled_by(job.threads.size, index => Thread { ..job.threads[index], hand: wanted[index] })
  Job { ..job, machine: Machine { ..job.machine, direction }, threads }
}

pub fn thread(text: Str, length_mm: Length = 100, tolerance_mm: Tolerance = 0) -> Thread {
  Thread { name: text, pitch: pitch_of(text), length_mm, tolerance_mm }
}

pub const job_json = `
  {
    "machine": {
      "lead": "3 mm", "module_mm": 1, "shaft_diameter_mm": 12, "clearance_mm": 1,
      "spacing_mm": {
        "drive_to_screw": { "min": 50, "max": 70 },
        "drive_to_stud": { "min": 25, "max": 90 },
        "stud_to_screw": { "min": 20, "max": 100 }
      }
    },
    "gears": [20, 40, 40, 60, 80],
    "threads": [
      { "name": "M10", "pitch": "1.5 mm", "length_mm": 100 },
      { "name": "1/4 UNC", "pitch": "20 tpi", "length_mm": 25.4, "tolerance_mm": 0.02 }
    ]
  }
  `
