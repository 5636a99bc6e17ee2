// Jobs as an engineer would write them, for the tests that run the whole command. They're edited as
// JSON and not as Jobs, so that a field can be left out or be wrong.
import json
import ./hands { Hand }
import ./machine { Length }
import ./samples

pub data JobFile { source: Text }

// The path's steps have dots between them, as in "threads.0.pitch", and the value is JSON.
pub fn JobFile.set(self, path: Str, value: Str) -> JobFile {
  var tree = json.parse(@source).tree()
  if not tree.put_at(path.split('.').list(), json.parse(value).tree()) {
    panic("the path is valid")
  }

  JobFile { source: tree.json() }
}

pub fn JobFile.without(self, path: Str) -> JobFile {
  var tree = json.parse(@source).tree()
  _ = tree.remove_at(path.split('.').list()) else panic("the job has that field")
  JobFile { source: tree.json() }
}

pub fn JobFile.with_gears(self, gears: [Int]) -> JobFile { @set("gears", "{gears}") }

// Each thread is a JSON object.
pub fn JobFile.with_threads(self, threads: [Text]) -> JobFile {
  @set("threads", "[{threads.join(", ")}]")
}

pub fn JobFile.with_range(self, least: Int, most: Int) -> JobFile {
  @set("extra_gear.min", "{least}").set("extra_gear.max", "{most}")
}

pub fn JobFile.with_limits(self, name: Str, least: Length, most: Length) -> JobFile {
  path = "machine.spacing_mm.{name}"
  @set("{path}.min", "{least}").set("{path}.max", "{most}")
}

pub fn JobFile.with_idler(self) -> JobFile { @set("machine.idler", "true") }

pub fn JobFile.with_direction(self, stud_cuts: Hand, reverser: Bool) -> JobFile {
  @set("machine.direction.stud_cuts", json.quote(stud_cuts.name))
    .set("machine.direction.reverser", "{reverser}")
}

const example_json: Str = embed "../examples/lathe.json"

pub fn example() -> JobFile { JobFile { source: example_json } }

// The machine of samples.lathe, with five gears and two threads.
pub fn small_job() -> JobFile { JobFile { source: samples.job_json } }

// The tips of the 80 and the 70 are 1 mm apart.
pub fn fixed_shafts_job() -> JobFile {
  source = `
    {
      "machine": {
        "lead": "16 tpi", "module_mm": 1, "shaft_diameter_mm": 12, "clearance_mm": 1, "idler": true,
        "spacing_mm": {
          "drive_to_screw": { "min": 78, "max": 78 },
          "drive_to_stud": { "min": 30, "max": 75 },
          "stud_to_screw": { "min": 30, "max": 75 }
        }
      },
      "gears": [20, 70, 80],
      "threads": [{ "name": "7/16 UNC", "pitch": "14 tpi", "length_mm": 25 }]
    }
    `
  JobFile { source }
}

// That machine with more gears, for a test to give its own threads.
pub fn inch_lathe() -> JobFile {
  fixed_shafts_job().with_gears([20, 20, 30, 35, 40, 40, 45, 50, 55, 57, 60, 65, 80, 80])
}

// At module 3, a 7-tooth gear is 13.5 mm across the roots of its teeth.
pub fn coarse_job() -> JobFile {
  source = `
    {
      "machine": {
        "lead": "6 mm", "module_mm": 3, "shaft_diameter_mm": 14, "clearance_mm": 0.5,
        "spacing_mm": {
          "drive_to_screw": { "min": 90, "max": 220 },
          "drive_to_stud": { "min": 60, "max": 270 },
          "stud_to_screw": { "min": 60, "max": 270 }
        }
      },
      "gears": [20, 40, 60, 80],
      "threads": [{ "name": "T1", "pitch": "0.7 mm", "length_mm": 25 }]
    }
    `
  JobFile { source }
}

pub const handed_threads: List<Text> = [
  `{ "name": "M6", "pitch": "1 mm", "length_mm": 30 }`,
  `{ "name": "M6 LH", "pitch": "1 mm", "length_mm": 30, "hand": "left" }`,
  `{ "name": "M10", "pitch": "1.5 mm", "length_mm": 60, "hand": "right" }`,
  `{ "name": "M10 LH", "pitch": "1.5 mm", "length_mm": 60, "hand": "left" }`,
  `{ "name": "1/2 UNC", "pitch": "13 tpi", "length_mm": 25, "tolerance_mm": 0.05 }`,
  `{ "name": "Vise screw", "pitch": "8 tpi", "length_mm": 300, "tolerance_mm": 0.02, "hand": "left" }`,
]
