// These tests run the real main, with the real Python, on fake files.
import system { FakeDisk, FakeEnv, FakeLog, FakeStdout }
import ./machine { Length }
import ./matcher { Matcher }
import ./samples { job_json, two }

with Env = FakeEnv.new(),
  Fs, Disk = FakeDisk.new(),
  Log = FakeLog.new(),
  Stdout, Console = FakeStdout.new()

const example: [u8] = embed "../examples/lathe.json"

fn run_on(source: [u8]) -> u8 {
  Fs.files["job.json"] = copy source
  Env.arguments = ["job.json"]
  main()
}

test "a job's chart is printed" {
  expect run_on(example) == 0
  expect Stdout.out == """
    Setup chart for a lead of 3 mm

    Thread      Pitch    Length  Match         A   B   C   D      Cuts      Error  Drive-stud  Stud-screw  Drive-screw
    M6          1 mm         30  exact        20  40  30  45  1.000000          0          45       56.25       101.25
    M10         1.5 mm       60  exact        40   -   -  80  1.500000          0           -           -           90
    M12         1.75 mm      80  exact        20  40  35  30  1.750000          0          45       48.75        93.75
    1/2 UNC     13 tpi       25  approximate  65  40  20  50  1.950000  -0.049213       78.75        52.5          110
    Vise screw  8 tpi       300  missing
    Feed screw  0.1 in      400  missing
    Micrometer  40 tpi       25  missing

    3 threads are missing. Add one new 127-tooth gear to make 2 possible:

    Thread      Pitch   Length  Match    A   B   C   D      Cuts  Error  Drive-stud  Stud-screw  Drive-screw
    Vise screw  8 tpi      300  exact  127  40  20  60  3.175000      0      125.25          60          110
    Feed screw  0.1 in     400  exact  127  50  20  60  2.540000      0      132.75          60          110

    A is on the drive shaft, B and C are on the stud, and D is on the lead screw.
    Two gears turn the screw the other way from four, so set the reverser to suit.
    Lengths are in mm. Error is over the whole length, and + means too long.

    """
}

test "the chart says when nothing is missing, and when no gear would help" {
  expect run_on(job_json.replace("20 tpi", "3 mm")) == 0
  expect Stdout.out.contains("\nNo thread is missing, so no extra gear is needed.\n")
  expect run_on(with_range(job_json.replace("20 tpi", "1000 mm"), 1, 65_535)) == 0
  expect Stdout.out.contains(
    "\n1 thread is missing. No single extra gear of 1 to 65535 teeth would help.\n"
  )
}

test "if only some sizes were tried, the chart says which" {
  // A 127 would help.
  source = example.replace(`"gears"`, `"extra_gear": { "min": 20, "max": 60 }, "gears"`)
  expect run_on(source) == 0
  expect Stdout.out.contains(" missing. No single extra gear of 20 to 60 teeth would help.\n")
}

test "advice for a second copy says so, and lists only the threads that it gives" {
  source = job_json.replace("20, 40, 40, 60, 80", "50").replace("1.5 mm", "3 mm")
  expect run_on(source) == 0
  (_, some(rest)) = Stdout.out.cut_bytes("2 threads are missing. ") else panic("there's a summary")
  expect rest.starts_with("Add one more 50-tooth gear to make 1 possible:\n")
  expect rest.contains("M10") and not rest.contains("1/4 UNC")
}

// At module 3, a 7-tooth gear is 13.5 mm across the roots of its teeth.
const coarse_job = `
  {
    "machine": {
      "lead": "6 mm", "module_mm": 3, "shaft_diameter_mm": 14, "clearance_mm": 0.5,
      "spacing_mm": {
        "drive_to_screw": { "min": 90, "max": 220 },
        "drive_to_stud": { "min": 60, "max": 270 },
        "stud_to_screw": { "min": 60, "max": 270 }
      }
    },
    "gears": [20, 40, 60, 80],
    "threads": [{ "name": "T1", "pitch": "0.7 mm", "length_mm": 25 }]
  }
  `

fn with_range(source: Str, least: Int, most: Int) -> Text {
  source.replace(`"gears"`, "\"extra_gear\": \{ \"min\": {least}, \"max\": {most} }, \"gears\"")
}

test "a new gear that can't go on the shaft isn't recommended, though it's in the range" {
  expect run_on(with_range(coarse_job.replace("14", each("14", "13.5")), 1, 10)) == 0
  expect Stdout.out.contains(" missing. No single extra gear of 1 to 10 teeth would help.\n")
}

test "a new gear whose roots are just wider than the shaft is recommended" {
  expect run_on(with_range(coarse_job.replace("14", "13.499999"), 1, 10)) == 0
  expect Stdout.out.contains("""
    1 thread is missing. Add one new 7-tooth gear to make 1 possible:

    Thread  Pitch   Length  Match  A  B  C   D      Cuts  Error  Drive-stud  Stud-screw  Drive-screw
    T1      0.7 mm      25  exact  7  -  -  60  0.700000      0           -           -        100.5
    """)
}

test "a gear that's owned is used, and another is recommended, whatever its roots" {
  source = coarse_job
    .replace("20, 40, 60, 80", "7, 60, 60")
    .replace("}]", `}, { "name": "T2", "pitch": "49/600 mm", "length_mm": 25 }]`)
  expect run_on(with_range(source, 1, 10)) == 0
  expect Stdout.out.contains("""
    T1      0.7 mm         25  exact    7  -  -  60  0.700000      0           -           -        100.5
    T2      49/600 mm      25  missing

    1 thread is missing. Add one more 7-tooth gear to make 1 possible:

    Thread  Pitch      Length  Match  A   B  C   D      Cuts  Error  Drive-stud  Stud-screw  Drive-screw
    T2      49/600 mm      25  exact  7  60  7  60  0.081667      0       100.5       100.5          201
    """)

  expect run_on(with_range(source, 8, 10)) == 0
  expect Stdout.out.contains(" missing. No single extra gear of 8 to 10 teeth would help.\n")
}

test "a new gear that can't go on the shaft is refused if Python proposes it" {
  Matcher.best_trains_by_extra.answer_next(Map.of_pairs([(7, [some(two(7, 60))])]))
  expect run_on(with_range(coarse_job, 1, 10)) == 1 and Stdout.out == ""
}

test "with no range, a gear that can be made is recommended in place of a smaller one" {
  expect run_on(coarse_job) == 0
  expect Stdout.out.contains("""
    1 thread is missing. Add one new 28-tooth gear to make 1 possible:

    Thread  Pitch   Length  Match   A   B   C   D      Cuts  Error  Drive-stud  Stud-screw  Drive-screw
    T1      0.7 mm      25  exact  20  60  28  80  0.700000      0         120         162          220
    """)
}

// The one gear has 50 teeth, so another of n teeth cuts n / 50 mm or 50 / n mm.
fn one_gear_job(pitches: [Str]) -> Text {
  threads =
    pitches.map(pitch => `{ "name": "T", "pitch": "?", "length_mm": 25 }`.replace("?", pitch))
  `
    {
      "machine": {
        "lead": "1 mm", "module_mm": 1, "shaft_diameter_mm": 10, "clearance_mm": 0.5,
        "spacing_mm": {
          "drive_to_screw": { "min": 30, "max": 200 },
          "drive_to_stud": { "min": 30, "max": 200 },
          "stud_to_screw": { "min": 30, "max": 200 }
        }
      },
      "gears": [50],
      "threads": [?]
    }
    `.replace("?", threads.join(", "))
}

test "with no range, a gear of 18 or 200 teeth is recommended, but not one of 17 or 201" {
  expect run_on(one_gear_job(["0.34 mm", "0.36 mm", "4 mm"])) == 0
  expect Stdout.out.contains("3 threads are missing. Add one new 18-tooth gear to make 1 possible")
  expect run_on(one_gear_job(["0.34 mm", "4 mm", "4.02 mm", "50/201 mm"])) == 0
  expect Stdout.out.contains("4 threads are missing. Add one new 200-tooth gear to make 1 possible")
  expect run_on(one_gear_job(["0.34 mm", "4.02 mm"])) == 0
  expect Stdout.out.contains(" missing. No single extra gear of 18 to 200 teeth would help.\n")
}

test "a thread's name can't add a line to the chart" {
  expect run_on(job_json.replace("M10", `M10\nM12\u001b`)) == 0
  expect Stdout.out.contains("M10\u{fffd}M12\u{fffd}  1.5 mm")
}

test "a mistake in the job exits with 2, and prints no chart" {
  expect run_on(job_json.replace("[20,", "[0,")) == 2
  expect Log.lines == [`change-gears: "gears[0]": must be 1 to 65535`] and Stdout.out == ""
}

test "a wrong answer from Python exits with 1, and prints no chart" {
  Matcher.best_trains.answer_next([two(20, 40), none])
  expect run_on(job_json) == 1 and Stdout.out == ""
}

// Adds fields to the job's machine.
fn with_fields(source: [u8], fields: Str) -> List<u8> {
  source.replace(`"lead"`, fields + `, "lead"`)
}

test "with an idler, three gears take the place of four" {
  expect run_on(with_fields(example, `"idler": true`)) == 0
  expect Stdout.out == """
    Setup chart for a lead of 3 mm

    Thread      Pitch    Length  Match         A   B   C   D      Cuts      Error  Drive-stud  Stud-screw  Drive-screw
    M6          1 mm         30  exact        20  40   -  60  1.000000          0          45          75          110
    M10         1.5 mm       60  exact        40   -   -  80  1.500000          0           -           -           90
    M12         1.75 mm      80  exact        35  25   -  60  1.750000          0          45       63.75       108.75
    1/2 UNC     13 tpi       25  approximate  65  40  20  50  1.950000  -0.049213       78.75        52.5          110
    Vise screw  8 tpi       300  missing
    Feed screw  0.1 in      400  missing
    Micrometer  40 tpi       25  missing

    3 threads are missing. Add one new 127-tooth gear to make 2 possible:

    Thread      Pitch   Length  Match    A   B   C   D      Cuts  Error  Drive-stud  Stud-screw  Drive-screw
    Vise screw  8 tpi      300  exact  127  40  20  60  3.175000      0      125.25          60          110
    Feed screw  0.1 in     400  exact  127  50  20  60  2.540000      0      132.75          60          110

    A is on the drive shaft, B and C are on the stud, and D is on the lead screw.
    B without C is an idler, which meshes with both A and D.
    Two gears turn the screw the other way from three or four, so set the reverser to suit.
    Lengths are in mm. Error is over the whole length, and + means too long.

    """
}

// The tips of the 80 and the 70 are 1 mm apart.
const fixed_shafts_job = `
  {
    "machine": {
      "lead": "16 tpi", "module_mm": 1, "shaft_diameter_mm": 12, "clearance_mm": 1, "idler": true,
      "spacing_mm": {
        "drive_to_screw": { "min": 78, "max": 78 },
        "drive_to_stud": { "min": 30, "max": 75 },
        "stud_to_screw": { "min": 30, "max": 75 }
      }
    },
    "gears": [20, 70, 80],
    "threads": [{ "name": "7/16 UNC", "pitch": "14 tpi", "length_mm": 25 }]
  }
  `

test "the ends of three gears may be just the clearance apart" {
  expect run_on(fixed_shafts_job) == 0
  expect Stdout.out == """
    Setup chart for a lead of 16 tpi

    Thread    Pitch   Length  Match   A   B  C   D      Cuts  Error  Drive-stud  Stud-screw  Drive-screw
    7/16 UNC  14 tpi      25  exact  80  20  -  70  1.814286      0          50          45           78

    No thread is missing, so no extra gear is needed.

    A is on the drive shaft, B and C are on the stud, and D is on the lead screw.
    B without C is an idler, which meshes with both A and D.
    Two gears turn the screw the other way from three or four, so set the reverser to suit.
    Lengths are in mm. Error is over the whole length, and + means too long.

    """
}

test "ends that are any closer take four gears" {
  expect run_on(fixed_shafts_job.replace(`"clearance_mm": 1`, `"clearance_mm": 1.000001`)) == 0
  expect Stdout.out == """
    Setup chart for a lead of 16 tpi

    Thread    Pitch   Length  Match    A  B  C  D  Cuts  Error  Drive-stud  Stud-screw  Drive-screw
    7/16 UNC  14 tpi      25  missing

    1 thread is missing. Add one more 20-tooth gear to make 1 possible:

    Thread    Pitch   Length  Match   A   B   C   D      Cuts  Error  Drive-stud  Stud-screw  Drive-screw
    7/16 UNC  14 tpi      25  exact  80  20  20  70  1.814286      0          50          45           78

    A is on the drive shaft, B and C are on the stud, and D is on the lead screw.
    B without C is an idler, which meshes with both A and D.
    Two gears turn the screw the other way from three or four, so set the reverser to suit.
    Lengths are in mm. Error is over the whole length, and + means too long.

    """
}

const handed_threads: List<Text> = [
  `{ "name": "M6", "pitch": "1 mm", "length_mm": 30 }`,
  `{ "name": "M6 LH", "pitch": "1 mm", "length_mm": 30, "hand": "left" }`,
  `{ "name": "M10", "pitch": "1.5 mm", "length_mm": 60, "hand": "right" }`,
  `{ "name": "M10 LH", "pitch": "1.5 mm", "length_mm": 60, "hand": "left" }`,
  `{ "name": "1/2 UNC", "pitch": "13 tpi", "length_mm": 25, "tolerance_mm": 0.05 }`,
  `{ "name": "Vise screw", "pitch": "8 tpi", "length_mm": 300, "tolerance_mm": 0.02, "hand": "left" }`,
]

// The example's machine and gears, with more fields and other threads.
fn handed_job(fields: Str, threads: [Text]) -> List<u8> {
  (start, _) = example.cut_bytes(`"threads"`)
  concat([with_fields(start, fields), `"threads": [`, threads.join(", "), "] }"])
}

test "with a reverser, each row says how to set it" {
  fields = `"idler": true, "direction": { "stud_cuts": "right", "reverser": true }`
  expect run_on(handed_job(fields, handed_threads)) == 0
  expect Stdout.out == """
    Setup chart for a lead of 3 mm

    Thread      Pitch   Hand   Length  Match         A   B   C   D      Cuts      Error  Drive-stud  Stud-screw  Drive-screw  Reverser
    M6          1 mm    right      30  exact        20  40   -  60  1.000000          0          45          75          110  forward
    M6 LH       1 mm    left       30  exact        20  40   -  60  1.000000          0          45          75          110  reverse
    M10         1.5 mm  right      60  exact        40   -   -  80  1.500000          0           -           -           90  reverse
    M10 LH      1.5 mm  left       60  exact        40   -   -  80  1.500000          0           -           -           90  forward
    1/2 UNC     13 tpi  right      25  approximate  65  40  20  50  1.950000  -0.049213       78.75        52.5          110  forward
    Vise screw  8 tpi   left      300  missing

    1 thread is missing. Add one new 127-tooth gear to make 1 possible:

    Thread      Pitch  Hand  Length  Match    A   B   C   D      Cuts  Error  Drive-stud  Stud-screw  Drive-screw  Reverser
    Vise screw  8 tpi  left     300  exact  127  40  20  60  3.175000      0      125.25          60          110  reverse

    A is on the drive shaft, B and C are on the stud, and D is on the lead screw.
    B without C is an idler, which meshes with both A and D.
    Lengths are in mm. Error is over the whole length, and + means too long.

    """
}

test "with no reverser, a thread gets a setup of its own hand, or is missing" {
  fields = `"idler": true, "direction": { "stud_cuts": "right", "reverser": false }`
  expect run_on(handed_job(fields, handed_threads)) == 0
  expect Stdout.out == """
    Setup chart for a lead of 3 mm

    Thread      Pitch   Hand   Length  Match         A   B   C   D      Cuts      Error  Drive-stud  Stud-screw  Drive-screw
    M6          1 mm    right      30  exact        20  40   -  60  1.000000          0          45          75          110
    M6 LH       1 mm    left       30  missing
    M10         1.5 mm  right      60  exact        20  40   -  40  1.500000          0          45          60          105
    M10 LH      1.5 mm  left       60  exact        40   -   -  80  1.500000          0           -           -           90
    1/2 UNC     13 tpi  right      25  approximate  65  40  20  50  1.950000  -0.049213       78.75        52.5          110
    Vise screw  8 tpi   left      300  missing

    2 threads are missing. Add one new 90-tooth gear to make 1 possible:

    Thread  Pitch  Hand  Length  Match   A  B  C   D      Cuts  Error  Drive-stud  Stud-screw  Drive-screw
    M6 LH   1 mm   left      30  exact  30  -  -  90  1.000000      0           -           -           90

    A is on the drive shaft, B and C are on the stud, and D is on the lead screw.
    B without C is an idler, which meshes with both A and D.
    Lengths are in mm. Error is over the whole length, and + means too long.

    """
}

test "on a machine whose stud cuts left, it takes two gears to cut right" {
  fields = `"idler": false, "direction": { "stud_cuts": "left", "reverser": false }`
  expect run_on(handed_job(fields, handed_threads[..4])) == 0
  expect Stdout.out == """
    Setup chart for a lead of 3 mm

    Thread  Pitch   Hand   Length  Match     A   B   C   D      Cuts  Error  Drive-stud  Stud-screw  Drive-screw
    M6      1 mm    right      30  missing
    M6 LH   1 mm    left       30  exact    20  40  30  45  1.000000      0          45       56.25       101.25
    M10     1.5 mm  right      60  exact    40   -   -  80  1.500000      0           -           -           90
    M10 LH  1.5 mm  left       60  exact    25  40  40  50  1.500000      0       48.75        67.5          110

    1 thread is missing. Add one new 90-tooth gear to make 1 possible:

    Thread  Pitch  Hand   Length  Match   A  B  C   D      Cuts  Error  Drive-stud  Stud-screw  Drive-screw
    M6      1 mm   right      30  exact  30  -  -  90  1.000000      0           -           -           90

    A is on the drive shaft, B and C are on the stud, and D is on the lead screw.
    Lengths are in mm. Error is over the whole length, and + means too long.

    """
}

test "a recommended idler's row says how to set the reverser" {
  source = fixed_shafts_job
    .replace("20, 70, 80", "40, 45")
    .replace("7/16", "5/16")
    .replace("14 tpi", "18 tpi")
  expect run_on(with_fields(source, `"direction": { "stud_cuts": "left", "reverser": true }`)) == 0
  expect Stdout.out == """
    Setup chart for a lead of 16 tpi

    Thread    Pitch   Hand   Length  Match    A  B  C  D  Cuts  Error  Drive-stud  Stud-screw  Drive-screw  Reverser
    5/16 UNC  18 tpi  right      25  missing

    1 thread is missing. Add one new 36-tooth gear to make 1 possible:

    Thread    Pitch   Hand   Length  Match   A   B  C   D      Cuts  Error  Drive-stud  Stud-screw  Drive-screw  Reverser
    5/16 UNC  18 tpi  right      25  exact  40  36  -  45  1.411111      0          38        40.5           78  reverse

    A is on the drive shaft, B and C are on the stud, and D is on the lead screw.
    B without C is an idler, which meshes with both A and D.
    Lengths are in mm. Error is over the whole length, and + means too long.

    """
}

test "a hand on a machine with no direction exits with 2, and prints no chart" {
  expect run_on(handed_job(`"idler": true`, handed_threads[..2])) == 2 and Stdout.out == ""
  expect Log.lines == [`change-gears: "threads[1].hand": needs the machine to have a direction`]
}

fn plate_of(source: [u8]) -> u8 {
  Fs.files["job.json"] = copy source
  Env.arguments = ["--plate", "job.json"]
  main()
}

test "a plate has the threads that can be cut, and no extra gear is looked for" {
  expect plate_of(example) == 0
  expect Stdout.out == """
    Change gears for a lead of 3 mm

    Pitch    Match         A   B   C   D      Error
    1 mm     exact        20  40  30  45          0
    1.5 mm   exact        40   -   -  80          0
    1.75 mm  exact        20  40  35  30          0
    13 tpi   approximate  65  40  20  50  -0.196851

    A is on the drive shaft, B and C are on the stud, and D is on the lead screw.
    Two gears turn the screw the other way from four, so set the reverser to suit.
    With gears on the stud, set A and D as far apart as the machine and the gears allow.
    Error is in mm for each 100 mm of thread, and + means too long.

    """

  expect Matcher.best_trains_by_extra never called
}

// The machine with fixed shafts, with more gears and other threads.
fn inch_job(threads: [Str]) -> Text {
  (start, _) = fixed_shafts_job.cut_text(`"gears"`)
  gears = `"gears": [20, 20, 30, 35, 40, 40, 45, 50, 55, 57, 60, 65, 80, 80]`
  "{start}{gears}, \"threads\": [{threads.join(", ")}] }"
}

test "a plate explains an idler" {
  source = inch_job([
    `{ "name": "1/2 UNC", "pitch": "13 tpi", "length_mm": 25 }`,
    `{ "name": "1/4 BSP", "pitch": "19 tpi", "length_mm": 25 }`,
    `{ "name": "M6", "pitch": "1 mm", "length_mm": 25, "tolerance_mm": 0.02 }`,
    `{ "name": "M8", "pitch": "1.25 mm", "length_mm": 25, "tolerance_mm": 0.02 }`,
    `{ "name": "1/4 UNC", "pitch": "20 tpi", "length_mm": 25 }`,
  ])

  expect plate_of(source) == 0
  expect Stdout.out == """
    Change gears for a lead of 16 tpi

    Pitch    Match         A   B   C   D      Error
    13 tpi   exact        80  20   -  65          0
    19 tpi   exact        40  50  60  57          0
    1.25 mm  approximate  35  40  45  50  +0.012500
    20 tpi   exact        40  35   -  50          0

    A is on the drive shaft, B and C are on the stud, and D is on the lead screw.
    B without C is an idler, which meshes with both A and D.
    Two gears turn the screw the other way from three or four, so set the reverser to suit.
    Error is in mm for each 100 mm of thread, and + means too long.

    """
}

test "a plate leaves out a row only if it repeats an earlier one word for word" {
  source = inch_job([
    `{ "name": "1/4 UNC", "pitch": "20 tpi", "length_mm": 25 }`,
    `{ "name": "Acme", "pitch": "10 tpi", "length_mm": 150 }`,
    `{ "name": "1/2 UNF", "pitch": "20 tpi", "length_mm": 40 }`,
    `{ "name": "Feed screw", "pitch": "0.1 in", "length_mm": 400 }`,
    `{ "name": "Long M10", "pitch": "1.5 mm", "length_mm": 300, "tolerance_mm": 0.02 }`,
    `{ "name": "M10", "pitch": "1.5 mm", "length_mm": 25, "tolerance_mm": 0.02 }`,
    `{ "name": "M16 fine", "pitch": "1.5 mm", "length_mm": 30, "tolerance_mm": 0.05 }`,
  ])

  expect plate_of(source) == 0
  expect Stdout.out == """
    Change gears for a lead of 16 tpi

    Pitch   Match         A   B   C   D      Error
    20 tpi  exact        40  35   -  50          0
    10 tpi  exact        80  20   -  50          0
    0.1 in  exact        80  20   -  50          0
    1.5 mm  approximate  40  50  65  55  +0.060607

    A is on the drive shaft, B and C are on the stud, and D is on the lead screw.
    B without C is an idler, which meshes with both A and D.
    Two gears turn the screw the other way from three or four, so set the reverser to suit.
    Error is in mm for each 100 mm of thread, and + means too long.

    """
}

test "a plate shows each hand that can be cut" {
  fields = `"idler": true, "direction": { "stud_cuts": "right", "reverser": false }`
  threads = [2, 3, 1, 0].map(index => handed_threads[index])
  expect plate_of(handed_job(fields, threads)) == 0
  expect Stdout.out == """
    Change gears for a lead of 3 mm

    Pitch   Hand   Match   A   B  C   D
    1.5 mm  right  exact  20  40  -  40
    1.5 mm  left   exact  40   -  -  80
    1 mm    right  exact  20  40  -  60

    A is on the drive shaft, B and C are on the stud, and D is on the lead screw.
    B without C is an idler, which meshes with both A and D.
    With gears on the stud, set A and D as far apart as the machine and the gears allow.

    """
}

test "with a reverser, each of a plate's rows says how to set it" {
  fields = `"idler": true, "direction": { "stud_cuts": "right", "reverser": true }`
  expect plate_of(handed_job(fields, handed_threads + handed_threads)) == 0
  expect Stdout.out == """
    Change gears for a lead of 3 mm

    Pitch   Hand   Match         A   B   C   D      Error  Reverser
    1 mm    right  exact        20  40   -  60          0  forward
    1 mm    left   exact        20  40   -  60          0  reverse
    1.5 mm  right  exact        40   -   -  80          0  reverse
    1.5 mm  left   exact        40   -   -  80          0  forward
    13 tpi  right  approximate  65  40  20  50  -0.196851  forward

    A is on the drive shaft, B and C are on the stud, and D is on the lead screw.
    B without C is an idler, which meshes with both A and D.
    With gears on the stud, set A and D as far apart as the machine and the gears allow.
    Error is in mm for each 100 mm of thread, and + means too long.

    """
}

test "a plate with no rows has no reverser to set" {
  fields = `"direction": { "stud_cuts": "right", "reverser": true }`
  expect plate_of(handed_job(fields, handed_threads[5..])) == 0
  expect Stdout.out.contains("\n\nPitch  Hand  Match  A  B  C  D\n\n")
}

test "if every thread is missing, a plate's titles stand alone" {
  threads: List<Text> = [
    `{ "name": "Vise screw", "pitch": "8 tpi", "length_mm": 300 }`,
    `{ "name": "Feed screw", "pitch": "0.1 in", "length_mm": 400 }`,
  ]

  expect plate_of(handed_job(`"idler": false`, threads[..each(0, 2)])) == 0
  expect Stdout.out == """
    Change gears for a lead of 3 mm

    Pitch  Match  A  B  C  D

    A is on the drive shaft, B and C are on the stud, and D is on the lead screw.
    Two gears turn the screw the other way from four, so set the reverser to suit.
    With gears on the stud, set A and D as far apart as the machine and the gears allow.

    """
}

test "a mistake in the job exits with 2, and prints no plate" {
  source = inch_job([`{ "name": "M6", "pitch": "1 mm", "length_mm": -30 }`])
  expect plate_of(source.replace(` "idler": true,`, "")) == 2 and Stdout.out == ""
  expect Log.lines == [`change-gears: "threads[0].length_mm": must be above 0`]
}

test "a wrong answer from Python exits with 1, and prints no plate" {
  Matcher.best_trains.answer_next([two(20, 40), none])
  expect plate_of(job_json) == 1 and Stdout.out == ""
  expect Log.lines == ["change-gears: the search gave a wrong answer, so there's no plate"]
}

// Gives the job's machine other limits, under one of the three names.
fn with_limits(source: [u8], name: Str, least: Length, most: Length) -> List<u8> {
  (start, some(limits)) = source.cut_bytes(name) else panic("the job has those limits")
  (_, some(rest)) = limits.cut('}') else panic("the limits end")
  concat([start, "{name}\": \{ \"min\": {least}, \"max\": {most} }", rest])
}

// The example's machine, with other gears and threads.
fn example_with(gears: [Int], threads: [Str]) -> List<u8> {
  (start, _) = example.cut_bytes(`"gears"`)
  concat([start, "\"gears\": {gears}, \"threads\": [{threads.join(", ")}] }"])
}

const m10 = `{ "name": "M10", "pitch": "1.5 mm", "length_mm": 60 }`
const m64 = `{ "name": "M64", "pitch": "6 mm", "length_mm": 100 }`

test "two gears that would cover the stud give way to four" {
  source = with_limits(example, "stud_to_screw", 45, 60)
  expect run_on(source) == 0
  expect Stdout.out == """
    Setup chart for a lead of 3 mm

    Thread      Pitch    Length  Match         A   B   C   D      Cuts      Error  Drive-stud  Stud-screw  Drive-screw
    M6          1 mm         30  exact        20  40  30  45  1.000000          0          45       56.25       101.25
    M10         1.5 mm       60  exact        25  50  40  40  1.500000          0       56.25          60          110
    M12         1.75 mm      80  exact        20  40  35  30  1.750000          0          45       48.75        93.75
    1/2 UNC     13 tpi       25  approximate  65  40  20  50  1.950000  -0.049213       78.75        52.5          110
    Vise screw  8 tpi       300  missing
    Feed screw  0.1 in      400  missing
    Micrometer  40 tpi       25  missing

    3 threads are missing. Add one new 127-tooth gear to make 2 possible:

    Thread      Pitch   Length  Match    A   B   C   D      Cuts  Error  Drive-stud  Stud-screw  Drive-screw
    Vise screw  8 tpi      300  exact  127  40  20  60  3.175000      0      125.25          60          110
    Feed screw  0.1 in     400  exact  127  50  20  60  2.540000      0      132.75          60          110

    A is on the drive shaft, B and C are on the stud, and D is on the lead screw.
    Two gears turn the screw the other way from four, so set the reverser to suit.
    Lengths are in mm. Error is over the whole length, and + means too long.

    """

  expect plate_of(source) == 0 and Stdout.out.contains("\n1.5 mm   exact        25  50  40  40")
}

test "the empty stud may have just the clearance from an extra gear" {
  source = example_with([40], [m10])
  expect run_on(with_limits(source, "stud_to_screw", 45, 71.5)) == 0
  expect Stdout.out.contains("""
    Thread  Pitch   Length  Match    A  B  C  D  Cuts  Error  Drive-stud  Stud-screw  Drive-screw
    M10     1.5 mm      60  missing

    1 thread is missing. Add one new 80-tooth gear to make 1 possible:

    Thread  Pitch   Length  Match   A  B  C   D      Cuts  Error  Drive-stud  Stud-screw  Drive-screw
    M10     1.5 mm      60  exact  40  -  -  80  1.500000      0           -           -           90
    """)

  expect run_on(with_limits(source, "stud_to_screw", 45, 71.499999)) == 0
  expect Stdout.out.contains(" missing. No single extra gear of 18 to 200 teeth would help.\n")
}

test "two gears that leave the stud no room may fit the other way round" {
  source = example_with([40, 80], [m10, m64])
  expect run_on(with_limits(source, "stud_to_screw", 45, 71.499999)) == 0
  expect Stdout.out.contains("""
    Thread  Pitch   Length  Match     A  B  C   D      Cuts  Error  Drive-stud  Stud-screw  Drive-screw
    M10     1.5 mm      60  missing
    M64     6 mm       100  exact    80  -  -  40  6.000000      0           -           -           90

    1 thread is missing. No single extra gear of 18 to 200 teeth would help.
    """)
}

test "the empty stud's place has to make a triangle with the shafts, which may be flat" {
  source = with_limits(example_with([40, 45, 80, 90], [m10, m64]), "stud_to_screw", 45, 60)
  expect run_on(with_limits(source, "drive_to_stud", 161.25, 200)) == 0
  expect Stdout.out.contains("""
    Thread  Pitch   Length  Match     A  B  C   D      Cuts  Error  Drive-stud  Stud-screw  Drive-screw
    M10     1.5 mm      60  missing
    M64     6 mm       100  exact    90  -  -  45  6.000000      0           -           -       101.25

    1 thread is missing. No single extra gear of 18 to 200 teeth would help.
    """)
}

test "on fixed shafts, two gears may run loose, and the ends of three never overlap" {
  threads: List<Str> = [
    `{ "name": "M12", "pitch": "1.75 mm", "length_mm": 80 }`,
    `{ "name": "M36", "pitch": "4 mm", "length_mm": 100 }`,
  ]

  // The shafts are 74 mm apart, where a 35 and a 60 with an idler would overlap.
  source = example_with([20, 25, 30, 35, 40, 42, 56, 60], threads)
    .replace(`"clearance_mm": 2`, `"clearance_mm": 0.25, "idler": true`)
  expect run_on(with_limits(source, "drive_to_screw", 73.5, 74)) == 0
  expect Stdout.out.contains("""
    Thread  Pitch    Length  Match   A   B   C   D      Cuts  Error  Drive-stud  Stud-screw  Drive-screw
    M12     1.75 mm      80  exact  20  40  35  30  1.750000      0          45       48.75           74
    M36     4 mm        100  exact  56   -   -  42  4.000000      0           -           -         73.5

    No thread is missing, so no extra gear is needed.
    """)
}

const set_apart =
  "With gears on the stud, set A and D as far apart as the machine and the gears allow.\n"

test "a plate says how far apart to set A and D, unless their limits are equal" {
  // These gears mesh from 85 to 110 mm, but the 127 is too near the lead screw below 104.75.
  source = example.replace("65, 80", "65, 80, 127")
  expect plate_of(with_limits(source, "drive_to_screw", each(85, 109.999999), 110)) == 0
  expect Stdout.out.contains("\n8 tpi    exact        127  40  20  60")
  expect Stdout.out.contains("so set the reverser to suit.\n" + set_apart)

  Stdout.out.clear()
  expect plate_of(with_limits(source, "drive_to_screw", 110, 110)) == 0
  expect not Stdout.out.contains(set_apart)
}

test "a plate with an approximate row gives each row's error over 100 mm" {
  expect plate_of(example.replace("65, 80", "65, 80, 127")) == 0
  expect Stdout.out == """
    Change gears for a lead of 3 mm

    Pitch    Match          A   B   C   D      Error
    1 mm     exact         20  40  30  45          0
    1.5 mm   exact         40   -   -  80          0
    1.75 mm  exact         20  40  35  30          0
    13 tpi   approximate   65  40  20  50  -0.196851
    8 tpi    exact        127  40  20  60          0
    0.1 in   exact        127  50  20  60          0

    A is on the drive shaft, B and C are on the stud, and D is on the lead screw.
    Two gears turn the screw the other way from four, so set the reverser to suit.
    With gears on the stud, set A and D as far apart as the machine and the gears allow.
    Error is in mm for each 100 mm of thread, and + means too long.

    """
}

test "a plate's error comes before the reverser, and is the same for a thread of any length" {
  threads: List<Text> = [
    `{ "name": "M6", "pitch": "1 mm", "length_mm": 30 }`,
    `{ "name": "1/2 UNC", "pitch": "13 tpi", "length_mm": 25, "tolerance_mm": 0.05 }`,
    `{ "name": "Long 1/2 UNC", "pitch": "13 tpi", "length_mm": 300, "tolerance_mm": 0.6 }`,
    `{ "name": "1/2 UNC LH", "pitch": "13 tpi", "length_mm": 40, "tolerance_mm": 0.1, "hand": "left" }`,
    `{ "name": "3/8 UNC", "pitch": "16 tpi", "length_mm": 20, "tolerance_mm": 0.1 }`,
    `{ "name": "5/8 UNC", "pitch": "11 tpi", "length_mm": 20, "tolerance_mm": 0.1 }`,
  ]

  fields = `"idler": true, "direction": { "stud_cuts": "right", "reverser": true }`
  expect plate_of(with_limits(handed_job(fields, threads), "drive_to_screw", 90, 90)) == 0
  expect Stdout.out == """
    Change gears for a lead of 3 mm

    Pitch   Hand   Match         A   B   C   D      Error  Reverser
    1 mm    right  exact        20  40   -  60          0  forward
    13 tpi  right  approximate  65  40  20  50  -0.196851  forward
    13 tpi  left   approximate  65  40  20  50  -0.196851  reverse
    16 tpi  right  approximate  25  65  55  40  -0.060570  forward
    11 tpi  right  approximate  40  20  25  65  -0.060570  forward

    A is on the drive shaft, B and C are on the stud, and D is on the lead screw.
    B without C is an idler, which meshes with both A and D.
    Error is in mm for each 100 mm of thread, and + means too long.

    """
}
