// Runs the real main, with the real Python, on fake files.
import system { FakeDisk, FakeEnv, FakeLog, FakeStdout }
import ./job_files { JobFile, example, fixed_shafts_job, handed_threads, small_job }
import ./matcher { Matcher }
import ./samples { two }

pub data Outcome { exit_code: u8, out: List<u8>, log: List<Text> }

// Each run has new fakes, so it can't see what an earlier one printed.
pub fn run_on(job: JobFile, options: [Text] = []) -> Outcome {
  with Env = FakeEnv.new(),
      Fs, Disk = FakeDisk.new(),
      Log = FakeLog.new(),
      Stdout, Console = FakeStdout.new() {
    Fs.files["job.json"] = copy job.source.bytes
    Env.arguments = options + ["job.json"]
    exit_code = main()
    Outcome { exit_code, out: Stdout.out, log: Log.lines }
  }
}

fn page_of(job: JobFile, options: [Text]) -> Text {
  outcome = run_on(job, options)
  expect outcome.exit_code == 0
  outcome.out.utf8() else panic("a page is text")
}

pub fn chart_of(job: JobFile) -> Text { page_of(job, []) }

pub fn plate_of(job: JobFile) -> Text { page_of(job, ["--plate"]) }

// A run that prints no page, and one line that says why.
fn refusal(exit_code: u8, message: Str) -> Outcome {
  Outcome { exit_code, out: [], log: ["change-gears: {message}"] }
}

const no_chart = "the search gave a wrong answer, so there's no chart"

test "a job's chart is printed" {
  expect chart_of(example()) == """
    Setup chart for a lead of 3 mm

    Thread      Pitch    Length  Match         A   B   C   D      Cuts      Error  Drive-stud  Stud-screw  Drive-screw
    M6          1 mm         30  exact        20  40  30  45  1.000000          0          45       56.25       101.25
    M10         1.5 mm       60  exact        40   -   -  80  1.500000          0           -           -           90
    M12         1.75 mm      80  exact        20  40  35  30  1.750000          0          45       48.75        93.75
    1/2 UNC     13 tpi       25  approximate  65  40  20  50  1.950000  -0.049213       78.75        52.5          110
    Vise screw  8 tpi       300  missing
    Feed screw  0.1 in      400  missing
    Micrometer  40 tpi       25  missing

    3 threads are missing. Add one new 127-tooth gear to make 2 possible:

    Thread      Pitch   Length  Match    A   B   C   D      Cuts  Error  Drive-stud  Stud-screw  Drive-screw
    Vise screw  8 tpi      300  exact  127  40  20  60  3.175000      0      125.25          60          110
    Feed screw  0.1 in     400  exact  127  50  20  60  2.540000      0      132.75          60          110

    A is on the drive shaft, B and C are on the stud, and D is on the lead screw.
    Two gears turn the screw the other way from four, so set the reverser to suit.
    Lengths are in mm. Error is over the whole length, and + means too long.

    """
}

test "the chart says when nothing is missing, and when no gear would help" {
  expect chart_of(small_job().set("threads.1.pitch", `"3 mm"`))
    .contains("\nNo thread is missing, so no extra gear is needed.\n")
  expect chart_of(small_job().set("threads.1.pitch", `"1000 mm"`).with_range(1, 65_535))
    .contains("\n1 thread is missing. No single extra gear of 1 to 65535 teeth would help.\n")
}

test "if only some sizes were tried, the chart says which" {
  // A 127 would help.
  job = example().with_range(20, 60)
  expect chart_of(job).contains(" missing. No single extra gear of 20 to 60 teeth would help.\n")
}

test "advice for a second copy says so, and lists only the threads that it gives" {
  job = small_job().with_gears([50]).set("threads.0.pitch", `"3 mm"`)
  page = chart_of(job)
  (_, some(rest)) = page.cut_text("2 threads are missing. ") else panic("there's a summary")
  expect rest.starts_with("Add one more 50-tooth gear to make 1 possible:\n")
  expect rest.contains("M10") and not rest.contains("1/4 UNC")
}

// At module 3, a 7-tooth gear is 13.5 mm across the roots of its teeth.
fn coarse_job() -> JobFile {
  source = `
    {
      "machine": {
        "lead": "6 mm", "module_mm": 3, "shaft_diameter_mm": 14, "clearance_mm": 0.5,
        "spacing_mm": {
          "drive_to_screw": { "min": 90, "max": 220 },
          "drive_to_stud": { "min": 60, "max": 270 },
          "stud_to_screw": { "min": 60, "max": 270 }
        }
      },
      "gears": [20, 40, 60, 80],
      "threads": [{ "name": "T1", "pitch": "0.7 mm", "length_mm": 25 }]
    }
    `
  JobFile { source }
}

test "a new gear that can't go on the shaft isn't recommended, though it's in the range" {
  job = coarse_job().set("machine.shaft_diameter_mm", each("14", "13.5")).with_range(1, 10)
  expect chart_of(job).contains(" missing. No single extra gear of 1 to 10 teeth would help.\n")
}

test "a new gear whose roots are just wider than the shaft is recommended" {
  job = coarse_job().set("machine.shaft_diameter_mm", "13.499999").with_range(1, 10)
  expect chart_of(job).contains("""
    1 thread is missing. Add one new 7-tooth gear to make 1 possible:

    Thread  Pitch   Length  Match  A  B  C   D      Cuts  Error  Drive-stud  Stud-screw  Drive-screw
    T1      0.7 mm      25  exact  7  -  -  60  0.700000      0           -           -        100.5
    """)
}

test "a gear that's owned is used, and another is recommended, whatever its roots" {
  job = coarse_job().with_gears([7, 60, 60]).with_threads([
    `{ "name": "T1", "pitch": "0.7 mm", "length_mm": 25 }`,
    `{ "name": "T2", "pitch": "49/600 mm", "length_mm": 25 }`,
  ])

  expect chart_of(job.with_range(1, 10)).contains("""
    T1      0.7 mm         25  exact    7  -  -  60  0.700000      0           -           -        100.5
    T2      49/600 mm      25  missing

    1 thread is missing. Add one more 7-tooth gear to make 1 possible:

    Thread  Pitch      Length  Match  A   B  C   D      Cuts  Error  Drive-stud  Stud-screw  Drive-screw
    T2      49/600 mm      25  exact  7  60  7  60  0.081667      0       100.5       100.5          201
    """)

  expect chart_of(job.with_range(8, 10))
    .contains(" missing. No single extra gear of 8 to 10 teeth would help.\n")
}

test "a new gear that can't go on the shaft is refused if Python proposes it" {
  Matcher.best_trains_by_extra.answer_next(Map.of_pairs([(7, [some(two(7, 60))])]))
  expect run_on(coarse_job().with_range(1, 10)) == refusal(1, no_chart)
}

test "with no range, a gear that can be made is recommended in place of a smaller one" {
  expect chart_of(coarse_job()).contains("""
    1 thread is missing. Add one new 28-tooth gear to make 1 possible:

    Thread  Pitch   Length  Match   A   B   C   D      Cuts  Error  Drive-stud  Stud-screw  Drive-screw
    T1      0.7 mm      25  exact  20  60  28  80  0.700000      0         120         162          220
    """)
}

// The one gear has 50 teeth, so another of n teeth cuts n / 50 mm or 50 / n mm.
fn one_gear_lathe() -> JobFile {
  source = `
    {
      "machine": {
        "lead": "1 mm", "module_mm": 1, "shaft_diameter_mm": 10, "clearance_mm": 0.5,
        "spacing_mm": {
          "drive_to_screw": { "min": 30, "max": 200 },
          "drive_to_stud": { "min": 30, "max": 200 },
          "stud_to_screw": { "min": 30, "max": 200 }
        }
      },
      "gears": [50]
    }
    `
  JobFile { source }
}

fn threads_of(pitches: [Str]) -> List<Text> {
  pitches.map(pitch => "\{ \"name\": \"T\", \"pitch\": \"{pitch}\", \"length_mm\": 25 }")
}

test "with no range, a gear of 18 or 200 teeth is recommended, but not one of 17 or 201" {
  lathe = one_gear_lathe()
  expect chart_of(lathe.with_threads(threads_of(["0.34 mm", "0.36 mm", "4 mm"])))
    .contains("3 threads are missing. Add one new 18-tooth gear to make 1 possible")
  expect chart_of(lathe.with_threads(threads_of(["0.34 mm", "4 mm", "4.02 mm", "50/201 mm"])))
    .contains("4 threads are missing. Add one new 200-tooth gear to make 1 possible")
  expect chart_of(lathe.with_threads(threads_of(["0.34 mm", "4.02 mm"])))
    .contains(" missing. No single extra gear of 18 to 200 teeth would help.\n")
}

test "a thread's name can't add a line to the chart" {
  job = small_job().set("threads.0.name", `"M10\nM12\u001b"`)
  expect chart_of(job).contains("M10\u{fffd}M12\u{fffd}  1.5 mm")
}

test "a mistake in the job exits with 2, and prints no chart" {
  expect run_on(small_job().set("gears.0", "0")) == refusal(2, `"gears[0]": must be 1 to 65535`)
}

test "a wrong answer from Python exits with 1, and prints no chart" {
  Matcher.best_trains.answer_next([two(20, 40), none])
  expect run_on(small_job()) == refusal(1, no_chart)
}

test "with an idler, three gears take the place of four" {
  expect chart_of(example().with_idler()) == """
    Setup chart for a lead of 3 mm

    Thread      Pitch    Length  Match         A   B   C   D      Cuts      Error  Drive-stud  Stud-screw  Drive-screw
    M6          1 mm         30  exact        20  40   -  60  1.000000          0          45          75          110
    M10         1.5 mm       60  exact        40   -   -  80  1.500000          0           -           -           90
    M12         1.75 mm      80  exact        35  25   -  60  1.750000          0          45       63.75       108.75
    1/2 UNC     13 tpi       25  approximate  65  40  20  50  1.950000  -0.049213       78.75        52.5          110
    Vise screw  8 tpi       300  missing
    Feed screw  0.1 in      400  missing
    Micrometer  40 tpi       25  missing

    3 threads are missing. Add one new 127-tooth gear to make 2 possible:

    Thread      Pitch   Length  Match    A   B   C   D      Cuts  Error  Drive-stud  Stud-screw  Drive-screw
    Vise screw  8 tpi      300  exact  127  40  20  60  3.175000      0      125.25          60          110
    Feed screw  0.1 in     400  exact  127  50  20  60  2.540000      0      132.75          60          110

    A is on the drive shaft, B and C are on the stud, and D is on the lead screw.
    B without C is an idler, which meshes with both A and D.
    Two gears turn the screw the other way from three or four, so set the reverser to suit.
    Lengths are in mm. Error is over the whole length, and + means too long.

    """
}

test "the ends of three gears may be just the clearance apart" {
  expect chart_of(fixed_shafts_job()) == """
    Setup chart for a lead of 16 tpi

    Thread    Pitch   Length  Match   A   B  C   D      Cuts  Error  Drive-stud  Stud-screw  Drive-screw
    7/16 UNC  14 tpi      25  exact  80  20  -  70  1.814286      0          50          45           78

    No thread is missing, so no extra gear is needed.

    A is on the drive shaft, B and C are on the stud, and D is on the lead screw.
    B without C is an idler, which meshes with both A and D.
    Two gears turn the screw the other way from three or four, so set the reverser to suit.
    Lengths are in mm. Error is over the whole length, and + means too long.

    """
}

test "ends that are any closer take four gears" {
  job = fixed_shafts_job().set("machine.clearance_mm", "1.000001")
  expect chart_of(job) == """
    Setup chart for a lead of 16 tpi

    Thread    Pitch   Length  Match    A  B  C  D  Cuts  Error  Drive-stud  Stud-screw  Drive-screw
    7/16 UNC  14 tpi      25  missing

    1 thread is missing. Add one more 20-tooth gear to make 1 possible:

    Thread    Pitch   Length  Match   A   B   C   D      Cuts  Error  Drive-stud  Stud-screw  Drive-screw
    7/16 UNC  14 tpi      25  exact  80  20  20  70  1.814286      0          50          45           78

    A is on the drive shaft, B and C are on the stud, and D is on the lead screw.
    B without C is an idler, which meshes with both A and D.
    Two gears turn the screw the other way from three or four, so set the reverser to suit.
    Lengths are in mm. Error is over the whole length, and + means too long.

    """
}

test "with a reverser, each row says how to set it" {
  lathe = example().with_idler().with_direction(stud_cuts: :right, reverser: true)
  expect chart_of(lathe.with_threads(handed_threads)) == """
    Setup chart for a lead of 3 mm

    Thread      Pitch   Hand   Length  Match         A   B   C   D      Cuts      Error  Drive-stud  Stud-screw  Drive-screw  Reverser
    M6          1 mm    right      30  exact        20  40   -  60  1.000000          0          45          75          110  forward
    M6 LH       1 mm    left       30  exact        20  40   -  60  1.000000          0          45          75          110  reverse
    M10         1.5 mm  right      60  exact        40   -   -  80  1.500000          0           -           -           90  reverse
    M10 LH      1.5 mm  left       60  exact        40   -   -  80  1.500000          0           -           -           90  forward
    1/2 UNC     13 tpi  right      25  approximate  65  40  20  50  1.950000  -0.049213       78.75        52.5          110  forward
    Vise screw  8 tpi   left      300  missing

    1 thread is missing. Add one new 127-tooth gear to make 1 possible:

    Thread      Pitch  Hand  Length  Match    A   B   C   D      Cuts  Error  Drive-stud  Stud-screw  Drive-screw  Reverser
    Vise screw  8 tpi  left     300  exact  127  40  20  60  3.175000      0      125.25          60          110  reverse

    A is on the drive shaft, B and C are on the stud, and D is on the lead screw.
    B without C is an idler, which meshes with both A and D.
    Lengths are in mm. Error is over the whole length, and + means too long.

    """
}

test "with no reverser, a thread gets a setup of its own hand, or is missing" {
  lathe = example().with_idler().with_direction(stud_cuts: :right, reverser: false)
  expect chart_of(lathe.with_threads(handed_threads)) == """
    Setup chart for a lead of 3 mm

    Thread      Pitch   Hand   Length  Match         A   B   C   D      Cuts      Error  Drive-stud  Stud-screw  Drive-screw
    M6          1 mm    right      30  exact        20  40   -  60  1.000000          0          45          75          110
    M6 LH       1 mm    left       30  missing
    M10         1.5 mm  right      60  exact        20  40   -  40  1.500000          0          45          60          105
    M10 LH      1.5 mm  left       60  exact        40   -   -  80  1.500000          0           -           -           90
    1/2 UNC     13 tpi  right      25  approximate  65  40  20  50  1.950000  -0.049213       78.75        52.5          110
    Vise screw  8 tpi   left      300  missing

    2 threads are missing. Add one new 90-tooth gear to make 1 possible:

    Thread  Pitch  Hand  Length  Match   A  B  C   D      Cuts  Error  Drive-stud  Stud-screw  Drive-screw
    M6 LH   1 mm   left      30  exact  30  -  -  90  1.000000      0           -           -           90

    A is on the drive shaft, B and C are on the stud, and D is on the lead screw.
    B without C is an idler, which meshes with both A and D.
    Lengths are in mm. Error is over the whole length, and + means too long.

    """
}

test "on a machine whose stud cuts left, it takes two gears to cut right" {
  lathe = example().set("machine.idler", "false").with_direction(stud_cuts: :left, reverser: false)
  expect chart_of(lathe.with_threads(handed_threads[..4])) == """
    Setup chart for a lead of 3 mm

    Thread  Pitch   Hand   Length  Match     A   B   C   D      Cuts  Error  Drive-stud  Stud-screw  Drive-screw
    M6      1 mm    right      30  missing
    M6 LH   1 mm    left       30  exact    20  40  30  45  1.000000      0          45       56.25       101.25
    M10     1.5 mm  right      60  exact    40   -   -  80  1.500000      0           -           -           90
    M10 LH  1.5 mm  left       60  exact    25  40  40  50  1.500000      0       48.75        67.5          110

    1 thread is missing. Add one new 90-tooth gear to make 1 possible:

    Thread  Pitch  Hand   Length  Match   A  B  C   D      Cuts  Error  Drive-stud  Stud-screw  Drive-screw
    M6      1 mm   right      30  exact  30  -  -  90  1.000000      0           -           -           90

    A is on the drive shaft, B and C are on the stud, and D is on the lead screw.
    Lengths are in mm. Error is over the whole length, and + means too long.

    """
}

test "a recommended idler's row says how to set the reverser" {
  job = fixed_shafts_job()
    .with_direction(stud_cuts: :left, reverser: true)
    .with_gears([40, 45])
    .with_threads([`{ "name": "5/16 UNC", "pitch": "18 tpi", "length_mm": 25 }`])
  expect chart_of(job) == """
    Setup chart for a lead of 16 tpi

    Thread    Pitch   Hand   Length  Match    A  B  C  D  Cuts  Error  Drive-stud  Stud-screw  Drive-screw  Reverser
    5/16 UNC  18 tpi  right      25  missing

    1 thread is missing. Add one new 36-tooth gear to make 1 possible:

    Thread    Pitch   Hand   Length  Match   A   B  C   D      Cuts  Error  Drive-stud  Stud-screw  Drive-screw  Reverser
    5/16 UNC  18 tpi  right      25  exact  40  36  -  45  1.411111      0          38        40.5           78  reverse

    A is on the drive shaft, B and C are on the stud, and D is on the lead screw.
    B without C is an idler, which meshes with both A and D.
    Lengths are in mm. Error is over the whole length, and + means too long.

    """
}

test "a hand on a machine with no direction exits with 2, and prints no chart" {
  job = example().with_idler().with_threads(handed_threads[..2])
  expect run_on(job) == refusal(2, `"threads[1].hand": needs the machine to have a direction`)
}

test "a plate has the threads that can be cut, and no extra gear is looked for" {
  expect plate_of(example()) == """
    Change gears for a lead of 3 mm

    Pitch    Match         A   B   C   D      Error
    1 mm     exact        20  40  30  45          0
    1.5 mm   exact        40   -   -  80          0
    1.75 mm  exact        20  40  35  30          0
    13 tpi   approximate  65  40  20  50  -0.196851

    A is on the drive shaft, B and C are on the stud, and D is on the lead screw.
    Two gears turn the screw the other way from four, so set the reverser to suit.
    With gears on the stud, set A and D as far apart as the machine and the gears allow.
    Error is in mm for each 100 mm of thread, and + means too long.

    """

  expect Matcher.best_trains_by_extra never called
}

fn inch_lathe() -> JobFile {
  fixed_shafts_job().with_gears([20, 20, 30, 35, 40, 40, 45, 50, 55, 57, 60, 65, 80, 80])
}

test "a plate explains an idler" {
  job = inch_lathe().with_threads([
    `{ "name": "1/2 UNC", "pitch": "13 tpi", "length_mm": 25 }`,
    `{ "name": "1/4 BSP", "pitch": "19 tpi", "length_mm": 25 }`,
    `{ "name": "M6", "pitch": "1 mm", "length_mm": 25, "tolerance_mm": 0.02 }`,
    `{ "name": "M8", "pitch": "1.25 mm", "length_mm": 25, "tolerance_mm": 0.02 }`,
    `{ "name": "1/4 UNC", "pitch": "20 tpi", "length_mm": 25 }`,
  ])

  expect plate_of(job) == """
    Change gears for a lead of 16 tpi

    Pitch    Match         A   B   C   D      Error
    13 tpi   exact        80  20   -  65          0
    19 tpi   exact        40  50  60  57          0
    1.25 mm  approximate  35  40  45  50  +0.012500
    20 tpi   exact        40  35   -  50          0

    A is on the drive shaft, B and C are on the stud, and D is on the lead screw.
    B without C is an idler, which meshes with both A and D.
    Two gears turn the screw the other way from three or four, so set the reverser to suit.
    Error is in mm for each 100 mm of thread, and + means too long.

    """
}

test "a plate leaves out a row only if it repeats an earlier one word for word" {
  job = inch_lathe().with_threads([
    `{ "name": "1/4 UNC", "pitch": "20 tpi", "length_mm": 25 }`,
    `{ "name": "Acme", "pitch": "10 tpi", "length_mm": 150 }`,
    `{ "name": "1/2 UNF", "pitch": "20 tpi", "length_mm": 40 }`,
    `{ "name": "Feed screw", "pitch": "0.1 in", "length_mm": 400 }`,
    `{ "name": "Long M10", "pitch": "1.5 mm", "length_mm": 300, "tolerance_mm": 0.02 }`,
    `{ "name": "M10", "pitch": "1.5 mm", "length_mm": 25, "tolerance_mm": 0.02 }`,
    `{ "name": "M16 fine", "pitch": "1.5 mm", "length_mm": 30, "tolerance_mm": 0.05 }`,
  ])

  expect plate_of(job) == """
    Change gears for a lead of 16 tpi

    Pitch   Match         A   B   C   D      Error
    20 tpi  exact        40  35   -  50          0
    10 tpi  exact        80  20   -  50          0
    0.1 in  exact        80  20   -  50          0
    1.5 mm  approximate  40  50  65  55  +0.060607

    A is on the drive shaft, B and C are on the stud, and D is on the lead screw.
    B without C is an idler, which meshes with both A and D.
    Two gears turn the screw the other way from three or four, so set the reverser to suit.
    Error is in mm for each 100 mm of thread, and + means too long.

    """
}

test "a plate shows each hand that can be cut" {
  lathe = example().with_idler().with_direction(stud_cuts: :right, reverser: false)
  threads = [2, 3, 1, 0].map(index => handed_threads[index])
  expect plate_of(lathe.with_threads(threads)) == """
    Change gears for a lead of 3 mm

    Pitch   Hand   Match   A   B  C   D
    1.5 mm  right  exact  20  40  -  40
    1.5 mm  left   exact  40   -  -  80
    1 mm    right  exact  20  40  -  60

    A is on the drive shaft, B and C are on the stud, and D is on the lead screw.
    B without C is an idler, which meshes with both A and D.
    With gears on the stud, set A and D as far apart as the machine and the gears allow.

    """
}

test "with a reverser, each of a plate's rows says how to set it" {
  lathe = example().with_idler().with_direction(stud_cuts: :right, reverser: true)
  job = lathe.with_threads(handed_threads + handed_threads)
  expect plate_of(job) == """
    Change gears for a lead of 3 mm

    Pitch   Hand   Match         A   B   C   D      Error  Reverser
    1 mm    right  exact        20  40   -  60          0  forward
    1 mm    left   exact        20  40   -  60          0  reverse
    1.5 mm  right  exact        40   -   -  80          0  reverse
    1.5 mm  left   exact        40   -   -  80          0  forward
    13 tpi  right  approximate  65  40  20  50  -0.196851  forward

    A is on the drive shaft, B and C are on the stud, and D is on the lead screw.
    B without C is an idler, which meshes with both A and D.
    With gears on the stud, set A and D as far apart as the machine and the gears allow.
    Error is in mm for each 100 mm of thread, and + means too long.

    """
}

test "a plate with no rows has no reverser to set" {
  lathe = example().with_direction(stud_cuts: :right, reverser: true)
  expect plate_of(lathe.with_threads(handed_threads[5..]))
    .contains("\n\nPitch  Hand  Match  A  B  C  D\n\n")
}

test "if every thread is missing, a plate's titles stand alone" {
  threads: List<Text> = [
    `{ "name": "Vise screw", "pitch": "8 tpi", "length_mm": 300 }`,
    `{ "name": "Feed screw", "pitch": "0.1 in", "length_mm": 400 }`,
  ]

  job = example().set("machine.idler", "false").with_threads(threads[..each(0, 2)])
  expect plate_of(job) == """
    Change gears for a lead of 3 mm

    Pitch  Match  A  B  C  D

    A is on the drive shaft, B and C are on the stud, and D is on the lead screw.
    Two gears turn the screw the other way from four, so set the reverser to suit.
    With gears on the stud, set A and D as far apart as the machine and the gears allow.

    """
}

test "a mistake in the job exits with 2, and prints no plate" {
  job = inch_lathe()
    .without("machine.idler")
    .with_threads([`{ "name": "M6", "pitch": "1 mm", "length_mm": -30 }`])
  expect run_on(job, ["--plate"]) == refusal(2, `"threads[0].length_mm": must be above 0`)
}

test "a wrong answer from Python exits with 1, and prints no plate" {
  Matcher.best_trains.answer_next([two(20, 40), none])
  expect run_on(small_job(), ["--plate"])
    == refusal(1, "the search gave a wrong answer, so there's no plate")
}

const m10 = `{ "name": "M10", "pitch": "1.5 mm", "length_mm": 60 }`
const m64 = `{ "name": "M64", "pitch": "6 mm", "length_mm": 100 }`

test "two gears that would cover the stud give way to four" {
  job = example().with_limits("stud_to_screw", 45, 60)
  expect chart_of(job) == """
    Setup chart for a lead of 3 mm

    Thread      Pitch    Length  Match         A   B   C   D      Cuts      Error  Drive-stud  Stud-screw  Drive-screw
    M6          1 mm         30  exact        20  40  30  45  1.000000          0          45       56.25       101.25
    M10         1.5 mm       60  exact        25  50  40  40  1.500000          0       56.25          60          110
    M12         1.75 mm      80  exact        20  40  35  30  1.750000          0          45       48.75        93.75
    1/2 UNC     13 tpi       25  approximate  65  40  20  50  1.950000  -0.049213       78.75        52.5          110
    Vise screw  8 tpi       300  missing
    Feed screw  0.1 in      400  missing
    Micrometer  40 tpi       25  missing

    3 threads are missing. Add one new 127-tooth gear to make 2 possible:

    Thread      Pitch   Length  Match    A   B   C   D      Cuts  Error  Drive-stud  Stud-screw  Drive-screw
    Vise screw  8 tpi      300  exact  127  40  20  60  3.175000      0      125.25          60          110
    Feed screw  0.1 in     400  exact  127  50  20  60  2.540000      0      132.75          60          110

    A is on the drive shaft, B and C are on the stud, and D is on the lead screw.
    Two gears turn the screw the other way from four, so set the reverser to suit.
    Lengths are in mm. Error is over the whole length, and + means too long.

    """

  expect plate_of(job).contains("\n1.5 mm   exact        25  50  40  40")
}

test "the empty stud may have just the clearance from an extra gear" {
  job = example().with_gears([40]).with_threads([m10])
  expect chart_of(job.with_limits("stud_to_screw", 45, 71.5)).contains("""
    Thread  Pitch   Length  Match    A  B  C  D  Cuts  Error  Drive-stud  Stud-screw  Drive-screw
    M10     1.5 mm      60  missing

    1 thread is missing. Add one new 80-tooth gear to make 1 possible:

    Thread  Pitch   Length  Match   A  B  C   D      Cuts  Error  Drive-stud  Stud-screw  Drive-screw
    M10     1.5 mm      60  exact  40  -  -  80  1.500000      0           -           -           90
    """)

  expect chart_of(job.with_limits("stud_to_screw", 45, 71.499999))
    .contains(" missing. No single extra gear of 18 to 200 teeth would help.\n")
}

test "two gears that leave the stud no room may fit the other way round" {
  job = example().with_gears([40, 80]).with_threads([m10, m64])
  expect chart_of(job.with_limits("stud_to_screw", 45, 71.499999)).contains("""
    Thread  Pitch   Length  Match     A  B  C   D      Cuts  Error  Drive-stud  Stud-screw  Drive-screw
    M10     1.5 mm      60  missing
    M64     6 mm       100  exact    80  -  -  40  6.000000      0           -           -           90

    1 thread is missing. No single extra gear of 18 to 200 teeth would help.
    """)
}

test "the empty stud's place has to make a triangle with the shafts, which may be flat" {
  job = example()
    .with_gears([40, 45, 80, 90])
    .with_threads([m10, m64])
    .with_limits("stud_to_screw", 45, 60)
  expect chart_of(job.with_limits("drive_to_stud", 161.25, 200)).contains("""
    Thread  Pitch   Length  Match     A  B  C   D      Cuts  Error  Drive-stud  Stud-screw  Drive-screw
    M10     1.5 mm      60  missing
    M64     6 mm       100  exact    90  -  -  45  6.000000      0           -           -       101.25

    1 thread is missing. No single extra gear of 18 to 200 teeth would help.
    """)
}

test "on fixed shafts, two gears may run loose, and the ends of three never overlap" {
  threads: List<Text> = [
    `{ "name": "M12", "pitch": "1.75 mm", "length_mm": 80 }`,
    `{ "name": "M36", "pitch": "4 mm", "length_mm": 100 }`,
  ]

  // The shafts are 74 mm apart, where a 35 and a 60 with an idler would overlap.
  job = example()
    .with_gears([20, 25, 30, 35, 40, 42, 56, 60])
    .with_threads(threads)
    .set("machine.clearance_mm", "0.25")
    .with_idler()
  expect chart_of(job.with_limits("drive_to_screw", 73.5, 74)).contains("""
    Thread  Pitch    Length  Match   A   B   C   D      Cuts  Error  Drive-stud  Stud-screw  Drive-screw
    M12     1.75 mm      80  exact  20  40  35  30  1.750000      0          45       48.75           74
    M36     4 mm        100  exact  56   -   -  42  4.000000      0           -           -         73.5

    No thread is missing, so no extra gear is needed.
    """)
}

fn example_with_127() -> JobFile {
  example().with_gears([20, 25, 30, 35, 40, 40, 45, 50, 55, 60, 65, 80, 127])
}

const set_apart =
  "With gears on the stud, set A and D as far apart as the machine and the gears allow.\n"

test "a plate says how far apart to set A and D, unless their limits are equal" {
  // These gears mesh from 85 to 110 mm, but the 127 is too near the lead screw below 104.75.
  job = example_with_127()
  page = plate_of(job.with_limits("drive_to_screw", each(85, 109.999999), 110))
  expect page.contains("\n8 tpi    exact        127  40  20  60")
  expect page.contains("so set the reverser to suit.\n" + set_apart)
  expect not plate_of(job.with_limits("drive_to_screw", 110, 110)).contains(set_apart)
}

test "a plate with an approximate row gives each row's error over 100 mm" {
  expect plate_of(example_with_127()) == """
    Change gears for a lead of 3 mm

    Pitch    Match          A   B   C   D      Error
    1 mm     exact         20  40  30  45          0
    1.5 mm   exact         40   -   -  80          0
    1.75 mm  exact         20  40  35  30          0
    13 tpi   approximate   65  40  20  50  -0.196851
    8 tpi    exact        127  40  20  60          0
    0.1 in   exact        127  50  20  60          0

    A is on the drive shaft, B and C are on the stud, and D is on the lead screw.
    Two gears turn the screw the other way from four, so set the reverser to suit.
    With gears on the stud, set A and D as far apart as the machine and the gears allow.
    Error is in mm for each 100 mm of thread, and + means too long.

    """
}

test "a plate's error comes before the reverser, and is the same for a thread of any length" {
  threads: List<Text> = [
    `{ "name": "M6", "pitch": "1 mm", "length_mm": 30 }`,
    `{ "name": "1/2 UNC", "pitch": "13 tpi", "length_mm": 25, "tolerance_mm": 0.05 }`,
    `{ "name": "Long 1/2 UNC", "pitch": "13 tpi", "length_mm": 300, "tolerance_mm": 0.6 }`,
    `{ "name": "1/2 UNC LH", "pitch": "13 tpi", "length_mm": 40, "tolerance_mm": 0.1, "hand": "left" }`,
    `{ "name": "3/8 UNC", "pitch": "16 tpi", "length_mm": 20, "tolerance_mm": 0.1 }`,
    `{ "name": "5/8 UNC", "pitch": "11 tpi", "length_mm": 20, "tolerance_mm": 0.1 }`,
  ]

  lathe = example().with_idler().with_direction(stud_cuts: :right, reverser: true)
  job = lathe.with_limits("drive_to_screw", 90, 90).with_threads(threads)
  expect plate_of(job) == """
    Change gears for a lead of 3 mm

    Pitch   Hand   Match         A   B   C   D      Error  Reverser
    1 mm    right  exact        20  40   -  60          0  forward
    13 tpi  right  approximate  65  40  20  50  -0.196851  forward
    13 tpi  left   approximate  65  40  20  50  -0.196851  reverse
    16 tpi  right  approximate  25  65  55  40  -0.060570  forward
    11 tpi  right  approximate  40  20  25  65  -0.060570  forward

    A is on the drive shaft, B and C are on the stud, and D is on the lead screw.
    B without C is an idler, which meshes with both A and D.
    Error is in mm for each 100 mm of thread, and + means too long.

    """
}
