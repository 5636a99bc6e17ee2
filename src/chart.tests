import ./job_files { example, fixed_shafts_job, handed_threads, small_job }
import ./jobs { Job, TeethRange }
import ./main { chart_of }
import ./model { VariedJob }
import ./samples { any_size }

test "a job's chart is printed" {
  expect chart_of(example()) == """
    Setup chart for a lead of 3 mm

    Thread      Pitch    Length  Match         A   B   C   D      Cuts      Error  Drive-stud  Stud-screw  Drive-screw
    M6          1 mm         30  exact        20  40  30  45  1.000000          0          45       56.25       101.25
    M10         1.5 mm       60  exact        40   -   -  80  1.500000          0           -           -           90
    M12         1.75 mm      80  exact        20  40  35  30  1.750000          0          45       48.75        93.75
    1/2 UNC     13 tpi       25  approximate  65  40  20  50  1.950000  -0.049213       78.75        52.5          110
    Vise screw  8 tpi       300  missing
    Feed screw  0.1 in      400  missing
    Micrometer  40 tpi       25  missing

    3 threads are missing. Add one new 127-tooth gear to make 2 possible:

    Thread      Pitch   Length  Match    A   B   C   D      Cuts  Error  Drive-stud  Stud-screw  Drive-screw
    Vise screw  8 tpi      300  exact  127  40  20  60  3.175000      0      125.25          60          110
    Feed screw  0.1 in     400  exact  127  50  20  60  2.540000      0      132.75          60          110

    A is on the drive shaft, B and C are on the stud, and D is on the lead screw.
    Two gears turn the screw the other way from four, so set the reverser to suit.
    Lengths are in mm. Error is over the whole length, and + means too long.

    """
}

test "an error may equal the tolerance either way, and two threads may share a name" {
  job = small_job().with_gears([50, 50]).with_threads([
    `{ "name": "Worm", "pitch": "2.5 mm", "length_mm": 10, "tolerance_mm": 2 }`,
    `{ "name": "Worm", "pitch": "3.75 mm", "length_mm": 10, "tolerance_mm": 2 }`,
    `{ "name": "Tight worm", "pitch": "2.5 mm", "length_mm": 10, "tolerance_mm": 1.999999 }`,
  ])

  expect chart_of(job) == """
    Setup chart for a lead of 3 mm

    Thread      Pitch    Length  Match         A  B  C   D      Cuts      Error  Drive-stud  Stud-screw  Drive-screw
    Worm        2.5 mm       10  approximate  50  -  -  50  3.000000  +2.000000           -           -           50
    Worm        3.75 mm      10  approximate  50  -  -  50  3.000000  -2.000000           -           -           50
    Tight worm  2.5 mm       10  missing

    1 thread is missing. Add one new 60-tooth gear to make 1 possible:

    Thread      Pitch   Length  Match   A  B  C   D      Cuts  Error  Drive-stud  Stud-screw  Drive-screw
    Tight worm  2.5 mm      10  exact  50  -  -  60  2.500000      0           -           -           55

    A is on the drive shaft, B and C are on the stud, and D is on the lead screw.
    Two gears turn the screw the other way from four, so set the reverser to suit.
    Lengths are in mm. Error is over the whole length, and + means too long.

    """
}

test "a job with no gears and no threads still has a chart" {
  lathe = small_job().with_idler().with_direction(stud_cuts: :right, reverser: true)
  job = lathe.with_gears([]).with_threads([])

  expect chart_of(job) == """
    Setup chart for a lead of 3 mm

    Thread  Pitch  Hand  Length  Match  A  B  C  D  Cuts  Error  Drive-stud  Stud-screw  Drive-screw  Reverser

    No thread is missing, so no extra gear is needed.

    A is on the drive shaft, B and C are on the stud, and D is on the lead screw.
    B without C is an idler, which meshes with both A and D.
    Lengths are in mm. Error is over the whole length, and + means too long.

    """
}

test "a thread's name can't add a line to the chart" {
  job = small_job().set("threads.0.name", `"M10\nM12\u001b"`)
  expect chart_of(job).contains("M10\u{fffd}M12\u{fffd}  1.5 mm")
}

test "the chart says when nothing is missing, and when no gear would help" {
  expect chart_of(small_job().set("threads.1.pitch", `"3 mm"`))
    .contains("\nNo thread is missing, so no extra gear is needed.\n")
  expect chart_of(small_job().set("threads.1.pitch", `"1000 mm"`).with_range(1, 65_535))
    .contains("\n1 thread is missing. No single extra gear of 1 to 65535 teeth would help.\n")
}

test "if only some sizes were tried, the chart says which" {
  // A 127 would help.
  job = example().with_range(20, 60)
  expect chart_of(job).contains(" missing. No single extra gear of 20 to 60 teeth would help.\n")
}

test "advice for a second copy says so, and lists only the threads that it gives" {
  job = small_job().with_gears([50]).set("threads.0.pitch", `"3 mm"`)
  page = chart_of(job)
  (_, some(rest)) = page.cut_text("2 threads are missing. ") else panic("there's a summary")
  expect rest.starts_with("Add one more 50-tooth gear to make 1 possible:\n")
  expect rest.contains("M10") and not rest.contains("1/4 UNC")
}

test "if the chart says that no gear would help, none would" (
  varied: VariedJob,
  least: u8,
  more: u8,
) {
  extra_gear = each(TeethRange { min: 1 + least, max: 1 + least + more }, any_size)
  job = Job { ..varied.job(gear_count: 4), extra_gear }
  plan = Plan(job)
  text = render(plan, advice.recommend(plan))
  (_, some(rest)) = text.cut_text("No single extra gear") else return

  expect rest.starts_with(" of {extra_gear.min} to {extra_gear.max} teeth would help.\n")
  most = min(extra_gear.max, model.too_many_teeth(job.machine))
  expect model.best_purchase(job, extra_gear.min, most) is none
}

test "with an idler, three gears take the place of four" {
  expect chart_of(example().with_idler()) == """
    Setup chart for a lead of 3 mm

    Thread      Pitch    Length  Match         A   B   C   D      Cuts      Error  Drive-stud  Stud-screw  Drive-screw
    M6          1 mm         30  exact        20  40   -  60  1.000000          0          45          75          110
    M10         1.5 mm       60  exact        40   -   -  80  1.500000          0           -           -           90
    M12         1.75 mm      80  exact        35  25   -  60  1.750000          0          45       63.75       108.75
    1/2 UNC     13 tpi       25  approximate  65  40  20  50  1.950000  -0.049213       78.75        52.5          110
    Vise screw  8 tpi       300  missing
    Feed screw  0.1 in      400  missing
    Micrometer  40 tpi       25  missing

    3 threads are missing. Add one new 127-tooth gear to make 2 possible:

    Thread      Pitch   Length  Match    A   B   C   D      Cuts  Error  Drive-stud  Stud-screw  Drive-screw
    Vise screw  8 tpi      300  exact  127  40  20  60  3.175000      0      125.25          60          110
    Feed screw  0.1 in     400  exact  127  50  20  60  2.540000      0      132.75          60          110

    A is on the drive shaft, B and C are on the stud, and D is on the lead screw.
    B without C is an idler, which meshes with both A and D.
    Two gears turn the screw the other way from three or four, so set the reverser to suit.
    Lengths are in mm. Error is over the whole length, and + means too long.

    """
}

test "with a reverser, each row says how to set it" {
  lathe = example().with_idler().with_direction(stud_cuts: :right, reverser: true)
  expect chart_of(lathe.with_threads(handed_threads)) == """
    Setup chart for a lead of 3 mm

    Thread      Pitch   Hand   Length  Match         A   B   C   D      Cuts      Error  Drive-stud  Stud-screw  Drive-screw  Reverser
    M6          1 mm    right      30  exact        20  40   -  60  1.000000          0          45          75          110  forward
    M6 LH       1 mm    left       30  exact        20  40   -  60  1.000000          0          45          75          110  reverse
    M10         1.5 mm  right      60  exact        40   -   -  80  1.500000          0           -           -           90  reverse
    M10 LH      1.5 mm  left       60  exact        40   -   -  80  1.500000          0           -           -           90  forward
    1/2 UNC     13 tpi  right      25  approximate  65  40  20  50  1.950000  -0.049213       78.75        52.5          110  forward
    Vise screw  8 tpi   left      300  missing

    1 thread is missing. Add one new 127-tooth gear to make 1 possible:

    Thread      Pitch  Hand  Length  Match    A   B   C   D      Cuts  Error  Drive-stud  Stud-screw  Drive-screw  Reverser
    Vise screw  8 tpi  left     300  exact  127  40  20  60  3.175000      0      125.25          60          110  reverse

    A is on the drive shaft, B and C are on the stud, and D is on the lead screw.
    B without C is an idler, which meshes with both A and D.
    Lengths are in mm. Error is over the whole length, and + means too long.

    """
}

test "with no reverser, a thread gets a setup of its own hand, or is missing" {
  lathe = example().with_idler().with_direction(stud_cuts: :right, reverser: false)
  expect chart_of(lathe.with_threads(handed_threads)) == """
    Setup chart for a lead of 3 mm

    Thread      Pitch   Hand   Length  Match         A   B   C   D      Cuts      Error  Drive-stud  Stud-screw  Drive-screw
    M6          1 mm    right      30  exact        20  40   -  60  1.000000          0          45          75          110
    M6 LH       1 mm    left       30  missing
    M10         1.5 mm  right      60  exact        20  40   -  40  1.500000          0          45          60          105
    M10 LH      1.5 mm  left       60  exact        40   -   -  80  1.500000          0           -           -           90
    1/2 UNC     13 tpi  right      25  approximate  65  40  20  50  1.950000  -0.049213       78.75        52.5          110
    Vise screw  8 tpi   left      300  missing

    2 threads are missing. Add one new 90-tooth gear to make 1 possible:

    Thread  Pitch  Hand  Length  Match   A  B  C   D      Cuts  Error  Drive-stud  Stud-screw  Drive-screw
    M6 LH   1 mm   left      30  exact  30  -  -  90  1.000000      0           -           -           90

    A is on the drive shaft, B and C are on the stud, and D is on the lead screw.
    B without C is an idler, which meshes with both A and D.
    Lengths are in mm. Error is over the whole length, and + means too long.

    """
}

test "on a machine whose stud cuts left, it takes two gears to cut right" {
  lathe = example().set("machine.idler", "false").with_direction(stud_cuts: :left, reverser: false)
  expect chart_of(lathe.with_threads(handed_threads[..4])) == """
    Setup chart for a lead of 3 mm

    Thread  Pitch   Hand   Length  Match     A   B   C   D      Cuts  Error  Drive-stud  Stud-screw  Drive-screw
    M6      1 mm    right      30  missing
    M6 LH   1 mm    left       30  exact    20  40  30  45  1.000000      0          45       56.25       101.25
    M10     1.5 mm  right      60  exact    40   -   -  80  1.500000      0           -           -           90
    M10 LH  1.5 mm  left       60  exact    25  40  40  50  1.500000      0       48.75        67.5          110

    1 thread is missing. Add one new 90-tooth gear to make 1 possible:

    Thread  Pitch  Hand   Length  Match   A  B  C   D      Cuts  Error  Drive-stud  Stud-screw  Drive-screw
    M6      1 mm   right      30  exact  30  -  -  90  1.000000      0           -           -           90

    A is on the drive shaft, B and C are on the stud, and D is on the lead screw.
    Lengths are in mm. Error is over the whole length, and + means too long.

    """
}

test "a recommended idler's row says how to set the reverser" {
  job = fixed_shafts_job()
    .with_direction(stud_cuts: :left, reverser: true)
    .with_gears([40, 45])
    .with_threads([`{ "name": "5/16 UNC", "pitch": "18 tpi", "length_mm": 25 }`])
  expect chart_of(job) == """
    Setup chart for a lead of 16 tpi

    Thread    Pitch   Hand   Length  Match    A  B  C  D  Cuts  Error  Drive-stud  Stud-screw  Drive-screw  Reverser
    5/16 UNC  18 tpi  right      25  missing

    1 thread is missing. Add one new 36-tooth gear to make 1 possible:

    Thread    Pitch   Hand   Length  Match   A   B  C   D      Cuts  Error  Drive-stud  Stud-screw  Drive-screw  Reverser
    5/16 UNC  18 tpi  right      25  exact  40  36  -  45  1.411111      0          38        40.5           78  reverse

    A is on the drive shaft, B and C are on the stud, and D is on the lead screw.
    B without C is an idler, which meshes with both A and D.
    Lengths are in mm. Error is over the whole length, and + means too long.

    """
}
