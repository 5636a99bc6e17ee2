import ./job_files { JobFile, example, handed_threads, inch_lathe, small_job }
import ./main { plate_of }
import ./matcher { Matcher }
import ./model { VariedJob }
import ./samples { with_idler }

fn example_with_127() -> JobFile {
  example().with_gears([20, 25, 30, 35, 40, 40, 45, 50, 55, 60, 65, 80, 127])
}

const set_apart =
  "With gears on the stud, set A and D as far apart as the machine and the gears allow.\n"

test "a plate has the threads that can be cut, and no extra gear is looked for" {
  expect plate_of(example()) == """
    Change gears for a lead of 3 mm

    Pitch    Match         A   B   C   D      Error
    1 mm     exact        20  40  30  45          0
    1.5 mm   exact        40   -   -  80          0
    1.75 mm  exact        20  40  35  30          0
    13 tpi   approximate  65  40  20  50  -0.196851

    A is on the drive shaft, B and C are on the stud, and D is on the lead screw.
    Two gears turn the screw the other way from four, so set the reverser to suit.
    With gears on the stud, set A and D as far apart as the machine and the gears allow.
    Error is in mm for each 100 mm of thread, and + means too long.

    """

  expect Matcher.best_trains_by_extra never called
}

test "a plate leaves out a row only if it repeats an earlier one word for word" {
  job = inch_lathe().with_threads([
    `{ "name": "1/4 UNC", "pitch": "20 tpi", "length_mm": 25 }`,
    `{ "name": "Acme", "pitch": "10 tpi", "length_mm": 150 }`,
    `{ "name": "1/2 UNF", "pitch": "20 tpi", "length_mm": 40 }`,
    `{ "name": "Feed screw", "pitch": "0.1 in", "length_mm": 400 }`,
    `{ "name": "Long M10", "pitch": "1.5 mm", "length_mm": 300, "tolerance_mm": 0.02 }`,
    `{ "name": "M10", "pitch": "1.5 mm", "length_mm": 25, "tolerance_mm": 0.02 }`,
    `{ "name": "M16 fine", "pitch": "1.5 mm", "length_mm": 30, "tolerance_mm": 0.05 }`,
  ])

  expect plate_of(job) == """
    Change gears for a lead of 16 tpi

    Pitch   Match         A   B   C   D      Error
    20 tpi  exact        40  35   -  50          0
    10 tpi  exact        80  20   -  50          0
    0.1 in  exact        80  20   -  50          0
    1.5 mm  approximate  40  50  65  55  +0.060607

    A is on the drive shaft, B and C are on the stud, and D is on the lead screw.
    B without C is an idler, which meshes with both A and D.
    Two gears turn the screw the other way from three or four, so set the reverser to suit.
    Error is in mm for each 100 mm of thread, and + means too long.

    """
}

test "if every thread is missing, a plate's titles stand alone" {
  threads: List<Text> = [
    `{ "name": "Vise screw", "pitch": "8 tpi", "length_mm": 300 }`,
    `{ "name": "Feed screw", "pitch": "0.1 in", "length_mm": 400 }`,
  ]

  job = example().set("machine.idler", "false").with_threads(threads[..each(0, 2)])
  expect plate_of(job) == """
    Change gears for a lead of 3 mm

    Pitch  Match  A  B  C  D

    A is on the drive shaft, B and C are on the stud, and D is on the lead screw.
    Two gears turn the screw the other way from four, so set the reverser to suit.
    With gears on the stud, set A and D as far apart as the machine and the gears allow.

    """
}

test "a plate explains an idler" {
  job = inch_lathe().with_threads([
    `{ "name": "1/2 UNC", "pitch": "13 tpi", "length_mm": 25 }`,
    `{ "name": "1/4 BSP", "pitch": "19 tpi", "length_mm": 25 }`,
    `{ "name": "M6", "pitch": "1 mm", "length_mm": 25, "tolerance_mm": 0.02 }`,
    `{ "name": "M8", "pitch": "1.25 mm", "length_mm": 25, "tolerance_mm": 0.02 }`,
    `{ "name": "1/4 UNC", "pitch": "20 tpi", "length_mm": 25 }`,
  ])

  expect plate_of(job) == """
    Change gears for a lead of 16 tpi

    Pitch    Match         A   B   C   D      Error
    13 tpi   exact        80  20   -  65          0
    19 tpi   exact        40  50  60  57          0
    1.25 mm  approximate  35  40  45  50  +0.012500
    20 tpi   exact        40  35   -  50          0

    A is on the drive shaft, B and C are on the stud, and D is on the lead screw.
    B without C is an idler, which meshes with both A and D.
    Two gears turn the screw the other way from three or four, so set the reverser to suit.
    Error is in mm for each 100 mm of thread, and + means too long.

    """
}

test "a plate shows each hand that can be cut" {
  lathe = example().with_idler().with_direction(stud_cuts: :right, reverser: false)
  threads = [2, 3, 1, 0].map(index => handed_threads[index])
  expect plate_of(lathe.with_threads(threads)) == """
    Change gears for a lead of 3 mm

    Pitch   Hand   Match   A   B  C   D
    1.5 mm  right  exact  20  40  -  40
    1.5 mm  left   exact  40   -  -  80
    1 mm    right  exact  20  40  -  60

    A is on the drive shaft, B and C are on the stud, and D is on the lead screw.
    B without C is an idler, which meshes with both A and D.
    With gears on the stud, set A and D as far apart as the machine and the gears allow.

    """
}

test "with no reverser, a plate may give the same ends with an idler for the other hand" {
  lathe = small_job().with_idler().with_direction(stud_cuts: :left, reverser: false)
  job = lathe.with_gears([20, 21, 29, 40, 41, 42, 70]).with_threads([
    `{ "name": "M10 LH", "pitch": "1.5 mm", "length_mm": 60, "hand": "left" }`,
    `{ "name": "M10", "pitch": "1.5 mm", "length_mm": 60 }`,
    `{ "name": "5 tpi", "pitch": "5 tpi", "length_mm": 50, "tolerance_mm": 1 }`,
    `{ "name": "5 tpi LH", "pitch": "5 tpi", "length_mm": 50, "tolerance_mm": 1, "hand": "left" }`,
  ])

  expect plate_of(job) == """
    Change gears for a lead of 3 mm

    Pitch   Hand   Match         A   B  C   D      Error
    1.5 mm  left   exact        21  29  -  42          0
    5 tpi   right  approximate  70   -  -  41  +0.825812
    5 tpi   left   approximate  70  20  -  41  +0.825812

    A is on the drive shaft, B and C are on the stud, and D is on the lead screw.
    B without C is an idler, which meshes with both A and D.
    With gears on the stud, set A and D as far apart as the machine and the gears allow.
    Error is in mm for each 100 mm of thread, and + means too long.

    """
}

test "with a reverser, each of a plate's rows says how to set it" {
  lathe = example().with_idler().with_direction(stud_cuts: :right, reverser: true)
  job = lathe.with_threads(handed_threads + handed_threads)
  expect plate_of(job) == """
    Change gears for a lead of 3 mm

    Pitch   Hand   Match         A   B   C   D      Error  Reverser
    1 mm    right  exact        20  40   -  60          0  forward
    1 mm    left   exact        20  40   -  60          0  reverse
    1.5 mm  right  exact        40   -   -  80          0  reverse
    1.5 mm  left   exact        40   -   -  80          0  forward
    13 tpi  right  approximate  65  40  20  50  -0.196851  forward

    A is on the drive shaft, B and C are on the stud, and D is on the lead screw.
    B without C is an idler, which meshes with both A and D.
    With gears on the stud, set A and D as far apart as the machine and the gears allow.
    Error is in mm for each 100 mm of thread, and + means too long.

    """
}

test "a plate with no rows has no reverser to set" {
  lathe = example().with_direction(stud_cuts: :right, reverser: true)
  expect plate_of(lathe.with_threads(handed_threads[5..]))
    .contains("\n\nPitch  Hand  Match  A  B  C  D\n\n")
}

test "with no rows, fixed shafts and a direction, a plate's legend is one line" {
  lathe = small_job()
    .with_limits("drive_to_screw", 60, 60)
    .with_direction(stud_cuts: :left, reverser: true)
  job = lathe.with_gears([40, 80])
    .with_threads([`{ "name": "Vise screw", "pitch": "8 tpi", "length_mm": 300, "hand": "left" }`])

  expect plate_of(job) == """
    Change gears for a lead of 3 mm

    Pitch  Hand  Match  A  B  C  D

    A is on the drive shaft, B and C are on the stud, and D is on the lead screw.

    """
}

test "a plate with an approximate row gives each row's error over 100 mm" {
  expect plate_of(example_with_127()) == """
    Change gears for a lead of 3 mm

    Pitch    Match          A   B   C   D      Error
    1 mm     exact         20  40  30  45          0
    1.5 mm   exact         40   -   -  80          0
    1.75 mm  exact         20  40  35  30          0
    13 tpi   approximate   65  40  20  50  -0.196851
    8 tpi    exact        127  40  20  60          0
    0.1 in   exact        127  50  20  60          0

    A is on the drive shaft, B and C are on the stud, and D is on the lead screw.
    Two gears turn the screw the other way from four, so set the reverser to suit.
    With gears on the stud, set A and D as far apart as the machine and the gears allow.
    Error is in mm for each 100 mm of thread, and + means too long.

    """
}

test "a plate's error comes before the reverser, and is the same for a thread of any length" {
  threads: List<Text> = [
    `{ "name": "M6", "pitch": "1 mm", "length_mm": 30 }`,
    `{ "name": "1/2 UNC", "pitch": "13 tpi", "length_mm": 25, "tolerance_mm": 0.05 }`,
    `{ "name": "Long 1/2 UNC", "pitch": "13 tpi", "length_mm": 300, "tolerance_mm": 0.6 }`,
    `{ "name": "1/2 UNC LH", "pitch": "13 tpi", "length_mm": 40, "tolerance_mm": 0.1, "hand": "left" }`,
    `{ "name": "3/8 UNC", "pitch": "16 tpi", "length_mm": 20, "tolerance_mm": 0.1 }`,
    `{ "name": "5/8 UNC", "pitch": "11 tpi", "length_mm": 20, "tolerance_mm": 0.1 }`,
  ]

  lathe = example().with_idler().with_direction(stud_cuts: :right, reverser: true)
  job = lathe.with_limits("drive_to_screw", 90, 90).with_threads(threads)
  expect plate_of(job) == """
    Change gears for a lead of 3 mm

    Pitch   Hand   Match         A   B   C   D      Error  Reverser
    1 mm    right  exact        20  40   -  60          0  forward
    13 tpi  right  approximate  65  40  20  50  -0.196851  forward
    13 tpi  left   approximate  65  40  20  50  -0.196851  reverse
    16 tpi  right  approximate  25  65  55  40  -0.060570  forward
    11 tpi  right  approximate  40  20  25  65  -0.060570  forward

    A is on the drive shaft, B and C are on the stud, and D is on the lead screw.
    B without C is an idler, which meshes with both A and D.
    Error is in mm for each 100 mm of thread, and + means too long.

    """
}

test "a plate says how far apart to set A and D, unless their limits are equal" {
  // These gears mesh from 85 to 110 mm, but the 127 is too near the lead screw below 104.75.
  job = example_with_127()
  page = plate_of(job.with_limits("drive_to_screw", each(85, 109.999999), 110))
  expect page.contains("\n8 tpi    exact        127  40  20  60")
  expect page.contains("so set the reverser to suit.\n" + set_apart)
  expect not plate_of(job.with_limits("drive_to_screw", 110, 110)).contains(set_apart)
}

test "gears on the stud fit wherever the plate lets an operator set the shafts" (
  varied: VariedJob,
) {
  drawn = varied.job(gear_count: 9)
  job = each(drawn, with_idler(drawn))
  plan = Plan(job)
  says_farthest = render(plan).contains("set A and D as far apart as")
  for setup in plan.setups {
    train = setup?.train.gears() else continue
    if train.size == 2 { continue }

    spans = model.meshing_spans(job.machine, train)
    for span in spans[..if says_farthest { 1 } else { spans.size }] {
      expect model.is_clear_at(job.machine, train, span)
    }
  }
}
