import ./job_files { example, fixed_shafts_job, small_job }
import ./main { chart_of, plate_of }
import ./samples { four, idler_lathe, lathe, three, two }

fn fits(train: Train) -> Bool { lathe().span_for(train) is not none }

test "two gears mesh only within the limits, which count as inside" {
  expect lathe().span_for(two(40, 60)) == 50 * distance_per_millimeter
  expect lathe().span_for(two(60, 80)) == 70 * distance_per_millimeter
  expect not fits(two(40, 59)) and not fits(two(61, 80))
}

test "with a rounded module, shafts that can't move need a little play" {
  // At a diametral pitch of 18, these gears mesh at 4 inches.
  (min, max, is_enough): (Length, Length, Bool) =
    each((101.6, 101.6, false), (101.599, 101.6, true))
  spacing_mm = Spacing { ..lathe().spacing_mm, drive_to_screw: Limits { min, max } }
  machine = Machine { ..lathe(), module_mm: 1.411111, spacing_mm }
  expect (machine.span_for(two(48, 96)) is not none) == is_enough
}

test "a gear can be too small to keep its partner off its shaft" {
  expect fits(two(16, 100)) and not fits(two(15, 100))
  expect fits(two(100, 16)) and not fits(two(100, 15))
}

fn with_stud(drive_to_stud: Limits, stud_to_screw: Limits) -> Machine {
  Machine { ..lathe(), spacing_mm: Spacing { ..lathe().spacing_mm, drive_to_stud, stud_to_screw } }
}

test "two gears need a place for the empty stud, which may be right at a limit" {
  // These mesh at 60 mm. The stud has to be 28 mm from the 40's center, and 48 from the 80's.
  (by_40, by_80): ((Length, Length), (Length, Length)) =
    each(((1, 28), (1, 90)), ((1, 90), (1, 48)), ((110, 200), (1, 50)), ((1, 30), (90, 200)))

  near = Limits { min: by_40.0, max: by_40.1 }
  far = Limits { min: by_80.0, max: by_80.1 }
  expect with_stud(near, far).span_for(two(40, 80)) is not none
  expect with_stud(far, near).span_for(two(80, 40)) is not none

  less_near = Limits { ..near, max: near.max - 0.000001 }
  less_far = Limits { ..far, max: far.max - 0.000001 }
  expect with_stud(less_near, less_far).span_for(two(40, 80)) is none
  expect with_stud(less_far, less_near).span_for(two(80, 40)) is none
}

test "a gear can be mounted only if its roots are wider than the shaft" {
  machine = Machine { ..lathe(), module_mm: 3, shaft_diameter_mm: 13.5 }
  expect machine.can_mount(8) and not machine.can_mount(each(1..8))
  expect Machine { ..machine, shaft_diameter_mm: 13.499999 }.can_mount(7)

  // These roots are wider by half of the smallest length that can be written.
  expect Machine { ..machine, module_mm: 0.000001, shaft_diameter_mm: 0.000004 }.can_mount(7)
  expect Machine { ..machine, module_mm: 9_000_000_000_000 }.can_mount(gears.max_teeth)
}

test "each pair of four has its own limits" {
  expect fits(four(25, 25, 30, 60)) and not fits(four(24, 25, 30, 60))
  expect fits(four(90, 90, 60, 60)) and not fits(four(91, 90, 60, 60))
  expect fits(four(40, 20, 20, 20)) and not fits(four(50, 20, 20, 19))
  expect fits(four(60, 60, 100, 100)) and not fits(four(60, 60, 100, 101))
}

test "the shafts are set as far apart as four gears and the limits allow" {
  expect lathe().span_for(four(30, 30, 30, 30)) == 60 * distance_per_millimeter
  expect lathe().span_for(four(40, 40, 40, 40)) == 70 * distance_per_millimeter
}

test "the stud is set where both pairs mesh" {
  expect lathe().stud_for(four(30, 40, 50, 65))
    == Stud { from_drive: 70_000_000, from_screw: 115_000_000 }  // 35 mm and 57.5 mm
  expect lathe().stud_for(two(40, 60)) is none
}

test "four gears have to reach from the drive shaft to the lead screw" {
  expect fits(four(25, 25, 25, 25)) and not fits(four(25, 25, 25, 24))
}

test "the stud's gears have to clear the drive shaft and the lead screw" {
  expect fits(four(30, 40, 54, 60)) and not fits(four(30, 40, 55, 60))
  expect fits(four(60, 54, 40, 30)) and not fits(four(60, 55, 40, 30))
}

test "the end gears have to clear each other's shafts" {
  expect fits(four(124, 40, 50, 50)) and not fits(four(125, 40, 50, 50))
  expect fits(four(50, 50, 40, 124)) and not fits(four(50, 50, 40, 125))
}

fn fits_three(a: Teeth, idler: Teeth, d: Teeth) -> Bool {
  idler_lathe().span_for(three(a, idler, d)) is not none
}

test "three gears fit only a machine that takes an idler" {
  expect fits_three(30, 30, 30) and not fits(three(30, 30, 30))
}

test "an idler meshes with each end within that end's limits" {
  expect fits_three(25, 25, 60) and not fits_three(24, 25, 60)
  expect fits_three(60, 120, 60) and not fits_three(61, 120, 60)
  expect fits_three(60, 20, 20) and not fits_three(60, 20, 19)
  expect fits_three(20, 120, 80) and not fits_three(20, 120, 81)
}

test "three gears have to reach the lead screw, and clear the shafts that they aren't on" {
  expect fits_three(25, 25, 25) and not fits_three(25, 25, 24)
  expect fits_three(16, 50, 50) and not fits_three(15, 50, 50)
  expect fits_three(50, 16, 50) and not fits_three(50, 15, 50)
  expect fits_three(50, 50, 16) and not fits_three(50, 50, 15)
}

test "the ends of three gears have to clear each other, as those of four don't" {
  expect fits_three(64, 30, 70) and not fits_three(65, 30, 70)
  expect Machine { ..idler_lathe(), clearance_mm: 1.000001 }.span_for(three(64, 30, 70)) is none
  expect fits(four(65, 30, 30, 70))
}

test "the shafts are set as far apart as three gears and the limits allow" {
  expect idler_lathe().span_for(three(30, 25, 40)) == 60 * distance_per_millimeter
  expect idler_lathe().span_for(three(30, 45, 40)) == 70 * distance_per_millimeter
  expect idler_lathe().stud_for(three(30, 45, 40))
    == Stud { from_drive: 75_000_000, from_screw: 85_000_000 }  // 37.5 mm and 42.5 mm
}

// The tests below run the whole command, to see that its pages keep to the check.

const m10 = `{ "name": "M10", "pitch": "1.5 mm", "length_mm": 60 }`
const m64 = `{ "name": "M64", "pitch": "6 mm", "length_mm": 100 }`

test "two gears that would cover the stud give way to four" {
  job = example().with_limits("stud_to_screw", 45, 60)
  expect chart_of(job) == """
    Setup chart for a lead of 3 mm

    Thread      Pitch    Length  Match         A   B   C   D      Cuts      Error  Drive-stud  Stud-screw  Drive-screw
    M6          1 mm         30  exact        20  40  30  45  1.000000          0          45       56.25       101.25
    M10         1.5 mm       60  exact        25  50  40  40  1.500000          0       56.25          60          110
    M12         1.75 mm      80  exact        20  40  35  30  1.750000          0          45       48.75        93.75
    1/2 UNC     13 tpi       25  approximate  65  40  20  50  1.950000  -0.049213       78.75        52.5          110
    Vise screw  8 tpi       300  missing
    Feed screw  0.1 in      400  missing
    Micrometer  40 tpi       25  missing

    3 threads are missing. Add one new 127-tooth gear to make 2 possible:

    Thread      Pitch   Length  Match    A   B   C   D      Cuts  Error  Drive-stud  Stud-screw  Drive-screw
    Vise screw  8 tpi      300  exact  127  40  20  60  3.175000      0      125.25          60          110
    Feed screw  0.1 in     400  exact  127  50  20  60  2.540000      0      132.75          60          110

    A is on the drive shaft, B and C are on the stud, and D is on the lead screw.
    Two gears turn the screw the other way from four, so set the reverser to suit.
    Lengths are in mm. Error is over the whole length, and + means too long.

    """

  expect plate_of(job).contains("\n1.5 mm   exact        25  50  40  40")
}

test "the empty stud may have just the clearance from an extra gear" {
  job = example().with_gears([40]).with_threads([m10])
  expect chart_of(job.with_limits("stud_to_screw", 45, 71.5)).contains("""
    Thread  Pitch   Length  Match    A  B  C  D  Cuts  Error  Drive-stud  Stud-screw  Drive-screw
    M10     1.5 mm      60  missing

    1 thread is missing. Add one new 80-tooth gear to make 1 possible:

    Thread  Pitch   Length  Match   A  B  C   D      Cuts  Error  Drive-stud  Stud-screw  Drive-screw
    M10     1.5 mm      60  exact  40  -  -  80  1.500000      0           -           -           90
    """)

  expect chart_of(job.with_limits("stud_to_screw", 45, 71.499999))
    .contains(" missing. No single extra gear of 18 to 200 teeth would help.\n")
}

test "two gears that leave the stud no room may fit the other way round" {
  job = example().with_gears([40, 80]).with_threads([m10, m64])
  expect chart_of(job.with_limits("stud_to_screw", 45, 71.499999)).contains("""
    Thread  Pitch   Length  Match     A  B  C   D      Cuts  Error  Drive-stud  Stud-screw  Drive-screw
    M10     1.5 mm      60  missing
    M64     6 mm       100  exact    80  -  -  40  6.000000      0           -           -           90

    1 thread is missing. No single extra gear of 18 to 200 teeth would help.
    """)
}

test "the empty stud's place has to make a triangle with the shafts, which may be flat" {
  job = example()
    .with_gears([40, 45, 80, 90])
    .with_threads([m10, m64])
    .with_limits("stud_to_screw", 45, 60)
  expect chart_of(job.with_limits("drive_to_stud", 161.25, 200)).contains("""
    Thread  Pitch   Length  Match     A  B  C   D      Cuts  Error  Drive-stud  Stud-screw  Drive-screw
    M10     1.5 mm      60  missing
    M64     6 mm       100  exact    90  -  -  45  6.000000      0           -           -       101.25

    1 thread is missing. No single extra gear of 18 to 200 teeth would help.
    """)
}

test "the ends of three gears may be just the clearance apart" {
  expect chart_of(fixed_shafts_job()) == """
    Setup chart for a lead of 16 tpi

    Thread    Pitch   Length  Match   A   B  C   D      Cuts  Error  Drive-stud  Stud-screw  Drive-screw
    7/16 UNC  14 tpi      25  exact  80  20  -  70  1.814286      0          50          45           78

    No thread is missing, so no extra gear is needed.

    A is on the drive shaft, B and C are on the stud, and D is on the lead screw.
    B without C is an idler, which meshes with both A and D.
    Two gears turn the screw the other way from three or four, so set the reverser to suit.
    Lengths are in mm. Error is over the whole length, and + means too long.

    """
}

test "ends that are any closer take four gears" {
  job = fixed_shafts_job().set("machine.clearance_mm", "1.000001")
  expect chart_of(job) == """
    Setup chart for a lead of 16 tpi

    Thread    Pitch   Length  Match    A  B  C  D  Cuts  Error  Drive-stud  Stud-screw  Drive-screw
    7/16 UNC  14 tpi      25  missing

    1 thread is missing. Add one more 20-tooth gear to make 1 possible:

    Thread    Pitch   Length  Match   A   B   C   D      Cuts  Error  Drive-stud  Stud-screw  Drive-screw
    7/16 UNC  14 tpi      25  exact  80  20  20  70  1.814286      0          50          45           78

    A is on the drive shaft, B and C are on the stud, and D is on the lead screw.
    B without C is an idler, which meshes with both A and D.
    Two gears turn the screw the other way from three or four, so set the reverser to suit.
    Lengths are in mm. Error is over the whole length, and + means too long.

    """
}

test "on fixed shafts, two gears may run loose, and the ends of three never overlap" {
  threads: List<Text> = [
    `{ "name": "M12", "pitch": "1.75 mm", "length_mm": 80 }`,
    `{ "name": "M36", "pitch": "4 mm", "length_mm": 100 }`,
  ]

  // The shafts are 74 mm apart, where a 35 and a 60 with an idler would overlap.
  job = example()
    .with_gears([20, 25, 30, 35, 40, 42, 56, 60])
    .with_threads(threads)
    .set("machine.clearance_mm", "0.25")
    .with_idler()
  expect chart_of(job.with_limits("drive_to_screw", 73.5, 74)).contains("""
    Thread  Pitch    Length  Match   A   B   C   D      Cuts  Error  Drive-stud  Stud-screw  Drive-screw
    M12     1.75 mm      80  exact  20  40  35  30  1.750000      0          45       48.75           74
    M36     4 mm        100  exact  56   -   -  42  4.000000      0           -           -         73.5

    No thread is missing, so no extra gear is needed.
    """)
}

test "a module that's rounded down meshes on fixed shafts with a little play" {
  lathe = small_job()
    .set("machine.lead", `"8 tpi"`)
    .set("machine.module_mm", "1.411111")
    .set("machine.shaft_diameter_mm", "16")
    .with_limits("drive_to_screw", 101.599, 101.6)
    .with_limits("drive_to_stud", 40, 120)
    .with_limits("stud_to_screw", 40, 120)
  job = lathe.with_gears([24, 32, 45, 48, 48, 96]).with_threads([
    `{ "name": "3/8 UNC", "pitch": "16 tpi", "length_mm": 25.4 }`,
    `{ "name": "Acme", "pitch": "1/4 in", "length_mm": 152.4 }`,
    `{ "name": "3/4 UNC", "pitch": "10 tpi", "length_mm": 38.1 }`,
    `{ "name": "10-24", "pitch": "24 tpi", "length_mm": 12.7 }`,
  ])

  expect chart_of(job) == """
    Setup chart for a lead of 8 tpi

    Thread   Pitch   Length  Match   A   B   C   D      Cuts  Error  Drive-stud  Stud-screw  Drive-screw
    3/8 UNC  16 tpi    25.4  exact  48   -   -  96  1.587500      0           -           -   101.599992
    Acme     1/4 in   152.4  exact  96   -   -  48  6.350000      0           -           -   101.599992
    3/4 UNC  10 tpi    38.1  exact  24  45  48  32  2.540000      0  48.6833295    56.44444        101.6
    10-24    24 tpi    12.7  exact  24  48  32  48  1.058333      0   50.799996    56.44444        101.6

    No thread is missing, so no extra gear is needed.

    A is on the drive shaft, B and C are on the stud, and D is on the lead screw.
    Two gears turn the screw the other way from four, so set the reverser to suit.
    Lengths are in mm. Error is over the whole length, and + means too long.

    """
}

test "an extra gear on the stud may have just the clearance, where no shaft can move" {
  lathe = small_job()
    .with_limits("drive_to_screw", 92, 92)
    .with_limits("drive_to_stud", 35, 35)
    .with_limits("stud_to_screw", 57, 57)
  job = lathe.with_gears([30, 40, 55, 59, 60]).with_threads([
    `{ "name": "T1", "pitch": "2.025 mm", "length_mm": 50 }`,
    `{ "name": "T2", "pitch": "495/236 mm", "length_mm": 50 }`,
  ])

  expect chart_of(job) == """
    Setup chart for a lead of 3 mm

    Thread  Pitch       Length  Match    A  B  C  D  Cuts  Error  Drive-stud  Stud-screw  Drive-screw
    T1      2.025 mm        50  missing
    T2      495/236 mm      50  missing

    2 threads are missing. Add one new 54-tooth gear to make 1 possible:

    Thread  Pitch     Length  Match   A   B   C   D      Cuts  Error  Drive-stud  Stud-screw  Drive-screw
    T1      2.025 mm      50  exact  30  40  54  60  2.025000      0          35          57           92

    A is on the drive shaft, B and C are on the stud, and D is on the lead screw.
    Two gears turn the screw the other way from four, so set the reverser to suit.
    Lengths are in mm. Error is over the whole length, and + means too long.

    """
}
