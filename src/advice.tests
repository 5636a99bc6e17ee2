import ./gears { Train }
import ./hands { Direction, Hand }
import ./job_files { JobFile, coarse_job, small_job }
import ./jobs { TeethRange }
import ./machine { Length, Limits, Machine, Spacing }
import ./main { chart_of }
import ./matcher { Matcher }
import ./model { Purchase, SmallJob, VariedJob, VariedThread }
import ./samples { any_size, lathe, thread, three, two, with_hands, with_idler }

fn job_for(pitches: [Str], inventory: [Teeth]) -> Job {
  threads = pitches.map(pitch => thread(pitch))
  Job { machine: lathe(), gears: inventory, threads, extra_gear: any_size }
}

fn extra_for(job: Job) -> Teeth? { recommend(Plan(job))?.extra }

test "inch threads on a metric screw call for the 127" {
  expect extra_for(job_for(["20 tpi", "10 tpi"], [24, 48, 60, 120])) == 127
}

test "a gear that would collide isn't recommended" {
  // 20 / 100 * 127 / 60 is exact, but the 127 would hit the drive shaft.
  expect extra_for(job_for(["20 tpi", "10 tpi"], [20, 40, 60, 100])) is none
}

test "the extra gear may be a second copy" { expect extra_for(job_for(["3 mm"], [50])) == 50 }

test "a gear that gives two threads beats a smaller one that gives one" {
  expect extra_for(job_for(["6 mm", "1.5 mm", "4.5 mm"], [40])) == 80
}

test "a tie goes to the gear that's exact, and then to the smaller" {
  expect extra_for(Job { ..job_for([], [40]), threads: [thread("1.5 mm", 10, 1)] }) == 80
  expect extra_for(job_for(["6 mm", "4.5 mm"], [40])) == 60
}

test "only a gear in the given range is recommended" {
  job = job_for(["6 mm", "4.5 mm"], [40])
  expect extra_for(Job { ..job, extra_gear: TeethRange { min: 80, max: 80 } }) == 80
  expect extra_for(Job { ..job, extra_gear: TeethRange { min: 61, max: 79 } }) is none
}

test "a range may allow an extra gear as small as can be mounted, or as large as there is" {
  (owned, wanted): (Teeth, Teeth) = each((50, 3), (65_000, 65_535))
  distance = Length.units(500_000 * (owned + wanted))
  fixed = Limits { min: distance, max: distance }
  machine = Machine {
    ..lathe(),
    shaft_diameter_mm: 0.499999,
    clearance_mm: 0.25,
    spacing_mm: Spacing { drive_to_screw: fixed, drive_to_stud: fixed, stud_to_screw: fixed },
  }

  expect extra_for(Job { ..job_for(["{3 * wanted}/{owned} mm"], [owned]), machine }) == wanted
}

test "with no range, a gear of 18 teeth or more still has to go on the shaft" {
  limits = Limits { min: 30, max: 120 }
  machine = Machine {
    ..lathe(),
    shaft_diameter_mm: 23.5,
    clearance_mm: 0.25,
    spacing_mm: Spacing { drive_to_screw: limits, drive_to_stud: limits, stud_to_screw: limits },
  }

  // 26 / 60 is exact and fits, but the 26 is only 23.5 mm across its roots.
  expect purchase_for(Job { machine, gears: [60, 90], threads: [thread("1.3 mm")] })
    == Purchase { extra: 39, trains: [some([39, 90])] }
}

test "there's no advice if nothing is missing, or if one gear isn't enough" {
  expect extra_for(job_for(["1.5 mm"], [40, 80])) is none
  expect extra_for(job_for(["1.5 mm"], [])) is none
}

test "a gear that Python lists with no train isn't recommended" {
  Matcher.best_trains_by_extra.answer_next(Map.of_pairs([(50, [none])]))
  expect extra_for(job_for(["3 mm"], [40])) is none
}

test "wrong advice from Python is refused" {
  job = Job { ..job_for(["3 mm"], [40]), extra_gear: TeethRange { min: 50, max: 90 } }
  (extra, train): (Teeth, Train) = each((50, two(50, 50)), (40, two(40, 40)), (60, two(40, 60)))
  Matcher.best_trains_by_extra.answer_next(Map.of_pairs([(extra, [some(train)])]))
  expect extra_for(job) fails setups.WrongAnswer {}
}

fn purchase_for(job: Job) -> Purchase? {
  advice = try recommend(Plan(job))
  Purchase { extra: advice.extra, trains: advice.plan.setups.map(setup => setup?.train.gears()) }
}

test "the advice is what trying every extra gear finds" (small: SmallJob) {
  job = small.job()
  expect purchase_for(job) == model.best_purchase(job, job.extra_gear.min, job.extra_gear.max)
}

test "with the widest range, the advice is what trying every size finds" (varied: VariedJob) {
  job = varied.job(gear_count: 4)
  expect purchase_for(job) == model.best_purchase(job, 1, model.too_many_teeth(job.machine))
}

test "so it is for a pitch in tpi with many digits" {
  plain = VariedThread {
    places: [0; 4],
    is_two: false,
    unit: :mm,
    drift: 0,
    tolerance: 0,
    length: 0,
  }

  long = VariedThread { ..plain, places: [8, 0, 0, 0], unit: :tpi, drift: 5 }
  job = VariedJob {
    lead: 6,
    gears: [0, 0, 8, 0, 0, 0, 0, 0, 0],
    wished_for: [0, 0],
    threads: [long, plain, plain, plain],
    module: 1,
    shaft: 0,
    limits: [(0, 0); 3],
  }.job(gear_count: 4)

  expect purchase_for(job) == model.best_purchase(job, 1, model.too_many_teeth(job.machine))
}

type FewTeeth = Int where 3 <= it <= 20

test "so it is when the shafts are about as wide as a useful gear's roots" (
  useful: FewTeeth,
  more: [FewTeeth; 3],
  is_owned: Bool,
  is_coarse: Bool,
) {
  module_mm: Length = if is_coarse { 1.5 } else { 1 }
  roots = module_mm.units * (2 * useful - 5) / 2
  wide = Limits { min: 1, max: 60 }
  machine = Machine {
    ..lathe(),
    module_mm,
    shaft_diameter_mm: Length.units(roots + each(-62_500, 0, 62_500)),
    clearance_mm: 0.0625,  // With much more, no partner would clear such a shaft anyway.
    spacing_mm: Spacing { drive_to_screw: wide, drive_to_stud: wide, stud_to_screw: wide },
  }

  (a, b, c) = (useful + more[0], useful + more[1], useful + more[2])
  ratios = [
    (useful, a),
    (b, useful),
    (useful * c, a * b),
    (useful * useful, a * b),
    (useful + 1, c),
  ]
  pitches = ratios.map(((top, bottom)) => "{3 * top}/{bottom} mm")
  job = Job {
    machine,
    gears: if is_owned { [a, b, c, useful] } else { [a, b, c] },
    threads: pitches.map(pitch => thread(pitch)),
    extra_gear: TeethRange { min: 1, max: 40 },
  }

  expect purchase_for(job) == model.best_purchase(job, 1, 40)
}

test "with no range, the advice is what trying 18 to 200 teeth finds" (varied: VariedJob) {
  drawn = varied.job(gear_count: 4)
  job = Job { machine: drawn.machine, gears: drawn.gears, threads: drawn.threads }
  expect purchase_for(job) == model.best_purchase(job, 18, 200)
}

// The 30 and the 36 would cut this, but are too small to mesh directly.
fn idler_job(inventory: [Teeth], least: Teeth, most: Teeth) -> Job {
  job = with_idler(job_for(["2.5 mm"], inventory))
  Job { ..job, extra_gear: TeethRange { min: least, max: most } }
}

test "the extra gear may be either end of three, or the idler" {
  expect purchase_for(idler_job([36, 41], 1, 200))
    == Purchase { extra: 30, trains: [some([30, 41, 36])] }
  expect purchase_for(idler_job([30, 41], 26, 200))
    == Purchase { extra: 36, trains: [some([30, 41, 36])] }
  expect purchase_for(idler_job([30, 36], 1, 200))
    == Purchase { extra: 20, trains: [some([30, 20, 36])] }
}

test "the idler may be a second copy of either end" {
  extra: Teeth = each(30, 36)
  expect purchase_for(idler_job([30, 36], extra, 200))
    == Purchase { extra, trains: [some([30, extra, 36])] }
}

test "a new idler goes between the most accurate ends that are in stock" {
  // These gears are all too small to be the idler. Two of one size would be closer to 2.97 mm.
  threads = [thread("2.6 mm", 10, 1), thread("2.97 mm", 10, 1)]
  expect purchase_for(Job { ..idler_job([20, 21, 24], 30, 30), threads })
    == Purchase { extra: 30, trains: [some([21, 30, 24]), some([20, 30, 21])] }
}

test "a new idler has to go on its shaft" {
  // A 13 would mesh and clear the shafts, but it's only 10.5 mm across its roots.
  machine = Machine { ..lathe(), shaft_diameter_mm: 10.5, clearance_mm: 0.25, idler: true }
  job = Job { ..job_for(["2.5 mm"], [40, 48]), machine }
  expect job.machine.span_for(three(40, 13, 48)) is not none
  expect extra_for(job) == 14

  Matcher.best_trains_by_extra.answer_next(Map.of_pairs([(13, [some(three(40, 13, 48))])]))
  expect extra_for(job) fails setups.WrongAnswer {}
}

fn expect_best_purchase(job: Job) {
  most = min(job.extra_gear.max, model.too_many_teeth(job.machine))
  expect purchase_for(job) == model.best_purchase(job, job.extra_gear.min, most)
}

test "with an idler, the advice is what trying every extra gear finds" (
  small: SmallJob,
  varied: VariedJob,
) {
  expect_best_purchase(with_idler(small.job()))
  expect_best_purchase(with_idler(varied.job(gear_count: 3)))
}

test "so it is for threads of either hand" (
  varied: VariedJob,
  direction: Direction,
  wanted: [Hand?; 4],
) {
  job = with_hands(varied.job(gear_count: 3), direction, wanted)
  expect_best_purchase(job)
  expect_best_purchase(with_idler(job))
}

test "a gear that would cut only the other hand isn't recommended, even if Python proposes it" {
  direction = Direction { stud_cuts: :right, reverser: false }
  job = idler_job([30, 36], 1, 200)
  expect extra_for(with_hands(job, direction, [:right])) == 20
  expect extra_for(with_hands(job, direction, [:left])) is none

  Matcher.best_trains_by_extra.answer_next(Map.of_pairs([(20, [some(three(30, 20, 36))])]))
  expect extra_for(with_hands(job, direction, [:left])) fails setups.WrongAnswer {}
}

// The tests below run the whole command, so the range and the shafts are read from a job's file.

// The one gear has 50 teeth, so another of n teeth cuts n / 50 mm or 50 / n mm.
fn one_gear_lathe() -> JobFile {
  source = `
    {
      "machine": {
        "lead": "1 mm", "module_mm": 1, "shaft_diameter_mm": 10, "clearance_mm": 0.5,
        "spacing_mm": {
          "drive_to_screw": { "min": 30, "max": 200 },
          "drive_to_stud": { "min": 30, "max": 200 },
          "stud_to_screw": { "min": 30, "max": 200 }
        }
      },
      "gears": [50]
    }
    `
  JobFile { source }
}

fn threads_of(pitches: [Str]) -> List<Text> {
  pitches.map(pitch => "\{ \"name\": \"T\", \"pitch\": \"{pitch}\", \"length_mm\": 25 }")
}

test "with no range, a gear of 18 or 200 teeth is recommended, but not one of 17 or 201" {
  lathe = one_gear_lathe()
  expect chart_of(lathe.with_threads(threads_of(["0.34 mm", "0.36 mm", "4 mm"])))
    .contains("3 threads are missing. Add one new 18-tooth gear to make 1 possible")
  expect chart_of(lathe.with_threads(threads_of(["0.34 mm", "4 mm", "4.02 mm", "50/201 mm"])))
    .contains("4 threads are missing. Add one new 200-tooth gear to make 1 possible")
  expect chart_of(lathe.with_threads(threads_of(["0.34 mm", "4.02 mm"])))
    .contains(" missing. No single extra gear of 18 to 200 teeth would help.\n")
}

test "with no range, a gear that can be made is recommended in place of a smaller one" {
  expect chart_of(coarse_job()).contains("""
    1 thread is missing. Add one new 28-tooth gear to make 1 possible:

    Thread  Pitch   Length  Match   A   B   C   D      Cuts  Error  Drive-stud  Stud-screw  Drive-screw
    T1      0.7 mm      25  exact  20  60  28  80  0.700000      0         120         162          220
    """)
}

test "a new gear that can't go on the shaft isn't recommended, though it's in the range" {
  job = coarse_job().set("machine.shaft_diameter_mm", each("14", "13.5")).with_range(1, 10)
  expect chart_of(job).contains(" missing. No single extra gear of 1 to 10 teeth would help.\n")
}

test "a new gear whose roots are just wider than the shaft is recommended" {
  job = coarse_job().set("machine.shaft_diameter_mm", "13.499999").with_range(1, 10)
  expect chart_of(job).contains("""
    1 thread is missing. Add one new 7-tooth gear to make 1 possible:

    Thread  Pitch   Length  Match  A  B  C   D      Cuts  Error  Drive-stud  Stud-screw  Drive-screw
    T1      0.7 mm      25  exact  7  -  -  60  0.700000      0           -           -        100.5
    """)
}

test "a gear that's owned is used, and another is recommended, whatever its roots" {
  job = coarse_job().with_gears([7, 60, 60]).with_threads([
    `{ "name": "T1", "pitch": "0.7 mm", "length_mm": 25 }`,
    `{ "name": "T2", "pitch": "49/600 mm", "length_mm": 25 }`,
  ])

  expect chart_of(job.with_range(1, 10)).contains("""
    T1      0.7 mm         25  exact    7  -  -  60  0.700000      0           -           -        100.5
    T2      49/600 mm      25  missing

    1 thread is missing. Add one more 7-tooth gear to make 1 possible:

    Thread  Pitch      Length  Match  A   B  C   D      Cuts  Error  Drive-stud  Stud-screw  Drive-screw
    T2      49/600 mm      25  exact  7  60  7  60  0.081667      0       100.5       100.5          201
    """)

  expect chart_of(job.with_range(8, 10))
    .contains(" missing. No single extra gear of 8 to 10 teeth would help.\n")
}

test "a gear that's exact is recommended over smaller ones that are within the tolerance" {
  job = small_job()
    .with_gears([40])
    .with_threads([`{ "name": "M10", "pitch": "1.5 mm", "length_mm": 10, "tolerance_mm": 1 }`])

  expect chart_of(job) == """
    Setup chart for a lead of 3 mm

    Thread  Pitch   Length  Match    A  B  C  D  Cuts  Error  Drive-stud  Stud-screw  Drive-screw
    M10     1.5 mm      10  missing

    1 thread is missing. Add one new 80-tooth gear to make 1 possible:

    Thread  Pitch   Length  Match   A  B  C   D      Cuts  Error  Drive-stud  Stud-screw  Drive-screw
    M10     1.5 mm      10  exact  40  -  -  80  1.500000      0           -           -           60

    A is on the drive shaft, B and C are on the stud, and D is on the lead screw.
    Two gears turn the screw the other way from four, so set the reverser to suit.
    Lengths are in mm. Error is over the whole length, and + means too long.

    """
}
