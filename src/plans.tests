import ./gears { Teeth }
import ./hands { Direction, Hand, Lever }
import ./machine { Limits, Machine, Spacing }
import ./matcher { Matcher }
import ./model { SmallJob, VariedJob }
import ./samples { four, lathe, thread, three, two, with_hands, with_idler }

fn job_for(wanted: Thread, inventory: [Teeth]) -> Job {
  Job { machine: lathe(), gears: inventory, threads: [wanted] }
}

fn best(wanted: Thread, inventory: [Teeth]) -> Train? {
  Plan(job_for(wanted, inventory)).setups[0]?.train
}

test "two gears are preferred to four that are as accurate" {
  expect best(thread("1.5 mm"), [20, 30, 30, 40, 80]) == two(40, 80)
}

test "four gears are used where two can't mesh" {
  expect best(thread("1.5 mm"), [20, 30, 30, 40]) == four(20, 30, 30, 40)
}

test "a gear isn't used twice unless there are two" {
  expect best(thread("3 mm"), [50]) is none
  expect best(thread("3 mm"), [50, 50]) == two(50, 50)
  expect best(thread("1.5 mm"), [20, 30, 40]) is none
}

test "an exact train that collides loses to an approximate one that doesn't" {
  // 15 / 90 is exact, but the 90 would come within half a millimeter of the drive shaft.
  expect best(thread("0.5 mm", 10, 0.2), [15, 90, 17, 101]) == two(17, 101)
  expect best(thread("0.5 mm"), [15, 90, 17, 101]) is none
}

test "four gears are found if their two pairs only just suit each other, and no other" {
  // The 54 has just its clearance from the drive shaft, and the pairs just reach the lead screw.
  spacing_mm = Spacing {
    drive_to_screw: Limits { min: 92, max: 92 },
    drive_to_stud: Limits { min: 35, max: 35 },
    stud_to_screw: Limits { min: 57, max: 57 },
  }

  job = job_for(thread("2.025 mm"), [30, 40, 54, 60])
  plan = Plan(Job { ..job, machine: Machine { ..lathe(), spacing_mm } })
  expect plan.setups[0]?.train == four(30, 40, 54, 60)
}

test "an error that equals the tolerance is found" {
  expect best(thread(each("2.5 mm", "3.75 mm"), 10, 2), [50, 50]) == two(50, 50)
  expect best(thread(each("2.5 mm", "3.75 mm"), 10, 1.999999), [50, 50]) is none
}

fn best_with_idler(wanted: Thread, inventory: [Teeth]) -> Train? {
  Plan(with_idler(job_for(wanted, inventory))).setups[0]?.train
}

test "three gears lose to two and beat four, if they're as accurate" {
  expect best_with_idler(thread("1.5 mm"), [20, 30, 30, 40, 80]) == two(40, 80)
  expect best_with_idler(thread("1.5 mm"), [20, 30, 30, 40]) == three(20, 30, 40)
  expect best_with_idler(thread("1.55 mm", 10, 1), [20, 30, 40]) == three(20, 30, 40)
  expect best_with_idler(thread("1.55 mm", 10, 1), [20, 30, 31, 40]) == four(20, 30, 31, 40)
}

test "the idler is the smallest gear that fits and isn't in use" {
  expect best_with_idler(thread("2.5 mm"), [61, 50, 36, 30, 19]) == three(30, 50, 36)
  expect best_with_idler(thread("2.5 mm"), [61, 50, 36, 36, 30]) == three(30, 36, 36)
  expect best_with_idler(thread("2.5 mm"), [30, 36]) is none
}

test "an idler's teeth count in a tie" {
  // The 20 needs an idler of 30 teeth or more, so its train has 101 in all, and this one has 92.
  expect best_with_idler(thread("1.5 mm"), [20, 40, 41, 21, 42, 29]) == three(21, 29, 42)
}

test "an idler from Python is refused unless the machine takes one" {
  Matcher.best_trains.answer_next([three(20, 30, 40)])
  expect Plan(job_for(thread("1.5 mm"), [20, 30, 40])) fails WrongAnswer {}
}

// Two of these gears cut the pitch, and so do three and four.
fn handed_job(hand: Hand?, stud_cuts: Hand, reverser: Bool) -> Job {
  job = job_for(thread("1.5 mm"), [20, 30, 30, 40, 80])
  with_hands(job, Direction { stud_cuts, reverser }, [hand])
}

test "with a reverser, hand decides only how it's set" {
  (hand, stud_cuts, lever): (Hand?, Hand, Lever) = each(
    (none, :right, :reverse),
    (:right, :right, :reverse),
    (:left, :right, :forward),
    (:right, :left, :forward),
    (:left, :left, :reverse),
  )

  setup = Plan(handed_job(hand, stud_cuts, reverser: true)).setups[0]
  expect setup?.train == two(40, 80) and setup?.reverser == lever
}

test "with no reverser, hand decides whether the stud is used" {
  (stud_cuts, other): (Hand, Hand) = each((:right, :left), (:left, :right))
  by_stud = handed_job(stud_cuts, stud_cuts, reverser: false)
  expect Plan(by_stud).setups[0]?.train == four(20, 30, 30, 40)
  expect Plan(with_idler(by_stud)).setups[0]?.train == three(20, 30, 40)
  expect Plan(handed_job(other, stud_cuts, reverser: false)).setups[0]?.train == two(40, 80)
}

test "a train of the other hand from Python is refused" {
  (hand, train): (Hand, Train) =
    each((:right, two(40, 80)), (:left, three(20, 30, 40)), (:left, four(20, 30, 30, 40)))
  Matcher.best_trains.answer_next([train])
  expect Plan(with_idler(handed_job(hand, stud_cuts: :right, reverser: false))) fails WrongAnswer {}
}

test "a job may have no gears, or no threads" {
  expect best(thread("1 mm"), []) is none
  expect Plan(Job { machine: lathe(), gears: [40, 80], threads: [] }).setups.is_empty()
}

test "a wrong answer from Python is refused" {
  answer: List<Train?> = each(
    [four(20, 40, 40, 40)],  // There's only one 40.
    [two(20, 40)],           // These can't reach each other.
    [two(80, 40)],           // This cuts 6 mm.
    [],
    [none, none],
  )

  Matcher.best_trains.answer_next(answer)
  expect Plan(job_for(thread("1.5 mm"), [20, 40, 80])) fails WrongAnswer {}
}

fn expect_best_trains(job: Job) {
  expect Plan(job).setups.map(setup => setup?.train.gears())
    == job.threads.map(wanted => model.best(job.machine, job.gears, wanted)?.gears)
}

test "each thread gets the train that trying every arrangement finds" (small: SmallJob) {
  expect_best_trains(small.job())
}

test "so does a thread in any unit, with any lead and nine gears" (varied: VariedJob) {
  expect_best_trains(varied.job(gear_count: 9))
}

test "so does a thread on a machine that takes an idler" (small: SmallJob, varied: VariedJob) {
  expect_best_trains(with_idler(small.job()))
  expect_best_trains(with_idler(varied.job(gear_count: 7)))
}

test "so does a thread of either hand" (small: SmallJob, direction: Direction, wanted: [Hand?; 4]) {
  job = with_hands(small.job(), direction, wanted)
  expect_best_trains(job)
  expect_best_trains(with_idler(job))
}

test "a ratio that's the same as a float, and not as a fraction, isn't a match" {
  expect best(thread("1.5 mm"), [40, 80]) == two(40, 80)
  expect best(thread(each("1.499999999999999999 mm", "1.500000000000000001 mm")), [40, 80]) is none
}
