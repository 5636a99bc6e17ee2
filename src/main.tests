// Runs the real main, with the real Python, on fake files. The tests here are of its failures.
// Those of what it prints are with the chart, the plate, the advice and the check of fit.
import system { FakeDisk, FakeEnv, FakeLog, FakeStdout }
import ./job_files { JobFile, coarse_job, example, handed_threads, inch_lathe, small_job }
import ./matcher { Matcher }
import ./samples { two }

pub data Outcome { exit_code: u8, out: List<u8>, log: List<Text> }

// Each run has new fakes, so it can't see what an earlier one printed.
pub fn run_on(job: JobFile, options: [Text] = []) -> Outcome {
  with Env = FakeEnv.new(),
      Fs, Disk = FakeDisk.new(),
      Log = FakeLog.new(),
      Stdout, Console = FakeStdout.new() {
    Fs.files["job.json"] = copy job.source.bytes
    Env.arguments = options + ["job.json"]
    exit_code = main()
    Outcome { exit_code, out: Stdout.out, log: Log.lines }
  }
}

fn page_of(job: JobFile, options: [Text]) -> Text {
  outcome = run_on(job, options)
  expect outcome.exit_code == 0
  outcome.out.utf8() else panic("a page is text")
}

pub fn chart_of(job: JobFile) -> Text { page_of(job, []) }

pub fn plate_of(job: JobFile) -> Text { page_of(job, ["--plate"]) }

// A run that prints no page, and one line that says why.
fn refusal(exit_code: u8, message: Str) -> Outcome {
  Outcome { exit_code, out: [], log: ["change-gears: {message}"] }
}

const no_chart = "the search gave a wrong answer, so there's no chart"

test "a mistake in the job exits with 2, and prints no chart" {
  expect run_on(small_job().set("gears.0", "0")) == refusal(2, `"gears[0]": must be 1 to 65535`)
}

test "a mistake in the job exits with 2, and prints no plate" {
  job = inch_lathe()
    .without("machine.idler")
    .with_threads([`{ "name": "M6", "pitch": "1 mm", "length_mm": -30 }`])
  expect run_on(job, ["--plate"]) == refusal(2, `"threads[0].length_mm": must be above 0`)
}

test "a misspelled field exits with 2, and is named" {
  job = small_job()
    .with_gears([40, 80])
    .with_threads([`{ "name": "M10", "pitch": "1.5 mm", "length_mm": 60, "tolerence_mm": 0.05 }`])

  outcome = run_on(job)
  expect outcome.exit_code == 2 and outcome.out == ""
  expect outcome.log is [line] and line.contains("tolerence_mm")
}

test "a hand on a machine with no direction exits with 2, and prints no chart" {
  job = example().with_idler().with_threads(handed_threads[..2])
  expect run_on(job) == refusal(2, `"threads[1].hand": needs the machine to have a direction`)
}

test "a wrong answer from Python exits with 1, and prints no chart" {
  Matcher.best_trains.answer_next([two(20, 40), none])
  expect run_on(small_job()) == refusal(1, no_chart)
}

test "a wrong answer from Python exits with 1, and prints no plate" {
  Matcher.best_trains.answer_next([two(20, 40), none])
  expect run_on(small_job(), ["--plate"])
    == refusal(1, "the search gave a wrong answer, so there's no plate")
}

test "a new gear that can't go on the shaft is refused if Python proposes it" {
  Matcher.best_trains_by_extra.answer_next(Map.of_pairs([(7, [some(two(7, 60))])]))
  expect run_on(coarse_job().with_range(1, 10)) == refusal(1, no_chart)
}
