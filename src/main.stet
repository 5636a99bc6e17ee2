// change-gears [--plate] [JOB]
//
// Reads a machine, its gears and the threads that are wanted, and prints a setup chart or a plate.
import cli
import io
import system
import ./advice
import ./chart
import ./jobs { Job }
import ./plans { Plan }
import ./plate

// Picks change gears for each thread in a job, prints a setup chart, and recommends an extra gear.
data Options {
  job: cli.File?,  // a JSON file, which is read from standard input if there's none
  plate: Bool,     // print a short plate for the gear cover in place of the chart
}

Options is cli.Cli { job as "JOB" }

type Failure { exit_code: u8, message: Text }

fn page_for(job: Job, is_plate: Bool) -> Text {
  plan = Plan(job)
  if is_plate { plate.render(plan) } else { chart.render(plan, advice.recommend(plan)) }
}

fn run(options: Options) {
  job = jobs.parse(io.reader_or_stdin(options.job?.path()).read_all()) catch e {
    fail Failure { exit_code: 2, message: "{e}" }
  }

  page = if options.plate { "plate" } else { "chart" }
  text = page_for(job, is_plate: options.plate) catch _ {
    fail Failure { exit_code: 1, message: "the search gave a wrong answer, so there's no {page}" }
  }

  io.with_stdout(add => add(text)) catch e {
    fail Failure { exit_code: 3, message: "the {page} is incomplete: {e}" }
  }
}

fn main() -> u8 {
  options = cli.read<Options>("change-gears") catch e { return cli.report(e) }
  run(options) catch failure {
    return io.report(failure.exit_code, "change-gears: {system.unquoted_line(failure.message)}")
  }

  0
}
