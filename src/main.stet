// change-gears [JOB]
//
// Reads a machine, its gears and the threads that are wanted, and prints a setup chart.
import cli
import io
import system
import ./advice
import ./chart
import ./jobs { Job }
import ./plans { Plan }

// Picks change gears for each thread in a job, prints a setup chart, and recommends an extra gear.
data Options {
  job: cli.File?,  // a JSON file, which is read from standard input if there's none
}

Options is cli.Cli { job as "JOB" }

type Failure { exit_code: u8, message: Text }

fn chart_for(job: Job) -> Text {
  plan = Plan(job)
  chart.render(plan, advice.recommend(plan))
}

fn run(options: Options) {
  job = jobs.parse(io.reader_or_stdin(options.job?.path()).read_all()) catch e {
    fail Failure { exit_code: 2, message: "{e}" }
  }

  text = chart_for(job) catch _ {
    fail Failure { exit_code: 1, message: "the search gave a wrong answer, so there's no chart" }
  }

  io.with_stdout(add => add(text)) catch e {
    fail Failure { exit_code: 3, message: "the chart is incomplete: {e}" }
  }
}

fn main() -> u8 {
  options = cli.read<Options>("change-gears") catch e { return cli.report(e) }
  run(options) catch failure {
    return io.report(failure.exit_code, "change-gears: {system.unquoted_line(failure.message)}")
  }

  0
}
