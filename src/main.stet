// burnin run --tests FILE [--time DURATION]
import cli
import io
import ./plan { Plan, TrialTime }

// Runs overlapping stress tests on a laptop, and narrows down which of them make it freeze.
data Burnin { command: Action }

type Action =
  | run(RunOptions)  // read the list of tests

data RunOptions {
  tests: cli.File,        // the tests, with a line such as "cpu: stress-ng --cpu 0" for each
  time: TrialTime = 10m,  // how long each trial lasts
}

Burnin is cli.Cli { command as "COMMAND" }
RunOptions is cli.Cli { tests as "--tests FILE", time as "--time DURATION" }

const error_exit_code: u8 = 2

fn run(options: RunOptions) -> u8 {
  file = options.tests.path()
  text = io.read_text(file) catch e { return io.report(error_exit_code, "burnin: {e}") }
  wanted = plan.parse(text, options.time) catch e {
    return io.report(error_exit_code, "burnin: {file.display()}: {e}")
  }

  for test in wanted.tests { Console.print(test.name) }
  0
}

fn main() -> u8 {
  burnin = cli.read<Burnin>("burnin") catch e { return cli.report(e) }
  match burnin.command {
    :run(options) => run(options)
  }
}
