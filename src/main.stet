// burnin run --folder FOLDER --tests FILE [--time DURATION]
// burnin status --folder FOLDER
import cli
import error
import io
import sockets
import tasks
import ./daemon
import ./diagnosis
import ./folder { Folder }
import ./plan { Plan, TrialTime }
import ./report

// Runs overlapping stress tests on a laptop, and narrows down which of them make it freeze.
data Burnin {
  folder: cli.File,  // where this laptop's burn-in is remembered
  command: Action,
}

type Action =
  | run(RunOptions)  // be the daemon: begin the burn-in, or carry on with it
  | status           // print the report so far

data RunOptions {
  tests: cli.File,        // the tests, with a line such as "cpu: stress-ng --cpu 0" for each
  time: TrialTime = 10m,  // how long each trial lasts
}

Burnin is cli.Cli { folder as "--folder FOLDER", command as "COMMAND" }
RunOptions is cli.Cli { tests as "--tests FILE", time as "--time DURATION" }

// The verdicts have the other codes.
const error_exit_code: u8 = 2

fn read_plan(file: Path, trial_time: TrialTime) -> Plan {
  plan.parse(io.read_text(file), trial_time) catch plan.Mistake(mistake) {
    fail error.other("{file.display()}: {mistake}")
  }
}

fn run(folder: Folder, options: RunOptions) -> u8 {
  wanted = read_plan(options.tests.path(), options.time)
  _lock = folder.occupy()
  var record = folder.resume(wanted)

  // Unlike `until_signal`, this doesn't let a second Ctrl-C end the program before the first is
  // recorded. Ctrl-Z stops the burn-in too, as it would otherwise leave the tests unwatched.
  sockets.receive_signals([:term, :int, :hup, :quit, :tstp], signals => {
    tasks.cancel_when(() => daemon.run_trials(folder, edit record), () => { _ = signals.next() })
  })

  0
}

fn status(folder: Folder) -> u8 {
  record = folder.load() else fail error.other("no burn-in has been started in that folder")
  io.write_stdout(report.render(record, is_live: false))
  diagnosis.verdict(record).exit_code
}

fn main() -> u8 {
  burnin = cli.read<Burnin>("burnin") catch e { return cli.report(e) }
  here = Folder.at(burnin.folder.path())
  match burnin.command {
    :run(options) => run(here, options)
    :status => status(here)
  } catch e {
    io.report(error_exit_code, "burnin: {e}")
  }
}
