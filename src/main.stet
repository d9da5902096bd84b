// burnin run --folder FOLDER --tests FILE [--time DURATION] [--rounds N]
// burnin status --folder FOLDER
// burnin extend --folder FOLDER --rounds N
// burnin stop --folder FOLDER
import cli
import error
import exec
import io
import net
import sockets
import system
import tasks
import server/mailbox
import ./control { Reply, Shutdown, ShutdownState, Status }
import ./daemon
import ./extensions { Extensions }
import ./folder { Folder }
import ./laptop { Laptop }
import ./locks { DaemonLocks }
import ./plan { Plan, TrialTime }
import ./record { Record, Rounds }
import ./reserve
import ./restart
import ./workload

// Runs overlapping stress tests on a laptop, and narrows down which of them make it freeze.
data Burnin {
  folder: cli.File,  // where this laptop's burn-in is remembered
  command: Action,
}

type Action =
  | run(RunOptions)        // be the daemon: begin the burn-in, or carry on with it
  | status                 // print the report so far
  | extend(ExtendOptions)  // ask the running daemon for more rounds
  | stop                   // stop the daemon, without that counting as a freeze

data RunOptions {
  tests: cli.File,        // the tests, with a line such as "cpu: stress-ng --cpu 0" for each
  time: TrialTime = 10m,  // how long each trial lasts
  rounds: Rounds?,        // raise the folder's rounds to N. A new folder has one
}

data ExtendOptions {
  rounds: Rounds,  // how many rounds there should be in all
}

Burnin is cli.Cli { folder as "--folder FOLDER", command as "COMMAND" }

RunOptions is cli.Cli {
  tests as "--tests FILE", time as "--time DURATION", rounds as "--rounds N"
}

ExtendOptions is cli.Cli { rounds as "--rounds N" }

// There's no other way to start a test than the one that records it first. `can_parse` runs none.
claim never uses programs except [daemon.attempt, workload.can_parse]
claim never uses daemon.attempt except [daemon.run_trials]

// Nothing can replace or remove the record but `Folder.save`. The other two only touch the reserve.
claim never uses io.save except [Folder.save, reserve.set_aside]
claim never uses io.remove except [reserve.release]

claim never uses files except [
  files.read,
  io.save,
  io.sync_parent,
  io.remove,
  io.lock,
  io.make_folders,
  io.make_private_folders,
  exec.start,
]

// Each save keeps every attempt that an earlier one had. The functions that save each claim their
// share of this, by `Folder.loses_nothing`, since it's too much to prove all at once.
claim before Folder.save(target, now) {
  every Folder.save(place, earlier) returned _ { place == target and now.keeps(earlier) }
}

// The first save is made by `resume`, which keeps what it found, once other daemons are locked out.
claim never uses Folder.save except [
  restart.resume,
  restart.drop_tests,
  daemon.attempt,
  extensions.raise,
]

claim before restart.resume(target, _, _) {
  any locks.for_startup(place) returned _ { place == target }
}

// A list isn't recorded, and so none of it is run, until the shell has parsed each of its lines.
claim before restart.resume(_, wanted, _) {
  every test in wanted.tests { workload.can_parse(test.command) returned true }
}

// The laptop that `resume` compares with the folder's is this one.
claim before restart.resume(_, _, here) { last Laptop.identify returned seen and seen == here }

claim before restart.drop_tests(target, _, shorter) { restart.resume(target, shorter) returned _ }
claim before daemon.attempt(target, _, _) { restart.resume(target) returned _ }
claim before extensions.raise(target, _, _) { restart.resume(target) returned _ }

// Only the tests that this `run` listed are tried, so none that it dropped is.
claim before daemon.attempt(_, so_far, _) {
  any restart.resume(_, wanted, _) returned _ { so_far.plan == wanted }
}

// No test is dropped until the last thing that could refuse this `run` has gone well.
claim before restart.drop_tests(_, _, _) { net.listen_at returned _ }

// A daemon that's turned away by another burn-in hasn't touched its folder.
claim before locks.enter(_) { locks.take_turn returned _ }

// A daemon is seen to be at work before it begins any trial, and never before it has closed the one
// that a killed daemon left.
claim before daemon.attempt(target, _, _) { DaemonLocks.go_to_work(_, target) returned _ }

claim before DaemonLocks.go_to_work(_, target) {
  any restart.resume(place) returned resumed { place == target and resumed.running is none }
}

// No file is saved or removed without a fresh look that the folder is still this daemon's.
claim before io.save(_, _, _) inside Folder.save, reserve.set_aside {
  Folder.is_in_place returned true
}

claim before io.remove(_, _) inside reserve.release { Folder.is_in_place returned true }

// The verdicts have the other codes.
const error_exit_code: u8 = 2

fn read_plan(file: Path, trial_time: TrialTime) -> Plan {
  claim if succeeds {
    every test in result.tests { workload.can_parse(test.command) returned true }
  }

  text = io.read_text(file)
  wanted = plan.parse(text, trial_time) catch plan.Mistake(mistake) {
    fail error.other("{file.display()}: {mistake}")
  }

  for test in wanted.tests {
    line = plan.line_number_of(test, text)
    is_sound = workload.can_parse(test.command) catch e {
      fail error.other("{file.display()}: line {line}: couldn't check the command: {e}")
    }

    if not is_sound {
      fail error.other("{file.display()}: line {line}: the shell can't parse the command")
    }
  }

  wanted
}

fn run(take folder: Folder, options: RunOptions) -> u8 {
  wanted = read_plan(options.tests.path(), options.time)
  var held = locks.for_startup(edit folder)
  var record = restart.resume(folder, wanted, Laptop.identify())
  listener = net.listen_at(folder.socket())
  held.go_to_work(folder)

  // Only now, since a `run` that's refused drops nothing and raises nothing.
  if record.plan != wanted { restart.drop_tests(folder, edit record, wanted) }
  if options.rounds is some(rounds) {
    if rounds < record.rounds {
      Log.line("the folder has {record.rounds} rounds, so carrying on with those")
    } else {
      extensions.raise(folder, edit record, rounds)
    }
  }

  // Unlike `until_signal`, this doesn't let a second Ctrl-C end the program before the first is
  // recorded. Ctrl-Z stops the burn-in too, as it would otherwise leave the tests unwatched.
  sockets.receive_signals([:term, :int, :hup, :quit, :tstp], signals => {
    with Shutdown = ShutdownState.new(), Extensions = mailbox.new() {
      tasks.cancel_when(
        () => work_until_stopped(folder, edit record, edit held.turn, signals),
        () => control.serve(listener, folder),
      )
    }
  })

  0
}

fn work_until_stopped(
  folder: Folder,
  edit record: Record,
  edit turn: io.Lock?,
  signals: sockets.SignalQueue,
) {
  var is_folder_lost = false
  tasks.cancel_when_with(
    edit is_folder_lost,
    () => work(folder, edit record, edit turn),
    (edit is_lost) => {
      is_lost =
        tasks.race(() => folder.wait_until_lost(), control.wait_for_stop, () => signals.next()).0
    },
  )

  // Nobody could reach this daemon, and it would keep the next from running.
  if is_folder_lost { fail folder.lost_error() }
  Shutdown.confirm()
}

// Returns only when the task is canceled.
fn work(folder: Folder, edit record: Record, edit turn: io.Lock?) {
  claim before Folder.save(place, saved) { folder.loses_nothing(place, saved, old record) }

  while turn is not none {
    invariant record.keeps(old record) and folder.saves_are_kept_in(record)

    daemon.run_trials(folder, edit record)
    turn = none  // Another folder's burn-in may begin now.

    // The daemon stays, for the volunteer to ask for its verdict or for more rounds.
    turn = extensions.wait_for_more(folder, edit record)
  }
}

fn status(folder: Folder) -> u8 {
  // No verdict is given for a folder that's seen to be another laptop's.
  claim if succeeds and result != error_exit_code {
    last Folder.load returned some(record)
      and last Laptop.identify returned here
      and not record.laptop.differs_from(here)
  }

  reply = control.ask(folder, :status)
  if reply is some(other) and other is not :status(_) { fail unexpected(other) }
  (loaded, is_live) = locks.load_and_look(folder)
  record = loaded else fail error.other("no burn-in has been started in that folder")
  found = if reply is some(:status(live)) { live } else { Status.of(record, is_live) }

  // A daemon has looked too, but its user may not be able to read the serial number.
  if record.laptop.differs_from(Laptop.identify()) {
    io.write_stdout("This folder belongs to another laptop.\n{found.report}")
    return error_exit_code
  }

  io.write_stdout(found.report)
  found.verdict.exit_code
}

fn extend(folder: Folder, rounds: Rounds) -> u8 {
  // It only succeeds once the daemon has confirmed that very number.
  claim if succeeds {
    last control.ask returned some(:rounds(kept)) and kept == rounds
  }

  // As with `status`, the daemon's user may not be able to read the serial number.
  if folder.load() is some(record) and record.laptop.differs_from(Laptop.identify()) {
    fail folder.foreign_error()
  }

  reply = tell_daemon(folder, :extend(rounds))
    else fail error.other("the daemon isn't running, so use run --rounds {rounds}")
  if reply != :rounds(rounds) { fail unexpected(reply) }
  Console.print("Rounds: {rounds}.")
  0
}

fn stop(folder: Folder) -> u8 {
  reply = tell_daemon(folder, :stop) else fail error.other("the daemon isn't running")
  if reply is not :stopped { fail unexpected(reply) }
  Console.print("Stopped. It's safe to turn the laptop off.")
  0
}

// Returns none only if there's no daemon.
fn tell_daemon(folder: Folder, request: control.Request) -> Reply? {
  reply = control.ask(folder, request)
  if reply is none and locks.has_daemon(folder) {
    fail error.other("the daemon is running but can't be reached; SIGTERM still stops it")
  }

  reply
}

fn unexpected(reply: Reply) -> error.Error {
  if reply is :error(message) {
    error.other(system.unquoted_line(message))
  } else {
    error.other("the daemon answered another question")
  }
}

fn main() -> u8 {
  burnin = cli.read<Burnin>("burnin") catch e { return cli.report(e) }
  here = Folder.at(burnin.folder.path())
  match burnin.command {
    :run(options) => run(here, options)
    :status => status(here)
    :extend(options) => extend(here, options.rounds)
    :stop => stop(here)
  } catch e {
    io.report(error_exit_code, "burnin: {e}")
  }
}
