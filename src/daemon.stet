// Works through the trials, and keeps the record on the disk ahead of what's running.
import error
import exec
import io
import system
import tasks
import ./diagnosis
import ./extensions
import ./folder { Folder }
import ./locks
import ./record { Outcome, Record }
import ./report
import ./reserve
import ./trials { Trial }
import ./workload { Workload }

// Returns when there's a verdict, or when the task is canceled, which is a request to stop.
pub fn run_trials(folder: Folder, edit record: Record) {
  // It runs the trial that the diagnosis asks for, and only once no earlier test is left.
  claim before attempt(_, so_far, trial) {
    diagnosis.next_trial(so_far) == trial
      and last workload.wait_until_idle(lock_file) returned true
      and lock_file == locks.tests_lock()
      and after attempt(_, _, _) returned _ { workload.wait_until_idle returned true }
  }

  // No save loses anything that the record or an earlier save had, and nor does the record.
  claim before Folder.save(place, saved) { folder.loses_nothing(place, saved, old record) }
  claim if succeeds {
    record.keeps(old record) and folder.saves_are_kept_in(record)
  }

  while diagnosis.next_trial(record) is some(trial) {
    invariant record.keeps(old record) and folder.saves_are_kept_in(record)

    rounds = record.rounds

    // A test wouldn't be running alone if part of an earlier one, from any folder, were still
    // there.
    is_idle = tasks.cancel_when_with(
      edit record,
      () => workload.wait_until_idle(locks.tests_lock()),
      (edit meanwhile) => extensions.serve(folder, edit meanwhile),
    )

    if tasks.is_canceled() { return }
    if not is_idle {
      fail error.other("an earlier test won't end, so restart the laptop")
    }

    // If the rounds were raised during that wait, the trial is chosen again.
    if record.rounds == rounds { attempt(folder, edit record, trial) }
  }

  Log.line(system.unquoted_line(report.headline(diagnosis.verdict(record))))
}

pub fn attempt(folder: Folder, edit record: Record, trial: Trial) {
  // No program is started until the latest save has succeeded, and says that this trial is running.
  claim never uses exec.start except [run_tests]
  claim before run_tests(_, _, _) {
    last Folder.save(_, saved) returned _
      and saved.running is some(running)
      and running.trial == trial
  }

  // All of the trial's tests are started, and no others.
  claim before Workload.start(_, test) {
    (old record).plan.tests.has(test) and trial.includes(test.name)
  }

  claim if succeeds {
    every test in (old record).plan.tests {
      not trial.includes(test.name) or Workload.start(_, test) returned _
    }
  }

  // Unless the daemon ends with an error, the outcome is saved and nothing is left unfinished.
  claim if succeeds {
    last Folder.save(_, saved) returned _
      and saved.running is none
      and last Workload.run(_, _) returned ended
      and saved.attempts.last()?.outcome == ended
  }

  // Even if the daemon ends with an error, no save drops the trial or gives it another outcome.
  claim before Folder.save(_, saved) {
    saved.running?.trial == trial or any run_tests returned ended { ends_with(saved, ended) }
  }

  claim run_tests.calls.size <= 1
  claim after run_tests returned ended {
    (every Folder.save(_, saved) returned _ { ends_with(saved, ended) })
      and (every Folder.save(_, saved) failed _ { ends_with(saved, ended) })
  }

  // The record gains this attempt, and loses nothing.
  claim if succeeds {
    record.keeps(old record)
      and record.has_plan_of(old record)
      and record.attempts.size == (old record).attempts.size + 1
      and record.attempts.last()?.trial == trial
      and last Folder.save(_, saved) returned _
      and saved == record
  }

  claim every Folder.save(place, saved) returned _ { place == folder and record.keeps(saved) }
  claim before Folder.save(place, saved) { folder.loses_nothing(place, saved, old record) }

  number = record.attempts.size + 1
  var load = Workload.new(trial.tests(record.plan), folder.make_logs(number), locks.tests_lock())
  reserve.set_aside(folder, record)
  log(number, trial, "starting")
  record.begin(trial, Clock.now())
  folder.save(record)

  outcome = run_tests(folder, edit record, edit load)
  record.finish(outcome)
  folder.save(record) catch io.Error { reason: :full, .. } {
    // A test that's still running would take the room as soon as it was released.
    load.stop_all()
    reserve.release(folder)
    folder.save(record)
  }

  // Only now, since a shutdown may cut the power before slow tests have exited.
  load.stop_all()
  log(number, trial, report.describe(outcome))

  // Trying again would only go wrong in the same way.
  if outcome is :not_run(_, _) { fail error.other("can't go on until that is mended") }
}

// The rounds may be raised meanwhile.
fn run_tests(folder: Folder, edit record: Record, edit load: Workload) -> Outcome {
  claim if succeeds { last Workload.run returned ended and result == ended }

  trial_time = record.plan.trial_time
  tasks.cancel_when_with(
    edit record,
    () => load.run(trial_time),
    (edit meanwhile) => extensions.serve(folder, edit meanwhile),
  )
}

spec fn ends_with(record: Record, outcome: Outcome) -> Bool {
  record.running is none and record.attempts.last()?.outcome == outcome
}

fn log(number: Int, trial: Trial, news: Str) {
  Log.line(system.unquoted_line("attempt {number}, {trial.title()}: {news}"))
}
