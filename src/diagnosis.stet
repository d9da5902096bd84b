// Works out from the record alone what to try next, and what to blame. So a restart at any point
// carries on where the last daemon left off.
import ./record { Attempt, Record }
import ./trials { Trial }

// A trial that has failed this many times is a repeatable failure, and isn't tried again.
const failures_to_be_sure = 2

// A trial that has failed once is given up on, as not repeatable, after this many clean runs.
const clean_runs_after_failure = 2

pub type Standing =
  | waiting    // It needs another attempt.
  | completed  // It never failed, and has run its full time.
  | unsteady   // It failed once, and wouldn't fail again.
  | blamed     // It failed repeatably, and no smaller part of it did.
  | skipped    // A smaller part of it is blamed, so running it would show nothing new.

pub table Verdict | exit_code: u8 {
  passed          | 0
  failed          | 1
  inconclusive    | 3
  unfinished      | 4
}

pub fn standing(record: Record, trial: Trial) -> Standing {
  // A trial is only given up on if it, or a part of it, has failed twice.
  claim if result is :blamed | :skipped {
    any cause in record.attempts {
      cause.trial.is_within(trial)
        and record.attempts.count(attempt => attempt.trial == cause.trial and attempt.is_failure())
          >= 2
    }
  }

  failures = failure_count(record, trial)
  if has_repeatable_part(record, trial) { return :skipped }
  if failures >= failures_to_be_sure { return :blamed }

  clean_runs = fresh_clean_runs(record, trial)
  if failures == 0 {
    if clean_runs > 0 { :completed } else { :waiting }
  } else {
    if clean_runs >= clean_runs_after_failure { :unsteady } else { :waiting }
  }
}

fn failure_count(record: Record, trial: Trial) -> Size {
  record.attempts.count(attempt => attempt.trial == trial and attempt.is_failure())
}

fn has_repeatable_part(record: Record, trial: Trial) -> Bool {
  record.attempts.any(attempt => {
    attempt.is_failure()
      and attempt.trial != trial
      and attempt.trial.is_within(trial)
      and failure_count(record, attempt.trial) >= failures_to_be_sure
  })
}

// Counts the full runs of a trial since its tests last took part in a failure together. Earlier
// runs don't count, which is what makes a failure's tests run again alone and in pairs.
fn fresh_clean_runs(record: Record, trial: Trial) -> Size {
  last_doubt = record.attempts.find_last_where(
    attempt => attempt.is_failure() and trial.is_within(attempt.trial)
  )
  fresh = if last_doubt is some(at) { record.attempts[at + 1..] } else { record.attempts[..] }
  fresh.count(attempt => attempt.trial == trial and ran_in_full(record, attempt))
}

fn ran_in_full(record: Record, attempt: Attempt) -> Bool {
  attempt.outcome is :completed(ran_for) and ran_for >= record.plan.trial_time
}

// The burn-in opens with every test at once, which is the quickest way to provoke a freeze. After
// that, smaller trials go first, so a failure is narrowed down before it's repeated.
pub fn next_trial(record: Record) -> Trial? {
  claim (result is none)
    == every trial in trials.required(record.plan) { standing(record, trial) is not :waiting }

  required = trials.required(record.plan)
  if record.has_results() {
    required.first_where(trial => standing(record, trial) is :waiting)
  } else {
    required.last_where(trial => standing(record, trial) is :waiting)
  }
}

pub fn blamed(record: Record) -> List<Trial> {
  // Whatever is blamed has failed twice with just those tests running. So a test is blamed alone
  // only if it failed while running alone.
  claim every trial in result {
    record.attempts.count(attempt => attempt.trial == trial and attempt.is_failure()) >= 2
  }

  trials.required(record.plan).filter(trial => standing(record, trial) is :blamed)
}

// Returns the failures that no blamed trial accounts for. A test that only exits with an error
// doesn't explain a freeze that happened while it was running, and nor is the reverse true.
pub fn unexplained(record: Record) -> List<Attempt> {
  // No failure is swept away. If it isn't listed here, some of its tests are blamed.
  claim every attempt in record.attempts {
    if attempt.is_failure() {
      result.has(attempt) or any culprit in blamed(record) { culprit.is_within(attempt.trial) }
    }
  }

  claim every attempt in result { attempt.is_failure() }

  culprits = blamed(record)
  causes = record.attempts.filter(attempt => attempt.is_failure() and culprits.has(attempt.trial))
  record.attempts.filter(attempt => {
    attempt.is_failure() and not causes.any(cause => accounts_for(cause, attempt))
  })
}

fn accounts_for(cause: Attempt, failure: Attempt) -> Bool {
  cause.trial.is_within(failure.trial) and cause.evidence() == failure.evidence()
}

pub fn verdict(record: Record) -> Verdict {
  // A laptop passes exactly when it has completed every required trial, and nothing went wrong.
  claim (result is :passed)
    == (is_unblemished(record)
      and every trial in trials.required(record.plan) { has_completed(record, trial) })

  // The burn-in doesn't end until each failure's tests have been tried again, alone and in pairs,
  // apart from the trials that have a repeatable failure in them.
  claim if result is not :unfinished {
    every trial in trials.required(record.plan) {
      standing(record, trial) is :blamed | :skipped or is_followed_up(record, trial)
    }
  }

  if record.running is not none or next_trial(record) is not none { return :unfinished }
  if not record.attempts.any(attempt => attempt.is_failure()) { return :passed }
  if blamed(record).is_empty() { :inconclusive } else { :failed }
}

spec fn is_unblemished(record: Record) -> Bool {
  record.running is none and every attempt in record.attempts { not attempt.is_failure() }
}

spec fn has_completed(record: Record, trial: Trial) -> Bool {
  any attempt in record.attempts { is_full_run_of(trial, attempt, record.plan.trial_time) }
}

spec fn is_full_run_of(trial: Trial, attempt: Attempt, full_time: Duration) -> Bool {
  attempt.trial == trial and attempt.outcome is :completed(ran_for) and ran_for >= full_time
}

// Whether the trial ran in full after each failure that its tests took part in together.
spec fn is_followed_up(record: Record, trial: Trial) -> Bool {
  every at, failure in record.attempts {
    if failure.is_failure() and trial.is_within(failure.trial) {
      any later in at + 1..record.attempts.size {
        is_full_run_of(trial, record.attempts[later], record.plan.trial_time)
      }
    }
  }
}
