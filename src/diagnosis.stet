// Works out from the record alone what to try next, and what to blame. So a restart at any point
// carries on where the last daemon left off.
import ./record { Attempt, Record }
import ./trials { Trial }

// A trial that has failed this many times is a repeatable failure, and isn't tried again.
const failures_to_be_sure = 2

// A trial that has failed once is given up on, as not repeatable, after this many clean runs.
const clean_runs_after_failure = 2

pub type Standing =
  | waiting    // It needs another attempt.
  | completed  // It never failed, and has run its full time.
  | unsteady   // It failed once, and wouldn't fail again.
  | blamed     // It failed repeatably, and no smaller part of it did.
  | skipped    // A smaller part of it is blamed, so running it would show nothing new.

pub table Verdict | exit_code: u8 {
  passed          | 0
  failed          | 1
  inconclusive    | 3
  unfinished      | 4
}

pub fn standing(record: Record, trial: Trial) -> Standing {
  failures = failure_count(record, trial)
  if has_repeatable_part(record, trial) { return :skipped }
  if failures >= failures_to_be_sure { return :blamed }

  clean_runs = fresh_clean_runs(record, trial)
  if failures == 0 {
    if clean_runs > 0 { :completed } else { :waiting }
  } else {
    if clean_runs >= clean_runs_after_failure { :unsteady } else { :waiting }
  }
}

fn failure_count(record: Record, trial: Trial) -> Size {
  record.attempts.count(attempt => attempt.trial == trial and attempt.is_failure())
}

fn has_repeatable_part(record: Record, trial: Trial) -> Bool {
  record.attempts.any(attempt => {
    attempt.is_failure()
      and attempt.trial != trial
      and attempt.trial.is_within(trial)
      and failure_count(record, attempt.trial) >= failures_to_be_sure
  })
}

// Counts the full runs of a trial since its tests last took part in a failure together. Earlier
// runs don't count, which is what makes a failure's tests run again alone and in pairs.
fn fresh_clean_runs(record: Record, trial: Trial) -> Size {
  last_doubt = record.attempts.find_last_where(
    attempt => attempt.is_failure() and trial.is_within(attempt.trial)
  )
  fresh = if last_doubt is some(at) { record.attempts[at + 1..] } else { record.attempts[..] }
  fresh.count(attempt => attempt.trial == trial and ran_in_full(record, attempt))
}

fn ran_in_full(record: Record, attempt: Attempt) -> Bool {
  attempt.outcome is :completed(ran_for) and ran_for >= record.plan.trial_time
}

// The burn-in opens with every test at once, which is the quickest way to provoke a freeze. After
// that, smaller trials go first, so a failure is narrowed down before it's repeated.
pub fn next_trial(record: Record) -> Trial? {
  claim (result is none)
    == every trial in trials.required(record.plan) { standing(record, trial) is not :waiting }

  required = trials.required(record.plan)
  if record.attempts.all(attempt => attempt.evidence() is :nothing) {
    required.last_where(trial => standing(record, trial) is :waiting)
  } else {
    required.first_where(trial => standing(record, trial) is :waiting)
  }
}

pub fn blamed(record: Record) -> List<Trial> {
  trials.required(record.plan).filter(trial => standing(record, trial) is :blamed)
}

// Returns the failures that no blamed trial accounts for. A test that only exits with an error
// doesn't explain a freeze that happened while it was running, and nor is the reverse true.
pub fn unexplained(record: Record) -> List<Attempt> {
  culprits = blamed(record)
  causes = record.attempts.filter(attempt => attempt.is_failure() and culprits.has(attempt.trial))
  record.attempts.filter(attempt => {
    attempt.is_failure() and not causes.any(cause => accounts_for(cause, attempt))
  })
}

fn accounts_for(cause: Attempt, failure: Attempt) -> Bool {
  cause.trial.is_within(failure.trial) and cause.evidence() == failure.evidence()
}

pub fn verdict(record: Record) -> Verdict {
  if record.running is not none or next_trial(record) is not none { return :unfinished }
  if not record.attempts.any(attempt => attempt.is_failure()) { return :passed }
  if blamed(record).is_empty() { :inconclusive } else { :failed }
}
