// Works out from the record alone what to try next, and what to blame. So a restart at any point
// carries on where the last daemon left off.
part proofs/diagnosis

import ./record { Attempt, Record }
import ./trials { Trial }

// A trial that has failed this many times is a repeatable failure, and isn't tried again.
const failures_to_be_sure = 2

// A trial that has failed once needs this many clean runs for each round.
const clean_runs_after_failure = 2

pub type Standing =
  | waiting    // It needs another attempt.
  | completed  // It never failed, and has run its full time in every round.
  | unsteady   // It failed once, and wouldn't fail again.
  | blamed     // It failed repeatably, and no smaller part of it did.
  | skipped    // A smaller part of it is blamed, so running it would show nothing new.

pub table Verdict | exit_code: u8 {
  passed          | 0
  failed          | 1
  inconclusive    | 3
  unfinished      | 4
}

claim every verdict: Verdict { (verdict.exit_code == 0) == (verdict is :passed) }

pub fn standing(record: Record, trial: Trial) -> Standing {
  // A trial is given up on exactly if it, or a smaller part of it, has failed twice.
  claim (result is :skipped) == has_part_that_failed_twice(record, trial)
  claim (result is :blamed) == is_at_fault(record, trial)

  claim if result is :completed {
    times_failed(record, trial) == 0 and has_completed(record, trial)
  }

  // One failure is only let go after two more full runs for each round.
  claim if result is :unsteady {
    times_failed(record, trial) == 1 and every at, failure in record.attempts {
      if failure.trial == trial and failure.is_failure() {
        record.attempts[at + 1..].count(
          later => is_full_run_of(trial, later, record.plan.trial_time)
        ) >= 2 * record.rounds
      }
    }
  }

  failures = failure_count(record, trial)
  if has_repeatable_part(record, trial) { return :skipped }
  if failures >= failures_to_be_sure { return :blamed }
  if fresh_clean_runs(record, trial) < runs_needed(record, failures) { return :waiting }
  if failures == 0 { :completed } else { :unsteady }
}

fn runs_per_round(failures: Size) -> Int {
  if failures == 0 { 1 } else { clean_runs_after_failure }
}

fn runs_needed(record: Record, failures: Size) -> Int { record.rounds * runs_per_round(failures) }

// The runs of a waiting trial that count, and those that it needs in all.
pub data Progress { done: Size, needed: Int }

pub fn progress(record: Record, trial: Trial) -> Progress {
  Progress {
    done: fresh_clean_runs(record, trial),
    needed: runs_needed(record, failure_count(record, trial)),
  }
}

// Counts the runs that are needed if nothing more fails, including one that's under way.
pub fn runs_left(record: Record) -> Int {
  waiting(record).map(trial => progress(record, trial)).sum(runs => runs.needed - runs.done)
}

fn whole_rounds(record: Record, trial: Trial) -> Int {
  fresh_clean_runs(record, trial) / runs_per_round(failure_count(record, trial))
}

fn failure_count(record: Record, trial: Trial) -> Size {
  record.attempts.count(attempt => attempt.trial == trial and attempt.is_failure())
}

fn has_repeatable_part(record: Record, trial: Trial) -> Bool {
  record.attempts.any(attempt => {
    attempt.is_failure()
      and attempt.trial != trial
      and attempt.trial.is_within(trial)
      and failure_count(record, attempt.trial) >= failures_to_be_sure
  })
}

// Counts the full runs of a trial since its tests last took part in a failure together. Earlier
// runs don't count, which is what makes a failure's tests run again alone and in pairs.
fn fresh_clean_runs(record: Record, trial: Trial) -> Size {
  claim every at, failure in record.attempts {
    if failure.is_failure() and trial.is_within(failure.trial) {
      result <= record.attempts[at + 1..].count(
        later => is_full_run_of(trial, later, record.plan.trial_time)
      )
    }
  }

  last_doubt = record.attempts.find_last_where(
    attempt => attempt.is_failure() and trial.is_within(attempt.trial)
  )
  after_doubt = if last_doubt is some(at) { at + 1 } else { 0 }
  fresh = record.attempts[max(after_doubt, record.start_of(trial))..]
  proof longer_tails_have_more_runs(
    record.attempts,
    record.attempts.size - fresh.size,
    trial,
    record.plan.trial_time,
  )
  fresh.count(attempt => attempt.trial == trial and ran_in_full(record, attempt))
}

fn ran_in_full(record: Record, attempt: Attempt) -> Bool {
  attempt.outcome is :completed(ran_for) and ran_for >= record.plan.trial_time
}

// The burn-in opens with every test at once, which is the quickest way to provoke a freeze. After
// that, the trials that are furthest behind go first, and the smallest of those, so a failure is
// narrowed down before it's repeated. It doesn't open again after a drop.
pub fn next_trial(record: Record) -> Trial? {
  claim (result is none)
    == every trial in trials.required(record.plan) { standing(record, trial) is not :waiting }
  claim if result is some(trial) {
    trials.required(record.plan).has(trial) and standing(record, trial) is :waiting
  }

  // No trial gets ahead of another that's still to do.
  claim if result is some(trial) and record.has_results() {
    every other in waiting(record) { whole_rounds(record, trial) <= whole_rounds(record, other) }
  }

  to_do = waiting(record)
  if record.has_results() {
    to_do.min_by(trial => whole_rounds(record, trial))
  } else {
    to_do.last()
  }
}

fn has_trial_to_do(record: Record) -> Bool {
  trials.required(record.plan).any(trial => standing(record, trial) is :waiting)
}

fn waiting(record: Record) -> List<Trial> {
  trials.required(record.plan).filter(trial => standing(record, trial) is :waiting)
}

pub fn blamed(record: Record) -> List<Trial> {
  // Whatever is blamed has failed twice with just those tests running. So a test is blamed alone
  // only if it failed while running alone.
  claim every trial in result {
    record.attempts.count(attempt => attempt.trial == trial and attempt.is_failure()) >= 2
  }

  // A trial that has failed twice is blamed, unless a smaller part of it has too.
  claim every trial in trials.required(record.plan) {
    result.has(trial) == is_at_fault(record, trial)
  }

  trials.required(record.plan).filter(trial => standing(record, trial) is :blamed)
}

// Returns the failures that no blamed trial accounts for. A test that only exits with an error
// doesn't explain a freeze that happened while it was running, and nor is the reverse true.
pub fn unexplained(record: Record) -> List<Attempt> {
  // No failure is swept away. If it isn't listed here, some of its tests are blamed.
  claim every attempt in record.attempts {
    if attempt.is_failure() {
      result.has(attempt) or any culprit in blamed(record) { culprit.is_within(attempt.trial) }
    }
  }

  claim every attempt in result { attempt.is_failure() }

  // A failure is explained exactly if a blamed part of its trial has failed in the same way.
  claim every attempt in record.attempts {
    if attempt.is_failure() {
      result.has(attempt) == not any cause in record.attempts {
        cause.is_failure()
          and blamed(record).has(cause.trial)
          and cause.trial.is_within(attempt.trial)
          and (cause.outcome is :test_failed(_, _)) == (attempt.outcome is :test_failed(_, _))
      }
    }
  }

  culprits = blamed(record)
  causes = record.attempts.filter(attempt => attempt.is_failure() and culprits.has(attempt.trial))
  record.attempts.filter(attempt => {
    attempt.is_failure() and not causes.any(cause => accounts_for(cause, attempt))
  })
}

fn accounts_for(cause: Attempt, failure: Attempt) -> Bool {
  cause.trial.is_within(failure.trial) and cause.evidence() == failure.evidence()
}

pub fn verdict(record: Record) -> Verdict {
  // A laptop passes exactly when it has completed every round of every required trial, and nothing
  // went wrong.
  claim (result is :passed)
    == (is_unblemished(record)
      and every trial in trials.required(record.plan) { has_completed(record, trial) })

  // The burn-in doesn't end until each failure's tests have been tried again, alone and in pairs,
  // apart from the trials that have a repeatable failure in them.
  claim if result is not :unfinished {
    every trial in trials.required(record.plan) {
      standing(record, trial) is :blamed | :skipped or is_followed_up(record, trial)
    }
  }

  // There's a verdict as soon as nothing is running or waiting.
  claim (result is :unfinished)
    == (record.running is not none
      or any trial in trials.required(record.plan) { standing(record, trial) is :waiting })

  // FAILED takes a trial that has failed twice. INCONCLUSIVE takes a failure, and no such trial.
  claim if result is :failed {
    any trial in trials.required(record.plan) { times_failed(record, trial) >= 2 }
  }

  claim if result is :inconclusive {
    any attempt in record.attempts { attempt.is_failure() }
  }

  claim if result is :inconclusive and has_only_required_failures(record) {
    every attempt in record.attempts { times_failed(record, attempt.trial) < 2 }
  }

  if record.running is not none or has_trial_to_do(record) { return :unfinished }
  if not record.attempts.any(attempt => attempt.is_failure()) { return :passed }
  proof repeated_failures_have_a_culprit(record)
  if blamed(record).is_empty() { :inconclusive } else { :failed }
}

// No number of rounds, of later attempts or of dropped tests makes up for a failure.
pub proof fn a_failure_never_becomes_a_pass(earlier: Record, later: Record) {
  require later.keeps(earlier), any attempt in earlier.attempts { attempt.is_failure() }
  claim verdict(later) is not :passed
}

// A drop takes no run from a test alone or in a pair, and leaves all together with none.
pub proof fn only_all_together_starts_again(earlier: Record, later: Record, trial: Trial) {
  require later.is_just_after_drop(earlier)
  claim if trial is :all_together {
    progress(later, trial).done == 0
  } else {
    progress(later, trial) == progress(earlier, trial)
      and standing(later, trial) == standing(earlier, trial)
  }
}

spec fn times_failed(record: Record, trial: Trial) -> Int {
  record.attempts.count(attempt => attempt.trial == trial and attempt.is_failure())
}

spec fn has_part_that_failed_twice(record: Record, trial: Trial) -> Bool {
  any cause in record.attempts {
    cause.trial != trial and cause.trial.is_within(trial) and times_failed(record, cause.trial) >= 2
  }
}

spec fn is_at_fault(record: Record, trial: Trial) -> Bool {
  times_failed(record, trial) >= 2 and not has_part_that_failed_twice(record, trial)
}

// The daemon attempts no other trials, and drops none that has failed. So only a record that was
// edited by hand can have failures in them.
spec fn has_only_required_failures(record: Record) -> Bool {
  every attempt in record.attempts {
    if attempt.is_failure() { trials.required(record.plan).has(attempt.trial) }
  }
}

spec fn is_unblemished(record: Record) -> Bool {
  record.running is none and every attempt in record.attempts { not attempt.is_failure() }
}

spec fn has_completed(record: Record, trial: Trial) -> Bool {
  // All together only counts with the tests that the plan has now.
  start = if trial is :all_together and record.last_drop is some(at) { at } else { 0 }
  record.attempts[start..].count(attempt => is_full_run_of(trial, attempt, record.plan.trial_time))
    >= record.rounds
}

spec fn is_full_run_of(trial: Trial, attempt: Attempt, full_time: Duration) -> Bool {
  attempt.trial == trial and attempt.outcome is :completed(ran_for) and ran_for >= full_time
}

// Whether the trial ran in full after each failure that its tests took part in together.
spec fn is_followed_up(record: Record, trial: Trial) -> Bool {
  every at, failure in record.attempts {
    if failure.is_failure() and trial.is_within(failure.trial) {
      any later in at + 1..record.attempts.size {
        is_full_run_of(trial, record.attempts[later], record.plan.trial_time)
      }
    }
  }
}
