part of diagnosis

proof fn longer_tails_have_more_runs(
  attempts: [Attempt],
  start: Int,
  trial: Trial,
  time: Duration,
) {
  require 0 <= start <= attempts.size
  claim every at in 0..start {
    attempts[start..].count(later => is_full_run_of(trial, later, time))
      <= attempts[at + 1..].count(later => is_full_run_of(trial, later, time))
  }
}

proof fn repeated_failures_have_a_culprit(record: Record) {
  claim if has_only_required_failures(record) {
    every attempt in record.attempts {
      if times_failed(record, attempt.trial) >= 2 { has_culprit(record) }
    }
  }

  claim if has_only_required_failures(record) {
    every attempt in record.attempts {
      if times_failed(record, attempt.trial) >= 2 {
        trials.required(record.plan).has(attempt.trial)
      }
    }
  }

  // A trial that isn't at fault itself has a smaller part that failed twice, and there are three
  // sizes.
  if has_only_required_failures(record) {
    prove every attempt in record.attempts {
      if attempt.trial is :alone(_) and times_failed(record, attempt.trial) >= 2 {
        has_culprit(record)
      }
    }

    prove every attempt in record.attempts {
      if attempt.trial is :pair(_, _) and times_failed(record, attempt.trial) >= 2 {
        has_culprit(record)
      }
    }
  }
}

spec fn has_culprit(record: Record) -> Bool {
  any attempt in record.attempts { is_at_fault(record, attempt.trial) }
}
