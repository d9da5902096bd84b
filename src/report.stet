// Words the diagnosis for the volunteer.
import time
import unicode
import ./diagnosis { Verdict }
import ./record { Attempt, Obstacle, Outcome, Record }
import ./trials { Trial }

// `is_live` says whether a daemon is working on this record. If none is, then an attempt that the
// record calls running was cut off.
pub fn render(record: Record, is_live: Bool) -> Text {
  // Each failure has a row in one of the sections.
  claim every index, attempt in record.attempts {
    not attempt.is_failure() or is_listed(index, attempt)
  }

  blamed = diagnosis.blamed(record)
  unexplained = diagnosis.unexplained(record)
  verdict = diagnosis.verdict(record)
  [
    headline(verdict)
      + "\n"
      + activity(record, verdict, is_live)
      + "Laptop: {record.laptop.title()}\n"
      + work_left(record, verdict, is_live),
    failures(record, "Repeatable failures", attempt => blamed.has(attempt.trial)),
    failures(record, "Failures that those account for", attempt => {
      not blamed.has(attempt.trial) and not unexplained.has(attempt)
    }),
    failures(record, "Unexplained", attempt => unexplained.has(attempt)),
    trial_table(record),
  ]
    .filter(section => not section.is_empty())
    .join("\n")
}

pub table headline(verdict: Verdict) -> Str {
  :passed       => "PASSED: every test and pairing ran its full time."
  :failed       => "FAILED: there is a repeatable failure."
  :inconclusive => "INCONCLUSIVE: something went wrong, but it didn't happen again."
  :unfinished   => "UNFINISHED: there are trials still to run."
}

fn activity(record: Record, verdict: Verdict, is_live: Bool) -> Text {
  if record.running is some(running) {
    attempt = "{running.trial.title()}, started {to_the_second(running.started)}"
    if is_live { return "Running now: {attempt}.\n" }
    return "The daemon isn't running, and was cut off during {attempt}: a possible freeze.\n"
  }

  if is_live or verdict is not :unfinished { return "" }
  if record.attempts.last()?.outcome is some(:not_run(test, why))
      and record.plan.tests.any(listed => listed.name == test) {
    "The daemon isn't running, because {test} {describe_obstacle(why)}.\n"
  } else {
    "The daemon isn't running. Start it again to carry on.\n"
  }
}

fn work_left(record: Record, verdict: Verdict, is_live: Bool) -> Text {
  // A possible freeze changes what's left, once the next daemon has recorded it.
  was_cut_off = record.running is not none and not is_live
  if verdict is not :unfinished or was_cut_off { return "" }

  runs = diagnosis.runs_left(record)
  duration = time.format_duration(record.plan.trial_time * runs)
  "Runs left: {runs}, taking {duration} if nothing more fails.\n"
}

// Lists the failed attempts that `belongs` picks.
fn failures(record: Record, heading: Str, belongs: fn(Attempt) -> Bool) -> Text {
  claim every index, attempt in record.attempts {
    not attempt.is_failure() or not belongs(attempt) or is_listed(index, attempt)
  }

  var rows = List<List<Text>>()
  for index, attempt in record.attempts {
    invariant every done in 0..index {
      if record.attempts[done].is_failure() and belongs(record.attempts[done]) {
        rows.has(failure_row(done, record.attempts[done]))
      }
    }

    if attempt.is_failure() and belongs(attempt) { rows.push(failure_row(index, attempt)) }
  }

  if rows.is_empty() { "" } else { section(heading, rows) }
}

spec fn is_listed(index: Size, attempt: Attempt) -> Bool {
  any section(_, rows) returned _ { rows.has(failure_row(index, attempt)) }
}

// An attempt's number also names its logs.
fn failure_row(index: Size, attempt: Attempt) -> List<Text> {
  [
    attempt.trial.title(),
    "attempt {index + 1}",
    to_the_second(attempt.started),
    describe(attempt.outcome),
  ]
}

fn trial_table(record: Record) -> Text {
  rows: List<List<Text>> =
    trials.required(record.plan).map(trial => { [trial.title(), describe_standing(record, trial)] })

  rounds = if record.rounds > 1 { ", {record.rounds} rounds" } else { "" }
  section("Trials, {time.format_duration(record.plan.trial_time)} each{rounds}", rows)
}

fn section(heading: Str, rows: [List<Text>]) -> Text {
  var text = "{heading}:\n"
  for line in unicode.format_table(rows, []).lines() { text.add("  {line}\n") }
  text
}

fn describe_standing(record: Record, trial: Trial) -> Text {
  match diagnosis.standing(record, trial) {
    :waiting if record.rounds > 1 => {
      runs = diagnosis.progress(record, trial)
      "to do, {runs.done} of {runs.needed} runs done"
    }
    :waiting => "to do"
    :completed => "passed"
    :unsteady => "failed once, and not again"
    :blamed => "fails repeatably"
    :skipped => "skipped, since part of it fails"
  }
}

pub fn describe(outcome: Outcome) -> Text {
  match outcome {
    :completed(_) => "ran its full time"
    :test_failed(test, :exited(code)) => "{test} exited with code {code}"
    :test_failed(test, :killed(signal)) => "{test} was killed by signal {signal}"
    :interrupted => "possible freeze"
    :stalled(gap) => "froze for {gap.seconds()}s, and came back"
    :stuck => "a test hung, and couldn't be killed"
    :slept => "the laptop went to sleep, so this doesn't count"
    :stopped => "stopped on request"
    :not_run(test, why) => "{test} {describe_obstacle(why)}"
  }
}

fn describe_obstacle(why: Obstacle) -> Text {
  match why {
    :no_program => "names a program that is missing or can't be run"
    :needs_terminal => "needs a terminal"
    :left_work_behind => "exits while its work is still in the background"
    :refused(reason) => "couldn't be started: {reason}"
  }
}

fn to_the_second(moment: Moment) -> Text {
  (whole_seconds, _) = time.format(moment).cut('.')
  "{whole_seconds}Z"
}
