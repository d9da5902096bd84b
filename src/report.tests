import ./plan as plans
import ./record { Rounds }

const full_run = Outcome.completed(10m)

// Makes a record of three tests. The attempts have these outcomes, and start an hour apart.
fn after(outcomes: [Outcome], rounds: Rounds = 1) -> Record {
  var record = Record.new(plans.parse("cpu: x\ndisk: y\ngpu: z", 10m), rounds: rounds)
  for index, outcome in outcomes {
    trial = diagnosis.next_trial(record) else break
    record.begin(trial, Moment.epoch() + 1h * index + 250ms)
    record.finish(outcome)
  }

  record
}

test "a report sorts the failures by what explains them" {
  error = Outcome.test_failed("gpu", :exited(3))
  record =
    after([:interrupted, :interrupted, :interrupted, full_run, error, full_run, full_run, full_run])
  expect render(record, is_live: true) == """
    FAILED: there is a repeatable failure.
    Laptop: unknown unknown, serial unknown

    Repeatable failures:
      cpu alone  attempt 2  1970-01-01T01:00:00Z  possible freeze
      cpu alone  attempt 3  1970-01-01T02:00:00Z  possible freeze

    Failures that those account for:
      all together  attempt 1  1970-01-01T00:00:00Z  possible freeze

    Unexplained:
      gpu alone  attempt 5  1970-01-01T04:00:00Z  gpu exited with code 3

    Trials, 10m0s each:
      cpu alone     fails repeatably
      disk alone    passed
      gpu alone     failed once, and not again
      cpu + disk    skipped, since part of it fails
      cpu + gpu     skipped, since part of it fails
      disk + gpu    passed
      all together  skipped, since part of it fails

    """
}

test "an open attempt is only called running while a daemon is there" {
  var record = after([])
  record.begin(:all_together, Moment.epoch())
  expect render(record, is_live: true).lines()[1]
    == "Running now: all together, started 1970-01-01T00:00:00Z."
  expect render(record, is_live: false).lines()[1].ends_with("a possible freeze.")
}

test "a report says why the daemon isn't running" {
  expect render(after([:stopped]), is_live: false).contains("Start it again to carry on.")
  expect render(after([:not_run("gpu", :needs_terminal)]), is_live: false)
    .contains("because gpu needs a terminal.")
}

test "each failure is listed once, and nothing else is" (outcomes: [Outcome]) {
  record = after(outcomes)
  text = render(record, is_live: true)
  for index, attempt in record.attempts {
    expect text.count("  attempt {index + 1}  ") == if attempt.is_failure() { 1 } else { 0 }
  }
}

test "a long record's report still lists every failure" {
  kinds = [Outcome.interrupted, :stuck, :stalled(1m), :test_failed("cpu", :killed(9)), :slept]
  var record = after([])
  for index in 0..300 {
    trial = [trials.Trial.alone("cpu"), :pair("cpu", "gpu"), :all_together][index % 3]
    record.begin(trial, Moment.epoch())

    // Only interruptions are blamed on cpu, so the errors in its company are unexplained.
    record.finish(if index % 3 == 0 { :interrupted } else { kinds[index % 5] })
  }

  expect diagnosis.unexplained(record).size == 40
  text = render(record, is_live: each(false, true))
  for index, attempt in record.attempts {
    expect text.count("  attempt {index + 1}  ") == if attempt.outcome is :slept { 0 } else { 1 }
  }
}

test "with more than one round, a report shows how far each trial has got" {
  record = after([Outcome.interrupted] + List.filled(9, full_run), rounds: 2)
  expect render(record, is_live: false) == """
    UNFINISHED: there are trials still to run.
    The daemon isn't running. Start it again to carry on.
    Laptop: unknown unknown, serial unknown
    Runs left: 7, taking 1h10m0s if nothing more fails.

    Unexplained:
      all together  attempt 1  1970-01-01T00:00:00Z  possible freeze

    Trials, 10m0s each, 2 rounds:
      cpu alone     passed
      disk alone    to do, 1 of 2 runs done
      gpu alone     to do, 1 of 2 runs done
      cpu + disk    to do, 1 of 2 runs done
      cpu + gpu     to do, 1 of 2 runs done
      disk + gpu    to do, 1 of 2 runs done
      all together  to do, 2 of 4 runs done

    """
}

test "the runs left include the one under way, and are left out once it's cut off" {
  var record = after([full_run])
  record.begin(:alone("cpu"), Moment.epoch())
  live = render(record, is_live: true)
  expect live.lines()[3] == "Runs left: 6, taking 1h0m0s if nothing more fails."
  expect live.contains("Trials, 10m0s each:\n  cpu alone     to do\n")
  expect not render(record, is_live: false).contains("Runs left")
}

test "a report doesn't mention a test that was dropped because it couldn't be run" {
  var record = after([full_run, full_run, full_run, :not_run("gpu", :no_program)])
  record.drop_tests(plans.parse("cpu: x\ndisk: y", 10m))
  text = render(record, is_live: false)
  expect text.contains("Start it again to carry on.") and not text.contains("gpu")
}
