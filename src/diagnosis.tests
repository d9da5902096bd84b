import ./plan as plans
import ./record { Outcome }

const full_run = Outcome.completed(1m)

// Runs a whole burn-in. `laptop` is given the trial and the number of the attempt, from 0.
fn burn_in(list: Str, laptop: fn(Trial, Int) -> Outcome) -> Record {
  var record = Record.new(plans.parse(list, 1m))
  while next_trial(record) is some(trial) {
    expect verdict(record) == :unfinished and record.attempts.size < 1000
    record.begin(trial, Moment.epoch())
    record.finish(laptop(trial, record.attempts.size))
  }

  record
}

const three_tests = "a: x\nb: y\nc: z"

fn history(record: Record) -> Text {
  record.attempts
    .map(attempt => "{attempt.trial.title()}{if attempt.is_failure() { "!" } else { "" }}")
    .join(", ")
}

fn freeze_if(freezes: Bool) -> Outcome {
  if freezes { :interrupted } else { full_run }
}

test "a sound laptop runs each trial once, and passes" {
  record = burn_in(three_tests, (_, _) => full_run)
  expect history(record) == "all together, a alone, b alone, c alone, a + b, a + c, b + c"
  expect verdict(record) == :passed
}

test "a pair that freezes is blamed, and neither of its tests is" {
  record = burn_in(three_tests, (trial, _) => freeze_if(Trial.pair("a", "c").is_within(trial)))
  expect history(record)
    == "all together!, a alone, b alone, c alone, a + b, "
      + "a + c!, a alone, c alone, a + c!, a alone, c alone, b + c"
  expect blamed(record) == [:pair("a", "c")]
  expect verdict(record) == :failed and unexplained(record).is_empty()
}

test "a test that freezes alone is blamed, and isn't run with the others again" {
  record = burn_in(three_tests, (trial, _) => freeze_if(trial.includes("b")))
  expect history(record) == "all together!, a alone, b alone!, b alone!, c alone, a + c"
  expect blamed(record) == [:alone("b")] and standing(record, :pair("a", "b")) == :skipped
}

test "a freeze that takes all three tests is blamed on them together" {
  record = burn_in(three_tests, (trial, _) => freeze_if(trial is :all_together))
  expect blamed(record) == [:all_together] and verdict(record) == :failed
}

test "a test that only fails in company isn't blamed alone" {
  record = burn_in("a: x\nb: y", (trial, _) => {
    if trial is :alone(_) { full_run } else { :test_failed("a", :exited(1)) }
  })

  expect blamed(record) == [:pair("a", "b")]
}

test "an interruption that never comes back is unexplained, and the laptop doesn't pass" {
  record = burn_in(three_tests, (_, number) => freeze_if(number == 6))
  expect history(record).ends_with("b + c!, b alone, c alone, b + c, b + c")
  expect unexplained(record).map(attempt => attempt.trial) == [:pair("b", "c")]
  expect verdict(record) == :inconclusive and standing(record, :pair("b", "c")) == :unsteady
}

test "a second failure makes it FAILED, even with a clean run between or of another kind" {
  second = each(Outcome.interrupted, Outcome.test_failed("a", :exited(1)))
  record = burn_in("a: x", (_, number) => [Outcome.interrupted, full_run, copy second][number])
  expect history(record) == "a alone!, a alone, a alone!"
  expect verdict(record) == :failed and blamed(record) == [:alone("a")]
}

test "a test that reports errors doesn't explain a freeze" {
  record = burn_in(three_tests, (trial, number) => {
    if number > 0 and trial.includes("a") {
      :test_failed("a", :exited(1))
    } else {
      freeze_if(number == 0)
    }
  })

  expect blamed(record) == [:alone("a")]
  expect unexplained(record).map(attempt => attempt.outcome) == [:interrupted]
}

test "a trial that was stopped, or ran short, is run again" {
  cut_short = each(Outcome.stopped, Outcome.not_run("a", :no_program), Outcome.completed(59s))
  record = burn_in("a: x", (_, number) => if number < 3 { cut_short } else { full_run })
  expect record.attempts.size == 4 and verdict(record) == :passed
}

// This knows nothing of the schedule. A laptop has some weak spots among the 11 trials of four
// tests, and freezes whenever all of a weak spot's tests are running.
test "exactly the smallest weak spots are blamed, on every laptop with four tests" {
  list = "a: w\nb: x\nc: y\nd: z"
  every_trial = trials.required(plans.parse(list, 1m))
  for bits in 0..1 << 11 {
    weak =
      every_trial.filter(trial => (bits >> (every_trial.find(trial) else panic("listed"))) % 2 == 1)
    record = burn_in(list, (trial, _) => freeze_if(weak.any(spot => spot.is_within(trial))))
    expect blamed(record)
      == weak.filter(spot => not weak.any(other => other != spot and other.is_within(spot)))
    expect verdict(record) == if weak.is_empty() { :passed } else { :failed }
    expect unexplained(record).is_empty()
  }
}

table Luck | outcome: Outcome {
  fine     | :completed(1m)
  freeze   | :interrupted
  error    | :test_failed("a", :killed(11))
  stop     | :stopped
}

test "however erratic the laptop, the burn-in ends, and only a clean one passes" (luck: [Luck]) {
  record = burn_in(three_tests, (_, number) => luck.get(number)?.outcome else full_run)
  has_failed = luck.first_items(record.attempts.size).any(each => each is :freeze | :error)
  expect (verdict(record) == :passed) == not has_failed
  expect (verdict(record) == :inconclusive) == (has_failed and blamed(record).is_empty())
  if verdict(record) == :inconclusive { expect not unexplained(record).is_empty() }
}
