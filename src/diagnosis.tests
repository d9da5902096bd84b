import ./plan as plans
import ./record { Outcome, Rounds }

const full_run = Outcome.completed(1m)

// Runs a whole burn-in. `laptop` is given the trial and the number of the attempt, from 0.
fn burn_in(list: Str, laptop: fn(Trial, Int) -> Outcome) -> Record {
  carry_on(new_record(list), 1, laptop)
}

fn new_record(list: Str) -> Record { Record.new(plans.parse(list, 1m)) }

// Runs a burn-in from where it is to its verdict, with this many rounds in all.
fn carry_on(take record: Record, rounds: Rounds, laptop: fn(Trial, Int) -> Outcome) -> Record {
  record.raise_rounds(rounds)
  while next_trial(record) is some(trial) {
    expect verdict(record) == :unfinished and record.attempts.size < 1000
    record.begin(trial, Moment.epoch())
    record.finish(laptop(trial, record.attempts.size))
  }

  record
}

const three_tests = "a: x\nb: y\nc: z"

fn history(record: Record) -> Text {
  record.attempts
    .map(attempt => "{attempt.trial.title()}{if attempt.is_failure() { "!" } else { "" }}")
    .join(", ")
}

fn freeze_if(freezes: Bool) -> Outcome {
  if freezes { :interrupted } else { full_run }
}

test "a sound laptop runs each trial once, and passes" {
  record = burn_in(three_tests, (_, _) => full_run)
  expect history(record) == "all together, a alone, b alone, c alone, a + b, a + c, b + c"
  expect verdict(record) == :passed
}

test "a pair that freezes is blamed, and neither of its tests is" {
  record = burn_in(three_tests, (trial, _) => freeze_if(Trial.pair("a", "c").is_within(trial)))
  expect history(record)
    == "all together!, a alone, b alone, c alone, a + b, "
      + "a + c!, a alone, c alone, a + c!, a alone, c alone, b + c"
  expect blamed(record) == [:pair("a", "c")]
  expect verdict(record) == :failed and unexplained(record).is_empty()
}

test "a test that freezes alone is blamed, and isn't run with the others again" {
  record = burn_in(three_tests, (trial, _) => freeze_if(trial.includes("b")))
  expect history(record) == "all together!, a alone, b alone!, b alone!, c alone, a + c"
  expect blamed(record) == [:alone("b")] and standing(record, :pair("a", "b")) == :skipped
}

test "a freeze that takes all three tests is blamed on them together" {
  record = burn_in(three_tests, (trial, _) => freeze_if(trial is :all_together))
  expect blamed(record) == [:all_together] and verdict(record) == :failed
}

test "a test that only fails in company isn't blamed alone" {
  record = burn_in("a: x\nb: y", (trial, _) => {
    if trial is :alone(_) { full_run } else { :test_failed("a", :exited(1)) }
  })

  expect blamed(record) == [:pair("a", "b")]
}

test "an interruption that never comes back is unexplained, and the laptop doesn't pass" {
  record = burn_in(three_tests, (_, number) => freeze_if(number == 6))
  expect history(record).ends_with("b + c!, b alone, c alone, b + c, b + c")
  expect unexplained(record).map(attempt => attempt.trial) == [:pair("b", "c")]
  expect verdict(record) == :inconclusive and standing(record, :pair("b", "c")) == :unsteady
}

test "a second failure makes it FAILED, even with a clean run between or of another kind" {
  second = each(Outcome.interrupted, Outcome.test_failed("a", :exited(1)))
  record = burn_in("a: x", (_, number) => [Outcome.interrupted, full_run, copy second][number])
  expect history(record) == "a alone!, a alone, a alone!"
  expect verdict(record) == :failed and blamed(record) == [:alone("a")]
}

test "a test that reports errors doesn't explain a freeze" {
  record = burn_in(three_tests, (trial, number) => {
    if number > 0 and trial.includes("a") {
      :test_failed("a", :exited(1))
    } else {
      freeze_if(number == 0)
    }
  })

  expect blamed(record) == [:alone("a")]
  expect unexplained(record).map(attempt => attempt.outcome) == [:interrupted]
}

test "a trial that was stopped, or ran short, is run again" {
  cut_short = each(Outcome.stopped, Outcome.not_run("a", :no_program), Outcome.completed(59s))
  record = burn_in("a: x", (_, number) => if number < 3 { cut_short } else { full_run })
  expect record.attempts.size == 4 and verdict(record) == :passed
}

// This knows nothing of the schedule. A laptop has some weak spots among the 11 trials of four
// tests, and freezes whenever all of a weak spot's tests are running.
test "exactly the smallest weak spots are blamed, on every laptop with four tests" {
  list = "a: w\nb: x\nc: y\nd: z"
  every_trial = trials.required(plans.parse(list, 1m))
  for bits in 0..1 << 11 {
    weak =
      every_trial.filter(trial => (bits >> (every_trial.find(trial) else panic("listed"))) % 2 == 1)
    record = burn_in(list, (trial, _) => freeze_if(weak.any(spot => spot.is_within(trial))))
    expect blamed(record)
      == weak.filter(spot => not weak.any(other => other != spot and other.is_within(spot)))
    expect verdict(record) == if weak.is_empty() { :passed } else { :failed }
    expect unexplained(record).is_empty()
  }
}

table Luck | outcome: Outcome {
  fine     | :completed(1m)
  freeze   | :interrupted
  error    | :test_failed("a", :killed(11))
  stop     | :stopped
}

test "however erratic the laptop, the burn-in ends, and only a clean one passes" (luck: [Luck]) {
  record = burn_in(three_tests, (_, number) => luck.get(number)?.outcome else full_run)
  has_failed = luck.first_items(record.attempts.size).any(each => each is :freeze | :error)
  expect (verdict(record) == :passed) == not has_failed
  expect (verdict(record) == :inconclusive) == (has_failed and blamed(record).is_empty())
  if verdict(record) == :inconclusive { expect not unexplained(record).is_empty() }
}

// Carries on with a laptop that freezes in these attempts, which are numbered from 1.
fn with_freezes(record: Record, rounds: Rounds, freezes: [Int]) -> Record {
  carry_on(record, rounds, (_, index) => freeze_if(freezes.has(index + 1)))
}

const two_tests = "a: x\nb: y"

test "every trial has its first round before any has its second" {
  record = with_freezes(new_record(two_tests), 2, [])
  expect history(record) == "a + b, a alone, b alone, a alone, b alone, a + b"
  expect verdict(record) == :passed
}

test "a freeze in the last round starts its tests' rounds again" {
  record = with_freezes(new_record(two_tests), 2, [6])
  expect history(record)
    == "a + b, a alone, b alone, a alone, b alone, a + b!"
      + ", a alone, b alone, a + b, a + b".repeat(2)
  expect verdict(record) == :inconclusive
}

test "two failures are repeatable, whatever rounds they fall in" {
  first = with_freezes(new_record(two_tests), 1, [1])
  expect verdict(first) == :inconclusive and first.attempts.size == 5

  record = with_freezes(first, 2, [8])
  expect history(record)
    == history(first) + ", a alone, b alone, a + b!, a alone, b alone, a alone, b alone"
  expect verdict(record) == :failed and blamed(record) == [:pair("a", "b")]
}

test "another round can move the blame to a smaller trial" {
  first = with_freezes(new_record(three_tests), 1, [1, 8])
  expect blamed(first) == [:all_together] and first.attempts.size == 14

  record = with_freezes(first, 2, [19, 23])
  expect record.attempts.size == 28 and history(record).ends_with("b + c")
  expect blamed(record) == [:pair("a", "c")] and standing(record, :all_together) == :skipped
  expect verdict(record) == :failed and unexplained(record).is_empty()
}

const four_tests = "a: x\nb: y\nc: z\nd: w"

fn without(record: Record, name: Str) -> Record {
  var shorter = record
  tests = record.plan.tests.filter(test => test.name != name)
  shorter.drop_tests(plans.Plan { ..record.plan, tests })
  shorter
}

test "each drop makes all together a new trial, and the others keep their runs" {
  first = with_freezes(new_record(four_tests + "\ne: v"), 2, [])
  second = with_freezes(without(first, "b"), 2, [])
  third = with_freezes(without(second, "e"), 2, [])
  expect history(third) == history(first) + ", all together".repeat(4)
  expect verdict(third) == :passed and verdict(without(third, "a")) == :passed
}

test "the burn-in doesn't open again, even if its only result had the dropped test" {
  var record = new_record(four_tests)
  record.begin(:all_together, Moment.epoch())
  record.finish(full_run)
  expect history(with_freezes(without(record, "a"), 1, []))
    == "all together, b alone, c alone, d alone, b + c, b + d, c + d, all together"
}

test "a failure of the new all together is narrowed down among the tests that are left" {
  first = with_freezes(new_record(four_tests), 1, [])
  record = with_freezes(without(first, "d"), 1, [12])
  expect history(record)
    == history(first)
      + ", all together!, a alone, b alone, c alone, a + b, a + c, b + c"
      + ", all together".repeat(2)
  expect verdict(record) == :inconclusive
}

// A plain model of the schedule, which keeps a tally for each trial as the attempts come in.
data Tally { trial: Trial, failures: Int = 0, runs: Int = 0 }

fn Tally.round_size(self) -> Int {
  if @failures == 1 { 2 } else { 1 }
}

// `ran` has the tests that each attempt ran, which is all that the model knows of any drop.
fn model_to_do(record: Record, ran: [List<plans.Test>]) -> List<Tally> {
  var tallies = trials.required(record.plan).map(trial => Tally { trial })
  for edit tally in tallies {
    tests = tally.trial.tests(record.plan)
    for index, attempt in record.attempts {
      if tests == ran[index] and attempt.outcome is :completed(_) { tally.runs += 1 }
      if not attempt.is_failure() { continue }
      if tests == ran[index] { tally.failures += 1 }
      if tests.all(test => ran[index].has(test)) { tally.runs = 0 }
    }
  }

  tallies.filter(tally => {
    tally.runs < record.rounds * tally.round_size()
      and not tallies.any(part => part.failures >= 2 and part.trial.is_within(tally.trial))
  })
}

fn model_next_trial(record: Record, ran: [List<plans.Test>]) -> Trial? {
  if record.attempts.all(attempt => attempt.outcome is :stopped) { return :all_together }
  to_do = model_to_do(record, ran)
  for round in 1..=record.rounds {
    for tally in to_do {
      if tally.runs < round * tally.round_size() { return tally.trial }
    }
  }

  none
}

type Position = Int where 0 <= it < 5
type Streak = Int where 1 <= it <= 12
type Event = attempt(Luck) | clean_runs(Streak) | one_more_round | drop(Position)
type Events = List<Event> where it.size < 20

test "the schedule matches a plain model, whenever rounds are raised or tests dropped" (
  events: Events,
) {
  var record = new_record(each(three_tests, four_tests + "\ne: v")), ran = List<List<plans.Test>>()
  for event in events {
    var outcomes = List<Outcome>()
    match event {
      :attempt(luck) => outcomes.push(luck.outcome)
      :clean_runs(count) => outcomes.grow_by(count, full_run)
      :one_more_round => record.raise_rounds(record.rounds + 1)
      :drop(position) => {
        name = record.plan.tests[position % record.plan.tests.size].name
        can_go = record.plan.tests.size > 1 and record.first_failure_with(name) is none
        if record.has_results() and can_go { record = without(record, name) }
      }
    }

    for outcome in outcomes {
      expect next_trial(record) == model_next_trial(record, ran)
      trial = next_trial(record) else break
      ran.push(trial.tests(record.plan))
      record.begin(trial, Moment.epoch())
      record.finish(outcome)
    }

    to_do = model_to_do(record, ran)
    expect (verdict(record) == :unfinished) == not to_do.is_empty()
    expect runs_left(record) == to_do.sum(tally => record.rounds * tally.round_size() - tally.runs)
  }
}

test "clean extra rounds change neither the verdict nor the blame" (luck: [Luck], rounds: Rounds) {
  first = burn_in(three_tests, (_, number) => luck.get(number)?.outcome else full_run)
  record = with_freezes(first, rounds, [])
  expect verdict(record) == verdict(first)
  expect blamed(record) == blamed(first) and unexplained(record) == unexplained(first)
}

test "the runs left are those that it then takes, if nothing more fails" (
  luck: [Luck],
  rounds: Rounds,
) {
  var record = new_record(three_tests)
  record.raise_rounds(rounds)
  for next in luck {
    record.begin(next_trial(record) else break, Moment.epoch())
    record.finish(next.outcome)
  }

  expect with_freezes(record, rounds, []).attempts.size == record.attempts.size + runs_left(record)
}
