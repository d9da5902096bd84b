// What the daemon remembers: the laptop, the plan and its rounds, how each attempt at a trial
// ended, and what's running now.
import json { Json }
import time
import ./laptop { Laptop }
import ./plan { Name, Plan }
import ./trials { Trial }

pub type Outcome =
  | completed(ran_for: time.Seconds)
  | test_failed(test: Name, fault: Fault)
  | interrupted                 // The daemon found the attempt unfinished when it started.
  | stalled(gap: time.Seconds)  // The laptop froze for a while, and came back.
  | stuck                       // A test hung in the kernel, and couldn't be killed.
  | slept                       // The laptop was suspended, as when its lid is closed.
  | stopped                     // Someone asked the daemon to shut down.
  | not_run(test: Name, why: Obstacle)

pub type Fault = exited(code: Int) | killed(signal: Int)

// Why a command couldn't be run, which is no fault of the laptop's.
pub type Obstacle = no_program | needs_terminal | left_work_behind | refused(reason: Text)

// What an outcome says about the laptop. An interruption is a possible freeze.
pub type Evidence = success | error | interruption | nothing

pub table evidence_of(outcome: Outcome) -> Evidence {
  :completed(_)                         => :success
  :test_failed(_, _)                    => :error
  :interrupted or :stalled(_) or :stuck => :interruption
  :slept or :stopped or :not_run(_, _)  => :nothing
}

pub data Running { trial: Trial, started: Moment }
pub data Attempt { trial: Trial, started: Moment, outcome: Outcome }

pub fn Attempt.evidence(self) -> Evidence { evidence_of(@outcome) }

pub fn Attempt.is_failure(self) -> Bool {
  claim if @outcome is :stopped | :slept | :not_run(_, _) | :completed(_) { not result }
  claim if @outcome is :interrupted | :stalled(_) | :stuck | :test_failed(_, _) { result }

  @evidence() is :error | :interruption
}

// How many chances each trial gets to go wrong.
pub type Rounds = Int where 1 <= it <= 20

pub type Record {
  pub readonly laptop: Laptop = Laptop {},
  pub readonly plan: Plan,
  pub readonly rounds: Rounds = 1,
  pub readonly attempts: List<Attempt> = [],
  pub readonly running: Running? = none,
  // How many attempts there had been when tests were last dropped from the plan.
  pub readonly last_drop: Size? = none,
}
  claim (@last_drop else 0) <= @attempts.size

  // No attempt is ever changed or lost, no test is added, and the rounds never go down.
  claim every method { @keeps(old self) }

pub Record is Json { is_saved = true }

pub fn Record.new(plan: Plan, laptop: Laptop = Laptop {}, rounds: Rounds = 1) -> Record {
  Record { laptop, plan, rounds }
}

// Whether this record has the laptop and all the rounds and attempts of an earlier one, and its
// plan apart from any tests that were dropped.
pub spec fn Record.keeps(self, earlier: Record) -> Bool {
  @laptop == earlier.laptop
    and (@has_plan_of(earlier) or has_fewer_tests(@plan, earlier.plan))
    and @rounds >= earlier.rounds
    and @attempts.size >= earlier.attempts.size
    and every i in 0..earlier.attempts.size { @attempts[i] == earlier.attempts[i] }
}

pub spec fn Record.has_plan_of(self, earlier: Record) -> Bool {
  @plan == earlier.plan and @last_drop == earlier.last_drop
}

spec fn has_fewer_tests(plan: Plan, earlier: Plan) -> Bool {
  plan.trial_time == earlier.trial_time
    and plan.tests.size < earlier.tests.size
    and every test in plan.tests { earlier.tests.has(test) }
}

// The attempts that had a dropped test in them count too.
pub fn Record.has_results(self) -> Bool {
  @attempts.any(attempt => attempt.evidence() is not :nothing)
}

// The index of the first attempt that can be a run of this trial. Before a drop, all together was
// another trial, with more tests.
pub fn Record.start_of(self, trial: Trial) -> Size {
  claim result <= @attempts.size

  if trial is :all_together { @last_drop else 0 } else { 0 }
}

// The index of the first failure in which this test was running.
pub fn Record.first_failure_with(self, name: Name) -> Size? {
  @attempts.find_where(attempt => attempt.is_failure() and attempt.trial.includes(name))
}

// Every failure has to stay in the report, and its tests have to be tried again. So they all stay.
pub spec fn Record.can_drop_to(self, shorter: Plan) -> Bool {
  shorter.shortens(@plan) and every attempt in @attempts {
    every test in @plan.tests {
      if attempt.is_failure() and attempt.trial.includes(test.name) { shorter.tests.has(test) }
    }
  }
}

pub fn Record.drop_tests(edit self, shorter: Plan) {
  proved require @running is none and @can_drop_to(shorter)
  claim @plan == shorter and @is_just_after_drop(old self)

  @plan = shorter
  @last_drop = @attempts.size
}

pub spec fn Record.is_just_after_drop(self, earlier: Record) -> Bool {
  @keeps(earlier)
    and @attempts == earlier.attempts
    and @rounds == earlier.rounds
    and @last_drop == @attempts.size
    and @running is none
}

pub fn Record.raise_rounds(edit self, rounds: Rounds) {
  proved require rounds >= @rounds
  claim @rounds == rounds
  claim @attempts == old @attempts and @running == old @running

  @rounds = rounds
}

pub fn Record.begin(edit self, trial: Trial, now: Moment) {
  require @running is none
  claim @running == Running { trial, started: now }
  claim @attempts == old @attempts

  @running = Running { trial, started: now }
}

pub fn Record.finish(edit self, outcome: Outcome) {
  require @running is not none
  claim @running is none
  claim old @running is some(was)
    and @attempts == old @attempts + [Attempt { trial: was.trial, started: was.started, outcome }]

  Running { trial, started } = @running.take() else panic("an attempt is running")
  @attempts.push(Attempt { trial, started, outcome })
}

// Call this on a record that an earlier daemon left. Only an unfinished attempt is a possible
// freeze.
pub fn Record.recover(edit self) {
  claim @running is none
  claim @attempts == match old @running {
    some(was) =>
      old @attempts + [Attempt { trial: was.trial, started: was.started, outcome: :interrupted }]
    none => old @attempts
  }

  if @running is not none { @finish(:interrupted) }
}
