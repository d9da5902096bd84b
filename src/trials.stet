// A trial is a group of tests that run at the same time.
import json { Json }
import ./plan { Name, Plan, Test }

// A pair's names are in the order of the plan. A plan of one or two tests has no `all_together`.
pub type Trial = alone(Name) | pair(Name, Name) | all_together

pub Trial is Json

pub fn Trial.includes(self, name: Str) -> Bool {
  claim if self is :alone(only) { result == (name == only) }
  claim if self is :pair(first, second) { result == (name == first or name == second) }
  claim if self is :all_together { result }

  match self {
    :alone(only) => name == only
    :pair(first, second) => name == first or name == second
    :all_together => true
  }
}

// Whether every test of this trial also runs in `other`, which may be the same trial.
pub fn Trial.is_within(self, other: Trial) -> Bool {
  claim if result {
    every name: Text {
      if @includes(name) { other.includes(name) }
    }
  }

  claim if self == other or other is :all_together { result }
  claim if self is :alone(only) and other.includes(only) { result }
  claim if self is :pair(first, second) and other.includes(first) and other.includes(second) {
    result
  }

  match self {
    :alone(only) => other.includes(only)
    :pair(first, second) => other.includes(first) and other.includes(second)
    :all_together => other is :all_together
  }
}

pub fn Trial.tests(self, plan: Plan) -> List<Test> {
  claim every test in result { plan.tests.has(test) and @includes(test.name) }
  claim every test in plan.tests {
    if @includes(test.name) { result.has(test) }
  }

  plan.tests.filter(test => @includes(test.name))
}

pub fn Trial.title(self) -> Text {
  match self {
    :alone(only) => "{only} alone"
    :pair(first, second) => "{first} + {second}"
    :all_together => "all together"
  }
}

// Returns the trials that a laptop has to complete, smallest first. The last one has every test.
pub fn required(plan: Plan) -> List<Trial> {
  claim result.size > 0
  claim every test in plan.tests { result.has(:alone(test.name)) }
  claim every first in 0..plan.tests.size { has_pairs(result, plan, first, plan.tests.size) }
  claim result.has(:all_together) == (plan.tests.size > 2)

  // A pair is of two different tests, and is only listed one way round.
  claim every trial in result {
    if trial is :pair(first, second) { comes_before(plan, first, second) }
  }

  var trials = plan.tests.map(test => Trial.alone(test.name))
  for first, test in plan.tests {
    invariant every done in 0..first { has_pairs(trials, plan, done, plan.tests.size) }

    for second in first + 1..plan.tests.size {
      trials.push(:pair(test.name, plan.tests[second].name))
    }
  }

  if plan.tests.size > 2 { trials.push(:all_together) }
  trials
}

pub spec fn comes_before(plan: Plan, first: Name, second: Name) -> Bool {
  any later in 0..plan.tests.size {
    plan.tests[later].name == second
      and any earlier in 0..later { plan.tests[earlier].name == first }
  }
}

// Whether `trials` pairs the test at `first` with each later one that comes before `end`.
spec fn has_pairs(trials: [Trial], plan: Plan, first: Int, end: Int) -> Bool {
  every second in 0..plan.tests.size {
    if 0 <= first < second < end {
      trials.has(:pair(plan.tests[first].name, plan.tests[second].name))
    }
  }
}
