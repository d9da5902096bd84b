// The rules by which a `run` takes up what it finds in the folder, and drops tests from it.
import error
import system
import ./folder { Folder }
import ./laptop { Laptop }
import ./plan { Plan }
import ./record { Attempt, Record }
import ./reserve

// Takes up the burn-in where it was left, or begins one. The caller needs a daemon's locks. If
// `plan` drops tests, this only checks that it may, and leaves the change to `drop_tests`.
pub fn resume(folder: Folder, plan: Plan, laptop: Laptop) -> Record {
  claim if succeeds {
    result.running is none and (result.plan == plan or result.can_drop_to(plan))
  }

  // A new folder remembers this laptop, and any other keeps the one that it has.
  claim if succeeds {
    last Folder.load returned loaded and result.laptop == (loaded?.laptop else laptop)
  }

  // Another laptop's folder is refused, and left as it is.
  claim every Folder.load(_) returned loaded {
    if loaded is some(found) and found.laptop.differs_from(laptop) {
      fails and Folder.save never called and reserve.release never called
    }
  }

  // An attempt that was left unfinished is kept as an interruption.
  claim if succeeds {
    every Folder.load(_) returned loaded {
      if loaded is some(found) and found.running is some(was) {
        result.attempts
          == found.attempts
            + [Attempt { trial: was.trial, started: was.started, outcome: :interrupted }]
      }
    }
  }

  // Nothing is saved until the old record has been read, and none of its results or rounds is
  // dropped.
  claim before Folder.save(target, saved) {
    target == folder
      and last Folder.load(source) returned loaded
      and source == folder
      and carries_on(saved, loaded, plan)
      and saved.rounds == (loaded?.rounds else 1)
  }

  claim Folder.save.calls.size <= 1
  claim if succeeds { last Folder.save(_, saved) returned _ and saved == result }
  claim if succeeds {
    every Folder.save(place, saved) returned _ { place == folder and saved == result }
  }

  // Unless the disk fails it, it only refuses another laptop, or to change a plan that has results,
  // other than by dropping tests that were in no failure.
  claim if fails {
    Folder.load failed _
      or reserve.release failed _
      or Folder.save failed _
      or (last Folder.load returned some(found) and found.laptop.differs_from(laptop))
      or (last Folder.load returned some(found)
        and found.plan != plan
        and has_evidence(found)
        and not may_drop(found, plan))
  }

  var record = folder.load() else Record.new(plan, laptop)
  if record.laptop.differs_from(laptop) { fail folder.foreign_error() }

  if record.running is some(running) {
    Log.line(system.unquoted_line("{running.trial.title()} never finished: a possible freeze"))
  }

  record.recover()
  if record.plan != plan {
    // Results only hold for the tests that gave them. Until there are any, a typo can be mended.
    if record.has_results() {
      check_drop(folder, record, plan)
    } else {
      record = Record.new(plan, record.laptop, record.rounds)
    }
  }

  reserve.release(folder)
  folder.save(record)
  record
}

fn check_drop(folder: Folder, record: Record, plan: Plan) {
  claim succeeds == record.can_drop_to(plan)

  if not plan.shortens(record.plan) {
    fail error.other("{folder.top.display()} has results for other tests or another --time")
  }

  for name in record.plan.left_out_of(plan) {
    if record.first_failure_with(name) is some(index) {
      why = system.unquoted_line("{name} can't be dropped, as it was in failed attempt {index + 1}")
      fail error.other("{folder.top.display()} has results for other tests, and {why}")
    }
  }
}

// Makes the shorter plan the folder's, and only then says so.
pub fn drop_tests(folder: Folder, edit record: Record, shorter: Plan) {
  proved require record.running is none and record.can_drop_to(shorter)
  claim record.plan == shorter and record.is_just_after_drop(old record)
  claim before Folder.save(target, saved) {
    target == folder and saved.plan == shorter and saved.is_just_after_drop(old record)
  }

  claim Folder.save.calls.size <= 1
  claim if succeeds { Folder.save(folder, record) returned _ }
  claim every Folder.save(place, saved) returned _ { place == folder and saved == record }
  claim before Log.line(_) { Folder.save returned _ }

  names = record.plan.left_out_of(shorter)
  record.drop_tests(shorter)
  folder.save(record)
  for name in names {
    Log.line(system.unquoted_line("dropped {name} from the list"))
  }
}

// Whether `next` has just the attempts that it should, given what was found in the folder.
spec fn carries_on(next: Record, loaded: Record?, plan: Plan) -> Bool {
  if loaded is some(found) and (found.plan == plan or has_evidence(found)) {
    next.has_plan_of(found)
      and next.attempts == match found.running {
        some(was) => found.attempts
          + [Attempt { trial: was.trial, started: was.started, outcome: :interrupted }]
        none => found.attempts
      }
  } else {
    next.attempts.is_empty()
  }
}

// An attempt that was left unfinished keeps its tests on the list, as any failure does.
spec fn may_drop(found: Record, shorter: Plan) -> Bool {
  found.can_drop_to(shorter) and every test in found.plan.tests {
    if found.running is some(was) and was.trial.includes(test.name) { shorter.tests.has(test) }
  }
}

// Whether the record says anything about the laptop, good or bad.
spec fn has_evidence(record: Record) -> Bool {
  record.running is not none
    or any attempt in record.attempts { attempt.outcome is not :slept | :stopped | :not_run(_, _) }
}
