import sim
import system { FakeDisk }
import ./plan as plans
import ./record { Outcome }

with Fs, Disk, FileInfo, FileControl = FakeDisk.new()

fn new_folder() -> Folder {
  var folder = Folder.at("burn")
  _ = folder.occupy()
  folder
}

fn record_of(outcomes: [Outcome]) -> Record {
  var record = Record.new(plans.parse("cpu: spin", 1500ms))
  for outcome in outcomes {
    record.begin(:alone("cpu"), Moment.epoch())
    record.finish(outcome)
  }

  record
}

test "a power cut during a save leaves the old record or the new one" {
  folder = new_folder()
  before = record_of([:interrupted])
  after = record_of([:interrupted, :stuck])
  folder.save(before)

  Disk.power_loss_after = each(0..10)
  var was_saved = true
  folder.save(after) catch _ { was_saved = false }
  Disk.restart(each(0..10))
  found = folder.load()
  expect found == after or (found == before and not was_saved)
}

test "setting room aside and releasing it leave the record alone" {
  folder = new_folder()
  record = record_of([:interrupted])
  folder.save(record)
  folder.reserve_room(record)
  expect folder.load() == record
  folder.release_room()
  expect folder.load() == record
}

test "a restart keeps every attempt of a long record" {
  folder = new_folder()
  record = record_of([Outcome.test_failed("cpu", :exited(1))] + List.filled(200, Outcome.stopped))
  folder.save(record)
  expect folder.resume(record.plan, Laptop {}) == record and folder.load() == record
}

const other_plan = plans.parse("cpu: spin slowly", 1500ms)

test "one result of any kind fixes the plan" {
  folder = new_folder()
  outcome = each(
    Outcome.completed(2s),
    Outcome.test_failed("cpu", :exited(1)),
    Outcome.interrupted,
    Outcome.stalled(1m),
    Outcome.stuck,
  )

  record = record_of([outcome, :stopped])
  folder.save(record)
  expect folder.resume(other_plan, Laptop {}) fails error.Error(_)
  expect folder.load() == record
}

test "until there's a result, another plan starts afresh" {
  folder = new_folder()
  folder.save(record_of([:slept, :stopped, :not_run("cpu", :no_program)]))
  expect folder.resume(other_plan, Laptop {}) == Record.new(other_plan)
}

test "whatever fails as the daemon restarts, a possible freeze is counted just once" {
  folder = new_folder()
  var record = record_of([:stuck])
  record.begin(:alone("cpu"), Moment.epoch())
  folder.save(record)
  simulate(() => sim.with_crashes(() => {
    _ = folder.resume(record.plan, Laptop {}) catch _ {}
  }))

  Disk.restart(Sim.below(9))
  expect folder.resume(record.plan, Laptop {}) == record_of([:stuck, :interrupted])
}

test "a folder's laptop never changes, even with a new plan or more to read" {
  folder = new_folder()
  first_seen = each(Laptop {}, Laptop { maker: "LENOVO" })
  plan = record_of([]).plan
  _ = folder.resume(plan, first_seen)
  _ = folder.resume(each(plan, other_plan), Laptop { maker: "LENOVO", serial: "PF111" })
  expect folder.resume(other_plan, Laptop {}).laptop == first_seen
  expect folder.load()?.laptop == first_seen
}
