import sim
import system { FakeDisk }
import ./folder { new_folder, record_of }
import ./plan as plans
import ./record { Outcome }

with Fs, Disk, FileInfo, FileControl = FakeDisk.new()

test "a restart keeps every attempt of a long record" {
  folder = new_folder()
  record = record_of([Outcome.test_failed("cpu", :exited(1))] + List.filled(200, Outcome.stopped))
  folder.save(record)
  expect resume(folder, record.plan, Laptop {}) == record and folder.load() == record
}

const other_plan = plans.parse("cpu: spin slowly", 1500ms)

test "one result of any kind fixes the plan" {
  folder = new_folder()
  outcome = each(
    Outcome.completed(2s),
    Outcome.test_failed("cpu", :exited(1)),
    Outcome.interrupted,
    Outcome.stalled(1m),
    Outcome.stuck,
  )

  record = record_of([outcome, :stopped])
  folder.save(record)
  expect resume(folder, other_plan, Laptop {}) fails error.Error(_)
  expect folder.load() == record
}

test "until there's a result, another plan starts afresh" {
  folder = new_folder()
  folder.save(record_of([:slept, :stopped, :not_run("cpu", :no_program)]))
  expect resume(folder, other_plan, Laptop {}) == Record.new(other_plan)
}

test "whatever fails as the daemon restarts, a possible freeze is counted just once" {
  folder = new_folder()
  var record = record_of([:stuck])
  record.begin(:alone("cpu"), Moment.epoch())
  folder.save(record)
  simulate(() => sim.with_crashes(() => {
    _ = resume(folder, record.plan, Laptop {}) catch _ {}
  }))

  Disk.restart(Sim.below(9))
  expect resume(folder, record.plan, Laptop {}) == record_of([:stuck, :interrupted])
}

test "a folder's laptop never changes, even with a new plan or more to read" {
  folder = new_folder()
  first_seen = each(Laptop {}, Laptop { maker: "LENOVO" })
  plan = record_of([]).plan
  _ = resume(folder, plan, first_seen)
  _ = resume(folder, each(plan, other_plan), Laptop { maker: "LENOVO", serial: "PF111" })
  expect resume(folder, other_plan, Laptop {}).laptop == first_seen
  expect folder.load()?.laptop == first_seen
}
