import system { FakeDisk }
import ./locks
import ./plan as plans
import ./record { Outcome }

with Fs, Disk, FileInfo, FileControl = FakeDisk.new()

pub fn new_folder() -> Folder {
  var folder = Folder.at("burn")
  io.make_folders("/dev/shm")
  _ = locks.for_startup(edit folder)
  folder
}

pub fn record_of(outcomes: [Outcome]) -> Record {
  var record = Record.new(plans.parse("cpu: spin", 1500ms))
  for outcome in outcomes {
    record.begin(:alone("cpu"), Moment.epoch())
    record.finish(outcome)
  }

  record
}

test "a power cut during a save leaves the old record or the new one" {
  folder = new_folder()
  before = record_of([:interrupted])
  after = record_of([:interrupted, :stuck])
  folder.save(before)

  Disk.power_loss_after = each(0..10)
  var was_saved = true
  folder.save(after) catch _ { was_saved = false }
  Disk.restart(each(0..10))
  found = folder.load()
  expect found == after or (found == before and not was_saved)
}
