import system { FakeDisk }
import ./folder { new_folder, record_of }

with Fs, Disk, FileInfo, FileControl = FakeDisk.new()

test "setting room aside and releasing it leave the record alone" {
  folder = new_folder()
  record = record_of([:interrupted])
  folder.save(record)
  set_aside(folder, record)
  expect folder.load() == record
  release(folder)
  expect folder.load() == record
}
