// The folder in which one laptop's burn-in is remembered.
import error
import io
import json
import tasks
import ./record { Record }

// `occupied` identifies the folder that this process has locked, since `top` may come to name
// another.
pub type Folder { pub readonly top: Path, occupied: io.Stat? = none }

pub fn Folder.at(top: Path) -> Folder { Folder { top } }

fn Folder.record_file(self) -> Path { "{@top}/record.json" }
pub fn Folder.reserve_file(self) -> Path { "{@top}/reserve" }
pub fn Folder.socket(self) -> Path { "{@top}/control.sock" }

// A daemon at work has an exclusive lock on its folder, and anyone else only takes a shared one.
// The lock is on the folder itself, so removing a file can't undo it, and the system releases it
// however its process ends.
//
// Returns none if a daemon is at work here. Otherwise none can begin until the result is dropped.
fn Folder.share(self) -> io.Lock? {
  io.lock("{@top}/", 0s, shared: true) catch io.Error { reason: :busy, .. } { none }
}

// Makes the folder if it's new, and checks that no daemon has it. The caller needs the laptop's
// turn, which keeps other daemons out until `hold` does.
pub fn Folder.occupy(edit self) -> io.Lock {
  io.make_private_folders(@top)
  lock = @share() else fail error.other("another daemon is using {@top.display()}")
  @occupied = @identity_of(lock)
  lock
}

// Trades the lock from `occupy` for that of a daemon at work. From then on, an attempt that the
// record calls running is taken for this daemon's, so a killed one's has to be closed first.
pub fn Folder.hold(self, take shared: io.Lock) -> io.Lock {
  claim if succeeds { last io.lock(_, _, is_shared) returned _ and not is_shared }

  _ = take shared
  lock = io.lock("{@top}/")
  if @occupied is not some(first) or not first.is_same_file(@identity_of(lock)) {
    fail @lost_error()
  }

  lock
}

fn Folder.identity_of(self, lock: io.Lock) -> io.Stat {
  match Disk.stat_file(lock.file) {
    :ok(identity) => identity
    :failed(reason) => fail io.error(@top, reason)
  }
}

// Does the work, and tells it whether a daemon is at work here, with or without its socket. If not,
// none begins a trial meanwhile.
pub fn Folder.look<T: Owned, E>(self, work: fn(Bool) -> T fails E) -> T {
  lock = @share() catch io.Error { reason: :missing | :not_folder, .. } { return work(false) }
  work(lock is none)
}

// Whether the path still leads to the folder that this process locked.
fn Folder.is_occupied(self) -> Bool {
  @occupied is some(locked) and io.stat(@top) is some(found) and found.is_same_file(locked)
}

// Returns true once someone has moved, removed or emptied the folder, or false if the task is
// canceled first.
pub fn Folder.wait_until_lost(self) -> Bool {
  while tasks.sleep(1s) is :woke {
    // A disk that can't answer is left for the next save to report.
    is_there = (@is_occupied() and io.exists(@record_file())) catch _ { true }
    if not is_there { return true }
  }

  false
}

pub fn Folder.lost_error(self) -> error.Error {
  error.other("{@top.display()} was moved, removed or emptied while the daemon was using it")
}

pub fn Folder.foreign_error(self) -> error.Error {
  error.other("{@top.display()} belongs to another laptop")
}

// Does the work, even in a canceled task, unless the folder is no longer this daemon's. Another one
// may have a folder of its own at that path by now.
pub fn Folder.change(self, work: fn() fails io.Error) {
  tasks.uncanceled(forever, () => {
    if not @is_occupied() { fail @lost_error() }
    work()
  })
}

// Makes the folder for the output of one attempt's tests.
pub fn Folder.make_logs(self, attempt_number: Int) -> Path {
  logs: Path = "{@top}/logs/{attempt_number}"
  @change(() => io.make_folders(logs))
  logs
}

// Returns none only if nothing has been saved. Starting afresh over a damaged record could forget a
// freeze.
pub fn Folder.load(self) -> Record? {
  claim before io.read(path, _) { path == @record_file() }
  claim if succeeds and result is none { io.read failed io.Error { reason: :missing, .. } }
  claim if succeeds and result is some(found) {
    any io.read(_, _) returned contents { is_saved_form(contents, found) }
  }

  // What `save` wrote is never refused, and is read as the same record.
  claim every record: Record {
    every io.read(_, _) returned contents {
      if is_saved_form(contents, record) { succeeds and result == record }
    }
  }

  saved = io.read(@record_file()) catch io.Error { reason: :missing, .. } { return none }
  json.decode_saved<Record>(saved) catch e {
    fail error.other("{@record_file().display()} is damaged: {e}")
  }
}

// After a freeze the file has the old record or the new one, and once this returns, the new one.
// A request to stop doesn't interrupt it, since that request has to be saved too.
pub fn Folder.save(self, record: Record) {
  // It writes this record, to the file that `load` reads, and waits for the disk.
  claim if succeeds { io.save returned _ }
  claim before io.save(path, contents, durable) {
    path == @record_file() and is_saved_form(contents, record) and durable
  }

  @change(() => io.save(@record_file(), encode(record)))
}

// Whether the file is seen to have this very record.
pub fn Folder.has_record(self, record: Record) -> Bool {
  claim if result {
    any Folder.load(source) returned found { source == self and found == record }
  }

  tasks.uncanceled(forever, () => @load() == record) catch _ { false }
}

// Makes the record that's in place outlast a freeze. Its contents were synced before it got there.
pub fn Folder.sync(self) {
  claim if succeeds { io.sync_parent returned _ }
  claim before io.sync_parent(path) { path == @record_file() }

  @change(() => io.sync_parent(@record_file()))
}

pub fn encode(record: Record) -> Text {
  claim is_saved_form(result, record)

  json.pretty(json.encode(record)) + "\n"
}

spec fn is_saved_form(contents: [u8], record: Record) -> Bool {
  is_utf8(json.unmarked(contents)) and json.means_as_saved(json.unmarked(contents), record)
}
