// The folder in which one laptop's burn-in is remembered: its files, and saving the record there.
// locks.stet says who may use it.
import error
import io
import json
import tasks
import ./record { Record }

// `pinned` identifies the folder that this daemon has locked, since `top` may come to name another.
pub type Folder { pub readonly top: Path, pinned: io.Stat? = none }

pub fn Folder.at(top: Path) -> Folder { Folder { top } }

fn Folder.record_file(self) -> Path { "{@top}/record.json" }
pub fn Folder.reserve_file(self) -> Path { "{@top}/reserve" }
pub fn Folder.socket(self) -> Path { "{@top}/control.sock" }

// Remembers which folder this daemon has locked.
pub fn Folder.pin(edit self, identity: io.Stat) { @pinned = identity }

pub fn Folder.is_pinned_to(self, identity: io.Stat) -> Bool {
  @pinned is some(locked) and locked.is_same_file(identity)
}

// Whether the path still leads to the folder that this daemon locked.
fn Folder.is_in_place(self) -> Bool { io.stat(@top) is some(found) and @is_pinned_to(found) }

// Returns true once someone has moved, removed or emptied the folder, or false if the task is
// canceled first.
pub fn Folder.wait_until_lost(self) -> Bool {
  while tasks.sleep(1s) is :woke {
    // A disk that can't answer is left for the next save to report.
    is_there = (@is_in_place() and io.exists(@record_file())) catch _ { true }
    if not is_there { return true }
  }

  false
}

pub fn Folder.lost_error(self) -> error.Error {
  error.other("{@top.display()} was moved, removed or emptied while the daemon was using it")
}

pub fn Folder.foreign_error(self) -> error.Error {
  error.other("{@top.display()} belongs to another laptop")
}

// Does the work, even in a canceled task, unless the folder is no longer this daemon's. Another one
// may have a folder of its own at that path by now.
pub fn Folder.change(self, work: fn() fails io.Error) {
  tasks.uncanceled(forever, () => {
    if not @is_in_place() { fail @lost_error() }
    work()
  })
}

// Makes the folder for the output of one attempt's tests.
pub fn Folder.make_logs(self, attempt_number: Int) -> Path {
  logs: Path = "{@top}/logs/{attempt_number}"
  @change(() => io.make_folders(logs))
  logs
}

// Returns none only if nothing has been saved. Starting afresh over a damaged record could forget a
// freeze.
pub fn Folder.load(self) -> Record? {
  claim before io.read(path, _) { path == @record_file() }
  claim if succeeds and result is none { io.read failed io.Error { reason: :missing, .. } }
  claim if succeeds and result is some(found) {
    any io.read(_, _) returned contents { is_saved_form(contents, found) }
  }

  // What `save` wrote is never refused, and is read as the same record.
  claim every record: Record {
    every io.read(_, _) returned contents {
      if is_saved_form(contents, record) { succeeds and result == record }
    }
  }

  saved = io.read(@record_file()) catch io.Error { reason: :missing, .. } { return none }
  json.decode_saved<Record>(saved) catch e {
    fail error.other("{@record_file().display()} is damaged: {e}")
  }
}

// After a freeze the file has the old record or the new one, and once this returns, the new one.
// A request to stop doesn't interrupt it, since that request has to be saved too.
pub fn Folder.save(self, record: Record) {
  // It writes this record, to the file that `load` reads, and waits for the disk.
  claim if succeeds { io.save returned _ }
  claim before io.save(path, contents, durable) {
    path == @record_file() and is_saved_form(contents, record) and durable
  }

  @change(() => io.save(@record_file(), encode(record)))
}

// Whether the file is seen to have this very record.
pub fn Folder.has_record(self, record: Record) -> Bool {
  claim if result {
    any Folder.load(source) returned found { source == self and found == record }
  }

  tasks.uncanceled(forever, () => @load() == record) catch _ { false }
}

// Makes the record that's in place outlast a freeze. Its contents were synced before it got there.
pub fn Folder.sync(self) {
  claim if succeeds { io.sync_parent returned _ }
  claim before io.sync_parent(path) { path == @record_file() }

  @change(() => io.sync_parent(@record_file()))
}

pub fn encode(record: Record) -> Text {
  claim is_saved_form(result, record)

  json.pretty(json.encode(record)) + "\n"
}

spec fn is_saved_form(contents: [u8], record: Record) -> Bool {
  is_utf8(json.unmarked(contents)) and json.means_as_saved(json.unmarked(contents), record)
}

// Whether every save so far was to this folder, and had nothing that this record has lost.
pub spec fn Folder.saves_are_kept_in(self, record: Record) -> Bool {
  every Folder.save(place, saved) returned _ { place == self and record.keeps(saved) }
}

// Whether this save is to this folder, and keeps all of the record `first` and of every save since.
pub spec fn Folder.loses_nothing(self, place: Folder, saved: Record, first: Record) -> Bool {
  place == self and saved.keeps(first) and @saves_are_kept_in(saved)
}
