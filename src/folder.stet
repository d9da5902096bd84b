// The folder in which one laptop's burn-in is remembered.
import error
import io
import json
import random
import system
import tasks
import ./laptop { Laptop }
import ./plan { Plan }
import ./record { Attempt, Record }

// Enough for one more attempt in the record, and for the file system's own bookkeeping.
const reserve_margin_bytes = 64 << 10

// `occupied` identifies the folder that this process has locked, since `top` may come to name
// another.
pub type Folder { top: Path, occupied: io.Stat? = none }

pub fn Folder.at(top: Path) -> Folder { Folder { top } }

fn Folder.record_file(self) -> Path { "{@top}/record.json" }
fn Folder.reserve_file(self) -> Path { "{@top}/reserve" }
pub fn Folder.socket(self) -> Path { "{@top}/control.sock" }

// A daemon at work has an exclusive lock on its folder, and anyone else only takes a shared one.
// The lock is on the folder itself, so removing a file can't undo it, and the system releases it
// however its process ends.
//
// Returns none if a daemon is at work here. Otherwise none can begin until the result is dropped.
fn Folder.share(self) -> io.Lock? {
  io.lock("{@top}/", 0s, shared: true) catch io.Error { reason: :busy, .. } { none }
}

// Makes the folder if it's new, and checks that no daemon has it. The caller needs the laptop's
// turn, which keeps other daemons out until `hold` does.
pub fn Folder.occupy(edit self) -> io.Lock {
  io.make_private_folders(@top)
  lock = @share() else fail error.other("another daemon is using {@top.display()}")
  @occupied = @identity_of(lock)
  lock
}

// Trades the lock from `occupy` for that of a daemon at work. From then on, an attempt that the
// record calls running is taken for this daemon's, so a killed one's has to be closed first.
pub fn Folder.hold(self, take shared: io.Lock) -> io.Lock {
  claim if succeeds { last io.lock(_, _, is_shared) returned _ and not is_shared }

  _ = take shared
  lock = io.lock("{@top}/")
  if @occupied is not some(first) or not first.is_same_file(@identity_of(lock)) {
    fail @lost_error()
  }

  lock
}

fn Folder.identity_of(self, lock: io.Lock) -> io.Stat {
  match Disk.stat_file(lock.file) {
    :ok(identity) => identity
    :failed(reason) => fail io.error(@top, reason)
  }
}

// Does the work, and tells it whether a daemon is at work here, with or without its socket. If not,
// none begins a trial meanwhile.
pub fn Folder.look<T: Owned, E>(self, work: fn(Bool) -> T fails E) -> T {
  lock = @share() catch io.Error { reason: :missing | :not_folder, .. } { return work(false) }
  work(lock is none)
}

// Whether the path still leads to the folder that this process locked.
fn Folder.is_occupied(self) -> Bool {
  @occupied is some(locked) and io.stat(@top) is some(found) and found.is_same_file(locked)
}

// Returns true once someone has moved, removed or emptied the folder, or false if the task is
// canceled first.
pub fn Folder.wait_until_lost(self) -> Bool {
  while tasks.sleep(1s) is :woke {
    // A disk that can't answer is left for the next save to report.
    is_there = (@is_occupied() and io.exists(@record_file())) catch _ { true }
    if not is_there { return true }
  }

  false
}

pub fn Folder.lost_error(self) -> error.Error {
  error.other("{@top.display()} was moved, removed or emptied while the daemon was using it")
}

pub fn Folder.foreign_error(self) -> error.Error {
  error.other("{@top.display()} belongs to another laptop")
}

// Does the work, even in a canceled task, unless the folder is no longer this daemon's. Another one
// may have a folder of its own at that path by now.
fn Folder.change(self, work: fn() fails io.Error) {
  tasks.uncanceled(forever, () => {
    if not @is_occupied() { fail @lost_error() }
    work()
  })
}

// Makes the folder for the output of one attempt's tests.
pub fn Folder.make_logs(self, attempt_number: Int) -> Path {
  logs: Path = "{@top}/logs/{attempt_number}"
  @change(() => io.make_folders(logs))
  logs
}

// Returns none only if nothing has been saved. Starting afresh over a damaged record could forget a
// freeze.
pub fn Folder.load(self) -> Record? {
  claim before io.read(path, _) { path == @record_file() }
  claim if succeeds and result is none { io.read failed io.Error { reason: :missing, .. } }
  claim if succeeds and result is some(found) {
    any io.read(_, _) returned contents { is_saved_form(contents, found) }
  }

  // What `save` wrote is never refused, and is read as the same record.
  claim every record: Record {
    every io.read(_, _) returned contents {
      if is_saved_form(contents, record) { succeeds and result == record }
    }
  }

  saved = io.read(@record_file()) catch io.Error { reason: :missing, .. } { return none }
  json.decode_saved<Record>(saved) catch e {
    fail error.other("{@record_file().display()} is damaged: {e}")
  }
}

// After a freeze the file has the old record or the new one, and once this returns, the new one.
// A request to stop doesn't interrupt it, since that request has to be saved too.
pub fn Folder.save(self, record: Record) {
  // It writes this record, to the file that `load` reads, and waits for the disk.
  claim if succeeds { io.save returned _ }
  claim before io.save(path, contents, durable) {
    path == @record_file() and is_saved_form(contents, record) and durable
  }

  @change(() => io.save(@record_file(), encode(record)))
}

// Whether the file is seen to have this very record.
pub fn Folder.holds(self, record: Record) -> Bool {
  claim if result {
    any Folder.load(source) returned found { source == self and found == record }
  }

  tasks.uncanceled(forever, () => @load() == record) catch _ { false }
}

// Makes the record that's in place outlast a freeze. Its contents were synced before it got there.
pub fn Folder.sync(self) {
  claim if succeeds { io.sync_parent returned _ }
  claim before io.sync_parent(path) { path == @record_file() }

  @change(() => io.sync_parent(@record_file()))
}

fn encode(record: Record) -> Text {
  claim is_saved_form(result, record)

  json.pretty(json.encode(record)) + "\n"
}

spec fn is_saved_form(contents: [u8], record: Record) -> Bool {
  is_utf8(json.unmarked(contents)) and json.means_as_saved(json.unmarked(contents), record)
}

// A test may fill the disk. So before it starts, this sets aside the room to record how it ended.
pub fn Folder.reserve_room(self, record: Record) {
  claim before io.save(path, _, _) { path == @reserve_file() }

  size = encode(record).size + reserve_margin_bytes

  // Zeros would take no room on a disk that compresses.
  var noise = random.new(0)
  filler = List.filled_by(size, _ => u8(noise.below(256)))
  @change(() => io.save(@reserve_file(), filler))
}

pub fn Folder.release_room(self) {
  claim before io.remove(path, _) { path == @reserve_file() }

  @change(() => io.remove(@reserve_file()))
}

// Takes up the burn-in where it was left, or begins one. The caller has to occupy the folder. If
// `plan` drops tests, this only checks that it may, and leaves the change to `drop_tests`.
pub fn Folder.resume(self, plan: Plan, laptop: Laptop) -> Record {
  claim if succeeds {
    result.running is none and (result.plan == plan or result.can_drop_to(plan))
  }

  // A new folder remembers this laptop, and any other keeps the one that it has.
  claim if succeeds {
    last Folder.load returned loaded and result.laptop == (loaded?.laptop else laptop)
  }

  // Another laptop's folder is refused, and left as it is.
  claim every Folder.load(_) returned loaded {
    if loaded is some(found) and found.laptop.differs_from(laptop) {
      fails and Folder.save never called and Folder.release_room never called
    }
  }

  // An attempt that was left unfinished is kept as an interruption.
  claim if succeeds {
    every Folder.load(_) returned loaded {
      if loaded is some(found) and found.running is some(was) {
        result.attempts
          == found.attempts
            + [Attempt { trial: was.trial, started: was.started, outcome: :interrupted }]
      }
    }
  }

  // Nothing is saved until the old record has been read, and none of its results or rounds is
  // dropped.
  claim before Folder.save(target, saved) {
    target == self
      and last Folder.load(source) returned loaded
      and source == self
      and carries_on(saved, loaded, plan)
      and saved.rounds == (loaded?.rounds else 1)
  }

  claim Folder.save.calls.size <= 1
  claim if succeeds { last Folder.save(_, saved) returned _ and saved == result }

  // Unless the disk fails it, it only refuses another laptop, or to change a plan that has results,
  // other than by dropping tests that were in no failure.
  claim if fails {
    Folder.load failed _
      or Folder.release_room failed _
      or Folder.save failed _
      or (last Folder.load returned some(found) and found.laptop.differs_from(laptop))
      or (last Folder.load returned some(found)
        and found.plan != plan
        and has_evidence(found)
        and not may_drop(found, plan))
  }

  var record = @load() else Record.new(plan, laptop)
  if record.laptop.differs_from(laptop) { fail @foreign_error() }

  if record.running is some(running) {
    Log.line(system.unquoted_line("{running.trial.title()} never finished: a possible freeze"))
  }

  record.recover()
  if record.plan != plan {
    // Results only hold for the tests that gave them. Until there are any, a typo can be mended.
    if record.has_results() {
      @check_drop(record, plan)
    } else {
      record = Record.new(plan, record.laptop, record.rounds)
    }
  }

  @release_room()
  @save(record)
  record
}

fn Folder.check_drop(self, record: Record, plan: Plan) {
  claim succeeds == record.can_drop_to(plan)

  if not plan.shortens(record.plan) {
    fail error.other("{@top.display()} has results for other tests or another --time")
  }

  for name in record.plan.left_out_of(plan) {
    if record.first_failure_with(name) is some(index) {
      why = system.unquoted_line("{name} can't be dropped, as it was in failed attempt {index + 1}")
      fail error.other("{@top.display()} has results for other tests, and {why}")
    }
  }
}

// Makes the shorter plan the folder's, and only then says so.
pub fn Folder.drop_tests(self, edit record: Record, shorter: Plan) {
  proved require record.running is none and record.can_drop_to(shorter)
  claim record.plan == shorter and record.is_just_after_drop(old record)
  claim before Folder.save(target, saved) {
    target == self and saved.plan == shorter and saved.is_just_after_drop(old record)
  }

  claim Folder.save.calls.size <= 1
  claim if succeeds { Folder.save(self, record) returned _ }
  claim before Log.line(_) { Folder.save returned _ }

  names = record.plan.left_out_of(shorter)
  record.drop_tests(shorter)
  @save(record)
  for name in names {
    Log.line(system.unquoted_line("dropped {name} from the list"))
  }
}

// Whether `next` has just the attempts that it should, given what was found in the folder.
spec fn carries_on(next: Record, loaded: Record?, plan: Plan) -> Bool {
  if loaded is some(found) and (found.plan == plan or has_evidence(found)) {
    next.has_plan_of(found)
      and next.attempts == match found.running {
        some(was) => found.attempts
          + [Attempt { trial: was.trial, started: was.started, outcome: :interrupted }]
        none => found.attempts
      }
  } else {
    next.attempts.is_empty()
  }
}

// An attempt that was left unfinished keeps its tests on the list, as any failure does.
spec fn may_drop(found: Record, shorter: Plan) -> Bool {
  found.can_drop_to(shorter) and every test in found.plan.tests {
    if found.running is some(was) and was.trial.includes(test.name) { shorter.tests.has(test) }
  }
}

// Whether the record says anything about the laptop, good or bad.
spec fn has_evidence(record: Record) -> Bool {
  record.running is not none
    or any attempt in record.attempts { attempt.outcome is not :slept | :stopped | :not_run(_, _) }
}
