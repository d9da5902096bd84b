// All of the program's locks. Each is on a folder, so removing a file can't undo it, and the system
// releases it however its process ends.
//
// - The laptop's *turn* lets one daemon at a time run trials, whatever its folder or user. A daemon
//   has it from its start to its verdict, and takes it again for more rounds.
// - The *folder's lock* says whether a daemon is at work there, with or without its socket. Such a
//   daemon has it exclusively until it exits, and anyone else only shares it.
// - The *tests' lock* is shared by every process of every test, until the last of them has gone.
//
// A daemon starts in two steps. After `for_startup` it has the turn, which keeps other daemons out,
// but only shares the folder's lock. So callers still take an attempt that the record calls running
// for a killed daemon's. Once it has closed that attempt, `go_to_work` makes the lock exclusive,
// and from then on a running attempt is its own.
import error
import io
import ./folder { Folder }
import ./record { Record }

// A verdict can be read from the record a moment before its daemon lets go.
const handover_time = 500ms

// The turn and the tests' lock are on folders that the system provides, and nothing is written
// there. Any user can lock those, while one of our own could be out of the next user's reach.
pub fn take_turn() -> io.Lock {
  claim if succeeds { io.lock returned _ }
  claim before io.lock(_, _, shared) { not shared }

  io.lock("/dev/shm/", handover_time) catch io.Error { reason: :busy, .. } {
    fail error.other("a burn-in is under way: another daemon is using this laptop")
  }
}

pub fn tests_lock() -> Path { "/run/lock/" }

// They're released in this order, so whoever gets the turn next finds the folder free.
pub type DaemonLocks { on_folder: io.Lock?, pub turn: io.Lock? }

// Keeps every other daemon out of the folder, or fails if one is at work there or on this laptop.
pub fn for_startup(edit folder: Folder) -> DaemonLocks {
  turn = take_turn()
  DaemonLocks { on_folder: enter(edit folder), turn }
}

// Makes the folder if it's new, checks that no daemon is at work there, and pins it.
fn enter(edit folder: Folder) -> io.Lock {
  io.make_private_folders(folder.top)
  lock = share(folder) else fail error.other("another daemon is using {folder.top.display()}")
  folder.pin(identity_of(lock, folder))
  lock
}

// Trades the shared lock on the folder for the exclusive one, waiting for any caller who has it.
pub fn DaemonLocks.go_to_work(edit self, folder: Folder) {
  claim if succeeds { last io.lock(_, _, is_shared) returned _ and not is_shared }

  @on_folder = none
  lock = io.lock("{folder.top}/")
  if not folder.is_pinned_to(identity_of(lock, folder)) { fail folder.lost_error() }
  @on_folder = lock
}

fn identity_of(lock: io.Lock, folder: Folder) -> io.Stat {
  match Disk.stat_file(lock.file) {
    :ok(identity) => identity
    :failed(reason) => fail io.error(folder.top, reason)
  }
}

// Returns none if a daemon is at work there. Otherwise none can go to work until this is dropped.
fn share(folder: Folder) -> io.Lock? {
  io.lock("{folder.top}/", 0s, shared: true) catch io.Error { reason: :busy, .. } { none }
}

// What a caller finds at a folder.
type Sighting = no_folder | no_daemon(io.Lock) | daemon

fn look(folder: Folder) -> Sighting {
  shared = share(folder) catch io.Error { reason: :missing | :not_folder, .. } { return :no_folder }
  :no_daemon(take shared else return :daemon)
}

pub fn has_daemon(folder: Folder) -> Bool { look(folder) is :daemon }

// Reads the record, and says whether a daemon is at work on it. If none is, the sighting's lock
// keeps any from beginning a trial before the record has been read.
pub fn load_and_look(folder: Folder) -> (Record?, Bool) {
  sighting = look(folder)
  (folder.load(), sighting is :daemon)
}
