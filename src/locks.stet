// The two locks by which burn-ins take turns on a laptop, whatever their folders and users.
//
// Each is on a folder that the system provides, and nothing is written there. Any user can lock
// those, while a file of our own could be removed, or be out of the next user's reach.
import error
import io

// A verdict can be read from the record a moment before its daemon lets go.
const handover_time = 500ms

// Keeps every other daemon from running trials. The system releases it however this process ends.
pub fn take_turn() -> io.Lock {
  claim if succeeds { io.lock returned _ }
  claim before io.lock(_, _, shared) { not shared }

  io.lock("/dev/shm/", handover_time) catch io.Error { reason: :busy, .. } {
    fail error.other("a burn-in is under way: another daemon is using this laptop")
  }
}

// The processes of every test share this one, so it's held until the last of them has gone.
pub fn tests_lock() -> Path { "/run/lock/" }
