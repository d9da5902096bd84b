// A test may fill the disk. So before it starts, a file sets aside the room to record how it ended.
import io
import random
import ./folder as folders { Folder }
import ./record { Record }

// Enough for one more attempt in the record, and for the file system's own bookkeeping.
const margin_bytes = 64 << 10

pub fn set_aside(folder: Folder, record: Record) {
  claim before io.save(path, _, _) { path == folder.reserve_file() }

  size = folders.encode(record).size + margin_bytes

  // Zeros would take no room on a disk that compresses.
  var noise = random.new(0)
  filler = List.filled_by(size, _ => u8(noise.below(256)))
  folder.change(() => io.save(folder.reserve_file(), filler))
}

pub fn release(folder: Folder) {
  claim before io.remove(path, _) { path == folder.reserve_file() }

  folder.change(() => io.remove(folder.reserve_file()))
}
