// Gives a folder more rounds.
import ./folder { Folder }
import ./record { Record, Rounds }

pub fn raise(folder: Folder, edit record: Record, rounds: Rounds) {
  proved require rounds >= record.rounds

  record.raise_rounds(rounds)
  folder.save(record)
}
