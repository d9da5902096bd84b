// Gives a folder more rounds. A caller's request goes to the task that has the record, so two saves
// never overlap, and neither can undo the other.
import cores
import error
import io
import tasks
import server/mailbox
import ./folder { Folder }
import ./locks
import ./record { Record, Rounds }

pub type Answer = confirmed | refused(why: Text)

pub shared port Extensions = mailbox.Mailbox<Rounds, Answer>

pub fn ask(rounds: Rounds) -> Answer {
  mailbox.call(Extensions, rounds) catch error.Error(_) {
    :refused("the daemon is stopping, so use run --rounds {rounds}")
  }
}

// Answers requests while the burn-in is under way, until the task is canceled.
pub fn serve(folder: Folder, edit record: Record) {
  claim only_gains_rounds(record, old record)
  claim before Folder.save(place, saved) {
    place == folder and only_gains_rounds(saved, old record)
  }

  claim before Folder.save(_, saved) { folder.saves_are_kept_in(saved) }
  claim every Folder.save(place, saved) returned _ { place == folder and record.keeps(saved) }

  while mailbox.receive(Extensions) is some((ticket, rounds)) {
    Extensions.reply(ticket, answer(folder, edit record, rounds))
  }
}

// Answers requests after the verdict, until one raises the rounds. Returns the laptop's turn for
// those, or none if the task is canceled first.
pub fn wait_for_more(folder: Folder, edit record: Record) -> io.Lock? {
  claim only_gains_rounds(record, old record)
  claim (result is not none) == (record.rounds > (old record).rounds)

  claim before Folder.save(place, saved) { folder.loses_nothing(place, saved, old record) }
  claim folder.saves_are_kept_in(record)

  // Nothing is raised while another burn-in is under way.
  claim before raise(_, so_far, rounds) {
    rounds == so_far.rounds or last locks.take_turn returned _
  }

  finished_rounds = record.rounds
  while mailbox.receive(Extensions) is some((ticket, rounds)) {
    invariant only_gains_rounds(record, old record) and folder.saves_are_kept_in(record)

    var turn: io.Lock? = none
    if rounds > finished_rounds {
      turn = locks.take_turn() catch e {
        Extensions.reply(ticket, :refused("{e}"))
        continue
      }
    }

    Extensions.reply(ticket, answer(folder, edit record, rounds))
    if record.rounds > finished_rounds { return turn }
  }

  none
}

fn answer(folder: Folder, edit record: Record, rounds: Rounds) -> Answer {
  claim if result is :confirmed { record.rounds == rounds and is_on_disk(folder, record) }

  if rounds < record.rounds {
    return :refused("the folder has {record.rounds} rounds, and they can't be lowered")
  }

  raise(folder, edit record, rounds) catch e { return :refused("{e}") }
  :confirmed
}

pub fn raise(folder: Folder, edit record: Record, rounds: Rounds) {
  proved require rounds >= record.rounds
  claim if succeeds { record.rounds == rounds and is_on_disk(folder, record) }
  claim only_gains_rounds(record, old record)
  claim before Folder.save(place, saved) {
    place == folder and only_gains_rounds(saved, old record)
  }

  claim Folder.save.calls.size <= 1
  claim every Folder.save(place, saved) returned _ { place == folder and record.keeps(saved) }

  // A save can fail with its file already in place, so even the folder's own number is synced.
  if rounds == record.rounds and folder.has_record(record) { return folder.sync() }

  var raised = record
  raised.raise_rounds(rounds)
  save_without_blocking(folder, raised) catch e {
    // If the new number is in the file after all, the next save mustn't lower it.
    if not folder.has_record(record) { record = raised }
    fail e
  }

  record = raised
}

// The tests may have made the disk slow, and the stopwatch would take a long wait for a freeze.
fn save_without_blocking(folder: Folder, record: Record) {
  tasks.uncanceled(forever, () => {
    cores.without_blocking(() => folder.save(record)) catch cores.Interrupted(_) {
      panic("this save has no time limit, and can't be canceled")
    }
  })
}

spec fn only_gains_rounds(later: Record, earlier: Record) -> Bool {
  later.keeps(earlier)
    and later.has_plan_of(earlier)
    and later.attempts == earlier.attempts
    and later.running == earlier.running
}

spec fn is_on_disk(folder: Folder, record: Record) -> Bool {
  Folder.save(folder, record) returned _
    or (Folder.has_record(folder, record) returned true and Folder.sync(folder) returned _)
}
