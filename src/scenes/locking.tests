// One daemon works at a time, on a folder and on a laptop, and callers can tell whether it's there.
import exec { Script }
import io
import tasks
import server/scenarios { read_file, run_command, set_disk_fault, start_command, wait, write_file }
import ../main {
  ask_status, ask_to_stop, commands_started, on_laptop, outcomes, refusal, run_line, saved, script,
  stopped, under_way,
}

with scenarios

test "a second daemon is turned away, and doesn't take the first one's trial for a freeze" {
  on_laptop(() => {
    _ = start_command(run_line)
    wait(10s)
    expect run_command(run_line) == refusal(under_way)
    expect outcomes().is_empty() and commands_started().size == 3

    wait(8m)
    expect run_command(run_line) == refusal("another daemon is using burn")
  })
}

test "a daemon whose folder was moved away doesn't save over the next daemon's failure" {
  on_laptop(() => {
    _ = start_command(run_line)
    wait(10s)
    io.rename("burn", "earlier")

    write_file("other", "memory: crash")
    script("crash", Script { code: 1 })
    _ = start_command("run --folder burn --tests other --time 1m")
    wait(10s)
    expect ask_status().exit_code == 1
    wait(10m)
    expect ask_status().exit_code == 1
  })
}

type Meddling = leave_alone | move_folder | remove_folder | empty_folder | remove_other_files

fn meddle(how: Meddling) {
  match how {
    :leave_alone => {}
    :move_folder => io.rename("burn", "earlier")
    :remove_folder => io.remove_tree("burn")
    :empty_folder => remove_all_but([])
    // No file is needed to keep a second daemon out, since the lock is on the folder itself.
    :remove_other_files => remove_all_but(["record.json", "control.sock"])
  }
}

fn remove_all_but(kept: [Str]) {
  for name in io.list_names("burn") {
    if not kept.has(name) { io.remove_tree("burn/{name}") }
  }
}

test "whatever is done to the folder, two daemons never share it, and none is out of reach" {
  on_laptop(() => {
    first = start_command(run_line)

    // In the middle of a trial, just before a save, and after the verdict.
    wait(each(10s, 59.9s, 8m))
    meddle(each(Meddling.all))
    second = start_command("run --folder burn --tests tests --time 2m")
    wait(2s)
    expect first.exit_code() == 2 or second.exit_code() == 2

    // The record is never the work of a daemon that has lost the folder.
    is_second_in_charge = second.exit_code() is none
    for _ in 0..30 {
      if read_file("burn/record.json") is not none {
        expect saved().plan.trial_time == if is_second_in_charge { 2m } else { 1m }
        expect not saved().attempts.any(attempt => attempt.is_failure())
      }

      wait(30s)
    }

    _ = ask_to_stop()
    expect first.wait_for_exit(1s) is not none and second.wait_for_exit(1s) is not none
  })
}

test "a burn-in keeps another folder's out until it has its verdict" {
  on_laptop(() => {
    first = start_command(run_line)
    wait(10s)
    write_file("other", "memory: fill")
    other_run = "run --folder two --tests other --time 1m"
    second = start_command(other_run)
    wait(1s)
    expect not commands_started().has("fill")
    expect second.exit_code() == 2 and second.stderr() == refusal(under_way).stderr
    expect not io.exists("two")

    wait(7m)
    _ = start_command(other_run)
    wait(1s)
    expect commands_started().last() == "fill"
    expect first.exit_code() is none and ask_status().exit_code == 0 and outcomes().size == 7
  })
}

type FolderNumber = Int where 0 <= it < 3
type Move = start(FolderNumber) | start_all | stop(FolderNumber) | kill(FolderNumber) | wait_a_trial
type Moves = List<Move> where it.size <= 10
data Daemon { folder: Int, process: scenarios.HostProcess }

fn start_daemon(folder: Int) -> Daemon {
  Daemon { folder, process: start_command("run --folder f{folder} --tests tests --time 20s") }
}

// Whether the daemon is still there, and has yet to give its verdict.
fn Daemon.is_busy(self) -> Bool {
  log = @process.stderr()
  @process.exit_code() is none
    and not ["PASSED", "FAILED", "INCONCLUSIVE"].any(verdict => log.contains(verdict))
}

test "however daemons come and go, one works at a time, and an idle laptop takes any" (
  moves: Moves,
) {
  on_laptop(() => {
    write_file("tests", "cpu: spin")
    var daemons = List<Daemon>()
    for move in moves {
      was_busy = daemons.any(daemon => daemon.is_busy())
      taken = daemons.filter(daemon => daemon.process.exit_code() is none).map(it => it.folder)
      earlier = daemons.size
      match move {
        :start(folder) => daemons.push(start_daemon(folder))
        :start_all => for folder in 0..3 { daemons.push(start_daemon(folder)) }
        :stop(folder) => _ = run_command("stop --folder f{folder}")
        :kill(folder) => for daemon in daemons {
          if daemon.folder == folder and daemon.process.exit_code() is none {
            daemon.process.signal(:kill)
          }
        }
        :wait_a_trial => wait(18s)
      }

      wait(3s)
      expect daemons.count(daemon => daemon.is_busy()) <= 1

      // A newcomer is only turned away by a burn-in, or by a daemon that has its folder.
      is_busy = daemons.any(daemon => daemon.is_busy())
      for newcomer in daemons[earlier..] {
        if newcomer.process.exit_code() is some(code) {
          expect code == 2 and (was_busy or is_busy or taken.has(newcomer.folder))
          expect not newcomer.process.stderr().contains("attempt")
        }
      }
    }
  })
}

type Mishap = start | start_refused | kill | terminate | remove_socket | slow_disk | none_at_all
type Pause = Int where 0 <= it <= 3000
type Mishaps = List<(Mishap, Pause)> where it.size <= 12

// The number of the attempt that the record calls running, and whether its daemon is still there.
fn open_attempt(daemons: [scenarios.HostProcess]) -> (Int, Bool)? {
  if read_file("burn/record.json") is none or saved().running is none { return none }
  number = saved().attempts.size + 1
  (number, daemons.any(it => it.exit_code() is none and it.stderr().contains("attempt {number},")))
}

test "whatever happens, an open attempt is a possible freeze exactly if its daemon has gone" (
  mishaps: Mishaps,
) {
  on_laptop(() => {
    var daemons: List<scenarios.HostProcess> = [start_command(run_line)]
    wait(1s)
    for (mishap, pause_ms) in mishaps {
      match mishap {
        :start => daemons.push(start_command(run_line))
        :start_refused => daemons.push(start_command("run --folder burn --tests tests --time 2m"))
        :kill | :terminate => for daemon in daemons {
          if daemon.exit_code() is none {
            daemon.signal(if mishap is :kill { :kill } else { :term })
          }
        }
        :remove_socket => io.remove("burn/control.sock", durable: false)
        :slow_disk => set_disk_fault(:slow(1s))
        :none_at_all => {}
      }

      wait(Duration.from_ms(pause_ms))
      before = open_attempt(daemons)
      result = ask_status()

      // A daemon that's starting or stopping may hang up, and then there's no report.
      if before is some((_, is_live))
          and before == open_attempt(daemons)
          and result.exit_code != 2 {
        expect result.stdout.contains("Running now") == is_live
        expect result.stdout.contains("cut off") == not is_live
      }
    }
  })
}

test "a killed daemon's trial is a possible freeze all the while that the next daemon starts" {
  on_laptop(() => {
    first = start_command(run_line)
    wait(10s)
    first.signal(:kill)
    wait(1s)
    if each(false, true) { io.remove("burn/control.sock") }
    set_disk_fault(:slow(1s))
    _ = start_command(run_line)
    while saved().attempts.is_empty() {
      expect ask_status().stdout.contains("cut off during all together") or outcomes().size == 1
      wait(100ms)
    }
  })
}

test "callers who look for the daemon don't turn it away, or take its trial for a freeze" {
  on_laptop(() => {
    _ = start_command(run_line)
    wait(10s)
    expect ask_to_stop() == stopped
    wait(1s)
    process = simulate(only: [], () => {
      started = start_command(run_line)
      _ = tasks.map_index(3, _ => {
        for _ in 0..4 { expect not ask_status().stdout.contains("freeze") }
      })

      started
    })

    wait(10s)
    expect process.exit_code() is none and saved().running is not none
  })
}
