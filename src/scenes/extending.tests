// `extend` raises a running daemon's rounds, and a number that it confirms is never lost.
import exec
import io
import tasks
import server/scenarios {
  CommandResult, power_loss, run_command, set_disk_fault, start_command, wait, write_file,
}
import ../diagnosis
import ../locks
import ../main {
  ask_for, ask_status, ask_to_stop, attempts_under, brief_run, commands_started, fill_disk,
  freeze_in, on_laptop, on_laptop_with_pair, outcomes, refusal, run_line, saved, stopped,
  trials_from, under_way,
}

with scenarios

fn confirmed(rounds: Int) -> CommandResult { CommandResult { stdout: "Rounds: {rounds}.\n" } }

test "extend puts a daemon that has passed back to work" {
  on_laptop_with_pair(() => {
    _ = start_command(brief_run)
    expect trials_from(1) == "cpu + gpu, cpu, gpu" and ask_status().exit_code == 0
    expect ask_for(2) == confirmed(2) and ask_status().exit_code == 4
    expect trials_from(4) == "cpu, gpu, cpu + gpu" and ask_status().exit_code == 0

    before = saved()
    expect ask_for(2) == confirmed(2)
    expect ask_for(1) == refusal("the folder has 2 rounds, and they can't be lowered")
    wait(10s)
    expect saved() == before and commands_started().size == 8
  })
}

test "extend narrows down a failure of all the tests together" {
  on_laptop(() => {
    write_file("tests", "cpu: spin\nmem: fill\ngpu: draw")
    _ = start_command(brief_run)
    for number in [1, 8] { freeze_in(number) }
    expect trials_from(14) == "mem + gpu" and ask_status().exit_code == 1
    expect diagnosis.blamed(saved()) == [:all_together]

    expect ask_for(2) == confirmed(2) and ask_status().exit_code == 4
    for number in [19, 23] { freeze_in(number) }
    expect trials_from(28) == "mem + gpu" and ask_status().exit_code == 1
    expect diagnosis.blamed(saved()) == [:pair("cpu", "gpu")]
    expect ask_status().stdout.contains("all together  skipped")
    expect attempts_under("Repeatable failures") == [19, 23]
    expect attempts_under("Failures that those account for") == [1, 8]
  })
}

test "extend leaves a trial undisturbed, and its number outlasts a freeze in that trial" {
  on_laptop_with_pair(() => {
    longer_run = "run --folder burn --tests tests --time 10s"
    _ = start_command(longer_run)
    wait(3s)
    expect ask_for(3) == confirmed(3)
    wait(6s)
    expect Exec.signals.is_empty() and commands_started().size == 2

    if each(true, false) {
      power_loss()
      process = start_command("{longer_run} --rounds 2")
      wait(1s)
      expect process.stderr().contains("the folder has 3 rounds") and outcomes() == [:interrupted]
    } else {
      wait(2s)
      expect outcomes() == [:completed(10s)]
    }

    expect saved().rounds == 3 and saved().running?.trial == :alone("cpu")
  })
}

test "extend takes its turn with other burn-ins" {
  on_laptop_with_pair(() => {
    _ = start_command(brief_run)
    wait(10s)
    passed = ask_status()
    _ = start_command("run --folder two --tests tests --time 2s")
    wait(1s)
    expect ask_for(2) == refusal(under_way) and ask_for(1) == confirmed(1)
    expect passed.exit_code == 0 and ask_status() == passed

    wait(10s)
    expect ask_for(2) == confirmed(2)
    third_run = "run --folder three --tests tests"
    expect run_command(third_run) == refusal(under_way)

    wait(10s)
    third = start_command(third_run)
    expect third.wait_for_exit(5s) is none
  })
}

test "extend is answered while the daemon waits for an earlier test to go" {
  on_laptop_with_pair(() => {
    _earlier_test = io.lock(locks.tests_lock(), shared: true)
    _ = start_command(brief_run)
    wait(1s)
    expect ask_for(2) == confirmed(2) and saved().rounds == 2 and commands_started().is_empty()
  })
}

test "a failure with no trial left to do stands, and the laptop stays free" {
  on_laptop(() => {
    write_file("tests", "cpu: spin")
    _ = start_command(brief_run)
    for number in [1, 2] { freeze_in(number) }
    wait(1s)
    expect ask_for(5) == confirmed(5) and ask_status().exit_code == 1
    expect start_command("run --folder two --tests tests").wait_for_exit(5s) is none
  })
}

test "several callers can extend and stop at once, and the highest number confirmed is kept" {
  on_laptop_with_pair(() => {
    process = start_command(brief_run)

    // In a trial, as one ends, as the last one ends, and after the verdict.
    wait(each(1s, 2s, 6s, 10s))
    (results, stop) = simulate(only: [], () => {
      tasks.all(() => tasks.map([3, 4, 2], rounds => (rounds, ask_for(rounds))), ask_to_stop)
    })

    expect stop == stopped and process.wait_for_exit(1s) == 0
    power_loss()
    expect saved().running is none and not saved().attempts.any(attempt => attempt.is_failure())
    for (rounds, result) in results {
      expect if result == confirmed(rounds) {
        saved().rounds >= rounds
      } else {
        result.exit_code == 2
      }
    }
  })
}

test "callers who extend at once get the highest number, and no attempt is lost" {
  on_laptop_with_pair(() => {
    _ = start_command(brief_run)
    wait(each(1s, 2s, 6s, 10s))
    results = simulate(only: [], () => tasks.map([2, 3, 2], rounds => ask_for(rounds)))
    expect results[1] == confirmed(3)
    wait(20s)
    expect ask_status().exit_code == 0 and outcomes().size == 9 and commands_started().size == 12
  })
}

test "a full disk refuses more rounds, and the trial carries on" {
  on_laptop(() => {
    _ = start_command(run_line)
    wait(10s)
    fill_disk()
    expect ask_for(2).exit_code == 2 and ask_for(1) == confirmed(1)
    wait(1m)
    expect outcomes() == [:completed(1m)] and saved().rounds == 1
  })
}

test "a number that a failed save left in the record isn't lowered, or confirmed too soon" {
  on_laptop_with_pair(() => {
    process = start_command(brief_run)
    had_verdict = each(false, true)
    wait(if had_verdict { 10s } else { 1s })

    // The new file is synced and put in place, and then its name can't be synced.
    set_disk_fault(:error_after(1))
    expect ask_for(2).exit_code == 2 and saved().rounds == 2
    expect ask_for(2).exit_code == 2
    set_disk_fault(:ok)

    // A daemon that went back to work couldn't record its next trial, and so has ended.
    if had_verdict {
      expect process.exit_code() == 2
      _ = start_command(brief_run)
    }

    wait(20s)
    expect saved().rounds == 2 and outcomes().size == 6
  })
}

test "whatever fails, the rounds never go down, and a confirmed number outlasts a freeze" {
  on_laptop_with_pair(() => {
    _ = start_command(brief_run)
    wait(each(1s, 10s))
    results = simulate(() => [ask_for(3), ask_for(3)])
    if each(true, false) {
      seen = saved().rounds
      wait(3s)
      expect saved().rounds >= seen
    }

    power_loss()
    if results.has(confirmed(3)) { expect saved().rounds == 3 }
  })
}
