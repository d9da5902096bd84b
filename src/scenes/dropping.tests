// Tests can be dropped from a folder's list, for good, unless they were in a failure.
import exec { Script }
import io
import server/scenarios { CommandResult, power_loss, run_command, start_command, wait, write_file }
import ../main {
  ask_status, ask_to_stop, attempts_under, brief_run, commands_started, first_laptop,
  folder_contents, freeze_in, move_to, on_laptop, outcomes, refusal, saved, script, second_laptop,
  stopped, trials_from, wait_for_attempt,
}

with scenarios

// Lists tests with these names, each of which runs until it's stopped.
fn list_tests(names: Str) {
  write_file("tests", names.words().map(name => "{name}: {name}-load").join("\n"))
}

fn run_with(names: Str, options: Str = "") -> scenarios.HostProcess {
  list_tests(names)
  start_command("{brief_run}{options}")
}

fn stop_in(attempt_number: Int) {
  wait_for_attempt(attempt_number)
  expect ask_to_stop() == stopped
  wait(1s)
}

fn drops_said_by(process: scenarios.HostProcess) -> List<Text> {
  process.stderr().lines().filter(line => line.contains("drop")).map(line => copy line)
}

test "a dropped test is no longer run or shown, and can't be put back" {
  on_laptop(() => {
    _ = run_with("cpu mem gpu")
    stop_in(4)
    earlier_starts = commands_started().size
    process = run_with("cpu mem")
    wait_for_attempt(5)
    expect drops_said_by(process) == ["dropped gpu from the list"]
    expect ask_status().stdout.lines().has("Runs left: 1, taking 2s if nothing more fails.")
    expect trials_from(5) == "cpu + mem" and io.exists("burn/logs/4/gpu.log")
    passed = ask_status()
    expect passed == CommandResult {
      stdout: """
        PASSED: every test and pairing ran its full time.
        Laptop: unknown unknown, serial unknown

        Trials, 2s each:
          cpu alone  passed
          mem alone  passed
          cpu + mem  passed

        """,
    }

    expect ask_to_stop() == stopped
    expect run_with("cpu mem gpu").wait_for_exit(5s) == 2 and ask_status() == passed
    again = run_with("cpu mem")
    expect again.wait_for_exit(1m) is none and drops_said_by(again).is_empty()
    expect commands_started()[earlier_starts..] == ["cpu-load", "mem-load"]
  })
}

test "after a drop, all together is run again with the tests that are left" {
  on_laptop(() => {
    _ = run_with("cpu mem gpu disk")
    expect trials_from(11) == "gpu + disk" and ask_status().exit_code == 0
    expect ask_to_stop() == stopped
    earlier_starts = commands_started().size

    _ = run_with("cpu gpu disk")
    wait_for_attempt(12)
    expect ask_status().exit_code == 4 and trials_from(12) == "all together"
    expect commands_started()[earlier_starts..] == ["cpu-load", "gpu-load", "disk-load"]
    expect ask_status().exit_code == 0 and ask_status().stdout.count("  passed") == 7

    // A later drop leaves nothing to run.
    expect ask_to_stop() == stopped
    process = run_with("cpu disk")
    expect trials_from(12) == "all together" and ask_status().exit_code == 0
    expect drops_said_by(process) == ["dropped gpu from the list"]
  })
}

test "several tests can be dropped at once, and the folder keeps its rounds and its laptop" {
  on_laptop(() => {
    move_to(first_laptop)
    _ = run_with("cpu mem gpu", " --rounds 2")
    stop_in(2)
    process = run_with("mem")
    expect trials_from(3) == "mem, mem"
    expect drops_said_by(process) == ["dropped cpu from the list", "dropped gpu from the list"]
    result = ask_status()
    expect result.exit_code == 0 and result.stdout.lines().has("Trials, 2s each, 2 rounds:")
    expect result.stdout.lines().has("Laptop: LENOVO 20L5, serial PF111")
  })
}

test "the tests that are left keep their failures through a drop" {
  on_laptop(() => {
    _ = run_with("cpu mem gpu")
    freeze_in(2)
    wait_for_attempt(3)
    power_loss()
    _ = run_with("cpu mem")
    expect trials_from(4) == "mem"
    expect ask_status().exit_code == 1 and attempts_under("Repeatable failures") == [2, 3]
    expect ask_status().stdout.contains("cpu + mem  skipped")
  })
}

test "a test that can't be run any more can be dropped" {
  on_laptop(() => {
    first = run_with("cpu mem gpu")
    wait_for_attempt(2)
    script("gpu-load", Script { code: 127 })
    expect first.wait_for_exit(1m) == 2
    expect first.stderr().contains("attempt 4, gpu alone: gpu names a program that is missing")

    _ = run_with("cpu mem")
    expect trials_from(5) == "cpu + mem" and ask_status().exit_code == 0
  })
}

test "a drop that comes with any other change is refused" {
  on_laptop(() => {
    _ = run_with("cpu mem gpu")
    stop_in(4)
    before = (ask_status(), folder_contents())
    (list, time) = each(
      ("mem: mem-load\ncpu: cpu-load", "2s"),
      ("cpu: sleep 61\nmem: mem-load", "2s"),
      ("cpu: cpu-load\nmem: mem-load\ndisk: disk-load", "2s"),
      ("cpu: cpu-load\nmem: mem-load", "3s"),
    )

    write_file("tests", list)
    expect run_command("run --folder burn --tests tests --time {time}")
      == refusal(`"burn" has results for other tests or another --time`)
    expect (ask_status(), folder_contents()) == before
  })
}

test "a test that was in a failure can't be dropped, and the others then stay too" {
  on_laptop(() => {
    _ = run_with("cpu mem gpu")

    // These are all together, gpu alone and cpu + gpu.
    number = each(1, 4, 6)
    wait_for_attempt(number)
    power_loss()
    has_verdict = each(false, true)
    if has_verdict {
      _ = start_command(brief_run)
      wait(1m)
      expect ask_to_stop() == stopped and ask_status().exit_code == 3
    }

    before = (ask_status(), folder_contents())
    process = run_with(if number == 1 { "cpu mem" } else { "cpu" }, " --rounds 2")
    expect process.wait_for_exit(5s) == 2 and (ask_status(), folder_contents()) == before
    why = "gpu can't be dropped, as it was in failed attempt {number}"
    expect drops_said_by(process) == [`burnin: "burn" has results for other tests, and ` + why]
  })
}

test "before there's a result, a shorter list is just a new one" {
  on_laptop(() => {
    _ = run_with("cpu mem gpu")
    stop_in(1)
    process = run_with("cpu mem")
    stop_in(1)
    expect drops_said_by(process).is_empty()
    _ = run_with("cpu mem gpu")
    wait_for_attempt(1)
    expect saved().running?.trial == :all_together
  })
}

test "a dropped test can't come back, even if every result had it" {
  on_laptop(() => {
    _ = run_with("cpu mem gpu")
    stop_in(2)
    _ = run_with("cpu mem")
    stop_in(3)
    expect run_with(each("cpu mem gpu", "gpu", "disk")).wait_for_exit(5s) == 2
  })
}

type Hindrance = no_socket | another_laptop | another_burn_in | bad_rounds

test "a run that's refused for any other reason drops nothing" {
  on_laptop(() => {
    move_to(first_laptop)
    _ = run_with("cpu mem gpu")
    stop_in(4)
    before = saved()
    var options = ""
    match each(Hindrance.all) {
      :no_socket => {
        io.remove("burn/control.sock")
        io.make_folders("burn/control.sock")
      }
      :another_laptop => move_to(second_laptop)
      :another_burn_in => {
        _ = start_command("run --folder two --tests tests")
        wait(1s)
      }
      :bad_rounds => options = " --rounds 21"
    }

    process = run_with("cpu mem", options)
    expect process.wait_for_exit(5s) == 2 and drops_said_by(process).is_empty()
    expect saved() == before
  })
}

test "of several runs that drop different tests at once, just one does" {
  on_laptop(() => {
    _ = run_with("cpu mem gpu")
    stop_in(2)
    write_file("no_mem", "cpu: cpu-load\ngpu: gpu-load")
    write_file("no_gpu", "cpu: cpu-load\nmem: mem-load")
    rivals = simulate(only: [], () => {
      started = ["no_mem", "no_gpu"].map(list => {
        start_command("run --folder burn --tests {list} --time 2s")
      })

      wait(10s)
      started
    })

    wait(1m)
    drops = rivals.flat_map(rival => drops_said_by(rival))
    gone = if saved().plan.tests[1].name == "mem" { "gpu" } else { "mem" }
    expect drops == ["dropped {gone} from the list"] and ask_status().exit_code == 0
    expect commands_started().count(command => command == "{gone}-load") == 1
  })
}

test "whatever fails, a drop that was announced stands, and no attempt is lost" {
  on_laptop(() => {
    _ = run_with("cpu mem gpu")
    stop_in(4)
    before = saved()
    earlier_starts = commands_started().size
    list_tests("cpu mem")
    process = simulate(() => {
      started = start_command(brief_run)
      wait(1s)
      started
    })

    power_loss()
    expect saved().attempts[..4] == before.attempts
    was_announced = drops_said_by(process).has("dropped gpu from the list")
    if was_announced { expect saved().plan.tests.size == 2 }

    _ = start_command(brief_run)
    wait(30s)
    has_failed = saved().attempts.any(attempt => attempt.is_failure())
    expect ask_status().exit_code == if has_failed { 3 } else { 0 }
    expect not commands_started()[earlier_starts..].has("gpu-load")
    if not has_failed {
      expect outcomes().count(outcome => outcome is :completed(_)) == 4
    }
  })
}
