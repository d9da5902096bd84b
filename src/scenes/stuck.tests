// A test that can't be killed is an interruption. Holding the tests' lock stands in for one.
import exec { Script }
import io
import server/scenarios { start_command, wait }
import ../locks
import ../main {
  ask_to_stop, commands_started, on_laptop, outcomes, run_line, saved, script, stopped, suspend,
}

with scenarios

test "a test that can't be killed counts against its trial, and no other runs beside it" {
  on_laptop(() => {
    process = start_command(run_line)
    wait(10s)
    hung_process = io.lock(locks.tests_lock(), shared: true)
    expect process.wait_for_exit(10m) == 2 and process.stderr().contains("restart the laptop")
    expect outcomes() == [:stuck] and commands_started().size == 3

    _ = start_command(run_line)
    wait(1m)
    expect commands_started().size == 3
    _ = take hung_process
    wait(1s)
    expect saved().running?.trial == :alone("cpu")
  })
}

test "a test that can't be killed counts even if the trial ended early" {
  on_laptop(() => {
    has_slept = each(true, false)
    if not has_slept { script("spin", Script { steps: [:sleep(30s)], code: 1 }) }
    process = start_command(run_line)
    wait(10s)
    _hung_process = io.lock(locks.tests_lock(), shared: true)
    if has_slept { suspend() }
    expect process.wait_for_exit(10m) == 2 and process.stderr().contains("restart the laptop")
    expect outcomes() == [:stuck]
  })
}

test "a stop while the daemon waits for a killed test to go isn't a failure" {
  on_laptop(() => {
    _ = start_command(run_line)
    wait(10s)
    _slow_process = io.lock(locks.tests_lock(), shared: true)
    wait(1m)
    expect ask_to_stop() == stopped and outcomes() == [:stopped]
  })
}

test "a stop during that wait doesn't wipe out an error" {
  on_laptop(() => {
    script("spin", Script { steps: [:sleep(30s)], code: 1 })
    _ = start_command(run_line)
    wait(10s)
    _slow_process = io.lock(locks.tests_lock(), shared: true)
    wait(1m)
    expect ask_to_stop() == stopped and outcomes() == [:test_failed("cpu", :exited(1))]
  })
}
