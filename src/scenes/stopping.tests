// A requested shutdown is never a failure, and never wipes out an earlier one.
import exec { Script }
import tasks
import server/scenarios { DiskFault, power_loss, set_disk_fault, start_command, wait }
import ../main {
  ask_status, ask_to_stop, fill_disk, on_laptop, outcomes, refusal, run_line, saved, script,
  stopped,
}

with scenarios

test "a signal stops the burn-in, which later runs that trial again in full" {
  on_laptop(() => {
    process = start_command(run_line)
    wait(110s)
    process.signal(each(:term, :int, :hup, :quit, :tstp))
    expect process.wait_for_exit(1s) == 0
    power_loss()
    expect outcomes()[1..] == [:stopped] and saved().running is none

    _ = start_command(run_line)
    wait(59s)
    expect saved().running?.trial == :alone("cpu")
    wait(6m)
    expect ask_status().exit_code == 0
  })
}

test "a shutdown is recorded even if the power goes before a slow test has exited" {
  on_laptop(() => {
    script("churn", Script { steps: [:sleep(24h)], ignores_signals: true })
    process = start_command(run_line)

    // At 65s, the trial's time is up and the daemon is already waiting for that test.
    wait(each(30s, 65s))
    process.signal(:int)
    wait(500ms)
    process.signal(:int)
    expect process.wait_for_exit(500ms) is none
    power_loss()
    expect outcomes() == [:stopped] and saved().running is none
  })
}

test "a shutdown in the middle of a save isn't a freeze" {
  on_laptop(() => {
    process = start_command(run_line)
    wait(59s)
    set_disk_fault(:slow(1s))
    wait(500ms * each(1..20))
    process.signal(:term)
    expect process.wait_for_exit(1m) == 0
    power_loss()
    expect saved().running is none and not saved().attempts.any(attempt => attempt.is_failure())
  })
}

test "a shutdown that reaches a test before the daemon isn't a failure" {
  on_laptop(() => {
    script("spin", Script { steps: [:sleep(30s)], code: 143 })
    process = start_command(run_line)
    wait(31s)
    process.signal(:term)
    expect process.wait_for_exit(1s) == 0 and outcomes() == [:stopped]
  })
}

test "an error counts if the shutdown comes more than two seconds after it" {
  on_laptop(() => {
    script("spin", Script { steps: [:sleep(30s)], code: 143 })
    script("churn", Script { steps: [:sleep(24h)], ignores_signals: true })
    process = start_command(run_line)
    is_late = each(false, true)
    wait(if is_late { 32.1s } else { 31.9s })
    process.signal(:term)
    expect process.wait_for_exit(20s) == 0
    expect outcomes() == if is_late { [:test_failed("cpu", :exited(143))] } else { [:stopped] }
  })
}

test "a failure isn't forgotten if a shutdown comes while the other tests are stopping" {
  on_laptop(() => {
    script("spin", Script { steps: [:sleep(30s)], code: 1 })
    script("churn", Script { steps: [:sleep(24h)], ignores_signals: true })
    process = start_command(run_line)
    wait(35s)
    process.signal(:term)
    expect process.wait_for_exit(20s) == 0 and outcomes() == [:test_failed("cpu", :exited(1))]
  })
}

test "several callers can ask at once, and a stop is on the disk before it's confirmed" {
  on_laptop(() => {
    _ = start_command(run_line)
    wait(10s)
    simulate(only: [], () => {
      expect tasks.map_index(3, _ => ask_status().stdout.contains("Running now")).all(yes => yes)
      stops = tasks.map_index(2, _ => ask_to_stop())
      expect stops.has(stopped)
    })

    power_loss()
    expect outcomes() == [:stopped] and saved().running is none
  })
}

test "a stop that couldn't be recorded isn't confirmed" {
  on_laptop(() => {
    process = start_command(run_line)
    wait(10s)
    set_disk_fault(each(DiskFault.error, DiskFault.error_after(1)))
    expect ask_to_stop() == refusal("the daemon has stopped, but couldn't record that")
    expect process.wait_for_exit(1s) == 2
  })
}

test "a stop is recorded even if a test has filled the disk" {
  on_laptop(() => {
    _ = start_command(run_line)
    wait(10s)
    fill_disk()
    expect ask_to_stop() == stopped
    power_loss()
    expect outcomes() == [:stopped] and saved().running is none
  })
}

test "whatever fails, a stop that was confirmed is never taken for a freeze" {
  on_laptop(() => {
    _ = start_command(run_line)
    wait(10s)
    result = simulate(() => ask_to_stop())
    power_loss()
    if result == stopped { expect outcomes() == [:stopped] and saved().running is none }
  })
}
