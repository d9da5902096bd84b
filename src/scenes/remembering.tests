// Each trial is on the disk before it starts, and what's recorded is never lost.
import server/scenarios {
  main_host, power_loss, read_file, run_command, start_command, wait, write_file,
}
import ../main {
  ask_status, brief_run, commands_started, fill_disk, on_laptop, outcomes, refusal, run_line, saved,
}

with scenarios

test "a daemon says which trial a killed one never finished, and then narrows it down" {
  on_laptop(() => {
    write_file("tests", "cpu: sleep 60\nmem: sleep 60")
    first = start_command(run_line)
    wait(10s)
    first.signal(:kill)
    wait(1s)
    second = start_command(run_line)
    wait(1s)
    expect second.stderr().lines()
      == ["cpu + mem never finished: a possible freeze", "attempt 2, cpu alone: starting"]
  })
}

// Faults strike as the first trial begins and ends, and as the next one starts.
test "whatever fails, each trial that started is remembered, and only full runs make a pass" {
  on_laptop(() => {
    write_file("tests", "cpu: spin\ndisk: churn")
    simulate(() => {
      _ = start_command(brief_run)
      wait(3s)
    })

    power_loss()
    expect commands_started().size <= commands_recorded()
    was_cut_off = read_file("burn/record.json") is not none and saved().running is not none

    _ = start_command(brief_run)
    wait(30s)
    has_failed = outcomes().any(outcome => outcome is not :completed(_) | :stopped | :not_run(_, _))
    expect has_failed or not was_cut_off
    expect ask_status().exit_code == if has_failed { 3 } else { 0 }
  })
}

// How many commands the attempts in the record would have started between them.
fn commands_recorded() -> Int {
  if read_file("burn/record.json") is none { return 0 }
  var record = saved()
  record.recover()
  record.attempts.sum(attempt => attempt.trial.tests(record.plan).size)
}

test "with no room for the next trial, the daemon ends without starting it" {
  on_laptop(() => {
    process = start_command(run_line)
    wait(10s)
    fill_disk()
    expect process.wait_for_exit(1m) == 2 and commands_started().size == 3
    expect outcomes() is [:completed(_)] and saved().running is none
  })
}

test "a damaged record is refused, and left as it is" {
  on_laptop(() => {
    damaged = each(
      "",
      `{"plan":`,
      `{"plan":{"tests":[],"trial_time":60}}`,
      `{"plan":{"tests":[{"name":"cpu","command":"spin"}],"trial_time":60},"last_drop":1}`,
    )

    write_file("burn/record.json", damaged)
    for result in [run_command(run_line), ask_status()] {
      expect result.exit_code == 2 and result.stderr.contains(`"burn/record.json" is damaged`)
    }

    expect read_file("burn/record.json") == damaged
  })
}

test "a record that can't be read isn't taken for a missing one" {
  on_laptop(() => {
    _ = start_command(run_line)
    wait(10s)
    power_loss()
    main_host().edit_disk(disk => { disk.denied = ["burn/record.json"] })
    expect run_command(run_line).exit_code == 2 and commands_started().size == 3
    expect ask_status() == refusal(`"burn/record.json": access is denied`)
  })
}

test "a freeze can't be shed by changing the tests or the time" {
  on_laptop(() => {
    _ = start_command(run_line)
    wait(10s)
    power_loss()
    write_file("fewer", "cpu: spin")
    write_file("reordered", "disk: churn\ncpu: spin\ngpu: draw")
    write_file("gentler", "cpu: rest\ndisk: churn\ngpu: draw")
    change = each("fewer --time 1m", "reordered --time 1m", "gentler --time 1m", "tests")
    result = run_command("run --folder burn --tests {change}")
    expect result.exit_code == 2 and result.stderr.contains("has results for other tests")
    expect saved().running is not none
  })
}
