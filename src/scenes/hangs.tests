// A trial only counts the time that the laptop worked, and a hang of 30 seconds is a freeze.
import exec { Script }
import io
import server/scenarios { main_host, move_clock, set_disk_fault, start_command, wait, write_file }
import ../locks
import ../main {
  ask_status, ask_to_stop, commands_started, on_laptop, outcomes, run_line, saved, script, stopped,
  suspend,
}

with scenarios

test "setting the date doesn't shorten a trial, or interrupt it" {
  on_laptop(() => {
    _ = start_command(run_line)
    wait(30s)
    move_clock(each(24h, -24h))
    wait(29s)
    expect outcomes().is_empty()
    wait(2s)
    expect outcomes() is [:completed(_)]
  })
}

test "a trial that the laptop slept through is run again, and the laptop can still pass" {
  on_laptop(() => {
    _ = start_command(run_line)
    wait(30s)
    suspend()
    wait(50s)
    expect outcomes() == [:slept] and saved().running?.trial == :all_together
    wait(7m)
    expect ask_status().exit_code == 0
  })
}

test "a hang makes the trial that much longer, and is no failure" {
  on_laptop(() => {
    write_file("tests", "mem: sleep 600")
    (time, hang, count) = each((10s, 20s, 1), (50s, 25s, 2))
    _ = start_command("run --folder burn --tests tests --time {time}")
    for _ in 0..count {
      wait(1s)
      main_host().pause(hang)
      wait(hang)
    }

    // It may end a second early or late for each hang.
    wait(time - 2s * count)
    expect outcomes().is_empty()
    wait(2s * count + 100ms)
    expect outcomes() is [:completed(_)] and ask_status().exit_code == 0
  })
}

// In milliseconds, how long the laptop works, and for how long it then hangs.
type Work = Int where 1 <= it <= 2000
type Hang = Int where 0 <= it <= 29_700
type Spells = List<(Work, Hang)> where it.size <= 8

test "however the laptop hangs, a pass takes the trial's time in work, and little more" (
  spells: Spells,
) {
  on_laptop(() => {
    write_file("tests", "mem: sleep 600")
    _ = start_command(run_line)
    while commands_started().is_empty() { wait(1ms) }

    // The most and the least of the time so far that may count.
    var most = 0s, least = 0s
    for (work_ms, hang_ms) in spells {
      (work, hang) = (Duration.from_ms(work_ms), Duration.from_ms(hang_ms))
      wait(work)
      main_host().pause(hang)
      wait(hang)
      most += work + if hang >= 5s { 1s } else { hang }
      least += work + if hang >= 4.7s { -1s } else { hang }
    }

    wait(1m - most - 100ms)
    expect outcomes().is_empty()
    wait(most - least + 200ms)
    expect outcomes() is [:completed(_)] and ask_status().exit_code == 0
  })
}

test "whenever it begins, a hang of 30 seconds is a freeze, and one that's a little shorter isn't" {
  on_laptop(() => {
    _ = start_command(run_line)
    wait(1s + 110ms * each(0..10))
    hang = each(29.7s, 30s, 31s)
    main_host().pause(hang)
    wait(40s)
    expect if hang >= 30s { outcomes() is [:stalled(_)] } else { outcomes().is_empty() }
  })
}

test "a freeze that the laptop comes back from counts, though the trial's time has passed" {
  on_laptop(() => {
    _ = start_command(run_line)
    wait(30s)
    main_host().pause(45s)
    wait(50s)
    expect outcomes() is [:stalled(_)]
    wait(9m)
    expect ask_status().exit_code == 3
  })
}

test "a freeze while the tests are starting counts too" {
  on_laptop(() => {
    // Taking the tests' lock while the record is being saved holds the daemon at its first start.
    set_disk_fault(:slow(1s))
    process = start_command(run_line)
    while not process.stderr().contains("starting") { wait(100ms) }
    obstacle = io.lock(locks.tests_lock())
    wait(10s)
    expect saved().running is not none and commands_started().is_empty()

    main_host().pause(45s)
    wait(50s)
    _ = take obstacle
    wait(80s)
    expect outcomes() is [:stalled(_)]
  })
}

test "it's a freeze too if starting a test again holds the trial up for 30 seconds" {
  on_laptop(() => {
    write_file("tests", "cpu: spin")
    script("spin", Script { steps: [:sleep(5s)] })
    _ = start_command(run_line)
    wait(1s)

    // This gets the tests' lock as the test ends, and so holds the daemon at its next start.
    obstacle = io.lock(locks.tests_lock())
    wait(45s)
    _ = take obstacle
    wait(5s)
    expect outcomes() is [:stalled(_)]
  })
}

test "a freeze while the tests are stopping counts too, but a test that's slow to go doesn't" {
  on_laptop(() => {
    script("churn", Script { steps: [:sleep(24h)], ignores_signals: true })
    _ = start_command(run_line)
    wait(10s)
    slow_process = io.lock(locks.tests_lock(), shared: true)

    // At 65s the daemon is waiting for a test to heed SIGTERM, and at 75s for a killed one to go.
    wait(each(55s, 65s))
    freezes = each(false, true)
    if freezes { main_host().pause(45s) }
    wait(50s)
    _ = take slow_process
    wait(10s)
    expect if freezes { outcomes() is [:stalled(_)] } else { outcomes() is [:completed(_)] }
  })
}

test "a freeze that the daemon has seen isn't forgotten at a later stop" {
  on_laptop(() => {
    _ = start_command(run_line)
    wait(10s)
    _slow_process = io.lock(locks.tests_lock(), shared: true)
    wait(55s)
    main_host().pause(45s)
    wait(55s)
    expect ask_to_stop() == stopped
    expect outcomes() is [:stalled(_)]
  })
}

test "a freeze counts in place of an error, or of a command that can't be run" {
  on_laptop(() => {
    script("spin", Script { steps: [:sleep(20s)], code: each(1, 127) })
    script("churn", Script { steps: [:sleep(24h)], ignores_signals: true })
    _ = start_command(run_line)
    wait(25s)
    main_host().pause(45s)
    wait(50s)
    expect outcomes() is [:stalled(_)]
  })
}
