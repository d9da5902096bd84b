// Whole burn-ins, from the first trial to each of the verdicts.
import exec { Script }
import server/scenarios { power_loss, read_file, start_command, wait }
import ../diagnosis
import ../main {
  ask_status, ask_to_stop, commands_started, on_laptop, outcomes, refusal, run_line, saved, script,
  stopped,
}
import ../trials { Trial }

with scenarios

test "a sound laptop runs each trial for its full time, and passes" {
  on_laptop(() => {
    expect ask_status() == refusal("no burn-in has been started in that folder")
    process = start_command(run_line)
    wait(419s)
    expect saved().running?.trial == :pair("disk", "gpu")
    wait(5s)
    expect process.stderr().ends_with("PASSED: every test and pairing ran its full time.\n")
    expect commands_started().join(" ")
      == "spin churn draw spin churn draw spin churn spin draw churn draw"
    expect ask_status().exit_code == 0 and ask_status().stdout.count("  passed") == 7
  })
}

// Keeps starting the daemon until it has a verdict. The laptop freezes ten seconds into any trial
// that `is_fatal` picks, and the volunteer then cuts its power.
fn burn_in_with_freezes(is_fatal: fn(Trial) -> Bool) {
  _ = start_command(run_line)
  wait(10s)
  while saved().running is some(running) {
    if is_fatal(running.trial) {
      power_loss()
      expect ask_status().stdout.contains("cut off during {running.trial.title()}")
      _ = start_command(run_line)
      wait(10s)
    } else {
      wait(1m)
    }
  }
}

test "a freeze is narrowed down to the pair that causes it" {
  on_laptop(() => {
    burn_in_with_freezes(trial => trial.includes("cpu") and trial.includes("gpu"))
    expect diagnosis.blamed(saved()) == [:pair("cpu", "gpu")]
    expect ask_status().exit_code == 1
  })
}

test "a test that exits with an error ends its trial, and is blamed once it does so alone" {
  on_laptop(() => {
    script("churn", Script { steps: [:sleep(5s), :stdout("bad sector")], code: 3 })
    _ = start_command(run_line)
    wait(10s)
    expect outcomes() == [:test_failed("disk", :exited(3))] and diagnosis.blamed(saved()).is_empty()
    expect read_file("burn/logs/1/disk.log") == "bad sector"
    wait(5m)
    expect diagnosis.blamed(saved()) == [:alone("disk")] and ask_status().exit_code == 1
  })
}

test "one power cut leaves the laptop inconclusive" {
  on_laptop(() => {
    burn_in_with_freezes(_ => saved().attempts.size == 2)
    result = ask_status()
    expect result.stdout.starts_with("INCONCLUSIVE: ")
    expect result.exit_code == 3 and result.stdout.contains("Unexplained:\n  disk alone  attempt 3")
  })
}

test "a verdict and its report are the same after a stop, and after a restart" {
  on_laptop(() => {
    burn_in_with_freezes(trial => trial.includes("disk"))
    live = ask_status()
    expect live.exit_code == 1 and live.stdout.starts_with("FAILED: ")
    starts = commands_started().size
    expect ask_to_stop() == stopped
    power_loss()
    expect ask_status() == live

    _ = start_command(run_line)
    wait(10m)
    expect ask_status() == live and commands_started().size == starts
  })
}
