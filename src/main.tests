// These tests run the real main on a simulated laptop.
import server/scenarios { CommandResult, power_loss, read_file, run_command, write_file }

with scenarios

const run_line = "run --folder burn --tests tests --time 1m"
const three_tests = "cpu: spin\ndisk: churn\ngpu: draw\n"

fn on_laptop(scene: fn()) {
  scenarios.run(main, autostart: false, files: [("tests", three_tests)], scene)
}

fn ask_status() -> CommandResult { run_command("status --folder burn") }

fn refusal(message: Str) -> CommandResult {
  CommandResult { exit_code: 2, stderr: "burnin: {message}\n" }
}

test "a new burn-in is remembered, with every trial to do" {
  on_laptop(() => {
    expect ask_status() == refusal("no burn-in has been started in that folder")
    expect run_command(run_line) == CommandResult {}
    power_loss()
    expect ask_status().exit_code == 4 and ask_status().stdout.count("to do") == 7
  })
}

test "a bad list or time is refused" {
  on_laptop(() => {
    write_file("tests", "cpu: spin\ncpu: spin\n")
    expect run_command(run_line) == refusal(`"tests": line 2: an earlier test has the same name`)
    expect run_command("run --folder burn --tests gone")
      == refusal(`"gone": no such file or folder`)

    no_time = run_command("run --folder burn --tests tests --time 0s")
    expect no_time.exit_code == 2 and no_time.stderr.contains("has to be at least 1s")
  })
}

test "a damaged record is refused, and left as it is" {
  on_laptop(() => {
    damaged = each("", `{"plan":`, `{"plan":{"tests":[],"trial_time":60}}`)
    write_file("burn/record.json", damaged)
    for result in [run_command(run_line), ask_status()] {
      expect result.exit_code == 2 and result.stderr.contains(`"burn/record.json" is damaged`)
    }

    expect read_file("burn/record.json") == damaged
  })
}
