// These tests run the real main on a simulated laptop.
import server/scenarios { CommandResult, run_command, write_file }

with scenarios

fn on_laptop(scene: fn()) {
  scenarios.run(main, autostart: false, files: [("tests", "cpu: spin\ndisk: churn\n")], scene)
}

test "the tests are read from a file" {
  on_laptop(() => {
    expect run_command("run --tests tests") == CommandResult { stdout: "cpu\ndisk\n" }
  })
}

test "a bad list or time is refused" {
  on_laptop(() => {
    write_file("bad", "cpu: spin\ncpu: spin\n")
    expect run_command("run --tests bad") == CommandResult {
      exit_code: 2,
      stderr: "burnin: bad: line 2: an earlier test has the same name\n",
    }

    expect run_command("run --tests gone")
      == CommandResult { exit_code: 2, stderr: "burnin: \"gone\": no such file or folder\n" }

    no_time = run_command("run --tests tests --time 0s")
    expect no_time.exit_code == 2 and no_time.stderr.contains("has to be at least 1s")
  })
}
