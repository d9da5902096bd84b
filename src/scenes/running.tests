// A trial keeps its tests running for its time, and hears how each of them ends.
import exec { Script }
import unix
import server/scenarios { run_command, start_command, wait, write_file }
import ../main { ask_status, commands_started, on_laptop, outcomes, run_line, script }
import ../pipelines
import ../record { Outcome }
import ../stopwatch

with scenarios

test "a trial lasts ten minutes unless --time says otherwise, and a test has ten seconds to stop" {
  on_laptop(() => {
    script("churn", Script { steps: [:sleep(24h)], ignores_signals: true })
    _ = start_command("run --folder burn --tests tests")
    wait(599s)
    expect Exec.signals.is_empty()
    wait(10s)
    expect outcomes().is_empty() and Exec.signals.count(sent => sent is :term) == 3
    wait(2s)
    expect outcomes() == [:completed(10m)]
  })
}

test "a test that finishes early is started again" {
  on_laptop(() => {
    script("draw", Script { steps: [:sleep(25s)] })
    _ = start_command(run_line)
    wait(59s)
    expect commands_started() == ["spin", "churn", "draw", "draw", "draw"]
    expect outcomes().is_empty()
  })
}

test "every test of a large trial is started, and started again when it finishes" {
  on_laptop(() => {
    commands: List<Text> = List.filled_by(12, number => "work{number}")
    write_file("tests", commands.map(command => "{command}: {command}").join("\n"))
    for command in commands { script(command, Script { steps: [:sleep(25s)] }) }
    _ = start_command(run_line)
    wait(10s)
    expect commands_started() == commands
    wait(20s)
    expect commands_started()[commands.size..].sorted() == commands.sorted()
  })
}

test "an error in a trial's last moment keeps it from completing" {
  on_laptop(() => {
    script("draw", Script { steps: [:sleep(59.9s)], code: 1 })
    _ = start_command(run_line)
    wait(70s)
    expect outcomes() == [:test_failed("gpu", :exited(1))]
  })
}

test "an alarm ends the trial as an exit would, whatever the line does next" {
  on_laptop(() => {
    line = "! search | grep FAILURE"
    write_file("tests", "mem: {line}")
    (alarm, outcome) = each(
      ("3\n", Outcome.test_failed("mem", :exited(3))),
      ("127\n", Outcome.not_run("mem", :no_program)),
      ("0\n", Outcome.not_run("mem", :left_work_behind)),
    )

    steps: List<exec.ScriptStep> = [:sleep(30s), :stdout(alarm), :sleep(each(0s, 24h))]
    script(pipelines.watched(line).script, Script { steps })
    process = start_command(run_line)
    wait(31s)
    is_stopped = each(false, true)
    if is_stopped { process.signal(:term) }
    wait(5s)
    expect outcomes() == if is_stopped { [:stopped] } else { [outcome] }
  })
}

test "a trial runs on until a test's exit is heard, for two minutes at most" {
  on_laptop(() => {
    write_file("tests", "cpu: spin")
    overtime = each(5s, 2m)
    for _ in 0..overtime.ms() / stopwatch.tick.ms() {
      Machine.process.answer_next(:failed(:missing))
    }

    _ = start_command(run_line)
    wait(4m)
    expect outcomes() == [:completed(1m + overtime)]
  })
}

test "a trial doesn't complete without a test that couldn't be started, or started again" {
  on_laptop(() => {
    if each(false, true) {
      Exec.register_once("/bin/sh", Script { steps: [:sleep(59.9s)] }, ["draw"])
    }

    script("draw", Script { runnable: false })
    process = start_command(run_line)
    expect process.wait_for_exit(70s) == 2 and outcomes() == [:not_run("gpu", :no_program)]
  })
}

test "a mistyped command isn't held against the laptop, and can be mended" {
  on_laptop(() => {
    script("sipn", Script { code: each(126, 127) })
    write_file("tests", "cpu: sipn")
    result = run_command(run_line)
    expect result.exit_code == 2 and result.stderr.contains("cpu names a program that is missing")
    expect outcomes() == [:not_run("cpu", :no_program)]

    write_file("tests", "cpu: spin")
    _ = start_command(run_line)
    wait(2m)
    expect ask_status().exit_code == 0
  })
}
