// A list with a mistake is refused before anything is run or recorded.
import exec { Script }
import io
import server/scenarios { read_file, run_command, start_command, wait, write_file }
import ../main { ask_status, commands_started, older_record, on_laptop, refusal, run_line }

with scenarios

test "a bad list or time is refused" {
  on_laptop(() => {
    write_file("tests", "cpu: spin\ncpu: spin\n")
    expect run_command(run_line) == refusal(`"tests": line 2: an earlier test has the same name`)
    expect run_command("run --folder burn --tests gone")
      == refusal(`"gone": no such file or folder`)

    no_time = run_command("run --folder burn --tests tests --time 0s")
    expect no_time.exit_code == 2 and no_time.stderr.contains("has to be at least 1s")
  })
}

test "a list is refused if the shell can't parse a line, or can't be asked" {
  on_laptop(() => {
    checker = each(Script { code: 2 }, Script { runnable: false })
    Exec.register("/bin/sh", checker, ["-n", "exit; churn"])
    result = run_command(run_line)
    expect result.exit_code == 2 and result.stderr.starts_with(`burnin: "tests": line 2: `)
    expect commands_started().is_empty() and not io.exists("burn")
  })
}

test "a list is refused if a line ends in the background, or has &>" {
  on_laptop(() => {
    line = each(
      "no-such-tool --cpu 0 &",
      "sh bad & # later",
      "no-such-tool 1G &> mem.txt",
      "sleep 60 &>> mem.txt",
    )

    write_file("tests", "a: touch ran\nmem: {line}")
    process = start_command(run_line)
    expect process.wait_for_exit(5s) == 2
    expect process.stderr().starts_with(`burnin: "tests": line 2: `)
    expect process.stderr().contains("> FILE 2>&1") == line.contains("&>")
    expect commands_started().is_empty() and not io.exists("burn")

    write_file("tests", "a: touch ran\nmem: sleep 60")
    _ = start_command(run_line)
    wait(4m)
    expect ask_status().exit_code == 0
  })
}

test "an older folder with such a line keeps its verdict" {
  on_laptop(() => {
    line = each("no-such-tool &", "no-such-tool &> mem.txt")
    older = older_record("mem", line, 1m)
    write_file("burn/record.json", older)
    write_file("tests", "mem: {line}")
    expect start_command(run_line).wait_for_exit(5s) == 2
    expect read_file("burn/record.json") == older and ask_status().exit_code == 0
  })
}
