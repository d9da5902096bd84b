// A folder remembers its rounds, which `run` can raise and nothing can lower.
import io
import server/scenarios { CommandResult, read_file, run_command, start_command, wait, write_file }
import ../locks
import ../main {
  ask_for, ask_status, ask_to_stop, attempts_under, brief_run, freeze_in, older_record, on_laptop,
  on_laptop_with_pair, puzzled_reply, refusal, saved, send_line, stopped, trials_from, under_way,
  wait_for_attempt,
}

with scenarios

test "a sound laptop passes two rounds, and says what's left on the way" {
  on_laptop_with_pair(() => {
    _ = start_command("{brief_run} --rounds 2")
    wait_for_attempt(2)
    expect ask_status().stdout.ends_with("""
      Laptop: unknown unknown, serial unknown
      Runs left: 5, taking 10s if nothing more fails.

      Trials, 2s each, 2 rounds:
        cpu alone  to do, 0 of 2 runs done
        gpu alone  to do, 0 of 2 runs done
        cpu + gpu  to do, 1 of 2 runs done

      """)

    expect trials_from(1) == "cpu + gpu, cpu, gpu, cpu, gpu, cpu + gpu"
    result = ask_status()
    expect result.exit_code == 0 and result.stdout.contains("Trials, 2s each, 2 rounds:")
    expect not result.stdout.contains("Runs left")
  })
}

test "a time may have a fraction of a second, and is the same however it's written" {
  on_laptop(() => {
    write_file("tests", "mem: sleep 60")
    _ = start_command("run --folder burn --tests tests --time 1500ms --rounds 3")
    wait(1s)
    expect ask_status().stdout.lines().has("Runs left: 3, taking 4.5s if nothing more fails.")
    expect ask_status().stdout.lines().has("Trials, 1.5s each, 3 rounds:")
    wait(10s)
    passed = ask_status()
    expect passed.exit_code == 0 and ask_to_stop() == stopped

    again = start_command("run --folder burn --tests tests --time 1.5s")
    expect again.wait_for_exit(10s) is none and ask_status() == passed
  })
}

test "a folder remembers its rounds through a freeze" {
  on_laptop_with_pair(() => {
    _ = start_command("{brief_run} --rounds 2")
    freeze_in(6)
    wait_for_attempt(7)
    lines = ask_status().stdout
    expect lines.contains("cpu + gpu  to do, 0 of 4 runs done")
    expect lines.contains("Runs left: 8, taking 16s if")
    expect trials_from(7) == "cpu, gpu, cpu + gpu, cpu + gpu, cpu, gpu, cpu + gpu, cpu + gpu"
    expect ask_status().exit_code == 3
  })
}

test "run takes an inconclusive folder on to more rounds, where a second freeze fails it" {
  on_laptop_with_pair(() => {
    _ = start_command(brief_run)
    freeze_in(1)
    expect trials_from(2) == "cpu, gpu, cpu + gpu, cpu + gpu" and ask_status().exit_code == 3
    expect ask_to_stop() == stopped
    expect ask_for(2) == refusal("the daemon isn't running, so use run --rounds 2")

    _ = start_command("{brief_run} --rounds 2")
    freeze_in(8)
    expect trials_from(6) == "cpu, gpu, cpu + gpu, cpu, gpu, cpu, gpu"
    expect ask_status().exit_code == 1 and attempts_under("Repeatable failures") == [1, 8]
  })
}

test "neither a lower number nor a new list of tests lowers the rounds" {
  on_laptop_with_pair(() => {
    _ = start_command("{brief_run} --rounds 3")
    wait_for_attempt(1)
    expect ask_to_stop() == stopped

    if each(false, true) { write_file("tests", "memory: fill") }
    option = each("", " --rounds 1", " --rounds 3")
    process = start_command("{brief_run}{option}")
    wait(1s)
    expect saved().rounds == 3 and saved().running is not none
    expect process.stderr().contains("the folder has 3 rounds") == (option == " --rounds 1")
  })
}

test "a number of rounds that isn't from 1 to 20 is refused" {
  on_laptop_with_pair(() => {
    number = each("0", "21", "1.5", "-1", "two")
    expect run_command("{brief_run} --rounds {number}").exit_code == 2 and not io.exists("burn")

    _ = start_command(brief_run)
    wait_for_attempt(1)
    expect run_command("extend --folder burn --rounds {number}").exit_code == 2
    expect send_line("extend {number}") == puzzled_reply and saved().rounds == 1
    expect send_line("extend 20") == `{"rounds":20}` + "\n" and saved().rounds == 20
  })
}

test "a folder from before rounds has one, and a run that's refused raises nothing" {
  on_laptop(() => {
    write_file("tests", "cpu: spin")
    older = older_record("cpu", "spin", 2s)
    write_file("burn/record.json", older)
    expect run_command("run --folder burn --tests tests --rounds 3 --time 5s")
      == refusal(`"burn" has results for other tests or another --time`)

    _other_burn_in = locks.take_turn()
    expect run_command("{brief_run} --rounds 3") == refusal(under_way)
    expect read_file("burn/record.json") == older
    expect ask_status() == CommandResult {
      stdout: """
        PASSED: every test and pairing ran its full time.
        Laptop: unknown unknown, serial unknown

        Trials, 2s each:
          cpu alone  passed

        """,
    }
  })
}
