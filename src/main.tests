// These tests run the real main on a simulated laptop.
import exec { Script }
import io
import json
import net
import tasks
import unix
import server/scenarios {
  CommandResult, main_host, power_loss, read_file, run_command, set_disk_fault, start_command, wait,
  write_file,
}
import ./diagnosis
import ./record { Outcome, Record }

with scenarios

const three_tests = "cpu: spin\ndisk: churn\ngpu: draw\n"

pub fn on_laptop(scene: fn()) {
  scenarios.run(main, autostart: false, files: [("tests", three_tests)], () => {
    Exec.register("/bin/sh", Script { steps: [:sleep(24h)] })
    Exec.register("/bin/sh", Script {}, ["-n"])
    io.make_folders("/dev/shm")
    io.make_folders("/run/lock")
    scene()
  })
}

pub fn on_laptop_with_pair(scene: fn()) {
  on_laptop(() => {
    write_file("tests", "cpu: sleep 60\ngpu: sleep 60")
    scene()
  })
}

// Says what a command does. Any other runs until it's stopped.
pub fn script(command: Str, take behavior: Script) { Exec.register("/bin/sh", behavior, [command]) }

// The tests that the laptop has started so far, such as ["spin", "churn"].
pub fn commands_started() -> List<Text> {
  Exec.calls.filter(words => words[1] == "-c").map(words => words[2])
}

pub fn suspend() {
  Process.read_clock.answer_next(Process.read_clock(:since_boot) + (8h).micros() * 1000)
}

pub fn fill_disk() {
  main_host().edit_disk(disk => { disk.free_bytes = 0 })
}

const firmware_files = ["sys_vendor", "product_name", "product_serial"]
pub const first_laptop: [Str?; 3] = ["LENOVO", "20L5", "PF111"]
pub const second_laptop: [Str?; 3] = ["LENOVO", "20L5", "PF222"]

// Takes the folder to a laptop with this maker, model and serial number. It can't read those that
// are none.
pub fn move_to(laptop: [Str?]) {
  power_loss()
  main_host().edit_disk(disk => {
    disk.denied = []
    for index, name in firmware_files {
      path = "/sys/class/dmi/id/{name}"
      disk.write_file(path, "{laptop[index] else "secret"}\n")
      if laptop[index] is none { disk.denied.push(path) }
    }
  })
}

pub const run_line = "run --folder burn --tests tests --time 1m"
pub const brief_run = "run --folder burn --tests tests --time 2s"

pub fn ask_status() -> CommandResult { run_command("status --folder burn") }
pub fn ask_to_stop() -> CommandResult { run_command("stop --folder burn") }

pub fn ask_for(rounds: Int) -> CommandResult {
  run_command("extend --folder burn --rounds {rounds}")
}

pub fn send_line(line: Str) -> Text? {
  connection = net.connect_at("burn/control.sock")
  connection.add("{line}\n")
  connection.next()?.into_text()
}

pub const stopped = CommandResult { stdout: "Stopped. It's safe to turn the laptop off.\n" }
pub const under_way = "a burn-in is under way: another daemon is using this laptop"

pub const puzzled_reply =
  `{"error":"expected status, stop or extend N, with N from 1 to 20"}` + "\n"

pub fn refusal(message: Str) -> CommandResult {
  CommandResult { exit_code: 2, stderr: "burnin: {message}\n" }
}

pub fn saved() -> Record {
  json.decode_saved<Record>(read_file("burn/record.json") else panic("there is a record"))
}

pub fn outcomes() -> List<Outcome> { saved().attempts.map(attempt => attempt.outcome) }

// Every name in the folder, with its contents if it's a file.
pub fn folder_contents() -> List<(Text, List<u8>?)> {
  io.list_names("burn").map(name => (copy name, scenarios.read_file_bytes("burn/{name}")))
}

// What the first version saved once its one test had passed. It has no laptop and no rounds.
pub fn older_record(name: Str, command: Str, time: Duration) -> Text {
  """
    \{"plan": \{"tests": [\{"name": "{name}", "command": "{command}"}],
    "trial_time": {time.seconds()}},
    "attempts": [\{"trial": \{"alone": "{name}"}, "started": "2027-01-04T10:00:00Z",
    "outcome": \{"completed": {time.seconds()}.000871}}]}
    """
}

pub fn wait_for_attempt(number: Int) {
  for _ in 0..200 {
    wait(500ms)
    if saved().running is not none and saved().attempts.size + 1 == number { return }
  }

  panic("attempt {number} never began")
}

// The laptop freezes, and then gives the command that it always gives at boot.
pub fn freeze_in(attempt_number: Int) {
  wait_for_attempt(attempt_number)
  power_loss()
  expect not ask_status().stdout.contains("Runs left")
  _ = start_command(brief_run)
}

// Waits for the verdict, and lists the trials from that attempt on.
pub fn trials_from(attempt_number: Int) -> Text {
  wait(1m)
  saved().attempts[attempt_number - 1..]
    .map(attempt => attempt.trial.title().replace(" alone", ""))
    .join(", ")
}

// The numbers of the attempts that the report lists under a heading.
pub fn attempts_under(heading: Str) -> List<Int> {
  text = ask_status().stdout
  section = text.split_text("\n\n").first_where(part => part.starts_with(heading)) else return []
  section.words().filter_map(word => word.to_int())
}

test "a sound laptop passes two rounds, and says what's left on the way" {
  on_laptop_with_pair(() => {
    _ = start_command("{brief_run} --rounds 2")
    wait_for_attempt(2)
    expect ask_status().stdout.ends_with("""
      Laptop: unknown unknown, serial unknown
      Runs left: 5, taking 10s if nothing more fails.

      Trials, 2s each, 2 rounds:
        cpu alone  to do, 0 of 2 runs done
        gpu alone  to do, 0 of 2 runs done
        cpu + gpu  to do, 1 of 2 runs done

      """)

    expect trials_from(1) == "cpu + gpu, cpu, gpu, cpu, gpu, cpu + gpu"
    result = ask_status()
    expect result.exit_code == 0 and result.stdout.contains("Trials, 2s each, 2 rounds:")
    expect not result.stdout.contains("Runs left")
  })
}

test "a folder remembers its rounds through a freeze" {
  on_laptop_with_pair(() => {
    _ = start_command("{brief_run} --rounds 2")
    freeze_in(6)
    wait_for_attempt(7)
    lines = ask_status().stdout
    expect lines.contains("cpu + gpu  to do, 0 of 4 runs done")
    expect lines.contains("Runs left: 8, taking 16s if")
    expect trials_from(7) == "cpu, gpu, cpu + gpu, cpu + gpu, cpu, gpu, cpu + gpu, cpu + gpu"
    expect ask_status().exit_code == 3
  })
}

test "run takes an inconclusive folder on to more rounds, where a second freeze fails it" {
  on_laptop_with_pair(() => {
    _ = start_command(brief_run)
    freeze_in(1)
    expect trials_from(2) == "cpu, gpu, cpu + gpu, cpu + gpu" and ask_status().exit_code == 3
    expect ask_to_stop() == stopped
    expect ask_for(2) == refusal("the daemon isn't running, so use run --rounds 2")

    _ = start_command("{brief_run} --rounds 2")
    freeze_in(8)
    expect trials_from(6) == "cpu, gpu, cpu + gpu, cpu, gpu, cpu, gpu"
    expect ask_status().exit_code == 1 and attempts_under("Repeatable failures") == [1, 8]
  })
}

test "neither a lower number nor a new list of tests lowers the rounds" {
  on_laptop_with_pair(() => {
    _ = start_command("{brief_run} --rounds 3")
    wait_for_attempt(1)
    expect ask_to_stop() == stopped

    if each(false, true) { write_file("tests", "memory: fill") }
    option = each("", " --rounds 1", " --rounds 3")
    process = start_command("{brief_run}{option}")
    wait(1s)
    expect saved().rounds == 3 and saved().running is not none
    expect process.stderr().contains("the folder has 3 rounds") == (option == " --rounds 1")
  })
}

test "a number of rounds that isn't from 1 to 20 is refused" {
  on_laptop_with_pair(() => {
    number = each("0", "21", "1.5", "-1", "two")
    expect run_command("{brief_run} --rounds {number}").exit_code == 2 and not io.exists("burn")

    _ = start_command(brief_run)
    wait_for_attempt(1)
    expect run_command("extend --folder burn --rounds {number}").exit_code == 2
    expect send_line("extend {number}") == puzzled_reply and saved().rounds == 1
    expect send_line("extend 20") == `{"rounds":20}` + "\n" and saved().rounds == 20
  })
}

test "a folder from before rounds has one, and a run that's refused raises nothing" {
  on_laptop(() => {
    write_file("tests", "cpu: spin")
    older = older_record("cpu", "spin", 2s)
    write_file("burn/record.json", older)
    expect run_command("run --folder burn --tests tests --rounds 3 --time 5s")
      == refusal(`"burn" has results for other tests or another --time`)

    _other_burn_in = turns.take_turn()
    expect run_command("{brief_run} --rounds 3") == refusal(under_way)
    expect read_file("burn/record.json") == older
    expect ask_status() == CommandResult {
      stdout: """
        PASSED: every test and pairing ran its full time.
        Laptop: unknown unknown, serial unknown

        Trials, 2s each:
          cpu alone  passed

        """,
    }
  })
}

fn confirmed(rounds: Int) -> CommandResult { CommandResult { stdout: "Rounds: {rounds}.\n" } }

test "extend puts a daemon that has passed back to work" {
  on_laptop_with_pair(() => {
    _ = start_command(brief_run)
    expect trials_from(1) == "cpu + gpu, cpu, gpu" and ask_status().exit_code == 0
    expect ask_for(2) == confirmed(2) and ask_status().exit_code == 4
    expect trials_from(4) == "cpu, gpu, cpu + gpu" and ask_status().exit_code == 0

    before = saved()
    expect ask_for(2) == confirmed(2)
    expect ask_for(1) == refusal("the folder has 2 rounds, and they can't be lowered")
    wait(10s)
    expect saved() == before and commands_started().size == 8
  })
}

test "extend narrows down a failure of all the tests together" {
  on_laptop(() => {
    write_file("tests", "cpu: spin\nmem: fill\ngpu: draw")
    _ = start_command(brief_run)
    for number in [1, 8] { freeze_in(number) }
    expect trials_from(14) == "mem + gpu" and ask_status().exit_code == 1
    expect diagnosis.blamed(saved()) == [:all_together]

    expect ask_for(2) == confirmed(2) and ask_status().exit_code == 4
    for number in [19, 23] { freeze_in(number) }
    expect trials_from(28) == "mem + gpu" and ask_status().exit_code == 1
    expect diagnosis.blamed(saved()) == [:pair("cpu", "gpu")]
    expect ask_status().stdout.contains("all together  skipped")
    expect attempts_under("Repeatable failures") == [19, 23]
    expect attempts_under("Failures that those account for") == [1, 8]
  })
}

test "extend leaves a trial undisturbed, and its number outlasts a freeze in that trial" {
  on_laptop_with_pair(() => {
    longer_run = "run --folder burn --tests tests --time 10s"
    _ = start_command(longer_run)
    wait(3s)
    expect ask_for(3) == confirmed(3)
    wait(6s)
    expect Exec.signals.is_empty() and commands_started().size == 2

    if each(true, false) {
      power_loss()
      process = start_command("{longer_run} --rounds 2")
      wait(1s)
      expect process.stderr().contains("the folder has 3 rounds") and outcomes() == [:interrupted]
    } else {
      wait(2s)
      expect outcomes() == [:completed(10s)]
    }

    expect saved().rounds == 3 and saved().running?.trial == :alone("cpu")
  })
}

test "extend takes its turn with other burn-ins" {
  on_laptop_with_pair(() => {
    _ = start_command(brief_run)
    wait(10s)
    passed = ask_status()
    _ = start_command("run --folder two --tests tests --time 2s")
    wait(1s)
    expect ask_for(2) == refusal(under_way) and ask_for(1) == confirmed(1)
    expect passed.exit_code == 0 and ask_status() == passed

    wait(10s)
    expect ask_for(2) == confirmed(2)
    third_run = "run --folder three --tests tests"
    expect run_command(third_run) == refusal(under_way)

    wait(10s)
    third = start_command(third_run)
    expect third.wait_for_exit(5s) is none
  })
}

test "extend is answered while the daemon waits for an earlier test to go" {
  on_laptop_with_pair(() => {
    _earlier_test = io.lock(turns.tests_lock(), shared: true)
    _ = start_command(brief_run)
    wait(1s)
    expect ask_for(2) == confirmed(2) and saved().rounds == 2 and commands_started().is_empty()
  })
}

test "a failure with no trial left to do stands, and the laptop stays free" {
  on_laptop(() => {
    write_file("tests", "cpu: spin")
    _ = start_command(brief_run)
    for number in [1, 2] { freeze_in(number) }
    wait(1s)
    expect ask_for(5) == confirmed(5) and ask_status().exit_code == 1
    expect start_command("run --folder two --tests tests").wait_for_exit(5s) is none
  })
}

test "several callers can extend and stop at once, and the highest number confirmed is kept" {
  on_laptop_with_pair(() => {
    process = start_command(brief_run)

    // In a trial, as one ends, as the last one ends, and after the verdict.
    wait(each(1s, 2s, 6s, 10s))
    (results, stop) = simulate(only: [], () => {
      tasks.all(() => tasks.map([3, 4, 2], rounds => (rounds, ask_for(rounds))), ask_to_stop)
    })

    expect stop == stopped and process.wait_for_exit(1s) == 0
    power_loss()
    expect saved().running is none and not saved().attempts.any(attempt => attempt.is_failure())
    for (rounds, result) in results {
      expect if result == confirmed(rounds) {
        saved().rounds >= rounds
      } else {
        result.exit_code == 2
      }
    }
  })
}

test "callers who extend at once get the highest number, and no attempt is lost" {
  on_laptop_with_pair(() => {
    _ = start_command(brief_run)
    wait(each(1s, 2s, 6s, 10s))
    results = simulate(only: [], () => tasks.map([2, 3, 2], rounds => ask_for(rounds)))
    expect results[1] == confirmed(3)
    wait(20s)
    expect ask_status().exit_code == 0 and outcomes().size == 9 and commands_started().size == 12
  })
}

test "a full disk refuses more rounds, and the trial carries on" {
  on_laptop(() => {
    _ = start_command(run_line)
    wait(10s)
    fill_disk()
    expect ask_for(2).exit_code == 2 and ask_for(1) == confirmed(1)
    wait(1m)
    expect outcomes() == [:completed(1m)] and saved().rounds == 1
  })
}

test "a number that a failed save left in the record isn't lowered, or confirmed too soon" {
  on_laptop_with_pair(() => {
    process = start_command(brief_run)
    had_verdict = each(false, true)
    wait(if had_verdict { 10s } else { 1s })

    // The new file is synced and put in place, and then its name can't be synced.
    set_disk_fault(:error_after(1))
    expect ask_for(2).exit_code == 2 and saved().rounds == 2
    expect ask_for(2).exit_code == 2
    set_disk_fault(:ok)

    // A daemon that went back to work couldn't record its next trial, and so has ended.
    if had_verdict {
      expect process.exit_code() == 2
      _ = start_command(brief_run)
    }

    wait(20s)
    expect saved().rounds == 2 and outcomes().size == 6
  })
}

test "whatever fails, the rounds never go down, and a confirmed number outlasts a freeze" {
  on_laptop_with_pair(() => {
    _ = start_command(brief_run)
    wait(each(1s, 10s))
    results = simulate(() => [ask_for(3), ask_for(3)])
    if each(true, false) {
      seen = saved().rounds
      wait(3s)
      expect saved().rounds >= seen
    }

    power_loss()
    if results.has(confirmed(3)) { expect saved().rounds == 3 }
  })
}

// Lists tests with these names, each of which runs until it's stopped.
fn list_tests(names: Str) {
  write_file("tests", names.words().map(name => "{name}: {name}-load").join("\n"))
}

fn run_with(names: Str, options: Str = "") -> scenarios.HostProcess {
  list_tests(names)
  start_command("{brief_run}{options}")
}

fn stop_in(attempt_number: Int) {
  wait_for_attempt(attempt_number)
  expect ask_to_stop() == stopped
  wait(1s)
}

fn drops_said_by(process: scenarios.HostProcess) -> List<Text> {
  process.stderr().lines().filter(line => line.contains("drop")).map(line => copy line)
}

test "a dropped test is no longer run or shown, and can't be put back" {
  on_laptop(() => {
    _ = run_with("cpu mem gpu")
    stop_in(4)
    earlier_starts = commands_started().size
    process = run_with("cpu mem")
    wait_for_attempt(5)
    expect drops_said_by(process) == ["dropped gpu from the list"]
    expect ask_status().stdout.lines().has("Runs left: 1, taking 2s if nothing more fails.")
    expect trials_from(5) == "cpu + mem" and io.exists("burn/logs/4/gpu.log")
    passed = ask_status()
    expect passed == CommandResult {
      stdout: """
        PASSED: every test and pairing ran its full time.
        Laptop: unknown unknown, serial unknown

        Trials, 2s each:
          cpu alone  passed
          mem alone  passed
          cpu + mem  passed

        """,
    }

    expect ask_to_stop() == stopped
    expect run_with("cpu mem gpu").wait_for_exit(5s) == 2 and ask_status() == passed
    again = run_with("cpu mem")
    expect again.wait_for_exit(1m) is none and drops_said_by(again).is_empty()
    expect commands_started()[earlier_starts..] == ["cpu-load", "mem-load"]
  })
}

test "after a drop, all together is run again with the tests that are left" {
  on_laptop(() => {
    _ = run_with("cpu mem gpu disk")
    expect trials_from(11) == "gpu + disk" and ask_status().exit_code == 0
    expect ask_to_stop() == stopped
    earlier_starts = commands_started().size

    _ = run_with("cpu gpu disk")
    wait_for_attempt(12)
    expect ask_status().exit_code == 4 and trials_from(12) == "all together"
    expect commands_started()[earlier_starts..] == ["cpu-load", "gpu-load", "disk-load"]
    expect ask_status().exit_code == 0 and ask_status().stdout.count("  passed") == 7

    // A later drop leaves nothing to run.
    expect ask_to_stop() == stopped
    process = run_with("cpu disk")
    expect trials_from(12) == "all together" and ask_status().exit_code == 0
    expect drops_said_by(process) == ["dropped gpu from the list"]
  })
}

test "several tests can be dropped at once, and the folder keeps its rounds and its laptop" {
  on_laptop(() => {
    move_to(first_laptop)
    _ = run_with("cpu mem gpu", " --rounds 2")
    stop_in(2)
    process = run_with("mem")
    expect trials_from(3) == "mem, mem"
    expect drops_said_by(process) == ["dropped cpu from the list", "dropped gpu from the list"]
    result = ask_status()
    expect result.exit_code == 0 and result.stdout.lines().has("Trials, 2s each, 2 rounds:")
    expect result.stdout.lines().has("Laptop: LENOVO 20L5, serial PF111")
  })
}

test "the tests that are left keep their failures through a drop" {
  on_laptop(() => {
    _ = run_with("cpu mem gpu")
    freeze_in(2)
    wait_for_attempt(3)
    power_loss()
    _ = run_with("cpu mem")
    expect trials_from(4) == "mem"
    expect ask_status().exit_code == 1 and attempts_under("Repeatable failures") == [2, 3]
    expect ask_status().stdout.contains("cpu + mem  skipped")
  })
}

test "a test that can't be run any more can be dropped" {
  on_laptop(() => {
    first = run_with("cpu mem gpu")
    wait_for_attempt(2)
    script("gpu-load", Script { code: 127 })
    expect first.wait_for_exit(1m) == 2
    expect first.stderr().contains("attempt 4, gpu alone: gpu names a program that is missing")

    _ = run_with("cpu mem")
    expect trials_from(5) == "cpu + mem" and ask_status().exit_code == 0
  })
}

test "a drop that comes with any other change is refused" {
  on_laptop(() => {
    _ = run_with("cpu mem gpu")
    stop_in(4)
    before = (ask_status(), folder_contents())
    (list, time) = each(
      ("mem: mem-load\ncpu: cpu-load", "2s"),
      ("cpu: sleep 61\nmem: mem-load", "2s"),
      ("cpu: cpu-load\nmem: mem-load\ndisk: disk-load", "2s"),
      ("cpu: cpu-load\nmem: mem-load", "3s"),
    )

    write_file("tests", list)
    expect run_command("run --folder burn --tests tests --time {time}")
      == refusal(`"burn" has results for other tests or another --time`)
    expect (ask_status(), folder_contents()) == before
  })
}

test "a test that was in a failure can't be dropped, and the others then stay too" {
  on_laptop(() => {
    _ = run_with("cpu mem gpu")

    // These are all together, gpu alone and cpu + gpu.
    number = each(1, 4, 6)
    wait_for_attempt(number)
    power_loss()
    has_verdict = each(false, true)
    if has_verdict {
      _ = start_command(brief_run)
      wait(1m)
      expect ask_to_stop() == stopped and ask_status().exit_code == 3
    }

    before = (ask_status(), folder_contents())
    process = run_with(if number == 1 { "cpu mem" } else { "cpu" }, " --rounds 2")
    expect process.wait_for_exit(5s) == 2 and (ask_status(), folder_contents()) == before
    why = "gpu can't be dropped, as it was in failed attempt {number}"
    expect drops_said_by(process) == [`burnin: "burn" has results for other tests, and ` + why]
  })
}

test "before there's a result, a shorter list is just a new one" {
  on_laptop(() => {
    _ = run_with("cpu mem gpu")
    stop_in(1)
    process = run_with("cpu mem")
    stop_in(1)
    expect drops_said_by(process).is_empty()
    _ = run_with("cpu mem gpu")
    wait_for_attempt(1)
    expect saved().running?.trial == :all_together
  })
}

test "a dropped test can't come back, even if every result had it" {
  on_laptop(() => {
    _ = run_with("cpu mem gpu")
    stop_in(2)
    _ = run_with("cpu mem")
    stop_in(3)
    expect run_with(each("cpu mem gpu", "gpu", "disk")).wait_for_exit(5s) == 2
  })
}

type Hindrance = no_socket | another_laptop | another_burn_in | bad_rounds

test "a run that's refused for any other reason drops nothing" {
  on_laptop(() => {
    move_to(first_laptop)
    _ = run_with("cpu mem gpu")
    stop_in(4)
    before = saved()
    var options = ""
    match each(Hindrance.all) {
      :no_socket => {
        io.remove("burn/control.sock")
        io.make_folders("burn/control.sock")
      }
      :another_laptop => move_to(second_laptop)
      :another_burn_in => {
        _ = start_command("run --folder two --tests tests")
        wait(1s)
      }
      :bad_rounds => options = " --rounds 21"
    }

    process = run_with("cpu mem", options)
    expect process.wait_for_exit(5s) == 2 and drops_said_by(process).is_empty()
    expect saved() == before
  })
}

test "of several runs that drop different tests at once, just one does" {
  on_laptop(() => {
    _ = run_with("cpu mem gpu")
    stop_in(2)
    write_file("no_mem", "cpu: cpu-load\ngpu: gpu-load")
    write_file("no_gpu", "cpu: cpu-load\nmem: mem-load")
    rivals = simulate(only: [], () => {
      started = ["no_mem", "no_gpu"].map(list => {
        start_command("run --folder burn --tests {list} --time 2s")
      })

      wait(10s)
      started
    })

    wait(1m)
    drops = rivals.flat_map(rival => drops_said_by(rival))
    gone = if saved().plan.tests[1].name == "mem" { "gpu" } else { "mem" }
    expect drops == ["dropped {gone} from the list"] and ask_status().exit_code == 0
    expect commands_started().count(command => command == "{gone}-load") == 1
  })
}

test "whatever fails, a drop that was announced stands, and no attempt is lost" {
  on_laptop(() => {
    _ = run_with("cpu mem gpu")
    stop_in(4)
    before = saved()
    earlier_starts = commands_started().size
    list_tests("cpu mem")
    process = simulate(() => {
      started = start_command(brief_run)
      wait(1s)
      started
    })

    power_loss()
    expect saved().attempts[..4] == before.attempts
    was_announced = drops_said_by(process).has("dropped gpu from the list")
    if was_announced { expect saved().plan.tests.size == 2 }

    _ = start_command(brief_run)
    wait(30s)
    has_failed = saved().attempts.any(attempt => attempt.is_failure())
    expect ask_status().exit_code == if has_failed { 3 } else { 0 }
    expect not commands_started()[earlier_starts..].has("gpu-load")
    if not has_failed {
      expect outcomes().count(outcome => outcome is :completed(_)) == 4
    }
  })
}
