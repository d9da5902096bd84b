// A simulated laptop that runs the real main, and the helpers that its scenes share. The scenes are
// in scenes/, where each file has those of one rule.
import exec { Script }
import io
import json
import net
import unix
import server/scenarios {
  CommandResult, main_host, power_loss, read_file, run_command, start_command, wait, write_file,
}
import ./record { Outcome, Record }

with scenarios

const three_tests = "cpu: spin\ndisk: churn\ngpu: draw\n"

pub fn on_laptop(scene: fn()) {
  scenarios.run(main, autostart: false, files: [("tests", three_tests)], () => {
    Exec.register("/bin/sh", Script { steps: [:sleep(24h)] })
    Exec.register("/bin/sh", Script {}, ["-n"])
    io.make_folders("/dev/shm")
    io.make_folders("/run/lock")
    scene()
  })
}

pub fn on_laptop_with_pair(scene: fn()) {
  on_laptop(() => {
    write_file("tests", "cpu: sleep 60\ngpu: sleep 60")
    scene()
  })
}

// Says what a command does. Any other runs until it's stopped.
pub fn script(command: Str, take behavior: Script) { Exec.register("/bin/sh", behavior, [command]) }

// The tests that the laptop has started so far, such as ["spin", "churn"].
pub fn commands_started() -> List<Text> {
  Exec.calls.filter(words => words[1] == "-c").map(words => words[2])
}

// A trial has two stopwatches, and each sees the jump at its next look.
pub fn suspend() {
  after_sleep = Process.read_clock(:since_boot) + (8h).micros() * 1000
  for _ in 0..2 { Process.read_clock.answer_next(after_sleep) }
}

pub fn fill_disk() {
  main_host().edit_disk(disk => { disk.free_bytes = 0 })
}

const firmware_files = ["sys_vendor", "product_name", "product_serial"]
pub const first_laptop: [Str?; 3] = ["LENOVO", "20L5", "PF111"]
pub const second_laptop: [Str?; 3] = ["LENOVO", "20L5", "PF222"]

// Takes the folder to a laptop with this maker, model and serial number. It can't read those that
// are none.
pub fn move_to(laptop: [Str?]) {
  power_loss()
  main_host().edit_disk(disk => {
    disk.denied = []
    for index, name in firmware_files {
      path = "/sys/class/dmi/id/{name}"
      disk.write_file(path, "{laptop[index] else "secret"}\n")
      if laptop[index] is none { disk.denied.push(path) }
    }
  })
}

pub const run_line = "run --folder burn --tests tests --time 1m"
pub const brief_run = "run --folder burn --tests tests --time 2s"

pub fn ask_status() -> CommandResult { run_command("status --folder burn") }
pub fn ask_to_stop() -> CommandResult { run_command("stop --folder burn") }

pub fn ask_for(rounds: Int) -> CommandResult {
  run_command("extend --folder burn --rounds {rounds}")
}

pub fn send_line(line: Str) -> Text? {
  connection = net.connect_at("burn/control.sock")
  connection.add("{line}\n")
  connection.next()?.into_text()
}

pub const stopped = CommandResult { stdout: "Stopped. It's safe to turn the laptop off.\n" }
pub const under_way = "a burn-in is under way: another daemon is using this laptop"

pub const puzzled_reply =
  `{"error":"expected status, stop or extend N, with N from 1 to 20"}` + "\n"

pub fn refusal(message: Str) -> CommandResult {
  CommandResult { exit_code: 2, stderr: "burnin: {message}\n" }
}

pub fn saved() -> Record {
  json.decode_saved<Record>(read_file("burn/record.json") else panic("there is a record"))
}

pub fn outcomes() -> List<Outcome> { saved().attempts.map(attempt => attempt.outcome) }

// Every name in the folder, with its contents if it's a file.
pub fn folder_contents() -> List<(Text, List<u8>?)> {
  io.list_names("burn").map(name => (copy name, scenarios.read_file_bytes("burn/{name}")))
}

// What the first version saved once its one test had passed. It has no laptop and no rounds.
pub fn older_record(name: Str, command: Str, time: Duration) -> Text {
  """
    \{"plan": \{"tests": [\{"name": "{name}", "command": "{command}"}],
    "trial_time": {time.seconds()}},
    "attempts": [\{"trial": \{"alone": "{name}"}, "started": "2027-01-04T10:00:00Z",
    "outcome": \{"completed": {time.seconds()}.000871}}]}
    """
}

pub fn wait_for_attempt(number: Int) {
  for _ in 0..200 {
    wait(500ms)
    if saved().running is not none and saved().attempts.size + 1 == number { return }
  }

  panic("attempt {number} never began")
}

// The laptop freezes, and then gives the command that it always gives at boot.
pub fn freeze_in(attempt_number: Int) {
  wait_for_attempt(attempt_number)
  power_loss()
  expect not ask_status().stdout.contains("Runs left")
  _ = start_command(brief_run)
}

// Waits for the verdict, and lists the trials from that attempt on.
pub fn trials_from(attempt_number: Int) -> Text {
  wait(1m)
  saved().attempts[attempt_number - 1..]
    .map(attempt => attempt.trial.title().replace(" alone", ""))
    .join(", ")
}

// The numbers of the attempts that the report lists under a heading.
pub fn attempts_under(heading: Str) -> List<Int> {
  text = ask_status().stdout
  section = text.split_text("\n\n").first_where(part => part.starts_with(heading)) else return []
  section.words().filter_map(word => word.to_int())
}
