// A folder belongs to the laptop that it began on.
import server/scenarios {
  CommandResult, main_host, power_loss, run_command, start_command, wait, write_file,
}
import ../main {
  ask_for, ask_status, brief_run, commands_started, first_laptop, folder_contents, move_to,
  older_record, on_laptop, outcomes, refusal, run_line, saved, second_laptop,
}

with scenarios

const foreign_notice = "This folder belongs to another laptop.\n"

test "a pass on one laptop isn't a pass on the next" {
  on_laptop(() => {
    move_to(first_laptop)
    _ = start_command(run_line)
    wait(8m)
    passed = ask_status()
    expect passed.exit_code == 0

    move_to(second_laptop)
    expect ask_status() == CommandResult { exit_code: 2, stdout: foreign_notice + passed.stdout }
    expect run_command(run_line) == refusal(`"burn" belongs to another laptop`)
    expect passed.stdout.lines().has("Laptop: LENOVO 20L5, serial PF111")

    move_to(["LENOVO", "20L5", none])
    expect ask_status() == passed
  })
}

// How a maker, a model or a serial number compares between two laptops.
table Likeness | at_first: Str? | later: Str? {
  same         | "A"            | "A"
  different    | "A"            | "B"
  only_earlier | "A"            | none
  only_later   | none           | "B"
}

test "a folder is refused and left as it is exactly where the laptop is seen to differ" {
  on_laptop(() => {
    details = [each(Likeness.all), each(Likeness.all), each(Likeness.all)]
    write_file("tests", "cpu: spin")
    move_to(details.map(detail => detail.at_first))
    _ = start_command(brief_run)

    // The folder leaves in the middle of its first attempt, or with a pass.
    wait(each(1s, 3s))
    power_loss()
    at_home = ask_status()
    before = folder_contents()

    move_to(details.map(detail => detail.later))
    away = ask_status()
    process = start_command(brief_run)
    wait(10s)
    if details.has(:different) {
      expect away == CommandResult { exit_code: 2, stdout: foreign_notice + at_home.stdout }
      expect process.exit_code() == 2 and commands_started().size == 1
      expect folder_contents() == before
    } else {
      expect away == at_home and process.exit_code() is none
      expect ask_status().exit_code == if at_home.exit_code == 0 { 0 } else { 3 }
    }
  })
}

test "a freeze is still recorded when the folder comes back from another laptop" {
  on_laptop(() => {
    move_to(first_laptop)
    _ = start_command(run_line)
    wait(10s)
    move_to(second_laptop)
    expect run_command(run_line).exit_code == 2

    move_to(first_laptop)
    _ = start_command(run_line)
    wait(10s)
    expect outcomes() == [:interrupted] and saved().running?.trial == :alone("cpu")
  })
}

test "status and extend tell two laptops apart even if the running daemon couldn't" {
  on_laptop(() => {
    move_to(first_laptop)
    _ = start_command(run_line)
    wait(8m)
    move_to(second_laptop)
    main_host().edit_disk(disk => { disk.denied = ["/sys/class/dmi/id/product_serial"] })
    process = start_command(run_line)
    wait(10s)
    main_host().edit_disk(disk => { disk.denied = [] })
    expect process.exit_code() is none
    expect ask_status().exit_code == 2 and ask_status().stdout.starts_with(foreign_notice)
    expect ask_for(2) == refusal(`"burn" belongs to another laptop`) and saved().rounds == 1
  })
}

test "the firmware's padding is dropped, a blank is unknown, and no detail can add a line" {
  on_laptop(() => {
    move_to(["Dell Inc.  ", "XPS\nPASSED", "  "])
    _ = start_command(run_line)
    wait(10s)
    expect ask_status().stdout.lines().has("Laptop: Dell Inc. XPS\u{fffd}PASSED, serial unknown")
  })
}

test "a folder that doesn't name its laptop opens on any, and stays unnamed" {
  on_laptop(() => {
    write_file("tests", "cpu: spin")
    write_file("burn/record.json", older_record("cpu", "spin", 1m))
    for laptop in [first_laptop, second_laptop] {
      move_to(laptop)
      process = start_command(run_line)
      wait(10s)
      result = ask_status()
      expect process.exit_code() is none and result.exit_code == 0
      expect result.stdout.lines().has("Laptop: unknown unknown, serial unknown")
    }
  })
}
