// The daemon answers on its socket, to those who may ask, and carries on without it.
import io
import json
import net
import sockets
import unix
import server/scenarios { CommandResult, start_command, wait, write_file }
import ../main {
  ask_for, ask_status, ask_to_stop, on_laptop, outcomes, puzzled_reply, refusal, run_line, saved,
  send_line, stopped,
}

with scenarios

test "the daemon says what it's running, and stays to give its verdict" {
  on_laptop(() => {
    process = start_command(run_line)
    wait(70s)
    result = ask_status()
    expect result.stdout.starts_with("UNFINISHED: ")
    expect result.exit_code == 4 and result.stdout.contains("Running now: cpu alone")

    wait(9m)
    expect ask_status().exit_code == 0 and process.exit_code() is none
    expect ask_to_stop() == stopped and process.wait_for_exit(1s) == 0
    expect ask_status().exit_code == 0
    expect ask_to_stop() == refusal("the daemon isn't running")
  })
}

test "status and stop each get one line of JSON" {
  on_laptop(() => {
    write_file("tests", "mem: sleep 60")
    process = start_command(run_line)
    wait(10s)
    report = json.encode(ask_status().stdout)
    expect send_line("status") == `{"status":{"verdict":"unfinished","report":` + report + "}}\n"
    expect send_line("stop") == `"stopped"` + "\n" and process.wait_for_exit(1s) == 0
    expect process.stderr().lines().has("attempt 1, mem alone: stopped on request")
  })
}

test "with no folder, stop and extend say that there's no daemon, and don't make one" {
  on_laptop(() => {
    expect ask_to_stop() == refusal("the daemon isn't running")
    expect ask_for(2) == refusal("the daemon isn't running, so use run --rounds 2")
    expect not io.exists("burn")
  })
}

test "a caller that stalls or talks nonsense doesn't hold up the others" {
  on_laptop(() => {
    _ = start_command(run_line)
    wait(10s)
    silent = net.connect_at("burn/control.sock")
    confused = net.connect_at("burn/control.sock")
    confused.add("hello\n")
    expect confused.next()?.utf8() == puzzled_reply
    expect ask_status().exit_code == 4
    expect silent.next() is none
    expect ask_to_stop() == stopped
  })
}

test "a caller who isn't known to be the daemon's user can't stop it" {
  on_laptop(() => {
    _ = start_command(run_line)
    wait(10s)
    Sockets.peer_credentials.answer_next(:unknown)
    expect ask_to_stop().exit_code == 2
    expect ask_status().stdout.contains("Running now: all together")
  })
}

test "the daemon answers its own user and root, and nobody else" {
  on_laptop(() => {
    _ = start_command(run_line)
    wait(10s)
    user = each(1000, 0, 1001)
    Sockets.peer_credentials.answer_next(:known(sockets.Credentials { process: 7, user, group: 0 }))
    Process.user.answer_next(1000)
    expect (ask_to_stop() == stopped) == (user != 1001)
    expect (saved().running is none) == (user != 1001)
  })
}

const out_of_reach = "the daemon is running but can't be reached; SIGTERM still stops it"

test "a daemon whose socket was removed carries on, and isn't taken for a freeze" {
  on_laptop(() => {
    write_file("tests", "mem: sleep 60")
    process = start_command("run --folder burn --tests tests --time 10s")
    wait(2s)
    with_socket = ask_status()
    io.remove("burn/control.sock")
    expect ask_status() == with_socket
    expect with_socket.exit_code == 4 and with_socket.stdout.contains("Running now: mem alone")
    expect ask_to_stop() == refusal(out_of_reach) and ask_for(2) == refusal(out_of_reach)

    wait(10s)
    expect ask_status().exit_code == 0 and saved().rounds == 1 and outcomes().size == 1
    expect ask_to_stop() == refusal(out_of_reach)
    process.signal(:term)
    expect process.wait_for_exit(1s) == 0
  })
}

test "after a signal has stopped a daemon without a socket, the next run makes a new one" {
  on_laptop(() => {
    write_file("tests", "mem: sleep 60")
    first = start_command(run_line)
    wait(10s)
    io.remove("burn/control.sock")
    first.signal(:term)
    expect first.wait_for_exit(1s) == 0

    second = start_command(run_line)
    wait(10s)
    expect second.stderr() == "attempt 2, mem alone: starting\n"
    expect ask_for(2) == CommandResult { stdout: "Rounds: 2.\n" } and ask_to_stop() == stopped
  })
}
