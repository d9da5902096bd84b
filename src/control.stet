// The daemon's Unix socket. A caller sends the line "status", "stop" or "extend N", and gets a line
// of JSON.
import cores
import error
import json { Json }
import net
import sockets
import streams
import system
import tasks
import unix
import ./diagnosis { Verdict }
import ./extensions
import ./folder { Folder }
import ./record { Record, Rounds }
import ./report

pub type Request = status | stop | extend(Rounds)

fn Request.line(self) -> Text {
  match self {
    :status => "status"
    :stop => "stop"
    :extend(rounds) => "extend {rounds}"
  }
}

fn Request.parse(line: Str) -> Request? {
  match line.cut(' ') {
    ("status", none) => :status
    ("stop", none) => :stop
    ("extend", some(number)) => :extend(try Rounds.of(try number.to_int()))
    else => none
  }
}

pub type Reply = status(Status) | stopped | rounds(Rounds) | error(Text)
pub data Status { verdict: Verdict, report: Text }

pub Reply is Json

pub fn Status.of(record: Record, is_live: Bool) -> Status {
  claim result.verdict == diagnosis.verdict(record)

  Status { verdict: diagnosis.verdict(record), report: report.render(record, is_live) }
}

const max_request_bytes = 64
const max_callers = 64

// How long a caller may take to send its request, and to take the reply.
const caller_time = 5s

// A laptop under stress is slow, and a stop also has to wait for the tests.
const reply_time = 2m

pub shared port Shutdown = ShutdownState { request, is_requested, confirm, is_confirmed }

pub type ShutdownState { was_requested: Bool, was_confirmed: Bool }

pub fn ShutdownState.new() -> ShutdownState {
  ShutdownState { was_requested: false, was_confirmed: false }
}

fn ShutdownState.request(edit self) { @was_requested = true }
fn ShutdownState.is_requested(self) -> Bool { @was_requested }

// Says that the tests have stopped, and that the record on the disk has nothing unfinished.
fn ShutdownState.confirm(edit self) { @was_confirmed = true }
fn ShutdownState.is_confirmed(self) -> Bool { @was_confirmed }

const stop_requested = tasks.Notify.new()

// Returns when a caller has asked the daemon to stop, or the task is canceled.
pub fn wait_for_stop() {
  _ = stop_requested.wait_until(forever, () => Shutdown.is_requested())
}

// Answers callers until the task is canceled. Cancel it only after the trials have stopped, since
// that's when a "stop" is answered.
pub fn serve(listener: net.Conn, folder: Folder) {
  tasks.workers(
    max_tasks: max_callers,
    () => listener.next_client(),
    caller => {
      // A caller that hangs up or stalls only loses its own reply.
      answer(caller, folder) catch error.Error(_) {}
    },
  )
}

fn answer(caller: net.Conn, folder: Folder) {
  if not is_trusted(caller) { return }
  var lines = streams.LineReader.new(max_request_bytes)
  if not tasks.limit_waits(caller_time, () => caller.next_line(edit lines, true)) { return }

  reply = carry_out(Request.parse(lines.line().utf8_lossy()), folder) catch e { Reply.error("{e}") }

  tasks.uncanceled(caller_time, () => caller.add(json.encode(reply) + "\n"))
}

// The folder may be one that other users can enter.
fn is_trusted(caller: net.Conn) -> Bool {
  Sockets.peer_credentials(caller) is :known(peer)
    and (peer.user == Process.user() or peer.user == 0)
}

fn carry_out(request: Request?, folder: Folder) -> Reply {
  match request {
    some(:status) => status(folder)
    some(:stop) => stop()
    some(:extend(rounds)) => extend(rounds)
    none => :error("expected status, stop or extend N, with N from 1 to 20")
  }
}

// This reads the saved record, which the daemon updates before it acts.
fn status(folder: Folder) -> Reply {
  record = tasks.uncanceled(forever, () => folder.load()) else return :error("the record is gone")

  // A long report mustn't hold up the stopwatch, which would take that for a freeze.
  found = cores.compute(() => Status.of(record, is_live: true))
  :status(found else return :error("the daemon is busy or stopping, so ask again"))
}

fn stop() -> Reply {
  Shutdown.request()
  stop_requested.wake_all()
  _ = tasks.sleep(forever)
  if Shutdown.is_confirmed() { return :stopped }
  :error("the daemon has stopped, but couldn't record that")
}

fn extend(rounds: Rounds) -> Reply {
  match extensions.ask(rounds) {
    :confirmed => :rounds(rounds)
    :refused(why) => :error(why)
  }
}

// Returns none if no daemon is listening.
pub fn ask(folder: Folder, request: Request) -> Reply? {
  tasks.limit_waits(reply_time, () => {
    daemon = match Net.connect(net.socket_at(folder.socket()), net.Port(0)) {
      :ok(connection) => connection
      :refused(:not_listening) => return none
      else => fail error.other("can't reach the daemon")
    }

    daemon.add("{request.line()}\n")
    var lines = streams.LineReader.new(system.no_limit)
    if not daemon.next_line(edit lines) { fail error.other("the daemon hung up") }
    json.decode<Reply>(lines.line())
  })
}
