// Draws pipelines, and stops them in the real shell as the daemon would. Each part that cleans up
// has to finish, whatever it prints and whichever parts have gone, and nothing may stay after that.
import error
import exec
import io
import random
import tasks
import ../src/pipelines

// A piece of a line. Each of its programs notes that it's ready, and some that they've cleaned up.
data Piece { text: Text, programs: Int = 1, cleaners: Int = 0 }

const idle = "sh -c 'echo ready >> notes; exec sleep 60'"

// It prints more than a pipe can hold.
const cleaner =
  `trap 'trap "" TERM; sleep 0.1; seq 50000 && echo clean >> notes; exit' TERM; ` + "{idle} & wait"

fn draw_part(edit rng: random.Rng, depth: Int) -> Piece {
  match rng.below(if depth > 0 { 8 } else { 6 }) {
    0 => Piece { text: idle }
    1 | 2 => Piece { text: "sh -c 'echo ready >> notes; exec cat'" }
    3 => Piece { text: "sh -c 'echo ready >> notes; exec yes'" }
    4 => Piece { text: "sh cleaner 2>&1", cleaners: 1 }
    5 => Piece { text: "\{ {cleaner}; }", cleaners: 1 }
    else => {
      inner = draw_pipeline(edit rng, depth - 1)
      Piece { ..inner, text: "( {inner.text} ) 2>&1" }
    }
  }
}

fn draw_pipeline(edit rng: random.Rng, depth: Int) -> Piece {
  // This one never ends by itself, and so nor do those that read from it.
  var whole = if rng.below(2) == 0 {
    Piece { text: idle }
  } else {
    Piece { text: "sh cleaner", cleaners: 1 }
  }

  for _ in 0..=rng.below(3) {
    part = draw_part(edit rng, depth)
    whole.text += " | {part.text}"
    whole.programs += part.programs
    whole.cleaners += part.cleaners
  }

  whole
}

const places = [
  "P",
  "P & wait",
  "set -eu; P; true",
  "! P",
  "value=$(P > /dev/null)",
  "work() \{ P; }; while work; do :; done",
  "trap 'exit 0' TERM; P",
]

fn count_notes(note: Str) -> Int { io.read_text("notes").count(note) }

fn check(shell: Str, line: Piece) {
  io.save("notes", "", durable: false)
  command = exec.any_shell(shell, pipelines.watched(line.text).script)
  :started(child) = exec.start(command, exec.Start { group: :tree(1s) })
    else fail error.other("the shell didn't start")

  for _ in 0..3000 {
    if count_notes("ready") < line.programs { _ = tasks.sleep(10ms) }
  }

  // In a shutdown, the system signals the tests as well as the daemon.
  began = Clock.monotonic()
  _ = Exec.signal(child, :term, true)
  _ = tasks.sleep(50ms)
  _ = exec.stop(child, :term, 10s)
  took = Clock.monotonic() - began
  if count_notes("clean") != line.cleaners or took >= 9s {
    Console.print("{shell}: {line.text}")
    Console.print("{count_notes("clean")} of {line.cleaners} parts cleaned up, in {took}")
    fail error.other("a pipeline didn't stop as its parts would")
  }
}

// Parts that the line has told to ignore SIGTERM still do.
const deaf = Piece {
  text: "trap '' TERM; sh -c 'echo ready >> notes; sleep 0.5; echo clean'"
    + " | sh -c 'echo ready >> notes; exec cat >> notes'",
  programs: 2,
  cleaners: 1,
}

fn main() {
  io.save("cleaner", cleaner, durable: false)

  // On some laptops, /bin/sh is bash.
  for shell in if io.exists("/bin/bash") { ["/bin/sh", "/bin/bash"][..] } else { ["/bin/sh"][..] } {
    check(shell, deaf)
    var rng = random.new(1)
    for round in 0..70 {
      pipeline = draw_pipeline(edit rng, round % 3)
      text = places[round % places.size].replace("P", pipeline.text)
      check(shell, Piece { ..pipeline, text })
    }
  }
}
