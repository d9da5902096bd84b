// Draws shell lines with pipelines in every kind of place, and runs them in the real shell. Each
// has to end as it would if its parts counted on their own, having run just the commands that it
// should.
import error
import exec
import io
import random
import ../src/pipelines

// A pipeline ends as the last of these that any of its parts does.
type Ending = fine | error | missing

// A piece of a line, how it should end, and the notes that it should leave, in any order.
data Piece { text: Text, ending: Ending, notes: List<Text> = [] }

// Words that hold a bar or a keyword that's no part of the line, and what each stands for.
const odd_words = [
  ("'a | b'", "a | b"),
  (`"a ' | ) b"`, "a ' | ) b"),
  (`a\|b#c`, "a|b#c"),
  (`${unset:-a|b}`, "a|b"),
  (`"${unset:-"} |"}"`, "} |"),
  ("$(((1 | 2) | 4))", "7"),
  ("`echo a | cat`", "a"),
  (`"$(echo ")" | cat)|"`, ")|"),
  ("} done esac", "} done esac"),
  ("é 4>|/dev/null", "é"),
]

fn draw_simple(edit rng: random.Rng) -> Piece {
  match rng.below(12) {
    0 => Piece { text: "sh -c 'exit 3'", ending: :error }
    1 => Piece { text: "sh -c 'kill -KILL $$'", ending: :error }
    2 => Piece { text: "no-such-tool", ending: :missing }
    3 => Piece { text: "(yes | head -n 1 > /dev/null)", ending: :fine }
    else => {
      (word, meaning) = odd_words[rng.below(odd_words.size)]
      label = "note {rng.below(1000)}"
      Piece { text: "echo {label} {word} >> notes", ending: :fine, notes: ["{label} {meaning}"] }
    }
  }
}

fn draw_command(edit rng: random.Rng, depth: Int) -> Piece {
  if depth == 0 or rng.below(2) == 0 { return draw_simple(edit rng) }
  inner = draw_list(edit rng, depth - 1)
  text = match rng.below(8) {
    0 => "( {inner.text})"
    1 => "\{ {inner.text}; } 2>&1"
    2 => "value=$( {inner.text})"
    3 => "for do in done; do {inner.text}; done"
    4 => "case b in (c) ;; a | b) {inner.text};; esac"
    5 => "if false; then :; elif true; then {inner.text}; fi"
    6 => "(work() \{ {inner.text}; }; work)"
    else => {
      text = "if {inner.text}; then false; else true; fi"
      return Piece { ..inner, text, ending: opposite(inner.ending) }
    }
  }

  Piece { ..inner, text }
}

fn opposite(ending: Ending) -> Ending {
  if ending is :fine { :error } else { :fine }
}

fn draw_pipeline(edit rng: random.Rng, depth: Int) -> Piece {
  var whole = draw_command(edit rng, depth)
  for _ in 0..rng.below(3) {
    part = draw_command(edit rng, depth)

    // No part reads its input, so yes always ends for want of a reader.
    whole.text += ["|", " | ", " | yes | "][rng.below(3)] + part.text
    whole.notes += part.notes
    if Int(part.ending) > Int(whole.ending) { whole.ending = part.ending }
  }

  if rng.below(8) > 0 { return whole }
  Piece { ..whole, text: "! {whole.text}", ending: opposite(whole.ending) }
}

fn draw_list(edit rng: random.Rng, depth: Int) -> Piece {
  var whole = draw_pipeline(edit rng, depth)
  for _ in 0..rng.below(3) {
    next = draw_pipeline(edit rng, depth)
    (joint, is_run) =
      [(";", true), ("&&", whole.ending is :fine), ("||", whole.ending is not :fine)][rng.below(3)]
    whole.text += "{joint} {next.text}"
    if is_run {
      whole.ending = next.ending
      whole.notes += next.notes
    }
  }

  whole
}

fn check(shell: Str, line: Piece) {
  io.save("notes", "", durable: false)
  result = exec.run(exec.any_shell(shell, pipelines.watched(line.text)), timeout: 30s)
  ending: Ending = match result.status {
    :exited(0) => :fine
    :exited(126 | 127) => :missing
    else => :error
  }

  notes = io.read_text("notes").lines().map(note => copy note).sorted()
  if ending != line.ending or notes != line.notes.sorted() {
    fail error.other(
      "{shell} ended as {ending}, and not {line.ending}, or ran {notes}: {line.text}"
    )
  }
}

fn main() {
  var rng = random.new(1)
  for round in 0..150 { check("/bin/sh", draw_list(edit rng, round % 3)) }
}
