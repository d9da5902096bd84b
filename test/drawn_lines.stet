// Draws shell lines with pipelines in every kind of place, and runs them in the real shell. Each
// has to end as it would if its parts counted on their own, having run just the commands that it
// should. A list has to take each of them, and refuse those that the shell wouldn't wait for.
import error
import exec
import io
import random
import ../src/pipelines
import ../src/plan

// A pipeline ends as the last of these that any of its parts does.
type Ending = fine | error | missing

fn worse(first: Ending, second: Ending) -> Ending {
  if Int(first) > Int(second) { first } else { second }
}

// A piece of a line, and what it should do.
data Piece {
  text: Text,
  ending: Ending,
  notes: List<Text> = [],    // These may be left in any order.
  settled: Ending = :fine,   // How the test ends whatever comes next, unless it's fine.
  if_asked: Ending = :fine,  // What's settled too, if the line asks how this piece went.
}

fn Piece.ask(edit self) { @settled = worse(@settled, @if_asked) }

fn Piece.negated(take self, text: Str) -> Piece {
  Piece { ..self, text, ending: opposite(@ending), settled: worse(@settled, @if_asked) }
}

// How a test ends if this is its whole line.
fn Piece.outcome(self) -> Ending {
  if @settled is :fine { @ending } else { @settled }
}

// Words that hold an operator or a keyword that's no part of the line, and what each stands for.
const odd_words = [
  ("'a | b'", "a | b"),
  (`"a ' | ) b"`, "a ' | ) b"),
  (`a\|b#c`, "a|b#c"),
  (`${unset:-a|b}`, "a|b"),
  (`"${unset:-"} |"}"`, "} |"),
  ("$(((1 | 2) | 4))", "7"),
  ("`echo a | cat`", "a"),
  (`"$(echo ")" | cat)|"`, ")|"),
  ("} done esac", "} done esac"),
  ("é 4>|/dev/null", "é"),
  (`'&>' "&>" \&\> ${unset:-&>} \&`, "&> &> &> &> &"),
  (`"$(echo "&>")" "${unset:-&>}" $((3 & 1))`, "&> &> 1"),
]

fn draw_simple(edit rng: random.Rng) -> Piece {
  match rng.below(12) {
    0 => Piece { text: "sh -c 'exit 3'", ending: :error }
    1 => Piece { text: "sh -c 'kill -KILL $$'", ending: :error }
    2 => Piece { text: "no-such-tool", ending: :missing }
    3 => Piece { text: "(yes | head -n 1 > /dev/null)", ending: :fine }
    else => {
      (word, meaning) = odd_words[rng.below(odd_words.size)]
      label = "note {rng.below(1000)}"
      Piece { text: "echo {label} {word} >> notes", ending: :fine, notes: ["{label} {meaning}"] }
    }
  }
}

fn draw_command(edit rng: random.Rng, depth: Int) -> Piece {
  if depth == 0 or rng.below(2) == 0 { return draw_simple(edit rng) }
  inner = draw_list(edit rng, depth - 1)
  if rng.below(8) > 0 {
    return Piece { ..inner, text: enclose(edit rng, inner.text) }
  }

  inner.negated(match rng.below(4) {
    0 => "if {inner.text}; then false; else true; fi"
    1 => "if false; then :; elif {inner.text}; then false; fi"
    2 => "(while {inner.text}; do exit 1; done)"
    else => "(until {inner.text}; do exit 0; done; exit 1)"
  })
}

// Returns one command that runs the list, and ends as it does.
fn enclose(edit rng: random.Rng, list: Str) -> Text {
  closed = if list.ends_with(" &") { copy list } else { "{list};" }
  match rng.below(7) {
    0 => "( {list})"
    1 => "\{ {closed} } 2>> log"
    2 => "value=$( {list})"
    3 => "for do in done; do {closed} done"
    4 => "case b in (c) ;; a | b) {list};; d) :;; esac"
    5 => "if false; then :; elif true; then {closed} else :; fi"
    else => "(work() \{ {closed} }; work)"
  }
}

fn opposite(ending: Ending) -> Ending {
  if ending is :fine { :error } else { :fine }
}

fn draw_pipeline(edit rng: random.Rng, depth: Int) -> Piece {
  var whole = draw_command(edit rng, depth)
  for _ in 0..rng.below(3) {
    part = draw_command(edit rng, depth)

    // No part reads its input, so yes always ends for want of a reader.
    whole.text += ["|", " | ", " | yes | "][rng.below(3)] + part.text
    whole.notes += part.notes
    whole.ending = worse(whole.ending, part.ending)
    whole.settled = worse(whole.settled, part.settled)

    // The line may only be misled by an error that the last part doesn't show.
    is_serious = whole.ending is :missing or part.ending is :fine
    whole.if_asked = worse(part.if_asked, if is_serious { whole.ending } else { :fine })
  }

  if rng.below(8) > 0 { whole } else { whole.negated("! {whole.text}") }
}

fn draw_list(edit rng: random.Rng, depth: Int) -> Piece {
  var whole = draw_pipeline(edit rng, depth)
  for _ in 0..rng.below(3) {
    next = draw_pipeline(edit rng, depth)
    (joint, is_run) =
      [(";", true), ("&&", whole.ending is :fine), ("||", whole.ending is not :fine)][rng.below(3)]
    whole.text += "{joint} {next.text}"
    if joint == "&&" { whole.ask() }
    if is_run {
      whole.ending = next.ending
      whole.settled = worse(whole.settled, next.settled)
      whole.if_asked = next.if_asked
      whole.notes += next.notes
    }
  }

  whole
}

table ending_of(status: exec.ExitStatus) -> Ending {
  :exited(0)         => :fine
  :exited(126 | 127) => :missing
  else               => :error
}

fn check(shell: Str, line: Piece) {
  io.save("notes", "", durable: false)
  watched = pipelines.watched(line.text)
  result = exec.run(exec.any_shell(shell, watched.script), timeout: 30s)

  // Pipelines that run side by side may raise their alarms in any order.
  alarms = if watched.has_alarms { pipelines.alarms_in(result.unchecked_output) } else { [] }
  ending =
    alarms.map(code => ending_of(:exited(code))).max_by(it => Int(it)) else ending_of(result.status)

  notes = io.read_text("notes").lines().map(note => copy note).sorted()
  if ending != line.outcome() or notes != line.notes.sorted() {
    Console.print("{shell}: {line.text}\nexpected {line.outcome()} and {line.notes.sorted()}")
    Console.print("but got {ending} and {notes}\n{result.error.utf8_lossy()}")
    fail error.other("a line didn't end as its parts would")
  }
}

// What drawn lines leave out: data in the pipes, the shell's state, and parts that take a while.
const examples: List<(Str, Ending, Str)> = [
  ("echo b | tr b c | cat >> notes", :fine, "c"),
  (`echo a | { cat | tr a b; } | cat - >> notes # it's | fine`, :fine, "b"),
  (`sh -c 'exit 5'; echo $? | cat >> notes`, :fine, "5"),
  (`sh -c 'exit 5' | cat; echo $? >> notes`, :fine, "5"),
  (`work() { echo "$2" | cat; }; IFS=0; set -u; work a b >> notes`, :fine, "b"),
  ("exec 4>> notes 6< /dev/null; echo a | cat >&4", :fine, "a"),
  ("set -e; false | cat; echo a >> notes", :error, ""),
  (`set -e; { false; echo a; } | cat >> notes`, :error, ""),
  ("set -e; ! true; yes | head -n 1 >> notes", :fine, "y"),
  ("while :; do echo a; done | cat | head -n 1 >> notes", :fine, "a"),
  ("true | sh -c 'kill -PIPE $$'", :error, ""),
  ("sh -c 'sleep 0.2; kill -KILL $$' 2>&1 | true", :error, ""),
  ("no-such-tool | grep -q a", :missing, ""),
  ("sh -c 'trap \"\" PIPE; exec yes' | no-such-tool", :missing, ""),
  ("false | (sleep 0.6; echo a > late); cat late >> notes", :fine, "a"),
  ("while false | cat; do echo a >> notes; break; done", :error, ""),
  ("! false | false; echo a >> notes", :fine, "a"),
  ("! yes | head -n 1 > /dev/null; echo a >> notes", :fine, "a"),
  ("! false | (sleep 0.2; no-such-tool) | true", :missing, ""),
  ("if false | cat; true; then echo a >> notes; fi", :fine, "a"),
  ("true && false | cat || echo a >> notes", :fine, "a"),
  ("trap 'exit 0' EXIT; false | cat && :", :error, ""),
  ("(! false | cat) > /dev/null 2>&1 & wait", :error, ""),
  (`echo a "$(! false | cat)b" >> notes`, :error, "a b"),
  ("find() \{ false | cat; }; if find; then exit 1; fi", :error, ""),
  ("(set -o pipefail) && set -o pipefail; ! false | cat", :error, ""),
  ("(set -o pipefail) && set -o pipefail; ! yes | head -n 1 > /dev/null; :", :fine, ""),
  ("false | cat & wait $!", :error, ""),
  ("yes | cat > /dev/null & kill $!", :fine, ""),
]

fn can_parse(shell: Str, line: Str) -> Bool {
  // allow(data-may-run): the line is meant to be shell code, and this script drew it.
  exec.run(exec.any_shell(shell, "exit; " + line), timeout: 30s).status is :exited(0)
}

// However odd a line is, watching it mustn't turn it into one that the shell can't parse.
fn check_damaged(shell: Str, edit rng: random.Rng) {
  var chars = draw_list(edit rng, 1).text.char_list()
  marks = " |&;()<>'\"`\\$#!\{}".char_list()
  for _ in 0..=rng.below(2) {
    at = rng.below(chars.size)
    if rng.below(2) == 0 {
      _ = chars.remove(at)
    } else {
      chars.insert(at, marks[rng.below(marks.size)])
    }
  }

  line = chars.map(char => "{char}").join("")
  if can_parse(shell, line) and not can_parse(shell, pipelines.watched(line).script) {
    Console.print("{shell}: {line}")
    fail error.other("a line no longer parses once it's watched")
  }
}

fn check_listing(line: Str, is_sound: Bool) {
  is_taken = (plan.parse("mem: {line}", 1m).tests.size == 1) catch _ { false }
  if is_taken != is_sound {
    Console.print(line)
    fail error.other(if is_sound { "a sound line was refused" } else { "a mistake was taken" })
  }
}

// What may come first in a line. Only some shells can read the later ones.
const openings = ["", "sleep 1 & ", "cat <(a); ", `a=(1 ')'); echo $'\''; `]

// Whether a shell would wait for a line's work can't depend on what's around that work.
fn check_background(edit rng: random.Rng) {
  sound = draw_list(edit rng, 2).text
  opening = openings[rng.below(openings.size)]
  comment = ["", " ", " # it's &> &", " # later"][rng.below(4)]
  check_listing("{opening}{sound}{comment}", is_sound: true)
  check_listing("{opening}{sound} &{comment}", is_sound: false)

  var unwaited = "{sound} &"
  for _ in 0..rng.below(4) {
    unwaited = ["", "a; ", "a && ", "a || ", "a | "][rng.below(5)] + enclose(edit rng, unwaited)
    check_listing("{unwaited}{comment}", is_sound: false)
    check_listing("{unwaited}; wait{comment}", is_sound: true)
  }

  pieces = sound.split_text(">> notes").map(piece => copy piece)
  for at in 1..pieces.size {
    (before, after) = (pieces[..at].join(">> notes"), pieces[at..].join(">> notes"))
    redirection = ["&> notes", "&>>notes"][rng.below(2)]
    check_listing("{opening}{before}{redirection}{after}{comment}", is_sound: false)
  }
}

fn main() {
  var listings = random.new(1)
  for _ in 0..1000 { check_background(edit listings) }

  // On some laptops, /bin/sh is bash.
  for shell in if io.exists("/bin/bash") { ["/bin/sh", "/bin/bash"][..] } else { ["/bin/sh"][..] } {
    for (text, ending, note) in examples {
      check(shell, Piece { text, ending, notes: if note.is_empty() { [] } else { [note] } })
    }

    var rng = random.new(1)
    for _ in 0..1000 { check_damaged(shell, edit rng) }
    for round in 0..200 {
      var line = draw_list(edit rng, round % 3)

      // After an error, a line's last pipeline only waits a moment to hear of a missing program.
      if line.outcome() is :missing { line.text += "; exit" }
      check(shell, line)
    }
  }
}
