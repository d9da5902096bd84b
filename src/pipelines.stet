// Makes each part of a pipeline count, where the shell only heeds the last. It wraps each part so
// that its error is reported to a judge, whose exit code then stands for the pipeline's. The rest
// of the line goes by that, just as it would by a single command's.
//
// So `a | b` becomes this, on one line, after the functions in judge.stet:
//
//   { {
//     ( burnin_pipeline "$?" true && :;
//       ( burnin_part "$?" first && :; ( a ) 4>&- 5>&- ) |
//       ( burnin_part "$?" last && :; ( b ) 4>&- 5>&- )
//     ) 4>&1 >&5 | burnin_judge > /dev/null;
//   } 5>&1; }
//
// A line that asks how a pipeline went could take its error for good news, such as a search that
// found nothing. So there the judge also raises an alarm, which goes straight to the daemon. For
// `! a | b`, the line begins with `exec 6>&1 >&2;` and the judge prints to `>&6`.
import exec
import ./judge
import ./syntax { Pipeline, Span }

// What to give the shell for a test's command.
pub data Watched { script: Text, has_alarms: Bool = false }

// The script is the line as it is if it has no pipeline that can be watched.
pub fn watched(line: Str) -> Watched {
  unwatched = Watched { script: line }
  outline = syntax.outline(line) else return unwatched
  chosen = outline.pipelines.filter(pipeline => can_watch(pipeline, line))
  if chosen.is_empty() { return unwatched }
  needs_alarms = chosen.any(pipeline => pipeline.is_asked)
  descriptors = choose_descriptors(line, needs_alarms) else return unwatched

  var script = judge.functions.replace("REPORTS", "{descriptors.reports}")
  if descriptors.alarms is some(alarms) { script.add(switch_streams(alarms)) }
  script.add(insert_all(line, chosen.flat_map(pipeline => wrap(pipeline, descriptors))))
  Watched { script, has_alarms: descriptors.alarms is not none }
}

// In a wrapped pipeline, `kill $!` and bash's PIPESTATUS would reach the judge and not the parts.
fn can_watch(pipeline: Pipeline, line: Str) -> Bool {
  not line.contains("PIPESTATUS") and not (pipeline.is_in_background and line.contains("kill"))
}

// dash has none above 9, and 3 is the tests' lock.
type Descriptor = Int where 4 <= it <= 9

data Descriptors {
  reports: Descriptor,  // The judge reads what's written here.
  output: Descriptor,   // This carries a pipeline's own output past the judge.
  alarms: Descriptor?,  // This leads to the daemon.
}

// A line that only leaves two descriptors is watched without alarms.
fn choose_descriptors(line: Str, needs_alarms: Bool) -> Descriptors? {
  reports = try next_spare(line, after: 3)
  output = try next_spare(line, after: reports)
  alarms = if needs_alarms { next_spare(line, after: output) } else { none }
  Descriptors { reports, output, alarms }
}

// The next descriptor that the line doesn't redirect itself.
fn next_spare(line: Str, after: Int) -> Descriptor? {
  for number in after + 1..=9 {
    if not line.contains("{number}>") and not line.contains("{number}<") { return number }
  }

  none
}

// Text to add to a line, at a byte offset.
data Insertion { at: Size, text: Text }

// In these forms, ... stands for what's wrapped. `"$?"` and `&& :` hand on the exit code of the
// command before, without setting off `set -e`.
fn wrap(pipeline: Pipeline, descriptors: Descriptors) -> List<Insertion> {
  Descriptors { reports, output, alarms } = descriptors
  to_daemon = if pipeline.is_asked and alarms is some(number) {
    ">&{number}"
  } else {
    "> /dev/null"
  }

  waiter = "( burnin_pipeline \"$?\" {pipeline.is_final} && :; ... )"
  whole = " \{ \{ {waiter} {reports}>&1 >&{output} | burnin_judge {to_daemon}; } {output}>&1; } "

  last = pipeline.parts.size - 1
  span = Span { start: pipeline.parts[0].start, end: pipeline.parts[last].end }
  (opening, closing) = around(span, whole)
  var insertions: List<Insertion> = [opening]
  for index, part in pipeline.parts {
    place = if index == 0 { "first" } else if index == last { "last" } else { "middle" }
    wrapper = "( burnin_part \"$?\" {place} && :; ( ... ) {reports}>&- {output}>&- )"
    (before, after) = around(part, wrapper)
    insertions += [before, after]
  }

  insertions + [closing]
}

// Puts a span of the line in the place of a form's three dots.
fn around(span: Span, form: Str) -> (Insertion, Insertion) {
  (before, some(after)) = form.cut_text("...") else panic("a form has three dots")
  (Insertion { at: span.start, text: before }, Insertion { at: span.end, text: after })
}

// Those at the same offset keep their order.
fn insert_all(line: Str, take insertions: List<Insertion>) -> Text {
  insertions.sort_by(insertion => insertion.at)
  var text = "", done = 0
  for insertion in insertions {
    text.add(line[done..insertion.at])
    text.add(insertion.text)
    done = insertion.at
  }

  text + line[done..]
}

// Says where the shell's standard output and standard error should go. Alarms need a pipe to the
// daemon, which can only be one of those two. So the shell is given the pipe as its output, and the
// log as its standard error, and `switch_streams` then puts that right.
pub fn Watched.streams(self, take log: exec.Stdio) -> (exec.Stdio, exec.Stdio) {
  if @has_alarms { (:pipe, log) } else { (log, :same_as_output) }
}

// Keeps the pipe for the alarms, and sends the line's own output to the log.
fn switch_streams(alarms: Descriptor) -> Text { "exec {alarms}>&1 >&2; " }

// Reads what came through that pipe. Each alarm is the exit code that the test has earned, whatever
// it does next.
pub fn alarms_in(output: [u8]) -> List<Int> { output.words().filter_map(word => word.to_int()) }
