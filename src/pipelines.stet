// Makes each part of a pipeline count, where the shell only heeds the last. It wraps each part so
// that its error is reported to a judge, whose exit code then stands for the pipeline's. The rest
// of the line goes by that, just as it would by a single command's.
//
// A line that asks how a pipeline went could take that error for good news, such as a search that
// found nothing. So there the judge also raises an alarm, which goes straight to the daemon.
import ./judge
import ./syntax { Pipeline }

// What to give the shell for a test's command. If it has alarms, they're all that it writes to its
// standard output, and the line's own output goes to its standard error.
pub data Watched { script: Text, has_alarms: Bool = false }

// The script is the line as it is if it has no pipeline that can be watched.
pub fn watched(line: Str) -> Watched {
  unwatched = Watched { script: line }
  found = syntax.find_pipelines(line) else return unwatched
  chosen = found.filter(pipeline => can_watch(pipeline, line))
  spare = spare_descriptors(line)
  [reports, output, ..] = spare[..] else return unwatched
  if chosen.is_empty() { return unwatched }

  var script = judge.functions.replace("REPORTS", "{reports}"), done = 0
  alarms = if chosen.any(pipeline => pipeline.is_asked) { spare.get(2) } else { none }
  if alarms is some(number) { script.add("exec {number}>&1 >&2; ") }
  additions = chosen.flat_map(pipeline => wrapping(pipeline, reports, output, alarms))
  for (at, addition) in additions.sorted_by(it => it.0) {
    script.add(line[done..at] + addition)
    done = at
  }

  Watched { script: script + line[done..], has_alarms: alarms is not none }
}

// Reads a script's alarms. Each is the exit code that the test has earned, whatever it does next.
pub fn alarms_in(output: [u8]) -> List<Int> { output.words().filter_map(word => word.to_int()) }

// In a wrapped pipeline, `kill $!` and bash's PIPESTATUS would reach the judge and not the parts.
fn can_watch(pipeline: Pipeline, line: Str) -> Bool {
  not line.contains("PIPESTATUS") and not (pipeline.is_in_background and line.contains("kill"))
}

// dash has none above 9, and 3 is the tests' lock.
fn spare_descriptors(line: Str) -> List<Int> {
  [4, 5, 6, 7, 8, 9].filter(
    number => not line.contains("{number}>") and not line.contains("{number}<")
  )
}

// Returns what to add to the line, and where. The judge reads from descriptor `reports`, and
// `output` carries the pipeline's own output past it. `&& :` hands on $? without setting off
// `set -e`.
fn wrapping(pipeline: Pipeline, reports: Int, output: Int, alarms: Int?) -> List<(Size, Text)> {
  call = if pipeline.is_asked and alarms is some(number) {
    "burnin_judge >&{number}"
  } else {
    "burnin_judge > /dev/null"
  }

  var additions = List<(Size, Text)>()
  for index, part in pipeline.parts {
    is_last = index == pipeline.parts.size - 1
    place = if index == 0 { "first" } else if is_last { "last" } else { "middle" }
    var opening = "( burnin_part \"$?\" {place} && :; ( "
    var closing = " ) {reports}>&- {output}>&- )"
    if index == 0 {
      opening = " \{ \{ ( burnin_pipeline \"$?\" {pipeline.is_final} && :; {opening}"
    }

    if is_last {
      closing += " ) {reports}>&1 >&{output} | {call}; } {output}>&1; } "
    }

    additions += [(part.start, opening), (part.end, closing)]
  }

  additions
}
