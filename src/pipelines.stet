// Makes each part of a pipeline count, where the shell only heeds the last. It wraps each part so
// that its error is reported to a judge, whose exit code then stands for the pipeline's. The rest
// of the line goes by that, just as it would by a single command's.
import ./syntax { Pipeline }

// Returns what to give the shell for a test's command. That's the line as it is if it has no
// pipeline that can be watched.
pub fn watched(line: Str) -> Text {
  found = syntax.find_pipelines(line) else return copy line
  chosen = found.filter(pipeline => can_watch(pipeline, line))
  [reports, output, ..] = spare_descriptors(line)[..] else return copy line
  if chosen.is_empty() { return copy line }

  var text = helpers(reports), done = 0
  for (at, addition) in chosen.flat_map(it => wrapping(it, reports, output)).sorted_by(it => it.0) {
    text.add(line[done..at] + addition)
    done = at
  }

  text + line[done..]
}

// In a wrapped pipeline, `kill $!` and bash's PIPESTATUS would reach the judge and not the parts.
fn can_watch(pipeline: Pipeline, line: Str) -> Bool {
  not line.contains("PIPESTATUS") and not (pipeline.is_in_background and line.contains("kill"))
}

// dash has none above 9, and 3 is the tests' lock.
fn spare_descriptors(line: Str) -> List<Int> {
  [4, 5, 6, 7, 8, 9].filter(
    number => not line.contains("{number}>") and not line.contains("{number}<")
  )
}

// Returns what to add to the line, and where. The judge reads from descriptor `reports`, and
// `output` carries the pipeline's own output past it. `&& :` hands on $? without setting off
// `set -e`.
fn wrapping(pipeline: Pipeline, reports: Int, output: Int) -> List<(Size, Text)> {
  var additions = List<(Size, Text)>()
  for index, part in pipeline.parts {
    var opening = "( burnin_part \"$?\" && :; ( ", closing = " ) {reports}>&- {output}>&- )"
    if index == 0 {
      opening = " \{ \{ ( burnin_pipeline \"$?\" {pipeline.is_final} && :; {opening}"
    }

    if index == pipeline.parts.size - 1 {
      closing += " ) {reports}>&1 >&{output} | burnin_judge; } {output}>&1; } "
    }

    additions += [(part.start, opening), (part.end, closing)]
  }

  additions
}

// The shell functions that a wrapped pipeline calls. They're on one line with the command, so that
// the shell's messages still speak of line 1.
fn helpers(reports: Int) -> Text {
  [
    // The subshell that waits for the parts says how the last one ended, and that all is over.
    `burnin_pipeline() {`,
    `  trap 'echo "$?" >&REPORTS; echo over >&REPORTS' EXIT; burnin_waiter=;`,
    `  if "$2"; then IFS=' ' read -r burnin_waiter burnin_rest < /proc/self/stat; fi;`,
    `  return "$1";`,
    `};`,
    `burnin_part() { trap 'burnin_report "$?"' EXIT; return "$1"; };`,

    // 141 is SIGPIPE. A part's pipes only close once it has reported, so a cause comes before its
    // effects. The other parts may outlast the trial, so if the line has failed anyway, they only
    // get a moment to report before the waiter is ended.
    `burnin_report() {`,
    `  case $1 in 0 | 141) return 0;; esac;`,
    `  echo "$1" >&REPORTS; exec >&REPORTS <&- 2> /dev/null;`,
    `  if [ "$burnin_waiter" ]; then (sleep 0.3; echo over && kill -s PIPE "$burnin_waiter") & fi;`,
    `};`,

    // A program that's missing or can't be run outranks an error. Otherwise the first one counts.
    `burnin_judge() (`,
    `  worst=0;`,
    `  while IFS= read -r code && [ "$code" != over ]; do`,
    `    case $worst:$code in 0:* | *:126 | *:127) worst=$code;; esac;`,
    `  done;`,
    `  exit "$worst"`,
    `); `,
  ].join(" ").replace("REPORTS", "{reports}")
}
