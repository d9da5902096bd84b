// Makes each part of a pipeline count, where the shell only heeds the last. It wraps each part so
// that its error is reported to a judge, whose exit code then stands for the pipeline's. The rest
// of the line goes by that, just as it would by a single command's.
//
// A line that asks how a pipeline went could take that error for good news, such as a search that
// found nothing. So there the judge also raises an alarm, which goes straight to the daemon.
import ./syntax { Pipeline }

// What to give the shell for a test's command. If it has alarms, they're all that it writes to its
// standard output, and the line's own output goes to its standard error.
pub data Watched { script: Text, has_alarms: Bool = false }

// The script is the line as it is if it has no pipeline that can be watched.
pub fn watched(line: Str) -> Watched {
  unwatched = Watched { script: line }
  found = syntax.find_pipelines(line) else return unwatched
  chosen = found.filter(pipeline => can_watch(pipeline, line))
  spare = spare_descriptors(line)
  [reports, output, ..] = spare[..] else return unwatched
  if chosen.is_empty() { return unwatched }

  var script = helpers(reports), done = 0
  alarms = if chosen.any(pipeline => pipeline.is_asked) { spare.get(2) } else { none }
  if alarms is some(number) { script.add("exec {number}>&1 >&2; ") }
  additions = chosen.flat_map(pipeline => wrapping(pipeline, reports, output, alarms))
  for (at, addition) in additions.sorted_by(it => it.0) {
    script.add(line[done..at] + addition)
    done = at
  }

  Watched { script: script + line[done..], has_alarms: alarms is not none }
}

// Reads a script's alarms. Each is the exit code that the test has earned, whatever it does next.
pub fn alarms_in(output: [u8]) -> List<Int> { output.words().filter_map(word => word.to_int()) }

// In a wrapped pipeline, `kill $!` and bash's PIPESTATUS would reach the judge and not the parts.
fn can_watch(pipeline: Pipeline, line: Str) -> Bool {
  not line.contains("PIPESTATUS") and not (pipeline.is_in_background and line.contains("kill"))
}

// dash has none above 9, and 3 is the tests' lock.
fn spare_descriptors(line: Str) -> List<Int> {
  [4, 5, 6, 7, 8, 9].filter(
    number => not line.contains("{number}>") and not line.contains("{number}<")
  )
}

// Returns what to add to the line, and where. The judge reads from descriptor `reports`, and
// `output` carries the pipeline's own output past it. `&& :` hands on $? without setting off
// `set -e`.
fn wrapping(pipeline: Pipeline, reports: Int, output: Int, alarms: Int?) -> List<(Size, Text)> {
  judge = if pipeline.is_asked and alarms is some(number) {
    "burnin_judge >&{number}"
  } else {
    "burnin_judge > /dev/null"
  }

  var additions = List<(Size, Text)>()
  for index, part in pipeline.parts {
    is_last = index == pipeline.parts.size - 1
    place = if index == 0 { "first" } else if is_last { "last" } else { "middle" }
    var opening = "( burnin_part \"$?\" {place} && :; ( "
    var closing = " ) {reports}>&- {output}>&- )"
    if index == 0 {
      opening = " \{ \{ ( burnin_pipeline \"$?\" {pipeline.is_final} && :; {opening}"
    }

    if is_last {
      closing += " ) {reports}>&1 >&{output} | {judge}; } {output}>&1; } "
    }

    additions += [(part.start, opening), (part.end, closing)]
  }

  additions
}

// The shell functions that a wrapped pipeline calls. They're on one line with the command, so that
// the shell's messages still speak of line 1.
fn helpers(reports: Int) -> Text {
  [
    // The subshell that waits for the parts says how the last one ended, and that all is over.
    `burnin_pipeline() {`,
    `  burnin_traps=$(trap);`,
    `  trap 'echo "$?" >&REPORTS; echo over >&REPORTS' EXIT; burnin_waiter=;`,
    `  if "$2"; then IFS=' ' read -r burnin_waiter burnin_rest < /proc/self/stat; fi;`,
    `  return "$1";`,
    `};`,

    // A wrapper says "Terminated" when SIGTERM ends its part, and by then nobody may be reading.
    `burnin_part() {`,
    `  trap 'burnin_report "$?"' EXIT; burnin_place=$2;`,
    `  if [ "$2" != first ]; then burnin_trap burnin_drain TERM; burnin_trap : PIPE; fi;`,
    `  return "$1";`,
    `};`,

    // If the line ignores a signal, a trap would keep the part from ignoring it too.
    `burnin_trap() {`,
    `  case $burnin_traps in *"-- '' $2"* | *"-- '' SIG$2"*) ;; *) trap "$1" "$2";; esac;`,
    `};`,

    // Once SIGTERM has ended a part, its wrapper reads on in its place until the earlier parts have
    // ended too. They'd otherwise die of SIGPIPE if they printed as they cleaned up.
    `burnin_drain() { trap '' TERM; trap - EXIT; exec > /dev/null 2>&1; command -p cat; exit; };`,

    // 141 is SIGPIPE. A part's pipes only close once it has reported, so a cause comes before its
    // effects. The other parts may outlast the trial, so if the line has failed anyway, they only
    // get a moment to report before the waiter is ended.
    `burnin_report() {`,
    `  exec 2> /dev/null;`,
    `  if [ "$burnin_place:$1" = last:0 ]; then echo last_is_fine >&REPORTS; fi;`,
    `  case $1 in 0 | 141) return 0;; esac;`,
    `  echo "$1" >&REPORTS; exec >&REPORTS <&-;`,
    `  if [ "$burnin_waiter" ]; then (sleep 0.3; echo over && kill -s PIPE "$burnin_waiter") & fi;`,
    `};`,

    // A program that's missing or can't be run outranks an error. Otherwise the first one counts.
    // The judge prints its alarms. It only hears 141 from the last part, or with pipefail.
    `burnin_judge() (`,
    `  worst=0 is_hidden=false;`,
    `  while IFS= read -r code && [ "$code" != over ]; do`,
    `    case $worst:$code in`,
    `      *:last_is_fine) is_hidden=true;;`,
    `      *:126 | *:127) worst=$code; echo "$code";;`,
    `      0:*) worst=$code;;`,
    `    esac;`,
    `  done;`,
    `  case $worst in 0 | 141) ;; *) if "$is_hidden"; then echo "$worst"; fi;; esac;`,
    `  exit "$worst"`,
    `); `,
  ].join(" ").replace("REPORTS", "{reports}")
}
