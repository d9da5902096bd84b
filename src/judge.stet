// The shell functions that a watched pipeline calls. pipelines.stet shows where each call goes.
//
// A pipeline's *waiter* is the subshell that waits for its parts, and a part's *wrapper* is the
// subshell that waits for that part. They write lines to the descriptor REPORTS, which the *judge*
// reads. There are three kinds of line:
//
// - An exit code. A wrapper writes its part's if that's an error, and the waiter writes the last
//   part's at the end. The judge keeps the first error, but 126 or 127 outranks any other.
// - `last_is_fine`. The last wrapper writes this if its part exited with 0. Any error is then a
//   hidden one, which the shell by itself wouldn't have shown.
// - `over`. The waiter writes this once every part has ended, or a wrapper does if there's no need
//   to wait for that. The judge then exits with the code that it kept.
//
// The judge also prints an alarm for 126 or 127 as soon as it hears one, and for a hidden error at
// the end. Those are thrown away unless the line asks about the pipeline.

// They're on one line with the command, so that the shell's messages still speak of line 1.
pub const functions: Text =
  [begin_pipeline, begin_part, trap_unless_ignored, drain, report, judge].join(" ") + " "

// burnin_pipeline STATUS IS_FINAL makes this subshell the waiter, and returns STATUS.
//
// For the wrappers, it leaves the line's own traps in $burnin_traps. If an error is sure to fail
// the line, it also leaves its process id in $burnin_waiter, so that they can cut its wait short.
const begin_pipeline = [
  `burnin_pipeline() {`,
  `  burnin_traps=$(trap);`,
  `  trap 'echo "$?" >&REPORTS; echo over >&REPORTS' EXIT; burnin_waiter=;`,
  `  if "$2"; then IFS=' ' read -r burnin_waiter burnin_rest < /proc/self/stat; fi;`,
  `  return "$1";`,
  `};`,
].join(" ")

// burnin_part STATUS PLACE makes this subshell the wrapper of the first, a middle or the last part,
// and returns STATUS.
//
// It traps SIGPIPE because it says "Terminated" when SIGTERM ends its part, and by then nobody may
// be reading.
const begin_part = [
  `burnin_part() {`,
  `  trap 'burnin_report "$?"' EXIT; burnin_place=$2;`,
  `  if [ "$2" != first ]; then burnin_trap burnin_drain TERM; burnin_trap : PIPE; fi;`,
  `  return "$1";`,
  `};`,
].join(" ")

// burnin_trap ACTION SIGNAL sets a trap, unless the line ignores that signal. A trap would then
// keep the part from ignoring it too.
const trap_unless_ignored = [
  `burnin_trap() {`,
  `  case $burnin_traps in *"-- '' $2"* | *"-- '' SIG$2"*) ;; *) trap "$1" "$2";; esac;`,
  `};`,
].join(" ")

// burnin_drain runs once SIGTERM has ended a part. The wrapper reports nothing, and reads on in the
// part's place until the earlier ones have ended too. They'd otherwise die of SIGPIPE if they
// printed as they cleaned up.
const drain =
  `burnin_drain() { trap '' TERM; trap - EXIT; exec > /dev/null 2>&1; command -p cat; exit; };`

// burnin_report CODE runs as a wrapper exits. 141 is SIGPIPE, which only means that the part lost
// its reader.
//
// A part's pipes only close once it has reported, so a cause comes before its effects. The other
// parts may outlast the trial, so if the line has failed anyway, they only get a moment to report
// before the waiter is ended.
const report = [
  `burnin_report() {`,
  `  exec 2> /dev/null;`,
  `  if [ "$burnin_place:$1" = last:0 ]; then echo last_is_fine >&REPORTS; fi;`,
  `  case $1 in 0 | 141) return 0;; esac;`,
  `  echo "$1" >&REPORTS; exec >&REPORTS <&-;`,
  `  if [ "$burnin_waiter" ]; then (sleep 0.3; echo over && kill -s PIPE "$burnin_waiter") & fi;`,
  `};`,
].join(" ")

// burnin_judge has the reports as its input, and prints its alarms. It only hears 141 from the
// waiter, if that's how the last part ended or the line has set pipefail.
const judge = [
  `burnin_judge() (`,
  `  worst=0 is_hidden=false;`,
  `  while IFS= read -r code && [ "$code" != over ]; do`,
  `    case $worst:$code in`,
  `      *:last_is_fine) is_hidden=true;;`,
  `      *:126 | *:127) worst=$code; echo "$code";;`,
  `      0:*) worst=$code;;`,
  `    esac;`,
  `  done;`,
  `  case $worst in 0 | 141) ;; *) if "$is_hidden"; then echo "$worst"; fi;; esac;`,
  `  exit "$worst"`,
  `);`,
].join(" ")
