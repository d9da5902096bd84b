# What the scripts in test/ and slow/ share. They run the built program, $PROGRAM, with real
# processes, signals, locks and sockets. A script sources this first, and then plays its scenes:
#
#   (
#     scene 'a sound laptop passes'
#     list 'cpu: sleep 60'
#     start 1s
#     await status_is passed
#     stop
#   )
#
# The parentheses give a scene its own variables, and `scene` gives it an empty folder.
set -eu

# A laptop has one burn-in at a time, so the scripts take turns.
[ -n "${HAS_TURN-}" ] || HAS_TURN=yes exec flock -o "$PROGRAM" sh "$0"

scene() {
  title=$1 folder=results daemon=
  cd "$(mktemp -d scene.XXXXXX)"
  touch tests report daemon.log
  trap '[ $? = 0 ] || show_failed_scene' EXIT
}

show_failed_scene() {
  echo "This scene failed: $title"
  tail -n 50 tests report daemon.log
  [ -z "$daemon" ] || kill -KILL "$daemon"
}

fail() {
  echo "$1" >&2
  exit 1
}

# Waits up to 40 seconds for a command to succeed.
await() {
  for _ in $(seq 400); do
    if "$@"; then return; fi
    sleep 0.1
  done

  fail "gave up waiting for: $*"
}

is_gone() { ! kill -0 "$1" 2> /dev/null; }

# Writes the list of tests, with a line for each argument.
list() { printf '%s\n' "$@" > tests; }

# Starts the daemon, with trials of the given time. What it says goes to daemon.log.
start() {
  : > daemon.log
  "$PROGRAM" run --folder "$folder" --tests tests --time "$1" 2>> daemon.log &
  daemon=$!
}

# Waits for the daemon to end, and checks its exit code.
ends_with() {
  code=0
  wait "$daemon" || code=$?
  daemon=
  [ "$code" = "$1" ] || fail "expected the daemon to exit with $1, but got $code"
}

stop() {
  "$PROGRAM" stop --folder "$folder" > /dev/null
  ends_with 0
}

# Gives a command for the folder, and exits as it does. What it prints goes to the file `report`.
ask() { "$PROGRAM" "$@" --folder "$folder" > report 2>&1; }

# The same, but it has to exit with 2. A `run` that wasn't refused would never end by itself.
is_refused() {
  code=0
  timeout 20 "$PROGRAM" "$@" --folder "$folder" > report 2>&1 || code=$?
  [ "$code" = 2 ] || fail "expected $1 to exit with 2, but got $code"
}

# Whether `status` exits with this verdict's code.
status_is() {
  code=0
  ask status || code=$?
  case $1:$code in passed:0 | failed:1 | inconclusive:3 | unfinished:4) ;; *) return 1 ;; esac
}

report_has() { grep -qE -- "$1" report || fail "expected '$1' in the report"; }

# Checks how many of the daemon's lines have the given words.
log_has() {
  [ "$(grep -cF -- "$2" daemon.log)" = "$1" ] || fail "expected $1 of '$2' in the daemon's log"
}

# Prints how attempt 1 ended, once the daemon has said.
first_ending() {
  await has_ended_first
  grep '^attempt 1,' daemon.log | sed -n 2p
}

has_ended_first() { [ "$(grep -c '^attempt 1,' daemon.log)" -ge 2 ]; }

# Runs a list in a new folder, until the daemon has a verdict or gives up.
burn_in() {
  rm -rf "$folder"
  list "$@"
  start 2s
  await grep -qE '^(PASSED|FAILED|INCONCLUSIVE|burnin):' daemon.log
}

# These three each try a list of one line.
passes() {
  burn_in "$1"
  stop
  status_is passed || fail "expected a pass"
  log_has 1 ': ran its full time'
}

# Both attempts have to end with the given words.
fails() {
  burn_in "$1"
  stop
  status_is failed || fail "expected a repeatable failure"
  log_has 2 "$2"
}

# The daemon has to give up with the given words, and not hold that against the laptop.
is_mistake() {
  burn_in "$1"
  ends_with 2
  status_is unfinished || fail "expected an unfinished burn-in"
  log_has 1 "$2"
}
