#!/bin/sh
# A test that fails within a trial's time counts, however late, and whatever it leaves running. The
# simulated laptop can't show this, since its programs leave nothing behind.
. "$(dirname "$0")/helpers.sh"

first_attempt_ends() (
  time=$1 command=$2 expected=$3
  scene "a first attempt of $time ends with: $expected"
  list "cpu: $command"
  start "$time"
  news=$(first_ending)
  [ "$news" = "attempt 1, cpu alone: $expected" ] || fail "got '$news'"

  # After a mistake, it's ending by itself.
  kill "$daemon" 2> /dev/null || true
  wait "$daemon" || true
)

# Tries a way of ending at the start of the shortest trial, and in the last second of a longer one.
# The gate has time for one way with each kind of leftover, and slow/late_errors.sh tries them all.
try_ending() {
  count=$((count + 1))
  case ${EVERY_CASE-$count} in yes | 1 | 5 | 9 | 10) ;; *) return ;; esac
  first_attempt_ends 1s "$workers $1" "$2"
  first_attempt_ends 3s "$workers sleep 2.1; $1" "$2"
}

# The last of these outlives a signal from its own test, and so is given longer than a second.
count=0
for workers in '' 'sleep 60 &' 'setsid sleep 60 &' "trap '' TERM; sleep 6 & kill 0;"; do
  try_ending 'exit 3' 'cpu exited with code 3'
  try_ending 'kill -SEGV $$' 'cpu was killed by signal 11'
  try_ending 'exit 127' "cpu names a program that is missing or can't be run"
done

# How a test exits once it's told to isn't held against it. Nor are workers that soon finish.
first_attempt_ends 1s "trap 'exit 3' TERM; sleep 60 & wait" 'ran its full time'
first_attempt_ends 1s 'sleep 0.2 & true' 'ran its full time'
