#!/bin/sh
# A test that fails within a trial's time counts, however late, and whatever it leaves running. The
# simulated laptop can't show this, since its programs leave nothing behind.
set -eu

# A laptop has one burn-in at a time, so the scripts take turns.
[ -n "${HAS_TURN-}" ] || HAS_TURN=yes exec flock -o "$PROGRAM" sh "$0"

# Runs one test, and checks how its first attempt ends.
check() {
  folder=$1 time=$2 command=$3 expected=$4
  echo "cpu: $command" > "$folder.txt"
  "$PROGRAM" run --folder "$folder" --tests "$folder.txt" --time "$time" 2> "$folder.log" &
  daemon=$!
  for _ in $(seq 400); do
    news=$(grep -s '^attempt 1,' "$folder.log" | sed -n 2p)
    [ -z "$news" ] || break
    sleep 0.1
  done

  kill "$daemon" 2> /dev/null || true
  wait "$daemon" || true
  [ "$news" = "attempt 1, cpu alone: $expected" ] || echo "$command: got '$news'" >> wrong
}

# Tries a way of ending at the start of the shortest trial, and in the last second of a longer one.
# The gate has time for one way with each kind of leftover, and slow/late_errors.sh tries them all.
try_ending() {
  count=$((count + 1))
  case ${EVERY_CASE-$count} in yes | 1 | 5 | 9 | 10) ;; *) return ;; esac
  check "short$count" 1s "$workers $1" "$2"
  check "long$count" 3s "$workers sleep 2.1; $1" "$2"
}

# The last of these outlives a signal from its own test, and so is given longer than a second.
count=0
for workers in '' 'sleep 60 &' 'setsid sleep 60 &' "trap '' TERM; sleep 6 & kill 0;"; do
  try_ending 'exit 3' 'cpu exited with code 3'
  try_ending 'kill -SEGV $$' 'cpu was killed by signal 11'
  try_ending 'exit 127' "cpu names a program that is missing or can't be run"
done

# How a test exits once it's told to isn't held against it. Nor are workers that soon finish.
check told 1s "trap 'exit 3' TERM; sleep 60 & wait" 'ran its full time'
check brief 1s 'sleep 0.2 & true' 'ran its full time'

[ ! -e wrong ] || { cat wrong; exit 1; }
