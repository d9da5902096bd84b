#!/bin/sh
# Pauses the real daemon and its test, which takes over a minute. Run it in an empty folder, with
# the built program's path in PROGRAM.
set -eu

# A laptop has one burn-in at a time, so the scripts take turns.
[ -n "${HAS_TURN-}" ] || HAS_TURN=yes exec flock -o "$PROGRAM" sh "$0"

echo 'mem: echo $$ > pid; exec sleep 600' > tests

# Pauses a trial of ten seconds after its first. Checks how it ends, and after how many seconds.
check() {
  pause=$1 expected=$2 seconds=$3
  "$PROGRAM" run --folder "results$pause" --tests tests --time 10s 2> log &
  daemon=$! began=$(date +%s)
  sleep 1
  paused="$daemon $(cat pid)"
  kill -s STOP $paused
  sleep "$pause"
  kill -s CONT $paused
  for _ in $(seq 200); do
    news=$(grep '^attempt 1,' log | sed -n 2p)
    [ -z "$news" ] || break
    sleep 0.1
  done

  late=$(($(date +%s) - began - seconds))
  kill "$daemon"
  wait "$daemon"
  case $late:$news in
    [01]:*"$expected"*) ;;
    *) echo "after a pause of ${pause}s, got '$news', ${late}s late"; exit 1 ;;
  esac
}

check 20 'ran its full time' 30
check 31 'froze for 31s' 32
