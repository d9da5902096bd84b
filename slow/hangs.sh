#!/bin/sh
# Pauses the real daemon and its test, which takes over a minute. Run it in an empty folder, with
# the built program's path in PROGRAM.
. "$(dirname "$0")/../test/helpers.sh"

# Starts a trial of ten seconds, and after its first, pauses it for this many.
hang_for() {
  list 'mem: echo $$ > pid; exec sleep 600'
  start 10s
  began=$(date +%s)
  sleep 1
  paused="$daemon $(cat pid)"
  kill -s STOP $paused
  sleep "$1"
  kill -s CONT $paused
}

# Checks how many seconds the attempt took in all, and how it ended.
ends_after() {
  news=$(first_ending)
  late=$(($(date +%s) - began - $1))
  case $late:$news in [01]:*"$2"*) ;; *) fail "got '$news', ${late}s late" ;; esac
  kill "$daemon"
  ends_with 0
}

(
  scene 'a hang makes the trial that much longer'
  hang_for 20
  ends_after 30 'ran its full time'
)

(
  scene 'a hang of over 30 seconds is a freeze'
  hang_for 31
  ends_after 32 'froze for 31s'
)
