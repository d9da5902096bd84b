#!/bin/sh
# One daemon works at a time, on a folder and on a laptop, and callers can tell whether it's there.
. "$(dirname "$0")/helpers.sh"

# Kills the daemon, and leaves its test running. The test has to write its $PPID to the file
# `parent`. That process is between the two, and is killed as well, or it would end the test.
orphan_test() {
  await test -s parent
  kill -STOP "$daemon"
  kill -KILL "$(cat parent)" "$daemon"
  ends_with 137
}

(
  scene "only run makes the folder, which is closed to other users"
  umask 022
  is_refused stop
  is_refused extend --rounds 2
  [ ! -e results ] || fail "a caller made the folder"

  list 'mem: touch began; sleep 60'
  start 1m
  await test -e began
  [ "$(stat -c %a results)" = 700 ] || fail "expected the folder's mode to be 700"
  stop
)

(
  scene "a daemon keeps others out, but gives up a folder that's been replaced"
  list 'cpu: echo $$ > pid; exec sleep 60'
  start 1m
  await test -s pid
  is_refused run --tests tests
  report_has 'another daemon is using'
  mv results earlier
  cp -a earlier results
  ends_with 2
  await is_gone "$(cat pid)"
  cmp -s earlier/record.json results/record.json || fail "it saved to a folder that wasn't its own"
)

(
  scene 'without its socket, a daemon is still seen to be there'
  list 'mem: touch began; sleep 60'
  start 4s
  await test -e began
  rm results/control.sock
  status_is unfinished
  report_has 'Running now: mem alone'
  for request in stop 'extend --rounds 2'; do
    is_refused $request
    report_has "the daemon is running but can't be reached"
  done

  await status_is passed
  kill "$daemon"
  ends_with 0
)

(
  scene "a killed daemon isn't seen to be there, with or without its socket, though its test is"
  list 'mem: echo $PPID > parent; sleep 60 & echo $! > pid; wait'
  start 1m
  await test -s pid
  orphan_test
  for _ in with without; do
    status_is unfinished
    report_has 'cut off during mem alone.*a possible freeze'
    is_refused stop
    report_has "the daemon isn't running"
    rm -f results/control.sock
  done

  kill "$(cat pid)" || fail "expected the test to outlive its daemon"
)

(
  scene "another folder waits for the first one's verdict, and more rounds wait their turn too"
  list 'cpu: touch first; sleep 60'
  start 3s
  await test -e first
  echo 'cpu: touch second; sleep 60' > others
  (folder=two; is_refused run --tests others)
  report_has 'a burn-in is under way'
  [ ! -e second ] && [ ! -e two ] || fail "a second burn-in began"

  await status_is passed
  "$PROGRAM" run --folder two --tests others 2>> daemon.log &
  await test -e second
  is_refused extend --rounds 2
  report_has 'a burn-in is under way'
  status_is passed || fail "a refused extension changed the verdict"
  "$PROGRAM" stop --folder two > /dev/null
  wait $!

  rm first
  ask extend --rounds 2 || fail "expected more rounds"
  status_is unfinished || fail "expected an unfinished burn-in"
  await test -e first
  if flock -n /dev/shm true; then fail "the laptop's lock wasn't taken again"; fi
  stop
)

(
  scene "a test that outlives its daemon holds up another folder's trials"
  list 'gpu: (echo $PPID > parent; sleep 5; touch ended) & wait'
  start 1m
  orphan_test

  folder=next
  list 'cpu: ls ended > seen; touch began; sleep 60'
  start 1m
  await test -e began
  stop
  [ -s seen ] || fail "a test began beside one from another folder"
)
