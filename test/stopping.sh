#!/bin/sh
# A request to stop ends the tests, and is no failure.
. "$(dirname "$0")/helpers.sh"

(
  scene "each way of stopping also ends a process that has left its test's session"
  list "cpu: setsid sh -c 'echo \$\$ > pid; exec sleep 60' & wait \$!"
  for way in socket TERM INT QUIT TSTP everything; do
    rm -f pid
    start 1m
    await test -s pid
    [ "$(readlink "/proc/$(cat pid)/fd/3")" -ef /run/lock ] || fail "a test lacks the lock"
    if flock -n /run/lock true; then fail "the tests' lock isn't held"; fi
    case $way in
      socket) stop ;;
      everything) kill "$(cat pid)"; kill "$daemon"; ends_with 0 ;;
      *) kill -s "$way" "$daemon"; ends_with 0 ;;
    esac

    is_gone "$(cat pid)" || fail "$way left a test running"
    status_is unfinished || fail "expected an unfinished burn-in"
    if grep -q 'freeze\|Unexplained' report; then fail "$way counted as a failure"; fi
  done
)

(
  scene "under nohup a hangup isn't a request to stop, and no test reads what's typed"
  list 'cpu: cat; echo began; sleep 60'
  echo typed > keys
  nohup "$PROGRAM" run --folder results --tests tests --time 1m < keys >> daemon.log 2>&1 &
  daemon=$!
  await grep -qs began results/logs/1/cpu.log
  [ "$(cat results/logs/1/cpu.log)" = began ] || fail "a test was given input"
  kill -s HUP "$daemon"
  sleep 1
  status_is unfinished
  report_has 'Running now: cpu alone'
  stop
)
