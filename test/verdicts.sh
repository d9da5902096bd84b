#!/bin/sh
# Whole burn-ins, in which a killed daemon stands in for a freeze.
. "$(dirname "$0")/helpers.sh"

(
  scene 'a sound laptop passes, and keeps what its tests printed'
  list 'steady: echo hello; sleep 60' 'brief: sleep 0.2'
  start 1s
  await status_is passed
  stop
  grep -q hello results/logs/1/steady.log
)

(
  scene 'a laptop that freezes when cpu runs while gpu does has that pair blamed'
  cat > tests <<'END'
cpu: while flock -ns gpu.busy true; do sleep 0.05; done; touch frozen; kill -KILL $(cat daemon.pid)
disk: sleep 60
gpu: flock gpu.busy sleep 60
END
  boot() { start 2s; echo "$daemon" > daemon.pid; }
  is_frozen_or_done() { [ -e frozen ] || status_is failed; }
  boot
  while await is_frozen_or_done; [ -e frozen ]; do
    ends_with 137
    rm frozen
    boot
  done

  stop
  report_has 'cpu \+ gpu +fails repeatably'
  [ "$(grep -c 'alone  *passed' report)" = 3 ] || fail "each test should pass alone"
)

(
  scene 'a test that crashes is blamed alone'
  list 'memory: kill -SEGV $$'
  start 1m
  await status_is failed
  stop
  report_has 'memory alone +attempt 2 .* memory was killed by signal 11'
)
