#!/bin/sh
# A burn-in that has begun can be given more rounds, or fewer tests.
. "$(dirname "$0")/helpers.sh"

(
  scene "callers who extend at once don't disturb a test, and the highest number is kept"
  list 'cpu: echo $$ >> starts; exec sleep 60'
  start 1m
  await test -s starts
  (for rounds in $(seq 20); do ask extend --rounds "$rounds" & done; wait)
  [ "$(wc -l < starts)" = 1 ] && ! is_gone "$(cat starts)" || fail "the test was disturbed"
  kill -KILL "$daemon"
  ends_with 137
  status_is unfinished
  report_has 'Trials, 1m0s each, 20 rounds:'
)

(
  scene 'a test whose program has gone can be dropped, and the others keep their runs'
  printf '#!/bin/sh\nexec sleep 60\n' > draw
  chmod +x draw
  list 'cpu: sleep 60' 'mem: sleep 60' 'gpu: ./draw'
  start 1s
  await test -e results/logs/2
  rm draw
  ends_with 2

  sed -i '/^gpu/d' tests
  start 1s
  await status_is passed
  stop
  grep -qx 'dropped gpu from the list' daemon.log || fail "expected to hear of the drop"
  logs=$(cd results/logs && echo [4-9]/*)
  [ "$logs" = '4/gpu.log 5/cpu.log 5/mem.log' ] || fail "expected just cpu + mem to follow"
  if grep -q gpu report; then fail "a dropped test is still shown"; fi
)

(
  scene 'a hundred tests run at once, and half of them can be dropped at once'
  seq 100 | sed 's/.*/t&: echo &; sleep 60/' > tests
  has_passed_one() { status_is unfinished && grep -q 't1 alone  *passed' report; }
  count_trials() { grep -c 'passed$\|to do$' report; }
  start 1s
  await has_passed_one
  stop
  report_has 'all together +passed'
  [ "$(sort -n results/logs/1/*.log)" = "$(seq 100)" ] || fail "expected each test to have run"
  [ "$(count_trials)" = 5051 ] || fail "expected 5,051 trials"

  sed -i '51,$d' tests
  start 1s
  await grep -qx 'dropped t100 from the list' daemon.log
  stop
  status_is unfinished
  report_has 't1 alone +passed'
  report_has 'all together +to do'
  [ "$(count_trials)" = 1276 ] || fail "expected 1,276 trials"
)
