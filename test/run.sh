#!/bin/sh
# Runs the built program, $PROGRAM, with real processes, signals and sockets, in an empty folder.
set -eu

# A laptop has one burn-in at a time, so the scripts take turns.
[ -n "${HAS_TURN-}" ] || HAS_TURN=yes exec flock -o "$PROGRAM" sh "$0"

daemon=
trap '[ -z "$daemon" ] || kill -KILL "$daemon"' EXIT

fail() {
  echo "$folder: $1"
  cat report daemon.log
  exit 1
}

# Waits up to a minute for a command to succeed.
await() {
  tries=0
  until "$@"; do
    tries=$((tries + 1))
    [ "$tries" -lt 600 ] || fail "gave up waiting for: $*"
    sleep 0.1
  done
}

start() {
  "$PROGRAM" run --folder "$folder" --tests tests --time "$1" 2>> daemon.log &
  daemon=$!
  echo "$daemon" > daemon.pid
}

# Waits for the daemon to end, and checks its exit code.
ends_with() {
  code=0
  wait "$daemon" || code=$?
  daemon=
  [ "$code" = "$1" ] || fail "expected the daemon to exit with $1, but got $code"
}

stop() {
  "$PROGRAM" stop --folder "$folder" > /dev/null
  ends_with 0
}

status_is() {
  code=0
  "$PROGRAM" status --folder "$folder" > report 2>&1 || code=$?
  [ "$code" = "$1" ]
}

report_has() { grep -qE -- "$1" report || fail "expected '$1' in the report"; }
is_gone() { ! kill -0 "$1" 2> /dev/null; }

folder=sound
cat > tests <<'END'
steady: echo hello; sleep 60
brief: sleep 0.2
END
start 1s
await status_is 0
stop
grep -q hello sound/logs/1/steady.log

# This laptop "freezes" when cpu runs while gpu does, by killing the daemon.
folder=pair
cat > tests <<'END'
cpu: while flock -ns gpu.busy true; do sleep 0.05; done; touch frozen; kill -KILL $(cat daemon.pid)
disk: sleep 60
gpu: flock gpu.busy sleep 60
END
is_frozen_or_done() { [ -e frozen ] || status_is 1; }
start 2s
while await is_frozen_or_done; [ -e frozen ]; do
  ends_with 137
  rm frozen
  start 2s
done
stop
report_has 'cpu \+ gpu +fails repeatably'
[ "$(grep -c 'alone  *passed' report)" = 3 ] || fail "each test should pass alone"

folder=crash
echo 'memory: kill -SEGV $$' > tests
start 1m
await status_is 1
stop
report_has 'memory alone +attempt 2 .* memory was killed by signal 11'

# Each way of stopping also ends a process that has left its test's session.
folder=stops
echo "cpu: setsid sh -c 'echo \$\$ > pid; exec sleep 60' & wait \$!" > tests
for way in socket TERM INT QUIT TSTP everything; do
  rm -f pid
  start 1m
  await test -s pid
  [ "$(readlink "/proc/$(cat pid)/fd/3")" -ef /run/lock ] || fail "a test lacks the lock"
  if flock -n /run/lock true; then fail "the tests' lock isn't held"; fi
  case $way in
    socket) stop ;;
    everything) kill "$(cat pid)"; kill "$daemon"; ends_with 0 ;;
    *) kill -s "$way" "$daemon"; ends_with 0 ;;
  esac
  is_gone "$(cat pid)" || fail "$way left a test running"
  status_is 4 || fail "expected an unfinished burn-in"
  if grep -q 'freeze\|Unexplained' report; then fail "$way counted as a failure"; fi
done

# Under nohup, a hangup isn't a request to stop. Nor can a test read what's typed at the daemon.
folder=nohup
echo 'cpu: cat; echo began; sleep 60' > tests
echo typed > keys
nohup "$PROGRAM" run --folder "$folder" --tests tests --time 1m < keys >> daemon.log 2>&1 &
daemon=$!
await grep -qs began nohup/logs/1/cpu.log
[ "$(cat nohup/logs/1/cpu.log)" = began ] || fail "a test was given input"
kill -s HUP "$daemon"
sleep 1
status_is 4
report_has 'Running now: cpu alone'
stop

# A daemon keeps others out without any lock file, but gives up a folder that's been replaced.
folder=replaced
echo 'cpu: echo $$ > pid; exec sleep 60' > tests
rm -f pid
start 1m
await test -s pid
rm -f replaced/*.lock
"$PROGRAM" run --folder "$folder" --tests tests 2> report || true
report_has 'another daemon is using'
mv replaced earlier
cp -a earlier replaced
ends_with 2
await is_gone "$(cat pid)"
cmp -s earlier/record.json replaced/record.json || fail "it saved to a folder that wasn't its own"

# Without its socket a daemon is still seen to be there, and a killed one isn't, though its test is.
asks() {
  code=0
  "$PROGRAM" "$@" --folder "$folder" > report 2>&1 || code=$?
  [ "$code" = 2 ] || fail "expected $1 to exit with 2, but got $code"
}

folder=unreachable
echo 'mem: echo $PPID > parent; sleep 60 & echo $! > pid; wait' > tests
rm -f pid
start 4s
await test -s pid
rm unreachable/control.sock
status_is 4
report_has 'Running now: mem alone'
for request in stop 'extend --rounds 2'; do
  asks $request
  report_has "the daemon is running but can't be reached"
done
await status_is 0
kill "$daemon"
ends_with 0

folder=killed
rm pid
start 1m
await test -s pid
kill -STOP "$daemon"
kill -KILL "$(cat parent)" "$daemon"
ends_with 137
for _ in with without; do
  status_is 4
  report_has 'cut off during mem alone.*a possible freeze'
  asks stop
  report_has "the daemon isn't running"
  rm -f killed/control.sock
done
kill "$(cat pid)" || fail "expected the test to outlive its daemon"
rm parent

# Another folder has to wait for the first one's verdict, and no longer.
folder=one
echo 'cpu: touch first; sleep 60' > tests
start 3s
await test -e first
echo 'cpu: touch second; sleep 60' > others
code=0
"$PROGRAM" run --folder two --tests others 2> report || code=$?
report_has 'a burn-in is under way'
[ "$code" = 2 ] && [ ! -e second ] && [ ! -e two ] || fail "a second burn-in began"
await status_is 0
"$PROGRAM" run --folder two --tests others 2>> daemon.log &
await test -e second

# More rounds have to wait their turn as well, and then keep others out.
extend() { "$PROGRAM" extend --folder "$folder" --rounds "$1" > report 2>&1; }
if extend 2; then fail "more rounds began beside another burn-in"; fi
report_has 'a burn-in is under way'
status_is 0 || fail "a refused extension changed the verdict"
"$PROGRAM" stop --folder two > /dev/null
wait $!
rm first
extend 2 || fail "expected more rounds"
status_is 4 || fail "expected an unfinished burn-in"
await test -e first
if flock -n /dev/shm true; then fail "the laptop's lock wasn't taken again"; fi
stop

# Callers who extend at once don't disturb a test, and the highest number outlasts the daemon.
folder=extended
echo 'cpu: echo $$ >> starts; exec sleep 60' > tests
start 1m
await test -s starts
(for rounds in $(seq 20); do extend "$rounds" & done; wait)
[ "$(wc -l < starts)" = 1 ] && ! is_gone "$(cat starts)" || fail "the test was disturbed"
kill -KILL "$daemon"
ends_with 137
status_is 4
report_has 'Trials, 1m0s each, 20 rounds:'

# A test that outlives its daemon holds up another folder's trials. The process between the two is
# killed as well, or it would end the test.
folder=orphaning
echo 'gpu: (echo $PPID > parent; sleep 5; touch ended) & wait' > tests
start 1m
await test -s parent
kill -STOP "$daemon"
kill -KILL "$(cat parent)" "$daemon"
ends_with 137
folder=next
echo 'cpu: ls ended > seen; touch began; sleep 60' > tests
start 1m
await test -e began
stop
[ -s seen ] || fail "a test began beside one from another folder"

# A test whose program has gone can be dropped, and the others keep their runs.
folder=dropping
printf '#!/bin/sh\nexec sleep 60\n' > draw
chmod +x draw
printf 'cpu: sleep 60\nmem: sleep 60\ngpu: ./draw\n' > tests
start 1s
await test -e dropping/logs/2
rm draw
ends_with 2
sed -i '/^gpu/d' tests
start 1s
await status_is 0
stop
grep -qx 'dropped gpu from the list' daemon.log || fail "expected to hear of the drop"
logs=$(cd dropping/logs && echo [4-9]/*)
[ "$logs" = '4/gpu.log 5/cpu.log 5/mem.log' ] || fail "expected just cpu + mem to follow"
if grep -q gpu report; then fail "a dropped test is still shown"; fi

# A hundred tests run at once, and make a report of 5,051 trials.
folder=many
seq 100 | sed 's/.*/t&: echo &; sleep 60/' > tests
start 1s
has_passed_one() { status_is 4 && grep -q 't1 alone  *passed' report; }
await has_passed_one
stop
report_has 'all together +passed'
[ "$(sort -n many/logs/1/*.log)" = "$(seq 100)" ] || fail "expected each test to have run"
[ "$(grep -c 'passed$\|to do$' report)" = 5051 ] || fail "expected 5,051 trials"

# Half of them can be dropped at once.
sed -i '51,$d' tests
start 1s
await grep -qx 'dropped t100 from the list' daemon.log
stop
status_is 4
report_has 't1 alone +passed'
report_has 'all together +to do'
[ "$(grep -c 'passed$\|to do$' report)" = 1276 ] || fail "expected 1,276 trials"

folder=mistakes
echo 'cpu: no-such-stress-tool' > tests
start 1m
ends_with 2
status_is 4
report_has 'cpu names a program that is missing'

echo 'cpu: sleep 60 & true' > tests
start 1m
ends_with 2
status_is 4
report_has 'cpu exits while its work is still in the background'

folder=quote
cat > tests <<'END'
a: touch ran
b: touch ran; echo "hello
END
code=0
timeout 20 "$PROGRAM" run --folder "$folder" --tests tests --time 1s 2> report || code=$?
report_has 'line 2: '
[ "$code" = 2 ] && [ ! -e ran ] || fail "expected the list to be refused before anything ran"
sed -i '2s/$/"/' tests
start 1s
await status_is 0
stop
