# For the scripts that try lines with the real daemon. What goes wrong is added to the file `wrong`.

# Runs a list until the daemon has a verdict or ends. Then checks the exit codes of the daemon and
# of status, and how many attempts ended with the given words.
check() {
  rm -rf results log
  printf '%s\n' "$1" > tests
  "$PROGRAM" run --folder results --tests tests --time 2s 2> log &
  daemon=$!
  for _ in $(seq 400); do
    if grep -qsE '^(PASSED|FAILED|INCONCLUSIVE|burnin):' log; then break; fi
    sleep 0.1
  done

  "$PROGRAM" stop --folder results > /dev/null 2>&1 || true
  ended=0 status=0
  wait "$daemon" || ended=$?
  "$PROGRAM" status --folder results > /dev/null || status=$?
  got="$ended $status $(grep -cF "$3" log || true)"
  [ "$got" = "$2" ] || { echo "$1: expected '$2', but got '$got'"; cat log; } >> wrong
}
