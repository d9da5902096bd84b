#!/bin/sh
# A line that asks how a pipeline went can't take a part's error for good news.
set -eu

# A laptop has one burn-in at a time, so the scripts take turns.
[ -n "${HAS_TURN-}" ] || HAS_TURN=yes exec flock -o "$PROGRAM" sh "$0"

. "$(dirname "$0")/check_list.sh"

echo 'sleep 0.5; echo FAILURE; exit 3' > bad
echo 'sleep 0.5; echo fine' > good

fails() { check "mem: $1" '0 1 2' 'mem exited with code 3'; }
is_mistake() { check "mem: $1" '2 4 1' "mem names a program that is missing or can't be run"; }
passes() { check "mem: $1" '0 0 1' ': ran its full time'; }

fails '! sh bad | grep FAILURE'
fails 'if sh bad | grep FAILURE; then exit 1; fi'
fails 'sh bad | grep FAILURE && exit 1 || exit 0'
is_mistake '! no-such-tool | grep FAILURE'

# The rest of the line, or of the pipeline, may outlast the trial.
fails '(! sh bad | grep FAILURE; sleep 60)'
is_mistake '! no-such-tool | sleep 60'

passes '! sh good | grep FAILURE'
passes '! sh good | grep FAILURE | grep -v harmless'
passes 'sh bad | tee mem.txt || true'
passes 'if [ $(sh good | grep FAILURE | wc -l) != 0 ]; then exit 1; fi'

[ ! -e wrong ] || { cat wrong; exit 1; }
