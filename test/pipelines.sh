#!/bin/sh
# Each part of a pipeline counts as it would on its own, with the real daemon and shell.
set -eu

# A laptop has one burn-in at a time, so the scripts take turns.
[ -n "${HAS_TURN-}" ] || HAS_TURN=yes exec flock -o "$PROGRAM" sh "$0"

. "$(dirname "$0")/check_list.sh"

check "mem: sh -c 'sleep 0.5; exit 3' | tee mem.txt" '0 1 2' 'mem exited with code 3'
check 'cpu: no-such-tool --cpu 0 | tee cpu.txt' '2 4 1' 'cpu names a program that is missing'
check 'cpu: yes | head -c 10M | sha256sum' '0 0 1' ': ran its full time'

# The other parts may outlast the trial.
check "mem: sh -c 'sleep 1.1; exit 3' | sleep 60" '0 1 2' 'mem exited with code 3'
check 'cpu: sleep 60 | no-such-tool' '2 4 1' 'cpu names a program that is missing'

# How a part exits once it's told to isn't held against it.
check "cpu: sh -c 'trap \"exit 3\" TERM; sleep 60 & wait' | cat" '0 0 1' ': ran its full time'

# Work in the background is fine if the line waits for it, and so is an & that's no operator.
check 'mem: sleep 60 & wait' '0 0 1' ': ran its full time'
check 'mem: sleep 60 > mem.txt 2>&1' '0 0 1' ': ran its full time'
check 'mem: sleep 0.5 && echo \&' '0 0 1' ': ran its full time'
if command -v bash > /dev/null; then
  check "mem: bash -c 'sleep 60 &> mem.txt'" '0 0 1' ': ran its full time'
fi

[ ! -e wrong ] || { cat wrong; exit 1; }
