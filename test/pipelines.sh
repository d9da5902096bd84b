#!/bin/sh
# Each part of a pipeline counts as it would on its own, with the real daemon and shell.
. "$(dirname "$0")/helpers.sh"

(
  scene "an earlier part's error counts, unless it only lost its reader"
  fails "mem: sh -c 'sleep 0.5; exit 3' | tee mem.txt" 'mem exited with code 3'
  is_mistake 'cpu: no-such-tool --cpu 0 | tee cpu.txt' 'cpu names a program that is missing'
  passes 'cpu: yes | head -c 10M | sha256sum'
)

(
  scene 'the other parts may outlast the trial'
  fails "mem: sh -c 'sleep 1.1; exit 3' | sleep 60" 'mem exited with code 3'
  is_mistake 'cpu: sleep 60 | no-such-tool' 'cpu names a program that is missing'
)

(
  scene "how a part exits once it's told to isn't held against it"
  passes "cpu: sh -c 'trap \"exit 3\" TERM; sleep 60 & wait' | cat"
)
