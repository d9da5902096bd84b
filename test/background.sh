#!/bin/sh
# A line may use & in any way that leaves no work behind. bad_lines.sh has those that are refused.
. "$(dirname "$0")/helpers.sh"

(
  scene 'work in the background is fine if the line waits for it'
  passes 'mem: sleep 60 & wait'
)

(
  scene "an & that's no operator is fine too"
  passes 'mem: sleep 60 > mem.txt 2>&1'
  passes 'mem: sleep 0.5 && echo \&'
  if command -v bash > /dev/null; then passes "mem: bash -c 'sleep 60 &> mem.txt'"; fi
)
