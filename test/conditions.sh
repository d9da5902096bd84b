#!/bin/sh
# A line that asks how a pipeline went can't take a part's error for good news.
. "$(dirname "$0")/helpers.sh"

# Two tools to search the output of. One finds a fault, and the other doesn't.
write_tools() {
  echo 'sleep 0.5; echo FAILURE; exit 3' > bad
  echo 'sleep 0.5; echo fine' > good
}

error='mem exited with code 3'
missing="mem names a program that is missing or can't be run"

(
  scene "a search fails with the tool's error"
  write_tools
  fails 'mem: ! sh bad | grep FAILURE' "$error"
  fails 'mem: if sh bad | grep FAILURE; then exit 1; fi' "$error"
  fails 'mem: sh bad | grep FAILURE && exit 1 || exit 0' "$error"
  is_mistake 'mem: ! no-such-tool | grep FAILURE' "$missing"
)

(
  scene 'the rest of the line, or of the pipeline, may outlast the trial'
  write_tools
  fails 'mem: (! sh bad | grep FAILURE; sleep 60)' "$error"
  is_mistake 'mem: ! no-such-tool | sleep 60' "$missing"
)

(
  scene 'a search that finds nothing passes, as does an error that the line ignores'
  write_tools
  passes 'mem: ! sh good | grep FAILURE'
  passes 'mem: ! sh good | grep FAILURE | grep -v harmless'
  passes 'mem: sh bad | tee mem.txt || true'
  passes 'mem: if [ $(sh good | grep FAILURE | wc -l) != 0 ]; then exit 1; fi'
)

(
  scene "what the line prints goes to its log, and isn't taken for an alarm"
  write_tools
  passes 'mem: echo 3; echo warm >&2; ! sh good | grep FAILURE'
  log_has 1 ': starting'
  [ "$(head -n 2 results/logs/1/mem.log)" = "$(printf '3\nwarm')" ] || fail "expected both lines"
)
