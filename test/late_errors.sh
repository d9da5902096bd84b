#!/bin/sh
# A test that fails within a trial's time counts, however late, and whatever it leaves running. The
# simulated laptop can't show this, since its programs leave nothing behind.
set -eu

# Runs one test, and checks how its first attempt ends.
check() {
  folder=$1 time=$2 command=$3 expected=$4
  echo "cpu: $command" > "$folder.txt"
  "$PROGRAM" run --folder "$folder" --tests "$folder.txt" --time "$time" 2> "$folder.log" &
  daemon=$!
  for _ in $(seq 400); do
    news=$(grep -s '^attempt 1,' "$folder.log" | sed -n 2p)
    [ -z "$news" ] || break
    sleep 0.1
  done

  kill "$daemon" 2> /dev/null || true
  wait "$daemon" || true
  [ "$news" = "attempt 1, cpu alone: $expected" ] || echo "$command: got '$news'" >> wrong
}

check crash 3s 'sleep 60 & sleep 2.1; kill -SEGV $$' 'cpu was killed by signal 11'

[ ! -e wrong ] || { cat wrong; exit 1; }
