#!/bin/sh
# At a trial's end or a stop, each part of a pipeline has its ten seconds, and can print meanwhile.
. "$(dirname "$0")/helpers.sh"

# It takes two seconds to remove its scratch folder, or as many as it's told.
write_disk_script() {
  cat > disk.sh <<'END'
mkdir scratch || exit 1
trap 'sleep "${1-2}"; echo cleaning up; rmdir scratch' EXIT
trap 'exit 0' TERM
sleep 60 & wait
END
}

for line in 'sh disk.sh | tee disk.txt' 'sh disk.sh 2>&1 | cat | tee disk.txt'; do (
  scene 'a part cleans up at the end of each trial'
  write_disk_script
  burn_in "disk: $line" 'cpu: sleep 60'
  stop
  status_is passed || fail "expected a pass"
  log_has 3 ': ran its full time'
  [ ! -e scratch ] || fail "it left scratch"
) done

(
  scene 'a part may take most of its ten seconds at a stop'
  write_disk_script
  list 'disk: sh disk.sh 7 | tee disk.txt'
  start 10m
  await test -e scratch
  sleep 0.5
  stop
  [ ! -e scratch ] || fail "it left scratch"
)

(
  scene "parts that end at once don't hold up the verdict"
  began=$(date +%s)
  passes 'cpu: yes | sha256sum'
  [ $(($(date +%s) - began)) -le 5 ] || fail "it took over five seconds"
)
