#!/bin/sh
# At a trial's end or a stop, each part of a pipeline has its ten seconds, and can print meanwhile.
set -eu

# A laptop has one burn-in at a time, so the scripts take turns.
[ -n "${HAS_TURN-}" ] || HAS_TURN=yes exec flock -o "$PROGRAM" sh "$0"

. "$(dirname "$0")/check_list.sh"

cat > disk.sh <<'END'
mkdir scratch || exit 1
trap 'sleep "${1-2}"; echo cleaning up; rmdir scratch' EXIT
trap 'exit 0' TERM
sleep 60 & wait
END

has_cleaned_up() { if rmdir scratch 2> /dev/null; then echo "$1: left scratch" >> wrong; fi; }

for line in 'sh disk.sh | tee disk.txt' 'sh disk.sh 2>&1 | cat | tee disk.txt'; do
  check "disk: $line
cpu: sleep 60" '0 0 3' ': ran its full time'
  has_cleaned_up "$line"
done

# This takes most of the ten seconds.
echo 'disk: sh disk.sh 7 | tee disk.txt' > tests
"$PROGRAM" run --folder stopped --tests tests 2> log &
for _ in $(seq 100); do [ -e scratch ] || sleep 0.1; done
sleep 0.5
"$PROGRAM" stop --folder stopped > /dev/null
wait $!
has_cleaned_up stop

began=$(date +%s)
check 'cpu: yes | sha256sum' '0 0 1' ': ran its full time'
[ $(($(date +%s) - began)) -le 5 ] || echo "parts that end at once held up the verdict" >> wrong

[ ! -e wrong ] || { cat wrong; exit 1; }
