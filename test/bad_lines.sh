#!/bin/sh
# Damages sound lines in every way that dropping or doubling one mark can. Each line that the shell
# then can't parse has to be refused, with its number, and with nothing run or recorded.
. "$(dirname "$0")/helpers.sh"

awk '{
  for (at = 1; at <= length; at++) if (substr($0, at, 1) !~ /[a-z ]/) {
    print substr($0, 1, at - 1) substr($0, at + 1)
    print substr($0, 1, at) substr($0, at)
  }
}' > damaged <<'END'
touch ran; echo "a $(touch ran) ${b}" 'c' `touch ran` > ran
touch ran && (echo a | cat) || { echo b; }
touch ran; if true; then for a in b; do echo; done; fi
touch ran; case a in a | b) echo ;; esac
END

while read -r line; do
  printf '%s\n' "$line" | sh -n 2> /dev/null || printf '%s\n' "$line"
done < damaged > bad

# The shell would take these for options of its own.
printf '%s\n' '--cpu 0' '-x' '+x touch ran' >> bad

# It wouldn't wait for these.
printf '%s\n' 'no-such-tool --cpu 0 &' 'sh bad & # later' 'no-such-tool 1G &> mem.txt' \
  'sleep 60 &>> mem.txt' >> bad
[ "$(wc -l < bad)" -gt 40 ] || { echo "expected more lines to try"; exit 1; }

while read -r line; do (
  scene 'a bad line is refused cleanly'
  list '# A comment' 'a: touch ran' '' "b: $line" 'c: touch ran'
  is_refused run --tests tests
  report_has 'line 4: '
  [ ! -e ran ] && [ ! -e results ] || fail "expected nothing to be run or recorded"
) done < bad
