#!/bin/sh
# The example in README.md runs as it's shown, and prints the report that's shown after it.
. "$(dirname "$0")/helpers.sh"

readme=$(realpath "$(dirname "$0")/../README.md")

# Prints the indented block of README.md that runs from one line to another.
block() { sed -n "/^    $1/,/^    $2/{s/^    //;p;}" "$readme"; }

(
  scene 'the first example passes'
  ln -s "$PROGRAM" burnin
  { block 'cd ' 'burnin stop'; echo 'wait $!'; } > example
  TMPDIR=$PWD PATH=$PWD:$PATH timeout 120 sh -e example > report 2> daemon.log

  { block PASSED '  all together'; echo "Stopped. It's safe to turn the laptop off."; } > shown
  diff -I '^Laptop: ' shown report
)
