#!/bin/sh
# Tries every case of test/late_errors.sh, which takes two minutes. Run it in an empty folder, with
# the built program's path in PROGRAM.
EVERY_CASE=yes exec "$(dirname "$0")/../test/late_errors.sh"
