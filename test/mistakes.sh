#!/bin/sh
# A mistake in the list isn't held against the laptop, and can be mended in the same folder.
. "$(dirname "$0")/helpers.sh"

(
  scene 'the report says why the daemon gave up'
  list 'cpu: no-such-stress-tool'
  start 1m
  ends_with 2
  status_is unfinished
  report_has 'cpu names a program that is missing'

  list 'cpu: sleep 60 & true'
  start 1m
  ends_with 2
  status_is unfinished
  report_has 'cpu exits while its work is still in the background'
)

(
  scene 'a stray quote is refused before anything runs'
  list 'a: touch ran' 'b: touch ran; echo "hello'
  is_refused run --tests tests --time 1s
  report_has 'line 2: '
  [ ! -e ran ] || fail "a test ran"

  sed -i '2s/$/"/' tests
  start 1s
  await status_is passed
  stop
)

(
  scene 'the shell is only asked about a list once its other mistakes are mended'
  list 'a: echo "hello' 'b: sleep 60 &'
  is_refused run --tests tests --time 1m
  report_has 'line 2: the last command is put in the background'

  list 'a: echo "hello' 'b: sleep 60'
  is_refused run --tests tests --time 1m
  report_has "line 1: the shell can't parse the command"
  [ ! -e results ] || fail "a refused list made the folder"
)
