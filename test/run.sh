#!/bin/sh
# Tests the output and exit codes of the built program, $PROGRAM. It runs in an empty folder.
set -eu

# Runs a command, saves what it prints in the files out and err, and checks its exit code.
expect_exit() {
  expected_code=$1
  shift
  code=0
  "$@" > out 2> err || code=$?
  if [ "$code" != "$expected_code" ]; then
    echo "$*: expected exit code $expected_code, but got $code: $(cat err)"
    exit 1
  fi
}

expect_text() {
  grep -qF -- "$2" "$1" || { echo "expected '$2' in $1, but got: $(cat "$1")"; exit 1; }
}

examples=$(dirname "$0")/../examples

expect_exit 0 "$PROGRAM" run "$examples/two-pumps.json"
expect_text out 'on time'

expect_exit 1 "$PROGRAM" rank "$examples/sweep.json" --top 1
expect_text out 'Of 24 combinations, 1 missed an alarm'
expect_text out 'FAIL: missed alarm'

expect_exit 0 "$PROGRAM" trace "$examples/sweep.json" --combination 5 --every 60
[ "$(wc -l < out)" -eq 242 ]

if [ -w /dev/full ]; then
  expect_exit 3 sh -c '"$PROGRAM" run "$1" > /dev/full' sh "$examples/two-pumps.json"
  expect_text err 'the output is incomplete'
  expect_exit 3 sh -c '"$PROGRAM" rank "$1" > /dev/full' sh "$examples/two-pumps.json"
  expect_exit 3 sh -c '"$PROGRAM" trace "$1" > /dev/full' sh "$examples/two-pumps.json"
fi

expect_exit 2 "$PROGRAM" run missing
expect_text err 'no such file or folder'

expect_exit 0 "$PROGRAM" --help
expect_text out usage
