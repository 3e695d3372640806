#!/bin/sh
# Tests the output and exit codes of the built program, $PROGRAM. It runs in an empty folder.
set -eu

# Runs a command, saves what it prints in the files out and err, and checks its exit code.
expect_exit() {
  expected_code=$1
  shift
  code=0
  "$@" > out 2> err || code=$?
  if [ "$code" != "$expected_code" ]; then
    echo "$*: expected exit code $expected_code, but got $code: $(cat err)"
    exit 1
  fi
}

expect_text() {
  grep -qF -- "$2" "$1" || { echo "expected '$2' in $1, but got: $(cat "$1")"; exit 1; }
}

examples=$(dirname "$0")/../examples

expect_exit 0 "$PROGRAM" tune "$examples/tension.txt"
expect_text out 'Ki = 0.356 /s'
expect_text out 'Limiting condition: aluminium foil'

expect_exit 0 "$PROGRAM" tune "$examples/oven_load.txt"
expect_text out 'Tn = 285 s'
expect_text out 'more integral action, it fails on swing back'

expect_exit 0 "$PROGRAM" check "$examples/oven.txt" 40 300 20
expect_text out 'These settings pass'

expect_exit 1 "$PROGRAM" check - 1 30 200 < "$examples/oven.txt"
expect_text out 'Papier is unstable'

expect_exit 2 "$PROGRAM" check missing 1 1
expect_text err 'no such file or folder'

expect_exit 0 "$PROGRAM" --help
expect_text out usage

if [ -w /dev/full ]; then
  expect_exit 3 sh -c '"$0" --help > /dev/full' "$PROGRAM"
  expect_text err 'output was lost'
fi
