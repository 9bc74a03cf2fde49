#!/bin/sh
# Tests the output and exit codes of the built program, $PROGRAM. It runs in an empty folder.
set -eu

# Runs a command, saves what it prints in the files out and err, and checks its exit code.
expect_exit() {
  expected_code=$1
  shift
  code=0
  "$@" > out 2> err || code=$?
  if [ "$code" != "$expected_code" ]; then
    echo "$*: expected exit code $expected_code, but got $code: $(cat err)"
    exit 1
  fi
}

expect_text() {
  grep -qF -- "$2" "$1" || { echo "expected '$2' in $1, but got: $(cat "$1")"; exit 1; }
}

echo 'rank by highest matches_won' > rules
echo 'Ana vs Ben: 1-3' > results
expect_exit 0 "$PROGRAM" rules results
expect_text out '1      Ben     highest matches_won  1'

echo 'Ana vs Ben: 1-1, Ben retired' > results
expect_exit 1 "$PROGRAM" rules results
expect_text err 'results:1: Ben retired'
test ! -s out

expect_exit 2 "$PROGRAM" rules missing
expect_text err 'no such file or folder'

expect_exit 0 "$PROGRAM" --help
expect_text out usage
