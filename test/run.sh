#!/bin/sh
# Tests the output and exit codes of the built program, $PROGRAM. It runs in an empty folder.
set -eu

# Runs a command, saves what it prints in the files out and err, and checks its exit code.
expect_exit() {
  expected_code=$1
  shift
  code=0
  "$@" > out 2> err || code=$?
  if [ "$code" != "$expected_code" ]; then
    echo "$*: expected exit code $expected_code, but got $code: $(cat err)"
    exit 1
  fi
}

expect_text() {
  grep -qF -- "$2" "$1" || { echo "expected '$2' in $1, but got: $(cat "$1")"; exit 1; }
}

printf 'reserve 1K\n0 alloc 4096\n5 free 4096\n' > small.trace
expect_exit 0 "$PROGRAM" --memory 5K small.trace
expect_text out 'Replayed 2 events of 1 heap'

expect_exit 1 "$PROGRAM" --memory 5119 small.trace
expect_text out 'SHORTFALL of 1 B at time 0'

# A trace may come through a pipe.
cat small.trace | expect_exit 0 "$PROGRAM" --memory 5K /dev/stdin
expect_text out 'Replayed 2 events of 1 heap'

# A file that says it's empty is still read.
if [ -r /proc/cpuinfo ]; then
  expect_exit 2 "$PROGRAM" --memory 5K /proc/cpuinfo
  expect_text err 'cpuinfo:1: expected TIME'
fi

expect_exit 2 "$PROGRAM" --memory 5K missing
expect_text err 'no such file or folder'

expect_exit 0 "$PROGRAM" --help
expect_text out usage
