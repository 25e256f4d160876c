#!/bin/sh
# Tests the output and exit codes of the built program, $PROGRAM. It runs in an empty folder.
set -eu

# Runs a command, saves what it prints in the files out and err, and checks its exit code.
expect_exit() {
  expected_code=$1
  shift
  code=0
  "$@" > out 2> err || code=$?
  if [ "$code" != "$expected_code" ]; then
    echo "$*: expected exit code $expected_code, but got $code: $(cat err)"
    exit 1
  fi
}

expect_text() {
  grep -qF -- "$2" "$1" || { echo "expected '$2' in $1, but got: $(cat "$1")"; exit 1; }
}

printf 'reserve 1K\n0 alloc 4096\n5 free 4096\n' > small.trace
expect_exit 0 "$PROGRAM" --memory 5K small.trace
expect_text out 'Replayed 2 events of 1 heap'

expect_exit 1 "$PROGRAM" --memory 5119 small.trace
expect_text out 'SHORTFALL of 1 B at time 0'

# A trace may come through a pipe.
cat small.trace | expect_exit 0 "$PROGRAM" --memory 5K /dev/stdin
expect_text out 'Replayed 2 events of 1 heap'

# Its writer may pause in the middle of a line.
{ printf '0 alloc 40'; sleep 0.2; printf '96\n5 free 4096\n'; } |
  expect_exit 0 "$PROGRAM" --memory 5K --reserve 1K /dev/stdin
expect_text out 'Replayed 2 events of 1 heap'
expect_text out '(5,120 bytes)'

# Expects the trace on standard input to get this error, and no report.
expect_refusal() {
  expect_exit 2 timeout 30 "$PROGRAM" --memory 1G /dev/stdin
  expect_text err "/dev/stdin$1"
  [ ! -s out ] || { echo "expected no report, but got: $(cat out)"; exit 1; }
}

# The longer start goes past what's checked before the replay begins, and reaches every core.
for count in 1 400000; do
  yes '5 alloc 1' | head -n "$count" > start
  line=$((count + 1))
  { cat start; echo '6 alloc'; } | expect_refusal ":$line: expected TIME"
  for last_line in '6 alloc' '6 alloc 40' '# the second ho'; do
    { cat start; printf '%s' "$last_line"; } | expect_refusal ":$line: the last line has no line break"
  done
  { cat start; echo '4 alloc 1'; cat start; } | expect_refusal ":$line: the time is earlier"
  { cat start; yes | tr -d '\n'; } | expect_refusal ":$line: the line is longer"
done

true | expect_refusal ': the trace has no events'

# A file that says it's empty is still read.
if [ -r /proc/cpuinfo ]; then
  expect_exit 2 "$PROGRAM" --memory 5K /proc/cpuinfo
  expect_text err 'cpuinfo:1: expected TIME'
fi

expect_exit 2 "$PROGRAM" --memory 5K missing
expect_text err 'no such file or folder'

expect_exit 0 "$PROGRAM" --help
expect_text out usage
expect_text out '--pin NAME=SIZE'
