#!/bin/sh
# Runs the demo's day through the built program as samples, 10 s apart. That's 52 million steps.
set -eu
make_day="$(dirname "$0")/../demo/make-day.sh"
trap 'rm -rf day ordinary' EXIT
sh "$make_day" --samples day 10000

timeout 30 "$PROGRAM" --memory 8G --moves day/*.trace > expected
grep -q '^Replayed 51,840 events of 6 heaps over 23:59:50.000' expected
grep -q '^Live sizes plus reserves peak at 5.3 GiB' expected
grep -q "^Peaks between samples can't be seen. The longest gap is 00:00:10.000, in api.$" expected
grep -q '^Suggested limits, safe for the whole trace' expected

# The peak that's reported is exactly the smallest machine that will do, and a step gets no hint.
peak=$(sed -n 's/^Live sizes plus reserves peak at .*(\(.*\) bytes).*/\1/p' expected | tr -d ,)
timeout 30 "$PROGRAM" --memory "$peak" day/*.trace > out

code=0
timeout 30 "$PROGRAM" --memory $((peak - 1)) day/*.trace > out || code=$?
[ "$code" = 1 ]
grep -q '^SHORTFALL of 1 B at time ' out
if grep "If it's a sample" out; then exit 1; fi

# With two ordinary traces among them, the moves and the report are the same on any number of cores,
# and with a sampled trace coming through a pipe.
sh "$make_day" ordinary 1000
mv ordinary/api.trace ordinary/worker.trace day
STET_CORES=1 timeout 30 "$PROGRAM" --memory 8G --moves day/*.trace > expected
grep -q '^Replayed 380,160 events of 6 heaps' expected
for count in 2 4 8; do
  STET_CORES=$count timeout 30 "$PROGRAM" --memory 8G --moves day/*.trace > out
  cmp expected out
done

mv day/web.trace day/web.text
mkfifo day/web.trace
timeout 30 sh -c 'cat day/web.text > day/web.trace' &
timeout 30 "$PROGRAM" --memory 8G --moves day/*.trace > out
wait
cmp expected out

# The largest times, sizes and counters.
most=$((1 << 48))
printf '0 sample %s 0 %s\n%s sample 0 %s\n' $most $most $most $(((1 << 62) - most)) > largest
timeout 30 "$PROGRAM" --memory 256T --reserve 0 --multiple 100 largest > out
grep -q '^Replayed 2 events of 1 heap' out
timeout 30 "$PROGRAM" --memory 256T --reserve 0 --pin largest=256T largest > out
grep -q '^  largest  268435456M$' out
