#!/bin/sh
# Runs the demo's whole day, 10 million events, through the built program. It then follows the list
# of moves with its own sums, to see that the limits fit the machine after every one.
set -eu
spinners=
trap 'kill $spinners 2> /dev/null || true; rm -rf day' EXIT
sh "$(dirname "$0")/../demo/make-day.sh" day

timeout 30 "$PROGRAM" --memory 8G --moves day/*.trace > out
grep -q '^Replayed 10,368,000 events of 6 heaps over 23:59:59.900' out
grep -q '^Suggested limits, safe for the whole trace' out
grep -q '^Against fixed .*, the best that fits, .* less work\.$' out
tail -n 1 out | grep -q '^That work is for moving limits\.'
if grep '^The trace of' out; then exit 1; fi

awk -v machine=8589934592 '
  NR == 1 { next }
  NF == 0 { exit }
  {
    total += $2 - limits[$4]
    limits[$4] = $2
    moves++
    if (total > machine || total != $3) { print "bad move: " $0; is_bad = 1; exit }
  }
  END { exit is_bad || moves < 100000 }' out

# The moves and the report are the same beside other work, which makes cores leave and come back.
mv out expected
for _ in 1 2 3; do
  timeout 60 sh -c 'while :; do :; done' &
  spinners="$spinners $!"
  for count in 1 2 4 8; do
    STET_CORES=$count timeout 30 "$PROGRAM" --memory 8G --moves day/*.trace > out
    cmp expected out
  done
done
kill $spinners 2> /dev/null || true
wait
spinners=

# The peak that's reported is exactly the smallest machine that will do.
peak=$(sed -n 's/^Live sizes plus reserves peak at .*(\(.*\) bytes).*/\1/p' out | tr -d ,)
timeout 30 "$PROGRAM" --memory "$peak" day/*.trace > out

code=0
timeout 30 "$PROGRAM" --memory $((peak - 1)) day/*.trace > out || code=$?
[ "$code" = 1 ]
grep -q '^SHORTFALL of 1 B at time ' out

# A pinned heap's limit moves once, and the report is the same on one core.
timeout 30 "$PROGRAM" --memory 8G --moves --pin api=1000.5M day/*.trace > expected
STET_CORES=1 timeout 30 "$PROGRAM" --memory 8G --moves --pin api=1000.5M day/*.trace > out
cmp expected out
[ "$(grep -c '^[0-9 ]* api$' out)" = 1 ]
grep -q '^  api  *1024512K$' out

# The pin and the memory that a shortfall asks for are exactly the least that will do.
run_pinned() {
  code=0
  timeout 30 "$PROGRAM" --memory "$1" --pin "reports=$2" day/*.trace > out || code=$?
  [ "$code" = "$3" ]
}

run_pinned 5G 100M 1
pin=$(sed -n 's/^With reports pinned at [^(]*(\([0-9,]*\) bytes).*/\1/p' out | tr -d ,)
extra=$(sed -n 's/^With .*(\(.*\) bytes) more memory.*/\1/p' out | tr -d ,)
memory=$((5 * 1024 * 1024 * 1024 + extra))
run_pinned "$memory" "$pin" 0
run_pinned "$memory" $((pin - 1)) 1
grep -q '^SHORTFALL of 1 B at time ' out
run_pinned $((memory - 1)) "$pin" 1
grep -q '^SHORTFALL of 1 B at time ' out

# A trace that's cut between lines is named.
head -n 400001 day/web.trace > day/cut
timeout 30 "$PROGRAM" --memory 8G day/api.trace day/cut > out
grep -q '^The trace of cut ends 18:26:40.000 early\.' out

# The report is the same on one core, and with two of the traces coming through pipes.
timeout 30 "$PROGRAM" --memory 5.4G day/*.trace > expected
STET_CORES=1 timeout 30 "$PROGRAM" --memory 5.4G day/*.trace > out
cmp expected out

for name in api web; do
  mv "day/$name.trace" "day/$name.text"
  mkfifo "day/$name.trace"
  timeout 30 sh -c "cat day/$name.text > day/$name.trace" &
done
timeout 30 "$PROGRAM" --memory 5.4G day/*.trace > out
wait
cmp expected out
