#!/bin/sh
# Times the built program beside other work, on a day of 104 million events. It takes a few minutes
# and 2.6 GB of disk, and needs the machine to itself, so the gate doesn't run it.
#
#   PROGRAM=out/heap-budget slow/busy.sh
set -eu
unset STET_CORES
folder=$(mktemp -d)
spinners=
trap 'kill $spinners 2> /dev/null || true; rm -rf "$folder"' EXIT
sh "$(dirname "$0")/../demo/make-day.sh" "$folder" 10
STET_CORES=1 "$PROGRAM" --memory 8G "$folder"/*.trace > "$folder/expected"

# Prints how many milliseconds a run takes, with these words ahead of the command.
time_run() {
  start=$(date +%s%N)
  timeout 60 "$@" "$PROGRAM" --memory 8G "$folder"/*.trace > "$folder/out"
  echo $((($(date +%s%N) - start) / 1000000))
  cmp "$folder/expected" "$folder/out" >&2
}

# With every core busy, single runs differ by a factor of two, so it takes many to compare them.
runs=25
mean() { awk '{ total += $1 } END { print int(total / NR) }' "$1"; }

# With this many cores busy, expects a run to take at most this percentage of one core's time.
compare() {
  busy=$1 percent=$2
  for _ in $(seq "$busy"); do
    timeout 300 sh -c 'while :; do :; done' &
    spinners="$spinners $!"
  done

  rm -f "$folder/one" "$folder/all"
  for _ in $(seq $runs); do
    time_run env STET_CORES=1 >> "$folder/one"
    time_run env >> "$folder/all"
  done

  [ -z "$spinners" ] || kill $spinners
  wait
  spinners=

  one=$(mean "$folder/one") all=$(mean "$folder/all")
  echo "$busy busy: $all ms, and $one ms on one core"
  [ $((all * 100)) -le $((one * percent)) ] || { echo "  TOO SLOW"; exit_code=1; }
}

# Four idle cores have taken up to 37% of one's time, and no amount of other work may make them a
# loss. Timings vary by about a tenth. The last load has little margin, since trying the other cores
# costs most there, and a virtual machine whose host is busy can fail the first.
exit_code=0
cores=$(nproc)
[ "$cores" -lt 4 ] || compare 0 41
for count in $(seq "$cores") $((2 * cores)); do compare "$count" 110; done
exit $exit_code
