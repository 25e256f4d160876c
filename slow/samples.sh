#!/bin/sh
# Checks that a day of six services, sampled every 10 s, takes two seconds at most. It needs the
# machine to itself, so the gate doesn't run it.
#
#   PROGRAM=out/heap-budget slow/samples.sh
set -eu
folder=$(mktemp -d)
trap 'rm -rf "$folder"' EXIT
sh "$(dirname "$0")/../demo/make-day.sh" --samples "$folder" 10000

for memory in 5.3G 8G 64G; do
  for cores in 1 "$(nproc)"; do
    start=$(date +%s%N)
    STET_CORES=$cores timeout 60 "$PROGRAM" --memory $memory "$folder"/*.trace > /dev/null
    milliseconds=$((($(date +%s%N) - start) / 1000000))
    echo "$memory with STET_CORES=$cores: $milliseconds ms"
    [ $milliseconds -le 2000 ] || { echo "  TOO SLOW"; exit 1; }
  done
done
