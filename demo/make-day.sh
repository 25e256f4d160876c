#!/bin/sh
# Writes a made-up day of traces for six services, the same every time.
#
#   make-day.sh [--samples] FOLDER [STEP]
#
# Each service gets an alloc line and a free line every STEP milliseconds, 100 by default. That makes
# 10 million events and 280 MB. With --samples it gets a sample line in their place, once a minute by
# default.
set -e
is_sampled=0 step=100
if [ "${1-}" = --samples ]; then
  is_sampled=1 step=60000
  shift
fi
folder=${1:?usage: make-day.sh [--samples] FOLDER [STEP]}
step=${2:-$step}
mkdir -p "$folder"

# Live sizes are in MiB and rates in MiB a second. Each goes from its quiet to its busy figure, and
# back, over the hours around the service's peak.
service() {
  awk -v step="$step" -v reserve="$2" -v object_size="$3" -v peak_hour="$4" -v busy_hours="$5" \
    -v quiet_live="$6" -v busy_live="$7" -v quiet_rate="$8" -v busy_rate="$9" \
    -v is_sampled="$is_sampled" '
    BEGIN {
      print "reserve", reserve
      objects_per_mib = 1048576 / object_size
      seed = object_size + peak_hour
      for (time = 0; time < 86400000; time += step) {
        hours_from_peak = (time / 3600000 - peak_hour + 36) % 24 - 12
        phase = 2 * hours_from_peak / busy_hours
        load = phase * phase < 1 ? (1 + cos(3.14159265 * phase)) / 2 : 0

        seed = seed * 16807 % 2147483647
        rate = (quiet_rate + load * (busy_rate - quiet_rate)) * (0.5 + seed / 2147483647)
        born = int(rate * objects_per_mib * step / 1000)
        live += born
        dead = int(live - (quiet_live + load * (busy_live - quiet_live)) * objects_per_mib)
        if (dead < 1) dead = 0
        live -= dead
        if (is_sampled) {
          counter += born * object_size
          printf "%d sample %.0f %.0f %.0f\n", time, live * object_size, counter, live
          continue
        }
        printf "%d alloc %.0f %.0f\n%d free %.0f %.0f\n",
          time, born * object_size, born, time, dead * object_size, dead
      }
    }' > "$folder/$1.trace" &
  writers="$writers $!"
}

writers=
#       name    reserve object peak hours   live       rate
service web     64M     64     14   24      120  300   60   400
service api     64M     96     15   24      350  700   30   160
service search  128M    256    20   24      1300 1500  8    40
service cache   128M    2048   16   24      2000 2400  1    4
service worker  32M     128    11   16      40   120   20   120
service reports 32M     80     3    4       30   900   0.05 90
for writer in $writers; do wait "$writer"; done
