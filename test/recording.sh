#!/bin/sh
# Gives the built program, $PROGRAM, a long recording with a row for each second, which is parked for
# the first five minutes of each hour. DAYS sets the recording's length.
set -eu
hours=$((${DAYS:-7} * 24))

. "$(dirname "$0")/study.sh"

awk -v seconds=$((hours * 3600)) 'BEGIN {
  print "time_s,speed_kmh,height_m"
  for (t = 0; t <= seconds; t++) {
    driven = t % 3600 - 300
    speed = driven > 0 ? 45 - 40 * cos(driven * 6.2832 / 110) + t % 2 : t % 3
    printf "%d,%.1f,%.1f\n", t, (t % 997 == 500 && driven > 9 ? 200 : speed), 40 * sin(t / 170)
  }
}' > recording.csv

write_study '"recording": "recording.csv", "trips_per_year": 1000'
"$PROGRAM" . > recorded
"$PROGRAM" . --cleaned Long > trace.csv
grep -q "^Cleaned from a recording. Parked stops: $hours, for $((hours * 5)).0 min\$" recorded
grep -Eq '^ +1 +Car ' recorded

awk -F, -v hours="$hours" '
  function fault(what) { print what ": " $0; faults++; exit 1 }
  NR == 1 { due = 0; next }
  $1 != NR - 2 { fault("the time does not count up") }
  $4 != due { fault("the recorded time should be " due) }
  { due += due % 3600 == 0 ? 301 : 1 }
  END { if (!faults && NR != hours * 3300 + 2) fault("the trace is incomplete") }' trace.csv

write_study '"trace": "trace.csv", "trips_per_year": 1000'
"$PROGRAM" . > saved
grep -v '^Cleaned from ' recorded | diff - saved
