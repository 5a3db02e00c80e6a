#!/bin/sh
# Drives the built program, $PROGRAM, through a long trace with a row for each second, and checks the
# rules on the log that it prints. DAYS sets the trace's length.
set -eu
seconds=$((${DAYS:-7} * 86400))

. "$(dirname "$0")/study.sh"
route='"trace": "long.csv", "trips_per_year": 1'

awk -v seconds="$seconds" 'BEGIN {
  print "time_s,speed_kmh,grade_percent"
  for (t = 0; t <= seconds; t++) {
    speed = 40 - 45 * cos(t / 15)
    printf "%d,%.1f,%.1f\n", t, (speed > 0 ? speed : 0), 6 * sin(t / 170)
  }
}' > long.csv

# $1 is the route's accessory load, and $2 is how many km/h the car may lag by.
check_log() {
  liters=$("$PROGRAM" . | awk '$1 == 1 && $2 == "Car" { gsub(",", ""); print $3 }')
  "$PROGRAM" . --log Car --on Long |
    awk -F, -v seconds="$seconds" -v liters="$liters" -v kw="$1" -v lag="$2" '
    function fault(what) { print what ": " $0; faults++; exit 1 }
    NR == 1 { last_shift = -4; next }
    $3 > $2 || $2 - $3 > lag { fault("off the trace") }
    $5 < 1 || $5 > 5 { fault("no such gear") }
    $6 < 750 || $6 > 6200 || $7 > 200 { fault("outside the table") }
    NR > 2 && $3 == 0 && kmh == 0 && $7 != sprintf("%.1f", kw * 30000 / 3.14159265 / 750) {
      fault("not the torque of the accessories at idle")
    }
    NR > 2 && $5 != gear { if ($1 - last_shift < 4) fault("shifted too soon"); last_shift = $1 }
    { kmh = $3; gear = $5; grams += $8 }
    END {
      if (faults) exit 1
      if (NR != seconds + 1) fault("the log is incomplete")

      # The log rounds each second to 0.0001 g, and the report its total to 0.01.
      slack = seconds * 0.00005 + 5
      if (grams - liters * 1000 > slack || liters * 1000 - grams > slack) fault("the report differs")
    }'
}

write_study "$route"
check_log 0 0
write_study "$route, \"accessory_kw\": 3"
check_log 3 0

# No car can do this last second. The search for a dead end finds it, and stays near it.
mv long.csv plain.csv
sed "\$s/.*/$seconds,300,0/" plain.csv > long.csv
write_study "$route"
"$PROGRAM" . | grep -q "^  Car: at $seconds s it does "

# This trace ends in a burst that needs other shifts than the driver's own. It has no dead end, so
# the search for the best shifts goes through the whole trace.
head -n $((seconds - 120)) plain.csv > long.csv
printf '%d,%d,0\n' $((seconds - 80)) 33 $((seconds - 20)) 33 $((seconds - 19)) 49 \
  $((seconds - 18)) 55 "$seconds" 55 >> long.csv
check_log 0 3

# A wide tolerance leaves the driver alone, which shows that it was the search that saved the car.
write_study "$route" '"speed_tolerance_kmh": 100'
"$PROGRAM" . --log Car --on Long | awk -F, 'NR > 1 && $2 - $3 > 3 { lags = 1 } END { exit !lags }'
