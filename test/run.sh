#!/bin/sh
# Runs the built program, $PROGRAM, on a study whose answer can be worked out by hand.
set -eu

mkdir fleet
cat > fleet/study.json <<'END'
{
  "fuels": {"diesel": {"price_per_liter": 2, "kg_per_liter": 0.8}},
  "cars": [{
    "name": "Van", "mass_kg": 1500, "drag_coefficient": 0.3, "frontal_area_m2": 2.5,
    "rolling_resistance": 0.01, "wheel_radius_m": 0.3, "gear_ratios": [3, 1.5, 1], "final_drive": 3,
    "drivetrain_efficiency": 0.9, "min_shift_seconds": 2, "idle_rpm": 800,
    "fuel": "diesel", "fuel_table": "engine.csv"
  }],
  "routes": [{
    "name": "Level", "trace": "level.csv", "payload_kg": 500, "trips_per_year": 100,
    "longest_gap_seconds": 3600
  }]
}
END
printf 'rpm,torque_nm,fuel_g_per_s\n800,0,0\n800,200,0.8\n5000,0,0\n5000,200,5\n' > fleet/engine.csv
printf 'time_s,speed_kmh,grade_percent\n0,72,0\n3600,72,0\n' > fleet/level.csv

# This engine burns 0.047746 g/s for each kW, in any gear. 180 N of air and 196.2 N of tires take
# 8.36 kW of it. That's 0.39916 g/s, or 1.7962 liters in the hour.
"$PROGRAM" fleet > out
grep -Eq '^ +1 +Van +359\.24 +\+0\.00 +179\.6 ' out || { cat out; exit 1; }

# A report that couldn't be written isn't passed off as a success.
if [ -w /dev/full ]; then
  code=0
  "$PROGRAM" fleet > /dev/full 2> err || code=$?
  test "$code" = 3
  grep -q '^fleet-fuel: the output is incomplete: ' err
fi

# A link can't lead the program out of the study's folder.
mv fleet/level.csv outside.csv
ln -s ../outside.csv fleet/level.csv
code=0
"$PROGRAM" fleet > out 2> err || code=$?
test "$code" = 2
test ! -s out
grep -q '^fleet-fuel: level.csv: ' err
