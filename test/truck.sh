#!/bin/sh
# Gives the built program, $PROGRAM, a loaded 12-gear truck that lags a little on each start. A flag
# at the end of its trace has to come within 20 times as long as the trace takes without one.
set -eu

printf '%s\n' rpm,torque_nm,fuel_g_per_s 600,0,0.4 600,1100,3.9 1000,0,0.7 1000,2300,13 \
  1400,0,1 1400,2300,18 2100,0,1.8 2100,1200,15 > truck.csv
cat > study.json <<'END'
{
  "fuels": {"diesel": {"price_per_liter": 1.79, "kg_per_liter": 0.835}},
  "cars": [{
    "name": "Truck", "mass_kg": 15000, "drag_coefficient": 0.6, "frontal_area_m2": 10,
    "rolling_resistance": 0.006, "wheel_radius_m": 0.5, "final_drive": 2.64,
    "gear_ratios": [14.94, 11.73, 9.04, 7.09, 5.54, 4.35, 3.44, 2.7, 2.08, 1.63, 1.27, 1],
    "drivetrain_efficiency": 0.93, "min_shift_seconds": 3, "idle_rpm": 600,
    "fuel": "diesel", "fuel_table": "truck.csv"
  }],
  "routes": [{"name": "Shuttle", "trace": "shuttle.csv", "payload_kg": 25000, "trips_per_year": 1000}]
}
END

# Writes $1 seconds of stop-and-go driving.
write_trace() {
  awk -v seconds="$1" 'BEGIN {
    print "time_s,speed_kmh,grade_percent"
    for (t = 0; t < seconds; t += 90)
      printf "%d,0,0\n%d,0,0\n%d,50,0\n%d,50,0\n%d,0,0\n", t, t + 10, t + 35, t + 70, t + 85
  }' > shuttle.csv
}

# Times the trace as it is, in which the truck keeps up.
set_limit() {
  start=$(date +%s%N)
  "$PROGRAM" . | grep -Eq '^ +1 +Truck '
  limit=$(( ($(date +%s%N) - start) * 20 / 1000000 ))e-3
}

expect_flag() {
  timeout "$limit" "$PROGRAM" . > report || { echo "no flag within $limit s: $1"; exit 1; }
  grep -qx "  Truck: $1" report || { cat report; exit 1; }
}

write_trace 604800
set_limit
echo 604796,50,0 >> shuttle.csv
expect_flag 'at 604796 s it does 10.0 km/h, and the trace does 50.0'

# A day that ends in a hill, where it takes several seconds to fall behind.
write_trace 86400
set_limit
printf '%s\n' 86430,50,0 86440,50,0 86460,50,9 >> shuttle.csv
expect_flag 'at 86458 s it does 46.5 km/h, and the trace does 50.0'

# On this hill, it lags for minutes before it's flagged.
write_trace 86400
printf '%s\n' 86430,50,0 86440,50,0 86460,50,5.1 87000,50,5.3 >> shuttle.csv
expect_flag 'at 86950 s it does 47.0 km/h, and the trace does 50.0'

# Some bursts need other shifts than the driver's own. They mustn't get the flag.
write_trace 86400
awk -F, '$1 % 9000 == 35 { printf "%d,8,0\n%d,8,0\n%d,32,0\n", $1, $1 + 15, $1 + 20; next } 1' \
  shuttle.csv > bursts.csv
mv bursts.csv shuttle.csv
echo 86396,50,0 >> shuttle.csv
expect_flag 'at 86396 s it does 10.0 km/h, and the trace does 50.0'

# Uneven starts, which come too often for the truck ever to be far from one.
awk 'BEGIN {
  print "time_s,speed_kmh,grade_percent"
  for (t = 0; t < 86400; t += 32) printf "%d,0,0\n%d,%.3f,0\n", t, t + 25, 50.5 + sin(t) / 2
  print "86400,0,0"
}' > shuttle.csv
set_limit
echo 86401,50,0 >> shuttle.csv
expect_flag 'at 86401 s it does 10.0 km/h, and the trace does 50.0'
