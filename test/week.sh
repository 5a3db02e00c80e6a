#!/bin/sh
# Drives the built program, $PROGRAM, through a long trace with a row for each second, and checks the
# rules on the log that it prints. DAYS sets the trace's length.
set -eu
seconds=$((${DAYS:-7} * 86400))

cp -R "$(dirname "$0")/../example/engines" .
cat > study.json <<'END'
{
  "fuels": {"petrol": {"price_per_liter": 1, "kg_per_liter": 1}},
  "cars": [{
    "name": "Car", "mass_kg": 1650, "drag_coefficient": 0.35, "frontal_area_m2": 2.65,
    "rolling_resistance": 0.011, "wheel_radius_m": 0.35, "gear_ratios": [3.7, 1.95, 1.3, 1, 0.8],
    "final_drive": 4.4, "drivetrain_efficiency": 0.92, "min_shift_seconds": 4, "idle_rpm": 750,
    "fuel": "petrol", "fuel_table": "engines/petrol-2.0.csv"
  }],
  "routes": [{"name": "Long", "trace": "long.csv", "payload_kg": 200, "trips_per_year": 1}]
}
END
awk -v seconds="$seconds" 'BEGIN {
  print "time_s,speed_kmh,grade_percent"
  for (t = 0; t <= seconds; t++) {
    speed = 40 - 45 * cos(t / 15)
    printf "%d,%.1f,%.1f\n", t, (speed > 0 ? speed : 0), 6 * sin(t / 170)
  }
}' > long.csv

# $1 is the route's accessory load.
check_log() {
  liters=$("$PROGRAM" . | awk '$1 == 1 && $2 == "Car" { gsub(",", ""); print $3 }')
  "$PROGRAM" . --log Car --on Long | awk -F, -v seconds="$seconds" -v liters="$liters" -v kw="$1" '
    function fault(what) { print what ": " $0; faults++; exit 1 }
    NR == 1 { last_shift = -4; next }
    $2 != $3 { fault("behind the trace") }
    $5 < 1 || $5 > 5 { fault("no such gear") }
    $6 < 750 || $6 > 6200 || $7 > 200 { fault("outside the table") }
    NR > 2 && $3 == 0 && kmh == 0 && $7 != sprintf("%.1f", kw * 30000 / 3.14159265 / 750) {
      fault("not the torque of the accessories at idle")
    }
    NR > 2 && $5 != gear { if ($1 - last_shift < 4) fault("shifted too soon"); last_shift = $1 }
    { kmh = $3; gear = $5; grams += $8 }
    END {
      if (faults) exit 1
      if (NR != seconds + 1) fault("the log is incomplete")

      # The log rounds each second to 0.0001 g, and the report its total to 0.01.
      slack = seconds * 0.00005 + 5
      if (grams - liters * 1000 > slack || liters * 1000 - grams > slack) fault("the report differs")
    }'
}

check_log 0
cp study.json plain.json
sed 's/"payload_kg"/"accessory_kw": 3, &/' plain.json > study.json
check_log 3
mv plain.json study.json

# No car can do this last second, so the search for better shifts goes through the whole trace.
sed "\$s/.*/$seconds,300,0/" long.csv > spiked.csv
mv spiked.csv long.csv
"$PROGRAM" . | grep -q "^  Car: at $seconds s it does "
