# The study that week.sh and recording.sh share. They read this file in, and it isn't run by itself.

cp -R "$(dirname "$0")/../example/engines" .

# Writes a study of one car on one route. $1 is the route's other fields, as JSON, and $2 is any
# more of the study's own.
write_study() {
  cat > study.json <<END
{
  "fuels": {"petrol": {"price_per_liter": 1, "kg_per_liter": 1}},
  "cars": [{
    "name": "Car", "mass_kg": 1650, "drag_coefficient": 0.35, "frontal_area_m2": 2.65,
    "rolling_resistance": 0.011, "wheel_radius_m": 0.35, "gear_ratios": [3.7, 1.95, 1.3, 1, 0.8],
    "final_drive": 4.4, "drivetrain_efficiency": 0.92, "min_shift_seconds": 4, "idle_rpm": 750,
    "fuel": "petrol", "fuel_table": "engines/petrol-2.0.csv"
  }],
  "routes": [{"name": "Long", "payload_kg": 200, $1}]${2:+, $2}
}
END
}
