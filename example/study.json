{
  "fuels": {
    "petrol": {"price_per_liter": 1.72, "kg_per_liter": 0.745},
    "diesel": {"price_per_liter": 1.79, "kg_per_liter": 0.835}
  },
  "cars": [
    {
      "name": "City 1.0",
      "mass_kg": 1020,
      "drag_coefficient": 0.33,
      "frontal_area_m2": 2.1,
      "rolling_resistance": 0.01,
      "wheel_radius_m": 0.28,
      "gear_ratios": [3.55, 1.91, 1.31, 1.03, 0.85],
      "final_drive": 4.1,
      "drivetrain_efficiency": 0.92,
      "min_shift_seconds": 2,
      "idle_rpm": 800,
      "fuel": "petrol",
      "fuel_table": "engines/petrol-1.0.csv"
    },
    {
      "name": "Estate 1.6 diesel",
      "mass_kg": 1450,
      "drag_coefficient": 0.28,
      "frontal_area_m2": 2.25,
      "rolling_resistance": 0.009,
      "wheel_radius_m": 0.31,
      "gear_ratios": [3.77, 1.96, 1.26, 0.88, 0.7, 0.58],
      "final_drive": 3.65,
      "drivetrain_efficiency": 0.92,
      "min_shift_seconds": 2,
      "idle_rpm": 800,
      "fuel": "diesel",
      "fuel_table": "engines/diesel-1.6.csv"
    },
    {
      "name": "SUV 2.0",
      "mass_kg": 1650,
      "drag_coefficient": 0.35,
      "frontal_area_m2": 2.65,
      "rolling_resistance": 0.011,
      "wheel_radius_m": 0.35,
      "gear_ratios": [3.7, 1.95, 1.3, 1.03, 0.84, 0.68],
      "final_drive": 4.4,
      "drivetrain_efficiency": 0.92,
      "min_shift_seconds": 2,
      "idle_rpm": 750,
      "fuel": "petrol",
      "fuel_table": "engines/petrol-2.0.csv"
    }
  ],
  "routes": [
    {"name": "Town calls", "trace": "routes/town.csv", "payload_kg": 60, "trips_per_year": 900},
    {"name": "Hill round", "trace": "routes/hills.csv", "payload_kg": 350, "trips_per_year": 440},
    {"name": "Motorway", "trace": "routes/motorway.csv", "payload_kg": 120, "trips_per_year": 200}
  ]
}
