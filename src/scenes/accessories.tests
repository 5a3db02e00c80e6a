// A fridge or air conditioning: what it costs, and what it does to the log and the flags.
import server/scenarios { CommandResult, run_command, write_file }
import ../car
import ../main { with_study }
import ../samples
import ./setup {
  Route, city, costs_in, diesel_van, estate, petrol_van, refusal, write_level_trace,
  write_recording, write_study, write_trace,
}

fn write_slow_round() {
  write_trace("r.csv", "0,0,0\n20,0,0\n50,40,0\n170,40,1\n200,0,0\n260,0,0\n")
}

const chilled_report = """
  == Chilled ==
  1.7 km in 4.3 min, carrying 200 kg, 1.5 kW of accessories, 2,000 trips a year

  Rank  Car         Cost/year   Extra  L/year  L/100 km  At stops  Shifts
     1  Diesel van     472.63   +0.00   264.0      7.92       13%       0
     2  Petrol van     484.14  +11.51   281.5      8.44       12%       0

  kWh/trip          Air      Tires   Climbing     Brakes  =  Engine  Descents  Momentum
  Diesel van  0.02  14%  0.07  49%  0.03  25%  0.02  11%  =    0.14      0.00      0.00
  Petrol van  0.02  19%  0.06  49%  0.03  23%  0.01   9%  =    0.11      0.00      0.00


  == Dry ==
  1.7 km in 4.3 min, carrying 200 kg, 2,000 trips a year

  Rank  Car         Cost/year   Extra  L/year  L/100 km  At stops  Shifts
     1  Petrol van     363.87   +0.00   211.6      6.35        6%       0
     2  Diesel van     377.53  +13.66   210.9      6.33        8%       0

  kWh/trip          Air      Tires   Climbing     Brakes  =  Engine  Descents  Momentum
  Petrol van  0.02  19%  0.06  49%  0.03  23%  0.01   9%  =    0.11      0.00      0.00
  Diesel van  0.02  14%  0.07  49%  0.03  25%  0.02  11%  =    0.14      0.00      0.00

  """

test "a fridge can change which van is cheapest, and a load of 0 is no load" with scenarios {
  with_study(() => {
    routes: List<Route> = [
      Route {
        name: "Chilled",
        trace: "r.csv",
        payload_kg: 200.0,
        accessory_kw: 1.5,
        trips_per_year: 2000,
      },
      Route {
        name: "Dry",
        trace: "r.csv",
        payload_kg: 200.0,
        accessory_kw: each(0.0, -0.0, none),
        trips_per_year: 2000,
      },
    ]
    write_study([petrol_van, diesel_van], routes)
    write_slow_round()
    expect run_command("fleet") == CommandResult { stdout: chilled_report }
  })
}

const pulling_log = """
  time_s,trace_kmh,speed_kmh,grade_percent,gear,rpm,torque_nm,fuel_g
  1,0.00,0.00,0.00,1,800,23.9,0.1940
  2,0.00,0.00,0.00,1,800,23.9,0.1940
  3,2.00,2.00,0.00,1,800,52.3,0.3707
  4,4.00,4.00,0.00,1,800,52.3,0.3708
  5,6.00,6.00,0.00,1,800,52.4,0.3710
  6,8.00,8.00,0.00,1,800,52.4,0.3712
  7,10.00,10.00,0.00,1,800,52.4,0.3715
  8,12.00,12.00,0.00,1,816,52.0,0.3773
  9,14.00,14.00,0.00,1,964,48.5,0.4212
  10,16.00,16.00,0.00,1,1113,45.9,0.4604
  11,16.00,16.00,0.00,1,1187,20.7,0.2750
  12,16.00,16.00,0.00,1,1187,20.7,0.2750

  """

test "the log includes the accessories, at a stop and while the car pulls" with scenarios {
  with_study(() => {
    route = Route { name: "Away", trace: "r.csv", payload_kg: 100.0, accessory_kw: 2.0 }
    write_study([petrol_van], [route])
    write_level_trace("r.csv", [(0, 0.0), (2, 0.0), (10, 16.0), (12, 16.0)])
    expect run_command(`fleet --log "Petrol van" --on Away`)
      == CommandResult { stdout: pulling_log }
  })
}

const slowing_log = """
  time_s,trace_kmh,speed_kmh,grade_percent,gear,rpm,torque_nm,fuel_g
  1,40.00,40.00,0.00,1,2967,12.7,0.5742
  2,39.30,39.30,0.00,1,2942,4.6,0.4014
  3,37.70,37.70,0.00,1,2856,-4.5,0.2042
  4,35.40,35.40,0.00,1,2712,-11.5,0.0560
  5,26.00,26.00,0.00,1,2278,-13.6,0.0000
  6,14.00,14.00,0.00,1,1484,-12.0,0.0000
  7,5.00,5.00,0.00,1,800,23.9,0.1940
  8,0.00,0.00,0.00,1,800,23.9,0.1940
  9,0.00,0.00,0.00,1,800,23.9,0.1940

  """

test "the log includes the accessories while the car slows, in gear or not" with scenarios {
  with_study(() => {
    route = Route { name: "Down", trace: "r.csv", payload_kg: 100.0, accessory_kw: 2.0 }
    write_study([petrol_van], [route])
    speeds = [40.0, 40.0, 39.3, 37.7, 35.4, 26.0, 14.0, 5.0, 0.0, 0.0]
    write_level_trace("r.csv", List.filled_by(speeds.size, time => (time, speeds[time])))
    expect run_command(`fleet --log "Petrol van" --on Down`)
      == CommandResult { stdout: slowing_log }
  })
}

const seasons_report = """
  == Spring ==
  11.3 km in 10.0 min, carrying 60 kg, 1,000 trips a year

  Rank  Car                Cost/year    Extra  L/year  L/100 km  At stops  Shifts
     1  Estate 1.6 diesel     592.65    +0.00   331.1      2.92        0%       0
     2  City 1.0              780.60  +187.95   453.8      4.00        0%       0

  kWh/trip                 Air      Tires   Climbing     Brakes  =  Engine  Descents  Momentum
  Estate 1.6 diesel  0.42  50%  0.42  50%  0.00   0%  0.00   0%  =    0.84      0.00      0.00
  City 1.0           0.47  58%  0.33  42%  0.00   0%  0.00   0%  =    0.80      0.00      0.00


  == Summer ==
  11.3 km in 10.0 min, carrying 60 kg, 3 kW of accessories, 1,000 trips a year

  Rank  Car                Cost/year    Extra  L/year  L/100 km  At stops  Shifts
     1  Estate 1.6 diesel     812.93    +0.00   454.2      4.01        0%       0
     2  City 1.0            1,059.45  +246.52   616.0      5.43        0%       0

  kWh/trip                 Air      Tires   Climbing     Brakes  =  Engine  Descents  Momentum
  Estate 1.6 diesel  0.42  50%  0.42  50%  0.00   0%  0.00   0%  =    0.84      0.00      0.00
  City 1.0           0.47  58%  0.33  42%  0.00   0%  0.00   0%  =    0.80      0.00      0.00

  """

test "air conditioning costs fuel, but no energy at the wheels" with scenarios {
  with_study(() => {
    routes: List<Route> = [
      Route { name: "Spring", trace: "r.csv", payload_kg: 60.0, trips_per_year: 1000 },
      Route {
        name: "Summer",
        trace: "r.csv",
        payload_kg: 60.0,
        accessory_kw: 3.0,
        trips_per_year: 1000,
      },
    ]
    write_study([city, estate], routes)
    write_level_trace("r.csv", [(0, 68.0), (600, 68.0)])
    expect run_command("fleet") == CommandResult { stdout: seasons_report }
  })
}

const chilled_calls_report = """
  == Calls ==
  1.6 km in 3.9 min, carrying 300 kg, 2.5 kW of accessories, 1,500 trips a year
  Cleaned from a recording. Parked stops: 1, for 60.0 min

  Rank  Car         Cost/year  Extra  L/year  L/100 km  At stops  Shifts
     1  Diesel van     347.22  +0.00   194.0      8.01        7%       0

  kWh/trip          Air      Tires   Climbing     Brakes  =  Engine  Descents  Momentum
  Diesel van  0.01  12%  0.07  57%  0.00   0%  0.04  31%  =    0.12      0.00      0.00

  """

test "a recording's accessories cost nothing while it's parked" with scenarios {
  with_study(() => {
    calls = Route {
      name: "Calls",
      recording: "calls.csv",
      payload_kg: 300.0,
      accessory_kw: 2.5,
      trips_per_year: 1500,
    }

    write_study([diesel_van], [calls])
    write_recording(
      "calls.csv",
      "0,0,50\n30,0,50\n54,36,50\n114,36,50\n132,0,50\n3732,0,50\n3756,36,50\n3816,36,50\n"
        + "3834,0,50\n",
    )
    expect run_command("fleet") == CommandResult { stdout: chilled_calls_report }
  })
}

test "an accessory load that's out of range is refused" with scenarios {
  with_study(() => {
    chilled = Route {
      name: "Chilled",
      trace: "r.csv",
      payload_kg: 200.0,
      accessory_kw: each(-0.5, 100.5),
      trips_per_year: 2000,
    }

    write_study([petrol_van], [chilled])
    write_slow_round()
    expect run_command("fleet") == refusal(`study.json: "routes[0].accessory_kw": must be 0 to 100`)
  })
}

// At idle, the petrol engine has 5.03 kW and the diesel 9.22.
test "a van that can't run the accessories at a stop is flagged, and the rest ranked"
    with scenarios {
  with_study(() => {
    route = Route { name: "Frozen", trace: "r.csv", payload_kg: 100.0, accessory_kw: 5.1 }
    write_study([petrol_van, diesel_van], [route])
    write_slow_round()
    found = run_command("fleet")
    expect found.exit_code == 0 and found.stdout.contains("\n   1  Diesel van ")
    expect found.stdout.ends_with("Can't keep up, so not ranked:\n  Petrol van: at 1 s it stalls\n")
  })
}

fn write_hill_start(accessory_kw: F64) {
  route = Route {
    name: "Hill",
    trace: "r.csv",
    payload_kg: 350.0,
    accessory_kw,
    trips_per_year: 1000,
  }

  write_study([city, estate], [route])
  write_trace("r.csv", "0,0,12\n10,30,12\n")
}

test "a hill start doesn't overcharge the fridge" with scenarios {
  with_study(() => {
    (accessory_kw, estate_cost, city_cost) = each((3.0, "30.80", "34.50"), (4.0, "32.44", "37.89"))
    write_hill_start(accessory_kw)
    expect costs_in(run_command("fleet").stdout)
      == ["Estate 1.6 diesel {estate_cost}", "City 1.0 {city_cost}"]
  })
}

const hill_start_log = """
  time_s,trace_kmh,speed_kmh,grade_percent,gear,rpm,torque_nm,fuel_g
  1,3.00,3.00,12.00,1,1817,81.2,1.2999
  2,6.00,6.00,12.00,1,1818,81.2,1.3004
  3,9.00,9.00,12.00,1,1819,81.2,1.3014
  4,12.00,12.00,12.00,1,1820,81.2,1.3029
  5,15.00,15.00,12.00,1,1861,80.8,1.3258
  6,18.00,18.00,12.00,1,2275,77.1,1.5320
  7,21.00,21.00,12.00,1,2689,74.6,1.7421
  8,24.00,24.00,12.00,1,3102,72.8,1.9705
  9,27.00,27.00,12.00,1,3516,71.4,2.1900
  10,30.00,30.00,12.00,1,3930,70.4,2.4459

  """

test "the engine revs up only until it covers the wheels and the fridge" with scenarios {
  with_study(() => {
    write_hill_start(4.0)
    expect run_command(`fleet --log "City 1.0" --on Hill`)
      == CommandResult { stdout: hill_start_log }
  })
}

const trunk_report = """
  == Drops ==
  1.6 km in 2.5 min, carrying 150 kg, 6 kW of accessories, 1,000 trips a year

  Rank  Car                Cost/year  Extra  L/year  L/100 km  At stops  Shifts
     1  Estate 1.6 diesel     204.89  +0.00   114.5      7.17        2%      10

  kWh/trip                 Air      Tires   Climbing     Brakes  =  Engine  Descents  Momentum
  Estate 1.6 diesel  0.03  23%  0.06  51%  0.00   0%  0.03  26%  =    0.12      0.00      0.00

  Can't keep up, so not ranked:
    City 1.0: at 1 s it stalls


  == Trunk ==
  11.1 km in 8.3 min, carrying 150 kg, 6 kW of accessories, 1,000 trips a year

  Rank  Car                Cost/year    Extra  L/year  L/100 km  At stops  Shifts
     1  Estate 1.6 diesel   1,066.01    +0.00   595.5      5.36        0%       0
     2  City 1.0            1,360.63  +294.62   791.1      7.12        0%       0

  kWh/trip                 Air      Tires   Climbing     Brakes  =  Engine  Descents  Momentum
  Estate 1.6 diesel  0.58  57%  0.44  43%  0.00   0%  0.00   0%  =    1.01      0.00      0.00
  City 1.0           0.63  64%  0.35  36%  0.00   0%  0.00   0%  =    0.99      0.00      0.00

  """

test "a car that can't idle with its load is still ranked on a route with no stop" with scenarios {
  with_study(() => {
    drops = Route {
      name: "Drops",
      trace: "drops.csv",
      payload_kg: 150.0,
      accessory_kw: 6.0,
      trips_per_year: 1000,
    }

    write_study([city, estate], [drops, Route { ..drops, name: "Trunk", trace: "trunk.csv" }])
    write_level_trace("drops.csv", [(0, 0.0), (5, 0.0), (35, 50.0), (120, 50.0), (150, 0.0)])
    write_level_trace("trunk.csv", [(0, 80.0), (500, 80.0)])
    expect run_command("fleet") == CommandResult { stdout: trunk_report }
  })
}

const turbo_log = """
  time_s,trace_kmh,speed_kmh,grade_percent,gear,rpm,torque_nm,fuel_g
  1,36.50,36.50,0.00,2,1436,22.6,0.4787
  2,36.50,36.50,0.00,2,1436,22.6,0.4787
  3,52.00,50.18,0.00,2,1705,300.0,3.0114
  4,52.00,52.00,0.00,2,2010,58.7,0.9213
  5,52.00,52.00,0.00,2,2046,21.6,0.5134
  6,52.00,52.00,0.00,2,2046,21.6,0.5134
  7,52.00,52.00,0.00,2,2046,21.6,0.5134
  8,52.00,52.00,0.00,2,2046,21.6,0.5134

  """

test "a car with accessories goes flat out past a flat spot in its torque" with scenarios {
  with_study(() => {
    turbo = car.Specs {
      ..estate,
      name: "Turbo",
      mass_kg: 1000.0,
      gear_ratios: [6.0, 1.26],
      fuel_table: "turbo.csv",
    }

    write_study([turbo], [Route { name: "Away", trace: "away.csv", accessory_kw: 2.0 }])
    write_file("fleet/turbo.csv", samples.turbo_engine)
    write_level_trace("away.csv", [(0, 36.5), (2, 36.5), (3, 52.0), (8, 52.0)])
    expect run_command("fleet --log Turbo --on Away") == CommandResult { stdout: turbo_log }
  })
}
