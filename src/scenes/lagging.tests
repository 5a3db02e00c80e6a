// A car that lags a little is ranked, and is costed for the trace's whole distance.
import server/scenarios { CommandResult, run_command }
import ../car
import ../main { with_study }
import ./setup { Route, city, diesel_van, petrol_van, write_level_trace, write_study }

fn city_with_drag(drag_coefficient: F64) -> car.Specs {
  car.Specs { ..city, name: "City {drag_coefficient}", drag_coefficient }
}

const lagging_report = """
  == Fast ==
  26.3 km in 9.7 min, carrying 0 kg, 200 trips a year

  Rank  Car         Cost/year  Extra  L/year  L/100 km  At stops  Shifts
     1  City 1.0     1,139.31  +0.00   662.4     12.57        0%       0
     2  City 0.335   1,145.73  +6.42   666.1     12.64        0%       0
     3  City 0.34    1,147.66  +8.35   667.2     12.67        0%       0

  kWh/trip          Air      Tires   Climbing     Brakes  =  Engine  Descents  Momentum
  City 1.0    6.28  90%  0.73  10%  0.00   0%  0.00   0%  =    7.01      0.00      0.00
  City 0.335  6.30  90%  0.73  10%  0.00   0%  0.00   0%  =    7.03      0.00      0.00
  City 0.34   6.30  90%  0.73  10%  0.00   0%  0.00   0%  =    7.02      0.00      0.01

  Lags a little, so costed for the whole distance:
    City 0.335: it covers 26248.5 m, and the trace covers 26341.7
    City 0.34: it covers 26110.2 m, and the trace covers 26341.7

  Can't keep up, so not ranked:
    City 0.345: it covers 25974.2 m, and the trace covers 26341.7

  """

test "a copy of a car with more drag doesn't win by going slower" with scenarios {
  with_study(() => {
    copies = [0.335, 0.34, 0.345].map(drag => city_with_drag(drag))
    write_study([city] + copies, [Route { name: "Fast", trace: "fast.csv" }])
    write_level_trace("fast.csv", [(0, 163.5), (580, 163.5)])
    expect run_command("fleet") == CommandResult { stdout: lagging_report }
  })
}

const short_report = """
  == Short ==
  0.4 km in 0.1 min, carrying 0 kg, 9,900 trips a year

  Rank  Car        Cost/year  Extra  L/year  L/100 km  At stops  Shifts
     1  City 0.34     781.78  +0.00   454.5     12.64        0%       0

  kWh/trip         Air      Tires   Climbing     Brakes  =  Engine  Descents  Momentum
  City 0.34  0.09  90%  0.01  10%  0.00   0%  0.00   0%  =    0.10      0.00      0.00


  == Longer ==
  0.8 km in 0.3 min, carrying 0 kg, 9,900 trips a year

  Rank  Car        Cost/year  Extra   L/year  L/100 km  At stops  Shifts
     1  City 0.34   1,759.86  +0.00  1,023.2     12.64        0%       0

  kWh/trip         Air      Tires   Climbing     Brakes  =  Engine  Descents  Momentum
  City 0.34  0.20  90%  0.02  10%  0.00   0%  0.00   0%  =    0.22      0.00      0.00

  Lags a little, so costed for the whole distance:
    City 0.34: it covers 814.9 m, and the trace covers 817.5

  """

test "a car that's less than a meter short pays for it, but isn't listed" with scenarios {
  with_study(() => {
    write_study(
      [city_with_drag(0.34)],
      [
        Route { name: "Short", trace: "short.csv", trips_per_year: 9900 },
        Route { name: "Longer", trace: "longer.csv", trips_per_year: 9900 },
      ],
    )
    write_level_trace("short.csv", [(0, 163.5), (8, 163.5)])
    write_level_trace("longer.csv", [(0, 163.5), (18, 163.5)])
    expect run_command("fleet") == CommandResult { stdout: short_report }
  })
}

test "the log of a car that lags is the trip as it was driven" with scenarios {
  with_study(() => {
    write_study([city_with_drag(0.34)], [Route { name: "Short", trace: "short.csv" }])
    write_level_trace("short.csv", [(0, 163.5), (4, 163.5)])
    expect run_command(`fleet --log "City 0.34" --on Short`) == CommandResult {
      stdout: "time_s,trace_kmh,speed_kmh,grade_percent,gear,rpm,torque_nm,fuel_g\n"
        + "1,163.50,163.43,0.00,5,5397,84.0,4.2726\n2,163.50,163.35,0.00,5,5394,84.1,4.2713\n"
        + "3,163.50,163.29,0.00,5,5392,84.1,4.2701\n4,163.50,163.22,0.00,5,5390,84.1,4.2689\n",
    }
  })
}

const merging_report = """
  == Merge ==
  1.8 km in 2.3 min, carrying 200 kg, 1,000 trips a year

  Rank  Car         Cost/year  Extra  L/year  L/100 km  At stops  Shifts
     1  Diesel van     196.00  +0.00   109.5      5.99        0%       0
     2  Petrol van     203.96  +7.96   118.6      6.49        0%       0

  kWh/trip          Air      Tires   Climbing     Brakes  =  Engine  Descents  Momentum
  Diesel van  0.03  32%  0.07  68%  0.00   0%  0.00   0%  =    0.14      0.00     -0.03
  Petrol van  0.04  39%  0.06  61%  0.00   0%  0.00   0%  =    0.12      0.00     -0.02

  Lags a little, so costed for the whole distance:
    Petrol van: it covers 1824.8 m, and the trace covers 1827.8

  """

test "a study's wider tolerance ranks a van that falls behind as it merges" with scenarios {
  with_study(() => {
    route = Route { name: "Merge", trace: "merge.csv", payload_kg: 200.0, trips_per_year: 1000 }
    write_study([petrol_van, diesel_van], [route], tolerance_kmh: 9)
    write_level_trace("merge.csv", [(0, 30.0), (20, 30.0), (22, 50.0), (140, 50.0)])
    expect run_command("fleet") == CommandResult { stdout: merging_report }
  })
}
