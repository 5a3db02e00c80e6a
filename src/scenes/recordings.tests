// A route that has a recording: its report, its log and what refuses it.
import server/scenarios { CommandResult, run_command }
import ../main { with_study }
import ./setup {
  Route, city, estate, gap_refusal, refusal, write_level_trace, write_recording, write_study,
}

const recorded_report = """
  == Two days ==
  4.2 km in 7.8 min, carrying 350 kg, 440 trips a year
  Cleaned from a recording. Parked stops: 2, for 845.3 min

  Rank  Car                Cost/year  Extra  L/year  L/100 km  At stops  Shifts
     1  Estate 1.6 diesel     304.05  +0.00   169.9      9.17        5%      31

  kWh/trip                 Air      Tires   Climbing     Brakes  =  Engine  Descents  Momentum
  Estate 1.6 diesel  0.15  13%  0.19  16%  0.69  59%  0.14  12%  =    1.14      0.02      0.00

  Can't keep up, so not ranked:
    City 1.0: at 54140 s it does 82.0 km/h, and the trace does 85.7


  == Errand ==
  1.0 km in 1.4 min, carrying 0 kg, 200 trips a year
  Cleaned from a recording. Parked stops: 0, for 0.0 min

  Rank  Car                Cost/year  Extra  L/year  L/100 km  At stops  Shifts
     1  Estate 1.6 diesel      12.58  +0.00     7.0      3.50        0%      10
     2  City 1.0               13.58  +1.00     7.9      3.93        0%       6

  kWh/trip                 Air      Tires   Climbing     Brakes  =  Engine  Descents  Momentum
  Estate 1.6 diesel  0.02  21%  0.04  41%  0.00   0%  0.03  38%  =    0.09      0.00      0.00
  City 1.0           0.02  29%  0.03  39%  0.00   0%  0.02  32%  =    0.07      0.00      0.00


  == By hand ==
  1.0 km in 1.4 min, carrying 0 kg, 200 trips a year

  Rank  Car                Cost/year  Extra  L/year  L/100 km  At stops  Shifts
     1  Estate 1.6 diesel      12.87  +0.00     7.2      3.57        0%       9
     2  City 1.0               13.92  +1.05     8.1      4.02        0%       6

  kWh/trip                 Air      Tires   Climbing     Brakes  =  Engine  Descents  Momentum
  Estate 1.6 diesel  0.02  21%  0.04  40%  0.00   0%  0.04  39%  =    0.09      0.00      0.00
  City 1.0           0.02  28%  0.03  38%  0.00   0%  0.02  33%  =    0.07      0.00      0.00

  """

test "a recording's heading gives its parked stops, and a flag gives its own time" with scenarios {
  with_study(() => {
    routes: List<Route> = [
      Route { name: "Two days", recording: "days.csv", payload_kg: 350.0, trips_per_year: 440 },
      Route { name: "Errand", recording: "errand.csv" },
      Route { name: "By hand", trace: "h.csv" },
    ]
    write_study([city, estate], routes)
    write_recording(
      "days.csv",
      "3000,0,200.3\n3400,0,201.2\n3414,50,200.9\n3474,50,204.8\n3485,0,205.0\n"
        + "3665,0,206.9\n3679,50,207.2\n3739,50,202.8\n3750,0,203.0\n54068,0,188.1\n"
        + "54082,50,189.3\n54107,80,203.0\n54137,80,255.8\n54146,97,274.2\n54158,97,300.1\n"
        + "54167,80,317.8\n54187,0,325.3\n",
    )
    write_recording("errand.csv", "0,0,50\n14,50,50\n74,50,50\n85,0,50\n")
    write_level_trace("h.csv", [(0, 0.0), (14, 50.0), (74, 50.0), (85, 0.0)])
    expect run_command("fleet") == CommandResult { stdout: recorded_report }
  })
}

const recorded_log = """
  time_s,trace_kmh,speed_kmh,grade_percent,gear,rpm,torque_nm,fuel_g
  501,4.00,4.00,0.00,1,800,25.8,0.2047
  502,7.20,7.20,0.00,1,800,21.1,0.1784
  503,9.60,9.60,0.00,1,1158,16.4,0.2324
  504,10.40,10.40,0.00,1,1379,6.9,0.1823
  505,9.60,9.60,0.00,1,1379,-2.2,0.0938
  506,7.20,7.20,0.00,1,1158,-10.2,0.0107
  507,4.00,4.00,0.00,1,800,0.0,0.0610
  508,0.00,0.00,0.00,1,800,0.0,0.0610
  690,4.00,4.00,0.00,1,800,25.8,0.2047
  691,7.20,7.20,0.00,1,800,21.1,0.1784
  692,9.60,9.60,0.00,1,1158,16.4,0.2324
  693,10.40,10.40,0.00,1,1379,6.9,0.1823
  694,9.60,9.60,0.00,1,1379,-2.2,0.0938
  695,7.20,7.20,0.00,1,1158,-10.2,0.0107
  696,4.00,4.00,0.00,1,800,0.0,0.0610
  697,0.00,0.00,0.00,1,800,0.0,0.0610
  698,0.00,0.00,0.00,1,800,0.0,0.0610
  699,0.00,0.00,0.00,1,800,0.0,0.0610

  """

test "a recording's log has its own times, and skips the parked ones" with scenarios {
  with_study(() => {
    write_study([city], [Route { name: "Drop", recording: "drop.csv" }])
    write_recording(
      "drop.csv",
      "500,0,20\n504,16,20\n508,0,20\n689,0,26\n693,16,26\n697,0,26\n699,0,26\n",
    )
    expect run_command(`fleet --log "City 1.0" --on Drop`) == CommandResult { stdout: recorded_log }
  })
}

test "a flag just after a parked stop is named by the row that ends its second" with scenarios {
  with_study(() => {
    write_study([city], [Route { name: "Leap", recording: "r.csv" }])
    write_recording("r.csv", "100,0,0\n900,0,0\n901,90,0\n910,90,0\n")
    expect run_command("fleet").stdout.contains("  City 1.0: at 901 s it does ")
  })
}

test "a recording's long gap is refused unless both of its rows are under 3 km/h" with scenarios {
  with_study(() => {
    write_study([city], [Route { name: "Late", recording: "late.csv" }])
    write_recording(
      "late.csv",
      "0,0,10\n10,30,10\n20,0,10\n5000,2,10\n5010,30,10\n5020,0,10\n5621,3,10\n5630,30,10\n",
    )
    expect run_command("fleet") == gap_refusal("late.csv", 601, limit: 600, line: 8)
  })
}

test "a recording whose only movement is a spike is refused as parked" with scenarios {
  with_study(() => {
    write_study([city], [Route { name: "Yard", recording: "yard.csv" }])
    write_recording("yard.csv", "0,0,10\n90,2.5,12\n91,40,12\n92,1,12\n181,0,9\n")
    expect run_command("fleet")
      == refusal("yard.csv: it's parked from start to end, so there's nothing to drive")
  })
}
