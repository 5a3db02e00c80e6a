// The report: its ranking, its energy and its flags.
import server/scenarios { CommandResult, run_command }
import ../car
import ../main { with_study }
import ./setup { Route, change_study, city, costs_in, estate, suv, write_study, write_trace }

const expected_report = """
  == Level ==
  2.0 km in 1.7 min, carrying 500 kg, 1,000 trips a year

  Rank  Car    Cost/year    Extra  L/year  L/100 km  At stops  Shifts
     1  Light     212.19    +0.00   106.1      5.30        0%       0
     2  Heavy     331.31  +119.12   165.7      8.28        0%       0

  kWh/trip        Air      Tires   Climbing     Brakes  =  Engine  Descents  Momentum
  Light     0.07  45%  0.08  55%  0.00   0%  0.00   0%  =    0.15      0.00      0.00
  Heavy     0.07  21%  0.25  79%  0.00   0%  0.00   0%  =    0.31      0.00      0.00


  == Hill ==
  1.8 km in 2.2 min, carrying 500 kg, 200 trips a year

  Rank  Car    Cost/year  Extra  L/year  L/100 km  At stops  Shifts
     1  Light     108.16  +0.00    54.1     15.21        1%      10

  kWh/trip        Air      Tires   Climbing     Brakes  =  Engine  Descents  Momentum
  Light     0.05   8%  0.07  11%  0.41  59%  0.15  22%  =    0.60      0.09      0.00

  Can't keep up, so not ranked:
    Heavy: at 61 s it does 76.1 km/h, and the trace does 80.0

  """

test "the report ranks each route, splits the energy and flags what can't keep up" with scenarios {
  with_study(() => {
    expect run_command("fleet") == CommandResult { stdout: expected_report }
  })
}

test "a route that's too much for every car has no ranking" with scenarios {
  with_study(() => {
    write_trace("traces/hill.csv", "0,2,100\n9,2,100\n")
    change_study(`"mass_kg": 1000`, `"mass_kg": 3000`)
    expect run_command("fleet").stdout.ends_with(
      "a year\n\nNo car keeps up with this route.\n\nCan't keep up, so not ranked:\n"
        + "  Heavy: at 1 s it stalls\n  Light: at 1 s it stalls\n"
    )
  })
}

test "a car that never moves in a crawl is flagged at its first second" with scenarios {
  with_study(() => {
    write_trace("traces/hill.csv", "0,0,40\n1,1.8,40\n61,1.8,40\n")
    expect run_command("fleet").stdout.ends_with(
      "Can't keep up, so not ranked:\n  Heavy: at 1 s it does 0.0 km/h, and the trace does 1.8\n"
    )
  })
}

// A crawl up the depot's ramp, and then a level drive.
fn write_ramp_study(percent: Int) {
  route = Route { name: "Ramp", trace: "r.csv", payload_kg: 1000.0, trips_per_year: 1000 }
  write_study([city, estate], [route])
  ramp = ["0,0", "2,2.8", "30,2.8", "31,0"].map(row => "{row},{percent}\n").join("")
  level = "32,0,0\n70,50,0\n600,50,0\n630,0,0\n"
  write_trace("r.csv", "{ramp}{level}")
}

test "a car that can't move on a ramp is flagged, though the trace only crawls" with scenarios {
  with_study(() => {
    write_ramp_study(35)
    report = run_command("fleet").stdout
    expect report.ends_with(
      "Can't keep up, so not ranked:\n  City 1.0: at 1 s it does 0.0 km/h, and the trace does 1.4\n"
    )
    expect costs_in(report) == ["Estate 1.6 diesel 592.79"]

    write_ramp_study(10)
    expect costs_in(run_command("fleet").stdout) == ["Estate 1.6 diesel 501.45", "City 1.0 599.86"]
  })
}

test "a route that never moves has a cost, but no fuel per distance" with scenarios {
  with_study(() => {
    write_trace("level.csv", "0,0,0\n60,0,0\n")
    lines = run_command("fleet").stdout.lines().map(line => line.words().list().join(" "))
    expect lines[4..6] == ["1 Heavy 32.00 +0.00 16.0 - 100% 0", "1 Light 32.00 +0.00 16.0 - 100% 0"]
    expect lines[8] == "Heavy 0.00 - 0.00 - 0.00 - 0.00 - = 0.00 0.00 0.00"
  })
}

test "a route of less than a meter has no fuel per distance, which could overflow" with scenarios {
  with_study(() => {
    write_trace("level.csv", "0,1e-310,0\n60,1e-310,0\n")
    expect run_command("fleet").stdout.lines()[4].words().get(5) == "-"
  })
}

test "a name can't send codes to the terminal" with scenarios {
  with_study(() => {
    name = each("Heavy", "Light", "Hill")
    change_study(name, `a\u001b[2J`)
    found = run_command("fleet")
    expect found.exit_code == 0 and not found.stdout.contains("\u{1b}")
  })
}

const tied_report = """
  == Ring ==
  3.3 km in 4.3 min, carrying 80 kg, 700 trips a year

  Rank  Car        Cost/year   Extra  L/year  L/100 km  At stops  Shifts
     1  Red City      160.39   +0.00    93.2      4.00        2%       8
     1  Blue City     160.39   +0.00    93.2      4.00        2%       8
     3  SUV 2.0       223.41  +63.02   129.9      5.57        2%       9

  kWh/trip         Air      Tires   Climbing     Brakes  =  Engine  Descents  Momentum
  Red City   0.10  38%  0.10  38%  0.03  10%  0.04  14%  =    0.23      0.03      0.00
  Blue City  0.10  38%  0.10  38%  0.03  10%  0.04  14%  =    0.23      0.03      0.00
  SUV 2.0    0.13  33%  0.17  43%  0.04  10%  0.06  14%  =    0.36      0.04      0.00

  """

test "cars that tie share a place in the report, and the next place is skipped" with scenarios {
  with_study(() => {
    twins = ["Red City", "Blue City"].map(name => car.Specs { ..city, name })
    route = Route { name: "Ring", trace: "ring.csv", payload_kg: 80.0, trips_per_year: 700 }
    write_study([suv] + twins, [route])
    write_trace("ring.csv", "0,0,0\n30,60,1\n200,60,-1\n230,0,0\n260,0,0\n")
    expect run_command("fleet") == CommandResult { stdout: tied_report }
  })
}
