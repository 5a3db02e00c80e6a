// Reading a study's CSV files: the gaps between a trace's rows, quoted cells and spare columns.
import server/scenarios { CommandResult, run_command, write_file }
import ../car
import ../main { with_study }
import ../samples
import ./setup {
  Route, city, costs_in, estate, gap_refusal, petrol_van, refusal, write_level_trace, write_study,
}

test "a logger that was off overnight isn't counted as driving" with scenarios {
  with_study(() => {
    write_study([city, estate], [Route { name: "Calls", trace: "calls.csv" }])
    evening: List<(Int, F64)> = [(0, 0.0), (40, 100.0), (340, 100.0), (370, 4.0)]
    morning: List<(Int, F64)> = [(50_770, 12.0), (50_810, 100.0), (51_110, 100.0), (51_140, 0.0)]
    write_level_trace("calls.csv", evening + morning)
    expect run_command("fleet") == gap_refusal("calls.csv", 50_400, limit: 600, line: 6)
  })
}

test "a gap at a stop is refused too, even for the log of another route" with scenarios {
  with_study(() => {
    write_study(
      [city],
      [Route { name: "Town", trace: "town.csv" }, Route { name: "Lunch", trace: "lunch.csv" }],
    )
    write_level_trace("town.csv", [(0, 0.0), (10, 30.0), (20, 0.0)])
    write_level_trace("lunch.csv", [(0, 0.0), (10, 30.0), (20, 0.0), (621, 0.0), (631, 30.0)])
    expect run_command(`fleet --log "City 1.0" --on Town`)
      == gap_refusal("lunch.csv", 601, limit: 600, line: 5)
  })
}

test "two routes that share a trace each apply their own limit" with scenarios {
  with_study(() => {
    write_study(
      [city],
      [
        Route { name: "Loose", trace: "t.csv" },
        Route { name: "Strict", trace: "t.csv", longest_gap_seconds: 5 },
      ],
    )
    write_level_trace("t.csv", [(0, 0.0), (5, 15.0), (10, 30.0), (16, 30.0)])
    expect run_command("fleet") == gap_refusal("t.csv", 6, limit: 5, line: 5)
  })
}

const joined_report = """
  == Hour ==
  90.0 km in 60.0 min, carrying 0 kg, 200 trips a year

  Rank  Car                Cost/year    Extra  L/year  L/100 km  At stops  Shifts
     1  Estate 1.6 diesel   1,207.65    +0.00   674.7      3.75        0%       0
     2  City 1.0            1,603.21  +395.56   932.1      5.18        0%       0

  kWh/trip                 Air      Tires   Climbing     Brakes  =  Engine  Descents  Momentum
  Estate 1.6 diesel  5.91  65%  3.20  35%  0.00   0%  0.00   0%  =    9.11      0.00      0.00
  City 1.0           6.50  72%  2.50  28%  0.00   0%  0.00   0%  =    9.00      0.00      0.00


  == Waiting ==
  0.0 km in 10.0 min, carrying 0 kg, 200 trips a year

  Rank  Car                Cost/year  Extra  L/year  L/100 km  At stops  Shifts
     1  City 1.0               16.90  +0.00     9.8         -      100%       0
     2  Estate 1.6 diesel      23.15  +6.25    12.9         -      100%       0

  kWh/trip                 Air      Tires   Climbing     Brakes  =  Engine  Descents  Momentum
  City 1.0           0.00    -  0.00    -  0.00    -  0.00    -  =    0.00      0.00      0.00
  Estate 1.6 diesel  0.00    -  0.00    -  0.00    -  0.00    -  =    0.00      0.00      0.00

  """

test "a gap of exactly the limit is joined, and a route can raise its limit" with scenarios {
  with_study(() => {
    routes: List<Route> = [
      Route { name: "Hour", trace: "hour.csv", longest_gap_seconds: 3600 },
      Route { name: "Waiting", trace: "wait.csv" },
    ]
    write_study([city, estate], routes)
    write_level_trace("hour.csv", [(0, 90.0), (3600, 90.0)])
    write_level_trace("wait.csv", [(0, 0.0), (600, 0.0)])
    expect run_command("fleet") == CommandResult { stdout: joined_report }
  })
}

type FewSeconds = Int where 1 <= it <= 5
type AboutTenMinutes = Int where 599 <= it <= 602
type SlowKmh = Int where 0 <= it <= 3

// Gaps and limits are drawn from the same few lengths, so that they often meet.
type Span = brief(FewSeconds) | long(AboutTenMinutes)
data LoggedRow { after: Span, kmh: SlowKmh }
type LoggedRows = List<LoggedRow> where 1 <= it.size <= 4
data GapRoute { uses_second_file: Bool, limit: Span? }
type GapRoutes = List<GapRoute> where 1 <= it.size <= 3

fn Span.seconds(self) -> Int {
  match self {
    :brief(seconds) => seconds
    :long(seconds) => seconds
  }
}

test "a study gives figures just when every route allows every gap in its trace" (
  files: [LoggedRows; 2],
  routes: GapRoutes,
  start_time: u32,
) with scenarios {
  with_study(() => {
    for file, logged in files {
      var time = Int(start_time), rows: List<(Int, F64)> = [(time, 0.0)]
      for row in logged {
        time += row.after.seconds()
        rows.push((time, F64(row.kmh)))
      }

      write_level_trace("{file}.csv", rows)
    }

    var entries = List<Route>(), refusals = List<CommandResult>()
    for at, drawn in routes {
      file = if drawn.uses_second_file { 1 } else { 0 }
      own_limit = drawn.limit.map(span => span.seconds())
      entries.push(Route { name: "r{at}", trace: "{file}.csv", longest_gap_seconds: own_limit })

      limit = own_limit else 600
      for index, row in files[file] {
        gap = row.after.seconds()
        if gap > limit {
          refusals.push(gap_refusal("{file}.csv", gap, limit, line: index + 3))
        }
      }
    }

    write_study([city], entries)
    for command in ["fleet", `fleet --log "City 1.0" --on r0`] {
      found = run_command(command)
      match refusals.first() {
        some(first) => expect found == first
        none => expect found.exit_code == 0 and not found.stdout.is_empty()
      }
    }
  })
}

fn write_typed_study(streets: [Str]) {
  write_study([city], [Route { name: "Typed", trace: "typed.csv", trips_per_year: 1000 }])
  var text = "{samples.trace_header},street\n"
  for at, row in ["0,0,0", "20,50,0", "60,90,0", "300,90,0", "320,50,0", "340,0,0"] {
    text.add("{row},{streets[at]}\n")
  }

  write_file("fleet/typed.csv", text)
}

test "ditto marks are refused, since each pair would swallow a row" with scenarios {
  with_study(() => {
    write_typed_study(["High St", `"`, `"`, `"`, `"`, "Depot"])
    expect run_command("fleet")
      == refusal("typed.csv: a quoted cell has a line break in it, on line 3")
  })
}

test "a quoted cell within one line is read" with scenarios {
  with_study(() => {
    write_typed_study(["a", "b", "c", "d", "e", "f"])
    plain = run_command("fleet")
    expect plain.stdout.contains("\n7.4 km in 5.7 min, ")
    expect costs_in(plain.stdout) == ["City 1.0 653.59"]

    write_typed_study([`"High St, north"`, `""""`, `""`, "", `"The ""Ring"""`, "Depot"])
    expect run_command("fleet") == plain
  })
}

test "ditto marks in a fuel table are refused too" with scenarios {
  with_study(() => {
    van = car.Specs { ..petrol_van, fuel_table: "turbo.csv" }
    write_study([van], [Route { name: "Ring", trace: "ring.csv" }])
    write_level_trace("ring.csv", [(0, 0.0), (30, 40.0)])
    write_file(
      "fleet/turbo.csv",
      "rpm,torque_nm,fuel_g_per_s,source\n800,0,0.1,bench\n800,60,0.5,bench\n3000,0,0.5,maker\n"
        + "3000,40,1.2,\"\n3000,90,2.4,\"\n6000,0,1,maker\n6000,70,4,maker\n",
    )
    expect run_command("fleet")
      == refusal("turbo.csv: a quoted cell has a line break in it, on line 5")
  })
}

const sheet_report = """
  == Sheet ==
  2.8 km in 3.8 min, carrying 120.5 kg, 1 trip a year

  Rank  Car                Cost/year  Extra  L/year  L/100 km  At stops  Shifts
     1  Estate 1.6 diesel       0.27  +0.00     0.2      5.29        0%       8

  kWh/trip                 Air      Tires   Climbing     Brakes  =  Engine  Descents  Momentum
  Estate 1.6 diesel  0.05  13%  0.11  26%  0.23  55%  0.02   6%  =    0.42      0.00      0.00

  """

test "a spreadsheet's export is driven, with its spare column and its blank line" with scenarios {
  with_study(() => {
    route = Route { name: "Sheet", trace: "routes/sheet.csv", payload_kg: 120.5, trips_per_year: 1 }
    write_study([estate], [route])
    write_file(
      "fleet/routes/sheet.csv",
      "\u{feff}driver, grade_percent, speed_kmh, time_s\r\n"
        + "A, 0, 0, 0\r\nA, 2, 50, 25\r\n\r\nB, 2, 50, 205\r\nB, 0, 0, 230",
    )
    expect run_command("fleet") == CommandResult { stdout: sheet_report }
  })
}
