// On generated fleets, the report's figures are those that a reader would add up from the logs.
import server/scenarios { run_command }
import ../main { with_study }
import ../samples { Leg }
import ./setup {
  Fleet, LightPayloadKg, Route, drawn_cars, drawn_fuels, write_level_trace, write_study,
  write_trace,
}

type Legs = List<Leg> where it.size <= 5
type TownKmh = Int where 0 <= it <= 60

// The legs are tamed, so that some cars keep up and some don't.
fn write_legs(start_kmh: TownKmh, legs: Legs) {
  var rows = "0,{start_kmh},0\n1,{start_kmh},0\n"
  var time = 1, kmh = Int(start_kmh)
  for leg in legs {
    time += leg.seconds
    kmh = min(leg.kmh, kmh + 4 * leg.seconds)
    rows.add("{time},{kmh},{leg.grade / 3}\n")
  }

  write_trace("r.csv", rows)
}

fn number(cell: Str) -> F64 {
  cell.replace(",", "").trim_suffix("%").to_float() else panic("{cell} is a number")
}

// What a reader would add up from a car's log. `is_complete` is false for a flagged car.
data Logged {
  is_complete: Bool,
  grams: F64,
  end_kmh: F64,
  shifts: Int,
  meters: F64,
  meters_short: F64,
  seconds_behind: Int,
}

fn read_log(name: Str, start_kmh: TownKmh, tolerance_kmh: Int) -> Logged {
  printed = run_command("fleet --log {name} --on r")
  expect printed.exit_code == 0

  rows = printed.stdout.lines()[1..].map(line => line.split(',').map(cell => number(cell)))
  var grams = 0.0, kmh = F64(start_kmh), shifts = 0
  var meters = 0.0, meters_short = 0.0, seconds_behind = 0, kmh_behind = 0.0
  for at, row in rows {
    if printed.stderr.is_empty() { expect row[1] - row[2] <= F64(tolerance_kmh) + 0.01 }
    grams += row[7]
    meters += (kmh + row[2]) / 2.0 / 3.6
    meters_short += (kmh_behind + row[1] - row[2]) / 2.0 / 3.6
    (kmh, kmh_behind) = (row[2], row[1] - row[2])
    if kmh_behind != 0.0 { seconds_behind += 1 }
    if at > 0 and row[4] != rows[at - 1][4] { shifts += 1 }
  }

  is_complete = printed.stderr.is_empty()
  Logged { is_complete, grams, end_kmh: kmh, shifts, meters, meters_short, seconds_behind }
}

// The names of the cars in one of the report's lists, which is never there if it's empty.
fn listed_under(heading: Str, report: Str) -> List<Text> {
  (_, some(rest)) = report.cut_text("\n\n{heading}\n") else return []
  names = rest.cut_text("\n\n").0.lines().map(line => copy line.cut(':').0.trim())
  expect not names.is_empty()
  names
}

// The proofs end before printing. Each allowance is for the places that a figure is printed to.
fn expect_report_agrees_with_logs(
  fleet: Fleet,
  payload_kg: LightPayloadKg,
  start_kmh: TownKmh,
  tolerance_kmh: Int,
  accessory_kw: F64? = none,
) {
  route = Route {
    name: "r",
    trace: "r.csv",
    payload_kg: F64(payload_kg),
    accessory_kw,
    trips_per_year: 1000,
  }

  write_study(drawn_cars(fleet), [route], tolerance_kmh, drawn_fuels)
  printed = run_command("fleet")
  expect printed.exit_code == 0 and printed.stderr.is_empty()

  lines = printed.stdout.lines().map(line => line.words().list())
  lagging = listed_under("Lags a little, so costed for the whole distance:", printed.stdout)
  flagged = listed_under("Can't keep up, so not ranked:", printed.stdout)
  ranked =
    lines.filter(words => words.size == 8 and words[1].starts_with("car") and words[0] != "No")
  costs = ranked.map(words => number(words[2]))
  for at, words in ranked {
    expect at == 0 or costs[at - 1] <= costs[at]
    expect words[0] == "{1 + costs.count(cost => cost < costs[at])}"
    expect number(words[3]).is_near(costs[at] - costs[0], 1e-6)
  }

  expect lagging == ranked.map(words => copy words[1]).filter(name => lagging.has(name))

  for at, design in fleet {
    name = "car{at}"
    logged = read_log(name, start_kmh, tolerance_kmh)
    cost_rows = ranked.filter(words => words[1] == name)
    energy_rows = lines.filter(words => words.first() == name)
    flags = flagged.count(other => other == name)
    expect (cost_rows.size, energy_rows.size, flags)
      == if logged.is_complete { (1, 1, 0) } else { (0, 0, 1) }
    if not logged.is_complete { continue }

    (price, density) = if design.is_diesel { (1.5, 0.85) } else { (2.0, 0.75) }
    var liters_a_year = logged.grams / density, unsure_liters = 0.0
    unsure_meters = F64(logged.seconds_behind) * 0.01 / 3.6
    if logged.seconds_behind > 0 {
      liters_a_meter = liters_a_year / logged.meters
      liters_a_year += liters_a_meter * logged.meters_short
      unsure_liters = liters_a_meter * unsure_meters
    }

    expect (number(cost_rows[0][2]) - liters_a_year * price).abs() <= 0.025 + unsure_liters * price
    expect (number(cost_rows[0][4]) - liters_a_year).abs() <= 0.06 + unsure_liters
    expect cost_rows[0][7] == "{logged.shifts}"
    if (logged.meters_short - 1.0).abs() > unsure_meters {
      expect lagging.has(name) == (logged.meters_short >= 1.0)
    }

    row = energy_rows[0]
    spent = [1, 3, 5, 7].sum(column => number(row[column]))
    supplied = [10, 11, 12].sum(column => number(row[column]))
    expect (spent - supplied).abs() <= 0.036

    squares = F64(start_kmh).powi(2) - logged.end_kmh.powi(2)
    momentum_kwh = F64(design.mass_kg + payload_kg) / 2.0 * squares / 3.6 / 3.6 / 3.6e6
    expect (number(row[12]) - momentum_kwh).abs() <= 0.0052
  }
}

test "each car's rows in the report agree with its own log" (
  fleet: Fleet,
  payload_kg: LightPayloadKg,
  start_kmh: TownKmh,
  legs: Legs,
) with scenarios {
  with_study(() => {
    write_legs(start_kmh, legs)
    expect_report_agrees_with_logs(fleet, payload_kg, start_kmh, tolerance_kmh: 5)
  })
}

type ModestTenthsOfKw = Int where 1 <= it <= 150

// The generated cars can idle with 8 to 15 kW.
test "the report agrees with the logs of cars with accessories" (
  fleet: Fleet,
  payload_kg: LightPayloadKg,
  tenths: ModestTenthsOfKw,
  start_kmh: TownKmh,
  legs: Legs,
) with scenarios {
  with_study(() => {
    write_legs(start_kmh, legs)
    accessory_kw = F64(tenths) / 10.0
    expect_report_agrees_with_logs(
      fleet,
      payload_kg,
      start_kmh,
      tolerance_kmh: 5,
      accessory_kw: accessory_kw,
    )
  })
}

type JumpKmh = Int where 5 <= it <= 25

// Most cars fall behind at the jump, and the tolerance lets them catch up.
test "the report agrees with the logs of cars that lag, which pay for the distance that they skip" (
  fleet: Fleet,
  payload_kg: LightPayloadKg,
  start_kmh: TownKmh,
  jump: JumpKmh,
) with scenarios {
  with_study(() => {
    (slow, fast) = (F64(start_kmh), F64(start_kmh + jump))
    write_level_trace("r.csv", [(0, slow), (10, slow), (11, fast), (120, fast)])
    expect_report_agrees_with_logs(fleet, payload_kg, start_kmh, tolerance_kmh: 30)
  })
}
