// Words and tables for a person to read.
import printf { replace_control_chars }
import unicode { Align }
import ./ranking { Ranking }
import ./study { Route, Study }
import ./trace { kmh_per_m_per_s }
import ./trip { Shortfall }

const joules_per_kwh = 3.6e6

pub fn for_study(plan: Study) -> Text {
  sections = plan.routes.map(route => {
    for_route(plan, route, ranking.rank(plan.candidates, route, plan.tolerance_kmh))
  })

  sections.join("\n\n")
}

fn for_route(plan: Study, route: Route, outcome: Ranking) -> Text {
  var parts: List<Text> = [heading(route)]
  if outcome.ranked.is_empty() {
    parts.push("No car keeps up with this route.\n")
  } else {
    parts.push(cost_table(plan, outcome))
    parts.push(energy_table(plan, outcome))
  }

  if lagging_list(plan, route, outcome) is some(list) { parts.push(list) }
  if not outcome.flagged.is_empty() { parts.push(flagged_list(plan, outcome)) }
  parts.join("\n")
}

fn heading(route: Route) -> Text {
  km = fixed(route.trace.meters() / 1000.0, 1)
  duration = minutes(route.trace.seconds.size)
  trips = route.trips_per_year.with_noun("trip", "trips")
  accessories = if route.duty.accessory_kw > 0.0 {
    ", {route.duty.accessory_kw} kW of accessories"
  } else {
    ""
  }

  var text = "== {replace_control_chars(route.name)} ==\n"
    + "{km} km in {duration} min, carrying {route.duty.payload_kg} kg{accessories}, {trips} a year\n"
  if route.cleaned is some(cleaned) {
    parked = "{cleaned.parked_stops}, for {minutes(cleaned.parked_seconds)} min"
    text.add("Cleaned from a recording. Parked stops: {parked}\n")
  }

  text
}

fn cost_table(plan: Study, outcome: Ranking) -> Text {
  var rows: List<List<Text>> = [
    ["Rank", "Car", "Cost/year", "Extra", "L/year", "L/100 km", "At stops", "Shifts"],
  ]

  for entry in outcome.ranked {
    sums = entry.totals
    extra = entry.yearly_cost - outcome.ranked[0].yearly_cost
    rows.push([
      "{outcome.place_of(entry)}",
      name_of(plan, entry.candidate),
      entry.yearly_cost.text().with_commas(),
      "+{extra.text().with_commas()}",
      fixed(entry.yearly_liters, 1).with_commas(),
      if sums.meters < 1.0 { "-" } else { fixed(entry.liters / sums.meters * 100_000.0, 2) },
      percent(sums.idle_grams, sums.fuel_grams),
      "{sums.shifts}",
    ])
  }

  unicode.format_table(rows, List.filled_by(8, column => align(is_name: column == 1)))
}

fn energy_table(plan: Study, outcome: Ranking) -> Text {
  var rows: List<List<Text>> = [
    ["kWh/trip", "Air", "Tires", "Climbing", "Brakes", "=", "Engine", "Descents", "Momentum"],
  ]

  for entry in outcome.ranked {
    energy = entry.totals.energy
    spent = [energy.air, energy.tires, energy.climbing, energy.brakes]
    supplied = [energy.engine, energy.descents, energy.momentum]

    var row: List<Text> = [name_of(plan, entry.candidate)]
    for part in spent {
      row.push("{kwh(part)} {percent(part, energy.spent()).pad_start(4)}")
    }

    row.push("=")
    for part in supplied { row.push(kwh(part)) }
    rows.push(row)
  }

  unicode.format_table(rows, List.filled_by(9, column => align(is_name: column == 0)))
}

// It's none if no ranked car is a meter or more short.
fn lagging_list(plan: Study, route: Route, outcome: Ranking) -> Text? {
  wanted = route.trace.meters()
  lagging = outcome.ranked.filter(entry => wanted - entry.totals.meters >= 1.0)
  if lagging.is_empty() { return none }

  var text = "Lags a little, so costed for the whole distance:\n"
  for entry in lagging {
    text.add("  {name_of(plan, entry.candidate)}: {distances(entry.totals.meters, wanted)}\n")
  }

  text
}

fn flagged_list(plan: Study, outcome: Ranking) -> Text {
  var text = "Can't keep up, so not ranked:\n"
  for entry in outcome.flagged {
    text.add("  {name_of(plan, entry.candidate)}: {describe(entry.shortfall)}\n")
  }

  text
}

pub fn describe(shortfall: Shortfall) -> Text {
  match shortfall {
    :too_slow(time, wanted, reached) =>
      "at {time} s it does {kmh(reached)} km/h, and the trace does {kmh(wanted)}"
    :stalled(time) => "at {time} s it stalls"
    :fell_short(wanted, reached) => distances(reached, wanted)
  }
}

fn distances(reached: F64, wanted: F64) -> Text {
  "it covers {fixed(reached, 1)} m, and the trace covers {fixed(wanted, 1)}"
}

fn name_of(plan: Study, candidate: Size) -> Text {
  replace_control_chars(plan.candidates[candidate].car.specs.name)
}

fn align(is_name: Bool) -> Align {
  if is_name { :left } else { :right }
}

fn kmh(speed: F64) -> Text { fixed(speed * kmh_per_m_per_s, 1) }
fn minutes(seconds: Int) -> Text { fixed(F64(seconds) / 60.0, 1) }
fn kwh(joules: F64) -> Text { fixed(joules / joules_per_kwh, 2) }

fn percent(part: F64, whole: F64) -> Text {
  if whole == 0.0 { "-" } else { "{fixed(part / whole * 100.0, 0)}%" }
}

// Adding zero turns the -0 of a tiny negative number into 0.
pub fn fixed(number: F64, places: Int) -> Text { (number.round_to(places) + 0.0).to_fixed(places) }

expect fixed(-0.001, 2) == "0.00" and fixed(-0.016, 2) == "-0.02"
