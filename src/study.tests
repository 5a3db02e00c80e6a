import ./samples

fn load_from(index: Str) -> Study {
  load(name => match name {
    "study.json" => index
    "engine.csv" => samples.engine
    "diesel.csv" => samples.diesel_engine
    "level.csv" => samples.level_csv
    "traces/hill.csv" => samples.hill_csv
    else => fail BadInput { message: "it's missing" }
  })
}

test "a study's files are brought together" {
  found = load_from(samples.study_json)
  expect found.candidates[1].car.specs == car.Specs { ..samples.specs, name: "Light" }
  expect found.candidates[1].fuel == Fuel { price_per_liter: 2.0, kg_per_liter: 0.75 }
  expect found.routes.map(route => route.trace.seconds.size) == [100, 130]
  expect found.routes[1].duty.payload_kg == 500.0 and found.routes[1].trips_per_year == 200
  expect found.tolerance_kmh == 3.0
}

test "each car gets the fuel and the table that it names, and each route its own figures" {
  index = samples.study_json
    .replace(`"fuels": {`, `"fuels": {"diesel": {"price_per_liter": 3, "kg_per_liter": 0.8}, `)
    .replace(`500, "trips_per_year": 200`, `70, "trips_per_year": 200`)
  (before, some(after)) = index.cut_text(`"fuel": "petrol", "fuel_table": "engine.csv"`)
    else panic("the first car has these")
  found = load_from(before + `"fuel": "diesel", "fuel_table": "diesel.csv"` + after)

  expect found.candidates.map(entry => entry.car.specs.mass_kg) == [4000.0, 1000.0]
  expect found.candidates[0].fuel == Fuel { price_per_liter: 3.0, kg_per_liter: 0.8 }
  expect found.candidates[1].fuel == Fuel { price_per_liter: 2.0, kg_per_liter: 0.75 }
  expect found.candidates[0].car.table == fuel_table.parse(samples.diesel_engine)
  expect found.candidates[1].car.table == fuel_table.parse(samples.engine)
  expect found.routes.map(route => (route.duty.payload_kg, route.trips_per_year))
    == [(500.0, 1000), (70.0, 200)]
}

test "a study can set its own tolerance" {
  index = samples.study_json.replace(`"cars"`, `"speed_tolerance_kmh": 0.5, "cars"`)
  expect load_from(index).tolerance_kmh == 0.5
}

test "a faulty study is refused, with the file and the reason" {
  (good, bad, message) = each(
    ("Heavy", "light ", "study.json: two cars are named Light"),
    ("Hill", "Level", "study.json: two routes are named Level"),
    (`"fuel": "petrol"`, `"fuel": "gas"`, "study.json: Heavy burns gas, which isn't in fuels"),
    ("level.csv", "other.csv", "other.csv: it's missing"),
    ("800", "700", "engine.csv: it covers 800 to 6000 rpm, but Heavy idles at 700"),
    ("4000", "0", `study.json: "cars[0].mass_kg": must be 1 to 1000000`),
    (
      "3, 2, 1.5",
      "3, 1.5, 2",
      `study.json: "cars[0].gear_ratios": must list the ratios from the largest down`,
    ),
    (
      "3, 2, 1.5, 1, 0.75",
      "",
      `study.json: "cars[0].gear_ratios": must list the ratios from the largest down`,
    ),
    (
      "mass_kg",
      "weight_kg",
      `study.json: "cars[0]": line 4: the name at column 23 isn't allowed here`,
    ),
    ("Heavy", " ", `study.json: "cars[0].name": can't be blank`),
    (`"cars"`, `cars`, `study.json: must be JSON, but has a syntax error at line 3, column 3`),
  )

  expect load_from(samples.study_json.replace(good, bad)) fails BadInput { message: found }
    and found == message
}

expect load_from(samples.study_json.replace("level.csv", "engine.csv")) fails BadInput {
  message: found,
} and found.starts_with("engine.csv: time_s: there's no column with this name")

expect load_from(`{"fuels": {}, "cars": [], "routes": []}`) fails BadInput {
  message: "study.json: there are no cars",
}

test "a limit on gaps is a whole number, 1 or more" {
  limit = each("0", "-1", "1.5", "null", "true", `"600"`, "[600]")
  index = samples.study_json.replace(`"Level",`, `"Level", "longest_gap_seconds": ` + "{limit},")
  expect load_from(index) fails BadInput { message: found }
    and found.starts_with(`study.json: "routes[0].longest_gap_seconds": `)
}

fn level_with_accessories(kw: Str) -> Text {
  samples.study_json.replace(`"Level",`, `"Level", "accessory_kw": ` + "{kw},")
}

test "a route's accessory load is its own, and 0 by default" {
  (written, kw) = each(("0", 0.0), ("1.5", 1.5), ("100", 100.0))
  expect load_from(level_with_accessories(written)).routes.map(route => route.duty.accessory_kw)
    == [kw, 0.0]
}

test "an accessory load is a number from 0 to 100" {
  kw = each("-0.5", "100.5", "1e999", "null", "true", `"1.5"`, "[1.5]")
  expect load_from(level_with_accessories(kw)) fails BadInput { message: found }
    and found.starts_with(`study.json: "routes[0].accessory_kw": `)
}

test "a route has a trace or a recording, and only a recording can be parked" {
  (fields, message) = each(
    ("", "Level needs a trace or a recording, but not both"),
    (`"parked_after_seconds": 5,`, "Level needs a trace or a recording, but not both"),
    (
      `"trace": "level.csv", "recording": "level.csv",`,
      "Level needs a trace or a recording, but not both",
    ),
    (
      `"trace": "level.csv", "parked_after_seconds": 180,`,
      "Level has a trace, but parked_after_seconds is for a recording",
    ),
  )

  expect load_from(samples.study_json.replace(`"trace": "level.csv",`, fields)) fails BadInput {
    message: found,
  } and found == "study.json: {message}"
}

test "the time after which a stop is parked is a whole number, 1 or more" {
  limit = each("0", "-1", "1.5", "null", "true", `"180"`)
  fields = `"recording": "level.csv", "parked_after_seconds": ` + limit
  expect load_from(samples.study_json.replace(`"trace": "level.csv"`, fields)) fails BadInput {
    message: found,
  } and found.starts_with(`study.json: "routes[0].parked_after_seconds": `)
}

expect load_from(samples.study_json.replace(`"trace"`, `"recording"`)) fails BadInput {
  message: found,
} and found.starts_with("level.csv: height_m: there's no column with this name")
