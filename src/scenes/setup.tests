// Helpers for the tests in this folder and in main.tests. They write a study's files into the
// folder `fleet` on the simulated machine, and read what the command prints.
import json { Json }
import server/scenarios { CommandResult, write_file }
import ../car
import ../samples { Design, recording_header, trace_header }

const petrol_engine: [u8] = embed "../../example/engines/petrol-1.0.csv"
const suv_engine: [u8] = embed "../../example/engines/petrol-2.0.csv"
const diesel_engine: [u8] = embed "../../example/engines/diesel-1.6.csv"

// The example's cars.
pub const city = car.Specs {
  name: "City 1.0",
  mass_kg: 1020.0,
  drag_coefficient: 0.33,
  frontal_area_m2: 2.1,
  rolling_resistance: 0.01,
  wheel_radius_m: 0.28,
  gear_ratios: [3.55, 1.91, 1.31, 1.03, 0.85],
  final_drive: 4.1,
  drivetrain_efficiency: 0.92,
  min_shift_seconds: 2,
  idle_rpm: 800.0,
  fuel: "petrol",
  fuel_table: "petrol-1.0.csv",
}

pub const estate = car.Specs {
  ..city,
  name: "Estate 1.6 diesel",
  mass_kg: 1450.0,
  drag_coefficient: 0.28,
  frontal_area_m2: 2.25,
  rolling_resistance: 0.009,
  wheel_radius_m: 0.31,
  gear_ratios: [3.77, 1.96, 1.26, 0.88, 0.7, 0.58],
  final_drive: 3.65,
  fuel: "diesel",
  fuel_table: "diesel-1.6.csv",
}

pub const suv = car.Specs {
  ..city,
  name: "SUV 2.0",
  mass_kg: 1650.0,
  drag_coefficient: 0.35,
  frontal_area_m2: 2.65,
  rolling_resistance: 0.011,
  wheel_radius_m: 0.35,
  gear_ratios: [3.7, 1.95, 1.3, 1.03, 0.84, 0.68],
  final_drive: 4.4,
  idle_rpm: 750.0,
  fuel_table: "petrol-2.0.csv",
}

// With one gear each, these leave the driver no choice.
pub const petrol_van = car.Specs { ..city, name: "Petrol van", gear_ratios: [1.91] }
pub const diesel_van = car.Specs { ..estate, name: "Diesel van", gear_ratios: [1.96] }

pub data Fuel { price_per_liter: F64, kg_per_liter: F64 }
pub data Fuels { petrol: Fuel, diesel: Fuel }

const example_fuels = Fuels {
  petrol: Fuel { price_per_liter: 1.72, kg_per_liter: 0.745 },
  diesel: Fuel { price_per_liter: 1.79, kg_per_liter: 0.835 },
}

pub type Fleet = List<Design> where 1 <= it.size <= 3
pub type LightPayloadKg = Int where 0 <= it <= 1000

pub const drawn_fuels = Fuels {
  petrol: Fuel { price_per_liter: 2.0, kg_per_liter: 0.75 },
  diesel: Fuel { price_per_liter: 1.5, kg_per_liter: 0.85 },
}

pub fn drawn_cars(fleet: Fleet) -> List<car.Specs> {
  List.filled_by(fleet.size, at => car.Specs { ..fleet[at].specs(), name: "car{at}" })
}

// A route as study.json has it. A field that's none is left out.
pub data Route {
  name: Text,
  trace: Text? = none,
  recording: Text? = none,
  payload_kg: F64 = 0.0,
  accessory_kw: F64? = none,
  trips_per_year: Int = 200,
  longest_gap_seconds: Int? = none,
  parked_after_seconds: Int? = none,
}

data Index is Json {
  fuels: Fuels,
  cars: List<car.Specs>,
  routes: List<Route>,
  speed_tolerance_kmh: Int?,
}

// Writes study.json, and the fuel tables of the cars above and of the generated ones.
pub fn write_study(
  cars: List<car.Specs>,
  routes: List<Route>,
  tolerance_kmh: Int? = none,
  fuels: Fuels = example_fuels,
) {
  write_file("fleet/petrol-1.0.csv", petrol_engine)
  write_file("fleet/petrol-2.0.csv", suv_engine)
  write_file("fleet/diesel-1.6.csv", diesel_engine)
  write_file("fleet/engine.csv", samples.engine)
  write_file("fleet/diesel.csv", samples.diesel_engine)

  index = Index { fuels, cars, routes, speed_tolerance_kmh: tolerance_kmh }
  write_file("fleet/study.json", json.encode(index))
}

// Writes the sample study, with this change.
pub fn change_study(from: Str, to: Str) {
  write_file("fleet/study.json", samples.study_json.replace(from, to))
}

pub fn write_trace(file: Str, rows: Str) { write_file("fleet/{file}", "{trace_header}\n{rows}") }

// Each row is a time and a speed in km/h.
pub fn write_level_trace(file: Str, rows: [(Int, F64)]) {
  write_trace(file, rows.map(((time, kmh)) => "{time},{kmh},0\n").join(""))
}

pub fn write_recording(file: Str, rows: Str) {
  write_file("fleet/{file}", "{recording_header}\n{rows}")
}

pub fn refusal(message: Str) -> CommandResult {
  CommandResult { exit_code: 2, stderr: "fleet-fuel: {message}\n" }
}

pub fn gap_refusal(file: Str, gap: Int, limit: Int, line: Int) -> CommandResult {
  refusal(
    "{file}: time_s: a gap of {gap} seconds is more than the route's longest_gap_seconds ({limit}),"
      + " on line {line}"
  )
}

// Each ranked car's name and yearly cost, in the report's order.
pub fn costs_in(report: Str) -> List<Text> {
  report.lines().filter_map(line => {
    words = line.words().list()
    extra = try words.find_where(word => word.starts_with("+"))
    words[1..extra].join(" ")
  })
}
