// Cars and routes that several modules' tests share.
import ./car { Car, Duty, Specs }
import ./driver { Driver }
import ./fuel_table
import ./trace { Trace }

// The fuel is 0.2 g/s at idle. It's cut off when the wheels turn the engine against -20 Nm.
pub const engine = "rpm,torque_nm,fuel_g_per_s\n"
  + "800,-20,0\n800,0,0.2\n800,100,0.8\n"
  + "2000,-20,0\n2000,0,0.4\n2000,200,3.2\n"
  + "4000,-20,0\n4000,0,0.9\n4000,200,6.5\n"
  + "6000,-20,0\n6000,0,1.6\n6000,160,8.4\n"

// This one has no fuel cut-off, and its torque falls away early.
pub const diesel_engine = "rpm,torque_nm,fuel_g_per_s\n"
  + "700,0,0.1\n700,120,0.6\n"
  + "1800,0,0.3\n1800,150,1.7\n1800,320,3.5\n"
  + "4500,0,1.1\n4500,170,5.4\n"

// Its torque jumps at 1500 rpm, so a gear can reach speeds above some that it can't.
pub const turbo_engine = "rpm,torque_nm,fuel_g_per_s\n"
  + "800,0,0.1\n800,60,0.5\n1500,0,0.2\n1500,60,1\n"
  + "1700,0,0.2\n1700,300,3\n6000,0,1\n6000,300,12\n"

pub const specs = Specs {
  name: "Sample",
  mass_kg: 1000.0,
  drag_coefficient: 0.25,
  frontal_area_m2: 2.0,
  rolling_resistance: 0.01,
  wheel_radius_m: 0.3,
  gear_ratios: [3.0, 2.0, 1.5, 1.0, 0.75],
  final_drive: 4.0,
  drivetrain_efficiency: 0.9,
  min_shift_seconds: 3,
  idle_rpm: 800.0,
  fuel: "petrol",
  fuel_table: "engine.csv",
}

pub fn car_with(changed: Specs) -> Car {
  Car(changed, fuel_table.parse(engine)) catch e { panic("the sample is valid: {e.message}") }
}

pub fn sample_car() -> Car { car_with(specs) }

pub fn driver_of(vehicle: Car, payload_kg: F64, accessory_kw: F64 = 0.0) -> Driver {
  Driver { car: vehicle, duty: Duty { payload_kg, accessory_kw } }
}

type Kilograms = Int where 500 <= it <= 6000
type Tenths = Int where 1 <= it <= 9
type GearCount = Int where 1 <= it <= 7
pub type Pause = Int where 0 <= it <= 8

// A generated car that could be on the road. Most generated `Specs` can't move, or never run out of
// power. Each `Tenths` places a figure in its usual range.
pub data Design {
  mass_kg: Kilograms,
  drag: Tenths,
  area: Tenths,
  rolling: Tenths,
  wheel: Tenths,
  gears: GearCount,
  final_drive: Tenths,
  losses: Tenths,
  pause: Pause,
  idle: Tenths,
  is_diesel: Bool,
}

pub fn Design.specs(self) -> Specs {
  Specs {
    name: "Generated",
    mass_kg: F64(@mass_kg),
    drag_coefficient: F64(20 + 3 * @drag) / 100.0,
    frontal_area_m2: F64(15 + 4 * @area) / 10.0,
    rolling_resistance: F64(5 + @rolling) / 1000.0,
    wheel_radius_m: F64(25 + 2 * @wheel) / 100.0,
    gear_ratios: List.filled_by(@gears, gear => 3.6 / (1.0 + 0.8 * F64(gear))),
    final_drive: F64(25 + 3 * @final_drive) / 10.0,
    drivetrain_efficiency: F64(100 - 3 * @losses) / 100.0,
    min_shift_seconds: @pause,
    idle_rpm: F64(775 + 25 * @idle),
    fuel: if @is_diesel { "diesel" } else { "petrol" },
    fuel_table: if @is_diesel { "diesel.csv" } else { "engine.csv" },
  }
}

pub fn Design.car(self) -> Car {
  Car(@specs(), fuel_table.parse(if @is_diesel { diesel_engine } else { engine })) catch e {
    panic("the design is valid: {e.message}")
  }
}

pub const trace_header = "time_s,speed_kmh,grade_percent"
pub const recording_header = "time_s,speed_kmh,height_m"

// Each row is a time, a speed in km/h and a grade in percent.
pub fn route_of(samples: [(Int, Int, Int)]) -> Trace {
  lines = samples.map(((time, speed, grade)) => "{time},{speed},{grade}\n").join("")
  trace.parse("{trace_header}\n{lines}", longest_gap_seconds: 600) catch e {
    panic("it's valid: {e.message}")
  }
}

pub type StartKmh = Int where 0 <= it <= 100
type LegSeconds = Int where 1 <= it <= 25
type LegKmh = Int where 0 <= it <= 140
type LegGrade = Int where -25 <= it <= 25

// A stretch of a generated route, with the speed and the grade at its end.
pub data Leg { seconds: LegSeconds, kmh: LegKmh, grade: LegGrade }

pub fn route_through(start_kmh: Int, legs: [Leg]) -> Trace {
  var samples: List<(Int, Int, Int)> = [(0, start_kmh, 0), (1, start_kmh, 0)], time = 1
  for leg in legs {
    time += leg.seconds
    samples.push((time, leg.kmh, leg.grade))
  }

  route_of(samples)
}

// Two cars with the same engine, of which only the light one can climb the hill.
pub const study_json = """
  \{
    "fuels": \{"petrol": \{"price_per_liter": 2, "kg_per_liter": 0.75}},
    "cars": [
      \{"name": "Heavy", "mass_kg": 4000, {shared_specs}},
      \{"name": "Light", "mass_kg": 1000, {shared_specs}}
    ],
    "routes": [
      \{"name": "Level", "trace": "level.csv", "payload_kg": 500, "trips_per_year": 1000},
      \{"name": "Hill", "trace": "traces/hill.csv", "payload_kg": 500, "trips_per_year": 200}
    ]
  }
  """

const shared_specs = """
  "drag_coefficient": 0.25, "frontal_area_m2": 2, "rolling_resistance": 0.01,
  "wheel_radius_m": 0.3, "gear_ratios": [3, 2, 1.5, 1, 0.75], "final_drive": 4,
  "drivetrain_efficiency": 0.9, "min_shift_seconds": 3, "idle_rpm": 800,
  "fuel": "petrol", "fuel_table": "engine.csv"
  """

pub const level_csv = "{trace_header}\n0,72,0\n100,72,0\n"

pub const hill_csv =
  "{trace_header}\n" + "0,0,0\n10,0,0\n50,80,0\n60,80,12\n90,80,12\n100,60,-8\n130,0,-8\n"

type FixSeconds = Int where 1 <= it <= 6
type CrawlTenths = Int where 0 <= it <= 32
type DriveTenths = Int where 0 <= it <= 900
type Decimeters = Int where -30 <= it <= 30

// In tenths of a km/h. Half of these are about a stop.
pub type Pace = crawl(CrawlTenths) | drive(DriveTenths)

// A row of a generated recording, which comes `seconds` after the row before it.
pub data DrawnFix { seconds: FixSeconds, pace: Pace, height: Decimeters }
pub type DrawnFixes = List<DrawnFix> where 2 <= it.size <= 16

pub fn Pace.tenths(self) -> Int {
  match self {
    :crawl(tenths) => tenths
    :drive(tenths) => tenths
  }
}

pub fn recording_csv(start_time: Int, fixes: DrawnFixes) -> Text {
  var text = "{recording_header}\n", time = start_time
  for at, fix in fixes {
    if at > 0 { time += fix.seconds }
    text.add("{time},{F64(fix.pace.tenths()) / 10.0},{F64(fix.height) / 10.0}\n")
  }

  text
}
