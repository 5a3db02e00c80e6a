// A study: the candidate cars, the routes and the fuel prices, read from study.json and the CSV
// files that it names.
import json { Json }
import unicode
import ./accessories { Kilowatts }
import ./bad_input { BadInput }
import ./car { Car, Duty, Name, Payload }
import ./fuel_table
import ./recording { Cleaned }
import ./trace { Trace }

const index_file = "study.json"
const usual_parked_after_seconds = 180

type Price = F64 where 0.0 <= it <= 1e9, "must be 0 to 1000000000"
type Density = F64 where 0.01 <= it <= 10.0, "must be 0.01 to 10"
type Tolerance = F64 where 0.0 <= it <= 1000.0, "must be 0 to 1000"
type Trips = Int where it >= 1, "must be 1 or more"
type Seconds = Int where it >= 1, "must be 1 or more"

pub data Fuel is Json { price_per_liter: Price, kg_per_liter: Density }

data RouteEntry {
  name: Name,
  trace: Text?,
  recording: Text?,
  payload_kg: Payload,
  accessory_kw: Kilowatts = 0.0,
  trips_per_year: Trips,
  longest_gap_seconds: Seconds = 600,
  parked_after_seconds: Seconds?,
}

RouteEntry is Json { null_is_none = false }

// A route's file, and how to read it.
data Source { file: Text, kind: FileKind, longest_gap_seconds: Seconds }
type FileKind = trace | recording(parked_after_seconds: Seconds)

data Index is Json {
  fuels: Map<Text, Fuel>,
  cars: List<car.Specs>,
  routes: List<RouteEntry>,
  speed_tolerance_kmh: Tolerance = 3.0,
}

pub data Candidate { car: Car, fuel: Fuel }

pub data Route {
  name: Name,
  trace: Trace,
  cleaned: Cleaned?,  // what the trace was made from, if the route has a recording
  duty: Duty,
  trips_per_year: Trips,
}

pub data Study { candidates: List<Candidate>, routes: List<Route>, tolerance_kmh: Tolerance }

// `read_file` gives the text of one of the study's files, by its name.
pub fn load(read_file: fn(Str) -> Text fails BadInput) -> Study fails BadInput {
  index = parse_file(index_file, read_file, parse_index)

  var candidates = List<Candidate>()
  for specs in index.cars {
    fuel = index.fuels.get(specs.fuel) else fail BadInput {
      message: "{index_file}: {specs.name} burns {specs.fuel}, which isn't in fuels",
    }

    built = parse_file(specs.fuel_table, read_file, text => Car(specs, fuel_table.parse(text)))
    candidates.push(Candidate { car: built, fuel })
  }

  routes = index.routes.map(entry => load_route(entry, read_file))
  Study { candidates, routes, tolerance_kmh: index.speed_tolerance_kmh }
}

fn load_route(entry: RouteEntry, read_file: fn(Str) -> Text fails BadInput) -> Route
    fails BadInput {
  source = entry.source()
  (driven, cleaned) = parse_file(source.file, read_file, text => source.parse(text))
  Route {
    name: entry.name,
    trace: driven,
    cleaned,
    duty: Duty { payload_kg: entry.payload_kg, accessory_kw: entry.accessory_kw },
    trips_per_year: entry.trips_per_year,
  }
}

// Fails unless the route's fields give one kind of file.
fn RouteEntry.source(self) -> Source {
  (file, kind) = match (@trace, @recording, @parked_after_seconds) {
    (some(file), none, none) => (file, FileKind.trace)
    (none, some(file), limit) => (file, FileKind.recording(limit else usual_parked_after_seconds))
    (some(_), none, some(_)) => fail BadInput {
      message: "{index_file}: {@name} has a trace, but parked_after_seconds is for a recording",
    }
    else => fail BadInput {
      message: "{index_file}: {@name} needs a trace or a recording, but not both",
    }
  }

  Source { file, kind, longest_gap_seconds: @longest_gap_seconds }
}

// Returns the trace to drive and, for a recording, what that was made from.
fn Source.parse(self, text: Str) -> (Trace, Cleaned?) {
  match @kind {
    :trace => (trace.parse(text, @longest_gap_seconds), none)
    :recording(parked_after_seconds) => {
      cleaned = recording.parse(text, @longest_gap_seconds, parked_after_seconds)
      (trace.close_up(cleaned.samples), cleaned)
    }
  }
}

fn parse_file<T: Owned>(
  name: Str,
  read_file: fn(Str) -> Text fails BadInput,
  parse: fn(Str) -> T fails BadInput,
) -> T fails BadInput {
  parse(read_file(name)) catch e { fail BadInput { message: "{name}: {e.message}" } }
}

fn parse_index(text: Str) -> Index {
  index = json.decode_strict<Index>(text) catch e { fail BadInput { message: "{e}" } }
  check_names("cars", index.cars.map(specs => specs.name))
  check_names("routes", index.routes.map(entry => entry.name))
  index
}

// The report tells cars and routes apart by their names alone.
fn check_names(list: Str, names: [Name]) {
  if names.is_empty() { fail BadInput { message: "there are no {list}" } }

  var seen = Set<Text>()
  for name in names {
    if not seen.add(unicode.name_key(name)) {
      fail BadInput { message: "two {list} are named {name}" }
    }
  }
}
