// One trip or one cleaned recording as CSV, a row for each second, to show what's behind a figure
// or a flag in the report.
import unicode
import ./bad_input { BadInput }
import ./ranking
import ./recording { Cleaned }
import ./report { fixed }
import ./study { Route, Study }
import ./trace { Trace, kmh_per_m_per_s }
import ./trip { Trip }

const header = "time_s,trace_kmh,speed_kmh,grade_percent,gear,rpm,torque_nm,fuel_g\n"
const cleaned_header = "time_s,speed_kmh,grade_percent,recorded_s\n"

pub data Logbook { trace: read Trace, trip: Trip }

pub fn record(plan: Study, car_name: Str, route_name: Str) -> Logbook {
  from plan

  candidate = plan.candidates.first_where(entry => is_named(entry.car.specs.name, car_name))
    else fail BadInput { message: "no car is named {car_name}" }
  route = find_route(plan, route_name)
  Logbook { trace: route.trace, trip: ranking.drive(candidate, route, plan.tolerance_kmh) }
}

pub fn find_cleaned(plan: Study, route_name: Str) -> read Cleaned {
  from plan

  route = find_route(plan, route_name)
  route.cleaned else fail BadInput { message: "{route.name} has no recording" }
}

fn find_route(plan: Study, name: Str) -> read Route {
  from plan

  plan.routes.first_where(route => is_named(route.name, name))
    else fail BadInput { message: "no route is named {name}" }
}

fn is_named(name: Str, typed: Str) -> Bool { unicode.name_key(name) == unicode.name_key(typed) }

pub fn Logbook.write<E>(self, add: fn([u8]) fails E) {
  add(header)
  for at, step in @trip.steps {
    second = @trace.seconds[at]
    cells: List<Text> = [
      "{@trace.time_after(at)}",
      fixed(second.speed * kmh_per_m_per_s, 2),
      fixed(step.speed * kmh_per_m_per_s, 2),
      fixed(second.grade * 100.0, 2),
      "{step.gear + 1}",
      fixed(step.engine.rpm, 0),
      fixed(step.engine.torque, 1),
      fixed(step.engine.grams_per_second, 4),
    ]

    add(cells.join(",") + "\n")
  }
}

pub fn write_cleaned<E>(cleaned: Cleaned, add: fn([u8]) fails E) {
  add(cleaned_header)
  for time, row in cleaned.samples {
    add("{time},{fixed(row.speed_kmh, 2)},{fixed(row.grade_percent, 2)},{row.time_s}\n")
  }
}
