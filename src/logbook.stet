// One trip as CSV, a row for each second, to show what's behind a figure or a flag in the report.
import unicode
import ./ranking
import ./report { fixed }
import ./rows { BadInput }
import ./study { Study }
import ./trace { Trace, kmh_per_m_per_s }
import ./trip { Trip }

const header = "time_s,trace_kmh,speed_kmh,grade_percent,gear,rpm,torque_nm,fuel_g\n"

pub data Logbook { trace: read Trace, trip: Trip }

pub fn record(plan: Study, car_name: Str, route_name: Str) -> Logbook {
  from plan

  candidate = plan.candidates.first_where(entry => is_named(entry.car.specs.name, car_name))
    else fail BadInput { message: "no car is named {car_name}" }
  route = plan.routes.first_where(entry => is_named(entry.name, route_name))
    else fail BadInput { message: "no route is named {route_name}" }
  Logbook { trace: route.trace, trip: ranking.drive(candidate, route, plan.tolerance_kmh) }
}

fn is_named(name: Str, typed: Str) -> Bool { unicode.name_key(name) == unicode.name_key(typed) }

pub fn Logbook.write<E>(self, add: fn([u8]) fails E) {
  add(header)
  for at, step in @trip.steps {
    second = @trace.seconds[at]
    cells: List<Text> = [
      "{@trace.time_after(at)}",
      fixed(second.speed * kmh_per_m_per_s, 2),
      fixed(step.speed * kmh_per_m_per_s, 2),
      fixed(second.grade * 100.0, 2),
      "{step.gear + 1}",
      fixed(step.engine.rpm, 0),
      fixed(step.engine.torque, 1),
      fixed(step.engine.grams_per_second, 4),
    ]

    add(cells.join(",") + "\n")
  }
}
