// Drives one car along one trace.
part proofs/trip

import ./car { Motion, Specs }
import ./driver { Driver, Step }
import ./foresight { Foresight, can_finish, finishes_in, follows }
import ./physics
import ./search
import ./trace { Speed, Trace, kmh_per_m_per_s }

// A car that's always a little slow burns less only because it does less of the job.
const least_share_of_distance = 0.99

// Why a car couldn't keep up. Times are those of the route's file, and speeds are in m/s.
pub type Shortfall =
  | too_slow(time: Int, wanted: F64, reached: F64)
  | stalled(time: Int)
  | fell_short(wanted_meters: F64, reached_meters: F64)

// `steps[i]` is how the trace's `seconds[i]` was driven. They end where the car falls behind.
pub data Trip { steps: List<Step>, shortfall: Shortfall? }

pub spec fn shifts_at(steps: [Step], at: Int) -> Bool {
  0 < at < steps.size and steps[at].gear != steps[at - 1].gear
}

spec fn spaces_shifts(steps: [Step], min_seconds: Int) -> Bool {
  every later in 0..steps.size {
    every earlier in 0..later {
      if shifts_at(steps, earlier) and shifts_at(steps, later) { later - earlier >= min_seconds }
    }
  }
}

pub spec fn keeps_shift_rules(steps: [Step], specs: Specs) -> Bool {
  spaces_shifts(steps, specs.min_shift_seconds)
    and every step in steps { step.gear < specs.gear_ratios.size }
}

// The car ends a second within the tolerance of the trace, and is moving if the trace is.
spec fn is_close_enough(reached: F64, wanted: F64, tolerance_kmh: F64) -> Bool {
  (wanted - reached) * 3.6 <= tolerance_kmh and (reached > 0.0 or wanted == 0.0)
}

spec fn stays_within(steps: [Step], route: Trace, tolerance_kmh: F64) -> Bool {
  steps.size <= route.seconds.size and every at in 0..steps.size {
    is_close_enough(steps[at].speed, route.seconds[at].speed, tolerance_kmh)
  }
}

pub spec fn keeps_up(steps: [Step], route: Trace, tolerance_kmh: F64) -> Bool {
  steps.size == route.seconds.size
    and stays_within(steps, route, tolerance_kmh)
    and meters_driven(steps, route) >= 0.99 * meters_wanted(route)
}

pub spec fn meters_driven(steps: [Step], route: Trace) -> F64 {
  trace.distance(route.start_speed, steps.map(step => step.speed))
}

pub spec fn meters_wanted(route: Trace) -> F64 {
  trace.distance(route.start_speed, route.seconds.map(second => second.speed))
}

// The car's own speed at the start of a second, which may be below the trace's.
pub spec fn speed_before(steps: [Step], route: Trace, at: Int) -> Speed {
  if 0 < at <= steps.size { steps[at - 1].speed } else { route.start_speed }
}

// Each second starts at the speed that the last one ended at, and is driven by the car's own power.
pub spec fn is_driven(steps: [Step], driver: Driver, route: Trace) -> Bool {
  steps.size <= route.seconds.size and every at in 0..steps.size {
    driver.makes(steps[at], speed_before(steps, route, at), route.seconds[at].grade)
      and driver.tries_hardest(steps[at], speed_before(steps, route, at), route.seconds[at])
  }
}

// In each of these seconds, the accessories get their whole load, and no more while the car pulls.
pub spec fn supplies_accessories(steps: [Step], driver: Driver, route: Trace) -> Bool {
  opaque
  steps.size <= route.seconds.size and every at in 0..steps.size {
    driver.supplies(steps[at], speed_before(steps, route, at), route.seconds[at].grade)
  }
}

// The car has this gear, and may be in it in the second after these steps.
spec fn may_take(steps: [Step], driver: Driver, gear: Size) -> Bool {
  specs = driver.car.specs
  if gear >= specs.gear_ratios.size { return false }
  steps.last()?.gear == gear or every at in 0..steps.size {
    if shifts_at(steps, at) { steps.size - at >= specs.min_shift_seconds }
  }
}

// The flag is about the first thing that went wrong on this trip, and its figures are the trip's.
pub spec fn is_true_of(
  shortfall: Shortfall,
  steps: [Step],
  driver: Driver,
  route: Trace,
  tolerance_kmh: F64,
) -> Bool {
  done = steps.size
  match shortfall {
    :too_slow(time, wanted, reached) => 0 < done <= route.seconds.size
      and stays_within(steps[..done - 1], route, tolerance_kmh)
      and route.is_time_of_row(time, done)
      and wanted == route.seconds[done - 1].speed
      and reached == steps[done - 1].speed
      and not is_close_enough(reached, wanted, tolerance_kmh)
    :stalled(time) => done < route.seconds.size
      and stays_within(steps, route, tolerance_kmh)
      and route.is_time_of_row(time, done + 1)
      and any gear: Size {
        may_take(steps, driver, gear)
          and driver.stalls(gear, speed_before(steps, route, done), route.seconds[done])
      }
    :fell_short(wanted, reached) => done == route.seconds.size
      and stays_within(steps, route, tolerance_kmh)
      and identical(wanted, meters_wanted(route))
      and identical(reached, meters_driven(steps, route))
      and not (reached >= 0.99 * wanted)
  }
}

// These gears, one for each second, keep the shift rules and follow the trace exactly.
pub spec fn is_exact_plan(gears: [Size], driver: Driver, route: Trace) -> Bool {
  specs = driver.car.specs
  gears.size == route.seconds.size
    and (every at, gear in gears {
      gear < specs.gear_ratios.size and follows(driver, route, gear, at)
    })
    and every later in 1..gears.size {
      every earlier in 1..later {
        if gears[earlier] != gears[earlier - 1] and gears[later] != gears[later - 1] {
          later - earlier >= specs.min_shift_seconds
        }
      }
    }
}

pub spec fn has_exact_plan(driver: Driver, route: Trace) -> Bool {
  opaque
  any gears: List<Size> { is_exact_plan(gears, driver, route) }
}

spec fn is_on_the_trace(steps: [Step], route: Trace) -> Bool {
  steps.size <= route.seconds.size
    and every at, step in steps { identical(step.speed, route.seconds[at].speed) }
}

// The trip keeps every rule, and it's flagged just when it doesn't keep up.
spec fn is_sound(driven: Trip, driver: Driver, route: Trace, tolerance_kmh: F64) -> Bool {
  keeps_shift_rules(driven.steps, driver.car.specs)
    and (every step in driven.steps { driver.car.table.backs(step.engine) })
    and (driven.shortfall is none) == keeps_up(driven.steps, route, tolerance_kmh)
    and is_driven(driven.steps, driver, route)
    and if driven.shortfall is some(shortfall) {
      is_true_of(shortfall, driven.steps, driver, route, tolerance_kmh)
    }
}

// If the driver's own shifts don't keep up, the trip is driven again with the best that are found.
pub fn drive(driver: Driver, route: Trace, tolerance_kmh: F64) -> Trip {
  claim is_sound(result, driver, route, tolerance_kmh)

  // A car isn't flagged for its driver's poor choice of gears.
  claim if has_exact_plan(driver, route) and tolerance_kmh >= 0.0 {
    result.shortfall is none and is_on_the_trace(result.steps, route)
  }

  sight = Foresight(driver, route)
  var usual = drive_with([], driver, route, sight, tolerance_kmh)
  if usual.shortfall is none { return usual }

  usual.steps = []  // On a long trace, they take up much of the memory.

  // A car with a dead end is flagged there whatever it does elsewhere, and finding one is far
  // quicker than the whole search. Any other car needs that search, since its cost or its distance
  // depends on every second.
  plan = search.gears_to_dead_end(driver, route, sight, tolerance_kmh)
    else search.best_gears(driver, route, sight, tolerance_kmh)
  drive_with(plan, driver, route, sight, tolerance_kmh)
}

// `plan` has gears for the first seconds, and the driver chooses the rest.
fn drive_with(
  plan: [Size],
  driver: Driver,
  route: Trace,
  sight: Foresight,
  tolerance_kmh: F64,
) -> Trip {
  require every gear in plan { gear < driver.car.gear_count() }
  proved require sight.knows(driver, route)

  spec is_exact = plan.is_empty() and has_exact_plan(driver, route)
  claim is_sound(result, driver, route, tolerance_kmh)
  claim if is_exact and tolerance_kmh >= 0.0 {
    result.shortfall is none and is_on_the_trace(result.steps, route)
  }

  proof a_plan_has_a_start(driver, route)
  var steps = List<Step>(), speed = route.start_speed, next_shift = 0
  steps.reserve(route.seconds.size)
  for at, second in route.seconds {
    invariant steps.size == at
    invariant identical(speed, speed_before(steps, route, at))
    invariant stays_within(steps, route, tolerance_kmh)
    invariant every step in steps { step.gear < driver.car.specs.gear_ratios.size }
    invariant spaces_shifts(steps, driver.car.specs.min_shift_seconds)
    invariant every shift in 0..steps.size {
      if shifts_at(steps, shift) { shift + driver.car.specs.min_shift_seconds <= next_shift }
    }

    // A car that can finish exactly still can after each choice of gear.
    invariant if is_exact { is_on_course(steps, driver, route, next_shift) }

    current = steps.last()?.gear
    gear = match current {
      some(held) if at < next_shift => held
      else => {
        chosen = plan.get(at) else sight.choose_gear(driver, route, at, current, speed)
        proof if is_exact {
          foresight.furthest_finishes(sight, driver, route, at, current, chosen)
        }

        chosen
      }
    }

    if current is some(left) and left != gear {
      next_shift = at + driver.car.specs.min_shift_seconds
    }

    prove may_take(steps, driver, gear)
    prove if is_exact { follows(driver, route, gear, at) }
    step = driver.follow(gear, speed, second)
      else return Trip { steps, shortfall: :stalled(route.time_after(at)) }

    prove if is_exact { (second.speed - step.speed) * kmh_per_m_per_s <= 0.0 }
    steps.push(step)
    speed = step.speed
    if not second.is_met_by(speed, tolerance_kmh) {
      return Trip { steps, shortfall: :too_slow(route.time_after(at), second.speed, speed) }
    }
  }

  reached = meters(steps, route)
  wanted = route.meters()
  prove if is_exact { reached >= 0.99 * wanted } by { covers_the_distance(steps, route) }

  if reached >= least_share_of_distance * wanted { return Trip { steps, shortfall: none } }
  Trip { steps, shortfall: :fell_short(wanted, reached) }
}

fn meters(steps: [Step], route: Trace) -> F64 {
  claim identical(result, meters_driven(steps, route))

  trace.meters_covered(route.start_speed, steps, step => step.speed)
}
