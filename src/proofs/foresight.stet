// Why the table of horizons says which gears can finish the trace.
part of foresight

spec fn Foresight.cell(self, at: Int, gear: Int) -> Horizon {
  @horizons.get(at * @gear_count + gear) else Horizon { if_held: 0, if_shifted_into: 0 }
}

spec fn Foresight.has_shape(self, driver: Driver, route: Trace) -> Bool {
  @gear_count == driver.car.gear_count()
    and @best_shifts.size == route.seconds.size
    and @horizons.size == route.seconds.size * @gear_count
}

spec fn is_right(
  horizon: Int,
  driver: Driver,
  route: Trace,
  gear: Size,
  at: Int,
  until: Int,
) -> Bool {
  horizon <= route.seconds.size
    and (horizon == route.seconds.size) == finishes_in(driver, route, gear, at, until)
}

// This second's row is filled in for the first `count` gears.
spec fn Foresight.knows_gears(self, driver: Driver, route: Trace, at: Int, count: Size) -> Bool {
  until = at + max(driver.car.specs.min_shift_seconds, 1)
  best = @best_shifts.get(at) else return false
  best <= route.seconds.size
    and (best == route.seconds.size)
      == (any gear in 0..count { finishes_in(driver, route, gear, at, until) })
    and every gear in 0..count {
      is_right(@cell(at, gear).if_held, driver, route, gear, at, at + 1)
        and is_right(@cell(at, gear).if_shifted_into, driver, route, gear, at, until)
    }
}

spec fn Foresight.knows_second(self, driver: Driver, route: Trace, at: Int) -> Bool {
  @knows_gears(driver, route, at, @gear_count)
}

// `failure` is the first second from `at` on that this gear can't follow, or else the trace's end.
spec fn fails_next(driver: Driver, route: Trace, gear: Size, at: Int, failure: Int) -> Bool {
  at <= failure <= route.seconds.size
    and follows_all(driver, route, gear, at, failure)
    and (failure == route.seconds.size or not follows(driver, route, gear, failure))
}

proof fn horizon_is_right(
  sight: Foresight,
  driver: Driver,
  route: Trace,
  gear: Size,
  at: Size,
  until: Size,
  failure: Size,
) {
  require sight.has_shape(driver, route), gear < sight.gear_count, at < until
  require fails_next(driver, route, gear, at, failure)
  require until >= route.seconds.size or sight.knows_second(driver, route, until)

  claim is_right(sight.horizon_holding(gear, until, failure), driver, route, gear, at, until)
}

proof fn filling_in(
  before: Foresight,
  after: Foresight,
  driver: Driver,
  route: Trace,
  at: Size,
  gear: Size,
  horizon: Horizon,
) {
  require before.has_shape(driver, route), after.has_shape(driver, route)
  require at < route.seconds.size,
    gear < before.gear_count,
    at * before.gear_count + gear < before.horizons.size
  require after.horizons == before.horizons.with_item_at(at * before.gear_count + gear, horizon)
  require after.best_shifts
    == before.best_shifts.with_item_at(at, max(before.best_shifts[at], horizon.if_shifted_into))
  require every later in at + 1..route.seconds.size { before.knows_second(driver, route, later) }
  require before.knows_gears(driver, route, at, gear)
  require is_right(horizon.if_held, driver, route, gear, at, at + 1)
  require is_right(
    horizon.if_shifted_into,
    driver,
    route,
    gear,
    at,
    at + max(driver.car.specs.min_shift_seconds, 1),
  )

  claim every later in at + 1..route.seconds.size { after.knows_second(driver, route, later) }
  claim after.knows_gears(driver, route, at, gear + 1)
}

// Holding a gear is one of the choices of a driver who's free to shift.
proof fn holding_finishes(driver: Driver, route: Trace, gear: Size, at: Size, until: Int) {
  require at <= until, finishes_in(driver, route, gear, at, until)
  decreases until - at

  claim can_finish(driver, route, gear, at)

  if at < until and at < route.seconds.size { holding_finishes(driver, route, gear, at + 1, until) }
}

// If the car can finish from here, it still can in any gear that has the furthest horizon.
pub proof fn furthest_finishes(
  sight: Foresight,
  driver: Driver,
  route: Trace,
  at: Size,
  current: Size?,
  gear: Size,
) {
  require sight.knows(driver, route), at < route.seconds.size, gear < sight.gear_count
  require every other in 0..sight.gear_count {
    sight.horizon_of(at, current, gear) >= sight.horizon_of(at, current, other)
  }

  require match current {
    some(held) => held < sight.gear_count and can_finish(driver, route, held, at)
    none => any first in 0..sight.gear_count { finishes_in(driver, route, first, at, at + 1) }
  }

  spec lock_seconds = max(driver.car.specs.min_shift_seconds, 1)
  claim finishes_in(
    driver,
    route,
    gear,
    at,
    at + if current is none or current == gear { 1 } else { lock_seconds },
  )

  prove sight.knows_second(driver, route, at)
  if current is some(held) {
    if finishes_in(driver, route, held, at, at + lock_seconds) {
      holding_finishes(driver, route, held, at + 1, at + lock_seconds)
    }
  }

  prove any other in 0..sight.gear_count {
    sight.horizon_of(at, current, other) == route.seconds.size
  }
}
