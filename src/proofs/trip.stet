// Why a car that some plan would keep on the trace is kept on it.
part of trip

// The car is on the trace, and can finish it with no shift before `next_shift`.
spec fn is_on_course(steps: [Step], driver: Driver, route: Trace, next_shift: Int) -> Bool {
  last = steps.last() else return next_shift == 0
  is_on_the_trace(steps, route)
    and finishes_in(driver, route, last.gear, steps.size, max(steps.size, next_shift))
}

proof fn a_plan_has_a_start(driver: Driver, route: Trace) {
  claim if has_exact_plan(driver, route) and route.seconds.size > 0 {
    any first in 0..driver.car.gear_count() { finishes_in(driver, route, first, 0, 1) }
  }

  prove every gears: List<Size> {
    if is_exact_plan(gears, driver, route) and route.seconds.size > 0 {
      gears[0] < driver.car.gear_count() and finishes_in(driver, route, gears[0], 0, 1)
    }
  } by {
    a_plan_finishes(gears, driver, route, 1)
  }
}

proof fn a_plan_finishes(gears: [Size], driver: Driver, route: Trace, at: Size) {
  require is_exact_plan(gears, driver, route), 0 < at <= gears.size
  decreases gears.size - at

  claim can_finish(driver, route, gears[at - 1], at)

  if at == gears.size { return }
  if gears[at] == gears[at - 1] {
    a_plan_finishes(gears, driver, route, at + 1)
  } else {
    until = at + max(driver.car.specs.min_shift_seconds, 1)
    end = min(until, gears.size)
    a_new_gear_is_held(gears, driver, route, at, end)
    a_plan_finishes(gears, driver, route, end)
  }
}

proof fn a_new_gear_is_held(gears: [Size], driver: Driver, route: Trace, at: Size, end: Size) {
  require is_exact_plan(gears, driver, route), 0 < at < end <= gears.size
  require gears[at] != gears[at - 1], end <= at + max(driver.car.specs.min_shift_seconds, 1)

  claim every later in at..end { gears[later] == gears[at] }

  if end > at + 1 { a_new_gear_is_held(gears, driver, route, at, end - 1) }
}

proof fn covers_the_distance(steps: [Step], route: Trace) {
  require steps.size == route.seconds.size, is_on_the_trace(steps, route)

  claim meters_driven(steps, route) >= 0.99 * meters_wanted(route)

  prove identical(meters_driven(steps, route), meters_wanted(route))

  distance_is_in_range(route.start_speed, steps.map(step => step.speed))
}

proof fn distance_is_in_range(start: Speed, speeds: [F64]) {
  require speeds.size <= 40_000_000, every speed in speeds { 0.0 <= speed <= 280.0 }

  claim 0.0 <= trace.distance(start, speeds) <= 300.0 * F64(speeds.size)

  if speeds.size > 0 { distance_is_in_range(start, speeds[..speeds.size - 1]) }
}

pub proof fn goes_no_further(steps: [Step], driver: Driver, route: Trace) {
  require steps.size == route.seconds.size, is_driven(steps, driver, route)

  claim meters_driven(steps, route) <= meters_wanted(route) <= 1e11

  wanted = route.seconds.map(second => second.speed)
  slower_is_shorter(route.start_speed, steps.map(step => step.speed), wanted)
  distance_is_in_range(route.start_speed, wanted)
}

proof fn slower_is_shorter(start: Speed, slow: [F64], fast: [F64]) {
  require slow.size == fast.size <= 40_000_000
  require every at in 0..slow.size { 0.0 <= slow[at] <= fast[at] <= 280.0 }

  claim trace.distance(start, slow) <= trace.distance(start, fast)

  if slow.size > 0 {
    slower_is_shorter(start, slow[..slow.size - 1], fast[..fast.size - 1])
    distance_is_in_range(start, slow[..slow.size - 1])
    distance_is_in_range(start, fast[..fast.size - 1])
  }
}

pub proof fn every_second_is_supplied(steps: [Step], driver: Driver, route: Trace) {
  require is_driven(steps, driver, route), keeps_shift_rules(steps, driver.car.specs)

  claim supplies_accessories(steps, driver, route)

  prove every at in 0..steps.size {
    driver.supplies(steps[at], speed_before(steps, route, at), route.seconds[at].grade)
  } by {
    physics.accessories_are_supplied(
      driver.car,
      driver.duty,
      steps[at].gear,
      Motion {
        from: speed_before(steps, route, at),
        to: steps[at].speed,
        grade: route.seconds[at].grade,
      },
      steps[at].engine,
    )
  }
}
