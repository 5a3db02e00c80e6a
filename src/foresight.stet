// What a driver who knows the route can tell about each gear. A shift that looks fine now can leave
// the car unable to make the next one in time, and the car shouldn't be flagged for that.
part proofs/foresight

import ./car { Motion }
import ./driver { Driver }
import ./physics
import ./trace { Speed, Trace }

// A gear's horizon is the index of the first second that can't be followed exactly, after the best
// of later shifts. It's kept small, since there's one for each gear in each second.
data Horizon { if_held: u32, if_shifted_into: u32 }

pub type Foresight {
  pub readonly gear_count: Size,
  horizons: List<Horizon>,  // A row of gears for each second.
  best_shifts: List<u32>,   // The furthest `if_shifted_into` of each row.
}

// In this gear, the car can follow this second of the trace exactly.
pub spec fn follows(driver: Driver, route: Trace, gear: Size, at: Int) -> Bool {
  opaque
  second = route.seconds.get(at) else return false
  from = route.seconds.get(at - 1)?.speed else route.start_speed
  driver.can_make(gear, from, second.speed, second.grade)
}

pub spec fn follows_all(driver: Driver, route: Trace, gear: Size, from: Int, until: Int) -> Bool {
  every at in from..min(until, route.seconds.size) { follows(driver, route, gear, at) }
}

// A car that's on the trace in this gear, and is free to shift, can follow the rest of it exactly.
pub spec fn can_finish(driver: Driver, route: Trace, gear: Size, at: Int) -> Bool {
  decreases route.seconds.size - at

  if at >= route.seconds.size { return true }
  until = at + max(driver.car.specs.min_shift_seconds, 1)
  (follows(driver, route, gear, at) and can_finish(driver, route, gear, at + 1))
    or any next in 0..driver.car.gear_count() {
      follows_all(driver, route, next, at, until) and can_finish(driver, route, next, until)
    }
}

// It can do so if it holds this gear from one second until another.
pub spec fn finishes_in(driver: Driver, route: Trace, gear: Size, from: Int, until: Int) -> Bool {
  follows_all(driver, route, gear, from, until) and can_finish(driver, route, gear, until)
}

// In every second, a gear's horizon is the trace's end just when that gear can finish.
pub spec fn Foresight.knows(self, driver: Driver, route: Trace) -> Bool {
  @has_shape(driver, route)
    and every at in 0..route.seconds.size { @knows_second(driver, route, at) }
}

// Works back from the end of the trace, since each second's horizon depends on later ones.
pub fn Foresight.new(driver: Driver, route: Trace) -> Foresight {
  claim result.gear_count == driver.car.gear_count()
  claim result.knows(driver, route)

  end = route.seconds.size
  gear_count = driver.car.gear_count()
  lock_seconds = max(driver.car.specs.min_shift_seconds, 1)
  var sight = Foresight {
    gear_count,
    horizons: List.filled(end * gear_count, Horizon { if_held: 0, if_shifted_into: 0 }),
    best_shifts: List.filled(end, u32(0)),
  }

  var next_failures = List.filled(gear_count, end)
  for at in reverse 0..end {
    invariant every later in at..end { sight.knows_second(driver, route, later) }

    second = route.seconds[at]
    motion = Motion { from: route.speed_before(at), to: second.speed, grade: second.grade }
    for gear in 0..gear_count {
      invariant every done in 0..gear { fails_next(driver, route, done, at, next_failures[done]) }
      invariant every left in gear..gear_count {
        fails_next(driver, route, left, at + 1, next_failures[left])
      }

      prove follows(driver, route, gear, at)
        == physics.can_make(driver.car, driver.duty, gear, motion)
      if driver.car.engine_for(driver.duty, gear, motion) is none { next_failures[gear] = at }

      horizon = Horizon {
        if_held: sight.horizon_holding(gear, until: at + 1, failure: next_failures[gear]),
        if_shifted_into: sight.horizon_holding(gear, at + lock_seconds, next_failures[gear]),
      }

      // A gear that the car is already in can be left after a second.
      proof horizon_is_right(sight, driver, route, gear, at, at + 1, next_failures[gear])

      // One that it shifts into has to be held for the minimum time.
      proof horizon_is_right(sight, driver, route, gear, at, at + lock_seconds, next_failures[gear])
      spec before = sight
      sight.horizons[at * gear_count + gear] = horizon
      sight.best_shifts[at] = max(sight.best_shifts[at], horizon.if_shifted_into)
      proof filling_in(before, sight, driver, route, at, gear, horizon)
    }
  }

  sight
}

// The horizon of a gear that has to be held up to `until`, and that next fails at `failure`.
fn Foresight.horizon_holding(self, gear: Size, until: Size, failure: Size) -> u32 {
  if failure < until or until == @best_shifts.size { return u32(failure) }
  max(@horizons[until * @gear_count + gear].if_held, @best_shifts[until])
}

pub spec fn Foresight.horizon_of(self, at: Int, current: Size?, gear: Int) -> Int {
  both = @cell(at, gear)
  if current is none or current == gear { both.if_held } else { both.if_shifted_into }
}

// The gears for this second that let a car which is on the trace stay on it for longest. There's
// always at least one. `current` is none at the start, where taking a gear isn't a shift.
pub fn Foresight.safe_gears(self, at: Size, current: Size?) -> List<Size> {
  claim @gear_count == 0 or not result.is_empty()
  claim every gear in result { gear < @gear_count }
  claim every gear in result {
    every other in 0..@gear_count {
      @horizon_of(at, current, gear) >= @horizon_of(at, current, other)
    }
  }

  var gears = List<Size>(), furthest: u32 = 0
  for gear, both in @horizons[at * @gear_count..(at + 1) * @gear_count] {
    invariant every kept in gears { kept < gear and @horizon_of(at, current, kept) == furthest }

    horizon = if current is none or current == gear { both.if_held } else { both.if_shifted_into }
    if horizon > furthest {
      gears.clear()
      furthest = horizon
    }

    if horizon == furthest { gears.push(gear) }
  }

  gears
}

// A car that's on the trace at this second, and is free to shift, can stay on it at least until
// then.
pub fn Foresight.horizon_from(self, at: Size) -> Size { @best_shifts[at] }

// The gear that a driver who's free to shift takes for this second.
pub fn Foresight.choose_gear(
  self,
  driver: Driver,
  route: Trace,
  at: Size,
  current: Size?,
  speed: Speed,
) -> Size {
  // The foresight is about the trace's speeds, so it's no guide to a car that's behind.
  is_on_trace = speed == route.speed_before(at)
  gears = if is_on_trace { @safe_gears(at, current) } else { driver.car.gears() }
  driver.choose_gear(gears, current, speed, route.seconds[at..])
}
