// What a driver who knows the route can tell about each gear. A shift that looks fine now can leave
// the car unable to make the next one in time, and the car shouldn't be flagged for that.
import ./car { Car, Motion, Payload }
import ./trace { Trace }

// The index of the first second that can't be followed exactly, after the best of later shifts.
// It's kept small, since there's one for each gear in each second.
data Reach { if_held: u32, if_shifted_into: u32 }

pub type Foresight {
  pub readonly gear_count: Size,
  reaches: List<Reach>,    // A row of gears for each second.
  best_shifts: List<u32>,  // The furthest `if_shifted_into` of each row.
}

// Works back from the end of the trace, since each second's reach depends on later ones.
pub fn Foresight.new(vehicle: Car, payload_kg: Payload, route: Trace) -> Foresight {
  claim result.gear_count == vehicle.gear_count()

  end = route.seconds.size
  gear_count = vehicle.gear_count()
  lock_seconds = max(vehicle.specs.min_shift_seconds, 1)
  var sight = Foresight {
    gear_count,
    reaches: List.filled(end * gear_count, Reach { if_held: 0, if_shifted_into: 0 }),
    best_shifts: List.filled(end, u32(0)),
  }

  var next_failures = List.filled(gear_count, end)
  for at in reverse 0..end {
    second = route.seconds[at]
    motion = Motion { from: route.speed_before(at), to: second.speed, grade: second.grade }
    for gear in 0..gear_count {
      if vehicle.engine_for(payload_kg, gear, motion) is none { next_failures[gear] = at }
      reach = Reach {
        if_held: sight.reach_holding(gear, until: at + 1, failure: next_failures[gear]),
        if_shifted_into: sight.reach_holding(gear, at + lock_seconds, next_failures[gear]),
      }

      sight.reaches[at * gear_count + gear] = reach
      sight.best_shifts[at] = max(sight.best_shifts[at], reach.if_shifted_into)
    }
  }

  sight
}

// The reach of a gear that has to be held up to `until`, and that next fails at `failure`.
fn Foresight.reach_holding(self, gear: Size, until: Size, failure: Size) -> u32 {
  if failure < until or until == @best_shifts.size { return u32(failure) }
  max(@reaches[until * @gear_count + gear].if_held, @best_shifts[until])
}

// The gears for this second that let a car which is on the trace stay on it for longest. There's
// always at least one. `current` is none at the start, where taking a gear isn't a shift.
pub fn Foresight.safe_gears(self, at: Size, current: Size?) -> List<Size> {
  claim every gear in result { gear < @gear_count }

  var gears = List<Size>(), furthest: u32 = 0
  for gear, both in @reaches[at * @gear_count..(at + 1) * @gear_count] {
    reach = if current is none or current == gear { both.if_held } else { both.if_shifted_into }
    if reach > furthest {
      gears.clear()
      furthest = reach
    }

    if reach == furthest { gears.push(gear) }
  }

  gears
}
