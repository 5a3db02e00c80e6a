// What a driver does in one second: which gear they'd like, and how fast they get in it.
part proofs/driver

import ./car { Car, Duty, Motion }
import ./flat_spots
import ./fuel_table { Reading }
import ./linear
import ./physics
import ./trace { Grade, Second, Speed }

// Below this multiple of idle, an engine lugs if it pulls with more than this share of full load.
const lugging_factor = 1.5
const lugging_load = 0.5

// The driver leaves a gear that suits only for one that burns less than this share of its fuel.
const shift_threshold = 0.97

pub data Driver { car: read Car, duty: Duty }

// One second as it was driven. `speed` is the one at its end. Gears are counted from 0.
pub data Step { gear: Size, speed: Speed, engine: Reading }

// The engine can take the car from one speed to the other in a second.
pub spec fn Driver.can_make(self, gear: Size, from: Speed, to: Speed, grade: Grade) -> Bool {
  opaque
  physics.can_make(@car, @duty, gear, Motion { from, to, grade })
}

// The step's gear and reading are what take the car from `speed` to the step's own.
pub spec fn Driver.makes(self, step: Step, speed: Speed, grade: Grade) -> Bool {
  opaque
  motion = Motion { from: speed, to: step.speed, grade }
  physics.drives(@car, @duty, step.gear, motion, step.engine)
}

// The step's reading has the power for the accessories, as well as for its motion. While the car
// pulls, it has no more than that.
pub spec fn Driver.supplies(self, step: Step, speed: Speed, grade: Grade) -> Bool {
  motion = Motion { from: speed, to: step.speed, grade }
  physics.supplies(@car.specs, @duty, step.gear, motion, step.engine)
    and physics.takes_just_the_load(@car.specs, @duty, step.gear, motion, step.engine)
}

// The step meets the trace if its gear can. If not, it's slower, and it can't go a hair faster.
pub spec fn Driver.tries_hardest(self, step: Step, speed: Speed, second: Second) -> Bool {
  opaque
  if @can_make(step.gear, speed, second.speed, second.grade) {
    return identical(step.speed, second.speed)
  }

  any faster: Speed {
    step.speed <= faster <= second.speed
      and faster - step.speed <= 1e-6
      and not @can_make(step.gear, speed, faster, second.grade)
  }
}

// The car can neither follow this second nor get through it by slowing to a stop.
pub spec fn Driver.stalls(self, gear: Size, speed: Speed, second: Second) -> Bool {
  not @can_make(gear, speed, second.speed, second.grade)
    and not @can_make(gear, speed, 0.0, second.grade)
}

// Follows the trace for a second, or comes as near as the engine allows. Returns none for a stall:
// the car can't get through the second even by slowing to a stop.
pub fn Driver.follow(self, gear: Size, speed: Speed, second: Second) -> Step? {
  require gear < @car.gear_count()

  claim match result {
    some(step) => step.gear == gear
      and @car.table.backs(step.engine)
      and @makes(step, speed, second.grade)
      and @tries_hardest(step, speed, second)
    none => @stalls(gear, speed, second)
  }

  if @step_to(gear, speed, second) is some(step) { return step }
  start = @past_flat_spots(gear, speed, second)
  wanted = Motion { from: speed, to: second.speed, grade: second.grade }
  flat_out =
    linear.find_edge(start, second.speed, to => @car.can_make(@duty, gear, Motion { ..wanted, to }))

  proof stops_at_flat_out(self, gear, speed, second, start, flat_out)
  @step_to(gear, speed, Second { ..second, speed: flat_out })
}

// A speed that the gear can make, with no flat spot between it and flat out. It's 0 if none is
// found.
fn Driver.past_flat_spots(self, gear: Size, speed: Speed, second: Second) -> Speed {
  require gear < @car.gear_count()

  claim identical(result, 0.0)
    or (result < second.speed and @can_make(gear, speed, result, second.grade))

  motion = Motion { from: speed, to: second.speed, grade: second.grade }
  for end in reverse flat_spots.speeds_to_try(@car, @duty, gear, motion) {
    if not (0.0 < end < second.speed) { continue }
    if @car.can_make(@duty, gear, Motion { ..motion, to: end }) { return end }
  }

  0.0
}

fn Driver.step_to(self, gear: Size, speed: Speed, second: Second) -> Step? {
  require gear < @car.gear_count()

  claim never panics
  claim terminates
  claim (result is not none) == @can_make(gear, speed, second.speed, second.grade)
  claim if result is some(step) {
    step.gear == gear
      and identical(step.speed, second.speed)
      and @car.table.backs(step.engine)
      and @makes(step, speed, second.grade)
  }

  motion = Motion { from: speed, to: second.speed, grade: second.grade }
  engine = try @car.engine_for(@duty, gear, motion)
  Step { gear, speed: second.speed, engine }
}

// Picks one of `gears` for `ahead[0]`. `current` is none at the start of a trip.
pub fn Driver.choose_gear(
  self,
  gears: [Size],
  current: Size?,
  speed: Speed,
  ahead: [Second],
) -> Size {
  require not gears.is_empty(), not ahead.is_empty()

  claim gears.has(result)

  is_standing = speed == 0.0 and ahead[0].speed == 0.0
  if is_standing and gears.has(0) { return 0 }

  // A new gear can't be left until the minimum time is up, so it's judged over all of that time.
  committed = ahead.first_items(max(@car.specs.min_shift_seconds, 1))
  if @thriftiest_gear(gears, current, speed, committed) is some(gear) { return gear }
  if current is some(gear) and gears.has(gear) {
    if @fuel_if_suited(gear, speed, ahead[..1]) is not none { return gear }
  }

  // No gear suits, so keeping up comes first.
  strongest = gears.min_by(gear => {
    (lag, grams) = @lag_and_fuel(gear, speed, committed) else (F64.infinity(), 0.0)
    (lag, @car.overrevs(gear, speed), grams, current != gear)
  })

  strongest else panic("there's a gear")
}

// Of the gears that suit all of these seconds, the one that burns least.
fn Driver.thriftiest_gear(
  self,
  gears: [Size],
  current: Size?,
  speed: Speed,
  seconds: [Second],
) -> Size? {
  claim if result is some(gear) { gears.has(gear) }

  var best: Size? = none, least = F64.infinity()
  for gear in reverse gears {
    grams = @fuel_if_suited(gear, speed, seconds) else continue
    score = if current == gear { grams * shift_threshold } else { grams }
    if score < least or (score == least and current == gear) { (best, least) = (gear, score) }
  }

  best
}

// The grams that a gear burns over these seconds, if it follows them without lugging or
// overrevving.
fn Driver.fuel_if_suited(self, gear: Size, start_speed: Speed, seconds: [Second]) -> F64? {
  var speed = start_speed, grams = 0.0
  for second in seconds {
    engine = (try @step_to(gear, speed, second)).engine
    motion = Motion { from: speed, to: second.speed, grade: second.grade }
    if @lugs(gear, motion, engine) or @car.overrevs(gear, max(speed, second.speed)) { return none }
    grams += engine.grams_per_second
    speed = second.speed
  }

  grams
}

// The gear pulls too slowly for its load, and the driver would rather change down.
fn Driver.lugs(self, gear: Size, motion: Motion, engine: Reading) -> Bool {
  rpm = @car.geared_rpm(gear, motion.mean_speed())
  if gear == 0 or rpm >= lugging_factor * @car.specs.idle_rpm { return false }
  if not @car.pulls(@duty.payload_kg, motion) { return false }
  if rpm < @car.specs.idle_rpm { return true }

  limits = @car.table.torque_range(rpm) else panic("the engine runs at this speed")
  engine.torque > lugging_load * limits.most
}

// The worst shortfall in speed and the grams burned, if this gear is held. It's none for a stall.
fn Driver.lag_and_fuel(self, gear: Size, start_speed: Speed, seconds: [Second]) -> (F64, F64)? {
  var speed = start_speed, lag = 0.0, grams = 0.0
  for second in seconds {
    step = try @follow(gear, speed, second)
    lag = max(lag, second.speed - step.speed)
    grams += step.engine.grams_per_second
    speed = step.speed
  }

  (lag, grams)
}
