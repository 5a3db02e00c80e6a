import math { tau }
import random
import ./samples {
  Design, Leg, Pause, StartKmh, car_with, driver_of, route_of, route_through, sample_car,
}
import ./trace { Second }

type SampleGearCount = Int where 1 <= it <= 5
type Gear = Int where 0 <= it <= 4
type Push = Int where -4 <= it <= 8
type Slope = Int where -10 <= it <= 10

// One second of a test driver's run: the gear that they'd like, and the m/s that they try to gain.
data Whim { gear: Gear, push: Push, grade_percent: Slope }

fn sample_trip(payload_kg: F64, route: Trace, tolerance_kmh: F64 = 3.0) -> Trip {
  vehicle = sample_car()
  drive(driver_of(vehicle, payload_kg), route, tolerance_kmh)
}

test "a trip goes up through the gears, and is back in first at the stop" {
  route = route_of([(0, 0, 0), (3, 0, 0), (33, 90, 0), (43, 90, 0), (63, 0, 0), (70, 0, 0)])
  trip = sample_trip(0.0, route)
  expect trip.shortfall is none
  expect trip.steps.map(step => step.speed) == route.seconds.map(second => second.speed)

  var gears = trip.steps[..43].map(step => step.gear)
  gears.dedup()
  expect gears == [0, 1, 2, 3, 4]
  expect trip.steps[69].gear == 0 and trip.steps[69].engine.rpm == 800.0
}

test "a car that's too slow is stopped at the first second beyond the tolerance" {
  trip = sample_trip(0.0, route_of([(100, 72, 0), (105, 72, 0), (106, 108, 0), (120, 108, 0)]))
  expect trip.shortfall is some(:too_slow(106, wanted, reached))
    and wanted == 30.0
    and 23.0 < reached < 25.0
  expect trip.steps.size == 6
}

test "a car that lags within the tolerance catches up" {
  route = route_of([(0, 54, 0), (5, 54, 0), (6, 71, 0), (20, 71, 0)])
  trip = sample_trip(0.0, route)
  expect trip.shortfall is none
  expect trip.steps[5].speed < route.seconds[5].speed
  expect trip.steps[6].speed == route.seconds[6].speed
  expect sample_trip(0.0, route, tolerance_kmh: 0.0).shortfall is some(:too_slow(6, _, _))
}

test "a payload can make a hill too much" {
  hill = route_of([(0, 80, 10), (60, 80, 10)])
  expect sample_trip(0.0, hill).shortfall is none
  expect sample_trip(4000.0, hill).shortfall is some(:too_slow(_, _, _))
}

test "a car that stalls is flagged" {
  expect sample_trip(9000.0, route_of([(0, 2, 50), (9, 2, 50)])).shortfall == :stalled(1)
}

test "a car that never moves isn't let off by a trace that only crawls" {
  crawl = route_of([(0, 0, 50), (1, 2, 50), (60, 2, 50)])
  expect sample_trip(9000.0, crawl, tolerance_kmh: each(3.0, 1000.0)).shortfall
    == :too_slow(1, 2.0 / 3.6, 0.0)
}

test "a car may come to a stop when the trace does" {
  expect sample_trip(0.0, level_route([9, 4, 0, 0, 4]), tolerance_kmh: 0.0).shortfall is none
}

// The tolerance is wide, so that a wild route is driven on, flat out, and not given up.
test "any car keeps the shift rules on any route" (
  legs: List<Leg>,
  pause: Pause,
  gears: SampleGearCount,
) {
  ratios = copy samples.specs.gear_ratios[..gears]
  vehicle = car_with(Specs { ..samples.specs, gear_ratios: ratios, min_shift_seconds: pause })
  route = route_through(0, legs)
  steps = drive(driver_of(vehicle, payload_kg: 300.0), route, 1000.0).steps

  var last_shift = -100
  for at, step in steps {
    expect step.gear < gears and step.speed <= route.seconds[at].speed
    expect 800.0 <= step.engine.rpm <= 6000.0 and -20.0 <= step.engine.torque <= 200.0
    if at > 0 and step.gear != steps[at - 1].gear {
      expect at - last_shift >= pause
      last_shift = at
    }
  }
}

// A false flag would cost a good car its place. This one has over twice the power that's needed.
test "a car with power to spare is never flagged" (legs: List<Leg>) {
  var gentle = List<Leg>(), kmh = 0
  for leg in legs {
    next = min(leg.kmh, min(kmh + 3 * leg.seconds, 110))
    gentle.push(Leg { seconds: leg.seconds, kmh: next, grade: min(leg.grade, 2) })
    kmh = next
  }

  expect sample_trip(0.0, route_through(0, gentle)).shortfall is none
}

// The trace is recorded from the car itself, often flat out, so some legal shifts must follow it.
fn follows_own_trace(whims: [Whim], pause: Pause) -> Bool {
  vehicle = car_with(Specs { ..samples.specs, min_shift_seconds: pause })
  empty = driver_of(vehicle, payload_kg: 0.0)

  var seconds = List<Second>(), speed = 10.0, gear: Size = 1, last_shift = -100
  for at, whim in whims {
    if whim.gear != gear and at - last_shift >= pause { (gear, last_shift) = (whim.gear, at) }
    grade = F64(whim.grade_percent) / 100.0
    wanted = Second { speed: max(speed + F64(whim.push), 0.0), grade }
    speed = empty.follow(gear, speed, wanted)?.speed else break
    seconds.push(Second { speed, grade })
  }

  drive(empty, Trace { times: :counted_from(0), start_speed: 10.0, seconds }, 0.0).shortfall is none
}

test "a car keeps up with any trace that it could have made" (whims: List<Whim>, pause: Pause) {
  expect follows_own_trace(whims, pause)
}

test "a car keeps up with a trace that a driver without foresight fell behind on" {
  gears: [Gear] = [0, 0, 0, 1, 0, 0, 2, 0, 0, 3, 0, 0, 0, 0, 0, 3, 0, 0, 2, 0, 0, 3]
  pushes: [Push] = [3, 0, 0, 4, 1, 4, -2, 1, 3, 2, 2, 0, 0, 0, 0, 1, 2, 2, -3, 3, 0, 1]
  whims = List.filled_by(22, at => Whim { gear: gears[at], push: pushes[at], grade_percent: 0 })
  expect follows_own_trace(whims, 3)
}

// Only first can make the burst, and it overrevs a second later. So the driver has to take it early
// enough to leave it again in time.
test "the driver changes down well before a burst that needs two gears" {
  route = route_of([(0, 30, 0), (10, 30, 0), (11, 52, 0), (12, 62, 0), (20, 62, 0)])
  trip = sample_trip(0.0, route)
  expect trip.shortfall is none
  expect trip.steps[7..11].map(step => step.gear) == [3, 0, 0, 0]
}

// The speeds are in km/h, and a second apart.
fn level_route(speeds: [Int]) -> Trace {
  route_of(List.filled_by(speeds.size, at => (at, speeds[at], 0)))
}

// No gear meets these traces in every second, so it's the tolerance that decides.
test "a car isn't flagged if other shifts would keep it within the tolerance" {
  route = level_route(each([36, 36, 57, 57, 61], [23, 31, 50, 67, 67, 67]))
  expect sample_trip(0.0, route).shortfall is none
}

test "a car isn't flagged if other shifts would cover enough of the distance" {
  expect sample_trip(0.0, level_route([39, 58, 59, 59])).shortfall is none
}

test "a flag doesn't name a second that other shifts would get through" {
  expect sample_trip(500.0, level_route([31, 31, 31, 49, 64, 69])).shortfall
    is some(:too_slow(4, _, _))
}

// How many seconds the best of all legal shifts keep within the tolerance, and one more if they
// also finish with enough of the distance. It tries every series that starts with these steps.
fn furthest(driver: Driver, route: Trace, tolerance_kmh: F64, steps: [Step] = []) -> Int {
  second = route.seconds.get(steps.size) else {
    meters = trace.meters_covered(route.start_speed, steps, step => step.speed)
    return steps.size + if meters >= 0.99 * route.meters() { 1 } else { 0 }
  }

  recent = steps.last_items(max(driver.car.specs.min_shift_seconds, 1))
  may_shift = recent.all(step => step.gear == recent[0].gear)
  var best = steps.size
  for gear in driver.car.gears() {
    if not may_shift and gear != steps[steps.size - 1].gear { continue }
    step = driver.follow(gear, steps.last()?.speed else route.start_speed, second) else continue
    if (second.speed - step.speed) * 3.6 > tolerance_kmh { continue }
    if step.speed == 0.0 and second.speed > 0.0 { continue }
    best = max(best, furthest(driver, route, tolerance_kmh, steps + [step]))
    if best > route.seconds.size { break }
  }

  best
}

// The same count, for a trip as it's reported.
fn Trip.progress(self) -> Int {
  match @shortfall {
    none => @steps.size + 1
    some(:too_slow(_, _, _)) => @steps.size - 1
    some(:stalled(_) | :fell_short(_, _)) => @steps.size
  }
}

// Six seconds that ask for about all that the sample car has.
fn burst(edit rng: random.Rng) -> Trace {
  var kmh = rng.below(50), grade = 0
  var rows: List<(Int, Int, Int)> = [(0, kmh, grade)]
  for time in 1..=6 {
    if rng.below(4) > 0 { kmh = max(kmh + rng.below(26) - 6, 0) }
    if rng.below(10) == 0 { grade = 10 * rng.below(6) }
    rows.push((time, kmh, grade))
  }

  route_of(rows)
}

// These tests draw their numbers from a seed, since generated ones are mostly too small to trouble
// a car.
test "a car gets as far as the best of all legal shifts, and no further" (seed: u64) {
  var rng = random.new(seed)
  expect_best_of_all_shifts(edit rng, accessory_kw: 0.0)
}

test "a car with accessories gets as far as the best legal shifts, even if it can't idle" (
  seed: u64,
) {
  var rng = random.new(seed)
  accessory_kw = 16.0 * rng.float()
  expect_best_of_all_shifts(edit rng, accessory_kw)
}

// Only the lowest gears can move the car here, if any can.
test "a car that crawls up a ramp gets as far as the best legal shifts" (seed: u64) {
  var rng = random.new(seed)
  vehicle = car_with(Specs { ..samples.specs, min_shift_seconds: rng.below(5) })
  for _ in 0..10 {
    loaded = driver_of(vehicle, F64(100 * rng.below(30)))
    route = route_of(List.filled_by(7, time => (time, 2 * rng.below(4), 5 * rng.below(8))))
    tolerance_kmh = F64(rng.below(9))
    expect drive(loaded, route, tolerance_kmh).progress() == furthest(loaded, route, tolerance_kmh)
  }
}

fn expect_best_of_all_shifts(edit rng: random.Rng, accessory_kw: F64) {
  vehicle = car_with(Specs { ..samples.specs, min_shift_seconds: rng.below(5) })
  for _ in 0..10 {
    loaded = driver_of(vehicle, F64(100 * rng.below(6)), accessory_kw)
    route = burst(edit rng)
    tolerance_kmh = F64(rng.below(9))
    expect drive(loaded, route, tolerance_kmh).progress() == furthest(loaded, route, tolerance_kmh)
  }
}

// A test driver makes the trace. It's calm apart from two bursts, in which it asks for up to
// 2.9 km/h more than their gear can do.
test "a car keeps up with any long trace that some driver stayed close to" (seed: u64) {
  var rng = random.new(seed)
  pause = rng.below(9)
  vehicle = car_with(Specs { ..samples.specs, min_shift_seconds: pause })
  loaded = driver_of(vehicle, F64(100 * rng.below(20)))

  var seconds = List<Second>(), steps = List<Step>(), gear: Size = 1, last_shift = -100
  for at in 0..200 {
    if at - last_shift >= pause and rng.below(3) == 0 { (gear, last_shift) = (rng.below(5), at) }
    (push, excess) = if at % 100 < 20 { (rng.below(12) - 5, 0.8) } else { (rng.below(3) - 1, 0.0) }
    speed = steps.last()?.speed else 10.0
    wanted = Second { speed: max(speed + F64(push), 0.0), grade: 0.0 }
    most = loaded.follow(gear, speed, wanted)?.speed else break
    second = Second { ..wanted, speed: min(wanted.speed, most + excess) }
    steps.push(loaded.follow(gear, speed, second) else break)
    seconds.push(second)
  }

  route = Trace { times: :counted_from(0), start_speed: 10.0, seconds }
  is_far_enough = trace.meters_covered(10.0, steps, step => step.speed) >= 0.99 * route.meters()
  shortfall = drive(loaded, route, 3.0).shortfall
  expect shortfall is none or (shortfall is some(:fell_short(_, _)) and not is_far_enough)
}

fn expect_flag_of_whole_search(pause: Pause, payload_kg: F64, route: Trace, tolerance_kmh: F64) {
  vehicle = car_with(Specs { ..samples.specs, min_shift_seconds: pause })
  loaded = driver_of(vehicle, payload_kg)
  sight = Foresight(loaded, route)
  plan = search.best_gears(loaded, route, sight, tolerance_kmh)
  shortfall = drive(loaded, route, tolerance_kmh).shortfall
  if shortfall is not none {
    expect shortfall == drive_with(plan, loaded, route, sight, tolerance_kmh).shortfall
  }
}

// The car is flat out for most of the way, so a shift can matter long after it's made.
test "a flag is the one that a search of the whole trace would give" (seed: u64) {
  set_time_limit(120s)
  var rng = random.new(seed)
  route = route_of([
    (0, 20 + rng.below(60), 0),
    (5 + rng.below(40), 80 + rng.below(80), rng.below(5)),
    (100 + rng.below(50), 130 + rng.below(90), rng.below(5)),
  ])

  payload_kg = F64(500 * rng.below(12))
  expect_flag_of_whole_search(rng.below(5), payload_kg, route, F64(3 + rng.below(40)))
}

test "a flag is the whole search's, even if the shift that matters comes over a minute earlier" {
  route = route_of([(0, 41, 0), (32, 92, 3), (117, 153, 1)])
  expect_flag_of_whole_search(4, 4000.0, route, 15.0)
}

// A car that's a little faster is past first gear's redline, and has to coast.
test "the search keeps a slower attempt that can still pull in first" {
  vehicle = car_with(Specs { ..samples.specs, min_shift_seconds: 1 })
  route = route_of([(0, 59, 0), (1, 59, 19), (2, 59, 19), (3, 55, 19), (5, 55, 19)])
  loaded = driver_of(vehicle, payload_kg: 2700.0)
  expect drive(loaded, route, 3.0).progress() == furthest(loaded, route, 3.0)
}

// Otherwise its fuel couldn't be compared with that of the other cars.
test "a car that needed the search is driven as usual, away from the trouble" {
  before: List<(Int, Int, Int)> = [(0, 0, 0), (30, 90, 0), (60, 36, 0), (80, 36, 0)]
  trouble: List<(Int, Int, Int)> = [(81, 57, 0), (82, 57, 0), (83, 61, 0)]
  after: List<(Int, Int, Int)> = [(110, 100, 0), (130, 0, 0), (135, 0, 0), (160, 60, 0)]
  route = route_of(before + trouble + after)

  searched = sample_trip(0.0, route)
  usual = sample_trip(0.0, route, tolerance_kmh: 1000.0).steps
  expect searched.shortfall is none and searched.steps != usual
  expect searched.steps[..75] == usual[..75] and searched.steps[90..] == usual[90..]
}

test "a car that can't idle with its accessories keeps up until it has to" {
  vehicle = sample_car()
  chilled = driver_of(vehicle, payload_kg: 0.0, accessory_kw: 9.0)
  expect drive(chilled, route_of([(0, 72, 0), (60, 72, 0)]), 3.0).shortfall is none

  // In the last second before the stop, even first gear is below idle.
  stop = route_of([(0, 72, 0), (60, 72, 0), (66, 0, 0), (70, 0, 0)])
  expect drive(chilled, stop, 3.0).shortfall == :stalled(66)
}

test "the search keeps the slowest attempt of a car that can't idle" {
  vehicle = car_with(Specs { ..samples.specs, min_shift_seconds: 1 })
  chilled = driver_of(vehicle, payload_kg: 900.0, accessory_kw: 14.0)
  route = level_route([0, 5, 8, 5, 7, 13, 14])
  expect drive(chilled, route, 7.0).progress() == 6 and furthest(chilled, route, 7.0) == 6
}

type TenthsOfKw = Int where 1 <= it <= 1000

// This is worked out in watts, and from the car's speeds, where the code goes by torque.
test "what the engine makes beyond the wheels' share is the accessories' load, in every second" (
  design: Design,
  tenths: TenthsOfKw,
  start_kmh: StartKmh,
  legs: List<Leg>,
) {
  vehicle = design.car()
  specs = vehicle.specs
  route = route_through(start_kmh, legs)
  loaded = driver_of(vehicle, payload_kg: 300.0, accessory_kw: F64(tenths) / 10.0)
  load_watts = F64(tenths) * 100.0

  var speed = route.start_speed
  for at, step in drive(loaded, route, 1000.0).steps {
    motion = car.Motion { from: speed, to: step.speed, grade: route.seconds[at].grade }
    wheel_watts = vehicle.forces(300.0, motion).total() * motion.mean_speed()
    geared_rpm = vehicle.geared_rpm(step.gear, motion.mean_speed())
    is_closed = step.engine.rpm == geared_rpm
    watts = step.engine.torque * step.engine.rpm * tau / 60.0
    if wheel_watts > 0.0 {
      // A clutch that slips passes on the torque, and wastes the engine's extra speed.
      clutch_watts = wheel_watts / specs.drivetrain_efficiency * step.engine.rpm / geared_rpm
      expect step.engine.rpm >= geared_rpm and (watts - clutch_watts - load_watts).abs() <= 1e-3
    } else if is_closed {
      spare = watts - wheel_watts * specs.drivetrain_efficiency
      drags_fully = step.engine.torque == vehicle.table.torque_range(geared_rpm)?.least
      expect spare >= load_watts - 1e-3 and (spare <= load_watts + 1e-3 or drags_fully)
    } else {
      expect step.engine.rpm == specs.idle_rpm and watts.is_near(load_watts, 1e-3)
    }

    speed = step.speed
  }
}

test "a load that's next to nothing changes no gear" {
  vehicle = sample_car()
  town = route_of([
    (0, 0, 0),
    (20, 50, 0),
    (40, 50, 3),
    (70, 0, -2),
    (80, 0, 0),
    (95, 30, 0),
    (99, 0, 0),
  ])
  faint = drive(driver_of(vehicle, payload_kg: 0.0, accessory_kw: 1e-6), town, 3.0)
  expect faint.steps.map(step => step.gear) == sample_trip(0.0, town).steps.map(step => step.gear)
}
