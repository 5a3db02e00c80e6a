import random
import ./fuel_table
import ./samples { driver_of, sample_car }

fn level(speeds: [F64]) -> List<Second> { speeds.map(speed => Second { speed, grade: 0.0 }) }

fn choice(current: Size?, speed: F64, ahead: [Second], accessory_kw: F64 = 0.0) -> Size {
  vehicle = sample_car()
  empty = driver_of(vehicle, payload_kg: 0.0, accessory_kw)
  empty.choose_gear([0, 1, 2, 3, 4], current, speed, ahead)
}

fn speed_reached(gear: Size, speed: F64, second: Second, accessory_kw: F64 = 0.0) -> F64? {
  vehicle = sample_car()
  driver_of(vehicle, payload_kg: 0.0, accessory_kw).follow(gear, speed, second)?.speed
}

test "the driver follows the trace exactly if the engine can" {
  expect speed_reached(3, 20.0, Second { speed: 21.0, grade: 0.0 }) == 21.0
}

test "the driver goes flat out if the engine can't follow the trace" {
  // 200 Nm gives 2400 N in fourth. The tires take 98.1 N, and the air 133.4 N at 21.08 m/s.
  expect speed_reached(3, 20.0, Second { speed: 30.0, grade: 0.0 }) is some(speed)
    and 22.168 < speed < 22.169
}

test "a hill that's too steep stalls a moving car, and holds a standing one" {
  wall = Second { speed: 2.0, grade: 1.0 }
  expect speed_reached(4, 1.0, wall) is none
  expect speed_reached(4, 0.0, wall) == 0.0
}

test "the driver cruises in the highest gear that doesn't lug" {
  (speed, gear) = each((0.0, 0), (3.0, 0), (4.0, 1), (5.0, 2), (7.0, 3), (10.0, 4), (35.0, 4))
  expect choice(each(none, 0, 2, 4), speed, level([speed; 3])) == gear
}

fn steady_choice(speed: F64, grade: F64, accessory_kw: F64 = 0.0) -> Size {
  choice(none, speed, [Second { speed, grade }; 3], accessory_kw)
}

test "a gear that pulls hard lugs just below one and a half times idle" {
  // Fifth turns 1200 rpm at 12.566 m/s, and needs 81 of its 133 Nm here.
  expect steady_choice(12.56, grade: 0.06) == 3 and steady_choice(12.57, grade: 0.06) == 4
}

test "a gear that pulls lightly lugs just below idle" {
  // Fifth turns 800 rpm at 8.378 m/s.
  expect steady_choice(8.37, grade: 0.0) == 3 and steady_choice(8.38, grade: 0.0) == 4
}

test "a gear near idle lugs just above half of full load, accessories included" {
  // At 10 m/s, fifth turns 954.9 rpm, where half load is 56.46 Nm. The level road takes 14.23 Nm,
  // each 1% of grade 10.9 more, and each kW 10.
  expect steady_choice(10.0, grade: 0.038) == 4 and steady_choice(10.0, grade: 0.039) == 3
  expect steady_choice(10.0, 0.0, accessory_kw: 4.22) == 4
  expect steady_choice(10.0, 0.0, accessory_kw: 4.23) == 3
}

test "the driver shifts to save more than 3%, and not for less" {
  (top_ratio, least_saving, gear) = each((0.963, 0.025, 0), (0.956, 0.03, 1))
  vehicle = samples.car_with(car.Specs { ..samples.specs, gear_ratios: [1.0, top_ratio] })
  empty = driver_of(vehicle, payload_kg: 0.0)
  cruise = level([20.0; 3])
  [some(held), some(shifted)] = empty.car.gears()
      .map(each_gear => empty.fuel_if_suited(each_gear, 20.0, cruise))
    else panic("both gears suit")

  expect least_saving < 1.0 - shifted / held < least_saving + 0.005
  expect empty.choose_gear([0, 1], 0, 20.0, cruise) == gear
}

test "a driver who can't keep up doesn't take a gear that would stall" {
  wall = Second { speed: 10.0, grade: 0.45 }
  expect speed_reached(4, 1.0, wall) is none
  expect choice(4, 1.0, [wall; 3]) == 0
}

test "the driver changes down for a hill" {
  expect choice(4, 25.0, [Second { speed: 25.0, grade: 0.19 }; 3]) == 3
}

test "the driver doesn't change up just before the trace speeds away" {
  expect choice(2, 20.0, level([20.0, 20.0, 22.5])) == 2
  expect choice(2, 20.0, level([20.0, 20.0, 20.0, 22.5])) == 4
}

test "the driver stays in gear if a shift would save nothing" {
  current = each(2, 3, 4)
  expect choice(current, 24.0, level([22.0, 20.0, 18.0])) == current
}

test "the driver doesn't drop into first to brake for a stop" {
  expect choice(2, 12.0, level([8.0, 4.0, 0.0])) == 2
}

test "an engine that only turns the accessories doesn't lug" {
  // Third is below 1200 rpm in the second second, and the clutch is open in the third.
  expect choice(2, 12.0, level([8.0, 4.0, 0.0]), accessory_kw: 2.0) == 2

  // Fifth stays closed at 1051 rpm, where the engine makes most of the accessories' torque. That's
  // over half of its 121 Nm.
  expect choice(4, 11.3, level([11.1, 10.9, 10.7]), accessory_kw: 8.0) == 4
  expect choice(4, 11.0, level([11.0; 3]), accessory_kw: 8.0) == 3
}

test "the driver changes down if the accessories leave a gear too weak" {
  hill = [Second { speed: 25.0, grade: 0.14 }; 3]
  expect choice(4, 25.0, hill) == 4
  expect choice(4, 25.0, hill, accessory_kw: 10.0) == 3
}

test "a driver who can't keep up takes the gear that pulls hardest" {
  expect choice(4, 18.0, level([40.0; 3])) == 1
}

test "the driver doesn't brake into a gear that would overrev" {
  expect choice(none, 30.0, level([18.0, 6.0, 0.0])) != 0
}

test "flat out is the fastest that the gear can go, even past a flat spot" {
  vehicle = car.Car(samples.specs, fuel_table.parse(samples.turbo_engine))
  wanted = Second { speed: each(11.5, 12.0, 14.0, 17.0), grade: 0.0 }

  // 300 Nm gives 7200 N in second. The tires take 98.1 N, and the air 17.1 N at 7.54 m/s.
  expect driver_of(vehicle, payload_kg: 0.0).follow(1, 4.0, wanted) is some(step)
    and 11.084 < step.speed < 11.085
}

// At idle, the engine has only 8.38 kW.
test "a car that can't idle with its accessories goes flat out, and doesn't stall" {
  // Revved up to 4000 rpm, 9 kW is 21.49 of its 200 Nm. The rest gives 1606.6 N in fifth, of which
  // the tires take 98.1 N and the air 4.2 N.
  expect speed_reached(4, 3.0, Second { speed: 5.0, grade: 0.0 }, accessory_kw: 9.0) is some(speed)
    and 4.504 < speed < 4.505
}

test "flat out can be a speed that's only in reach since the accessories' torque falls" {
  // In second, the engine and the wheels can only turn 27 kW if the car slows to 2.52 to 4.25 m/s.
  expect speed_reached(1, 6.0, Second { speed: 2.5, grade: 0.0 }, accessory_kw: 27.0) is none
  expect speed_reached(1, 6.0, Second { speed: 9.0, grade: 0.0 }, accessory_kw: 27.0) is some(speed)
    and 4.25 < speed < 4.26
}

test "a car slows harder than the trace, if the wheels have to help turn the accessories" {
  // 60 kW is 228.65 Nm at 2506 rpm. What the engine lacks takes 424.5 N from the wheels, besides
  // the 98.1 N of the tires and the 116.2 N of the air.
  expect speed_reached(3, 20.0, Second { speed: 19.8, grade: 0.0 }, accessory_kw: 60.0)
      is some(speed)
    and 19.361 < speed < 19.362
}

// An engine whose full load goes up and down at random, from one speed to the next.
fn ragged_engine(edit rng: random.Rng) -> fuel_table.FuelTable {
  var text = "rpm,torque_nm,fuel_g_per_s\n", rpm = 800
  for _ in 0..2 + rng.below(12) {
    text.add("{rpm},0,1\n{rpm},{10 + rng.below(400)},2\n")
    rpm += 100 + rng.below(500)
  }

  fuel_table.parse(text)
}

test "no speed that the gear can reach is nearer to the trace, with any engine" (seed: u64) {
  var rng = random.new(seed)
  vehicle = car.Car(samples.specs, ragged_engine(edit rng))
  expect_flat_out(driver_of(vehicle, F64(rng.below(1000))), edit rng)
}

test "no speed that the gear can reach is nearer to the trace, with any accessories" (seed: u64) {
  var rng = random.new(seed)
  vehicle = car.Car(samples.specs, ragged_engine(edit rng))
  accessory_kw = 100.0 * rng.float().powi(2)
  expect_flat_out(driver_of(vehicle, F64(rng.below(1000)), accessory_kw), edit rng)
}

fn expect_flat_out(loaded: Driver, edit rng: random.Rng) {
  for _ in 0..40 {
    (gear, speed) = (rng.below(5), rng.float() * 10.0)
    wanted = Second { speed: speed + rng.float() * 12.0, grade: rng.float() * 0.3 - 0.1 }
    reached = loaded.follow(gear, speed, wanted)?.speed else -1.0
    for part in 0..100 {
      other = Second { ..wanted, speed: wanted.speed * F64(part) / 100.0 }
      if loaded.step_to(gear, speed, other) is not none { expect other.speed <= reached + 1e-6 }
    }
  }
}

// The fuel that the trip would burn each second, in each gear that has an easy time at this speed:
// it's at idle or faster, and at no more than half of full load.
fn easy_rates(loaded: Driver, cruise: Second) -> List<F64> {
  loaded.car.gears().filter_map(gear => {
    rpm = loaded.car.geared_rpm(gear, cruise.speed)
    limits = try loaded.car.table.torque_range(rpm)
    engine = (try loaded.step_to(gear, cruise.speed, cruise)).engine
    if rpm < loaded.car.specs.idle_rpm or engine.torque > limits.most / 2.0 { return none }
    engine.grams_per_second
  })
}

test "a steady speed never burns over 3% more than it would in a gear that pulls easily" (
  design: samples.Design,
  seed: u64,
) {
  var rng = random.new(seed)
  vehicle = design.car()
  for _ in 0..40 {
    loaded = driver_of(vehicle, payload_kg: 0.0, accessory_kw: F64(rng.below(4)))
    cruise = Second { speed: 1.0 + 20.0 * rng.float(), grade: 0.04 * rng.float() }
    least = easy_rates(loaded, cruise).min() else continue
    current = rng.below(vehicle.gear_count())
    gear = loaded.choose_gear(vehicle.gears(), current, cruise.speed, [cruise; 8])
    expect loaded.step_to(gear, cruise.speed, cruise) is some(step)
      and step.engine.grams_per_second * 0.97 <= least + 1e-12
  }
}
