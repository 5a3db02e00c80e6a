import math { tau }
import ./car { Car }
import ./samples { Design, Leg, StartKmh, driver_of, route_of, route_through, sample_car }

type HeavyPayloadKg = Int where 0 <= it <= 3000

// The sample car weighs 1500 kg with this.
const usual_payload_kg = 500.0

fn driven(route: Trace) -> (Totals, List<Step>) {
  vehicle = sample_car()
  loaded = driver_of(vehicle, usual_payload_kg)
  steps = trip.drive(loaded, route, 1000.0).steps
  (add_up(loaded, route, steps), steps)
}

fn is_close(found: F64, expected: F64) -> Bool {
  (found - expected).abs() <= 1e-6 + 1e-9 * expected.abs()
}

test "a level cruise goes to air and tires alone" {
  (found, _) = driven(route_of([(0, 72, 0), (100, 72, 0)]))
  expect found.meters == 2000.0 and found.shifts == 0 and found.idle_grams == 0.0
  expect is_close(found.energy.air, 120.0 * 2000.0)
  expect is_close(found.energy.tires, 147.15 * 2000.0)
  expect is_close(found.energy.engine, 267.15 * 2000.0)
  expect found.energy.climbing == 0.0 and found.energy.brakes == 0.0

  // In fifth it's 1909.86 rpm and 29.683 Nm, which is 92.49% of the way from 0.2483 to 0.8402 g/s.
  expect 79.56 < found.fuel_grams < 79.58
}

test "a climb costs the weight times the height, and a descent gives it to the brakes" {
  lift = 1500.0 * 9.81 * 1000.0 * (0.1).atan().sin()
  up = driven(route_of([(0, 36, 10), (100, 36, 10)])).0.energy
  expect is_close(up.climbing, lift) and up.descents == 0.0 and up.brakes == 0.0

  down = driven(route_of([(0, 36, -10), (100, 36, -10)])).0.energy
  expect is_close(down.descents, lift) and down.climbing == 0.0 and down.engine == 0.0
  expect is_close(down.brakes, lift - down.air - down.tires)
}

test "a stop burns fuel, and moves no energy" {
  (found, _) = driven(route_of([(0, 0, 5), (60, 0, 5)]))
  expect is_close(found.fuel_grams, 12.0) and found.idle_grams == found.fuel_grams
  expect found.energy == Energy {} and found.meters == 0.0
}

test "each change of gear is counted" {
  expect driven(route_of([(0, 0, 0), (30, 90, 0), (40, 90, 0)])).0.shifts == 4
}

test "the energy adds up for any car, payload and route" (
  design: Design,
  payload_kg: HeavyPayloadKg,
  start_kmh: StartKmh,
  legs: List<Leg>,
) {
  expect_energy_adds_up(design.car(), F64(payload_kg), route_through(start_kmh, legs))
}

test "the energy adds up on any route" (start_kmh: StartKmh, legs: List<Leg>) {
  expect_energy_adds_up(sample_car(), usual_payload_kg, route_through(start_kmh, legs))
}

fn expect_energy_adds_up(vehicle: Car, payload_kg: F64, route: Trace) {
  loaded = driver_of(vehicle, payload_kg)
  steps = trip.drive(loaded, route, 1000.0).steps
  energy = add_up(loaded, route, steps).energy
  expect is_close(energy.spent(), energy.engine + energy.descents + energy.momentum)
  expect [energy.air, energy.tires, energy.climbing, energy.brakes].all(part => part >= 0.0)

  specs = vehicle.specs
  mass = specs.mass_kg + payload_kg
  end_speed = steps.last()?.speed else panic("any car drives the first, level second")
  kinetic = mass / 2.0 * (route.start_speed.powi(2) - end_speed.powi(2))
  expect (energy.momentum - kinetic).abs() < 1e-3

  // The road's side is worked out by angles, and the engine's from its torque, through the turns of
  // the clutch's output.
  var up = 0.0, down = 0.0, across = 0.0, cubes = 0.0
  var work = 0.0, crank_work = 0.0, speed = route.start_speed
  for at, step in steps {
    meters = (speed + step.speed) / 2.0
    angle = route.seconds[at].grade.atan()
    up += max(meters * angle.sin(), 0.0)
    down += max(-meters * angle.sin(), 0.0)
    across += meters * angle.cos()
    cubes += meters.powi(3)

    radians = meters / specs.wheel_radius_m * specs.final_drive * specs.gear_ratios[step.gear]
    useful_torque = specs.drivetrain_efficiency * max(step.engine.torque, 0.0)
    work += useful_torque * radians
    crank_work += useful_torque * step.engine.rpm * tau / 60.0
    speed = step.speed
  }

  expect is_close(energy.climbing, mass * 9.81 * up)
  expect is_close(energy.descents, mass * 9.81 * down)
  expect is_close(energy.tires, specs.rolling_resistance * mass * 9.81 * across)
  expect is_close(energy.air, 0.6 * specs.drag_coefficient * specs.frontal_area_m2 * cubes)
  expect is_close(energy.engine, work)
  expect energy.engine <= crank_work + 1e-3
}
