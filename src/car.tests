import ./samples { sample_car }

const empty = Duty { payload_kg: 0.0 }

fn running(accessory_kw: Kilowatts) -> Duty { Duty { ..empty, accessory_kw } }

fn level(from: F64, to: F64) -> Motion { Motion { from, to, grade: 0.0 } }

fn runs_at(found: Reading?, rpm: F64, torque: F64) -> Bool {
  found is some(reading)
    and (reading.rpm - rpm).abs() < 0.01
    and (reading.torque - torque).abs() < 0.01
}

// A grade of 75% is a 3-4-5 triangle.
test "the forces match a hand calculation" {
  found = sample_car().forces(500.0, Motion { from: 19.0, to: 21.0, grade: 0.75 })
  expect found.air.is_near(120.0, 1e-9)
  expect found.tires.is_near(0.01 * 1500.0 * 9.81 * 0.8, 1e-9)
  expect found.slope.is_near(1500.0 * 9.81 * 0.6, 1e-9)
  expect found.inertia == 3000.0
}

test "cruising takes the road's load through the gears and their losses" {
  // 120 N of air and 98.1 N of tires, on a lever of 0.3 m / 4, at 90%.
  expect runs_at(sample_car().engine_for(empty, 3, level(20.0, 20.0)), 2546.48, 18.175)
}

test "the engine idles at a stop, even on a hill" {
  standing = Motion { from: 0.0, to: 0.0, grade: each(-0.3, 0.0, 0.3) }
  found = sample_car().engine_for(empty, each(0..5), standing) else panic("any car can stand")
  expect found.rpm == 800.0 and found.torque == 0.0
  expect found.grams_per_second.is_near(0.2, 1e-15)  // The lookup rounds in its last bit.
}

test "the clutch slips to pull away, with more revs if idle is too weak" {
  expect runs_at(sample_car().engine_for(empty, 0, level(0.0, 1.0)), 800.0, 30.505)
  expect runs_at(
    sample_car().engine_for(Duty { payload_kg: 4000.0 }, 0, level(0.0, 1.0)),
    1430.19,
    152.516,
  )
  expect sample_car().engine_for(Duty { payload_kg: 7000.0 }, 0, level(0.0, 1.0)) is none
}

test "the wheels turn the engine while slowing, as hard as the table goes" {
  expect runs_at(sample_car().engine_for(empty, 3, level(20.2, 19.8)), 2546.48, -12.278)
  expect sample_car().engine_for(empty, 3, level(22.0, 18.0))?.grams_per_second == 0.0
}

test "the clutch opens while slowing, if the engine would stall or overrev" {
  expect runs_at(sample_car().engine_for(empty, 4, level(4.0, 2.0)), 800.0, 0.0)
  expect runs_at(sample_car().engine_for(empty, 0, level(32.0, 30.0)), 800.0, 0.0)
}

test "the engine doesn't pull beyond its table" {
  expect sample_car().engine_for(empty, 4, level(20.0, 22.0)) is none

  // First gear reaches 6000 rpm at 15.71 m/s.
  expect sample_car().engine_for(empty, 0, level(15.0, 15.7)) is not none
  expect sample_car().engine_for(empty, 0, level(15.0, 15.8)) is none
}

// 2 kW is 7.5 Nm at 2546.48 rpm, and 23.873 Nm at idle.
test "the accessories add their torque to a pull, without the drivetrain's losses" {
  expect runs_at(sample_car().engine_for(running(2.0), 3, level(20.0, 20.0)), 2546.48, 18.175 + 7.5)
  expect runs_at(sample_car().engine_for(running(2.0), 0, level(0.0, 1.0)), 800.0, 30.505 + 23.873)
}

test "the accessories' torque falls when the engine revs up to pull away" {
  // At 1575.64 rpm, full load is 164.637 Nm, and 2 kW is 12.121.
  found =
    sample_car().engine_for(Duty { payload_kg: 4000.0, accessory_kw: 2.0 }, 0, level(0.0, 1.0))
  expect runs_at(found, 1575.64, 152.516 + 12.121)
}

test "the wheels help to turn the accessories while slowing, and firm braking runs them free" {
  expect runs_at(
    sample_car().engine_for(running(2.0), 3, level(20.2, 19.8)),
    2546.48,
    -12.278 + 7.5,
  )
  expect runs_at(
    sample_car().engine_for(running(4.0), 3, level(20.2, 19.8)),
    2546.48,
    -12.278 + 15.0,
  )
  expect sample_car().engine_for(running(2.0), 3, level(22.0, 18.0))?.grams_per_second == 0.0
}

test "an idling engine makes just the accessories' torque, and can't go beyond its table" {
  (gear, motion) = each((0, level(0.0, 0.0)), (4, level(4.0, 2.0)), (0, level(32.0, 30.0)))
  expect runs_at(sample_car().engine_for(running(2.0), gear, motion), 800.0, 23.873)

  // 100 Nm at 800 rpm is 8.378 kW.
  expect sample_car().engine_for(running(8.37), gear, motion) is not none
  expect sample_car().engine_for(running(8.38), gear, motion) is none
}

test "the accessories can put a pull, or a gentle slowing, out of reach" {
  // 200 Nm at 2546.48 rpm is 53.33 kW. The cruise takes 4.85 kW, and the slowing gives 3.27.
  (motion, most_kw) = each((level(20.0, 20.0), 48.48), (level(20.2, 19.8), 56.6))
  expect sample_car().engine_for(running(most_kw), 3, motion) is not none
  expect sample_car().engine_for(running(most_kw + 0.01), 3, motion) is none
}

test "a car whose idle isn't in its table is refused" {
  expect Car(
    Specs { ..samples.specs, idle_rpm: 700.0 },
    fuel_table.parse(samples.engine),
  ) fails BadInput { message: "it covers 800 to 6000 rpm, but Sample idles at 700" }
}
