// A fridge or air conditioning, which takes the same power from the engine at any speed.
import math { pi }

pub type Kilowatts = F64 where 0.0 <= it <= 100.0, "must be 0 to 100"

// The torque that they take from an engine that turns at this speed.
pub fn torque_at(accessory_kw: Kilowatts, rpm: F64) -> F64 { torque_times_rpm(accessory_kw) / rpm }

// Their torque falls as the revs rise, and ever more slowly. This is the speed at which it falls by
// `nm_per_rpm`. If the rest of the engine's margin shrinks at that rate, the most is to spare
// there.
pub fn balancing_rpm(accessory_kw: Kilowatts, nm_per_rpm: F64) -> F64 {
  // A torque of k / rpm falls by k / rpm² for each rpm.
  (torque_times_rpm(accessory_kw) / nm_per_rpm).sqrt()
}

fn torque_times_rpm(accessory_kw: Kilowatts) -> F64 { accessory_kw * 30_000.0 / pi }

expect torque_at(2.0, 800.0).is_near(23.873, 1e-3)

test "at the balancing speed, the torque falls by the given rate" {
  rpm = balancing_rpm(30.0, 0.05)
  expect (torque_at(30.0, rpm - 0.5) - torque_at(30.0, rpm + 0.5)).is_near(0.05, 1e-6)
}
