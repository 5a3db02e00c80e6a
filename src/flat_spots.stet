// A gear can make some speeds above others that it can't, where the engine's torque has a flat spot
// or the accessories make one. So halving the way up from 0 could stop short of flat out. This
// lists the speeds to try first, to find the stretch that flat out is in.
import ./accessories
import ./car { Car, Duty, Motion }
import ./linear

// Rounding mustn't put a speed on the wrong side of idle or the redline, so it's moved by this
// share.
const hair = 1e-12

// Speeds at which the second could end, from the slowest up. Each stretch of the speeds that the
// gear can make, up to the motion's own, either starts at 0 or has one of these in it.
pub fn speeds_to_try(vehicle: Car, duty: Duty, gear: Size, motion: Motion) -> List<F64> {
  var speeds = measured_speeds(vehicle, gear, motion.from)
  if duty.accessory_kw > 0.0 {
    speeds.append(balanced_speeds(vehicle, duty, gear, motion.from))
    speeds.extend(clutch_speeds(vehicle, duty, gear, motion))
    speeds.sort_by(speed => speed)
  }

  speeds
}

// The table is straight between its measured speeds, so without accessories they're all that's
// needed. They rise, and stop just short of the redline.
fn measured_speeds(vehicle: Car, gear: Size, from: F64) -> List<F64> {
  speed_per_rpm = vehicle.speed_per_rpm(gear)
  redline = vehicle.table.highest_rpm() * speed_per_rpm * (1.0 - hair)
  vehicle.table.measured_rpms().map(rpm => min(end_speed(from, rpm, speed_per_rpm), redline))
}

// As the revs rise, the accessories' torque falls, and the wheels' grows with the acceleration. So
// between two measured speeds, the most is to spare where those two balance the slope of full load.
// The air changes too little to matter.
fn balanced_speeds(vehicle: Car, duty: Duty, gear: Size, from: F64) -> List<F64> {
  speed_per_rpm = vehicle.speed_per_rpm(gear)
  mass = vehicle.specs.mass_kg + duty.payload_kg
  inertia_per_rpm = 2.0 * mass * speed_per_rpm * vehicle.meters_per_radian(gear)

  // The losses lessen the wheels' torque while the car slows, and add to it while the car pulls.
  efficiency = vehicle.specs.drivetrain_efficiency
  var speeds = List<F64>()
  for losses in [efficiency, 1.0 / efficiency] {
    for slope in vehicle.table.full_load_slopes() {
      nm_per_rpm = inertia_per_rpm * losses - slope
      if nm_per_rpm > 0.0 {
        rpm = accessories.balancing_rpm(duty.accessory_kw, nm_per_rpm)
        speeds.push(end_speed(from, rpm, speed_per_rpm))
      }
    }
  }

  speeds
}

// What the engine can do for the accessories jumps wherever the clutch changes. It closes at idle,
// opens past the redline, and may slip once the car pulls.
fn clutch_speeds(vehicle: Car, duty: Duty, gear: Size, motion: Motion) -> [F64; 3] {
  speed_per_rpm = vehicle.speed_per_rpm(gear)
  past_idle = end_speed(motion.from, vehicle.specs.idle_rpm * (1.0 + hair), speed_per_rpm)
  past_redline = vehicle.table.highest_rpm() * speed_per_rpm * (1.0 + hair)
  pulling =
    linear.find_edge(motion.to, 0.0, to => vehicle.pulls(duty.payload_kg, Motion { ..motion, to }))
  [past_idle, past_redline, pulling]
}

// The speed at which a second ends, if the engine's speed over it is `rpm`. That goes by the mean
// of the speeds at the second's two ends.
fn end_speed(from: F64, rpm: F64, speed_per_rpm: F64) -> F64 { 2.0 * rpm * speed_per_rpm - from }
