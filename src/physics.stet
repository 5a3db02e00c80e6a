// The model that the claims hold a car to. It's never built, and it has its own copy of each
// formula and constant, so keep it apart from the code that it checks. All that it takes from that
// code is a fuel table's edges and readings, which have their own claims in fuel_table.stet.
part proofs/physics

import math { pi, tau }
import ./accessories { Kilowatts }
import ./car { Car, Duty, Forces, Motion, Payload, Specs }
import ./fuel_table { FuelTable, Reading, Sweep }
import ./linear

pub spec fn mean_speed(motion: Motion) -> F64 { (motion.from + motion.to) / 2.0 }

pub spec fn forces(specs: Specs, payload_kg: Payload, motion: Motion) -> Forces {
  mass = specs.mass_kg + payload_kg
  speed = mean_speed(motion)
  normal = mass * 9.81 / (1.0 + motion.grade * motion.grade).sqrt()
  Forces {
    air: 0.5 * 1.2 * specs.drag_coefficient * specs.frontal_area_m2 * speed * speed,
    tires: specs.rolling_resistance * normal,
    slope: motion.grade * normal,
    inertia: mass * (motion.to - motion.from),
  }
}

// The force that the wheels have to put on the road. It's negative if the car has to brake.
pub spec fn pull(specs: Specs, payload_kg: Payload, motion: Motion) -> F64 {
  Forces { air, tires, slope, inertia } = forces(specs, payload_kg, motion)
  air + tires + slope + inertia
}

pub spec fn pulls(specs: Specs, payload_kg: Payload, motion: Motion) -> Bool {
  mean_speed(motion) > 0.0 and pull(specs, payload_kg, motion) > 0.0
}

// The wheel's radius as the engine feels it through this gear.
pub spec fn lever(specs: Specs, gear: Size) -> F64 {
  specs.wheel_radius_m / ((specs.gear_ratios.get(gear) else 0.0) * specs.final_drive)
}

pub spec fn rpm_at(specs: Specs, gear: Size, speed: F64) -> F64 {
  speed / lever(specs, gear) * 60.0 / tau
}

pub spec fn overrevs(vehicle: Car, gear: Size, motion: Motion) -> Bool {
  top = vehicle.table.highest_rpm()
  rpm_at(vehicle.specs, gear, max(motion.from, motion.to)) > top
    or rpm_at(vehicle.specs, gear, mean_speed(motion)) > top
}

// The torque that the accessories take from an engine that turns at this speed.
pub spec fn torque_of(accessory_kw: Kilowatts, rpm: F64) -> F64 {
  accessory_kw * 30_000.0 / pi / rpm
}

// At this speed, the engine can make this torque for the wheels, and run the accessories too.
pub spec fn suffices(table: FuelTable, rpm: F64, torque: F64, kw: Kilowatts) -> Bool {
  table.covers(rpm, torque + torque_of(kw, rpm))
}

// The engine stays at `rpm` if that suffices, and otherwise goes only just fast enough.
pub spec fn revs_up_to(
  table: FuelTable,
  rpm: F64,
  torque: F64,
  kw: Kilowatts,
  raised: F64,
) -> Bool {
  if suffices(table, rpm, torque, kw) { return raised == rpm }
  any slower: linear.Value {
    rpm <= slower <= raised and raised - slower <= 0.001 and not suffices(table, slower, torque, kw)
  }
}

// A faster sweep suffices, or else a peak between two sweeps does.
pub spec fn suffices_above(table: FuelTable, rpm: F64, torque: F64, kw: Kilowatts) -> Bool {
  opaque
  any band in 0..table.sweeps.size - 1 { suffices_in(table, band, rpm, torque, kw) }
}

pub spec fn suffices_in(table: FuelTable, band: Int, rpm: F64, torque: F64, kw: Kilowatts) -> Bool {
  slow = table.sweeps.get(band) else return false
  fast = table.sweeps.get(band + 1) else return false
  (fast.rpm > rpm and fast.top().torque_nm >= torque + torque_of(kw, fast.rpm))
    or (peak_of(slow, fast, kw) is some(peak) and peak > rpm and suffices(table, peak, torque, kw))
}

// The speed between two sweeps at which full load and the accessories' torque fall equally fast.
pub spec fn peak_of(slow: Sweep, fast: Sweep, kw: Kilowatts) -> F64? {
  if kw == 0.0 or fast.top().torque_nm >= slow.top().torque_nm { return none }
  slope = (fast.top().torque_nm - slow.top().torque_nm) / (fast.rpm - slow.rpm)
  rpm = (kw * 30_000.0 / pi / -slope).sqrt()
  if slow.rpm < rpm < fast.rpm { rpm } else { none }
}

// This reading is from the car's table, and it's what the engine does in this gear and motion.
pub spec fn drives(vehicle: Car, duty: Duty, gear: Size, motion: Motion, engine: Reading) -> Bool {
  specs = vehicle.specs
  if not vehicle.table.backs(engine) { return false }

  idles =
    engine.rpm == specs.idle_rpm and engine.torque == torque_of(duty.accessory_kw, specs.idle_rpm)
  if mean_speed(motion) == 0.0 { return idles }

  force = pull(specs, duty.payload_kg, motion)
  rpm = rpm_at(specs, gear, mean_speed(motion))
  if force <= 0.0 {
    if rpm < specs.idle_rpm or overrevs(vehicle, gear, motion) { return idles }
    limits = vehicle.table.torque_range(rpm) else return false
    drag = force * lever(specs, gear) * specs.drivetrain_efficiency
    extra = torque_of(duty.accessory_kw, rpm)
    return engine.rpm == rpm and engine.torque == max(drag + extra, limits.least)
  }

  torque = force * lever(specs, gear) / specs.drivetrain_efficiency
  if engine.torque != torque + torque_of(duty.accessory_kw, engine.rpm) { return false }
  if overrevs(vehicle, gear, motion) { return false }
  if gear > 0 and not (rpm < specs.idle_rpm) { return engine.rpm == rpm }
  revs_up_to(vehicle.table, max(rpm, specs.idle_rpm), torque, duty.accessory_kw, engine.rpm)
}

// The engine can make this motion in this gear, and run the accessories too.
pub spec fn can_make(vehicle: Car, duty: Duty, gear: Size, motion: Motion) -> Bool {
  specs = vehicle.specs
  can_idle = vehicle.table.covers(specs.idle_rpm, torque_of(duty.accessory_kw, specs.idle_rpm))
  if mean_speed(motion) == 0.0 { return can_idle }

  force = pull(specs, duty.payload_kg, motion)
  rpm = rpm_at(specs, gear, mean_speed(motion))
  if force <= 0.0 {
    if rpm < specs.idle_rpm or overrevs(vehicle, gear, motion) { return can_idle }
    limits = vehicle.table.torque_range(rpm) else return false
    extra = torque_of(duty.accessory_kw, rpm)
    return force * lever(specs, gear) * specs.drivetrain_efficiency + extra <= limits.most
  }

  if overrevs(vehicle, gear, motion) { return false }
  torque = force * lever(specs, gear) / specs.drivetrain_efficiency
  if gear > 0 and not (rpm < specs.idle_rpm) {
    return suffices(vehicle.table, rpm, torque, duty.accessory_kw)
  }

  slipping = max(rpm, specs.idle_rpm)
  suffices(vehicle.table, slipping, torque, duty.accessory_kw)
    or suffices_above(vehicle.table, slipping, torque, duty.accessory_kw)
}

// The accessories get their whole load. It's what the engine makes beyond the wheels' share, and
// the wheels only help while they turn the engine. The milliwatt and the billionth are for
// rounding.
pub spec fn supplies(
  specs: Specs,
  duty: Duty,
  gear: Size,
  motion: Motion,
  engine: Reading,
) -> Bool {
  opaque
  wheel_watts = pull(specs, duty.payload_kg, motion) * mean_speed(motion)
  share = if pulls(specs, duty.payload_kg, motion) {
    wheel_watts / specs.drivetrain_efficiency
  } else if engine.rpm == rpm_at(specs, gear, mean_speed(motion)) {
    wheel_watts * specs.drivetrain_efficiency
  } else {
    0.0
  }

  leaves(duty.accessory_kw, engine.torque, engine.rpm, share)
}

// While the car pulls, what the engine makes beyond the wheels' torque is the load and no more, at
// the speed that it really turns. The milliwatt is for rounding.
pub spec fn takes_just_the_load(
  specs: Specs,
  duty: Duty,
  gear: Size,
  motion: Motion,
  engine: Reading,
) -> Bool {
  opaque
  for_wheels =
    pull(specs, duty.payload_kg, motion) * lever(specs, gear) / specs.drivetrain_efficiency
  if pulls(specs, duty.payload_kg, motion) {
    is_power(duty.accessory_kw, engine.torque - for_wheels, engine.rpm)
  }
}

spec fn is_power(kw: F64, torque: F64, rpm: F64) -> Bool {
  (torque * rpm * tau / 60.0 - kw * 1000.0).abs() <= 1e-3
}

spec fn leaves(kw: F64, torque: F64, rpm: F64, share_watts: F64) -> Bool {
  torque * rpm * tau / 60.0 - share_watts >= kw * 1000.0 - 1e-3 - 1e-9 * share_watts.abs()
}

// No car gets a free ride: its engine's power, less the drivetrain's losses, is never below the
// power that its motion takes. The milliwatt and the billionth are for rounding.
pub proof fn engine_pays_for_motion(
  vehicle: Car,
  duty: Duty,
  gear: Size,
  motion: Motion,
  engine: Reading,
) {
  require gear < vehicle.specs.gear_ratios.size
  require drives(vehicle, duty, gear, motion, engine)
  require pull(vehicle.specs, duty.payload_kg, motion) > 0.0, mean_speed(motion) > 0.0

  claim engine.torque * engine.rpm * tau / 60.0 * vehicle.specs.drivetrain_efficiency
    >= pull(vehicle.specs, duty.payload_kg, motion) * mean_speed(motion) * (1.0 - 1e-9) - 1e-3

  specs = vehicle.specs
  force = pull(specs, duty.payload_kg, motion)
  prove force <= 1e10
  prove 1e-9 <= lever(specs, gear) <= 1e6
  prove 1.0 <= engine.rpm <= 1e5
  prove engine.rpm >= rpm_at(specs, gear, mean_speed(motion))
  extra = torque_of(duty.accessory_kw, engine.rpm)
  accessory_torque_is_in_range(duty.accessory_kw, engine.rpm)
  adding_never_lowers(force * lever(specs, gear) / specs.drivetrain_efficiency, extra)
  prove engine.torque >= force * lever(specs, gear) / specs.drivetrain_efficiency
  prove engine.torque <= 1e6
  gears_keep_power(
    force,
    mean_speed(motion),
    lever(specs, gear),
    specs.drivetrain_efficiency,
    engine.rpm,
    engine.torque,
  )
}

proof fn gears_keep_power(
  force: F64,
  speed: F64,
  arm: F64,
  efficiency: F64,
  rpm: F64,
  torque: F64,
) {
  require 0.0 <= force <= 1e10, 0.0 <= speed <= 300.0, 1e-9 <= arm <= 1e6
  require 0.01 <= efficiency <= 1.0
  require speed / arm * 60.0 / tau <= rpm <= 1e5, force * arm / efficiency <= torque <= 1e6

  claim torque * rpm * tau / 60.0 * efficiency >= force * speed * (1.0 - 1e-9) - 1e-3
}
