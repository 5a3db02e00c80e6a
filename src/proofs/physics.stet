// Why the torque that the model asks for is the right power for the accessories.
part of physics

pub proof fn accessories_are_supplied(
  vehicle: Car,
  duty: Duty,
  gear: Size,
  motion: Motion,
  engine: Reading,
) {
  require gear < vehicle.specs.gear_ratios.size
  require drives(vehicle, duty, gear, motion, engine)

  claim supplies(vehicle.specs, duty, gear, motion, engine)
  claim takes_just_the_load(vehicle.specs, duty, gear, motion, engine)

  specs = vehicle.specs
  force = pull(specs, duty.payload_kg, motion)
  speed = mean_speed(motion)
  arm = lever(specs, gear)
  efficiency = specs.drivetrain_efficiency
  rpm = rpm_at(specs, gear, speed)
  prove force.abs() <= 1e10 and 0.0 <= speed <= 300.0
  prove 1e-9 <= arm <= 1e6
  prove 1.0 <= engine.rpm <= 1e5 and engine.torque.abs() <= 1e6
  if pulls(specs, duty.payload_kg, motion) {
    prove engine.rpm >= rpm
    adding_gives_the_power(duty.accessory_kw, force * arm / efficiency, engine.rpm, engine.torque)
    pulling_leaves_the_load(
      duty.accessory_kw, force, speed, arm, efficiency, engine.rpm, engine.torque,
    )
  } else if speed == 0.0 or rpm < specs.idle_rpm or overrevs(vehicle, gear, motion) {
    prove force * speed * efficiency <= 0.0
    idling_makes_the_load(duty.accessory_kw, engine.rpm, engine.torque, force * speed * efficiency)
  } else {
    slowing_leaves_the_load(
      duty.accessory_kw, force, speed, arm, efficiency, engine.rpm, engine.torque,
    )
  }
}

proof fn pulling_leaves_the_load(
  kw: Kilowatts,
  force: F64,
  speed: F64,
  arm: F64,
  efficiency: F64,
  rpm: F64,
  torque: F64,
) {
  require 0.0 <= force <= 1e10, 0.0 <= speed <= 300.0, 1e-9 <= arm <= 1e6, 0.01 <= efficiency <= 1.0
  require speed / arm * 60.0 / tau <= rpm, 1.0 <= rpm <= 1e5
  require torque == force * arm / efficiency + kw * 30_000.0 / pi / rpm

  claim leaves(kw, torque, rpm, force * speed / efficiency)
}

proof fn adding_gives_the_power(kw: Kilowatts, for_wheels: F64, rpm: F64, torque: F64) {
  require 0.0 <= for_wheels <= 1e19, 1.0 <= rpm <= 1e5
  require torque == for_wheels + kw * 30_000.0 / pi / rpm, torque <= 1e6

  claim is_power(kw, torque - for_wheels, rpm)

  prove for_wheels <= 2e6
}

proof fn slowing_leaves_the_load(
  kw: Kilowatts,
  force: F64,
  speed: F64,
  arm: F64,
  efficiency: F64,
  rpm: F64,
  torque: F64,
) {
  require -1e10 <= force <= 0.0,
    0.0 <= speed <= 300.0,
    1e-9 <= arm <= 1e6,
    0.01 <= efficiency <= 1.0
  require rpm == speed / arm * 60.0 / tau, 1.0 <= rpm <= 1e5
  require force * arm * efficiency + kw * 30_000.0 / pi / rpm <= torque, torque.abs() <= 1e6

  claim leaves(kw, torque, rpm, force * speed * efficiency)
}

proof fn idling_makes_the_load(kw: Kilowatts, rpm: F64, torque: F64, help_watts: F64) {
  require 1.0 <= rpm <= 1e5, torque == kw * 30_000.0 / pi / rpm, -1e13 <= help_watts <= 0.0

  claim leaves(kw, torque, rpm, 0.0) and leaves(kw, torque, rpm, help_watts)
}

pub proof fn accessory_torque_is_in_range(accessory_kw: Kilowatts, rpm: F64) {
  require 1.0 <= rpm <= 1e14

  claim 0.0 <= torque_of(accessory_kw, rpm) <= 1e6
  claim if accessory_kw == 0.0 { torque_of(accessory_kw, rpm) == 0.0 }
}

proof fn adding_never_lowers(torque: F64, extra: F64) {
  require 0.0 <= torque <= 1e19, 0.0 <= extra <= 1e6

  claim torque + extra >= torque
}
