// A car's physics: the forces against it, and what its engine has to do to overcome them.
import json { Json }
import math { tau }
import ./accessories { Kilowatts }
import ./bad_input { BadInput }
import ./demand { Demand }
import ./fuel_table { FuelTable, Reading, Rpm }
import ./physics
import ./trace { Grade, Speed }

const gravity = 9.81     // m/s²
const air_density = 1.2  // kg/m³, at sea level and 20 °C

// These ranges are far wider than any road vehicle needs. They keep every result finite.
type Mass = F64 where 1.0 <= it <= 1e6, "must be 1 to 1000000"
type Factor = F64 where 0.0 <= it <= 100.0, "must be 0 to 100"
type Share = F64 where 0.0 <= it <= 1.0, "must be 0 to 1"
type Efficiency = F64 where 0.01 <= it <= 1.0, "must be 0.01 to 1"
type Radius = F64 where 0.01 <= it <= 10.0, "must be 0.01 to 10"
type Ratio = F64 where 0.01 <= it <= 1000.0, "must be 0.01 to 1000"
type ShiftSeconds = Int where 0 <= it <= 60
type Ratios = List<Ratio> where is_gearbox(it), "must list the ratios from the largest down"
pub type Payload = F64 where 0.0 <= it <= 1e6, "must be 0 to 1000000"
pub type Name = Text where not it.is_blank(), "can't be blank"

fn is_gearbox(ratios: [Ratio]) -> Bool {
  ratios.size >= 1 and every i in 1..ratios.size { ratios[i - 1] > ratios[i] }
}

// A car as a study describes it. `fuel` names one of the study's fuels, and `fuel_table` a file.
pub data Specs is Json {
  name: Name,
  mass_kg: Mass,
  drag_coefficient: Factor,
  frontal_area_m2: Factor,
  rolling_resistance: Share,
  wheel_radius_m: Radius,
  gear_ratios: Ratios,
  final_drive: Ratio,
  drivetrain_efficiency: Efficiency,
  min_shift_seconds: ShiftSeconds,
  idle_rpm: Rpm,
  fuel: Text,
  fuel_table: Text,
}

pub type Car { pub readonly specs: Specs, pub readonly table: FuelTable, idle: Reading }
  claim @table.backs(@idle) and @idle.rpm == @specs.idle_rpm and @idle.torque == 0.0
  claim @table.lowest_rpm() <= @idle.rpm <= @table.highest_rpm()

// What a route has a car do, besides follow its trace.
pub data Duty { payload_kg: Payload, accessory_kw: Kilowatts = 0.0 }

// One second of driving, from one speed to another.
pub data Motion { from: Speed, to: Speed, grade: Grade }

// What holds the car back, in newtons. `slope` is negative downhill, and `inertia` while slowing.
pub data Forces { air: F64, tires: F64, slope: F64, inertia: F64 }

// What a motion asks of the engine in some gear, whether or not the engine can do it.
type Effort =
  | idling                                    // The car stands, or slows with its clutch open.
  | slowing(rpm: F64, demand: Demand)         // The wheels turn the engine.
  | pulling(rpm: F64, demand: Demand)         // The engine turns the wheels.
  | slipping(least_rpm: Rpm, demand: Demand)  // It does so through a slipping clutch.
  | overrevving                               // It would have to pull beyond the redline.

// Over one second, this is also the distance in meters.
pub fn Motion.mean_speed(self) -> F64 { (@from + @to) / 2.0 }

pub fn Forces.total(self) -> F64 { @air + @tires + @slope + @inertia }

pub fn Car.new(take specs: Specs, take table: FuelTable) -> Car {
  idle = table.read(specs.idle_rpm, 0.0) else {
    covered = "{table.lowest_rpm()} to {table.highest_rpm()} rpm"
    fail BadInput { message: "it covers {covered}, but {specs.name} idles at {specs.idle_rpm}" }
  }

  Car { specs, table, idle }
}

pub fn Car.gear_count(self) -> Size { @specs.gear_ratios.size }

pub fn Car.gears(self) -> List<Size> { List.filled_by(@gear_count(), gear => Size(gear)) }

pub fn Car.forces(self, payload_kg: Payload, motion: Motion) -> Forces {
  claim identical(result, physics.forces(@specs, payload_kg, motion))

  mass = @specs.mass_kg + payload_kg
  speed = motion.mean_speed()
  weight_on_road = mass * gravity / (1.0 + motion.grade * motion.grade).sqrt()
  Forces {
    air: 0.5 * air_density * @specs.drag_coefficient * @specs.frontal_area_m2 * speed * speed,
    tires: @specs.rolling_resistance * weight_on_road,
    slope: motion.grade * weight_on_road,
    inertia: mass * (motion.to - motion.from),
  }
}

// The engine drives the wheels. With accessories, it can make torque and not do so.
pub fn Car.pulls(self, payload_kg: Payload, motion: Motion) -> Bool {
  motion.mean_speed() > 0.0 and @forces(payload_kg, motion).total() > 0.0
}

// How far the car moves for each radian that the engine turns.
pub fn Car.meters_per_radian(self, gear: Size) -> F64 {
  @specs.wheel_radius_m / (@specs.gear_ratios[gear] * @specs.final_drive)
}

// How fast the car goes for each rpm, with the clutch closed.
pub fn Car.speed_per_rpm(self, gear: Size) -> F64 { @meters_per_radian(gear) * tau / 60.0 }

// The engine's speed with the clutch closed. Gears are counted from 0.
pub fn Car.geared_rpm(self, gear: Size, speed: F64) -> F64 {
  speed / @meters_per_radian(gear) * 60.0 / tau
}

pub fn Car.overrevs(self, gear: Size, speed: F64) -> Bool {
  @geared_rpm(gear, speed) > @table.highest_rpm()
}

// What the engine does to make this motion in this gear and run the accessories, or none if it
// can't do both.
pub fn Car.engine_for(self, duty: Duty, gear: Size, motion: Motion) -> Reading? {
  require gear < @gear_count()

  claim never panics
  claim terminates
  claim if result is some(reading) { physics.drives(self, duty, gear, motion, reading) }

  claim (result is not none) == physics.can_make(self, duty, gear, motion)

  // Without accessories, any car can stand, coast or brake.
  claim if duty.accessory_kw == 0.0 and not physics.pulls(@specs, duty.payload_kg, motion) {
    result is not none
  }

  match @effort_for(duty, gear, motion) {
    :idling => @idling(duty.accessory_kw)
    :slowing(rpm, demand) => demand.read_slowing(@table, rpm)
    :pulling(rpm, demand) => demand.read_at(@table, rpm)
    :slipping(least_rpm, demand) => demand.read_revving_up(@table, least_rpm)
    :overrevving => none
  }
}

// Whether `engine_for` has an answer. This is far quicker for a pull, since it works out neither
// the fuel nor how high a slipping engine revs.
pub fn Car.can_make(self, duty: Duty, gear: Size, motion: Motion) -> Bool {
  require gear < @gear_count()

  claim never panics
  claim terminates
  claim result == physics.can_make(self, duty, gear, motion)

  match @effort_for(duty, gear, motion) {
    :pulling(rpm, demand) => demand.is_met_at(@table, rpm)
    :slipping(least_rpm, demand) => demand.is_met_revving_up(@table, least_rpm)
    :overrevving => false
    :idling | :slowing(_, _) => @engine_for(duty, gear, motion) is not none
  }
}

// This is inline so that its callers' proofs can use its steps.
inline fn Car.effort_for(self, duty: Duty, gear: Size, motion: Motion) -> Effort {
  require gear < @gear_count()

  if motion.mean_speed() == 0.0 { return :idling }

  force = @forces(duty.payload_kg, motion).total()
  lossless_torque = force * @meters_per_radian(gear)
  rpm = @geared_rpm(gear, motion.mean_speed())
  is_too_slow = rpm < @idle.rpm

  // The second test only differs if the mean is rounded up, which the prover can't rule out.
  is_too_fast = @overrevs(gear, max(motion.from, motion.to)) or rpm > @table.highest_rpm()

  // These tie the figures to the model's, which makes the proof much quicker.
  prove identical(force, physics.pull(@specs, duty.payload_kg, motion))
  prove identical(@meters_per_radian(gear), physics.lever(@specs, gear))
  prove identical(rpm, physics.rpm_at(@specs, gear, physics.mean_speed(motion)))
  prove is_too_fast == physics.overrevs(self, gear, motion)

  // The wheels' torque has the force's sign.
  prove 0.0 < @meters_per_radian(gear) <= 1e6 and force.abs() <= 1e10
  prove if force > 0.0 { lossless_torque / @specs.drivetrain_efficiency >= 0.0 }
  prove if force <= 0.0 { lossless_torque * @specs.drivetrain_efficiency <= 0.0 }

  if force <= 0.0 {
    if is_too_slow or is_too_fast { return :idling }
    wheel_torque = lossless_torque * @specs.drivetrain_efficiency
    return :slowing(rpm, Demand { wheel_torque, accessory_kw: duty.accessory_kw })
  }

  if is_too_fast { return :overrevving }
  wheel_torque = lossless_torque / @specs.drivetrain_efficiency
  demand = Demand { wheel_torque, accessory_kw: duty.accessory_kw }
  if gear == 0 or is_too_slow {
    :slipping(max(rpm, @idle.rpm), demand)
  } else {
    :pulling(rpm, demand)
  }
}

// It's none if the accessories take more than the engine has at idle.
pub fn Car.idling(self, accessory_kw: Kilowatts) -> Reading? {
  spec extra = physics.torque_of(accessory_kw, @specs.idle_rpm)
  claim (result is not none) == @table.covers(@specs.idle_rpm, extra)
  claim if result is some(reading) {
    @table.backs(reading) and reading.rpm == @specs.idle_rpm and reading.torque == extra
  }

  if accessory_kw == 0.0 { return @idle }
  @table.read(@idle.rpm, accessories.torque_at(accessory_kw, @idle.rpm))
}
