// An engine has to drive the wheels and run the accessories at once. This finds where in its fuel
// table it does both.
part proofs/demand

import ./accessories { Kilowatts }
import ./fuel_table { FuelTable, Reading, Rpm, Sweep }
import ./linear
import ./physics

// `wheel_torque` is as the engine feels it, after the gears and their losses.
pub data Demand { wheel_torque: F64, accessory_kw: Kilowatts }

pub fn Demand.torque_at(self, rpm: F64) -> F64 {
  @wheel_torque + accessories.torque_at(@accessory_kw, rpm)
}

// Returns none if the engine can't meet the demand at this speed.
pub fn Demand.read_at(self, table: FuelTable, rpm: F64) -> Reading? {
  claim if result is some(reading) {
    identical(reading.rpm, rpm)
      and reading.torque == @wheel_torque + physics.torque_of(@accessory_kw, rpm)
      and table.backs(reading)
  }

  claim (result is not none) == physics.suffices(table, rpm, @wheel_torque, @accessory_kw)

  table.read(rpm, @torque_at(rpm))
}

// Like `read_at`, for wheels that turn the engine. It drags no harder than its table goes, and the
// brakes do the rest.
pub fn Demand.read_slowing(self, table: FuelTable, rpm: F64) -> Reading? {
  proved require table.lowest_rpm() <= rpm <= table.highest_rpm()

  claim never panics
  claim if result is some(reading) {
    identical(reading.rpm, rpm)
      and table.torque_range(rpm) is some(limits)
      and reading.torque == max(@wheel_torque + physics.torque_of(@accessory_kw, rpm), limits.least)
      and table.backs(reading)
  }

  claim if -1e19 <= @wheel_torque <= 0.0 and @accessory_kw == 0.0 { result is not none }

  proof physics.accessory_torque_is_in_range(@accessory_kw, rpm)
  range = table.torque_range(rpm) else panic("the speed is in the table")
  torque = @torque_at(rpm)
  prove if -1e19 <= @wheel_torque <= 0.0 and @accessory_kw == 0.0 { torque <= 0.0 }
  table.read(rpm, max(torque, range.least))
}

// Like `read_at`, but raises the speed as far as it takes to meet the demand.
pub fn Demand.read_revving_up(self, table: FuelTable, rpm: Rpm) -> Reading? {
  claim if result is some(reading) {
    physics.revs_up_to(table, rpm, @wheel_torque, @accessory_kw, reading.rpm)
      and reading.torque == @wheel_torque + physics.torque_of(@accessory_kw, reading.rpm)
      and table.backs(reading)
  }

  claim if @wheel_torque >= 0.0 {
    (result is not none)
      == (physics.suffices(table, rpm, @wheel_torque, @accessory_kw)
        or physics.suffices_above(table, rpm, @wheel_torque, @accessory_kw))
  }

  if @read_at(table, rpm) is some(reading) { return reading }
  enough = try @find_enough_rpm(table, rpm)
  raised = linear.find_edge(enough, rpm, faster => @is_met_at(table, faster))
  proof stops_at_the_edge(table, rpm, @wheel_torque, @accessory_kw, enough, raised)
  @read_at(table, raised)
}

// Whether `read_at` has an answer.
pub fn Demand.is_met_at(self, table: FuelTable, rpm: F64) -> Bool {
  claim result == physics.suffices(table, rpm, @wheel_torque, @accessory_kw)

  range = table.torque_range(rpm) else return false
  range.least <= @torque_at(rpm) <= range.most
}

// Whether `read_revving_up` has an answer.
pub fn Demand.is_met_revving_up(self, table: FuelTable, rpm: Rpm) -> Bool {
  @is_met_at(table, rpm) or @find_enough_rpm(table, rpm) is not none
}

// A speed above `rpm` that meets the demand, in the first band between two sweeps that has one.
fn Demand.find_enough_rpm(self, table: FuelTable, rpm: Rpm) -> Rpm? {
  claim if result is some(enough) {
    enough > rpm
      and if @wheel_torque >= 0.0 {
        physics.suffices(table, enough, @wheel_torque, @accessory_kw)
      }
  }

  claim (result is not none) == physics.suffices_above(table, rpm, @wheel_torque, @accessory_kw)

  for band in 0..table.sweeps.size - 1 {
    invariant every done in 0..band {
      not physics.suffices_in(table, done, rpm, @wheel_torque, @accessory_kw)
    }

    fast = table.sweeps[band + 1]
    if fast.rpm <= rpm { continue }
    torque = @torque_at(fast.rpm)
    if fast.most_torque() >= torque {
      prove physics.suffices_in(table, band, rpm, @wheel_torque, @accessory_kw)
      proof if @wheel_torque >= 0.0 { fuel_table.covers_sweep(table, fast, torque) }
      return fast.rpm
    }

    peak = peak_between(table.sweeps[band], fast, @accessory_kw) else continue
    if peak > rpm and @is_met_at(table, peak) {
      prove physics.suffices_in(table, band, rpm, @wheel_torque, @accessory_kw)
      return peak
    }
  }

  none
}

// Where full load falls as the revs rise, the most can be to spare between two sweeps, and not at
// either. It's none if that isn't so of these two.
fn peak_between(slow: Sweep, fast: Sweep, accessory_kw: Kilowatts) -> Rpm? {
  claim if result is some(peak) { slow.rpm < peak < fast.rpm }
  claim result == physics.peak_of(slow, fast, accessory_kw)

  if accessory_kw == 0.0 or fast.most_torque() >= slow.most_torque() { return none }
  peak = accessories.balancing_rpm(accessory_kw, -fuel_table.full_load_slope(slow, fast))
  if slow.rpm < peak < fast.rpm { peak } else { none }
}
