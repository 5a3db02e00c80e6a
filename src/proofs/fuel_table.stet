// Lemmas about the edges of a fuel table.
part of fuel_table

pub proof fn covers_sweep(table: FuelTable, sweep: Sweep, torque: F64) {
  require any other in table.sweeps { identical(other, sweep) }
  require 0.0 <= torque <= sweep.top().torque_nm

  claim table.covers(sweep.rpm, torque)

  if table.sweeps.find_where(other => identical(other, sweep)) is some(at) {
    band = if at == 0 { 0 } else { at - 1 }
    prove limits_between(table.sweeps[band], table.sweeps[band + 1], sweep.rpm) is some(limits)
      and limits.least <= torque <= limits.most
  }
}

proof fn sweeps_rise(table: FuelTable) {
  claim every later in 0..table.sweeps.size {
    every earlier in 0..later { table.sweeps[earlier].rpm < table.sweeps[later].rpm }
  }
}
