// Lemmas about the edges of a fuel table.
part of fuel_table

proof fn covers_sweep(table: FuelTable, sweep: Sweep, torque: F64) {
  require any other in table.sweeps { identical(other, sweep) }
  require 0.0 <= torque <= sweep.top().torque_nm

  claim table.covers(sweep.rpm, torque)

  if table.sweeps.find_where(other => identical(other, sweep)) is some(at) {
    band = if at == 0 { 0 } else { at - 1 }
    prove limits_between(table.sweeps[band], table.sweeps[band + 1], sweep.rpm) is some(limits)
      and limits.least <= torque <= limits.most
  }
}

proof fn sweeps_rise(table: FuelTable) {
  claim every later in 0..table.sweeps.size {
    every earlier in 0..later { table.sweeps[earlier].rpm < table.sweeps[later].rpm }
  }
}

proof fn stops_at_the_edge(
  table: FuelTable,
  rpm: Rpm,
  torque: F64,
  kw: Kilowatts,
  enough: Rpm,
  raised: linear.Value,
) {
  require rpm < enough, not table.covers_both(rpm, torque, kw)
  require any slower: linear.Value {
    not table.covers_both(slower, torque, kw) and linear.is_just_beyond(slower, raised, enough, rpm)
  }

  claim table.revs_up_to(rpm, torque, kw, raised)

  prove every slower: linear.Value {
    if linear.is_just_beyond(slower, raised, enough, rpm) {
      rpm <= slower <= raised and raised - slower <= 0.001
    }
  }
}
