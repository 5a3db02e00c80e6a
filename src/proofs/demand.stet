// Why an engine that revs up goes no further than it has to.
part of demand

proof fn stops_at_the_edge(
  table: FuelTable,
  rpm: Rpm,
  torque: F64,
  kw: Kilowatts,
  enough: Rpm,
  raised: linear.Value,
) {
  require rpm < enough, not physics.suffices(table, rpm, torque, kw)
  require any slower: linear.Value {
    not physics.suffices(table, slower, torque, kw)
      and linear.is_just_beyond(slower, raised, enough, rpm)
  }

  claim physics.revs_up_to(table, rpm, torque, kw, raised)

  prove every slower: linear.Value {
    if linear.is_just_beyond(slower, raised, enough, rpm) {
      rpm <= slower <= raised and raised - slower <= 0.001
    }
  }
}
