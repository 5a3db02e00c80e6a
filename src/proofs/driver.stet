// Why the edge that halving finds is flat out.
part of driver

proof fn stops_at_flat_out(
  driver: Driver,
  gear: Size,
  speed: Speed,
  second: Second,
  start: Speed,
  edge: Speed,
) {
  require start <= second.speed
  require any faster: linear.Value {
    linear.is_just_beyond(faster, edge, start, second.speed)
      and not physics.can_make(driver.car, driver.duty, gear, Motion {
        from: speed,
        to: faster,
        grade: second.grade,
      })
  }

  claim any faster: Speed {
    edge <= faster <= second.speed
      and faster - edge <= 1e-6
      and not driver.can_make(gear, speed, faster, second.grade)
  }

  prove every faster: linear.Value {
    if linear.is_just_beyond(faster, edge, start, second.speed) {
      edge <= faster <= second.speed and faster - edge <= 1e-6
    }
  }
}
