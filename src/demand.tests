import math { tau }
import random
import ./fuel_table { Curve, header, parse, plane, points_of, table_of }
import ./linear { blend }

fn revved_up(table: FuelTable, rpm: Rpm, wheel_torque: F64, accessory_kw: Kilowatts) -> Reading? {
  Demand { wheel_torque, accessory_kw }.read_revving_up(table, rpm)
}

test "the engine revs up only as far as the torque needs" {
  table = parse(plane)
  expect revved_up(table, 1200.0, 80.0, 0.0)?.rpm == 1200.0
  expect revved_up(table, 1000.0, 150.0, 0.0) is some(found) and 1500.0 <= found.rpm < 1500.001
  expect revved_up(table, 1000.0, 201.0, 0.0) is none
  expect revved_up(table, 3000.0, 190.0, 0.0) is none
}

// 30 kW is 286.5 Nm at 1000 rpm, and 57.3 at 5000. Between them, at 2393.7, it leaves 110.63.
test "the engine can rev up to a speed between two sweeps that are both too weak" {
  table = parse(header + "1000,0,1\n1000,300,2\n5000,0,3\n5000,100,4\n")
  expect revved_up(table, 1000.0, 110.6, 30.0) is some(found) and 2350.0 < found.rpm < 2393.7
  expect revved_up(table, 1000.0, 110.7, 30.0) is none
}

// The torque is about the most that some speed has to spare, so that only a few speeds will do.
test "any engine revs up to the lowest speed that covers the torque and the accessories" (
  slowest: Curve,
  next: Curve,
  rest: List<Curve>,
  seed: u64,
) {
  var rng = random.new(seed)
  table = table_of(points_of([slowest, next] + rest))
  for _ in 0..10 {
    kw = 100.0 * rng.float().powi(2)
    start = blend(table.lowest_rpm(), table.highest_rpm(), rng.float().powi(3))
    speeds = List.filled_by(201, part => blend(start, table.highest_rpm(), F64(part) / 200.0))
    spares = speeds.map(rpm => {
      (table.torque_range(rpm)?.most else panic("it's in the table")) - kw * 60_000.0 / tau / rpm
    })

    torque = max(spares[rng.below(spares.size)] - 1e-6, 0.0)
    found = revved_up(table, start, torque, kw)
    for at, rpm in speeds {
      if spares[at] >= torque + 1e-9 { expect found is some(reading) and reading.rpm <= rpm + 1e-3 }
    }
  }
}
