pub const header = "rpm,torque_nm,fuel_g_per_s\n"

// The fuel here is a plane, (rpm + 10 * torque) / 1000, which interpolation has to reproduce.
pub const plane = header
  + "1000,0,1\n1000,100,2\n"
  + "2000,-40,1.6\n2000,50,2.5\n2000,200,4\n"
  + "4000,-60,3.4\n4000,120,5.2\n"

fn rate(table: FuelTable, rpm: F64, torque: F64) -> F64? {
  table.read(rpm, torque)?.grams_per_second
}

test "a measured point reads as it was measured" {
  table = parse(plane)
  expect rate(table, 1000.0, 0.0) == 1.0
  expect rate(table, 2000.0, 50.0) == 2.5
  expect rate(table, 4000.0, 120.0) == 5.2
}

test "a bend in a sweep is followed" {
  table = parse(header + "1000,0,1\n1000,50,1\n1000,100,5\n3000,0,3\n3000,100,7\n")
  expect rate(table, 1000.0, 75.0) == 3.0
  expect rate(table, 2000.0, 50.0) == 3.0
}

test "the limits run straight from one speed to the next" {
  table = parse(plane)
  expect table.torque_range(1500.0) == TorqueRange { least: -20.0, most: 150.0 }
  expect table.torque_range(3000.0) == TorqueRange { least: -50.0, most: 160.0 }
  expect table.torque_range(each(999.9, 4000.1, F64.nan())) is none
}

test "there's no figure beyond any edge" {
  (rpm, torque) = each(
    (999.9, 50.0),
    (4000.1, 50.0),
    (1500.0, 150.1),
    (1500.0, -20.1),
    (1500.0, F64.nan()),
    (F64.infinity(), 0.0),
  )

  expect parse(plane).read(rpm, torque) is none
}

test "a plane is reproduced everywhere inside the table" (
  across: linear.Fraction,
  up: linear.Fraction,
) {
  table = parse(plane)
  rpm = blend(1000.0, 4000.0, across)
  range = table.torque_range(rpm) else panic("the speed is in the table")
  torque = blend(range.least, range.most, up)
  expect rate(table, rpm, torque) is some(found)
    and found.is_near((rpm + 10.0 * torque) / 1000.0, 1e-9)
}

test "a faulty table is refused, with the reason" {
  out_of_order = "rows must be in order of rpm and then of torque, with no repeats, on line 3"
  (text, message) = each(
    ("", "a fuel table needs at least two engine speeds"),
    ("1000,0,1\n1000,9,2\n", "a fuel table needs at least two engine speeds"),
    ("1000,0,1\n1000,0,2\n", out_of_order),
    ("2000,0,1\n1000,9,2\n", out_of_order),
    ("1000,5,1\n1000,9,2\n", "at 1000 rpm, the torques must run from 0 or less to more than 0"),
    ("1000,0,1\n", "at 1000 rpm, the torques must run from 0 or less to more than 0"),
    ("1000,0,-1\n", "fuel_g_per_s: must be 0 to 1000, on line 2"),
    ("1000,0,NaN\n", "fuel_g_per_s: must be 0 to 1000, on line 2"),
    ("1000,0\n", "a row has a different number of cells than the header, on line 2"),
  )

  expect parse(header + text) fails BadInput { message: found } and found == message
}

type Figure = Int where 0 <= it <= 50
type Stride = Int where 1 <= it <= 200

// A row of a generated table: how much more torque it has than the row before, and its fuel.
data Rise { torque: Stride, rate: Figure }
pub data Curve { more_rpm: Stride, drag: Figure, drag_rate: Figure, first: Rise, rest: List<Rise> }

// Neither the torques nor the fuel have to be smooth, or even to rise with the load.
pub fn points_of(curves: [Curve]) -> List<Point> {
  var points = List<Point>(), rpm = 500.0
  for curve in curves.first_items(8) {
    rpm += F64(10 * curve.more_rpm)
    points.push(Point { rpm, torque_nm: -F64(curve.drag), fuel_g_per_s: F64(curve.drag_rate) })

    var torque_nm = 0.0
    for rise in [curve.first] + curve.rest.first_items(8) {
      torque_nm += F64(rise.torque)
      points.push(Point { rpm, torque_nm, fuel_g_per_s: F64(rise.rate) })
    }
  }

  points
}

pub fn table_of(points: [Point]) -> FuelTable {
  parse(header + points.map(p => "{p.rpm},{p.torque_nm},{p.fuel_g_per_s}\n").join(""))
}

test "any table gives back each of its rows, and nothing beyond its outer ones" (
  slowest: Curve,
  next: Curve,
  rest: List<Curve>,
) {
  points = points_of([slowest, next] + rest)
  table = table_of(points)
  for point in points {
    expect rate(table, point.rpm, point.torque_nm) is some(found)
      and found.is_near(point.fuel_g_per_s, 1e-9)
  }

  for run in points.chunks_by(point => point.rpm) {
    expect rate(table, run[0].rpm, run[0].torque_nm - 1e-6) is none
    expect rate(table, run[0].rpm, run[run.size - 1].torque_nm + 1e-6) is none
  }

  expect table.torque_range(points[0].rpm - 1e-6) is none
  expect table.torque_range(points[points.size - 1].rpm + 1e-6) is none
}
