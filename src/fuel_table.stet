// An engine's measured fuel use. The table's edges are also the engine's limits: it turns no slower
// or faster, and pulls or drags no harder, than was measured.
part proofs/fuel_table

import csv
import ./bad_input { BadInput }
import ./linear { blend, fraction_of }
import ./rows

pub type Rpm = F64 where 1.0 <= it <= 100_000.0, "must be 1 to 100000"
type Torque = F64 where -100_000.0 <= it <= 100_000.0, "must be -100000 to 100000"
type Rate = F64 where 0.0 <= it <= 1000.0, "must be 0 to 1000"

// Torque is in newton-meters, and is negative when the wheels turn the engine.
pub data Point is csv.Csv { rpm: Rpm, torque_nm: Torque, fuel_g_per_s: Rate }

// The points that were measured at one engine speed.
pub type Sweep { pub readonly rpm: Rpm, points: List<Point> }
  where points.size >= 2,
    every i in 1..points.size { points[i - 1].torque_nm < points[i].torque_nm },
    points[0].torque_nm <= 0.0 < points[points.size - 1].torque_nm

pub type FuelTable { pub readonly sweeps: List<Sweep> }
  where sweeps.size >= 2, every i in 1..sweeps.size { sweeps[i - 1].rpm < sweeps[i].rpm }

pub data TorqueRange { least: linear.Value, most: linear.Value }

// A state of the engine. Only `FuelTable.read` makes one, so every fuel figure comes from a table.
pub type Reading {
  pub readonly rpm: F64,
  pub readonly torque: F64,
  pub readonly grams_per_second: F64,
}

pub fn parse(text: Str) -> FuelTable {
  var points = List<Point>()
  rows.each_row<Point>(text, point => {
    if points.last() is some(last) and (point.rpm, point.torque_nm) <= (last.rpm, last.torque_nm) {
      fail BadInput { message: "rows must be in order of rpm and then of torque, with no repeats" }
    }

    points.push(point)
  })

  var sweeps = List<Sweep>()
  for run in points.chunks_by(point => point.rpm) {
    rpm = run[0].rpm
    if not (run[0].torque_nm <= 0.0 < run[run.size - 1].torque_nm) {
      fail BadInput { message: "at {rpm} rpm, the torques must run from 0 or less to more than 0" }
    }

    sweeps.push(Sweep { rpm, points: copy run })
  }

  if sweeps.size < 2 {
    fail BadInput { message: "a fuel table needs at least two engine speeds" }
  }

  FuelTable { sweeps }
}

pub fn FuelTable.lowest_rpm(self) -> Rpm { @sweeps[0].rpm }
pub fn FuelTable.highest_rpm(self) -> Rpm { @sweeps[@sweeps.size - 1].rpm }
pub fn FuelTable.measured_rpms(self) -> List<Rpm> { @sweeps.map(sweep => sweep.rpm) }

// How much full load rises for each rpm, from each measured speed to the next.
pub fn FuelTable.full_load_slopes(self) -> List<F64> {
  List.filled_by(@sweeps.size - 1, at => full_load_slope(@sweeps[at], @sweeps[at + 1]))
}

pub fn full_load_slope(slow: Sweep, fast: Sweep) -> F64 {
  (fast.most_torque() - slow.most_torque()) / (fast.rpm - slow.rpm)
}

// Returns none at a speed that's outside the table.
pub fn FuelTable.torque_range(self, rpm: F64) -> TorqueRange? {
  claim (result is not none) == (@lowest_rpm() <= rpm <= @highest_rpm())
  claim if result is some(range) { range.least <= 0.0 < range.most }
  claim every band in 0..@sweeps.size - 1 {
    if limits_between(@sweeps[band], @sweeps[band + 1], rpm) is some(limits) { result == limits }
  } by {
    sweeps_rise(self)
  }

  at = try @find_band(rpm)
  range_between(@sweeps[at], @sweeps[at + 1], rpm)
}

// Returns none at a speed or a torque that's outside the table.
pub fn FuelTable.read(self, rpm: F64, torque: F64) -> Reading? {
  claim if result is some(reading) {
    identical(reading.rpm, rpm) and reading.torque == torque and @backs(reading)
  }

  // Nothing inside the table is refused.
  claim (result is not none) == @covers(rpm, torque)

  at = try @find_band(rpm)
  slow = @sweeps[at]
  fast = @sweeps[at + 1]
  range = range_between(slow, fast, rpm)
  if not (range.least <= torque <= range.most) { return none }

  // Each sweep is read at the same share of its own range, and not at the same torque, which may be
  // beyond the weaker of the two.
  load = fraction_of(torque, range.least, range.most)
  rate = blend(slow.rate_at(load), fast.rate_at(load), fraction_of(rpm, slow.rpm, fast.rpm))
  Reading { rpm, torque, grams_per_second: rate }
}

// The engine can run at this speed and torque.
pub spec fn FuelTable.covers(self, rpm: F64, torque: F64) -> Bool {
  @torque_range(rpm) is some(range) and range.least <= torque <= range.most
}

// The limits run straight from one sweep to the next. They're none at a speed that isn't between.
spec fn limits_between(slow: Sweep, fast: Sweep, rpm: F64) -> TorqueRange? {
  if not (slow.rpm <= rpm <= fast.rpm and slow.rpm < fast.rpm) { return none }
  share = fraction_of(rpm, slow.rpm, fast.rpm)
  TorqueRange {
    least: blend(slow.points[0].torque_nm, fast.points[0].torque_nm, share),
    most: blend(slow.top().torque_nm, fast.top().torque_nm, share),
  }
}

// The reading lies between two neighboring sweeps, and its fuel is interpolated from the four
// measured points around it.
pub spec fn FuelTable.backs(self, reading: Reading) -> Bool {
  opaque
  any at in 0..@sweeps.size - 1 { lies_between(@sweeps[at], @sweeps[at + 1], reading) }
}

spec fn lies_between(slow: Sweep, fast: Sweep, reading: Reading) -> Bool {
  if not (slow.rpm <= reading.rpm <= fast.rpm and slow.rpm < fast.rpm) { return false }
  share = fraction_of(reading.rpm, slow.rpm, fast.rpm)
  least = blend(slow.points[0].torque_nm, fast.points[0].torque_nm, share)
  most = blend(slow.top().torque_nm, fast.top().torque_nm, share)
  if not (least <= reading.torque <= most and least < most) { return false }

  load = fraction_of(reading.torque, least, most)
  any i in 0..slow.points.size - 1 {
    any j in 0..fast.points.size - 1 {
      slow.rate_above(i, load) is some(slow_rate)
        and fast.rate_above(j, load) is some(fast_rate)
        and reading.grams_per_second == blend(slow_rate, fast_rate, share)
    }
  }
}

// The sweep's point at full load.
pub spec fn Sweep.top(self) -> Point { @points[@points.size - 1] }

// The fuel on the line from this point to the next, or none if the load isn't between the two.
spec fn Sweep.rate_above(self, at: Int, load: linear.Fraction) -> Rate? {
  below = try @points.get(at)
  above = try @points.get(at + 1)
  torque = blend(@points[0].torque_nm, @top().torque_nm, load)
  if not (below.torque_nm <= torque <= above.torque_nm) { return none }
  blend(
    below.fuel_g_per_s,
    above.fuel_g_per_s,
    fraction_of(torque, below.torque_nm, above.torque_nm),
  )
}

// A fuel cut-off, or any other thrifty part of the table, can't make full load look cheap.
pub proof fn full_load_is_paid_for(slow: Sweep, fast: Sweep, reading: Reading) {
  require lies_between(slow, fast, reading)
  require reading.torque == blend(
    slow.top().torque_nm,
    fast.top().torque_nm,
    fraction_of(reading.rpm, slow.rpm, fast.rpm),
  )

  claim reading.grams_per_second >= min(slow.top().fuel_g_per_s, fast.top().fuel_g_per_s)
}

// Returns the index of a sweep that has `rpm` between it and the next.
fn FuelTable.find_band(self, rpm: F64) -> Size? {
  claim (result is not none) == (@lowest_rpm() <= rpm <= @highest_rpm())
  claim if result is some(at) {
    at + 1 < @sweeps.size and @sweeps[at].rpm <= rpm <= @sweeps[at + 1].rpm
  }

  if not (@lowest_rpm() <= rpm <= @highest_rpm()) { return none }
  (@sweeps.size - 2).partition_point(at => @sweeps[at + 1].rpm <= rpm)
}

fn range_between(slow: Sweep, fast: Sweep, rpm: Rpm) -> TorqueRange {
  share = fraction_of(rpm, slow.rpm, fast.rpm)
  TorqueRange {
    least: blend(slow.least_torque(), fast.least_torque(), share),
    most: blend(slow.most_torque(), fast.most_torque(), share),
  }
}

fn Sweep.least_torque(self) -> Torque { @points[0].torque_nm }
pub fn Sweep.most_torque(self) -> Torque { @points[@points.size - 1].torque_nm }

// `load` runs from 0 at the sweep's least torque to 1 at its most.
fn Sweep.rate_at(self, load: linear.Fraction) -> Rate {
  claim any at in 0..@points.size - 1 { @rate_above(at, load) == result }

  torque = blend(@least_torque(), @most_torque(), load)
  at = (@points.size - 2).partition_point(i => @points[i + 1].torque_nm <= torque)
  below = @points[at]
  above = @points[at + 1]
  share = fraction_of(torque, below.torque_nm, above.torque_nm)
  blend(below.fuel_g_per_s, above.fuel_g_per_s, share)
}
