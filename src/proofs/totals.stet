// Why the energy adds up. Each second's rounding widens the gap by a tiny share of the turnover.
// The loose limits here only keep every number in the range that the prover can follow.
part of totals

proof fn energy_adds_up(steps: [Step], driver: Driver, route: Trace, count: Size) {
  require count <= route.seconds.size

  claim is_on_course(energy_of(steps, driver, route, count), count)

  if count > 0 {
    energy_adds_up(steps, driver, route, count - 1)
    motion = motion_at(steps, route, count - 1)
    forces = physics.forces(driver.car.specs, driver.duty.payload_kg, motion)
    meters = physics.mean_speed(motion)
    prove is_in_range(forces, meters)
    stays_on_course(energy_of(steps, driver, route, count - 1), forces, meters, count - 1)
  }
}

spec fn is_on_course(energy: Energy, seconds: Size) -> Bool {
  energy.adds_up(seconds) and energy.is_within(F64(seconds) * 1e13)
}

spec fn Energy.is_within(self, limit: F64) -> Bool {
  @air.abs() <= limit
    and @tires.abs() <= limit
    and @climbing.abs() <= limit
    and @brakes.abs() <= limit
    and @engine.abs() <= limit
    and @descents.abs() <= limit
    and @momentum.abs() <= limit
}

spec fn is_in_range(forces: car.Forces, meters: F64) -> Bool {
  0.0 <= forces.air <= 1e9
    and 0.0 <= forces.tires <= 1e9
    and forces.slope.abs() <= 1e9
    and forces.inertia.abs() <= 1e9
    and 0.0 <= meters <= 300.0
}

proof fn stays_on_course(before: Energy, forces: car.Forces, meters: F64, count: Size) {
  require count < 40_000_000, is_on_course(before, count), is_in_range(forces, meters)

  claim is_on_course(with_second(before, forces, meters), count + 1)

  after = with_second(before, forces, meters)
  stays_in_range(before, forces, meters, count)
  momentum_is_in_scale(before, count)
  turnover_rises(before, forces, meters)
  one_second(before, forces, meters, after.turnover())
  gap_grows_slowly(before.gap(), after.gap(), before.turnover(), after.turnover(), count)
}

proof fn stays_in_range(before: Energy, forces: car.Forces, meters: F64, count: Size) {
  require count < 40_000_000, before.is_within(F64(count) * 1e13), is_in_range(forces, meters)

  claim before.is_within(1e21)
  claim with_second(before, forces, meters).is_within(F64(count + 1) * 1e13)
}

proof fn momentum_is_in_scale(energy: Energy, count: Size) {
  require count < 40_000_000, energy.adds_up(count), energy.is_within(1e21)

  claim energy.momentum.abs() <= 1.1 * energy.turnover()

  prove 0.5 <= energy.turnover() <= 1e22
  prove energy.gap().abs() <= 0.01 * energy.turnover()
}

proof fn turnover_rises(before: Energy, forces: car.Forces, meters: F64) {
  require before.has_no_negative_part(), before.is_within(1e21), is_in_range(forces, meters)

  spec after = with_second(before, forces, meters)
  claim after.has_no_negative_part()
  claim 0.5 <= before.turnover() <= after.turnover() * (1.0 + 1e-14)
  claim 0.5 <= after.turnover() <= 1e23

  prove before.air <= after.air <= 2e21 and before.tires <= after.tires <= 2e21
  prove before.climbing <= after.climbing <= 2e21 and before.descents <= after.descents <= 2e21
  prove before.brakes <= after.brakes <= 2e21 and before.engine <= after.engine <= 2e21
}

proof fn one_second(before: Energy, forces: car.Forces, meters: F64, scale: F64) {
  require before.has_no_negative_part(), before.is_within(1e21), is_in_range(forces, meters)
  require identical(scale, with_second(before, forces, meters).turnover())
  require 0.5 <= scale <= 1e23
  require before.momentum.abs() <= 1.1 * before.turnover()

  claim with_second(before, forces, meters).gap().abs() <= before.gap().abs() + 1e-13 * scale

  work = (forces.air + forces.tires + forces.slope + forces.inertia) * meters
  work_is_its_parts(forces.air, forces.tires, forces.slope, forces.inertia, meters)
  sums_keep_the_gap(
    before,
    with_second(before, forces, meters),
    forces.air * meters,
    forces.tires * meters,
    forces.slope * meters,
    forces.inertia * meters,
    work,
  )
}

proof fn work_is_its_parts(air: F64, tires: F64, slope: F64, inertia: F64, meters: F64) {
  require is_in_range(car.Forces { air, tires, slope, inertia }, meters)

  claim splits_into(
    (air + tires + slope + inertia) * meters,
    air * meters,
    tires * meters,
    slope * meters,
    inertia * meters,
  ) by {
    cases slope >= 0.0
    cases inertia >= 0.0
  }
}

spec fn splits_into(work: F64, air: F64, tires: F64, rise: F64, gain: F64) -> Bool {
  (work - (air + tires + rise + gain)).abs()
    <= 1e-14 * (air + tires + rise.abs() + gain.abs()) + 1e-15
}

proof fn sums_keep_the_gap(
  before: Energy,
  after: Energy,
  air: F64,
  tires: F64,
  rise: F64,
  gain: F64,
  work: F64,
) {
  require before.has_no_negative_part(), before.is_within(1e21)
  require before.momentum.abs() <= 1.1 * before.turnover()
  require 0.0 <= air <= 1e12,
    0.0 <= tires <= 1e12,
    rise.abs() <= 1e12,
    gain.abs() <= 1e12,
    work.abs() <= 2e12
  require splits_into(work, air, tires, rise, gain)
  require identical(after, Energy {
    air: before.air + air,
    tires: before.tires + tires,
    climbing: if rise > 0.0 { before.climbing + rise } else { before.climbing },
    brakes: if work > 0.0 { before.brakes } else { before.brakes - work },
    engine: if work > 0.0 { before.engine + work } else { before.engine },
    descents: if rise > 0.0 { before.descents } else { before.descents - rise },
    momentum: before.momentum - gain,
  })

  claim after.gap().abs() <= before.gap().abs() + 1e-13 * after.turnover() by {
    cases rise > 0.0
    cases work > 0.0
    cases gain > 0.0
    cases before.momentum > 0.0
  }
}

proof fn gap_grows_slowly(gap: F64, next_gap: F64, turnover: F64, next_turnover: F64, count: Size) {
  require count < 40_000_000,
    0.5 <= turnover <= next_turnover * (1.0 + 1e-14),
    0.5 <= next_turnover <= 1e23
  require gap.abs() <= F64(count) * 2e-13 * turnover
  require next_gap.abs() <= gap.abs() + 1e-13 * next_turnover

  claim next_gap.abs() <= F64(count + 1) * 2e-13 * next_turnover
}
