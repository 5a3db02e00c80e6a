// Adds up a trip: its distance, its fuel, and where its energy went.
part proofs/totals

import ./car { Motion }
import ./driver { Driver, Step }
import ./physics
import ./trace { Trace }
import ./trip

// Energy at the wheels, in joules. The first four are what's spent, and the rest what pays for it.
pub data Energy {
  air: F64 = 0.0,
  tires: F64 = 0.0,
  climbing: F64 = 0.0,
  brakes: F64 = 0.0,  // This includes the engine's drag.
  engine: F64 = 0.0,
  descents: F64 = 0.0,
  momentum: F64 = 0.0,  // This is negative if the trip ends faster than it began.
}

pub data Totals {
  meters: F64 = 0.0,
  fuel_grams: F64 = 0.0,
  idle_grams: F64 = 0.0,  // The part of the fuel that was burned at stops.
  shifts: Int = 0,
  energy: Energy = Energy {},
}

pub fn Energy.spent(self) -> F64 { @air + @tires + @climbing + @brakes }

// One second of a trip, as the model sees it.
spec fn motion_at(steps: [Step], route: Trace, at: Int) -> Motion {
  Motion {
    from: trip.speed_before(steps, route, at),
    to: trip.speed_before(steps, route, at + 1),
    grade: route.seconds.get(at)?.grade else 0.0,
  }
}

// Each part of the energy is its force times the distance, added up over the first `count` seconds.
spec fn energy_of(steps: [Step], driver: Driver, route: Trace, count: Int) -> Energy {
  if count <= 0 { return Energy {} }
  motion = motion_at(steps, route, count - 1)
  forces = physics.forces(driver.car.specs, driver.duty.payload_kg, motion)
  with_second(energy_of(steps, driver, route, count - 1), forces, physics.mean_speed(motion))
}

spec fn with_second(before: Energy, forces: car.Forces, meters: F64) -> Energy {
  work = (forces.air + forces.tires + forces.slope + forces.inertia) * meters
  rise = forces.slope * meters
  Energy {
    air: before.air + forces.air * meters,
    tires: before.tires + forces.tires * meters,
    climbing: if rise > 0.0 { before.climbing + rise } else { before.climbing },
    brakes: if work > 0.0 { before.brakes } else { before.brakes - work },
    engine: if work > 0.0 { before.engine + work } else { before.engine },
    descents: if rise > 0.0 { before.descents } else { before.descents - rise },
    momentum: before.momentum - forces.inertia * meters,
  }
}

// The fuel of the first `count` seconds in which the car stood still.
spec fn grams_at_stops(steps: [Step], route: Trace, count: Int) -> F64 {
  if not (0 < count <= steps.size) { return 0.0 }
  before = grams_at_stops(steps, route, count - 1)
  is_stop = physics.mean_speed(motion_at(steps, route, count - 1)) == 0.0
  if is_stop { before + steps[count - 1].engine.grams_per_second } else { before }
}

pub spec fn grams_burned(steps: [Step]) -> F64 { steps.sum(step => step.engine.grams_per_second) }

// What's spent is what's supplied, apart from rounding. Even after a year, that's under 0.001%.
pub spec fn Energy.adds_up(self, seconds: Size) -> Bool {
  opaque
  @has_no_negative_part() and @gap().abs() <= F64(seconds) * 2e-13 * @turnover()
}

spec fn Energy.has_no_negative_part(self) -> Bool {
  @air >= 0.0
    and @tires >= 0.0
    and @climbing >= 0.0
    and @brakes >= 0.0
    and @engine >= 0.0
    and @descents >= 0.0
}

spec fn Energy.gap(self) -> F64 {
  (@air + @tires + @climbing + @brakes) - (@engine + @descents + @momentum)
}

// The scale of the rounding. The extra joule covers a trip that barely moves.
spec fn Energy.turnover(self) -> F64 {
  @air + @tires + @climbing + @brakes + @engine + @descents + 1.0
}

// Every total is that of these steps.
pub spec fn Totals.are_of(self, steps: [Step], driver: Driver, route: Trace) -> Bool {
  opaque
  identical(@fuel_grams, grams_burned(steps))
    and identical(@idle_grams, grams_at_stops(steps, route, steps.size))
    and identical(@meters, trip.meters_driven(steps, route))
    and @shifts == range_list(0, steps.size).count(at => trip.shifts_at(steps, at))
    and identical(@energy, energy_of(steps, driver, route, steps.size))
}

pub fn add_up(driver: Driver, route: Trace, steps: [Step]) -> Totals {
  require steps.size <= route.seconds.size

  claim result.are_of(steps, driver, route)
  claim result.energy.adds_up(steps.size) by { energy_adds_up(steps, driver, route, steps.size) }

  var totals = Totals {}, speed = route.start_speed
  for at, step in steps {
    invariant identical(speed, trip.speed_before(steps, route, at))
    invariant identical(totals.fuel_grams, grams_burned(steps[..at]))
    invariant identical(totals.idle_grams, grams_at_stops(steps, route, at))

    motion = Motion { from: speed, to: step.speed, grade: route.seconds[at].grade }
    meters = motion.mean_speed()
    totals.meters += meters
    totals.energy.add(driver.car.forces(driver.duty.payload_kg, motion), meters)
    totals.fuel_grams += step.engine.grams_per_second
    if meters == 0.0 { totals.idle_grams += step.engine.grams_per_second }
    if at > 0 and step.gear != steps[at - 1].gear { totals.shifts += 1 }
    speed = step.speed
  }

  totals
}

fn Energy.add(edit self, forces: car.Forces, meters: F64) {
  @air += forces.air * meters
  @tires += forces.tires * meters
  @momentum -= forces.inertia * meters

  rise = forces.slope * meters
  if rise > 0.0 { @climbing += rise } else { @descents -= rise }

  work = forces.total() * meters
  if work > 0.0 { @engine += work } else { @brakes -= work }
}
