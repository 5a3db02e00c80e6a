// Adds up a trip: its distance, its fuel, and where its energy went.
import ./car { Motion }
import ./driver { Driver, Step }
import ./trace { Trace }

// Energy at the wheels, in joules. The first four are what's spent, and the rest what pays for it.
pub data Energy {
  air: F64 = 0.0,
  tires: F64 = 0.0,
  climbing: F64 = 0.0,
  brakes: F64 = 0.0,  // This includes the engine's drag.
  engine: F64 = 0.0,
  descents: F64 = 0.0,
  momentum: F64 = 0.0,  // This is negative if the trip ends faster than it began.
}

pub data Totals {
  meters: F64 = 0.0,
  fuel_grams: F64 = 0.0,
  idle_grams: F64 = 0.0,  // The part of the fuel that was burned at stops.
  shifts: Int = 0,
  energy: Energy = Energy {},
}

pub fn Energy.spent(self) -> F64 { @air + @tires + @climbing + @brakes }

pub fn add_up(driver: Driver, route: Trace, steps: [Step]) -> Totals {
  require steps.size <= route.seconds.size

  var totals = Totals {}, speed = route.start_speed
  for at, step in steps {
    motion = Motion { from: speed, to: step.speed, grade: route.seconds[at].grade }
    meters = motion.mean_speed()
    totals.meters += meters
    totals.energy.add(driver.car.forces(driver.payload_kg, motion), meters)
    totals.fuel_grams += step.engine.grams_per_second
    if meters == 0.0 { totals.idle_grams += step.engine.grams_per_second }
    if at > 0 and step.gear != steps[at - 1].gear { totals.shifts += 1 }
    speed = step.speed
  }

  totals
}

fn Energy.add(edit self, forces: car.Forces, meters: F64) {
  @air += forces.air * meters
  @tires += forces.tires * meters
  @momentum -= forces.inertia * meters

  rise = forces.slope * meters
  if rise > 0.0 { @climbing += rise } else { @descents -= rise }

  work = forces.total() * meters
  if work > 0.0 { @engine += work } else { @brakes -= work }
}
