// Drives every candidate along a route, and ranks those that keep up by their yearly fuel cost.
part proofs/ranking

import ./bad_input { BadInput }
import ./driver { Driver, Step }
import ./study { Candidate, Route }
import ./totals { Totals }
import ./trip { Shortfall, Trip }

pub type Money = Decimal(2)

// `candidate` is an index into the study's candidates. `totals` and `liters` are for one trip, as
// it was driven. The yearly figures are for the trace's whole distance.
pub data Ranked {
  candidate: Size,
  totals: Totals,
  liters: F64,
  yearly_liters: F64,
  yearly_cost: Money,
}

pub data Flagged { candidate: Size, shortfall: Shortfall }
pub data Ranking { ranked: List<Ranked>, flagged: List<Flagged> }

pub fn rank(candidates: [Candidate], route: Route, tolerance_kmh: F64) -> Ranking {
  // A car that keeps up is ranked once. Any other is flagged once, and isn't ranked.
  claim if succeeds {
    every index in 0..candidates.size {
      appears(result, index, keeps_up(candidates[index], route, tolerance_kmh))
    }
  }

  claim if succeeds {
    every later in 0..result.ranked.size {
      every earlier in 0..later { goes_before(result.ranked[earlier], result.ranked[later]) }
    }
  }

  // Every entry is about its own car's trip.
  claim if succeeds {
    (every entry in result.ranked { is_priced(entry, candidates, route, tolerance_kmh) })
      and every entry in result.flagged { is_explained(entry, candidates, route, tolerance_kmh) }
  }

  // No car gains by doing less of the route.
  claim if succeeds {
    every entry in result.ranked { pays_for_the_trace(entry, route) }
  }

  // No car gains by leaving the accessories short, in any second of the trace, and none is
  // overcharged for them while it pulls.
  claim if succeeds {
    every entry in result.ranked {
      runs_the_accessories(entry, candidates, route, tolerance_kmh)
    }
  }

  // No car gets past a part of the route by standing still, whatever the tolerance.
  claim if succeeds {
    every entry in result.ranked {
      moves_with_the_trace(entry, candidates, route, tolerance_kmh)
    }
  }

  // No car loses its place to poor driving, if some legal series of shifts follows the trace.
  claim if succeeds and tolerance_kmh >= 0.0 {
    every index, candidate in candidates {
      if trip.has_exact_plan(loaded(candidate, route), route.trace) { appears(result, index, true) }
    }
  }

  // It only fails if a car that keeps up costs too much to count.
  claim if fails {
    any candidate in candidates {
      keeps_up(candidate, route, tolerance_kmh)
        and cost_of(candidate, route, drive(candidate, route, tolerance_kmh).steps) is none
    }
  }

  var ranked = List<Ranked>(), flagged = List<Flagged>()
  for index, candidate in candidates {
    invariant every entry in ranked { entry.candidate < index }
    invariant every entry in flagged { entry.candidate < index }
    invariant every later in 0..ranked.size {
      every earlier in 0..later { ranked[earlier].candidate < ranked[later].candidate }
    }

    invariant every done in 0..index {
      appears(Ranking { ranked, flagged }, done, keeps_up(candidates[done], route, tolerance_kmh))
    }

    driven = drive(candidate, route, tolerance_kmh)
    match driven.shortfall {
      some(shortfall) => flagged.push(Flagged { candidate: index, shortfall })
      none => {
        entry = price(index, candidate, route, driven)
        proof scaling_pays_for_the_trace(entry, candidate, route, driven.steps, tolerance_kmh)
        proof trip.every_second_is_supplied(driven.steps, loaded(candidate, route), route.trace)
        ranked.push(entry)
      }
    }
  }

  ranked.sort_by(entry => entry.yearly_cost)
  Ranking { ranked, flagged }
}

spec fn keeps_up(candidate: Candidate, route: Route, tolerance_kmh: F64) -> Bool {
  trip.keeps_up(drive(candidate, route, tolerance_kmh).steps, route.trace, tolerance_kmh)
}

// Cars that tie stay in the study's order.
spec fn goes_before(a: Ranked, b: Ranked) -> Bool {
  a.yearly_cost < b.yearly_cost or (a.yearly_cost == b.yearly_cost and a.candidate < b.candidate)
}

// The candidate's own car, with the route's payload and accessories.
spec fn loaded(candidate: Candidate, route: Route) -> Driver {
  Driver { car: candidate.car, duty: route.duty }
}

spec fn liters_of(candidate: Candidate, steps: [Step]) -> F64 {
  totals.grams_burned(steps) / 1000.0 / candidate.fuel.kg_per_liter
}

spec fn yearly_liters_of(candidate: Candidate, route: Route, steps: [Step]) -> F64 {
  burned = liters_of(candidate, steps) * F64(route.trips_per_year)
  driven = trip.meters_driven(steps, route.trace)
  wanted = trip.meters_wanted(route.trace)
  if driven < wanted { burned * (wanted / driven) } else { burned }
}

// A year's liters for each meter of the trace are what the car burns for each meter that it drives,
// apart from rounding. So all the cars on a route are costed for the same distance.
spec fn pays_for_the_trace(entry: Ranked, route: Route) -> Bool {
  wanted = trip.meters_wanted(route.trace)
  due = entry.liters * F64(route.trips_per_year) * wanted
  if wanted >= 1.0 {
    (entry.yearly_liters * entry.totals.meters - due).abs() <= 1e-12 * due.abs() + 1e-9
  }
}

spec fn cost_of(candidate: Candidate, route: Route, steps: [Step]) -> Money? {
  yearly_liters = yearly_liters_of(candidate, route, steps)
  Money.from_float(yearly_liters * candidate.fuel.price_per_liter, :half_even)
}

spec fn is_priced(
  entry: Ranked,
  candidates: [Candidate],
  route: Route,
  tolerance_kmh: F64,
) -> Bool {
  candidate = candidates.get(entry.candidate) else return false
  steps = drive(candidate, route, tolerance_kmh).steps
  entry.totals.are_of(steps, loaded(candidate, route), route.trace)
    and entry.totals.energy.adds_up(steps.size)
    and identical(entry.liters, liters_of(candidate, steps))
    and identical(entry.yearly_liters, yearly_liters_of(candidate, route, steps))
    and cost_of(candidate, route, steps) == entry.yearly_cost
}

spec fn runs_the_accessories(
  entry: Ranked,
  candidates: [Candidate],
  route: Route,
  tolerance_kmh: F64,
) -> Bool {
  candidate = candidates.get(entry.candidate) else return false
  steps = drive(candidate, route, tolerance_kmh).steps
  steps.size == route.trace.seconds.size
    and trip.supplies_accessories(steps, loaded(candidate, route), route.trace)
}

spec fn moves_with_the_trace(
  entry: Ranked,
  candidates: [Candidate],
  route: Route,
  tolerance_kmh: F64,
) -> Bool {
  candidate = candidates.get(entry.candidate) else return false
  steps = drive(candidate, route, tolerance_kmh).steps
  steps.size == route.trace.seconds.size and every at, second in route.trace.seconds {
    if second.speed > 0.0 { steps[at].speed > 0.0 }
  }
}

spec fn is_explained(
  entry: Flagged,
  candidates: [Candidate],
  route: Route,
  tolerance_kmh: F64,
) -> Bool {
  candidate = candidates.get(entry.candidate) else return false
  steps = drive(candidate, route, tolerance_kmh).steps
  trip.is_true_of(entry.shortfall, steps, loaded(candidate, route), route.trace, tolerance_kmh)
}

spec fn appears(ranking: Ranking, index: Int, is_ranked: Bool) -> Bool {
  times_ranked = ranking.ranked.count(entry => entry.candidate == index)
  times_flagged = ranking.flagged.count(entry => entry.candidate == index)
  (times_ranked, times_flagged) == if is_ranked { (1, 0) } else { (0, 1) }
}

// Counts from 1. Cars that cost the same share a place.
pub fn Ranking.place_of(self, entry: Ranked) -> Int {
  1 + @ranked.count(other => other.yearly_cost < entry.yearly_cost)
}

pub fn drive(candidate: Candidate, route: Route, tolerance_kmh: F64) -> Trip {
  claim trip.is_driven(result.steps, loaded(candidate, route), route.trace)
  claim trip.keeps_shift_rules(result.steps, candidate.car.specs)

  trip.drive(driver_for(candidate, route), route.trace, tolerance_kmh)
}

fn driver_for(candidate: Candidate, route: Route) -> Driver {
  Driver { car: candidate.car, duty: route.duty }
}

fn price(index: Size, candidate: Candidate, route: Route, driven: Trip) -> Ranked {
  claim fails == (cost_of(candidate, route, driven.steps) is none)
  claim if succeeds {
    result.candidate == index
      and result.totals.are_of(driven.steps, loaded(candidate, route), route.trace)
      and result.totals.energy.adds_up(driven.steps.size)
      and identical(result.liters, liters_of(candidate, driven.steps))
      and identical(result.yearly_liters, yearly_liters_of(candidate, route, driven.steps))
      and cost_of(candidate, route, driven.steps) == result.yearly_cost
  }

  sums = totals.add_up(driver_for(candidate, route), route.trace, driven.steps)
  liters = sums.fuel_grams / 1000.0 / candidate.fuel.kg_per_liter
  yearly_liters = scale_up(liters * F64(route.trips_per_year), sums.meters, route.trace.meters())
  cost = yearly_liters * candidate.fuel.price_per_liter
  yearly_cost = Money.from_float(cost, :half_even) else fail BadInput {
    message: "the yearly cost of {candidate.car.specs.name} on {route.name} is too large to count",
  }

  Ranked { candidate: index, totals: sums, liters, yearly_liters, yearly_cost }
}

// A car that lags would otherwise save the fuel for the part of the route that it leaves out.
fn scale_up(liters: F64, driven_meters: F64, wanted_meters: F64) -> F64 {
  if driven_meters < wanted_meters { liters * (wanted_meters / driven_meters) } else { liters }
}
