// Why every ranked car pays for the trace's distance. The loose limits here only keep every number
// in the range that the prover can follow.
part of ranking

proof fn scaling_pays_for_the_trace(
  entry: Ranked,
  candidate: Candidate,
  route: Route,
  steps: [Step],
  tolerance_kmh: F64,
) {
  require trip.is_driven(steps, loaded(candidate, route), route.trace)
  require trip.keeps_up(steps, route.trace, tolerance_kmh)
  require every step in steps { candidate.car.table.backs(step.engine) }
  require entry.totals.are_of(steps, loaded(candidate, route), route.trace)
  require identical(entry.liters, liters_of(candidate, steps))
  require identical(entry.yearly_liters, yearly_liters_of(candidate, route, steps))

  claim pays_for_the_trace(entry, route)

  trip.goes_no_further(steps, loaded(candidate, route), route.trace)
  grams_are_in_range(steps, candidate)
  prove identical(entry.totals.meters, trip.meters_driven(steps, route.trace))
  prove entry.liters.abs() <= 1e14
  burned = entry.liters * F64(route.trips_per_year)
  prove burned.abs() <= 1e34
  wanted = trip.meters_wanted(route.trace)
  if wanted >= 1.0 { scaling_keeps_the_rate(burned, entry.totals.meters, wanted) }
}

proof fn grams_are_in_range(steps: [Step], candidate: Candidate) {
  require steps.size <= 40_000_000, every step in steps { candidate.car.table.backs(step.engine) }

  claim totals.grams_burned(steps).abs() <= 2e6 * F64(steps.size)

  if steps.last() is some(last) {
    grams_are_in_range(steps[..steps.size - 1], candidate)
    prove last.engine.grams_per_second.abs() <= 1e6
  }
}

proof fn scaling_keeps_the_rate(liters: F64, driven: F64, wanted: F64) {
  require liters.abs() <= 1e34, 1.0 <= wanted <= 1e11, 0.99 * wanted <= driven <= wanted

  spec due = liters * wanted
  claim if driven < wanted {
    (liters * (wanted / driven) * driven - due).abs() <= 1e-12 * due.abs() + 1e-9
  } else {
    (liters * driven - due).abs() <= 1e-12 * due.abs() + 1e-9
  }
}
