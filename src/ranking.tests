import ./car { Duty, Specs }
import ./samples { car_with, route_of }
import ./study { Fuel }

fn weighing(mass_kg: F64, price_per_liter: F64 = 2.0) -> Candidate {
  Candidate {
    car: car_with(Specs { ..samples.specs, mass_kg }),
    fuel: Fuel { price_per_liter, kg_per_liter: 0.75 },
  }
}

fn steady(kmh: Int, grade: Int, trips_per_year: Int = 1000) -> Route {
  seconds = route_of([(0, kmh, grade), (100, kmh, grade)])
  Route {
    name: "Steady",
    trace: seconds,
    cleaned: none,
    duty: Duty { payload_kg: 500.0 },
    trips_per_year,
  }
}

fn order(ranking: Ranking) -> List<Size> { ranking.ranked.map(entry => entry.candidate) }

test "the yearly cost is a trip's liters, times the trips and the price" {
  // A trip burns 79.570 g, as in the totals' tests.
  entry = rank([weighing(1000.0)], steady(72, 0), 3.0).ranked[0]
  expect 0.106_09 < entry.liters < 0.106_10
  expect entry.yearly_cost == 212.19
}

test "cars are ranked by cost, and not by liters" {
  candidates = [weighing(2000.0), weighing(1000.0), weighing(3000.0, price_per_liter: 1.0)]
  expect order(rank(candidates, steady(72, 0), 3.0)) == [2, 1, 0]
}

test "a car that can't keep up is left out on that route alone, however cheap it is" {
  candidates = [weighing(5000.0, price_per_liter: 0.0), weighing(1000.0)]
  hill = rank(candidates, steady(80, 10), 3.0)
  expect order(hill) == [1] and hill.flagged.map(entry => entry.candidate) == [0]

  level = rank(candidates, steady(80, 0), 3.0)
  expect order(level) == [0, 1] and level.flagged.is_empty()
}

test "cars that tie share a place, in the study's order" {
  candidates = [weighing(2000.0), weighing(1000.0), weighing(1000.0)]
  ranking = rank(candidates, steady(72, 0), 3.0)
  expect order(ranking) == [1, 2, 0]
  expect ranking.ranked.map(entry => ranking.place_of(entry)) == [1, 1, 3]
}

expect rank(
  [weighing(1000.0)],
  steady(72, 0, trips_per_year: Int.max_value()),
  3.0,
) fails BadInput { message: "the yearly cost of Sample on Steady is too large to count" }

test "any car that a study accepts is flagged or gets finite figures" (
  specs: Specs,
  leg: samples.Leg,
) {
  candidate = Candidate { ..weighing(1000.0), car: car_with(Specs { ..specs, idle_rpm: 800.0 }) }
  route = Route { ..steady(0, 0), trace: samples.route_through(0, [leg]) }
  ranking = rank([candidate], route, 3.0)
  expect ranking.ranked.size + ranking.flagged.size == 1
  expect ranking.ranked.all(
    entry => entry.liters >= 0.0 and entry.totals.energy.spent().is_finite()
  )
}
