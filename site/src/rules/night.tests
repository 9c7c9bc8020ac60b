import shading { vec2 }
import ./network { Network, road_of }
import ./plan { Plan, Road }
import ./travel_times { Stopwatch, Trip }

// Four junctions by four, with blocks that are all alike, so that many routes tie.
fn grid() -> Plan {
  var plan = Plan {
    junctions: List.filled_by(16, k => vec2(F32(k % 4), F32(k / 4)) * 5),
    roads: [],
  }

  for from in 0..16 {
    if from % 4 < 3 {
      plan.roads.push(Road { from, to: from + 1, kind: :side_street, lanes: 1 })
    }

    if from < 12 {
      plan.roads.push(Road { from, to: from + 4, kind: :side_street, lanes: 1 })
    }
  }

  plan
}

// Someone goes from each junction to each other, by a route that's quickest on empty streets.
fn grid_drivers(edit rng: Rng) -> List<Driver> {
  times = TravelTimes.of_empty_streets(Network.of(grid()))
  var router = Router(times)
  List.filled_by(16 * 15, k => {
    trip = Trip { home: k % 16, job: (k + 1 + k / 16) % 16, leaves: rng.below(180) }
    Driver(trip, router.propose(trip) else panic("the grid is connected"))
  })
}

// So many cars were held up here and there, which makes the streets' times jump about.
fn patchy_jams(edit rng: Rng, cars: Size) -> Stopwatch {
  streets = Network.of(grid()).streets
  var stopwatch = Stopwatch(streets.size)
  for car in 0..cars {
    (street, entered) = (rng.below(streets.size), rng.below(300))
    stopwatch.record(car, street, entered, entered + streets[street].ticks + 6 * rng.below(20))
  }

  stopwatch
}

fn after_a_night(
  take drivers: List<Driver>,
  plan: Plan,
  times: Stopwatch,
  who: Who,
) -> List<Driver> {
  var night = Night(1, TravelTimes { network: Network.of(plan), stopwatch: times })
  while night.next < drivers.size { night.visit_next(edit drivers, who) }
  drivers
}

test "a road that a driver wouldn't have taken makes no difference to the route that they take" (
  seed: u16,
  jams: u8,
  who: Who,
) {
  set_time_limit(5m)
  var rng = random.new(seed)
  (drivers, times) = (grid_drivers(edit rng), patchy_jams(edit rng, jams))
  with_all = after_a_night(drivers, grid(), times, who)
  for road in 0..grid().roads.size {
    var plan = grid()
    plan.erase(road)
    for car, without in after_a_night(drivers, plan, times, who) {
      route = with_all[car].route
      expect without.route == route or route.any(street => road_of(street) == road)
    }
  }
}
