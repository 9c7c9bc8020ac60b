import ./plan { ring }
import ./travel_times { Stopwatch, across_the_ring, by_avenues, by_side_streets, with_slow_avenue }

fn proposal(trip: Trip, times: TravelTimes, to_beat: Ticks? = none) -> List<StreetId>? {
  var router = Router(times)
  router.propose(trip, to_beat)
}

test "a route avoids a jam, unless that will have cleared by the time the driver gets there" {
  expect proposal(across_the_ring, with_slow_avenue(20)) == by_avenues
  expect proposal(across_the_ring, with_slow_avenue(90)) == by_side_streets
  expect proposal(Trip { ..across_the_ring, leaves: 80 }, with_slow_avenue(90)) == by_avenues
}

// This driver would get to the jam at 65 and be through it by 90. One who got there at 59 would
// take until 149, and the side streets take until 117.
test "a search doesn't count on overtaking, so it may miss a route but never proposes a slower one" {
  (trip, times) = (Trip { ..across_the_ring, leaves: 45 }, with_slow_avenue(90))
  expect proposal(trip, times) == by_side_streets
  expect proposal(trip, times, to_beat: times.arrival(trip, by_avenues)) is none
  expect proposal(trip, times, to_beat: 117) is none
  expect proposal(trip, times, to_beat: 118) == by_side_streets
}

test "there's no route to a junction that no road reaches" {
  var roads = ring()
  roads.roads[4].lanes = 0
  times = TravelTimes.of_empty_streets(Network.of(roads))
  expect proposal(Trip { home: 0, job: 4, leaves: 0 }, times) is none
}

// Tries every way on from the trip's home that has no more than so many streets.
fn soonest_arrival(trip: Trip, times: TravelTimes, streets_left: Size) -> Ticks? {
  if trip.home == trip.job { return trip.leaves }
  if streets_left == 0 { return none }
  times.network.exits[trip.home]
    .filter_map(street => {
      home = times.network.streets[street].to
      leaves = trip.leaves + times.along(street, trip.leaves)
      soonest_arrival(Trip { home, job: trip.job, leaves }, times, streets_left - 1)
    })
    .min()
}

test "in steady jams, no route is quicker than the proposal" (delays: [u8; 14], home: u8, job: u8) {
  var roads = ring(), stopwatch = Stopwatch(14)
  roads.draw(1, 3)
  roads.draw(0, 4)
  network = Network.of(roads)
  for id, street in network.streets {
    for entered in 0..clock.noon by 60 {
      left = entered + street.ticks + delays[id]
      stopwatch.record(0, id, entered, left)
    }
  }

  times = TravelTimes { network, stopwatch }
  trip = Trip { home: home % 5, job: job % 5, leaves: 0 }
  route = proposal(trip, times) else panic("the ring is connected")
  expect times.arrival(trip, route) == soonest_arrival(trip, times, 4)
}
