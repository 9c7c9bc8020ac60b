// How long each street took on one morning, which is all that drivers know when they reconsider.
import ./clock { Ticks }
import ./network { Network }
import ./plan { JunctionId }
import ./traffic { StreetId }

// A street's time is the average over the cars that entered it in one period.
const period = 4 * clock.minute
const period_count = clock.noon / period

fn slot(street: StreetId, entered: Ticks) -> Size {
  street * period_count + min(entered / period, period_count - 1)
}

// Collects a morning's times as the cars go by.
pub type Stopwatch { ticks: List<Ticks>, cars: List<Size> }

pub fn Stopwatch.new(street_count: Size) -> Stopwatch {
  slots = street_count * period_count
  Stopwatch { ticks: List.filled(slots, 0), cars: List.filled(slots, 0) }
}

pub fn Stopwatch.record(edit self, street: StreetId, entered: Ticks, left: Ticks) {
  at = slot(street, entered)
  @ticks[at] += left - entered
  @cars[at] += 1
}

// `network` has tomorrow's streets. So a street that's being erased can't be driven at all, and a
// new one counts as empty, as does any other that nobody entered.
pub data TravelTimes { network: Network, stopwatch: Stopwatch }

pub fn TravelTimes.of_empty_streets(take network: Network) -> TravelTimes {
  TravelTimes { network, stopwatch: Stopwatch(0) }
}

pub fn TravelTimes.along(self, street: StreetId, entered: Ticks) -> Ticks {
  at = slot(street, entered)
  cars = @stopwatch.cars.get(at) else 0
  if cars == 0 { @network.streets[street].ticks } else { @stopwatch.ticks[at] / cars }
}

pub data Trip { home: JunctionId, job: JunctionId, leaves: Ticks }

// When a route would have got someone to work. It's none unless the route leads from the home to
// the job, along open streets that join end to end.
pub fn TravelTimes.arrival(self, trip: Trip, route: [StreetId]) -> Ticks? {
  claim (result is not none) == leads_to_work(route, trip, @network)

  var junction = trip.home, now = trip.leaves
  for leg, id in route {
    // The legs so far join up, and end at `junction`.
    invariant joins_up(leg, route, trip, @network)
    invariant junction == junction_after(leg, route, trip, @network)

    street = try @network.streets.get(id)
    if street.from != junction or not street.is_open() { return none }
    junction = street.to
    now += @along(id, now)
  }

  if junction == trip.job { now } else { none }
}

spec fn leads_to_work(route: [StreetId], trip: Trip, network: Network) -> Bool {
  joins_up(route.size, route, trip, network)
    and junction_after(route.size, route, trip, network) == trip.job
}

// Each of the route's first legs is an open street, which starts where the one before it ended.
spec fn joins_up(legs: Int, route: [StreetId], trip: Trip, network: Network) -> Bool {
  require 0 <= legs <= route.size

  every leg in 0..legs {
    network.streets.get(route[leg]) is some(street)
      and street.room > 0
      and street.from == junction_after(leg, route, trip, network)
  }
}

spec fn junction_after(legs: Int, route: [StreetId], trip: Trip, network: Network) -> JunctionId? {
  if legs == 0 { trip.home } else { network.streets.get(try route.get(legs - 1))?.to }
}
