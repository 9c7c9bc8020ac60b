// How long each street took on one morning, which is all that drivers know when they reconsider.
import ./clock { Ticks }
import ./network { Network }
import ./plan { JunctionId }
import ./traffic { CarId, StreetId }

// Times are averaged over the cars that entered a street in one period.
const period = 4 * clock.minute
const period_count = clock.noon / period

fn slot(street: StreetId, entered: Ticks) -> Size {
  street * period_count + min(entered / period, period_count - 1)
}

// One car's time on one street.
pub data Passage { car: CarId, street: StreetId, entered: Ticks, left: Ticks }

// Collects a morning's times as the cars go by. For each slot it keeps a total, a count, and when
// the cars from earlier periods had `cleared` the street. `passages` has all that it was told, and
// exists only in proofs. A page packs lists of i32s. It would copy lists of Sizes each frame, and
// lists of u32s too, now that it has a data table.
pub type Stopwatch {
  ticks: List<i32>,
  cars: List<i32>,
  cleared: List<i32>,
  pub readonly passages: ProofOnly<List<Passage>> = proof_only([]),
}
  claim @ticks.size == @cars.size == @cleared.size
  claim every at: Size {
    (@cars.get(at) else 0) == in_slot(at, @passages).size
      and (@ticks.get(at) else 0) == total_time(in_slot(at, @passages))
  }
  claim every at: Size {
    (@cleared.get(at) else 0) == last_left(running_into(at, @passages))
  }

spec fn in_slot(at: Int, passages: [Passage]) -> [Passage] {
  passages.filter(passage => passage.street * period_count + period_of(passage.entered) == at)
}

spec fn running_into(at: Int, passages: [Passage]) -> [Passage] {
  passages.filter(
    passage => period_of(passage.entered)
      < at - passage.street * period_count
      <= period_of(passage.left)
  )
}

spec fn last_left(passages: [Passage]) -> Int {
  claim every passage in passages { passage.left <= result }

  last = passages.last() else return 0
  max(last_left(passages[..passages.size - 1]), last.left)
}

spec fn total_time(passages: [Passage]) -> Int {
  passages.sum(passage => passage.left - passage.entered)
}

// Which four minutes of the morning a time is in. From noon on, it counts as the last.
spec fn period_of(time: Int) -> Int { min(time, clock.noon - 1) / (4 * clock.minute) }

pub fn Stopwatch.new(street_count: Size) -> Stopwatch {
  claim result.passages.is_empty()

  slots = street_count * period_count
  Stopwatch {
    ticks: List.filled(slots, 0),
    cars: List.filled(slots, 0),
    cleared: List.filled(slots, 0),
  }
}

pub fn Stopwatch.record(edit self, car: CarId, street: StreetId, entered: Ticks, left: Ticks) {
  spec passage = Passage { car, street, entered, left }
  claim @passages == old @passages + [passage]

  at = slot(street, entered)
  @ticks[at] += i32(left - entered)
  @cars[at] += 1
  for later in at + 1..=slot(street, left) {
    invariant every other, time in old @cleared {
      @cleared[other] == if at < other < later { max(time, left) } else { time }
    }

    @cleared[later] = max(@cleared[later], i32(left))
  }

  @passages = proof_only(@passages + [passage])
}

// `network` has tomorrow's streets. So a street that's being erased can't be driven at all, and a
// new one counts as empty, as does any other while nobody was on it.
pub data TravelTimes { network: Network, stopwatch: Stopwatch }

pub fn TravelTimes.of_empty_streets(take network: Network) -> TravelTimes {
  TravelTimes { network, stopwatch: Stopwatch(0) }
}

pub fn TravelTimes.along(self, street: StreetId, entered: Ticks) -> Ticks {
  claim result == @street_time(street, entered)

  // Nobody expects to get off a street ahead of a car that was on it before these four minutes.
  claim every passage in @stopwatch.passages {
    if passage.street == street and period_of(passage.entered) < period_of(entered) {
      entered + result >= passage.left
    }
  }

  at = slot(street, entered)
  cars = @stopwatch.cars.get(at) else 0
  average = if cars == 0 { @network.streets[street].ticks } else { @stopwatch.ticks[at] / cars }
  max(average, (@stopwatch.cleared.get(at) else 0) - entered)
}

// The average time, or the wait for the cars that were already there, whichever is longer.
spec fn TravelTimes.street_time(self, street: StreetId, entered: Int) -> Int {
  ahead = running_into(street * period_count + period_of(entered), @stopwatch.passages)
  max(@average_time(street, entered), last_left(ahead) - entered)
}

// The average, rounded down, for the cars that entered this street in the same four minutes.
spec fn TravelTimes.average_time(self, street: StreetId, entered: Int) -> Int {
  alike = @stopwatch.passages.filter(
    passage => passage.street == street and period_of(passage.entered) == period_of(entered)
  )
  if alike.is_empty() { return @network.streets.get(street)?.ticks else 0 }
  total_time(alike) / alike.size
}

// The sum of the times of a route's first legs, each taken from when the one before it ends.
pub spec fn TravelTimes.route_time(self, legs: Int, route: [StreetId], leaves: Ticks) -> Int {
  require 0 <= legs <= route.size

  if legs == 0 { return 0 }
  so_far = @route_time(legs - 1, route, leaves)
  so_far + @street_time(route[legs - 1], leaves + so_far)
}

// Where a street's average drops from one period to the next, `along` lets a car off it sooner for
// having entered it later. An outlook holds such a car back. For each slot, `not_before` has the
// latest that entering in an earlier period would have got anyone off the street.
pub type Outlook { pub readonly times: TravelTimes, not_before: List<i32> }

pub fn Outlook.of(take times: TravelTimes) -> Outlook {
  var not_before: List<i32> = List.filled(times.network.streets.size * period_count, 0)
  for street in 0..times.network.streets.size {
    var latest = 0
    for start in period..clock.noon by period {
      latest = max(latest, start - 1 + times.along(street, start - 1))
      not_before[slot(street, start)] = i32(latest)
    }
  }

  Outlook { times, not_before }
}

pub fn Outlook.along(self, street: StreetId, entered: Ticks) -> Ticks {
  max(@times.along(street, entered), @not_before[slot(street, entered)] - entered)
}

pub data Trip { home: JunctionId, job: JunctionId, leaves: Ticks }

// When a route would have got someone to work. It's none unless the route leads from the home to
// the job, along open streets that join end to end.
pub fn TravelTimes.arrival(self, trip: Trip, route: [StreetId]) -> Ticks? {
  claim (result is not none) == leads_to_work(route, trip, @network)
  claim if result is some(time) {
    time == trip.leaves + @route_time(route.size, route, trip.leaves)
  }

  var junction = trip.home, now = trip.leaves
  for leg, id in route {
    // The legs so far join up, and end at `junction`.
    invariant joins_up(leg, route, trip, @network)
    invariant junction == junction_after(leg, route, trip, @network)

    // Their times add up to `now`.
    invariant now == trip.leaves + @route_time(leg, route, trip.leaves)

    street = try @network.streets.get(id)
    if street.from != junction or not street.is_open() { return none }
    junction = street.to
    now += @along(id, now)
  }

  if junction == trip.job { now } else { none }
}

pub spec fn leads_to_work(route: [StreetId], trip: Trip, network: Network) -> Bool {
  joins_up(route.size, route, trip, network)
    and junction_after(route.size, route, trip, network) == trip.job
}

// Each of the route's first legs is an open street, which starts where the one before it ended.
spec fn joins_up(legs: Int, route: [StreetId], trip: Trip, network: Network) -> Bool {
  require 0 <= legs <= route.size

  every leg in 0..legs {
    network.streets.get(route[leg]) is some(street)
      and street.room > 0
      and street.from == junction_after(leg, route, trip, network)
  }
}

spec fn junction_after(legs: Int, route: [StreetId], trip: Trip, network: Network) -> JunctionId? {
  if legs == 0 { trip.home } else { network.streets.get(try route.get(legs - 1))?.to }
}
