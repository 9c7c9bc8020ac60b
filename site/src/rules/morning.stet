// One morning's rush. A car can leave a street once it has driven the street's length and reached
// the front of the queue, if the street's flow allows and the next street has room.
import ./clock { Ticks }
import ./driver { Driver }
import ./highway_code {
  departures, has_moved_up, is_one_tick, is_part_of_a_tick, nobody_overtakes, parts_join,
  passages_of, stranded,
}
import ./network { Network }
import ./traffic { CarId, StreetId, Traffic, first_car_is_unique }
import ./travel_times { Stopwatch }
import ./turns { Approach, Turns }

// `leg` counts the streets that a car has finished, and `since` is when it got to where it is.
pub data Progress { leg: Size = 0, since: Ticks = 0 }

// `driveways` has the cars that are ready to leave by each street. They're at home until it has
// room.
pub type Morning {
  pub readonly now: Ticks = 0,
  pub readonly traffic: Traffic,
  pub readonly progress: List<Progress>,
  pub readonly stopwatch: Stopwatch,
  pub readonly at_work: Size = 0,
  next_to_wake: CarId = 0,
  driveways: List<Deque<CarId>>,
  turns: Turns,
}
  claim @progress.size == @traffic.places.size
  claim @at_work == @traffic.places.count(place => place == :work)
  // Only real cars are timed, so the rule for each car's times covers all that the stopwatch has.
  claim every passage in @stopwatch.passages { passage.car < @progress.size }

// Each car is on the street that comes next in its own driver's route. It's at home only if it has
// finished none of them, and at work only if it has finished them all.
pub spec fn Morning.follows_routes(self, drivers: [Driver]) -> Bool {
  @progress.size == drivers.size and every car in 0..drivers.size {
    match @traffic.places[car] {
      :home => @progress[car].leg == 0
      :street(street) => drivers[car].route.get(@progress[car].leg) == street
      :work => @progress[car].leg == drivers[car].route.size
    }
  }
}

// It's six o'clock, everyone is at home, and nothing has been timed.
pub spec fn Morning.is_fresh(self) -> Bool {
  @now == 0 and @traffic.places.all(place => place == :home) and @stopwatch.passages.is_empty()
}

pub fn Morning.new(network: Network, car_count: Size) -> Morning {
  Morning {
    traffic: Traffic(car_count, network.streets.map(street => street.room)),
    progress: List.filled(car_count, Progress {}),
    stopwatch: Stopwatch(network.streets.size),
    driveways: List.filled(network.streets.size, Deque<CarId>()),
    turns: Turns(network),
  }
}

pub fn Morning.at_home(self) -> Int {
  @progress.size - @next_to_wake + @driveways.sum(cars => cars.size)
}

pub fn Morning.on_the_road(self) -> Int { @traffic.queues.sum(queue => queue.cars.size) }

pub fn Morning.is_over(self) -> Bool { @at_work == @progress.size or @now >= clock.noon }

// The time from being ready to leave until getting to work, or until now if the car hasn't.
pub fn Morning.commute(self, car: CarId, driver: Driver) -> Ticks {
  until = if @traffic.places[car] is :work { @progress[car].since } else { @now }
  max(until - driver.trip.leaves, 0)
}

// The drivers have to be in order of when they leave.
pub fn Morning.tick(edit self, network: Network, drivers: [Driver]) {
  proved require @follows_routes(drivers)
  claim @follows_routes(drivers)
  claim is_one_tick(old self, self, network)
  claim nobody_overtakes(old self, self, network)

  @move_cars(network, drivers)
  spec moved = self
  @now += 1
  if @now == clock.noon { @time_stranded_cars(network) }
  prove every id in 0..network.streets.size {
    has_moved_up(departures(id, old self, moved), id, old self, self)
  }
}

fn Morning.move_cars(edit self, network: Network, drivers: [Driver]) {
  proved require @follows_routes(drivers)
  claim @follows_routes(drivers) and is_part_of_a_tick(old self, self, network)
  claim every id, street in network.streets { departures(id, old self, self) <= street.flow }

  @wake(drivers)
  order = @turns.order.filter(approach => @has_cars(approach))
  prove every id: StreetId { order.count(approach => approach == :street(id)) <= 1 }
  for turn, approach in order {
    // No car has left a street that has yet to have its turn.
    invariant every id, street in network.streets {
      has_had_turn = order[..turn].count(other => other == :street(id)) > 0
      departures(id, old self, self) <= (if has_had_turn { street.flow } else { 0 })
    }

    spec earlier = self
    match approach {
      :street(id) => @release(id, network, drivers)
      :driveways(id) => @leave_homes(id, network, drivers)
    }

    proof parts_join(old self, earlier, self, network)
  }
}

fn Morning.wake(edit self, drivers: [Driver]) {
  while drivers.get(@next_to_wake) is some(driver) and driver.trip.leaves <= @now {
    @driveways[driver.route[0]].push_back(@next_to_wake)
    @next_to_wake += 1
  }
}

fn Morning.has_cars(self, approach: Approach) -> Bool {
  match approach {
    :street(id) => not @traffic.queues[id].cars.is_empty()
    :driveways(id) => not @driveways[id].is_empty()
  }
}

// Lets as many cars out of a street's driveways as it has room for.
fn Morning.leave_homes(edit self, id: StreetId, network: Network, drivers: [Driver]) {
  proved require @follows_routes(drivers)
  claim @follows_routes(drivers) and is_part_of_a_tick(old self, self, network)
  claim identical(@stopwatch, old @stopwatch)

  while @driveways[id].first() is some(car) {
    invariant @follows_routes(drivers) and is_part_of_a_tick(old self, self, network)

    if not @traffic.set_out(car, drivers[car].route[0]) { return }
    _ = @driveways[id].pop_front()
    @turns.send_to_back(:driveways(id), network)
    @progress[car].since = @now
  }
}

// Lets cars off the front of a street. One that can't go holds up all of those behind it.
fn Morning.release(edit self, id: StreetId, network: Network, drivers: [Driver]) {
  proved require @follows_routes(drivers)
  claim @follows_routes(drivers) and is_part_of_a_tick(old self, self, network)
  claim every street: StreetId {
    departures(street, old self, self) <= (if street == id { network.streets[id].flow } else { 0 })
  }

  for gone in 0..network.streets[id].flow {
    invariant every street: StreetId {
      departures(street, old self, self) == (if street == id { gone } else { 0 })
    }

    spec earlier = self
    if not @move_first_car(id, network, drivers) { return }
    proof parts_join(old self, earlier, self, network)
  }
}

// Returns false if the street has no car that can go.
fn Morning.move_first_car(edit self, id: StreetId, network: Network, drivers: [Driver]) -> Bool {
  proved require @follows_routes(drivers)
  claim @follows_routes(drivers) and is_part_of_a_tick(old self, self, network)
  claim result or identical(self, old self)
  claim every street: StreetId {
    departures(street, old self, self) == (if result and street == id { 1 } else { 0 })
  }

  car = @traffic.queues[id].cars.first() else return false
  proof first_car_is_unique(@traffic, id)
  (leg, since) = (@progress[car].leg, @progress[car].since)
  if @now < since + network.streets[id].ticks { return false }

  if drivers[car].route.get(leg + 1) is some(next) {
    if not @traffic.turn(id, next) { return false }
  } else {
    @traffic.arrive(id)
    @at_work += 1
  }

  @turns.send_to_back(:street(id), network)
  @stopwatch.record(car, id, since, @now)
  @progress[car].leg += 1
  @progress[car].since = @now
  true
}

// Without this, a street that nobody ever got out of would seem to have been empty. A car that has
// only just entered counts as taking the street's full time, or the street would seem a shortcut.
fn Morning.time_stranded_cars(edit self, network: Network) {
  require @now == clock.noon
  claim identical(self, Morning { ..old self, stopwatch: @stopwatch })
  claim every car in 0..@progress.size {
    passages_of(car, self) == old (passages_of(car, self) + stranded(car, self, network))
  }

  for car, place in @traffic.places {
    // The cars before this one have been timed.
    invariant every other in 0..@progress.size {
      timed = if other < car { stranded(other, old self, network) } else { [] }
      passages_of(other, self) == passages_of(other, old self) + timed
    }

    :street(street) = place else continue
    entered = @progress[car].since
    left = max(@now, entered + network.streets[street].ticks)
    @stopwatch.record(car, street, entered, left)
  }
}
