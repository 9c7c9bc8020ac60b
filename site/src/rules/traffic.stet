// Where every car is. Other modules can only move a car through these methods, so the claims on
// Traffic hold whatever they do.

pub type CarId = Size
pub type StreetId = Size
pub type Place = home | street(StreetId) | work

// The cars on one street, with the next to leave at the front. `room` is how many fit.
pub data Queue { cars: Deque<CarId>, room: Size }

pub type Traffic { pub readonly places: List<Place>, pub readonly queues: List<Queue> }
  // No street holds more cars than fit.
  claim every queue in @queues { queue.cars.size <= queue.room }
  // A car on a street is in that street's queue once, and in no other. A car that's at home or at
  // work is in none.
  claim every place in @places {
    if place is :street(street) { street < @queues.size }
  }
  claim every street in 0..@queues.size {
    every car: CarId {
      @queues[street].cars.count(queued => queued == car)
        == (if @places.get(car) == some(:street(street)) { 1 } else { 0 })
    }
  }

// Everyone starts at home. `rooms` says how many cars fit on each street.
pub fn Traffic.new(car_count: Size, rooms: [Size]) -> Traffic {
  claim result.places.size == car_count and result.places.all(place => place == :home)
  claim result.rooms() == rooms

  Traffic {
    places: List.filled(car_count, Place.home),
    queues: rooms.map(room => Queue { cars: Deque(), room }),
  }
}

pub spec fn Traffic.rooms(self) -> [Size] { @queues.map(queue => queue.room) }

// A street's cars, from the front to the back.
pub spec fn Traffic.line(self, street: Int) -> [CarId] {
  if @queues.get(street) is some(queue) { queue.cars.items() } else { [] }
}

pub fn Queue.is_full(self) -> Bool { @cars.size >= @room }

// Moves a car from its home to the back of a street, unless that street is full.
pub fn Traffic.set_out(edit self, car: CarId, street: StreetId) -> Bool {
  require @places[car] == :home
  claim result == old (@queues[street].cars.size < @queues[street].room)
  claim if result { @queues[street].cars.last() == car } else { identical(self, old self) }
  claim only_moves(car, old @places, @places)
  claim if result {
    @places[car] == :street(street) and keeps_order(old self, self, car, none, street)
  }

  if @queues[street].is_full() { return false }
  @queues[street].cars.push_back(car)
  @places[car] = :street(street)
  true
}

// Moves the car at the front of one street to the back of another, unless that one is full.
pub fn Traffic.turn(edit self, from: StreetId, to: StreetId) -> Bool {
  require @queues[from].cars.size > 0
  spec first = old @queues[from].cars[0]
  claim result == old (@queues[to].cars.size < @queues[to].room)
  claim if result { @queues[to].cars.last() == first } else { identical(self, old self) }
  claim only_moves(first, old @places, @places)
  claim if result {
    @places[first] == :street(to) and keeps_order(old self, self, first, from, to)
  }

  if @queues[to].is_full() { return false }
  car = @queues[from].cars.pop_front() else never
  @queues[to].cars.push_back(car)
  @places[car] = :street(to)
  true
}

// Parks the car at the front of a street at its job.
pub fn Traffic.arrive(edit self, from: StreetId) {
  require @queues[from].cars.size > 0
  spec first = old @queues[from].cars[0]
  claim @places[first] == :work
  claim only_moves(first, old @places, @places)
  claim keeps_order(old self, self, first, from, none)

  car = @queues[from].cars.pop_front() else never
  @places[car] = :work
}

// No car has appeared or vanished, and all but one are where they were.
spec fn only_moves(car: Int, before: [Place], after: [Place]) -> Bool {
  after.size == before.size
    and every other in 0..before.size { other == car or after[other] == before[other] }
}

// The queues are just as they were, except that one may have lost its first car, and one may have
// gained this car at the back.
spec fn keeps_order(
  before: Traffic,
  after: Traffic,
  car: CarId,
  from: StreetId?,
  to: StreetId?,
) -> Bool {
  every street: StreetId {
    stayed =
      before.line(street)[min(if from == street { 1 } else { 0 }, before.line(street).size)..]
    after.line(street) == if to == street { stayed + [car] } else { stayed }
  }
}

// The car at the front of a street is nowhere else in that queue or in any other.
pub proof fn first_car_is_unique(traffic: Traffic, from: StreetId) {
  require traffic.line(from).size > 0
  claim every street: StreetId {
    every position, car in traffic.line(street) {
      (car == traffic.line(from)[0]) == (street == from and position == 0)
    }
  }
}
