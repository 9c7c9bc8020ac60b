// A slow, plain morning to compare with the real one. The claims say what a car may do, and would
// all hold if none ever moved. This checks that each one goes as soon as it can.
import ./clock { Ticks }
import ./driver { Driver }
import ./morning { Morning, driver_along, loop_of }
import ./network { Network }
import ./traffic { Place, StreetId }
import ./travel_times { TravelTimes }

// `moves` has when the car entered each street, and then when it got to work. There are no queues:
// a car takes a ticket at each move, and the lowest ticket on a street goes first.
type PlainCar { driver: Driver, moves: List<Ticks> = [], tickets: List<Int> = [] }

fn PlainCar.place_after(self, move_count: Int) -> Place {
  if move_count == 0 { return :home }
  if @driver.route.get(move_count - 1) is some(street) { :street(street) } else { :work }
}

fn PlainCar.place(self) -> Place { @place_after(@moves.size) }

fn move_if_there_is_room(edit cars: [PlainCar], id: Size, now: Ticks, network: Network) {
  next = cars[id].place_after(cars[id].moves.size + 1)
  already_there = cars.count(car => car.place() == next)
  if next is :street(street) and already_there == network.streets[street].room { return }
  cars[id].moves.push(now)
  ticket = cars.sum(car => car.moves.size)
  cars[id].tickets.push(ticket)
}

// A place where cars wait: on a street, or at home by one.
type Line { street: StreetId, is_at_home: Bool }

fn PlainCar.line_after(self, move_count: Int) -> Line? {
  Line { street: try @driver.route.get(max(move_count - 1, 0)), is_at_home: move_count == 0 }
}

fn last_ticket_out_of(line: Line, cars: [PlainCar]) -> Int {
  var last = 0
  for car in cars {
    for move, ticket in car.tickets {
      if car.line_after(move) == line { last = max(last, ticket) }
    }
  }

  last
}

fn plain_tick(edit cars: [PlainCar], now: Ticks, network: Network) {
  for junction in 0..network.exits.size {
    var lines = List<Line>()
    for id, street in network.streets {
      if street.from == junction { lines.push(Line { street: id, is_at_home: true }) }
      if street.to == junction { lines.push(Line { street: id, is_at_home: false }) }
    }

    for line in lines.sorted_by(line => last_ticket_out_of(line, cars)) {
      take_turn(edit cars, line, now, network)
    }
  }
}

fn take_turn(edit cars: [PlainCar], line: Line, now: Ticks, network: Network) {
  (ids, street) = (List.filled_by(cars.size, id => id), network.streets[line.street])
  most = if line.is_at_home { cars.size } else { street.flow }
  for _ in 0..most {
    here = ids.filter(id => cars[id].line_after(cars[id].moves.size) == line)
    first = here.min_by(id => cars[id].tickets.last() else id) else break
    ready = cars[first].moves.last().map(entered => entered + street.ticks)
      else cars[first].driver.trip.leaves
    if now >= ready { move_if_there_is_room(edit cars, first, now, network) }
  }
}

// The average for the cars that entered a street in the same sixty ticks as `time`, unless it
// would take longer for those that entered before them to leave.
fn plain_time(cars: [PlainCar], street: StreetId, time: Ticks, network: Network) -> Int {
  when_empty = network.streets[street].ticks
  var taken = List<Int>(), wait = 0
  for car in cars {
    for leg, entered in car.moves {
      if car.driver.route.get(leg) != street { continue }
      left = car.moves.get(leg + 1) else max(clock.noon, entered + when_empty)
      if entered / 60 == time / 60 { taken.push(left - entered) }
      if entered / 60 < time / 60 { wait = max(wait, left - time) }
    }
  }

  max(wait, if taken.is_empty() { when_empty } else { taken.sum() / taken.size })
}

type Few = Int where 1 <= it <= 4

// `delay` is how long after the first possible tick it leaves, and `legs` how many streets it
// takes.
type Outing { delay: Few, legs: Few, streets: [Few; 4] }

test "every car moves when it does in a plain morning, and is timed the same" (
  sizes: [(Few, Few, Few); 4],
  outings: [Outing; 10],
) {
  set_time_limit(2m)

  // The rush runs over the end of the first four minutes, or into noon.
  start = each(55, clock.noon - 12)
  network = loop_of(sizes.map(size => (Size(size.0), Size(size.1), Size(size.2))))
  drivers = outings.sorted_by(outing => outing.delay).map(outing => {
    route = outing.streets[..outing.legs].map(street => Size(street - 1))
    driver_along(route, leaves: start + outing.delay)
  })

  var morning = Morning(network, drivers.size), cars = drivers.map(driver => PlainCar { driver })
  for now in 0..clock.noon {
    if cars.all(car => car.place() is :work) { break }
    expect not morning.is_over()
    morning.tick(network, drivers)
    if now >= start { plain_tick(edit cars, now, network) }
    expect morning.traffic.places == cars.map(car => car.place())
  }

  expect morning.is_over()
  for id, car in cars {
    until = car.moves.get(car.driver.route.size) else clock.noon
    expect morning.commute(id, car.driver) == until - car.driver.trip.leaves
  }

  times = TravelTimes { network, stopwatch: morning.stopwatch }
  for id, street in network.streets {
    for time in [start, start + 60, start + 120] {
      expect times.along(id, time) == plain_time(cars, id, min(time, clock.noon - 1), network)
      expect times.along(id, time) >= street.ticks
    }
  }
}
