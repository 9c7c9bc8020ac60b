// A slow, plain morning to compare with the real one. The claims say what a car may do, and would
// all hold if none ever moved. This checks that each one goes as soon as it can.
import ./clock { Ticks }
import ./driver { Driver }
import ./morning { Morning, driver_along, loop_of }
import ./network { Network }
import ./traffic { Place, StreetId }
import ./travel_times { TravelTimes }

// `moves` has when the car entered each street, and then when it got to work. There are no queues:
// a car takes a ticket at each move, and the lowest ticket on a street goes first.
type PlainCar { driver: Driver, moves: List<Ticks> = [], ticket: Int = 0 }

fn PlainCar.place_after(self, move_count: Int) -> Place {
  if move_count == 0 { return :home }
  if @driver.route.get(move_count - 1) is some(street) { :street(street) } else { :work }
}

fn PlainCar.place(self) -> Place { @place_after(@moves.size) }

fn move_if_there_is_room(edit cars: [PlainCar], id: Size, now: Ticks, network: Network) {
  next = cars[id].place_after(cars[id].moves.size + 1)
  already_there = cars.count(car => car.place() == next)
  if next is :street(street) and already_there == network.streets[street].room { return }
  cars[id].moves.push(now)
  cars[id].ticket = cars.sum(car => car.moves.size)
}

fn plain_tick(edit cars: [PlainCar], now: Ticks, network: Network) {
  ids = List.filled_by(cars.size, id => id)
  for id in ids.filter(id => cars[id].place() is :home and cars[id].driver.trip.leaves <= now) {
    move_if_there_is_room(edit cars, id, now, network)
  }

  streets = List.filled_by(network.streets.size, id => id)
  for street in if now % 2 == 0 { streets } else { streets.reversed() } {
    for _ in 0..network.streets[street].flow {
      here = ids.filter(id => cars[id].place() == :street(street))
      first = here.min_by(id => cars[id].ticket) else break
      entered = cars[first].moves.last() else panic("a car on a street has moved")
      if now - entered >= network.streets[street].ticks {
        move_if_there_is_room(edit cars, first, now, network)
      }
    }
  }
}

// The average for the cars that entered a street in the same sixty ticks as `time`.
fn plain_time(cars: [PlainCar], street: StreetId, time: Ticks, network: Network) -> Int {
  when_empty = network.streets[street].ticks
  var taken = List<Int>()
  for car in cars {
    for leg, entered in car.moves {
      if car.driver.route.get(leg) != street or entered / 60 != time / 60 { continue }
      left = car.moves.get(leg + 1) else max(clock.noon, entered + when_empty)
      taken.push(left - entered)
    }
  }

  if taken.is_empty() { when_empty } else { taken.sum() / taken.size }
}

type Few = Int where 1 <= it <= 4

// `delay` is how long after the first possible tick it leaves, and `legs` how many streets it
// takes.
type Outing { delay: Few, legs: Few, streets: [Few; 4] }

test "every car moves when it does in a plain morning, and is timed the same" (
  sizes: [(Few, Few, Few); 4],
  outings: [Outing; 10],
) {
  set_time_limit(2m)

  // The rush runs over the end of the first four minutes, or into noon.
  start = each(55, clock.noon - 12)
  network = loop_of(sizes.map(size => (Size(size.0), Size(size.1), Size(size.2))))
  drivers = outings.sorted_by(outing => outing.delay).map(outing => {
    route = outing.streets[..outing.legs].map(street => Size(street - 1))
    driver_along(route, leaves: start + outing.delay)
  })

  var morning = Morning(network, drivers.size), cars = drivers.map(driver => PlainCar { driver })
  for now in 0..clock.noon {
    if cars.all(car => car.place() is :work) { break }
    expect not morning.is_over()
    morning.tick(network, drivers)
    if now >= start { plain_tick(edit cars, now, network) }
    expect morning.traffic.places == cars.map(car => car.place())
  }

  expect morning.is_over()
  for id, car in cars {
    until = car.moves.get(car.driver.route.size) else clock.noon
    expect morning.commute(id, car.driver) == until - car.driver.trip.leaves
  }

  times = TravelTimes { network, stopwatch: morning.stopwatch }
  for id, street in network.streets {
    for time in [start, start + 60, start + 120] {
      expect times.along(id, time) == plain_time(cars, id, min(time, clock.noon - 1), network)
      expect times.along(id, time) >= street.ticks
    }
  }
}
