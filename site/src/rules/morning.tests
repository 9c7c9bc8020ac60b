import ./network { Street }
import ./travel_times { TravelTimes, Trip }

// Streets that run round a loop, each given as its ticks, its flow and its room.
pub fn loop_of(sizes: [(Ticks, Size, Size)]) -> Network {
  Network {
    streets: List.filled_by(sizes.size, id => {
      (ticks, flow, room) = sizes[id]
      Street { from: id, to: (id + 1) % sizes.size, ticks, flow, room }
    }),
    exits: List.filled_by(sizes.size, id => [id]),
  }
}

pub fn driver_along(route: [StreetId], leaves: Ticks = 0) -> Driver {
  Driver(Trip { home: 0, job: 0, leaves }, route)
}

fn drive(network: Network, drivers: [Driver]) -> Morning {
  var morning = Morning(network, drivers.size)
  while not morning.is_over() {
    morning.tick(network, drivers)
    expect morning.at_home() == morning.traffic.places.count(place => place is :home)
    expect morning.at_work == morning.traffic.places.count(place => place is :work)
    expect morning.at_home() + morning.on_the_road() + morning.at_work == drivers.size
  }

  morning
}

fn commutes(network: Network, drivers: [Driver]) -> List<Ticks> {
  morning = drive(network, drivers)
  List.filled_by(drivers.size, car => morning.commute(car, drivers[car]))
}

test "a lone car takes the sum of its streets' times" {
  expect commutes(loop_of([(5, 1, 1), (7, 1, 1)]), [driver_along([0, 1], leaves: 3)]) == [12]
}

test "a street lets only so many cars out in a tick, in the order they came" {
  expect commutes(loop_of([(5, 2, 9)]), List.filled(5, driver_along([0]))) == [5, 5, 6, 6, 7]
}

test "waiting in the driveway for a full street is part of a commute" {
  expect commutes(loop_of([(5, 9, 1)]), List.filled(2, driver_along([0]))) == [5, 10]
}

test "a queue for a full street holds up a car that isn't going there" {
  drivers = [driver_along([0, 1]), driver_along([0, 1]), driver_along([0])]
  expect commutes(loop_of([(5, 9, 9), (20, 9, 1)]), drivers) == [25, 45, 25]
}

test "gridlock ends at noon, and its streets are remembered as slow" {
  network = loop_of([(5, 1, 1), (5, 1, 1)])
  morning = drive(network, [driver_along([0, 1]), driver_along([1, 0])])
  expect morning.now == clock.noon and morning.on_the_road() == 2
  expect TravelTimes { network, stopwatch: morning.stopwatch }.along(0, 0) == clock.noon
}

test "a street that a car has just entered at noon doesn't seem quicker than when it's empty" {
  network = loop_of([(clock.noon - 2, 1, 1), (50, 1, 1)])
  morning = drive(network, [driver_along([0, 1])])
  expect morning.traffic.places == [:street(1)]
  expect TravelTimes { network, stopwatch: morning.stopwatch }.along(1, clock.noon - 2) == 50
}

type Few = Int where 1 <= it <= 4

test "no car beats the empty streets' time" (a: (Few, Few, Few), b: (Few, Few, Few), cars: u8) {
  network = loop_of([(a.0, a.1, a.2), (b.0, b.1, b.2)])
  drivers = List.filled_by(cars % 30, car => driver_along([0, 1], leaves: car / 3))
  expect commutes(network, drivers).all(ticks => a.0 + b.0 <= ticks < clock.hour)
}
