// Several lines of cars want the same full street.
import random
import ./morning { Morning, driver_along }
import ./network { Network, Street }

// The streets all meet at one junction, and each has another to itself.
fn network_of(streets: [Street]) -> Network {
  var exits = List.filled(streets.size + 1, List<Size>())
  for id, street in streets { exits[street.from].push(id) }
  Network { streets, exits }
}

test "two queues for a full street take turns" {
  bridge = Street { from: 1, to: 0, ticks: 2, flow: 1, room: 1 }
  avenue = Street { from: 2, to: 1, ticks: 1, flow: 9, room: 9 }
  network = network_of([bridge, avenue, Street { ..avenue, from: 3 }])
  drivers = List.filled(4, driver_along([1, 0])) + List.filled(4, driver_along([2, 0]))
  var morning = Morning(network, drivers.size)
  while not morning.is_over() { morning.tick(network, drivers) }

  by_arrival = List.filled_by(8, car => car).sorted_by(car => morning.progress[car].since)
  expect by_arrival.map(car => drivers[car].route[0]).chunks(2).all(pair => pair[0] != pair[1])
}

type Few = Int where 1 <= it <= 4
type Measures { ticks: Few, flow: Few, room: Few }

// Lines 1 to 3 are streets that lead to a bridge, and line 4 is the driveways at its foot.
type Outing { line: Few, delay: Few }

test "while a car waits for a street, no other line gets two turns at it" (
  numbering: u16,
  measures: [Measures; 4],
  outings: [Outing; 30],
) {
  set_time_limit(2m)
  var rng = random.new(numbering)
  var ids: List<Size> = [0, 1, 2, 3]
  var junctions: List<Size> = [0, 1, 2, 3, 4]
  rng.shuffle(edit ids)
  rng.shuffle(edit junctions)
  (bridge, foot) = (ids[0], junctions[4])
  streets = List.filled_by(4, id => {
    (from, to) = if id == bridge { (foot, junctions[id]) } else { (junctions[id], foot) }
    Measures { ticks, flow, room } = measures[id]
    Street { from, to, ticks, flow, room }
  })

  network = network_of(streets)
  cars = outings.sorted_by(outing => outing.delay)
  drivers = cars.map(car => {
    route: List<Size> = if ids.get(car.line) is some(feeder) { [feeder, bridge] } else { [bridge] }
    driver_along(route, leaves: car.delay)
  })

  // `passed_by` has the lines that have gone since each car was ready to.
  var morning = Morning(network, cars.size), passed_by = List.filled(cars.size, List<Few>())
  while not morning.is_over() {
    before = copy morning
    morning.tick(network, drivers)

    var gone = Set<Few>(), held = List<Size>()
    for id, car in cars {
      (was, place) = (before.traffic.places[id], morning.traffic.places[id])
      if place != was and place == :street(bridge) { gone.add(car.line) }
      was_ready = match was {
        :home => car.line == 4 and car.delay <= before.now
        :street(street) => street != bridge
          and before.traffic.queues[street].cars.first() == id
          and before.progress[id].since + streets[street].ticks <= before.now
        :work => false
      }

      if place == was and was_ready { held.push(id) }
    }

    for id in held {
      if gone.has(cars[id].line) {
        passed_by[id].clear()
        continue
      }

      for line in gone {
        expect not passed_by[id].has(line)
        passed_by[id].push(line)
      }
    }
  }

  expect morning.at_work == cars.size
}
