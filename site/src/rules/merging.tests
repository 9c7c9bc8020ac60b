// Several lines of cars want the same full street.
import ./morning { Morning, driver_along }
import ./network { Network, Street }

test "two queues for a full street take turns" {
  bridge = Street { from: 1, to: 0, ticks: 2, flow: 1, room: 1 }
  avenue = Street { from: 2, to: 1, ticks: 1, flow: 9, room: 9 }
  network = Network { streets: [bridge, avenue, Street { ..avenue, from: 3 }], exits: [] }
  drivers = List.filled(4, driver_along([1, 0])) + List.filled(4, driver_along([2, 0]))
  var morning = Morning(network, drivers.size)
  while not morning.is_over() { morning.tick(network, drivers) }

  by_arrival = List.filled_by(8, car => car).sorted_by(car => morning.progress[car].since)
  expect by_arrival.map(car => drivers[car].route[0]).chunks(2).all(pair => pair[0] != pair[1])
}
