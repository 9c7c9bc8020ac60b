import ./plan { ring }

test "a road is a street each way, and an erased one is nobody's exit" {
  var roads = ring()
  roads.erase(2)
  network = Network.of(roads)
  expect network.streets[0] == Street { from: 0, to: 1, ticks: 20, flow: 14, room: 680 }
  expect network.streets[1] == Street { from: 1, to: 0, ticks: 20, flow: 14, room: 680 }
  expect network.exits == [[0], [1, 2], [3, 7, 8], [6], [9]]
}
