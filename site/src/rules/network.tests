import shading { vec2 }
import ./plan { Kind, ring }

test "a road is a street each way, and an erased one is nobody's exit" {
  var roads = ring()
  roads.erase(2)
  network = Network.of(roads)
  expect network.streets[0] == Street { from: 0, to: 1, ticks: 20, flow: 14, room: 680 }
  expect network.streets[1] == Street { from: 1, to: 0, ticks: 20, flow: 14, room: 680 }
  expect network.exits == [[0], [1, 2], [3, 7, 8], [6], [9]]
}

test "each lane, up to the sixth, adds as much room and flow as the first" {
  // The ticks, the flow and the room of one lane that's five units long.
  (kind, ticks, flow, room) = each(
    (Kind.side_street, 18, 4, 150),
    (Kind.avenue, 10, 7, 170),
    (Kind.parkway, 9, 7, 170),
    (Kind.old_bridge, 10, 8, 170),
    (Kind.new_road, 7, 7, 170),
  )
  var roads = Plan {
    junctions: [vec2(1, 1), vec2(4, 5)],
    roads: [Road { from: 0, to: 1, kind, lanes: 1 }],
  }

  for lanes in 1..=6 {
    if lanes > 1 { roads.widen(0) }
    expect Network.of(roads).streets == [
      Street { from: 0, to: 1, ticks, flow: flow * lanes, room: room * lanes },
      Street { from: 1, to: 0, ticks, flow: flow * lanes, room: room * lanes },
    ]
  }
}

test "a road of no length still takes a tick, and has room for a car in each lane" {
  var roads = ring()
  roads.junctions[1] = roads.junctions[0]
  expect Network.of(roads).streets[0] == Street { from: 0, to: 1, ticks: 1, flow: 14, room: 2 }
}
