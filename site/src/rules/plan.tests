import shading { vec2 }

// Four junctions in a ring, with a dead end off the third. From 0 to 2, the avenues by way of 1
// are quicker than the side streets by way of 3.
//
//     0 - 1
//     |   |
//     3 - 2 - 4
pub fn ring() -> Plan {
  Plan {
    junctions: [vec2(0, 0), vec2(10, 0), vec2(10, 10), vec2(0, 10), vec2(20, 10)],
    roads: [
      Road { from: 0, to: 1, kind: :avenue, lanes: 2 },
      Road { from: 1, to: 2, kind: :avenue, lanes: 1 },
      Road { from: 0, to: 3, kind: :side_street, lanes: 1 },
      Road { from: 3, to: 2, kind: :side_street, lanes: 1 },
      Road { from: 2, to: 4, kind: :side_street, lanes: 1 },
    ],
  }
}

test "a road joins two junctions that had none between them" {
  var plan = ring()
  expect plan.draw(1, 1) fails Refusal.same_junction
  expect plan.draw(1, 0) fails Refusal.already_joined
  plan.draw(0, 2)
  expect plan.roads == ring().roads + [Road { from: 0, to: 2, kind: :new_road, lanes: 3 }]
}

test "a road widens a lane at a time, up to six" {
  var plan = ring()
  for _ in 0..4 { plan.widen(0) }
  expect plan.roads[0].lanes == 6
  expect plan.widen(0) fails Refusal.widest
}

test "the only way to somewhere can't be erased" {
  var plan = ring()
  expect plan.erase(4) fails Refusal.only_way
  plan.erase(0)
  expect plan.erase(2) fails Refusal.only_way
  expect plan.roads.map(road => Int(road.lanes)) == [0, 1, 1, 1, 1]
}

test "no drawing and erasing cuts the city in two" (edits: List<(Bool, u8, u8)>) {
  var plan = ring()
  for (draws, a, b) in edits {
    {
      if draws { plan.draw(a % 5, b % 5) } else { plan.erase(Int(a) % plan.roads.size) }
    } catch _ {}

    expect not plan.reachable_from(0).has(false)
  }
}

test "going back to an earlier plan never gives a road's position to another" {
  var plan = ring()
  plan.draw(0, 2)
  plan.erase(0)
  plan.restore(ring())
  plan.draw(1, 3)
  expect plan.roads.map(road => Int(road.lanes)) == [2, 1, 1, 1, 1, 0, 3]
}

test "changes are listed by kind, and a road that was drawn and then erased isn't one" {
  var plan = ring()
  plan.draw(0, 2)
  plan.draw(1, 3)
  plan.erase(6)
  plan.roads[0].lanes = 1
  plan.widen(1)
  plan.erase(2)
  works = plan.changes_since(ring()).map(change => change.work())
  expect works == [:narrowed, :widened, :erased, :drawn]
}
