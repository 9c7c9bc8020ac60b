import ./city { Roadworks, carry_out }
import ./plan { ring }

test "whatever the tools make passes" (history: [Roadworks; 30]) {
  var plan = ring()
  for works in history {
    // The pointer can't pick a road that has been erased.
    if works is :widen(road) and not plan.roads[Int(road) % plan.roads.size].is_open() { continue }
    carry_out(edit plan, works) catch _ {}
    expect could_be_made(plan, ring())
  }
}

test "a road that the tools couldn't have drawn doesn't pass" {
  drawn = Road { from: 0, to: 2, kind: :new_road, lanes: 3 }
  expect could_be_made(Plan { ..ring(), roads: ring().roads + [drawn] }, ring())
  road = each(
    Road { ..drawn, to: 0 },
    Road { ..drawn, to: 5 },
    Road { ..drawn, from: 1, to: 0 },
    Road { ..drawn, kind: :avenue },
    Road { ..drawn, lanes: 2 },
  )
  expect not could_be_made(Plan { ..ring(), roads: ring().roads + [road] }, ring())
}

test "nor does a plan with a road that's narrower than it began, or with a part cut off" {
  var plan = ring()
  (road, lanes) = each((0, 1), (4, 0))
  plan.roads[road].lanes = lanes
  expect not could_be_made(plan, ring())
}
