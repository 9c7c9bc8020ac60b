import ./map/streets { build_shortcut, first_plan }

test "each kind of work is counted, and the shortcut and the old bridges are named" {
  var before = copy first_plan
  before.widen(100)
  var plan = copy before
  expect describe(plan.changes_since(before)) == ["No net change"]

  plan.restore(first_plan)
  build_shortcut(edit plan)
  plan.draw(0, 200)
  for road in [0, 0, 1] { plan.widen(road) }
  for road in [10, 30] { plan.erase(road) }
  expect describe(plan.changes_since(before)) == [
    "2 roads drawn (including the shortcut)",
    "2 roads widened (West Bridge, East Bridge)",
    "1 road narrowed",
    "2 roads erased",
  ]
}
