test "every junction can be reached from every other" {
  expect not first_plan.reachable_from(0).has(false)
}

test "only the two old bridges cross the water" {
  wet = first_plan.roads.filter(road => {
    (start, end) = first_plan.ends(road)
    curve_through([start, end], 1).any(point => river.distance_from(point) < 0)
  })

  expect wet == first_plan.roads[..2]
  expect Crossing.all.map(crossing => road_at(crossing, first_plan)) == [0, none, 1]
}
