import ./rules/city { finish_morning }
import ./rules/driver { Driver }
import ./rules/plan { ring }
import ./rules/travel_times { across_the_ring, by_avenues, by_side_streets }

test "a census averages the commutes, and counts the cars on each road" {
  routes = [by_avenues, by_avenues, by_avenues, by_side_streets]
  var city = City(ring(), routes.map(route => Driver(across_the_ring, route)))
  finish_morning(edit city)
  census = Census.of(city)
  expect census.commutes == [40, 40, 40, 72] and census.minutes == 3.2
  expect census.minutes_by_district[Int(district_of_junction[0])] == 3.2
  expect census.cars_by_road == [3, 3, 1, 1, 0] and census.stranded == 0
}

pub fn census_of(day: Size, commutes: [Ticks], minutes: F64, by_district: [F64]) -> Census {
  Census {
    day,
    plan: ring(),
    commutes,
    minutes,
    minutes_by_district: by_district,
    cars_by_road: [],
    stranded: 0,
  }
}

test "there's nothing to compare until the roads change" {
  var survey = Survey()
  for day in 1..=each(0, 3) { survey.add(census_of(day, [100], 1, [1]), none) }
  expect survey.comparison is none
}

test "a morning is compared with the same one without the change" {
  var survey = Survey()
  survey.add(census_of(1, [1, 1, 1, 1, 1], 9, [9, 9]), none)
  survey.add(
    census_of(2, [115, 114, 120, 985, 986], 4, [2, 1]),
    census_of(2, [100, 100, 100, 1000, 1000], 1, [1, 2]),
  )
  expect survey.comparison
    == Comparison { minutes: 3, minutes_by_district: [1, -1], later: 2, earlier: 1 }
}

test "the averages without a change are kept until one that isn't on the very next night" {
  var survey = Survey(), census = census_of(0, [], 1, [])
  survey.add(census, none)
  lines = [3, 4, 4, 5, 5].map(lanes => {
    census.day += 1
    census.plan.roads[0].lanes = lanes
    survey.add(census, Census { ..census, minutes: F64(census.day) })
    survey.days.filter_map(day => day.minutes_without)
  })

  expect lines == [[1], [1, 2], [1, 2, 3], [4], [4, 5]]
}

test "only the last forty days are kept" {
  var survey = Survey()
  for day in 1..=45 { survey.add(census_of(day, [], 1, []), none) }
  expect survey.days.size == 40 and survey.days[0].number == 6
}
