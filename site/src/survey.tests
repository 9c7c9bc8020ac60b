import ./rules/city { finish_morning }
import ./rules/driver { Driver }
import ./rules/plan { ring }
import ./rules/travel_times { across_the_ring, by_avenues, by_side_streets }

test "a census averages the commutes, and counts the cars on each road" {
  routes = [by_avenues, by_avenues, by_avenues, by_side_streets]
  var city = City(ring(), routes.map(route => Driver(across_the_ring, route)))
  finish_morning(edit city)
  census = Census.of(city)
  expect census.commutes == [40, 40, 40, 72] and census.minutes == 3.2
  expect census.minutes_by_district[Int(district_of_junction[0])] == 3.2
  expect census.cars_by_road == [3, 3, 1, 1, 0] and census.stranded == 0
}

// Surveys one morning for each number of lanes that the ring's first road is given.
fn survey_of(lanes: [Int]) -> Survey {
  var survey = Survey(), plan = ring()
  for k, count in lanes {
    plan.roads[0].lanes = count
    survey.add(Census {
      day: k + 1,
      plan,
      commutes: [100 + 15 * k, 100 + 14 * k, 100 + 20 * k, 1000 - 15 * k],
      minutes: F64(k * k),
      minutes_by_district: [F64(k), F64(-k)],
      cars_by_road: [],
      stranded: 0,
    })
  }

  survey
}

test "there's nothing to compare until the roads change" {
  expect survey_of([]).comparison() is none and survey_of([2, 2, 2]).comparison() is none
}

test "a morning is compared with the last one before the roads changed" {
  expect survey_of([2, 2, 3]).comparison() == Comparison {
    since: 2,
    mornings: 1,
    minutes: 3,
    minutes_by_district: [1, -1],
    later: 2,
    earlier: 1,
  }

  expect survey_of([2, 2, 3, 3, 3]).comparison()?.since == 2
  expect survey_of([2, 2, 3, 3, 4]).comparison()?.since == 4
}

test "changes on one night after another count as one" {
  expect survey_of([2, 2, 3, 4, 5, 5]).comparison()?.since == 2
}

test "only the last forty days are kept" {
  days = survey_of(List.filled(45, 2)).days
  expect days.size == 40 and days[0].number == 6
}
