import ./plan { ring }
import ./travel_times { Trip, across_the_ring, by_avenues, by_side_streets }

pub fn finish_morning(edit city: City) {
  while not city.morning.is_over() { city.drive() }
}

pub fn finish_day(edit city: City, plan: Plan) {
  finish_morning(edit city)
  city.begin_night(plan)
  while city.night is not none { city.pass_night() }
}

// A hundred drivers, who leave far enough apart that they never queue.
fn quiet_town(route: [Size]) -> City {
  City(ring(), List.filled_by(100, leaves => Driver(Trip { ..across_the_ring, leaves }, route)))
}

test "a tenth of the drivers find a quicker way each night" {
  var city = quiet_town(by_side_streets)
  for nights in 1..=10 {
    finish_day(edit city, ring())
    expect city.drivers.count(driver => driver.route == by_avenues) == 10 * nights
    expect city.day == nights + 1 and city.morning.at_home() == 100
  }
}

test "a new road is tried on the morning after it's drawn" {
  var city = quiet_town(by_avenues), plan = ring()
  plan.draw(0, 2)
  finish_day(edit city, plan)
  expect city.drivers.count(driver => driver.route == [10]) == 10
}

test "everyone whose street is erased finds another way that night" {
  var city = quiet_town(by_avenues), plan = ring()
  plan.erase(1)
  finish_day(edit city, plan)
  expect city.drivers.all(driver => driver.route == by_side_streets)
  finish_morning(edit city)
  expect city.morning.at_work == 100
}

test "a jam drives people off the route that's quickest when it's empty" {
  var city = City(ring(), List.filled(600, Driver(across_the_ring, by_avenues)))
  finish_day(edit city, ring())
  expect city.drivers.count(driver => driver.route == by_side_streets) == 60
}
