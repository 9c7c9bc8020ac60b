test "there are fifty thousand commuters, and each has a route from home to work" {
  set_time_limit(2m)
  drivers = commuters()
  times = TravelTimes.of_empty_streets(Network.of(first_plan))
  expect drivers.size == 50_000
  expect drivers.count(driver => district_of_junction[driver.trip.home] is :larkhill) == 7500
  for driver in drivers {
    expect times.arrival(driver.trip, driver.route) is some(arrival)
      and arrival > driver.trip.leaves
  }
}
