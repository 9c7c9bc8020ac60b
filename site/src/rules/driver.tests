import ./travel_times { across_the_ring, by_avenues, by_side_streets, with_slow_avenue }

test "a driver switches to save one tick, but not for a tie" {
  var driver = Driver(across_the_ring, by_avenues)
  expect not driver.consider(by_side_streets, with_slow_avenue(52))
  expect driver.route == by_avenues
  expect driver.consider(by_side_streets, with_slow_avenue(53))
  expect driver.route == by_side_streets
}

test "a driver won't take a short route that ends somewhere else" {
  var driver = Driver(across_the_ring, by_avenues)
  expect not driver.consider([0], with_slow_avenue(500))
  expect not driver.consider([], with_slow_avenue(500))
}

test "a driver doesn't switch to a street that was too jammed for anyone to enter" {
  // They'd reach the second avenue at 80, and the car that's on it doesn't leave until 900.
  var driver = Driver(Trip { ..across_the_ring, leaves: 60 }, by_side_streets)
  expect not driver.consider(by_avenues, with_slow_avenue(900))
}
