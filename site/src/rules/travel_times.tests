import ./plan { ring }

pub const by_avenues: List<StreetId> = [0, 2]
pub const by_side_streets: List<StreetId> = [4, 6]
pub const across_the_ring = Trip { home: 0, job: 2, leaves: 0 }

// Empty, the ring's avenues take 20 ticks each and its side streets 36. Here the second avenue
// took this long at the start of the morning.
pub fn with_slow_avenue(ticks: Ticks) -> TravelTimes {
  var stopwatch = Stopwatch(10)
  stopwatch.record(0, 2, 0, ticks)
  TravelTimes { network: Network.of(ring()), stopwatch }
}

test "a street's time is the average of the cars that entered it at about that time" {
  var times = with_slow_avenue(100)
  times.stopwatch.record(1, 2, 59, 59 + 50)
  expect times.along(2, 30) == 75
  expect times.along(2, 60) == 49  // The second car is still there.
  expect times.along(2, 120) == 20 and times.along(2, 10 * clock.noon) == 20
  expect times.along(3, 30) == 20
}

test "each street of a route is timed from when the driver would have reached it" {
  times = with_slow_avenue(100)
  expect times.arrival(Trip { ..across_the_ring, leaves: 39 }, by_avenues) == 39 + 20 + 100
  expect times.arrival(Trip { ..across_the_ring, leaves: 40 }, by_avenues) == 100
  expect times.arrival(Trip { ..across_the_ring, leaves: 80 }, by_avenues) == 80 + 20 + 20
}

test "a route never arrives if it stops short, has a gap or takes an erased street" {
  var roads = ring()
  roads.erase(3)
  times = TravelTimes.of_empty_streets(Network.of(roads))
  expect times.arrival(across_the_ring, by_avenues) == 40
  expect times.arrival(across_the_ring, [0]) is none
  expect times.arrival(across_the_ring, [4, 2]) is none
  expect times.arrival(across_the_ring, [0, 99]) is none
  expect times.arrival(across_the_ring, by_side_streets) is none
}

test "by an outlook, a car gets off a street when the last would that entered it no later" (
  cars: [(u8, u8); 6],
) {
  var times = with_slow_avenue(20), latest = 0
  from = each(0, clock.noon - 255)
  for car, (start, delay) in cars {
    entered = from + start
    times.stopwatch.record(car, 2, entered, entered + 20 + delay)
  }

  outlook = Outlook.of(times)
  for entered in 0..clock.noon + 300 {
    latest = max(latest, entered + times.along(2, entered))
    expect entered + outlook.along(2, entered) == latest
  }
}
