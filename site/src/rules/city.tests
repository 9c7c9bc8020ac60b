import ./plan { Kind, ring }
import ./router { Router }
import ./travel_times { Trip, across_the_ring, by_avenues, by_side_streets }

pub fn finish_morning(edit city: City) {
  while not city.morning.is_over() { city.drive() }
}

pub fn finish_day(edit city: City, plan: Plan, who: Who = :one_in_ten) {
  finish_morning(edit city)
  city.begin_night(plan)
  while city.night is not none { city.pass_night(who) }
}

// A thousand drivers, who leave far enough apart that they never queue.
fn quiet_town(route: [Size]) -> City {
  City(ring(), List.filled_by(1000, leaves => Driver(Trip { ..across_the_ring, leaves }, route)))
}

fn drivers_on(city: City, route: [Size]) -> Int {
  city.drivers.count(driver => driver.route == route)
}

// This allows for three standard deviations of luck.
fn is_about_a_tenth(part: Int, whole: Int) -> Bool {
  (F64(part) - F64(whole) / 10).abs() <= 3 * (F64(whole) * 0.09).sqrt()
}

test "each night, about a tenth of those on a slow route find the quick one" {
  var city = quiet_town(by_side_streets)
  for nights in 1..=5 {
    before = drivers_on(city, by_side_streets)
    finish_day(edit city, ring())
    expect is_about_a_tenth(before - drivers_on(city, by_side_streets), before)
    expect city.switched_last_night == before - drivers_on(city, by_side_streets)
    expect city.day == nights + 1 and city.morning.at_home() == 1000
  }
}

test "with nobody reconsidering no driver finds the quick route, and with everyone they all do" {
  var city = quiet_town(by_side_streets)
  finish_day(edit city, ring(), who: :nobody)
  expect city.switched_last_night == 0 and drivers_on(city, by_side_streets) == 1000
  finish_day(edit city, ring(), who: :everyone)
  expect city.switched_last_night == 1000 and drivers_on(city, by_avenues) == 1000
}

test "chance picks the same drivers, whatever was chosen on other nights" {
  var usual = quiet_town(by_avenues), city = copy usual, plan = ring()
  finish_day(edit usual, plan)
  finish_day(edit city, plan, who: each(:nobody, :everyone))
  plan.draw(0, 2)
  finish_day(edit usual, plan)
  finish_day(edit city, plan)
  expect city.switched_last_night > 0 and city.drivers == usual.drivers
}

test "a new road is tried on the morning after it's drawn" {
  var city = quiet_town(by_avenues), plan = ring()
  plan.draw(0, 2)
  finish_day(edit city, plan)
  expect is_about_a_tenth(drivers_on(city, [10]), 1000)
}

test "everyone whose street is erased finds another way that night" {
  var city = quiet_town(by_avenues), plan = ring()
  plan.erase(1)
  finish_day(edit city, plan, who: each(:nobody, :one_in_ten, :everyone))
  expect city.drivers.all(driver => driver.route == by_side_streets)
  finish_morning(edit city)
  expect city.morning.at_work == 1000
}

test "a jam drives people off the route that's quickest when it's empty" {
  var city = City(ring(), List.filled(600, Driver(across_the_ring, by_avenues)))
  finish_day(edit city, ring())
  expect is_about_a_tenth(drivers_on(city, by_side_streets), 600)
}

test "a road that's undone and drawn again before night changes nobody's route" {
  var city = quiet_town(by_avenues), plan = ring()
  plan.draw(0, 2)
  finish_day(edit city, plan)
  regulars = drivers_on(city, [10])

  plan.restore(ring())
  plan.draw(2, 0)
  finish_day(edit city, plan)
  expect drivers_on(city, [10]) >= regulars > 0
}

pub type Roadworks = draw(u8, u8) | widen(u8) | erase(u8) | put_back

pub fn carry_out(edit plan: Plan, works: Roadworks) {
  match works {
    :draw(from, to) => plan.draw(from % 5, to % 5)
    :widen(road) => plan.widen(Int(road) % plan.roads.size)
    :erase(road) => plan.erase(Int(road) % plan.roads.size)
    :put_back => plan.restore(ring())
  }
}

test "whatever is done to the roads, everyone wakes with a way to work" (
  nights: [[Roadworks; 3]; 4],
  choices: [Who; 4],
) {
  var city = City(ring(), List.filled(20, Driver(across_the_ring, by_avenues))), plan = ring()
  for k, night in nights {
    for works in night {
      carry_out(edit plan, works) catch _ {}
    }

    finish_day(edit city, plan, who: choices[k])
    streets = TravelTimes.of_empty_streets(city.network)
    expect city.drivers.all(driver => streets.arrival(driver.trip, driver.route) is not none)
  }
}

// What someone who looks at the map would see between each two junctions.
pub fn as_seen(plan: Plan) -> List<List<(Kind, Int)>> {
  var seen = List<List<(Kind, Int)>>()
  for to in 0..plan.junctions.size {
    for from in 0..to {
      roads = plan.roads.filter(it => it.lanes > 0 and it.joins(from, to))
      seen.push(roads.map(it => (it.kind, Int(it.lanes))))
    }
  }

  seen
}

test "two plans differ only if they look different, however they came about" (
  history: [Roadworks; 30],
) {
  var plan = ring(), earlier_plans = List<Plan>()
  for works in history {
    earlier_plans.push(plan)
    carry_out(edit plan, works) catch _ {}
    for earlier in earlier_plans {
      expect plan.changes_since(earlier).is_empty() == (as_seen(plan) == as_seen(earlier))
    }
  }
}

// Drivers go from every junction of the ring to every other, and jam most of its streets.
pub fn crowded_town() -> City {
  times = TravelTimes.of_empty_streets(Network.of(ring()))
  var router = Router(times)
  drivers = List.filled_by(400, car => {
    trip = Trip { home: car % 5, job: (car + 1 + car / 5 % 4) % 5, leaves: car / 200 }
    Driver(trip, router.propose(trip) else panic("the ring is connected"))
  })

  City(ring(), drivers)
}

// Each driver's junctions, and how long they took.
pub fn journeys(city: City) -> List<(List<Size>, Int)> {
  List.filled_by(city.drivers.size, car => {
    driver = city.drivers[car]
    (driver.route.map(street => city.network.streets[street].to), city.morning.commute(car, driver))
  })
}

test "the order and direction of drawing change nobody's journey, and nor does what was undone" (
  undone: [Roadworks; 4],
  ends: [(u8, u8); 5],
) {
  set_time_limit(2m)
  var plain = ring(), roundabout = ring()
  for works in undone {
    carry_out(edit roundabout, works) catch _ {}
  }

  roundabout.restore(ring())
  for (from, to) in ends {
    carry_out(edit plain, :draw(from, to)) catch _ {}
  }

  for (from, to) in ends.reversed() {
    carry_out(edit roundabout, :draw(to, from)) catch _ {}
  }

  var city = crowded_town(), other = crowded_town()
  for _ in 0..4 {
    finish_day(edit city, plain)
    finish_day(edit other, roundabout)
    finish_morning(edit city)
    finish_morning(edit other)
    expect journeys(city) == journeys(other)
  }
}
